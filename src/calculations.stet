// Works out what the employer repays, and what the traveler owes.
import time { Date }
import ./allowances { Day }
import ./checks
import ./itinerary { Timeline }
import ./money { Money }
import ./personal_days { PersonalDays }
import ./policies { Policy }
import ./receipts { Receipt }
import ./reductions { Cause, Reduction }
import ./sheets { Sheet }

pub data Totals {
  // The employer repays these three.
  allowances: Money,
  mileage: Money,
  own_receipts_allowed: Money,
  // The traveler owes these two.
  advance: Money,
  card_receipts_disallowed: Money,
}

pub fn Totals.employer_repays(self) -> Money {
  claim result.units == @allowances.units + @mileage.units + @own_receipts_allowed.units

  @allowances + @mileage + @own_receipts_allowed
}

pub fn Totals.traveler_owes(self) -> Money {
  claim result.units == @advance.units + @card_receipts_disallowed.units

  @advance + @card_receipts_disallowed
}

// This is negative if it's the traveler who has to pay.
pub fn Totals.due_to_traveler(self) -> Money {
  claim result.units + @traveler_owes().units == @employer_repays().units

  @employer_repays() - @traveler_owes()
}

// All that's worked out from a sheet. The pages and the statement both draw on it.
pub data Calculation {
  timeline: Timeline,
  days: List<Day>,
  personal_days: PersonalDays,
  reductions: List<Reduction>,
  totals: Totals,
}

fn repaid_for(receipt: Receipt, policy: Policy, personal_days: PersonalDays) -> Money {
  match receipt.payer {
    :traveler => receipt.split(policy, personal_days).allowed
    :company_card => 0
  }
}

fn owed_for(receipt: Receipt, policy: Policy, personal_days: PersonalDays) -> Money {
  match receipt.payer {
    :traveler => 0
    :company_card => receipt.split(policy, personal_days).disallowed()
  }
}

pub spec fn taken_for(cause: Cause, sheet: Sheet, days: [Day], personal_days: PersonalDays) -> Int {
  match cause {
    :allowance_on_personal_day(_) | :partial_day(_) | :provided_meal(_, _) =>
      reductions.taken_from_days(cause, days)
    :personal_part(_) | :receipt_on_personal_days(_) | :over_limit(_) | :never_allowed(_) =>
      reductions.taken_from_receipts(cause, sheet.receipts, sheet.policy, personal_days)
    :drive_on_personal_day(_) =>
      reductions.taken_from_drives(cause, sheet.drives, sheet.policy, personal_days)
  }
}

pub fn work_out(sheet: Sheet) -> Calculation {
  claim identical(result.timeline.legs, sheet.legs)
  claim result.days
    == allowances.for_trip(Timeline(sheet.legs), sheet.meals, sheet.personal_marks, sheet.policy)
  claim result.personal_days == sheet.personal_days()
  claim allowances.has_each_date_once(result.days)
  claim result.totals.allowances == result.days.sum(day => day.allowance.paid)
  claim result.totals.mileage
    == sheet.drives.sum(drive => drive.earns(sheet.policy, result.personal_days))
  claim result.totals.advance == sheet.advance

  // The employer never repays more for receipts than came out of the traveler's own pocket.
  claim 0
    <= result.totals.own_receipts_allowed.units
    <= sheet.receipts.sum(receipt => if receipt.payer == :traveler {
      money.nearest_cents(receipt.amount, receipt.rate)
    } else {
      0
    })

  // What the traveler paid and was allowed is all repaid, and they owe no allowed spending.
  claim result.totals.own_receipts_allowed
    == sheet.receipts
      .filter(receipt => receipt.payer == :traveler)
      .sum(receipt => receipt.split(sheet.policy, result.personal_days).allowed)
  claim result.totals.traveler_owes()
    == sheet.advance + sheet.receipts
      .filter(receipt => receipt.payer == :company_card)
      .sum(receipt => receipt.split(sheet.policy, result.personal_days).disallowed())

  // No cent goes missing without a line that says why.
  claim reductions.total(result.reductions)
    == result.days.sum(day => day.allowance.rate.units - day.allowance.paid.units)
      + sheet.receipts.sum(
        receipt => receipt.split(sheet.policy, result.personal_days).disallowed().units
      )
      + sheet.drives.sum(
        drive => drive.worth(sheet.policy).units
          - drive.earns(sheet.policy, result.personal_days).units
      )

  // Each cause that took something off has one line, with its own amount, and there are no others.
  claim every line in result.reductions {
    line.amount > 0
      and line.amount.units == taken_for(line.cause, sheet, result.days, result.personal_days)
  }

  claim every cause: Cause {
    reductions.count_lines(result.reductions, cause)
      == Int(taken_for(cause, sheet, result.days, result.personal_days) > 0)
  }

  timeline = Timeline(sheet.legs)
  days = allowances.for_trip(timeline, sheet.meals, sheet.personal_marks, sheet.policy)
  personal_days = PersonalDays(timeline, sheet.personal_marks)
  totals = Totals {
    allowances: days.sum(day => day.allowance.paid),
    mileage: sheet.drives.sum(drive => drive.earns(sheet.policy, personal_days)),
    own_receipts_allowed: sheet.receipts.sum(
      receipt => repaid_for(receipt, sheet.policy, personal_days)
    ),
    advance: sheet.advance,
    card_receipts_disallowed: sheet.receipts.sum(
      receipt => owed_for(receipt, sheet.policy, personal_days)
    ),
  }

  cuts = reductions.of_days(days)
    + reductions.of_receipts(sheet.receipts, sheet.policy, personal_days)
    + reductions.of_drives(sheet.drives, sheet.policy, personal_days)
  Calculation { timeline, days, personal_days, reductions: cuts, totals }
}

// Wherever a company card's receipt is put in a sheet, the employer repays the same, and the
// traveler is no better off.
pub proof fn card_spending_is_never_repaid(
  without: Sheet,
  with_card: Sheet,
  receipt: Receipt,
  at: Size,
) {
  require receipt.payer == :company_card and at <= without.receipts.size
  require with_card.receipts == without.receipts[..at] + [receipt] + without.receipts[at..]
  require identical(with_card, Sheet { ..without, receipts: with_card.receipts })

  claim if work_out(without) returns before {
    if work_out(with_card) returns after {
      after.totals.employer_repays() == before.totals.employer_repays()
        and after.totals.due_to_traveler() <= before.totals.due_to_traveler()
    }
  }
}

// If more days are marked, the employer repays no more and the traveler owes no less.
pub proof fn marking_a_day_never_pays(sheet: Sheet, marked: Sheet) {
  require identical(marked, Sheet { ..sheet, personal_marks: marked.personal_marks })
  require every date: Date {
    if sheet.personal_marks.has(date) { marked.personal_marks.has(date) }
  }

  claim if work_out(sheet) returns before {
    if work_out(marked) returns after {
      after.totals.employer_repays() <= before.totals.employer_repays()
        and after.totals.traveler_owes() >= before.totals.traveler_owes()
    }
  }

  if work_out(sheet) returns before and work_out(marked) returns after {
    (fewer, more, policy) = (before.personal_days, after.personal_days, sheet.policy)
    prove every number in fewer.day_numbers { more.day_numbers.has(number) } by {
      prove Date.from_day_number(number).day_number() == number
    }

    prove every receipt in sheet.receipts {
      repaid_for(receipt, policy, more) <= repaid_for(receipt, policy, fewer)
        and owed_for(receipt, policy, more) >= owed_for(receipt, policy, fewer)
    } by {
      receipts.personal_days_allow_no_more(receipt, policy, fewer, more)
    }

    allowances.marks_raise_no_allowance(
      Timeline(sheet.legs),
      sheet.meals,
      sheet.personal_marks,
      marked.personal_marks,
      policy,
    )
    prove after.totals.allowances <= before.totals.allowances
    sum_le(
      sheet.drives,
      drive => drive.earns(policy, more).units,
      drive => drive.earns(policy, fewer).units,
    )
    sum_le(
      sheet.receipts,
      receipt => repaid_for(receipt, policy, more).units,
      receipt => repaid_for(receipt, policy, fewer).units,
    )
    sum_le(
      sheet.receipts,
      receipt => owed_for(receipt, policy, fewer).units,
      receipt => owed_for(receipt, policy, more).units,
    )
    prove after.totals.mileage <= before.totals.mileage
    prove after.totals.own_receipts_allowed <= before.totals.own_receipts_allowed
    prove after.totals.card_receipts_disallowed >= before.totals.card_receipts_disallowed
  }
}

// On a claim that can be saved, nothing for a personal day is left for the employer to bear.
pub proof fn employer_bears_no_personal_day(sheet: Sheet, date: Date) {
  require checks.is_fit_to_save(sheet)
  require sheet.personal_marks.has(date)
  require itinerary.minutes_away_on(sheet.legs, date.day_number()) > 0

  claim if work_out(sheet) returns calculation {
    (every day in calculation.days { day.travel.date != date or day.allowance.paid == 0 })
      and (every drive in sheet.drives {
        drive.date != date or drive.earns(sheet.policy, calculation.personal_days) == 0
      })
      and every receipt in sheet.receipts {
        split = receipt.split(sheet.policy, calculation.personal_days)
        match receipt.category {
          :ground => receipt.date != date or split.allowed == 0
          // What's allowed is less than half a cent above the other nights' share of the bill.
          :lodging => receipt.first_night is some(first)
            and 2 * split.allowed.units * receipt.nights
              < 2 * (split.total.units - split.personal_part.units) * (
                receipt.nights - calculation.personal_days.among(first.day_number(), receipt.nights)
              ) + receipt.nights
          else => true
        }
      }
  }
}
