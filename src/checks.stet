// Finds what's wrong with a sheet as a whole, which no one form can see.
//
// Each check is in the part for what it looks at. To add one, have it claim which fields it leads
// to, and list it in `mistakes` or `findings`.
part checks/trip, checks/days, checks/spending, checks/lodging, proofs/checks

import time { Date }
import ./allowances
import ./cities
import ./fields { Field, Subject, Target }
import ./itinerary { Leg, Timeline }
import ./money
import ./personal_days { PersonalDays }
import ./policies { Meal }
import ./receipts { Receipt }
import ./sheets { Sheet }
import ./words

// A mistake stops a claim from being saved, and a warning doesn't.
pub type Severity = mistake | warning

pub data Finding { severity: Severity, title: Text, advice: Text, target: Target }

fn mistake(target: Target, title: Str, advice: Str) -> Finding {
  Finding { severity: :mistake, title, advice, target }
}

fn warning(target: Target, title: Str, advice: Str) -> Finding {
  Finding { severity: :warning, title, advice, target }
}

pub spec fn are_all(found: [Finding], severity: Severity) -> Bool {
  every finding in found { finding.severity == severity }
}

// A check claims this of its own fields, and so needn't mention those of any other check.
spec fn are_all_on(found: [Finding], severity: Severity, own_fields: [Field]) -> Bool {
  are_all(found, severity) and every finding in found { own_fields.has(finding.target.field) }
}

// How many of these lead to this field.
pub spec fn lines_on(found: [Finding], subject: Subject, field: Field) -> Int {
  opaque

  found.count(finding => finding.target.subject == subject and finding.target.field == field)
}

pub spec fn is_fit_to_save(sheet: Sheet) -> Bool {
  sheet.traveler.size > 0
    and sheet.legs.size > 0
    and is_in_order(sheet.legs)
    and every receipt in sheet.receipts { receipt.rate_into == sheet.policy.currency }
    and every receipt in sheet.receipts { not lacks_first_night(receipt, sheet.personal_days()) }
}

// In the order that the review page lists them.
pub fn findings(sheet: Sheet) -> List<Finding> {
  // The page says Must fix just when a save would be refused.
  claim are_all(result, :warning) == is_fit_to_save(sheet)

  // A provided meal is never dropped in silence.
  claim every date: Date { accounts_for_meals(sheet, date, result) }

  // A mark has a line just if it's on a date outside the trip.
  claim every date: Date {
    lines_on(result, :day(date), :personal_day) == Int(is_stray_mark(sheet, date))
  }

  // A receipt's date and its amount have a line just if they're in doubt.
  claim every at, receipt in sheet.receipts {
    lines_on(result, :receipt(at), :date)
      == Int(is_doubtful_spending(receipt, sheet.personal_days()))
  }

  claim every at, _ in sheet.receipts {
    lines_on(result, :receipt(at), :amount) == Int(repeats_payment(sheet.receipts, at))
  }

  // Its first night has a line for each doubt about it, so that none hides another.
  claim every at, receipt in sheet.receipts {
    lines_on(result, :receipt(at), :first_night)
      == Int(lacks_first_night(receipt, sheet.personal_days()))
        + Int(has_stray_night(receipt, sheet.legs))
        + Int(repeats_night(sheet.receipts, at))
  }

  // Lodging for more nights than the trip has is always warned of, once, and nothing else is.
  claim every subject: Subject {
    lines_on(result, subject, :nights) == Int(is_first_to_outlast(sheet, subject))
  }

  timeline = Timeline(sheet.legs)
  personal_days = PersonalDays(timeline, sheet.personal_marks)
  must_fix = mistakes(sheet, personal_days)
  to_check = doubtful_legs(sheet.legs)
    + unfinished_trip(sheet.legs)
    + stray_meals(sheet, timeline)
    + too_many_nights(sheet, timeline)
    + duplicates(sheet.receipts)
    + shared_nights(sheet.receipts)
    + stray_marks(sheet, timeline)
    + doubtful_spending(sheet.receipts, personal_days)
    + stray_nights(sheet, timeline)
  prove are_all(to_check, :warning)
  prove every date: Date { accounts_for_meals(sheet, date, to_check) }
  must_fix + to_check
}

pub fn has_mistakes(sheet: Sheet) -> Bool {
  claim result != is_fit_to_save(sheet)

  not mistakes(sheet, sheet.personal_days()).is_empty()
}

fn mistakes(sheet: Sheet, personal_days: PersonalDays) -> List<Finding> {
  proved require personal_days == sheet.personal_days()

  claim result.is_empty() == is_fit_to_save(sheet)
  claim are_all_on(result, :mistake, [
    :traveler,
    :origin,
    :departure_date,
    :arrival_time,
    :rate,
    :first_night,
  ])
  claim every at, receipt in sheet.receipts {
    lines_on(result, :receipt(at), :first_night)
      == Int(lacks_first_night(receipt, sheet.personal_days()))
  }

  missing_traveler(sheet.traveler)
    + missing_legs(sheet.legs)
    + legs_out_of_order(sheet.legs)
    + stale_rates(sheet)
    + blank_first_nights(sheet.receipts, personal_days)
}
