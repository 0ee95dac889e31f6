import sim
import time { Date }
import ./samples {
  EarlyMarch, Trip, london_trip, march, sample_on, sample_receipt, week_in_london, weekend,
}

expect work_out(Sheet {}).totals.due_to_traveler() == 0

test "a whole trip, worked out by hand" {
  totals = work_out(london_trip()).totals
  expect totals == Totals {
    allowances: 75 + 100 + 50 + 75,
    mileage: 26.83,  // 37 miles at 0.725 is 26.825.
    own_receipts_allowed: 80,
    advance: 200,
    card_receipts_disallowed: 57.20,  // The hotel came to 457.20, and its limit was 400.
  }

  expect totals.employer_repays() == 406.83 and totals.traveler_owes() == 257.20
  expect totals.due_to_traveler() == 149.63
}

test "each drive is rounded by itself" {
  drives = london_trip().drives
  expect work_out(Sheet { drives: drives + drives }).totals.employer_repays() == 53.66
}

test "what's disallowed is owed only if the company paid for it" {
  own = work_out(Sheet { receipts: [sample_receipt(:ground, 95)] }).totals
  expect own.employer_repays() == 80 and own.traveler_owes() == 0

  card = work_out(Sheet { receipts: [sample_receipt(:ground, 95, :company_card)] }).totals
  expect card.employer_repays() == 0 and card.due_to_traveler() == -15
}

test "an advance that wasn't spent is paid back" {
  sheet = Sheet { advance: 100, receipts: [sample_receipt(:other, 30)] }
  expect work_out(sheet).totals.due_to_traveler() == -70
}

test "a taxi on a personal day is owed if it went on the company card" {
  taxi = Receipt { ..sample_on(6, :ground, 95), personal: 5, payer: :company_card }
  totals = work_out(week_in_london(weekend, [taxi])).totals
  expect totals.employer_repays() == 450 and totals.traveler_owes() == 95
}

// Works out what's allowed, in cents, a night at a time and under the example policy.
fn allowed_by_hand(receipt: Receipt, personal: [Date]) -> Int {
  rest = (receipt.amount.units - receipt.personal.units) / 10
  match receipt.category {
    :fare | :other => rest
    :meal | :personal => 0
    :ground => if personal.has(receipt.date) { 0 } else { min(rest, 80_00) }
    :lodging => {
      first = receipt.first_night else panic("a drawn stay has a first night")
      var taken = 0, limit = 0
      for night in 0..receipt.nights {
        if personal.has(march(first.day + night)) { taken += rest } else { limit += 200_00 }
      }

      rounding = Int(taken % receipt.nights * 2 >= receipt.nights)
      min(rest - (taken / receipt.nights + rounding), limit)
    }
  }
}

test "a drawn claim with personal days comes to what's worked out by hand" (trip: Trip) {
  sheet = trip.sheet()
  var personal = List<Date>(), repays = 0, owes = 0
  for day in work_out(Sheet { ..sheet, personal_marks: Set() }).days {
    if sheet.personal_marks.has(day.travel.date) {
      personal.push(day.travel.date)
    } else {
      repays += day.allowance.paid.units
    }
  }

  for receipt in sheet.receipts {
    allowed = allowed_by_hand(receipt, personal)
    if receipt.payer == :traveler {
      repays += allowed
    } else {
      owes += receipt.amount.units / 10 - allowed
    }
  }

  for (day, miles) in trip.drives {
    if not personal.has(march(day)) { repays += (miles * 725 + 5) / 10 }
  }

  totals = work_out(sheet).totals
  expect totals.employer_repays().units == repays and totals.traveler_owes().units == owes
}

test "what a mark costs the traveler is never negative, and is what the lines gain" (
  trip: Trip,
  day: EarlyMarch,
) {
  var sheet = trip.sheet()
  before = work_out(sheet)
  sheet.set_personal_mark(march(day), true)
  after = work_out(sheet)
  cost = before.totals.due_to_traveler() - after.totals.due_to_traveler()
  expect cost >= 0
  expect cost
    == after.reductions.sum(line => line.amount) - before.reductions.sum(line => line.amount)
}

// Half the time, this puts an invisible character somewhere in the name.
fn as_pasted(city: Str) -> Text {
  if Sim.below(2) == 0 { return city }
  (first, last) = samples.invisible_ranges[Sim.below(samples.invisible_ranges.size)]
  code = first + Sim.below(last - first + 1)
  samples.with_character(city, Sim.below(city.char_count() + 1), code)
}

test "invisible characters in any of the cities change no figure and no warning" (trip: Trip) {
  typed = trip.sheet()
  var pasted = copy typed
  for edit leg in pasted.legs {
    (leg.from, leg.to) = (as_pasted(leg.from), as_pasted(leg.to))
  }

  for edit entry in pasted.policy.city_rates { entry.city = as_pasted(entry.city) }

  // The timeline has the legs as they were entered.
  expected = work_out(typed)
  expect Calculation { ..work_out(pasted), timeline: expected.timeline } == expected
  expect checks.findings(pasted).map(finding => finding.target)
    == checks.findings(typed).map(finding => finding.target)
}
