import ./samples { london_trip, sample_on, sample_receipt, week_in_london, weekend }

expect work_out(Sheet {}).totals.due_to_traveler() == 0

test "a whole trip, worked out by hand" {
  totals = work_out(london_trip()).totals
  expect totals == Totals {
    allowances: 75 + 100 + 50 + 75,
    mileage: 26.83,  // 37 miles at 0.725 is 26.825.
    own_receipts_allowed: 80,
    advance: 200,
    card_receipts_disallowed: 57.20,  // The hotel came to 457.20, and its limit was 400.
  }

  expect totals.employer_repays() == 406.83 and totals.traveler_owes() == 257.20
  expect totals.due_to_traveler() == 149.63
}

test "each drive is rounded by itself" {
  drives = london_trip().drives
  expect work_out(Sheet { drives: drives + drives }).totals.employer_repays() == 53.66
}

test "what's disallowed is owed only if the company paid for it" {
  own = work_out(Sheet { receipts: [sample_receipt(:ground, 95)] }).totals
  expect own.employer_repays() == 80 and own.traveler_owes() == 0

  card = work_out(Sheet { receipts: [sample_receipt(:ground, 95, :company_card)] }).totals
  expect card.employer_repays() == 0 and card.due_to_traveler() == -15
}

test "an advance that wasn't spent is paid back" {
  sheet = Sheet { advance: 100, receipts: [sample_receipt(:other, 30)] }
  expect work_out(sheet).totals.due_to_traveler() == -70
}

test "a taxi on a personal day is owed if it went on the company card" {
  taxi = Receipt { ..sample_on(6, :ground, 95), personal: 5, payer: :company_card }
  totals = work_out(week_in_london(weekend, [taxi])).totals
  expect totals.employer_repays() == 450 and totals.traveler_owes() == 95
}
