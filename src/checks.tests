import ./samples { london_trip, march_at, sample_leg, sample_receipt }

fn titles(sheet: Sheet) -> Text {
  findings(sheet).map(finding => "{finding.severity.name}: {finding.title}").join("; ")
}

expect titles(london_trip()) == ""
expect titles(Sheet {}) == "mistake: The claim has no traveler; mistake: The trip has no legs"

test "legs may touch, but not overlap" {
  var sheet = london_trip()
  sheet.legs[1].departs = march_at(2, 800)
  expect titles(sheet) == ""
  sheet.legs[1].departs = march_at(2, 759)
  expect titles(sheet) == "mistake: Leg 2 leaves before leg 1 arrives"
}

test "a leg can't take less than no time" {
  var sheet = london_trip()
  sheet.legs[1].arrives = march_at(4, 359)
  expect titles(sheet) == "mistake: Leg 2 arrives before it leaves"
}

test "a trip with no way home gets a warning" {
  var sheet = london_trip()
  sheet.legs.truncate(1)
  expect titles(sheet)
    == "warning: The last leg doesn't go back to Chicago; "
      + "warning: Meals are marked on 2027-03-03, which isn't a day of the trip"
}

test "a card payment that's entered again as the traveler's gets a warning" {
  var sheet = london_trip()
  sheet.receipts.push(sample_receipt(:fare, 840))
  expect titles(sheet) == "warning: Receipt 4 has the same date and amount as receipt 3"
}

test "a missing leg gets a warning" {
  var sheet = london_trip()
  sheet.legs[1].from = "Paris"
  expect titles(sheet) == "warning: Leg 2 doesn't start in London, where leg 1 ended"
}

test "a mistyped year or month gets a warning" {
  var sheet = london_trip()
  sheet.legs[0].departs.date = Date { year: 2026, month: 3, day: 1 }
  sheet.legs[1].departs.date = Date { year: 2027, month: 4, day: 4 }
  sheet.legs[1].arrives.date = sheet.legs[1].departs.date
  expect titles(sheet)
    == "warning: Leg 1 takes 366 days; warning: Leg 2 leaves 33 days after leg 1 arrives"
}

test "each finding leads to the field that has to change" {
  var sheet = Sheet { ..london_trip(), traveler: "" }
  sheet.legs[1].departs = march_at(2, 759)
  sheet.legs.push(sample_leg("Gary", (5, 900), "Denver", (5, 800)))
  sheet.legs.push(sample_leg("Denver", (1, 900), "Boise", (1, 900)))
  sheet.legs[3].departs.date.month = 5
  sheet.legs[3].arrives.date.month = 7
  sheet.receipts[0].rate_into = "EUR"
  sheet.receipts.push(sheet.receipts[1])
  expect findings(sheet).map(finding => finding.target) == [
    Target(:trip, :traveler),
    Target(:leg(1), :departure_date),
    Target(:leg(2), :arrival_time),
    Target(:receipt(0), :rate),
    Target(:leg(2), :origin),
    Target(:leg(3), :departure_date),
    Target(:leg(3), :arrival_date),
    Target(:leg(3), :destination),
    Target(:receipt(3), :amount),
  ]
}

test "a stay gets a warning from 28 days" {
  var sheet = london_trip()
  sheet.legs[1] = sample_leg("London", (29, 1000), "Chicago", (29, 1300), -360)
  expect titles(sheet) == ""
  sheet.legs[1] = sample_leg("London", (30, 1000), "Chicago", (30, 1300), -360)
  expect titles(sheet) == "warning: Leg 2 leaves 28 days after leg 1 arrives"
}
