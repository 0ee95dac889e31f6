import ../samples { london_trip, march_at, sample_leg }

test "legs may touch, but not overlap" {
  var sheet = london_trip()
  sheet.legs[1].departs = march_at(2, 800)
  expect titles(sheet) == ""
  sheet.legs[1].departs = march_at(2, 759)
  expect titles(sheet) == "mistake: Leg 2 leaves before leg 1 arrives"
}

test "a leg can't take less than no time" {
  var sheet = london_trip()
  sheet.legs[1].arrives = march_at(4, 359)
  expect titles(sheet) == "mistake: Leg 2 arrives before it leaves"
}

test "a trip with no way home gets a warning" {
  var sheet = london_trip()
  sheet.legs.truncate(1)
  expect titles(sheet)
    == "warning: The last leg doesn't go back to Chicago; "
      + "warning: Meals are marked on 2027-03-03, which isn't a day of the trip; "
      + "warning: Lodging is claimed for 2 nights on a trip of 1"
}

test "a missing leg gets a warning" {
  var sheet = london_trip()
  sheet.legs[1].from = "Paris"
  expect titles(sheet) == "warning: Leg 2 doesn't start in London, where leg 1 ended"
}

test "a mistyped year or month gets a warning" {
  var sheet = london_trip()
  sheet.legs[0].departs.date = Date { year: 2026, month: 3, day: 1 }
  sheet.legs[1].departs.date = Date { year: 2027, month: 4, day: 4 }
  sheet.legs[1].arrives.date = sheet.legs[1].departs.date
  expect titles(sheet)
    == "warning: Leg 1 takes 366 days; warning: Leg 2 leaves 33 days after leg 1 arrives"
}

test "a stay gets a warning from 28 days" {
  var sheet = london_trip()
  sheet.legs[1] = sample_leg("London", (29, 1000), "Chicago", (29, 1300), -360)
  expect titles(sheet) == ""
  sheet.legs[1] = sample_leg("London", (30, 1000), "Chicago", (30, 1300), -360)
  expect titles(sheet) == "warning: Leg 2 leaves 28 days after leg 1 arrives"
}
