// Cities' rates, and their spellings.
import io
import system { FakeDisk }
import ../claim_files
import ../policies
import ../policy_files
import ../samples { london_trip, sample_leg, week_in_london }
import ../sheets { Sheet }
import ./helpers { User, clear, down, escape, open_window }

with Fs, Disk, FileInfo, FileControl = FakeDisk.new()

fn two_trips_to_new_york(between: Str) -> Sheet {
  Sheet {
    traveler: "Ada",
    legs: [
      sample_leg("Chicago", (1, 800), "New York", (1, 1100), 60),
      sample_leg("New York", (2, 1700), between, (2, 1900), -60),
      sample_leg(between, (22, 800), "New York", (22, 1100), 60),
      sample_leg("New York", (23, 1700), "Chicago", (23, 1900), -60),
    ],
  }
}

test "a city's rate is removed and added" {
  var user = User(london_trip())
  expect user.press("6{down.repeat(14)}x").contains("Rate for London: remove it?")
  _ = user.press("y")
  expect user.app.calculation.totals.allowances == 180
  _ = user.press("alondon\t200\r")
  expect user.app.calculation.totals.allowances == 600
}

test "a city that's pasted with an invisible character earns its own rate, with no warning" {
  pasted =
    each("London\u{200b}", "London\u{200e}", "London\u{202c}", "London\u{feff}", "Lon\u{ad}don")
  var user = User(week_in_london([]))
  screen = user.press(each("2\r\t\t\t", "6{down.repeat(14)}\r\t") + "{clear}{pasted}\r")
  expect user.app.sheet.legs[0].to == pasted or user.app.sheet.policy.city_rates[0].city == pasted
  expect screen.contains("650.00 USD") and user.app.findings.is_empty()
}

test "an invisible character doesn't let a city have a second rate" {
  var user = User()
  expect user.press("6aLondon\u{200b}\t500\r").contains("That city already has a rate.")
}

test "a policy that was written with one city twice still opens, and its first rate counts" {
  var sheet = week_in_london([])
  (at, total) = each((0, "520.00 USD"), (2, "650.00 USD"))
  sheet.policy.city_rates.insert(at, policies.CityRate { city: "London\u{200b}", rate: 80 })
  policy_files.save("policy.json", sheet.policy)
  var file = claim_files.open("trip.json").0
  file.keep_draft(sheet)
  var user = open_window()
  expect user.press(each("", "6ly")).contains(total) and user.app.sheet == sheet
}

test "a city's second rate can't be changed, and counts once the first is removed" {
  var sheet = week_in_london([])
  sheet.policy.city_rates.push(policies.CityRate { city: "LONDON", rate: 80 })
  var file = claim_files.open("trip.json").0
  file.save(sheet)
  var user = open_window()
  expect user.press("6").contains("650.00 USD")
  expect user.press("{down.repeat(16)}\r{clear}85\r").contains("That city already has a rate.")
  _ = user.press(escape)
  expect user.press("16{down.repeat(14)}xy").contains("520.00 USD")
}

test "an invisible character in home's name doesn't pay for the days at home" {
  var user = User(two_trips_to_new_york("Chicago\u{200b}"))
  expect user.daily_allowances() == "67.50 67.50 67.50 67.50"
  expect user.press("").contains("270.00 USD") and user.app.findings.is_empty()
}

test "a claim that was saved with its days at home paid opens as a draft, and is reported" {
  // This has the figures that were once saved with the invisible character.
  var file = claim_files.open("trip.json").0
  file.save(two_trips_to_new_york("Elsewhere"))
  io.save("trip.json", io.read_text("trip.json").replace("Elsewhere", "Chicago\u{200b}"))

  var user = open_window()
  screen = user.press("")
  expect user.app.file.last_saved?.employer_repays == 1425
  expect ["Draft", "270.00 USD", "The saved figures don't match"].all(text => screen.contains(text))
}
