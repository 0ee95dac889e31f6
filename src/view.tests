// These tests type into the view, with no terminal.
import file_details
import io
import system { FakeDisk }
import ./calculations
import ./checks
import ./claim_files
import ./fields { Target }
import ./money
import ./policies { Policy }
import ./policy_files
import ./receipts
import ./reductions
import ./samples {
  Trip, boston_and_back, client_visit, hotel_bill, london_and_paris, london_trip, march,
  sample_drive, sample_leg, sample_lodging, sample_on, week_in_london, weekend,
}
import ./sheets { Sheet }
import ./view/helpers {
  User, clear, delete, down, escape, expect_in_statement, has_line, left, open_window, right,
  saved_claim, saved_sheet, saved_week, single_spaced, stated_under, statement,
}

with Fs, Disk, FileInfo, FileControl = FakeDisk.new()

test "the trip's details are entered in a form" {
  var user = User()
  expect user.press("\rAda Quill\tTrade fair{down}1200\r").contains("1,200.00")
  expect user.app.sheet == Sheet { traveler: "Ada Quill", purpose: "Trade fair", advance: 1200 }
}

test "a form opens at the selected field" {
  var user = User()
  _ = user.press("{down}{down}\r")
  expect user.session.focused_name() == "advance"
}

test "an invalid field gets the focus, and nothing changes until it's corrected" {
  var user = User()
  expect user.press("\rAda\t\t12,50\t\r").contains("without commas")
  expect user.session.focused_name() == "advance" and user.app.sheet == Sheet {}
  expect not user.press("{clear}12.50").contains("without commas")
  _ = user.press("\r")
  expect user.app.sheet == Sheet { traveler: "Ada", advance: 12.50 }
}

test "a point between thousands isn't taken for a decimal point" {
  var user = User()
  keys =
    each("\r\t\t1.250\r", "4a2027-03-04\tTrain\t \t\t\t \t1.250\r", "5a2027-03-01\tTour\t1.200\r")
  expect user.press(keys).contains("decimal place") and user.app.sheet == Sheet {}
}

test "Esc drops what was typed, and q in a form is only a letter" {
  var user = User()
  _ = user.press("\rq{escape}")
  expect user.app.editor is none and user.app.sheet == Sheet {} and not user.session.has_quit()
}

test "legs are entered one after another, and the totals follow" {
  var user = User()
  _ = user.press("2aChicago\t2027-03-01\t18:00\tLondon\t2027-03-02\t8:00\t+6\r")

  // The second leg starts where and when the first one ended.
  screen = user.press("a\t\x7f4\t10:00\tChicago\t\t13:00\t-6\r")
  expect user.app.sheet.legs == london_trip().legs
  expect screen.contains("9h") and screen.contains("350.00 USD")
}

test "a leg can only arrive before it leaves if the clocks changed" {
  var user = User()
  expect user.press("2aTokyo\t2027-03-01\t17:00\tSeattle\t\t9:00\r")
    .contains("before the departure")
  expect user.press("\t-17\r").contains("9h") and user.app.sheet.legs.size == 1
}

test "a leg is moved up, and is only removed after a yes" {
  var user = User(london_trip())
  expect user.press("2{down}ux").contains("Leg 1: remove it?")
  _ = user.press("n")
  expect user.app.sheet.legs == london_trip().legs.reversed()
  _ = user.press("xy")
  expect user.app.sheet.legs == london_trip().legs[..1]
  expect user.press("xyx\r").contains("No legs yet")
}

test "the first leg can't move up, and Esc keeps a leg that Delete asked about" {
  var user = User(week_in_london([]))
  legs_page = user.press("2")
  expect user.press("u") == legs_page
  expect user.press(delete).contains("Leg 1: remove it?")
  expect user.press(escape) == legs_page and user.app.sheet == week_in_london([])
}

test "Left and Right turn from the first page to the last, and back" {
  var user = User(week_in_london([]))
  _ = user.press(left)
  expect user.app.page == :review
  _ = user.press(right)
  expect user.app.page == :trip
}

test "a single leg from home to home shows home, and earns its rate with no warning" {
  leg = sample_leg("New York", (1, 800), "New York", (1, 1800))
  var user = User(Sheet { traveler: "Ada", legs: [leg] })
  expect has_line(user.press("3"), "Mon 1 Mar New York 10h 90.00 -22.50 · · · 67.50")
  expect user.app.findings.is_empty()
}

test "each figure is shown under its own heading" {
  var user = User(london_trip())
  days = user.press("3l")
  expect has_line(days, "Day City Away Rate Partial Provided Meals Allowance")
  expect has_line(days, "Mon 1 Mar London 6h 100.00 -25.00 · L · -30.00 45.00")
  expect has_line(days, "Wed 3 Mar London 24h 100.00 B L · -50.00 50.00")

  receipts = user.press("4")
  expect has_line(receipts, "# Date Description Paid with Amount Converted Allowed Disallowed")
  expect has_line(receipts, "1 2 Mar Lodging Company card 360.00 GBP 457.20 400.00 57.20")
  expect has_line(user.press("5"), "1 2027-03-01 To the airport and back 37.0 mi 0.725 26.83")

  review = user.press("7")
  expect has_line(review, "The employer repays The traveler owes")
  expect has_line(review, "Meal allowances 270.00 Cash advance 200.00")
  expect has_line(review, "Receipts, own money 80.00 Disallowed on the card 57.20")
  expect has_line(review, "Mileage 26.83 Card spending is never repaid.")
  expect has_line(review, "Employer repays Traveler owes Balance due to traveler")
  expect has_line(review, "376.83 USD 257.20 USD 119.63 USD")
}

test "a receipt in rupiah can be read on 80 columns" {
  var user = User()
  _ = user.press("6\r{clear}IDR\r")
  screen = user.press("4a2027-03-04\tFlight\t \t\t\t \t25000000\t12000000\r")
  expect screen.contains("Flight") and screen.contains("12,000,000.00")
}

test "a receipt's date shows its year if that isn't the one in which the trip starts" {
  var sheet = week_in_london([], [sample_on(6, :fare, 120), sample_on(6, :fare, 120)])
  sheet.receipts[1].date.year = 2026
  var user = User(sheet)
  screen = user.press("4")
  expect has_line(screen, "1 6 Mar Fare Own money 120.00 USD 120.00 120.00 0.00")
  expect has_line(screen, "2 2026-03-06 Fare Own money 120.00 USD 120.00 120.00 0.00")
}

test "a very long description leaves room for the table" {
  var sheet = london_trip()
  sheet.receipts[0].description = "word ".repeat(1000)
  var user = User(sheet)
  expect has_line(user.press("4"), "3 2 Mar Fare Company card 840.00 USD 840.00 840.00 0.00")
}

// Expects the page to show these, apart from the totals below it, and then selects the next line.
fn User.expect_whole(edit self, name: Str, figures: [money.Money]) {
  page = single_spaced(@press("").cut_text("Employer repays").0)
  expect page.contains(name)
  for figure in figures { expect figure == 0 or page.contains(money.format(figure)) }
  _ = @press(down)
}

test "whatever the size of the amounts, the selected line's name and figures are shown whole" {
  scale = Int(10).pow(each(0..8))
  var sheet = london_trip()
  sheet.policy.city_rates[0].rate *= scale
  sheet.policy.limits.lodging = money.Money(200) * scale
  sheet.policy.mileage_rate = min(sheet.policy.mileage_rate * scale, policies.max_mileage_rate)
  sheet.receipts[0].amount *= scale
  sheet.drives[0].distance = min(sheet.drives[0].distance * scale, 99_999)
  var user = User(sheet)

  _ = user.press("3")
  for day in calculations.work_out(sheet).days {
    meals = policies.Meal.all.sum(meal => day.allowance.meal_cuts.at(meal))
    user.expect_whole("London", [
      day.allowance.rate,
      day.allowance.length_cut,
      meals,
      day.allowance.paid,
    ])
  }

  _ = user.press("4")
  for receipt in sheet.receipts {
    split = receipt.split(sheet.policy, sheet.personal_days())
    user.expect_whole(receipt.description, [split.total, split.allowed, split.disallowed()])
  }

  _ = user.press("5")
  user.expect_whole(sheet.drives[0].route, [
    sheet.drives[0].earns(sheet.policy, sheet.personal_days()),
  ])
}

test "Enter and x act on the selected line" {
  var user = User(london_trip())
  _ = user.press("3{down}{down}")
  user.expect_jump("\r", Target(:day(march(3)), :breakfast))
  _ = user.press("4{down}")
  user.expect_jump("\r", Target(:receipt(1), :date))
  _ = user.press("xy5xy")
  expect user.app.sheet == Sheet {
    ..london_trip(),
    receipts: [london_trip().receipts[0], london_trip().receipts[2]],
    drives: [],
  }
}

test "a receipt that's moved to the company card is no longer repaid" {
  var user = User(london_trip())
  screen = user.press("4{down}\r{down.repeat(5)}{left}\r")
  expect has_line(screen, "2 2 Mar Taxi or parking Company card 95.00 USD 95.00 80.00 15.00")
  expect has_line(screen, "326.83 USD 272.20 USD 54.63 USD")
}

test "the balance says who has to pay" {
  var user = User(Sheet { advance: 50 })
  expect user.press("").contains("Balance due to employer")
}

test "one key marks a meal as provided, and the same key takes that back" {
  var user = User(london_trip())
  expect user.press("3").contains("406.83 USD")
  screen = user.press("{down}d")
  expect screen.contains("· · D") and screen.contains("356.83 USD")
  expect user.press("d").contains("406.83 USD")
}

test "a day's meals can also be chosen in a form" {
  var user = User(london_trip())
  expect user.press("3\r{down} \r").contains("· L ·")
}

test "a personal day earns nothing, and its line leads to its mark" {
  var user = User(week_in_london([]))
  expect user.press("3").contains("650.00 USD")
  expect user.daily_allowances() == "75.00 100.00 100.00 100.00 100.00 100.00 75.00"

  screen = user.press("{down.repeat(3)}p{down}p")
  expect user.app.sheet == week_in_london(weekend) and screen.contains("450.00 USD")
  expect user.daily_allowances() == "75.00 100.00 100.00 0.00 0.00 100.00 75.00"
  expect has_line(screen, "Sat 6 Mar London 24h 100.00 Personal · · · 0.00")
  expect has_line(screen, "b breakfast l lunch d dinner p personal enter edit right next q quit")
  user.expect_review([
    ("Wed 3 Mar: partial day, left at 17:30 -25.00", Target(:leg(0), :departure_time)),
    ("Sat 6 Mar: personal day -100.00", Target(:day(march(6)), :personal_day)),
    ("Sun 7 Mar: personal day -100.00", Target(:day(march(7)), :personal_day)),
    ("Tue 9 Mar: partial day, arrived at 12:30 -25.00", Target(:leg(1), :arrival_time)),
  ])
}

test "a personal day has no line for being partial or for meals, which count again without the mark" {
  var user = User(week_in_london([]))
  unmarked = "Tue 9 Mar London 12h 30m 100.00 -25.00 B · · -20.00 55.00"
  expect has_line(user.press("3{down.repeat(6)}b"), unmarked)

  screen = user.press("p")
  expect has_line(screen, "Tue 9 Mar London 12h 30m 100.00 Personal B · · 0.00")
  expect screen.contains("575.00 USD")
  user.expect_review([
    ("Wed 3 Mar: partial day, left at 17:30 -25.00", Target(:leg(0), :departure_time)),
    ("Tue 9 Mar: personal day -100.00", Target(:day(march(9)), :personal_day)),
  ])
  expect has_line(user.press("3{down.repeat(6)}p"), unmarked)
}

test "a day can also be marked personal in its form, and clearing that leaves a claim saved" {
  var user = User(week_in_london([]))
  expect user.press("7s3\r{down.repeat(3)} \r").contains("Draft")
  expect user.app.sheet == week_in_london([3])
  expect user.press("\r{down.repeat(3)} \r").contains("Saved")
}

test "a mark that a corrected date leaves behind gets a warning, which leads to it" {
  var user = User(week_in_london(weekend))
  _ = user.press("2{down}\r\t{clear}2027-03-05\r")
  expect user.daily_allowances() == "75.00 100.00 75.00"
  user.expect_review([
    (
      "2027-03-06 is marked personal, but isn't a day of the trip Check",
      Target(:day(march(6)), :personal_day),
    ),
    (
      "2027-03-07 is marked personal, but isn't a day of the trip Check",
      Target(:day(march(7)), :personal_day),
    ),
    ("Wed 3 Mar: partial day, left at 17:30 -25.00", Target(:leg(0), :departure_time)),
    ("Fri 5 Mar: partial day, arrived at 12:30 -25.00", Target(:leg(1), :arrival_time)),
  ])
  _ = user.press("17\r \r")
  expect user.app.sheet.personal_marks.keys() == [march(7)] and user.app.findings.size == 1
}

test "a taxi on a personal day isn't allowed, but only while the legs cover that day" {
  var user = User(week_in_london(weekend, [sample_on(6, :ground, 30)]))
  expect user.press("").contains("450.00 USD")
  expect user.press("2{down}\r\t{clear}2027-03-05\r").contains("280.00 USD")
  expect user.app.calculation.totals.allowances == 250 and user.app.findings.size == 2
  expect user.press("7s").contains("The claim is saved.")
  expect user.press("2{down}\r\t{clear}2027-03-09\r").contains("450.00 USD")
  expect user.app.findings.is_empty()
}

test "a drive on a personal day earns nothing" {
  var user =
    User(Sheet { ..week_in_london(weekend), drives: [sample_drive(5, 20), sample_drive(6, 20)] })
  screen = user.press("5")
  expect has_line(screen, "1 2027-03-05 Tour 20.0 mi 0.725 14.50")
  expect has_line(screen, "2 2027-03-06 Tour 20.0 mi 0.725 0.00") and screen.contains("464.50 USD")
}

test "each kind of spending on a personal day has its own lines" {
  var sheet = week_in_london(weekend, [
    receipts.Receipt { ..sample_on(6, :ground, 95), personal: 5 },
    sample_on(6, :fare, 120),
    sample_on(6, :other, 40),
    sample_on(6, :meal, 25),
  ])
  sheet.drives = [sample_drive(6, 20)]
  var user = User(sheet)
  user.expect_weekend_review(
    [
      ("Receipt 2 is dated Sat 6 Mar, a personal day Check", Target(:receipt(1), :date)),
      ("Receipt 3 is dated Sat 6 Mar, a personal day Check", Target(:receipt(2), :date)),
    ],
    [
      ("Receipt 1, Taxi or parking: personal part -5.00", Target(:receipt(0), :personal_part)),
      ("Receipt 1, Taxi or parking: on a personal day -90.00", Target(:receipt(0), :date)),
      ("Receipt 4, Own meal: not allowed -25.00", Target(:receipt(3), :category)),
      ("Drive 1, Tour: on a personal day -14.50", Target(:drive(0), :date)),
    ],
  )
  expect has_line(user.press("s"), "610.00 USD 0.00 USD 610.00 USD") and saved_sheet() == sheet
}

// Expects the review of the week in London, with its weekend marked, to have these lines too.
fn User.expect_weekend_review(edit self, findings: [(Str, Target)], cuts: [(Str, Target)]) {
  days: List<(Str, Target)> = [
    ("Wed 3 Mar: partial day, left at 17:30 -25.00", Target(:leg(0), :departure_time)),
    ("Sat 6 Mar: personal day -100.00", Target(:day(march(6)), :personal_day)),
    ("Sun 7 Mar: personal day -100.00", Target(:day(march(7)), :personal_day)),
    ("Tue 9 Mar: partial day, arrived at 12:30 -25.00", Target(:leg(1), :arrival_time)),
  ]
  @expect_review(findings + days + cuts)
}

test "personal nights come off a bill after its personal part, and before its limit" {
  (payer, totals) = each(
    (receipts.Payer.traveler, "1,050.00 USD 0.00 USD 1,050.00 USD"),
    (receipts.Payer.company_card, "450.00 USD 543.00 USD 93.00 USD"),
  )
  var user = User(week_in_london(weekend, [hotel_bill(4, payer)]))
  screen = user.press("4")
  expect has_line(screen, "1 9 Mar Hotel {payer.title} 900.00 GBP 1,143.00 600.00 543.00")
  expect has_line(screen, totals)
  user.expect_weekend_review(
    [],
    [
      ("Receipt 1, Hotel: personal part -38.10", Target(:receipt(0), :personal_part)),
      ("Receipt 1, Hotel: 2 personal nights of 5 -441.96", Target(:receipt(0), :first_night)),
      ("Receipt 1, Hotel: over the limit -62.94", Target(:receipt(0), :amount)),
    ],
  )
}

test "half a cent of the personal nights' share goes up, and a stay of only those has one line" {
  (first, line, figures) = each(
    (5, "1 personal night of 2 -150.03", "150.02 150.03"),
    (6, "2 personal nights of 2 -300.05", "0.00 300.05"),
  )
  bill = receipts.Receipt { ..sample_lodging(300.05, 2), first_night: march(first) }
  var user = User(week_in_london(weekend, [bill]))
  expect has_line(user.press("4"), "1 2 Mar Lodging Own money 300.05 USD 300.05 {figures}")
  user.expect_weekend_review(
    [],
    [("Receipt 1, Lodging: {line}", Target(:receipt(0), :first_night))],
  )
}

test "with a personal day, a blank first night stops a save, and one outside the trip doesn't" {
  var user = User(week_in_london(weekend, [hotel_bill(none)]))
  first_night = Target(:receipt(0), :first_night)
  row = "1 9 Mar Hotel Own money 900.00 GBP 1,143.00 1,000.00 143.00"
  cuts: List<(Str, Target)> = [
    ("Receipt 1, Hotel: personal part -38.10", Target(:receipt(0), :personal_part)),
    ("Receipt 1, Hotel: over the limit -104.90", Target(:receipt(0), :amount)),
  ]
  expect has_line(user.press("4"), row)
  user.expect_weekend_review([("Receipt 1 has no first night Must fix", first_night)], cuts)
  expect user.press("s").contains("isn't saved") and saved_sheet() is none

  expect has_line(user.press("\r2027-03-09\r4"), row)
  user.expect_weekend_review(
    [("Receipt 1 has a night that isn't one of the trip's Check", first_night)],
    cuts,
  )
  expect user.press("s").contains("The claim is saved.")
  expect saved_sheet() == week_in_london(weekend, [hotel_bill(9)])
}

test "meals that a corrected date leaves behind get a warning, which leads to them" {
  var user = User(london_trip())
  _ = user.press("2{down}\r\t{clear}2027-03-02\r")
  expect user.press("7").contains("Meals are marked on 2027-03-03")
  user.expect_jump("\r", Target(:day(march(3)), :breakfast))
  expect not user.press("\r \t \r").contains("Meals are marked") and user.app.sheet.meals.is_empty()
}

test "a bill for more nights than the trip has gets a warning, and can still be saved" {
  sheet = Sheet { traveler: "Ada", legs: boston_and_back(), receipts: [sample_lodging(3000, 20)] }
  var user = User(sheet)
  expect has_line(user.press("7"), "Lodging is claimed for 20 nights on a trip of 1 Check")
  user.expect_jump("\r", Target(:receipt(0), :nights))
  expect user.press("s").contains("The claim is saved.")
  expect saved_claim()?.employer_repays == 3090

  _ = user.press("\r{clear}1\t\t\t{clear}150\r")
  expect user.app.sheet.receipts == [sample_lodging(150, 1)] and user.app.findings.is_empty()
}

test "the nights of all bills add up, whoever paid, and the warning leads to the one that goes over" {
  bills: List<receipts.Receipt> = [sample_lodging(540, 3), sample_lodging(300, 2, :company_card)]
  var user = User(Sheet { traveler: "Ada", legs: london_and_paris(), receipts: bills })
  expect user.press("7").contains("5 nights on a trip of 4") and user.app.findings.size == 1
  user.expect_jump("\r", Target(:receipt(1), :nights))
  _ = user.press("\r{clear}1\r")
  expect user.app.findings.is_empty()
}

// A fare and a stay that are on the card, and are each entered again as the traveler's own.
fn entered_twice(second_first_night: Int) -> Sheet {
  week_in_london(
    [],
    [
      receipts.Receipt { ..sample_on(8, :fare, 127), payer: :company_card },
      receipts.Receipt { ..sample_on(8, :fare, 100), currency: "GBP", rate: 1.27 },
      receipts.Receipt {
        ..sample_lodging(400, 2, :company_card),
        date: march(8),
        first_night: march(4),
      },
      receipts.Receipt {
        ..sample_lodging(400, 2),
        date: march(4),
        first_night: march(second_first_night),
      },
    ],
  )
}

test "a fare in two currencies and a stay under two dates get warnings, and can still be saved" {
  (first_night, is_shared) = each((4, true), (5, true), (6, false))
  fare = "Receipt 2 has the same date and amount as receipt 1"
  stay = "Receipt 4 shares a night with receipt 3"
  var lines: List<(Str, Target)> = [
    ("Wed 3 Mar: partial day, left at 17:30 -25.00", Target(:leg(0), :departure_time)),
    ("Tue 9 Mar: partial day, arrived at 12:30 -25.00", Target(:leg(1), :arrival_time)),
  ]
  (fare_line, stay_line) = ("{fare} Check", "{stay} Check")
  lines.insert(0, (fare_line, Target(:receipt(1), :amount)))
  if is_shared {
    lines.insert(1, (stay_line, Target(:receipt(3), :first_night)))
  }

  var user = User(entered_twice(first_night))
  user.expect_review(lines)
  _ = user.press("st")
  expect_in_statement(["Status: Saved", "Employer repays: 1,177.00 USD", "{fare} (Check)"])
  expect statement().contains("{stay} (Check)") == is_shared
}

test "mistakes and warnings keep their order, on the page and in the statement" {
  var sheet = week_in_london(
    [6, 12],
    [
      receipts.Receipt { ..sample_lodging(400, 4), date: march(9), first_night: march(4) },
      receipts.Receipt { ..sample_lodging(300, 3), date: march(10), first_night: march(7) },
      sample_on(6, :fare, 50),
      sample_on(6, :fare, 50),
    ],
  )
  (sheet.traveler, sheet.legs[1].from, sheet.legs[1].to) = ("", "Paris", "Detroit")
  sheet.set_meals(march(11), policies.PerMeal { breakfast: false, lunch: true, dinner: false })
  lines: List<(Str, Target)> = [
    ("The claim has no traveler Must fix", Target(:trip, :traveler)),
    ("Leg 2 doesn't start in London, where leg 1 ended Check", Target(:leg(1), :origin)),
    ("The last leg doesn't go back to Chicago Check", Target(:leg(1), :destination)),
    (
      "Meals are marked on 2027-03-11, which isn't a day of the trip Check",
      Target(:day(march(11)), :lunch),
    ),
    ("Lodging is claimed for 7 nights on a trip of 6 Check", Target(:receipt(1), :nights)),
    ("Receipt 4 has the same date and amount as receipt 3 Check", Target(:receipt(3), :amount)),
    ("Receipt 2 shares a night with receipt 1 Check", Target(:receipt(1), :first_night)),
    (
      "2027-03-12 is marked personal, but isn't a day of the trip Check",
      Target(:day(march(12)), :personal_day),
    ),
    ("Receipt 3 is dated Sat 6 Mar, a personal day Check", Target(:receipt(2), :date)),
    ("Receipt 4 is dated Sat 6 Mar, a personal day Check", Target(:receipt(3), :date)),
    ("Receipt 2 has a night that isn't one of the trip's Check", Target(:receipt(1), :first_night)),
    ("Wed 3 Mar: partial day, left at 17:30 -25.00", Target(:leg(0), :departure_time)),
    ("Sat 6 Mar: personal day -100.00", Target(:day(march(6)), :personal_day)),
    ("Tue 9 Mar: partial day, arrived at 12:30 -15.00", Target(:leg(1), :arrival_time)),
    ("Receipt 1, Lodging: 1 personal night of 4 -100.00", Target(:receipt(0), :first_night)),
  ]

  var user = User(sheet)
  user.expect_review(lines)
  expect has_line(user.press("t"), "1,220.00 USD 0.00 USD 1,220.00 USD")
  titles = stated_under("MISTAKES, WARNINGS AND REDUCTIONS").filter(line => line.ends_with(")"))
  expect titles.map(line => line.replace("(", "").replace(")", ""))
    == lines.map(line => Text(line.0))
}

test "personal spending is never allowed, and on the company card it's owed" {
  theater = receipts.Receipt {
    ..sample_on(8, :personal, 40),
    description: "Theater",
    payer: :company_card,
    currency: "GBP",
    rate: 1.27,
  }

  var user = User(week_in_london([], [theater]))
  screen = user.press("7")
  expect has_line(screen, "Receipt 1, Theater: not allowed -50.80")
  expect has_line(
    screen,
    "It's personal spending. It was on the company card, so you owe this much.",
  )
  expect has_line(screen, "650.00 USD 50.80 USD 599.20 USD")
}

test "a foreign receipt is converted and split" {
  var user = User()
  screen = user.press("4a2027-03-04\tHotel\t  \t2\t\t  \t360\t20\t{clear}gbp\t1.27\r")
  expect ["Company card", "360.00 GBP", "457.20", "400.00", "57.20 USD"].all(
    text => screen.contains(text)
  )
}

test "a receipt's form shows the conversion as the rate is typed" {
  var user = User(london_trip())
  expect user.press("4\r").contains("360.00 GBP comes to 457.20 USD.")
  expect user.press("{down.repeat(9)}{clear}0.79").contains("comes to 284.40 USD.")
}

test "a receipt isn't accepted until it says who paid" {
  var user = User()
  expect user.press("4a2027-03-04\tTrain\t \t\t\t\t45\r").contains("Choose one")
  expect user.session.focused_name() == "payer" and user.app.sheet.receipts.is_empty()
  expect user.press(" \r").contains("45.00 USD")
}

test "mileage is paid at the policy's rate" {
  var user = User()
  expect user.press("5a2027-03-01\tAirport\t37\r").contains("26.83 USD")
}

test "a drive is in the policy's unit, and earns its rate" {
  var user = User(week_in_london([]))
  _ = user.press("6{down.repeat(12)}\r \t{clear}0.305\r")
  screen = user.press("5a\tAirport\t45\r")
  expect has_line(screen, "1 2027-03-03 Airport 45.0 km 0.305 13.73")
  expect has_line(screen, "663.73 USD 0.00 USD 663.73 USD")
}

test "a change to the policy changes the totals" {
  var user = User(london_trip())
  expect user.press("6{down}{down}\r{clear}50\r").contains("356.83 USD")
}

test "a city's rate is removed and added" {
  var user = User(london_trip())
  expect user.press("6{down.repeat(14)}x").contains("Rate for London: remove it?")
  _ = user.press("y")
  expect user.app.calculation.totals.allowances == 180
  _ = user.press("alondon\t200\r")
  expect user.app.calculation.totals.allowances == 600
}

test "a city that's pasted with an invisible character earns its own rate, with no warning" {
  pasted =
    each("London\u{200b}", "London\u{200e}", "London\u{202c}", "London\u{feff}", "Lon\u{ad}don")
  var user = User(week_in_london([]))
  screen = user.press(each("2\r\t\t\t", "6{down.repeat(14)}\r\t") + "{clear}{pasted}\r")
  expect user.app.sheet.legs[0].to == pasted or user.app.sheet.policy.city_rates[0].city == pasted
  expect screen.contains("650.00 USD") and user.app.findings.is_empty()
}

test "an invisible character doesn't let a city have a second rate" {
  var user = User()
  expect user.press("6aLondon\u{200b}\t500\r").contains("That city already has a rate.")
}

test "a policy that was written with one city twice still opens, and its first rate counts" {
  var sheet = week_in_london([])
  (at, total) = each((0, "520.00 USD"), (2, "650.00 USD"))
  sheet.policy.city_rates.insert(at, policies.CityRate { city: "London\u{200b}", rate: 80 })
  policy_files.save("policy.json", sheet.policy)
  var file = claim_files.open("trip.json").0
  file.keep_draft(sheet)
  var user = open_window()
  expect user.press(each("", "6ly")).contains(total) and user.app.sheet == sheet
}

test "a city's second rate can't be changed, and counts once the first is removed" {
  var sheet = week_in_london([])
  sheet.policy.city_rates.push(policies.CityRate { city: "LONDON", rate: 80 })
  var file = claim_files.open("trip.json").0
  file.save(sheet)
  var user = open_window()
  expect user.press("6").contains("650.00 USD")
  expect user.press("{down.repeat(16)}\r{clear}85\r").contains("That city already has a rate.")
  _ = user.press(escape)
  expect user.press("16{down.repeat(14)}xy").contains("520.00 USD")
}

fn two_trips_to_new_york(between: Str) -> Sheet {
  Sheet {
    traveler: "Ada",
    legs: [
      sample_leg("Chicago", (1, 800), "New York", (1, 1100), 60),
      sample_leg("New York", (2, 1700), between, (2, 1900), -60),
      sample_leg(between, (22, 800), "New York", (22, 1100), 60),
      sample_leg("New York", (23, 1700), "Chicago", (23, 1900), -60),
    ],
  }
}

test "an invisible character in home's name doesn't pay for the days at home" {
  var user = User(two_trips_to_new_york("Chicago\u{200b}"))
  expect user.daily_allowances() == "67.50 67.50 67.50 67.50"
  expect user.press("").contains("270.00 USD") and user.app.findings.is_empty()
}

test "a claim that was saved with its days at home paid opens as a draft, and is reported" {
  // This has the figures that were once saved with the invisible character.
  var file = claim_files.open("trip.json").0
  file.save(two_trips_to_new_york("Elsewhere"))
  io.save("trip.json", io.read_text("trip.json").replace("Elsewhere", "Chicago\u{200b}"))

  var user = open_window()
  screen = user.press("")
  expect user.app.file.last_saved?.employer_repays == 1425
  expect ["Draft", "270.00 USD", "The saved figures don't match"].all(text => screen.contains(text))
}

test "the review page jumps to the field behind a reduction, and comes back" {
  var user = User(london_trip())
  expect user.press("7{down.repeat(4)}\r").contains("Personal part")
  expect user.session.focused_name() == "personal_part"
  expect not user.press("{clear}\r").contains("personal part")
  expect user.app.page == :review and user.app.row == 4
}

test "the review page jumps to the policy's rule, even for its last line" {
  var user = User(london_trip())
  _ = user.press("7{down.repeat(6)}p")
  expect user.session.focused_name() == "ground_limit"
  expect user.press("{clear}\r").contains("421.83 USD")
}

test "the review page jumps to a provided meal" {
  var user = User(london_trip())
  expect user.press("7{down}{down}\r \r").contains("436.83 USD")
}

test "each line of the review page shows its own amount, and opens its own field" (trip: Trip) {
  sheet = trip.sheet()
  var user = User(sheet)
  _ = user.press("7")
  for finding in checks.findings(sheet) {
    expect ui.highlighted_text(user.frame()).contains(finding.title)
    user.expect_jump("\r", finding.target)
    _ = user.press(down)
  }

  calculation = calculations.work_out(sheet)
  for reduction in calculation.reductions {
    explanation =
      reductions.explain(reduction.cause, sheet, calculation.days, calculation.personal_days)
    selected = ui.highlighted_text(user.frame())
    expect selected.contains(explanation.title)
    expect selected.contains(" -{money.format(reduction.amount)}")
    user.expect_jump("\r", explanation.entry)
    if explanation.rule is some(rule) { user.expect_jump("p", Target(:policy, rule)) }
    _ = user.press(down)
  }
}

test "after the policy's currency changes, each receipt's rate has to be entered again" {
  var user = User(london_trip())
  expect user.press("6\r{clear}EUR\r7").contains("Receipt 1 isn't converted to EUR")
  expect user.press("\r\r").contains("Enter what 1 GBP is worth in EUR")
  expect not user.press("1.17\r\r0.9\r\r0.9\r").contains("Must fix")
}

test "the review of an empty claim leads to its first leg" {
  var user = User()
  expect user.press("7{down}\r").contains("Leg 1")
}

test "a claim is only saved from the review page" {
  var user = User(london_trip())
  expect user.press("1s2s3s4s5s6s").contains("Draft") and saved_sheet() is none
  expect user.press("7s").contains("The claim is saved.") and saved_sheet() == london_trip()
  expect not user.press(down).contains("The claim is saved.")
}

test "a mistake stops a save until it's corrected" {
  var user = User(Sheet { ..london_trip(), traveler: "" })
  expect user.press("7{down}s").contains("isn't saved") and saved_sheet() is none
  expect user.press("\rAda Quill\rs").contains("Saved") and saved_sheet() == london_trip()
}

test "changes since a save can be dropped" {
  var user = User(london_trip())
  expect user.press("7s3b").contains("Draft") and saved_sheet() == london_trip()
  expect user.press("7ry").contains("Saved") and claim_files.open("trip.json").1 == london_trip()
}

test "marking a meal and taking that back leaves a claim saved" {
  var user = User(london_trip())
  expect user.press("7s3bb").contains("Saved")
}

test "a claim whose saved figures are wrong isn't shown as saved" {
  var user = User(london_trip())
  _ = user.press("7s")
  expect App.start("trip.json", "policy.json").status() == :saved

  // Three figures, a part of one, and the sheet's distance.
  number = each("406.83", "257.20", "149.63", "26.83", "37.0")
  edited = io.read_text("trip.json").replace(": {number}", ": 1")
  io.save("trip.json", edited)
  user = open_window()
  screen = user.press("")
  expect screen.contains("Draft") and screen.contains("Save it again")
  expect not user.press("7").contains("revert") and io.read_text("trip.json") == edited
  expect user.press("s").contains("Saved")
    and App.start("trip.json", "policy.json").status() == :saved
}

test "wrong saved figures are reported even if there's a later draft" {
  var user = User(london_trip())
  _ = user.press("7s3b")
  io.save("trip.json", io.read_text("trip.json").replace(": 406.83", ": 9999"))
  expect App.start("trip.json", "policy.json").notice is some(notice)
    and notice.text.contains("Save it again")
}

// The example policy, as it was written in both of these claims.
const earlier_policy = `{"currency": "USD", "daily_rate": 60.00, "city_rates": [`
  + `{"city": "London", "rate": 100.00}, {"city": "New York", "rate": 90.00}],`
  + `"partial_day_percent": 75, "short_day_hours": 6, "short_day_percent": 25,`
  + `"meal_percents": {"breakfast": 20, "lunch": 30, "dinner": 50},`
  + `"limits": {"lodging": 200.00, "ground": 80.00}, "distance_unit": "mi",`
  + `"mileage_rate": 0.725}`

// As it was saved when a day's rate went by the clock at home, apart from its layout.
const earlier_claim = `{"saved": {"employer_repays": 340.00, "traveler_owes": 0.00,`
  + `"due_to_traveler": 340.00, "totals": {"allowances": 340.00, "mileage": 0.00,`
  + `"own_receipts_allowed": 0.00, "advance": 0.00, "card_receipts_disallowed": 0.00},`
  + `"sheet": {"traveler": "Ada", "purpose": "", "advance": 0.00, "legs": [`
  + `{"from": "Chicago", "departs": {"date": "2027-03-01", "hour": 17, "minute": 30},`
  + `"to": "London", "arrives": {"date": "2027-03-02", "hour": 7, "minute": 20},`
  + `"clock_change": 360},`
  + `{"from": "London", "departs": {"date": "2027-03-04", "hour": 5, "minute": 0},`
  + `"to": "Paris", "arrives": {"date": "2027-03-04", "hour": 7, "minute": 20},`
  + `"clock_change": 60},`
  + `{"from": "Paris", "departs": {"date": "2027-03-05", "hour": 10, "minute": 0},`
  + `"to": "Chicago", "arrives": {"date": "2027-03-05", "hour": 12, "minute": 30},`
  + `"clock_change": -420}], "meals": {}, "receipts": [], "drives": [],`
  + `"policy": `
  + earlier_policy
  + `}}}`

test "a claim that was saved under earlier rules keeps its figures until it's saved again" {
  io.save("trip.json", earlier_claim)
  var user = open_window()
  screen = user.press("")
  expect ["Draft", "380.00 USD", "The saved figures don't match"].all(text => screen.contains(text))
  expect io.read_text("trip.json") == earlier_claim

  expect user.press("3bb").contains("Draft")
  expect saved_claim()?.employer_repays == 340
  expect user.press("7s").contains("Saved")
  expect saved_claim()?.employer_repays == 380
}

// As it was saved before there were personal days, apart from its layout.
const claim_without_marks = `{"saved": {"employer_repays": 1650.00, "traveler_owes": 0.00,`
  + `"due_to_traveler": 1650.00, "totals": {"allowances": 650.00, "mileage": 0.00,`
  + `"own_receipts_allowed": 1000.00, "advance": 0.00, "card_receipts_disallowed": 0.00},`
  + `"sheet": {"traveler": "Ada", "purpose": "", "advance": 0.00, "legs": [`
  + `{"from": "Chicago", "departs": {"date": "2027-03-03", "hour": 17, "minute": 30},`
  + `"to": "London", "arrives": {"date": "2027-03-04", "hour": 7, "minute": 20},`
  + `"clock_change": 360},`
  + `{"from": "London", "departs": {"date": "2027-03-09", "hour": 10, "minute": 0},`
  + `"to": "Chicago", "arrives": {"date": "2027-03-09", "hour": 12, "minute": 30},`
  + `"clock_change": -360}], "meals": {}, "receipts": [`
  + `{"date": "2027-03-09", "description": "Hotel", "category": "lodging", "nights": 5,`
  + `"payer": "traveler", "amount": 900.000, "personal": 30.000, "currency": "GBP",`
  + `"rate": 1.27000000, "rate_into": "USD"}], "drives": [],`
  + `"policy": `
  + earlier_policy
  + `}}}`

test "a claim from before personal days opens as saved, and marks on it are a draft until a save" {
  io.save("trip.json", claim_without_marks)
  var user = open_window()
  screen = user.press("")
  expect screen.contains("Saved") and screen.contains("1,650.00 USD")
  expect user.app.sheet == week_in_london([], [hotel_bill(none)])
  expect user.app.findings.is_empty() and user.app.notice?.is_error != true

  _ = user.press("3{down.repeat(3)}p{down}p7\r2027-03-04\rq")
  expect user.session.has_quit()
  user = open_window()
  reopened = user.press("")
  expect reopened.contains("Draft") and reopened.contains("1,050.00 USD")
  expect user.app.sheet == week_in_london(weekend, [hotel_bill(4)])
  expect saved_claim()?.employer_repays == 1650
  expect user.press("7s").contains("Saved")
  expect saved_claim()?.employer_repays == 1050
}

test "a full disk is never shown as a save" {
  var user = User(london_trip())
  Fs.free_bytes = 0
  screen = user.press("3b7s")
  expect screen.contains("isn't saved") and screen.contains("Not on disk")
  Fs.free_bytes = 1_000_000
  expect user.press("s").contains("Saved")
}

test "the company's policy reaches new claims, and old ones only when it's loaded" {
  var user = User(london_trip())
  expect user.press("6ly").contains("no company policy yet")
  expect user.press("{down}\r{clear}70\rwy").contains("New claims will start")
  _ = user.press("\r{clear}80\r")
  expect App.start("new.json", "policy.json").sheet.policy.daily_rate == 70

  reopened = App.start("trip.json", "policy.json")
  expect reopened.sheet.policy.daily_rate == 80
  expect reopened.notice is some(notice) and notice.text.contains("differs from the company's")

  _ = user.press("ly")
  expect user.app.sheet.policy.daily_rate == 70
}

test "loading a policy in other units says that the advance and the drives weren't converted" {
  policy_files.save("policy.json", Policy {
    ..policies.example(),
    currency: "JPY",
    distance_unit: :km,
  })

  var user = User(london_trip())
  _ = user.press("6ly")
  expect user.app.notice?.text
    == "The advance of 200.00 USD now counts as 200.00 JPY. Each drive's distance in mi now counts as km. "
      + "Nothing was converted, so check what you entered."
}

test "however the policy changes, the traveler is told just which numbers changed their meaning" {
  var sheet = london_trip(), policy = policies.example()
  if each(false, true) { sheet.advance = 0 }
  if each(false, true) { sheet.drives = [] }
  policy.currency = each("USD", "EUR")
  policy.distance_unit = each(policies.DistanceUnit.all)
  (is_new_currency, is_new_unit) = (policy.currency != "USD", policy.distance_unit != :mi)
  policy_files.save("policy.json", policy)
  is_disk_full = each(false, true)
  if is_disk_full { Fs.free_bytes = 0 }

  var user = User(sheet)
  unit_keys = if is_new_unit { "{down.repeat(12)} " } else { "" }
  _ = user.press(each("6ly", "6\r{clear}{policy.currency}{unit_keys}\r"))
  expect user.app.sheet == Sheet { ..sheet, policy }

  told = user.app.notice?.text else ""
  expect told.contains("The advance") == (is_new_currency and sheet.advance > 0)
  expect told.contains("Each drive") == (is_new_unit and not sheet.drives.is_empty())
  expect told.contains("aren't on disk") == is_disk_full
}

test "a file that isn't a policy is neither used nor replaced" {
  var user = User()
  Fs.files["policy.json"] = copy "shopping list".bytes
  expect user.press("6wy").contains("Can't write") and Fs.files["policy.json"] == "shopping list"
  expect App.start("trip.json", "policy.json") fails app.CannotStart { .. }
}

// The amounts of the statement's reductions, in order.
fn stated_reductions() -> List<Text> {
  statement().lines().filter_map(line => copy try (try line.cut_text(" (-").1).strip_suffix(")"))
}

test "t writes a statement of the saved claim, and the page names it" {
  var user = User(client_visit())
  expect user.press("7st").contains("The statement is in trip.txt.")
  expect_in_statement([
    "Status: Saved",
    "Balance due to employer: 348.50 USD",
    "Receipt 1, 2027-03-09, Hotel (Company card): total 1,143.00, allowed 600.00",
  ])
  expect stated_reductions().join(" ") == "25.00 100.00 100.00 25.00 38.10 441.96 62.94"
}

test "a statement stays as it was until t is pressed again, which doesn't save the claim" {
  var user = User(client_visit())
  _ = user.press("7st")
  first = statement()
  screen = user.press("3{down.repeat(6)}b7")
  expect has_line(
    screen,
    "enter to field p to policy s save t statement r revert right next q quit",
  )
  expect statement() == first

  claim_text = io.read_text("trip.json")
  expect user.press("t").contains("Draft") and io.read_text("trip.json") == claim_text
  expect_in_statement([
    "Status: Draft",
    "2027-03-09, London: 55.00",
    "Balance due to employer: 368.50 USD",
  ])
  expect stated_reductions().size == 8 and not statement().contains("Saved")
}

test "a claim with a mistake has a statement, which is a draft" {
  var sheet = client_visit()
  sheet.receipts[0].first_night = none
  var user = User(sheet)
  _ = user.press("7st")
  expect_in_statement(["Status: Draft", "Balance due to traveler: 51.50 USD"])
  expect statement().contains("REDUCTIONS\nReceipt 1 has no first night (Must fix)\n")
}

test "a statement has every line whole, whatever the screen has room for" {
  var sheet = client_visit()
  sheet.receipts.append(List.filled(40, sample_on(8, :ground, 81)))
  description = "Zürich{" taxi".repeat(38)} end"
  expect description.char_count() == 200
  sheet.receipts[20].description = description
  var user = User(sheet)
  user.session.resize(each((80, 24), (20, 5)))
  _ = user.press("7t")
  expect_in_statement([
    "Employer repays: 3,694.50 USD",
    "Receipt 21, 2027-03-08, {description} (Own money): total 81.00, allowed 80.00",
    "Receipt 21, {description}: over the limit (-1.00)",
  ])
  expect statement().count("): total ") == 42 and statement().count("(Check)") == 39
  expect stated_reductions().size == 47
}

test "a statement that can't be written is reported, and the claim can still be saved" {
  io.make_folders("trip.txt")
  var user = User(client_visit())
  expect user.press("7t").contains(`Can't write the statement: "trip.txt": it's a folder.`)
  expect user.press("s").contains("The claim is saved.") and saved_sheet() == client_visit()
}

test "a claim that's named like its statement is told so, and isn't replaced" {
  var user = open_window("trip.txt")
  expect user.press("7t").contains("Can't write the statement: trip.txt is a claim")
  _ = user.press("1\rAda\r7t")
  expect claim_files.open("trip.txt").1?.traveler == "Ada"
}

test "t is refused if a link would put the statement where the claim or the policy will be" {
  (link, target, reason) = each(
    ("trip.txt", "trip.json", "a claim"),
    ("trip.json", "trip.txt", "a claim"),
    ("trip.txt", "policy.json", "a company policy"),
    ("policy.json", "trip.txt", "a company policy"),
  )
  file_details.make_symlink(system.any_path(target), system.any_path(link))
  var user = open_window()
  expect user.press("7t").contains("Can't write the statement: trip.txt is {reason}")
  expect Fs.files.is_empty()

  _ = user.press("1\rAda\r")
  expect open_window().app.sheet.traveler == "Ada"
}

test "t doesn't replace a claim or a policy that's cut short" {
  var user = saved_week()
  _ = user.press("6wy")
  damaged = each(
    Text(io.read_text("trip.json").trim().trim_suffix("}")),
    Text(io.read_text("policy.json").first_bytes(200)),
  )
  io.save("trip.txt", damaged)
  expect user.press("7t").contains("Can't write the statement: trip.txt begins with \{")
  expect statement() == damaged
}

test "t replaces an empty file, a note or an earlier statement" {
  var user = User(week_in_london([]))
  _ = user.press("7t")
  io.save("trip.txt", each(statement(), "", "Call the hotel"))
  expect user.press("st").contains("The statement is in trip.txt.")
  expect_in_statement(["Status: Saved"])
}

test "only the review page writes a statement, even of a new claim" {
  var user = User()
  _ = user.press("1t2t3t4t5t6t7\rt{escape}")
  expect Fs.files.is_empty()

  _ = user.press("t")
  expect_in_statement([
    "Status: Draft",
    "The claim has no traveler (Must fix)",
    "The trip has no legs (Must fix)",
  ])
  expect statement().count(" USD") == 8 and statement().count(": 0.00 USD") == 8
  expect Fs.files.keys() == ["trip.txt"]
}

test "a statement says Draft when the screen says Not on disk, or the saved figures are wrong" {
  var user = User(client_visit())
  _ = user.press("7s")
  Fs.denied = ["trip.json"]
  _ = user.press("3bb")
  Fs.denied = []
  expect user.press("7t").contains("Not on disk")
  expect_in_statement(["Status: Draft"])

  io.save("trip.json", earlier_claim)
  user = open_window()
  _ = user.press("7t")
  expect_in_statement(["Status: Draft", "Employer repays: 380.00 USD"])
}

test "once another window has saved other figures, neither t nor s leaves this one saying Saved" {
  var first = saved_week(), second = open_window()
  expect second.press("3{down.repeat(3)}p7s").contains("550.00 USD")
  theirs = io.read_text("trip.json")

  (key, reason) = each(
    ("t", "The statement is in trip.txt. The claim's file has changed"),
    ("s", "The claim isn't saved: something else has changed the file"),
  )
  expect first.press(key).contains(reason) and first.status() == "Draft"
  _ = first.press("t")
  expect_in_statement(["Status: Draft", "Employer repays: 650.00 USD"])
  expect io.read_text("trip.json") == theirs
}

test "another window's draft leaves the claim saved, even after it has stopped a save" {
  var first = saved_week(), second = open_window()
  _ = second.press("3{down.repeat(3)}p")
  if each(false, true) {
    expect first.press("s").contains("something else has changed the file")
  }

  _ = first.press("t")
  expect first.app.notice == app.Notice { text: "The statement is in trip.txt." }
  expect first.status() == "Saved"
  expect_in_statement(["Status: Saved", "Employer repays: 650.00 USD"])
}

test "a claim whose file was deleted is a draft until it's saved again" {
  var user = saved_week()
  io.remove("trip.json")
  expect user.press("t").contains("The claim's file is missing") and not io.exists("trip.json")
  expect_in_statement(["Status: Draft"])

  if each(false, true) { _ = user.press("3bb7") }
  expect user.status() == "Draft"
  _ = user.press("st")
  expect user.status() == "Saved"
  expect_in_statement(["Status: Saved"])
}

test "neither putting a deleted file back nor dropping a change makes its claim Saved again" {
  var user = saved_week()
  original = io.read_text("trip.json")
  io.remove("trip.json")
  _ = user.press("t")
  io.save("trip.json", original)

  expect user.press("3b").contains("630.00 USD")
  expect user.press("7ry").contains("650.00 USD") and user.status() == "Draft"
  _ = user.press("t")
  expect_in_statement(["Status: Draft"])

  _ = user.press("st")
  expect user.status() == "Saved"
  expect_in_statement(["Status: Saved"])
}

test "a claim whose file was replaced or cut short is a draft, and t leaves that file alone" {
  var user = saved_week()
  whole = io.read_text("trip.json")
  (text, reason) = each(
    (claim_files.open("new.json").0.text_with_draft(week_in_london([])), "has changed"),
    (Text(whole.first_bytes(200)), "can't be read"),
  )
  io.save("trip.json", text)
  expect user.press("t").contains("The claim's file {reason}") and user.status() == "Draft"
  expect_in_statement(["Status: Draft"])
  expect io.read_text("trip.json") == text
}

test "a claim whose file may not be read is a draft, even once it can be read again" {
  var user = saved_week()
  Fs.denied = ["trip.json"]
  expect user.press("t").contains("The statement is in trip.txt. The claim's file can't be read")
  Fs.denied = []
  _ = user.press("t")
  expect_in_statement(["Status: Draft"])
}

test "a claim's file that can't be read is reported, even if the statement can't be written" {
  var user = saved_week()
  Fs.denied = ["trip.json", "trip.txt"]
  page = single_spaced(user.press("t"))
  expect page.contains("Can't write the statement") and page.contains("file can't be read")
  expect user.status() == "Draft"
}

table Move    | keys: Str {
  toggle_meal | "3b"
  save        | "7s"
  write       | "7t"
}

type Mishap = delete | cut_short | change_figure | put_back
type Event = first(Move) | second(Move) | reopen_second | outside(Mishap)
type Events = List<Event> where it.size <= 20

fn Mishap.happen(self, original: Str) {
  match self {
    :delete => io.remove("trip.json")
    :cut_short => io.save("trip.json", original.first_bytes(200))
    :change_figure => io.save("trip.json", original.replace("650.00", "999.00"))
    :put_back => io.save("trip.json", original)
  }
}

fn claim_text() -> Text? {
  io.read_text("trip.json") catch io.Error { reason: :missing, .. } { none }
}

// Whether someone who paid from the file would be paying for this sheet.
fn is_saved_on_disk(sheet: Sheet) -> Bool {
  (file, _) = claim_files.open("trip.json") catch _ { return false }
  file.last_saved is some(saved) and saved.sheet == sheet and saved.has_right_figures()
}

// `was_found_unsaved` is whether a t or an s has done so since this window's last save.
fn User.expect_true_status(edit self, move: Move, edit was_found_unsaved: Bool) {
  (said_saved, text_before) = (@status() == "Saved", claim_text())
  screen = @press(move.keys)
  is_on_disk = is_saved_on_disk(@app.sheet)
  if move != :toggle_meal and said_saved {
    was_found_unsaved = not is_on_disk
    expect (@status() == "Saved") == is_on_disk
  }

  if screen.contains("The claim is saved.") {
    was_found_unsaved = false
    expect @status() == "Saved"
  }

  if @status() == "Saved" { expect is_on_disk and not was_found_unsaved }
  if move == :write {
    expect statement().contains("Status: Saved") == (said_saved and is_on_disk)
    expect screen.contains("The claim's file") == (said_saved and not is_on_disk)
    expect claim_text() == text_before
  }
}

test "whatever happens to the file, a statement only says Saved of the claim that's saved in it" (
  events: Events,
) {
  var first = saved_week(), second = open_window(), was_found_unsaved = [false, false]
  original = io.read_text("trip.json")
  for event in events + [:first(:write), :second(:write)] {
    match event {
      :first(move) => first.expect_true_status(move, edit was_found_unsaved[0])
      :second(move) => second.expect_true_status(move, edit was_found_unsaved[1])
      :reopen_second => {
        second = open_window() catch app.CannotStart(_) { continue }
        was_found_unsaved[1] = false
      }
      :outside(mishap) => mishap.happen(original)
    }
  }
}

// The word that's `back` words from the end of the line, where the last is 1.
fn word_from_end(line: Str, back: Size) -> Text {
  words = line.words().list()
  words[words.size - back]
}

// The screen's lines from this one up to the next that's blank.
fn rows_from(screen: Str, first: Size) -> List<Text> {
  rows = screen.lines()[first..].map(line => single_spaced(line))
  copy rows[..rows.find("") else panic("the screen is taller than the page")]
}

test "a statement has the status, the figures and the lines that the screen has" (
  trip: Trip,
  is_saving: Bool,
) {
  var user = User(trip.sheet())
  user.session.resize((200, 150))
  screen = user.press(if is_saving { "7st" } else { "7t" })
  expect_in_statement(["Status: {word_from_end(screen.lines()[0], 1)}"])

  repaid =
    stated_under("THE EMPLOYER REPAYS").map(line => line.replace(":", "").replace(" USD", ""))
  owed = stated_under("THE TRAVELER OWES").map(line => line.replace(":", "").replace(" USD", ""))
  expect has_line(screen, "{repaid[0]} {owed[0]}") and has_line(screen, "{repaid[1]} {owed[1]}")
  expect has_line(screen, "{repaid[2]} Card spending is never repaid.")

  totals = stated_under("TOTALS")
  expect has_line(screen, totals.map(line => line.cut(':').0).join(" "))
  expect has_line(screen, totals.map(line => "{word_from_end(line, 2)} USD").join(" "))

  items = stated_under("MISTAKES, WARNINGS AND REDUCTIONS")
  shown = rows_from(screen, 7).filter(row => row != "Nothing has been taken off this claim.")
  expect items.join("\n").replace("(", "").replace(")", "")
    == shown.join("\n").replace("(", "").replace(")", "")

  for (page, heading) in [("3", "DAILY ALLOWANCES"), ("5", "MILEAGE")] {
    expect stated_under(heading).map(line => word_from_end(line, 1))
      == rows_from(user.press(page), 3).map(row => word_from_end(row, 1))
  }

  expect stated_under("RECEIPTS").map(line => "{word_from_end(line, 3)} {word_from_end(line, 1)}")
    == rows_from(user.press("4"), 3).map(row => "{word_from_end(row, 3)}, {word_from_end(row, 2)}")
}

test "every page and form fits 80 by 24" {
  var sheet = week_in_london(weekend, [hotel_bill(4, :company_card), sample_on(6, :ground, 95)])
  sheet.drives = [sample_drive(6, 20)]
  var user = User(sheet)
  for page in Page.all {
    screen = user.press("{page.key}")
    expect not screen.contains("…") and screen.lines()[23].contains("q quit")

    form = user.press("\r")
    editor = user.app.editor else panic("Enter opens a form on each of these pages")
    expect editor.form.inputs.all(input => form.contains(input.field.label))
    expect not form.contains("…") and form.contains("Esc cancel")
    _ = user.press(escape)
  }
}

test "every page and form can be drawn on a tiny screen" {
  var user = User(london_trip())
  user.session.resize(each((1, 1), (20, 5), (40, 12)))
  for page in Page.all { _ = user.press("{page.key}\r\t{escape}") }
  expect user.app.sheet == london_trip() and user.app.page == :review
}

type Steps = List<(u8, u8?)> where it.size <= 60

const typed_values = ["", "0", "3", "100", "EUR", "Chicago", "2027-03-03", "23:59", "9999999999"]

// Each step is a key or a click that the screen listens for, and may first retype an open field.
test "whatever is pressed, the totals and the draft match what's entered" (steps: Steps) {
  var user = User(london_trip())
  _ = user.press("7s")
  for (choice, value) in steps {
    if user.app.editor is not none and value is some(at) {
      _ = user.press("{clear}{typed_values[Int(at) % typed_values.size]}")
    }

    events = user.session.active_events().filter(event => event is not :key(:char('q'), _))
    user.session.send_event(events[Int(choice) % events.size])
    _ = user.press("")
  }

  expect user.app.calculation.totals == calculations.work_out(user.app.sheet).totals
  expect claim_files.open("trip.json").1 == user.app.sheet
}
