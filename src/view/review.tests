// The review page's lines, and where they lead.
import system { FakeDisk }
import extra/term_ui as ui
import ../calculations
import ../checks
import ../fields { Target }
import ../money
import ../policies
import ../receipts
import ../reductions
import ../samples {
  Trip, boston_and_back, london_and_paris, london_trip, march, sample_lodging, sample_on,
  week_in_london,
}
import ../sheets { Sheet }
import ./helpers {
  User, clear, down, expect_in_statement, has_line, saved_claim, stated_under, statement,
}

with Fs, Disk, FileInfo, FileControl = FakeDisk.new()

// A fare and a stay that are on the card, and are each entered again as the traveler's own.
fn entered_twice(second_first_night: Int) -> Sheet {
  week_in_london(
    [],
    [
      receipts.Receipt { ..sample_on(8, :fare, 127), payer: :company_card },
      receipts.Receipt { ..sample_on(8, :fare, 100), currency: "GBP", rate: 1.27 },
      receipts.Receipt {
        ..sample_lodging(400, 2, :company_card),
        date: march(8),
        first_night: march(4),
      },
      receipts.Receipt {
        ..sample_lodging(400, 2),
        date: march(4),
        first_night: march(second_first_night),
      },
    ],
  )
}

test "mistakes and warnings keep their order, on the page and in the statement" {
  var sheet = week_in_london(
    [6, 12],
    [
      receipts.Receipt { ..sample_lodging(400, 4), date: march(9), first_night: march(4) },
      receipts.Receipt { ..sample_lodging(300, 3), date: march(10), first_night: march(7) },
      sample_on(6, :fare, 50),
      sample_on(6, :fare, 50),
    ],
  )
  (sheet.traveler, sheet.legs[1].from, sheet.legs[1].to) = ("", "Paris", "Detroit")
  sheet.set_meals(march(11), policies.PerMeal { breakfast: false, lunch: true, dinner: false })
  lines: List<(Str, Target)> = [
    ("The claim has no traveler Must fix", Target(:trip, :traveler)),
    ("Leg 2 doesn't start in London, where leg 1 ended Check", Target(:leg(1), :origin)),
    ("The last leg doesn't go back to Chicago Check", Target(:leg(1), :destination)),
    (
      "Meals are marked on 2027-03-11, which isn't a day of the trip Check",
      Target(:day(march(11)), :lunch),
    ),
    ("Lodging is claimed for 7 nights on a trip of 6 Check", Target(:receipt(1), :nights)),
    ("Receipt 4 has the same date and amount as receipt 3 Check", Target(:receipt(3), :amount)),
    ("Receipt 2 shares a night with receipt 1 Check", Target(:receipt(1), :first_night)),
    (
      "2027-03-12 is marked personal, but isn't a day of the trip Check",
      Target(:day(march(12)), :personal_day),
    ),
    ("Receipt 3 is dated Sat 6 Mar, a personal day Check", Target(:receipt(2), :date)),
    ("Receipt 4 is dated Sat 6 Mar, a personal day Check", Target(:receipt(3), :date)),
    ("Receipt 2 has a night that isn't one of the trip's Check", Target(:receipt(1), :first_night)),
    ("Wed 3 Mar: partial day, left at 17:30 -25.00", Target(:leg(0), :departure_time)),
    ("Sat 6 Mar: personal day -100.00", Target(:day(march(6)), :personal_day)),
    ("Tue 9 Mar: partial day, arrived at 12:30 -15.00", Target(:leg(1), :arrival_time)),
    ("Receipt 1, Lodging: 1 personal night of 4 -100.00", Target(:receipt(0), :first_night)),
  ]

  var user = User(sheet)
  user.expect_review(lines)
  expect has_line(user.press("t"), "1,220.00 USD 0.00 USD 1,220.00 USD")
  titles = stated_under("MISTAKES, WARNINGS AND REDUCTIONS").filter(line => line.ends_with(")"))
  expect titles.map(line => line.replace("(", "").replace(")", ""))
    == lines.map(line => Text(line.0))
}

test "meals that a corrected date leaves behind get a warning, which leads to them" {
  var user = User(london_trip())
  _ = user.press("2{down}\r\t{clear}2027-03-02\r")
  expect user.press("7").contains("Meals are marked on 2027-03-03")
  user.expect_jump("\r", Target(:day(march(3)), :breakfast))
  expect not user.press("\r \t \r").contains("Meals are marked") and user.app.sheet.meals.is_empty()
}

test "a bill for more nights than the trip has gets a warning, and can still be saved" {
  sheet = Sheet { traveler: "Ada", legs: boston_and_back(), receipts: [sample_lodging(3000, 20)] }
  var user = User(sheet)
  expect has_line(user.press("7"), "Lodging is claimed for 20 nights on a trip of 1 Check")
  user.expect_jump("\r", Target(:receipt(0), :nights))
  expect user.press("s").contains("The claim is saved.")
  expect saved_claim()?.employer_repays == 3090

  _ = user.press("\r{clear}1\t\t\t{clear}150\r")
  expect user.app.sheet.receipts == [sample_lodging(150, 1)] and user.app.findings.is_empty()
}

test "the nights of all bills add up, whoever paid, and the warning leads to the one that goes over" {
  bills: List<receipts.Receipt> = [sample_lodging(540, 3), sample_lodging(300, 2, :company_card)]
  var user = User(Sheet { traveler: "Ada", legs: london_and_paris(), receipts: bills })
  expect user.press("7").contains("5 nights on a trip of 4") and user.app.findings.size == 1
  user.expect_jump("\r", Target(:receipt(1), :nights))
  _ = user.press("\r{clear}1\r")
  expect user.app.findings.is_empty()
}

test "a fare in two currencies and a stay under two dates get warnings, and can still be saved" {
  (first_night, is_shared) = each((4, true), (5, true), (6, false))
  fare = "Receipt 2 has the same date and amount as receipt 1"
  stay = "Receipt 4 shares a night with receipt 3"
  var lines: List<(Str, Target)> = [
    ("Wed 3 Mar: partial day, left at 17:30 -25.00", Target(:leg(0), :departure_time)),
    ("Tue 9 Mar: partial day, arrived at 12:30 -25.00", Target(:leg(1), :arrival_time)),
  ]
  (fare_line, stay_line) = ("{fare} Check", "{stay} Check")
  lines.insert(0, (fare_line, Target(:receipt(1), :amount)))
  if is_shared {
    lines.insert(1, (stay_line, Target(:receipt(3), :first_night)))
  }

  var user = User(entered_twice(first_night))
  user.expect_review(lines)
  _ = user.press("st")
  expect_in_statement(["Status: Saved", "Employer repays: 1,177.00 USD", "{fare} (Check)"])
  expect statement().contains("{stay} (Check)") == is_shared
}

test "personal spending is never allowed, and on the company card it's owed" {
  theater = receipts.Receipt {
    ..sample_on(8, :personal, 40),
    description: "Theater",
    payer: :company_card,
    currency: "GBP",
    rate: 1.27,
  }

  var user = User(week_in_london([], [theater]))
  screen = user.press("7")
  expect has_line(screen, "Receipt 1, Theater: not allowed -50.80")
  expect has_line(
    screen,
    "It's personal spending. It was on the company card, so you owe this much.",
  )
  expect has_line(screen, "650.00 USD 50.80 USD 599.20 USD")
}

test "the review page jumps to the field behind a reduction, and comes back" {
  var user = User(london_trip())
  expect user.press("7{down.repeat(4)}\r").contains("Personal part")
  expect user.session.focused_name() == "personal_part"
  expect not user.press("{clear}\r").contains("personal part")
  expect user.app.page == :review and user.app.row == 4
}

test "the review page jumps to the policy's rule, even for its last line" {
  var user = User(london_trip())
  _ = user.press("7{down.repeat(6)}p")
  expect user.session.focused_name() == "ground_limit"
  expect user.press("{clear}\r").contains("421.83 USD")
}

test "the review page jumps to a provided meal" {
  var user = User(london_trip())
  expect user.press("7{down}{down}\r \r").contains("436.83 USD")
}

test "each line of the review page shows its own amount, and opens its own field" (trip: Trip) {
  sheet = trip.sheet()
  var user = User(sheet)
  _ = user.press("7")
  for finding in checks.findings(sheet) {
    expect ui.highlighted_text(user.frame()).contains(finding.title)
    user.expect_jump("\r", finding.target)
    _ = user.press(down)
  }

  calculation = calculations.work_out(sheet)
  for reduction in calculation.reductions {
    explanation = reductions.explain(
      reduction.cause, sheet, calculation.timeline, calculation.days, calculation.personal_days,
    )
    selected = ui.highlighted_text(user.frame())
    expect selected.contains(explanation.title)
    expect selected.contains(" -{money.format(reduction.amount)}")
    user.expect_jump("\r", explanation.entry)
    if explanation.rule is some(rule) { user.expect_jump("p", Target(:policy, rule)) }
    _ = user.press(down)
  }
}

test "the review of an empty claim leads to its first leg" {
  var user = User()
  expect user.press("7{down}\r").contains("Leg 1")
}
