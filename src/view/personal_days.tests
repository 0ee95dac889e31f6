// Marking personal days, and what they take off.
import system { FakeDisk }
import ../fields { Target }
import ../receipts
import ../samples {
  hotel_bill, march, sample_drive, sample_lodging, sample_on, week_in_london, weekend,
}
import ../sheets { Sheet }
import ./helpers { User, clear, down, has_line, saved_sheet }

with Fs, Disk, FileInfo, FileControl = FakeDisk.new()

// Expects the review of the week in London, with its weekend marked, to have these lines too.
fn User.expect_weekend_review(edit self, findings: [(Str, Target)], cuts: [(Str, Target)]) {
  days: List<(Str, Target)> = [
    ("Wed 3 Mar: partial day, left at 17:30 -25.00", Target(:leg(0), :departure_time)),
    ("Sat 6 Mar: personal day -100.00", Target(:day(march(6)), :personal_day)),
    ("Sun 7 Mar: personal day -100.00", Target(:day(march(7)), :personal_day)),
    ("Tue 9 Mar: partial day, arrived at 12:30 -25.00", Target(:leg(1), :arrival_time)),
  ]
  @expect_review(findings + days + cuts)
}

test "a personal day earns nothing, and its line leads to its mark" {
  var user = User(week_in_london([]))
  expect user.press("3").contains("650.00 USD")
  expect user.daily_allowances() == "75.00 100.00 100.00 100.00 100.00 100.00 75.00"

  screen = user.press("{down.repeat(3)}p{down}p")
  expect user.app.sheet == week_in_london(weekend) and screen.contains("450.00 USD")
  expect user.daily_allowances() == "75.00 100.00 100.00 0.00 0.00 100.00 75.00"
  expect has_line(screen, "Sat 6 Mar London 24h 100.00 Personal · · · 0.00")
  expect has_line(screen, "b breakfast l lunch d dinner p personal enter edit right next q quit")
  user.expect_review([
    ("Wed 3 Mar: partial day, left at 17:30 -25.00", Target(:leg(0), :departure_time)),
    ("Sat 6 Mar: personal day -100.00", Target(:day(march(6)), :personal_day)),
    ("Sun 7 Mar: personal day -100.00", Target(:day(march(7)), :personal_day)),
    ("Tue 9 Mar: partial day, arrived at 12:30 -25.00", Target(:leg(1), :arrival_time)),
  ])
}

test "a personal day has no line for being partial or for meals, which count again without the mark" {
  var user = User(week_in_london([]))
  unmarked = "Tue 9 Mar London 12h 30m 100.00 -25.00 B · · -20.00 55.00"
  expect has_line(user.press("3{down.repeat(6)}b"), unmarked)

  screen = user.press("p")
  expect has_line(screen, "Tue 9 Mar London 12h 30m 100.00 Personal B · · 0.00")
  expect screen.contains("575.00 USD")
  user.expect_review([
    ("Wed 3 Mar: partial day, left at 17:30 -25.00", Target(:leg(0), :departure_time)),
    ("Tue 9 Mar: personal day -100.00", Target(:day(march(9)), :personal_day)),
  ])
  expect has_line(user.press("3{down.repeat(6)}p"), unmarked)
}

test "a day can also be marked personal in its form, and clearing that leaves a claim saved" {
  var user = User(week_in_london([]))
  expect user.press("7s3\r{down.repeat(3)} \r").contains("Draft")
  expect user.app.sheet == week_in_london([3])
  expect user.press("\r{down.repeat(3)} \r").contains("Saved")
}

test "a mark that a corrected date leaves behind gets a warning, which leads to it" {
  var user = User(week_in_london(weekend))
  _ = user.press("2{down}\r\t{clear}2027-03-05\r")
  expect user.daily_allowances() == "75.00 100.00 75.00"
  user.expect_review([
    (
      "2027-03-06 is marked personal, but isn't a day of the trip Check",
      Target(:day(march(6)), :personal_day),
    ),
    (
      "2027-03-07 is marked personal, but isn't a day of the trip Check",
      Target(:day(march(7)), :personal_day),
    ),
    ("Wed 3 Mar: partial day, left at 17:30 -25.00", Target(:leg(0), :departure_time)),
    ("Fri 5 Mar: partial day, arrived at 12:30 -25.00", Target(:leg(1), :arrival_time)),
  ])
  _ = user.press("17\r \r")
  expect user.app.sheet.personal_marks.keys() == [march(7)] and user.app.findings.size == 1
}

test "a taxi on a personal day isn't allowed, but only while the legs cover that day" {
  var user = User(week_in_london(weekend, [sample_on(6, :ground, 30)]))
  expect user.press("").contains("450.00 USD")
  expect user.press("2{down}\r\t{clear}2027-03-05\r").contains("280.00 USD")
  expect user.app.calculation.totals.allowances == 250 and user.app.findings.size == 2
  expect user.press("7s").contains("The claim is saved.")
  expect user.press("2{down}\r\t{clear}2027-03-09\r").contains("450.00 USD")
  expect user.app.findings.is_empty()
}

test "a drive on a personal day earns nothing" {
  var user =
    User(Sheet { ..week_in_london(weekend), drives: [sample_drive(5, 20), sample_drive(6, 20)] })
  screen = user.press("5")
  expect has_line(screen, "1 2027-03-05 Tour 20.0 mi 0.725 14.50")
  expect has_line(screen, "2 2027-03-06 Tour 20.0 mi 0.725 0.00") and screen.contains("464.50 USD")
}

test "each kind of spending on a personal day has its own lines" {
  var sheet = week_in_london(weekend, [
    receipts.Receipt { ..sample_on(6, :ground, 95), personal: 5 },
    sample_on(6, :fare, 120),
    sample_on(6, :other, 40),
    sample_on(6, :meal, 25),
  ])
  sheet.drives = [sample_drive(6, 20)]
  var user = User(sheet)
  user.expect_weekend_review(
    [
      ("Receipt 2 is dated Sat 6 Mar, a personal day Check", Target(:receipt(1), :date)),
      ("Receipt 3 is dated Sat 6 Mar, a personal day Check", Target(:receipt(2), :date)),
    ],
    [
      ("Receipt 1, Taxi or parking: personal part -5.00", Target(:receipt(0), :personal_part)),
      ("Receipt 1, Taxi or parking: on a personal day -90.00", Target(:receipt(0), :date)),
      ("Receipt 4, Own meal: not allowed -25.00", Target(:receipt(3), :category)),
      ("Drive 1, Tour: on a personal day -14.50", Target(:drive(0), :date)),
    ],
  )
  expect has_line(user.press("s"), "610.00 USD 0.00 USD 610.00 USD") and saved_sheet() == sheet
}

test "personal nights come off a bill after its personal part, and before its limit" {
  (payer, totals) = each(
    (receipts.Payer.traveler, "1,050.00 USD 0.00 USD 1,050.00 USD"),
    (receipts.Payer.company_card, "450.00 USD 543.00 USD 93.00 USD"),
  )
  var user = User(week_in_london(weekend, [hotel_bill(4, payer)]))
  screen = user.press("4")
  expect has_line(screen, "1 9 Mar Hotel {payer.title} 900.00 GBP 1,143.00 600.00 543.00")
  expect has_line(screen, totals)
  user.expect_weekend_review(
    [],
    [
      ("Receipt 1, Hotel: personal part -38.10", Target(:receipt(0), :personal_part)),
      ("Receipt 1, Hotel: 2 personal nights of 5 -441.96", Target(:receipt(0), :first_night)),
      ("Receipt 1, Hotel: over the limit -62.94", Target(:receipt(0), :amount)),
    ],
  )
}

test "half a cent of the personal nights' share goes up, and a stay of only those has one line" {
  (first, line, figures) = each(
    (5, "1 personal night of 2 -150.03", "150.02 150.03"),
    (6, "2 personal nights of 2 -300.05", "0.00 300.05"),
  )
  bill = receipts.Receipt { ..sample_lodging(300.05, 2), first_night: march(first) }
  var user = User(week_in_london(weekend, [bill]))
  expect has_line(user.press("4"), "1 2 Mar Lodging Own money 300.05 USD 300.05 {figures}")
  user.expect_weekend_review(
    [],
    [("Receipt 1, Lodging: {line}", Target(:receipt(0), :first_night))],
  )
}

test "with a personal day, a blank first night stops a save, and one outside the trip doesn't" {
  var user = User(week_in_london(weekend, [hotel_bill(none)]))
  first_night = Target(:receipt(0), :first_night)
  row = "1 9 Mar Hotel Own money 900.00 GBP 1,143.00 1,000.00 143.00"
  cuts: List<(Str, Target)> = [
    ("Receipt 1, Hotel: personal part -38.10", Target(:receipt(0), :personal_part)),
    ("Receipt 1, Hotel: over the limit -104.90", Target(:receipt(0), :amount)),
  ]
  expect has_line(user.press("4"), row)
  user.expect_weekend_review([("Receipt 1 has no first night Must fix", first_night)], cuts)
  expect user.press("s").contains("isn't saved") and saved_sheet() is none

  expect has_line(user.press("\r2027-03-09\r4"), row)
  user.expect_weekend_review(
    [("Receipt 1 has a night that isn't one of the trip's Check", first_night)],
    cuts,
  )
  expect user.press("s").contains("The claim is saved.")
  expect saved_sheet() == week_in_london(weekend, [hotel_bill(9)])
}
