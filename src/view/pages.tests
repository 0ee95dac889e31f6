// What the pages show, at any size, and whatever is pressed.
import system { FakeDisk }
import ../app { Page }
import ../calculations
import ../claim_files
import ../money
import ../policies
import ../samples {
  hotel_bill, london_trip, sample_drive, sample_leg, sample_on, week_in_london, weekend,
}
import ../sheets { Sheet }
import ./helpers { User, clear, down, escape, has_line, left, right, single_spaced }

with Fs, Disk, FileInfo, FileControl = FakeDisk.new()

// Expects the page to show these, apart from the totals below it, and then selects the next line.
fn User.expect_whole(edit self, name: Str, figures: [money.Money]) {
  page = single_spaced(@press("").cut_text("Employer repays").0)
  expect page.contains(name)
  for figure in figures { expect figure == 0 or page.contains(money.format(figure)) }
  _ = @press(down)
}

test "Left and Right turn from the first page to the last, and back" {
  var user = User(week_in_london([]))
  _ = user.press(left)
  expect user.app.page == :review
  _ = user.press(right)
  expect user.app.page == :trip
}

test "each figure is shown under its own heading" {
  var user = User(london_trip())
  days = user.press("3l")
  expect has_line(days, "Day City Away Rate Partial Provided Meals Allowance")
  expect has_line(days, "Mon 1 Mar London 6h 100.00 -25.00 · L · -30.00 45.00")
  expect has_line(days, "Wed 3 Mar London 24h 100.00 B L · -50.00 50.00")

  receipts = user.press("4")
  expect has_line(receipts, "# Date Description Paid with Amount Converted Allowed Disallowed")
  expect has_line(receipts, "1 2 Mar Lodging Company card 360.00 GBP 457.20 400.00 57.20")
  expect has_line(user.press("5"), "1 2027-03-01 To the airport and back 37.0 mi 0.725 26.83")

  review = user.press("7")
  expect has_line(review, "The employer repays The traveler owes")
  expect has_line(review, "Meal allowances 270.00 Cash advance 200.00")
  expect has_line(review, "Receipts, own money 80.00 Disallowed on the card 57.20")
  expect has_line(review, "Mileage 26.83 Card spending is never repaid.")
  expect has_line(review, "Employer repays Traveler owes Balance due to traveler")
  expect has_line(review, "376.83 USD 257.20 USD 119.63 USD")
}

test "the balance says who has to pay" {
  var user = User(Sheet { advance: 50 })
  expect user.press("").contains("Balance due to employer")
}

test "a single leg from home to home shows home, and earns its rate with no warning" {
  leg = sample_leg("New York", (1, 800), "New York", (1, 1800))
  var user = User(Sheet { traveler: "Ada", legs: [leg] })
  expect has_line(user.press("3"), "Mon 1 Mar New York 10h 90.00 -22.50 · · · 67.50")
  expect user.app.findings.is_empty()
}

test "a receipt in rupiah can be read on 80 columns" {
  var user = User()
  _ = user.press("6\r{clear}IDR\r")
  screen = user.press("4a2027-03-04\tFlight\t \t\t\t \t25000000\t12000000\r")
  expect screen.contains("Flight") and screen.contains("12,000,000.00")
}

test "a receipt's date shows its year if that isn't the one in which the trip starts" {
  var sheet = week_in_london([], [sample_on(6, :fare, 120), sample_on(6, :fare, 120)])
  sheet.receipts[1].date.year = 2026
  var user = User(sheet)
  screen = user.press("4")
  expect has_line(screen, "1 6 Mar Fare Own money 120.00 USD 120.00 120.00 0.00")
  expect has_line(screen, "2 2026-03-06 Fare Own money 120.00 USD 120.00 120.00 0.00")
}

test "a very long description leaves room for the table" {
  var sheet = london_trip()
  sheet.receipts[0].description = "word ".repeat(1000)
  var user = User(sheet)
  expect has_line(user.press("4"), "3 2 Mar Fare Company card 840.00 USD 840.00 840.00 0.00")
}

test "whatever the size of the amounts, the selected line's name and figures are shown whole" {
  scale = Int(10).pow(each(0..8))
  var sheet = london_trip()
  sheet.policy.city_rates[0].rate *= scale
  sheet.policy.limits.lodging = money.Money(200) * scale
  sheet.policy.mileage_rate = min(sheet.policy.mileage_rate * scale, policies.max_mileage_rate)
  sheet.receipts[0].amount *= scale
  sheet.drives[0].distance = min(sheet.drives[0].distance * scale, 99_999)
  var user = User(sheet)

  _ = user.press("3")
  for day in calculations.work_out(sheet).days {
    meals = policies.Meal.all.sum(meal => day.allowance.meal_cuts.at(meal))
    user.expect_whole("London", [
      day.allowance.rate,
      day.allowance.length_cut,
      meals,
      day.allowance.paid,
    ])
  }

  _ = user.press("4")
  for receipt in sheet.receipts {
    split = receipt.split(sheet.policy, sheet.personal_days())
    user.expect_whole(receipt.description, [split.total, split.allowed, split.disallowed()])
  }

  _ = user.press("5")
  user.expect_whole(sheet.drives[0].route, [
    sheet.drives[0].earns(sheet.policy, sheet.personal_days()),
  ])
}

test "every page and form fits 80 by 24" {
  var sheet = week_in_london(weekend, [hotel_bill(4, :company_card), sample_on(6, :ground, 95)])
  sheet.drives = [sample_drive(6, 20)]
  var user = User(sheet)
  for page in Page.all {
    screen = user.press("{page.key}")
    expect not screen.contains("…") and screen.lines()[23].contains("q quit")

    form = user.press("\r")
    editor = user.app.editor else panic("Enter opens a form on each of these pages")
    expect editor.form.inputs.all(input => form.contains(input.field.label))
    expect not form.contains("…") and form.contains("Esc cancel")
    _ = user.press(escape)
  }
}

test "every page and form can be drawn on a tiny screen" {
  var user = User(london_trip())
  user.session.resize(each((1, 1), (20, 5), (40, 12)))
  for page in Page.all { _ = user.press("{page.key}\r\t{escape}") }
  expect user.app.sheet == london_trip() and user.app.page == :review
}

type Steps = List<(u8, u8?)> where it.size <= 60

const typed_values = ["", "0", "3", "100", "EUR", "Chicago", "2027-03-03", "23:59", "9999999999"]

// Each step is a key or a click that the screen listens for, and may first retype an open field.
test "whatever is pressed, the totals and the draft match what's entered" (steps: Steps) {
  var user = User(london_trip())
  _ = user.press("7s")
  for (choice, value) in steps {
    if user.app.editor is not none and value is some(at) {
      _ = user.press("{clear}{typed_values[Int(at) % typed_values.size]}")
    }

    events = user.session.active_events().filter(event => event is not :key(:char('q'), _))
    user.session.send_event(events[Int(choice) % events.size])
    _ = user.press("")
  }

  expect user.app.calculation.totals == calculations.work_out(user.app.sheet).totals
  expect claim_files.open("trip.json").1 == user.app.sheet
}
