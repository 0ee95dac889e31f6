// Entering the trip, its legs, meals, receipts and drives.
import system { FakeDisk }
import ../fields { Target }
import ../samples { london_trip, march, week_in_london }
import ../sheets { Sheet }
import ./helpers { User, clear, delete, down, escape, has_line, left }

with Fs, Disk, FileInfo, FileControl = FakeDisk.new()

test "the trip's details are entered in a form" {
  var user = User()
  expect user.press("\rAda Quill\tTrade fair{down}1200\r").contains("1,200.00")
  expect user.app.sheet == Sheet { traveler: "Ada Quill", purpose: "Trade fair", advance: 1200 }
}

test "a form opens at the selected field" {
  var user = User()
  _ = user.press("{down}{down}\r")
  expect user.session.focused_name() == "advance"
}

test "an invalid field gets the focus, and nothing changes until it's corrected" {
  var user = User()
  expect user.press("\rAda\t\t12,50\t\r").contains("without commas")
  expect user.session.focused_name() == "advance" and user.app.sheet == Sheet {}
  expect not user.press("{clear}12.50").contains("without commas")
  _ = user.press("\r")
  expect user.app.sheet == Sheet { traveler: "Ada", advance: 12.50 }
}

test "a point between thousands isn't taken for a decimal point" {
  var user = User()
  keys =
    each("\r\t\t1.250\r", "4a2027-03-04\tTrain\t \t\t\t \t1.250\r", "5a2027-03-01\tTour\t1.200\r")
  expect user.press(keys).contains("decimal place") and user.app.sheet == Sheet {}
}

test "Esc drops what was typed, and q in a form is only a letter" {
  var user = User()
  _ = user.press("\rq{escape}")
  expect user.app.editor is none and user.app.sheet == Sheet {} and not user.session.has_quit()
}

test "legs are entered one after another, and the totals follow" {
  var user = User()
  _ = user.press("2aChicago\t2027-03-01\t18:00\tLondon\t2027-03-02\t8:00\t+6\r")

  // The second leg starts where and when the first one ended.
  screen = user.press("a\t\x7f4\t10:00\tChicago\t\t13:00\t-6\r")
  expect user.app.sheet.legs == london_trip().legs
  expect screen.contains("9h") and screen.contains("350.00 USD")
}

test "a leg can only arrive before it leaves if the clocks changed" {
  var user = User()
  expect user.press("2aTokyo\t2027-03-01\t17:00\tSeattle\t\t9:00\r")
    .contains("before the departure")
  expect user.press("\t-17\r").contains("9h") and user.app.sheet.legs.size == 1
}

test "a leg is moved up, and is only removed after a yes" {
  var user = User(london_trip())
  expect user.press("2{down}ux").contains("Leg 1: remove it?")
  _ = user.press("n")
  expect user.app.sheet.legs == london_trip().legs.reversed()
  _ = user.press("xy")
  expect user.app.sheet.legs == london_trip().legs[..1]
  expect user.press("xyx\r").contains("No legs yet")
}

test "the first leg can't move up, and Esc keeps a leg that Delete asked about" {
  var user = User(week_in_london([]))
  legs_page = user.press("2")
  expect user.press("u") == legs_page
  expect user.press(delete).contains("Leg 1: remove it?")
  expect user.press(escape) == legs_page and user.app.sheet == week_in_london([])
}

test "Enter and x act on the selected line" {
  var user = User(london_trip())
  _ = user.press("3{down}{down}")
  user.expect_jump("\r", Target(:day(march(3)), :breakfast))
  _ = user.press("4{down}")
  user.expect_jump("\r", Target(:receipt(1), :date))
  _ = user.press("xy5xy")
  expect user.app.sheet == Sheet {
    ..london_trip(),
    receipts: [london_trip().receipts[0], london_trip().receipts[2]],
    drives: [],
  }
}

test "one key marks a meal as provided, and the same key takes that back" {
  var user = User(london_trip())
  expect user.press("3").contains("406.83 USD")
  screen = user.press("{down}d")
  expect screen.contains("· · D") and screen.contains("356.83 USD")
  expect user.press("d").contains("406.83 USD")
}

test "a day's meals can also be chosen in a form" {
  var user = User(london_trip())
  expect user.press("3\r{down} \r").contains("· L ·")
}

test "a foreign receipt is converted and split" {
  var user = User()
  screen = user.press("4a2027-03-04\tHotel\t  \t2\t\t  \t360\t20\t{clear}gbp\t1.27\r")
  expect ["Company card", "360.00 GBP", "457.20", "400.00", "57.20 USD"].all(
    text => screen.contains(text)
  )
}

test "a receipt's form shows the conversion as the rate is typed" {
  var user = User(london_trip())
  expect user.press("4\r").contains("360.00 GBP comes to 457.20 USD.")
  expect user.press("{down.repeat(9)}{clear}0.79").contains("comes to 284.40 USD.")
}

test "a receipt isn't accepted until it says who paid" {
  var user = User()
  expect user.press("4a2027-03-04\tTrain\t \t\t\t\t45\r").contains("Choose one")
  expect user.session.focused_name() == "payer" and user.app.sheet.receipts.is_empty()
  expect user.press(" \r").contains("45.00 USD")
}

test "a receipt that's moved to the company card is no longer repaid" {
  var user = User(london_trip())
  screen = user.press("4{down}\r{down.repeat(5)}{left}\r")
  expect has_line(screen, "2 2 Mar Taxi or parking Company card 95.00 USD 95.00 80.00 15.00")
  expect has_line(screen, "326.83 USD 272.20 USD 54.63 USD")
}

test "mileage is paid at the policy's rate" {
  var user = User()
  expect user.press("5a2027-03-01\tAirport\t37\r").contains("26.83 USD")
}

test "a drive is in the policy's unit, and earns its rate" {
  var user = User(week_in_london([]))
  _ = user.press("6{down.repeat(12)}\r \t{clear}0.305\r")
  screen = user.press("5a\tAirport\t45\r")
  expect has_line(screen, "1 2027-03-03 Airport 45.0 km 0.305 13.73")
  expect has_line(screen, "663.73 USD 0.00 USD 663.73 USD")
}
