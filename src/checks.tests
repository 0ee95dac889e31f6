import ./samples {
  EarlyMarch, FewNights, Hop, hotel_bill, legs_of, london_trip, march, march_at, sample_leg,
  sample_lodging, sample_receipt, week_in_london, weekend,
}

fn described(finding: Finding) -> Text { "{finding.severity.name}: {finding.title}" }

fn titles(sheet: Sheet) -> Text {
  findings(sheet).map(finding => described(finding)).join("; ")
}

// Each finding that leads to this field, with the form that it opens.
fn findings_on(field: Field, sheet: Sheet) -> List<(Subject, Text)> {
  findings(sheet)
    .filter(finding => finding.target.field == field)
    .map(finding => (finding.target.subject, described(finding)))
}

expect titles(london_trip()) == ""
expect titles(Sheet {}) == "mistake: The claim has no traveler; mistake: The trip has no legs"

test "legs may touch, but not overlap" {
  var sheet = london_trip()
  sheet.legs[1].departs = march_at(2, 800)
  expect titles(sheet) == ""
  sheet.legs[1].departs = march_at(2, 759)
  expect titles(sheet) == "mistake: Leg 2 leaves before leg 1 arrives"
}

test "a leg can't take less than no time" {
  var sheet = london_trip()
  sheet.legs[1].arrives = march_at(4, 359)
  expect titles(sheet) == "mistake: Leg 2 arrives before it leaves"
}

test "a trip with no way home gets a warning" {
  var sheet = london_trip()
  sheet.legs.truncate(1)
  expect titles(sheet)
    == "warning: The last leg doesn't go back to Chicago; "
      + "warning: Meals are marked on 2027-03-03, which isn't a day of the trip; "
      + "warning: Lodging is claimed for 2 nights on a trip of 1"
}

test "a card payment that's entered again as the traveler's gets a warning" {
  var sheet = london_trip()
  sheet.receipts.push(sample_receipt(:fare, 840))
  expect titles(sheet) == "warning: Receipt 4 has the same date and amount as receipt 3"
}

test "a missing leg gets a warning" {
  var sheet = london_trip()
  sheet.legs[1].from = "Paris"
  expect titles(sheet) == "warning: Leg 2 doesn't start in London, where leg 1 ended"
}

test "a mistyped year or month gets a warning" {
  var sheet = london_trip()
  sheet.legs[0].departs.date = Date { year: 2026, month: 3, day: 1 }
  sheet.legs[1].departs.date = Date { year: 2027, month: 4, day: 4 }
  sheet.legs[1].arrives.date = sheet.legs[1].departs.date
  expect titles(sheet)
    == "warning: Leg 1 takes 366 days; warning: Leg 2 leaves 33 days after leg 1 arrives"
}

test "each finding leads to the field that has to change" {
  var sheet = Sheet { ..london_trip(), traveler: "" }
  sheet.legs[1].departs = march_at(2, 759)
  sheet.legs.push(sample_leg("Gary", (5, 900), "Denver", (5, 800)))
  sheet.legs.push(sample_leg("Denver", (1, 900), "Boise", (1, 900)))
  sheet.legs[3].departs.date.month = 5
  sheet.legs[3].arrives.date.month = 7
  sheet.receipts[0].rate_into = "EUR"
  sheet.receipts.push(sheet.receipts[1])
  expect findings(sheet).map(finding => finding.target) == [
    Target(:trip, :traveler),
    Target(:leg(1), :departure_date),
    Target(:leg(2), :arrival_time),
    Target(:receipt(0), :rate),
    Target(:leg(2), :origin),
    Target(:leg(3), :departure_date),
    Target(:leg(3), :arrival_date),
    Target(:leg(3), :destination),
    Target(:receipt(3), :amount),
  ]
}

test "a stay gets a warning from 28 days" {
  var sheet = london_trip()
  sheet.legs[1] = sample_leg("London", (29, 1000), "Chicago", (29, 1300), -360)
  expect titles(sheet) == ""
  sheet.legs[1] = sample_leg("London", (30, 1000), "Chicago", (30, 1300), -360)
  expect titles(sheet) == "warning: Leg 2 leaves 28 days after leg 1 arrives"
}

test "a midnight isn't a night away if the traveler leaves or comes back just then" {
  (departs, arrives, nights) =
    each(((2, 0), (3, 0), 0), ((1, 2359), (3, 0), 1), ((2, 0), (3, 1), 1), ((1, 2359), (3, 1), 2))
  legs: List<Leg> = [sample_leg("Chicago", departs, "Chicago", arrives)]
  expect findings_on(:nights, Sheet { legs, receipts: [sample_lodging(90, 3)] })
    == [(:receipt(0), "warning: Lodging is claimed for 3 nights on a trip of {nights}")]
}

test "a night that two trips share counts once" {
  sheet = Sheet { legs: london_trip().legs + london_trip().legs, receipts: [sample_lodging(90, 4)] }
  expect findings_on(:nights, sheet)
    == [(:receipt(0), "warning: Lodging is claimed for 4 nights on a trip of 3")]
}

expect findings_on(:nights, Sheet { receipts: [sample_lodging(3000, 20)] }).is_empty()

// Only a file that's edited by hand gives nights to a receipt that isn't for lodging.
data Bill { is_lodging: Bool, nights: FewNights, payer: receipts.Payer }

// The trip's nights, each by the day on which it begins, where 1 is the first of March.
fn nights_by_hand(hops: [Hop]) -> Set<Int> {
  // Time is in quarter hours at home, and the midnights are noted as they pass.
  var now = 0, left = 0, nights = Set<Int>()
  for at, hop in hops {
    if at == 0 or hops[at - 1].to == :chicago { left = now + hop.wait }
    now += hop.wait + hop.length
    if hop.to == :chicago or at == hops.size - 1 {
      for moment in left + 1..now {
        if moment % 96 == 0 { nights.add(moment / 96) }
      }
    }
  }

  nights
}

test "the bill that first pays for a night that wasn't spent away gets the only warning" (
  first: Hop,
  rest: List<Hop>,
  bills: List<Bill>,
) {
  hops = [first] + rest
  nights = nights_by_hand(hops).size

  // Each entry is one night that's paid for, and holds its bill's position.
  var sheet = Sheet { legs: legs_of(hops) }, paid_for = List<Size>()
  for at, bill in bills {
    receipt = sample_receipt(if bill.is_lodging { :lodging } else { :other }, 90, bill.payer)
    sheet.receipts.push(Receipt { ..receipt, nights: bill.nights })
    if bill.is_lodging { paid_for.grow_by(bill.nights, at) }
  }

  if paid_for.get(nights) is some(at) {
    claimed = paid_for.size.with_noun("night", "nights")
    expect findings_on(:nights, sheet) == [
      (
        :receipt(at),
        "warning: Lodging is claimed for {claimed} on a trip of {nights.with_commas()}",
      ),
    ]
  } else {
    expect findings_on(:nights, sheet).is_empty()
  }
}

test "each blank first night is a mistake, unless every mark is outside the trip" {
  bills: List<Receipt> = [sample_lodging(100, 1), sample_receipt(:other, 5), sample_lodging(200, 1)]
  expect titles(week_in_london([3], bills))
    == "mistake: Receipt 1 has no first night; mistake: Receipt 3 has no first night"
  expect titles(week_in_london([2], bills))
    == "warning: 2027-03-02 is marked personal, but isn't a day of the trip"
}

test "personal nights count on both sides of the warning about too many nights" {
  expect titles(week_in_london(weekend, [Receipt { ..hotel_bill(3), nights: 6 }])) == ""
  expect titles(week_in_london(weekend, [Receipt { ..hotel_bill(3), nights: 7 }]))
    == "warning: Lodging is claimed for 7 nights on a trip of 6; "
      + "warning: Receipt 1 has a night that isn't one of the trip's"
}

expect findings_on(:first_night, Sheet { receipts: [hotel_bill(4)] }).is_empty()

test "a stay may run past the end of the calendar" {
  last_date = Date { year: 9999, month: 12, day: 31 }
  var sheet = week_in_london(weekend, [
    Receipt { ..hotel_bill(none), first_night: last_date, nights: 99_999 },
  ])
  sheet.legs[1].arrives.date = last_date
  expect findings_on(:first_night, sheet)
    == [(:receipt(0), "warning: Receipt 1 has a night that isn't one of the trip's")]
}

// The warnings about these stays' first nights, on a trip with no personal day.
fn first_night_warnings_by_hand(entered: [Receipt], hops: [Hop]) -> List<(Subject, Text)> {
  // Each night is written in a calendar, with the first receipt that paid for it.
  var calendar = Map<Int, Size>()
  var repeated = List<(Subject, Text)>()
  var stray = List<(Subject, Text)>()
  nights_away = nights_by_hand(hops)
  for at, receipt in entered {
    if receipt.category != :lodging { continue }
    day: Int = receipt.first_night?.day else continue
    var first = at, is_inside = true
    for night in day..day + receipt.nights {
      first = min(first, calendar.get_or_insert(night, at))
      is_inside = is_inside and nights_away.has(night)
    }

    name = "warning: Receipt {at + 1}"
    if first < at {
      repeated.push((:receipt(at), "{name} shares a night with receipt {first + 1}"))
    }

    if not is_inside and not hops.is_empty() {
      stray.push((:receipt(at), "{name} has a night that isn't one of the trip's"))
    }
  }

  repeated + stray
}

test "a bill gets one warning just if one of its midnights wasn't spent away" (
  first: Hop,
  rest: List<Hop>,
  stays: List<(EarlyMarch, FewNights)>,
) {
  hops = [first] + rest
  bills =
    stays.map(((day, nights)) => Receipt { ..sample_lodging(90, nights), first_night: march(day) })
  expect findings_on(:first_night, Sheet { legs: legs_of(hops), receipts: bills })
    == first_night_warnings_by_hand(bills, hops)
}

// Some of these match as printed, some as converted, and some both ways or only in their number.
table Price     | amount: money.Printed | currency: Str | rate: money.Rate | cents: Int {
  dollars       | 127                   | "USD"         | 1                | 12_700
  fewer_dollars | 100                   | "USD"         | 1                | 10_000
  more_dollars  | 130                   | "USD"         | 1                | 13_000
  pounds        | 100                   | "GBP"         | 1.27             | 12_700
  dearer_pounds | 100                   | "GBP"         | 1.3              | 13_000
  rounded_euros | 115.45                | "EUR"         | 1.1              | 12_700
  a_cent_more   | 115.46                | "EUR"         | 1.1              | 12_701
}

data Payment { is_next_day: Bool, price: Price, bill: Bill, first_night: EarlyMarch? }

fn Payment.receipt(self) -> Receipt {
  Receipt {
    ..sample_receipt(if @bill.is_lodging { :lodging } else { :fare }, @price.amount, @bill.payer),
    date: march(4 + Int(@is_next_day)),
    nights: @bill.nights,
    first_night: @first_night.map(day => march(day)),
    currency: money.Currency.of(@price.currency) else panic("it's a currency"),
    rate: @price.rate,
  }
}

test "a receipt gets one warning, of the first that matches it either way" (
  payments: List<Payment>,
) {
  var expected = List<(Subject, Text)>()
  for at, payment in payments {
    price = payment.price
    first = payments[..at].find_where(
      earlier => earlier.is_next_day == payment.is_next_day
        and (earlier.price.cents == price.cents
          or (earlier.price.amount == price.amount and earlier.price.currency == price.currency))
    ) else continue
    title = "warning: Receipt {at + 1} has the same date and amount as receipt {first + 1}"
    expected.push((:receipt(at), title))
  }

  sheet = week_in_london([], payments.map(payment => payment.receipt()))
  expect findings_on(:amount, sheet) == expected
}

test "a stay gets one warning, of the first that paid for any of its nights" (
  payments: List<Payment>,
  hops: List<Hop>,
) {
  sheet = Sheet { legs: legs_of(hops), receipts: payments.map(payment => payment.receipt()) }
  expect findings_on(:first_night, sheet) == first_night_warnings_by_hand(sheet.receipts, hops)
}
