import ../samples {
  EarlyMarch, FewNights, Hop, hotel_bill, legs_of, london_trip, march, sample_leg, sample_lodging,
  sample_receipt, week_in_london, weekend,
}

// The trip's nights, each by the day on which it begins, where 1 is the first of March.
fn nights_by_hand(hops: [Hop]) -> Set<Int> {
  // Time is in quarter hours at home, and the midnights are noted as they pass.
  var now = 0, left = 0, nights = Set<Int>()
  for at, hop in hops {
    if at == 0 or hops[at - 1].to == :chicago { left = now + hop.wait }
    now += hop.wait + hop.length
    if hop.to == :chicago or at == hops.size - 1 {
      for moment in left + 1..now {
        if moment % 96 == 0 { nights.add(moment / 96) }
      }
    }
  }

  nights
}

// The warnings about these stays' first nights, on a trip with no personal day.
fn first_night_warnings_by_hand(entered: [Receipt], hops: [Hop]) -> List<(Subject, Text)> {
  // Each night is written in a calendar, with the first receipt that paid for it.
  var calendar = Map<Int, Size>()
  var repeated = List<(Subject, Text)>()
  var stray = List<(Subject, Text)>()
  nights_away = nights_by_hand(hops)
  for at, receipt in entered {
    if receipt.category != :lodging { continue }
    day: Int = receipt.first_night?.day else continue
    var first = at, is_inside = true
    for night in day..day + receipt.nights {
      first = min(first, calendar.get_or_insert(night, at))
      is_inside = is_inside and nights_away.has(night)
    }

    name = "warning: Receipt {at + 1}"
    if first < at {
      repeated.push((:receipt(at), "{name} shares a night with receipt {first + 1}"))
    }

    if not is_inside and not hops.is_empty() {
      stray.push((:receipt(at), "{name} has a night that isn't one of the trip's"))
    }
  }

  repeated + stray
}

test "a midnight isn't a night away if the traveler leaves or comes back just then" {
  (departs, arrives, nights) =
    each(((2, 0), (3, 0), 0), ((1, 2359), (3, 0), 1), ((2, 0), (3, 1), 1), ((1, 2359), (3, 1), 2))
  legs: List<Leg> = [sample_leg("Chicago", departs, "Chicago", arrives)]
  expect findings_on(:nights, Sheet { legs, receipts: [sample_lodging(90, 3)] })
    == [(:receipt(0), "warning: Lodging is claimed for 3 nights on a trip of {nights}")]
}

test "a night that two trips share counts once" {
  sheet = Sheet { legs: london_trip().legs + london_trip().legs, receipts: [sample_lodging(90, 4)] }
  expect findings_on(:nights, sheet)
    == [(:receipt(0), "warning: Lodging is claimed for 4 nights on a trip of 3")]
}

expect findings_on(:nights, Sheet { receipts: [sample_lodging(3000, 20)] }).is_empty()

test "the bill that first pays for a night that wasn't spent away gets the only warning" (
  first: Hop,
  rest: List<Hop>,
  bills: List<Bill>,
) {
  hops = [first] + rest
  nights = nights_by_hand(hops).size

  // Each entry is one night that's paid for, and holds its bill's position.
  var sheet = Sheet { legs: legs_of(hops) }, paid_for = List<Size>()
  for at, bill in bills {
    receipt = sample_receipt(if bill.is_lodging { :lodging } else { :other }, 90, bill.payer)
    sheet.receipts.push(Receipt { ..receipt, nights: bill.nights })
    if bill.is_lodging { paid_for.grow_by(bill.nights, at) }
  }

  if paid_for.get(nights) is some(at) {
    claimed = paid_for.size.with_noun("night", "nights")
    expect findings_on(:nights, sheet) == [
      (
        :receipt(at),
        "warning: Lodging is claimed for {claimed} on a trip of {nights.with_commas()}",
      ),
    ]
  } else {
    expect findings_on(:nights, sheet).is_empty()
  }
}

test "each blank first night is a mistake, unless every mark is outside the trip" {
  bills: List<Receipt> = [sample_lodging(100, 1), sample_receipt(:other, 5), sample_lodging(200, 1)]
  expect titles(week_in_london([3], bills))
    == "mistake: Receipt 1 has no first night; mistake: Receipt 3 has no first night"
  expect titles(week_in_london([2], bills))
    == "warning: 2027-03-02 is marked personal, but isn't a day of the trip"
}

test "personal nights count on both sides of the warning about too many nights" {
  expect titles(week_in_london(weekend, [Receipt { ..hotel_bill(3), nights: 6 }])) == ""
  expect titles(week_in_london(weekend, [Receipt { ..hotel_bill(3), nights: 7 }]))
    == "warning: Lodging is claimed for 7 nights on a trip of 6; "
      + "warning: Receipt 1 has a night that isn't one of the trip's"
}

expect findings_on(:first_night, Sheet { receipts: [hotel_bill(4)] }).is_empty()

test "a stay may run past the end of the calendar" {
  last_date = Date { year: 9999, month: 12, day: 31 }
  var sheet = week_in_london(weekend, [
    Receipt { ..hotel_bill(none), first_night: last_date, nights: 99_999 },
  ])
  sheet.legs[1].arrives.date = last_date
  expect findings_on(:first_night, sheet)
    == [(:receipt(0), "warning: Receipt 1 has a night that isn't one of the trip's")]
}

test "a bill gets one warning just if one of its midnights wasn't spent away" (
  first: Hop,
  rest: List<Hop>,
  stays: List<(EarlyMarch, FewNights)>,
) {
  hops = [first] + rest
  bills =
    stays.map(((day, nights)) => Receipt { ..sample_lodging(90, nights), first_night: march(day) })
  expect findings_on(:first_night, Sheet { legs: legs_of(hops), receipts: bills })
    == first_night_warnings_by_hand(bills, hops)
}

test "a stay gets one warning, of the first that paid for any of its nights" (
  payments: List<Payment>,
  hops: List<Hop>,
) {
  sheet = Sheet { legs: legs_of(hops), receipts: payments.map(payment => payment.receipt()) }
  expect findings_on(:first_night, sheet) == first_night_warnings_by_hand(sheet.receipts, hops)
}
