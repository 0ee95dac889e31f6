// Checks the nights that lodging receipts are for.
part of checks

pub spec fn lacks_first_night(receipt: Receipt, personal_days: PersonalDays) -> Bool {
  receipt.category == :lodging
    and receipt.first_night is none
    and personal_days.day_numbers.size > 0
}

// Without its first night, a bill would be repaid for its personal nights too.
fn blank_first_nights(entered: [Receipt], personal_days: PersonalDays) -> List<Finding> {
  claim are_all_on(result, :mistake, [:first_night])
  claim every at, receipt in entered {
    lines_on(result, :receipt(at), :first_night) == Int(lacks_first_night(receipt, personal_days))
  }

  claim result.is_empty()
    == every receipt in entered { not lacks_first_night(receipt, personal_days) }

  if personal_days.day_numbers.is_empty() { return [] }
  var found = List<Finding>()
  for at, receipt in entered {
    invariant every other, seen in entered {
      lines_on(found, :receipt(other), :first_night)
        == Int(other < at and lacks_first_night(seen, personal_days))
    }

    if receipt.category == :lodging and receipt.first_night is none {
      title = "Receipt {at + 1} has no first night"
      advice = "The trip has a personal day, so enter the date that this stay began."
      found.push(mistake(Target(:receipt(at), :first_night), title, advice))
    }
  }

  found
}

// Whether this is lodging for a night that isn't one of the trip's.
pub spec fn has_stray_night(receipt: Receipt, legs: [Leg]) -> Bool {
  legs.size > 0
    and receipt.category == :lodging
    and receipt.first_night is some(first)
    and not itinerary.are_nights_away(legs, first.day_number(), receipt.nights)
}

// A first night that's mistyped could keep a bill clear of the personal days.
fn stray_nights(sheet: Sheet, timeline: Timeline) -> List<Finding> {
  proved require identical(timeline.legs, sheet.legs)

  claim are_all_on(result, :warning, [:first_night])
  claim every at, receipt in sheet.receipts {
    lines_on(result, :receipt(at), :first_night) == Int(has_stray_night(receipt, sheet.legs))
  }

  if sheet.legs.is_empty() { return [] }
  var found = List<Finding>()
  for at, receipt in sheet.receipts {
    invariant every other, seen in sheet.receipts {
      lines_on(found, :receipt(other), :first_night)
        == Int(other < at and has_stray_night(seen, sheet.legs))
    }

    first = receipt.first_night else continue
    if receipt.category == :lodging and not timeline.has_nights(first, receipt.nights) {
      title = "Receipt {at + 1} has a night that isn't one of the trip's"
      advice = "It's for {receipt.nights.with_noun("night", "nights")} from {first}. Check that, and the legs' dates."
      found.push(warning(Target(:receipt(at), :first_night), title, advice))
    }
  }

  found
}

// Whether these receipts have more nights of lodging than the trip does.
pub spec fn outlast_trip(entered: [Receipt], legs: [Leg]) -> Bool {
  legs.size > 0
    and entered.sum(receipt => if receipt.category == :lodging { receipt.nights } else { 0 })
      > itinerary.nights_away(legs)
}

// Whether this is the receipt that takes the nights past the trip's.
pub spec fn is_first_to_outlast(sheet: Sheet, subject: Subject) -> Bool {
  subject is :receipt(at)
    and at < sheet.receipts.size
    and outlast_trip(sheet.receipts[..at + 1], sheet.legs)
    and not outlast_trip(sheet.receipts[..at], sheet.legs)
}

// The limit on lodging is for each night, so extra nights would get round it. But a room may be
// booked for the night before an early arrival, so this is only a warning.
fn too_many_nights(sheet: Sheet, timeline: Timeline) -> List<Finding> {
  proved require identical(timeline.legs, sheet.legs)

  claim are_all_on(result, :warning, [:nights])
  claim every subject: Subject {
    lines_on(result, subject, :nights) == Int(is_first_to_outlast(sheet, subject))
  }

  prove every count in 0..sheet.receipts.size + 1 {
    every more in count..sheet.receipts.size + 1 {
      if outlast_trip(sheet.receipts[..count], sheet.legs) {
        outlast_trip(sheet.receipts[..more], sheet.legs)
      }
    }
  }

  claimed = sheet.receipts.sum(receipt => nights_billed(receipt))
  if sheet.legs.is_empty() or claimed == 0 { return [] }

  trip_nights = timeline.count_nights()
  var so_far = 0
  for at, receipt in sheet.receipts {
    invariant so_far == sheet.receipts[..at].sum(seen => nights_billed(seen))
    invariant not outlast_trip(sheet.receipts[..at], sheet.legs)

    so_far += nights_billed(receipt)
    if so_far > trip_nights {
      prove is_first_to_outlast(sheet, :receipt(at))
      prove every subject: Subject {
        is_first_to_outlast(sheet, subject) == (subject == :receipt(at))
      }

      title = "Lodging is claimed for {claimed.with_noun("night", "nights")} on a trip of {trip_nights.with_commas()}"
      advice = "Receipt {at + 1} is the first to go over. Check its nights, and the legs' dates."
      return [warning(Target(:receipt(at), :nights), title, advice)]
    }
  }

  []
}

fn nights_billed(receipt: Receipt) -> Int {
  if receipt.category == :lodging { receipt.nights } else { 0 }
}

// Whether this is lodging for the night that begins on this day.
pub spec fn is_for_night(receipt: Receipt, day_number: Int) -> Bool {
  receipt.category == :lodging
    and receipt.first_night is some(first)
    and first.day_number() <= day_number < first.day_number() + receipt.nights
}

pub spec fn have_common_night(one: Receipt, other: Receipt) -> Bool {
  opaque

  any night: Int { is_for_night(one, night) and is_for_night(other, night) }
}

pub spec fn repeats_night(entered: [Receipt], at: Int) -> Bool {
  at < entered.size and any earlier in 0..at { have_common_night(entered[earlier], entered[at]) }
}

// A stay may be entered once from its booking and again from its bill, under another date. But a
// second room is possible, so this is only a warning.
fn shared_nights(entered: [Receipt]) -> List<Finding> {
  claim are_all_on(result, :warning, [:first_night])
  claim every at, _ in entered {
    lines_on(result, :receipt(at), :first_night) == Int(repeats_night(entered, at))
  }

  stays = entered.map(receipt => stay_of(receipt))
  var found = List<Finding>()
  for at in 0..stays.size {
    invariant every other, _ in entered {
      lines_on(found, :receipt(other), :first_night)
        == Int(other < at and repeats_night(entered, other))
    }

    stay = stays[at] else continue
    prove every earlier in 0..at {
      stay.overlaps(stays[earlier]) == have_common_night(entered[earlier], entered[at])
    } by {
      overlap_is_common_night(entered[earlier], entered[at])
    }

    first = stays[..at].find_where(earlier => stay.overlaps(earlier)) else continue
    prove repeats_night(entered, at)
    title = "Receipt {at + 1} shares a night with receipt {first + 1}"
    advice = "If they're one stay, remove one of them. Otherwise check their nights."
    found.push(warning(Target(:receipt(at), :first_night), title, advice))
  }

  found
}

// These are the numbers of the days.
data Stay { check_in: Int, check_out: Int }

fn stay_of(receipt: Receipt) -> Stay? {
  if receipt.category != :lodging { return none }
  check_in: Int = (try receipt.first_night).day_number()
  Stay { check_in, check_out: check_in + receipt.nights }
}

fn Stay.overlaps(self, other: Stay?) -> Bool {
  other is some(stay) and max(@check_in, stay.check_in) < min(@check_out, stay.check_out)
}
