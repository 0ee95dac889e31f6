// Finds what's wrong with a sheet as a whole, which no one form can see.
import time { Date }
import ./allowances
import ./fields { Field, Subject, Target }
import ./itinerary { Leg, TimeAway }
import ./money
import ./personal_days { PersonalDays }
import ./policies { Meal }
import ./receipts { Receipt }
import ./sheets { Sheet }
import ./words

// A slip in a date's month moves it by at least this much.
const doubtful_days = 28

// A mistake stops a claim from being saved, and a warning doesn't.
pub type Severity = mistake | warning

pub data Finding { severity: Severity, title: Text, advice: Text, target: Target }

pub spec fn is_in_order(legs: [Leg]) -> Bool {
  every at, leg in legs {
    leg.arrives.minutes() - leg.clock_change >= leg.departs.minutes()
      and (at == 0 or leg.departs.minutes() >= legs[at - 1].arrives.minutes())
  }
}

pub spec fn is_fit_to_save(sheet: Sheet) -> Bool {
  sheet.traveler.size > 0
    and sheet.legs.size > 0
    and is_in_order(sheet.legs)
    and every receipt in sheet.receipts { receipt.rate_into == sheet.policy.currency }
    and every receipt in sheet.receipts { not lacks_first_night(receipt, sheet.personal_days()) }
}

pub spec fn lacks_first_night(receipt: Receipt, personal_days: PersonalDays) -> Bool {
  receipt.category == :lodging
    and receipt.first_night is none
    and personal_days.day_numbers.size > 0
}

// Whether this is lodging for a night that isn't one of the trip's.
pub spec fn has_stray_night(receipt: Receipt, legs: [Leg]) -> Bool {
  legs.size > 0
    and receipt.category == :lodging
    and receipt.first_night is some(first)
    and not itinerary.are_nights_away(legs, first.day_number(), receipt.nights)
}

// Whether this is lodging for the night that begins on this day.
pub spec fn is_for_night(receipt: Receipt, day_number: Int) -> Bool {
  receipt.category == :lodging
    and receipt.first_night is some(first)
    and first.day_number() <= day_number < first.day_number() + receipt.nights
}

pub spec fn have_common_night(one: Receipt, other: Receipt) -> Bool {
  opaque

  any night: Int { is_for_night(one, night) and is_for_night(other, night) }
}

pub spec fn repeats_night(entered: [Receipt], at: Int) -> Bool {
  at < entered.size and any earlier in 0..at { have_common_night(entered[earlier], entered[at]) }
}

// Whether they have the same date, and the same amount either as printed or as converted.
pub spec fn may_be_one_payment(one: Receipt, other: Receipt) -> Bool {
  one.date == other.date
    and ((one.currency == other.currency and one.amount == other.amount)
      or money.nearest_cents(one.amount, one.rate) == money.nearest_cents(other.amount, other.rate))
}

pub spec fn repeats_payment(entered: [Receipt], at: Int) -> Bool {
  at < entered.size and any earlier in 0..at { may_be_one_payment(entered[earlier], entered[at]) }
}

pub spec fn are_all(found: [Finding], severity: Severity) -> Bool {
  every finding in found { finding.severity == severity }
}

// A check claims this of its own fields, and so needn't mention those of any other check.
spec fn are_all_on(found: [Finding], severity: Severity, own_fields: [Field]) -> Bool {
  are_all(found, severity) and every finding in found { own_fields.has(finding.target.field) }
}

// How many of these lead to this field.
pub spec fn lines_on(found: [Finding], subject: Subject, field: Field) -> Int {
  opaque

  found.count(finding => finding.target.subject == subject and finding.target.field == field)
}

// Whether any meals provided on this date are on a day of the trip, or else have a line.
pub spec fn accounts_for_meals(sheet: Sheet, date: Date, found: [Finding]) -> Bool {
  if sheet.meals.get(date) is some(provided) and provided != allowances.no_meals {
    itinerary.minutes_away_on(sheet.legs, date.day_number()) > 0 or any finding in found {
      finding.target.subject == :day(date) and finding.target.field is :breakfast | :lunch | :dinner
    }
  } else {
    true
  }
}

pub spec fn is_stray_mark(sheet: Sheet, date: Date) -> Bool {
  sheet.personal_marks.has(date) and itinerary.minutes_away_on(sheet.legs, date.day_number()) == 0
}

// Whether this is a fare or other business receipt that's dated on a personal day.
pub spec fn is_doubtful_spending(receipt: Receipt, personal_days: PersonalDays) -> Bool {
  receipt.category is :fare | :other and personal_days.day_numbers.has(receipt.date.day_number())
}

proof fn lines_add_up(first: [Finding], second: [Finding], subject: Subject, field: Field) {
  about lines_on(first + second, subject, field)

  claim lines_on(first + second, subject, field)
    == lines_on(first, subject, field) + lines_on(second, subject, field)
}

proof fn other_fields_have_no_line(
  found: [Finding],
  severity: Severity,
  own_fields: [Field],
  subject: Subject,
  field: Field,
) {
  about are_all_on(found, severity, own_fields), lines_on(found, subject, field)

  claim if are_all_on(found, severity, own_fields) and not own_fields.has(field) {
    lines_on(found, subject, field) == 0
  }
}

// Whether these receipts have more nights of lodging than the trip does.
pub spec fn outlast_trip(entered: [Receipt], legs: [Leg]) -> Bool {
  legs.size > 0
    and entered.sum(receipt => if receipt.category == :lodging { receipt.nights } else { 0 })
      > itinerary.nights_away(legs)
}

// Whether this is the receipt that takes the nights past the trip's.
pub spec fn is_first_to_outlast(sheet: Sheet, subject: Subject) -> Bool {
  subject is :receipt(at)
    and at < sheet.receipts.size
    and outlast_trip(sheet.receipts[..at + 1], sheet.legs)
    and not outlast_trip(sheet.receipts[..at], sheet.legs)
}

// In the order that the review page lists them.
pub fn findings(sheet: Sheet) -> List<Finding> {
  // The page says Must fix just when a save would be refused.
  claim are_all(result, :warning) == is_fit_to_save(sheet)

  // A provided meal is never dropped in silence.
  claim every date: Date { accounts_for_meals(sheet, date, result) }

  // A mark has a line just if it's on a date outside the trip.
  claim every date: Date {
    lines_on(result, :day(date), :personal_day) == Int(is_stray_mark(sheet, date))
  }

  // A receipt's date and its amount have a line just if they're in doubt.
  claim every at, receipt in sheet.receipts {
    lines_on(result, :receipt(at), :date)
      == Int(is_doubtful_spending(receipt, sheet.personal_days()))
  }

  claim every at, _ in sheet.receipts {
    lines_on(result, :receipt(at), :amount) == Int(repeats_payment(sheet.receipts, at))
  }

  // Its first night has a line for each doubt about it, so that none hides another.
  claim every at, receipt in sheet.receipts {
    lines_on(result, :receipt(at), :first_night)
      == Int(lacks_first_night(receipt, sheet.personal_days()))
        + Int(has_stray_night(receipt, sheet.legs))
        + Int(repeats_night(sheet.receipts, at))
  }

  // Lodging for more nights than the trip has is always warned of, once, and nothing else is.
  claim every subject: Subject {
    lines_on(result, subject, :nights) == Int(is_first_to_outlast(sheet, subject))
  }

  must_fix = mistakes(sheet)
  to_check = doubtful_legs(sheet.legs)
    + unfinished_trip(sheet.legs)
    + stray_meals(sheet)
    + too_many_nights(sheet)
    + duplicates(sheet.receipts)
    + shared_nights(sheet.receipts)
    + stray_marks(sheet)
    + doubtful_spending(sheet.receipts, sheet.personal_days())
    + stray_nights(sheet)
  prove are_all(to_check, :warning)
  prove every date: Date { accounts_for_meals(sheet, date, to_check) }
  must_fix + to_check
}

pub fn mistakes(sheet: Sheet) -> List<Finding> {
  claim result.is_empty() == is_fit_to_save(sheet)
  claim are_all_on(result, :mistake, [
    :traveler,
    :origin,
    :departure_date,
    :arrival_time,
    :rate,
    :first_night,
  ])
  claim every at, receipt in sheet.receipts {
    lines_on(result, :receipt(at), :first_night)
      == Int(lacks_first_night(receipt, sheet.personal_days()))
  }

  missing_traveler(sheet.traveler)
    + missing_legs(sheet.legs)
    + legs_out_of_order(sheet.legs)
    + stale_rates(sheet)
    + blank_first_nights(sheet.receipts, sheet.personal_days())
}

fn missing_traveler(traveler: Str) -> List<Finding> {
  claim are_all_on(result, :mistake, [:traveler])
  claim result.is_empty() == (traveler.size > 0)

  if not traveler.is_empty() { return [] }
  [mistake(Target(:trip, :traveler), "The claim has no traveler", "Enter your name.")]
}

fn missing_legs(legs: [Leg]) -> List<Finding> {
  claim are_all_on(result, :mistake, [:origin])
  claim result.is_empty() == (legs.size > 0)

  if not legs.is_empty() { return [] }
  [mistake(Target(:leg(0), :origin), "The trip has no legs", "Begin with the one that left home.")]
}

fn mistake(target: Target, title: Str, advice: Str) -> Finding {
  Finding { severity: :mistake, title, advice, target }
}

fn warning(target: Target, title: Str, advice: Str) -> Finding {
  Finding { severity: :warning, title, advice, target }
}

// A leg starts where the one before it ended, so those two times are on the same clock.
fn legs_out_of_order(legs: [Leg]) -> List<Finding> {
  claim are_all_on(result, :mistake, [:departure_date, :arrival_time])
  claim result.is_empty() == is_in_order(legs)

  var found = List<Finding>()
  for at, leg in legs {
    if at > 0 and leg.departs.minutes() < legs[at - 1].arrives.minutes() {
      title = "Leg {at + 1} leaves before leg {at} arrives"
      advice = "Correct the times, or reorder the legs on their page."
      found.push(mistake(Target(:leg(at), :departure_date), title, advice))
    }

    // The form refuses this, but a file may have been edited by hand.
    if leg.minutes_taken() < 0 {
      title = "Leg {at + 1} arrives before it leaves"
      found.push(mistake(Target(:leg(at), :arrival_time), title, "Correct the times."))
    }
  }

  found
}

fn stale_rates(sheet: Sheet) -> List<Finding> {
  claim are_all_on(result, :mistake, [:rate])
  claim result.is_empty()
    == every receipt in sheet.receipts { receipt.rate_into == sheet.policy.currency }

  var found = List<Finding>()
  for at, receipt in sheet.receipts {
    if receipt.rate_into != sheet.policy.currency {
      title = "Receipt {at + 1} isn't converted to {sheet.policy.currency}"
      advice = "It was entered when the policy's currency was {receipt.rate_into}. The totals are wrong until its form is accepted again."
      found.push(mistake(Target(:receipt(at), :rate), title, advice))
    }
  }

  found
}

// Without its first night, a bill would be repaid for its personal nights too.
fn blank_first_nights(entered: [Receipt], personal_days: PersonalDays) -> List<Finding> {
  claim are_all_on(result, :mistake, [:first_night])
  claim every at, receipt in entered {
    lines_on(result, :receipt(at), :first_night) == Int(lacks_first_night(receipt, personal_days))
  }

  claim result.is_empty()
    == every receipt in entered { not lacks_first_night(receipt, personal_days) }

  if personal_days.day_numbers.is_empty() { return [] }
  var found = List<Finding>()
  for at, receipt in entered {
    invariant every other, seen in entered {
      lines_on(found, :receipt(other), :first_night)
        == Int(other < at and lacks_first_night(seen, personal_days))
    }

    if receipt.category == :lodging and receipt.first_night is none {
      title = "Receipt {at + 1} has no first night"
      advice = "The trip has a personal day, so enter the date that this stay began."
      found.push(mistake(Target(:receipt(at), :first_night), title, advice))
    }
  }

  found
}

// A leg that's left out, or a mistyped month or year, would earn days that weren't spent away.
fn doubtful_legs(legs: [Leg]) -> List<Finding> {
  claim are_all_on(result, :warning, [:origin, :departure_date, :arrival_date])

  var found = List<Finding>()
  for at, leg in legs {
    if at > 0 {
      previous = legs[at - 1]
      if itinerary.city_key(leg.from) != itinerary.city_key(previous.to) {
        title = "Leg {at + 1} doesn't start in {previous.to}, where leg {at} ended"
        found.push(warning(Target(:leg(at), :origin), title, "A leg may be missing."))
      }

      stay = time.days_between(previous.arrives.date, leg.departs.date)
      if stay >= doubtful_days {
        title = "Leg {at + 1} leaves {stay} days after leg {at} arrives"
        found.push(warning(Target(:leg(at), :departure_date), title, "A date may be mistyped."))
      }
    }

    journey = time.days_between(leg.departs.date, leg.arrives.date)
    if journey >= doubtful_days {
      title = "Leg {at + 1} takes {journey} days"
      found.push(warning(Target(:leg(at), :arrival_date), title, "A date may be mistyped."))
    }
  }

  found
}

fn unfinished_trip(legs: [Leg]) -> List<Finding> {
  claim are_all_on(result, :warning, [:destination])

  if legs.is_empty() or itinerary.ends_at_home(legs, legs.size - 1) { return [] }
  title = "The last leg doesn't go back to {legs[0].from}"
  [warning(Target(:leg(legs.size - 1), :destination), title, "Allowances stop when it arrives.")]
}

// Correcting a leg's date can leave a day's meals behind, where no other page shows them.
fn stray_meals(sheet: Sheet) -> List<Finding> {
  claim are_all_on(result, :warning, [:breakfast, :lunch, :dinner])
  claim every date: Date { accounts_for_meals(sheet, date, result) }

  away = TimeAway(sheet.legs)
  dates = sheet.meals.keys()
  var found = List<Finding>()
  for at, date in dates {
    invariant every earlier in dates[..at] { accounts_for_meals(sheet, earlier, found) }

    provided = sheet.meals_on(date)
    meal = Meal.all.first_where(meal => provided.at(meal)) else continue
    if not away.has_day(date) {
      title = "Meals are marked on {date}, which isn't a day of the trip"
      advice = "They take nothing off. Mark them on the right day, and clear them here."
      found.push(warning(Target(:day(date), fields.provided(meal)), title, advice))
    }
  }

  found
}

fn stray_marks(sheet: Sheet) -> List<Finding> {
  claim are_all_on(result, :warning, [:personal_day])
  claim every date: Date {
    lines_on(result, :day(date), :personal_day) == Int(is_stray_mark(sheet, date))
  }

  away = TimeAway(sheet.legs)
  dates = sheet.personal_marks.keys()
  var found = List<Finding>()
  for at, date in dates {
    invariant every other: Date {
      lines_on(found, :day(other), :personal_day)
        == Int(dates[..at].has(other) and is_stray_mark(sheet, other))
    }

    if not away.has_day(date) {
      title = "{date} is marked personal, but isn't a day of the trip"
      advice = "It takes nothing off. Mark the right day, and clear this one here."
      found.push(warning(Target(:day(date), :personal_day), title, advice))
    }
  }

  found
}

// Fares and other business spending are billed on any day, so this is only a warning.
fn doubtful_spending(entered: [Receipt], personal_days: PersonalDays) -> List<Finding> {
  claim are_all_on(result, :warning, [:date])
  claim every at, receipt in entered {
    lines_on(result, :receipt(at), :date) == Int(is_doubtful_spending(receipt, personal_days))
  }

  var found = List<Finding>()
  for at, receipt in entered {
    invariant every other, seen in entered {
      lines_on(found, :receipt(other), :date)
        == Int(other < at and is_doubtful_spending(seen, personal_days))
    }

    if receipt.category is :fare | :other and personal_days.has(receipt.date) {
      title = "Receipt {at + 1} is dated {words.day(receipt.date)}, a personal day"
      advice = "It's allowed as on any day. Check that it was for business."
      found.push(warning(Target(:receipt(at), :date), title, advice))
    }
  }

  found
}

// A first night that's mistyped could keep a bill clear of the personal days.
fn stray_nights(sheet: Sheet) -> List<Finding> {
  claim are_all_on(result, :warning, [:first_night])
  claim every at, receipt in sheet.receipts {
    lines_on(result, :receipt(at), :first_night) == Int(has_stray_night(receipt, sheet.legs))
  }

  if sheet.legs.is_empty() { return [] }
  away = TimeAway(sheet.legs)
  var found = List<Finding>()
  for at, receipt in sheet.receipts {
    invariant every other, seen in sheet.receipts {
      lines_on(found, :receipt(other), :first_night)
        == Int(other < at and has_stray_night(seen, sheet.legs))
    }

    first = receipt.first_night else continue
    if receipt.category == :lodging and not away.has_nights(first, receipt.nights) {
      title = "Receipt {at + 1} has a night that isn't one of the trip's"
      advice = "It's for {receipt.nights.with_noun("night", "nights")} from {first}. Check that, and the legs' dates."
      found.push(warning(Target(:receipt(at), :first_night), title, advice))
    }
  }

  found
}

// The limit on lodging is for each night, so extra nights would get round it. But a room may be
// booked for the night before an early arrival, so this is only a warning.
fn too_many_nights(sheet: Sheet) -> List<Finding> {
  claim are_all_on(result, :warning, [:nights])
  claim every subject: Subject {
    lines_on(result, subject, :nights) == Int(is_first_to_outlast(sheet, subject))
  }

  prove every count in 0..sheet.receipts.size + 1 {
    every more in count..sheet.receipts.size + 1 {
      if outlast_trip(sheet.receipts[..count], sheet.legs) {
        outlast_trip(sheet.receipts[..more], sheet.legs)
      }
    }
  }

  claimed = sheet.receipts.sum(receipt => nights_billed(receipt))
  if sheet.legs.is_empty() or claimed == 0 { return [] }

  trip_nights = itinerary.count_nights(sheet.legs)
  var so_far = 0
  for at, receipt in sheet.receipts {
    invariant so_far == sheet.receipts[..at].sum(seen => nights_billed(seen))
    invariant not outlast_trip(sheet.receipts[..at], sheet.legs)

    so_far += nights_billed(receipt)
    if so_far > trip_nights {
      prove is_first_to_outlast(sheet, :receipt(at))
      prove every subject: Subject {
        is_first_to_outlast(sheet, subject) == (subject == :receipt(at))
      }

      title = "Lodging is claimed for {claimed.with_noun("night", "nights")} on a trip of {trip_nights.with_commas()}"
      advice = "Receipt {at + 1} is the first to go over. Check its nights, and the legs' dates."
      return [warning(Target(:receipt(at), :nights), title, advice)]
    }
  }

  []
}

// So the one warning is there just if the lodging as a whole has too many nights.
pub proof fn one_receipt_is_first_to_outlast(sheet: Sheet) {
  claim range_list(0, sheet.receipts.size).count(at => is_first_to_outlast(sheet, :receipt(at)))
    == Int(outlast_trip(sheet.receipts, sheet.legs))

  count_first_to_outlast(sheet, sheet.receipts.size)
}

proof fn count_first_to_outlast(sheet: Sheet, count: Int) {
  require 0 <= count <= sheet.receipts.size

  claim range_list(0, count).count(at => is_first_to_outlast(sheet, :receipt(at)))
    == Int(outlast_trip(sheet.receipts[..count], sheet.legs))

  if count > 0 { count_first_to_outlast(sheet, count - 1) }
}

fn nights_billed(receipt: Receipt) -> Int {
  if receipt.category == :lodging { receipt.nights } else { 0 }
}

// A card payment that's entered again as the traveler's own would be repaid. But two equal fares in
// one day are common, so this is only a warning.
fn duplicates(entered: [Receipt]) -> List<Finding> {
  claim are_all_on(result, :warning, [:amount])
  claim every at, _ in entered {
    lines_on(result, :receipt(at), :amount) == Int(repeats_payment(entered, at))
  }

  var found = List<Finding>()
  var first_printed = Map<(Date, Text, Int), Size>(), first_converted = Map<(Date, Int), Size>()
  for at, receipt in entered {
    invariant every other, _ in entered {
      lines_on(found, :receipt(other), :amount)
        == Int(other < at and repeats_payment(entered, other))
    }

    invariant every key, seen in first_printed { seen < at and key == as_printed(entered[seen]) }
    invariant every key, seen in first_converted {
      seen < at and key == as_converted(entered[seen])
    }

    // No earlier receipt is missed, since each is in both maps.
    invariant every seen in entered[..at] {
      first_printed.has(as_printed(seen)) and first_converted.has(as_converted(seen))
    }

    first = min(
      first_printed.get_or_insert(as_printed(receipt), at),
      first_converted.get_or_insert(as_converted(receipt), at),
    )
    if first != at {
      title = "Receipt {at + 1} has the same date and amount as receipt {first + 1}"
      found.push(
        warning(Target(:receipt(at), :amount), title, "If they're one payment, remove one of them.")
      )
    }
  }

  found
}

fn as_printed(receipt: Receipt) -> (Date, Text, Int) {
  (receipt.date, receipt.currency, receipt.amount.units)
}

fn as_converted(receipt: Receipt) -> (Date, Int) { (receipt.date, receipt.total().units) }

// A stay may be entered once from its booking and again from its bill, under another date. But a
// second room is possible, so this is only a warning.
fn shared_nights(entered: [Receipt]) -> List<Finding> {
  claim are_all_on(result, :warning, [:first_night])
  claim every at, _ in entered {
    lines_on(result, :receipt(at), :first_night) == Int(repeats_night(entered, at))
  }

  stays = entered.map(receipt => stay_of(receipt))
  var found = List<Finding>()
  for at in 0..stays.size {
    invariant every other, _ in entered {
      lines_on(found, :receipt(other), :first_night)
        == Int(other < at and repeats_night(entered, other))
    }

    stay = stays[at] else continue
    prove every earlier in 0..at {
      stay.overlaps(stays[earlier]) == have_common_night(entered[earlier], entered[at])
    } by {
      overlap_is_common_night(entered[earlier], entered[at])
    }

    first = stays[..at].find_where(earlier => stay.overlaps(earlier)) else continue
    prove repeats_night(entered, at)
    title = "Receipt {at + 1} shares a night with receipt {first + 1}"
    advice = "If they're one stay, remove one of them. Otherwise check their nights."
    found.push(warning(Target(:receipt(at), :first_night), title, advice))
  }

  found
}

// These are the numbers of the days.
data Stay { check_in: Int, check_out: Int }

fn stay_of(receipt: Receipt) -> Stay? {
  if receipt.category != :lodging { return none }
  check_in: Int = (try receipt.first_night).day_number()
  Stay { check_in, check_out: check_in + receipt.nights }
}

fn Stay.overlaps(self, other: Stay?) -> Bool {
  other is some(stay) and max(@check_in, stay.check_in) < min(@check_out, stay.check_out)
}

// If two stays have any night in common, they have the later of their first nights.
proof fn overlap_is_common_night(one: Receipt, other: Receipt) {
  claim if stay_of(other) is some(stay) {
    stay.overlaps(stay_of(one)) == have_common_night(one, other)
  }

  if stay_of(one) is some(first) and stay_of(other) is some(second) and second.overlaps(first) {
    night = max(first.check_in, second.check_in)
    prove is_for_night(one, night) and is_for_night(other, night)
  }
}
