// Lists everything that was taken off a claim, and explains it.
import ./allowances { Day }
import ./fields { Field, Target }
import ./itinerary { Leg, LocalTime, Timeline }
import ./mileage { Drive }
import ./money { Amount, format }
import ./personal_days { PersonalDays }
import ./policies { Meal, Policy }
import ./receipts { Receipt }
import ./sheets { Sheet }
import ./words

pub type Cause =
  // These hold the position of a day.
  | allowance_on_personal_day(Size)
  | partial_day(Size)
  | provided_meal(Size, Meal)
  // These hold a receipt's.
  | personal_part(Size)
  | receipt_on_personal_days(Size)
  | over_limit(Size)
  | never_allowed(Size)
  // This holds a drive's.
  | drive_on_personal_day(Size)

pub data Reduction { cause: Cause, amount: Amount }

pub spec fn total(found: [Reduction]) -> Int { found.sum(reduction => reduction.amount.units) }

pub spec fn count_lines(found: [Reduction], cause: Cause) -> Int {
  found.count(reduction => reduction.cause == cause)
}

// The cents that this cause took off one of the days.
pub spec fn taken_from_days(cause: Cause, days: [Day]) -> Int {
  match cause {
    :allowance_on_personal_day(at) if at < days.size and days[at].allowance.is_personal_day =>
      days[at].allowance.rate.units
    :partial_day(at) if at < days.size => days[at].allowance.length_cut.units
    :provided_meal(at, meal) if at < days.size => days[at].allowance.meal_cuts.at(meal).units
    else => 0
  }
}

// The cents that this cause took off one of the receipts.
pub spec fn taken_from_receipts(
  cause: Cause,
  entered: [Receipt],
  policy: Policy,
  personal_days: PersonalDays,
) -> Int {
  match cause {
    :personal_part(at) if at < entered.size =>
      entered[at].split(policy, personal_days).personal_part.units
    :receipt_on_personal_days(at) if at < entered.size =>
      entered[at].split(policy, personal_days).on_personal_days.units
    :over_limit(at) if at < entered.size =>
      entered[at].split(policy, personal_days).over_limit.units
    :never_allowed(at) if at < entered.size =>
      entered[at].split(policy, personal_days).never_allowed.units
    else => 0
  }
}

// The cents that this cause took off one of the drives.
pub spec fn taken_from_drives(
  cause: Cause,
  drives: [Drive],
  policy: Policy,
  personal_days: PersonalDays,
) -> Int {
  match cause {
    :drive_on_personal_day(at) if at < drives.size and personal_days.has(drives[at].date) =>
      drives[at].worth(policy).units
    else => 0
  }
}

pub fn of_days(days: [Day]) -> List<Reduction> {
  claim every line in result {
    line.amount > 0 and line.amount.units == taken_from_days(line.cause, days)
  }

  claim every cause: Cause {
    count_lines(result, cause) == Int(taken_from_days(cause, days) > 0)
  }

  claim total(result) == days.sum(day => day.allowance.rate.units - day.allowance.paid.units)

  var found = List<Reduction>()
  for at, day in days {
    note(edit found, :allowance_on_personal_day(at), day.allowance.personal_day_cut())
    note(edit found, :partial_day(at), day.allowance.length_cut)
    note(edit found, :provided_meal(at, :breakfast), day.allowance.meal_cuts.breakfast)
    note(edit found, :provided_meal(at, :lunch), day.allowance.meal_cuts.lunch)
    note(edit found, :provided_meal(at, :dinner), day.allowance.meal_cuts.dinner)
  }

  found
}

pub fn of_receipts(
  entered: [Receipt],
  policy: Policy,
  personal_days: PersonalDays,
) -> List<Reduction> {
  claim every line in result {
    line.amount > 0
      and line.amount.units == taken_from_receipts(line.cause, entered, policy, personal_days)
  }

  claim every cause: Cause {
    count_lines(result, cause)
      == Int(taken_from_receipts(cause, entered, policy, personal_days) > 0)
  }

  claim total(result)
    == entered.sum(receipt => receipt.split(policy, personal_days).disallowed().units)

  var found = List<Reduction>()
  for at, receipt in entered {
    invariant every cause: Cause {
      count_lines(found, cause)
        == Int(taken_from_receipts(cause, entered[..at], policy, personal_days) > 0)
    }

    split = receipt.split(policy, personal_days)
    note(edit found, :personal_part(at), split.personal_part)
    note(edit found, :receipt_on_personal_days(at), split.on_personal_days)
    note(edit found, :over_limit(at), split.over_limit)
    note(edit found, :never_allowed(at), split.never_allowed)
  }

  found
}

pub fn of_drives(drives: [Drive], policy: Policy, personal_days: PersonalDays) -> List<Reduction> {
  claim every line in result {
    line.amount > 0
      and line.amount.units == taken_from_drives(line.cause, drives, policy, personal_days)
  }

  claim every cause: Cause {
    count_lines(result, cause) == Int(taken_from_drives(cause, drives, policy, personal_days) > 0)
  }

  claim total(result)
    == drives.sum(drive => drive.worth(policy).units - drive.earns(policy, personal_days).units)

  var found = List<Reduction>()
  for at, drive in drives {
    note(
      edit found,
      :drive_on_personal_day(at),
      drive.worth(policy) - drive.earns(policy, personal_days),
    )
  }

  found
}

fn note(edit found: List<Reduction>, cause: Cause, amount: Amount) {
  claim total(found) == total(old found) + amount.units
  claim every other: Cause {
    count_lines(found, other) == count_lines(old found, other) + Int(other == cause and amount > 0)
  }

  claim every line in found {
    (old found).has(line) or (line.cause == cause and line.amount == amount and amount > 0)
  }

  if amount > 0 { found.push(Reduction { cause, amount }) }
}

// `entry` is the field of the claim that's behind a reduction, and `rule` is the policy's.
pub data Explanation { title: Text, reason: Text, entry: Target, rule: Field? = none }

// Whether this is the field that caused the reduction, on the form of its own leg, day, receipt or
// drive.
pub spec fn is_entry_for(
  target: Target,
  cause: Cause,
  sheet: Sheet,
  legs: [Leg],
  days: [Day],
) -> Bool {
  match cause {
    :allowance_on_personal_day(at) => at < days.size
      and target.subject == :day(days[at].travel.date)
      and target.field == :personal_day
    :partial_day(at) => at < days.size and target.subject is :leg(leg) and match target.field {
      :departure_time => itinerary.starts_during(legs, leg, days[at].travel.date)
      :arrival_time => itinerary.ends_during(legs, leg, days[at].travel.date)
      else => false
    }
    :provided_meal(at, meal) => at < days.size
      and target.subject == :day(days[at].travel.date)
      and (meal, target.field) is (:breakfast, :breakfast) | (:lunch, :lunch) | (:dinner, :dinner)
    :personal_part(at) => target.subject == :receipt(at) and target.field == :personal_part
    :receipt_on_personal_days(at) => at < sheet.receipts.size
      and target.subject == :receipt(at)
      and match sheet.receipts[at].category {
        :lodging => target.field == :first_night
        else => target.field == :date
      }
    :over_limit(at) =>
      at < sheet.receipts.size and target.subject == :receipt(at) and target.field == :amount
    :never_allowed(at) =>
      at < sheet.receipts.size and target.subject == :receipt(at) and target.field == :category
    :drive_on_personal_day(at) => target.subject == :drive(at) and target.field == :date
  }
}

// The policy's field that set the size of the reduction, if there is one.
pub spec fn rule_for(cause: Cause, sheet: Sheet, days: [Day]) -> Field? {
  match cause {
    :partial_day(at) if at < days.size => if days[at].allowance.length == :short {
      :short_day_percent
    } else {
      :partial_day_percent
    }
    :provided_meal(_, :breakfast) => :breakfast_percent
    :provided_meal(_, :lunch) => :lunch_percent
    :provided_meal(_, :dinner) => :dinner_percent
    :over_limit(at) if at < sheet.receipts.size => match sheet.receipts[at].category {
      :fare => :fare_limit
      :lodging => :lodging_limit
      :ground => :ground_limit
      :other => :other_limit
      :meal | :personal => none
    }
    else => none
  }
}

pub fn explain(
  cause: Cause,
  sheet: Sheet,
  timeline: Timeline,
  days: [Day],
  personal_days: PersonalDays,
) -> Explanation {
  claim is_entry_for(result.entry, cause, sheet, timeline.legs, days)
  claim result.rule == rule_for(cause, sheet, days)

  match cause {
    :allowance_on_personal_day(at) => explain_personal_day(days[at], sheet.policy)
    :partial_day(at) => explain_partial_day(days[at], timeline, sheet.policy)
    :provided_meal(at, meal) => explain_meal(days[at], meal, sheet.policy)
    :personal_part(at) => explain_personal_part(sheet.receipts[at], at)
    :receipt_on_personal_days(at) if sheet.receipts[at].category == :lodging =>
      explain_personal_nights(sheet.receipts[at], at, sheet.policy, personal_days)
    :receipt_on_personal_days(at) => explain_personal_taxi(sheet.receipts[at], at)
    :over_limit(at) => explain_limit(sheet.receipts[at], at, sheet.policy, personal_days)
    :never_allowed(at) => explain_never_allowed(sheet.receipts[at], at)
    :drive_on_personal_day(at) => explain_personal_drive(sheet.drives[at], at)
  }
}

fn rate_text(day: Day, policy: Policy) -> Text {
  name: Str = if day.city_rate is some(at) { policy.city_rates[at].city } else { "standard" }
  "the {name} rate of {format(day.allowance.rate)}"
}

fn explain_personal_day(day: Day, policy: Policy) -> Explanation {
  Explanation {
    title: "{words.day(day.travel.date)}: personal day",
    reason: "That takes off all of {rate_text(day, policy)}.",
    entry: Target(:day(day.travel.date), :personal_day),
  }
}

// The day ends by the clock at home, which a trip that stops abroad doesn't otherwise show.
fn arrival_text(local: LocalTime, at_home: Int) -> Text {
  if at_home == local.minutes() { return local.clock() }
  "{local.clock()} ({words.clock(at_home.floor_mod(itinerary.minutes_per_day))} at home)"
}

fn explain_partial_day(day: Day, timeline: Timeline, policy: Policy) -> Explanation {
  boundary = timeline.first_boundary(day.travel.date)
    else panic("a partial day has a departure or an arrival in it")
  (event, entry) = match boundary {
    :departure(at) =>
      ("left at {timeline.legs[at].departs.clock()}", Target(:leg(at), :departure_time))
    :arrival(at, at_home) => (
      "arrived at {arrival_text(timeline.legs[at].arrives, at_home)}",
      Target(:leg(at), :arrival_time),
    )
  }

  length = day.allowance.length
  hours = if length == :short { policy.short_day_hours } else { 24 }
  Explanation {
    title: "{words.day(day.travel.date)}: {length.name} day, {event}",
    reason: "Away {words.duration(day.travel.minutes_away)}. Under {hours} hours pays "
      + "{length.percent_paid(policy)}% of {rate_text(day, policy)}.",
    entry,
    rule: if length == :short { :short_day_percent } else { :partial_day_percent },
  }
}

fn explain_meal(day: Day, meal: Meal, policy: Policy) -> Explanation {
  percent = policy.meal_percents.at(meal)
  cut = day.allowance.meal_cuts.at(meal)
  var reason = "That takes off {percent}% of {rate_text(day, policy)}"
  if cut < money.share(day.allowance.rate, percent) {
    reason += ", but only {format(cut)} was left"
  }

  Explanation {
    title: "{words.day(day.travel.date)}: {meal.name} was provided",
    reason: "{reason}.",
    entry: Target(:day(day.travel.date), fields.provided(meal)),
    rule: fields.meal_percent(meal),
  }
}

fn explain_personal_part(receipt: Receipt, at: Size) -> Explanation {
  var reason =
    "{money.short_text(receipt.personal).with_commas()} {receipt.currency} wasn't for business"
  if receipt.currency != receipt.rate_into {
    reason += ", at a rate of {receipt.rate.text().without_trailing_zeros()}"
  }

  Explanation {
    title: "Receipt {at + 1}, {receipt.description}: personal part",
    reason: "{reason}. {consequence(receipt)}",
    entry: Target(:receipt(at), :personal_part),
  }
}

fn explain_personal_nights(
  receipt: Receipt,
  at: Size,
  policy: Policy,
  personal_days: PersonalDays,
) -> Explanation {
  split = receipt.split(policy, personal_days)
  count = receipt.personal_nights(personal_days).with_noun("personal night", "personal nights")
  Explanation {
    title: "Receipt {at + 1}, {receipt.description}: {count} of {receipt.nights.with_commas()}",
    reason: "Lodging came to {format(split.total - split.personal_part)} for {receipt.nights.with_noun("night", "nights")}, "
      + "and this is the share for {count}. {consequence(receipt)}",
    entry: Target(:receipt(at), :first_night),
  }
}

fn explain_personal_taxi(receipt: Receipt, at: Size) -> Explanation {
  Explanation {
    title: "Receipt {at + 1}, {receipt.description}: on a personal day",
    reason: "Taxi or parking isn't allowed on {words.day(receipt.date)}. {consequence(receipt)}",
    entry: Target(:receipt(at), :date),
  }
}

fn explain_limit(
  receipt: Receipt,
  at: Size,
  policy: Policy,
  personal_days: PersonalDays,
) -> Explanation {
  split = receipt.split(policy, personal_days)
  limit = policy.limit(receipt.category) else panic("a receipt that's over a limit has one")
  span = if receipt.category == :lodging {
    business_nights = receipt.nights - receipt.personal_nights(personal_days)
    kind = if business_nights < receipt.nights { "business " } else { "" }
    "a night for {business_nights.with_noun("{kind}night", "{kind}nights")}"
  } else {
    "a receipt"
  }

  Explanation {
    title: "Receipt {at + 1}, {receipt.description}: over the limit",
    reason: "{receipt.category.title} came to {format(split.allowed + split.over_limit)}, and the limit is "
      + "{format(limit)} {span}. {consequence(receipt)}",
    entry: Target(:receipt(at), :amount),
    rule: fields.limit(receipt.category),
  }
}

fn explain_never_allowed(receipt: Receipt, at: Size) -> Explanation {
  why = if receipt.category == :meal {
    "The daily allowance pays for your own meals."
  } else {
    "It's personal spending."
  }

  Explanation {
    title: "Receipt {at + 1}, {receipt.description}: not allowed",
    reason: "{why} {consequence(receipt)}",
    entry: Target(:receipt(at), :category),
  }
}

fn explain_personal_drive(drive: Drive, at: Size) -> Explanation {
  Explanation {
    title: "Drive {at + 1}, {drive.route}: on a personal day",
    reason: "A drive on {words.day(drive.date)} earns nothing.",
    entry: Target(:drive(at), :date),
  }
}

fn consequence(receipt: Receipt) -> Text {
  match receipt.payer {
    :traveler => "This much isn't repaid."
    :company_card => "It was on the company card, so you owe this much."
  }
}
