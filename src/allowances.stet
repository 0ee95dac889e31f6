// Works out the meal allowance for each day of a trip.
import time { Date }
import ./itinerary { Leg, Timeline, TravelDay }
import ./money { Amount, Percent }
import ./policies { Meal, PerMeal, Policy }

// Says which of a day's meals someone else provided.
pub type Provided = PerMeal<Bool>

pub const no_meals: Provided = PerMeal { breakfast: false, lunch: false, dinner: false }

pub type DayLength = full | partial | short

fn day_length(minutes_away: Int, policy: Policy) -> DayLength {
  if minutes_away >= itinerary.minutes_per_day { return :full }
  if minutes_away >= policy.short_day_hours * 60 { :partial } else { :short }
}

pub fn DayLength.percent_paid(self, policy: Policy) -> Percent {
  match self {
    :full => 100
    :partial => policy.partial_day_percent
    :short => policy.short_day_percent
  }
}

// How one day's rate is divided between what's paid and what's taken off.
pub type Allowance {
  pub readonly rate: Amount,
  pub readonly length: DayLength,
  pub readonly is_personal_day: Bool,
  pub readonly length_cut: Amount,
  pub readonly meal_cuts: PerMeal<Amount>,
  pub readonly paid: Amount,
}
  claim @paid + @length_cut + @meal_cuts.breakfast + @meal_cuts.lunch + @meal_cuts.dinner
    == @rate - @personal_day_cut()
  claim 0 <= @paid <= @rate

// A personal day loses its whole rate, which leaves nothing for its length or its meals to take.
pub fn Allowance.personal_day_cut(self) -> Amount {
  if @is_personal_day { @rate } else { 0 }
}

// What's left of the rate, in cents, once the day's length is allowed for.
pub spec fn before_meals(rate: Amount, length: DayLength, policy: Policy) -> Int {
  match length {
    :full => rate.units
    :partial => money.share(rate, policy.partial_day_percent).units
    :short => money.share(rate, policy.short_day_percent).units
  }
}

// A meal's share of the full rate, in cents, or nothing if it wasn't provided.
pub spec fn meal_worth(rate: Amount, percent: Percent, is_provided: Bool) -> Int {
  if is_provided { money.share(rate, percent).units } else { 0 }
}

// Meals come off in the order they're eaten, and none takes more than is left.
pub spec fn has_right_cuts(allowance: Allowance, provided: Provided, policy: Policy) -> Bool {
  (rate, cuts, percents) = (allowance.rate, allowance.meal_cuts, policy.meal_percents)
  if allowance.is_personal_day {
    return allowance.paid == 0
      and allowance.length_cut == 0
      and cuts.breakfast == 0
      and cuts.lunch == 0
      and cuts.dinner == 0
  }

  earned = before_meals(rate, allowance.length, policy)
  breakfast = meal_worth(rate, percents.breakfast, provided.breakfast)
  lunch = meal_worth(rate, percents.lunch, provided.lunch)
  dinner = meal_worth(rate, percents.dinner, provided.dinner)
  allowance.length_cut.units == rate.units - earned
    and cuts.breakfast.units == min(breakfast, earned)
    and cuts.lunch.units == min(lunch, max(earned - breakfast, 0))
    and cuts.dinner.units == min(dinner, max(earned - breakfast - lunch, 0))
    and allowance.paid.units == max(earned - breakfast - lunch - dinner, 0)
}

fn Allowance.new(rate: Amount, length: DayLength, provided: Provided, policy: Policy) -> Allowance {
  claim never panics
  claim result.rate == rate and result.length == length and not result.is_personal_day
  claim has_right_cuts(result, provided, policy)

  // The traveler loses nothing for a meal that they had to buy, whatever else was provided.
  claim every meal: Meal { provided.at(meal) or result.meal_cuts.at(meal) == 0 }
  claim if provided == no_meals {
    result.paid == money.share(rate, length.percent_paid(policy))
  }

  claim if provided == no_meals and length == :full { result.paid == rate }

  var left: Amount = money.share(rate, length.percent_paid(policy))
  length_cut = rate - left
  percents = policy.meal_percents
  meal_cuts = PerMeal<Amount> {
    breakfast: take_off_meal(edit left, provided.breakfast, money.share(rate, percents.breakfast)),
    lunch: take_off_meal(edit left, provided.lunch, money.share(rate, percents.lunch)),
    dinner: take_off_meal(edit left, provided.dinner, money.share(rate, percents.dinner)),
  }

  Allowance { rate, length, is_personal_day: false, length_cut, meal_cuts, paid: left }
}

fn Allowance.for_personal_day(rate: Amount, length: DayLength) -> Allowance {
  meal_cuts = PerMeal<Amount> { breakfast: 0, lunch: 0, dinner: 0 }
  Allowance { rate, length, is_personal_day: true, length_cut: 0, meal_cuts, paid: 0 }
}

// Returns what was taken off. On a partial day, that may be less than the meal is worth.
fn take_off_meal(edit left: Amount, is_provided: Bool, worth: Amount) -> Amount {
  if not is_provided { return 0 }
  cut = min(worth, left)
  left -= cut
  cut
}

// `city_rate` is a position in the policy's list, or none for the standard rate.
pub data Day { travel: TravelDay, city_rate: Size?, provided: Provided, allowance: Allowance }

pub spec fn has_each_date_once(days: [Day]) -> Bool {
  every later in 0..days.size {
    every earlier in 0..later { days[earlier].travel.date != days[later].travel.date }
  }
}

pub spec fn has_right_length(day: Day, policy: Policy) -> Bool {
  minutes = day.travel.minutes_away
  match day.allowance.length {
    :full => minutes == 24 * 60
    :partial => policy.short_day_hours * 60 <= minutes < 24 * 60
    :short => minutes < policy.short_day_hours * 60
  }
}

pub fn for_trip(
  timeline: Timeline,
  meals: Map<Date, Provided>,
  personal_marks: Set<Date>,
  policy: Policy,
) -> List<Day> {
  spec legs = timeline.legs
  claim has_each_date_once(result)

  // Each date that's spent away has an allowance, and no other date does.
  claim every date: Date {
    (any day in result { day.travel.date == date })
      == (itinerary.minutes_away_on(legs, date.day_number()) > 0)
  }

  claim every day in result {
    day.travel.minutes_away == itinerary.minutes_away_on(legs, day.travel.date.day_number())
      and has_right_length(day, policy)
  }

  claim every day in result {
    itinerary.sets_rate(legs, day.travel.leg, day.travel.date)
      and policies.is_entry_for(policy, day.city_rate, legs[day.travel.leg].to)
  }

  // Only the meals that are marked on a day's own date come off it.
  claim every day in result {
    unmarked = PerMeal { breakfast: false, lunch: false, dinner: false }
    day.provided == (meals.get(day.travel.date) else unmarked)
      and has_right_cuts(day.allowance, day.provided, policy)
  }

  claim every day in result {
    day.allowance.is_personal_day == personal_marks.has(day.travel.date)
  }

  // A day's rate is a single one of the policy's, and never a sum of them.
  claim every day in result {
    match day.city_rate {
      some(at) => at < policy.city_rates.size and day.allowance.rate == policy.city_rates[at].rate
      none => day.allowance.rate == policy.daily_rate
    }
  }

  city_rates = timeline.legs.map(leg => policy.find_city(leg.to))
  timeline.travel_days().map(travel => {
    city_rate = city_rates[travel.leg]
    rate = if city_rate is some(at) { policy.city_rates[at].rate } else { policy.daily_rate }
    provided = meals.get(travel.date) else no_meals
    length = day_length(travel.minutes_away, policy)
    allowance = if personal_marks.has(travel.date) {
      Allowance.for_personal_day(rate, length)
    } else {
      Allowance(rate, length, provided, policy)
    }

    Day { travel, city_rate, provided, allowance }
  })
}

// On a trip that ends at home, each day earns the same, whichever clock changes are entered.
pub proof fn clock_changes_change_no_allowance(
  legs: [Leg],
  others: [Leg],
  meals: Map<Date, Provided>,
  personal_marks: Set<Date>,
  policy: Policy,
) {
  require itinerary.differ_only_in_clock_changes(legs, others)
  require itinerary.comes_home(legs, legs.size - 1)

  claim if for_trip(Timeline(legs), meals, personal_marks, policy) returns days {
    if for_trip(Timeline(others), meals, personal_marks, policy) returns other_days {
      every day in days {
        any other in other_days {
          other.travel.date == day.travel.date and other.allowance == day.allowance
        }
      }
    }
  }

  prove every date: Date {
    itinerary.minutes_away_on(legs, date.day_number())
        == itinerary.minutes_away_on(others, date.day_number())
      and every at in 0..legs.size {
        itinerary.sets_rate(legs, at, date) == itinerary.sets_rate(others, at, date)
      }
  } by {
    itinerary.clock_changes_move_no_day(legs, others, date)
  }
}

pub proof fn marks_raise_no_allowance(
  timeline: Timeline,
  meals: Map<Date, Provided>,
  fewer: Set<Date>,
  more: Set<Date>,
  policy: Policy,
) {
  require every date: Date {
    if fewer.has(date) { more.has(date) }
  }

  claim if for_trip(timeline, meals, fewer, policy) returns before {
    if for_trip(timeline, meals, more, policy) returns after {
      after.sum(day => day.allowance.paid.units) <= before.sum(day => day.allowance.paid.units)
    }
  }

  if for_trip(timeline, meals, fewer, policy) returns before
      and for_trip(timeline, meals, more, policy) returns after {
    prove after.size == before.size
    prove every at in 0..before.size { after[at].allowance.paid <= before[at].allowance.paid }
  }
}
