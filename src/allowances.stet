// Works out the meal allowance for each day of a trip.
import time { Date }
import ./itinerary { Leg, TravelDay }
import ./money { Amount, Percent }
import ./policies { PerMeal, Policy }

// Says which of a day's meals someone else provided.
pub type Provided = PerMeal<Bool>

pub const no_meals: Provided = PerMeal { breakfast: false, lunch: false, dinner: false }

pub type DayLength = full | partial | short

fn day_length(minutes_away: Int, policy: Policy) -> DayLength {
  if minutes_away >= itinerary.minutes_per_day { return :full }
  if minutes_away >= policy.short_day_hours * 60 { :partial } else { :short }
}

pub fn DayLength.percent_paid(self, policy: Policy) -> Percent {
  match self {
    :full => 100
    :partial => policy.partial_day_percent
    :short => policy.short_day_percent
  }
}

// How one day's rate is divided between what's paid and what's taken off.
pub type Allowance {
  pub readonly rate: Amount,
  pub readonly length: DayLength,
  pub readonly length_cut: Amount,
  pub readonly meal_cuts: PerMeal<Amount>,
  pub readonly paid: Amount,
}
  claim @paid + @length_cut + @meal_cuts.breakfast + @meal_cuts.lunch + @meal_cuts.dinner == @rate
  claim 0 <= @paid <= @rate

fn Allowance.new(rate: Amount, length: DayLength, provided: Provided, policy: Policy) -> Allowance {
  claim never panics
  claim result.rate == rate
  claim if provided == no_meals {
    result.paid == money.share(rate, length.percent_paid(policy))
  }

  claim if provided == no_meals and length == :full { result.paid == rate }

  var left: Amount = money.share(rate, length.percent_paid(policy))
  length_cut = rate - left
  percents = policy.meal_percents
  meal_cuts = PerMeal<Amount> {
    breakfast: take_off_meal(edit left, provided.breakfast, money.share(rate, percents.breakfast)),
    lunch: take_off_meal(edit left, provided.lunch, money.share(rate, percents.lunch)),
    dinner: take_off_meal(edit left, provided.dinner, money.share(rate, percents.dinner)),
  }

  Allowance { rate, length, length_cut, meal_cuts, paid: left }
}

// Returns what was taken off. On a partial day, that may be less than the meal is worth.
fn take_off_meal(edit left: Amount, is_provided: Bool, worth: Amount) -> Amount {
  if not is_provided { return 0 }
  cut = min(worth, left)
  left -= cut
  cut
}

// `city_rate` is a position in the policy's list, or none for the standard rate.
pub data Day { travel: TravelDay, city_rate: Size?, provided: Provided, allowance: Allowance }

pub spec fn has_each_date_once(days: [Day]) -> Bool {
  every later in 0..days.size {
    every earlier in 0..later { days[earlier].travel.date != days[later].travel.date }
  }
}

pub fn for_trip(legs: [Leg], meals: Map<Date, Provided>, policy: Policy) -> List<Day> {
  claim has_each_date_once(result)

  // A day's rate is a single one of the policy's, and never a sum of them.
  claim every day in result {
    match day.city_rate {
      some(at) => at < policy.city_rates.size and day.allowance.rate == policy.city_rates[at].rate
      none => day.allowance.rate == policy.daily_rate
    }
  }

  city_rates = legs.map(leg => policy.find_city(leg.to))
  itinerary.travel_days(legs).map(travel => {
    city_rate = city_rates[travel.leg]
    rate = if city_rate is some(at) { policy.city_rates[at].rate } else { policy.daily_rate }
    provided = meals.get(travel.date) else no_meals
    allowance = Allowance(rate, day_length(travel.minutes_away, policy), provided, policy)
    Day { travel, city_rate, provided, allowance }
  })
}
