// What the company pays for. All of a policy's amounts are in its own currency.
import ./itinerary
import ./money { Amount, Currency, Percent }

pub type Meal = breakfast | lunch | dinner

pub data PerMeal<T> { breakfast: T, lunch: T, dinner: T }

pub fn PerMeal.at(self, meal: Meal) -> edit T {
  match meal {
    :breakfast => @breakfast
    :lunch => @lunch
    :dinner => @dinner
  }
}

pub data CityRate { city: Text, rate: Amount }

pub type Hours = Int where 0 <= it <= 24

pub data Policy {
  currency: Currency,
  // A full day's allowance, in a city that has no rate of its own.
  daily_rate: Amount,
  city_rates: List<CityRate>,
  // The shares of the rate that are paid for less than 24 hours away, and for less than
  // `short_day_hours`.
  partial_day_percent: Percent,
  short_day_hours: Hours,
  short_day_percent: Percent,
  // The shares of the full rate that are taken off for meals that were provided.
  meal_percents: PerMeal<Percent>,
}

// A made-up policy, for a company that hasn't entered its own.
pub fn example() -> Policy {
  Policy {
    currency: "USD",
    daily_rate: 60,
    city_rates: [CityRate { city: "London", rate: 100 }, CityRate { city: "New York", rate: 90 }],
    partial_day_percent: 75,
    short_day_hours: 6,
    short_day_percent: 25,
    meal_percents: PerMeal { breakfast: 20, lunch: 30, dinner: 50 },
  }
}

pub fn Policy.find_city(self, city: Str) -> Size? {
  key = itinerary.city_key(city)
  @city_rates.find_where(entry => itinerary.city_key(entry.city) == key)
}
