// What the company pays for. All of a policy's amounts are in its own currency.
import json { Json }
import ./cities { city_key, is_same_city }
import ./money { Amount, Currency, Percent, Thousandths }

pub type Meal = breakfast | lunch | dinner

pub data PerMeal<T> { breakfast: T, lunch: T, dinner: T }

pub fn PerMeal.at(self, meal: Meal) -> edit T {
  match meal {
    :breakfast => @breakfast
    :lunch => @lunch
    :dinner => @dinner
  }
}

pub data CityRate { city: Text, rate: Amount }

pub type Hours = Int where 0 <= it <= 24

// Claims' files have these names. `personal` is a receipt that's wholly personal spending.
pub table Category | title: Str {
  fare             | "Fare"
  lodging          | "Lodging"
  ground           | "Taxi or parking"
  other            | "Other business"
  meal             | "Own meal"
  personal         | "Personal"
}

// The most that's allowed on one receipt, or for one night's lodging. None means no limit.
pub data Limits { fare: Amount?, lodging: Amount?, ground: Amount?, other: Amount? }

pub type DistanceUnit = mi | km

pub const max_mileage_rate: Thousandths = 99_999
pub type MileageRate = Thousandths where 0 <= it <= max_mileage_rate

pub data Policy {
  currency: Currency,
  // A full day's allowance, in a city that has no rate of its own.
  daily_rate: Amount,
  city_rates: List<CityRate>,
  // The shares of the rate that are paid for less than 24 hours away, and for less than
  // `short_day_hours`.
  partial_day_percent: Percent,
  short_day_hours: Hours,
  short_day_percent: Percent,
  // The shares of the full rate that are taken off for meals that were provided.
  meal_percents: PerMeal<Percent>,
  limits: Limits,
  distance_unit: DistanceUnit,
  mileage_rate: MileageRate,
}

pub Policy is Json { is_saved = true }

// A made-up policy, for a company that hasn't entered its own.
pub fn example() -> Policy {
  Policy {
    currency: "USD",
    daily_rate: 60,
    city_rates: [CityRate { city: "London", rate: 100 }, CityRate { city: "New York", rate: 90 }],
    partial_day_percent: 75,
    short_day_hours: 6,
    short_day_percent: 25,
    meal_percents: PerMeal { breakfast: 20, lunch: 30, dinner: 50 },
    limits: Limits { fare: none, lodging: 200, ground: 80, other: none },
    distance_unit: :mi,
    mileage_rate: 0.725,
  }
}

// Whether `found` is the position of the city's first rate, or none for a city that has no rate.
pub spec fn is_entry_for(policy: Policy, found: Size?, city: Str) -> Bool {
  rates = policy.city_rates
  passed = found else rates.size
  passed <= rates.size
    and (every at in 0..passed { not is_same_city(rates[at].city, city) })
    and (found is none or (passed < rates.size and is_same_city(rates[passed].city, city)))
}

pub fn Policy.find_city(self, city: Str) -> Size? {
  claim is_entry_for(self, result, city)

  key = city_key(city)
  @city_rates.find_where(entry => city_key(entry.city) == key)
}

pub fn Policy.limit(self, category: Category) -> Amount? {
  match category {
    :fare => @limits.fare
    :lodging => @limits.lodging
    :ground => @limits.ground
    :other => @limits.other
    // The allowance already pays for the traveler's own meals.
    :meal | :personal => 0
  }
}
