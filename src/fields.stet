// Names for everything that can be edited, so that a page can point to a field.
import time { Date }
import ./policies { Category, Meal }

// A part of the sheet that has a form of its own. The position after a list's last item stands for
// a new one.
pub type Subject =
  | trip
  | leg(Size)
  | day(Date)
  | receipt(Size)
  | drive(Size)
  | policy
  | city_rate(Size)

pub table Field       | label: Str              | placeholder: Str | hint: Str {
  traveler            | "Traveler"              | ""               | "Who is making this claim."
  purpose             | "Purpose"               | ""               | "What the trip was for."
  advance             | "Cash advance"          | "none"           | "What the employer paid out beforehand."
  origin              | "From"                  | "city"           | "Home is where the first leg starts."
  departure_date      | "Departure date"        | "YYYY-MM-DD"     | "The local date."
  departure_time      | "Departure time"        | "HH:MM"          | "The local time, on a 24-hour clock."
  destination         | "To"                    | "city"           | "The city decides the daily rate."
  arrival_date        | "Arrival date"          | "the same day"   | "The local date, as YYYY-MM-DD."
  arrival_time        | "Arrival time"          | "HH:MM"          | "The local time, on a 24-hour clock."
  clock_change        | "Clock change"          | "none"           | "Hours ahead on arrival: +5:30, or -6."
  breakfast           | "Breakfast provided"    | ""               | "By a host, a hotel or an airline."
  lunch               | "Lunch provided"        | ""               | "By a host, a hotel or an airline."
  dinner              | "Dinner provided"       | ""               | "By a host, a hotel or an airline."
  personal_day        | "Personal day"          | ""               | "A day that you took for yourself earns nothing."
  date                | "Date"                  | "YYYY-MM-DD"     | "As YYYY-MM-DD."
  description         | "Description"           | ""               | "Who was paid, or what for."
  category            | "Category"              | ""               | "The policy has a limit for each."
  nights              | "Nights"                | "for lodging"    | "The limit on lodging is for each night."
  first_night         | "First night"           | "for lodging"    | "The date that you checked in, as YYYY-MM-DD."
  payer               | "Paid with"             | ""               | "Cash from an advance is your own money."
  amount              | "Amount"                | ""               | "The total, in the receipt's currency."
  personal_part       | "Personal part"         | "none"           | "How much of that wasn't for business."
  currency            | "Currency"              | ""               | "A three-letter code, such as EUR."
  rate                | "Exchange rate"         | "if foreign"     | "What 1 of that currency is worth at home."
  route               | "Route"                 | ""               | "Where you drove your own car."
  distance            | "Distance"              | ""               | "To one decimal place."
  home_currency       | "Currency"              | ""               | "Changing this converts no amounts."
  daily_rate          | "Standard daily rate"   | ""               | "For a city with no rate of its own."
  partial_day_percent | "Partial day pays, %"   | ""               | "For less than 24 hours away."
  short_day_hours     | "Short day is under, h" | ""               | "With 0, no day is short."
  short_day_percent   | "Short day pays, %"     | ""               | "In place of a partial day's share."
  breakfast_percent   | "Breakfast takes, %"    | ""               | "Of the full rate, if it's provided."
  lunch_percent       | "Lunch takes, %"        | ""               | "Of the full rate, if it's provided."
  dinner_percent      | "Dinner takes, %"       | ""               | "Of the full rate, if it's provided."
  fare_limit          | "Fare limit"            | "no limit"       | "For each receipt."
  lodging_limit       | "Lodging limit a night" | "no limit"       | "For each night."
  ground_limit        | "Taxi or parking limit" | "no limit"       | "For each receipt."
  other_limit         | "Other business limit"  | "no limit"       | "For each receipt."
  distance_unit       | "Distance unit"         | ""               | "Changing this converts no distances."
  mileage_rate        | "Mileage rate"          | ""               | "For each mile or kilometer."
  city                | "City"                  | ""               | "As it's spelled in the legs."
  city_rate           | "Daily rate"            | ""               | "The allowance for a full day there."
}

pub data Target { subject: Subject, field: Field }

pub fn Target.new(subject: Subject, field: Field) -> Target { Target { subject, field } }

pub table provided(meal: Meal) -> Field {
  :breakfast => :breakfast
  :lunch     => :lunch
  :dinner    => :dinner
}

pub table meal_percent(meal: Meal) -> Field {
  :breakfast => :breakfast_percent
  :lunch     => :lunch_percent
  :dinner    => :dinner_percent
}

pub table limit(category: Category) -> Field? {
  :fare              => :fare_limit
  :lodging           => :lodging_limit
  :ground            => :ground_limit
  :other             => :other_limit
  :meal or :personal => none
}
