// The forms for the policy, each with the function that reads it.
import ./forms { Form, Input, Invalid }
import ./money { Amount, Thousandths }
import ./policies { CityRate, DistanceUnit, PerMeal, Policy }

pub fn rules(policy: Policy) -> Form {
  var form = Form {
    title: "Policy",
    inputs: [
      Input(:home_currency, policy.currency),
      Input(:daily_rate, policy.daily_rate.text()),
      Input(:partial_day_percent, "{policy.partial_day_percent}"),
      Input(:short_day_hours, "{policy.short_day_hours}"),
      Input(:short_day_percent, "{policy.short_day_percent}"),
      Input(:breakfast_percent, "{policy.meal_percents.breakfast}"),
      Input(:lunch_percent, "{policy.meal_percents.lunch}"),
      Input(:dinner_percent, "{policy.meal_percents.dinner}"),
      Input(:fare_limit, limit_text(policy.limits.fare)),
      Input(:lodging_limit, limit_text(policy.limits.lodging)),
      Input(:ground_limit, limit_text(policy.limits.ground)),
      Input(:other_limit, limit_text(policy.limits.other)),
      Input(:distance_unit, policy.distance_unit.name),
      Input(:mileage_rate, policy.mileage_rate.text()),
    ],
  }

  form.offer(:distance_unit, DistanceUnit.all.map(unit => Text(unit.name)))
  form
}

fn limit_text(limit: Amount?) -> Text {
  if limit is some(most) { most.text() } else { "" }
}

pub fn read_rules(form: Form, take city_rates: List<CityRate>) -> Policy {
  Policy {
    currency: form.currency(:home_currency),
    daily_rate: form.amount(:daily_rate),
    city_rates,
    partial_day_percent: form.percent(:partial_day_percent),
    short_day_hours: form.whole_number(:short_day_hours, 0, 24),
    short_day_percent: form.percent(:short_day_percent),
    meal_percents: PerMeal {
      breakfast: form.percent(:breakfast_percent),
      lunch: form.percent(:lunch_percent),
      dinner: form.percent(:dinner_percent),
    },
    limits: policies.Limits {
      fare: form.optional_amount(:fare_limit),
      lodging: form.optional_amount(:lodging_limit),
      ground: form.optional_amount(:ground_limit),
      other: form.optional_amount(:other_limit),
    },
    distance_unit: DistanceUnit.all[form.choice(:distance_unit)],
    mileage_rate: form.number<Thousandths>(:mileage_rate, policies.max_mileage_rate),
  }
}

pub fn city_rate(policy: Policy, at: Size) -> Form {
  current = policy.city_rates.get(at) else return Form.blank("A city's rate", [:city, :city_rate])
  Form {
    title: "Rate for {current.city}",
    inputs: [Input(:city, current.city), Input(:city_rate, current.rate.text())],
  }
}

pub fn read_city_rate(form: Form, policy: Policy, at: Size) -> CityRate {
  city = form.required_text(:city)
  if policy.find_city(city) is some(other) and other != at {
    fail Invalid { field: :city, message: "That city already has a rate." }
  }

  CityRate { city, rate: form.amount(:city_rate) }
}
