// The forms for the trip and its itinerary, each with the function that reads it.
import time { Date }
import ./allowances
import ./fields { Field }
import ./forms { Form, Input, Invalid }
import ./itinerary { Leg }
import ./policies { Meal }
import ./sheets { Sheet }
import ./words

pub fn trip(sheet: Sheet) -> Form {
  Form {
    title: "Trip",
    inputs: [
      Input(:traveler, sheet.traveler),
      Input(:purpose, sheet.purpose),
      Input(:advance, if sheet.advance == 0 { "" } else { sheet.advance.text() }),
    ],
  }
}

pub fn read_trip(edit sheet: Sheet, form: Form) {
  sheet.traveler = form.text(:traveler)
  sheet.purpose = form.text(:purpose)
  sheet.advance = form.optional_amount(:advance) else 0
}

pub fn leg(legs: [Leg], at: Size) -> Form {
  var form = Form.blank("Leg {at + 1}", [
    :origin,
    :departure_date,
    :departure_time,
    :destination,
    :arrival_date,
    :arrival_time,
    :clock_change,
  ])
  if legs.get(at) is some(current) {
    form.fill(:origin, current.from)
    form.fill(:departure_date, "{current.departs.date}")
    form.fill(:departure_time, current.departs.clock())
    form.fill(:destination, current.to)
    form.fill(:arrival_time, current.arrives.clock())
    form.fill(:clock_change, forms.clock_change_text(current.clock_change))

    // While this is blank, it follows a correction to the departure date.
    if current.arrives.date != current.departs.date {
      form.fill(:arrival_date, "{current.arrives.date}")
    }
  } else if legs.last() is some(previous) {
    form.fill(:origin, previous.to)
    form.fill(:departure_date, "{previous.arrives.date}")
  }

  form
}

pub fn read_leg(form: Form) -> Leg {
  from = form.required_text(:origin)
  departs = form.time_on(form.date(:departure_date), :departure_time)
  to = form.required_text(:destination)
  arrival_date = if form.is_blank(:arrival_date) { departs.date } else { form.date(:arrival_date) }
  arrives = form.time_on(arrival_date, :arrival_time)
  entered = Leg { from, departs, to, arrives, clock_change: form.clock_change(:clock_change) }
  if entered.minutes_taken() < 0 {
    fail Invalid {
      field: :arrival_time,
      message: "That's before the departure. Check the arrival date, or enter the clock change between time zones.",
    }
  }

  entered
}

pub fn day(sheet: Sheet, date: Date) -> Form {
  var inputs = Meal.all.map(meal => yes_or_no(fields.provided(meal), sheet.meals_on(date).at(meal)))
  inputs.push(yes_or_no(:personal_day, sheet.personal_marks.has(date)))
  Form { title: words.day(date), inputs }
}

fn yes_or_no(field: Field, is_yes: Bool) -> Input {
  Input { field, text: if is_yes { "Yes" } else { "No" }, choices: ["No", "Yes"] }
}

pub fn read_day(edit sheet: Sheet, date: Date, form: Form) {
  var provided = allowances.no_meals
  for meal in Meal.all {
    provided.at(meal) = form.text(fields.provided(meal)) == "Yes"
  }

  sheet.set_meals(date, provided)
  sheet.set_personal_mark(date, form.text(:personal_day) == "Yes")
}
