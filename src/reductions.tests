import ./calculations
import ./editing
import ./policies { PerMeal }
import ./samples {
  Hop, Trip, hotel_bill, legs_of, london_trip, march, sample_drive, sample_leg, sample_on,
  sample_receipt, week_in_london,
}

fn explanations(sheet: Sheet) -> List<Explanation> {
  calculation = calculations.work_out(sheet)
  calculation.reductions.map(
    reduction => explain(
      reduction.cause, sheet, calculation.timeline, calculation.days, calculation.personal_days,
    )
  )
}

fn report(sheet: Sheet) -> Text {
  explanations(sheet)
    .map(
      each => "{each.title} [{each.entry.field.name}, {each.rule?.name else "no rule"}]\n{each.reason}"
    )
    .join("\n")
}

test "each reduction says why, and which fields are behind it" {
  expect report(london_trip()) == """
    Mon 1 Mar: partial day, left at 18:00 [departure_time, partial_day_percent]
    Away 6h. Under 24 hours pays 75% of the London rate of 100.00.
    Wed 3 Mar: breakfast was provided [breakfast, breakfast_percent]
    That takes off 20% of the London rate of 100.00.
    Wed 3 Mar: lunch was provided [lunch, lunch_percent]
    That takes off 30% of the London rate of 100.00.
    Thu 4 Mar: partial day, arrived at 13:00 [arrival_time, partial_day_percent]
    Away 13h. Under 24 hours pays 75% of the London rate of 100.00.
    Receipt 1, Lodging: personal part [personal_part, no rule]
    20.00 GBP wasn't for business, at a rate of 1.27. It was on the company card, so you owe this much.
    Receipt 1, Lodging: over the limit [amount, lodging_limit]
    Lodging came to 431.80, and the limit is 200.00 a night for 2 nights. It was on the company card, so you owe this much.
    Receipt 2, Taxi or parking: over the limit [amount, ground_limit]
    Taxi or parking came to 95.00, and the limit is 80.00 a receipt. This much isn't repaid.
    """
}

test "a short day, a meal that takes the rest of it, and a receipt for another meal" {
  sheet = Sheet {
    legs: [sample_leg("Chicago", (1, 900), "Gary", (1, 1030))],
    meals: Map.of_pairs([(march(1), PerMeal { breakfast: false, lunch: true, dinner: true })]),
    receipts: [sample_receipt(:meal, 9)],
  }

  expect report(sheet) == """
    Mon 1 Mar: short day, left at 09:00 [departure_time, short_day_percent]
    Away 1h 30m. Under 6 hours pays 25% of the standard rate of 60.00.
    Mon 1 Mar: lunch was provided [lunch, lunch_percent]
    That takes off 30% of the standard rate of 60.00, but only 15.00 was left.
    Receipt 1, Own meal: not allowed [category, no rule]
    The daily allowance pays for your own meals. This much isn't repaid.
    """
}

test "each thing that personal days take off says why" {
  var sheet =
    week_in_london([3, 6, 7, 9], [hotel_bill(4, :company_card), sample_on(6, :ground, 95)])
  sheet.drives = [sample_drive(7, 20)]
  expect report(sheet) == """
    Wed 3 Mar: personal day [personal_day, no rule]
    That takes off all of the London rate of 100.00.
    Sat 6 Mar: personal day [personal_day, no rule]
    That takes off all of the London rate of 100.00.
    Sun 7 Mar: personal day [personal_day, no rule]
    That takes off all of the London rate of 100.00.
    Tue 9 Mar: personal day [personal_day, no rule]
    That takes off all of the London rate of 100.00.
    Receipt 1, Hotel: personal part [personal_part, no rule]
    30.00 GBP wasn't for business, at a rate of 1.27. It was on the company card, so you owe this much.
    Receipt 1, Hotel: 2 personal nights of 5 [first_night, no rule]
    Lodging came to 1,104.90 for 5 nights, and this is the share for 2 personal nights. It was on the company card, so you owe this much.
    Receipt 1, Hotel: over the limit [amount, lodging_limit]
    Lodging came to 662.94, and the limit is 200.00 a night for 3 business nights. It was on the company card, so you owe this much.
    Receipt 2, Taxi or parking: on a personal day [date, no rule]
    Taxi or parking isn't allowed on Sat 6 Mar. This much isn't repaid.
    Drive 1, Tour: on a personal day [date, no rule]
    A drive on Sun 7 Mar earns nothing.
    """
}

test "an arrival abroad that ends a day also gives the time at home" {
  sheet = Sheet { legs: [sample_leg("Chicago", (1, 1800), "London", (2, 800), 360)] }
  expect explanations(sheet)[1].title == "Tue 2 Mar: short day, arrived at 08:00 (02:00 at home)"
}

test "a day that two times away cut short leads to the one that was entered first" {
  sheet = Sheet {
    legs: [
      sample_leg("Chicago", (2, 1500), "Chicago", (2, 1800)),
      sample_leg("Chicago", (1, 0), "Chicago", (2, 900)),
    ],
  }

  expect explanations(sheet).map(each => each.title) == ["Tue 2 Mar: partial day, left at 15:00"]
}

test "every reduction leads to a field that's on its form" (
  hops: List<Hop>,
  is_reversed: Bool,
  policy: Policy,
) {
  var sheet = Sheet { ..london_trip(), legs: legs_of(hops), policy }
  if is_reversed { sheet.legs.reverse() }
  for explanation in explanations(sheet) {
    form = editing.form_for(sheet, explanation.entry.subject)
    expect not form.is_blank(explanation.entry.field)
  }
}

test "a line's title names what's on the form that it opens" (trip: Trip) {
  sheet = trip.sheet()
  for explanation in explanations(sheet) {
    (title, field) = (explanation.title, explanation.entry.field)
    form = editing.form_for(sheet, explanation.entry.subject)
    match field {
      :departure_time => expect title.ends_with("left at {form.text(field)}")
      :arrival_time => expect title.contains("arrived at {form.text(field)}")
      :breakfast | :lunch | :dinner => {
        expect title == "{form.title}: {field.name} was provided"
        expect form.text(field) == "Yes"
      }
      :personal_day => expect title == "{form.title}: personal day" and form.text(field) == "Yes"
      :date if explanation.entry.subject is :drive(at) =>
        expect title == "Drive {at + 1}, {form.text(:route)}: on a personal day"
      else => expect title.starts_with("{form.title}, {form.text(:description)}: ")
    }
  }
}
