import ./fields { Field }
import ./forms { Invalid }
import ./mileage { Distance }
import ./money { Amount, Printed, Rate }
import ./receipts { Nights }
import ./samples { Trip, london_trip, march }

test "accepting a form as it opened changes nothing" {
  subjects: List<Subject> = [
    :trip,
    :leg(0),
    :leg(1),
    :day(march(3)),
    :receipt(0),
    :receipt(1),
    :drive(0),
    :city_rate(1),
  ]
  sheet = london_trip()
  for subject in subjects {
    expect apply(sheet, subject, form_for(sheet, subject)) == sheet
  }
}

test "any leg, meal or receipt reads back from its form" (trip: Trip) {
  sheet = trip.sheet()
  var subjects: List<Subject> =
    (sheet.meals.keys() + sheet.personal_marks.keys()).map(date => :day(date))
  for at in 0..sheet.legs.size { subjects.push(:leg(at)) }
  for at in 0..sheet.receipts.size { subjects.push(:receipt(at)) }
  for subject in subjects {
    expect apply(sheet, subject, form_for(sheet, subject)) == sheet
  }
}

test "any number or date reads back from its form" (
  advance: Amount,
  distance: Distance,
  date: Date,
  amount: Printed,
  rate: Rate,
  nights: Nights,
  first_night: Date?,
) {
  var sheet = Sheet { ..london_trip(), advance }
  (sheet.drives[0].distance, sheet.drives[0].date) = (distance, date)
  if money.convert(amount, rate) is not none {
    sheet.receipts[0] = receipts.Receipt {
      ..sheet.receipts[0],
      date,
      amount,
      personal: amount,
      rate,
      nights,
      first_night,
    }
  }

  subjects: List<Subject> = [:trip, :drive(0), :receipt(0)]
  for subject in subjects {
    expect apply(sheet, subject, form_for(sheet, subject)) == sheet
  }
}

// Each field that takes a fraction, and its decimal places. Only the first receipt is foreign.
const fractional_fields: List<(Subject, Field, Int)> = [
  (:trip, :advance, 2),
  (:receipt(0), :amount, 3),
  (:receipt(0), :personal_part, 3),
  (:receipt(0), :rate, 8),
  (:receipt(1), :amount, 2),
  (:receipt(1), :personal_part, 2),
  (:drive(0), :distance, 1),
  (:policy, :daily_rate, 2),
  (:policy, :fare_limit, 2),
  (:policy, :lodging_limit, 2),
  (:policy, :ground_limit, 2),
  (:policy, :other_limit, 2),
  (:policy, :mileage_rate, 3),
  (:city_rate(0), :city_rate, 2),
]

test "a number is accepted just if it's typed with no more places than its field has" {
  (subject, field, places) = each(fractional_fields)
  fraction = "5".repeat(each(0..10)) + "0".repeat(each(0..4))
  sheet = london_trip()
  var form = form_for(sheet, subject)
  form.fill(field, "21.{fraction}")
  if fraction.size <= places {
    shown = form_for(apply(sheet, subject, form), subject).text(field)
    expect shown.to_float() == form.text(field).to_float()
  } else {
    expect apply(sheet, subject, form) fails Invalid { .. }
  }
}

test "removing an item leaves all the others, in order" {
  var sheet = london_trip()
  sheet.drives.push(mileage.Drive { date: march(4), route: "Home", distance: 5 })
  expect remove(sheet, :receipt(1))
    == Sheet { ..sheet, receipts: [sheet.receipts[0], sheet.receipts[2]] }
  expect remove(sheet, :drive(0)) == Sheet { ..sheet, drives: [sheet.drives[1]] }
  expect remove(sheet, :drive(1)) == london_trip()
  expect remove(sheet, :leg(0)) == Sheet { ..sheet, legs: [sheet.legs[1]] }
  expect remove(sheet, :city_rate(1)).policy.city_rates == sheet.policy.city_rates[..1]
}

test "any policy reads back from its form" (policy: Policy) {
  sheet = Sheet { policy }
  expect apply(sheet, :policy, form_for(sheet, :policy)) == sheet
}

test "a city can't have two rates" {
  subject = Subject.city_rate(each(1, 2))
  var form = form_for(Sheet {}, subject)
  form.fill(:city, "LONDON")
  form.fill(:city_rate, "5")
  expect apply(Sheet {}, subject, form) fails Invalid { field: :city, .. }
}
