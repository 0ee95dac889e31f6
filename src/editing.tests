import ./forms { Invalid }
import ./policies { Policy }
import ./samples { london_trip, march }

test "accepting a form as it opened changes nothing" {
  subjects: List<Subject> = [
    :trip,
    :leg(0),
    :leg(1),
    :meals(march(3)),
    :receipt(0),
    :receipt(1),
    :drive(0),
    :city_rate(1),
  ]
  sheet = london_trip()
  for subject in subjects {
    expect apply(sheet, subject, form_for(sheet, subject)) == sheet
  }
}

test "any policy reads back from its form" (policy: Policy) {
  sheet = Sheet { policy }
  expect apply(sheet, :policy, form_for(sheet, :policy)) == sheet
}

test "a city can't have two rates" {
  subject = Subject.city_rate(each(1, 2))
  var form = form_for(Sheet {}, subject)
  form.fill(:city, "LONDON")
  form.fill(:city_rate, "5")
  expect apply(Sheet {}, subject, form) fails Invalid { field: :city, .. }
}
