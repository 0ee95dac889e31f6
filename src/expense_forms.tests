import ./fields { Field }
import ./samples { london_trip, march }

// Reads the form for a hotel's bill of 360 pounds, with one field retyped.
fn hotel_with(field: Field, text: Str) -> Receipt {
  var form = receipt(london_trip(), 0)
  form.fill(field, text)
  read_receipt(form, "USD")
}

test "a foreign receipt needs a rate that it can be converted at" {
  expect hotel_with(:rate, each("", "0", "1,27", "0.000000001")) fails Invalid { field: :rate, .. }
  expect hotel_with(:amount, "9999999999") fails Invalid { field: :rate, .. }
  expect hotel_with(:currency, "eur").currency == "EUR"
  expect hotel_with(:currency, each("", "€", "EURO")) fails Invalid { field: :currency, .. }
}

test "a receipt in the policy's currency has no rate, and no fraction of a cent" {
  expect hotel_with(:currency, "USD") fails Invalid { field: :rate, .. }

  var taxi = receipt(london_trip(), 1)
  taxi.fill(each(Field.amount, Field.personal_part), "1.255")
  expect read_receipt(taxi, "USD") fails Invalid { .. }
}

test "the personal part is at most the whole" {
  expect hotel_with(:personal_part, "360").personal == 360
  expect hotel_with(:personal_part, "360.01") fails Invalid { field: :personal_part, .. }
}

test "lodging needs its nights" {
  expect hotel_with(:nights, each("", "0", "1.5")) fails Invalid { field: :nights, .. }
}

test "a first night is a date or blank, and is only kept for lodging" {
  expect hotel_with(:first_night, "2027-03-02").first_night == march(2)
  expect hotel_with(:first_night, " ").first_night is none
  expect hotel_with(:first_night, each("2", "2027-02-29")) fails Invalid { field: :first_night, .. }

  var taxi = receipt(london_trip(), 1)
  taxi.fill(:first_night, "2027-03-02")
  expect read_receipt(taxi, "USD").first_night is none
}
