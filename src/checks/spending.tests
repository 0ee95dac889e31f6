import ../samples { london_trip, sample_receipt, week_in_london }

test "a card payment that's entered again as the traveler's gets a warning" {
  var sheet = london_trip()
  sheet.receipts.push(sample_receipt(:fare, 840))
  expect titles(sheet) == "warning: Receipt 4 has the same date and amount as receipt 3"
}

test "a receipt gets one warning, of the first that matches it either way" (
  payments: List<Payment>,
) {
  var expected = List<(Subject, Text)>()
  for at, payment in payments {
    price = payment.price
    first = payments[..at].find_where(
      earlier => earlier.is_next_day == payment.is_next_day
        and (earlier.price.cents == price.cents
          or (earlier.price.amount == price.amount and earlier.price.currency == price.currency))
    ) else continue
    title = "warning: Receipt {at + 1} has the same date and amount as receipt {first + 1}"
    expected.push((:receipt(at), title))
  }

  sheet = week_in_london([], payments.map(payment => payment.receipt()))
  expect findings_on(:amount, sheet) == expected
}
