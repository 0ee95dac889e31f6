fn typed(text: Str) -> Form { Form { title: "", inputs: [Input(:advance, text)] } }

test "an amount is read exactly" {
  expect typed(" 12.5 ").amount(:advance) == 12.50
  expect typed("0").amount(:advance) == 0
  expect typed("9999999999.99").amount(:advance) == money.max_amount
}

test "an amount is never guessed at or rounded" {
  text = each("", ".", "12,50", "1,250", "-1", "1e3", "1.005", "1.2.3", "$5", "10000000000")
  expect typed(text).amount(:advance) fails Invalid { field: :advance, .. }
}
