fn typed(text: Str) -> Form { Form { title: "", inputs: [Input(:advance, text)] } }

test "an amount is read exactly" {
  expect typed(" 12.5 ").amount(:advance) == 12.50
  expect typed("0").amount(:advance) == 0
  expect typed("9999999999.99").amount(:advance) == money.max_amount
}

test "an amount is never guessed at or rounded" {
  text = each("", ".", "12,50", "1,250", "-1", "1e3", "1.005", "1.2.3", "$5", "10000000000")
  expect typed(text).amount(:advance) fails Invalid { field: :advance, .. }
}

test "a time is on a 24-hour clock" {
  date = Date { year: 2027, month: 3, day: 1 }
  expect typed("9:05").time_on(date, :advance).clock() == "09:05"
  expect typed("23:59").time_on(date, :advance).clock() == "23:59"

  text = each("", "9", "9:5", ":30", "24:00", "12:60", "-1:00", "9:30pm")
  expect typed(text).time_on(date, :advance) fails Invalid { .. }
}

test "a clock change reads back as it's shown" (change: ClockChange) {
  expect parse_clock_change(clock_change_text(change)) == change
}

expect parse_clock_change("-3:30") == -210 and parse_clock_change("6") == 360
expect ["27", "-", "-+1", "5.5"].all(text => parse_clock_change(text) is none)
