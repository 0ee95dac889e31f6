// How dates and lengths of time are shown.
import time { Date }

const weekdays = ["Mon", "Tue", "Wed", "Thu", "Fri", "Sat", "Sun"]

pub fn day(date: Date) -> Text { "{weekdays[date.weekday() - 1]} {day_and_month(date)}" }

pub fn day_and_month(date: Date) -> Text {
  "{date.day} {time.month_names[date.month - 1].first_bytes(3)}"
}

// `minutes` counts from midnight.
pub fn clock(minutes: Size) -> Text { "{(minutes / 60).zero_pad(2)}:{(minutes % 60).zero_pad(2)}" }

pub fn duration(minutes: Int) -> Text {
  sign = if minutes < 0 { "-" } else { "" }
  (hours, rest) = (minutes.abs() / 60, minutes.abs() % 60)
  if rest == 0 { "{sign}{hours}h" } else { "{sign}{hours}h {rest.zero_pad(2)}m" }
}

expect day(Date { year: 2027, month: 3, day: 7 }) == "Sun 7 Mar"
expect duration(360) == "6h" and duration(65) == "1h 05m"
