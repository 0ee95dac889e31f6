// A form holds text as it's typed, and reads checked values from it.
import time { Date }
import unicode
import ./fields { Field }
import ./itinerary { ClockChange, LocalTime }
import ./money { Amount, Currency, Money, Percent }

// An input that has choices holds one of them, or is empty until one is chosen.
pub data Input { field: Field, text: Text, choices: List<Text> = [] }

pub fn Input.new(field: Field, text: Str) -> Input { Input { field, text } }

pub fn Input.choose_next(edit self) {
  at = if @choices.find(@text) is some(current) { (current + 1) % @choices.size } else { 0 }
  @text = @choices[at]
}

pub fn Input.choose_previous(edit self) {
  current = @choices.find(@text) else 0
  @text = @choices[(current - 1).floor_mod(@choices.size)]
}

pub data Form { title: Text, inputs: List<Input> }

// Says which field has to be corrected, and how.
pub data Invalid { field: Field, message: Text }

pub fn Form.blank(title: Str, names: [Field]) -> Form {
  Form { title, inputs: names.map(field => Input(field, "")) }
}

fn Form.position(self, field: Field) -> Size {
  @inputs.find_where(input => input.field == field)
    else panic("a form is only asked for its own fields")
}

pub fn Form.fill(edit self, field: Field, text: Str) { @inputs[@position(field)].text = text }

pub fn Form.offer(edit self, field: Field, take choices: List<Text>) {
  @inputs[@position(field)].choices = choices
}

pub fn Form.text(self, field: Field) -> Text { unicode.trim(@inputs[@position(field)].text) }

pub fn Form.is_blank(self, field: Field) -> Bool { @text(field).is_empty() }

pub fn Form.required_text(self, field: Field) -> Text {
  if @is_blank(field) { fail Invalid { field, message: "This can't be left blank." } }
  @text(field)
}

// How many digits were typed after the point, even if they're zeros.
pub fn Form.decimal_places(self, field: Field) -> Size { @text(field).cut('.').1?.size else 0 }

// Commas and extra places are refused, since 1,250 and 1.250 mean different numbers in different
// countries.
pub fn Form.number<D: Decimal>(self, field: Field, largest: D) -> D {
  text = @text(field)
  is_plain =
    text.bytes.all(byte => byte.is_digit() or byte == '.') and @decimal_places(field) <= D.places
  if is_plain and D.read(text) is some(number) and number.units <= largest.units { return number }
  most = largest.text().without_trailing_zeros()
  places = D.places.with_noun("decimal place", "decimal places")
  fail Invalid {
    field,
    message: "Enter a number from 0 to {most}, without commas, and with {places} at most.",
  }
}

pub fn Form.amount(self, field: Field) -> Amount { @number<Money>(field, money.max_amount) }

pub fn Form.optional_amount(self, field: Field) -> Amount? {
  if @is_blank(field) { none } else { @amount(field) }
}

pub fn Form.whole_number(self, field: Field, least: Int, most: Int) -> Int {
  if @text(field).to_int() is some(number) and least <= number <= most { return number }
  fail Invalid { field, message: "Enter a whole number from {least} to {most}." }
}

pub fn Form.percent(self, field: Field) -> Percent { @whole_number(field, 0, 100) }

pub fn Form.currency(self, field: Field) -> Currency {
  Currency.of(@text(field).upper_ascii())
    else fail Invalid { field, message: "Enter three letters, such as EUR." }
}

// Returns the position of what's chosen.
pub fn Form.choice(self, field: Field) -> Size {
  input = @inputs[@position(field)]
  input.choices.find(input.text) else fail Invalid { field, message: "Choose one of these." }
}

pub fn Form.date(self, field: Field) -> Date {
  Date.parse(@text(field))
    else fail Invalid { field, message: "Enter a date that exists, such as 2027-03-01." }
}

pub fn Form.time_on(self, date: Date, field: Field) -> LocalTime {
  if hours_and_minutes(@text(field)) is some((hour, minute)) and hour < 24 {
    return LocalTime { date, hour, minute }
  }

  fail Invalid { field, message: "Enter a time from 00:00 to 23:59." }
}

pub fn Form.clock_change(self, field: Field) -> ClockChange {
  parse_clock_change(@text(field))
    else fail Invalid { field, message: "Enter hours from -26 to +26, such as -6 or +5:30." }
}

fn parse_clock_change(text: Str) -> ClockChange? {
  if text.is_empty() { return 0 }
  is_behind = text.starts_with("-")
  digits = text.trim_prefix(if is_behind { "-" } else { "+" })
  clock: Text = if digits.has(':') { digits } else { "{digits}:00" }
  (hours, minutes) = try hours_and_minutes(clock)
  ClockChange.of((hours * 60 + minutes) * (if is_behind { -1 } else { 1 }))
}

pub fn clock_change_text(change: ClockChange) -> Text {
  if change == 0 { return "" }
  sign = if change < 0 { "-" } else { "+" }
  "{sign}{change.abs() / 60}:{(change.abs() % 60).zero_pad(2)}".trim_suffix(":00")
}

// Reads H:MM or HH:MM.
fn hours_and_minutes(text: Str) -> (Size, time.MinuteOrSecond)? {
  (hours, some(minutes)) = text.cut(':') else return none
  if hours.size > 2 or minutes.size != 2 { return none }
  (Size(try hours.to_u64()), try time.MinuteOrSecond.of(try minutes.to_u64()))
}
