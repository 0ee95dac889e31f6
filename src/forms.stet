// A form holds text as it's typed, and reads checked values from it.
import unicode
import ./fields { Field }
import ./money { Amount, Money }

pub data Input { field: Field, text: Text }

pub fn Input.new(field: Field, text: Str) -> Input { Input { field, text } }

pub data Form { title: Text, inputs: List<Input> }

// Says which field has to be corrected, and how.
pub data Invalid { field: Field, message: Text }

pub fn Form.text(self, field: Field) -> Text {
  input = @inputs.first_where(each => each.field == field)
    else panic("a form is only asked for its own fields")
  unicode.trim(input.text)
}

// Commas are refused, since 1,250 means different numbers in different countries.
fn Form.number<D: Decimal>(self, field: Field, largest: D) -> D {
  text = @text(field)
  is_plain = text.bytes.all(byte => byte.is_digit() or byte == '.')
  if is_plain and D.read(text) is some(number) and number.units <= largest.units { return number }
  fail Invalid { field, message: "Enter a number from 0 to {largest.text()}, without commas." }
}

pub fn Form.amount(self, field: Field) -> Amount { @number<Money>(field, money.max_amount) }

pub fn Form.optional_amount(self, field: Field) -> Amount? {
  if @text(field).is_empty() { none } else { @amount(field) }
}
