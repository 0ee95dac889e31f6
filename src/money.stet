// Amounts of money, which are exact to the cent.

pub type Money = Decimal(2)

// This keeps the totals from overflowing, even with an allowance for every day of the calendar.
pub const max_amount: Money = 9_999_999_999.99

// An amount that can be entered.
pub type Amount = Money where 0 <= it <= max_amount

pub fn format(amount: Money) -> Text { amount.text().with_commas() }

expect format(1234567.5) == "1,234,567.50"

pub type Percent = Int where 0 <= it <= 100

pub fn share(amount: Amount, percent: Percent) -> Amount {
  // It's the nearest cent, and half a cent goes up.
  claim -50 < result.units * 100 - amount.units * percent <= 50

  amount.mul_div(percent, 100, :half_up) else never
}

expect share(0.10, 75) == 0.08

// A code such as USD.
pub type Currency = Text where it.size == 3 and it.bytes.all(byte => byte is 'A'..='Z')

// An amount as a receipt prints it, in any currency. Dinars have three decimal places.
pub type Thousandths = Decimal(3)
pub const max_printed: Thousandths = 9_999_999_999.99
pub type Printed = Thousandths where 0 <= it <= max_printed

// Shows the third place only if it's used.
pub fn short_text(amount: Thousandths) -> Text { amount.text().trim_suffix("0") }

expect short_text(100) == "100.00" and short_text(1.005) == "1.005"

// What one unit of a currency is worth in another.
pub type Ratio = Decimal(8)
pub const max_rate: Ratio = 9_999_999
pub type Rate = Ratio where 0 < it <= max_rate

// Returns none if the result is too large to be an Amount.
pub fn convert(amount: Printed, rate: Rate) -> Amount? {
  claim if result is some(converted) { converted.units == nearest_cents(amount, rate) }
  claim (result is none) == (nearest_cents(amount, rate) > max_amount.units)

  cents = try amount.units.mul_div(rate.units, 1_000_000_000, :half_up)
  Amount.of(Money.units(cents))
}

// The exact product has eleven places, which is nine more than a cent has. Half a cent goes up.
pub spec fn nearest_cents(amount: Printed, rate: Rate) -> Int {
  (amount.units * rate.units + 500_000_000) / 1_000_000_000
}

expect convert(10.05, 1.5) == 15.08 and convert(1_500_000, 0.00006123) == 91.85
expect convert(max_printed, max_rate) is none
