// Amounts of money, which are exact to the cent.

pub type Money = Decimal(2)

// This keeps the totals from overflowing, even with an allowance for every day of the calendar.
pub const max_amount: Money = 9_999_999_999.99

// An amount that can be entered.
pub type Amount = Money where 0 <= it <= max_amount

pub fn format(amount: Money) -> Text { amount.text().with_commas() }

expect format(1234567.5) == "1,234,567.50"

pub type Percent = Int where 0 <= it <= 100

pub fn share(amount: Amount, percent: Percent) -> Amount {
  // It's the nearest cent, and half a cent goes up.
  claim -50 < result.units * 100 - amount.units * percent <= 50

  amount.mul_div(percent, 100, :half_up) else never
}

expect share(0.10, 75) == 0.08

// A code such as USD.
pub type Currency = Text where it.size == 3 and it.bytes.all(byte => byte is 'A'..='Z')
