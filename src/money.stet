// Amounts of money, which are exact to the cent.

pub type Money = Decimal(2)

// This keeps the totals from overflowing, even with an allowance for every day of the calendar.
pub const max_amount: Money = 9_999_999_999.99

// An amount that can be entered.
pub type Amount = Money where 0 <= it <= max_amount

pub fn format(amount: Money) -> Text { amount.text().with_commas() }

expect format(1234567.5) == "1,234,567.50"
