// Converts a receipt to the policy's currency, and divides it into what's allowed and what isn't.
import time { Date }
import ./money { Amount, Currency, Money, Printed, Rate }
import ./personal_days { PersonalDays }
import ./policies { Category, Policy }

// Cash from an advance counts as the traveler's, since the whole advance is owed back.
pub table Payer | title: Str {
  traveler      | "Own money"
  company_card  | "Company card"
}

// This keeps the limit for a whole stay from overflowing.
pub const max_nights = 99_999
pub type Nights = Int where 1 <= it <= max_nights

pub data Receipt {
  date: Date,
  description: Text,
  category: Category,
  // This only matters for lodging.
  nights: Nights = 1,
  payer: Payer,
  amount: Printed,
  // The part of `amount` that wasn't for business, such as a film on a hotel's bill.
  personal: Printed = 0,
  currency: Currency,
  rate: Rate,
  // The policy's currency when the rate was entered. If that changes, the rate is stale.
  rate_into: Currency,
}
  where personal <= amount
    and money.convert(amount, rate) is not none
    and (currency != rate_into or rate == 1)

// A receipt in the policy's currency.
pub type Split {
  pub readonly total: Amount,
  pub readonly allowed: Amount,
  pub readonly personal: Amount,
  pub readonly on_personal_days: Amount,
  pub readonly over_limit: Amount,
}
  claim @allowed + @personal + @on_personal_days + @over_limit == @total

pub fn Split.disallowed(self) -> Money {
  claim @allowed + result == @total

  @personal + @on_personal_days + @over_limit
}

pub fn Receipt.total(self) -> Amount {
  money.convert(@amount, @rate) else panic("a Receipt's total can be converted")
}

// The most that the policy allows on this receipt.
pub fn Receipt.limit(self, policy: Policy) -> Money? {
  claim match @category {
    :fare => result == policy.limits.fare
    :ground => result == policy.limits.ground
    :other => result == policy.limits.other
    :lodging => result?.units == policy.limits.lodging.map(nightly => nightly.units * @nights)
    :meal | :personal => result == 0
  }

  limit = try policy.limit(@category)
  if @category == :lodging { limit * @nights } else { limit }
}

pub fn Receipt.split(self, policy: Policy, personal_days: PersonalDays) -> Split {
  claim never panics
  claim result.total.units == money.nearest_cents(@amount, @rate)
  claim result.personal.units == money.nearest_cents(@personal, @rate)

  // Personal days take all that's left of a taxi, and nothing from any other receipt.
  claim result.on_personal_days
    == if @category == :ground and personal_days.has(@date) {
      result.total - result.personal
    } else {
      0
    }

  // No more than the limit is allowed, and no business spending under it is refused.
  claim if @limit(policy) is some(most) { result.allowed <= most }
  claim if result.over_limit > 0 { @limit(policy) is some(most) and result.allowed == most }

  // The employer pays for no meal twice, and for nothing personal.
  claim if @category is :meal | :personal or @personal == @amount { result.allowed == 0 }

  // The business part is what's left over. If it were converted by itself, it could be a cent off.
  total = @total()
  personal = money.convert(@personal, @rate) else panic("a part is no more than the total")
  rest = total - personal
  on_personal_days: Amount = if @category == :ground and personal_days.has(@date) {
    rest
  } else {
    0
  }

  business = rest - on_personal_days
  allowed = min(business, @limit(policy) else business)
  Split { total, allowed, personal, on_personal_days, over_limit: business - allowed }
}
