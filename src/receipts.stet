// Converts a receipt to the policy's currency, and divides it into what's allowed and what isn't.
import time { Date }
import ./money { Amount, Currency, Money, Printed, Rate }
import ./personal_days { PersonalDays }
import ./policies { Category, Policy }

// Cash from an advance counts as the traveler's, since the whole advance is owed back.
pub table Payer | title: Str {
  traveler      | "Own money"
  company_card  | "Company card"
}

// This keeps the limit for a whole stay from overflowing.
pub const max_nights = 99_999
pub type Nights = Int where 1 <= it <= max_nights

pub data Receipt {
  date: Date,
  description: Text,
  category: Category,
  // These two only matter for lodging, whose `date` may be that of the checkout or of the booking.
  nights: Nights = 1,
  first_night: Date? = none,
  payer: Payer,
  amount: Printed,
  // The personal part of `amount`, such as a film on a hotel's bill. Claims' files have this name.
  personal: Printed = 0,
  currency: Currency,
  rate: Rate,
  // The policy's currency when the rate was entered. If that changes, the rate is stale.
  rate_into: Currency,
}
  where personal <= amount
    and money.convert(amount, rate) is not none
    and (currency != rate_into or rate == 1)

// A receipt in the policy's currency.
pub type Split {
  pub readonly total: Amount,
  pub readonly allowed: Amount,
  pub readonly personal_part: Amount,
  pub readonly on_personal_days: Amount,
  pub readonly over_limit: Amount,
  pub readonly never_allowed: Amount,
}
  claim @allowed + @personal_part + @on_personal_days + @over_limit + @never_allowed == @total

pub fn Split.disallowed(self) -> Money {
  claim @allowed + result == @total

  @personal_part + @on_personal_days + @over_limit + @never_allowed
}

pub fn Receipt.total(self) -> Amount {
  money.convert(@amount, @rate) else panic("a Receipt's total can be converted")
}

// A night is personal if it begins on a personal day. None is until the first night is entered.
pub fn Receipt.personal_nights(self, personal_days: PersonalDays) -> Size {
  claim result <= @nights
  claim result
    == if @first_night is some(first) {
      personal_days.among(first.day_number(), @nights)
    } else {
      0
    }

  if @first_night is some(first) { personal_days.count_from(first, @nights) } else { 0 }
}

// The most that the policy allows on this receipt.
pub fn Receipt.limit(self, policy: Policy, personal_days: PersonalDays) -> Money? {
  claim match @category {
    :fare => result == policy.limits.fare
    :ground => result == policy.limits.ground
    :other => result == policy.limits.other
    :lodging => result?.units == policy.limits.lodging.map(
      nightly => nightly.units * (@nights - @personal_nights(personal_days))
    )
    :meal | :personal => result == 0
  }

  limit = try policy.limit(@category)
  if @category == :lodging { limit * (@nights - @personal_nights(personal_days)) } else { limit }
}

pub fn Receipt.split(self, policy: Policy, personal_days: PersonalDays) -> Split {
  claim never panics
  claim result.total.units == money.nearest_cents(@amount, @rate)
  claim result.personal_part.units == money.nearest_cents(@personal, @rate)

  // Personal days take their share of what's left of a stay, and all that's left of a taxi.
  spec rest_cents = money.nearest_cents(@amount, @rate) - money.nearest_cents(@personal, @rate)
  claim result.on_personal_days.units == match @category {
    :lodging => (2 * rest_cents * @personal_nights(personal_days) + @nights) / (2 * @nights)
    :ground if personal_days.day_numbers.has(@date.day_number()) => rest_cents
    else => 0
  }

  // What's allowed of a stay is less than half a cent above its business nights' share.
  claim if @category == :lodging {
    2 * result.allowed.units * @nights
      < 2 * rest_cents * (@nights - @personal_nights(personal_days)) + @nights
  }

  // No more than the limit is allowed, and no business spending under it is refused.
  claim if @limit(policy, personal_days) is some(most) { result.allowed <= most }
  claim if result.over_limit > 0 {
    @limit(policy, personal_days) is some(most) and result.allowed == most
  }

  // The employer pays for no meal twice, and for nothing personal.
  claim if @category is :meal | :personal or @personal == @amount { result.allowed == 0 }
  claim result.never_allowed.units == if @category is :meal | :personal { rest_cents } else { 0 }

  // The business part is what's left over. If it were converted by itself, it could be a cent off.
  total = @total()
  personal_part = money.convert(@personal, @rate) else panic("a part is no more than the total")
  rest = total - personal_part
  on_personal_days: Amount = match @category {
    :lodging => rest.mul_div(@personal_nights(personal_days), @nights, :half_up) else never
    :ground if personal_days.has(@date) => rest
    else => 0
  }

  never_allowed: Amount = if @category is :meal | :personal { rest } else { 0 }
  business = rest - on_personal_days - never_allowed
  allowed = min(business, @limit(policy, personal_days) else business)
  Split {
    total,
    allowed,
    personal_part,
    on_personal_days,
    over_limit: business - allowed,
    never_allowed,
  }
}

pub proof fn personal_days_allow_no_more(
  receipt: Receipt,
  policy: Policy,
  fewer: PersonalDays,
  more: PersonalDays,
) {
  require every number in fewer.day_numbers { more.day_numbers.has(number) }

  claim receipt.split(policy, more).allowed <= receipt.split(policy, fewer).allowed
  claim receipt.split(policy, more).disallowed() >= receipt.split(policy, fewer).disallowed()

  prove receipt.personal_nights(fewer) <= receipt.personal_nights(more)
}
