// Driving in the traveler's own car.
import time { Date }
import ./money { Amount, Money }
import ./personal_days { PersonalDays }
import ./policies { Policy }

pub type Tenths = Decimal(1)

// At the highest mileage rate, this far still earns an Amount.
pub const max_distance: Tenths = 99_999
pub type Distance = Tenths where 0 <= it <= max_distance

// The distance is in the policy's unit.
pub data Drive { date: Date, route: Text, distance: Distance }

// What it earns on a day that isn't personal.
pub fn Drive.worth(self, policy: Policy) -> Amount {
  // It's the nearest cent, and half a cent goes up.
  claim -50 < result.units * 100 - @distance.units * policy.mileage_rate.units <= 50

  Money.units((@distance.units * policy.mileage_rate.units + 50) / 100)
}

pub fn Drive.earns(self, policy: Policy, personal_days: PersonalDays) -> Amount {
  claim result == if personal_days.day_numbers.has(@date.day_number()) { 0 } else { @worth(policy) }

  if personal_days.has(@date) { 0 } else { @worth(policy) }
}
