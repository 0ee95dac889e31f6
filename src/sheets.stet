// A sheet is all that has been entered for one claim. Nothing that's worked out is kept in it.
import time { Date }
import ./allowances { Provided }
import ./itinerary { Leg, Timeline }
import ./mileage { Drive }
import ./money { Amount }
import ./personal_days { PersonalDays }
import ./policies { Policy }
import ./receipts { Receipt }

pub data Sheet {
  traveler: Text = "",
  purpose: Text = "",
  advance: Amount = 0,
  // These are in the order they were traveled. Their times are local, so they can't be sorted.
  legs: List<Leg> = [],
  // A date that's no longer in the trip keeps its meals, in case the legs were mistyped.
  meals: Map<Date, Provided> = Map(),
  // The dates that are marked personal. These too are kept if they're no longer in the trip.
  personal_marks: Set<Date> = Set(),
  receipts: List<Receipt> = [],
  drives: List<Drive> = [],
  policy: Policy = policies.example(),
}

pub fn Sheet.meals_on(self, date: Date) -> Provided { @meals.get(date) else allowances.no_meals }

// A day with no meals has no entry, so that taking a mark back leaves the sheet as it was.
pub fn Sheet.set_meals(edit self, date: Date, provided: Provided) {
  if provided == allowances.no_meals {
    _ = @meals.swap_remove(date)
  } else {
    @meals[date] = provided
  }
}

pub fn Sheet.set_personal_mark(edit self, date: Date, is_marked: Bool) {
  if is_marked { @personal_marks.add(date) } else { @personal_marks.swap_remove(date) }
}

// This makes a Timeline, so code that has one gives that to PersonalDays itself.
pub fn Sheet.personal_days(self) -> PersonalDays { PersonalDays(Timeline(@legs), @personal_marks) }
