// Checks for meals and personal marks on dates that aren't the trip's.
part of checks

// Whether any meals provided on this date are on a day of the trip, or else have a line.
pub spec fn accounts_for_meals(sheet: Sheet, date: Date, found: [Finding]) -> Bool {
  if sheet.meals.get(date) is some(provided) and provided != allowances.no_meals {
    itinerary.minutes_away_on(sheet.legs, date.day_number()) > 0 or any finding in found {
      finding.target.subject == :day(date) and finding.target.field is :breakfast | :lunch | :dinner
    }
  } else {
    true
  }
}

// Correcting a leg's date can leave a day's meals behind, where no other page shows them.
fn stray_meals(sheet: Sheet, timeline: Timeline) -> List<Finding> {
  proved require identical(timeline.legs, sheet.legs)

  claim are_all_on(result, :warning, [:breakfast, :lunch, :dinner])
  claim every date: Date { accounts_for_meals(sheet, date, result) }

  dates = sheet.meals.keys()
  var found = List<Finding>()
  for at, date in dates {
    invariant every earlier in dates[..at] { accounts_for_meals(sheet, earlier, found) }

    provided = sheet.meals_on(date)
    meal = Meal.all.first_where(meal => provided.at(meal)) else continue
    if not timeline.has_day(date) {
      title = "Meals are marked on {date}, which isn't a day of the trip"
      advice = "They take nothing off. Mark them on the right day, and clear them here."
      found.push(warning(Target(:day(date), fields.provided(meal)), title, advice))
    }
  }

  found
}

pub spec fn is_stray_mark(sheet: Sheet, date: Date) -> Bool {
  sheet.personal_marks.has(date) and itinerary.minutes_away_on(sheet.legs, date.day_number()) == 0
}

fn stray_marks(sheet: Sheet, timeline: Timeline) -> List<Finding> {
  proved require identical(timeline.legs, sheet.legs)

  claim are_all_on(result, :warning, [:personal_day])
  claim every date: Date {
    lines_on(result, :day(date), :personal_day) == Int(is_stray_mark(sheet, date))
  }

  dates = sheet.personal_marks.keys()
  var found = List<Finding>()
  for at, date in dates {
    invariant every other: Date {
      lines_on(found, :day(other), :personal_day)
        == Int(dates[..at].has(other) and is_stray_mark(sheet, other))
    }

    if not timeline.has_day(date) {
      title = "{date} is marked personal, but isn't a day of the trip"
      advice = "It takes nothing off. Mark the right day, and clear this one here."
      found.push(warning(Target(:day(date), :personal_day), title, advice))
    }
  }

  found
}
