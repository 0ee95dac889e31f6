// Ties the list of absences, which the code counts from, to the minutes spent away.
part of itinerary

spec fn is_absence(legs: [Leg], absence: Absence) -> Bool {
  ends_absence(legs, absence.last_leg)
    and absence.first_leg == left_home_on(legs, absence.last_leg)
    and absence.start == departure_at_home(legs, absence.first_leg)
    and absence.end == arrival_at_home(legs, absence.last_leg)
}

spec fn has_each_absence(legs: [Leg], away: [Absence]) -> Bool {
  (every absence in away { is_absence(legs, absence) }) and every last in 0..legs.size {
    if ends_absence(legs, last) {
      any absence in away { absence.last_leg == last }
    }
  }
}

spec fn covers(away: [Absence], minute: Int) -> Bool {
  any absence in away { absence.start <= minute < absence.end }
}

spec fn count_covered(away: [Absence], from: Int, to: Int) -> Int {
  range_list(from, to).count(minute => covers(away, minute))
}

// Skips the minutes from `gap` to `start`, and counts those from there to `end`.
proof fn count_one_more(away: [Absence], from: Int, gap: Int, start: Int, end: Int) {
  require from <= gap <= start <= end
  require every minute in gap..start { not covers(away, minute) }
  require every minute in start..end { covers(away, minute) }

  claim count_covered(away, from, end) == count_covered(away, from, gap) + end - start

  prove count_covered(away, gap, start) == 0
}

proof fn count_is_time_away(legs: [Leg], away: [Absence], day_number: Int) {
  require has_each_absence(legs, away)

  claim minutes_away_on(legs, day_number)
    == count_covered(away, day_number * 1440, (day_number + 1) * 1440)

  prove every minute in day_number * 1440..(day_number + 1) * 1440 {
    covers(away, minute) == is_away(legs, minute)
  }
}
