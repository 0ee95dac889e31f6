// Ties the list of times away, which the code works from, to the minutes spent away and the way
// home.
part of itinerary

spec fn is_time_away(legs: [Leg], away: TimeAway) -> Bool {
  ends_time_away(legs, away.last_leg)
    and away.first_leg == left_home_on(legs, away.last_leg)
    and away.start == departure_at_home(legs, away.first_leg)
    and away.end == arrival_at_home(legs, away.last_leg)
}

spec fn has_each_time_away(legs: [Leg], times_away: [TimeAway]) -> Bool {
  (every away in times_away { is_time_away(legs, away) }) and every last in 0..legs.size {
    if ends_time_away(legs, last) {
      any away in times_away { away.last_leg == last }
    }
  }
}

// How many legs come before the time away at this position.
spec fn legs_before(times_away: [TimeAway], index: Int) -> Int {
  if 0 < index <= times_away.size { times_away[index - 1].last_leg + 1 } else { 0 }
}

// Whether these follow one another with no gap, and take up the first `count` legs.
spec fn divide_legs(times_away: [TimeAway], count: Int) -> Bool {
  legs_before(times_away, times_away.size) == count
    and every index, away in times_away { away.first_leg == legs_before(times_away, index) }
}

// Whether these are just the outward ones among the first `count` legs, in order.
spec fn are_outward_legs(legs: [Leg], found: [OutwardLeg], count: Int) -> Bool {
  (every leg in found {
    leg.at < count and is_outward(legs, leg.at) and leg.first_day == first_rate_day(legs, leg.at)
  })
    and (every at in 0..count {
      if is_outward(legs, at) {
        any leg in found { leg.at == at }
      }
    })
    and every later in 0..found.size {
      every earlier in 0..later { found[earlier].at < found[later].at }
    }
}

// Whether there's a long stop between these two legs.
spec fn has_long_stop(legs: [Leg], first: Int, last: Int) -> Bool {
  any at in first + 1..last + 1 { follows_long_stop(legs, at) }
}

// Each leg since leaving home belongs to the same time away.
proof fn stays_away(legs: [Leg], last: Int, at: Int) {
  require 0 <= last and left_home_on(legs, last) <= at <= last

  claim left_home_on(legs, at) == left_home_on(legs, last)
  claim leaves_home(legs, at) == (at == left_home_on(legs, last))

  if at < last { stays_away(legs, last - 1, at) }
}

proof fn stops_so_far(legs: [Leg], away: TimeAway, at: Int) {
  require is_time_away(legs, away) and away.first_leg <= at <= away.last_leg

  claim has_made_long_stop(legs, at) == has_long_stop(legs, away.first_leg, at)

  stays_away(legs, away.last_leg, at)
  if at > away.first_leg { stops_so_far(legs, away, at - 1) }
}

proof fn stops_to_come(legs: [Leg], away: TimeAway, at: Int) {
  require is_time_away(legs, away) and away.first_leg <= at <= away.last_leg
  decreases away.last_leg - at

  claim goes_straight_home(legs, at)
    == (comes_home(legs, away.last_leg) and not has_long_stop(legs, at, away.last_leg))

  if at < away.last_leg {
    stays_away(legs, away.last_leg, at + 1)
    stops_to_come(legs, away, at + 1)
  }
}

proof fn first_leg_sets_a_rate(legs: [Leg], away: TimeAway) {
  require is_time_away(legs, away)

  claim is_outward(legs, away.first_leg)
  claim first_rate_day(legs, away.first_leg) * 1440 <= away.start
}

spec fn covers(times_away: [TimeAway], minute: Int) -> Bool {
  any away in times_away { away.start <= minute < away.end }
}

spec fn count_covered(times_away: [TimeAway], from: Int, to: Int) -> Int {
  range_list(from, to).count(minute => covers(times_away, minute))
}

// Skips the minutes from `gap` to `start`, and counts those from there to `end`.
proof fn count_one_more(times_away: [TimeAway], from: Int, gap: Int, start: Int, end: Int) {
  require from <= gap <= start <= end
  require every minute in gap..start { not covers(times_away, minute) }
  require every minute in start..end { covers(times_away, minute) }

  claim count_covered(times_away, from, end) == count_covered(times_away, from, gap) + end - start

  prove count_covered(times_away, gap, start) == 0
}

proof fn count_is_time_away(legs: [Leg], times_away: [TimeAway], day_number: Int) {
  require has_each_time_away(legs, times_away)

  claim minutes_away_on(legs, day_number)
    == count_covered(times_away, day_number * 1440, (day_number + 1) * 1440)

  prove every minute in day_number * 1440..(day_number + 1) * 1440 {
    covers(times_away, minute) == is_away(legs, minute)
  }
}

spec fn nights_between(legs: [Leg], from: Int, to: Int) -> Int {
  range_list(from, to).count(day_number => is_night_away(legs, day_number))
}

// A count over the whole calendar can skip the days on which nothing is counted.
proof fn count_only_between(from: Int, to: Int, is_counted: fn(Int) -> Bool) {
  require calendar_start <= from <= to <= calendar_end
  require every number in calendar_start..calendar_end {
    if is_counted(number) { from <= number < to }
  }

  claim range_list(calendar_start, calendar_end).count(is_counted)
    == range_list(from, to).count(is_counted)

  // The days before and the days after add nothing.
  prove range_list(calendar_start, from).count(is_counted) == 0
  prove range_list(to, calendar_end).count(is_counted) == 0
}

proof fn same_legs_before(legs: [Leg], others: [Leg], at: Int) {
  require differ_only_in_clock_changes(legs, others) and 0 <= at < legs.size

  claim left_home_on(legs, at) == left_home_on(others, at)
  claim has_made_long_stop(legs, at) == has_made_long_stop(others, at)

  if at > 0 { same_legs_before(legs, others, at - 1) }
}

proof fn same_legs_after(legs: [Leg], others: [Leg], at: Int) {
  require differ_only_in_clock_changes(legs, others) and 0 <= at <= legs.size
  decreases legs.size - at

  claim goes_straight_home(legs, at) == goes_straight_home(others, at)

  if at < legs.size { same_legs_after(legs, others, at + 1) }
}

// Each time away then starts and ends with a time that was entered at home.
pub proof fn clock_changes_move_no_day(legs: [Leg], others: [Leg], date: Date) {
  require differ_only_in_clock_changes(legs, others) and comes_home(legs, legs.size - 1)

  claim minutes_away_on(legs, date.day_number()) == minutes_away_on(others, date.day_number())
  claim every at in 0..legs.size { sets_rate(legs, at, date) == sets_rate(others, at, date) }

  prove every at in 0..legs.size { is_outward(legs, at) == is_outward(others, at) } by {
    same_legs_before(legs, others, at)
    same_legs_after(legs, others, at)
  }

  prove every last in 0..legs.size {
    ends_time_away(legs, last) == ends_time_away(others, last)
      and if ends_time_away(legs, last) {
        arrival_at_home(legs, last) == arrival_at_home(others, last)
          and departure_at_home(legs, left_home_on(legs, last))
            == departure_at_home(others, left_home_on(others, last))
      }
  } by {
    same_legs_before(legs, others, last)
  }

  prove every minute in date.day_number() * 1440..(date.day_number() + 1) * 1440 {
    is_away(legs, minute) == is_away(others, minute)
  }
}
