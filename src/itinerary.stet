// Turns the legs of a trip into the calendar days that the traveler was away.
part proofs/itinerary

import time { Date }
import ./cities { city_key, is_same_city }
import ./words

pub const minutes_per_day = 24 * 60

// The numbers of the first Date, and of the day after 9999-12-31, which is the last.
const calendar_start = -719_528
const calendar_end = 2_932_897

// In minutes. On the way home, a stop that's shorter than this is only a connection.
const long_stop = 4 * 60

// What the clock and the calendar showed where the traveler was.
pub data LocalTime { date: Date, hour: time.Hour, minute: time.MinuteOrSecond }

// Counts from the start of 1970.
pub fn LocalTime.minutes(self) -> Int {
  @date.day_number() * minutes_per_day + Int(@hour) * 60 + @minute
}

pub fn LocalTime.clock(self) -> Text { words.clock(Int(@hour) * 60 + @minute) }

// In minutes. The world's clocks are at most 26 hours apart.
pub type ClockChange = Int where -26 * 60 <= it <= 26 * 60

pub data Leg {
  from: Text,
  departs: LocalTime,
  to: Text,
  arrives: LocalTime,
  // How far the clocks at `to` are ahead of those at `from`.
  clock_change: ClockChange = 0,
}

pub spec fn differ_only_in_clock_changes(legs: [Leg], others: [Leg]) -> Bool {
  legs.size == others.size and every at, leg in legs {
    others[at] == Leg { ..leg, clock_change: others[at].clock_change }
  }
}

pub fn Leg.minutes_taken(self) -> Int { @arrives.minutes() - @departs.minutes() - @clock_change }

// Home is where the first leg starts.
pub spec fn comes_home(legs: [Leg], at: Int) -> Bool {
  0 <= at < legs.size and is_same_city(legs[at].to, legs[0].from)
}

pub fn ends_at_home(legs: [Leg], at: Size) -> Bool {
  claim result == comes_home(legs, at)

  city_key(legs[at].to) == city_key(legs[0].from)
}

// How far the clocks are ahead of those at home once the traveler has made `count` legs.
pub spec fn clocks_ahead(legs: [Leg], count: Int) -> Int {
  if not 0 < count <= legs.size or comes_home(legs, count - 1) { return 0 }
  clocks_ahead(legs, count - 1) + legs[count - 1].clock_change
}

pub spec fn leaves_home(legs: [Leg], at: Int) -> Bool { at <= 0 or comes_home(legs, at - 1) }

// The position of the leg on which the traveler last left home, up to the one at `at`.
pub spec fn left_home_on(legs: [Leg], at: Int) -> Int {
  claim if at >= 0 { 0 <= result <= at and leaves_home(legs, result) }

  if leaves_home(legs, at) { return at }
  left_home_on(legs, at - 1)
}

// Whether the traveler comes home on this leg, or else goes no further.
pub spec fn ends_time_away(legs: [Leg], at: Int) -> Bool {
  0 <= at < legs.size and (comes_home(legs, at) or at == legs.size - 1)
}

// These two are on the clock at home.
pub spec fn departure_at_home(legs: [Leg], at: Int) -> Int {
  if 0 <= at < legs.size { legs[at].departs.minutes() - clocks_ahead(legs, at) } else { 0 }
}

pub spec fn arrival_at_home(legs: [Leg], at: Int) -> Int {
  if 0 <= at < legs.size { legs[at].arrives.minutes() - clocks_ahead(legs, at + 1) } else { 0 }
}

pub spec fn is_away(legs: [Leg], minute: Int) -> Bool {
  opaque

  any last in 0..legs.size {
    ends_time_away(legs, last)
      and departure_at_home(legs, left_home_on(legs, last)) <= minute < arrival_at_home(legs, last)
  }
}

pub spec fn minutes_away_on(legs: [Leg], day_number: Int) -> Int {
  range_list(day_number * 1440, (day_number + 1) * 1440).count(minute => is_away(legs, minute))
}

// Whether the midnight that ends this day at home is after leaving home and before coming back.
pub spec fn is_night_away(legs: [Leg], day_number: Int) -> Bool {
  opaque

  midnight = (day_number + 1) * 1440
  any last in 0..legs.size {
    ends_time_away(legs, last)
      and departure_at_home(legs, left_home_on(legs, last)) < midnight < arrival_at_home(legs, last)
  }
}

pub spec fn nights_away(legs: [Leg]) -> Int {
  range_list(calendar_start, calendar_end).count(day_number => is_night_away(legs, day_number))
}

// One stretch from leaving home to coming back, or to the last arrival if the trip doesn't come
// home. `start` and `end` are in minutes on the clock at home.
data TimeAway { first_leg: Size, last_leg: Size, start: Int, end: Int }

// This is the only code that follows the traveler out of home and back.
fn find_times_away(legs: [Leg]) -> List<TimeAway> {
  claim has_each_time_away(legs, result)
  claim divide_legs(result, legs.size)

  // `ahead` is how far the clocks are ahead of those at home. An arrival at home is already on that
  // clock, so it's right even if a clock change was left out.
  var found = List<TimeAway>(), first_leg = 0, ahead = 0
  for at, leg in legs {
    invariant ahead == clocks_ahead(legs, at)
    invariant first_leg == if at == legs.size { at } else { left_home_on(legs, at) }

    is_home = ends_at_home(legs, at)
    ahead = if is_home { 0 } else { ahead + leg.clock_change }
    if is_home or at == legs.size - 1 {
      (start, end) = (legs[first_leg].departs.minutes(), leg.arrives.minutes() - ahead)
      found.push(TimeAway { first_leg, last_leg: at, start, end })
      first_leg = at + 1
    }
  }

  found
}

fn TimeAway.minutes_on(self, day_number: Int) -> Int {
  midnight = day_number * minutes_per_day
  max(min(@end, midnight + minutes_per_day) - max(@start, midnight), 0)
}

// Times away overlap if a time or a clock change is mistyped, but no minute counts twice.
fn minutes_covered(times_away: [TimeAway], from: Int, to: Int) -> Int {
  proved require from <= to <= from + 1440
  proved require every later in 0..times_away.size {
    every earlier in 0..later { times_away[earlier].start <= times_away[later].start }
  }

  claim never panics
  claim result == count_covered(times_away, from, to) and result <= to - from

  var total = 0, counted_to = from
  for at, away in times_away {
    invariant total == count_covered(times_away, from, counted_to) and total <= counted_to - from
    invariant every minute in counted_to..to { not covers(times_away[..at], minute) }

    (start, end) = (max(away.start, counted_to), min(away.end, to))
    if start < end {
      proof count_one_more(times_away, from, counted_to, start, end)
      (total, counted_to) = (total + (end - start), end)
    }
  }

  proof count_one_more(times_away, from, counted_to, to, to)
  total
}

// Making one of these compares every leg's city, so make it once and ask it about each date.
pub type Timeline {
  pub readonly legs: List<Leg>,
  // In order of their starts.
  times_away: List<TimeAway>,
  // The legs that may set a day's rate, in the order entered.
  outward: List<OutwardLeg>,
}
  claim are_outward_legs(@legs, @outward, @legs.size)
  claim has_each_time_away(@legs, @times_away)
  claim every later in 0..@times_away.size {
    every earlier in 0..later { @times_away[earlier].start <= @times_away[later].start }
  }

pub fn Timeline.new(legs: [Leg]) -> Timeline {
  claim identical(result.legs[..], legs)
  claim never panics

  times_away = find_times_away(legs)
  Timeline {
    legs,
    outward: outward_legs(legs, times_away),
    times_away: times_away.sorted_by(away => away.start),
  }
}

// Whether any of this date, on the clock at home, was spent away.
pub fn Timeline.has_day(self, date: Date) -> Bool {
  claim result == (minutes_away_on(@legs, date.day_number()) > 0)

  midnight = date.day_number() * minutes_per_day
  proof count_is_time_away(@legs, @times_away, date.day_number())
  minutes_covered(@times_away, midnight, midnight + minutes_per_day) > 0
}

// Whether each of these nights in a row is one of the trip's.
pub spec fn are_nights_away(legs: [Leg], first_day: Int, nights: Int) -> Bool {
  first_day + nights <= calendar_end
    and every number in first_day..first_day + nights { is_night_away(legs, number) }
}

pub fn Timeline.has_nights(self, first: Date, nights: Size) -> Bool {
  claim result == are_nights_away(@legs, first.day_number(), nights)

  // `next` is the day that begins the first night that hasn't been found in a time away.
  var next: Int = first.day_number()
  for at, away in @times_away {
    invariant next >= first.day_number()
    invariant every number in first.day_number()..next { is_night_away(@legs, number) }
    invariant every seen in @times_away[..at] { not seen.start < (next + 1) * 1440 < seen.end }

    if away.start < (next + 1) * minutes_per_day < away.end {
      next = away.end.ceil_div(minutes_per_day) - 1
    }
  }

  // The times away are in order of their starts, so none that was passed can hold that night.
  prove not is_night_away(@legs, next)
  first.day_number() + nights <= min(next, calendar_end)
}

// This walks the calendar, so a night counts once even if times away overlap.
pub fn Timeline.count_nights(self) -> Int {
  claim result == nights_away(@legs)

  start = @times_away.map(away => away.start).min() else return 0
  end = @times_away.map(away => away.end).max() else return 0
  first_day = start.floor_div(minutes_per_day)
  end_day = min(end.floor_div(minutes_per_day), calendar_end)

  // No night away is outside the loop.
  prove every away in @times_away {
    clocks_ahead(@legs, away.first_leg) == 0 and away.start >= calendar_start * 1440
  }

  prove every number in calendar_start..calendar_end {
    if is_night_away(@legs, number) { first_day <= number < end_day }
  }

  proof count_only_between(
    first_day,
    max(first_day, end_day),
    number => is_night_away(@legs, number),
  )

  var nights = 0
  for day_number in first_day..end_day {
    invariant nights == nights_between(@legs, first_day, day_number)

    midnight = (day_number + 1) * minutes_per_day
    if @times_away.any(away => away.start < midnight < away.end) { nights += 1 }
  }

  nights
}

// One end of a time away, with the position of its leg. An arrival also has its time, in minutes on
// the clock at home.
pub type Boundary = departure(Size) | arrival(Size, Int)

// Whether the traveler leaves home on this leg, partway through this date at home.
pub spec fn starts_during(legs: [Leg], at: Int, date: Date) -> Bool {
  midnight = date.day_number() * 1440
  at < legs.size
    and leaves_home(legs, at)
    and midnight < departure_at_home(legs, at) < midnight + 1440
}

// Whether the traveler stops being away on this leg, partway through this date at home.
pub spec fn ends_during(legs: [Leg], at: Int, date: Date) -> Bool {
  midnight = date.day_number() * 1440
  ends_time_away(legs, at) and midnight < arrival_at_home(legs, at) < midnight + 1440
}

// Returns the first departure or arrival, in the order entered, that cuts this day short.
pub fn Timeline.first_boundary(self, date: Date) -> Boundary? {
  claim match result {
    some(:departure(at)) => starts_during(@legs, at, date)
    some(:arrival(at, minutes)) =>
      ends_during(@legs, at, date) and minutes == arrival_at_home(@legs, at)
    none => not 0 < minutes_away_on(@legs, date.day_number()) < 1440
  }

  proof count_is_time_away(@legs, @times_away, date.day_number())
  partial = @times_away.filter(away => 0 < away.minutes_on(date.day_number()) < minutes_per_day)
  first = try partial.min_by(away => away.first_leg)
  if first.start > date.day_number() * minutes_per_day { return :departure(first.first_leg) }
  :arrival(first.last_leg, first.end)
}

// Whether this leg leaves after a stop of 4 hours or more away from home.
pub spec fn follows_long_stop(legs: [Leg], at: Int) -> Bool {
  at < legs.size
    and not leaves_home(legs, at)
    and legs[at].departs.minutes() - legs[at - 1].arrives.minutes() >= 4 * 60
}

// Whether there has been a long stop between leaving home and this leg.
pub spec fn has_made_long_stop(legs: [Leg], at: Int) -> Bool {
  if leaves_home(legs, at) { return false }
  follows_long_stop(legs, at) or has_made_long_stop(legs, at - 1)
}

// Whether this leg and those after it reach home with no further long stop.
pub spec fn goes_straight_home(legs: [Leg], at: Int) -> Bool {
  decreases legs.size - at

  if not 0 <= at < legs.size { return false }
  comes_home(legs, at) or (not follows_long_stop(legs, at + 1) and goes_straight_home(legs, at + 1))
}

// The way home is every leg after the last long stop, or if there was none, the leg that arrives.
// A leg that both starts and ends at home isn't one, since its days need a city too.
pub spec fn is_way_home(legs: [Leg], at: Int) -> Bool {
  if has_made_long_stop(legs, at) { return goes_straight_home(legs, at) }
  comes_home(legs, at) and not leaves_home(legs, at)
}

pub spec fn is_outward(legs: [Leg], at: Int) -> Bool {
  0 <= at < legs.size and not is_way_home(legs, at)
}

// The number of the first day whose rate this leg may set. Across the date line, a leg can bear an
// earlier date than the one on which its own time away began.
pub spec fn first_rate_day(legs: [Leg], at: Int) -> Int {
  opaque

  if not 0 <= at < legs.size { return 0 }
  max(legs[at].departs.date.day_number(), legs[left_home_on(legs, at)].departs.date.day_number())
}

// Whether this is the last outward leg that may set this date's rate.
pub spec fn sets_rate(legs: [Leg], at: Int, date: Date) -> Bool {
  is_outward(legs, at)
    and first_rate_day(legs, at) <= date.day_number()
    and every later in at + 1..legs.size {
      if is_outward(legs, later) { first_rate_day(legs, later) > date.day_number() }
    }
}

// The position of the first leg of the way home, or of the leg after the last if there's none.
fn TimeAway.way_home(self, legs: [Leg]) -> Size {
  proved require is_time_away(legs, self)

  claim @first_leg < result <= @last_leg + 1
  claim every at in @first_leg..@last_leg + 1 { is_outward(legs, at) == (at < result) }

  prove every at in @first_leg..@last_leg + 1 {
    leaves_home(legs, at) == (at == @first_leg)
      and comes_home(legs, at) == (at == @last_leg and comes_home(legs, @last_leg))
      and has_made_long_stop(legs, at) == has_long_stop(legs, @first_leg, at)
      and goes_straight_home(legs, at)
        == (comes_home(legs, @last_leg) and not has_long_stop(legs, at, @last_leg))
  } by {
    stays_away(legs, @last_leg, at)
    stays_away(legs, @last_leg, min(at + 1, @last_leg))
    stops_so_far(legs, self, at)
    stops_to_come(legs, self, at)
  }

  if @first_leg == @last_leg or not ends_at_home(legs, @last_leg) { return @last_leg + 1 }
  for at in reverse @first_leg + 1..@last_leg + 1 {
    invariant not has_long_stop(legs, at - 1, @last_leg)

    if legs[at].departs.minutes() - legs[at - 1].arrives.minutes() >= long_stop { return at }
  }

  @last_leg
}

// A leg that isn't on the way home, by its position, and the first day whose rate it may set.
data OutwardLeg { at: Size, first_day: Int }

fn outward_legs(legs: [Leg], times_away: [TimeAway]) -> List<OutwardLeg> {
  proved require has_each_time_away(legs, times_away) and divide_legs(times_away, legs.size)

  claim are_outward_legs(legs, result, legs.size)

  var found = List<OutwardLeg>()
  for index, away in times_away {
    invariant are_outward_legs(legs, found, legs_before(times_away, index))

    began = legs[away.first_leg].departs.date.day_number()
    for at in away.first_leg..away.way_home(legs) {
      invariant are_outward_legs(legs, found, at)

      proof stays_away(legs, away.last_leg, at)
      found.push(OutwardLeg { at, first_day: max(legs[at].departs.date.day_number(), began) })
    }
  }

  found
}

// `leg` is the position of the leg whose destination sets the day's rate.
pub data TravelDay { date: Date, minutes_away: Int, leg: Size }

// This walks the calendar and not the legs, so a date comes up once however many legs touch it, and
// even if they overlap.
pub fn Timeline.travel_days(self) -> List<TravelDay> {
  claim every later in 0..result.size {
    every earlier in 0..later {
      result[earlier].date.day_number() < result[later].date.day_number()
    }
  }

  // A date is listed just if some of it was spent away, and with exactly that much time.
  claim every day in result {
    0 < day.minutes_away <= 1440
      and day.minutes_away == minutes_away_on(@legs, day.date.day_number())
  }

  claim every date: Date {
    if minutes_away_on(@legs, date.day_number()) > 0 {
      any day in result { day.date == date }
    }
  }

  claim every day in result { sets_rate(@legs, day.leg, day.date) }

  // No day gets its rate from a time away that hadn't begun by that date.
  claim every day in result {
    @legs[left_home_on(@legs, day.leg)].departs.date.day_number() <= day.date.day_number()
  }

  claim never panics

  start = @times_away.map(away => away.start).min() else return []
  end = @times_away.map(away => away.end).max() else return []
  first_day = start.floor_div(minutes_per_day)
  end_day = min(end.ceil_div(minutes_per_day), calendar_end)

  // No day away is outside the loop.
  prove every number: time.DayNumber {
    if minutes_away_on(@legs, number) > 0 { first_day <= number < end_day }
  } by {
    count_is_time_away(@legs, @times_away, number)
  }

  // A time away starts at home, so it can't start before the first Date.
  prove every away in @times_away {
    clocks_ahead(@legs, away.first_leg) == 0 and away.start >= calendar_start * 1440
  }

  var days = List<TravelDay>()
  for day_number in first_day..end_day {
    invariant every day in days { day.date.day_number() < day_number }
    invariant every earlier in first_day..day_number {
      if minutes_away_on(@legs, earlier) > 0 {
        any day in days { day.date.day_number() == earlier }
      }
    }

    midnight = day_number * minutes_per_day
    minutes_away = minutes_covered(@times_away, midnight, midnight + minutes_per_day)
    proof count_is_time_away(@legs, @times_away, day_number)
    if minutes_away <= 0 { continue }
    date = Date.from_day_number(day_number)

    // Some time away has begun by this date, and each begins with an outward leg.
    prove every away in @times_away {
      any leg in @outward {
        leg.at == away.first_leg and leg.first_day * 1440 <= away.start
      }
    } by {
      first_leg_sets_a_rate(@legs, away)
    }

    leg = @outward.last_where(outward => outward.first_day <= day_number)?.at
      else panic("a day away follows a departure")
    prove @legs[left_home_on(@legs, leg)].departs.date.day_number() <= day_number
    days.push(TravelDay { date, minutes_away, leg })
  }

  days
}
