import ./samples { Hop, legs_of, march, sample_leg }

// Returns each day's number in the month, its minutes away and its city.
fn summary(legs: [Leg]) -> List<(Int, Int, Text)> {
  Timeline(legs).travel_days().map(day => (Int(day.date.day), day.minutes_away, legs[day.leg].to))
}

expect Timeline([]).travel_days().is_empty()

test "the first and last days are partial, and the way home keeps the last city" {
  legs = [
    sample_leg("Chicago", (1, 1800), "London", (2, 800), 360),
    sample_leg("London", (4, 1000), " CHICAGO", (4, 1300), -360),
  ]
  expect summary(legs)
    == [(1, 360, "London"), (2, 1440, "London"), (3, 1440, "London"), (4, 780, "London")]
}

test "a day with three cities is one day" {
  legs = [
    sample_leg("Chicago", (1, 600), "Detroit", (1, 800)),
    sample_leg("Detroit", (1, 1200), "Toledo", (1, 1300)),
    sample_leg("Toledo", (1, 1800), "Chicago", (1, 2200)),
  ]
  expect summary(legs) == [(1, 960, "Toledo")]
}

test "time at home between legs doesn't count" {
  legs = [
    sample_leg("Chicago", (1, 800), "Gary", (1, 900)),
    sample_leg("Gary", (1, 1100), "Chicago", (1, 1200)),
    sample_leg("Chicago", (4, 2200), "Denver", (4, 2300)),
  ]
  expect summary(legs) == [(1, 240, "Gary"), (4, 60, "Denver")]
}

test "coming home at midnight doesn't start another day" {
  expect summary([sample_leg("Chicago", (1, 0), "Chicago", (2, 0))]) == [(1, 1440, "Chicago")]
}

test "a date that's lived twice across the date line counts once" {
  legs = [
    sample_leg("Honolulu", (1, 2300), "Auckland", (3, 700), 23 * 60),
    sample_leg("Auckland", (5, 30), "Honolulu", (4, 1030), -23 * 60),
  ]
  expect summary(legs)
    == [(1, 60, "Auckland"), (2, 1440, "Auckland"), (3, 1440, "Auckland"), (4, 630, "Auckland")]
}

test "a trip that doesn't come home ends when it arrives, on the clock at home" {
  // Each of these takes nine hours.
  eastward = sample_leg("Tokyo", (1, 1700), "Seattle", (1, 900), -17 * 60)
  expect summary([eastward]) == [(1, 420, "Seattle"), (2, 120, "Seattle")]

  westward = sample_leg("Honolulu", (1, 2300), "Auckland", (3, 700), 23 * 60)
  expect summary([westward]) == [(1, 60, "Auckland"), (2, 480, "Auckland")]
}

test "a day doesn't get the city of a later trip that crosses the date line" {
  legs = [
    sample_leg("Auckland", (1, 800), "Wellington", (1, 900)),
    sample_leg("Wellington", (1, 1700), "Auckland", (1, 1800)),
    sample_leg("Auckland", (2, 1000), "Honolulu", (1, 2000), -23 * 60),
    sample_leg("Honolulu", (1, 2200), "Hilo", (1, 2300)),
  ]
  expect summary(legs) == [(1, 600, "Wellington"), (2, 720, "Hilo")]
}

test "a trip that runs past the calendar's end at home stops there" {
  date = Date { year: 9999, month: 12, day: 31 }
  var leg = sample_leg("Tokyo", (1, 1700), "Seattle", (1, 900), -17 * 60)
  (leg.departs.date, leg.arrives.date) = (date, date)
  expect summary([leg]) == [(31, 420, "Seattle")]
}

test "time that two trips share counts once" {
  trip: List<Leg> = [
    sample_leg("Chicago", (1, 800), "Gary", (1, 900)),
    sample_leg("Gary", (1, 2000), "Chicago", (1, 2100)),
  ]
  expect summary(trip + trip) == [(1, 780, "Gary")]

  // These are in order, and so can be saved, since the clock change turns back the clock at home.
  back = sample_leg("Chicago", (1, 2100), "Chicago", (1, 800), -13 * 60)
  expect summary(trip + [back] + trip) == [(1, 780, "Gary")]
}

// The hop at `at` has to start away from home.
fn is_on_way_home(hops: [Hop], at: Size) -> Bool {
  to_go = hops[at..].find_where(hop => hop.to == :chicago) else return false
  left = hops[..at].find_last_where(hop => hop.to == :chicago).map(home => home + 1) else 0
  stops = hops[left + 1..at + to_go + 1].map(hop => hop.wait * 15)
  last_long = stops.find_last_where(minutes => minutes >= 240) else return to_go == 0
  at > left + last_long
}

test "the days match a diary that's kept by the quarter hour" (drawn: List<(Hop, Bool)>) {
  // Few drawn waits are near 4 hours, so some are cut to 5 hours or less.
  hops =
    drawn.map(((hop, is_brief)) => if is_brief { Hop { ..hop, wait: hop.wait % 21 } } else { hop })
  legs = legs_of(hops)

  // Each entry says whether the traveler was away. She keeps every ticket but those for the way
  // home, and notes on each the date that she left home.
  var diary = List<Bool>(), tickets = List<(Leg, Date)>(), is_out = false, left_home = march(1)
  for at, hop in hops {
    diary.grow_by(hop.wait, is_out)
    diary.grow_by(hop.length, true)
    if not is_out { left_home = legs[at].departs.date }
    if not is_out or not is_on_way_home(hops, at) { tickets.push((legs[at], left_home)) }
    is_out = hop.to != :chicago
  }

  var expected = List<(Date, Int, Text)>()
  for offset, entries in diary.chunks(96).list() {
    minutes = entries.count(was_away => was_away) * 15
    if minutes == 0 { continue }
    date = march(1).plus_days(offset) else panic("a generated trip is short")
    (ticket, _) = tickets.last_where(((leg, began)) => leg.departs.date <= date and began <= date)
      else panic("she left on a ticket")
    expected.push((date, minutes, ticket.to))
  }

  expect Timeline(legs).travel_days().map(day => (day.date, day.minutes_away, legs[day.leg].to))
    == expected
}

test "legs that overlap or are out of order still give each date once" (
  first: List<Hop>,
  second: List<Hop>,
) {
  dates = Timeline(legs_of(first).reversed() + legs_of(second)).travel_days().map(day => day.date)
  expect Set.of(dates).size == dates.size
}
