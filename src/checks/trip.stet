// Checks the traveler and the legs.
part of checks

// A slip in a date's month moves it by at least this much.
const doubtful_days = 28

fn missing_traveler(traveler: Str) -> List<Finding> {
  claim are_all_on(result, :mistake, [:traveler])
  claim result.is_empty() == (traveler.size > 0)

  if not traveler.is_empty() { return [] }
  [mistake(Target(:trip, :traveler), "The claim has no traveler", "Enter your name.")]
}

fn missing_legs(legs: [Leg]) -> List<Finding> {
  claim are_all_on(result, :mistake, [:origin])
  claim result.is_empty() == (legs.size > 0)

  if not legs.is_empty() { return [] }
  [mistake(Target(:leg(0), :origin), "The trip has no legs", "Begin with the one that left home.")]
}

pub spec fn is_in_order(legs: [Leg]) -> Bool {
  every at, leg in legs {
    leg.arrives.minutes() - leg.clock_change >= leg.departs.minutes()
      and (at == 0 or leg.departs.minutes() >= legs[at - 1].arrives.minutes())
  }
}

// A leg starts where the one before it ended, so those two times are on the same clock.
fn legs_out_of_order(legs: [Leg]) -> List<Finding> {
  claim are_all_on(result, :mistake, [:departure_date, :arrival_time])
  claim result.is_empty() == is_in_order(legs)

  var found = List<Finding>()
  for at, leg in legs {
    if at > 0 and leg.departs.minutes() < legs[at - 1].arrives.minutes() {
      title = "Leg {at + 1} leaves before leg {at} arrives"
      advice = "Correct the times, or reorder the legs on their page."
      found.push(mistake(Target(:leg(at), :departure_date), title, advice))
    }

    // The form refuses this, but a file may have been edited by hand.
    if leg.minutes_taken() < 0 {
      title = "Leg {at + 1} arrives before it leaves"
      found.push(mistake(Target(:leg(at), :arrival_time), title, "Correct the times."))
    }
  }

  found
}

// A leg that's left out, or a mistyped month or year, would earn days that weren't spent away.
fn doubtful_legs(legs: [Leg]) -> List<Finding> {
  claim are_all_on(result, :warning, [:origin, :departure_date, :arrival_date])

  var found = List<Finding>()
  for at, leg in legs {
    if at > 0 {
      previous = legs[at - 1]
      if cities.city_key(leg.from) != cities.city_key(previous.to) {
        title = "Leg {at + 1} doesn't start in {previous.to}, where leg {at} ended"
        found.push(warning(Target(:leg(at), :origin), title, "A leg may be missing."))
      }

      stay = time.days_between(previous.arrives.date, leg.departs.date)
      if stay >= doubtful_days {
        title = "Leg {at + 1} leaves {stay} days after leg {at} arrives"
        found.push(warning(Target(:leg(at), :departure_date), title, "A date may be mistyped."))
      }
    }

    journey = time.days_between(leg.departs.date, leg.arrives.date)
    if journey >= doubtful_days {
      title = "Leg {at + 1} takes {journey} days"
      found.push(warning(Target(:leg(at), :arrival_date), title, "A date may be mistyped."))
    }
  }

  found
}

fn unfinished_trip(legs: [Leg]) -> List<Finding> {
  claim are_all_on(result, :warning, [:destination])

  if legs.is_empty() or itinerary.ends_at_home(legs, legs.size - 1) { return [] }
  title = "The last leg doesn't go back to {legs[0].from}"
  [warning(Target(:leg(legs.size - 1), :destination), title, "Allowances stop when it arrives.")]
}
