import ./samples { Hop, boston_and_back, legs_of, london_and_paris, march, march_at, sample_leg }

fn days_of(legs: [Leg], meals: Map<Date, Provided> = Map()) -> List<Day> {
  for_trip(Timeline(legs), meals, Set(), policies.example())
}

fn paid(legs: [Leg], meals: Map<Date, Provided> = Map()) -> Text {
  days_of(legs, meals).map(day => day.allowance.paid.text()).join(" ")
}

fn london_and_denver() -> List<Leg> {
  [
    sample_leg("Chicago", (1, 1800), "london", (2, 800), 360),
    sample_leg("London", (3, 1000), "Denver", (3, 1300), -420),
    sample_leg("Denver", (4, 100), "Chicago", (4, 430), 60),
  ]
}

test "each day earns its city's rate, by how long it was" {
  expect paid(london_and_denver()) == "75.00 100.00 60.00 15.00"
}

test "a city that's pasted with a no-break space has its own rate" {
  expect paid([sample_leg("Chicago", (1, 0), "New\u{a0}York", (2, 0))]) == "90.00"
}

test "a day's length changes exactly at the policy's hours, and at 24" {
  lengths = [359, 360, 1439, 1440].map(minutes => day_length(minutes, policies.example()))
  expect lengths == [:short, :partial, :partial, :full]
}

test "a provided meal takes off a share of the full rate, even on a partial day" {
  var meals = Map<Date, Provided>()
  meals[march(1)] = PerMeal { ..no_meals, dinner: true }
  meals[march(2)] = PerMeal { ..no_meals, breakfast: true, lunch: true }
  meals[march(9)] = PerMeal { ..no_meals, lunch: true }  // This is outside the trip.
  expect paid(london_and_denver(), meals) == "25.00 50.00 60.00 15.00"
}

test "meals take off no more than is left" {
  all_meals = PerMeal { breakfast: true, lunch: true, dinner: true }
  allowance = Allowance(100, :short, all_meals, policies.example())
  expect allowance.paid == 0 and allowance.length_cut == 75
  expect allowance.meal_cuts == PerMeal<Amount> { breakfast: 20, lunch: 5, dinner: 0 }
}

test "a day in several cities earns one allowance, at the last one's rate" {
  legs = [
    sample_leg("Boston", (1, 600), "New York", (1, 800)),
    sample_leg("New York", (1, 1200), "Albany", (1, 1400)),
    sample_leg("Albany", (1, 1800), "Boston", (1, 2200)),
  ]
  expect paid(legs) == "45.00"
}

test "an early flight doesn't change the rate of the day before, with or without clock changes" {
  var legs = london_and_paris()
  if each(false, true) { legs = legs.map(leg => Leg { ..leg, clock_change: 0 }) }
  expect paid(legs) == "75.00 100.00 100.00 60.00 45.00"
}

test "a late flight sets that day's rate, though it's already the next day at home" {
  legs = [
    sample_leg("London", (1, 900), "New York", (1, 1200), -300),
    sample_leg("New York", (2, 2000), "Chicago", (2, 2145), -60),
    sample_leg("Chicago", (3, 1800), "London", (4, 800), 360),
  ]
  expect paid(legs) == "67.50 60.00 60.00 45.00"
}

test "on a trip that ends at home, leaving out any of the clock changes changes no day" (
  hops: List<(Hop, Bool)>,
  last: Hop,
) {
  legs = legs_of(hops.map(part => part.0) + [Hop { ..last, to: :chicago }])
  var others = copy legs
  for at, (_, is_left_out) in hops {
    if is_left_out { others[at].clock_change = 0 }
  }

  expect days_of(others) == days_of(legs)
}

fn cities(legs: [Leg]) -> Text {
  Timeline(legs).travel_days().map(day => legs[day.leg].to).join(", ")
}

test "the next day's flights across the date line leave a day its own rate" {
  var policy = policies.example()
  policy.city_rates.push(policies.CityRate { city: "Wellington", rate: 100 })
  legs = [
    sample_leg("Auckland", (1, 800), "Wellington", (1, 900)),
    sample_leg("Wellington", (1, 1700), "Auckland", (1, 1800)),
    sample_leg("Auckland", (2, 1000), "Honolulu", (1, 2000), -23 * 60),
    sample_leg("Honolulu", (1, 2200), "Hilo", (1, 2300)),
    sample_leg("Hilo", (4, 900), "Auckland", (5, 1800), 23 * 60),
  ]
  days = for_trip(Timeline(legs), Map(), Set(), policy)
  expect cities(legs) == "Wellington, Hilo, Hilo, Hilo, Hilo"
  expect days.map(day => day.allowance.paid.text()).join(" ") == "75.00 45.00 60.00 60.00 45.00"
}

test "adding later trips changes no day before they begin" (
  earlier: List<Hop>,
  back: Hop,
  later: List<Hop>,
) {
  // A ticket only bears an earlier date after a quick journey, so these take 5 hours or less.
  first = earlier + [Hop { ..back, to: :chicago }]
  second = later.map(hop => Hop { ..hop, wait: hop.wait % 21, length: hop.length % 21 })
  legs = legs_of(first + second)
  begins = legs.get(first.size)?.departs.date else return

  alone = days_of(legs[..first.size])
  together = days_of(legs)
  expect together.filter(day => day.travel.date < begins)
    == alone.filter(day => day.travel.date < begins)
}

test "changing planes on the way home doesn't change the day's rate" {
  expect cities(boston_and_back()) == "Boston, Boston" and paid(boston_and_back()) == "45.00 45.00"
}

test "a stop on the way home sets the day's rate from 4 hours" {
  var legs = boston_and_back()
  legs[2].arrives = march_at(2, 2000)
  legs[2].departs = march_at(2, 1814)
  expect cities(legs) == "Boston, Boston" and paid(legs) == "45.00 45.00"
  legs[2].departs = march_at(2, 1815)
  expect cities(legs) == "Boston, New York" and paid(legs) == "45.00 67.50"
}

test "a day trip with no long stop earns the rate of the city that it visits" {
  legs = [
    sample_leg("Chicago", (1, 700), "New York", (1, 1000), 60),
    sample_leg("New York", (1, 1300), "Chicago", (1, 1430), -60),
  ]
  expect cities(legs) == "New York" and paid(legs) == "67.50"
}

test "after a stay, any connections on the way home earn what a direct flight would" (
  earlier: List<Hop>,
  stay: Hop,
  onward: List<Hop>,
  later: List<Hop>,
) {
  there = earlier + [Hop { ..stay, to: :london }]
  way_home = [Hop { ..stay, wait: max(stay.wait, 16), to: :denver }]
    + onward.map(hop => Hop { ..hop, wait: hop.wait % 16, to: :denver })
    + [Hop { ..stay, wait: stay.wait % 16, to: :chicago }]
  legs = legs_of(there + way_home + later)

  (first, last) = (there.size, there.size + way_home.size - 1)
  flight = Leg { ..legs[first], to: legs[last].to, arrives: legs[last].arrives }
  direct = legs[..first] + [flight] + legs[last + 1..]
  expect cities(legs) == cities(direct) and paid(legs) == paid(direct)
}
