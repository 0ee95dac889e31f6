// Short ways to write the values that several modules' tests need.
import time { Date }
import ./itinerary { ClockChange, Leg, LocalTime }
import ./mileage { Drive, Tenths }
import ./money { Printed, Thousandths }
import ./policies { Category, PerMeal }
import ./receipts { Nights, Payer, Receipt }
import ./sheets { Sheet }

pub fn march(day: Int) -> Date { Date.of(2027, 3, day) else panic("March has that day") }

// `clock` is written as in 1430.
pub fn march_at(day: Int, clock: Int) -> LocalTime {
  LocalTime { date: march(day), hour: clock / 100, minute: clock % 100 }
}

// The times are a day in March and a clock, as for `march_at`.
pub fn sample_leg(
  from: Str,
  departs: (Int, Int),
  to: Str,
  arrives: (Int, Int),
  clock_change: ClockChange = 0,
) -> Leg {
  Leg {
    from,
    departs: march_at(departs.0, departs.1),
    to,
    arrives: march_at(arrives.0, arrives.1),
    clock_change,
  }
}

pub fn sample_receipt(category: Category, amount: Printed, payer: Payer = :traveler) -> Receipt {
  Receipt {
    date: march(2),
    description: category.title,
    category,
    payer,
    amount,
    currency: "USD",
    rate: 1,
    rate_into: "USD",
  }
}

pub fn sample_on(day: Int, category: Category, amount: Printed) -> Receipt {
  Receipt { ..sample_receipt(category, amount), date: march(day) }
}

pub fn sample_lodging(amount: Printed, nights: Nights, payer: Payer = :traveler) -> Receipt {
  Receipt { ..sample_receipt(:lodging, amount, payer), nights }
}

pub fn sample_drive(day: Int, miles: Int) -> Drive {
  Drive { date: march(day), route: "Tour", distance: Tenths.units(miles * 10) }
}

// A trip that has one of everything.
pub fn london_trip() -> Sheet {
  hotel = Receipt {
    ..sample_receipt(:lodging, 360, :company_card),
    nights: 2,
    personal: 20,
    currency: "GBP",
    rate: 1.27,
  }

  Sheet {
    traveler: "Ada Quill",
    purpose: "Trade fair",
    advance: 200,
    legs: [
      sample_leg("Chicago", (1, 1800), "London", (2, 800), 360),
      sample_leg("London", (4, 1000), "Chicago", (4, 1300), -360),
    ],
    meals: Map.of_pairs([(march(3), PerMeal { breakfast: true, lunch: true, dinner: false })]),
    receipts: [hotel, sample_receipt(:ground, 95), sample_receipt(:fare, 840, :company_card)],
    drives: [Drive { date: march(1), route: "To the airport and back", distance: 37 }],
  }
}

// When this leaves London on the 4th, it's still the 3rd in Chicago.
pub fn london_and_paris() -> List<Leg> {
  [
    sample_leg("Chicago", (1, 1730), "London", (2, 720), 360),
    sample_leg("London", (4, 500), "Paris", (4, 720), 60),
    sample_leg("Paris", (5, 1000), "Chicago", (5, 1230), -420),
  ]
}

// A night in Boston, and a change of planes in New York on the way home.
pub fn boston_and_back() -> List<Leg> {
  [
    sample_leg("Chicago", (1, 800), "Boston", (1, 1130), 60),
    sample_leg("Boston", (2, 1300), "New York", (2, 1415)),
    sample_leg("New York", (2, 1545), "Chicago", (2, 1730), -60),
  ]
}

// From Wednesday the 3rd to Tuesday the 9th, with these days of March marked personal.
pub fn week_in_london(personal: [Int], take entered: List<Receipt> = []) -> Sheet {
  Sheet {
    traveler: "Ada",
    legs: [
      sample_leg("Chicago", (3, 1730), "London", (4, 720), 360),
      sample_leg("London", (9, 1000), "Chicago", (9, 1230), -360),
    ],
    personal_marks: Set.of(personal.map(day => march(day))),
    receipts: entered,
  }
}

pub const weekend = [6, 7]

// Five nights in London, dated at the checkout.
pub fn hotel_bill(first_night: Int?, payer: Payer = :traveler) -> Receipt {
  Receipt {
    ..sample_lodging(900, 5, payer),
    date: march(9),
    description: "Hotel",
    first_night: first_night.map(day => march(day)),
    personal: 30,
    currency: "GBP",
    rate: 1.27,
  }
}

// The week in London with its weekend marked, an advance, a bill on the card, a taxi and a drive.
pub fn client_visit() -> Sheet {
  Sheet {
    ..week_in_london(weekend, [hotel_bill(4, :company_card), sample_on(8, :ground, 30)]),
    purpose: "Client visit",
    advance: 300,
    drives: [sample_drive(3, 20)],
  }
}

// With so few cities, a generated trip often passes through home, which is Chicago.
pub type City = chicago | london | denver

type QuarterHours = Int where 0 <= it <= 200

// Any two of these are within a ClockChange of each other.
type QuarterHoursAhead = Int where -52 <= it <= 52

// A wait and then a journey. `ahead` sets the clocks where it ends, unless that's at home.
pub data Hop { wait: QuarterHours, length: QuarterHours, to: City, ahead: QuarterHoursAhead }

fn after_quarter_hours(count: Int) -> LocalTime {
  date = march(1).plus_days(count.floor_div(96)) else panic("a generated trip is short")
  LocalTime { date, hour: count.floor_mod(96) / 4, minute: count.floor_mod(4) * 15 }
}

// Returns legs that follow one another from the start of March at home, with their local times.
pub fn legs_of(hops: [Hop]) -> List<Leg> {
  var legs = List<Leg>(), now = 0, city = City.chicago, ahead = 0
  for hop in hops {
    departs = after_quarter_hours(now + hop.wait + ahead)
    now += hop.wait + hop.length
    change = (if hop.to == :chicago { 0 } else { hop.ahead }) - ahead
    ahead += change
    arrives = after_quarter_hours(now + ahead)
    legs.push(Leg { from: city.name, departs, to: hop.to.name, arrives, clock_change: change * 15 })
    city = hop.to
  }

  legs
}

type Cents = Int where 0 <= it <= 50_000
pub type FewNights = Int where 1 <= it <= 7
type Miles = Int where 0 <= it <= 500
pub type EarlyMarch = Int where 1 <= it <= 8

pub data Purchase {
  day: EarlyMarch,
  first_night: EarlyMarch,
  nights: FewNights,
  category: Category,
  payer: Payer,
  business: Cents,
  personal: Cents,
}

// Enough to draw a claim that has every kind of reduction. `meals` and `marks` begin on the first
// of March.
pub data Trip {
  hops: List<Hop>,
  meals: List<PerMeal<Bool>>,
  marks: List<Bool>,
  purchases: List<Purchase>,
  drives: List<(EarlyMarch, Miles)>,
}
  where hops.size <= 5
    and meals.size <= 5
    and marks.size <= 8
    and purchases.size <= 4
    and drives.size <= 2

// Each receipt has its own description, so that a test can tell them apart.
pub fn Trip.sheet(self) -> Sheet {
  var sheet = Sheet { traveler: "Ada Quill", legs: legs_of(@hops) }
  for at, provided in @meals { sheet.set_meals(march(at + 1), provided) }
  for at, is_marked in @marks { sheet.set_personal_mark(march(at + 1), is_marked) }
  for at, purchase in @purchases {
    amount = Thousandths.units((purchase.business + purchase.personal) * 10)
    is_lodging = purchase.category == :lodging
    sheet.receipts.push(Receipt {
      ..sample_receipt(purchase.category, amount, purchase.payer),
      date: march(purchase.day),
      nights: if is_lodging { purchase.nights } else { 1 },
      first_night: if is_lodging { march(purchase.first_night) } else { none },
      description: "Shop {at + 1}",
      personal: Thousandths.units(purchase.personal * 10),
    })
  }

  sheet.drives = @drives.map(((day, miles)) => sample_drive(day, miles))
  sheet
}

// The first and last of each run of Unicode's default-ignorable characters.
pub const invisible_ranges = [
  (0xad, 0xad),
  (0x34f, 0x34f),
  (0x61c, 0x61c),
  (0x115f, 0x1160),
  (0x17b4, 0x17b5),
  (0x180b, 0x180f),
  (0x200b, 0x200f),
  (0x202a, 0x202e),
  (0x2060, 0x206f),
  (0x3164, 0x3164),
  (0xfe00, 0xfe0f),
  (0xfeff, 0xfeff),
  (0xffa0, 0xffa0),
  (0xfff0, 0xfff8),
  (0x1bca0, 0x1bca3),
  (0x1d173, 0x1d17a),
  (0xe0000, 0xe0fff),
]

// `at` counts characters.
pub fn with_character(text: Str, at: Size, code: Int) -> Text {
  var chars = text.char_list()
  chars.insert(at, Char.of(u32(code)) else panic("it's a character's code"))
  chars.map(char => "{char}").join("")
}
