// The days of a trip that the traveler took for themselves.
import time { Date, DayNumber }
import ./itinerary { Leg, TimeAway }

// A mark on a date outside the trip never gets in here, so it can't affect a figure.
pub type PersonalDays { pub readonly day_numbers: List<DayNumber> }
  claim every later in 0..@day_numbers.size {
    every earlier in 0..later { @day_numbers[earlier] < @day_numbers[later] }
  }

pub fn PersonalDays.new(legs: [Leg], marks: Set<Date>) -> PersonalDays {
  claim every date: Date {
    result.day_numbers.has(date.day_number())
      == (marks.has(date) and itinerary.minutes_away_on(legs, date.day_number()) > 0)
  }

  away = TimeAway(legs)
  var day_numbers: List<DayNumber> =
    marks.keys().filter(date => away.has_day(date)).map(date => date.day_number())
  day_numbers.sort()
  day_numbers.dedup()
  PersonalDays { day_numbers }
}

pub fn PersonalDays.has(self, date: Date) -> Bool {
  claim result == @day_numbers.has(date.day_number())

  @day_numbers.get(@count_before(date.day_number())) == date.day_number()
}

// How many of these days in a row are personal.
pub spec fn PersonalDays.among(self, first_day: Int, days: Int) -> Int {
  range_list(first_day, first_day + days).count(number => @day_numbers.any(each => each == number))
}

pub fn PersonalDays.count_from(self, first: Date, days: Size) -> Size {
  claim result == @among(first.day_number(), days) and result <= days

  @count_before(first.day_number() + days) - @count_before(first.day_number())
}

fn PersonalDays.count_before(self, day_number: Int) -> Size {
  @day_numbers.partition_point(number => number < day_number)
}
