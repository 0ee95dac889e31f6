// The days of a trip that the traveler took for themselves.
import time { Date, DayNumber }
import ./itinerary { Timeline }

// A mark on a date outside the trip never gets in here, so it can't affect a figure.
pub type PersonalDays { pub readonly day_numbers: List<DayNumber> }
  claim every later in 0..@day_numbers.size {
    every earlier in 0..later { @day_numbers[earlier] < @day_numbers[later] }
  }

pub fn PersonalDays.new(timeline: Timeline, marks: Set<Date>) -> PersonalDays {
  claim every date: Date {
    result.day_numbers.has(date.day_number())
      == (marks.has(date) and itinerary.minutes_away_on(timeline.legs, date.day_number()) > 0)
  }

  dates = marks.keys()
  var day_numbers = List<DayNumber>()
  for at, marked in dates {
    invariant every date: Date {
      day_numbers.has(date.day_number())
        == (dates[..at].has(date)
          and itinerary.minutes_away_on(timeline.legs, date.day_number()) > 0)
    }

    if timeline.has_day(marked) { day_numbers.push(marked.day_number()) }
  }

  day_numbers.sort()
  day_numbers.dedup()
  PersonalDays { day_numbers }
}

pub fn PersonalDays.has(self, date: Date) -> Bool {
  claim result == @day_numbers.has(date.day_number())

  @day_numbers.get(@count_before(date.day_number())) == date.day_number()
}

// How many of these days in a row are personal.
pub spec fn PersonalDays.among(self, first_day: Int, days: Int) -> Int {
  range_list(first_day, first_day + days).count(number => @day_numbers.any(each => each == number))
}

pub fn PersonalDays.count_from(self, first: Date, days: Size) -> Size {
  claim result == @among(first.day_number(), days) and result <= days

  (start, end) = (@count_before(first.day_number()), @count_before(first.day_number() + days))
  proof count_between(self, first.day_number(), days, start, end)
  end - start
}

// Whether just the first `count` of the days are before this one.
spec fn PersonalDays.has_before(self, day_number: Int, count: Int) -> Bool {
  0 <= count <= @day_numbers.size
    and every at, number in @day_numbers { (number < day_number) == (at < count) }
}

proof fn count_between(
  personal_days: PersonalDays,
  first_day: Int,
  days: Int,
  start: Int,
  end: Int,
) {
  require days >= 0
  require personal_days.has_before(first_day, start)
    and personal_days.has_before(first_day + days, end)
  decreases days

  claim personal_days.among(first_day, days) == end - start

  if days > 0 {
    is_last_personal = end > 0 and personal_days.day_numbers[end - 1] == first_day + days - 1
    count_between(personal_days, first_day, days - 1, start, end - Int(is_last_personal))
  }
}

fn PersonalDays.count_before(self, day_number: Int) -> Size {
  claim @has_before(day_number, result)

  @day_numbers.partition_point(number => number < day_number)
}
