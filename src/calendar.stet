// The arithmetic of a calendar with twelve thirty-day months and five additional days, or six in a
// leap year. A civil day is a `time.DayNumber`.
import time { DayNumber }

// A calendar covers this many years on each side of its reference year. That's every civil date
// from the year 0 to 9999, wherever the reference is, with years to spare at both ends.
const years_each_way = 10_020

pub type Year = Int where -years_each_way <= it <= 9999 + years_each_way

// The days of a year are numbered from 0. The additional days begin at 360.
pub type DayOfYear = Int where 0 <= it <= 365

// A civil day, or the day after the last one, which is needed to tell whether that one is an eve.
pub type DayOrMorrow = Int where -719_528 <= it <= 2_932_896 + 1

pub const days_in_months = 360
pub const leap_day = 365

pub data Date { year: Year, day: DayOfYear }

// The civil date on which one of the calendar's years begins.
pub data Reference { year: time.Year, begins: time.Date }

pub type LeapRule =
  | no_leap
  | gregorian  // A year is a leap year if it has a 29 February in it.
  | cycle(Cycle)

// The leap years that are listed repeat, forward and back, after this many years.
pub data Cycle { years: CycleLength, leap_years: List<time.Year> }
pub type CycleLength = Int where it >= 1

pub fn LeapRule.is_leap_year(self, reference: Reference, year: Year) -> Bool {
  match self {
    :no_leap => false
    :gregorian => {
      begins_in = reference.begins.year + (year - reference.year)
      february_in = if reference.begins.month <= 2 { begins_in } else { begins_in + 1 }
      february_in % 4 == 0 and (february_in % 100 != 0 or february_in % 400 == 0)
    }
    :cycle(cycle) => cycle.leap_years.any(listed => (year - listed) % cycle.years == 0)
  }
}

// `new_years` has the civil day on which each year begins, starting with `first_year`.
pub type Calendar { pub readonly first_year: Year, new_years: List<Int> }
  claim @first_year <= 9999 - years_each_way and @new_years.size == 2 * years_each_way + 1
  claim every i in 1..@new_years.size { 365 <= @new_years[i] - @new_years[i - 1] <= 366 }
  claim every i in 0..@new_years.size {
    every j in i..@new_years.size { @new_years[i] + 365 * (j - i) <= @new_years[j] }
  }
  claim -719_528 <= @new_years[years_each_way] <= 2_932_896

pub fn Calendar.new(reference: Reference, leap_rule: LeapRule) -> Calendar {
  // The reference year begins on the reference date, and the leap rule sets each year's length.
  claim result.new_year(reference.year) == reference.begins.day_number()
  claim every year: Year {
    if result.has_year(year) {
      result.days_in(year) == if leap_rule.is_leap_year(reference, year) { 366 } else { 365 }
    }
  }

  first_year = reference.year - years_each_way
  var days_before: List<Int> = [0]
  for done in 0..2 * years_each_way {
    length = if leap_rule.is_leap_year(reference, first_year + done) { 366 } else { 365 }
    days_before.push(days_before[done] + length)
  }

  start = reference.begins.day_number() - days_before[years_each_way]
  Calendar { first_year, new_years: days_before.map(days => start + days) }
}

pub fn Calendar.has_year(self, year: Int) -> Bool {
  @first_year <= year < @first_year + 2 * years_each_way
}

// Returns the civil day on which the year begins.
pub fn Calendar.new_year(self, year: Int) -> Int {
  require @has_year(year)

  @new_years[year - @first_year]
}

pub fn Calendar.days_in(self, year: Int) -> Int {
  require @has_year(year)
  claim 365 <= result <= 366

  @new_years[year - @first_year + 1] - @new_years[year - @first_year]
}

pub fn Calendar.date_of(self, day: DayOrMorrow) -> Date {
  claim @has_year(result.year - 2) and @has_year(result.year + 2)
  claim result.day < @days_in(result.year)
  claim @new_year(result.year) + result.day == day

  at = @new_years.partition_point(begins => begins <= day) - 1
  Date { year: @first_year + at, day: day - @new_years[at] }
}

// Returns none for the leap day of a year that has none, or a date outside the civil years 0 to
// 9999.
pub fn Calendar.day_of(self, date: Date) -> DayNumber? {
  if not @has_year(date.year) or date.day >= @days_in(date.year) { return none }
  DayNumber.of(@new_year(date.year) + date.day)
}

// Converting a civil day to a calendar and back gives the same day.
pub proof fn civil_day_converts_back(calendar: Calendar, day: DayNumber) {
  claim calendar.day_of(calendar.date_of(day)) == day
}

// So does converting the other way, so no civil day has two dates.
pub proof fn date_converts_back(calendar: Calendar, date: Date) {
  claim if calendar.day_of(date) is some(day) { calendar.date_of(day) == date }
}
