// Works out the day of a death. A Zoroastrian day begins in the morning, so a death in the small
// hours belongs to the day before. A prayer day is known by the civil day on which it begins.
import time { DayNumber }
import ./calendar { DayOfYear }
import ./mistakes { Mistake }

const minutes_per_day = 24 * 60

type MinuteOfDay = Int where 0 <= it < minutes_per_day

// Minutes since 1970 on the local clock. The first civil day is left out, since it has no day
// before.
type Minute = Int where -719_527 * minutes_per_day <= it < 2_932_897 * minutes_per_day

// "5:30" is refused, since whoever wrote it may have meant the evening.
fn parse_clock(text: Str) -> MinuteOfDay? {
  if text.size != 5 { return none }
  clock = try time.TimeOfDay.parse(text)
  clock.hour * 60 + clock.minute
}

// When the prayer day begins on each date of a leap year, from 1 January.
pub type DayBoundary { starts: List<MinuteOfDay> } where starts.size == 366

const any_leap_year = 2000

// `times` gives a time such as "07:12" for dates such as "01-31". Each holds until the next date.
pub fn DayBoundary.new(times: Map<Text, Text>) -> DayBoundary {
  if not times.has("01-01") {
    fail Mistake { message: "a day boundary needs a time for 01-01" }
  }

  var changes = List<(Int, MinuteOfDay)>()
  for month_day, clock in times {
    date = time.Date.parse("{any_leap_year}-{month_day}")
      else fail Mistake { message: "'{month_day}' isn't a month and a day, such as 01-31" }
    start = parse_clock(clock)
      else fail Mistake { message: "'{clock}' isn't a time, such as 07:12" }
    changes.push((date.day_of_year() - 1, start))
  }

  changes.sort()
  var starts = List<MinuteOfDay>()
  for day in 0..366 {
    latest = changes.last_where(change => change.0 <= day) else panic("1 January has a time")
    starts.push(latest.1)
  }

  DayBoundary { starts }
}

fn DayBoundary.start_on(self, day: DayNumber) -> MinuteOfDay {
  date = time.Date.from_day_number(day)
  in_leap_year =
    time.Date.of(any_leap_year, date.month, date.day) else panic("a leap year has every date")
  @starts[in_leap_year.day_of_year() - 1]
}

fn DayBoundary.prayer_day(self, minute: Minute) -> DayNumber {
  // A prayer day runs from its own start until the next day's.
  claim result * minutes_per_day + @start_on(result) <= minute
  claim if DayNumber.of(result + 1) is some(next) {
    minute < next * minutes_per_day + @start_on(next)
  }

  day = minute.floor_div(minutes_per_day)
  if minute.floor_mod(minutes_per_day) < @start_on(day) { day - 1 } else { day }
}

// The first and the last minute in which someone may have died.
pub type TimeOfDeath { earliest: Minute, latest: Minute } where earliest <= latest

// `clock` is a time, two times with a hyphen between them, "unknown" or blank. Unless the second
// time is after the first, it's on the day after `date`.
pub fn TimeOfDeath.parse(date: time.Date, clock: Str) -> TimeOfDeath {
  // With no time, every minute of the date is possible.
  claim if succeeds and (clock.is_empty() or clock.equals_no_case_ascii("unknown")) {
    result.earliest == date.day_number() * 1440 and result.latest == result.earliest + 1439
  }

  // A range begins on the date, and lasts until the clock next shows its second time. So it's never
  // taken for an exact time.
  claim if succeeds and clock.cut('-') is (from, some(to)) {
    parse_clock(from.trim()) == result.earliest - date.day_number() * 1440
      and parse_clock(to.trim()) == result.latest.floor_mod(1440)
      and 0 < result.latest - result.earliest <= 1440
  }

  (earliest, latest) = parse_clock_range(clock) else fail Mistake {
    message: "the time '{clock}' isn't like 05:30, 17:30, 23:00-05:00 or unknown",
  }

  midnight = date.day_number() * minutes_per_day
  TimeOfDeath.of(midnight + earliest, midnight + latest)
    else fail Mistake { message: "{date} is at the very edge of the years 0 to 9999" }
}

fn TimeOfDeath.of(earliest: Int, latest: Int) -> TimeOfDeath? {
  TimeOfDeath { earliest: try Minute.of(earliest), latest: try Minute.of(latest) }
}

// Both results are in minutes after the same midnight.
fn parse_clock_range(text: Str) -> (Int, Int)? {
  if text.is_empty() or text.equals_no_case_ascii("unknown") { return (0, minutes_per_day - 1) }
  (from, rest) = text.cut('-')
  earliest = try parse_clock(from.trim())
  to = rest else return (earliest, earliest)
  latest = try parse_clock(to.trim())
  (earliest, if latest <= earliest { latest + minutes_per_day } else { latest })
}

// Says whether one of the possible times of the death is in this prayer day.
pub spec fn TimeOfDeath.may_be_on(self, day: Int, boundary: DayBoundary) -> Bool {
  any minute in @earliest..=@latest { boundary.prayer_day(minute) == day }
}

pub type DayOfDeath =
  | known(DayNumber)
  | undecided(first: DayNumber, last: DayNumber)  // It may have been any day from one to the other.
  | forgotten(DayOfYear?)  // It was long ago, and at most its roj and mah are remembered.

pub fn day_of_death(time_of_death: TimeOfDeath, boundary: DayBoundary) -> DayOfDeath {
  // The day is only taken as known if no possible time of death would change it.
  claim if result is :known(day) {
    every minute in time_of_death.earliest..=time_of_death.latest {
      boundary.prayer_day(minute) == day
    }
  }

  // The office is only asked if the time really could change it, and the true day is on offer.
  claim if result is :undecided(first, last) {
    first < last
      and boundary.prayer_day(time_of_death.earliest) == first
      and boundary.prayer_day(time_of_death.latest) == last
      and every minute in time_of_death.earliest..=time_of_death.latest {
        first <= boundary.prayer_day(minute) <= last
      }
  }

  // Every day that's on offer is a possible one, even the middle one of three.
  claim every day: DayNumber {
    time_of_death.may_be_on(day, boundary) == result.may_be_on(day)
  }

  claim result is not :forgotten(_)

  first = boundary.prayer_day(time_of_death.earliest)
  last = boundary.prayer_day(time_of_death.latest)

  // A day between these two begins during the time of death.
  prove every day in first + 1..last { time_of_death.may_be_on(day, boundary) } by {
    spec start = day * minutes_per_day + boundary.start_on(day)
    prove boundary.prayer_day(start) == day
  }

  if first == last { :known(first) } else { :undecided(first, last) }
}

// Returns the first and the last day on which the death may have been, unless it's forgotten.
pub fn DayOfDeath.possible_days(self) -> (DayNumber, DayNumber)? {
  match self {
    :known(day) => (day, day)
    :undecided(first, last) => (first, last)
    :forgotten(_) => none
  }
}

pub spec fn DayOfDeath.may_be_on(self, day: Int) -> Bool {
  @possible_days() is some((first, last)) and first <= day <= last
}

// Says whether the death was on this day or before it, whatever the office decides.
pub spec fn DayOfDeath.is_by(self, day: Int) -> Bool {
  if @possible_days() is some((_, last)) { last <= day } else { true }
}

// Says whether the death may have been on this day or before it.
pub spec fn DayOfDeath.may_be_by(self, day: Int) -> Bool {
  if @possible_days() is some((first, _)) { first <= day } else { true }
}
