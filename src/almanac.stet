// A calendar together with the names of its months (mah) and days (roj).
import json { Json }
import time { DayNumber }
import ./calendar { Calendar, Date, DayOfYear, LeapRule, Reference, days_in_months }
import ./death { DayOfDeath }
import ./mistakes { Mistake }
import ./names { Directory, Name }

// A calendar as temple.json describes it.
pub data Description {
  name: Name,
  reference: Reference,
  leap: Leap?,
  mah_names: MahNames,
  roj_names: RojNames,
  additional_day_names: AdditionalDayNames,
}

pub Description is Json

pub data Leap { rule: LeapRule, day_name: Name }
pub type MahNames = List<Name> where it.size == 12, "must have 12 names"
pub type RojNames = List<Name> where it.size == 30, "must have 30 names"
pub type AdditionalDayNames = List<Name> where it.size == 5, "must have 5 names"

pub type Almanac {
  pub readonly name: Text,
  pub readonly calendar: Calendar,
  mah_names: List<Text>,
  day_names: List<Text>,  // The thirty roj, then the additional days, then any leap day.
  mahs: Directory,
  days: Directory,
}

pub fn Almanac.new(description: Description) -> Almanac {
  var day_names = List<Text>()
  for name in description.roj_names { day_names.push(name) }
  for name in description.additional_day_names { day_names.push(name) }
  if description.leap is some(leap) { day_names.push(leap.day_name) }

  Almanac {
    name: description.name,
    calendar: Calendar(description.reference, description.leap?.rule else :no_leap),
    mahs: Directory("{description.name} mah", description.mah_names),
    days: Directory("{description.name} roj", day_names),
    mah_names: description.mah_names,
    day_names,
  }
}

// Returns a name such as "Roj Behram, Mah Tir" or "Ahunavad Gatha".
pub fn Almanac.day_name(self, day: DayOfYear) -> Text {
  if day >= days_in_months { return @day_names[30 + day - days_in_months] }
  "Roj {@day_names[day % 30]}, Mah {@mah_names[day / 30]}"
}

pub fn Almanac.date_name(self, day: DayNumber) -> Text {
  date = @calendar.date_of(day)
  "{@day_name(date.day)}, {date.year}"
}

// Names each day on which the death may have been.
pub fn Almanac.possible_dates(self, died: DayOfDeath) -> List<Text> {
  claim if died.possible_days() is some((from, to)) and from <= to {
    result.size == to - from + 1
      and every day in from..=to { result[day - from] == @date_name(day) }
  }

  (first, last) = died.possible_days() else return []
  var dates = List<Text>()
  for day in first..=last { dates.push(@date_name(day)) }
  dates
}

// The additional days belong to no month, but registers often put them in the last one.
pub fn Almanac.find_day(self, roj: Str, mah: Str) -> DayOfYear {
  position = @days.find(roj)
  if position >= 30 {
    if not mah.is_empty() and @mahs.find(mah) != 11 {
      fail Mistake { message: "{roj} is an additional day, and isn't in Mah {mah}" }
    }

    return days_in_months + position - 30
  }

  if mah.is_empty() { fail Mistake { message: "Roj {roj} needs a mah" } }
  30 * @mahs.find(mah) + position
}

pub fn Almanac.civil_day(self, date: Date) -> DayNumber {
  @calendar.day_of(date) else {
    is_missing = @calendar.has_year(date.year) and date.day >= @calendar.days_in(date.year)
    reason = if is_missing {
      "isn't in a leap year"
    } else {
      "is outside the civil years 0 to 9999"
    }

    fail Mistake { message: "{@day_name(date.day)}, {date.year} {reason}" }
  }
}
