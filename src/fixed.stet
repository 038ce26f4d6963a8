// Observances such as Muktad, which are on the same days of the family's calendar each year,
// whatever the day of the death.
import json { Json }
import time { DayNumber }
import ./anniversaries { RojNumber }
import ./calendar { Calendar, DayOfYear, days_in_months, leap_day }
import ./death { DayOfDeath }
import ./mistakes { Mistake }

// Fixed days as temple.json describes them.
pub data FixedEntry { from: End, to: End, after_day: AfterDay }

pub FixedEntry is Json

pub data End { mah: MahNumber?, roj: RojNumber?, additional: AdditionalNumber? }
pub type MahNumber = Int where 1 <= it <= 12
pub type AdditionalNumber = Int where 1 <= it <= 6
pub type AfterDay = Int where 1 <= it <= 365

fn End.day_of_year(self) -> DayOfYear {
  match (@mah, @roj, @additional) {
    (some(mah), some(roj), none) => 30 * (mah - 1) + roj - 1
    (none, none, some(additional)) => days_in_months + additional - 1
    else => fail Mistake { message: "give a mah and a roj, or else an additional day" }
  }
}

// If `to` is the leap day, a year without one ends the day before.
pub data FixedDays { from: DayOfYear, to: DayOfYear, after_day: AfterDay } where from != leap_day

pub fn FixedDays.new(entry: FixedEntry) -> FixedDays {
  from = mistakes.checking("from", () => entry.from.day_of_year())
  to = mistakes.checking("to", () => entry.to.day_of_year())
  if from == leap_day {
    fail Mistake { message: "from: only 'to' may be additional day 6" }
  }

  FixedDays { from, to, after_day: entry.after_day }
}

// The civil days of one keeping, which may run beyond the years 0 to 9999.
pub data Keeping { first: Int, last: Int }

pub spec fn Keeping.has(self, day: Int) -> Bool { @first <= day <= @last }

// If `day` is in a keeping, returns the year in which that began. This is the rule as a priest
// would check it, by reading the calendar on that day.
pub spec fn FixedDays.year_kept(self, calendar: Calendar, day: DayNumber) -> Int? {
  date = calendar.date_of(day)
  if @from <= @to {
    return if @from <= date.day <= @to { date.year } else { none }
  }

  if date.day >= @from { date.year } else if date.day <= @to { date.year - 1 } else { none }
}

// Returns the keeping that begins in one of the calendar's years.
pub fn FixedDays.keeping(self, calendar: Calendar, year: Int) -> Keeping {
  require calendar.has_year(year), calendar.has_year(year + 1)
  claim every day: DayNumber { result.has(day) == (@year_kept(calendar, day) == year) }

  last_year = if @to < @from { year + 1 } else { year }
  Keeping {
    first: calendar.new_year(year) + @from,
    last: calendar.new_year(last_year) + min(@to, calendar.days_in(last_year) - 1),
  }
}

// Returns the calendar's year in which the keeping that's year 1 begins.
pub fn FixedDays.year_one(self, calendar: Calendar, died: DayNumber) -> Int {
  // That keeping and the later ones begin after day `after_day`, the death being day 1.
  claim every year: Int {
    if calendar.has_year(year) {
      (year >= result) == (calendar.new_year(year) + @from - died + 1 > @after_day)
    }
  }

  var year: Int = calendar.date_of(died).year
  while calendar.new_year(year) + @from < died + @after_day { year += 1 }
  year
}

// Returns none if that depends on the office's decision. A later death never has an earlier year 1,
// so the first and the last possible day settle it. A forgotten death is before every keeping.
pub fn FixedDays.agreed_year_one(self, calendar: Calendar, died: DayOfDeath) -> Int? {
  (first, last) = died.possible_days() else return calendar.first_year
  year = @year_one(calendar, first)
  if @year_one(calendar, last) == year { year } else { none }
}
