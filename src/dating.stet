// Settles the day of a death from its row's date, time, roj, mah and year.
import time { DayNumber }
import ./almanac { Almanac }
import ./calendar { Date }
import ./columns { DepartedRow }
import ./death { DayBoundary, DayOfDeath, TimeOfDeath }
import ./mistakes { Mistake }

// An earlier date is a slip in its year. Founders who died centuries ago are still remembered.
pub const earliest_date = time.Date { year: 1500, month: 1, day: 1 }

pub spec fn start_of_1500() -> DayNumber { time.Date { year: 1500, month: 1, day: 1 }.day_number() }

// A forgotten death has no day that could be too early.
pub spec fn is_since_1500(died: DayOfDeath) -> Bool {
  if died.possible_days() is some((first, _)) { first >= start_of_1500() - 1 } else { true }
}

pub fn read_death(row: DepartedRow, almanac: Almanac, boundary: DayBoundary) -> DayOfDeath {
  // A year is forgotten only if the row says so, and never because it's blank.
  claim if succeeds { (result is :forgotten(_)) == (row.year is some(:unknown)) }

  // What's claimed of each kind of row holds here too.
  claim if row.year is some(:unknown) {
    if read_forgotten_death(row, almanac) returns died {
      succeeds and result == died
    } else {
      fails
    }
  } else if read_dated_death(row, almanac, boundary) returns died {
    succeeds and result == died
  } else {
    fails
  }

  if row.year is some(:unknown) {
    read_forgotten_death(row, almanac)
  } else {
    read_dated_death(row, almanac, boundary)
  }
}

fn read_forgotten_death(row: DepartedRow, almanac: Almanac) -> DayOfDeath {
  // The row has no date, and the death has just the roj and mah that it gives, if any.
  claim if row.roj.is_empty() {
    succeeds == (row.date is none and row.mah.is_empty())
      and if succeeds { result is :forgotten(none) }
  } else if almanac.find_day(row.roj, row.mah) returns named {
    succeeds == (row.date is none) and if succeeds { result == :forgotten(named) }
  } else {
    fails
  }

  if row.date is not none {
    fail Mistake { message: "the year can't be unknown in a row that has a date" }
  }

  if not row.roj.is_empty() { return :forgotten(almanac.find_day(row.roj, row.mah)) }
  if not row.mah.is_empty() { fail Mistake { message: "a mah needs a roj" } }
  :forgotten(none)
}

// Says whether the row's roj and mah, and its year if it has one, are those of this day.
spec fn names_day(row: DepartedRow, day: DayNumber, almanac: Almanac) -> Bool {
  date = almanac.calendar.date_of(day)
  almanac.find_day(row.roj, row.mah) returns named
    and date.day == named
    and (row.year is none or row.known_year() == date.year)
}

// Says whether nothing that the row has rules out a death on this day.
spec fn allows(row: DepartedRow, day: DayNumber, almanac: Almanac, boundary: DayBoundary) -> Bool {
  fits_time = if row.date is some(date) {
    TimeOfDeath.parse(date, row.time) returns time_of_death
      and time_of_death.may_be_on(day, boundary)
  } else {
    true
  }

  fits_time and (row.roj.is_empty() or names_day(row, day, almanac))
}

// Says whether the row gives a date, or else a whole date in the family's calendar.
spec fn is_complete(row: DepartedRow) -> Bool {
  if row.roj.is_empty() {
    row.date is not none and row.mah.is_empty() and row.year is none
  } else {
    row.date is not none or row.year is not none
  }
}

// The row's civil date counts if it has one, and otherwise the civil day of its roj, mah and year.
spec fn is_before_1500(row: DepartedRow, almanac: Almanac) -> Bool {
  if row.date is some(date) { return date.day_number() < start_of_1500() }
  is_complete(row) and any day: DayNumber { day < start_of_1500() and names_day(row, day, almanac) }
}

// A record has a civil date, or the date in the family's calendar, or both. With both, the roj is
// the office's decision among the days that the civil date and the time allow.
fn read_dated_death(row: DepartedRow, almanac: Almanac, boundary: DayBoundary) -> DayOfDeath {
  proved require row.year is not some(:unknown)

  // Nothing is guessed. A day is known only if it's the one day that the row allows, and an
  // undecided death keeps every day that it allows.
  claim if succeeds {
    result is not :forgotten(_)
      and every day: DayNumber { allows(row, day, almanac, boundary) == result.may_be_on(day) }
  }

  // The office's roj settles the day, and nobody is asked to choose among fewer than two.
  claim if succeeds and result is :undecided(first, last) { row.roj.is_empty() and first < last }

  // A death before 1500 is refused as that, whatever else is wrong with its date.
  claim if is_before_1500(row, almanac) {
    fails Mistake(mistake) and mistake.message.contains("before 1500")
  }

  claim if succeeds { is_since_1500(result) }

  // A row is refused only if it's incomplete, it's before 1500, or no day fits it.
  claim if succeeds { is_complete(row) }
  claim every day: DayNumber {
    if is_complete(row)
        and not is_before_1500(row, almanac)
        and allows(row, day, almanac, boundary) {
      succeeds
    }
  }

  if is_too_early(row, almanac) {
    fail Mistake { message: "the death is before 1500, so check its year" }
  }

  if row.roj.is_empty() and (not row.mah.is_empty() or row.year is not none) {
    fail Mistake { message: "a mah or a year needs a roj" }
  }

  date = row.date else {
    year = row.known_year()
      else fail Mistake { message: "give a date, or else a roj, a mah and a year" }
    return :known(almanac.civil_day(Date { year, day: almanac.find_day(row.roj, row.mah) }))
  }

  died = death.day_of_death(TimeOfDeath.parse(date, row.time), boundary)
  if row.roj.is_empty() { return died }

  chosen = almanac.find_day(row.roj, row.mah)
  (first, last) = died.possible_days() else panic("a date has possible days")
  for day in first..=last {
    possible = almanac.calendar.date_of(day)
    if possible.day == chosen and possible.year == (row.known_year() else possible.year) {
      return :known(day)
    }
  }

  fail Mistake {
    message: "the roj, mah or year disagrees with the date and time, which give "
      + almanac.possible_dates(died).join(" or "),
  }
}

// With no civil date, this compares in the family's calendar, whose years go back before the
// year 0.
fn is_too_early(row: DepartedRow, almanac: Almanac) -> Bool {
  if row.date is some(date) { return date.day_number() < earliest_date.day_number() }
  year = row.known_year() else return false
  earliest = almanac.calendar.date_of(earliest_date.day_number())
  if row.roj.is_empty() or year > earliest.year { return false }
  year < earliest.year or almanac.find_day(row.roj, row.mah) < earliest.day
}

pub fn check_is_past(died: DayOfDeath, date: time.Date?, today: DayNumber) {
  (first, _) = died.possible_days() else return

  // A death before dawn tomorrow would be in today's prayer day, so the civil date counts too.
  earliest = max(first, date?.day_number() else first)
  if earliest > today {
    fail Mistake { message: "the death is in the future, on {time.Date.from_day_number(earliest)}" }
  }
}
