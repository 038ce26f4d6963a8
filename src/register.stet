// Reads families.csv and departed.csv, which are the office's records.
import csv
import time { DayNumber }
import unicode
import ./almanac { Almanac }
import ./anniversaries { Reckoning }
import ./calendar { Date, Year }
import ./death { DayOfDeath, TimeOfDeath }
import ./names { Directory, Mistake, Name }
import ./rows
import ./temple { Custom, Temple }

pub data Family {
  id: Text,
  name: Text,
  almanac: Frozen<Almanac>,
  custom: Frozen<Custom>,
  departed: List<Departed> = [],
}

pub fn Family.label(self) -> Text { "{@name} ({@id})" }

pub fn Family.reckoning(self, died: DayNumber) -> Reckoning {
  Reckoning { calendar: @almanac.calendar, substitutes: @custom.substitutes, died }
}

pub data Departed {
  name: Text,
  row: Size,  // The row of departed.csv, as a spreadsheet numbers it.
  died: DayOfDeath,
  observances: Set<Size>,  // Positions in the temple's list.
}

data FamilyRow { family: Name, name: Name, calendar: Text, custom: Text }
FamilyRow is csv.Csv

data DepartedRow {
  family: Text,
  name: Name,
  date: time.Date?,
  time: Text,
  roj: Text,
  mah: Text,
  year: Year?,
  observances: Text,
}

DepartedRow is csv.Csv

// Returns the families in the order of their file. No death may be after `today`.
pub fn read_families(
  temple: Temple,
  families_csv: Str,
  departed_csv: Str,
  today: DayNumber,
) -> List<Family> {
  var families = List<Family>(), ids = Directory("family")
  each_row<FamilyRow>("families.csv", families_csv, (row, _) => {
    almanac = temple.almanac(row.calendar)
    custom = temple.custom(row.custom)
    ids.add(row.family)
    families.push(Family { id: row.family, name: row.name, almanac, custom })
  })

  // Names recur within a family, so only the same name on the same day is a repeat.
  var rows_seen = Map<(Size, Text, DayNumber), Size>()
  each_row<DepartedRow>("departed.csv", departed_csv, (row, row_number) => {
    position = ids.find(row.family)
    edit family = families[position]
    died = read_death(row, family)
    (first, last) = died.possible_days()

    // A death before dawn tomorrow would be in today's prayer day, so the civil date counts too.
    earliest = max(first, row.date?.day_number() else first)
    if earliest > today {
      fail Mistake {
        message: "the death is in the future, on {time.Date.from_day_number(earliest)}",
      }
    }

    var first_row = row_number
    for day in first..=last {
      seen = rows_seen.get_or_insert((position, unicode.name_key(row.name), day), row_number)
      first_row = min(first_row, seen)
    }

    if first_row != row_number {
      fail Mistake { message: "{row.name} is already in row {first_row}" }
    }

    observances = read_observances(row.observances, temple, family.custom)
    family.departed.push(Departed { name: row.name, row: row_number, died, observances })
  })

  families
}

// Goes on after a row that has a mistake, and then fails with a line for each.
fn each_row<T: csv.Csv + Owned>(file: Str, text: Str, handle: fn(T, Size) fails Mistake) {
  var mistakes = List<Text>()
  for row in rows.read<T>(file, text) {
    {
      match row.content {
        :record(record) => handle(record, row.number)
        :unreadable(why) => fail Mistake { message: why }
      }
    } catch mistake {
      mistakes.push("{file}, row {row.number}: {mistake.message}")
    }
  }

  if not mistakes.is_empty() { fail Mistake { message: mistakes.join("\n") } }
}

fn read_observances(cell: Str, temple: Temple, custom: Custom) -> Set<Size> {
  if cell.is_empty() { return custom.observances }
  Set.of(cell.split(';').map(name => temple.find_observance(name.trim())))
}

// Says whether the row's roj and mah, and its year if it has one, are those of this day.
spec fn DepartedRow.names(self, day: DayNumber, almanac: Almanac) -> Bool {
  date = almanac.calendar.date_of(day)
  almanac.find_day(@roj, @mah) returns named
    and date.day == named
    and (@year is none or @year == date.year)
}

// Says whether nothing that the row has rules out a death on this day.
spec fn DepartedRow.allows(self, day: DayNumber, family: Family) -> Bool {
  fits_time = if @date is some(date) {
    TimeOfDeath.parse(date, @time) returns time_of_death
      and time_of_death.may_be_on(day, family.custom.day_boundary)
  } else {
    true
  }

  fits_time and (@roj.is_empty() or @names(day, family.almanac))
}

// Says whether the row gives a date, or else a whole date in the family's calendar.
spec fn DepartedRow.is_complete(self) -> Bool {
  if @roj.is_empty() {
    @date is not none and @mah.is_empty() and @year is none
  } else {
    @date is not none or @year is not none
  }
}

// A record has a civil date, or the date in the family's calendar, or both. With both, the roj is
// the office's decision among the days that the civil date and the time allow.
fn read_death(row: DepartedRow, family: Family) -> DayOfDeath {
  // Nothing is guessed. A day is known only if it's the one day that the row allows, and an
  // undecided death keeps every day that it allows.
  claim if succeeds {
    every day: DayNumber {
      row.allows(day, family) == (result.possible_days().0 <= day <= result.possible_days().1)
    }
  }

  // The office's roj settles the day, and nobody is asked to choose among fewer than two.
  claim if succeeds and result is :undecided(first, last) { row.roj.is_empty() and first < last }

  // A row is refused only if it's incomplete, or no day fits it.
  claim if succeeds { row.is_complete() }
  claim every day: DayNumber {
    if row.is_complete() and row.allows(day, family) { succeeds }
  }

  if row.roj.is_empty() and (not row.mah.is_empty() or row.year is not none) {
    fail Mistake { message: "a mah or a year needs a roj" }
  }

  almanac = family.almanac
  date = row.date else {
    year = row.year else fail Mistake { message: "give a date, or else a roj, a mah and a year" }
    return :known(almanac.civil_day(Date { year, day: almanac.find_day(row.roj, row.mah) }))
  }

  died = death.day_of_death(TimeOfDeath.parse(date, row.time), family.custom.day_boundary)
  if row.roj.is_empty() { return died }

  chosen = almanac.find_day(row.roj, row.mah)
  (first, last) = died.possible_days()
  for day in first..=last {
    possible = almanac.calendar.date_of(day)
    if possible.day == chosen and possible.year == (row.year else possible.year) {
      return :known(day)
    }
  }

  fail Mistake {
    message: "the roj, mah or year disagrees with the date and time, which give "
      + possible_dates(died, almanac).join(" or "),
  }
}

fn possible_dates(died: DayOfDeath, almanac: Almanac) -> List<Text> {
  spec days = died.possible_days()
  claim if days.0 <= days.1 { result.size == days.1 - days.0 + 1 }
  claim every day in days.0..=days.1 { result[day - days.0] == almanac.date_name(day) }

  (first, last) = died.possible_days()
  var dates = List<Text>()
  for day in first..=last { dates.push(almanac.date_name(day)) }
  dates
}

// Returns a question for the office about each death whose day is undecided.
pub fn questions(families: [Family]) -> List<Text> {
  claim result.size
    == families.sum(family => family.departed.count(person => person.died is :undecided(..)))

  // Each one is about its own person, in the order of the families and then of their records.
  claim result == families.flat_map(family => {
    undecided = family.departed.filter(person => person.died is :undecided(..))
    undecided.map(person => question(family, person))
  })

  var asked = List<Text>()
  for family in families {
    for person in family.departed {
      if person.died is :undecided(..) { asked.push(question(family, person)) }
    }
  }

  asked
}

fn question(family: Family, person: Departed) -> Text {
  // It gives the row, the person and the family, and offers each day that the death may have been.
  claim result.starts_with(
    "departed.csv, row {person.row}: on which day did {person.name}, of {family.label()}, die?"
  )
  claim if person.died is :undecided(first, last) {
    every day in first..=last { result.contains(family.almanac.date_name(day)) }
  }

  choices = possible_dates(person.died, family.almanac).map(date => "  - {date}\n").join("")
  """
    departed.csv, row {person.row}: on which day did {person.name}, of {family.label()}, die?
    {choices}  Fill in the row's time, or else the roj and mah that the office decides on.

    """
}
