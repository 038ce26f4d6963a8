// Reads families.csv and departed.csv, which are the office's records.
import time { DayNumber }
import ./almanac { Almanac }
import ./calendar { Date }
import ./columns { DepartedRow, FamilyRow }
import ./death { DayBoundary, DayOfDeath, TimeOfDeath }
import ./family { Departed, Family }
import ./mistakes { Mistake }
import ./names { Directory }
import ./repeats { RowsSeen }
import ./rows { Row }
import ./temple { Custom, Temple }

fn departed_rows(text: Str) -> List<Row<DepartedRow>> {
  rows.read<DepartedRow>("departed.csv", text, optional: ["until"])
}

// Why a row can't be entered.
data Refusal { row: Size, why: Text }

// Returns the families in the order of their file. No death may be after `today`.
pub fn read_families(
  temple: Temple,
  families_csv: Str,
  departed_csv: Str,
  today: DayNumber,
) -> List<Family> {
  // If no mistake is reported, each row that isn't blank gives one family or one departed, as that
  // row describes them, and there are no others.
  claim if succeeds {
    are_as_listed(result, rows.read<FamilyRow>("families.csv", families_csv), temple)
  }

  claim if succeeds {
    every number: Size {
      departed_from(result, number)
        == departed_rows(departed_csv).count(row => row.number == number)
    }
  }

  claim if succeeds { are_as_written(result, departed_rows(departed_csv), temple) }

  // Nobody's prayers are counted from before the prayer day in which 1500 began.
  claim if succeeds { are_since_1500(result) }

  // No refusal is left out of the report.
  claim after enter_families(_, _, _, _) returned refusals { report(_, refusals) called }
  claim after enter_departed(_, _, _, _, _) returned refusals { report(_, refusals) called }
  claim if succeeds { report never failed }

  var families = List<Family>(), ids = Directory("family")
  family_rows = rows.read<FamilyRow>("families.csv", families_csv)
  report("families.csv", enter_families(edit families, edit ids, family_rows, temple))

  records = departed_rows(departed_csv)
  report("departed.csv", enter_departed(edit families, ids, records, temple, today))
  families
}

spec fn start_of_1500() -> DayNumber { time.Date { year: 1500, month: 1, day: 1 }.day_number() }

spec fn are_since_1500(families: [Family]) -> Bool {
  every family in families {
    every person in family.departed { is_since_1500(person.died) }
  }
}

// A forgotten death has no day that could be too early.
spec fn is_since_1500(died: DayOfDeath) -> Bool {
  if died.possible_days() is some((first, _)) { first >= start_of_1500() - 1 } else { true }
}

// Fails with a line for each refusal, if there are any.
fn report(file: Str, refusals: [Refusal]) {
  claim succeeds == refusals.is_empty()
  claim if fails Mistake(mistake) {
    every refusal in refusals {
      mistake.message.contains("{file}, row {refusal.row}: {refusal.why}")
    }
  }

  lines = refusals.map(refusal => "{file}, row {refusal.row}: {refusal.why}")
  if not lines.is_empty() { fail Mistake { message: lines.join("\n") } }
}

spec fn is_directory_of(ids: Directory, families: [Family]) -> Bool {
  every name: Text {
    if ids.find(name) returns at {
      families.get(at) is some(family) and names.comparable(family.id) == names.comparable(name)
    }
  }
}

// Each family has its own row's id, name, calendar and custom.
spec fn are_as_listed(families: [Family], file: [Row<FamilyRow>], temple: Temple) -> Bool {
  families.size == file.size and every at, family in families {
    file[at].content is :record(record)
      and (record.family, record.name) == (family.id, family.name)
      and (temple.almanac(record.calendar) returns almanac and identical(almanac, family.almanac))
      and (temple.custom(record.custom) returns custom and identical(custom, family.custom))
  }
}

fn enter_families(
  edit families: List<Family>,
  edit ids: Directory,
  file: [Row<FamilyRow>],
  temple: Temple,
) -> List<Refusal> {
  proved require families.is_empty() and ids.size() == 0

  // Each row becomes exactly one family or one refusal.
  claim families.size + result.size == file.size
  claim if result.is_empty() { are_as_listed(families, file, temple) }
  claim every family in families { family.departed.is_empty() }
  claim is_directory_of(ids, families)

  var refusals = List<Refusal>()
  for done, row in file {
    invariant ids.size() == families.size and is_directory_of(ids, families)

    // Until a row is refused, the families line up with the rows that are done.
    invariant if refusals.is_empty() { are_as_listed(families, file[..done], temple) }

    {
      row.check_is_single(line => names_a_calendar(line, temple))
      record = row.record()
      almanac = temple.almanac(record.calendar)
      custom = temple.custom(record.custom)
      ids.add(record.family)
      families.push(Family { id: record.family, name: record.name, almanac, custom })
    } catch mistake {
      refusals.push(Refusal { row: row.number, why: mistake.message })
    }
  }

  refusals
}

// This tells a family's row from a line of an address, which may have as many commas.
fn names_a_calendar(line: Str, temple: Temple) -> Bool {
  line.split(',').any(cell => temple.has_almanac(cell.replace("\"", "")))
}

// The number of departed, in all the families, who were entered from this row.
spec fn departed_from(families: [Family], number: Int) -> Int {
  families.sum(family => family.departed.count(person => person.row == number))
}

// Each of the departed is in the family that their row names, with its name, day, observances and
// `until`. A forgotten year has something to keep.
spec fn are_as_written(families: [Family], file: [Row<DepartedRow>], temple: Temple) -> Bool {
  every family in families {
    every person in family.departed {
      any row in file {
        describes(row, person, family.id, family.almanac, family.custom, temple)
      }
    }
  }
}

spec fn describes(
  row: Row<DepartedRow>,
  person: Departed,
  family_id: Str,
  almanac: Almanac,
  custom: Custom,
  temple: Temple,
) -> Bool {
  :record(record) = row.content else return false
  row.number == person.row
    and names.comparable(record.family) == names.comparable(family_id)
    and record.name == person.name
    and (read_death(record, almanac, custom.day_boundary) returns died and died == person.died)
    and (read_observances(record.observances, person.died, temple, custom) returns asked
      and identical(asked, person.observances))
    and (read_until(record.until, person.died) returns until and until == person.until)
    and has_something_to_keep(person.died, person.observances, temple)
}

fn enter_departed(
  edit families: List<Family>,
  ids: Directory,
  file: [Row<DepartedRow>],
  temple: Temple,
  today: DayNumber,
) -> List<Refusal> {
  proved require is_directory_of(ids, families)
  proved require every family in families { family.departed.is_empty() }

  // Each row becomes exactly one departed or one refusal.
  claim every number: Size {
    departed_from(families, number) + result.count(refusal => refusal.row == number)
      == file.count(row => row.number == number)
  }

  claim are_as_written(families, file, temple)
  claim are_since_1500(families)

  // Nothing else about a family changes.
  claim families.size == old families.size and every at, family in families {
    identical(family, Family { ..(old families)[at], departed: family.departed })
  }

  var refusals = List<Refusal>(), rows_seen = RowsSeen()
  for done, row in file {
    invariant is_directory_of(ids, families)
    invariant are_as_written(families, file, temple)
    invariant are_since_1500(families)
    invariant every number: Size {
      departed_from(families, number) + refusals.count(refusal => refusal.row == number)
        == file[..done].count(each => each.number == number)
    }

    {
      row.check_is_single(_ => true)
      record = row.record()
      position = ids.find(record.family)
      family = families[position]
      died = read_death(record, family.almanac, family.custom.day_boundary)
      check_is_past(died, record.date, today)

      // This comes first so that a mistake in the rest of the row doesn't hide a repeat of it.
      rows_seen.add(row.number, position, record.name, died, family.almanac.calendar)
      person = read_departed(row, died, family.custom, temple)
      families[position].departed.push(person)
    } catch mistake {
      refusals.push(Refusal { row: row.number, why: mistake.message })
    }
  }

  refusals
}

// Reads the rest of a row, once its day of death has been read.
fn read_departed(
  row: Row<DepartedRow>,
  died: DayOfDeath,
  custom: Custom,
  temple: Temple,
) -> Departed {
  record = row.record()
  observances = read_observances(record.observances, died, temple, custom)
  check_has_something_to_keep(died, observances, temple)
  until = read_until(record.until, died)
  Departed { name: record.name, row: row.number, died, observances, until }
}

fn check_is_past(died: DayOfDeath, date: time.Date?, today: DayNumber) {
  (first, _) = died.possible_days() else return

  // A death before dawn tomorrow would be in today's prayer day, so the civil date counts too.
  earliest = max(first, date?.day_number() else first)
  if earliest > today {
    fail Mistake { message: "the death is in the future, on {time.Date.from_day_number(earliest)}" }
  }
}

// The usual observances may include some that don't apply to this death, and so never fall due.
fn read_observances(cell: Str, died: DayOfDeath, temple: Temple, custom: Custom) -> Set<Size> {
  if cell.is_empty() { return custom.observances }

  var asked = Set<Size>()
  for name in cell.split(';') {
    // Two names on two lines may spell a third, as Varsi and Siroza do.
    if names.has_control_between_words(name) {
      fail Mistake {
        message: "observances: a name can't have a tab or a line break in it, "
          + "so put ; between two names",
      }
    }

    if names.comparable(name) == "usual" and not temple.has_observance(name) {
      asked.add_all(custom.observances)
      continue
    }

    position = temple.find_observance(name.trim())
    observance = temple.observances[position]
    if not observance.timing.applies_to(died) {
      fail Mistake {
        message: "{observance.name} can't be kept for a death whose {unknown_part(died)} is unknown",
      }
    }

    asked.add(position)
  }

  asked
}

spec fn has_something_to_keep(died: DayOfDeath, asked: Set<Size>, temple: Temple) -> Bool {
  died is not :forgotten(_) or any at in asked {
    temple.observances.get(at) is some(observance) and observance.timing.applies_to(died)
  }
}

// The office would otherwise believe that an ancestor is being read who's on no list.
fn check_has_something_to_keep(died: DayOfDeath, asked: Set<Size>, temple: Temple) {
  claim succeeds == has_something_to_keep(died, asked, temple)

  if died is :forgotten(_) and not asked.any(at => temple.observances[at].timing.applies_to(died)) {
    fail Mistake {
      message: "there's nothing to keep, since none of the usual observances applies to a death "
        + "whose {unknown_part(died)} is unknown",
    }
  }
}

fn unknown_part(died: DayOfDeath) -> Str {
  if died is :forgotten(none) { "date" } else { "year" }
}

fn read_until(cell: Str, died: DayOfDeath) -> DayNumber? {
  // Only a blank cell has no end. A date is refused just if it's before 1500, or before every day
  // on which the death may have been.
  claim if cell.is_empty() {
    succeeds and result is none
  } else if time.Date.parse(cell) is some(date) {
    day = date.day_number()
    succeeds == (day >= start_of_1500() and died.may_be_by(day)) and if succeeds { result == day }
  } else {
    fails
  }

  claim if fails Mistake(mistake) { mistake.message.contains("until") }

  if cell.is_empty() { return none }
  date = time.Date.parse(cell)
    else fail Mistake { message: "until: must be a date, such as 2026-09-30, or blank" }
  if date < earliest_date { fail Mistake { message: "until: {date} is before 1500" } }
  if died.possible_days() is some((first, _)) and date.day_number() < first {
    fail Mistake { message: "until: {date} is before the day of the death" }
  }

  date.day_number()
}

// Says whether the row's roj and mah, and its year if it has one, are those of this day.
spec fn names_day(row: DepartedRow, day: DayNumber, almanac: Almanac) -> Bool {
  date = almanac.calendar.date_of(day)
  almanac.find_day(row.roj, row.mah) returns named
    and date.day == named
    and (row.year is none or row.known_year() == date.year)
}

// Says whether nothing that the row has rules out a death on this day.
spec fn allows(row: DepartedRow, day: DayNumber, almanac: Almanac, boundary: DayBoundary) -> Bool {
  fits_time = if row.date is some(date) {
    TimeOfDeath.parse(date, row.time) returns time_of_death
      and time_of_death.may_be_on(day, boundary)
  } else {
    true
  }

  fits_time and (row.roj.is_empty() or names_day(row, day, almanac))
}

// Says whether the row gives a date, or else a whole date in the family's calendar.
spec fn is_complete(row: DepartedRow) -> Bool {
  if row.roj.is_empty() {
    row.date is not none and row.mah.is_empty() and row.year is none
  } else {
    row.date is not none or row.year is not none
  }
}

// The row's civil date counts if it has one, and otherwise the civil day of its roj, mah and year.
spec fn is_before_1500(row: DepartedRow, almanac: Almanac) -> Bool {
  if row.date is some(date) { return date.day_number() < start_of_1500() }
  is_complete(row) and any day: DayNumber { day < start_of_1500() and names_day(row, day, almanac) }
}

fn read_death(row: DepartedRow, almanac: Almanac, boundary: DayBoundary) -> DayOfDeath {
  // A year is forgotten only if the row says so, and never because it's blank.
  claim if succeeds { (result is :forgotten(_)) == (row.year is some(:unknown)) }

  // What's claimed of each kind of row holds here too.
  claim if row.year is some(:unknown) {
    if read_forgotten_death(row, almanac) returns died {
      succeeds and result == died
    } else {
      fails
    }
  } else if read_dated_death(row, almanac, boundary) returns died {
    succeeds and result == died
  } else {
    fails
  }

  if row.year is some(:unknown) {
    read_forgotten_death(row, almanac)
  } else {
    read_dated_death(row, almanac, boundary)
  }
}

fn read_forgotten_death(row: DepartedRow, almanac: Almanac) -> DayOfDeath {
  // The row has no date, and the death has just the roj and mah that it gives, if any.
  claim if row.roj.is_empty() {
    succeeds == (row.date is none and row.mah.is_empty())
      and if succeeds { result is :forgotten(none) }
  } else if almanac.find_day(row.roj, row.mah) returns named {
    succeeds == (row.date is none) and if succeeds { result == :forgotten(named) }
  } else {
    fails
  }

  if row.date is not none {
    fail Mistake { message: "the year can't be unknown in a row that has a date" }
  }

  if not row.roj.is_empty() { return :forgotten(almanac.find_day(row.roj, row.mah)) }
  if not row.mah.is_empty() { fail Mistake { message: "a mah needs a roj" } }
  :forgotten(none)
}

// A record has a civil date, or the date in the family's calendar, or both. With both, the roj is
// the office's decision among the days that the civil date and the time allow.
fn read_dated_death(row: DepartedRow, almanac: Almanac, boundary: DayBoundary) -> DayOfDeath {
  proved require row.year is not some(:unknown)

  // Nothing is guessed. A day is known only if it's the one day that the row allows, and an
  // undecided death keeps every day that it allows.
  claim if succeeds {
    result is not :forgotten(_)
      and every day: DayNumber { allows(row, day, almanac, boundary) == result.may_be_on(day) }
  }

  // The office's roj settles the day, and nobody is asked to choose among fewer than two.
  claim if succeeds and result is :undecided(first, last) { row.roj.is_empty() and first < last }

  // A death before 1500 is refused as that, whatever else is wrong with its date.
  claim if is_before_1500(row, almanac) {
    fails Mistake(mistake) and mistake.message.contains("before 1500")
  }

  claim if succeeds { is_since_1500(result) }

  // A row is refused only if it's incomplete, it's before 1500, or no day fits it.
  claim if succeeds { is_complete(row) }
  claim every day: DayNumber {
    if is_complete(row)
        and not is_before_1500(row, almanac)
        and allows(row, day, almanac, boundary) {
      succeeds
    }
  }

  if is_too_early(row, almanac) {
    fail Mistake { message: "the death is before 1500, so check its year" }
  }

  if row.roj.is_empty() and (not row.mah.is_empty() or row.year is not none) {
    fail Mistake { message: "a mah or a year needs a roj" }
  }

  date = row.date else {
    year = row.known_year()
      else fail Mistake { message: "give a date, or else a roj, a mah and a year" }
    return :known(almanac.civil_day(Date { year, day: almanac.find_day(row.roj, row.mah) }))
  }

  died = death.day_of_death(TimeOfDeath.parse(date, row.time), boundary)
  if row.roj.is_empty() { return died }

  chosen = almanac.find_day(row.roj, row.mah)
  (first, last) = died.possible_days() else panic("a date has possible days")
  for day in first..=last {
    possible = almanac.calendar.date_of(day)
    if possible.day == chosen and possible.year == (row.known_year() else possible.year) {
      return :known(day)
    }
  }

  fail Mistake {
    message: "the roj, mah or year disagrees with the date and time, which give "
      + almanac.possible_dates(died).join(" or "),
  }
}

// An earlier date is a slip in its year. Founders who died centuries ago are still remembered.
const earliest_date = time.Date { year: 1500, month: 1, day: 1 }

// With no civil date, this compares in the family's calendar, whose years go back before the
// year 0.
fn is_too_early(row: DepartedRow, almanac: Almanac) -> Bool {
  if row.date is some(date) { return date.day_number() < earliest_date.day_number() }
  year = row.known_year() else return false
  earliest = almanac.calendar.date_of(earliest_date.day_number())
  if row.roj.is_empty() or year > earliest.year { return false }
  year < earliest.year or almanac.find_day(row.roj, row.mah) < earliest.day
}
