// Reads families.csv and departed.csv, which are the office's records.
import time { DayNumber }
import ./almanac { Almanac }
import ./booking
import ./columns { DepartedRow, FamilyRow }
import ./dating
import ./death { DayOfDeath }
import ./family { Departed, Family }
import ./mistakes { Mistake }
import ./names { Directory }
import ./repeats { RowsSeen }
import ./rows { Row }
import ./temple { Custom, Temple }

fn family_rows(text: Str, temple: Temple) -> List<Row<FamilyRow>> {
  rows.read<FamilyRow>("families.csv", text, calendars: temple.almanac_names)
}

fn departed_rows(text: Str) -> List<Row<DepartedRow>> {
  rows.read<DepartedRow>("departed.csv", text, optional: ["until"])
}

// Why a row can't be entered.
data Refusal { row: Size, why: Text }

// Returns the families in the order of their file. No death may be after `today`.
pub fn read_families(
  temple: Temple,
  families_csv: Str,
  departed_csv: Str,
  today: DayNumber,
) -> List<Family> {
  // If no mistake is reported, each row that isn't blank gives one family or one departed, as that
  // row describes them, and there are no others.
  claim if succeeds {
    are_as_listed(result, family_rows(families_csv, temple), temple)
  }

  claim if succeeds {
    every number: Size {
      departed_from(result, number)
        == departed_rows(departed_csv).count(row => row.number == number)
    }
  }

  claim if succeeds { are_as_written(result, departed_rows(departed_csv), temple) }

  // Nobody's prayers are counted from before the prayer day in which 1500 began.
  claim if succeeds { are_since_1500(result) }

  // No refusal is left out of the report.
  claim after enter_families(_, _, _, _) returned refusals { report(_, refusals) called }
  claim after enter_departed(_, _, _, _, _) returned refusals { report(_, refusals) called }
  claim if succeeds { report never failed }

  var families = List<Family>(), ids = Directory("family")
  listed = family_rows(families_csv, temple)
  report("families.csv", enter_families(edit families, edit ids, listed, temple))

  records = departed_rows(departed_csv)
  report("departed.csv", enter_departed(edit families, ids, records, temple, today))
  families
}

spec fn are_since_1500(families: [Family]) -> Bool {
  every family in families {
    every person in family.departed { dating.is_since_1500(person.died) }
  }
}

// Fails with a line for each refusal, if there are any.
fn report(file: Str, refusals: [Refusal]) {
  claim succeeds == refusals.is_empty()
  claim if fails Mistake(mistake) {
    every refusal in refusals {
      mistake.message.contains("{file}, row {refusal.row}: {refusal.why}")
    }
  }

  lines = refusals.map(refusal => "{file}, row {refusal.row}: {refusal.why}")
  if not lines.is_empty() { fail Mistake { message: lines.join("\n") } }
}

spec fn is_directory_of(ids: Directory, families: [Family]) -> Bool {
  every name: Text {
    if ids.find(name) returns at {
      families.get(at) is some(family) and names.comparable(family.id) == names.comparable(name)
    }
  }
}

// Each family has its own row's id, name, calendar and custom.
spec fn are_as_listed(families: [Family], file: [Row<FamilyRow>], temple: Temple) -> Bool {
  families.size == file.size and every at, family in families {
    file[at].content is :record(record)
      and (record.family, record.name) == (family.id, family.name)
      and (temple.almanac(record.calendar) returns almanac and identical(almanac, family.almanac))
      and (temple.custom(record.custom) returns custom and identical(custom, family.custom))
  }
}

fn enter_families(
  edit families: List<Family>,
  edit ids: Directory,
  file: [Row<FamilyRow>],
  temple: Temple,
) -> List<Refusal> {
  proved require families.is_empty() and ids.size() == 0

  // Each row becomes exactly one family or one refusal.
  claim families.size + result.size == file.size
  claim if result.is_empty() { are_as_listed(families, file, temple) }
  claim every family in families { family.departed.is_empty() }
  claim is_directory_of(ids, families)

  var refusals = List<Refusal>()
  for done, row in file {
    invariant ids.size() == families.size and is_directory_of(ids, families)

    // Until a row is refused, the families line up with the rows that are done.
    invariant if refusals.is_empty() { are_as_listed(families, file[..done], temple) }

    {
      record = row.record()
      almanac = temple.almanac(record.calendar)
      custom = temple.custom(record.custom)
      ids.add(record.family)
      families.push(Family { id: record.family, name: record.name, almanac, custom })
    } catch mistake {
      refusals.push(Refusal { row: row.number, why: mistake.message })
    }
  }

  refusals
}

// The number of departed, in all the families, who were entered from this row.
spec fn departed_from(families: [Family], number: Int) -> Int {
  families.sum(family => family.departed.count(person => person.row == number))
}

// Each of the departed is in the family that their row names, with its name, day, observances and
// `until`. A forgotten year has something to keep.
spec fn are_as_written(families: [Family], file: [Row<DepartedRow>], temple: Temple) -> Bool {
  every family in families {
    every person in family.departed {
      any row in file {
        describes(row, person, family.id, family.almanac, family.custom, temple)
      }
    }
  }
}

spec fn describes(
  row: Row<DepartedRow>,
  person: Departed,
  family_id: Str,
  almanac: Almanac,
  custom: Custom,
  temple: Temple,
) -> Bool {
  :record(record) = row.content else return false
  row.number == person.row
    and names.comparable(record.family) == names.comparable(family_id)
    and record.name == person.name
    and (dating.read_death(record, almanac, custom.day_boundary) returns died
      and died == person.died)
    and (booking.read_observances(record.observances, person.died, temple, custom) returns asked
      and identical(asked, person.observances))
    and (booking.read_until(record.until, person.died) returns until and until == person.until)
    and booking.has_something_to_keep(person.died, person.observances, temple)
}

fn enter_departed(
  edit families: List<Family>,
  ids: Directory,
  file: [Row<DepartedRow>],
  temple: Temple,
  today: DayNumber,
) -> List<Refusal> {
  proved require is_directory_of(ids, families)
  proved require every family in families { family.departed.is_empty() }

  // Each row becomes exactly one departed or one refusal.
  claim every number: Size {
    departed_from(families, number) + result.count(refusal => refusal.row == number)
      == file.count(row => row.number == number)
  }

  claim are_as_written(families, file, temple)
  claim are_since_1500(families)

  // Nothing else about a family changes.
  claim families.size == old families.size and every at, family in families {
    identical(family, Family { ..(old families)[at], departed: family.departed })
  }

  var refusals = List<Refusal>(), rows_seen = RowsSeen()
  for done, row in file {
    invariant is_directory_of(ids, families)
    invariant are_as_written(families, file, temple)
    invariant are_since_1500(families)
    invariant every number: Size {
      departed_from(families, number) + refusals.count(refusal => refusal.row == number)
        == file[..done].count(each => each.number == number)
    }

    {
      record = row.record()
      position = ids.find(record.family)
      family = families[position]
      died = dating.read_death(record, family.almanac, family.custom.day_boundary)
      dating.check_is_past(died, record.date, today)

      // This comes first so that a mistake in the rest of the row doesn't hide a repeat of it.
      rows_seen.add(row.number, position, record.name, died, family.almanac.calendar)
      person = read_departed(row, died, family.custom, temple)
      families[position].departed.push(person)
    } catch mistake {
      refusals.push(Refusal { row: row.number, why: mistake.message })
    }
  }

  refusals
}

// Reads the rest of a row, once its day of death has been read.
fn read_departed(
  row: Row<DepartedRow>,
  died: DayOfDeath,
  custom: Custom,
  temple: Temple,
) -> Departed {
  record = row.record()
  observances = booking.read_observances(record.observances, died, temple, custom)
  booking.check_has_something_to_keep(died, observances, temple)
  until = booking.read_until(record.until, died)
  Departed { name: record.name, row: row.number, died, observances, until }
}
