// Reads what a row of departed.csv books: its observances, and the date on which they end.
import time { DayNumber }
import ./dating
import ./death { DayOfDeath }
import ./mistakes { Mistake }
import ./names
import ./temple { Custom, Temple }

// The usual observances may include some that don't apply to this death, and so never fall due.
pub fn read_observances(cell: Str, died: DayOfDeath, temple: Temple, custom: Custom) -> Set<Size> {
  if cell.is_empty() { return custom.observances }

  var asked = Set<Size>()
  for name in cell.split(';') {
    // Two names on two lines may spell a third, as Varsi and Siroza do.
    if names.has_control_between_words(name) {
      fail Mistake {
        message: "observances: a name can't have a tab or a line break in it, "
          + "so put ; between two names",
      }
    }

    if names.comparable(name) == "usual" and not temple.has_observance(name) {
      asked.add_all(custom.observances)
      continue
    }

    position = temple.find_observance(name.trim())
    observance = temple.observances[position]
    if not observance.timing.applies_to(died) {
      fail Mistake {
        message: "{observance.name} can't be kept for a death whose {unknown_part(died)} is unknown",
      }
    }

    asked.add(position)
  }

  asked
}

pub spec fn has_something_to_keep(died: DayOfDeath, asked: Set<Size>, temple: Temple) -> Bool {
  died is not :forgotten(_) or any at in asked {
    temple.observances.get(at) is some(observance) and observance.timing.applies_to(died)
  }
}

// The office would otherwise believe that an ancestor is being read who's on no list.
pub fn check_has_something_to_keep(died: DayOfDeath, asked: Set<Size>, temple: Temple) {
  claim succeeds == has_something_to_keep(died, asked, temple)

  if died is :forgotten(_) and not asked.any(at => temple.observances[at].timing.applies_to(died)) {
    fail Mistake {
      message: "there's nothing to keep, since none of the usual observances applies to a death "
        + "whose {unknown_part(died)} is unknown",
    }
  }
}

fn unknown_part(died: DayOfDeath) -> Str {
  if died is :forgotten(none) { "date" } else { "year" }
}

pub fn read_until(cell: Str, died: DayOfDeath) -> DayNumber? {
  // Only a blank cell has no end. A date is refused just if it's before 1500, or before every day
  // on which the death may have been.
  claim if cell.is_empty() {
    succeeds and result is none
  } else if time.Date.parse(cell) is some(date) {
    day = date.day_number()
    succeeds == (day >= dating.start_of_1500() and died.may_be_by(day))
      and if succeeds { result == day }
  } else {
    fails
  }

  claim if fails Mistake(mistake) { mistake.message.contains("until") }

  if cell.is_empty() { return none }
  date = time.Date.parse(cell)
    else fail Mistake { message: "until: must be a date, such as 2026-09-30, or blank" }
  if date < dating.earliest_date { fail Mistake { message: "until: {date} is before 1500" } }
  if died.possible_days() is some((first, _)) and date.day_number() < first {
    fail Mistake { message: "until: {date} is before the day of the death" }
  }

  date.day_number()
}
