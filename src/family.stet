// A family and its departed, once their rows have been read and found right.
import time { DayNumber }
import ./almanac { Almanac }
import ./anniversaries { Reckoning }
import ./death { DayOfDeath }
import ./temple { Custom }

pub data Family {
  id: Text,
  name: Text,
  almanac: Frozen<Almanac>,
  custom: Frozen<Custom>,
  departed: List<Departed> = [],
}

pub fn Family.label(self) -> Text { "{@name} ({@id})" }

pub fn Family.reckoning(self, person: Departed) -> Reckoning {
  Reckoning {
    calendar: @almanac.calendar,
    substitutes: @custom.substitutes,
    died: person.died,
    until: person.until,
  }
}

pub data Departed {
  name: Text,
  row: Size,  // The row of departed.csv, as a spreadsheet numbers it.
  died: DayOfDeath,
  observances: Set<Size>,  // Positions in the temple's list.
  until: DayNumber?,       // The last day on which they may be listed.
}
