// Reads temple.json, which has the calendars and the priests' rules.
import json { Json }
import scan
import ./almanac { Almanac, Description }
import ./anniversaries { LeapDayChoice, RojNumber, Substitutes }
import ./death { DayBoundary }
import ./fixed { FixedDays, FixedEntry }
import ./mistakes { Mistake }
import ./names { Directory, Name }
import ./timing { Timing }

data TempleFile {
  name: Name,
  calendars: Calendars,
  day_boundaries: List<BoundaryEntry>,
  observances: List<ObservanceEntry>,
  customs: List<CustomEntry>,
}

TempleFile is Json

type Calendars = List<Description> where it.size > 0, "must have at least one calendar"
data BoundaryEntry { name: Name, day_begins: Map<Text, Text> }

data ObservanceEntry {
  name: Name,
  when: Text,
  minutes: u16,
  per: Per = :person,
  fixed: FixedEntry?,
}

data CustomEntry {
  name: Name,
  day_boundary: Text,
  monthly_roj_for_additional_days: RojNumber,
  missing_leap_day: LeapDayChoice,
  observances: List<Text>,
}

// `minutes` is how much of the priests' time it takes, for each person or for each family.
pub data Observance { name: Text, timing: Timing, minutes: u16, per: Per }

pub type Per = person | family

pub data Custom {
  name: Text,
  day_boundary: DayBoundary,
  substitutes: Substitutes,
  observances: Set<Size>,  // Positions in the temple's list, for a record that names none itself.
}

pub type Temple {
  pub readonly name: Text,
  pub readonly almanacs: List<Frozen<Almanac>>,
  pub readonly observances: List<Observance>,
  pub readonly almanac_names: Directory,
  customs: List<Frozen<Custom>>,
  observance_names: Directory,
  custom_names: Directory,
}

pub fn Temple.parse(text: Str) -> Temple {
  file = json.decode_strict<TempleFile>(text) catch e {
    place = if e.offset is some(at) { "line {scan.position(text, at).line}: " } else { "" }
    fail Mistake { message: "{place}{e}" }
  }

  observance_names = Directory("observance", file.observances.map(entry => entry.name))
  Temple {
    name: file.name,
    almanac_names: Directory("calendar", file.calendars.map(description => description.name)),
    custom_names: Directory("custom", file.customs.map(entry => entry.name)),
    almanacs: file.calendars.map(description => Frozen.of(Almanac(description))),
    observances: file.observances.map(read_observance),
    customs: read_customs(file, observance_names),
    observance_names,
  }
}

fn read_observance(entry: ObservanceEntry) -> Observance {
  mistakes.checking("observance {entry.name}", () => {
    if entry.name.has(';') {
      fail Mistake { message: "the records use ; to separate these names" }
    }

    fixed_days = mistakes.checking("fixed", () => entry.fixed.map(days => FixedDays(days)))
    timing = Timing.parse(entry.when, fixed_days)
    Observance { name: entry.name, timing, minutes: entry.minutes, per: entry.per }
  })
}

fn read_customs(file: TempleFile, observance_names: Directory) -> List<Frozen<Custom>> {
  boundary_names = Directory("day boundary", file.day_boundaries.map(entry => entry.name))
  boundaries = file.day_boundaries.map(entry => {
    mistakes.checking("day boundary {entry.name}", () => DayBoundary(entry.day_begins))
  })

  file.customs.map(entry => mistakes.checking("custom {entry.name}", () => {
    Frozen.of(Custom {
      name: entry.name,
      day_boundary: boundaries[boundary_names.find(entry.day_boundary)],
      substitutes: Substitutes {
        monthly_roj_for_additional_days: entry.monthly_roj_for_additional_days,
        missing_leap_day: entry.missing_leap_day,
      },
      observances: Set.of(entry.observances.map(name => observance_names.find(name))),
    })
  }))
}

pub fn Temple.almanac(self, name: Str) -> Frozen<Almanac> { @almanacs[@almanac_names.find(name)] }

pub fn Temple.custom(self, name: Str) -> Frozen<Custom> { @customs[@custom_names.find(name)] }

pub fn Temple.find_observance(self, name: Str) -> Size { @observance_names.find(name) }

pub fn Temple.has_observance(self, name: Str) -> Bool { @observance_names.has(name) }
