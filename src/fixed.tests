import json
import ./samples { civil_day, sample_temple }

// Returns the days of the year that two ends in temple.json stand for.
fn ends(from: Str, to: Str) -> Text {
  entry = json.decode_strict<FixedEntry>("\{\"from\": {from}, \"to\": {to}, \"after_day\": 4}")
  days = FixedDays(entry) catch e { return e.message }
  "{days.from} to {days.to}"
}

test ends {
  `{"mah": 1, "roj": 1}`, `{"mah": 12, "roj": 30}`             => "0 to 359"
  `{"additional": 5}`, `{"additional": 6}`                     => "364 to 365"
  `{"additional": 1}`, `{"mah": 2, "roj": 7}`                  => "360 to 36"
  `{"additional": 6}`, `{"additional": 6}`                     => "from: only 'to' may be additional day 6"
  `{"mah": 1}`, `{"additional": 1}`                            => "from: give a mah and a roj, or else an additional day"
  `{"additional": 1}`, `{}`                                    => "to: give a mah and a roj, or else an additional day"
  `{"additional": 1}`, `{"mah": 1, "roj": 1, "additional": 1}` => "to: give a mah and a roj, or else an additional day"
}

// Returns the dates of a keeping in the Fasli calendar, whose year 1397 has a leap day.
fn fasli(from: DayOfYear, to: DayOfYear, year: Int) -> Text {
  calendar = sample_temple().almanac("Fasli").calendar
  keeping = FixedDays { from, to, after_day: 1 }.keeping(calendar, year)
  "{time.Date.from_day_number(keeping.first)} to {time.Date.from_day_number(keeping.last)}"
}

test fasli {
  355, 365, 1396 => "2027-03-11 to 2027-03-20"
  355, 365, 1397 => "2028-03-10 to 2028-03-20"
  355, 364, 1397 => "2028-03-10 to 2028-03-19"
  364, 365, 1396 => "2027-03-20 to 2027-03-20"
  364, 0, 1396   => "2027-03-20 to 2027-03-21"
  364, 0, 1397   => "2028-03-19 to 2028-03-21"
  18, 17, 1397   => "2027-04-08 to 2028-04-07"
}

// In the Shahenshahi calendar, the Muktad of 1395 begins on 2026-08-05.
fn first_muktad(died: Str, after_day: AfterDay) -> Int {
  calendar = sample_temple().almanac("Shahenshahi").calendar
  FixedDays { from: 355, to: 365, after_day }.year_one(calendar, civil_day(died))
}

test first_muktad {
  "2026-08-01", 4   => 1395
  "2026-08-02", 4   => 1396
  "2026-08-04", 1   => 1395
  "2026-08-05", 1   => 1396
  "2026-08-05", 365 => 1396
  "2026-08-06", 365 => 1397
}
