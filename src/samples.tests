// The sample office, and helpers that several modules' tests share.
import time { DayNumber }
import ./register { Family }
import ./temple { Temple }

pub const temple_json: Str = embed "../sample/temple.json"
pub const families_csv: Str = embed "../sample/families.csv"
pub const departed_csv: Str = embed "../sample/departed.csv"
pub const departed_header = "family,name,date,time,roj,mah,year,observances\n"

pub fn sample_temple() -> Temple { Temple.parse(temple_json) }

pub fn civil_day(text: Str) -> DayNumber {
  (time.Date.read(text) else panic("not a date: {text}")).day_number()
}

// Returns the sample's families, with these rows in place of its departed.csv.
pub fn families_with(rows: Str, temple: Temple = sample_temple()) -> List<Family> {
  today = civil_day("2027-01-09")
  register.read_families(temple, families_csv, departed_header + rows, today)
}
