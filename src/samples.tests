// The sample office, and helpers that several modules' tests share.
import time { DayNumber }
import unicode
import ./book { Book }
import ./family { Departed, Family }
import ./period { Period }
import ./register
import ./temple { Temple }

pub const temple_json: Str = embed "../sample/temple.json"
pub const families_csv: Str = embed "../sample/families.csv"
pub const departed_csv: Str = embed "../sample/departed.csv"
pub const departed_header = "family,name,date,time,roj,mah,year,observances\n"
pub const until_header = "family,name,date,time,roj,mah,year,observances,until\n"

pub const quote_advice =
  "so look for a stray quote. If the quotes are right, put the cell's text on one line."

pub fn sample_temple() -> Temple { Temple.parse(temple_json) }

pub fn civil_day(text: Str) -> DayNumber {
  (time.Date.read(text) else panic("not a date: {text}")).day_number()
}

// No death in a test may be after this.
pub fn today() -> DayNumber { civil_day("2027-01-09") }

pub fn between(first: Str, last: Str) -> Period {
  Period { first: civil_day(first), last: civil_day(last) }
}

pub fn only_day(date: Str) -> Period { between(date, date) }

pub fn civil_year(year: Int) -> Period { between("{year}-01-01", "{year}-12-31") }

pub fn characters(first: u32, last: u32) -> List<Char> {
  var found = List<Char>()
  for code in first..=last {
    if Char.of(code) is some(c) { found.push(c) }
  }

  found
}

pub fn is_control_or_line_break(c: Char) -> Bool {
  unicode.category(c) is :control | :line_separator | :paragraph_separator
}

pub const controls: List<Char> = characters(0, 0xffff).filter(is_control_or_line_break)

// Reads the text of a families.csv and of a departed.csv.
pub fn read_files(families: Str, departed: Str, temple: Temple = sample_temple()) -> List<Family> {
  register.read_families(temple, families, departed, today())
}

// Returns the sample's families, with these rows in place of its departed.csv.
pub fn families_with(
  rows: Str,
  temple: Temple = sample_temple(),
  header: Str = departed_header,
) -> List<Family> {
  read_files(families_csv, header + rows, temple)
}

// Returns what the office is told of the two files, which is nothing if they're accepted.
pub fn mistakes_in(families: Str, departed: Str, temple: Temple = sample_temple()) -> Text {
  _ = read_files(families, departed, temple) catch e { return e.message }
  ""
}

// Reads a row for Jal, of the family F1, that has these cells after his name. Returns what
// `describe` makes of him, or else the mistake.
pub fn describe_row(
  cells: Str,
  describe: fn(Family, Departed) -> Text,
  header: Str = departed_header,
) -> Text {
  families = families_with("F1,Jal,{cells}", header: header) catch e {
    return e.message.trim_prefix("departed.csv, row 2: ")
  }

  describe(families[0], families[0].departed[0])
}

pub fn describe_until(_family: Family, person: Departed) -> Text {
  last = person.until else return "no end"
  "{time.Date.from_day_number(last)}"
}

// What a Book borrows.
pub data Office { temple: Temple, families: List<Family> }

pub fn office_with(
  rows: Str,
  take temple: Temple = sample_temple(),
  header: Str = departed_header,
) -> Office {
  Office { families: families_with(rows, temple, header), temple }
}

pub fn Office.book(self, period: Period) -> Book { Book(@temple, @families, period) }

// Returns the sample's temple with more observances, which come after its own.
pub fn temple_with(observances: Str) -> Temple {
  Temple.parse(temple_json.replace("\n  ],\n  \"customs\"", ", {observances}], \"customs\""))
}

// This runs over New Year, and is only kept twice.
pub const long_muktad: Str = `{"name": "Long Muktad", "when": "years 1-2", "minutes": 20, "fixed":`
  + `{"from": {"mah": 12, "roj": 25}, "to": {"mah": 1, "roj": 7}, "after_day": 4}}`

// Ways to type the gap between two words, which all look alike on a page.
pub table Gap    | typed: Str {
  space          | " "
  no_break       | "\u{a0}"
  then_zero      | " \u{200b}"
  then_joiner    | "\u{200d} "
  then_direction | " \u{200e}"
  then_soft      | "\u{ad} "
}

pub type Padding = List<Gap> where it.size <= 2

pub fn padded(text: Str, left: Padding, right: Padding) -> Text {
  left.map(each => each.typed).join("") + text + right.map(each => each.typed).join("")
}
