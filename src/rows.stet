// Reads one of the office's CSV files as a record for each row.
import csv
import ./mistakes { Mistake }
import ./names
import ./splitter { Splitter }

// A row that isn't blank.
pub data Row<T> {
  number: Size,  // The one that a spreadsheet shows beside it.
  content: Content<T>,
  wide_lines: List<Text>,  // If it has several lines, those with enough commas for a whole row.
}

pub type Content<T> = record(T) | unreadable(why: Text)

pub fn Row.record(self) -> read T {
  match @content {
    :record(record) => record
    :unreadable(why) => fail Mistake { message: why }
  }
}

// Quotes that seem to join rows may be around a real note, and the file can't show which.
const quote_advice =
  "so look for a stray quote. If the quotes are right, put the cell's text on one line."

const joined_rows = "a quote joins several rows into one, {quote_advice}"
const joined_header = "a quote joins the header to a row, {quote_advice}"

// Two stray quotes, such as ditto marks, make one valid cell of all that's between them. So a row
// is refused if more than one of its lines could be a row by itself.
pub fn Row.check_is_single(self, is_like_row: fn(Str) -> Bool) {
  if @wide_lines.count(line => is_like_row(line)) > 1 { fail Mistake { message: joined_rows } }
}

// Says whether the cell has several lines, and its opening quote could be a cell by itself. That's
// refused too, since a row that has another slip may not look like one.
fn opens_with_ditto(cell: Str) -> Bool {
  line_end = cell.find_in(line_breaks) else return false
  cell[..line_end].cut(',').0.is_blank()
}

const line_breaks = ascii_set("\r\n")

// Goes on past a row that can't be read, and only fails for a mistake in the header. That has to
// have each of T's columns, apart from the `optional` ones.
pub fn read<T: csv.Csv + Owned>(file: Str, text: Str, optional: [Str] = []) -> List<Row<T>> {
  var split = Splitter(text, plain_header(file, text, csv.column_names<T>(), optional))
  if split.next() and wide_lines(split).size > 1 {
    fail Mistake { message: "{file}: {joined_header}" }
  }

  var rows = List<Row<T>>()
  while split.next() {
    content = content_of<T>(split, optional)
    rows.push(Row { number: split.row_number, content, wide_lines: wide_lines(split) })
  }

  rows
}

fn content_of<T: csv.Csv + Owned>(split: Splitter, optional: [Str]) -> Content<T> {
  if (split.cells() else []).any(opens_with_ditto) { return :unreadable(joined_rows) }
  record = split.decode<T>(optional) catch mistake { return :unreadable(mistake.message) }
  :record(record)
}

fn wide_lines(split: Splitter) -> List<Text> {
  raw = split.typed()
  if not raw.has('\n') { return [] }
  lines = raw.utf8_lossy().lines().map(line => copy line)
  lines.filter(line => line.split(',').count() >= split.column_count())
}

// Returns the file's header as `wanted` spells it, with no names for the columns that aren't
// wanted.
fn plain_header(file: Str, text: Str, wanted: [Text], optional: [Str]) -> List<Text> {
  header = headings(file, text)
  columns = header.map(heading => names.comparable(heading))
  for column in wanted {
    match columns.count(name => name == column) {
      0 if optional.has(column) => check_no_heading_has(file, column, header)
      0 => fail Mistake { message: "{file}: there's no column called '{column}'" }
      1 => {}
      else => fail Mistake { message: "{file}: more than one column is called '{column}'" }
    }
  }

  columns.map(name => if wanted.has(name) { copy name } else { "" })
}

// Returns the header's cells as they were typed, unless it seems to have run into the rows.
fn headings(file: Str, text: Str) -> List<Text> {
  header = splitter.first_row(text) catch error {
    // Once the rows have run together, even their good quotes are out of place.
    for line in text.lines().first_items(error.line) {
      if not line.is_blank() { check_line_endings(file, line) }
    }

    fail Mistake { message: "{file}: {error}" }
  }

  for heading in header { check_line_endings(file, heading) }
  if header.any(opens_with_ditto) { fail Mistake { message: "{file}: {joined_header}" } }
  header
}

// If some other character ends a file's lines, all its rows pass for more headings.
fn check_line_endings(file: Str, header: Str) {
  if header.chars.any(c => names.is_control(c) and c is not '\t' | '\n' | '\r') {
    fail Mistake {
      message: "{file}: the header has a control character or an unusual line break in it, "
        + "so check the file's line endings, which have to be LF or CRLF",
    }
  }
}

// A slip in an optional column's heading would make it an extra column, which nobody reads.
fn check_no_heading_has(file: Str, column: Str, header: [Text]) {
  near = header.filter(heading => names.comparable(heading).contains(column))
  if near.is_empty() { return }
  listed = near.map(heading => "'{heading.trim()}'").join(" and ")
  fail Mistake {
    message: "{file}: there's no column called '{column}', so rename or remove {listed}",
  }
}
