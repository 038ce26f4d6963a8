// Reads one of the office's CSV files as a record for each row.
import csv
import ./mistakes { Mistake }
import ./names { Directory }
import ./quotes
import ./splitter { Splitter }

// A row that isn't blank.
pub data Row<T> {
  number: Size,  // The one that a spreadsheet shows beside it.
  content: Content<T>,
}

pub type Content<T> = record(T) | unreadable(why: Text)

pub fn Row.record(self) -> read T {
  match @content {
    :record(record) => record
    :unreadable(why) => fail Mistake { message: why }
  }
}

// Goes on past a row that can't be read, and only fails for a mistake in the header. That has to
// have each of T's columns, apart from the `optional` ones. If each row names one of the
// `calendars`, that helps to tell rows from the lines of an address.
pub fn read<T: csv.Csv + Owned>(
  file: Str,
  text: Str,
  optional: [Str] = [],
  calendars: Directory? = none,
) -> List<Row<T>> {
  var split = Splitter(text, plain_header(file, text, csv.column_names<T>(), optional))
  if split.next() and quotes.has_several_rows(split) {
    fail Mistake { message: "{file}: {quotes.joined_header}" }
  }

  var rows = List<Row<T>>()
  while split.next() {
    rows.push(Row { number: split.row_number, content: content_of<T>(split, optional, calendars) })
  }

  rows
}

fn content_of<T: csv.Csv + Owned>(
  row: Splitter,
  optional: [Str],
  calendars: Directory?,
) -> Content<T> {
  if quotes.joins_rows(row, calendars) { return :unreadable(quotes.joined_rows) }
  record = row.decode<T>(optional) catch mistake { return :unreadable(mistake.message) }
  :record(record)
}

// Returns the file's header as `wanted` spells it, with no names for the columns that aren't
// wanted.
fn plain_header(file: Str, text: Str, wanted: [Text], optional: [Str]) -> List<Text> {
  header = headings(file, text)
  columns = header.map(heading => names.comparable(heading))
  for column in wanted {
    match columns.count(name => name == column) {
      0 if optional.has(column) => check_no_heading_has(file, column, header)
      0 => fail Mistake { message: "{file}: there's no column called '{column}'" }
      1 => {}
      else => fail Mistake { message: "{file}: more than one column is called '{column}'" }
    }
  }

  columns.map(name => if wanted.has(name) { copy name } else { "" })
}

// Returns the header's cells as they were typed, unless it seems to have run into the rows.
fn headings(file: Str, text: Str) -> List<Text> {
  header = splitter.first_row(text) catch error {
    // Once the rows have run together, even their good quotes are out of place.
    for line in text.lines().first_items(error.line) {
      if not line.is_blank() { check_line_endings(file, line) }
    }

    fail Mistake { message: "{file}: {error}" }
  }

  for heading in header { check_line_endings(file, heading) }
  if quotes.has_ditto(header) { fail Mistake { message: "{file}: {quotes.joined_header}" } }
  header
}

// If some other character ends a file's lines, all its rows pass for more headings.
fn check_line_endings(file: Str, header: Str) {
  if header.chars.any(c => names.is_control(c) and c is not '\t' | '\n' | '\r') {
    fail Mistake {
      message: "{file}: the header has a control character or an unusual line break in it, "
        + "so check the file's line endings, which have to be LF or CRLF",
    }
  }
}

// A slip in an optional column's heading would make it an extra column, which nobody reads.
fn check_no_heading_has(file: Str, column: Str, header: [Text]) {
  near = header.filter(heading => names.comparable(heading).contains(column))
  if near.is_empty() { return }
  listed = near.map(heading => "'{heading.trim()}'").join(" and ")
  fail Mistake {
    message: "{file}: there's no column called '{column}', so rename or remove {listed}",
  }
}
