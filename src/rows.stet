// Reads one of the office's CSV files as a record for each row.
import csv
import ./header
import ./mistakes { Mistake }
import ./names { Directory }
import ./quotes
import ./splitter { Splitter }

// A row that isn't blank.
pub data Row<T> {
  number: Size,  // The one that a spreadsheet shows beside it.
  content: Content<T>,
}

pub type Content<T> = record(T) | unreadable(why: Text)

pub fn Row.record(self) -> read T {
  match @content {
    :record(record) => record
    :unreadable(why) => fail Mistake { message: why }
  }
}

// Goes on past a row that can't be read, and only fails for a mistake in the header. That has to
// have each of T's columns, apart from the `optional` ones. If each row names one of the
// `calendars`, that helps to tell rows from the lines of an address.
pub fn read<T: csv.Csv + Owned>(
  file: Str,
  text: Str,
  optional: [Str] = [],
  calendars: Directory? = none,
) -> List<Row<T>> {
  var split = header.read(file, text, csv.column_names<T>(), optional)
  var rows = List<Row<T>>()
  while split.next() {
    rows.push(Row { number: split.row_number, content: content_of<T>(split, optional, calendars) })
  }

  rows
}

fn content_of<T: csv.Csv + Owned>(
  row: Splitter,
  optional: [Str],
  calendars: Directory?,
) -> Content<T> {
  if quotes.joins_rows(row, calendars) { return :unreadable(quotes.joined_rows) }
  record = row.decode<T>(optional) catch mistake { return :unreadable(mistake.message) }
  :record(record)
}
