// Splits a CSV file into rows and cells. It skips blank rows, and goes on past a malformed one.
import csv
import ./mistakes { Mistake }

// The methods describe the row that `next` last moved to.
pub type Splitter {
  pub readonly row_number: Size = 0,  // The one that a spreadsheet shows beside the row.
  malformed: Malformed? = none,
  reader: csv.LineReader,
  lines: List<Str>,
  lines_read: Size = 0,
  breaks_in_cells: Size = 0,
}

// A row that has too few or too many cells still has them, but one with a misplaced quote has none.
data Malformed { error: csv.ParseError, cells: List<Text>? }

// The reader can't rename columns, so it's given a header of `columns`, and takes the file's own
// for the first row. That extra line is why 1 is taken from its line numbers.
pub fn Splitter.new(text: Str, columns: [Text]) -> Splitter {
  from text

  var reader = csv.named_line_reader(',')
  reader.reread_after_error = true  // A stray quote then costs only its own line.
  reader.max_row_bytes = Size.largest()
  _ = reader.add_line(columns.join(","))
  Splitter { reader, lines: text.lines() }
}

// Moves to the next row that isn't blank, and says whether there was one.
pub fn Splitter.next(edit self) -> Bool {
  while @feed_reader() is some(step) {
    if step is :need_input { continue }
    @row_number = @reader.line - 1 - @breaks_in_cells
    @breaks_in_cells += @typed().count(byte => byte == '\n')
    @malformed = if step is :invalid(kind) { @describe_malformed(kind) } else { none }

    // A blank row may have any number of cells, which the reader takes for an error.
    if not (@cells() is some(cells) and is_blank(cells)) { return true }
  }

  false
}

// Returns none at the end of the file.
fn Splitter.feed_reader(edit self) -> csv.LineResult? {
  if @reader.reread_next() is some(again) { return again }
  if @lines.get(@lines_read) is some(line) {
    @lines_read += 1
    return @reader.add_line(line)
  }

  if @reader.is_mid_row() { @reader.end() } else { none }
}

// The reader doesn't give the cells of a row that it refuses, so that row is parsed again.
fn Splitter.describe_malformed(self, kind: csv.ErrorKind) -> Malformed {
  Malformed {
    error: csv.ParseError { line: @reader.error_line() - 1, kind },
    cells: first_row(@reader.raw_lines().utf8_lossy()) catch _ { none },
  }
}

// Returns the row as the file has it, with its quotes.
pub fn Splitter.typed(self) -> [u8] { @reader.raw_lines().trim_end() }

pub fn Splitter.column_count(self) -> Size { @reader.names.size }

// Returns none if the row can't be split into cells.
pub fn Splitter.cells(self) -> [Text]? {
  malformed = @malformed else return @reader.row
  try malformed.cells
}

// The `optional` columns may be missing from the file.
pub fn Splitter.decode<T: csv.Csv + Owned>(self, optional: [Str]) -> T {
  if @malformed is some(malformed) { fail Mistake { message: "{malformed.error}" } }
  options = csv.RecordOptions { trim_cells: true, allow_missing: optional }
  @reader.decode<T>(options) catch error {
    fail Mistake { message: "{error.column}: {error.message}" }
  }
}

// Returns the cells of the first row that isn't blank, if there is one.
pub fn first_row(text: Str) -> List<Text> {
  var reader = csv.reader(text, ',')
  while reader.next() {
    if not is_blank(reader.row) { return reader.row }
  }

  []
}

fn is_blank(cells: [Text]) -> Bool { cells.all(cell => cell.is_blank()) }
