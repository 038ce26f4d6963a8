// Notices where stray quotes have joined rows. Two quotes, such as ditto marks, make one valid cell
// of all that's between them, and the rows in it would be lost in silence. But a real note or
// address may have several lines too. So a row or a header is refused just if it has one of two
// signs:
//
// - More than one of its lines could be a row by itself.
// - A cell of several lines opens as a ditto mark would. This catches the rows that have another
//   slip too, and so don't look like rows.
import ./names { Directory }
import ./splitter { Splitter }

// The quotes may be around a real note after all, and the file can't show which.
const advice =
  "so look for a stray quote. If the quotes are right, put the cell's text on one line."

pub const joined_rows = "a quote joins several rows into one, {advice}"
pub const joined_header = "a quote joins the header to a row, {advice}"

pub fn joins_rows(row: Splitter, calendars: Directory?) -> Bool {
  has_several_rows(row, calendars) or has_ditto(row.cells() else [])
}

// A line could be a row if it has enough commas. An address may have that many, so where there are
// `calendars`, as in the rows of families.csv, the line also has to name one.
pub fn has_several_rows(row: Splitter, calendars: Directory? = none) -> Bool {
  if not row.typed().has('\n') { return false }
  row.typed().utf8_lossy().lines().count(line => {
    line.split(',').count() >= row.column_count()
      and if calendars is some(known) { names_one_of(known, line) } else { true }
  }) > 1
}

fn names_one_of(calendars: Directory, line: Str) -> Bool {
  line.split(',').any(cell => calendars.has(cell.replace("\"", "")))
}

// Says whether a cell has several lines, and an opening quote that could be a cell by itself.
pub fn has_ditto(cells: [Text]) -> Bool {
  cells.any(cell => cell.find_in(line_breaks) is some(end) and cell[..end].cut(',').0.is_blank())
}

const line_breaks = ascii_set("\r\n")
