// Reads the `year` of a row of departed.csv, which is a number or the word "unknown".
import csv
import ./calendar { Year }

pub type YearCell = unknown | number(Int)
pub type YearOfDeath = YearCell where is_year(it), "must be -10020 to 20019"

fn is_year(cell: YearCell) -> Bool { cell is not :number(number) or Year.of(number) is not none }

pub YearCell is Shown {
  fn text(self) -> Text {
    if self is :number(number) { "{number}" } else { "unknown" }
  }
}

pub YearCell is FromText {
  misfit = "must be a whole number"

  fn read(text: Str) -> YearCell? {
    if text.equals_no_case_ascii("unknown") { :unknown } else { :number(try whole_number(text)) }
  }
}

data NumberRow { number: Int }
NumberRow is csv.Csv

// A spreadsheet may save 1341 as 1341.0 or 1.341e+3. The csv package knows those spellings, but
// only reads them in a column of numbers, which can't also hold the word "unknown". So a cell that
// isn't a plain number is given to the package as a file of one such column.
fn whole_number(cell: Str) -> Int? {
  if cell.to_int() is some(number) { return number }
  var file = csv.Writer.for_programs(',')
  file.write_header<NumberRow>()
  file.write_row([cell])
  csv.decode<NumberRow>(file.take_text(), ',').first()?.number catch _ { none }
}

test whole_number {
  "1341"     => 1341
  "1341.0"   => 1341
  "1.341e+3" => 1341
  "1341.5"   => none
  "1,341"    => none
}
