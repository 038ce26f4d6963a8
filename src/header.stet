// Checks the header of one of the office's CSV files, and finds its columns.
import ./mistakes { Mistake }
import ./names
import ./quotes
import ./splitter { Splitter }

// Returns a splitter for the rows below the header, or fails with the header's first mistake. It
// has to have each of the `wanted` columns, apart from the `optional` ones.
pub fn read(file: Str, text: Str, wanted: [Text], optional: [Str]) -> Splitter {
  joined = Mistake { message: "{file}: {quotes.joined_header}" }
  headings = read_headings(file, text)

  // This comes before the columns are looked for, since a ditto mark may have swallowed some.
  if quotes.has_ditto(headings) { fail joined }
  var split = Splitter(text, find_columns(file, headings, wanted, optional))
  if split.next() and quotes.has_several_rows(split) { fail joined }
  split
}

// Returns the header's cells as they were typed, unless the file's line endings are wrong.
fn read_headings(file: Str, text: Str) -> List<Text> {
  headings = splitter.first_row(text) catch error {
    // Once the rows have run together, even their good quotes are out of place.
    for line in text.lines().first_items(error.line) {
      if not line.is_blank() { check_line_endings(file, line) }
    }

    fail Mistake { message: "{file}: {error}" }
  }

  for heading in headings { check_line_endings(file, heading) }
  headings
}

// If some other character ends a file's lines, all its rows pass for more headings.
fn check_line_endings(file: Str, header: Str) {
  if header.chars.any(c => names.is_control(c) and c is not '\t' | '\n' | '\r') {
    fail Mistake {
      message: "{file}: the header has a control character or an unusual line break in it, "
        + "so check the file's line endings, which have to be LF or CRLF",
    }
  }
}

// Returns the headings as `wanted` spells them, with no names for the columns that aren't wanted.
fn find_columns(file: Str, headings: [Text], wanted: [Text], optional: [Str]) -> List<Text> {
  columns = headings.map(heading => names.comparable(heading))
  for column in wanted {
    match columns.count(name => name == column) {
      0 if optional.has(column) => check_no_heading_has(file, column, headings)
      0 => fail Mistake { message: "{file}: there's no column called '{column}'" }
      1 => {}
      else => fail Mistake { message: "{file}: more than one column is called '{column}'" }
    }
  }

  columns.map(name => if wanted.has(name) { copy name } else { "" })
}

// A slip in an optional column's heading would make it an extra column, which nobody reads.
fn check_no_heading_has(file: Str, column: Str, headings: [Text]) {
  near = headings.filter(heading => names.comparable(heading).contains(column))
  if near.is_empty() { return }
  listed = near.map(heading => "'{heading.trim()}'").join(" and ")
  fail Mistake {
    message: "{file}: there's no column called '{column}', so rename or remove {listed}",
  }
}
