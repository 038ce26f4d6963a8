import ./samples {
  Padding, civil_day, departed_csv, describe_row, describe_until, families_csv, families_with,
  mistakes_in, padded, quote_advice, read_files, sample_temple,
}

test "a spreadsheet's file is read, but not without one of its columns" {
  saved = "\u{feff}Notes,Custom,Calendar,Name,Family \r\npaid,Full,Kadmi,\"Irani, B.\",F2\r\n"
  expect mistakes_in(saved, samples.departed_header) == ""
  expect mistakes_in(families_csv, departed_csv.replace("time", "hour"))
    == "departed.csv: there's no column called 'time'"
  expect mistakes_in("", departed_csv) == "families.csv: there's no column called 'family'"
}

table Invisible | typed: Str {
  nothing       | ""
  zero_width    | "\u{200b}"
  direction     | "\u{200e}"
  soft_hyphen   | "\u{ad}"
  order_mark    | "\u{feff}"
}

// A way to type a word that leaves it the same name.
data Disguise { left: Padding, right: Padding, inside: Invisible, has_capitals: Bool }

fn Disguise.of(self, word: Str) -> Text {
  start = if @has_capitals { word[..2].upper_ascii() } else { copy word[..2] }
  padded("{start}{@inside.typed}{word[2..]}", @left, @right)
}

fn Disguise.of_headings(self, file: Str) -> Text {
  (header, rest) = file.cut('\n')
  "{header.split(',').map(heading => @of(heading)).join(",")}\n{rest else ""}"
}

test "headings that look alike give the same records, in both files" (
  in_families: Disguise,
  in_departed: Disguise,
) {
  temple = sample_temple()
  families = in_families.of_headings(families_csv)
  found = read_files(families, in_departed.of_headings(departed_csv), temple)
  wanted = read_files(families_csv, departed_csv, temple)
  expect found.map(family => (family.label(), family.departed))
    == wanted.map(family => (family.label(), family.departed))
}

test "the until column is found like any other, and only in departed.csv" {
  header = " Until ,{samples.departed_header}"
  expect families_with("2026-09-30,F1,Jal,2025-01-01,,,,,", header: header)[0].departed[0].until
    == civil_day("2026-09-30")
  expect mistakes_in(families_csv, "until,{header}")
    == "departed.csv: more than one column is called 'until'"
  expect mistakes_in("family,name,calendar,custom,until\nF1,Mistry,Kadmi,Full,May", header) == ""
}

// Returns the `until` of a row that has one under this heading, or else what's said of the file.
fn until_under(heading: Str) -> Text {
  header = "{samples.departed_header.trim()},{heading}\n"
  describe_row("2019-08-13,16:40,,,,,2026-09-30", describe_until, header)
}

test until_under {
  "until\u{a0}"   => "2026-09-30"
  "until\u{200b}" => "2026-09-30"
  "\u{200e}until" => "2026-09-30"
  "untill"        => "departed.csv: there's no column called 'until', so rename or remove 'untill'"
  "Until Date"    => "departed.csv: there's no column called 'until', so rename or remove 'Until Date'"
  "untl"          => "no end"
}

table Affix | typed: Str {
  nothing   | ""
  letter    | "l"
  word      | "paid "
  bracket   | " (date)"
  gujarati  | "સુધી"
}

test "a heading with until in it ends the rows or is quoted, unless there's a real one" (
  disguise: Disguise,
  prefix: Affix,
  suffix: Affix,
) {
  heading = "{prefix.typed}{disguise.of("until")}{suffix.typed}"
  if prefix is :nothing and suffix is :nothing {
    expect until_under(heading) == "2026-09-30"
    return
  }

  said = mistakes_in(families_csv, "{samples.departed_header.trim()},untill,notes,{heading}")
  expect said.contains("'untill'") and said.contains("'{heading.trim()}'")
  expect until_under(heading).contains("'{heading.trim()}'")

  row = "2021-01-01,F1,Jal,2020-01-01,12:00,,,,,2026-09-30"
  families = families_with(row, header: "{heading},{samples.until_header}")
  expect families[0].departed[0].until == civil_day("2026-09-30")
  expect mistakes_in("family,name,calendar,custom,{heading}", samples.departed_header) == ""
}

test "a file that has other line endings isn't taken for its header" {
  ending = each("\u{2028}", "\u{2029}", "\u{85}")
  departed = "{samples.until_header.trim()},notes\nF1,Rustom,2025-12-30,10:00,,,,,,\n"
  expect mistakes_in(families_csv, departed.replace("\n", ending))
    == "departed.csv: the header has a control character or an unusual line break in it, "
      + "so check the file's line endings, which have to be LF or CRLF"
}

// Returns the file with the quotes that some programs put around each cell.
fn all_quoted(file: Str) -> Text {
  file.lines().map(line => "\"{line.replace(",", "\",\"")}\"\n").join("")
}

test "whatever control character ends a file's lines, the office is told to look at them" {
  is_quoted = each(false, true)
  last_heading = each("", ",notes", ",until date")
  above = each("", " ,\n")
  files = [families_csv, departed_csv].map(sample => {
    file = sample.replace("\n", "{last_heading}\n")
    if is_quoted { all_quoted(file) } else { file }
  })

  for c in samples.controls.filter(c => c is not '\t' | '\n' | '\r') {
    said = mistakes_in(above + files[0].replace("\n", "{c}"), departed_csv)
    expect said.starts_with("families.csv: ") and said.contains("line endings")
    expect mistakes_in(families_csv, above + files[1].replace("\n", "{c}"))
      == said.replace("families", "departed")
  }
}

fn said_of_header(header: Str) -> Text { mistakes_in(header, samples.departed_header) }

test "a header's line endings come first, then ditto marks, its columns, and lines like rows" {
  ditto = "\"\nx\""
  like_rows = "\"a,b,c,d,e\nf,g,h,i,j\""
  joined = "families.csv: a quote joins the header to a row, {quote_advice}"
  expect said_of_header("family,name,calendar,\u{85},{ditto}").contains("line endings")
  expect said_of_header("family,name,calendar,{ditto}") == joined
  expect said_of_header("family,name,calendar,{like_rows}")
    == "families.csv: there's no column called 'custom'"
  expect said_of_header("family,name,calendar,custom,{like_rows}") == joined
}
