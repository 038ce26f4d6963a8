import ./samples {
  Gap, Padding, civil_day, departed_csv, describe_row, describe_until, families_csv, families_with,
  mistakes_in, padded, read_files, sample_temple,
}

test "the until column is found like any other, and only in departed.csv" {
  header = " Until ,{samples.departed_header}"
  expect families_with("2026-09-30,F1,Jal,2025-01-01,,,,,", header: header)[0].departed[0].until
    == civil_day("2026-09-30")
  expect mistakes_in(families_csv, "until,{header}")
    == "departed.csv: more than one column is called 'until'"
  expect mistakes_in("family,name,calendar,custom,until\nF1,Mistry,Kadmi,Full,May", header) == ""
}

// Returns the `until` of a row that has one under this heading, or else what's said of the file.
fn until_under(heading: Str) -> Text {
  header = "{samples.departed_header.trim()},{heading}\n"
  describe_row("2019-08-13,16:40,,,,,2026-09-30", describe_until, header)
}

test until_under {
  "until\u{a0}"   => "2026-09-30"
  "until\u{200b}" => "2026-09-30"
  "\u{200e}until" => "2026-09-30"
  "untill"        => "departed.csv: there's no column called 'until', so rename or remove 'untill'"
  "Until Date"    => "departed.csv: there's no column called 'until', so rename or remove 'Until Date'"
  "untl"          => "no end"
}

test "a second space doesn't make someone else, and an invisible name is blank" {
  lines = """
    F1,Jal Sam,2025-01-01,12:00,,,,
    F1,Jal  Sam,2025-01-01,12:00,,,,
    F1,\u{200b},2025-01-01,12:00,,,,
    """
  expect families_with(lines) fails Mistake {
    message: """
      departed.csv, row 3: Jal  Sam is already in row 2
      departed.csv, row 4: name: can't be blank, or have a tab or a line break in it
      """,
  }
}

test "a name can't have a line break or a control character from beyond ASCII" {
  inside = each("\u{85}", "\u{9b}", "\u{2028}")
  expect families_with("F1,Rustom{inside}Dinshaw,2024-08-15,12:00,,,,") fails Mistake {
    message: "departed.csv, row 2: name: can't be blank, or have a tab or a line break in it",
  }
}

test "a Gujarati or a Persian name keeps its joiners" {
  name = each("રુસ્\u{200d}તમ અરદેશર", "خدا\u{200c}مراد")
  expect families_with("F1,{name},2020-01-01,12:00,,,,")[0].departed[0].name == name
}

test "every row that has a mistake is reported" {
  lines = """
    F9,Jal,2025-01-01,,,,,
    ,,,,,,,
    F1,Dina,01/02/2025,,,,,
    F1,,2025-01-01,,,,,
    F1,Roda,2025-01-01,,,,,Bhaj
    F1,Sam
    ,,,
    F1,Noshir,2025-01-01,5:30,,,,
    """
  expect families_with(lines) fails Mistake {
    message: """
      departed.csv, row 2: there's no family called 'F9'
      departed.csv, row 4: date: must be a date, such as 2026-01-02
      departed.csv, row 5: name: can't be blank, or have a tab or a line break in it
      departed.csv, row 6: there's no observance called 'Bhaj'
      departed.csv, row 7: a row has a different number of cells than the header, on line 7
      departed.csv, row 9: the time '5:30' isn't like 05:30, 17:30, 23:00-05:00 or unknown
      """,
  }
}

test "a family needs its own id, and a calendar and a custom that exist" {
  more = "f1,Tata,Kadmi,Full\nF5,Tata,Qadimi,Full\nF6,Tata,Kadmi,\n"
  expect mistakes_in(families_csv + more, departed_csv) == """
    families.csv, row 6: the family 'f1' is listed twice
    families.csv, row 7: there's no calendar called 'Qadimi'
    families.csv, row 8: there's no custom called ''
    """
}

test "a spreadsheet's file is read, but not without one of its columns" {
  saved = "\u{feff}Notes,Custom,Calendar,Name,Family \r\npaid,Full,Kadmi,\"Irani, B.\",F2\r\n"
  expect mistakes_in(saved, samples.departed_header) == ""
  expect mistakes_in(families_csv, departed_csv.replace("time", "hour"))
    == "departed.csv: there's no column called 'time'"
  expect mistakes_in("", departed_csv) == "families.csv: there's no column called 'family'"
}

test "a file that has other line endings isn't taken for its header" {
  ending = each("\u{2028}", "\u{2029}", "\u{85}")
  departed = "{samples.until_header.trim()},notes\nF1,Rustom,2025-12-30,10:00,,,,,,\n"
  expect mistakes_in(families_csv, departed.replace("\n", ending))
    == "departed.csv: the header has a control character or an unusual line break in it, "
      + "so check the file's line endings, which have to be LF or CRLF"
}

// Returns the file with the quotes that some programs put around each cell.
fn all_quoted(file: Str) -> Text {
  file.lines().map(line => "\"{line.replace(",", "\",\"")}\"\n").join("")
}

test "whatever control character ends a file's lines, the office is told to look at them" {
  is_quoted = each(false, true)
  last_heading = each("", ",notes", ",until date")
  above = each("", " ,\n")
  files = [families_csv, departed_csv].map(sample => {
    file = sample.replace("\n", "{last_heading}\n")
    if is_quoted { all_quoted(file) } else { file }
  })

  for c in samples.controls.filter(c => c is not '\t' | '\n' | '\r') {
    said = mistakes_in(above + files[0].replace("\n", "{c}"), departed_csv)
    expect said.starts_with("families.csv: ") and said.contains("line endings")
    expect mistakes_in(families_csv, above + files[1].replace("\n", "{c}"))
      == said.replace("families", "departed")
  }
}

// The kinds of line that a generated departed.csv has. NAME stands for one that no other line has.
table Line         | cells: Str                                | outcome: Outcome {
  timed            | "F1,NAME,2025-01-01,12:00,,,,"            | :entered
  undecided        | " f2 ,NAME,1950-01-01,,,,,Baj"            | :entered
  by_roj           | "F3,\"NAME\",,,Behram,Tir,1341,"          | :entered
  decided          | "F1,NAME,2025-08-15,,Hormazd,Fravardin,," | :entered
  two_lines        | "F4,NAME,,\"at\nsea\",Behram,Tir,1341,"   | :entered
  empty            | ""                                        | :ignored
  blank_cells      | " ,,,,,,,"                                | :ignored
  few_blank_cells  | ", ,"                                     | :ignored
  no_family        | ",NAME,2025-01-01,12:00,,,,"              | :refused
  unknown_family   | "F9,NAME,2025-01-01,12:00,,,,"            | :refused
  no_name          | "F1,,2025-01-01,12:00,,,,"                | :refused
  only_observances | ",,,,,,,Baj"                              | :refused
  no_day           | "F1,NAME,,,,,,"                           | :refused
  bad_date         | "F1,NAME,2025-02-29,12:00,,,,"            | :refused
  bad_time         | "F1,NAME,2025-01-01,noon,,,,"             | :refused
  wrong_roj        | "F1,NAME,2025-08-15,,Ram,Fravardin,,"     | :refused
  no_leap_day      | "F3,NAME,,,Avardad-sal-Gah,,1394,"        | :refused
  future           | "F1,NAME,2027-01-10,,,,,"                 | :refused
  early_date       | "F1,NAME,1395-04-20,12:00,,,,"            | :refused
  early_year       | "F3,NAME,,,Behram,Tir,95,"                | :refused
  bad_observance   | "F1,NAME,2025-01-01,12:00,,,,Baj; Bhaj"   | :refused
  too_short        | "F1,NAME,2025-01-01"                      | :refused
  too_long         | "F1,NAME,Jr,2025-01-01,12:00,,,,"         | :refused
  stray_quote      | "F1,NAME \"Jolly,2025-01-01,12:00,,,,"    | :refused
  open_quote       | "F1,\"NAME,2025-01-01,12:00,,,,"          | :refused
  forgotten_year   | "F1,NAME,,,Behram,Tir,unknown,"           | :entered
  forgotten_date   | "F2,NAME,,,,,unknown,usual; Muktad"       | :entered
  dated_unknown    | "F1,NAME,2025-01-01,12:00,,,unknown,"     | :refused
  ended_observance | "F1,NAME,,,Behram,Tir,unknown,Varsi"      | :refused
  nothing_to_keep  | "F1,NAME,,,,,unknown,"                    | :refused
  recurring        | "F1,Same,2025-01-01,12:00,,,,"            | :entered_once
}

type Outcome = entered | entered_once | ignored | refused
type Lines = List<Line> where it.size <= 12

// Reads a file with these lines, and returns those that should be refused.
fn check_lines(lines: [Line], ending: Str) -> Set<Size> {
  var text = "", entered = List<(Size, Text)>(), refused = Set<Size>(), reported = List<Size>()
  for at, line in lines {
    text.add(line.cells.replace("NAME", "Person {at}") + ending)
    match line.outcome {
      :entered => entered.push((at + 2, "Person {at}"))
      :entered_once if not lines[..at].has(line) => entered.push((at + 2, "Same"))
      :entered_once | :refused => _ = refused.add(at)
      :ignored => {}
    }
  }

  families = families_with(text) catch e {
    for message in e.message.lines() {
      number = message.trim_prefix("departed.csv, row ").cut(':').0.to_int()
      reported.push((number else panic("no row is named in: {message}")) - 2)
    }

    expect reported == refused.keys()
    return refused
  }

  expect refused.is_empty()
  expect families.flat_map(family => family.departed.map(each => (each.row, each.name))).sorted()
    == entered
  refused
}

test "each row is one departed or one mistake, and the rest stand once those are cleared" (
  lines: Lines,
  is_from_windows: Bool,
) {
  ending = if is_from_windows { "\r\n" } else { "\n" }
  var cleared: List<Line> = lines
  for at in check_lines(lines, ending) { cleared[at] = :blank_cells }
  expect check_lines(cleared, ending).is_empty()
}

test "each kind of row is read alike between two others" {
  _ = check_lines([:two_lines, each(Line.all), :by_roj, :bad_time], "\n")
}

type Gaps = List<Gap> where 1 <= it.size <= 3

test "names that look alike are the same name, wherever they're compared" (gaps: Gaps) {
  gap = gaps.map(each => each.typed).join("")
  jal = "{gap}Jal{gap}Sam{gap}"
  expect families_with("F1,Jal Sam,2025-01-01,,,,,\nF1,{jal},2025-01-01,,,,,") fails Mistake {
    message: "departed.csv, row 3: {jal.trim()} is already in row 2",
  }

  expect families_with("F1,{gap},2025-01-01,,,,,") fails Mistake { .. }
  expect mistakes_in(families_csv + "F1{gap},Tata,Kadmi,Full", departed_csv).contains("twice")
  expect families_with("F1{gap},Jal,,,Ahunavad{gap}Gatha,,1341,Varsi{gap}Siroza") succeeds

  // A gap that can be seen still counts.
  expect families_with("F1,JalSam,2025-01-01,,,,,\nF1,{jal},2025-01-01,,,,,") succeeds
}

table Invisible | typed: Str {
  nothing       | ""
  zero_width    | "\u{200b}"
  direction     | "\u{200e}"
  soft_hyphen   | "\u{ad}"
  order_mark    | "\u{feff}"
}

// A way to type a word that leaves it the same name.
data Disguise { left: Padding, right: Padding, inside: Invisible, has_capitals: Bool }

fn Disguise.of(self, word: Str) -> Text {
  start = if @has_capitals { word[..2].upper_ascii() } else { copy word[..2] }
  padded("{start}{@inside.typed}{word[2..]}", @left, @right)
}

fn Disguise.of_headings(self, file: Str) -> Text {
  (header, rest) = file.cut('\n')
  "{header.split(',').map(heading => @of(heading)).join(",")}\n{rest else ""}"
}

test "headings that look alike give the same records, in both files" (
  in_families: Disguise,
  in_departed: Disguise,
) {
  temple = sample_temple()
  families = in_families.of_headings(families_csv)
  found = read_files(families, in_departed.of_headings(departed_csv), temple)
  wanted = read_files(families_csv, departed_csv, temple)
  expect found.map(family => (family.label(), family.departed))
    == wanted.map(family => (family.label(), family.departed))
}

table Affix | typed: Str {
  nothing   | ""
  letter    | "l"
  word      | "paid "
  bracket   | " (date)"
  gujarati  | "સુધી"
}

test "a heading with until in it ends the rows or is quoted, unless there's a real one" (
  disguise: Disguise,
  prefix: Affix,
  suffix: Affix,
) {
  heading = "{prefix.typed}{disguise.of("until")}{suffix.typed}"
  if prefix is :nothing and suffix is :nothing {
    expect until_under(heading) == "2026-09-30"
    return
  }

  said = mistakes_in(families_csv, "{samples.departed_header.trim()},untill,notes,{heading}")
  expect said.contains("'untill'") and said.contains("'{heading.trim()}'")
  expect until_under(heading).contains("'{heading.trim()}'")

  row = "2021-01-01,F1,Jal,2020-01-01,12:00,,,,,2026-09-30"
  families = families_with(row, header: "{heading},{samples.until_header}")
  expect families[0].departed[0].until == civil_day("2026-09-30")
  expect mistakes_in("family,name,calendar,custom,{heading}", samples.departed_header) == ""
}
