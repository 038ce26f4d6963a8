import ./samples { departed_csv, families_csv, families_with, mistakes_in }

test "every row that has a mistake is reported" {
  lines = """
    F9,Jal,2025-01-01,,,,,
    ,,,,,,,
    F1,Dina,01/02/2025,,,,,
    F1,,2025-01-01,,,,,
    F1,Roda,2025-01-01,,,,,Bhaj
    F1,Sam
    ,,,
    F1,Noshir,2025-01-01,5:30,,,,
    """
  expect families_with(lines) fails Mistake {
    message: """
      departed.csv, row 2: there's no family called 'F9'
      departed.csv, row 4: date: must be a date, such as 2026-01-02
      departed.csv, row 5: name: can't be blank, or have a tab or a line break in it
      departed.csv, row 6: there's no observance called 'Bhaj'
      departed.csv, row 7: a row has a different number of cells than the header, on line 7
      departed.csv, row 9: the time '5:30' isn't like 05:30, 17:30, 23:00-05:00 or unknown
      """,
  }
}

test "a family needs its own id, and a calendar and a custom that exist" {
  more = "f1,Tata,Kadmi,Full\nF5,Tata,Qadimi,Full\nF6,Tata,Kadmi,\n"
  expect mistakes_in(families_csv + more, departed_csv) == """
    families.csv, row 6: the family 'f1' is listed twice
    families.csv, row 7: there's no calendar called 'Qadimi'
    families.csv, row 8: there's no custom called ''
    """
}

// The kinds of line that a generated departed.csv has. NAME stands for one that no other line has.
table Line         | cells: Str                                | outcome: Outcome {
  timed            | "F1,NAME,2025-01-01,12:00,,,,"            | :entered
  undecided        | " f2 ,NAME,1950-01-01,,,,,Baj"            | :entered
  by_roj           | "F3,\"NAME\",,,Behram,Tir,1341,"          | :entered
  decided          | "F1,NAME,2025-08-15,,Hormazd,Fravardin,," | :entered
  two_lines        | "F4,NAME,,\"at\nsea\",Behram,Tir,1341,"   | :entered
  empty            | ""                                        | :ignored
  blank_cells      | " ,,,,,,,"                                | :ignored
  few_blank_cells  | ", ,"                                     | :ignored
  no_family        | ",NAME,2025-01-01,12:00,,,,"              | :refused
  unknown_family   | "F9,NAME,2025-01-01,12:00,,,,"            | :refused
  no_name          | "F1,,2025-01-01,12:00,,,,"                | :refused
  only_observances | ",,,,,,,Baj"                              | :refused
  no_day           | "F1,NAME,,,,,,"                           | :refused
  bad_date         | "F1,NAME,2025-02-29,12:00,,,,"            | :refused
  bad_time         | "F1,NAME,2025-01-01,noon,,,,"             | :refused
  wrong_roj        | "F1,NAME,2025-08-15,,Ram,Fravardin,,"     | :refused
  no_leap_day      | "F3,NAME,,,Avardad-sal-Gah,,1394,"        | :refused
  future           | "F1,NAME,2027-01-10,,,,,"                 | :refused
  early_date       | "F1,NAME,1395-04-20,12:00,,,,"            | :refused
  early_year       | "F3,NAME,,,Behram,Tir,95,"                | :refused
  bad_observance   | "F1,NAME,2025-01-01,12:00,,,,Baj; Bhaj"   | :refused
  too_short        | "F1,NAME,2025-01-01"                      | :refused
  too_long         | "F1,NAME,Jr,2025-01-01,12:00,,,,"         | :refused
  stray_quote      | "F1,NAME \"Jolly,2025-01-01,12:00,,,,"    | :refused
  open_quote       | "F1,\"NAME,2025-01-01,12:00,,,,"          | :refused
  forgotten_year   | "F1,NAME,,,Behram,Tir,unknown,"           | :entered
  forgotten_date   | "F2,NAME,,,,,unknown,usual; Muktad"       | :entered
  dated_unknown    | "F1,NAME,2025-01-01,12:00,,,unknown,"     | :refused
  ended_observance | "F1,NAME,,,Behram,Tir,unknown,Varsi"      | :refused
  nothing_to_keep  | "F1,NAME,,,,,unknown,"                    | :refused
  recurring        | "F1,Same,2025-01-01,12:00,,,,"            | :entered_once
}

type Outcome = entered | entered_once | ignored | refused
type Lines = List<Line> where it.size <= 12

// Reads a file with these lines, and returns those that should be refused.
fn check_lines(lines: [Line], ending: Str) -> Set<Size> {
  var text = "", entered = List<(Size, Text)>(), refused = Set<Size>(), reported = List<Size>()
  for at, line in lines {
    text.add(line.cells.replace("NAME", "Person {at}") + ending)
    match line.outcome {
      :entered => entered.push((at + 2, "Person {at}"))
      :entered_once if not lines[..at].has(line) => entered.push((at + 2, "Same"))
      :entered_once | :refused => _ = refused.add(at)
      :ignored => {}
    }
  }

  families = families_with(text) catch e {
    for message in e.message.lines() {
      number = message.trim_prefix("departed.csv, row ").cut(':').0.to_int()
      reported.push((number else panic("no row is named in: {message}")) - 2)
    }

    expect reported == refused.keys()
    return refused
  }

  expect refused.is_empty()
  expect families.flat_map(family => family.departed.map(each => (each.row, each.name))).sorted()
    == entered
  refused
}

test "each row is one departed or one mistake, and the rest stand once those are cleared" (
  lines: Lines,
  is_from_windows: Bool,
) {
  ending = if is_from_windows { "\r\n" } else { "\n" }
  var cleared: List<Line> = lines
  for at in check_lines(lines, ending) { cleared[at] = :blank_cells }
  expect check_lines(cleared, ending).is_empty()
}

test "each kind of row is read alike between two others" {
  _ = check_lines([:two_lines, each(Line.all), :by_roj, :bad_time], "\n")
}
