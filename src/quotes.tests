import ./samples { families_csv, mistakes_in, quote_advice, read_files, sample_temple }

test "two ditto marks don't hide the rows from one to the other" {
  departed = """
    family,name,date,time,roj,mah,year,observances,notes
    F1,Jal,2025-01-01,12:00,,,,,"
    F1,Dina,2025-01-02,12:00,,,,,paid
    F2,Boman,2025-01-03,12:00,,,,,"
    F9,Roda,2025-01-04,12:00,,,,,
    """
  expect mistakes_in(families_csv, departed) == """
    departed.csv, row 2: a quote joins several rows into one, {quote_advice}
    departed.csv, row 3: there's no family called 'F9'
    """

  families = """
    family,name,town,calendar,custom
    F1,Mistry,",Shahenshahi,Full
    F2,Irani,",Kadmi,Short
    """
  expect mistakes_in(families, samples.departed_header)
    == "families.csv, row 2: a quote joins several rows into one, {quote_advice}"
}

test "ditto marks don't hide a row that's a comma short" {
  departed = """
    family,name,date,time,roj,mah,year,observances,until,notes
    F1,A,2020-01-01,10:00,,,,,,"
    F1,B,2020-02-01,10:00,,,,,"
    """
  expect mistakes_in(families_csv, departed)
    == "departed.csv, row 2: a quote joins several rows into one, {quote_advice}"
}

test "ditto marks don't give a family whose calendar is misspelt the next one's" {
  families = """
    family,name,address,calendar,custom
    F1,Mistry,",Shenshai,Full
    F2,Irani,",Kadmi,Full
    """
  expect mistakes_in(families, samples.departed_header)
    == "families.csv, row 2: a quote joins several rows into one, {quote_advice}"
}

// Calls `check` with quotes put in at each two places below the header.
fn with_two_quotes(text: Str, check: fn(Str)) {
  for first in text.cut('\n').0.size + 1..=text.size {
    for second in first..=text.size {
      check("{text[..first]}\"{text[first..second]}\"{text[second..]}")
    }
  }
}

test "wherever stray quotes are, everyone is read or there's a mistake" {
  temple = sample_temple()
  families = "no,family,name,town,calendar,custom,note\n1,A,M,,Kadmi,Full,\n2,B,I,x,Fasli,Short,y\n"
  with_two_quotes(families, spoiled => {
    found = read_files(spoiled, samples.departed_header, temple) catch _ { return }
    expect found.map(family => family.almanac.name) == ["Kadmi", "Fasli"]
  })

  departed = """
    no,family,name,date,time,roj,mah,year,observances,note
    1,A,Jal,,,Ram,Tir,1341,,

    2,B,Dina,2025-01-02,,,,,Baj,x
    3,A,Sam,,12:00,Din,Tir,1342,,y
    """
  with_two_quotes(departed, spoiled => {
    found = read_files(families, spoiled, temple) catch _ { return }
    expect found.map(family => family.departed.map(person => person.name))
      == [["Jal", "Sam"], ["Dina"]]
  })
}

// What a file that's edited by hand may have in an extra column.
table Jotting  | typed: Str {
  blank        | ""
  ditto        | "\""
  spaced_ditto | "\"  "
  tabbed_ditto | "\"\t"
  two_lines    | "\"Son Jal,\nColaba\""
}

type Slip = no_slip | comma_short | comma_over | misspelt
data HandLine { middle: Jotting, last: Jotting, slip: Slip }
type HandLines = List<HandLine> where 2 <= it.size <= 4

// Returns a file with two extra columns. In `row`, # stands for its number.
fn edited_by_hand(header: Str, row: Str, lines: [HandLine], ending: Str) -> Text {
  var text = ""
  for at, line in lines {
    cells = if at == 0 { copy header } else { row.replace("#", "{at}") }
    spoiled = match line.slip {
      :no_slip => cells
      :comma_short => cells.replace(",@", "@")
      :comma_over => cells.replace(",@", ",,@")
      :misspelt => cells.replace("Kadmi", "Qadimi")
    }

    text.add("{spoiled.replace("@", line.middle.typed)},{line.last.typed}{ending}")
  }

  text
}

test "wherever ditto marks are, and whatever else is amiss, everyone is read or there's a mistake" (
  files: List<HandLines>,
  is_from_windows: Bool,
) {
  temple = sample_temple()
  ending = if is_from_windows { "\r\n" } else { "\n" }
  for lines in files {
    everyone = List.filled_by(lines.size - 1, at => "N{at + 1}")
    families = edited_by_hand("family,name,calendar,custom,@", "F#,N#,Kadmi,Full,@", lines, ending)
    found = read_files(families, samples.departed_header, temple) catch _ { continue }
    expect found.map(family => family.name) == everyone
  }

  for lines in files {
    everyone = List.filled_by(lines.size - 1, at => "N{at + 1}")
    header = "{samples.departed_header.trim()},@"
    departed = edited_by_hand(header, "F1,N#,2020-01-01,10:00,,,,,@", lines, ending)
    found = read_files(families_csv, departed, temple) catch _ { continue }
    expect found[0].departed.map(person => person.name) == everyone
  }
}

test "a note or an address may still have several lines, with commas in them" {
  families = """
    family,name,calendar,custom,address
    F1,Mistry,Kadmi,Full,"Flat 4,
    B Wing, Cusrow Baug, Colaba Causeway, Colaba, Mumbai"
    """
  departed = """
    family,name,date,time,roj,mah,year,observances,notes
    F1,Jal,2025-01-01,12:00,,,,,"Please tell
    Dina, Sam, Roda, Boman and Meher"
    """
  expect mistakes_in(families, departed) == ""
}

test "a real note that looks like two rows is refused, with a way out" {
  departed = """
    family,name,date,time,roj,mah,year,observances,notes
    F1,Rustom,2024-08-15,12:00,,,,,"Son Jal
    Flat 4, 2nd floor, Block C, Cusrow Baug, Causeway, Colaba, Mumbai, 400001, India"
    """
  expect mistakes_in(families_csv, departed)
    == "departed.csv, row 2: a quote joins several rows into one, {quote_advice}"
}

table NoteLine | text: Str {
  empty        | ""
  short        | "Son Jal"
  quoting      | "Called \"Jolly\", at home"
  address      | "Flat 4, 2nd floor, Block C, Cusrow Baug, Causeway, Colaba, Mumbai, 400001, India"
  calendars    | "Was Kadmi, then, from 1990, Fasli, by marriage"
}

type Note = List<NoteLine> where it.size <= 4
type NotePlace = families_header | family | departed_header | departed

// Returns what's said of a small office that has this note in one cell, rightly quoted.
fn mistakes_with_note(note: Str, place: NotePlace) -> Text {
  quoted = "\"{note.replace("\"", "\"\"")}\""
  cells = NotePlace.all.map(each => if each == place { copy quoted } else { "notes" })
  mistakes_in(
    "family,name,calendar,custom,{cells[0]}\nF1,Mistry,Kadmi,Full,{cells[1]}",
    "{samples.departed_header.trim()},{cells[2]}\nF1,Jal,2025-01-01,12:00,,,,,{cells[3]}",
  )
}

test "wherever a real note is, it's accepted, or the office is told what will mend it" (
  note: Note,
  place: NotePlace,
) {
  lines = note.map(line => line.text)
  said = mistakes_with_note(lines.join("\n"), place)
  expect said == "" or said.contains("put the cell's text on one line")
  expect mistakes_with_note(lines.join(" "), place) == ""
}

test "in either file or its header, a note of several lines can't begin as a ditto mark would" {
  place = each(NotePlace.all)
  spaces = each("", "  ", "\t", "\u{a0}")
  for note in ["\nColaba", "\r\nColaba", "\rColaba", ", Jal\nColaba", ",\n"] {
    expect mistakes_with_note(spaces + note, place).ends_with(quote_advice)
  }

  for note in [", Jal", "Jal,\nColaba", "Jal\n\n, Colaba\n", "\",\nColaba"] {
    expect mistakes_with_note(spaces + note, place) == ""
  }
}
