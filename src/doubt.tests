import ./questions
import ./samples { civil_day, civil_year, office_with }

// Returns the days of 2026 whose lists have a warning, once for each warning.
fn warned_on(row: Str, header: Str = samples.departed_header) -> Text {
  office = office_with(row, header: header)
  book = office.book(civil_year(2026))
  var dates = List<Text>()
  for day in book.period.first..=book.period.last {
    for _ in book.list(day).warnings { dates.push("{time.Date.from_day_number(day)}") }
  }

  dates.join(" ")
}

// The sun rises at 06:43 on 31 March and at 06:34 on 1 April, so 06:40-06:35 spans three days.
test warned_on {
  "F1,Jal,2026-01-05,,,,,Sarosh; Uthamna"          => "2026-01-04 2026-01-05 2026-01-06 2026-01-07"
  "F1,Jal,1926-06-10,,,,,"                         => "2026-05-15 2026-05-16"
  "F1,Jal,2026-03-31,06:40-06:35,,,,Chaharum"      => "2026-04-02 2026-04-03 2026-04-04"
  "F2,Jal,1926-03-31,06:40-06:35,,,,"              => "2026-03-05 2026-03-06 2026-03-07"
  "F1,Jal,2025-12-29,,,,,Chaharum"                 => "2026-01-01"
  "F1,Jal,2027-01-01,,,,,"                         => "2026-12-31"
  "F1,Jal,1926-06-10,,,,,Chaharum"                 => ""
  "F1,Jal,1926-06-10,12:00,,,,"                    => ""
  "F1,Jal,1926-06-10,,,,,\nF2,Jal,1926-06-10,,,,," => "2026-05-15 2026-05-15 2026-05-16 2026-05-16"
}

fn warned_until(cells: Str, until: Str) -> Text {
  warned_on("F1,Jal,{cells},{until}", samples.until_header)
}

// Jal's Muktad of 5 to 14 August depends on the office's decision.
test warned_until {
  "1926-06-10,,,,,", "2026-05-16"                 => "2026-05-15 2026-05-16"
  "1926-06-10,,,,,", "2026-05-15"                 => "2026-05-15"
  "1926-06-10,,,,,", "2026-05-14"                 => ""
  "2026-01-05,,,,,Sarosh", "2026-01-04"           => "2026-01-04"
  "2026-08-02,,,,,Muktad; Chaharum", "2026-08-13" => "2026-08-04 2026-08-05"
}

test "a keeping that's over by the until has a warning on each of its days" {
  expect warned_until("2026-08-02,,,,,Muktad", "2026-08-14").words().count() == 10
}

test "a list's warning names each person and family, and a card's only its own" {
  office = office_with("""
    F2,Boman,1926-06-10,,,,,
    F1,Dina,1926-06-10,12:00,,,,
    F1,Jal,1926-06-11,,,,,
    """)
  book = office.book(civil_year(2026))
  expect book.list(civil_day("2026-05-16")).warnings == [
    "May be due today, so ask the office: Jal, of Mistry (F1)",
    "May be due today, so ask the office: Boman, of Irani (F2)",
  ]

  expect book.card(1).warnings
    == ["The dates for Boman will follow once the office has decided the day of the death."]
  expect book.card(2).warnings.is_empty()
}

// Returns what the lists of 2026 have for a row, and on how many days they have it.
fn listed_for(row: Str) -> Text {
  office = office_with(row, samples.temple_with(samples.long_muktad))
  book = office.book(civil_year(2026))
  expect book.card(0).warnings.size == 1 and questions.for_office(office.families).size == 1

  var days = Map<Text, Int>()
  for day in book.period.first..=book.period.last {
    list = book.list(day)
    for cells in list.rows { days.increment(cells[0].cut(',').0.trim_suffix(")") + ")") }
    for _ in list.warnings { days.increment("a warning") }
  }

  expect book.card(0).rows.size == days.count((what, _) => what != "a warning")
  days.map((what, count) => "{what} on {count}").join(", ")
}

// Muktad begins on 5 August in 2024, 2025 and 2026, and Long Muktad the day before. A blank time
// allows the date and the day before it.
test listed_for {
  "F1,Jal,2020-01-10,,,,,Muktad"              => "Muktad (year 7) on 10"
  "F1,Jal,2026-08-01,,,,,Muktad"              => "Muktad (year 1) on 10"
  "F1,Jal,2026-08-02,,,,,Muktad"              => "a warning on 10"
  "F1,Jal,2026-08-03,,,,,Muktad"              => ""
  "F1,Jal,2025-08-02,,,,,Muktad"              => "a warning on 10"
  "F1,Jal,2026-08-02,,,,,Muktad; Farvardegan" => "a warning on 10, Farvardegan (year 1) on 1"
  "F1,Jal,2019-08-13,,,,,Muktad; Baj"         => "Muktad (year 7) on 10, a warning on 2"
  "F1,Jal,2024-08-01,,,,,Long Muktad"         => "a warning on 18"
  "F1,Jal,2023-08-02,,,,,Long Muktad"         => ""
}
