import ./book { Book }
import ./samples { civil_day, families_with, sample_temple }

fn year_2026() -> Period {
  Period { first: civil_day("2026-01-01"), last: civil_day("2026-12-31") }
}

// Returns the days of 2026 whose lists have a warning, once for each warning.
fn warned_on(row: Str) -> Text {
  temple = sample_temple()
  families = families_with(row)
  book = Book(temple, families, year_2026())
  var dates = List<Text>()
  for day in book.period.first..=book.period.last {
    for _ in book.list(day).warnings { dates.push("{time.Date.from_day_number(day)}") }
  }

  dates.join(" ")
}

// The sun rises at 06:43 on 31 March and at 06:34 on 1 April, so 06:40-06:35 spans three days.
test warned_on {
  "F1,Jal,2026-01-05,,,,,Sarosh; Uthamna"          => "2026-01-04 2026-01-05 2026-01-06 2026-01-07"
  "F1,Jal,1926-06-10,,,,,"                         => "2026-05-15 2026-05-16"
  "F1,Jal,2026-03-31,06:40-06:35,,,,Chaharum"      => "2026-04-02 2026-04-03 2026-04-04"
  "F2,Jal,1926-03-31,06:40-06:35,,,,"              => "2026-03-05 2026-03-06 2026-03-07"
  "F1,Jal,2025-12-29,,,,,Chaharum"                 => "2026-01-01"
  "F1,Jal,2027-01-01,,,,,"                         => "2026-12-31"
  "F1,Jal,1926-06-10,,,,,Chaharum"                 => ""
  "F1,Jal,1926-06-10,12:00,,,,"                    => ""
  "F1,Jal,1926-06-10,,,,,\nF2,Jal,1926-06-10,,,,," => "2026-05-15 2026-05-15 2026-05-16 2026-05-16"
}

test "a list's warning names each person and family, and a card's only its own" {
  temple = sample_temple()
  families = families_with("""
    F2,Boman,1926-06-10,,,,,
    F1,Dina,1926-06-10,12:00,,,,
    F1,Jal,1926-06-11,,,,,
    """)
  book = Book(temple, families, year_2026())
  expect book.list(civil_day("2026-05-16")).warnings == [
    "May be due today, so ask the office: Jal, of Mistry (F1)",
    "May be due today, so ask the office: Boman, of Irani (F2)",
  ]

  expect book.card(1).warnings
    == ["The dates for Boman will follow once the office has decided the day of the death."]
  expect book.card(2).warnings.is_empty()
}
