import ./samples { civil_day }

fn boundary(times: [(Text, Text)]) -> DayBoundary { DayBoundary(Map.of_pairs(times)) }

fn sunrise() -> DayBoundary { boundary([("03-01", "06:58"), ("01-01", "07:12")]) }

fn days(day_boundary: DayBoundary, date: Str, clock: Str) -> Text {
  time_of_death = TimeOfDeath.parse(time.Date.from_day_number(civil_day(date)), clock)
  match day_of_death(time_of_death, day_boundary) {
    :known(day) => "{time.Date.from_day_number(day)}"
    :undecided(first, last) =>
      "{time.Date.from_day_number(first)} to {time.Date.from_day_number(last)}"
    :forgotten(_) => "forgotten"
  }
}

fn by_sunrise(date: Str, clock: Str) -> Text { days(sunrise(), date, clock) }

test by_sunrise {
  "2025-01-10", "00:00"         => "2025-01-09"
  "2025-01-10", "07:11"         => "2025-01-09"
  "2025-01-10", "07:12"         => "2025-01-10"
  "2025-01-10", "23:59"         => "2025-01-10"
  "2025-01-10", ""              => "2025-01-09 to 2025-01-10"
  "2025-01-10", "Unknown"       => "2025-01-09 to 2025-01-10"
  "2025-01-10", "02:00-07:11"   => "2025-01-09"
  "2025-01-10", "02:00 - 07:12" => "2025-01-09 to 2025-01-10"
  "2025-01-10", "23:00-05:00"   => "2025-01-10"
  "2025-01-10", "23:00-08:00"   => "2025-01-10 to 2025-01-11"
  "2025-01-10", "00:00-00:00"   => "2025-01-09 to 2025-01-10"
  "2025-01-10", "12:00-12:00"   => "2025-01-10 to 2025-01-11"
  "2024-02-29", "07:00"         => "2024-02-28"
  "2025-03-01", "07:00"         => "2025-03-01"
  "2025-12-31", "07:00"         => "2025-12-31"
  "1950-01-01", "07:00"         => "1949-12-31"
  "2025-02-28", "07:05-07:00"   => "2025-02-27 to 2025-03-01"
}

test "where the day begins at midnight, an unknown time changes nothing" {
  expect days(boundary([("01-01", "00:00")]), "2025-01-10", "") == "2025-01-10"
}

test "a time that could be misread is refused" {
  clock = each("5:30", "05:30 pm", "24:00", "0530", "05:30-", "01:00-02:00-03:00", "morning")
  expect by_sunrise("2025-01-10", clock) fails Mistake { .. }
}

test "a death that could fall outside the civil years is refused" {
  expect by_sunrise("0000-01-01", "03:00") fails Mistake { .. }
  expect by_sunrise("9999-12-31", "23:00-08:00") fails Mistake { .. }
}

test "a day boundary covers the whole year, with real dates and times" {
  expect boundary([("03-01", "06:58")]) fails Mistake { .. }
  expect boundary([("01-01", "7:12")]) fails Mistake { .. }
  expect boundary([("01-01", "07:12"), ("02-30", "07:00")]) fails Mistake { .. }
}
