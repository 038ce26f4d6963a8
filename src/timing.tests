import ./anniversaries { Substitutes }
import ./samples { between, civil_day, sample_temple }

fn counts(text: Str) -> List<Int> {
  timing = Timing.parse(text)
  var included = List<Int>()
  for count in -1..=12 {
    if timing.includes(count) { included.push(count) }
  }

  included
}

test counts {
  "day 4"            => [4]
  "Days 1-3"         => [1, 2, 3]
  "months 2-4, 3, 9" => [2, 3, 4, 9]
  " years 10 - "     => [10, 11, 12]
}

test "a timing that makes no sense is refused" {
  text = each("", "day", "day 0", "days 3-2", "days -2", "week 1", "months 1,", "eve of day 4")
  expect Timing.parse(text) fails Mistake { .. }
}

// Lists the dates and counts from `first` to `last`, for a death in the Shahenshahi calendar.
fn kept(text: Str, died: Str, first: Str, last: Str) -> Text {
  almanac = sample_temple().almanac("Shahenshahi")
  substitutes = Substitutes { monthly_roj_for_additional_days: 19, missing_leap_day: :day_before }
  reckoning = Reckoning { calendar: almanac.calendar, substitutes, died: :known(civil_day(died)) }
  found = Timing.parse(text).occurrences(reckoning, between(first, last))
  found
    .map(
      each => "{time.Date.from_day_number(each.day)} #{each.count else panic("the year is known")}"
    )
    .join(", ")
}

test kept {
  "days 1-3", "2025-12-30", "2026-01-01", "2026-12-31"      => "2026-01-01 #3"
  "months 1-2", "2025-07-01", "2025-01-01", "2025-12-31"    => "2025-07-31 #1, 2025-09-04 #2"
  "eve of year 1", "2025-01-01", "2025-12-31", "2025-12-31" => "2025-12-31 #1"
  "years 1-", "2025-06-01", "2020-01-01", "2025-12-31"      => ""
}

test "a civil leap year can have two yearly anniversaries" {
  expect kept("years 1-", "2025-01-01", "2028-01-01", "2028-12-31")
    == "2028-01-01 #3, 2028-12-31 #4"
}

test "the last civil day can be an eve" {
  expect kept("eve of month 1", "9999-12-02", "9999-12-01", "9999-12-31") == "9999-12-31 #1"
}
