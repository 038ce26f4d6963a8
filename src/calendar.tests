import time

fn civil(text: Str) -> time.Date { time.Date.read(text) else panic("not a date: {text}") }

fn calendar_from(year: time.Year, begins: Str, leap_rule: LeapRule) -> Calendar {
  Calendar(Reference { year, begins: civil(begins) }, leap_rule)
}

fn Calendar.begins(self, year: Int) -> Text { "{time.Date.from_day_number(@new_year(year))}" }

test "without a leap rule, New Year comes a day earlier after each 29 February" {
  shahenshahi = calendar_from(1394, "2024-08-15", :no_leap)
  expect shahenshahi.begins(1396) == "2026-08-15"
  expect shahenshahi.begins(1393) == "2023-08-16"
  expect shahenshahi.begins(1370) == "2000-08-21"
}

test "the Kadmi era begins on 16 June 632 in the Julian calendar" {
  expect calendar_from(1394, "2024-07-16", :no_leap).begins(1) == "0632-06-19"
}

test "the Gregorian rule keeps New Year on its civil date" {
  month_day = each("03-21", "01-01", "02-28", "03-01", "12-31")
  calendar = calendar_from(1394, "2024-{month_day}", :gregorian)
  for civil_year in 0..=9999 {
    expect calendar.begins(civil_year - 630) == "{civil_year.zero_pad(4)}-{month_day}"
  }
}

test "a cycle repeats its leap years forward and back" {
  rule: LeapRule = :cycle(Cycle { years: 9, leap_years: [1395, 1399] })
  calendar = calendar_from(1394, "2024-03-21", rule)
  for year in 1385..1410 {
    is_leap = [1386, 1390, 1395, 1399, 1404, 1408].has(year)
    expect calendar.days_in(year) == if is_leap { 366 } else { 365 }
  }
}

test "only a leap year has a sixth additional day" {
  fasli = calendar_from(1394, "2024-03-21", :gregorian)
  expect fasli.date_of(civil("2024-03-20").day_number()) == Date { year: 1393, day: leap_day }
  expect fasli.date_of(civil("2025-03-20").day_number()) == Date { year: 1394, day: 364 }
  expect fasli.day_of(Date { year: 1394, day: leap_day }) is none
}

test "the first and last civil days convert back, wherever the reference is" {
  calendar = calendar_from(each(0, 9999), each("0000-01-01", "9999-12-31"), :no_leap)
  day = civil(each("0000-01-01", "9999-12-31")).day_number()
  expect calendar.day_of(calendar.date_of(day)) == day
}
