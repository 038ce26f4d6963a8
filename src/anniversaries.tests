import ./samples { civil_day, sample_temple }

// Names an anniversary of a death, where additional days are kept each month on Roj Fravardin.
fn named(
  calendar_name: Str,
  died: Str,
  unit: Unit,
  count: Int,
  missing_leap_day: LeapDayChoice = :day_before,
) -> Text {
  almanac = sample_temple().almanac(calendar_name)
  substitutes = Substitutes { monthly_roj_for_additional_days: 19, missing_leap_day }
  reckoning = Reckoning { calendar: almanac.calendar, substitutes, died: :known(civil_day(died)) }
  almanac.date_name(reckoning.anniversary(unit, count) else panic("it's in range"))
}

// In the Shahenshahi calendar, 2025-07-30 is Roj Behram, Mah Aspandard, and 2025-08-11 is a Gatha.
fn shahenshahi(died: Str, unit: Unit, count: Int) -> Text {
  named("Shahenshahi", died, unit, count)
}

test shahenshahi {
  "2025-07-30", :day, 1    => "Roj Behram, Mah Aspandard, 1394"
  "2025-07-30", :day, 12   => "Ahunavad Gatha, 1394"
  "2025-07-30", :month, 1  => "Roj Behram, Mah Fravardin, 1395"
  "2025-07-30", :month, 12 => "Roj Behram, Mah Aspandard, 1395"
  "2025-07-30", :year, 50  => "Roj Behram, Mah Aspandard, 1444"
  "2025-08-11", :month, 1  => "Roj Fravardin, Mah Fravardin, 1395"
  "2025-08-11", :month, 13 => "Roj Fravardin, Mah Fravardin, 1396"
  "2025-08-11", :year, 1   => "Ushtavad Gatha, 1395"
}

test "a death on a leap day is kept on that day when there is one, and otherwise by custom" {
  expect named("Fasli", "2024-03-20", :year, 1, :day_before) == "Vahishtoisht Gatha, 1394"
  expect named("Fasli", "2024-03-20", :year, 1, :day_after) == "Roj Hormazd, Mah Fravardin, 1395"
  expect named("Fasli", "2024-03-20", :year, 4, each(LeapDayChoice.all)) == "Avardad-sal-Gah, 1397"
}
