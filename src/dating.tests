import ./family { Departed, Family }
import ./samples { describe_row }

fn describe_death(family: Family, person: Departed) -> Text {
  match person.died {
    :forgotten(none) => "long ago"
    :forgotten(some(day)) => "{family.almanac.day_name(day)}, long ago"
    died => family.almanac.possible_dates(died).join(" or ")
  }
}

// Returns what's made of a row's date, time, roj, mah and year. The family's day begins at sunrise.
fn death_in(cells: Str) -> Text { describe_row("{cells},Muktad", describe_death) }

test death_in {
  "2025-08-15,12:00,,,"                    => "Roj Hormazd, Mah Fravardin, 1395"
  "2025-08-15,03:00,,,"                    => "Vahishtoisht Gatha, 1394"
  "2025-08-15,,,,"                         => "Vahishtoisht Gatha, 1394 or Roj Hormazd, Mah Fravardin, 1395"
  "2025-08-15,,Vahishtoisht Gatha,,"       => "Vahishtoisht Gatha, 1394"
  "2025-08-15,, hormazd , fravardin ,1395" => "Roj Hormazd, Mah Fravardin, 1395"
  ",,Behram,Tir,1341"                      => "Roj Behram, Mah Tir, 1341"
  ",,Behram,Tir,"                          => "give a date, or else a roj, a mah and a year"
  ",12:00,,,"                              => "give a date, or else a roj, a mah and a year"
  "2025-08-15,,,Fravardin,"                => "a mah or a year needs a roj"
  ",,Avardad-sal-Gah,,1341"                => "there's no Shahenshahi roj called 'Avardad-sal-Gah'"
  "2052-08-15,12:00,,,"                    => "the death is in the future, on 2052-08-15"
  ",,Behram,Tir,1972"                      => "the death is in the future, on 2602-07-16"
  ",,Behram,Tir,unknown"                   => "Roj Behram, Mah Tir, long ago"
  ",,Ahunavad Gatha,, UNKNOWN "            => "Ahunavad Gatha, long ago"
  ",,,,Unknown"                            => "long ago"
  ",at dawn,,,unknown"                     => "long ago"
  ",,,,"                                   => "give a date, or else a roj, a mah and a year"
  ",,Behram,,unknown"                      => "Roj Behram needs a mah"
  ",,,Tir,unknown"                         => "a mah needs a roj"
  "2025-08-15,12:00,,,unknown"             => "the year can't be unknown in a row that has a date"
  ",,Behram,Tir,forgotten"                 => "year: must be a whole number"
  ",,Behram,Tir,1341.0"                    => "Roj Behram, Mah Tir, 1341"
  ",,Behram,Tir,1341.5"                    => "year: must be a whole number"
  ",,Behram,Tir,20020"                     => "year: must be -10020 to 20019"
  ",,Behram,Tir,-10021"                    => "year: must be -10020 to 20019"
}

test "a roj can't overrule the date and time" {
  cells = each("03:00,Hormazd,Fravardin,", "03:00,Vahishtoisht Gatha,,1395", ",Bahman,Fravardin,")
  expect death_in("2025-08-15,{cells}").starts_with(
    "the roj, mah or year disagrees with the date and time, which give Vahishtoisht Gatha, 1394"
  )
}

// The sun rises at 06:43 on 31 March and at 06:34 on 1 April, so this time has both sunrises in it.
fn three_day_death(decision: Str) -> Text { death_in("2025-03-31,06:40-06:35,{decision}") }

test three_day_death {
  ",,"               => "Roj Rashne, Mah Avan, 1394 or Roj Fravardin, Mah Avan, 1394 or Roj Behram, Mah Avan, 1394"
  "Rashne,Avan,"     => "Roj Rashne, Mah Avan, 1394"
  "Fravardin,Avan,"  => "Roj Fravardin, Mah Avan, 1394"
  "Behram,Avan,1394" => "Roj Behram, Mah Avan, 1394"
}

test "the office can't choose a day just outside the three" {
  decision = each("Srosh,Avan,", "Ram,Avan,", "Fravardin,Adar,", "Fravardin,Avan,1393")
  expect three_day_death(decision).starts_with("the roj, mah or year disagrees")
}

test "a death tomorrow is refused even before dawn, but one at any time today isn't" {
  clock = each("03:00", "12:00", "", "23:00-08:00")
  expect death_in("2027-01-10,{clock},,,") == "the death is in the future, on 2027-01-10"
  expect death_in("2027-01-09,{clock},,,").starts_with("Roj ")
}

test "the office can't choose tomorrow" {
  expect death_in(",,Zamyad,Amardad,1396") == "Roj Zamyad, Mah Amardad, 1396"
  expect death_in(each(",,Mareshpand,Amardad,1396", "2027-01-09,23:00-08:00,Mareshpand,Amardad,"))
    == "the death is in the future, on 2027-01-10"
}

test "a death before 1500 is a mistake, however far back, and whatever else its date says" {
  cells = each(
    ",,Behram,Tir,95",
    "0025-12-30,12:00,,,",
    "1395-04-20,,,,",
    ",,Khorshed,Fravardin,869",
    "1499-12-31,23:00-08:00,,,",
    "1499-12-31,23:00-08:00,Mohor,Fravardin,",
    "1395-04-20,12:00,Behram,Tir,1395",
    "0000-01-01,03:00,,,",
    ",,Behram,Tir,-1395",
    ",,Behram,Tir,-10020",
  )
  expect death_in(cells).contains("before 1500")
}

test "a death on 1 January 1500 is accepted, even in the prayer day before" {
  expect death_in(",,Mohor,Fravardin,869") == "Roj Mohor, Mah Fravardin, 869"
  expect death_in(each("1500-01-01,03:00,,,", "1500-01-01,,Khorshed,Fravardin,869"))
    == "Roj Khorshed, Mah Fravardin, 869"
  expect death_in("1500-01-01,,,,")
    == "Roj Khorshed, Mah Fravardin, 869 or Roj Mohor, Mah Fravardin, 869"
}
