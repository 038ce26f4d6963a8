import ./samples { between, civil_year, long_muktad, office_with, temple_with }

// Returns the rows of a family's card. F1 keeps the Shahenshahi calendar, and F3 the Fasli.
fn card(records: Str, first: Str, last: Str, observance: Str = long_muktad) -> Text {
  office = office_with(records, temple_with(observance))
  position = office.families.find_where(family => not family.departed.is_empty())
    else panic("the records name a family")
  office.book(between(first, last)).card(position).rows.map(row => row.join(" | ")).join("\n")
}

test "a keeping is one row, and year 1 is the first that begins after day 4" {
  records = """
    F1,Shirin,2019-08-13,16:40,,,,Baj; Muktad; Farvardegan
    F1,Rustom,2026-08-01,12:00,,,,Baj; Muktad; Farvardegan
    F1,Homai,2026-08-02,12:00,,,,Baj; Muktad; Farvardegan
    """
  muktad = "Wed 05 Aug 2026 to Fri 14 Aug 2026 | Roj Ashtad, Mah Aspandard to Vahishtoisht Gatha"
  expect card(records, "2026-01-01", "2026-12-31") == """
    {muktad} | Muktad (year 7, days 1-10) | Shirin
    {muktad} | Muktad (year 1, days 1-10) | Rustom
    Tue 11 Aug 2026 | Ushtavad Gatha | Baj (year 7) | Shirin
    Wed 02 Sep 2026 | Roj Fravardin, Mah Fravardin | Farvardegan (year 8) | Shirin
    Wed 02 Sep 2026 | Roj Fravardin, Mah Fravardin | Farvardegan (year 1) | Rustom
    Wed 02 Sep 2026 | Roj Fravardin, Mah Fravardin | Farvardegan (year 1) | Homai
    """
}

test "a row that the year cuts covers the days inside, with their numbers" {
  records = """
    F1,Rustom,2025-12-30,12:00,,,,Long Muktad
    F1,Shirin,2025-01-10,12:00,,,,Long Muktad
    F1,Homai,2026-08-10,12:00,,,,Long Muktad
    """
  start = "Sat 15 Aug 2026 to Fri 21 Aug 2026 | "
    + "Roj Hormazd, Mah Fravardin to Roj Amardad, Mah Fravardin"
  end = "Wed 04 Aug 2027 to Sat 14 Aug 2027 | Roj Ashishvangh, Mah Aspandard to Vahishtoisht Gatha"
  expect card(records, "2026-08-15", "2027-08-14") == """
    {start} | Long Muktad (year 1, days 12-18) | Rustom
    {start} | Long Muktad (year 2, days 12-18) | Shirin
    {end} | Long Muktad (year 2, days 1-11) | Rustom
    {end} | Long Muktad (year 1, days 1-11) | Homai
    """
}

test "a lone day has one date, and a cut row is placed by its own first day" {
  expect card("F1,Jal,2024-08-21,12:00,,,,Long Muktad; Baj", "2026-08-21", "2027-08-04") == """
    Fri 21 Aug 2026 | Roj Amardad, Mah Fravardin | Baj (year 2) | Jal
    Fri 21 Aug 2026 | Roj Amardad, Mah Fravardin | Long Muktad (year 2, day 18) | Jal
    """
}

test "Muktad has a day more in a leap year" {
  expect card("F3,Meher,2024-03-20,11:00,,,,Baj; Muktad", "2028-01-01", "2028-12-31") == """
    Fri 10 Mar 2028 to Mon 20 Mar 2028 | Roj Ashtad, Mah Aspandard to Avardad-sal-Gah | Muktad (year 4, days 1-11) | Meher
    Mon 20 Mar 2028 | Avardad-sal-Gah | Baj (year 4) | Meher
    """
}

test "keepings that follow one another without a gap have a row each" {
  all_year = long_muktad.replace(`"mah": 1, "roj": 7`, `"mah": 12, "roj": 24`)
  expect card("F1,Jal,2025-01-10,12:00,,,,Long Muktad", "2026-08-03", "2026-08-04", all_year) == """
    Mon 03 Aug 2026 | Roj Din, Mah Aspandard | Long Muktad (year 1, day 365) | Jal
    Tue 04 Aug 2026 | Roj Ashishvangh, Mah Aspandard | Long Muktad (year 2, day 1) | Jal
    """
}

test "a forgotten year has what never ends, and with no roj only the fixed days" {
  siroza = `{"name": "Baj Siroza", "when": "eve of years 1, 5-", "minutes": 75}`
  records = """
    F1,Dinshaw,,,Behram,Tir,unknown,usual; Muktad; Baj Siroza
    F1,Pestonji,,,,,Unknown,usual; Muktad
    """
  muktad = "Wed 05 Aug 2026 to Fri 14 Aug 2026 | Roj Ashtad, Mah Aspandard to Vahishtoisht Gatha"
  expect card(records, "2026-01-01", "2026-12-31", siroza) == """
    {muktad} | Muktad (every year, days 1-10) | Dinshaw
    {muktad} | Muktad (every year, days 1-10) | Pestonji
    Tue 01 Dec 2026 | Roj Fravardin, Mah Tir | Baj Siroza (eve of every year) | Dinshaw
    Wed 02 Dec 2026 | Roj Behram, Mah Tir | Baj (every year) | Dinshaw
    """
}

test "a forgotten year has the custom's substitutes" {
  expect card(
    "F3,Meher,,,Avardad-sal-Gah,,unknown,Baj; Monthly Farokhshi",
    "2027-03-01",
    "2027-04-20",
  ) == """
    Sun 21 Mar 2027 | Roj Hormazd, Mah Fravardin | Baj (every year) | Meher
    Sun 21 Mar 2027 | Roj Hormazd, Mah Fravardin | Monthly Farokhshi (every month) | Meher
    Tue 20 Apr 2027 | Roj Hormazd, Mah Ardibehesht | Monthly Farokhshi (every month) | Meher
    """
  expect card("F3,Meher,,,Avardad-sal-Gah,,unknown,", "2028-01-01", "2028-12-31")
    == "Mon 20 Mar 2028 | Avardad-sal-Gah | Baj (every year) | Meher"
}

test "a forgotten year is long ago, even on the first and the last civil day" {
  lamp = `{"name": "Lamp", "when": "days 9000000-", "minutes": 1}`
  day = each("0000-01-01", "9999-12-31")
  expect card("F1,Jal,,,Ram,Tir,unknown,Lamp", day, day, lamp).ends_with("Lamp (every day) | Jal")
}

// Returns the card for 2026 of a row of F1's that has an `until`, with each row's dates and prayer.
fn card_until(cells: Str, until: Str) -> Text {
  office = office_with("F1,Jal,{cells},{until}", header: samples.until_header)
  office.book(civil_year(2026)).card(0).rows.map(row => "{row[0]} {row[2]}").join(", ")
}

test card_until {
  "2019-08-13,16:40,,,,Baj", "2026-08-11"                 => "Tue 11 Aug 2026 Baj (year 7)"
  "2019-08-13,16:40,,,,Baj", "2026-08-10"                 => ""
  "2025-12-30,04:15,,,,Varsi Siroza; Varsi", "2026-12-28" => "Mon 28 Dec 2026 Varsi Siroza (eve of year 1)"
  "2025-12-30,04:15,,,,Varsi Siroza; Varsi", "2026-12-27" => ""
  "2026-01-05,12:00,,,,Sarosh", "2026-01-06"              => "Mon 05 Jan 2026 Sarosh (day 1), Tue 06 Jan 2026 Sarosh (day 2)"
  ",,Behram,Tir,unknown,", "2026-12-02"                   => "Wed 02 Dec 2026 Baj (every year)"
  ",,Behram,Tir,unknown,", "2026-12-01"                   => ""
}

test "a keeping is whole if it's over by the until, and otherwise isn't begun" {
  death = each("2020-01-10,12:00,,,", "2020-01-10,,,,", ",,,,unknown")
  expect card_until("{death},Muktad", "2026-08-14")
    .starts_with("Wed 05 Aug 2026 to Fri 14 Aug 2026")
  expect card_until("{death},Muktad", each("2026-08-04", "2026-08-05", "2026-08-13")) == ""
}

test "a keeping that outlasts the until is left out even of a year that ends before the until" {
  (until, rows) = each(("2026-08-20", 0), ("2026-08-21", 1))
  row = "F1,Jal,2025-12-30,12:00,,,,Long Muktad,{until}"
  office = office_with(row, temple_with(long_muktad), samples.until_header)
  book = office.book(between("2025-08-15", "2026-08-14"))
  expect book.card(0).rows.size == rows and book.list(book.period.last).rows.size == rows
}

// Returns the keepings that a card says are left out, in a Shahenshahi year. The Muktad of 1395
// is 5 to 14 August 2026, and its Long Muktad is 4 to 21 August.
fn omissions_in(year: Int, until: Str) -> Text {
  row = "F1,Jal,2025-12-30,12:00,,,,Long Muktad; Muktad; Farvardegan; Sarosh,{until}"
  office = office_with(row, temple_with(long_muktad), samples.until_header)
  first = office.temple.almanac("Shahenshahi").calendar.new_year(year)
  book = office.book(Period { first, last: first + 364 })
  book.card(0).warnings.map(line => copy line.cut_text(" for Jal").0).join(", ")
}

test omissions_in {
  1395, ""           => ""
  1395, "2025-12-31" => ""
  1395, "2026-08-03" => ""
  1395, "2026-08-04" => "Long Muktad"
  1395, "2026-08-05" => "Muktad, Long Muktad"
  1395, "2026-08-14" => "Long Muktad"
  1395, "2026-08-20" => "Long Muktad"
  1395, "2026-08-21" => ""
  1395, "2027-08-10" => ""
  1396, "2026-08-14" => ""
  1396, "2026-08-15" => "Long Muktad"
  1396, "2027-08-10" => "Muktad, Long Muktad"
  1397, "2028-08-10" => "Muktad"
}
