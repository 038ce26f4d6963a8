import ./samples {
  Padding, civil_day, describe_row, describe_until, families_with, padded, sample_temple,
}

test "a record has its custom's observances unless it names its own, each once" {
  temple = sample_temple()
  departed =
    families_with("F4,Jal,2025-01-01,,,,,\nF4,Dina,2025-01-01,,,,,Baj; dahum;BAJ")[3].departed
  expect departed[0].observances == temple.custom("Short").observances
  expect departed[1].observances.map(at => temple.observances[at].name) == ["Baj", "Dahum"]
}

// Returns the observances of someone in a family whose custom is Short.
fn asked_for(cell: Str, temple: Temple = sample_temple()) -> Text {
  asked = read_observances(cell, :known(civil_day("2025-01-01")), temple, temple.custom("Short"))
  asked.keys().sorted().map(at => temple.observances[at].name).join(" ")
}

test asked_for {
  "usual"                 => "Chaharum Masiso Chhamsi Varsi Baj"
  "usual; Dahum"          => "Chaharum Dahum Masiso Chhamsi Varsi Baj"
  "Baj;Sarosh;  USUAL"    => "Sarosh Chaharum Masiso Chhamsi Varsi Baj"
  "Usual; usual; Chhamsi" => "Chaharum Masiso Chhamsi Varsi Baj"
}

test "an observance that's called Usual keeps its name" {
  temple = Temple.parse(samples.temple_json.replace("Dahum", "Usual"))
  expect asked_for("usual; Baj", temple) == "Usual Baj"
}

test "two observances with a line break or a tab between them aren't read as a third" {
  gap = each("\n", "\r\n", "\t")
  expect families_with("F1,Rustom,2025-12-30,10:00,,,,\"Varsi{gap}Siroza\"") fails Mistake {
    message: "departed.csv, row 2: observances: a name can't have a tab or a line break in it, "
      + "so put ; between two names",
  }
}

test "two observances are never read as one, whatever control character parts them" (
  left: Padding,
  right: Padding,
) {
  temple = sample_temple()
  for control in samples.controls {
    gap = padded("{control}", left, right)
    for (one, other) in [("Varsi", "Siroza"), ("Chhamsi", "Siroza"), ("Baj", "usual")] {
      expect asked_for("Dahum; {one}{gap}{other}", temple) fails Mistake { .. }
    }
  }
}

test "any line break or tab is fine beside a ; or at either end of the observances" (
  left: Padding,
  right: Padding,
) {
  temple = sample_temple()
  for control in samples.controls.filter(c => c.is_space()) {
    gap = padded("{control}", left, right)
    expect asked_for("{gap}Varsi Siroza{gap};{gap}Baj{gap}", temple) == "Varsi Siroza Baj"
  }
}

// Returns why a row that has this roj, mah, year and observances is refused, if it is.
fn why_refused(cells: Str) -> Text { describe_row(",,{cells}", (_, _) => "") }

test why_refused {
  "Behram,Tir,unknown,usual; Baj; Muktad" => ""
  "Behram,Tir,unknown,Varsi; Muktad"      => "Varsi can't be kept for a death whose year is unknown"
  "Behram,Tir,unknown,usual; sarosh"      => "Sarosh can't be kept for a death whose year is unknown"
  ",,unknown,usual; Muktad"               => ""
  ",,unknown,Muktad; Baj"                 => "Baj can't be kept for a death whose date is unknown"
  ",,unknown,usual; Baj"                  => "Baj can't be kept for a death whose date is unknown"
  ",,unknown,Varsi"                       => "Varsi can't be kept for a death whose date is unknown"
  "Behram,Tir,unknown,"                   => ""
}

test "a forgotten date has nothing to keep if no usual observance has fixed days" {
  expect why_refused(each(",,unknown,", ",,unknown,usual"))
    == "there's nothing to keep, since none of the usual observances applies to a death "
      + "whose date is unknown"
}

test "it's the family's own custom that leaves a forgotten year with something to keep, or not" {
  short = `["Chaharum", "Masiso", "Chhamsi", "Varsi", "Baj"]`
  ending = Temple.parse(samples.temple_json.replace(short, each("[]", `["Chaharum", "Varsi"]`)))
  expect families_with("F4,Jal,,,Behram,Tir,unknown,", ending) fails Mistake {
    message: "departed.csv, row 2: there's nothing to keep, since none of the usual observances "
      + "applies to a death whose year is unknown",
  }

  expect families_with("F1,Jal,,,Behram,Tir,unknown,\nF4,Jal,,,Behram,Tir,1341,", ending) succeeds

  with_muktad = Temple.parse(samples.temple_json.replace(short, `["Varsi", "Muktad"]`))
  expect families_with("F4,Jal,,,,,unknown,", with_muktad) succeeds
}

// Returns what's made of the `until` of a row that has this date, time, roj, mah and year.
fn until_in(cells: Str, until: Str) -> Text {
  describe_row("{cells},,{until}", describe_until, samples.until_header)
}

test until_in {
  "2025-12-30,12:00,,,", ""                      => "no end"
  "2025-12-30,12:00,,,", " "                     => "no end"
  "2025-12-30,12:00,,,", " 2026-09-30 "          => "2026-09-30"
  "2025-12-30,12:00,,,", "9999-12-31"            => "9999-12-31"
  "2025-12-30,12:00,,,", "2025-12-30"            => "2025-12-30"
  "2025-12-30,12:00,,,", "2025-12-29"            => "until: 2025-12-29 is before the day of the death"
  "2025-12-30,04:15,,,", "2025-12-29"            => "2025-12-29"
  "2025-12-30,04:15,,,", "2025-12-28"            => "until: 2025-12-28 is before the day of the death"
  "2025-08-15,,,,", "2025-08-14"                 => "2025-08-14"
  "2025-08-15,,,,", "2025-08-13"                 => "until: 2025-08-13 is before the day of the death"
  "2025-08-15,,Hormazd,Fravardin,", "2025-08-14" => "until: 2025-08-14 is before the day of the death"
  ",,Hormazd,Fravardin,1395", "2025-08-14"       => "until: 2025-08-14 is before the day of the death"
  "1500-01-01,03:00,,,", "1499-12-31"            => "until: 1499-12-31 is before 1500"
  ",,Behram,Tir,unknown", "1396-09-30"           => "until: 1396-09-30 is before 1500"
  ",,Behram,Tir,unknown", "1500-01-01"           => "1500-01-01"
  ",,,,unknown", "2000-01-01"                    => "there's nothing to keep, since none of the usual observances applies to a death whose date is unknown"
}

test "an until has to be a date" {
  until = each("30/09/2026", "2026-02-29", "2026", "2026-09-30 12:00", "unknown")
  expect until_in("2025-12-30,12:00,,,", until)
    == "until: must be a date, such as 2026-09-30, or blank"
}
