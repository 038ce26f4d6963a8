import ./samples { civil_day, temple_json }

// Returns what's said about the sample's temple.json after an edit.
fn mistake_after(before: Str, after: Str) -> Text {
  expect temple_json.contains(before)
  _ = Temple.parse(temple_json.replace(before, after)) catch e { return e.message }
  "no mistake"
}

test "a mistake in a calendar is refused" {
  expect mistake_after(`"Kadmi"`, `"fasli"`) == "the calendar 'Fasli' is listed twice"
  expect mistake_after(`"Gosh"`, `"Ram"`) == "the Shahenshahi roj 'Ram' is listed twice"
  expect mistake_after(`"Gosh", `, "").ends_with("must have 30 names")
  expect mistake_after(`"Gosh"`, `" "`).contains("can't be blank")
  expect mistake_after("2024-08-15", "2024-02-30").starts_with("line 6: ")
  expect mistake_after(`"leap"`, `"leep"`).contains("leep")
}

test "a leap rule can be a cycle" {
  cycle = `{ "cycle": { "years": 4, "leap_years": [1394] } }`
  fasli = Temple.parse(temple_json.replace(`"gregorian"`, cycle)).almanac("Fasli")
  expect fasli.date_name(civil_day("2025-03-21")) == "Avardad-sal-Gah, 1394"
}

test "a custom has its own substitutes and observances" {
  temple = Temple.parse(temple_json)
  custom = temple.custom("short")
  expect custom.substitutes
    == Substitutes { monthly_roj_for_additional_days: 1, missing_leap_day: :day_after }
  expect custom.observances.map(at => temple.observances[at].name)
    == ["Chaharum", "Masiso", "Chhamsi", "Varsi", "Baj"]
}

test "a mistake in the priests' rules is refused" {
  expect mistake_after("day 10", "tenth day").starts_with("observance Dahum: 'tenth day' isn't")
  expect mistake_after("Dahum", "Dahum; Dasmu").contains("use ; to separate")
  expect mistake_after("Dahum", "Baj") == "the observance 'Baj' is listed twice"
  expect mistake_after(`["Chaharum"`, `["Charum"`)
    == "custom Short: there's no observance called 'Charum'"
  expect mistake_after(`"name": "midnight"`, `"name": "dawn"`)
    == "custom Short: there's no day boundary called 'midnight'"
  expect mistake_after("00:00", "24:00")
    == "day boundary midnight: '24:00' isn't a time, such as 07:12"
  expect mistake_after(`"day 10"`, `"day 10", "per": "house"`).contains("per")
  expect mistake_after(`days": 19`, `days": 31`).contains("1 to 30")
}

test "fixed days that are missing or impossible are refused" {
  good = `"fixed": {"from": {"mah": 12, "roj": 26}, "to": {"additional": 6}, "after_day": 4}, `
  baj = `"when": "years 2-"`
  expect mistake_after(baj, good + baj) == "no mistake"

  (before, after) = each(
    (`"from": {"mah": 12, "roj": 26}, `, ""),
    (`"to": {"additional": 6}, `, ""),
    (`, "after_day": 4`, ""),
    (`, "roj": 26`, ""),
    ("roj", "day"),
    ("12", "0"),
    ("12", "13"),
    ("26", "0"),
    ("26", "31"),
    (": 6", ": 0"),
    (": 6", ": 7"),
    (": 4", ": 0"),
    (": 4", ": 366"),
  )
  expect mistake_after(baj, good.replace(before, after) + baj).contains("fixed")
  expect mistake_after(baj, "{good}\"when\": \"{each("day 4", "months 1-", "eve of years 1-")}\"")
    == "observance Baj: with fixed days, 'when' has to be like 'year 1' or 'years 1-'"
}

test "no rule of a custom is assumed" {
  expect mistake_after(`"missing_leap_day": "day_after",`, "").contains("missing_leap_day")
}
