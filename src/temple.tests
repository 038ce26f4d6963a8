import ./samples { civil_day, temple_json }

// Returns what's said about the sample's temple.json after an edit.
fn mistake_after(before: Str, after: Str) -> Text {
  expect temple_json.contains(before)
  _ = Temple.parse(temple_json.replace(before, after)) catch e { return e.message }
  "no mistake"
}

test "a mistake in a calendar is refused" {
  expect mistake_after(`"Kadmi"`, `"fasli"`) == "the calendar 'Fasli' is listed twice"
  expect mistake_after(`"Gosh"`, `"Ram"`) == "the Shahenshahi roj 'Ram' is listed twice"
  expect mistake_after(`"Gosh", `, "").ends_with("must have 30 names")
  expect mistake_after(`"Gosh"`, `" "`).contains("can't be blank")
  expect mistake_after("2024-08-15", "2024-02-30").starts_with("line 6: ")
  expect mistake_after(`"leap"`, `"leep"`).contains("leep")
}

test "a leap rule can be a cycle" {
  cycle = `{ "cycle": { "years": 4, "leap_years": [1394] } }`
  fasli = Temple.parse(temple_json.replace(`"gregorian"`, cycle)).almanac("Fasli")
  expect fasli.date_name(civil_day("2025-03-21")) == "Avardad-sal-Gah, 1394"
}
