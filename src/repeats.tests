import ./samples { families_csv, families_with, mistakes_in }

test "someone can't be entered twice, but can share a name or be remembered by two families" {
  first = "F1,Jal,2025-01-02,,,,,\n"
  expect families_with(first + "F1,JAL,2025-01-01,12:00,,,,") fails Mistake {
    message: "departed.csv, row 3: JAL is already in row 2",
  }

  expect families_with(first + "F1,Jal,1960-01-02,,,,,\nF2,Jal,2025-01-02,,,,,") succeeds
}

test "a repeat is found on any possible day, even of a row that's itself a repeat" {
  lines = """
    F1,Jal,2025-03-30,12:00,,,,
    F1,Jal,2025-03-31,06:40-06:35,,,,
    F1,Jal,2025-03-31,12:00,,,,
    F1,Jal,2025-04-01,12:00,,,,
    F1,Jal,2025-04-02,12:00,,,,
    """
  expect families_with(lines) fails Mistake {
    message: """
      departed.csv, row 3: Jal is already in row 2
      departed.csv, row 4: Jal is already in row 3
      departed.csv, row 5: Jal is already in row 3
      """,
  }
}

test "a row is a repeat whatever the until of either" {
  ended = "F1,Jal,2020-01-01,12:00,,,,,2021-01-01\n"
  going_on = "F1,Jal,2020-01-01,12:00,,,,,\n"
  lines = each(ended + going_on, going_on + ended, ended + ended)
  expect families_with(lines, header: samples.until_header) fails Mistake {
    message: "departed.csv, row 3: Jal is already in row 2",
  }

  expect mistakes_in(families_csv, samples.until_header + ended.replace("2021", "21") + going_on)
    .ends_with("blank\ndeparted.csv, row 3: Jal is already in row 2")
}

// Says whether two namesakes in one family are a repeat, which mustn't depend on their order.
fn are_repeats(one: Str, other: Str) -> Bool {
  said = [(one, other), (other, one)].map(((first, second)) => {
    mistakes_in(
      families_csv,
      "{samples.departed_header}F1,Jal,{first},Muktad\nF1,JAL,{second},Muktad",
    )
  })

  expect said[0] == said[1] and said[0] is "" | "departed.csv, row 3: JAL is already in row 2"
  expect families_with(
    "F1,Jal,{one},Muktad\nF4,Jal,{other},Muktad\nF1,Dina,{other},Muktad"
  ) succeeds
  said[0] != ""
}

// 2025-08-15 is Roj Hormazd, Mah Fravardin, and follows Vahishtoisht Gatha.
test are_repeats {
  ",,Hormazd,Fravardin,unknown", ",,Hormazd,Fravardin,unknown" => true
  ",,Hormazd,Fravardin,unknown", ",,Hormazd,Fravardin,1341"    => true
  ",,Hormazd,Fravardin,unknown", "2025-08-15,12:00,,,"         => true
  ",,Hormazd,Fravardin,unknown", "2025-08-15,,,,"              => true
  ",,Vahishtoisht Gatha,,unknown", "2025-08-15,,,,"            => true
  ",,,,unknown", ",,,,unknown"                                 => true
  ",,Vahishtoisht Gatha,,unknown", "2025-08-15,12:00,,,"       => false
  ",,Hormazd,Fravardin,unknown", ",,Hormazd,Tir,unknown"       => false
  ",,Hormazd,Fravardin,1341", "2025-08-15,12:00,,,"            => false
  ",,,,unknown", ",,Hormazd,Fravardin,unknown"                 => false
  ",,,,unknown", "2025-08-15,12:00,,,"                         => false
}
