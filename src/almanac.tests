import ./samples { civil_day, sample_temple }

test "every day of a leap year is found again by its name" {
  almanac = sample_temple().almanac(each("Shahenshahi", "Kadmi", "Fasli"))
  for day in civil_day("2024-01-01")..=civil_day("2024-12-31") {
    parts = almanac.date_name(day).split_text(", ").list()
    year = parts[parts.size - 1].to_int() else panic("the year comes last")
    mah = parts[1].strip_prefix("Mah ") else ""
    date = Date { year, day: almanac.find_day(parts[0].trim_prefix("Roj "), mah) }
    expect almanac.civil_day(date) == day
  }
}

test "an additional day is in no month, or in the last one" {
  almanac = sample_temple().almanac("Kadmi")
  expect almanac.find_day("Ushtavad Gatha", each("", "Aspandard")) == 361
  expect almanac.find_day("Ushtavad Gatha", "Tir") fails Mistake {
    message: "Ushtavad Gatha is an additional day, and isn't in Mah Tir",
  }

  expect almanac.find_day("Behram", "") fails Mistake { message: "Roj Behram needs a mah" }
}
