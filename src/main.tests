// These tests run the real main on a simulated machine, which has the sample office in office/.
import sim
import server/scenarios {
  CommandResult, check_all_or_nothing, check_concurrent, read_file, run_command, write_file,
}
import ./samples { departed_csv, families_csv, temple_json }

fn with_office(scene: fn()) {
  scenarios.run(
    main,
    autostart: false,
    files: [
      ("office/temple.json", temple_json),
      ("office/families.csv", families_csv),
      ("office/departed.csv", departed_csv),
    ],
    scene,
  )
}

// These follow the sample's calendars in a second temple, whose Long Muktad has no end.
const small_temple_rules = """
  "day_boundaries": [\{"name": "sunrise", "day_begins": \{"01-01": "06:43", "04-01": "06:34"}}],
  "observances": [
    \{"name": "Chaharum", "when": "day 4", "minutes": 90},
    \{"name": "Masiso", "when": "month 1", "minutes": 90},
    \{"name": "Chhamsi Siroza", "when": "eve of month 6", "minutes": 75},
    \{"name": "Chhamsi", "when": "month 6", "minutes": 90},
    \{"name": "Varsi", "when": "year 1", "minutes": 120},
    \{"name": "Baj", "when": "years 2-", "minutes": 60},
    \{"name": "Long Muktad", "when": "years 1-", "minutes": 20, "per": "family",
     "fixed": \{"from": \{"mah": 12, "roj": 25}, "to": \{"mah": 1, "roj": 7}, "after_day": 4}}
  ],
  "customs": [
    \{"name": "Full", "day_boundary": "sunrise",
     "monthly_roj_for_additional_days": 19, "missing_leap_day": "day_before",
     "observances": ["Chaharum", "Masiso", "Chhamsi Siroza", "Chhamsi", "Varsi", "Baj"]}
  ]}
  """

// Puts that temple in office/ instead, with two families and one departed.
fn with_small_office(scene: fn()) {
  with_office(() => {
    calendars =
      temple_json.replace("Sample Agiary, Mumbai", "Agiary").cut_text(`"day_boundaries"`).0
    write_file("office/temple.json", calendars + small_temple_rules)
    write_file(
      "office/families.csv",
      "family,name,calendar,custom\nF1,Mistry,Shahenshahi,Full\nF2,Irani,Kadmi,Full\n",
    )
    write_ending_rows("F1,Rustom,2024-08-15,12:00,,,,,\n")
    scene()
  })
}

// Replaces departed.csv with one that has just these rows.
fn write_departed(rows: Str, header: Str = samples.departed_header) {
  write_file("office/departed.csv", header + rows)
}

fn write_ending_rows(rows: Str) { write_departed(rows, samples.until_header) }

// Replaces departed.csv with the sample's rows and then these, each with a blank `until`.
fn write_sample_plus(rows: Str) {
  write_file("office/departed.csv", departed_csv + rows.lines().map(row => "{row},\n").join(""))
}

fn written(name: Str) -> Text { read_file("out/{name}") else panic("{name} wasn't written") }

// Returns the names of the files in out/, in order.
fn output_names() -> List<Text> {
  paths = scenarios.main_host().edit_disk(disk => disk.files.keys())
  paths.filter_map(path => path.cut_text("out/").1.map(name => copy name)).sorted()
}

// Converting dates.

test "a civil date is converted to each calendar" with scenarios {
  with_office(() => {
    expect run_command("office to-roj 2026-08-14") == CommandResult {
      stdout: """
        Shahenshahi  Vahishtoisht Gatha, 1395
        Kadmi        Roj Aneran, Mah Fravardin, 1396
        Fasli        Roj Asman, Mah Amardad, 1396

        """,
    }
  })
}

test "a calendar's date is converted to a civil date, if it has one" with scenarios {
  with_office(() => {
    expect run_command("office to-civil --calendar kadmi --year 1396 --mah fravardin --roj aneran")
      == CommandResult { stdout: "2026-08-14\n" }

    leap_day = "office to-civil --calendar Fasli --roj Avardad-sal-Gah --year"
    expect run_command("{leap_day} 1397") == CommandResult { stdout: "2028-03-20\n" }
    expect run_command("{leap_day} 1396")
      == CommandResult { exit_code: 1, stderr: "Avardad-sal-Gah, 1396 isn't in a leap year\n" }
    expect run_command("{leap_day} 20019").stderr.contains("outside the civil years")
  })
}

test "a leap day is converted both ways" with scenarios {
  with_small_office(() => {
    expect run_command("office to-roj 2028-03-20") == CommandResult {
      stdout: """
        Shahenshahi  Roj Adar, Mah Avan, 1397
        Kadmi        Roj Adar, Mah Adar, 1397
        Fasli        Avardad-sal-Gah, 1397

        """,
    }

    expect run_command("office to-civil --calendar fasli --year 1397 --roj avardad-sal-gah")
      == CommandResult { stdout: "2028-03-20\n" }
  })
}

test "a list and the conversions still reach from the year 0 to 9999" with scenarios {
  with_office(() => {
    date = each("0000-01-01", "1499-12-31", "2200-01-01", "9999-12-31")
    expect run_command("office list {date}").exit_code == 0
    expect run_command("office to-roj {date}").exit_code == 0

    year = each(95, 2026)
    expect run_command(
      "office to-civil --calendar Kadmi --year {year} --mah Tir --roj Ram"
    ).exit_code == 0
  })
}

// Checking the records.

test "a file that's missing or wrong is named" with scenarios {
  with_office(() => {
    expect run_command("elsewhere to-roj 2026-08-14") == CommandResult {
      exit_code: 2,
      stderr: "remembrance: \"elsewhere/temple.json\": no such file or folder\n",
    }

    write_file("office/temple.json", "[")
    result = run_command("office to-roj 2026-08-14")
    expect result.exit_code == 1 and result.stderr.starts_with("temple.json: line 1: ")
  })
}

test "the office is asked about an unknown time, until it gives one or decides" with scenarios {
  with_office(() => {
    write_sample_plus("F1,Jal,2026-01-05,,,,,")
    expect run_command("office check") == CommandResult {
      exit_code: 3,
      stdout: """
        departed.csv, row 9: on which day did Jal, of Mistry (F1), die?
          - Roj Dae-pa-Din, Mah Amardad, 1395
          - Roj Din, Mah Amardad, 1395
          Fill in the row's time, or else the roj and mah that the office decides on.
        4 families, 8 departed, 1 awaiting a decision

        """,
    }

    write_sample_plus(each("F1,Jal,2026-01-05,09:00,,,,", "F1,Jal,2026-01-05,,Din,Amardad,,"))
    expect run_command("office check")
      == CommandResult { stdout: "4 families, 8 departed, 0 awaiting a decision\n" }
  })
}

test "check asks about just the undecided deaths, in the order of the families" with scenarios {
  with_small_office(() => {
    write_ending_rows("""
      F2,Boman,2025-03-31,06:40-06:35,,,,,
      F1,Dina,2025-08-15,,Hormazd,Fravardin,,,
      F1,Jal,2025-08-15,unknown,,,,,
      F1,Roda,2025-08-15,23:00-05:00,,,,,
      """)
    expect run_command("office check") == CommandResult {
      exit_code: 3,
      stdout: """
        departed.csv, row 4: on which day did Jal, of Mistry (F1), die?
          - Vahishtoisht Gatha, 1394
          - Roj Hormazd, Mah Fravardin, 1395
          Fill in the row's time, or else the roj and mah that the office decides on.
        departed.csv, row 2: on which day did Boman, of Irani (F2), die?
          - Roj Rashne, Mah Adar, 1394
          - Roj Fravardin, Mah Adar, 1394
          - Roj Behram, Mah Adar, 1394
          Fill in the row's time, or else the roj and mah that the office decides on.
        2 families, 4 departed, 2 awaiting a decision

        """,
    }
  })
}

test "a death today is accepted, and one next week isn't" with scenarios {
  with_office(() => {
    write_sample_plus("F1,Jal,2027-03-01,08:00,,,,\nF1,Dina,2027-03-08,08:00,,,,")
    expect run_command("office check") == CommandResult {
      exit_code: 1,
      stderr: "departed.csv, row 10: the death is in the future, on 2027-03-08\n",
    }
  })
}

test "a death before 1500 is reported with the other mistakes, and has no card or list"
    with scenarios {
  with_office(() => {
    write_sample_plus("F1,Rustom,,,Behram,Tir,95,\nF9,Jal,2026-01-05,,,,,\nF2,Dina,1395-04-20,,,,,")
    command = each("check", "card F1 --year 2026", "list 2026-01-01", "write out --year 2026")
    expect run_command("office {command}") == CommandResult {
      exit_code: 1,
      stderr: """
        departed.csv, row 9: the death is before 1500, so check its year
        departed.csv, row 10: there's no family called 'F9'
        departed.csv, row 11: the death is before 1500, so check its year

        """,
    }

    expect read_file("out/cards.html") is none
  })
}

test "a row that has ended is still counted and checked" with scenarios {
  with_office(() => {
    write_ending_rows("""
      F1,Rustom,2025-12-30,04:15,,,,,2025-12-29
      F1,Sorab,1950-05-10,12:00,,,,,1980-01-01
      F1,Sorab,,,,,unknown,Muktad,
      """)
    expect run_command("office check")
      == CommandResult { stdout: "4 families, 3 departed, 0 awaiting a decision\n" }

    write_ending_rows("""
      F1,Rustom,2025-12-30,12:00,,,,,2025-12-29
      F1,Sorab,1950-05-10,12:00,,,,Bhaj,1980-01-01
      F1,Pestonji,,,,,unknown,,
      """)
    expect run_command("office check") == CommandResult {
      exit_code: 1,
      stderr: """
        departed.csv, row 2: until: 2025-12-29 is before the day of the death
        departed.csv, row 3: there's no observance called 'Bhaj'
        departed.csv, row 4: there's nothing to keep, since none of the usual observances applies to a death whose date is unknown

        """,
    }
  })
}

test "a repeat has its spreadsheet's row number, below a long note and a blank row" with scenarios {
  with_small_office(() => {
    write_file(
      "office/departed.csv",
      """
        family,name,date,time,roj,mah,year,observances,until,notes
        F1,Jal,2025-08-15,12:00,,,,,,"Son Sam,
        Colaba"

        F1,JAL,,,Hormazd,Fravardin,unknown,,,

        """,
    )
    expect run_command("office check")
      == CommandResult { exit_code: 1, stderr: "departed.csv, row 4: JAL is already in row 2\n" }
  })
}

test "odd headings, an extra paid until and harmless line breaks are all read rightly"
    with scenarios {
  with_office(() => {
    write_file("office/families.csv", families_csv.replace(",name", ",\u{200e}name"))
    write_file(
      "office/departed.csv",
      """
        family,name,date,time,roj,mah,year,observances,until\u{a0},paid until,notes
        F1,Rustom,2025-12-30,10:00,,,,"Varsi;
        Siroza",,2026-01-01,"Son Jal,
        Colaba"
        F1,Shirin,2025-12-30,10:00,,,,Varsi; Siroza,2026-06-30,,
        """,
    )
    card = run_command("office card F1 --year 2026")
    expect card.exit_code == 0 and card.stdout.ends_with("""
      31 December 2026

      Date             Day                       Observance       In memory of
      Wed 28 Jan 2026  Roj Srosh, Mah Shehrevar  Siroza (day 30)  Rustom
      Wed 28 Jan 2026  Roj Srosh, Mah Shehrevar  Siroza (day 30)  Shirin
      Wed 30 Dec 2026  Roj Rashne, Mah Amardad   Varsi (year 1)   Rustom

      """)
  })
}

fn write_as_spreadsheet(path: Str, lines: Str) {
  write_file(path, "\u{feff}{lines}\n".replace("\n", "\r\n"))
}

test "a spreadsheet's files are read, with their own order of columns and their long cells"
    with scenarios {
  with_small_office(() => {
    write_as_spreadsheet(
      "office/families.csv",
      """
        Family,Name,Calendar,Custom,Address
        F1,Mistry,Shahenshahi,Full,"Flat 4, Floor 2, B Wing, Cusrow Baug,
        Causeway, Colaba, Mumbai, 400001, India"
        """,
    )
    write_as_spreadsheet(
      "office/departed.csv",
      """
        Notes,Until,Observances,Year,Mah,Roj,Time,Date,Name,Family

        ,,
        "Son Jal,
        Colaba",,usual; Long Muktad,1341.0,Tir,Behram,,,Dinshaw,f1
        ,2026-08-18,Long Muktad,,,,12:00,2020-01-10,Jal,F1
        """,
    )
    expect run_command("office card F1 --year 1396 --calendar Shahenshahi") == CommandResult {
      stdout: """
        Mistry (F1)
        Agiary
        Shahenshahi calendar, 15 August 2026 to 14 August 2027
        Long Muktad for Jal is left out, since it runs past the last date booked, 18 August 2026.

        Date                                Day                                                       Observance                         In memory of
        Sat 15 Aug 2026 to Fri 21 Aug 2026  Roj Hormazd, Mah Fravardin to Roj Amardad, Mah Fravardin  Long Muktad (year 55, days 12-18)  Dinshaw
        Wed 02 Dec 2026                     Roj Behram, Mah Tir                                       Baj (year 55)                      Dinshaw
        Wed 04 Aug 2027 to Sat 14 Aug 2027  Roj Ashishvangh, Mah Aspandard to Vahishtoisht Gatha      Long Muktad (year 56, days 1-11)   Dinshaw

        """,
    }
  })
}

// Cards.

test "a card covers a civil year, or one of a calendar's years" with scenarios {
  with_office(() => {
    expect run_command("office card f4 --year 2026") == CommandResult {
      stdout: """
        Patel (F4)
        Sample Agiary, Mumbai
        Shahenshahi calendar, 1 January 2026 to 31 December 2026

        Date             Day                      Observance         In memory of
        Thu 07 May 2026  Roj Ashtad, Mah Adar     Chhamsi (month 6)  Behdin Homai Sorab
        Sun 08 Nov 2026  Roj Ashtad, Mah Khordad  Varsi (year 1)     Behdin Homai Sorab

        """,
    }

    leap_year = run_command("office card F3 --year 1397 --calendar Fasli").stdout
    expect leap_year.contains("21 March 2027 to 20 March 2028")
    expect leap_year.contains("Sun 21 Mar 2027  Roj Hormazd, Mah Fravardin  Baj (year 3)")
    expect leap_year.contains("Mon 20 Mar 2028  Avardad-sal-Gah             Baj (year 4)")

    expect run_command("office card F9 --year 2026")
      == CommandResult { exit_code: 1, stderr: "there's no family called 'F9'\n" }
    expect run_command("office card F1 --year 10000").exit_code == 1
    expect run_command("office card F1 --year 20019 --calendar Kadmi").exit_code == 1
  })
}

test "a death on an additional day has its months on the custom's roj" with scenarios {
  with_small_office(() => {
    write_ending_rows("F2,Gover,2025-07-12,12:00,,,,,")
    expect run_command("office card F2 --year 1395 --calendar Kadmi") == CommandResult {
      stdout: """
        Irani (F2)
        Agiary
        Kadmi calendar, 16 July 2025 to 15 July 2026

        Date             Day                           Observance                       In memory of
        Sun 03 Aug 2025  Roj Fravardin, Mah Fravardin  Masiso (month 1)                 Gover
        Tue 30 Dec 2025  Roj Rashne, Mah Shehrevar     Chhamsi Siroza (eve of month 6)  Gover
        Wed 31 Dec 2025  Roj Fravardin, Mah Shehrevar  Chhamsi (month 6)                Gover
        Sun 12 Jul 2026  Ushtavad Gatha                Varsi (year 1)                   Gover

        """,
    }
  })
}

test "a card ends each row on its own until" with scenarios {
  with_office(() => {
    write_ending_rows("""
      F1,Shirin,2019-08-13,16:40,,,,Baj; Monthly Farokhshi,2026-03-31
      F1,Jal,2020-01-10,12:00,,,,,
      F1,Sorab,2010-05-10,12:00,,,,,2025-12-31
      """)
    expect run_command("office card F1 --year 2026") == CommandResult {
      stdout: """
        Mistry (F1)
        Sample Agiary, Mumbai
        Shahenshahi calendar, 1 January 2026 to 31 December 2026

        Date             Day                           Observance                    In memory of
        Thu 08 Jan 2026  Roj Asman, Mah Amardad        Baj (year 6)                  Jal
        Fri 30 Jan 2026  Roj Fravardin, Mah Shehrevar  Monthly Farokhshi (month 78)  Shirin
        Sun 01 Mar 2026  Roj Fravardin, Mah Meher      Monthly Farokhshi (month 79)  Shirin
        Tue 31 Mar 2026  Roj Fravardin, Mah Avan       Monthly Farokhshi (month 80)  Shirin

        """,
    }
  })
}

test "a forgotten year ends on its until too" with scenarios {
  with_office(() => {
    write_ending_rows("""
      F1,Dinshaw,,,Behram,Tir,unknown,usual; Muktad,2026-09-30
      F1,Pestonji,,,,,unknown,Muktad,2026-06-30
      F1,Jal,2020-01-10,12:00,,,,usual; Muktad,2027-06-30
      """)
    muktad = "Wed 05 Aug 2026 to Fri 14 Aug 2026  Roj Ashtad, Mah Aspandard to Vahishtoisht Gatha"
    card = run_command("office card F1 --year 2026")
    expect card.exit_code == 0 and card.stdout.ends_with("""
      In memory of
      Thu 08 Jan 2026                     Roj Asman, Mah Amardad                           Baj (year 6)                    Jal
      {muktad}  Muktad (every year, days 1-10)  Dinshaw
      {muktad}  Muktad (year 7, days 1-10)      Jal

      """)
  })
}

test "a card says that it leaves out a Muktad that's booked in part" with scenarios {
  with_office(() => {
    write_ending_rows("F1,R,2020-01-01,10:00,,,,Muktad,2026-08-13")
    line = "Muktad for R is left out, since it runs past the last date booked, 13 August 2026."
    expect run_command("office card F1 --year 2026") == CommandResult {
      stdout: """
        Mistry (F1)
        Sample Agiary, Mumbai
        Shahenshahi calendar, 1 January 2026 to 31 December 2026
        {line}

        No prayers are scheduled.

        """,
    }

    expect run_command("office write out --year 2026").exit_code == 0
    expect written("cards.html").count(line) == 1
    expect not written("lists.html").contains("Muktad")
    expect not written("work.html").contains("Muktad")
  })
}

test "a card names each keeping that's left out, after its undecided deaths" with scenarios {
  with_office(() => {
    write_ending_rows("""
      F1,Sorab,2020-01-01,10:00,,,,Muktad,2026-08-13
      F1,Jal,2020-01-01,10:00,,,,Muktad,2026-08-14
      F1,Keki,2020-01-01,10:00,,,,Muktad,2026-08-04
      F1,Homai,2020-01-10,,,,,Muktad,2026-08-10
      F1,Banu,,,,,unknown,Muktad,2026-08-05
      F1,Meher,2020-01-01,10:00,,,,Muktad,2025-08-10
      F1,Dara,2026-08-03,10:00,,,,Muktad,2026-08-10
      """)
    card = run_command("office card F1 --year 2026")
    expect card.exit_code == 3 and card.stderr.contains("on which day did Homai")
    expect card.stdout.ends_with("""
      31 December 2026
      The dates for Homai will follow once the office has decided the day of the death.
      Muktad for Sorab is left out, since it runs past the last date booked, 13 August 2026.
      Muktad for Homai is left out, since it runs past the last date booked, 10 August 2026.
      Muktad for Banu is left out, since it runs past the last date booked, 5 August 2026.

      Date                                Day                                              Observance                  In memory of
      Wed 05 Aug 2026 to Fri 14 Aug 2026  Roj Ashtad, Mah Aspandard to Vahishtoisht Gatha  Muktad (year 7, days 1-10)  Jal

      """)
  })
}

// Lists.

test "a day's list names the day in each calendar, and everyone who's due" with scenarios {
  with_office(() => {
    expect run_command("office list 2026-01-01") == CommandResult {
      stdout: """
        Thursday 1 January 2026
        Shahenshahi: Roj Behram, Mah Amardad, 1395
        Kadmi: Roj Behram, Mah Shehrevar, 1395
        Fasli: Roj Srosh, Mah Dae, 1395

        Observance        Name                   Family       Calendar
        Chaharum (day 4)  Behdin Rustom Dinshaw  Mistry (F1)  Shahenshahi

        """,
    }
  })
}

test "a list numbers the days of a keeping, in each family's own calendar" with scenarios {
  with_office(() => {
    expect run_command("office list 2026-08-07").stdout.ends_with(
      "Calendar\nMuktad (year 55, day 3)  Ervad Dinshaw Ervad Pestonji  Mistry (F1)  Shahenshahi\n"
    )
    expect run_command("office list 2026-07-15").stdout
      .ends_with("Calendar\nMuktad (year 2, day 10)  Behdin Gover Khodamurad  Irani (F2)  Kadmi\n")
    expect run_command("office list 2026-09-02").stdout
      .contains("Farvardegan (year 55)         Ervad")
  })
}

test "Muktad lists each family's ancestors with the rest of those who are asked for"
    with scenarios {
  with_office(() => {
    write_departed("""
      F4,Sorab,2025-01-10,12:00,,,,Muktad
      F1,Shirin,2019-08-13,16:40,,,,usual; Muktad
      F1,Jal,2020-01-10,12:00,,,,
      F2,Boman,2020-01-10,12:00,,,,usual; Muktad
      F1,Pestonji,,,,,unknown,Muktad
      """)
    expect run_command("office list 2026-08-11") == CommandResult {
      stdout: """
        Tuesday 11 August 2026
        Shahenshahi: Ushtavad Gatha, 1395
        Kadmi: Roj Asman, Mah Fravardin, 1396
        Fasli: Roj Din, Mah Amardad, 1396

        Observance                  Name      Family       Calendar
        Baj (year 7)                Shirin    Mistry (F1)  Shahenshahi
        Muktad (year 7, day 7)      Shirin    Mistry (F1)  Shahenshahi
        Muktad (every year, day 7)  Pestonji  Mistry (F1)  Shahenshahi
        Muktad (year 2, day 7)      Sorab     Patel (F4)   Shahenshahi

        """,
    }
  })
}

test "the sample's Shirin is on the lists up to her until, and not after it" with scenarios {
  with_office(() => {
    expect run_command("office list 2026-09-02").stdout.contains("Shirin")
    expect not run_command("office list 2026-10-02").stdout.contains("Shirin")
  })
}

test "the same person goes on in another family" with scenarios {
  with_office(() => {
    write_ending_rows("""
      F1,Shirin,2019-08-13,16:40,,,,,2026-08-10
      F4,Shirin,2019-08-13,16:40,,,,,2026-08-11
      """)
    list = run_command("office list 2026-08-11")
    expect list.exit_code == 0
    expect list.stdout.ends_with("Calendar\nBaj (year 7)  Shirin  Patel (F4)  Shahenshahi\n")
  })
}

// Undecided deaths on cards and lists.

test "an undecided death has no dates, and a warning wherever it might" with scenarios {
  with_office(() => {
    write_sample_plus("F1,Jal,2026-01-05,,,,,Chaharum")
    day = each(6..=9)
    list = run_command("office list 2026-01-0{day}")
    expect list.exit_code == 3 and list.stderr.contains("on which day did Jal")
    is_possible = day == 7 or day == 8
    expect list.stdout.contains("so ask the office: Jal, of Mistry (F1)") == is_possible
    expect list.stdout.count("Jal") == Int(is_possible)

    card = run_command("office card F1 --year 2026")
    expect card.exit_code == 3 and card.stdout.count("Jal") == 1
    expect card.stdout.contains("The dates for Jal will follow")
    expect run_command("office card F2 --year 2026").exit_code == 0
  })
}

test "the office is asked about an undecided death even if its Muktad is certain" with scenarios {
  with_office(() => {
    write_departed("""
      F1,Dinshaw,2020-01-10,,,,,Muktad
      F1,Homai,2026-08-02,,,,,Muktad
      """)
    result = run_command("office list 2026-08-07")
    expect result.exit_code == 3 and result.stderr.contains("on which day did Dinshaw")
    expect result.stdout.ends_with("""
      1396
      May be due today, so ask the office: Homai, of Mistry (F1)

      Observance              Name     Family       Calendar
      Muktad (year 7, day 3)  Dinshaw  Mistry (F1)  Shahenshahi

      """)
  })
}

test "an undecided death that has ended is on no list, but is still asked about" with scenarios {
  with_office(() => {
    write_ending_rows("""
      F1,Homai,2025-11-08,,,,,,2026-10-31
      F1,Banu,2025-11-08,,,,,,2026-11-08
      F4,Keki,2020-11-09,12:00,,,,,
      """)
    list = run_command("office list 2026-11-08")
    expect list.exit_code == 3 and list.stderr.contains("on which day did Homai")
    expect list.stdout.ends_with("""
      1396
      May be due today, so ask the office: Banu, of Mistry (F1)

      Observance    Name  Family      Calendar
      Baj (year 6)  Keki  Patel (F4)  Shahenshahi

      """)

    card = run_command("office card F1 --year 2027")
    expect card.exit_code == 3 and card.stdout.contains("The dates for Homai will follow")
  })
}

// The years that are refused.

// Says whether the command only said which years it takes.
fn is_year_refused(result: CommandResult) -> Bool {
  result.exit_code == 1
    and result.stdout.is_empty()
    and result.stderr.contains("1500 to 2199")
    and result.stderr.contains("civil unless --calendar is given")
}

test "a year of the wrong kind leaves the output folder as it was, or absent" with scenarios {
  with_office(() => {
    year = each("1396", "2026 --calendar Shahenshahi")
    expect is_year_refused(run_command("office write out --year {year}"))
    expect read_file("out/cards.html") is none

    write_file("out/cards.html", "last year's cards")
    expect is_year_refused(run_command("office write out --year {year}"))
    expect written("cards.html") == "last year's cards"
  })
}

test "a card may be for 2199, but not for a year that runs on into 2200" with scenarios {
  with_office(() => {
    write_departed("F1,Rustom,2024-08-15,12:00,,,,")
    expect is_year_refused(run_command("office card F1 --year 1569 --calendar Shahenshahi"))
    expect run_command("office card F1 --year 2199") == CommandResult {
      stdout: """
        Mistry (F1)
        Sample Agiary, Mumbai
        Shahenshahi calendar, 1 January 2199 to 31 December 2199

        Date             Day                         Observance      In memory of
        Thu 04 Jul 2199  Roj Hormazd, Mah Fravardin  Baj (year 175)  Rustom

        """,
    }
  })
}

test "a year with a digit too many, or a minus sign, is refused in the same words" with scenarios {
  with_office(() => {
    year = each("20266", "13966", "-2026", "{Int.max_value()}", "{Int.min_value()}")
    kind = each("", " --calendar Fasli")
    expect is_year_refused(run_command("office card F1 --year {year}{kind}"))
  })
}

// Writing the output folder.

test "write saves a sheet for each family and each day, and the open questions" with scenarios {
  with_office(() => {
    write_sample_plus("F1,<b>જાલ</b> & Co,2026-01-05,,,,,")
    result = run_command("office write out --year 2026")
    expect result.exit_code == 3
    expect result.stdout
      == "Wrote 4 cards, the lists and the work for 1 January 2026 to 31 December 2026.\n"
    expect written("questions.txt") == result.stderr
    expect written("cards.html").count("<section>") == 4
    expect written("lists.html").count("<section>") == 365
    expect written("work.html").count("<section>") == 12
    expect written("cards.html").contains("The dates for &lt;b&gt;જાલ&lt;/b&gt; &amp; Co will")

    write_sample_plus("F1,Jal,2026-01-05,,Din,Amardad,,")
    expect run_command("office write out --year 2026").exit_code == 0
    expect read_file("out/questions.txt") is none
    expect written("cards.html").contains("<td>Chaharum (day 4)</td><td>Jal</td>")
  })
}

test "write leaves nothing of an earlier run's files" with scenarios {
  with_small_office(() => {
    write_file("out/cards.html", "old\n")
    write_file("out/questions.txt", "old\n")
    expect run_command("office write out --year 1396 --calendar Shahenshahi") == CommandResult {
      stdout: "Wrote 2 cards, the lists and the work for 15 August 2026 to 14 August 2027.\n",
    }

    expect output_names() == ["cards.html", "lists.html", "work.html"]
    expect written("cards.html").contains("<td>Baj (year 2)</td><td>Rustom</td>")
  })
}

test "a mistake in the records leaves the last year's files as they were" with scenarios {
  with_office(() => {
    expect run_command("office write out --year 2025").exit_code == 0
    write_sample_plus("F9,Jal,2026-01-05,,,,,")
    expect run_command("office write out --year 2026").exit_code == 1
    expect written("cards.html").contains("1 January 2025 to")
  })
}

test "write never replaces a folder that has other files" with scenarios {
  with_office(() => {
    expect run_command("office write office --year 2026") == CommandResult {
      exit_code: 1,
      stderr: "the output folder isn't replaced, since it has 'departed.csv' in it\n",
    }

    expect read_file("office/departed.csv") == departed_csv

    write_file("out/cards.html/letter.txt", "keep")
    expect run_command("office write out --year 2026").exit_code == 1
    expect written("cards.html/letter.txt") == "keep"
  })
}

test "one file of the office's own keeps the whole folder as it was" with scenarios {
  with_small_office(() => {
    write_file("out/cards.html", "old\n")
    write_file("out/letter.txt", "keep\n")
    expect run_command("office write out --year 2026") == CommandResult {
      exit_code: 1,
      stderr: "the output folder isn't replaced, since it has 'letter.txt' in it\n",
    }

    expect output_names() == ["cards.html", "letter.txt"]
    expect written("cards.html") == "old\n" and written("letter.txt") == "keep\n"
  })
}

// Saves a file in out/, and says whether a `write` that's under way has begun its last page.
fn save_own_file() -> Bool {
  write_file("out/cards.pdf", "mine")
  scenarios.main_host().edit_disk(disk => disk.files.any((path, _) => path.ends_with("/work.html")))
}

test "a file that's saved in the folder while the pages are being written is kept" with scenarios {
  set_time_limit(120s)
  with_office(() => {
    write_file("out/cards.html", "old")
    var operation = 0, is_on_last_page = false
    while not is_on_last_page {
      operation += 1
      (result, paused) = sim.pause_at_file_operation(
        operation,
        1m,
        () => run_command("office write out --year 2026"),
        _ => save_own_file(),
      )

      expect read_file("out/cards.pdf") == "mine"
      expect result.exit_code == 1 and written("cards.html") == "old"
      scenarios.main_host().edit_disk(disk => { _ = disk.files.swap_remove("out/cards.pdf") })
      is_on_last_page = paused else panic("write ended without its last page")
    }
  })
}

test "whatever fails, the cards and the lists are both old or both new" with scenarios {
  set_time_limit(120s)
  with_office(() => {
    write_file("out/cards.html", "old")
    write_file("out/lists.html", "old")
    check_all_or_nothing("office write out --year 2026")
  })
}

test "two writes at once act as if one ran after the other" with scenarios {
  set_time_limit(120s)
  with_office(() => {
    check_concurrent("office write out --year 2025", "office write out --year 2026", busy: ["busy"])
  })
}

// Direction marks in names.

// Writes an office that has `mark` in each kind of name.
fn mark_names(mark: Str, observance: Str) {
  var marked: Text = temple_json
  for name in ["Sample", "Shahen", "Amar", "Chaha"] { marked = marked.replace(name, name + mark) }
  write_file("office/temple.json", marked)
  write_file("office/families.csv", families_csv.replace("Mistry", "Mis{mark}try"))
  write_sample_plus(
    "F1,{mark}Jal,2026-01-05,,,,,\nF1,Di{mark}na,2026-01-04,12:00,,,,{observance}{mark}"
  )
}

test "direction marks change nothing that's printed" with scenarios {
  with_office(() => {
    command = each("check", "card F1 --year 2026", "list 2026-01-07", "to-roj 2026-01-07")
    observance = each("Chaharum", "Charum")
    mark_names("", observance)
    plain = run_command("office {command}")
    mark_names("\u{202b}\u{200f}\u{2069}", observance)
    expect run_command("office {command}") == plain
  })
}

test "the files that are saved keep a name's direction marks" with scenarios {
  with_office(() => {
    mark_names("\u{202b}", "Chaharum")
    result = run_command("office write out --year 2026")
    expect result.stderr.contains("did Jal, of Mistry")
    expect written("questions.txt").contains("did \u{202b}Jal, of Mis\u{202b}try")
    expect written("lists.html").contains("<td>Di\u{202b}na</td>")
  })
}
