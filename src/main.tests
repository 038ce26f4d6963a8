// These tests run the real main on a simulated machine, which has the sample office in office/.
import server/scenarios { CommandResult, run_command, write_file }
import ./samples { departed_csv, families_csv, temple_json }

fn with_office(scene: fn()) {
  scenarios.run(
    main,
    autostart: false,
    files: [
      ("office/temple.json", temple_json),
      ("office/families.csv", families_csv),
      ("office/departed.csv", departed_csv),
    ],
    scene,
  )
}

fn add_departed(row: Str) { write_file("office/departed.csv", departed_csv + row) }

test "a civil date is converted to each calendar" with scenarios {
  with_office(() => {
    expect run_command("office to-roj 2026-08-14") == CommandResult {
      stdout: """
        Shahenshahi  Vahishtoisht Gatha, 1395
        Kadmi        Roj Aneran, Mah Fravardin, 1396
        Fasli        Roj Asman, Mah Amardad, 1396

        """,
    }
  })
}

test "a calendar's date is converted to a civil date, if it has one" with scenarios {
  with_office(() => {
    expect run_command("office to-civil --calendar kadmi --year 1396 --mah fravardin --roj aneran")
      == CommandResult { stdout: "2026-08-14\n" }

    leap_day = "office to-civil --calendar Fasli --roj Avardad-sal-Gah --year"
    expect run_command("{leap_day} 1397") == CommandResult { stdout: "2028-03-20\n" }
    expect run_command("{leap_day} 1396")
      == CommandResult { exit_code: 1, stderr: "Avardad-sal-Gah, 1396 isn't in a leap year\n" }
    expect run_command("{leap_day} 20019").stderr.contains("outside the civil years")
  })
}

test "a file that's missing or wrong is named" with scenarios {
  with_office(() => {
    expect run_command("elsewhere to-roj 2026-08-14") == CommandResult {
      exit_code: 2,
      stderr: "remembrance: \"elsewhere/temple.json\": no such file or folder\n",
    }

    write_file("office/temple.json", "[")
    result = run_command("office to-roj 2026-08-14")
    expect result.exit_code == 1 and result.stderr.starts_with("temple.json: line 1: ")
  })
}

test "the office is asked about an unknown time, until it gives one or decides" with scenarios {
  with_office(() => {
    add_departed("F1,Jal,2026-01-05,,,,,")
    expect run_command("office check") == CommandResult {
      exit_code: 3,
      stdout: """
        departed.csv, row 9: on which day did Jal (Mistry, F1) die?
          - Roj Dae-pa-Din, Mah Amardad, 1395
          - Roj Din, Mah Amardad, 1395
          Fill in the row's time, or else the roj and mah that the office decides on.
        4 families, 8 departed, 1 awaiting a decision

        """,
    }

    add_departed(each("F1,Jal,2026-01-05,09:00,,,,", "F1,Jal,2026-01-05,,Din,Amardad,,"))
    expect run_command("office check")
      == CommandResult { stdout: "4 families, 8 departed, 0 awaiting a decision\n" }
  })
}

test "a death today is accepted, and one next week isn't" with scenarios {
  with_office(() => {
    add_departed("F1,Jal,2027-03-01,08:00,,,,\nF1,Dina,2027-03-08,08:00,,,,")
    expect run_command("office check") == CommandResult {
      exit_code: 1,
      stderr: "departed.csv, row 10: the death is in the future, on 2027-03-08\n",
    }
  })
}
