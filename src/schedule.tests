import ./samples { Office, between, civil_day, civil_year, office_with }

fn described(prayers: [Prayer], office: Office) -> Text {
  observances = office.temple.observances
  lines = prayers.map(prayer => {
    name = office.families[prayer.family].departed[prayer.person].name
    "{time.Date.from_day_number(prayer.day)} {observances[prayer.observance].name} {name}"
  })

  lines.join("\n")
}

test "a card has the whole first year, in order" {
  office = office_with("F1,Jal,2025-01-10,12:00,,,,")
  schedule = office.book(between("2025-01-01", "2026-12-31")).schedule
  expect described(schedule.card(0), office) == """
    2025-01-10 Sarosh Jal
    2025-01-11 Sarosh Jal
    2025-01-12 Sarosh Jal
    2025-01-12 Uthamna Jal
    2025-01-13 Chaharum Jal
    2025-01-19 Dahum Jal
    2025-02-08 Siroza Jal
    2025-02-09 Masiso Jal
    2025-03-11 Rojgar Jal
    2025-04-10 Rojgar Jal
    2025-05-10 Rojgar Jal
    2025-06-09 Rojgar Jal
    2025-07-08 Chhamsi Siroza Jal
    2025-07-09 Chhamsi Jal
    2025-08-08 Rojgar Jal
    2025-09-12 Rojgar Jal
    2025-10-12 Rojgar Jal
    2025-11-11 Rojgar Jal
    2025-12-11 Rojgar Jal
    2026-01-09 Varsi Siroza Jal
    2026-01-10 Varsi Jal
    """
  expect schedule.card(1).is_empty()
}

test "a list has every family's prayers for the day, but none for an undecided death" {
  office = office_with("""
    F1,Jal,2020-01-11,12:00,,,,
    F1,Dina,2020-01-11,,,,,
    F2,Boman,2025-01-06,12:00,,,,
    F3,Roda,2020-01-09,,,,,
    """)
  schedule = office.book(civil_year(2025)).schedule
  expect described(schedule.list(civil_day("2025-01-09")), office) == """
    2025-01-09 Chaharum Boman
    2025-01-09 Baj Jal
    2025-01-09 Baj Roda
    """
  expect schedule.card(0).all(prayer => prayer.person == 0)
}
