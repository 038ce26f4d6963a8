import ./samples { families_with }

test "each undecided death gets its own question, which offers every possible day" {
  families = families_with("""
    F2,Boman,1960-03-31,06:40-06:35,,,,
    F1,Dina,2025-08-15,12:00,,,,
    F1,Jal,2025-08-15,,,,,
    """)
  expect for_office(families).join("") == """
    departed.csv, row 4: on which day did Jal, of Mistry (F1), die?
      - Vahishtoisht Gatha, 1394
      - Roj Hormazd, Mah Fravardin, 1395
      Fill in the row's time, or else the roj and mah that the office decides on.
    departed.csv, row 2: on which day did Boman, of Irani (F2), die?
      - Roj Bahman, Mah Adar, 1329
      - Roj Ardibehesht, Mah Adar, 1329
      - Roj Shehrevar, Mah Adar, 1329
      Fill in the row's time, or else the roj and mah that the office decides on.

    """
}
