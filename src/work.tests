import ./period { Period }
import ./samples { Office, between, office_with, only_day, read_files, sample_temple }
import ./temple { Temple }

fn work_html(office: Office, period: Period) -> Text { document(office.book(period)).text() }

test "each day and each month has its prayers and their time" {
  rows = """
    F1,Jal,2026-01-05,12:00,,,,Sarosh; Uthamna
    F2,Dina,2026-01-06,12:00,,,,Sarosh
    F2,Boman,2026-01-05,,,,,Chaharum
    """
  html = work_html(office_with(rows), between("2026-01-01", "2026-02-28"))
  expect html.contains(
    "<td id='2026-01-07'><h2>7</h2><p class='total'>3 prayers, 3h 00m</p>"
      + "<p>2 × Sarosh</p><p>1 × Uthamna</p><p class='warning'>1 undecided</p></td>"
  )
  expect html.contains("<td id='2026-01-09'><h2>9</h2></td>")
  expect html.contains(
    "January 2026</h1>\n<p>Expected work at Sample Agiary, Mumbai: 7 prayers, 6h 00m"
  )
  expect html.contains("February 2026</h1>\n<p>Expected work at Sample Agiary, Mumbai: 0 prayers")
}

test "an observance that's per family takes its minutes once a day for each family" {
  sarosh = `"when": "days 1-3"`
  temple = Temple.parse(samples.temple_json.replace(sarosh, `"per": "family", ` + sarosh))
  rows = """
    F1,Jal,2026-01-05,12:00,,,,Sarosh; Uthamna
    F2,Dina,2026-01-06,12:00,,,,Sarosh
    F1,Roda,2026-01-05,12:00,,,,Sarosh; Uthamna
    """
  html = work_html(office_with(rows, temple), between("2026-01-01", "2026-01-31"))
  expect html.contains(
    "<h2>5</h2><p class='total'>2 prayers, 0h 45m</p><p>2 × Sarosh (1 family)</p>"
  )
  expect html.contains(
    "<h2>7</h2><p class='total'>5 prayers, 4h 30m</p>"
      + "<p>3 × Sarosh (2 families)</p><p>2 × Uthamna</p></td>"
  )
  expect html.contains("Expected work at Sample Agiary, Mumbai: 11 prayers, 7h 30m")
}

test "twelve names from five families take five families' time at Muktad" {
  listed = List.filled_by(5, n => "F{n},Mistry,Shahenshahi,Full\n").join("")
  rows = List.filled_by(12, n => "F{n % 5},Jal {n},,,,,unknown,Muktad\n").join("")
  families = read_files("family,name,calendar,custom\n" + listed, samples.departed_header + rows)
  expect work_html(Office { temple: sample_temple(), families }, only_day("2026-08-05"))
    .contains("<p class='total'>12 prayers, 1h 40m</p><p>12 × Muktad (5 families)</p>")
}

test "a row that has ended is no work, and the rest of its family still is" {
  rows = """
    F1,Shirin,2019-08-13,16:40,,,,usual; Muktad,2026-08-10
    F1,Banu,2019-08-13,,,,,,2026-08-10
    F1,Jal,2020-01-10,12:00,,,,Muktad,
    F4,Sorab,2020-01-10,12:00,,,,Muktad,2026-08-10
    """
  expect work_html(office_with(rows, header: samples.until_header), only_day("2026-08-11"))
    .contains("<h2>11</h2><p class='total'>1 prayer, 0h 20m</p><p>1 × Muktad (1 family)</p></td>")
}

test "days sit under their weekdays, and those outside the period are marked" {
  html = work_html(office_with(""), between("2026-01-02", "2026-01-31"))
  expect html.contains(
    "<tr><td></td><td></td><td></td><td class='outside'>1</td><td id='2026-01-02'>"
  )
  expect html.contains("<tr><td id='2026-01-05'>")
  expect html.contains("<h2>31</h2></td><td></td></tr>")
}
