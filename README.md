# Fire temple remembrance lists

Turns families' records of their departed into a yearly date card for each family, a name list for
the priests for each day, and a calendar of expected work. Each family has its own Zoroastrian
calendar and custom. The calendars and the rules all come from the office's files.

Build it with `stet build`, which writes `tmp/main`. Then try it on the sample office:

    tmp/main sample check
    tmp/main sample write tmp/2026 --year 2026
    tmp/main sample write tmp/1396 --year 1396 --calendar Shahenshahi
    tmp/main sample card F1 --year 2026
    tmp/main sample list 2026-01-01
    tmp/main sample to-roj 2026-08-15
    tmp/main sample to-civil --calendar Kadmi --year 1396 --mah Tir --roj Behram

`write` makes a folder with `cards.html`, `lists.html` and `work.html`, to print from a browser, and
`questions.txt` if the office has something to decide. The year is a civil one unless you name a
calendar. The other commands print to the terminal.

| Exit code | Meaning |
|-|-|
| 0 | Done. |
| 1 | A file, a name or the output folder needs correcting, and nothing was written. |
| 2 | The command line is malformed, or a file couldn't be read or written. |
| 3 | Done, but the day of someone's death awaits the office's decision. |

## The office's files

Copy `sample/` and edit it. **Its rules and sunrise times are illustrations, for the priests to
correct.** A *roj* is a day's name and a *mah* is a month's. Names are matched whatever their case.

**temple.json** has the temple's `name` and four lists.

- `calendars` have their names of months and days, and a `reference`, which is the civil date on
  which one year `begins`. A `leap` adds a sixth additional day. Its `rule` is `"gregorian"`, for
  each year that has a 29 February in it, or a repeating list such as
  `{ "cycle": { "years": 4, "leap_years": [1393] } }`.
- `day_boundaries` say when the prayer day begins. Each time holds from its date until the next one
  listed, so list as many as you need. A death before that time belongs to the day before.
- `observances` have the `minutes` of work that they take, and a `when` such as `day 4`, `days 1-3`,
  `months 2-5, 7-11`, `eve of month 6` or `years 2-`, which has no end. The day of the death is day
  1. Month 1 is the same roj in the next mah, and year 1 is the same roj and mah in the next year.
- `customs` name a day boundary and the usual observances. For a death on an additional day, they
  give the number of the roj on which monthly prayers are kept. For a death on a leap day, they say
  whether other years use the `day_before` or the `day_after`.

**families.csv** gives each `family` an id, a `name`, a `calendar` and a `custom`.

**departed.csv** has a row for each person that a family remembers. Save both files as UTF-8. In a
spreadsheet, format the columns as text, so that it doesn't rewrite dates and times.

| Column | What goes in it |
|-|-|
| `family`, `name` | The family's id, and the name as the priests should read it. |
| `date` | The civil date of the death, such as 2025-12-30. |
| `time` | `04:15` on the 24-hour clock, a range such as `23:00-05:00` that starts on `date`, or blank or `unknown`. |
| `roj`, `mah`, `year` | The date in the family's calendar, if there's no civil date. An additional day needs no mah. |
| `observances` | Names separated by `;`, or blank for the custom's usual ones. |

If the time leaves the day open, the program asks, and names the possible days. Answer by filling in
the `time`, or the `roj` and `mah` that the office chooses. Until then that person has no dates. The
family's card says so, and the priests' list has a warning on each day that they might be due.

## What's proved and what's tested

Proved, for every input on which the program doesn't stop with an error:

- Converting a civil day to any calendar and back gives the same day, and so does the reverse.
- A day of death is worked out only if every possible time gives that day. Otherwise it's left
  undecided, among days that include the true one. There are as many questions as undecided deaths.
- Each requested observance that falls in the year, for a death whose day is known, is scheduled once
  for its family's card and once for its day's list, and nothing else is. Each card and list has as
  many rows as that.
- A monthly anniversary has the roj of the death, and a yearly one has its roj and mah, or else the
  custom's substitute where there's no such day. None is before the death, and successive ones are
  30 to 36 days apart for months, and 365 or 366 for years.
- The work that's counted for a list has that list's number of each observance, and their minutes.

Only tested: reading the files, including the leap rules, the table of day boundaries, each `when`
and the office's decisions; the names of days; the words and order of what's printed, and its
warnings; and that the output folder is replaced whole, even after a crash. `test/large.py` compares
every row for 30,000 departed with an independent model. A year for 100,000 takes about two seconds.
