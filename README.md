# Fire temple remembrance lists

Turns families' records of their departed into a yearly date card for each family, a name list for
the priests for each day, and a calendar of expected work. Each family has its own Zoroastrian
calendar and custom. The calendars and the rules all come from the office's files.

Build it with `stet build`, which writes `tmp/main`. Then try it on the sample office:

    tmp/main sample check
    tmp/main sample write tmp/2026 --year 2026
    tmp/main sample write tmp/1396 --year 1396 --calendar Shahenshahi
    tmp/main sample card F1 --year 2026
    tmp/main sample list 2026-01-01
    tmp/main sample to-roj 2026-08-15
    tmp/main sample to-civil --calendar Kadmi --year 1396 --mah Tir --roj Behram

`write` makes a folder with `cards.html`, `lists.html` and `work.html`, to print from a browser, and
`questions.txt` if the office has something to decide. The year is a civil one unless you name a
calendar. The other commands print to the terminal.

`write` and `card` refuse a year, civil or a calendar's, unless all its days are in the civil years
1500 to 2199. That catches 1396 without `--calendar`, and 2026 with it. `list`, `to-roj` and
`to-civil` take any day in the civil years 0 to 9999.

| Exit code | Meaning |
|-|-|
| 0 | Done. |
| 1 | A file, a name, the year or the output folder needs correcting, and nothing was written. |
| 2 | The command line is malformed, or a file couldn't be read or written. |
| 3 | Done, but the day of someone's death awaits the office's decision. |

## The office's files

Copy `sample/` and edit it. **Its rules and sunrise times are illustrations, for the priests to
correct.** A *roj* is a day's name and a *mah* is a month's. Names are matched whatever their case,
extra spaces or invisible characters. A name can't have a tab, a line break or another control
character in it, which includes U+0080 to U+009F, U+2028 and U+2029. The joiners in Gujarati and
Persian names are accepted.

**temple.json** has the temple's `name` and four lists.

- `calendars` have their names of months and days, and a `reference`, which is the civil date on
  which one year `begins`. A `leap` adds a sixth additional day. Its `rule` is `"gregorian"`, for
  each year that has a 29 February in it, or a repeating list such as
  `{ "cycle": { "years": 4, "leap_years": [1393] } }`.
- `day_boundaries` say when the prayer day begins. Each time holds from its date until the next one
  listed, so list as many as you need. A death before that time belongs to the day before.
- `observances` have the `minutes` of work that they take, and a `when` such as `day 4`, `days 1-3`,
  `months 2-5, 7-11`, `eve of month 6` or `years 2-`, which has no end. The day of the death is day
  1. Month 1 is the same roj in the next mah, and year 1 is the same roj and mah in the next year.
- `customs` name a day boundary and the usual observances. For a death on an additional day, they
  give the number of the roj on which monthly prayers are kept. For a death on a leap day, they say
  whether other years use the `day_before` or the `day_after`.

**families.csv** gives each `family` an id, a `name`, a `calendar` and a `custom`.

**departed.csv** has a row for each person that a family remembers. Save both files as UTF-8. In a
spreadsheet, format the columns as text, so that it doesn't rewrite dates and times. A note of
several lines is refused if it has so many commas that it looks like several rows, so put such a
note on one line.

| Column | What goes in it |
|-|-|
| `family`, `name` | The family's id, and the name as the priests should read it. |
| `date` | The civil date of the death, such as 2025-12-30. |
| `time` | `04:15` on the 24-hour clock, a range such as `23:00-05:00` that starts on `date`, or blank or `unknown`. |
| `roj`, `mah`, `year` | The date in the family's calendar, if there's no civil date. An additional day needs no mah. |
| `observances` | Names separated by `;`, or blank for the custom's usual ones. |

A death before 1 January 1500 is a mistake. The row's `date` counts if it has one, so 1500-01-01 at
03:00 is accepted. Otherwise the civil day of its `roj`, `mah` and `year` counts.

If the time leaves the day open, the program asks, and names the possible days. Answer by filling in
the `time`, or the `roj` and `mah` that the office chooses. Until then that person has no dates. The
family's card says so, and the priests' list has a warning on each day that they might be due.

## What's proved and what's tested

Each of these is proved for every input on which the program doesn't crash or run out of memory, and
is followed by where its proof stops.

- **Dates.** Converting a civil day to any calendar and back gives the same day, and so does the
  reverse. The names of the days, and which years a leap rule picks, are only tested.
- **Rows.** Each row that isn't blank becomes exactly one family, one departed or one reported
  mistake, and any mistake stops the reading from succeeding. A family has its row's id, name,
  calendar and custom. A departed has their row's name and day of death, and is in the family that
  it names. Splitting a file into numbered rows and cells is only tested, and so is noticing that
  stray quotes have joined rows. So are finding a calendar or a custom by its name, reading a row's
  observances, refusing a repeat or a future death, and that a good row is accepted.
- **The day of a death.** It's taken as known only if it's the one day that the row's date, time,
  roj, mah and year allow, so the office's roj is always one of the possible days. Otherwise it's
  undecided among exactly the days that they allow. A blank or unknown time allows every minute of
  the date, and a range every minute until the clock next shows its second time. Reading a clock
  time, looking up the day's boundary and matching the names of the roj and mah are only tested.
- **Deaths before 1500.** No departed has a day of death before the prayer day of 31 December 1499,
  which includes the first hours of 1500. A row that's dated before 1500 is always refused, and the
  limit refuses no row that's complete, has a possible day and is dated later. That the words "before
  1500" reach the report is only tested.
- **Questions.** There's one for each undecided death, which gives its row, person and family and
  offers each possible day. `check`, `write` and `list` don't end as done while there is one. That
  they reach the terminal and `questions.txt`, the exit code itself, and the same for `card`, are
  only tested.
- **Anniversaries.** A monthly one has the roj of the death, and a yearly one has its roj and mah,
  or else the custom's substitute where there's no such day. None is before the death, and
  successive ones are 30 to 36 days apart for months, and 365 or 366 for years. Reading an
  observance's `when`, and which counts it includes, is only tested.
- **Years.** A card is made, or a file changed, only for a span of days within 1500 to 2199. A
  year is accepted exactly when all its days are within those, and its span is then those days. The
  message, the exit code and that a refusal prints nothing else are only tested.
- **Cards and lists.** Each requested observance that falls in the year, for a death whose day is
  known, is once on its family's card and once on its day's list, and nothing else is. Each row has
  that prayer's own observance and person, with its day on a card and its family on a list. The
  order of the rows, how dates are worded, and laying the rows out as HTML or text are only tested.
  So is that `write` saves every card and list of the year that was asked for, and that `card` and
  `list` print the right one.
- **Warnings.** A card has one for each of its undecided deaths. A day's list has one for each
  person whom any of the office's choices would make due that day, however old the death, and for
  nobody else. Each names its person. Laying them out is only tested.
- **Work.** What's counted for a list has that list's number of each observance, and their minutes.
  Putting that on the right day of the calendar, the monthly totals and the number of undecided are
  only tested.
- **The output folder.** `write` succeeds only if it has checked the folder after making its last
  page. That the check refuses other people's files is only tested, and so is replacing the folder
  whole, even after a crash.

Reading temple.json is only tested, and so is which names are allowed, and which count as the same.
Indexes and arithmetic that the compiler can't prove safe are checked as the program runs, and a
failed check stops it.

`test/large.py` compares the cards, lists, work and questions, in order, with an independent model
in `test/model.py`. It does so for 30,000 departed under the sample's rules, and for 6,000 under
others that include a leap cycle, in civil and `--calendar` years. The records have ranges of times,
dates by roj and the office's decisions. A year for 100,000 takes about two seconds.
