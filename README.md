# Fire temple remembrance lists

Turns families' records of their departed into a yearly date card for each family, a name list for
the priests for each day, and a calendar of expected work. Each family has its own Zoroastrian
calendar and custom. The calendars and the rules all come from the office's files.

Build it with `stet build`, which writes `tmp/main`. Then try it on the sample office:

    tmp/main sample check
    tmp/main sample write tmp/2026 --year 2026
    tmp/main sample write tmp/1396 --year 1396 --calendar Shahenshahi
    tmp/main sample card F1 --year 2026
    tmp/main sample list 2026-01-01
    tmp/main sample list 2026-08-07
    tmp/main sample to-roj 2026-08-15
    tmp/main sample to-civil --calendar Kadmi --year 1396 --mah Tir --roj Behram

`write` makes a folder with `cards.html`, `lists.html` and `work.html`, to print from a browser, and
`questions.txt` if the office has something to decide. The year is a civil one unless you name a
calendar. The other commands print to the terminal.

`write` and `card` refuse a year, civil or a calendar's, unless all its days are in the civil years
1500 to 2199. That catches 1396 without `--calendar`, and 2026 with it. `list`, `to-roj` and
`to-civil` take any day in the civil years 0 to 9999.

| Exit code | Meaning |
|-|-|
| 0 | Done. |
| 1 | A file, a name, the year or the output folder needs correcting, and nothing was written. |
| 2 | The command line is malformed, or a file couldn't be read or written. |
| 3 | Done, but the day of someone's death awaits the office's decision. |

## The office's files

Copy `sample/` and edit it. **Its rules and sunrise times are illustrations, for the priests to
correct.** A *roj* is a day's name and a *mah* is a month's. Names are matched whatever their case,
extra spaces or invisible characters. A name can't have a tab, a line break or another control
character in it, which includes U+0080 to U+009F, U+2028 and U+2029. The joiners in Gujarati and
Persian names are accepted. So are direction marks, which are left out of terminal output.

**temple.json** has the temple's `name` and four lists.

- `calendars` have their names of months and days, and a `reference`, which is the civil date on
  which one year `begins`. A `leap` adds a sixth additional day. Its `rule` is `"gregorian"`, for
  each year that has a 29 February in it, or a repeating list such as
  `{ "cycle": { "years": 4, "leap_years": [1393] } }`.
- `day_boundaries` say when the prayer day begins. Each time holds from its date until the next one
  listed, so list as many as you need. A death before that time belongs to the day before.
- `observances` have the `minutes` of work that they take, and a `when` such as `day 4`, `days 1-3`,
  `months 2-5, 7-11`, `eve of month 6` or `years 2-`, which has no end. The day of the death is day
  1. Month 1 is the same roj in the next mah, and year 1 is the same roj and mah in the next year.
  With `"per": "family"`, the minutes count once a day for each family, and not for each person.
- `customs` name a day boundary and the usual observances. For a death on an additional day, they
  give the number of the roj on which monthly prayers are kept. For a death on a leap day, they say
  whether other years use the `day_before` or the `day_after`.

An observance such as Muktad or Farvardegan has `fixed` days, in each family's own calendar:

    { "name": "Muktad", "when": "years 1-", "minutes": 20, "per": "family",
      "fixed": { "from": { "mah": 12, "roj": 26 }, "to": { "additional": 6 }, "after_day": 4 } },
    { "name": "Farvardegan", "when": "years 1-", "minutes": 20,
      "fixed": { "from": { "mah": 1, "roj": 19 }, "to": { "mah": 1, "roj": 19 }, "after_day": 4 } }

- Each end is a `mah` (1-12) and `roj` (1-30), or an `additional` day (1-5). `to` may be additional
  6, which is the year's last day, leap or not.
- A *keeping* is every day from `from` through `to`. If `to` is earlier in the year, it runs over
  New Year, including any leap day.
- Year 1 is the first keeping that begins after day `after_day` (1-365), the death being day 1.
  `when` picks among those years, and can't be days, months or an eve.
- A list has a row each day, such as "Muktad (year 2, day 3)". A card has one for the keeping, such
  as "Muktad (year 2, days 1-10)", or for the part of it that's in the card's year.

**families.csv** gives each `family` an id, a `name`, a `calendar` and a `custom`.

**departed.csv** has a row for each person that a family remembers. Save both files as UTF-8. In a
spreadsheet, format the columns as text, so that it doesn't rewrite dates and times. A note of
several lines is refused if it has so many commas that it looks like several rows, so put such a
note on one line.

| Column | What goes in it |
|-|-|
| `family`, `name` | The family's id, and the name as the priests should read it. |
| `date` | The civil date of the death, such as 2025-12-30. |
| `time` | `04:15` on the 24-hour clock, a range such as `23:00-05:00` that starts on `date`, or blank or `unknown`. |
| `roj`, `mah`, `year` | The date in the family's calendar, if there's no civil date. An additional day needs no mah. With no `date`, the year may be `unknown`. |
| `observances` | Names separated by `;`, or blank for the custom's usual ones. `usual` stands for those, as in `usual; Muktad`, unless an observance has that name. |
| `until` | The civil date on which the row's prayers end, such as 2026-09-30, or blank for no end. A file needn't have this column. |

A death before 1 January 1500 is a mistake. The row's `date` counts if it has one, so 1500-01-01 at
03:00 is accepted. Otherwise the civil day of its `roj`, `mah` and `year` counts.

If the time leaves the day open, the program asks, and names the possible days. Answer by filling in
the `time`, or the `roj` and `mah` that the office chooses. Until then that person has no dates. The
family's card says so, and the priests' list has a warning on each day that they might be due. The
exception is a keeping to which every possible day gives the same year number. That's on the card
and the lists, and causes no warning on a list.

A death whose `year` is `unknown` counts as long ago. A blank year never means that.

- The person gets just the observances whose `when` has no end, each time that they come round, as
  in "Baj (every year)". If the roj and mah are blank too, only those with fixed days apply.
- Usual observances that don't apply are skipped. One that the row names is a mistake, and so is a
  row that's left with nothing to keep.
- The row repeats a namesake in its family whose death has, or may have, the roj and mah that it
  gives. So do two namesakes with neither date nor roj, but such a row doesn't repeat one that has
  either.

After a row's `until`, its person is on no card, list or work calendar, and in no list's warnings.
The date that counts is the one that a list is printed under, so a prayer on that very day is kept.

- **A keeping is never cut short.** If `until` is before the last day of Muktad, that year's Muktad
  is left out altogether.
- It ends only its own row. That row is still checked, counted and found as a repeat. If its death
  is undecided, the office is still asked, and the card keeps its warning.
- An `until` is a mistake if it isn't a date, is before 1500, or is before every possible prayer day
  of the death.

## What's proved and what's tested

Each of these is proved for every input on which the program doesn't crash or run out of memory, and
is followed by where its proof stops.

- **Dates.** Converting a civil day to any calendar and back gives the same day, and so does the
  reverse. The names of the days, and which years a leap rule picks, are only tested.
- **Rows.** Each row that isn't blank becomes exactly one family, one departed or one reported
  mistake, and any mistake stops the reading from succeeding. A family has its row's id, name,
  calendar and custom. A departed has their row's name and day of death, and is in the family that
  it names. Splitting a file into numbered rows and cells is only tested, and so is noticing that
  stray quotes have joined rows. So are finding a calendar or a custom by its name, reading a row's
  observances, refusing a repeat or a future death, and that a good row is accepted.
- **The day of a death.** Unless its year is `unknown`, it's taken as known only if it's the one day
  that the row's date, time, roj, mah and year allow, so the office's roj is always one of the
  possible days. Otherwise it's undecided among exactly the days that they allow. A blank or unknown
  time allows every minute of the date, and a range every minute until the clock next shows its
  second time. Reading a clock time, looking up the day's boundary and matching the names of the roj
  and mah are only tested.
- **Forgotten years.** A death is taken as long ago only if its year is read as `unknown`. It then
  has no date, and just the roj and mah that its row gives. It gets only the observances that have
  no end, and each of those whenever its days come round, up to any `until`. It's refused unless
  one of its observances is found to apply. Finding that is only tested, and so are reading the
  word, the wording of rows and mistakes, and refusing a named observance that doesn't apply.
- **Ends.** A departed has their own row's `until`, and no end only if that's blank. A date there is
  refused just if it's before 1500 or before every possible day of the death. After it, the person
  is on no list and in no list's warnings, and no row of a card has a later day. It takes away just
  the prayers and whole keepings that have a day after it. Finding the column, and counting an ended
  row and finding its repeats, are only tested.
- **Deaths before 1500.** No departed has a day of death before the prayer day of 31 December 1499,
  which includes the first hours of 1500. A row that's dated before 1500 is always refused, and the
  limit refuses no row that's complete, has a possible day and is dated later. That the words "before
  1500" reach the report is only tested.
- **Questions.** There's one for each undecided death, which gives its row, person and family and
  offers each possible day. `check`, `write` and `list` don't end as done while there is one. That
  they reach the terminal and `questions.txt`, the exit code itself, and the same for `card`, are
  only tested.
- **Anniversaries.** A monthly one has the roj of the death, and a yearly one has its roj and mah,
  or else the custom's substitute where there's no such day. None is before the death, and
  successive ones are 30 to 36 days apart for months, and 365 or 366 for years. Reading an
  observance's `when`, and which counts it includes, is only tested.
- **Keepings.** A keeping has just the days from `from` through `to`, and year 1 is the first that
  begins after `after_day`. A person is due once on each of its days or on none, and never before
  their death. Up to any `until`, an undecided death has just the keepings to which every possible
  day gives the same year number. Reading the fixed days, and the numbers of the days in a row, are
  only tested.
- **Years.** A card is made, or a file changed, only for a span of days within 1500 to 2199. A
  year is accepted exactly when all its days are within those, and its span is then those days. The
  message, the exit code and that a refusal prints nothing else are only tested.
- **Cards and lists.** Each requested observance that's due in the year is once on its family's card
  and once on the list for each of its days, and nothing else is. A card's rows cover exactly the
  days on which the lists have that person for that observance. Each row has that prayer's own
  observance and person, with its first and last days on a card and its family on a list. The order
  of the rows, how dates are worded, and laying the rows out as HTML or text are only tested. So is
  that `write` saves every card and list of the year that was asked for, and that `card` and `list`
  print the right one.
- **Warnings.** A card has one for each of its undecided deaths. A day's list has one for each
  person whom any of the office's choices would give another prayer that day, however old the death,
  and for nobody else. Each names its person. Laying them out is only tested.
- **Work.** What's counted for a list has that list's number of each observance, the families that
  have it, and their minutes, which count once for each family if the observance says so. Putting
  that on the right day of the calendar, the monthly totals and the number of undecided are only
  tested.
- **The output folder.** `write` succeeds only if it has checked the folder after making its last
  page. That the check refuses other people's files is only tested, and so is replacing the folder
  whole, even after a crash.

Reading temple.json is only tested, and so is which names are allowed, and which count as the same.
Indexes and arithmetic that the compiler can't prove safe are checked as the program runs, and a
failed check stops it.

`test/large.py` compares the cards, lists, work and questions, in order, with an independent model
in `test/model.py`. It does so for 30,000 departed under the sample's rules, and for 6,000 under
others that include a leap cycle, in civil and `--calendar` years. The records have ranges of times,
dates by roj, forgotten years, `until` dates and the office's decisions. A year for 100,000 takes
two or three seconds, and under four if they all have Muktad.
