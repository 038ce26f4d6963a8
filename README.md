# Fire temple remembrance lists

A fire temple prays for the departed on anniversaries that each family keeps in its own Zoroastrian
calendar and by its own custom. This program works out those days from the office's records. For any
year, it makes a card of dates for each family, a list of names for the priests for each day, and a
calendar of the work to expect. The calendars and the rules all come from the office's files.

This page uses a few of the temple's words:

- A year has twelve months of thirty days. A *mah* is a month's name, and a *roj* is a day's.
- Five *additional days*, the Gathas, follow the twelfth month. A calendar with leap years has a
  sixth in those, which is its *leap day*.
- A *prayer day* begins at a time that the family's custom sets, such as sunrise, and lasts until
  the next one begins. So a death in the small hours may belong to the day before. A prayer day is
  listed under the civil date on which it begins, even for a prayer in its last hours.
- An *observance* is a kind of prayer, such as the Chaharum on the fourth day or the yearly Baj.

## Making a year's cards, lists and work

An office is a folder with three files. `temple.json` has the calendars and the priests' rules,
`families.csv` has the families, and `departed.csv` has the people whom they remember. The folder
`sample/` is a small office to try.

Build the program with `stet build`, which writes `tmp/main`. Then check the records, and write the
pages for 2026:

    $ tmp/main sample check
    4 families, 7 departed, 0 awaiting a decision

    $ tmp/main sample write tmp/2026 --year 2026
    Wrote 4 cards, the lists and the work for 1 January 2026 to 31 December 2026.

    $ ls -1 tmp/2026
    cards.html
    lists.html
    work.html

Open those pages in a browser to print them. `cards.html` has a card for each family, `lists.html`
has a list for each day, and `work.html` has each day's number of prayers and the time that they
take. The year is a civil one unless you name a calendar, as in
`--year 1396 --calendar Shahenshahi`.

You can also print one card or one list in the terminal:

    $ tmp/main sample card F4 --year 2026
    Patel (F4)
    Sample Agiary, Mumbai
    Shahenshahi calendar, 1 January 2026 to 31 December 2026

    Date             Day                      Observance         In memory of
    Thu 07 May 2026  Roj Ashtad, Mah Adar     Chhamsi (month 6)  Behdin Homai Sorab
    Sun 08 Nov 2026  Roj Ashtad, Mah Khordad  Varsi (year 1)     Behdin Homai Sorab

    $ tmp/main sample list 2026-01-01
    Thursday 1 January 2026
    Shahenshahi: Roj Behram, Mah Amardad, 1395
    Kadmi: Roj Behram, Mah Shehrevar, 1395
    Fasli: Roj Srosh, Mah Dae, 1395

    Observance        Name                   Family       Calendar
    Chaharum (day 4)  Behdin Rustom Dinshaw  Mistry (F1)  Shahenshahi

Two more commands convert a date to the temple's calendars and back:

    $ tmp/main sample to-roj 2026-08-15
    Shahenshahi  Roj Hormazd, Mah Fravardin, 1396
    Kadmi        Roj Hormazd, Mah Ardibehesht, 1396
    Fasli        Roj Zamyad, Mah Amardad, 1396

    $ tmp/main sample to-civil --calendar Kadmi --year 1396 --mah Tir --roj Behram
    2026-11-02

If a record has a mistake, the program names its row and writes nothing. If the office has to decide
the day of a death, the program asks, and `write` saves the questions beside the pages in
`questions.txt`. The exit code says how a command ended.

| Exit code | Meaning |
|-|-|
| 0 | Done. |
| 1 | A file, a name, the year or the output folder needs correcting, and nothing was written. |
| 2 | The command line is malformed, or a file couldn't be read or written. |
| 3 | Done, but the day of someone's death awaits the office's decision. |

## The office's files

To start a new office, copy `sample/` and edit it. **Its rules and sunrise times are illustrations,
for the priests to correct.** Names are matched whatever their case, extra spaces or invisible
characters.

### temple.json

This file has the temple's `name` and four lists.

- `calendars` have their names of months and days, and a `reference`, which is the civil date on
  which one year `begins`. A `leap` adds a sixth additional day. Its `rule` is `"gregorian"`, for
  each year that has a 29 February in it, or a repeating list such as
  `{ "cycle": { "years": 4, "leap_years": [1393] } }`.
- `day_boundaries` say when the prayer day begins. Each time holds from its date until the next one
  listed, so list as many as you need. A death before that time belongs to the day before.
- `observances` have the `minutes` of work that they take, and a `when` such as `day 4`, `days 1-3`,
  `months 2-5, 7-11`, `eve of month 6` or `years 2-`, which has no end. The day of the death is day
  1. Month 1 is the same roj in the next mah, and year 1 is the same roj and mah in the next year.
  With `"per": "family"`, the minutes count once a day for each family, and not for each person.
- `customs` name a day boundary and the usual observances. For a death on an additional day, they
  give the number of the roj on which monthly prayers are kept. For a death on a leap day, they say
  whether other years use the `day_before` or the `day_after`.

An observance such as Muktad or Farvardegan has `fixed` days, in each family's own calendar:

    { "name": "Muktad", "when": "years 1-", "minutes": 20, "per": "family",
      "fixed": { "from": { "mah": 12, "roj": 26 }, "to": { "additional": 6 }, "after_day": 4 } },
    { "name": "Farvardegan", "when": "years 1-", "minutes": 20,
      "fixed": { "from": { "mah": 1, "roj": 19 }, "to": { "mah": 1, "roj": 19 }, "after_day": 4 } }

- Each end is a `mah` (1-12) and `roj` (1-30), or an `additional` day (1-5). `to` may be additional
  6, which is the year's last day, leap or not.
- A *keeping* is every day from `from` through `to`. If `to` is earlier in the year, it runs over
  New Year, including any leap day.
- Year 1 is the first keeping that begins after day `after_day` (1-365), the death being day 1.
  `when` picks among those years, and can't be days, months or an eve.
- A list has a row each day, such as "Muktad (year 2, day 3)". A card has one for the keeping, such
  as "Muktad (year 2, days 1-10)", or for the part of it that's in the card's year.

### families.csv and departed.csv

Save both files as UTF-8, with LF or CRLF for their line endings. In a spreadsheet, format the
columns as text, so that it doesn't rewrite dates and times. Headings are matched as names are, and
extra columns are ignored.

families.csv has a row for each family. Its columns are `family`, which is an id, `name`, `calendar`
and `custom`.

departed.csv has a row for each person that a family remembers.

| Column | What goes in it |
|-|-|
| `family`, `name` | The family's id, and the name as the priests should read it. |
| `date` | The civil date of the death, such as 2025-12-30. |
| `time` | `04:15` on the 24-hour clock, a range such as `23:00-05:00` that starts on `date`, or blank or `unknown`. A range such as `12:00-12:00` lasts 24 hours. |
| `roj`, `mah`, `year` | The date in the family's calendar, if there's no civil date. An additional day needs no mah. With no `date`, the year may be `unknown`. |
| `observances` | Names separated by `;`, or blank for the custom's usual ones. `usual` stands for those, as in `usual; Muktad`. |
| `until` | The civil date on which the row's prayers end, such as 2026-09-30, or blank for no end. A file needn't have this column. |

### When the time leaves the day open

If a death may have been in more than one prayer day, it's *undecided*. The program asks about it,
and names the possible days. Answer by filling in the `time`, or the `roj` and `mah` that the office
chooses.

Until then that person has no dates. The family's card says so, and the priests' list has a warning
on each day that they might be due. The exception is a keeping to which every possible day gives the
same year number. That's on the card and the lists, and causes no warning on a list.

### When the year is forgotten

A death whose `year` is `unknown` counts as long ago. A blank year never means that.

- The person gets just the observances whose `when` has no end, each time that they come round, as
  in "Baj (every year)". If the roj and mah are blank too, only those with fixed days apply.
- Usual observances that don't apply are skipped. One that the row names is a mistake, and so is a
  row that's left with nothing to keep.

### When a row's prayers end

After a row's `until`, its person has no prayer on a card, list or work calendar, and is in no
list's warnings. The date that counts is the one that a list is printed under, so a prayer on that
very day is kept.

- **A keeping is never cut short.** If `until` is before the last day of Muktad, that year's Muktad
  is left out altogether. If a day of it in the card's year was booked, the card says so after any
  warnings about undecided deaths: "Muktad for R is left out, since it runs past the last date
  booked, 13 August 2026." That doesn't change the exit code.
- An `until` ends only its own row. That row is still checked, counted and found as a repeat. If its
  death is undecided, the office is still asked, and the card keeps its warning.
- An `until` is a mistake if it isn't a date, is before 1500, or is before every possible prayer day
  of the death.
- An `until` column means nothing in families.csv. To end a family's prayers, give each of its rows
  in departed.csv an `until`.

## Limits and rare cases

**Years.** `write` and `card` refuse a year, civil or a calendar's, unless all its days are in the
civil years 1500 to 2199. That catches 1396 without `--calendar`, and 2026 with it. `list`, `to-roj`
and `to-civil` take any day in the civil years 0 to 9999.

**The output folder.** `write` replaces the whole folder, so it refuses one that holds anything but
files with the names that it writes. It doesn't keep the permissions of what it replaces. If you've
made the pages private, or let a group change the folder, do that again after each run.

**Early deaths.** A death before 1 January 1500 is a mistake. The row's `date` counts if it has one,
so 1500-01-01 at 03:00 is accepted. Otherwise the civil day of its `roj`, `mah` and `year` counts.

**Repeats.** The same name in the same family, with the same possible day of death, is a mistake. A
row whose year is `unknown` repeats a namesake in its family whose death has, or may have, the roj
and mah that it gives. Two namesakes with neither date nor roj repeat each other too, but such a row
doesn't repeat one that has either.

**Names.** A name can't have a tab, a line break or another control character in it, which includes
U+0080 to U+009F, U+2028 and U+2029. The joiners in Gujarati and Persian names are accepted. So are
direction marks, which are left out of terminal output.

**A row's observances.** A line break or a tab is fine beside a `;`, but is a mistake between two
words. If the temple has an observance that's called `usual`, the word stands for that one.

**A misspelt `until`.** If departed.csv has no `until` column, any heading with "until" in it, such
as `untill` or `until date`, is a mistake. Beside a real `until` column, `paid until` is just an
extra one. **Any other misspelling, such as `untl`, is an extra column too, so no row ends and
there's no warning.**

**Line endings.** Endings other than LF and CRLF would make one header of the whole file, so a
header can't have any control character but a tab or an ordinary line break.

**Stray quotes.** Don't use ditto marks in either CSV file, since two quotes make one cell of all
that's between them. A cell of several lines, even in a header, is refused if its opening quote is
followed, apart from spaces, by a comma or the line's end. It's also refused if it has so many
commas that it looks like several rows. If a real note is refused, put it on one line. Other notes
of several lines are accepted, so **a stray quote with text after it, as in `"same`, can still hide
a row** if a later line has a quote that closes it and one of the two rows is odd in some other way
too.

## What's proved and what's tested

The rules below are proved for every input, unless the program crashes or runs out of memory. It
stops if an index or a sum goes out of range. The proofs cover the work between reading the files
and printing the answers. These jobs, at either end, are **only tested**:

- **Reading.** That's all of temple.json, including what a `when` means and which years are leap
  years. It's also splitting a CSV file into rows and cells, noticing stray quotes, finding the
  columns, and reading a date, a time, the word `unknown` or a row's observances.
- **Names.** That's which names are allowed, which count as the same, and finding the calendar,
  custom, roj or mah that a name stands for.
- **Printing.** That's the wording of dates, day numbers and mistakes, the order of the rows, the
  layout and the exit codes. It's also that each command prints or saves the right pages, and all of
  them, along with its questions and mistakes.

These are the proved rules, with any gaps of their own:

- **Dates.** Converting a civil day to any calendar and back gives the same day, and so does the
  reverse.
- **Rows.** Each row that isn't blank becomes exactly one family, one departed or one mistake, and
  any mistake stops the reading from succeeding. A family has its row's id, name, calendar and
  custom. A departed has their row's name, family, day of death and `until`. Refusing a repeat or a
  future death is only tested, and so is accepting every good row.
- **The day of a death.** Unless the year is `unknown`, the day counts as known only if the row
  allows just one day, and is otherwise undecided among exactly the days that the row allows. A
  blank or unknown time allows every minute of the date, and a range every minute until the clock
  next shows its second time. In a row with no date, the roj, mah and year alone decide. Looking up
  the time at which a day begins is only tested.
- **Forgotten years.** A death counts as long ago only if its year is `unknown`. It has just the roj
  and mah that its row gives. The person gets only observances that have no end, each time that they
  come round. The row is refused unless one is found to apply. Finding which apply is only tested,
  and so is refusing one that the row names but that doesn't apply.
- **The `until` date.** After it, the person has no prayer on a card or list, and is in no list's
  warnings. It takes away just the later prayers, and the whole of any keeping that would run past
  it. A date there is refused just if it's before 1500 or before every possible day of the death.
  Finding the column is only tested, and so is refusing a heading that's nearly `until`.
- **Deaths before 1500.** A row that's dated before 1500 is always refused, and that limit refuses
  no good row with a later date. The earliest prayer day is that of 31 December 1499, which includes
  the first hours of 1500.
- **Questions.** There's one for each undecided death, which gives its row, person and family and
  offers each possible day. `check`, `write` and `list` don't end as done while there is one. For
  `card`, that's only tested.
- **Anniversaries.** A monthly one has the roj of the death, and a yearly one has its roj and mah,
  or the custom's substitute where there's no such day. None is before the death. One month's is 30
  to 36 days after the last, and one year's is 365 or 366.
- **Keepings.** A keeping has just the days from `from` through `to`, and year 1 is the first that
  begins after `after_day`. A person is due once on each of its days or on none, and never before
  their death. An undecided death has just the keepings to which every possible day gives the same
  year number.
- **Years.** `write` and `card` accept a year exactly when all its days are within 1500 to 2199, and
  it then has just its own days. No card is made, and no file is changed, for any other year.
- **Cards and lists.** Each requested observance that's due in the year is once on its family's card
  and once on the list for each of its days, and nothing else is on either. So a card's rows cover
  exactly the days that the lists have. Each row has the right observance and person, with its dates
  on a card and its family on a list.
- **Warnings.** A card names each of its undecided deaths. After those, it has one line for each
  keeping that the `until` takes away though a day of it in the card's year was booked, and no other
  warnings. The wording and the order of those lines are only tested. A day's list names just the
  people who could gain a prayer that day from the office's decision, however old the death.
- **Work.** A list's work is its number of each observance, the families that have it, and their
  minutes, which count once for each family if the observance says so. Putting that on the right day
  of the calendar, the monthly totals and the number of undecided are only tested.
- **The output folder.** `write` succeeds only if it has checked the folder after making its last
  page. That the check refuses other files is only tested, and so is replacing the folder whole,
  even after a crash. The check goes by names, so anything that you've typed into `questions.txt` or
  one of the pages is lost, as is a file that's saved in the instant after the check.

`test/large.py` compares the cards, lists, work and questions, in order, with an independent model
in `test/model.py`. It does so for 30,000 departed under the sample's rules, and for 6,000 under
others that include a leap cycle, in civil and `--calendar` years. The records have ranges of times,
dates by roj, forgotten years, `until` dates and the office's decisions. A year for 100,000 takes
two or three seconds, and under four if they all have Muktad.
