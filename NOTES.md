# Notes

## Rules that must always hold

1. Converting a date to a family's calendar and back gives the same day.
2. Each observance that a family asked for is on its card once, and on the priests' list once for
   each of the days that the card gives it. Nothing else is on either. A row with an `until` asks
   for just those that are over by the end of that day, and after it the person isn't listed, warned
   of on a list, or counted as work.
3. An anniversary keeps the roj (day name) of the death, and a yearly one its mah (month) too, in
   the family's own calendar. Only the family's custom moves one, where that day doesn't exist. An
   observance with fixed days keeps those instead, in the same calendar.
4. No month's or year's remembrance that's asked for is skipped or kept twice, even for a death on
   an additional day or a leap day. A keeping has all of its days or none, and nothing is kept
   before the death.
5. When an unknown time of death could change the date, the office is asked. The program never
   guesses, so an undecided death only has the keepings that every possible day agrees on.
6. A record with a mistake in it is never passed over in silence. That includes a row whose year is
   unknown if none of its observances applies, and any death before 1500, which never reaches a card
   or a list.
7. The calendar of work counts exactly what's on the priests' lists. The minutes of an observance
   that's per family count once a day for each family that's listed for it.
8. A refused year never changes the output folder.
9. A card never drops a keeping that's booked in part within its year without saying so.

## Other rules

- Two observances on one day both stand. For one to give way, the priests leave it out of its rule.
- One span of days, which the office chooses, serves the cards, the lists and the work.
- Month 1 after a death on an additional day is in the new year's first mah, so it may come before
  the Chaharum.
- A keeping's own length decides whether it has day numbers. So one from additional day 5 to 6 has
  them only in a leap year.
- Someone whose death is undecided may be listed for a keeping, and be in the same list's warnings
  for another observance.
- A list has no warning for a keeping that the row's `until` leaves out, even before that date.
- An `until` may fall among an undecided death's possible days, and the office may then choose a
  later one. That makes the `until` a mistake.
- A row may end before any of its prayers comes round. That isn't "nothing to keep".
- A row's `until` is checked last, so a row that has another mistake too is reported for that one.
- A `when` has no end if any of its parts has none, as in `years 1, 5-`.
- A forgotten year may have the leap day for its roj in any calendar that names one.
- The files that `write` saves keep a name's direction marks.
- A day boundary's listed times are exact, with no margin. A death at that very minute belongs to
  the new day.
- Times are compared with the boundary as they're written, with no time zones. For a death abroad,
  leave out the time and give the roj and mah, or leave out the date too and give the year.
- A roj, mah or year that disagrees with the row's date and time is a mistake. In a row with no
  date, the time isn't even checked.
- A time such as 5:30 is refused, since it may mean the evening.
- `card` asks only about its own family's undecided deaths.
- A comma in an observance's `when` always separates counts, so `day 1,095` is days 1 and 95.
- A death after today is a mistake, and "today" is that of the world's earliest time zone. That
  includes one dated tomorrow whose time would put it in today's prayer day.
- A `year` outside -10020 to 20019 isn't read as a year, so its row's mistake gives that range.
- Two families may remember the same person, who is then listed for each.
- Of two rows that repeat each other, the later is reported, whichever has the forgotten year.
- Spaces and tabs around a cell are dropped. Any other control character is a mistake even at the
  end of a name. But a cell that only looks up a family, calendar, custom, roj or mah has room for
  just one, so a line break or a tab counts as a space there.
- An observance that's named twice in one record is kept once.
- One mistake in the records stops `check`, `write`, `card` and `list`. All the rows that have one
  are reported, but departed.csv isn't checked until families.csv is right.
- A row with a stray quote or the wrong number of cells is one mistake, and the rows below it are
  still checked. A mistake in a file's header is reported alone. Its line endings come first, then
  ditto marks, then its columns, and then lines that look like rows.
- A lone CR counts as an ordinary line break in a quoted heading. A file whose lines end in one is
  refused with a message of its own.
- A row or a header looks like several rows if two of its lines each have enough commas for a whole
  row. In a row of families.csv, where an address may have that many, both have to name a calendar
  too.
- Tabs and no-break spaces count as spaces after a quote that may be a ditto mark, and a lone CR in
  its cell ends a line.
- A row whose cells are all blank is ignored, even above the header, however many cells it has and
  however many lines they have.
- Extra columns may share a heading, but departed.csv can't have two that are called `until`. An
  unknown field in temple.json is a mistake.
- A card or a list is made even if it's empty. Lists follow the order of the observances in
  temple.json, then of the families, then of the records. A card goes by each row's first date, and
  within a day as a list does. Questions and warnings follow the families, then the records. One
  record's keepings that are left out follow the order of temple.json.
- The folder above the one that `write` makes has to exist.
- The records are checked before the year, so if both are wrong, only their mistakes are reported.
- Civil dates are Gregorian.
