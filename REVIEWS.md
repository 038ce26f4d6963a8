# Reviews

## 9 January 2027, of commit c86346d

One bug was found, in how the `until` column is recognized. No date was found to be wrong.

### Bug: an invisible character in the `until` heading turns off every row's end

- **Input.** Copy `sample/` to `office/`. In the header of departed.csv, put a no-break space
  (U+00A0) after `until`, as pasting the word from a mail may do. The heading looks the same as
  before. U+200B after the word, or U+200E before it, has the same effect. Then run:

      tmp/main office list 2027-08-11
      tmp/main office card F1 --year 2027

- **Right answer.** Behdin Shirin Rustom, whose `until` is 2026-09-30, is on neither, or else the
  header is reported as a mistake, as it is when `name` has that space. Nobody may be listed after
  their row's `until` (NOTES.md, rule 13), and the office can't see anything wrong with its file.
- **What it did.** The list has her for "Baj (year 8)", and the card for 2027 promises her monthly
  prayers. The card exits 0, and nothing mentions the column.

### For the owner to decide

These follow README.md or NOTES.md, but each was tried and could hurt someone, with no warning.

1. **Should a heading that's nearly `until` be a mistake?** `untill` and `until date` are ignored as
   extra columns, so every row goes on for ever. A slip in any other heading is reported.
2. **Should the office be told when an `until` drops a Muktad?** This is the open question in
   NOTES.md. `F1,R,2020-01-01,10:00,,,,Muktad,2026-08-13` has booked nine of the ten days, and its
   card for 2026 says "No prayers are scheduled." With 2026-08-14 it has all ten.
3. **Should every cell that may have swallowed a row be refused?** Two ditto marks in a file that's
   edited by hand still hide a row if there's a second oddity, in spite of rule 6. Each case exits 0.
   - With a last column `notes`, these count as one departed, and B has no prayers. B's row is a
     comma short. The same happens if B's row is whole and A's also has a real note of two lines.

         F1,A,2020-01-01,10:00,,,,,,"
         F1,B,2020-02-01,10:00,,,,,"

   - In this families.csv, F1's calendar is misspelt. F1 gets F2's calendar, and F2 is gone, which
     is only noticed if it has departed.

         family,name,address,calendar,custom
         F1,Mistry,",Shenshai,Full
         F2,Irani,",Kadmi,Full

4. **Should `write` keep what the office has put in its folder?** It goes by the files' names, so
   notes that were typed into `questions.txt` are deleted by the next run. A file of another name is
   lost if it's saved just before the swap. That was seen in 393 of 1,500 tries that were aimed
   within a run of 7 ms, so it's unlikely in real use.
5. **Should a dated row with nothing left to keep be reported, as a forgotten one is?** A death in
   2020 that asks only for `Varsi` passes `check`, and is on no later card. So does a row with blank
   observances in a family whose custom has none, which is never on any card.

### What was tried, with nothing else found

- 400 random offices against a model written for this review, comparing cards, lists, warnings,
  daily work and the questions' row numbers. They had each leap rule, New Year beside 29 February,
  deaths on additional days and at the boundary's minute, ranges of times, decisions, forgotten
  years, keepings over New Year, `until` near a keeping's end, and both kinds of year.
- Files: byte-order marks, CR endings, UTF-16, quoted and padded cells, blank rows, notes of several
  lines, empty and cut files, repeats, odd dates, times and years, and Gujarati and Persian names.
- temple.json: huge counts and cycles, repeated keys, and references in the years 0 and 9999.
- Size: 100,000 rows that were plain, undecided, wrong, namesakes or full of stray quotes, a million
  blank rows, and 16,000 columns. Each took under a second.
- `write`: links, the office's own folder, one output inside another, six runs at once, and runs
  that were killed. The pages were always of one year.

The pages' content was read, but their printed layout wasn't seen.

## 9 January 2027, a second review, of commit c10edc1

The code is as it was in the review above, so that one's bug and questions still stand. This one
looked elsewhere, and found one small bug. All the inputs use the sample's temple.json and
families.csv, unless they say otherwise.

### Bug: two observances on two lines of a cell are read as a third

- **Input.** In a spreadsheet, the office types Varsi and Siroza on two lines of one cell, with no
  `;`. Then it runs `tmp/main office card F1 --year 2026`.

      family,name,date,time,roj,mah,year,observances,until
      F1,A,2025-12-30,10:00,,,,"Varsi
      Siroza",

- **Right answer.** A mistake in row 2, as there is for these two in the other order, or for Varsi
  and Baj. If the cell is one name, README.md says that a name can't have a line break in it. If
  it's two, they lack their `;`, and no mistake may be passed over (NOTES.md, rule 6).
- **What it did.** It exits 0, and the card has only "Varsi Siroza (eve of year 1)", on 29 December.
  The Siroza on 28 January and the Varsi on 30 December are missing. A tab between the words does
  the same, and so do Chhamsi and Siroza. A line break or control character at the end of a row's
  family, roj or mah is accepted too, which does no harm.

### For the owner to decide

Each was tried, and gives no warning. NOTES.md describes the first four.

1. **Should a death within minutes of the day boundary be a question?** The sample's sunrise goes in
   steps of ten days, from 06:52 to 06:43 on 21 March, and counts as exact. So a death at 06:48 on
   20 March 2026 is put in the day before, though the sun would have been up for some minutes, and
   every anniversary is then a day early. A time for each date would narrow this.
2. **Should month 1 ever come before the Chaharum?** `F4,A,2025-08-14,10:00,,,,,` died on the last
   Gatha. The card has the Masiso on the very next day, and the Chaharum two days after that.
3. **Should a time in a row with no date be a mistake?** `F1,A,,23:00-09:00,Behram,Tir,1341,,` isn't
   asked about, though that range crosses dawn. Any text passes there, even a date that was typed
   one column too far to the right.
4. **Should `day 1,095` be refused?** It gives prayers on days 1 and 95, and none on day 1095.
5. **Should an `until` column in families.csv be a mistake?** It's a natural place to say that a
   family has moved away, but it's ignored as an extra column, and the prayers go on.
6. **Should a header that has run into the rows be a mistake?** If the sample's departed.csv has
   U+2028 or U+0085 for its line endings, it's all taken for the header. `check` says "0 departed",
   F1's card says "No prayers are scheduled.", and both exit 0. Without the `until` column it's
   refused. Few programs write such endings.
7. **Should `write` keep the permissions of what it replaces?** With a umask of 022, pages that were
   made private (600) become readable by all (644), and a group's folder (2770) becomes one that the
   group can't change (750). A private folder (700) stays private.

### What was tried, with nothing else found

- 30,000 random valid CSV files, mixing shuffled and extra columns, quoting, headings and notes of
  several lines, blank rows, byte-order marks and both line endings. Every person and row number was
  right. Each file was then damaged in one or two places. None crashed, and just one lost a row in
  silence, in the way that question 3 of the first review describes.
- Rules 12 and 14, against builds of 4d1b4ed and 50408a6. For 600 random offices each, some with
  mistakes, `write` gave the same files, messages and exit codes.
- The saved pages of 595 random offices, in civil and calendar years. Their rows matched `card`, and
  `list` on four days of each. Markup in names was escaped. The work calendar's weekdays, minutes,
  monthly totals and numbers of undecided matched a recount of the lists.
- Odd forms of `when`, dates, times and years, terminal escapes in a mistake, other time zones, the
  years 0 and 9999, and a death today or tomorrow.
- Output: a full disk on standard output, a limit on file size during `write`, and odd folder names.
  `write .` is refused even in an empty folder, with "the path or the operation is invalid".
- Size: 100,000 families, each with one departed who has every observance, took seven seconds and
  at most 1.3 GB, whether all were decided or none.

The printed layout still hasn't been seen, since no browser was at hand.
