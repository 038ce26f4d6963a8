# Reviews

## 9 January 2027, of commit c86346d

One bug was found, in how the `until` column is recognized. No date was found to be wrong.

### Bug: an invisible character in the `until` heading turns off every row's end

- **Input.** Copy `sample/` to `office/`. In the header of departed.csv, put a no-break space
  (U+00A0) after `until`, as pasting the word from a mail may do. The heading looks the same as
  before. U+200B after the word, or U+200E before it, has the same effect. Then run:

      tmp/main office list 2027-08-11
      tmp/main office card F1 --year 2027

- **Right answer.** Behdin Shirin Rustom, whose `until` is 2026-09-30, is on neither, or else the
  header is reported as a mistake, as it is when `name` has that space. Nobody may be listed after
  their row's `until` (NOTES.md, rule 13), and the office can't see anything wrong with its file.
- **What it did.** The list has her for "Baj (year 8)", and the card for 2027 promises her monthly
  prayers. The card exits 0, and nothing mentions the column.

### For the owner to decide

These follow README.md or NOTES.md, but each was tried and could hurt someone, with no warning.

1. **Should a heading that's nearly `until` be a mistake?** `untill` and `until date` are ignored as
   extra columns, so every row goes on for ever. A slip in any other heading is reported.
2. **Should the office be told when an `until` drops a Muktad?** This is the open question in
   NOTES.md. `F1,R,2020-01-01,10:00,,,,Muktad,2026-08-13` has booked nine of the ten days, and its
   card for 2026 says "No prayers are scheduled." With 2026-08-14 it has all ten.
3. **Should every cell that may have swallowed a row be refused?** Two ditto marks in a file that's
   edited by hand still hide a row if there's a second oddity, in spite of rule 6. Each case exits 0.
   - With a last column `notes`, these count as one departed, and B has no prayers. B's row is a
     comma short. The same happens if B's row is whole and A's also has a real note of two lines.

         F1,A,2020-01-01,10:00,,,,,,"
         F1,B,2020-02-01,10:00,,,,,"

   - In this families.csv, F1's calendar is misspelt. F1 gets F2's calendar, and F2 is gone, which
     is only noticed if it has departed.

         family,name,address,calendar,custom
         F1,Mistry,",Shenshai,Full
         F2,Irani,",Kadmi,Full

4. **Should `write` keep what the office has put in its folder?** It goes by the files' names, so
   notes that were typed into `questions.txt` are deleted by the next run. A file of another name is
   lost if it's saved just before the swap. That was seen in 393 of 1,500 tries that were aimed
   within a run of 7 ms, so it's unlikely in real use.
5. **Should a dated row with nothing left to keep be reported, as a forgotten one is?** A death in
   2020 that asks only for `Varsi` passes `check`, and is on no later card. So does a row with blank
   observances in a family whose custom has none, which is never on any card.

### What was tried, with nothing else found

- 400 random offices against a model written for this review, comparing cards, lists, warnings,
  daily work and the questions' row numbers. They had each leap rule, New Year beside 29 February,
  deaths on additional days and at the boundary's minute, ranges of times, decisions, forgotten
  years, keepings over New Year, `until` near a keeping's end, and both kinds of year.
- Files: byte-order marks, CR endings, UTF-16, quoted and padded cells, blank rows, notes of several
  lines, empty and cut files, repeats, odd dates, times and years, and Gujarati and Persian names.
- temple.json: huge counts and cycles, repeated keys, and references in the years 0 and 9999.
- Size: 100,000 rows that were plain, undecided, wrong, namesakes or full of stray quotes, a million
  blank rows, and 16,000 columns. Each took under a second.
- `write`: links, the office's own folder, one output inside another, six runs at once, and runs
  that were killed. The pages were always of one year.

The pages' content was read, but their printed layout wasn't seen.
