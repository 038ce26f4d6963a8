# Notes

## Open questions about the spec

- **Do two observances on one day both stand?** The spec says that each requested observance
  appears, so none replaces another. If the twelfth monthly prayer should give way to the first
  anniversary, the priests leave month 12 out of the monthly rule.
- **Which year does a yearly card cover?** The office chooses, and one span of days serves the cards,
  the lists and the work calendar, so that they can be checked against each other.
- **Are Muktad and Farvardegan remembrances in the spec's sense?** They fall on the same days for
  everyone, and not on anniversaries, so they're left out.

## Rules that must always hold

1. Converting a date to a family's calendar and back gives the same day.
2. Each observance that a family asked for is on its card once, and on the priests' list for that
   day once. Nothing else is on either.
3. An anniversary keeps the roj (day name) and mah (month) of the death, in the family's own
   calendar. Only the family's custom moves one, and only where that day doesn't exist.
4. No month's or year's remembrance is skipped or kept twice, even for a death on a Gatha day or a
   leap day, and none is kept before the death.
5. When an unknown time of death could change the date, the office is asked. The program never
   guesses.
6. A record with a mistake in it is never passed over in silence.
7. The calendar of work counts exactly what's on the priests' lists.
