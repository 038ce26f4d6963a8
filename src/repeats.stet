// Finds a row of departed.csv that repeats an earlier one. Names recur within a family, so only the
// same name on the same day is a repeat.
import time { DayNumber }
import ./calendar { Calendar, DayOfYear }
import ./death { DayOfDeath }
import ./mistakes { Mistake }
import ./names

// For each family's position and name, this has the first row that has each clue.
pub type RowsSeen { namesakes: Map<(Size, Text), Map<Clue, Size>> }

// What tells the deaths of namesakes apart.
type Clue =
  | day(DayNumber)  // One of the possible days.
  | roj(DayOfYear)  // The roj and mah of such a day.
  | forgotten(DayOfYear?)

pub fn RowsSeen.new() -> RowsSeen { RowsSeen { namesakes: Map() } }

// Fails if the row is a repeat. It's remembered either way, since a later row may repeat it too.
pub fn RowsSeen.add(
  edit self,
  row: Size,
  family: Size,
  name: Str,
  died: DayOfDeath,
  kept_in: Calendar,
) {
  edit seen = @namesakes.get_or_insert((family, names.comparable(name)), Map())
  first_row = note_death(edit seen, died, kept_in, row)
  if first_row != row {
    fail Mistake { message: "{name} is already in row {first_row}" }
  }
}

// Records a row's death among its namesakes'. Returns the first row that may have the same death,
// which is this one unless it's a repeat.
fn note_death(edit seen: Map<Clue, Size>, died: DayOfDeath, kept_in: Calendar, row: Size) -> Size {
  var first_row = row
  if died is :forgotten(roj) {
    first_row = seen.get_or_insert(:forgotten(roj), row)
    if roj is some(day) and seen.get(:roj(day)) is some(dated) { first_row = min(first_row, dated) }
  }

  (first, last) = died.possible_days() else return first_row
  for day in first..=last {
    roj = kept_in.date_of(day).day
    _ = seen.get_or_insert(:roj(roj), row)
    first_row = min(first_row, seen.get_or_insert(:day(day), row))
    if seen.get(:forgotten(roj)) is some(forgotten) { first_row = min(first_row, forgotten) }
  }

  first_row
}
