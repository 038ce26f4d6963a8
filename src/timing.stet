// When an observance is kept, as in "day 4", "months 2-5, 7-11", "years 2-" or "eve of month 6".
import time { DayNumber }
import ./anniversaries { Reckoning, Unit }
import ./death { DayOfDeath }
import ./fixed { FixedDays, Keeping }
import ./mistakes { Mistake }
import ./period { Period }

// A run of counts, which has no end if `last` is none.
data Run { first: Int, last: Int? }

// With `fixed` days, the counts pick among their keepings, and not among anniversaries.
pub type Timing {
  pub readonly unit: Unit,
  pub readonly is_eve: Bool,
  runs: List<Run>,
  fixed: FixedDays? = none,
}
  claim not (@is_eve and @unit is :day)

pub fn Timing.parse(text: Str, fixed_days: FixedDays? = none) -> Timing {
  timing = parse_timing(text.trim().lower_ascii()) else fail Mistake {
    message: "'{text}' isn't like 'day 4', 'months 2-5, 7-11', 'years 2-' or 'eve of month 6'",
  }

  if fixed_days is not none and (timing.is_eve or timing.unit is not :year) {
    fail Mistake { message: "with fixed days, 'when' has to be like 'year 1' or 'years 1-'" }
  }

  Timing { ..timing, fixed: fixed_days }
}

fn parse_timing(text: Str) -> Timing? {
  is_eve = text.starts_with("eve of ")
  (word, counts) = text.trim_prefix("eve of ").cut(' ')
  unit = try Unit.from_name(word.trim_suffix("s"))

  // The eve of a day is just another day, and the eve of day 1 would be before the death.
  if is_eve and unit is :day { return none }

  var runs = List<Run>()
  for run in (try counts).split(',') { runs.push(try parse_run(run)) }
  Timing { unit, is_eve, runs }
}

fn parse_run(text: Str) -> Run? {
  (start, end) = text.cut('-')
  first = try start.trim().parse_digits(10)
  if first < 1 { return none }
  if end is some(rest) and rest.is_blank() { return Run { first, last: none } }

  last = try (end else start).trim().parse_digits(10)
  if last < first { none } else { Run { first, last } }
}

pub fn Timing.includes(self, count: Int) -> Bool {
  count >= 1 and @runs.any(run => run.first <= count <= (run.last else count))
}

fn Timing.has_no_end(self) -> Bool { @runs.any(run => run.last is none) }

// A forgotten death only has what goes on forever, and with no roj, only what has fixed days.
pub fn Timing.applies_to(self, died: DayOfDeath) -> Bool {
  :forgotten(day) = died else return true
  @has_no_end() and (day is not none or @fixed is not none)
}

// Says whether the observance is kept on the day, month or year that has this count.
fn Timing.picks(self, count: Int, died: DayOfDeath) -> Bool {
  if died is :forgotten(_) { @has_no_end() } else { @includes(count) }
}

// One day of an observance. `count` says which day, month or year since the death it marks, and is
// none if the year of the death is forgotten. An anniversary is a keeping of one day.
pub data Occurrence { day: DayNumber, count: Int?, keeping: Keeping }

// A forgotten death is counted from a made-up year, so no card or list may show its counts.
fn count_to_show(count: Int, died: DayOfDeath) -> Int? {
  if died is :forgotten(_) { none } else { count }
}

pub spec fn Timing.is_due(self, reckoning: Reckoning, occurrence: Occurrence) -> Bool {
  Occurrence { day, count, keeping } = occurrence
  is_picked = if reckoning.died is :forgotten(_) {
    count is none and any run in @runs { run.last is none }
  } else {
    count is some(number) and @includes(number)
  }

  is_picked
    and keeping.last <= (reckoning.until else keeping.last)
    and if @fixed is some(days) {
      days.year_kept(reckoning.calendar, day) is some(year)
        and keeping == days.keeping(reckoning.calendar, year)
        and if reckoning.died.possible_days() is some((first, last)) {
          count is some(number)
            and number == year - days.year_one(reckoning.calendar, first) + 1
            and number == year - days.year_one(reckoning.calendar, last) + 1
        } else {
          true
        }
    } else {
      keeping == Keeping { first: day, last: day } and any number: Int {
        (count else number) == number and @marks(reckoning, number, day)
      }
    }
}

spec fn Timing.marks(self, reckoning: Reckoning, count: Int, day: DayNumber) -> Bool {
  reckoning.is_anniversary(@unit, count, if @is_eve { day + 1 } else { day })
}

// A keeping is due on all of its days or on none, and never before the death. No day is due twice.
pub proof fn keepings_are_whole(timing: Timing, reckoning: Reckoning, due: Occurrence) {
  claim if timing.is_due(reckoning, due) {
    due.keeping.has(due.day) and reckoning.died.is_by(due.keeping.first)
  }

  claim if timing.is_due(reckoning, due) {
    every other: Occurrence {
      if due.keeping.has(other.day) {
        timing.is_due(reckoning, other) == (other == Occurrence { ..due, day: other.day })
      }
    }
  }
}

// An undecided death has just the keepings that it would have whatever the office decides.
pub proof fn nothing_is_guessed(timing: Timing, reckoning: Reckoning, due: Occurrence) {
  claim if reckoning.died is :undecided(first, last) and first <= last {
    timing.is_due(reckoning, due)
      == (timing.fixed is not none and every died in first..=last {
        timing.is_due(Reckoning { ..reckoning, died: :known(died) }, due)
      })
  }
}

// An `until` takes away the keepings that have a day after it, and changes nothing else.
pub proof fn until_takes_only_what_outlasts_it(
  timing: Timing,
  reckoning: Reckoning,
  due: Occurrence,
) {
  claim if reckoning.until is some(until) {
    timing.is_due(reckoning, due)
      == (timing.is_due(Reckoning { ..reckoning, until: none }, due) and due.keeping.last <= until)
  }
}

pub fn Timing.occurrences(self, reckoning: Reckoning, period: Period) -> List<Occurrence> {
  // Whatever is due in the period is listed once, and nothing else is listed.
  claim every wanted: Occurrence {
    result.count(each => each == wanted)
      == Int(period.has(wanted.day) and @is_due(reckoning, wanted))
  }

  // Nobody is prayed for as departed before the day on which they died.
  claim every occurrence in result { reckoning.died.is_by(occurrence.day) }

  if @fixed is some(days) {
    @on_fixed_days(days, reckoning, period)
  } else {
    @on_anniversaries(reckoning, period)
  }
}

fn Timing.on_anniversaries(self, reckoning: Reckoning, period: Period) -> List<Occurrence> {
  proved require @fixed is none
  claim every wanted: Occurrence {
    result.count(each => each == wanted)
      == Int(period.has(wanted.day) and @is_due(reckoning, wanted))
  }

  days_early = Int(@is_eve)
  (lowest, highest) =
    reckoning.counts_around(@unit, period.first + days_early, period.last + days_early)
  var found = List<Occurrence>()
  for count in lowest..highest + 1 {
    invariant every wanted: Occurrence {
      found.count(each => each == wanted) == Int(
        period.has(wanted.day)
          and @is_due(reckoning, wanted)
          and any earlier in lowest..count { @marks(reckoning, earlier, wanted.day) }
      )
    }

    if not @picks(count, reckoning.died) { continue }
    anniversary = reckoning.anniversary(@unit, count) else continue
    day = anniversary - days_early
    if period.has(day) and not reckoning.ends_before(day) {
      keeping = Keeping { first: day, last: day }
      found.push(Occurrence { day, count: count_to_show(count, reckoning.died), keeping })
    }
  }

  found
}

fn Timing.on_fixed_days(
  self,
  days: FixedDays,
  reckoning: Reckoning,
  period: Period,
) -> List<Occurrence> {
  proved require @fixed == days
  claim every wanted: Occurrence {
    result.count(each => each == wanted)
      == Int(period.has(wanted.day) and @is_due(reckoning, wanted))
  }

  calendar = reckoning.calendar
  year_one = days.agreed_year_one(calendar, reckoning.died) else return []
  var found = List<Occurrence>()

  // A keeping from the year before may run over New Year.
  for year in calendar.date_of(period.first).year - 1..calendar.date_of(period.last).year + 1 {
    invariant every wanted: Occurrence {
      found.count(each => each == wanted) == Int(
        period.has(wanted.day)
          and @is_due(reckoning, wanted)
          and days.year_kept(calendar, wanted.day) is some(earlier)
          and earlier < year
      )
    }

    count = year - year_one + 1
    if not @picks(count, reckoning.died) { continue }

    // A keeping is never cut short, so one that would outlast the family's prayers isn't begun.
    keeping = days.keeping(calendar, year)
    if reckoning.ends_before(keeping.last) { continue }
    found.append(each_day_of(keeping, count_to_show(count, reckoning.died), period))
  }

  found
}

fn each_day_of(keeping: Keeping, count: Int?, period: Period) -> List<Occurrence> {
  claim every wanted: Occurrence {
    result.count(each => each == wanted) == Int(
      wanted.keeping == keeping
        and wanted.count == count
        and keeping.has(wanted.day)
        and period.has(wanted.day)
    )
  }

  var found = List<Occurrence>()
  for day in max(keeping.first, period.first)..min(keeping.last, period.last) + 1 {
    invariant every wanted: Occurrence {
      found.count(each => each == wanted) == Int(
        wanted.keeping == keeping
          and wanted.count == count
          and keeping.has(wanted.day)
          and period.has(wanted.day)
          and wanted.day < day
      )
    }

    found.push(Occurrence { day, count, keeping })
  }

  found
}

pub spec fn Timing.falls_on(self, reckoning: Reckoning, day: DayNumber) -> Bool {
  any occurrence: Occurrence { occurrence.day == day and @is_due(reckoning, occurrence) }
}

// Returns the days of the occurrences.
pub fn Timing.days(self, reckoning: Reckoning, period: Period) -> Set<DayNumber> {
  claim every day: DayNumber {
    result.has(day) == (period.has(day) and @falls_on(reckoning, day))
  }

  Set.of(@occurrences(reckoning, period).map(occurrence => occurrence.day))
}
