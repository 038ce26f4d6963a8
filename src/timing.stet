// When an observance is kept, as in "day 4", "months 2-5, 7-11", "years 2-" or "eve of month 6".
import time { DayNumber }
import ./anniversaries { Reckoning, Unit }
import ./names { Mistake }

pub data Period { first: DayNumber, last: DayNumber } where first <= last

pub fn Period.has(self, day: Int) -> Bool { @first <= day <= @last }

// A run of counts, which has no end if `last` is none.
data Run { first: Int, last: Int? }

pub type Timing { pub readonly unit: Unit, pub readonly is_eve: Bool, runs: List<Run> }
  claim not (@is_eve and @unit is :day)

pub fn Timing.parse(text: Str) -> Timing {
  parse_timing(text.trim().lower_ascii()) else fail Mistake {
    message: "'{text}' isn't like 'day 4', 'months 2-5, 7-11', 'years 2-' or 'eve of month 6'",
  }
}

fn parse_timing(text: Str) -> Timing? {
  is_eve = text.starts_with("eve of ")
  (word, counts) = text.trim_prefix("eve of ").cut(' ')
  unit = try Unit.from_name(word.trim_suffix("s"))

  // The eve of a day is just another day, and the eve of day 1 would be before the death.
  if is_eve and unit is :day { return none }

  var runs = List<Run>()
  for run in (try counts).split(',') { runs.push(try parse_run(run)) }
  Timing { unit, is_eve, runs }
}

fn parse_run(text: Str) -> Run? {
  (start, end) = text.cut('-')
  first = try start.trim().parse_digits(10)
  if first < 1 { return none }
  if end is some(rest) and rest.is_blank() { return Run { first, last: none } }

  last = try (end else start).trim().parse_digits(10)
  if last < first { none } else { Run { first, last } }
}

pub fn Timing.includes(self, count: Int) -> Bool {
  count >= 1 and @runs.any(run => run.first <= count <= (run.last else count))
}

// One keeping of an observance. `count` says which day, month or year since the death it marks.
pub data Occurrence { day: DayNumber, count: Int }

pub spec fn Timing.is_due(self, reckoning: Reckoning, day: DayNumber, count: Int) -> Bool {
  @includes(count) and reckoning.is_anniversary(@unit, count, if @is_eve { day + 1 } else { day })
}

pub fn Timing.occurrences(self, reckoning: Reckoning, period: Period) -> List<Occurrence> {
  // Whatever is due in the period is listed once, and nothing else is listed.
  claim every wanted: Occurrence {
    result.count(each => each == wanted)
      == Int(period.has(wanted.day) and @is_due(reckoning, wanted.day, wanted.count))
  }

  // Nobody is prayed for as departed before the day on which they died.
  claim every occurrence in result { occurrence.day >= reckoning.died }

  days_early = Int(@is_eve)
  (lowest, highest) =
    reckoning.counts_around(@unit, period.first + days_early, period.last + days_early)
  var found = List<Occurrence>()
  for count in lowest..highest + 1 {
    invariant every wanted: Occurrence {
      found.count(each => each == wanted) == Int(
        wanted.count < count
          and period.has(wanted.day)
          and @is_due(reckoning, wanted.day, wanted.count)
      )
    }

    if not @includes(count) { continue }
    anniversary = reckoning.anniversary(@unit, count) else continue
    day = anniversary - days_early
    if period.has(day) { found.push(Occurrence { day, count }) }
  }

  found
}

pub spec fn Timing.falls_on(self, reckoning: Reckoning, day: DayNumber) -> Bool {
  any count: Int { @is_due(reckoning, day, count) }
}

// Returns the days of the occurrences.
pub fn Timing.days(self, reckoning: Reckoning, period: Period) -> Set<DayNumber> {
  claim every day: DayNumber {
    result.has(day) == (period.has(day) and @falls_on(reckoning, day))
  }

  Set.of(@occurrences(reckoning, period).map(occurrence => occurrence.day))
}
