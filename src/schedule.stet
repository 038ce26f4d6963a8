// Expands the families' records into every prayer that's due in a period. The cards and the lists
// are two groupings of the same prayers.
import time { DayNumber }
import ./anniversaries { Reckoning }
import ./family { Family }
import ./fixed { Keeping }
import ./period { Period }
import ./temple { Observance }
import ./timing { Occurrence }

// One observance, for one person, on one day. The first three fields are positions: in the temple's
// observances, in the families, and in that family's departed.
pub data Prayer {
  observance: Size,
  family: Size,
  person: Size,
  day: DayNumber,
  count: Int?,
  keeping: Keeping,
}

spec fn Prayer.occurrence(self) -> Occurrence {
  Occurrence { day: @day, count: @count, keeping: @keeping }
}

// A family asked for the prayer, and what's known of the death puts it on its day. Its keeping is
// over by the row's `until`.
pub spec fn is_due(prayer: Prayer, observances: [Observance], families: [Family]) -> Bool {
  observance = observances.get(prayer.observance) else return false
  family = families.get(prayer.family) else return false
  person = family.departed.get(prayer.person) else return false
  reckoning = Reckoning {
    calendar: family.almanac.calendar,
    substitutes: family.custom.substitutes,
    died: person.died,
    until: person.until,
  }

  person.observances.has(prayer.observance)
    and observance.timing.is_due(reckoning, prayer.occurrence())
}

// This is what `timing.keepings_are_whole` means for one person and one observance.
pub proof fn keepings_are_whole(prayer: Prayer, observances: [Observance], families: [Family]) {
  claim if is_due(prayer, observances, families) {
    prayer.keeping.has(prayer.day)
      and families[prayer.family].departed[prayer.person].died.is_by(prayer.keeping.first)
      and every day: DayNumber {
        if prayer.keeping.has(day) { is_due(Prayer { ..prayer, day }, observances, families) }
      }
  }

  if is_due(prayer, observances, families) {
    family = families[prayer.family]
    reckoning = family.reckoning(family.departed[prayer.person])
    timing.keepings_are_whole(observances[prayer.observance].timing, reckoning, prayer.occurrence())
  }
}

pub type Schedule { by_family: Map<Size, List<Prayer>>, by_day: Map<DayNumber, List<Prayer>> }

pub fn Schedule.new(observances: [Observance], families: [Family], period: Period) -> Schedule {
  // Each prayer that's due is once on its day's list, and each keeping is once on its family's
  // card, under its first day in the period. No card or list has anything else.
  claim every prayer: Prayer {
    every family: Size {
      result.card(family).count(each => each == prayer) == Int(
        prayer.family == family
          and period.has(prayer.day)
          and is_due(prayer, observances, families)
          and not (period.has(prayer.day - 1) and prayer.keeping.has(prayer.day - 1))
      )
    }
  }

  claim every prayer: Prayer {
    every day: DayNumber {
      result.list(day).count(each => each == prayer)
        == Int(prayer.day == day and period.has(day) and is_due(prayer, observances, families))
    }
  }

  prove every prayer: Prayer {
    if is_due(prayer, observances, families) { prayer.keeping.has(prayer.day) }
  } by {
    keepings_are_whole(prayer, observances, families)
  }

  var prayers = due_prayers(observances, families, period)
  prayers.sort_by(prayer => prayer.day)
  first_days = prayers.filter(prayer => prayer.day == max(prayer.keeping.first, period.first))
  Schedule {
    by_family: first_days.group_by(prayer => prayer.family),
    by_day: prayers.group_by(prayer => prayer.day),
  }
}

// A card's rows cover exactly the days on which the lists have that person for that observance, and
// give the same count and keeping.
pub proof fn cards_cover_the_lists(
  observances: [Observance],
  families: [Family],
  period: Period,
  prayer: Prayer,
) {
  claim Schedule(observances, families, period).list(prayer.day).has(prayer)
    == any row in Schedule(observances, families, period).card(prayer.family) {
      prayer == Prayer { ..row, day: prayer.day }
        and period.has(prayer.day)
        and row.keeping.has(prayer.day)
    }

  schedule = Schedule(observances, families, period)
  keepings_are_whole(prayer, observances, families)
  prove every row in schedule.card(prayer.family) {
    if prayer == Prayer { ..row, day: prayer.day } and row.keeping.has(prayer.day) {
      is_due(prayer, observances, families)
    }
  }

  prove schedule.list(prayer.day).has(prayer)
    == (schedule.list(prayer.day).count(each => each == prayer) > 0)
  if period.has(prayer.day) and is_due(prayer, observances, families) {
    opening = Prayer { ..prayer, day: max(prayer.keeping.first, period.first) }
    prove schedule.card(prayer.family).count(each => each == opening) == 1
  }
}

// Returns a family's prayers, in order of their days. A keeping's first stands for all of it.
pub fn Schedule.card(self, family: Size) -> [Prayer] { @by_family.get(family) else [] }

// Returns a day's prayers, in the order of the temple's observances and then of the records.
pub fn Schedule.list(self, day: DayNumber) -> [Prayer] { @by_day.get(day) else [] }

fn due_prayers(observances: [Observance], families: [Family], period: Period) -> List<Prayer> {
  claim every prayer: Prayer {
    result.count(each => each == prayer)
      == Int(period.has(prayer.day) and is_due(prayer, observances, families))
  }

  var prayers = List<Prayer>()
  for observance in 0..observances.size {
    for family in 0..families.size {
      invariant every prayer: Prayer {
        prayers.count(each => each == prayer) == Int(
          (prayer.observance, prayer.family) < (observance, family)
            and period.has(prayer.day)
            and is_due(prayer, observances, families)
        )
      }

      prayers.append(family_prayers(observances, families, period, observance, family))
    }
  }

  prayers
}

// Returns one family's prayers of one observance.
fn family_prayers(
  observances: [Observance],
  families: [Family],
  period: Period,
  observance: Size,
  family: Size,
) -> List<Prayer> {
  require observance < observances.size, family < families.size
  claim every prayer: Prayer {
    result.count(each => each == prayer) == Int(
      prayer.observance == observance
        and prayer.family == family
        and period.has(prayer.day)
        and is_due(prayer, observances, families)
    )
  }

  record = families[family]
  var prayers = List<Prayer>()
  for person, departed in record.departed {
    invariant every prayer: Prayer {
      prayers.count(each => each == prayer) == Int(
        prayer.observance == observance
          and prayer.family == family
          and prayer.person < person
          and period.has(prayer.day)
          and is_due(prayer, observances, families)
      )
    }

    if not departed.observances.has(observance) { continue }
    reckoning = record.reckoning(departed)
    occurrences = observances[observance].timing.occurrences(reckoning, period)
    prayers.append(as_prayers(occurrences, observance, family, person))
  }

  prayers
}

fn as_prayers(
  occurrences: [Occurrence],
  observance: Size,
  family: Size,
  person: Size,
) -> List<Prayer> {
  claim every prayer: Prayer {
    result.count(each => each == prayer)
      == if (prayer.observance, prayer.family, prayer.person) == (observance, family, person) {
        occurrences.count(each => each == prayer.occurrence())
      } else {
        0
      }
  }

  occurrences.map(each => {
    Prayer { observance, family, person, day: each.day, count: each.count, keeping: each.keeping }
  })
}
