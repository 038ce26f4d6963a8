// Finds the days on which someone whose death is undecided may turn out to be due. The schedule
// only has the prayers that are certain, so the priests are warned of the others.
import time { DayNumber }
import ./anniversaries { Reckoning }
import ./family { Departed, Family }
import ./period { Period }
import ./temple { Observance }
import ./timing { Timing }

// Both are positions: in the families, and in that family's departed.
pub data InDoubt { family: Size, person: Size }

// The death is undecided, and one of the office's choices would add a prayer on `day`.
pub spec fn may_be_due(
  who: InDoubt,
  day: DayNumber,
  observances: [Observance],
  families: [Family],
) -> Bool {
  family = families.get(who.family) else return false
  person = family.departed.get(who.person) else return false
  :undecided(first, last) = person.died else return false
  any died in first..=last { would_be_due(person, family, died, day, observances) }
}

// One of the person's observances isn't due on `day`, but would be had they died on the day `died`.
spec fn would_be_due(
  person: Departed,
  family: Family,
  died: DayNumber,
  day: DayNumber,
  observances: [Observance],
) -> Bool {
  reckoning = Reckoning {
    calendar: family.almanac.calendar,
    substitutes: family.custom.substitutes,
    died: person.died,
    until: person.until,
  }

  any at in 0..observances.size {
    person.observances.has(at) and would_add(observances[at].timing, reckoning, died, day)
  }
}

spec fn would_add(timing: Timing, reckoning: Reckoning, died: DayNumber, day: DayNumber) -> Bool {
  timing.falls_on(Reckoning { ..reckoning, died: :known(died) }, day)
    and not timing.falls_on(reckoning, day)
}

spec fn times_named(in_doubt: Map<DayNumber, List<InDoubt>>, day: DayNumber, who: InDoubt) -> Int {
  (in_doubt.get(day) else []).count(each => each == who)
}

// Returns each day's people, in the order of the families and then of their records.
pub fn people_in_doubt(
  observances: [Observance],
  families: [Family],
  period: Period,
) -> Map<DayNumber, List<InDoubt>> {
  // Someone is named once on each day that they may be due, and on no other.
  claim every day: DayNumber {
    every who: InDoubt {
      times_named(result, day, who)
        == Int(period.has(day) and may_be_due(who, day, observances, families))
    }
  }

  var in_doubt = Map<DayNumber, List<InDoubt>>()
  for family, record in families {
    for person, departed in record.departed {
      invariant every day: DayNumber {
        every who: InDoubt {
          times_named(in_doubt, day, who) == Int(
            (who.family, who.person) < (family, person)
              and period.has(day)
              and may_be_due(who, day, observances, families)
          )
        }
      }

      :undecided(first, last) = departed.died else continue
      var days = Set<DayNumber>()
      for died in first..last + 1 {
        invariant every day: DayNumber {
          days.has(day)
            == (period.has(day) and any earlier in first..died {
              would_be_due(departed, record, earlier, day, observances)
            })
        }

        days.add_all(days_gained(departed, record, died, observances, period))
      }

      name_on(edit in_doubt, days, InDoubt { family, person })
    }
  }

  in_doubt
}

fn name_on(edit in_doubt: Map<DayNumber, List<InDoubt>>, days: Set<DayNumber>, named: InDoubt) {
  claim every day: DayNumber {
    every who: InDoubt {
      times_named(in_doubt, day, who)
        == times_named(old in_doubt, day, who) + Int(who == named and days.has(day))
    }
  }

  for next in days {
    invariant every day: DayNumber {
      every who: InDoubt {
        times_named(in_doubt, day, who)
          == times_named(old in_doubt, day, who)
            + Int(who == named and days.has(day) and not _rest.has(day))
      }
    }

    in_doubt.get_or_insert(next, []).push(named)
  }
}

// Returns the days of the prayers that the person would gain, had they died on the day `died`.
fn days_gained(
  person: Departed,
  family: Family,
  died: DayNumber,
  observances: [Observance],
  period: Period,
) -> Set<DayNumber> {
  claim every day: DayNumber {
    result.has(day) == (period.has(day) and would_be_due(person, family, died, day, observances))
  }

  undecided = family.reckoning(person)
  decided = Reckoning { ..undecided, died: :known(died) }
  var days = Set<DayNumber>()
  for at, observance in observances {
    invariant every day: DayNumber {
      days.has(day)
        == (period.has(day) and any earlier in 0..at {
          person.observances.has(earlier)
            and would_add(observances[earlier].timing, undecided, died, day)
        })
    }

    if not person.observances.has(at) { continue }
    certain = observance.timing.days(undecided, period)
    days.add_all(observance.timing.days(decided, period).difference(certain))
  }

  days
}
