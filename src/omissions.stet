// Finds the keepings that a family has booked only in part. A keeping is never cut short, so the
// schedule doesn't have them, and the family's card says so.
import time { DayNumber }
import ./anniversaries { Reckoning }
import ./family { Family }
import ./period { Period }
import ./temple { Observance }
import ./timing { Occurrence }

// The first two are positions: in the family's departed, and in the temple's observances. The
// keeping has `until` among its days, so one person can't have two of one observance.
pub data Omission { person: Size, observance: Size, until: DayNumber }

// Without the row's `until`, there'd be a keeping that ends after it, but has a day in the period
// on or before it.
pub spec fn is_omitted(
  omission: Omission,
  observances: [Observance],
  family: Family,
  period: Period,
) -> Bool {
  observance = observances.get(omission.observance) else return false
  person = family.departed.get(omission.person) else return false
  without_until = Reckoning {
    calendar: family.almanac.calendar,
    substitutes: family.custom.substitutes,
    died: person.died,
  }

  person.observances.has(omission.observance)
    and person.until == omission.until
    and any booked: Occurrence {
      observance.timing.is_due(without_until, booked)
        and period.has(booked.day)
        and booked.day <= omission.until < booked.keeping.last
    }
}

// Returns them in the order of the records, and then of the temple's observances.
pub fn of_family(observances: [Observance], family: Family, period: Period) -> List<Omission> {
  // Each is there once, and nothing else is.
  claim every omission: Omission {
    result.count(each => each == omission) == Int(is_omitted(omission, observances, family, period))
  }

  var found = List<Omission>()
  for person, departed in family.departed {
    until = departed.until else continue
    if until < period.first { continue }

    // A keeping's days run together, so one that's booked in part has the last day that's booked.
    last_booked = min(until, period.last)
    last_day = Period { first: last_booked, last: last_booked }
    without_until = Reckoning { ..family.reckoning(departed), until: none }
    for observance in 0..observances.size {
      invariant every omission: Omission {
        found.count(each => each == omission) == Int(
          (omission.person, omission.observance) < (person, observance)
            and is_omitted(omission, observances, family, period)
        )
      }

      if not departed.observances.has(observance) { continue }
      kept = observances[observance].timing
      prove every booked: Occurrence {
        if kept.is_due(without_until, booked) and booked.day <= last_booked < booked.keeping.last {
          kept.is_due(without_until, Occurrence { ..booked, day: last_booked })
        }
      } by {
        timing.keepings_are_whole(kept, without_until, booked)
      }

      if kept.occurrences(without_until, last_day).any(due => until < due.keeping.last) {
        found.push(Omission { person, observance, until })
      }
    }
  }

  found
}
