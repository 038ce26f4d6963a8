// Finds the keepings that a family has booked only in part. A keeping is never cut short, so the
// schedule doesn't have them, and the family's card says so.
import time { DayNumber }
import ./anniversaries { Reckoning }
import ./family { Departed, Family }
import ./period { Period }
import ./temple { Observance }
import ./timing { Occurrence }

// The first two are positions: in the family's departed, and in the temple's observances. The
// keeping has `until` among its days, so one person can't have two of one observance.
pub data Omission { person: Size, observance: Size, until: DayNumber }

// Without the row's `until`, there'd be a keeping that ends after it, but has a day in the period
// on or before it.
pub spec fn is_omission(
  omission: Omission,
  observances: [Observance],
  family: Family,
  period: Period,
) -> Bool {
  observance = observances.get(omission.observance) else return false
  person = family.departed.get(omission.person) else return false
  without_until = Reckoning {
    calendar: family.almanac.calendar,
    substitutes: family.custom.substitutes,
    died: person.died,
  }

  person.observances.has(omission.observance)
    and person.until == omission.until
    and any booked: Occurrence {
      observance.timing.is_due(without_until, booked)
        and period.has(booked.day)
        and booked.day <= omission.until < booked.keeping.last
    }
}

// This is the harm, as the family would see it. They've booked a day in the period for the
// observance at the position `at`, and the prayer isn't due.
pub spec fn loses_a_booked_day(
  person: Departed,
  at: Size,
  observances: [Observance],
  family: Family,
  period: Period,
) -> Bool {
  observance = observances.get(at) else return false
  until = person.until else return false
  reckoning = family.reckoning(person)
  person.observances.has(at) and any booked: Occurrence {
    observance.timing.is_due(Reckoning { ..reckoning, until: none }, booked)
      and period.has(booked.day)
      and booked.day <= until
      and not observance.timing.is_due(reckoning, booked)
  }
}

// Returns the omissions in the order of the records, and then of the temple's observances.
pub fn omissions_of(observances: [Observance], family: Family, period: Period) -> List<Omission> {
  // Each is there once, and nothing else is.
  claim every omission: Omission {
    result.count(each => each == omission)
      == Int(is_omission(omission, observances, family, period))
  }

  // No booked day is lost without an omission.
  claim every who, person in family.departed {
    every at in 0..observances.size {
      if person.until is some(until)
          and loses_a_booked_day(person, at, observances, family, period) {
        result.has(Omission { person: who, observance: at, until })
      }
    }
  }

  var found = List<Omission>()
  for person, departed in family.departed {
    until = departed.until else continue
    if until < period.first { continue }

    // A keeping's days run together, so one that's booked in part has the last day that's booked.
    last_booked = min(until, period.last)
    last_day = Period { first: last_booked, last: last_booked }
    without_until = Reckoning { ..family.reckoning(departed), until: none }
    for observance in 0..observances.size {
      invariant every omission: Omission {
        found.count(each => each == omission) == Int(
          (omission.person, omission.observance) < (person, observance)
            and is_omission(omission, observances, family, period)
        )
      }

      if not departed.observances.has(observance) { continue }
      kept = observances[observance].timing
      prove every booked: Occurrence {
        if kept.is_due(without_until, booked) and booked.day <= last_booked < booked.keeping.last {
          kept.is_due(without_until, Occurrence { ..booked, day: last_booked })
        }
      } by {
        timing.keepings_are_whole(kept, without_until, booked)
      }

      if kept.occurrences(without_until, last_day).any(due => until < due.keeping.last) {
        found.push(Omission { person, observance, until })
      }
    }
  }

  found
}
