// A span of civil days, such as the year of a card or the one day of a list.
import time { DayNumber }
import ./fixed { Keeping }

pub data Period { first: DayNumber, last: DayNumber } where first <= last

pub fn Period.has(self, day: Int) -> Bool { @first <= day <= @last }

// Returns the days of a keeping that are in the period, which has to have at least one.
pub fn Period.part_of(self, keeping: Keeping) -> Period {
  claim every day: Int { result.has(day) == (@has(day) and keeping.has(day)) }

  Period { first: max(keeping.first, @first), last: min(keeping.last, @last) }
}
