// Counts days, months and years from a death, in the family's calendar.
import time { DayNumber }
import ./calendar { Calendar, Date, DayOrMorrow, days_in_months, leap_day }
import ./death { DayOfDeath }

pub type Unit = day | month | year

// What a family's custom does when a month or a year doesn't have the day of the death.
pub data Substitutes { monthly_roj_for_additional_days: RojNumber, missing_leap_day: LeapDayChoice }

pub type RojNumber = Int where 1 <= it <= 30
pub type LeapDayChoice = day_before | day_after

// All that decides when one person's anniversaries fall, and when their prayers end. An undecided
// death has no anniversaries.
pub data Reckoning {
  calendar: read Calendar,
  substitutes: Substitutes,
  died: DayOfDeath,
  until: DayNumber? = none,
}

// Says whether the family's prayers have ended before this day.
pub fn Reckoning.ends_before(self, day: Int) -> Bool { @until is some(last) and last < day }

// Returns the date that anniversaries are counted from, if there is one. A forgotten year is taken
// to be the calendar's first, which is before any civil day.
fn Reckoning.death(self) -> Date? {
  claim if @died is :known(day) { result == @calendar.date_of(day) }
  claim if @died is :forgotten(day) { result?.day == day }

  match @died {
    :known(day) => @calendar.date_of(day)
    :undecided(..) => none
    :forgotten(day) => Date { year: @calendar.first_year, day: try day }
  }
}

fn Reckoning.day_one(self, death: Date) -> Int {
  claim if @died is :known(day) and death == @calendar.date_of(day) { result == day }

  @calendar.new_year(death.year) + death.day
}

// Says whether `day` is, for instance, the sixth month's anniversary. The day of the death is
// day 1. This is the rule as a priest would check it, by reading the calendar on that day.
pub spec fn Reckoning.is_anniversary(self, unit: Unit, count: Int, day: DayOrMorrow) -> Bool {
  death = @death() else return false
  date = @calendar.date_of(day)
  years = date.year - death.year
  match unit {
    :day => day - @day_one(death) + 1 == count
    :month => date.day < 360
      and if death.day < 360 {
        date.day % 30 == death.day % 30 and 12 * years + date.day / 30 - death.day / 30 == count
      } else {
        date.day % 30 + 1 == @substitutes.monthly_roj_for_additional_days
          and 12 * (years - 1) + date.day / 30 + 1 == count
      }
    :year => (date.day == death.day and years == count)
      or (death.day == 365 and match @substitutes.missing_leap_day {
        :day_before => date.day == 364 and years == count and @calendar.days_in(date.year) == 365
        :day_after =>
          date.day == 0 and years == count + 1 and @calendar.days_in(date.year - 1) == 365
      })
  }
}

// Returns the civil day of an anniversary, or none if that's beyond the calendar's years.
pub fn Reckoning.anniversary(self, unit: Unit, count: Int) -> Int? {
  claim every day: DayOrMorrow { @is_anniversary(unit, count, day) == (result == day) }

  death = try @death()
  match unit {
    :day => @day_one(death) + count - 1
    :month => {
      // The additional days count as part of the last month.
      is_additional = death.day >= days_in_months
      mah = count + if is_additional { 11 } else { death.day / 30 }
      roj = if is_additional {
        @substitutes.monthly_roj_for_additional_days - 1
      } else {
        death.day % 30
      }

      year = death.year + mah.floor_div(12)
      if not @calendar.has_year(year) { return none }
      @calendar.new_year(year) + 30 * mah.floor_mod(12) + roj
    }
    :year => {
      year = death.year + count
      if not @calendar.has_year(year) { return none }

      // Without a leap day, counting on to it reaches the next New Year, which is the day after.
      day = @calendar.new_year(year) + death.day
      is_missing = death.day == leap_day and @calendar.days_in(year) == 365
      if is_missing and @substitutes.missing_leap_day is :day_before { day - 1 } else { day }
    }
  }
}

// Returns the lowest and the highest count that are worth trying, from `first` to `last`.
pub fn Reckoning.counts_around(
  self,
  unit: Unit,
  first: DayOrMorrow,
  last: DayOrMorrow,
) -> (Int, Int) {
  claim every day in first..=last {
    every count: Int {
      if @is_anniversary(unit, count, day) { result.0 <= count <= result.1 }
    }
  }

  death = @death() else return (1, 0)
  fewest_years = @calendar.date_of(first).year - death.year - 1
  most_years = @calendar.date_of(last).year - death.year
  match unit {
    :day => (first - @day_one(death) + 1, last - @day_one(death) + 1)
    :month => (12 * fewest_years, 12 * (most_years + 1))
    :year => (fewest_years, most_years)
  }
}

// No anniversary comes before the death, and no month or year goes by without one or has two.
pub proof fn anniversaries_are_evenly_spaced(reckoning: Reckoning, unit: Unit, count: Size) {
  require count >= 1

  claim if reckoning.anniversary(unit, count) is some(day) and reckoning.died is :known(died) {
    if unit is :day { day >= died } else { day > died }
  }

  claim if reckoning.anniversary(unit, count) is some(day)
      and reckoning.anniversary(unit, count + 1) is some(next) {
    match unit {
      :day => next - day == 1
      :month => 30 <= next - day <= 36
      :year => 365 <= next - day <= 366
    }
  }
}
