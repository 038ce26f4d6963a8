// Puts a period's schedule into words, as cards for the families and lists for the priests.
import markup
import time { DayNumber }
import zone
import ./almanac { Almanac }
import ./doubt { InDoubt }
import ./family { Family }
import ./fixed { Keeping }
import ./omissions { loses_a_booked_day, omissions_of }
import ./period { Period }
import ./schedule { Prayer, Schedule }
import ./sheet { Sheet }
import ./temple { Temple }

pub type Book {
  pub readonly temple: read Temple,
  pub readonly families: [Family],
  pub readonly period: Period,
  pub readonly schedule: Schedule,
  in_doubt: Map<DayNumber, List<InDoubt>>,
}

pub fn Book.new(temple: Temple, families: [Family], period: Period) -> Book {
  // What's claimed of a schedule holds of the book's, for these families and this period.
  claim identical(result.temple, temple) and identical(result.families, families)
  claim result.period == period
  claim identical(result.schedule, Schedule(temple.observances, families, period))

  // The priests are warned of someone once on each day that they may be due, and on no other.
  claim every day: DayNumber {
    every who: InDoubt {
      result.in_doubt_on(day).count(each => each == who)
        == Int(period.has(day) and doubt.may_be_due(who, day, temple.observances, families))
    }
  }

  Book {
    temple,
    families,
    period,
    schedule: Schedule(temple.observances, families, period),
    in_doubt: doubt.people_in_doubt(temple.observances, families, period),
  }
}

spec fn is_ended(families: [Family], family: Size, person: Size, day: Int) -> Bool {
  families.get(family)?.departed.get(person)?.until is some(until) and until < day
}

// After their row's `until`, nobody is on a list or in its warnings, and no card promises a prayer.
pub proof fn nobody_outlasts_their_until(
  temple: Temple,
  families: [Family],
  period: Period,
  day: DayNumber,
  family: Size,
) {
  claim every prayer in Book(temple, families, period).schedule.list(day) {
    not is_ended(families, prayer.family, prayer.person, day)
  }

  claim every who in Book(temple, families, period).in_doubt_on(day) {
    not is_ended(families, who.family, who.person, day)
  }

  claim every row in Book(temple, families, period).schedule.card(family) {
    not is_ended(families, family, row.person, row.keeping.last)
  }
}

pub fn Book.card(self, position: Size) -> Sheet {
  claim result.title == @families[position].label()
  claim result.warnings == @card_warnings(@families[position])
  claim result.rows == @card_rows(position)

  family = @families[position]
  Sheet {
    title: family.label(),
    details: [@temple.name, "{family.almanac.name} calendar, {@span()}"],
    warnings: @card_warnings(family),
    columns: ["Date", "Day", "Observance", "In memory of"],
    rows: @card_rows(position),
  }
}

fn Book.card_rows(self, position: Size) -> List<List<Text>> {
  // The rows are the family's prayers, each with its own days, observance and person.
  claim result.size == @schedule.card(position).size
  claim every at, prayer in @schedule.card(position) {
    days = @period.part_of(prayer.keeping)
    result[at] == [
      card_dates(days),
      card_day_names(days, @families[position].almanac),
      @observance_name(prayer, days),
      @families[position].departed[prayer.person].name,
    ]
  }

  family = @families[position]
  @schedule.card(position).map(prayer => {
    days = @period.part_of(prayer.keeping)
    [
      card_dates(days),
      card_day_names(days, family.almanac),
      @observance_name(prayer, days),
      family.departed[prayer.person].name,
    ]
  })
}

fn Book.card_warnings(self, family: Family) -> List<Text> {
  // There's a warning for each of the family's undecided deaths, which names the person.
  spec undecided = family.departed.filter(person => person.died is :undecided(..))
  claim every at, person in undecided { result[at].starts_with("The dates for {person.name} ") }

  // The only other warnings come after those, one for each omission.
  spec omissions = omissions_of(@temple.observances, family, @period)
  claim result.size == undecided.size + omissions.size
  claim every at, omission in omissions {
    result[undecided.size + at] == omission_line(
      @temple.observances[omission.observance].name,
      family.departed[omission.person].name,
      omission.until,
    )
  }

  // Whatever the family has booked a day of in this period is either due, or said to be left out.
  claim every person in family.departed {
    every at, observance in @temple.observances {
      if person.until is some(until)
          and loses_a_booked_day(person, at, @temple.observances, family, @period) {
        result.has(omission_line(observance.name, person.name, until))
      }
    }
  }

  undecided_lines(family) + @omission_lines(family)
}

fn undecided_lines(family: Family) -> List<Text> {
  family.departed.filter(person => person.died is :undecided(..)).map(person => {
    "The dates for {person.name} will follow once the office has decided the day of the death."
  })
}

fn Book.omission_lines(self, family: Family) -> List<Text> {
  omissions_of(@temple.observances, family, @period).map(omission => {
    observance = @temple.observances[omission.observance]
    omission_line(observance.name, family.departed[omission.person].name, omission.until)
  })
}

fn omission_line(observance: Str, person: Str, until: DayNumber) -> Text {
  last_date = formatted("%-d %B %Y", until)
  "{observance} for {person} is left out, since it runs past the last date booked, {last_date}."
}

pub fn Book.list(self, day: DayNumber) -> Sheet {
  claim result.title == formatted("%A %-d %B %Y", day)

  // The rows are the day's prayers, each with its own observance, person and family.
  claim result.rows.size == @schedule.list(day).size
  claim every at, prayer in @schedule.list(day) {
    result.rows[at] == [
      @observance_name(prayer, Period { first: day, last: day }),
      @families[prayer.family].departed[prayer.person].name,
      @families[prayer.family].label(),
      @families[prayer.family].almanac.name,
    ]
  }

  // There's a warning for each person in doubt, which names them and their family.
  claim result.warnings.size == @in_doubt_on(day).size
  claim every at, who in @in_doubt_on(day) {
    result.warnings[at].ends_with(
      "{@families[who.family].departed[who.person].name}, of {@families[who.family].label()}"
    )
  }

  Sheet {
    title: formatted("%A %-d %B %Y", day),
    details: @temple.almanacs.map(almanac => "{almanac.name}: {almanac.date_name(day)}"),
    warnings: @in_doubt_on(day).map(who => {
      family = @families[who.family]
      name = family.departed[who.person].name
      "May be due today, so ask the office: {name}, of {family.label()}"
    }),
    columns: ["Observance", "Name", "Family", "Calendar"],
    rows: @schedule.list(day).map(prayer => {
      family = @families[prayer.family]
      [
        @observance_name(prayer, Period { first: day, last: day }),
        family.departed[prayer.person].name,
        family.label(),
        family.almanac.name,
      ]
    }),
  }
}

pub fn Book.cards_document(self) -> Html {
  cards = List.filled_by(@families.size, position => @card(position).html())
  sheet.document("Family cards, {@span()}", cards)
}

pub fn Book.lists_document(self) -> Html {
  var lists = List<Html>()
  for day in @period.first..=@period.last { lists.push(@list(day).html()) }
  sheet.document("Daily lists, {@span()}", lists)
}

pub fn Book.in_doubt_on(self, day: DayNumber) -> [InDoubt] { @in_doubt.get(day) else [] }

pub fn Book.span(self) -> Text {
  "{formatted("%-d %B %Y", @period.first)} to {formatted("%-d %B %Y", @period.last)}"
}

// Returns a name such as "Baj (every year)" or "Muktad (year 2, days 1-10)", for a row of these
// days.
fn Book.observance_name(self, prayer: Prayer, days: Period) -> Text {
  claim result.starts_with(@temple.observances[prayer.observance].name)
  claim if prayer.count is some(number) {
    result.ends_with(" {number}{day_numbers(prayer.keeping, days)})")
  }

  observance = @temple.observances[prayer.observance]
  eve = if observance.timing.is_eve { "eve of " } else { "" }
  unit = observance.timing.unit.name
  count = if prayer.count is some(number) { "{unit} {number}" } else { "every {unit}" }
  "{observance.name} ({eve}{count}{day_numbers(prayer.keeping, days)})"
}

// The days of a keeping are numbered from 1, unless it has only one.
fn day_numbers(keeping: Keeping, days: Period) -> Text {
  claim result.is_empty() == (keeping.first == keeping.last)

  if keeping.first == keeping.last { return "" }
  first = days.first - keeping.first + 1
  last = days.last - keeping.first + 1
  if first == last { ", day {first}" } else { ", days {first}-{last}" }
}

// Names the first and the last of the days, or a lone day once.
fn from_to(days: Period, name: fn(DayNumber) -> Text) -> Text {
  if days.first == days.last { name(days.first) } else { "{name(days.first)} to {name(days.last)}" }
}

fn card_dates(days: Period) -> Text {
  spec first = formatted("%a %d %b %Y", days.first)
  spec last = formatted("%a %d %b %Y", days.last)
  claim if days.first == days.last { result == first } else { result == "{first} to {last}" }

  from_to(days, day => formatted("%a %d %b %Y", day))
}

fn card_day_names(days: Period, almanac: Almanac) -> Text {
  spec first = almanac.day_name(almanac.calendar.date_of(days.first).day)
  spec last = almanac.day_name(almanac.calendar.date_of(days.last).day)
  claim if days.first == days.last { result == first } else { result == "{first} to {last}" }

  from_to(days, day => almanac.day_name(almanac.calendar.date_of(day).day))
}

fn formatted(pattern: Str, day: DayNumber) -> Text {
  zone.format(pattern, time.Date.from_day_number(day).start_of_day())
}
