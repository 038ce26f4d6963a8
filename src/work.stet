// The calendar of expected work, which adds up each day's list.
import markup
import time { DayNumber }
import ./book { Book }
import ./schedule { Prayer }
import ./sheet
import ./temple { Observance }

// For each of the temple's observances, this has the number of its rows on a list, and the families
// that they're from.
data Work { counts: List<Int>, families: List<Set<Size>>, minutes: Int }

// An earlier row has the same family's prayer, and one prayer serves them both.
spec fn is_shared(list: [Prayer], row: Int, observances: [Observance]) -> Bool {
  prayer = list.get(row) else return false
  observances.get(prayer.observance)?.per == :family and any earlier in list[..row] {
    earlier.observance == prayer.observance and earlier.family == prayer.family
  }
}

spec fn minutes_for(list: [Prayer], row: Int, observances: [Observance]) -> Int {
  prayer = list.get(row) else return 0
  observance = observances.get(prayer.observance) else return 0
  if is_shared(list, row, observances) { 0 } else { observance.minutes }
}

fn work_for(list: [Prayer], observances: [Observance]) -> Work {
  require every prayer in list { prayer.observance < observances.size }
  claim result.counts.size == observances.size and result.counts.sum() == list.size
  claim every at in 0..observances.size {
    result.counts[at] == list.count(prayer => prayer.observance == at)
  }

  claim result.families.size == observances.size and every at in 0..observances.size {
    every family: Size {
      result.families[at].has(family)
        == any prayer in list { prayer.observance == at and prayer.family == family }
    }
  }

  claim result.minutes == range_list(0, list.size).sum(row => minutes_for(list, row, observances))

  var counts = List.filled(observances.size, 0), minutes = 0
  var families = List.filled(observances.size, Set<Size>())
  for prayer in list {
    observance = observances[prayer.observance]
    counts[prayer.observance] += 1
    is_new_family = families[prayer.observance].add(prayer.family)
    if is_new_family or observance.per is :person { minutes += observance.minutes }
  }

  Work { counts, families, minutes }
}

fn summary(prayers: Int, minutes: Int) -> Text {
  "{prayers.with_noun("prayer", "prayers")}, {minutes / 60}h {(minutes % 60).zero_pad(2)}m"
}

// Returns a page for each civil month of the book's period.
pub fn document(year: Book) -> Html {
  first = time.Date.from_day_number(year.period.first).year_month()
  last = time.Date.from_day_number(year.period.last).year_month()
  sheet.document(
    "Expected work, {year.span()}",
    first.through(last).map(month => month_page(year, month)),
  )
}

fn month_page(year: Book, month: time.YearMonth) -> Html {
  var cells = List<Html>(), prayers = 0, minutes = 0
  for _ in 1..month.first_day().weekday() { cells.push("<td></td>") }
  for date in month.first_day().through(month.last_day()) {
    if not year.period.has(date.day_number()) {
      cells.push("<td class='outside'>{date.day}</td>")
      continue
    }

    work = work_for(year.schedule.list(date.day_number()), year.temple.observances)
    prayers += work.counts.sum()
    minutes += work.minutes
    cells.push(day_cell(year, date, work))
  }

  while cells.size % 7 != 0 { cells.push("<td></td>") }

  var weekdays = List<Html>(), weeks = List<Html>()
  for name in ["Mon", "Tue", "Wed", "Thu", "Fri", "Sat", "Sun"] {
    weekdays.push("<th scope='col'>{name}</th>")
  }

  for week in cells.chunks(7) { weeks.push("<tr>{week}</tr>\n") }
  """
    <section><table class='month'><thead>
    <tr><th class='heading' colspan='7'><h1>{time.month_names[month.month - 1]} {month.year}</h1>
    <p>Expected work at {year.temple.name}: {summary(prayers, minutes)}</p></th></tr>
    <tr>{weekdays}</tr>
    </thead><tbody>
    {weeks}</tbody></table></section>

    """
}

fn day_cell(year: Book, date: time.Date, work: Work) -> Html {
  var lines = List<Html>()
  prayers = work.counts.sum()
  if prayers > 0 {
    lines.push("<p class='total'>{summary(prayers, work.minutes)}</p>")
  }

  for at, count in work.counts {
    if count == 0 { continue }
    observance = year.temple.observances[at]
    families = match observance.per {
      :person => ""
      :family => " ({work.families[at].size.with_noun("family", "families")})"
    }

    lines.push("<p>{count} × {observance.name}{families}</p>")
  }

  in_doubt = year.in_doubt_on(date.day_number()).size
  if in_doubt > 0 { lines.push("<p class='warning'>{in_doubt} undecided</p>") }
  "<td id='{date}'><h2>{date.day}</h2>{lines}</td>"
}
