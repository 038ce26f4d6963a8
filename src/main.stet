// The command line. This reads the office's files, and prints or saves what's made of them.
import cli
import io
import time
import ./book { Book }
import ./calendar { Date }
import ./family { Family }
import ./mistakes { Mistake }
import ./names { Directory }
import ./output
import ./period { Period }
import ./questions
import ./register
import ./sheet
import ./temple { Temple }

// The office has two kinds of year, such as 2026 and 1396. One that's taken for the other kind
// falls outside these civil years.
const first_year = 1500
const last_year = 2199

// Cards are only made for a year that's wholly in the civil years 1500 to 2199, and nothing but
// saving such a year changes a file.
claim before Book.card(year, _) { is_within_limits(year.period.first, year.period.last) }
claim before output.save(_, year) { is_within_limits(year.period.first, year.period.last) }
claim never uses files except [io.read_text, output.save]

spec fn is_within_limits(first: Int, last: Int) -> Bool {
  first >= time.Date { year: 1500, month: 1, day: 1 }.day_number()
    and last <= time.Date { year: 2199, month: 12, day: 31 }.day_number()
}

// Works out the days on which a fire temple prays for the departed.
data Options {
  office: cli.File,  // the folder that has temple.json, families.csv and departed.csv
  command: Command,
}

type Command =
  | check  // look for mistakes in the files, and for questions that the office has to decide
  | write(folder: cli.File, YearChoice)  // write a year's cards, lists and work to a folder
  | card(family: Text, YearChoice)  // print one family's card for a year
  | list(date: time.Date)  // print the priests' list for one day
  | to_roj(date: time.Date)  // convert a civil date, such as 2027-01-09, to each calendar
  | to_civil(NamedDate)  // convert a calendar's date to a civil date

data YearChoice {
  year: Int,        // a civil year, unless there's a --calendar
  calendar: Text?,  // use this calendar's year, from one New Year to the next
}

data NamedDate {
  calendar: Text,
  year: calendar.Year,
  mah: Text = "",  // leave this out for an additional day
  roj: Text,
}

Options is cli.Cli { office as "OFFICE", command as "COMMAND" }

YearChoice is cli.Cli { calendar as "--calendar NAME" }

NamedDate is cli.Cli {
  calendar as "--calendar NAME", mah as "--mah NAME", roj as "--roj NAME"
}

table Outcome       | exit_code: u8 {
  done              | 0
  mistake           | 1
  file_error        | 2
  awaiting_decision | 3
}

fn read_temple(office: Path) -> Temple {
  text = io.read_text("{office}/temple.json")
  mistakes.checking("temple.json", () => Temple.parse(text))
}

fn read_families(office: Path, temple: Temple) -> List<Family> {
  // This is the date in the world's earliest time zone, since a death may have been anywhere.
  today = time.date(Clock.now() + 14h).day_number()
  families_csv = io.read_text("{office}/families.csv")
  register.read_families(temple, families_csv, io.read_text("{office}/departed.csv"), today)
}

// A command isn't done while one of these families has an undecided death.
spec fn outcome_for(families: [Family]) -> Outcome {
  undecided = families.sum(family => family.departed.count(person => person.died is :undecided(..)))
  if undecided > 0 { :awaiting_decision } else { :done }
}

fn check_records(families: [Family]) -> Outcome {
  claim if succeeds { result == outcome_for(families) }

  asked = questions.for_office(families)
  departed = families.sum(family => family.departed.size)
  text = names.for_terminal(asked.join(""))
  io.write_stdout("""
    {text}{families.size.with_noun("family", "families")}, {departed} departed, {asked.size} awaiting a decision

    """)
  if asked.is_empty() { :done } else { :awaiting_decision }
}

fn YearChoice.period(self, temple: Temple) -> Period {
  // A year within the limits is never refused, and has all its own days and no others.
  claim if @calendar is none {
    succeeds == (1500 <= @year <= 2199)
      and if succeeds {
        result.first == time.Date { year: @year, month: 1, day: 1 }.day_number()
          and result.last == time.Date { year: @year, month: 12, day: 31 }.day_number()
      }
  }

  claim if @calendar is some(name) and temple.almanac(name) returns almanac {
    if almanac.calendar.has_year(@year) {
      first = almanac.calendar.new_year(@year)
      last = first + almanac.calendar.days_in(@year) - 1
      succeeds == is_within_limits(first, last)
        and if succeeds { (result.first, result.last) == (first, last) }
    } else {
      fails
    }
  }

  period = @days(temple)
  if period is some(days) and is_usable(days.first) and is_usable(days.last) { return days }
  fail Mistake {
    message: "the year {@year} isn't wholly in the civil years {first_year} to {last_year}. "
      + "A year is civil unless --calendar is given.",
  }
}

fn is_usable(day: time.DayNumber) -> Bool {
  first_year <= time.Date.from_day_number(day).year <= last_year
}

// Returns none if the year isn't wholly in the civil years 0 to 9999.
fn YearChoice.days(self, temple: Temple) -> Period? {
  name = @calendar else {
    january = try time.Date.of(@year, 1, 1)
    december = time.Date { year: january.year, month: 12, day: 31 }
    return Period { first: january.day_number(), last: december.day_number() }
  }

  kept_in = temple.almanac(name).calendar
  if not kept_in.has_year(@year) { return none }
  first = try time.DayNumber.of(kept_in.new_year(@year))
  last = try time.DayNumber.of(first + kept_in.days_in(@year) - 1)
  Period { first, last }
}

fn print_message(message: Str) {
  claim any io.print_error(text) returned _ { text == names.for_terminal(message) }

  io.print_error(names.for_terminal(message))
}

// Asks the office's questions on standard error, after a command's own output.
fn ask_office(families: [Family]) -> Outcome {
  claim result == outcome_for(families)
  claim if result is :awaiting_decision {
    any print_message(text) returned _ {
      text == questions.for_office(families).join("").trim_end()
    }
  }

  asked = questions.for_office(families)
  if asked.is_empty() { return :done }
  print_message(asked.join("").trim_end())
  :awaiting_decision
}

fn write_year(temple: Temple, families: [Family], folder: Path, period: Period) -> Outcome {
  claim if succeeds { result == outcome_for(families) }

  year = Book(temple, families, period)
  output.save(folder, year)
  io.write_stdout(
    "Wrote {families.size.with_noun("card", "cards")}, the lists and the work for {year.span()}.\n"
  )
  ask_office(families)
}

fn print_card(temple: Temple, families: [Family], id: Str, period: Period) -> Outcome {
  position = Directory("family", families.map(family => family.id)).find(id)
  only_family = families[position..position + 1]
  io.write_stdout(Book(temple, only_family, period).card(0).plain_text())
  ask_office(only_family)
}

fn print_list(temple: Temple, families: [Family], day: time.DayNumber) -> Outcome {
  claim if succeeds { result == outcome_for(families) }

  io.write_stdout(Book(temple, families, Period { first: day, last: day }).list(day).plain_text())
  ask_office(families)
}

fn print_dates(temple: Temple, date: time.Date) -> Outcome {
  var rows = List<List<Text>>()
  for almanac in temple.almanacs {
    rows.push([almanac.name, almanac.date_name(date.day_number())])
  }

  io.write_stdout(sheet.plain_table(rows))
  :done
}

fn print_civil_date(temple: Temple, named: NamedDate) -> Outcome {
  almanac = temple.almanac(named.calendar)
  date = Date { year: named.year, day: almanac.find_day(named.roj, named.mah) }
  io.write_stdout("{time.Date.from_day_number(almanac.civil_day(date))}\n")
  :done
}

fn run(options: Options) -> Outcome {
  office = options.office.path()
  temple = read_temple(office)
  match options.command {
    :check => check_records(read_families(office, temple))
    :write(folder, year) =>
      write_year(temple, read_families(office, temple), folder.path(), year.period(temple))
    :card(id, year) => print_card(temple, read_families(office, temple), id, year.period(temple))
    :list(date) => print_list(temple, read_families(office, temple), date.day_number())
    :to_roj(date) => print_dates(temple, date)
    :to_civil(named) => print_civil_date(temple, named)
  }
}

fn main() -> u8 {
  options = cli.read<Options>("remembrance") catch e { return cli.report(e) }
  outcome = run(options) catch e {
    match e {
      Mistake(mistake) => {
        print_message(mistake.message)
        Outcome.mistake
      }
      else => {
        Log.line("remembrance: {e}")
        Outcome.file_error
      }
    }
  }

  outcome.exit_code
}
