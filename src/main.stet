// The command line. This is the only module that reads or writes files.
import cli
import io
import time
import unicode
import ./calendar { Date }
import ./names { Mistake }
import ./register { Family }
import ./temple { Temple }

// Works out the days on which a fire temple prays for the departed.
data Options {
  office: cli.File,  // the folder that has temple.json, families.csv and departed.csv
  command: Command,
}

type Command =
  | check  // look for mistakes in the files, and for questions that the office has to decide
  | to_roj(date: time.Date)  // convert a civil date, such as 2027-01-09, to each calendar
  | to_civil(NamedDate)  // convert a calendar's date to a civil date

data NamedDate {
  calendar: Text,
  year: calendar.Year,
  mah: Text = "",  // leave this out for an additional day
  roj: Text,
}

Options is cli.Cli { office as "OFFICE", command as "COMMAND" }

NamedDate is cli.Cli {
  calendar as "--calendar NAME", mah as "--mah NAME", roj as "--roj NAME"
}

table Outcome       | exit_code: u8 {
  done              | 0
  mistake           | 1
  file_error        | 2
  awaiting_decision | 3
}

fn read_temple(office: Path) -> Temple {
  text = io.read_text("{office}/temple.json")
  names.checking("temple.json", () => Temple.parse(text))
}

fn read_families(office: Path, temple: Temple) -> List<Family> {
  // This is the date in the world's earliest time zone, since a death may have been anywhere.
  today = time.date(Clock.now() + 14h).day_number()
  families_csv = io.read_text("{office}/families.csv")
  register.read_families(temple, families_csv, io.read_text("{office}/departed.csv"), today)
}

fn check_records(families: [Family]) -> Outcome {
  questions = register.questions(families)
  departed = families.sum(family => family.departed.size)
  io.write_stdout("""
    {questions.join("")}{families.size.with_noun("family", "families")}, {departed} departed, {questions.size} awaiting a decision

    """)
  if questions.is_empty() { :done } else { :awaiting_decision }
}

fn in_each_calendar(temple: Temple, date: time.Date) -> Text {
  var rows = List<List<Text>>()
  for almanac in temple.almanacs {
    rows.push([almanac.name, almanac.date_name(date.day_number())])
  }

  unicode.format_table(rows, [])
}

fn civil_date(temple: Temple, named: NamedDate) -> time.Date {
  almanac = temple.almanac(named.calendar)
  date = Date { year: named.year, day: almanac.find_day(named.roj, named.mah) }
  time.Date.from_day_number(almanac.civil_day(date))
}

fn run(options: Options) -> Outcome {
  office = options.office.path()
  temple = read_temple(office)
  match options.command {
    :check => return check_records(read_families(office, temple))
    :to_roj(date) => io.write_stdout(in_each_calendar(temple, date))
    :to_civil(named) => io.write_stdout("{civil_date(temple, named)}\n")
  }

  :done
}

fn main() -> u8 {
  options = cli.read<Options>("remembrance") catch e { return cli.report(e) }
  outcome = run(options) catch e {
    match e {
      Mistake(mistake) => {
        io.print_error(mistake.message)
        Outcome.mistake
      }
      io.Error(error) => {
        Log.line("remembrance: {error}")
        Outcome.file_error
      }
    }
  }

  outcome.exit_code
}
