// The command line. This is the only module that reads or writes files.
import cli
import io
import time
import unicode
import ./calendar { Date }
import ./names { Mistake }
import ./temple { Temple }

// Works out the days on which a fire temple prays for the departed.
data Options {
  office: cli.File,  // the folder that has temple.json
  command: Command,
}

type Command =
  | to_roj(date: time.Date)  // convert a civil date, such as 2027-01-09, to each calendar
  | to_civil(NamedDate)      // convert a calendar's date to a civil date

data NamedDate {
  calendar: Text,
  year: calendar.Year,
  mah: Text = "",  // leave this out for an additional day
  roj: Text,
}

Options is cli.Cli { office as "OFFICE", command as "COMMAND" }

NamedDate is cli.Cli {
  calendar as "--calendar NAME", mah as "--mah NAME", roj as "--roj NAME"
}

fn read_temple(office: Path) -> Temple {
  text = io.read_text("{office}/temple.json")
  names.checking("temple.json", () => Temple.parse(text))
}

fn in_each_calendar(temple: Temple, date: time.Date) -> Text {
  var rows = List<List<Text>>()
  for almanac in temple.almanacs {
    rows.push([almanac.name, almanac.date_name(date.day_number())])
  }

  unicode.format_table(rows, [])
}

fn civil_date(temple: Temple, named: NamedDate) -> time.Date {
  almanac = temple.almanac(named.calendar)
  date = Date { year: named.year, day: almanac.find_day(named.roj, named.mah) }
  time.Date.from_day_number(almanac.civil_day(date))
}

fn run(options: Options) {
  temple = read_temple(options.office.path())
  match options.command {
    :to_roj(date) => io.write_stdout(in_each_calendar(temple, date))
    :to_civil(named) => io.write_stdout("{civil_date(temple, named)}\n")
  }
}

fn main() -> u8 {
  options = cli.read<Options>("remembrance") catch e { return cli.report(e) }
  run(options) catch e {
    return match e {
      Mistake(mistake) => {
        io.print_error(mistake.message)
        1
      }
      io.Error(error) => io.report(2, "remembrance: {error}")
    }
  }

  0
}
