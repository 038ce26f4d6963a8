// The columns of the office's two CSV files. Any others are ignored.
import csv
import time
import ./calendar { Year }
import ./names { Name }
import ./year_cell { YearOfDeath }

pub data FamilyRow { family: Name, name: Name, calendar: Text, custom: Text }
pub FamilyRow is csv.Csv

pub data DepartedRow {
  family: Text,
  name: Name,
  date: time.Date?,
  time: Text,
  roj: Text,
  mah: Text,
  year: YearOfDeath?,
  observances: Text,
  until: Text = "",
}

pub DepartedRow is csv.Csv

pub fn DepartedRow.known_year(self) -> Year? {
  claim every year: Year {
    (result == year) == (@year is some(:number(written)) and written == year)
  }

  if @year is some(:number(number)) { Year.of(number) } else { none }
}
