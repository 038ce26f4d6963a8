// One printed page, which is a family's card or a day's list.
import printf
import unicode

pub data Sheet {
  title: Text,
  details: List<Text>,
  warnings: List<Text>,
  columns: List<Text>,
  rows: List<List<Text>>,
}

const no_rows = "No prayers are scheduled."

pub fn Sheet.plain_text(self) -> Text {
  var text = ""
  for line in [@title] + @details + @warnings { text.add("{printf.replace_control_chars(line)}\n") }
  table_text = if @rows.is_empty() {
    "{no_rows}\n"
  } else {
    unicode.format_table([@columns] + @rows, [])
  }

  "{text}\n{table_text}"
}
