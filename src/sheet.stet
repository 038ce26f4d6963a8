// One printed page, which is a family's card or a day's list.
import markup
import printf
import unicode
import ./names

pub data Sheet {
  title: Text,
  details: List<Text>,
  warnings: List<Text>,
  columns: List<Text>,
  rows: List<List<Text>>,
}

const no_rows = "No prayers are scheduled."

pub fn Sheet.plain_text(self) -> Text {
  var text = ""
  for line in [@title] + @details + @warnings {
    text.add("{printf.replace_control_chars(names.for_terminal(line))}\n")
  }

  table_text = if @rows.is_empty() { "{no_rows}\n" } else { plain_table([@columns] + @rows) }
  "{text}\n{table_text}"
}

// Lines up the cells in columns, for a terminal.
pub fn plain_table(rows: [List<Text>]) -> Text {
  unicode.format_table(rows.map(row => row.map(cell => names.for_terminal(cell))), [])
}

// The title is in the table's head, so that a long sheet repeats it on each piece of paper.
pub fn Sheet.html(self) -> Html {
  var notes = List<Html>(), columns = List<Html>(), rows = List<Html>()
  for detail in @details { notes.push("<p>{detail}</p>") }
  for column in @columns { columns.push("<th scope='col'>{column}</th>") }
  for warning in @warnings {
    rows.push("<tr><td class='warning' colspan='{@columns.size}'>{warning}</td></tr>\n")
  }

  for row in @rows {
    var cells = List<Html>()
    for cell in row { cells.push("<td>{cell}</td>") }
    rows.push("<tr>{cells}</tr>\n")
  }

  if @rows.is_empty() {
    rows.push("<tr><td colspan='{@columns.size}'>{no_rows}</td></tr>\n")
  }

  """
    <section><table><thead>
    <tr><th class='heading' colspan='{@columns.size}'><h1>{@title}</h1>{notes}</th></tr>
    <tr>{columns}</tr>
    </thead><tbody>
    {rows}</tbody></table></section>

    """
}

const style: Html = embed "style.html"

// Returns a whole file, in which each section starts on a new piece of paper.
pub fn document(title: Str, sections: [Html]) -> Html {
  """
    <!doctype html>
    <meta charset='utf-8'><title>{title}</title>
    {style}{sections}
    """
}
