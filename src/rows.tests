import ./samples

data Pair { name: Text, age: Int }
Pair is csv.Csv

// Gives each row's number and its name, or a question mark if it can't be read.
fn split(text: Str) -> Text {
  rows = read<Pair>("f.csv", text) catch e { return e.message }
  described = rows.map(row => match row.content {
    :record(pair) => "{row.number}:{pair.name}"
    :unreadable(_) => "{row.number}:?"
  })

  described.join(" ")
}

test split {
  "name,age"                               => ""
  "\u{feff}AGE, Name \r\n1,a\r\n2,b"       => "2:a 3:b"
  "\nname,age,\"a\nnote\"\na,1,x\n"        => "3:a"
  "name,age\n\n,\n,,,\n \t\n\"\",\na,1"    => "7:a"
  "name,age,note\n,,paid\na,1,"            => "2:? 3:a"
  "name,age\na\nb,1,2\nc,x\nd,1"           => "2:? 3:? 4:? 5:d"
  "name,age\na \"b\" c,1\nd,1\re,1\nf,1"   => "2:? 3:? 4:f"
  "name,age\n\"a,1\n\nb,1\n\"c\",1\n\"d,1" => "2:? 4:b 5:c 6:?"
  "name,age,note\na,1,\"x\r\n\ny\"\nb,1,"  => "2:a 3:b"
  "name,age\nname,age\n"                   => "2:?"
  "name,paid,age,Paid\na,x,1,y"            => "2:a"
  ",,\n \nname,age\na,1"                   => "4:a"
  "name,age,note\n\"\",\"\"\na,1,"         => "3:a"
  "name,years\na,1"                        => "f.csv: there's no column called 'age'"
}

test "a header that repeats a column is refused" {
  expect split("name,age,Name\na,1,b").starts_with("f.csv: ")
}

test "a header may have a tab or an ordinary line break, but no other control character" {
  for c in samples.controls {
    for header in ["\"name{c}\",age,note", "name,age,\"a\nb{c}c\""] {
      said = split("{header}\na,1,x")
      expect (c, said == "2:a") == (c, c is '\t' | '\n' | '\r')
      expect said == "2:a" or said.contains("line endings")
    }
  }
}

test "a control character above or below the header isn't blamed on it" {
  expect split("\u{c}\nname,age,note\na,1,\u{2028}") == "3:a"
  expect split("name,age,\"note\na,1,\u{2028}") == "f.csv: a quote isn't closed, on line 1"
  expect split("name,age\ra,1\r").starts_with("f.csv: a CR isn't followed by an LF")
}

test "a stray quote in the header doesn't hide the rows below it" {
  expect split("name,age,\"note\na,1,x\nb,1,\"\nc,1,y")
    == "f.csv: a quote joins the header to a row, {samples.quote_advice}"
}

test "ditto marks in the header are reported, and not the columns that they swallow" {
  expect split("name,\",age\na,\",1").starts_with("f.csv: a quote joins the header to a row")
}

test "ditto marks in different columns are reported, and not the number of cells" {
  rows = read<Pair>("f.csv", "name,age,note\na,1,\"\nb,\",x\nc,1,")
  expect rows.size == 2 and rows[0].content is :unreadable(why) and why == quotes.joined_rows
}

test "a quote that's never closed doesn't hide a long file" {
  rows = read<Pair>("f.csv", "name,age\n\"a,1\n" + "{"b".repeat(1000)},1\n".repeat(2000))
  expect rows.size == 2001 and rows[2000].number == 2002
  expect rows.count(row => row.content is :unreadable(_)) == 1
}

table Extra | heading: Str {
  unnamed   | ""
  space     | " "
  paid      | "paid"
  capital   | "Paid"
  two_lines | "Paid,\n\"when\""
}

type BlankCell = empty | space | no_break | quoted
type Few = Int where 0 <= it <= 3
type Extras = List<(Extra, Few)> where it.size <= 4
type BlankRows = List<(BlankCell, Few, Few)> where it.size <= 4

fn quoted(cell: Str) -> Text { "\"{cell.replace("\"", "\"\"")}\"" }

test "extra columns and blank rows change only the rows' numbers, wherever they are" (
  extras: Extras,
  blank_rows: BlankRows,
) {
  var grid: List<List<Text>> = [["name", "age"], ["a", "1"], ["b", "2"]]
  for (extra, at) in extras {
    for edit cells in grid { cells.insert(min(at, cells.size), quoted(extra.heading)) }
  }

  var lines = grid.map(cells => cells.join(","))
  (a, b) = (copy lines[1], copy lines[2])
  for (kind, commas, at) in blank_rows {
    cell: Text = match kind {
      :empty => ""
      :space => " "
      :no_break => "\u{a0}"
      :quoted => quoted("")
    }

    lines.insert(at, List.filled(commas + 1, cell).join(","))
  }

  number_of_a = (lines.find(a) else panic("it's there")) + 1
  number_of_b = (lines.find(b) else panic("it's there")) + 1
  expect split(lines.join("\n")) == "{number_of_a}:a {number_of_b}:b"
}
