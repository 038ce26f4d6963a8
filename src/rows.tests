data Pair { name: Text, age: Int }
Pair is csv.Csv

// Gives each row's number and its name, or a question mark if it can't be read.
fn split(text: Str) -> Text {
  rows = read<Pair>("f.csv", text) catch e { return e.message }
  described = rows.map(row => match row.content {
    :record(pair) => "{row.number}:{pair.name}"
    :unreadable(_) => "{row.number}:?"
  })

  described.join(" ")
}

test split {
  "name,age"                               => ""
  "\u{feff}AGE, Name \r\n1,a\r\n2,b"       => "2:a 3:b"
  "\nname,age,\"a\nnote\"\na,1,x\n"        => "3:a"
  "name,age\n\n,\n,,,\n \t\n\"\",\na,1"    => "7:a"
  "name,age,note\n,,paid\na,1,"            => "2:? 3:a"
  "name,age\na\nb,1,2\nc,x\nd,1"           => "2:? 3:? 4:? 5:d"
  "name,age\na \"b\" c,1\nd,1\re,1\nf,1"   => "2:? 3:? 4:f"
  "name,age\n\"a,1\n\nb,1\n\"c\",1\n\"d,1" => "2:? 4:b 5:c 6:?"
  "name,age,note\na,1,\"x\r\n\ny\"\nb,1,"  => "2:a 3:b"
  "name,age\nname,age\n"                   => "2:?"
  "name,paid,age,Paid\na,x,1,y"            => "2:a"
  ",,\n \nname,age\na,1"                   => "4:a"
  "name,age,note\n\"\",\"\"\na,1,"         => "3:a"
  "name,years\na,1"                        => "f.csv: there's no column called 'age'"
}

test "a header that repeats a column is refused" {
  expect split("name,age,Name\na,1,b").starts_with("f.csv: ")
}

test "a stray quote in the header doesn't hide the rows below it" {
  expect split("name,age,\"note\na,1,x\nb,1,\"\nc,1,y")
    == "f.csv: a quote joins the header to a row, so look for a stray quote"
}

test "a quote that's never closed doesn't hide a long file" {
  rows = read<Pair>("f.csv", "name,age\n\"a,1\n" + "{"b".repeat(1000)},1\n".repeat(2000))
  expect rows.size == 2001 and rows[2000].number == 2002
  expect rows.count(row => row.content is :unreadable(_)) == 1
}
