import json
import ./samples {
  characters, departed_csv, families_csv, is_control_or_line_break, mistakes_in, temple_json,
}
import ./temple { Temple }

test "a name may have any character but those that Unicode calls controls or line breaks" {
  for c in characters(0, 0xffff) {
    expect (c, is_name("Jal{c}Sam")) == (c, not is_control_or_line_break(c))
  }
}

test "of all that a name may have, a terminal is spared just what's unsafe to print" {
  for c in characters(0, 0xffff).filter(c => not is_control_or_line_break(c)) {
    expect for_terminal("Jal{c}Sam") == if c.is_unsafe_to_print() { "JalSam" } else { "Jal{c}Sam" }
  }
}

// Returns what's said of the sample office, once `inside` is put in the middle of one of its names.
fn said_of_spoiled(name: Str, inside: Str) -> Text {
  spoiled = "{name[..1]}{inside}{name[1..]}"
  in_json = "\"{json.encode(spoiled).trim_chars("\"")}"
  temple = Temple.parse(temple_json.replace("\"{name}", in_json)) catch e { return e.message }
  mistakes_in(families_csv.replace(name, spoiled), departed_csv.replace(name, spoiled), temple)
}

test "each kind of name refuses the controls and line breaks beyond ASCII as it does a tab" {
  name = each(
    "Sample Agiary",
    "Kadmi",
    "Meher",
    "Gosh",
    "Ahunavad",
    "Avardad",
    "midnight",
    "Dahum",
    "Short",
    "F4",
    "Mistry",
    "Homai",
  )
  for_tab = said_of_spoiled(name, "\t")
  expect for_tab.contains("a tab or a line break")
  for c in characters(0x80, 0x9f) + characters(0x2028, 0x2029) {
    expect said_of_spoiled(name, "{c}") == for_tab
  }
}
