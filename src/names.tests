import json
import ./samples {
  Gap, characters, departed_csv, families_csv, families_with, is_control_or_line_break, mistakes_in,
  temple_json,
}
import ./temple { Temple }

test "a name may have any character but those that Unicode calls controls or line breaks" {
  for c in characters(0, 0xffff) {
    expect (c, is_name("Jal{c}Sam")) == (c, not is_control_or_line_break(c))
  }
}

test "of all that a name may have, a terminal is spared just what's unsafe to print" {
  for c in characters(0, 0xffff).filter(c => not is_control_or_line_break(c)) {
    expect for_terminal("Jal{c}Sam") == if c.is_unsafe_to_print() { "JalSam" } else { "Jal{c}Sam" }
  }
}

// Returns what's said of the sample office, once `inside` is put in the middle of one of its names.
fn said_of_spoiled(name: Str, inside: Str) -> Text {
  spoiled = "{name[..1]}{inside}{name[1..]}"
  in_json = "\"{json.encode(spoiled).trim_chars("\"")}"
  temple = Temple.parse(temple_json.replace("\"{name}", in_json)) catch e { return e.message }
  mistakes_in(families_csv.replace(name, spoiled), departed_csv.replace(name, spoiled), temple)
}

test "each kind of name refuses the controls and line breaks beyond ASCII as it does a tab" {
  name = each(
    "Sample Agiary",
    "Kadmi",
    "Meher",
    "Gosh",
    "Ahunavad",
    "Avardad",
    "midnight",
    "Dahum",
    "Short",
    "F4",
    "Mistry",
    "Homai",
  )
  for_tab = said_of_spoiled(name, "\t")
  expect for_tab.contains("a tab or a line break")
  for c in characters(0x80, 0x9f) + characters(0x2028, 0x2029) {
    expect said_of_spoiled(name, "{c}") == for_tab
  }
}

test "a name can't have a line break or a control character from beyond ASCII" {
  inside = each("\u{85}", "\u{9b}", "\u{2028}")
  expect families_with("F1,Rustom{inside}Dinshaw,2024-08-15,12:00,,,,") fails Mistake {
    message: "departed.csv, row 2: name: can't be blank, or have a tab or a line break in it",
  }
}

test "a Gujarati or a Persian name keeps its joiners" {
  name = each("રુસ્\u{200d}તમ અરદેશર", "خدا\u{200c}مراد")
  expect families_with("F1,{name},2020-01-01,12:00,,,,")[0].departed[0].name == name
}

test "a second space doesn't make someone else, and an invisible name is blank" {
  lines = """
    F1,Jal Sam,2025-01-01,12:00,,,,
    F1,Jal  Sam,2025-01-01,12:00,,,,
    F1,\u{200b},2025-01-01,12:00,,,,
    """
  expect families_with(lines) fails Mistake {
    message: """
      departed.csv, row 3: Jal  Sam is already in row 2
      departed.csv, row 4: name: can't be blank, or have a tab or a line break in it
      """,
  }
}

type Gaps = List<Gap> where 1 <= it.size <= 3

test "names that look alike are the same name, wherever they're compared" (gaps: Gaps) {
  gap = gaps.map(each => each.typed).join("")
  jal = "{gap}Jal{gap}Sam{gap}"
  expect families_with("F1,Jal Sam,2025-01-01,,,,,\nF1,{jal},2025-01-01,,,,,") fails Mistake {
    message: "departed.csv, row 3: {jal.trim()} is already in row 2",
  }

  expect families_with("F1,{gap},2025-01-01,,,,,") fails Mistake { .. }
  expect mistakes_in(families_csv + "F1{gap},Tata,Kadmi,Full", departed_csv).contains("twice")
  expect families_with("F1{gap},Jal,,,Ahunavad{gap}Gatha,,1341,Varsi{gap}Siroza") succeeds

  // A gap that can be seen still counts.
  expect families_with("F1,JalSam,2025-01-01,,,,,\nF1,{jal},2025-01-01,,,,,") succeeds
}
