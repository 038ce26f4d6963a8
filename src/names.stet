// Names that the office types, and how they're looked up.
import unicode
import ./mistakes { Mistake }

pub type Name = Text where is_name(it), "can't be blank, or have a tab or a line break in it"

fn is_name(text: Str) -> Bool {
  not comparable(text).is_empty() and not text.chars.any(is_control)
}

// This includes tabs and line breaks, and the separators of lines and of paragraphs.
pub fn is_control(c: Char) -> Bool { Int(c) is 0..=0x1f | 0x7f..=0x9f | 0x2028 | 0x2029 }

// `comparable` may take such a character for a space, and so join two names into a third.
pub fn has_control_between_words(name: Str) -> Bool {
  parts = unicode.split_where(name, is_control)
  parts.size > 1 and parts.count(part => not comparable(part).is_empty()) > 1
}

// This is the same for names that differ only in case, in extra spaces or in invisible characters.
pub fn comparable(name: Str) -> Text {
  visible = unicode.split_where(name, c => unicode.is_default_ignorable(c)).join("")
  unicode.name_key(unicode.words(visible).join(" "))
}

// A name may have marks that set the direction of its text, but they'd garble a terminal's lines.
pub fn for_terminal(text: Str) -> Text { unicode.split_where(text, is_direction_mark).join("") }

fn is_direction_mark(c: Char) -> Bool {
  Int(c) is 0x061c | 0x200e | 0x200f | 0x202a..=0x202e | 0x2066..=0x2069
}

// Finds the position of a name, or of one that's `comparable` to it.
pub type Directory { kind: Text, positions: Map<Text, Size> }
  claim every at, entry in @positions.entry_list() { entry.value == at }

pub spec fn Directory.size(self) -> Int { @positions.size }

// `kind` says what's being named, for messages.
pub fn Directory.new(kind: Str, names: [Text] = []) -> Directory {
  var directory = Directory { kind, positions: Map() }
  for name in names { directory.add(name) }
  directory
}

pub fn Directory.add(edit self, name: Str) {
  key = comparable(name)
  if @positions.has(key) {
    fail Mistake { message: "the {@kind} '{name}' is listed twice" }
  }

  @positions[key] = @positions.size
}

pub fn Directory.has(self, name: Str) -> Bool { @positions.has(comparable(name)) }

pub fn Directory.find(self, name: Str) -> Size {
  @positions.get(comparable(name))
    else fail Mistake { message: "there's no {@kind} called '{name}'" }
}

test "a name is found whatever its case, and can't be listed twice" {
  var directory = Directory("roj", ["Hormazd", "Bahman"])
  expect directory.find(" BAHMAN ") == 1
  expect directory.find("Bahmen") fails Mistake { message: "there's no roj called 'Bahmen'" }
  expect directory.add("hormazd") fails Mistake { message: "the roj 'hormazd' is listed twice" }
}
