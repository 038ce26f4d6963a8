// Reads temple.json, which has the calendars and the priests' rules.
import json { Json }
import scan
import ./almanac { Almanac, Description }
import ./names { Directory, Mistake, Name }

data TempleFile { name: Name, calendars: Calendars }
TempleFile is Json

type Calendars = List<Description> where it.size > 0, "must have at least one calendar"

pub type Temple {
  pub readonly name: Text,
  pub readonly almanacs: List<Frozen<Almanac>>,
  almanac_names: Directory,
}

pub fn Temple.parse(text: Str) -> Temple {
  file = json.decode_strict<TempleFile>(text) catch e {
    place = if e.offset is some(at) { "line {scan.position(text, at).line}: " } else { "" }
    fail Mistake { message: "{place}{e}" }
  }

  Temple {
    name: file.name,
    almanac_names: Directory("calendar", file.calendars.map(description => description.name)),
    almanacs: file.calendars.map(description => Frozen.of(Almanac(description))),
  }
}

pub fn Temple.almanac(self, name: Str) -> Frozen<Almanac> { @almanacs[@almanac_names.find(name)] }
