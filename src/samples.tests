// The sample office, and helpers that several modules' tests share.
import time { DayNumber }
import ./temple { Temple }

pub const temple_json: Str = embed "../sample/temple.json"

pub fn sample_temple() -> Temple { Temple.parse(temple_json) }

pub fn civil_day(text: Str) -> DayNumber {
  (time.Date.read(text) else panic("not a date: {text}")).day_number()
}
