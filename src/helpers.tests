// Short ways to write dates in tests.
import time { Date }
import ./calendar { Day, Year }

pub fn date(text: Str) -> Date { Date.parse(text) else panic("that's a date") }

pub fn day(text: Str) -> Day { date(text).day_number() }

pub fn year(name: Str, first_day: Str, last_day: Str) -> Year {
  Year { name, first_day: date(first_day), last_day: date(last_day) }
}
