// Short ways to write dates, records and ledgers in tests.
import housed { Definitions, Ledger }
import time { Date }
import ./calendar { Day, Year }
import ./stays { CheckIn, Count, GapRules, Stay, Stretch }

pub fn date(text: Str) -> Date { Date.parse(text) else panic("that's a date") }

pub fn day(text: Str) -> Day { date(text).day_number() }

pub fn year(name: Str, first_day: Str, last_day: Str) -> Year {
  Year { name, first_day: date(first_day), last_day: date(last_day) }
}

pub fn open_stay(move_in: Str, program: Str = "flats") -> Stay {
  Stay { person: "p1", program, move_in: date(move_in) }
}

pub fn closed_stay(
  move_in: Str,
  move_out: Str,
  program: Str = "flats",
  take reason: Text? = none,
) -> Stay {
  Stay { person: "p1", program, move_in: date(move_in), move_out: date(move_out), reason }
}

pub fn seen(on: Str, program: Str = "flats") -> CheckIn {
  CheckIn { person: "p1", program, date: date(on) }
}

pub fn closed_stretch(
  from: Day,
  until: Day,
  max_gap: Count = 7,
  program: Str = "flats",
) -> Stretch {
  Stretch { program: Frozen.of(Text(program)), from, until, max_gap, is_open: false }
}

// Stretches between two dates.
pub fn closed(from: Str, until: Str, max_gap: Count = 7) -> Stretch {
  closed_stretch(day(from), day(until), max_gap)
}

pub fn open(from: Str, until: Str) -> Stretch { Stretch { ..closed(from, until), is_open: true } }

pub fn usual_gaps() -> GapRules {
  GapRules { max_nights: 7, by_reason: Map.of_pairs([("hospital", 60), ("eviction", 0)]) }
}

pub fn two_years() -> Definitions {
  Definitions {
    years: [year("2024", "2024-01-01", "2024-12-31"), year("2025", "2025-01-01", "2025-12-31")],
    gaps: usual_gaps(),
    lost_after_days: 90,
  }
}

pub fn ledger_of(
  stays: [Stay],
  check_ins: [CheckIn] = [],
  as_of: Str = "2026-02-01",
  definitions: Definitions = two_years(),
) -> Ledger {
  Ledger(definitions, stays, check_ins, date(as_of))
}
