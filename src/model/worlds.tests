// A world is one run's records and definitions, in the model's own terms. Its days are counted from
// January 1, 2024.
import time { Date }
import ../helpers { date }

pub const people = ["p1", "p2"]
pub const programs = ["flats", "hostel"]

pub type Reason = hospital | eviction

pub data Row { person: Text, program: Text, start: Int, end: Int?, reason: Reason? }
pub data Visit { person: Text, program: Text, day: Int }

pub data World {
  rows: List<Row>,
  visits: List<Visit>,
  begins: Int,  // Nothing is dated earlier.
  as_of: Int,
  year_spans: List<(Int, Int)>,
  usual_gap: Int,
  reason_gaps: List<Int>,  // One for each Reason.
  lost_after: Int,
  milestones: List<Int>,
}

pub fn to_date(day: Int) -> Date {
  date("2024-01-01").plus_days(day) else panic("that's near 2024")
}
