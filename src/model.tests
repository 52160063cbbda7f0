// Compares the library with a slow model that walks through the calendar a day at a time. The model
// calls none of the library's code. Its days are counted from January 1, 2024.
import random
import time { Date }
import ./helpers { date }
import ./housed { CheckIn, Definitions, GapRules, Ledger, Months, Outcome, Stay, Year }

const month_lengths = [31, 28, 31, 30, 31, 30, 31, 31, 30, 31, 30, 31]
const people = ["p1", "p2"]
const programs = ["flats", "hostel"]

type Reason = hospital | eviction

data Row { person: Text, program: Text, start: Int, end: Int?, reason: Reason? }
data Visit { person: Text, program: Text, day: Int }

data World {
  rows: List<Row>,
  visits: List<Visit>,
  begins: Int,  // Nothing is dated earlier.
  as_of: Int,
  year_spans: List<(Int, Int)>,
  usual_gap: Int,
  reason_gaps: List<Int>,  // One for each Reason.
  lost_after: Int,
  milestones: List<Int>,
}

// What's known of one stay. `last` is the day of its last evidence.
data Known { start: Int, last: Int, gap: Int, is_open: Bool }
data Run { start: Int, last: Int, gap: Int, has_open: Bool }

fn draw_day(edit rng: random.Rng, below: Int, grain: Int) -> Int {
  rng.below(below) / grain * grain
}

// A limit is often zero, and often just at, under or over the distance between two drawn days.
fn draw_limit(edit rng: random.Rng, below: Int, grain: Int) -> Int {
  if rng.below(5) == 0 { return 0 }
  max(draw_day(edit rng, below, grain) + rng.below(3) - 1, 0)
}

// The years are short, so that spells often cross them, and there's time outside them too.
fn draw_years(edit rng: random.Rng, begins: Int, scale: Int, grain: Int) -> List<(Int, Int)> {
  var spans = List<(Int, Int)>(), first = begins + draw_day(edit rng, 30 * scale, grain)
  for _ in 0..1 + rng.below(4) {
    last = first + max(draw_day(edit rng, 60 * scale, grain) - 1, 0)
    spans.push((first, last))
    first = last + 1 + draw_limit(edit rng, 20 * scale, grain) * rng.below(2)
  }

  rng.shuffle(edit spans)
  spans
}

fn draw_world(edit rng: random.Rng) -> World {
  // Most worlds last half a year. The rest last three years, for milestones of up to 13 months.
  scale = if rng.below(8) == 0 { 6 } else { 1 }
  grain = [1, 2, 5, 10][rng.below(4)] * scale  // With a coarse grain, days often tie.
  begins = rng.below(731)
  var rows = List<Row>(), visits = List<Visit>()
  for _ in 0..rng.below(12) {
    start = begins + draw_day(edit rng, 150 * scale, grain)
    end: Int? = if rng.below(3) == 0 { none } else { start + draw_day(edit rng, 45 * scale, grain) }
    reason = if end is none { none } else { Reason.all.get(rng.below(4)) }
    rows.push(Row {
      person: people[rng.below(2)],
      program: programs[rng.below(2)],
      start,
      end,
      reason,
    })
  }

  for _ in 0..rng.below(12) {
    day = begins + draw_day(edit rng, 190 * scale, grain)
    visits.push(Visit { person: people[rng.below(2)], program: programs[rng.below(2)], day })
  }

  World {
    rows,
    visits,
    begins,
    as_of: begins + 40 * scale + draw_day(edit rng, 150 * scale, grain),
    year_spans: draw_years(edit rng, begins, scale, grain),
    usual_gap: draw_limit(edit rng, 15 * scale, grain),
    reason_gaps: Reason.all.map(_ => draw_limit(edit rng, 40 * scale, grain)),
    lost_after: draw_limit(edit rng, 60 * scale, grain),
    milestones: List.filled_by(rng.below(5), _ => 1 + rng.below(2 * scale + 1)),
  }
}

fn known_stays(world: World, person: Str) -> List<Known> {
  rows = world.rows.filter(
    row => row.person == person and row.start <= world.as_of and row.end != row.start
  )
  rows.map(row => {
    if row.end is some(end) and end <= world.as_of {
      return Known {
        start: row.start,
        last: end,
        gap: row.reason.map(reason => world.reason_gaps[Int(reason)]) else world.usual_gap,
        is_open: false,
      }
    }

    var last = row.start
    for day in row.start..=world.as_of {
      is_replaced = rows.any(other => {
        is_closed = other.end is some(end) and end <= world.as_of
        other.program == row.program and other.start == day and (day > row.start or is_closed)
      })

      if is_replaced { break }
      if world.visits.has(Visit { person, program: row.program, day }) { last = day }
    }

    Known { start: row.start, last, gap: world.usual_gap, is_open: true }
  })
}

fn runs(world: World, known: [Known]) -> List<Run> {
  var found = List<Run>()
  for day in world.begins..=world.as_of {
    present = known.filter(stay => stay.start <= day <= stay.last)
    if present.is_empty() { continue }

    is_bridged = found.last() is some(run) and day - run.last <= run.gap
    if not (is_bridged or present.any(stay => stay.start < day)) {
      found.push(Run { start: day, last: day, gap: 0, has_open: false })
    }

    edit current = found[found.size - 1]
    current.last = day
    current.gap = present.map(stay => stay.gap).min() else panic("there's a stay")
    if present.any(stay => stay.is_open) { current.has_open = true }
  }

  found
}

// Months are counted from January 2024. Every fourth year is a leap year until 2100.
fn month_length(month: Int) -> Int {
  if month % 48 == 1 { 29 } else { month_lengths[month % 12] }
}

fn months_after(day: Int, months: Int) -> Int {
  var month = 0, into_month = day
  while into_month >= month_length(month) {
    into_month -= month_length(month)
    month += 1
  }

  var due = day - into_month
  for passed in month..month + months { due += month_length(passed) }
  due + min(into_month, month_length(month + months) - 1)
}

fn outcome(world: World, all_runs: [Run], months: Int, first: Int, last: Int) -> Outcome? {
  var latest: Outcome? = none
  for at, run in all_runs {
    due = months_after(run.start, months)
    if run.last >= due {
      return if first <= due <= last { :reached } else { latest }
    }

    if not (first <= run.last <= last) { continue }

    is_in_contact = all_runs[..at + 1].any(
      other => other.has_open and world.as_of - other.last <= world.lost_after
    )
    latest = if is_in_contact {
      :too_recent
    } else if run.has_open {
      :lost_contact
    } else if world.as_of - run.last < run.gap {
      :too_recent
    } else {
      :fell_short
    }
  }

  latest
}

fn to_date(day: Int) -> Date {
  date("2024-01-01").plus_days(day) else panic("that's near 2024")
}

fn ledger_of(world: World) -> Ledger {
  definitions = Definitions {
    years: world.year_spans.map(((first, last)) => Year {
      name: "from {first}",
      first_day: to_date(first),
      last_day: to_date(last),
    }),
    gaps: GapRules {
      max_nights: world.usual_gap,
      by_reason: Map.of(Reason.all, reason => (Text(reason.name), world.reason_gaps[Int(reason)])),
    },
    lost_after_days: world.lost_after,
    milestone_months: world.milestones.map(months => Months(months)),
  }

  stays = world.rows.map(row => Stay {
    person: row.person,
    program: row.program,
    move_in: to_date(row.start),
    move_out: row.end.map(end => to_date(end)),
    reason: row.reason.map(reason => Text(reason.name)),
  })

  check_ins = world.visits.map(visit => CheckIn {
    person: visit.person,
    program: visit.program,
    date: to_date(visit.day),
  })

  Ledger(definitions, stays, check_ins, to_date(world.as_of))
}

fn compare_with_model(world: World) {
  years = ledger_of(world).report().filter(figures => figures.period.year is not none)
  expect years.size == world.year_spans.size

  for at, (first, last) in world.year_spans.sorted() {
    var housed_people = Set<Text>(), housed_nights = 0, bridged = 0, unconfirmed = 0
    for person in people {
      known = known_stays(world, person)
      own_runs = runs(world, known)
      for night in first..=last {
        if known.any(stay => stay.start <= night < stay.last) {
          housed_people.add(person)
          housed_nights += 1
          continue
        }

        if own_runs.any(run => run.start <= night < run.last) { bridged += 1 }
        if known.any(stay => stay.is_open and stay.start <= night < world.as_of) {
          unconfirmed += 1
        }
      }
    }

    figures = years[at]
    expect (figures.people_housed, figures.nights_housed) == (housed_people.size, housed_nights)
    expect (figures.nights_bridged, figures.nights_unconfirmed) == (bridged, unconfirmed)
    expect figures.milestones.map(tally => Int(tally.months))
      == Set.of(world.milestones).keys().sorted()
    for tally in figures.milestones {
      outcomes = people.filter_map(person => {
        outcome(world, runs(world, known_stays(world, person)), tally.months, first, last)
      })

      expect [tally.reached, tally.fell_short, tally.lost_contact, tally.too_recent][..]
        == Outcome.all.map(kind => outcomes.count(found => found == kind))
    }
  }
}

test "every figure matches the model" (seed: u64) {
  var rng = random.new(seed)
  for _ in 0..50 { compare_with_model(draw_world(edit rng)) }
}

test "shuffling or repeating the records changes no figure" (seed: u64) {
  var rng = random.new(seed)
  world = draw_world(edit rng)
  var rows = world.rows + world.rows, visits = world.visits + world.visits
  rng.shuffle(edit rows)
  rng.shuffle(edit visits)
  expect ledger_of(World { ..world, rows, visits }).report() == ledger_of(world).report()
}

test "the audit trail adds up to the report, and claims nothing twice or early" (seed: u64) {
  var rng = random.new(seed)
  world = draw_world(edit rng)
  ledger = ledger_of(world)
  for figures in ledger.report() {
    parts = ledger.spell_parts().filter(piece => piece.period == figures.period)
    expect parts.sum(piece => piece.nights_housed) == figures.nights_housed
    expect parts.sum(piece => piece.nights_bridged) == figures.nights_bridged
    for tally in figures.milestones {
      found =
        ledger.findings().filter(row => row.period == figures.period and row.months == tally.months)
      expect [tally.reached, tally.fell_short, tally.lost_contact, tally.too_recent][..]
        == Outcome.all.map(kind => found.count(row => row.outcome == kind))
    }
  }

  claims = ledger.findings().filter(row => row.outcome is :reached)
  for row in claims {
    expect claims.count(other => other.person == row.person and other.months == row.months) == 1
    expect row.milestone_date is some(due) and due <= row.last_evidence <= to_date(world.as_of)
  }
}
