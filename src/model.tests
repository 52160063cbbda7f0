// Compares the library with a slow model that walks through the calendar a day at a time. The model
// calls none of the library's code. Its days are counted from January 1, 2024.
import random
import time { Date }
import ./helpers { date }
import housed {
  CheckIn, Clash, ClashingStays, Correction, Definitions, Figure, Figures, Finding, GapRules,
  Ledger, Months, NetChange, NetNights, Outcome, Period, ProgramFigures, PublishedYear, SpellPart,
  Stay, Tally, Value, Year,
}
import housed/input
import housed/output

const month_lengths = [31, 28, 31, 30, 31, 30, 31, 31, 30, 31, 30, 31]
const people = ["p1", "p2"]
const programs = ["flats", "hostel"]

type Reason = hospital | eviction

data Row { person: Text, program: Text, start: Int, end: Int?, reason: Reason? }
data Visit { person: Text, program: Text, day: Int }

data World {
  rows: List<Row>,
  visits: List<Visit>,
  begins: Int,  // Nothing is dated earlier.
  as_of: Int,
  year_spans: List<(Int, Int)>,
  usual_gap: Int,
  reason_gaps: List<Int>,  // One for each Reason.
  lost_after: Int,
  milestones: List<Int>,
}

// What's known of one stay. `last` is the day of its last evidence. An open one is in touch if its
// program has a recent visit, since it began, that's unmatched.
data Known {
  program: Text,
  start: Int,
  last: Int,
  gap: Int,
  is_open: Bool,
  is_in_touch: Bool = false,
}

data Run { start: Int, last: Int, gap: Int, has_open: Bool, is_in_touch: Bool = false }
data Person { name: Text, known: List<Known>, runs: List<Run> }

// A period, and those of its days on which anything can have happened.
data Span { period: Period, first: Int, last: Int }

fn draw_day(edit rng: random.Rng, below: Int, grain: Int) -> Int {
  rng.below(below) / grain * grain
}

// A limit is often zero, and often just at, under or over the distance between two drawn days.
fn draw_limit(edit rng: random.Rng, below: Int, grain: Int) -> Int {
  if rng.below(5) == 0 { return 0 }
  max(draw_day(edit rng, below, grain) + rng.below(3) - 1, 0)
}

// The years are short, so that spells often cross them, and there's time outside them too.
fn draw_years(edit rng: random.Rng, begins: Int, scale: Int, grain: Int) -> List<(Int, Int)> {
  var spans = List<(Int, Int)>(), first = begins + draw_day(edit rng, 30 * scale, grain)
  for _ in 0..1 + rng.below(4) {
    last = first + max(draw_day(edit rng, 60 * scale, grain) - 1, 0)
    spans.push((first, last))
    first = last + 1 + draw_limit(edit rng, 20 * scale, grain) * rng.below(2)
  }

  rng.shuffle(edit spans)
  spans
}

fn draw_world(edit rng: random.Rng) -> World {
  // Most worlds last half a year. The rest last three years, for milestones of up to 13 months.
  scale = if rng.below(8) == 0 { 6 } else { 1 }
  grain = [1, 2, 5, 10][rng.below(4)] * scale  // With a coarse grain, days often tie.
  begins = rng.below(731)
  var rows = List<Row>(), visits = List<Visit>()
  for _ in 0..rng.below(12) {
    start = begins + draw_day(edit rng, 150 * scale, grain)
    end: Int? = if rng.below(3) == 0 { none } else { start + draw_day(edit rng, 45 * scale, grain) }
    reason = if end is none { none } else { Reason.all.get(rng.below(4)) }
    rows.push(Row {
      person: people[rng.below(2)],
      program: programs[rng.below(2)],
      start,
      end,
      reason,
    })
  }

  // Now and then, a row is listed as a cancelled booking too.
  for _ in 0..rng.below(3) {
    row = rng.choice(rows) else break
    rows.push(Row { ..row, end: row.start })
  }

  for _ in 0..rng.below(12) {
    day = begins + draw_day(edit rng, 190 * scale, grain)
    visits.push(Visit { person: people[rng.below(2)], program: programs[rng.below(2)], day })
  }

  World {
    rows,
    visits,
    begins,
    as_of: begins + 40 * scale + draw_day(edit rng, 150 * scale, grain),
    year_spans: draw_years(edit rng, begins, scale, grain),
    usual_gap: draw_limit(edit rng, 15 * scale, grain),
    reason_gaps: Reason.all.map(_ => draw_limit(edit rng, 40 * scale, grain)),
    lost_after: draw_limit(edit rng, 60 * scale, grain),
    milestones: List.filled_by(rng.below(5), _ => 1 + rng.below(2 * scale + 1)),
  }
}

// Follows each stay from its move-in to the cut-off, and lists those that end on several days.
fn clashes(world: World) -> List<Clash> {
  var found = List<Clash>()
  for person in people {
    for program in programs {
      rows = world.rows.filter(row => row.person == person and row.program == program)
      for start in world.begins..=world.as_of {
        if not rows.any(row => row.start == start) { continue }

        var ends = List<Date>()
        for day in start + 1..world.as_of + 1 {
          if rows.any(row => row.start == start and row.end == day) { ends.push(to_date(day)) }
        }

        if ends.size > 1 {
          found.push(Clash { person, program, move_in: to_date(start), move_outs: ends })
        }
      }
    }
  }

  found
}

// For the tests that are about figures, which records with a clash don't have.
fn draw_accepted_world(edit rng: random.Rng) -> World {
  loop {
    world = draw_world(edit rng)
    if clashes(world).is_empty() { return world }
  }
}

fn real_rows(world: World, person: Str) -> List<Row> {
  rows = world.rows.filter(
    row => row.person == person and row.start <= world.as_of and row.end != row.start
  )

  // A move-out settles every open row that has the same program and start. So does a cancellation,
  // unless the row has had a visit.
  closed = rows.filter(row => row.end is some(end) and end <= world.as_of)
  cancelled = world.rows.filter(row => row.person == person and row.end == row.start)
  rows.filter(row => {
    if closed.has(row) { return true }
    if row.starts_with_any(closed) { return false }
    not row.starts_with_any(cancelled) or last_visit(world, rows, row) is not none
  })
}

fn Row.starts_with_any(self, rows: [Row]) -> Bool {
  rows.any(other => other.program == @program and other.start == @start)
}

// Follows an open row until another of the person's `rows` begins in its program.
fn last_visit(world: World, rows: [Row], row: Row) -> Int? {
  var last: Int? = none
  for day in row.start..=world.as_of {
    if rows.any(other => other.program == row.program and row.start < other.start == day) { break }
    if world.visits.has(Visit { person: row.person, program: row.program, day }) { last = day }
  }

  last
}

fn known_stays(world: World, person: Str) -> List<Known> {
  rows = real_rows(world, person)
  recent_strays = unmatched(world).filter(
    stray => stray.person == person and stray.date >= to_date(world.as_of - world.lost_after)
  )
  rows.map(row => {
    if row.end is some(end) and end <= world.as_of {
      return Known {
        program: row.program,
        start: row.start,
        last: end,
        gap: row.reason.map(reason => world.reason_gaps[Int(reason)]) else world.usual_gap,
        is_open: false,
      }
    }

    last = last_visit(world, rows, row) else row.start
    is_in_touch =
      recent_strays.any(stray => stray.program == row.program and stray.date >= to_date(row.start))
    Known {
      program: row.program,
      start: row.start,
      last,
      gap: world.usual_gap,
      is_open: true,
      is_in_touch,
    }
  })
}

// Follows how long each program has a place for each person, and lists the visits that find none.
fn unmatched(world: World) -> List<CheckIn> {
  var strays = List<CheckIn>()
  for person in people {
    rows = real_rows(world, person)
    var has_place_until = List.filled(programs.size, -1)
    for day in world.begins..=world.as_of {
      for at, program in programs {
        arrivals = rows.filter(row => row.program == program and row.start == day)
        if not arrivals.is_empty() {
          ends = arrivals.filter_map(row => row.end).filter(end => end <= world.as_of)
          has_place_until[at] = ends.max() else world.as_of
        }

        is_in_finished_stay = rows.any(row => {
          row.program == program and row.end is some(end) and row.start <= day <= end <= world.as_of
        })

        if is_in_finished_stay or day <= has_place_until[at] { continue }
        for visit in world.visits {
          if visit == Visit { person, program, day } {
            strays.push(CheckIn { person, program, date: to_date(day) })
          }
        }
      }
    }
  }

  strays
}

fn runs(world: World, known: [Known]) -> List<Run> {
  var found = List<Run>()
  for day in world.begins..=world.as_of {
    present = known.filter(stay => stay.start <= day <= stay.last)
    if present.is_empty() { continue }

    is_bridged = found.last() is some(run) and day - run.last <= run.gap
    if not (is_bridged or present.any(stay => stay.start < day)) {
      found.push(Run { start: day, last: day, gap: 0, has_open: false })
    }

    edit current = found[found.size - 1]
    current.last = day
    current.gap = present.map(stay => stay.gap).min() else panic("there's a stay")
    if present.any(stay => stay.is_open) { current.has_open = true }
    if present.any(stay => stay.is_in_touch) { current.is_in_touch = true }
  }

  found
}

// Months are counted from January 2024. Every fourth year is a leap year until 2100.
fn month_length(month: Int) -> Int {
  if month % 48 == 1 { 29 } else { month_lengths[month % 12] }
}

fn months_after(day: Int, months: Int) -> Int {
  var month = 0, into_month = day
  while into_month >= month_length(month) {
    into_month -= month_length(month)
    month += 1
  }

  var due = day - into_month
  for passed in month..month + months { due += month_length(passed) }
  due + min(into_month, month_length(month + months) - 1)
}

// The run that a span reports for one milestone, and how it fared.
fn outcome(world: World, all_runs: [Run], months: Int, span: Span) -> (Run, Outcome)? {
  var latest: (Run, Outcome)? = none
  for at, run in all_runs {
    due = months_after(run.start, months)
    if run.last >= due {
      return if span.first <= due <= span.last { (run, :reached) } else { latest }
    }

    if not (span.first <= run.last <= span.last) { continue }

    is_in_contact = all_runs[..at + 1].any(
      other => other.is_in_touch
        or (other.has_open and world.as_of - other.last <= world.lost_after)
    )
    kind: Outcome = if is_in_contact {
      :too_recent
    } else if run.has_open {
      :lost_contact
    } else if world.as_of - run.last < run.gap {
      :too_recent
    } else {
      :fell_short
    }

    latest = (run, kind)
  }

  latest
}

// Labels each day with its year, if it has one, and starts a new span wherever the label changes.
fn spans(world: World) -> List<Span> {
  last_day = world.year_spans.map(((_, last)) => last).max() else panic("there's a year")
  var found = List<Span>()
  for day in world.begins - 1..=max(world.as_of, last_day + 1) {
    year = world.year_spans
      .first_where(((first, last)) => first <= day <= last)
      .map(((first, _)) => "from {first}")
    number = to_date(day).day_number()
    if not (found.last() is some(span) and span.period.year == year) {
      found.push(Span {
        period: Period { year, first: number, last: number },
        first: day,
        last: day,
      })
    }

    found[found.size - 1].last = day
    found[found.size - 1].period.last = number
  }

  found[0].period.first = date("0000-01-01").day_number()
  found[found.size - 1].period.last = date("9999-12-31").day_number()
  found
}

fn everyone_in(world: World) -> List<Person> {
  people.map(name => {
    known = known_stays(world, name)
    Person { name, runs: runs(world, known), known }
  })
}

fn Person.is_housed(self, night: Int) -> Bool {
  @known.any(stay => stay.start <= night < stay.last)
}

fn milestones(world: World) -> List<Months> {
  Set.of(world.milestones).keys().sorted().map(months => Months(months))
}

fn findings(world: World, everyone: [Person], span: Span, months: Months) -> List<Finding> {
  everyone.filter_map(person => {
    (run, kind) = try outcome(world, person.runs, months, span)
    Finding {
      person: person.name,
      period: span.period,
      months,
      outcome: kind,
      spell_start: to_date(run.start),
      milestone_date: to_date(months_after(run.start, months)),
      last_evidence: to_date(run.last),
    }
  })
}

fn spell_part(person: Person, run: Run, span: Span) -> SpellPart? {
  var nights = List<Int>()
  for night in run.start..run.last {
    if span.first <= night <= span.last { nights.push(night) }
  }

  if nights.is_empty() and not (span.first <= run.start <= span.last) { return none }

  SpellPart {
    person: person.name,
    period: span.period,
    spell_start: to_date(run.start),
    from: to_date(nights.first() else run.start),
    until: to_date(nights.last().map(night => night + 1) else run.start),
    nights_housed: nights.count(night => person.is_housed(night)),
    nights_bridged: nights.count(night => not person.is_housed(night)),
  }
}

// It's none for a span that's outside the years, and has nothing in it.
fn figures(world: World, everyone: [Person], span: Span) -> Figures? {
  var housed_people = Set<Text>(), nights_housed = 0, nights_bridged = 0, nights_unconfirmed = 0
  for person in everyone {
    for night in span.first..=span.last {
      if person.is_housed(night) {
        housed_people.add(person.name)
        nights_housed += 1
        continue
      }

      if person.runs.any(run => run.start <= night < run.last) { nights_bridged += 1 }
      if person.known.any(stay => stay.is_open and stay.start <= night < world.as_of) {
        nights_unconfirmed += 1
      }
    }
  }

  var tallies = List<Tally>(), outcomes = 0
  for months in milestones(world) {
    found = findings(world, everyone, span, months)
    outcomes += found.size
    tallies.push(Tally {
      months,
      reached: found.count(row => row.outcome is :reached),
      fell_short: found.count(row => row.outcome is :fell_short),
      lost_contact: found.count(row => row.outcome is :lost_contact),
      too_recent: found.count(row => row.outcome is :too_recent),
    })
  }

  if span.period.year is none
      and nights_housed + nights_bridged + nights_unconfirmed + outcomes == 0 {
    return none
  }

  Figures {
    period: span.period,
    people_housed: housed_people.size,
    nights_housed,
    nights_bridged,
    nights_unconfirmed,
    milestones: tallies,
  }
}

// Of the stays that confirm the night, keeps those that began last, and takes the first name.
fn Person.program_on(self, night: Int) -> Text? {
  present = @known.filter(stay => stay.start <= night < stay.last)
  latest = try present.map(stay => stay.start).max()
  present.filter(stay => stay.start == latest).map(stay => stay.program).sorted()[0]
}

fn program_figures(everyone: [Person], span: Span) -> List<ProgramFigures> {
  programs.filter_map(program => {
    var housed_people = Set<Text>(), nights_housed = 0
    for person in everyone {
      for night in span.first..=span.last {
        if person.program_on(night) != program { continue }
        housed_people.add(person.name)
        nights_housed += 1
      }
    }

    if nights_housed == 0 { return none }
    ProgramFigures {
      period: span.period,
      program,
      people_housed: housed_people.size,
      nights_housed,
    }
  })
}

fn to_date(day: Int) -> Date {
  date("2024-01-01").plus_days(day) else panic("that's near 2024")
}

fn ledger_of(world: World) -> Ledger {
  definitions = Definitions {
    years: world.year_spans.map(((first, last)) => Year {
      name: "from {first}",
      first_day: to_date(first),
      last_day: to_date(last),
    }),
    gaps: GapRules {
      max_nights: world.usual_gap,
      by_reason: Map.of(Reason.all, reason => (Text(reason.name), world.reason_gaps[Int(reason)])),
    },
    lost_after_days: world.lost_after,
    milestone_months: world.milestones.map(months => Months(months)),
  }

  stays = world.rows.map(row => Stay {
    person: row.person,
    program: row.program,
    move_in: to_date(row.start),
    move_out: row.end.map(end => to_date(end)),
    reason: row.reason.map(reason => Text(reason.name)),
  })

  check_ins = world.visits.map(visit => CheckIn {
    person: visit.person,
    program: visit.program,
    date: to_date(visit.day),
  })

  Ledger(definitions, stays, check_ins, to_date(world.as_of))
}

fn compare_with_model(world: World) {
  if not clashes(world).is_empty() {
    expect ledger_of(world) fails ClashingStays(refusal) and refusal.clashes == clashes(world)
    return
  }

  ledger = ledger_of(world)
  all_spans = spans(world)
  everyone = everyone_in(world)

  expect ledger.as_of() == to_date(world.as_of)
  expect ledger.report() == all_spans.filter_map(span => figures(world, everyone, span))
  expect ledger.unmatched_check_ins() == unmatched(world)
  expect ledger.program_figures() == all_spans.flat_map(span => program_figures(everyone, span))
  expect ledger.spell_parts() == everyone.flat_map(person => {
    person.runs.flat_map(run => all_spans.filter_map(span => spell_part(person, run, span)))
  })

  expect ledger.findings() == all_spans.flat_map(span => {
    milestones(world).flat_map(months => findings(world, everyone, span, months))
  })
}

test "every figure, and every row of the audit trail, matches the model" (seed: u64) {
  var rng = random.new(seed)
  for _ in 0..50 { compare_with_model(draw_world(edit rng)) }
}

// Lists a row again, with its move-out changed, and now and then its person or program too.
fn draw_correction(edit rng: random.Rng, world: World, row: Row) -> Row {
  ends: List<Int?> = [
    none,
    row.end,
    row.start,
    row.start + 1,
    row.start + 30,
    world.as_of,
    world.as_of + 1,
  ]
  end = ends[rng.below(ends.size)].map(day => max(day, row.start))
  Row {
    person: if rng.below(4) == 0 { people[rng.below(2)] } else { row.person },
    program: if rng.below(4) == 0 { programs[rng.below(2)] } else { row.program },
    start: row.start,
    end,
    reason: if end is none { none } else { Reason.all.get(rng.below(4)) },
  }
}

test "records with corrections are refused or counted just as the model says" (seed: u64) {
  var rng = random.new(seed)
  for _ in 0..20 {
    var world = draw_world(edit rng)
    for _ in 0..rng.below(8) {
      row = rng.choice(world.rows) else break
      world.rows.push(draw_correction(edit rng, world, row))
    }

    rng.shuffle(edit world.rows)
    compare_with_model(world)
  }
}

fn expect_same_figures(ledger: Ledger, other: Ledger) {
  expect other.report() == ledger.report()
  expect other.spell_parts() == ledger.spell_parts()
  expect other.findings() == ledger.findings()
  expect other.program_figures() == ledger.program_figures()
}

test "shuffling or repeating the records changes no figure, spell or finding" (seed: u64) {
  var rng = random.new(seed)
  for _ in 0..20 {
    world = draw_accepted_world(edit rng)
    var rows = world.rows + world.rows, visits = world.visits + world.visits
    rng.shuffle(edit rows)
    rng.shuffle(edit visits)
    expect_same_figures(ledger_of(world), ledger_of(World { ..world, rows, visits }))
  }
}

// The stays as they'd have been exported on an earlier day. A booking hadn't been cancelled yet,
// unless a visit would fall in its open row, which makes that a new booking.
fn rows_on(world: World, day: Int) -> List<Row> {
  world.rows.filter(row => row.start <= day).map(row => {
    was_open = if row.end == row.start {
      last_visit(world, real_rows(world, row.person), row) is none
    } else {
      row.end is some(end) and end > day
    }

    if was_open { Row { ..row, end: none, reason: none } } else { row }
  })
}

test "adding an older export of the stays changes no figure, spell or finding" (seed: u64) {
  var rng = random.new(seed)
  for _ in 0..20 {
    world = draw_accepted_world(edit rng)
    var rows = world.rows + rows_on(world, world.begins + rng.below(world.as_of - world.begins))
    rng.shuffle(edit rows)
    expect_same_figures(ledger_of(world), ledger_of(World { ..world, rows }))
  }
}

test "cancelled bookings change no night housed, program or unmatched check-in" (seed: u64) {
  var rng = random.new(seed)
  for _ in 0..20 {
    world = draw_accepted_world(edit rng)
    ledger = ledger_of(world)
    without = ledger_of(World { ..world, rows: world.rows.filter(row => row.end != row.start) })
    expect ledger.program_figures() == without.program_figures()
    expect ledger.unmatched_check_ins() == without.unmatched_check_ins()
  }
}

test "the audit trail adds up to the report, and claims nothing twice or early" (seed: u64) {
  var rng = random.new(seed)
  world = draw_accepted_world(edit rng)
  ledger = ledger_of(world)
  for figures in ledger.report() {
    parts = ledger.spell_parts().filter(piece => piece.period == figures.period)
    expect parts.sum(piece => piece.nights_housed) == figures.nights_housed
    expect parts.sum(piece => piece.nights_bridged) == figures.nights_bridged
    for tally in figures.milestones {
      found =
        ledger.findings().filter(row => row.period == figures.period and row.months == tally.months)
      expect [tally.reached, tally.fell_short, tally.lost_contact, tally.too_recent][..]
        == Outcome.all.map(kind => found.count(row => row.outcome == kind))
    }
  }

  claims = ledger.findings().filter(row => row.outcome is :reached)
  for row in claims {
    expect claims.count(other => other.person == row.person and other.months == row.months) == 1
    expect row.milestone_date is some(due) and due <= row.last_evidence <= to_date(world.as_of)
  }
}

test "the programs add up to the report, and none has more than its own records give it" (
  seed: u64,
) {
  var rng = random.new(seed)
  for _ in 0..20 {
    world = draw_accepted_world(edit rng)
    ledger = ledger_of(world)
    rows = ledger.program_figures()
    for figures in ledger.report() {
      expect rows.filter(row => row.period == figures.period).sum(row => row.nights_housed)
        == figures.nights_housed
    }

    for row in rows {
      alone =
        ledger_of(World { ..world, rows: world.rows.filter(own => own.program == row.program) })
      expect alone.report().any(figures => {
        figures.period == row.period
          and figures.nights_housed >= row.nights_housed
          and figures.people_housed >= row.people_housed
      })
    }
  }
}

test "nobody has failed or lost contact who was just seen where they have an open stay" (
  seed: u64,
) {
  var rng = random.new(seed)
  for _ in 0..50 {
    world = draw_accepted_world(edit rng)
    for finding in ledger_of(world).findings() {
      if finding.outcome is :reached | :too_recent { continue }

      rows = real_rows(world, finding.person)
      for visit in world.visits {
        is_recent = world.as_of - world.lost_after <= visit.day <= world.as_of
        if visit.person != finding.person or not is_recent { continue }

        // A visit keeps nothing open if a finished stay explains it, or a later spell might.
        there = rows.filter(row => row.program == visit.program)
        if there.any(row => row.end is some(end) and row.start <= visit.day <= end <= world.as_of) {
          continue
        }

        if there.any(row => to_date(row.start) > finding.last_evidence) { continue }

        expect there.all(row => row.end is some(end) and end <= world.as_of)
      }
    }
  }
}

// Otherwise two annual reports, each right on its day, could both claim one milestone.
test "a later cut-off never takes back a night or a claim, or moves a claim later" (seed: u64) {
  var rng = random.new(seed)
  for _ in 0..20 {
    world = draw_accepted_world(edit rng)
    as_of = world.begins + rng.below(world.as_of - world.begins)
    earlier = ledger_of(World { ..world, as_of })
    later = ledger_of(world)
    for before in earlier.report() {
      expect before.nights_housed == 0 or later.report().any(after => {
        after.period == before.period and after.nights_housed >= before.nights_housed
      })
    }

    for before in earlier.findings().filter(row => row.outcome is :reached) {
      expect later.findings().any(after => {
        (after.person, after.months, after.outcome)
            == (before.person, before.months, before.outcome)
          and after.spell_start <= before.spell_start
          and after.period.first <= before.period.first
      })
    }
  }
}

// The rest of this file is about publishing. The model keeps no figures and no corrections. It
// keeps the records of each run that published a year, and works everything out from those again.
data Edition { world: World, everyone: List<Person> }

fn edition_of(world: World) -> Edition { Edition { world, everyone: everyone_in(world) } }

fn years_of(world: World) -> List<Span> {
  spans(world).filter(span => span.period.year is not none)
}

fn Span.name(self) -> Text { @period.year else panic("that's a year") }

fn Edition.row(self, who: [Person], year: Span) -> Figures {
  figures(@world, who, year) else panic("a year always has a row")
}

fn Edition.values(self, at: Size, year: Span) -> List<(Figure, Value)> {
  alone = @everyone[at..at + 1]
  row = @row(alone, year)
  var values: List<(Figure, Value)> = [
    (:nights_housed, :nights(row.nights_housed)),
    (:nights_bridged, :nights(row.nights_bridged)),
    (:nights_unconfirmed, :nights(row.nights_unconfirmed)),
  ]
  for months in milestones(@world) {
    values.push(
      (:milestone(months), :outcome(findings(@world, alone, year, months).first()?.outcome))
    )
  }

  values
}

// Each publication brings all the earlier years up to date, so a run's corrections are where it
// differs from the run that published last.
fn corrections(
  before: Edition,
  after: Edition,
  year: Span,
  reported_in: Text?,
) -> List<Correction> {
  var found = List<Correction>()
  for at, person in people {
    restated = after.values(at, year)
    for place, (figure, was) in before.values(at, year) {
      now = restated[place].1
      if was != now {
        found.push(Correction { person, year: year.name(), reported_in, figure, was, now })
      }
    }
  }

  found
}

// Subtracts one run's row from the other's. `found` only decides which rows there are.
fn net_change(was: Figures, now: Figures, found: [Correction]) -> NetChange? {
  first = try found.first()
  var tallies = List<Tally>()
  for at, tally in now.milestones {
    if not found.any(row => row.figure == :milestone(tally.months)) { continue }
    tallies.push(Tally {
      months: tally.months,
      reached: tally.reached - was.milestones[at].reached,
      fell_short: tally.fell_short - was.milestones[at].fell_short,
      lost_contact: tally.lost_contact - was.milestones[at].lost_contact,
      too_recent: tally.too_recent - was.milestones[at].too_recent,
    })
  }

  nights = NetNights {
    people_housed: now.people_housed - was.people_housed,
    nights_housed: now.nights_housed - was.nights_housed,
    nights_bridged: now.nights_bridged - was.nights_bridged,
    nights_unconfirmed: now.nights_unconfirmed - was.nights_unconfirmed,
  }

  NetChange {
    year: first.year,
    reported_in: first.reported_in,
    nights: if found.any(row => row.now is :nights(_)) { nights } else { none },
    milestones: tallies,
  }
}

// `editions` has the run that published each year, and then this run.
fn compare_corrections(ledger: Ledger, editions: [Edition], years: [Span]) {
  var all_found = List<Correction>(), changes = List<NetChange>()
  for at in 1..editions.size {
    before = editions[at - 1]
    after = editions[at]
    reported_in: Text? = if at == editions.size - 1 { none } else { years[at].name() }
    for year in years[..at] {
      found = corrections(before, after, year, reported_in)
      change = net_change(before.row(before.everyone, year), after.row(after.everyone, year), found)
      if change is some(net) { changes.push(net) }
      all_found.extend(found)
    }
  }

  expect ledger.corrections() == all_found
  expect ledger.net_changes() == changes
}

fn compare_rows(ledger: Ledger, editions: [Edition], years: [Span]) {
  now = editions[editions.size - 1]
  var rows = List<Figures>(), found = List<Finding>()
  var parts = people.map(_ => List<SpellPart>())
  for span in spans(now.world) {
    source =
      editions.get(years.find_where(year => year.period == span.period) else editions.size) else now
    if figures(source.world, source.everyone, span) is some(row) { rows.push(row) }
    for months in milestones(now.world) {
      found.append(findings(source.world, source.everyone, span, months))
    }

    for at, person in source.everyone {
      parts[at].append(person.runs.filter_map(run => spell_part(person, run, span)))
    }
  }

  expect ledger.report() == rows
  expect ledger.findings() == found
  expect ledger.spell_parts() == parts.flat_map(own => own)
  expect ledger.unmatched_check_ins() == unmatched(now.world)
  expect ledger.program_figures()
    == spans(now.world).flat_map(span => program_figures(now.everyone, span))
  expect ledger.published_years() == List.filled_by(editions.size - 1, at => PublishedYear {
    name: years[at].name(),
    as_of: to_date(editions[at].world.as_of),
  })
}

// Loses some records, and gains some from another world. Now and then the two people swap ids.
fn draw_later_world(edit rng: random.Rng, world: World, earliest: Int) -> World {
  loop {
    other = draw_world(edit rng)
    shift = world.begins - other.begins
    var rows = world.rows.filter(_ => rng.below(6) > 0)
    var visits = world.visits.filter(_ => rng.below(6) > 0)
    for row in other.rows.first_items(rng.below(3)) {
      rows.push(Row { ..row, start: row.start + shift, end: row.end.map(end => end + shift) })
    }

    for visit in other.visits.first_items(rng.below(4)) {
      visits.push(Visit { ..visit, day: visit.day + shift })
    }

    if rng.below(8) == 0 {
      for edit row in rows {
        row.person = if row.person == "p1" { "p2" } else { "p1" }
      }
    }

    as_of = max(earliest, world.as_of) + rng.below(2) * rng.below(40)
    later = World { ..world, rows, visits, as_of }
    if clashes(later).is_empty() { return later }
  }
}

// Publishes each year in turn, through its file, and looks at one more run after each.
fn publish_every_year(edit rng: random.Rng, look: fn(Ledger, [Edition], [Span])) {
  var world = draw_accepted_world(edit rng), editions = List<Edition>(), file = ""
  world.as_of = world.begins
  years = years_of(world)
  for year in years {
    world = draw_later_world(edit rng, world, year.last + 1)
    file = publication_file(world, file, year)
    editions.push(edition_of(world))

    later = draw_later_world(edit rng, world, world.as_of)
    look(ledger_after(later, file), editions + [edition_of(later)], years)
  }
}

fn ledger_after(world: World, file: Str) -> Ledger {
  if file.is_empty() { return ledger_of(world) }
  ledger_of(world).with_published(input.publications(file))
}

fn publication_file(world: World, earlier: Str, year: Span) -> Text {
  file = output.publications(ledger_after(world, earlier).publish(year.name()))

  backward = World { ..world, rows: world.rows.reversed(), visits: world.visits.reversed() }
  expect output.publications(ledger_after(backward, earlier).publish(year.name())) == file
  file
}

test "published years and their corrections match the model, as the records change" (seed: u64) {
  var rng = random.new(seed)
  for _ in 0..10 {
    publish_every_year(edit rng, (ledger, editions, years) => {
      compare_rows(ledger, editions, years)
      compare_corrections(ledger, editions, years)
    })
  }
}

// Adds up the listings as an auditor would, with no regard to years' or corrections' order.
fn net_totals(ledger: Ledger) -> Map<(Text, Text?, Text), Int> {
  var totals = Map<(Text, Text?, Text), Int>()
  for piece in ledger.spell_parts() {
    totals.get_or_insert(
      (piece.person, piece.period.year, "nights_housed"),
      0,
    ) += piece.nights_housed
    totals.get_or_insert(
      (piece.person, piece.period.year, "nights_bridged"),
      0,
    ) += piece.nights_bridged
  }

  for row in ledger.findings() {
    totals.increment((row.person, row.period.year, "{row.months}_months {row.outcome}"))
  }

  for row in ledger.corrections().filter(change => change.figure is not :nights_unconfirmed) {
    for (value, sign) in [(row.was, -1), (row.now, 1)] {
      (column, amount) = match value {
        :nights(count) => ("{row.figure}", count)
        :outcome(outcome) => ("{row.figure} {value}", Int(outcome is not none))
      }

      totals.get_or_insert((row.person, row.year, column), 0) += sign * amount
    }
  }

  totals.retain((_, total) => total != 0)
  totals
}

test "net of corrections, the listings are as if nothing was published, and claim nobody twice" (
  seed: u64,
) {
  var rng = random.new(seed)
  for _ in 0..10 {
    publish_every_year(edit rng, (ledger, editions, _) => {
      totals = net_totals(ledger)
      expect totals == net_totals(ledger_of(editions[editions.size - 1].world))

      var claims = Map<(Text, Text), Int>()
      for (person, _, column), total in totals {
        if column.ends_with("reached") { claims.get_or_insert((person, column), 0) += total }
      }

      expect claims.all((_, count) => count == 1)
    })
  }
}
