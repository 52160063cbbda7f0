// A slow model of one run, which walks through the calendar a day at a time. It calls none of the
// library's code, and imports only the types of its answers.
import housed {
  CheckIn, Clash, Figures, Finding, Months, Outcome, Period, ProgramFigures, SpellPart, Tally,
}
import time { Date }
import ../helpers { date }
import ./worlds { Row, Visit, World, people, programs, to_date }

// What's known of one stay. `last` is the day of its last evidence. An open one is in touch if its
// program has a recent visit, since it began, that's unmatched.
pub data Known {
  program: Text,
  start: Int,
  last: Int,
  gap: Int,
  is_open: Bool,
  is_in_touch: Bool = false,
}

pub data Run { start: Int, last: Int, gap: Int, has_open: Bool, is_in_touch: Bool = false }
pub data Person { name: Text, known: List<Known>, runs: List<Run> }

// A period, and those of its days on which anything can have happened.
pub data Span { period: Period, first: Int, last: Int }

pub fn Span.name(self) -> Text { @period.year else panic("that's a year") }

// Follows each stay from its move-in to the cut-off, and lists those that end on several days.
pub fn clashes(world: World) -> List<Clash> {
  var found = List<Clash>()
  for person in people {
    for program in programs {
      rows = world.rows.filter(row => row.person == person and row.program == program)
      for start in world.begins..=world.as_of {
        if not rows.any(row => row.start == start) { continue }

        var ends = List<Date>()
        for day in start + 1..world.as_of + 1 {
          if rows.any(row => row.start == start and row.end == day) { ends.push(to_date(day)) }
        }

        if ends.size > 1 {
          found.push(Clash { person, program, move_in: to_date(start), move_outs: ends })
        }
      }
    }
  }

  found
}

pub fn real_rows(world: World, person: Str) -> List<Row> {
  rows = world.rows.filter(
    row => row.person == person and row.start <= world.as_of and row.end != row.start
  )

  // A move-out settles every open row that has the same program and start. So does a cancellation,
  // unless the row has had a visit.
  closed = rows.filter(row => row.end is some(end) and end <= world.as_of)
  cancelled = world.rows.filter(row => row.person == person and row.end == row.start)
  rows.filter(row => {
    if closed.has(row) { return true }
    if row.starts_with_any(closed) { return false }
    not row.starts_with_any(cancelled) or last_visit(world, rows, row) is not none
  })
}

fn Row.starts_with_any(self, rows: [Row]) -> Bool {
  rows.any(other => other.program == @program and other.start == @start)
}

// Follows an open row until another of the person's `rows` begins in its program.
pub fn last_visit(world: World, rows: [Row], row: Row) -> Int? {
  var last: Int? = none
  for day in row.start..=world.as_of {
    if rows.any(other => other.program == row.program and row.start < other.start == day) { break }
    if world.visits.has(Visit { person: row.person, program: row.program, day }) { last = day }
  }

  last
}

fn known_stays(world: World, person: Str) -> List<Known> {
  rows = real_rows(world, person)
  recently_unmatched = unmatched(world).filter(
    check_in => check_in.person == person
      and check_in.date >= to_date(world.as_of - world.lost_after)
  )
  rows.map(row => {
    if row.end is some(end) and end <= world.as_of {
      return Known {
        program: row.program,
        start: row.start,
        last: end,
        gap: row.reason.map(reason => world.reason_gaps[Int(reason)]) else world.usual_gap,
        is_open: false,
      }
    }

    last = last_visit(world, rows, row) else row.start
    is_in_touch = recently_unmatched.any(
      check_in => check_in.program == row.program and check_in.date >= to_date(row.start)
    )
    Known {
      program: row.program,
      start: row.start,
      last,
      gap: world.usual_gap,
      is_open: true,
      is_in_touch,
    }
  })
}

// Follows how long each program has a place for each person, and lists the visits that find none.
pub fn unmatched(world: World) -> List<CheckIn> {
  var found = List<CheckIn>()
  for person in people {
    rows = real_rows(world, person)
    var has_place_until = List.filled(programs.size, -1)
    for day in world.begins..=world.as_of {
      for at, program in programs {
        arrivals = rows.filter(row => row.program == program and row.start == day)
        if not arrivals.is_empty() {
          ends = arrivals.filter_map(row => row.end).filter(end => end <= world.as_of)
          has_place_until[at] = ends.max() else world.as_of
        }

        is_in_closed_stay = rows.any(row => {
          row.program == program and row.end is some(end) and row.start <= day <= end <= world.as_of
        })

        if is_in_closed_stay or day <= has_place_until[at] { continue }
        for visit in world.visits {
          if visit == Visit { person, program, day } {
            found.push(CheckIn { person, program, date: to_date(day) })
          }
        }
      }
    }
  }

  found
}

fn runs(world: World, known: [Known]) -> List<Run> {
  var found = List<Run>()
  for day in world.begins..=world.as_of {
    present = known.filter(stay => stay.start <= day <= stay.last)
    if present.is_empty() { continue }

    is_bridged = found.last() is some(run) and day - run.last <= run.gap
    if not (is_bridged or present.any(stay => stay.start < day)) {
      found.push(Run { start: day, last: day, gap: 0, has_open: false })
    }

    edit current = found[found.size - 1]
    current.last = day
    current.gap = present.map(stay => stay.gap).min() else panic("there's a stay")
    if present.any(stay => stay.is_open) { current.has_open = true }
    if present.any(stay => stay.is_in_touch) { current.is_in_touch = true }
  }

  found
}

const month_lengths = [31, 28, 31, 30, 31, 30, 31, 31, 30, 31, 30, 31]

// Months are counted from January 2024. Every fourth year is a leap year until 2100.
fn month_length(month: Int) -> Int {
  if month % 48 == 1 { 29 } else { month_lengths[month % 12] }
}

fn months_after(day: Int, months: Int) -> Int {
  var month = 0, into_month = day
  while into_month >= month_length(month) {
    into_month -= month_length(month)
    month += 1
  }

  var due = day - into_month
  for passed in month..month + months { due += month_length(passed) }
  due + min(into_month, month_length(month + months) - 1)
}

// The run that a span reports for one milestone, and how it fared.
fn outcome(world: World, all_runs: [Run], months: Int, span: Span) -> (Run, Outcome)? {
  var latest: (Run, Outcome)? = none
  for at, run in all_runs {
    due = months_after(run.start, months)
    if run.last >= due {
      return if span.first <= due <= span.last { (run, :reached) } else { latest }
    }

    if not (span.first <= run.last <= span.last) { continue }

    is_in_contact = all_runs[..at + 1].any(
      other => other.is_in_touch
        or (other.has_open and world.as_of - other.last <= world.lost_after)
    )
    kind: Outcome = if is_in_contact {
      :too_recent
    } else if run.has_open {
      :lost_contact
    } else if world.as_of - run.last < run.gap {
      :too_recent
    } else {
      :fell_short
    }

    latest = (run, kind)
  }

  latest
}

// Labels each day with its year, if it has one, and starts a new span wherever the label changes.
pub fn spans(world: World) -> List<Span> {
  last_day = world.year_spans.map(((_, last)) => last).max() else panic("there's a year")
  var found = List<Span>()
  for day in world.begins - 1..=max(world.as_of, last_day + 1) {
    year = world.year_spans
      .first_where(((first, last)) => first <= day <= last)
      .map(((first, _)) => "from {first}")
    number = to_date(day).day_number()
    if not (found.last() is some(span) and span.period.year == year) {
      found.push(Span {
        period: Period { year, first: number, last: number },
        first: day,
        last: day,
      })
    }

    found[found.size - 1].last = day
    found[found.size - 1].period.last = number
  }

  found[0].period.first = date("0000-01-01").day_number()
  found[found.size - 1].period.last = date("9999-12-31").day_number()
  found
}

pub fn everyone_in(world: World) -> List<Person> {
  people.map(name => {
    known = known_stays(world, name)
    Person { name, runs: runs(world, known), known }
  })
}

fn Person.is_housed(self, night: Int) -> Bool {
  @known.any(stay => stay.start <= night < stay.last)
}

pub fn milestones(world: World) -> List<Months> {
  Set.of(world.milestones).keys().sorted().map(months => Months(months))
}

pub fn findings(world: World, everyone: [Person], span: Span, months: Months) -> List<Finding> {
  everyone.filter_map(person => {
    (run, kind) = try outcome(world, person.runs, months, span)
    Finding {
      person: person.name,
      period: span.period,
      months,
      outcome: kind,
      spell_start: to_date(run.start),
      milestone_date: to_date(months_after(run.start, months)),
      last_evidence: to_date(run.last),
    }
  })
}

pub fn spell_part(person: Person, run: Run, span: Span) -> SpellPart? {
  var nights = List<Int>()
  for night in run.start..run.last {
    if span.first <= night <= span.last { nights.push(night) }
  }

  if nights.is_empty() and not (span.first <= run.start <= span.last) { return none }

  SpellPart {
    person: person.name,
    period: span.period,
    spell_start: to_date(run.start),
    from: to_date(nights.first() else run.start),
    until: to_date(nights.last().map(night => night + 1) else run.start),
    nights_housed: nights.count(night => person.is_housed(night)),
    nights_bridged: nights.count(night => not person.is_housed(night)),
  }
}

// It's none for a span that's outside the years, and has nothing in it.
pub fn figures(world: World, everyone: [Person], span: Span) -> Figures? {
  var housed_people = Set<Text>(), nights_housed = 0, nights_bridged = 0, nights_unconfirmed = 0
  for person in everyone {
    for night in span.first..=span.last {
      if person.is_housed(night) {
        housed_people.add(person.name)
        nights_housed += 1
        continue
      }

      if person.runs.any(run => run.start <= night < run.last) { nights_bridged += 1 }
      if person.known.any(stay => stay.is_open and stay.start <= night < world.as_of) {
        nights_unconfirmed += 1
      }
    }
  }

  var tallies = List<Tally>(), outcomes = 0
  for months in milestones(world) {
    found = findings(world, everyone, span, months)
    outcomes += found.size
    tallies.push(Tally {
      months,
      reached: found.count(row => row.outcome is :reached),
      fell_short: found.count(row => row.outcome is :fell_short),
      lost_contact: found.count(row => row.outcome is :lost_contact),
      too_recent: found.count(row => row.outcome is :too_recent),
    })
  }

  if span.period.year is none
      and nights_housed + nights_bridged + nights_unconfirmed + outcomes == 0 {
    return none
  }

  Figures {
    period: span.period,
    people_housed: housed_people.size,
    nights_housed,
    nights_bridged,
    nights_unconfirmed,
    milestones: tallies,
  }
}

// Of the stays that confirm the night, keeps those that began last, and takes the first name.
fn Person.program_on(self, night: Int) -> Text? {
  present = @known.filter(stay => stay.start <= night < stay.last)
  latest = try present.map(stay => stay.start).max()
  present.filter(stay => stay.start == latest).map(stay => stay.program).sorted()[0]
}

pub fn program_figures(everyone: [Person], span: Span) -> List<ProgramFigures> {
  programs.filter_map(program => {
    var housed_people = Set<Text>(), nights_housed = 0
    for person in everyone {
      for night in span.first..=span.last {
        if person.program_on(night) != program { continue }
        housed_people.add(person.name)
        nights_housed += 1
      }
    }

    if nights_housed == 0 { return none }
    ProgramFigures {
      period: span.period,
      program,
      people_housed: housed_people.size,
      nights_housed,
    }
  })
}
