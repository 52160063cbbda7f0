// Runs the library on drawn worlds. The first tests compare its answers with rules.tests, and the
// rest check what has to be true of them whatever the model says.
import housed { CheckIn, ClashingStays, Definitions, GapRules, Ledger, Months, Outcome, Stay, Year }
import random
import ./drawing { draw_accepted_world, draw_changed_row, draw_world }
import ./rules {
  clashes, everyone_in, figures, findings, last_visit, milestones, program_figures, real_rows,
  spans, spell_part, unmatched,
}
import ./worlds { Reason, Row, World, to_date }

pub fn ledger_of(world: World) -> Ledger {
  definitions = Definitions {
    years: world.year_spans.map(((first, last)) => Year {
      name: "from {first}",
      first_day: to_date(first),
      last_day: to_date(last),
    }),
    gaps: GapRules {
      max_nights: world.usual_gap,
      by_reason: Map.of(Reason.all, reason => (Text(reason.name), world.reason_gaps[Int(reason)])),
    },
    lost_after_days: world.lost_after,
    milestone_months: world.milestones.map(months => Months(months)),
  }

  stays = world.rows.map(row => Stay {
    person: row.person,
    program: row.program,
    move_in: to_date(row.start),
    move_out: row.end.map(end => to_date(end)),
    reason: row.reason.map(reason => Text(reason.name)),
  })

  check_ins = world.visits.map(visit => CheckIn {
    person: visit.person,
    program: visit.program,
    date: to_date(visit.day),
  })

  Ledger(definitions, stays, check_ins, to_date(world.as_of))
}

fn compare_with_model(world: World) {
  if not clashes(world).is_empty() {
    expect ledger_of(world) fails ClashingStays(refusal) and refusal.clashes == clashes(world)
    return
  }

  ledger = ledger_of(world)
  all_spans = spans(world)
  everyone = everyone_in(world)

  expect ledger.as_of() == to_date(world.as_of)
  expect ledger.report() == all_spans.filter_map(span => figures(world, everyone, span))
  expect ledger.unmatched_check_ins() == unmatched(world)
  expect ledger.program_figures() == all_spans.flat_map(span => program_figures(everyone, span))
  expect ledger.spell_parts() == everyone.flat_map(person => {
    person.runs.flat_map(run => all_spans.filter_map(span => spell_part(person, run, span)))
  })

  expect ledger.findings() == all_spans.flat_map(span => {
    milestones(world).flat_map(months => findings(world, everyone, span, months))
  })
}

test "every figure, and every row of the audit trail, matches the model" (seed: u64) {
  var rng = random.new(seed)
  for _ in 0..50 { compare_with_model(draw_world(edit rng)) }
}

test "records with corrections are refused or counted just as the model says" (seed: u64) {
  var rng = random.new(seed)
  for _ in 0..20 {
    var world = draw_world(edit rng)
    for _ in 0..rng.below(8) {
      row = rng.choice(world.rows) else break
      world.rows.push(draw_changed_row(edit rng, world, row))
    }

    rng.shuffle(edit world.rows)
    compare_with_model(world)
  }
}

fn expect_same_figures(ledger: Ledger, other: Ledger) {
  expect other.report() == ledger.report()
  expect other.spell_parts() == ledger.spell_parts()
  expect other.findings() == ledger.findings()
  expect other.program_figures() == ledger.program_figures()
}

test "shuffling or repeating the records changes no figure, spell or finding" (seed: u64) {
  var rng = random.new(seed)
  for _ in 0..20 {
    world = draw_accepted_world(edit rng)
    var rows = world.rows + world.rows, visits = world.visits + world.visits
    rng.shuffle(edit rows)
    rng.shuffle(edit visits)
    expect_same_figures(ledger_of(world), ledger_of(World { ..world, rows, visits }))
  }
}

// The stays as they'd have been exported on an earlier day. A booking hadn't been cancelled yet,
// unless a visit would fall in its open row, which makes that a new booking.
fn rows_on(world: World, day: Int) -> List<Row> {
  world.rows.filter(row => row.start <= day).map(row => {
    was_open = if row.end == row.start {
      last_visit(world, real_rows(world, row.person), row) is none
    } else {
      row.end is some(end) and end > day
    }

    if was_open { Row { ..row, end: none, reason: none } } else { row }
  })
}

test "adding an older export of the stays changes no figure, spell or finding" (seed: u64) {
  var rng = random.new(seed)
  for _ in 0..20 {
    world = draw_accepted_world(edit rng)
    var rows = world.rows + rows_on(world, world.begins + rng.below(world.as_of - world.begins))
    rng.shuffle(edit rows)
    expect_same_figures(ledger_of(world), ledger_of(World { ..world, rows }))
  }
}

test "cancelled bookings change no night housed, program or unmatched check-in" (seed: u64) {
  var rng = random.new(seed)
  for _ in 0..20 {
    world = draw_accepted_world(edit rng)
    ledger = ledger_of(world)
    without = ledger_of(World { ..world, rows: world.rows.filter(row => row.end != row.start) })
    expect ledger.program_figures() == without.program_figures()
    expect ledger.unmatched_check_ins() == without.unmatched_check_ins()
  }
}

test "the audit trail adds up to the report, and claims nothing twice or early" (seed: u64) {
  var rng = random.new(seed)
  world = draw_accepted_world(edit rng)
  ledger = ledger_of(world)
  for figures in ledger.report() {
    parts = ledger.spell_parts().filter(piece => piece.period == figures.period)
    expect parts.sum(piece => piece.nights_housed) == figures.nights_housed
    expect parts.sum(piece => piece.nights_bridged) == figures.nights_bridged
    for tally in figures.milestones {
      found =
        ledger.findings().filter(row => row.period == figures.period and row.months == tally.months)
      expect [tally.reached, tally.fell_short, tally.lost_contact, tally.too_recent][..]
        == Outcome.all.map(kind => found.count(row => row.outcome == kind))
    }
  }

  claims = ledger.findings().filter(row => row.outcome is :reached)
  for row in claims {
    expect claims.count(other => other.person == row.person and other.months == row.months) == 1
    expect row.milestone_date is some(due) and due <= row.last_evidence <= to_date(world.as_of)
  }
}

test "the programs add up to the report, and none has more than its own records give it" (
  seed: u64,
) {
  var rng = random.new(seed)
  for _ in 0..20 {
    world = draw_accepted_world(edit rng)
    ledger = ledger_of(world)
    rows = ledger.program_figures()
    for figures in ledger.report() {
      expect rows.filter(row => row.period == figures.period).sum(row => row.nights_housed)
        == figures.nights_housed
    }

    for row in rows {
      alone =
        ledger_of(World { ..world, rows: world.rows.filter(own => own.program == row.program) })
      expect alone.report().any(figures => {
        figures.period == row.period
          and figures.nights_housed >= row.nights_housed
          and figures.people_housed >= row.people_housed
      })
    }
  }
}

test "nobody has failed or lost contact who was just seen where they have an open stay" (
  seed: u64,
) {
  var rng = random.new(seed)
  for _ in 0..50 {
    world = draw_accepted_world(edit rng)
    for finding in ledger_of(world).findings() {
      if finding.outcome is :reached | :too_recent { continue }

      rows = real_rows(world, finding.person)
      for visit in world.visits {
        is_recent = world.as_of - world.lost_after <= visit.day <= world.as_of
        if visit.person != finding.person or not is_recent { continue }

        // A visit keeps nothing open if a closed stay explains it, or a later spell might.
        there = rows.filter(row => row.program == visit.program)
        if there.any(row => row.end is some(end) and row.start <= visit.day <= end <= world.as_of) {
          continue
        }

        if there.any(row => to_date(row.start) > finding.last_evidence) { continue }

        expect there.all(row => row.end is some(end) and end <= world.as_of)
      }
    }
  }
}

// Otherwise two annual reports, each right on its day, could both claim one milestone.
test "a later cut-off never takes back a night or a claim, or moves a claim later" (seed: u64) {
  var rng = random.new(seed)
  for _ in 0..20 {
    world = draw_accepted_world(edit rng)
    as_of = world.begins + rng.below(world.as_of - world.begins)
    earlier = ledger_of(World { ..world, as_of })
    later = ledger_of(world)
    for before in earlier.report() {
      expect before.nights_housed == 0 or later.report().any(after => {
        after.period == before.period and after.nights_housed >= before.nights_housed
      })
    }

    for before in earlier.findings().filter(row => row.outcome is :reached) {
      expect later.findings().any(after => {
        (after.person, after.months, after.outcome)
            == (before.person, before.months, before.outcome)
          and after.spell_start <= before.spell_start
          and after.period.first <= before.period.first
      })
    }
  }
}
