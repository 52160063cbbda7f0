// Draws worlds at random, for the tests that compare the library with the model.
import random
import ./rules { clashes }
import ./worlds { Reason, Row, Visit, World, people, programs }

fn draw_day(edit rng: random.Rng, below: Int, grain: Int) -> Int {
  rng.below(below) / grain * grain
}

// A limit is often zero, and often just at, under or over the distance between two drawn days.
fn draw_limit(edit rng: random.Rng, below: Int, grain: Int) -> Int {
  if rng.below(5) == 0 { return 0 }
  max(draw_day(edit rng, below, grain) + rng.below(3) - 1, 0)
}

// The years are short, so that spells often cross them, and there's time outside them too.
fn draw_years(edit rng: random.Rng, begins: Int, scale: Int, grain: Int) -> List<(Int, Int)> {
  var spans = List<(Int, Int)>(), first = begins + draw_day(edit rng, 30 * scale, grain)
  for _ in 0..1 + rng.below(4) {
    last = first + max(draw_day(edit rng, 60 * scale, grain) - 1, 0)
    spans.push((first, last))
    first = last + 1 + draw_limit(edit rng, 20 * scale, grain) * rng.below(2)
  }

  rng.shuffle(edit spans)
  spans
}

pub fn draw_world(edit rng: random.Rng) -> World {
  // Most worlds last half a year. The rest last three years, for milestones of up to 13 months.
  scale = if rng.below(8) == 0 { 6 } else { 1 }
  grain = [1, 2, 5, 10][rng.below(4)] * scale  // With a coarse grain, days often tie.
  begins = rng.below(731)
  var rows = List<Row>(), visits = List<Visit>()
  for _ in 0..rng.below(12) {
    start = begins + draw_day(edit rng, 150 * scale, grain)
    end: Int? = if rng.below(3) == 0 { none } else { start + draw_day(edit rng, 45 * scale, grain) }
    reason = if end is none { none } else { Reason.all.get(rng.below(4)) }
    rows.push(Row {
      person: people[rng.below(2)],
      program: programs[rng.below(2)],
      start,
      end,
      reason,
    })
  }

  // Now and then, a row is listed as a cancelled booking too.
  for _ in 0..rng.below(3) {
    row = rng.choice(rows) else break
    rows.push(Row { ..row, end: row.start })
  }

  for _ in 0..rng.below(12) {
    day = begins + draw_day(edit rng, 190 * scale, grain)
    visits.push(Visit { person: people[rng.below(2)], program: programs[rng.below(2)], day })
  }

  World {
    rows,
    visits,
    begins,
    as_of: begins + 40 * scale + draw_day(edit rng, 150 * scale, grain),
    year_spans: draw_years(edit rng, begins, scale, grain),
    usual_gap: draw_limit(edit rng, 15 * scale, grain),
    reason_gaps: Reason.all.map(_ => draw_limit(edit rng, 40 * scale, grain)),
    lost_after: draw_limit(edit rng, 60 * scale, grain),
    milestones: List.filled_by(rng.below(5), _ => 1 + rng.below(2 * scale + 1)),
  }
}

// For the tests that are about figures, which records with a clash don't have.
pub fn draw_accepted_world(edit rng: random.Rng) -> World {
  loop {
    world = draw_world(edit rng)
    if clashes(world).is_empty() { return world }
  }
}

// Lists a row again, with its move-out changed, and now and then its person or program too.
pub fn draw_changed_row(edit rng: random.Rng, world: World, row: Row) -> Row {
  ends: List<Int?> = [
    none,
    row.end,
    row.start,
    row.start + 1,
    row.start + 30,
    world.as_of,
    world.as_of + 1,
  ]
  end = ends[rng.below(ends.size)].map(day => max(day, row.start))
  Row {
    person: if rng.below(4) == 0 { people[rng.below(2)] } else { row.person },
    program: if rng.below(4) == 0 { programs[rng.below(2)] } else { row.program },
    start: row.start,
    end,
    reason: if end is none { none } else { Reason.all.get(rng.below(4)) },
  }
}

// Loses some records, and gains some from another world. Now and then the two people swap ids.
pub fn draw_later_world(edit rng: random.Rng, world: World, earliest: Int) -> World {
  loop {
    other = draw_world(edit rng)
    shift = world.begins - other.begins
    var rows = world.rows.filter(_ => rng.below(6) > 0)
    var visits = world.visits.filter(_ => rng.below(6) > 0)
    for row in other.rows.first_items(rng.below(3)) {
      rows.push(Row { ..row, start: row.start + shift, end: row.end.map(end => end + shift) })
    }

    for visit in other.visits.first_items(rng.below(4)) {
      visits.push(Visit { ..visit, day: visit.day + shift })
    }

    if rng.below(8) == 0 {
      for edit row in rows {
        row.person = if row.person == "p1" { "p2" } else { "p1" }
      }
    }

    as_of = max(earliest, world.as_of) + rng.below(2) * rng.below(40)
    later = World { ..world, rows, visits, as_of }
    if clashes(later).is_empty() { return later }
  }
}
