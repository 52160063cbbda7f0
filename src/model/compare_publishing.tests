// Publishes drawn worlds through the library, and compares its answers with editions.tests.
import housed { Correction, Figures, Finding, Ledger, NetChange, PublishedYear, SpellPart }
import random
import housed/input
import housed/output
import ./compare_runs { ledger_of }
import ./drawing { draw_accepted_world, draw_later_world }
import ./editions { Edition, corrections, edition_of, net_change, years_of }
import ./rules {
  Span, figures, findings, milestones, program_figures, spans, spell_part, unmatched,
}
import ./worlds { World, people, to_date }

fn ledger_after(world: World, file: Str) -> Ledger {
  if file.is_empty() { return ledger_of(world) }
  ledger_of(world).with_published(input.publications(file))
}

fn publication_file(world: World, earlier: Str, year: Span) -> Text {
  file = output.publications(ledger_after(world, earlier).publish(year.name()))

  backward = World { ..world, rows: world.rows.reversed(), visits: world.visits.reversed() }
  expect output.publications(ledger_after(backward, earlier).publish(year.name())) == file
  file
}

// Publishes each year in turn, through its file, and looks at one more run after each.
fn publish_every_year(edit rng: random.Rng, look: fn(Ledger, [Edition], [Span])) {
  var world = draw_accepted_world(edit rng), editions = List<Edition>(), file = ""
  world.as_of = world.begins
  years = years_of(world)
  for year in years {
    world = draw_later_world(edit rng, world, year.last + 1)
    file = publication_file(world, file, year)
    editions.push(edition_of(world))

    later = draw_later_world(edit rng, world, world.as_of)
    look(ledger_after(later, file), editions + [edition_of(later)], years)
  }
}

fn compare_rows(ledger: Ledger, editions: [Edition], years: [Span]) {
  now = editions[editions.size - 1]
  var rows = List<Figures>(), found = List<Finding>()
  var parts = people.map(_ => List<SpellPart>())
  for span in spans(now.world) {
    source =
      editions.get(years.find_where(year => year.period == span.period) else editions.size) else now
    if figures(source.world, source.everyone, span) is some(row) { rows.push(row) }
    for months in milestones(now.world) {
      found.append(findings(source.world, source.everyone, span, months))
    }

    for at, person in source.everyone {
      parts[at].append(person.runs.filter_map(run => spell_part(person, run, span)))
    }
  }

  expect ledger.report() == rows
  expect ledger.findings() == found
  expect ledger.spell_parts() == parts.flat_map(own => own)
  expect ledger.unmatched_check_ins() == unmatched(now.world)
  expect ledger.program_figures()
    == spans(now.world).flat_map(span => program_figures(now.everyone, span))
  expect ledger.published_years() == List.filled_by(editions.size - 1, at => PublishedYear {
    name: years[at].name(),
    as_of: to_date(editions[at].world.as_of),
  })
}

// `editions` has the run that published each year, and then this run.
fn compare_corrections(ledger: Ledger, editions: [Edition], years: [Span]) {
  var all_found = List<Correction>(), changes = List<NetChange>()
  for at in 1..editions.size {
    before = editions[at - 1]
    after = editions[at]
    reported_in: Text? = if at == editions.size - 1 { none } else { years[at].name() }
    for year in years[..at] {
      found = corrections(before, after, year, reported_in)
      change = net_change(before.row(before.everyone, year), after.row(after.everyone, year), found)
      if change is some(net) { changes.push(net) }
      all_found.extend(found)
    }
  }

  expect ledger.corrections() == all_found
  expect ledger.net_changes() == changes
}

test "published years and their corrections match the model, as the records change" (seed: u64) {
  var rng = random.new(seed)
  for _ in 0..10 {
    publish_every_year(edit rng, (ledger, editions, years) => {
      compare_rows(ledger, editions, years)
      compare_corrections(ledger, editions, years)
    })
  }
}

// Adds up the listings as an auditor would, with no regard to years' or corrections' order.
fn net_totals(ledger: Ledger) -> Map<(Text, Text?, Text), Int> {
  var totals = Map<(Text, Text?, Text), Int>()
  for piece in ledger.spell_parts() {
    totals.get_or_insert(
      (piece.person, piece.period.year, "nights_housed"),
      0,
    ) += piece.nights_housed
    totals.get_or_insert(
      (piece.person, piece.period.year, "nights_bridged"),
      0,
    ) += piece.nights_bridged
  }

  for row in ledger.findings() {
    totals.increment((row.person, row.period.year, "{row.months}_months {row.outcome}"))
  }

  for row in ledger.corrections().filter(change => change.figure is not :nights_unconfirmed) {
    for (value, sign) in [(row.was, -1), (row.now, 1)] {
      (column, amount) = match value {
        :nights(count) => ("{row.figure}", count)
        :outcome(outcome) => ("{row.figure} {value}", Int(outcome is not none))
      }

      totals.get_or_insert((row.person, row.year, column), 0) += sign * amount
    }
  }

  totals.retain((_, total) => total != 0)
  totals
}

test "net of corrections, the listings are as if nothing was published, and claim nobody twice" (
  seed: u64,
) {
  var rng = random.new(seed)
  for _ in 0..10 {
    publish_every_year(edit rng, (ledger, editions, _) => {
      totals = net_totals(ledger)
      expect totals == net_totals(ledger_of(editions[editions.size - 1].world))

      var claims = Map<(Text, Text), Int>()
      for (person, _, column), total in totals {
        if column.ends_with("reached") { claims.get_or_insert((person, column), 0) += total }
      }

      expect claims.all((_, count) => count == 1)
    })
  }
}
