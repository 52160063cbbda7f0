// Publishes drawn worlds through the library, and compares its answers with editions.tests.
import housed { Ledger }
import random
import housed/input
import housed/output
import ./compare_runs { ledger_of }
import ./drawing { draw_accepted_world, draw_later_world }
import ./editions { Edition, Timeline, edition_of, years_of }
import ./rules { Span, program_figures, spans, unmatched }
import ./worlds { World }

fn ledger_after(world: World, file: Str) -> Ledger {
  if file.is_empty() { return ledger_of(world) }
  ledger_of(world).with_published(input.publications(file))
}

fn publication_file(world: World, earlier: Str, year: Span) -> Text {
  file = output.publications(ledger_after(world, earlier).publish(year.name()))

  backward = World { ..world, rows: world.rows.reversed(), visits: world.visits.reversed() }
  expect output.publications(ledger_after(backward, earlier).publish(year.name())) == file
  file
}

// Publishes each year in turn, through its file, and looks at one more run after each.
fn publish_every_year(edit rng: random.Rng, look: fn(Ledger, Timeline)) {
  var world = draw_accepted_world(edit rng), published = List<Edition>(), file = ""
  world.as_of = world.begins
  years = years_of(world)
  for year in years {
    world = draw_later_world(edit rng, world, year.last + 1)
    file = publication_file(world, file, year)
    published.push(edition_of(world))

    later = draw_later_world(edit rng, world, world.as_of)
    look(ledger_after(later, file), Timeline { years, published, now: edition_of(later) })
  }
}

fn compare_with_model(ledger: Ledger, timeline: Timeline) {
  expect ledger.report() == timeline.report()
  expect ledger.findings() == timeline.findings()
  expect ledger.spell_parts() == timeline.spell_parts()
  expect ledger.published_years() == timeline.published_years()

  (corrections, net_changes) = timeline.changes()
  expect ledger.corrections() == corrections
  expect ledger.net_changes() == net_changes

  // These come from today's records, whatever has been published.
  now = timeline.now
  expect ledger.unmatched_check_ins() == unmatched(now.world)
  expect ledger.program_figures()
    == spans(now.world).flat_map(span => program_figures(now.everyone, span))
}

test "published years and their corrections match the model, as the records change" (seed: u64) {
  var rng = random.new(seed)
  for _ in 0..10 { publish_every_year(edit rng, compare_with_model) }
}

// Adds up the listings as an auditor would, with no regard to years' or corrections' order.
fn net_totals(ledger: Ledger) -> Map<(Text, Text?, Text), Int> {
  var totals = Map<(Text, Text?, Text), Int>()
  for piece in ledger.spell_parts() {
    totals.get_or_insert(
      (piece.person, piece.period.year, "nights_housed"),
      0,
    ) += piece.nights_housed
    totals.get_or_insert(
      (piece.person, piece.period.year, "nights_bridged"),
      0,
    ) += piece.nights_bridged
  }

  for row in ledger.findings() {
    totals.increment((row.person, row.period.year, "{row.months}_months {row.outcome}"))
  }

  for row in ledger.corrections().filter(change => change.figure is not :nights_unconfirmed) {
    for (value, sign) in [(row.was, -1), (row.now, 1)] {
      (column, amount) = match value {
        :nights(count) => ("{row.figure}", count)
        :outcome(outcome) => ("{row.figure} {value}", Int(outcome is not none))
      }

      totals.get_or_insert((row.person, row.year, column), 0) += sign * amount
    }
  }

  totals.retain((_, total) => total != 0)
  totals
}

test "net of corrections, the listings are as if nothing was published, and claim nobody twice" (
  seed: u64,
) {
  var rng = random.new(seed)
  for _ in 0..10 {
    publish_every_year(edit rng, (ledger, timeline) => {
      totals = net_totals(ledger)
      expect totals == net_totals(ledger_of(timeline.now.world))

      var claims = Map<(Text, Text), Int>()
      for (person, _, column), total in totals {
        if column.ends_with("reached") { claims.get_or_insert((person, column), 0) += total }
      }

      expect claims.all((_, count) => count == 1)
    })
  }
}
