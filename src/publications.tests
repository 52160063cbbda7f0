// Publishes years through the library, as another project would.
import housed { CheckIn, Definitions, Ledger, PublishedYear, Stay }
import ./helpers { closed_stay, date, open_stay, seen, usual_gaps, year }

fn two_years() -> Definitions {
  Definitions {
    years: [year("2024", "2024-01-01", "2024-12-31"), year("2025", "2025-01-01", "2025-12-31")],
    gaps: usual_gaps(),
    lost_after_days: 90,
  }
}

fn ledger_of(stays: [Stay], check_ins: [CheckIn] = [], as_of: Str = "2026-02-01") -> Ledger {
  Ledger(two_years(), stays, check_ins, date(as_of))
}

test "a published year keeps its rows when late evidence arrives, and the others are restated" {
  stays = [open_stay("2023-12-01")]
  check_ins = [seen("2024-03-01"), seen("2026-01-15")]
  first = ledger_of(stays, check_ins, "2025-01-31")
  restated = ledger_of(stays, check_ins)
  ledger = restated.with_published(first.publish("2024"))

  expect ledger.published_years() == [PublishedYear { name: "2024", as_of: date("2025-01-31") }]
  expect restated.report().map(row => row.nights_housed) == [31, 366, 365, 14]
  expect ledger.report().map(row => row.nights_housed) == [31, 60, 365, 14]
  expect ledger.report()[1] == first.report()[1]
  expect ledger.spell_parts()
    == [restated.spell_parts()[0], first.spell_parts()[1]] + restated.spell_parts()[2..]
  expect restated.findings().map(row => row.outcome) == [:reached]
  expect ledger.findings() == first.findings() and first.findings()[0].outcome is :lost_contact
}

test "someone whose records are gone is still listed in a published year, in their place" {
  stays = ["a", "b", "c"].map(person => Stay { ..closed_stay("2024-12-01", "2025-02-01"), person })
  ledger = ledger_of([stays[2], stays[0]]).with_published(ledger_of(stays).publish("2024"))
  expect ledger.spell_parts().map(piece => "{piece.person} {piece.from}")
    == ["a 2024-12-01", "a 2025-01-01", "b 2024-12-01", "c 2024-12-01", "c 2025-01-01"]
}

test "years are published in order, once each" {
  ledger = ledger_of([])
  expect ledger.publish("2025") fails :out_of_turn("2025", "2024")
  expect ledger.publish("2030") fails :no_such_year("2030")

  after_one = ledger.with_published(ledger.publish("2024"))
  expect after_one.publish("2024") fails :already_published("2024")

  after_two = ledger.with_published(after_one.publish("2025"))
  expect after_two.published_years().map(published => published.name) == ["2024", "2025"]
  expect after_two.publish("2025") fails :already_published("2025")
}

test "a year can be published from the day after its last" {
  expect ledger_of([], as_of: "2024-12-31").publish("2024") fails :not_over("2024", last_day)
    and last_day == date("2024-12-31")
  expect ledger_of([], as_of: "2025-01-01").publish("2024") succeeds
}
