// Publishes years through the library, as another project would.
import housed {
  Correction, Definitions, GapRules, Ledger, Mismatch, Publications, PublishedYear, Stay,
}
import housed/input
import housed/output
import ./helpers { closed_stay, date, ledger_of, open_stay, seen, two_years, year }

test "a published year keeps its rows when late evidence arrives, and the others are restated" {
  stays = [open_stay("2023-12-01")]
  check_ins = [seen("2024-03-01"), seen("2026-01-15")]
  first = ledger_of(stays, check_ins, "2025-01-31")
  restated = ledger_of(stays, check_ins)
  ledger = restated.with_published(first.publish("2024"))

  expect ledger.published_years() == [PublishedYear { name: "2024", as_of: date("2025-01-31") }]
  expect restated.report().map(row => row.nights_housed) == [31, 366, 365, 14]
  expect ledger.report().map(row => row.nights_housed) == [31, 60, 365, 14]
  expect ledger.report()[1] == first.report()[1]
  expect ledger.spell_parts()
    == [restated.spell_parts()[0], first.spell_parts()[1]] + restated.spell_parts()[2..]
  expect restated.findings().map(row => row.outcome) == [:reached]
  expect ledger.findings() == first.findings() and first.findings()[0].outcome is :lost_contact
}

test "someone whose records are gone is still listed in a published year, in their place" {
  stays = ["a", "b", "c"].map(person => Stay { ..closed_stay("2024-12-01", "2025-02-01"), person })
  ledger = ledger_of([stays[2], stays[0]]).with_published(ledger_of(stays).publish("2024"))
  expect ledger.spell_parts().map(piece => "{piece.person} {piece.from}")
    == ["a 2024-12-01", "a 2025-01-01", "b 2024-12-01", "c 2024-12-01", "c 2025-01-01"]
}

test "years are published in order, once each" {
  ledger = ledger_of([])
  expect ledger.publish("2025") fails :out_of_turn("2025", "2024")
  expect ledger.publish("2030") fails :no_such_year("2030")

  after_one = ledger.with_published(ledger.publish("2024"))
  expect after_one.publish("2024") fails :already_published("2024")

  after_two = ledger.with_published(after_one.publish("2025"))
  expect after_two.published_years().map(published => published.name) == ["2024", "2025"]
  expect after_two.publish("2025") fails :already_published("2025")
}

test "a year can be published from the day after its last" {
  expect ledger_of([], as_of: "2024-12-31").publish("2024") fails :not_over("2024", last_day)
    and last_day == date("2024-12-31")
  expect ledger_of([], as_of: "2025-01-01").publish("2024") succeeds
}

test "a run can't have an earlier cut-off than the latest publication" {
  one = ledger_of([], as_of: "2025-01-31").publish("2024")
  two = ledger_of([], as_of: "2026-02-01").with_published(one).publish("2025")
  expect ledger_of([], as_of: "2026-01-31").with_published(two) fails :earlier_cutoff(latest)
    and latest == date("2026-02-01")
  expect ledger_of([], as_of: "2026-02-01").with_published(two) succeeds
}

fn ledger_by(definitions: Definitions) -> Ledger { ledger_of([], definitions: definitions) }

fn mismatch(definitions: Definitions, published: Publications) -> Mismatch? {
  _ = ledger_by(definitions).with_published(published) catch Mismatch(found) { return found }
  none
}

fn with_gaps(max_nights: Size, reasons: [(Text, Size)]) -> Definitions {
  by_reason = Map.of(reasons, ((reason, limit)) => (reason, housed.Count(limit)))
  Definitions { ..two_years(), gaps: GapRules { max_nights, by_reason } }
}

test "the milestones, the contact limit and each gap limit are fixed by a publication" {
  (definitions, expected) = each(
    (Definitions { ..two_years(), milestone_months: [6, 12] }, Mismatch.changed_milestones),
    (Definitions { ..two_years(), milestone_months: [] }, Mismatch.changed_milestones),
    (Definitions { ..two_years(), lost_after_days: 89 }, Mismatch.changed_lost_after_days),
    (with_gaps(6, [("hospital", 60), ("eviction", 0)]), Mismatch.changed_max_nights),
    (with_gaps(7, [("hospital", 61), ("eviction", 0)]), Mismatch.changed_reason("hospital")),
    (with_gaps(7, [("hospital", 60)]), Mismatch.changed_reason("eviction")),
  )
  expect mismatch(definitions, ledger_of([]).publish("2024")) == expected
}

test "a reason may be added, and is fixed from the next publication" {
  added = with_gaps(7, [("prison", 30), ("eviction", 0), ("hospital", 60)])
  two = ledger_by(added).with_published(ledger_of([]).publish("2024")).publish("2025")
  expect mismatch(added, two) is none
  expect mismatch(two_years(), two) == :changed_reason("prison")
}

test "the order of the definitions changes no publication" {
  definitions = Definitions {
    ..with_gaps(7, [("eviction", 0), ("hospital", 60)]),
    years: two_years().years.reversed(),
    milestone_months: [6, 6],
  }

  expect ledger_by(definitions).publish("2024") == ledger_of([]).publish("2024")
  expect mismatch(definitions, ledger_of([]).publish("2024")) is none
}

test "every published year is fixed, and only later years may be added or changed" {
  spring = year("spring", "2024-03-01", "2024-05-31")
  autumn = year("autumn", "2024-09-01", "2024-11-30")
  later = year("2025", "2025-01-01", "2025-12-31")
  ledger = ledger_by(Definitions { ..two_years(), years: [spring, autumn, later] })
  published = ledger.with_published(ledger.publish("spring")).publish("autumn")
  mismatch_of = [
    [spring, autumn][..],
    [spring, autumn, year("winter", "2024-12-01", "2025-02-28")],
    [autumn, later],
    [year("Spring", "2024-03-01", "2024-05-31"), autumn],
    [year("spring", "2024-03-02", "2024-05-31"), autumn],
    [spring, year("autumn", "2024-09-01", "2024-12-01")],
    [spring, autumn, year("summer", "2024-06-01", "2024-08-31")],
    [spring, autumn, year("2025", "2023-01-01", "2023-12-31")],
  ].map(years => mismatch(Definitions { ..two_years(), years }, published))

  expect mismatch_of == [
    none,
    none,
    :changed_year("spring"),
    :changed_year("spring"),
    :changed_year("spring"),
    :changed_year("autumn"),
    :new_earlier_year("summer", "autumn"),
    :new_earlier_year("2025", "spring"),
  ]
}

fn summary(correction: Correction) -> Text {
  "{correction.person} {correction.year} in {correction.reported_in else "none"}: "
    + "{correction.figure} {correction.was} to {correction.now}"
}

fn corrections_of(stays: [Stay], published: Publications) -> List<Text> {
  ledger_of(stays).with_published(published).corrections().map(correction => summary(correction))
}

test "a correction is measured from what was last published, and is reported once" {
  first = [closed_stay("2024-03-01", "2024-03-11")]
  second = [closed_stay("2024-03-01", "2024-03-21")]
  one = ledger_of(first).publish("2024")
  expect corrections_of(first, one).is_empty()
  expect corrections_of(second, one) == ["p1 2024 in none: nights_housed 10 to 20"]

  two = ledger_of(second).with_published(one).publish("2025")
  expect corrections_of(second, two) == ["p1 2024 in 2025: nights_housed 10 to 20"]
  expect corrections_of(first, two)
    == ["p1 2024 in 2025: nights_housed 10 to 20", "p1 2024 in none: nights_housed 20 to 10"]
}

test "someone who was only ever in a correction is corrected again when their records go" {
  one = ledger_of([]).publish("2024")
  two = ledger_of([closed_stay("2024-03-01", "2024-03-11")]).with_published(one).publish("2025")
  expect corrections_of([], two) == [
    "p1 2024 in 2025: nights_housed 0 to 10",
    "p1 2024 in 2025: 6_months  to fell_short",
    "p1 2024 in none: nights_housed 10 to 0",
    "p1 2024 in none: 6_months fell_short to ",
  ]
}

test "a spell whose dates move, with the same nights and outcome, has no correction" {
  one = ledger_of([closed_stay("2024-03-01", "2024-03-11")]).publish("2024")
  expect corrections_of([closed_stay("2024-04-01", "2024-04-11")], one).is_empty()
}

// Two years, with every kind of row and correction, and an id that JSON has to escape.
fn sample() -> Publications {
  stays = [open_stay("2024-01-01"), Stay { ..open_stay("2025-12-01"), person: "\"Zoë\"\n" }]
  one = ledger_of(stays, as_of: "2025-01-01").publish("2024")
  ledger_of(stays, [seen("2025-03-01")]).with_published(one).publish("2025")
}

test "a publication file reads back as it was written" {
  expect input.publications(output.publications(sample())) == sample()
}

test "a publication file is refused if it's cut anywhere, or any bit or byte of it changes" {
  file = output.publications(sample()).into_bytes()
  expect input.publications("") fails :empty
  for at in 0..file.size {
    if at > 0 { expect input.publications(file[..at]) fails :altered }
    expect input.publications(file[..at] + file[at + 1..]) fails :altered
    expect input.publications(concat([file[..at + 1], "\n", file[at + 1..]])) fails :altered
    for bit in 0..8 {
      var changed = copy file
      changed[at] ^= 1 << bit
      expect input.publications(changed) fails :altered
    }
  }
}
