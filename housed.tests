import ./src/helpers { closed_stay, date, ledger_of, open_stay, seen, two_years }

test "a spell is cut at the year's end, and its bridged gap adds no nights" {
  report = ledger_of([
    closed_stay("2024-12-01", "2024-12-30", "hostel"),
    closed_stay("2025-01-04", "2025-06-01"),
  ]).report()

  expect report.map(figures => figures.nights_housed) == [29, 148]
  expect report.map(figures => figures.nights_bridged) == [2, 3]
  expect report.map(figures => figures.people_housed) == [1, 1]
  expect report.map(figures => figures.milestones[0].reached) == [0, 1]
}

test "two people on one night are two nights, but two programs are one" {
  stay = closed_stay("2024-02-28", "2024-03-01")
  report =
    ledger_of([stay, Stay { ..stay, program: "hostel" }, Stay { ..stay, person: "p2" }]).report()
  expect report[0].nights_housed == 4 and report[0].people_housed == 2
}

test "one person's check-in is no evidence for another" {
  check_in = CheckIn { ..seen("2025-08-01"), person: "p2" }
  ledger = ledger_of([open_stay("2025-01-01")], [check_in])
  expect ledger.report()[1].milestones
    == [Tally { months: 6, reached: 0, fell_short: 0, lost_contact: 1, too_recent: 0 }]
  expect ledger.unmatched_check_ins() == [check_in]
}

test "nights since the last check-in are kept apart, even outside the years" {
  report = ledger_of([open_stay("2025-12-01")], [seen("2025-12-21")]).report()
  expect report.map(figures => figures.period.year) == ["2024", "2025", none]
  expect report.map(figures => figures.nights_housed) == [0, 20, 0]
  expect report.map(figures => figures.nights_unconfirmed) == [0, 11, 31]
  expect report.map(figures => figures.milestones[0].too_recent) == [0, 1, 0]
}

test "an eviction is still a failure if the stay is also listed from before it ended" {
  rows = [open_stay("2025-01-01"), closed_stay("2025-01-01", "2025-02-01", reason: "eviction")]
  figures = ledger_of(rows).report()[1]
  expect figures.milestones
    == [Tally { months: 6, reached: 0, fell_short: 1, lost_contact: 0, too_recent: 0 }]
  expect figures.nights_housed == 31 and figures.nights_unconfirmed == 0
}

test "someone who was just seen where they have an open stay hasn't failed or lost contact" {
  // The short stay is in a spell of its own, or in the open stay's.
  last_confirmed = each("2025-02-01", "2025-02-28")
  rows = [open_stay("2025-01-01"), closed_stay("2025-03-01", "2025-03-05")]
  ledger = ledger_of(rows, [seen(last_confirmed), seen("2026-01-31")])
  expect ledger.report()[1].milestones
    == [Tally { months: 6, reached: 0, fell_short: 0, lost_contact: 0, too_recent: 1 }]
  expect ledger.unmatched_check_ins() == [seen("2026-01-31")]
}

test "a stay that's listed with two move-outs is refused, and a caller can read which" {
  rows = [
    closed_stay("2025-01-01", "2025-02-01", reason: "eviction"),
    closed_stay("2025-01-01", "2025-12-01"),
  ]
  clash = Clash {
    person: "p1",
    program: "flats",
    move_in: date("2025-01-01"),
    move_outs: [date("2025-02-01"), date("2025-12-01")],
  }

  expect ledger_of(rows) fails ClashingStays(refusal) and refusal.clashes == [clash]
}

test "a refusal's message has a line for each stay, without cancelled or planned move-outs" {
  move_outs = ["2025-03-01", "2025-01-01", "2026-02-02", "2025-02-01"]
  rows = ["rooms", "flats"].flat_map(
    program => move_outs.map(move_out => closed_stay("2025-01-01", move_out, program))
  )
  expect ledger_of(rows) fails ClashingStays(refusal)
    and "{refusal}".lines() == [
      "person p1 has more than one move-out for the stay in flats from 2025-01-01: 2025-02-01, 2025-03-01",
      "person p1 has more than one move-out for the stay in rooms from 2025-01-01: 2025-02-01, 2025-03-01",
    ]
}

test "a milestone that was reached before the first year isn't claimed in it" {
  report = ledger_of([closed_stay("2023-01-01", "2024-09-01")]).report()
  expect report.map(figures => figures.period.year) == [none, "2024", "2025"]
  expect report.map(figures => figures.milestones[0].reached) == [1, 0, 0]
}

test "each milestone is reported once, shortest first" {
  definitions = Definitions { ..two_years(), milestone_months: [12, 3, 12] }
  report = ledger_of([], definitions: definitions).report()
  expect report[0].milestones.map(tally => tally.months) == [3, 12]
}

test "a spell has a part in each year where it has a night, or else where it began" {
  parts =
    ledger_of([closed_stay("2023-12-30", "2025-01-01"), open_stay("2025-06-01")]).spell_parts()
  expect parts.map(piece => "{piece.spell_start}: {piece.from} {piece.until} {piece.nights_housed}")
    == [
      "2023-12-30: 2023-12-30 2024-01-01 2",
      "2023-12-30: 2024-01-01 2025-01-01 366",
      "2025-06-01: 2025-06-01 2025-06-01 0",
    ]
}

test "records may run to both ends of the calendar" {
  all_stays = [
    closed_stay("0000-01-01", "9999-12-31"),
    Stay { ..open_stay("9999-12-31"), person: "p2" },
  ]
  ledger = ledger_of(all_stays, as_of: "9999-12-31")
  expect ledger.report().sum(figures => figures.nights_housed) == 3_652_424
  expect ledger.program_figures().sum(figures => figures.nights_housed) == 3_652_424
  expect ledger.spell_parts().size == 5
  expect ledger.findings().map(row => (row.outcome, row.milestone_date))
    == [(:reached, date("0000-07-01")), (:too_recent, none)]
}

// The rest of this file tests the rules for what the records can't settle.

fn outcomes_of(ledger: Ledger) -> List<Outcome> { ledger.findings().map(row => row.outcome) }

fn all_nights_housed(ledger: Ledger) -> Int { ledger.report().sum(row => row.nights_housed) }

test "a later stay in the program stops an open one's check-ins, unless it had no nights" {
  (left, nights, outcome) =
    each(("2025-03-05", 4, Outcome.too_recent), ("2025-03-01", 364, Outcome.reached))
  ledger =
    ledger_of([open_stay("2025-01-01"), closed_stay("2025-03-01", left)], [seen("2025-12-31")])
  expect all_nights_housed(ledger) == nights and outcomes_of(ledger) == [outcome]
}

test "an open stay's move-out can overturn a later spell's failure" {
  rows = [closed_stay("2025-01-01", "2025-08-01"), closed_stay("2025-02-01", "2025-02-05")]
  (as_of, outcome) = each(
    ("2025-03-01", Outcome.too_recent),
    ("2025-06-01", Outcome.fell_short),
    ("2025-09-01", Outcome.reached),
  )
  expect outcomes_of(ledger_of(rows, as_of: as_of)) == [outcome]
}

test "an eviction is lost contact if another stay in its spell was never closed" {
  rows = [
    open_stay("2025-01-01", "hostel"),
    closed_stay("2025-01-03", "2025-03-01", reason: "eviction"),
  ]
  expect outcomes_of(ledger_of(rows)) == [:lost_contact]
}

test "one check-in confirms every night before it, however long the silence" {
  ledger = ledger_of([open_stay("2024-01-01")], [seen("2025-12-01")])
  expect all_nights_housed(ledger) == 700 and outcomes_of(ledger) == [:reached]
}

test "bridged gaps can carry a spell of few nights to a milestone" {
  rows = ["01", "03", "05", "07"].map(
    month => closed_stay("2025-{month}-01", "2025-{month}-02", reason: "hospital")
  )
  expect all_nights_housed(ledger_of(rows)) == 4 and outcomes_of(ledger_of(rows)) == [:reached]
}
