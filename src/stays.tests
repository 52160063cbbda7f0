import ./helpers { closed, closed_stay, day, open, open_stay, seen, usual_gaps }

fn at_midyear(stays: [Stay], check_ins: [CheckIn] = []) -> Confirmed {
  confirm(stays, check_ins, usual_gaps(), day("2025-06-30"))
}

test "an open stay is confirmed up to its last check-in" {
  stay = open_stay("2025-01-01")
  expect at_midyear([stay]).stretches == [open("2025-01-01", "2025-01-01")]
  expect at_midyear([stay], [seen("2025-04-01"), seen("2025-02-01")]).stretches
    == [open("2025-01-01", "2025-04-01")]
}

test "a closed stay is confirmed up to its move-out, and its reason sets the gap" {
  stay = closed_stay("2025-01-01", "2025-06-30", reason: "hospital")
  expect at_midyear([stay], [seen("2025-02-01"), seen("2025-06-30")])
    == Confirmed { stretches: [closed("2025-01-01", "2025-06-30", 60)], unmatched: [] }
}

test "each stretch has its stay's program" {
  stays = [open_stay("2025-01-01"), closed_stay("2025-01-01", "2025-02-01", "hostel")]
  expect at_midyear(stays).stretches.map(stretch => (stretch.program.value, stretch.is_open))
    == [("flats", true), ("hostel", false)]
}

test "a reason with no rule is refused" {
  expect at_midyear([
    closed_stay("2025-01-01", "2025-02-01", reason: "Eviction"),
  ]) fails UnknownReason { person: "p1", reason: "Eviction" }
}

test "nothing that's dated after the cut-off is known" {
  stays = [closed_stay("2025-01-01", "2025-07-01", reason: "eviction"), open_stay("2025-07-01")]
  expect at_midyear(stays, [seen("2025-06-30"), seen("2025-07-01")])
    == Confirmed { stretches: [open("2025-01-01", "2025-06-30")], unmatched: [] }
}

test "a stay of no nights is left out" {
  stays = [open_stay("2025-01-01"), closed_stay("2025-02-01", "2025-02-01")]
  expect at_midyear(stays, [seen("2025-03-01")]).stretches == [open("2025-01-01", "2025-03-01")]
}

test "a check-in outside every stay of its program confirms nothing" {
  stays = [open_stay("2025-02-01"), closed_stay("2025-01-01", "2025-01-10", "hostel")]
  check_ins = [seen("2025-01-31"), seen("2025-01-11", "hostel"), seen("2025-03-01", "rooms")]
  expect at_midyear(stays, check_ins)
    == Confirmed { stretches: at_midyear(stays).stretches, unmatched: check_ins }
}

test "a check-in during a closed stay is matched, even after a shorter one inside it" {
  stays = [closed_stay("2025-01-01", "2025-06-01"), closed_stay("2025-03-01", "2025-03-05")]
  check_ins = [seen("2025-03-06"), seen("2025-06-01"), seen("2025-06-02")]
  expect at_midyear(stays, check_ins).unmatched == [seen("2025-06-02")]
}

test "a check-in doesn't revive an older stay that nobody closed" {
  stays = [open_stay("2025-05-01"), open_stay("2024-01-01")]
  expect at_midyear(stays, [seen("2025-06-01")]).stretches
    == [open("2024-01-01", "2024-01-01"), open("2025-05-01", "2025-06-01")]
}

test "an open copy of a closed stay doesn't outlast it" {
  stays = [closed_stay("2025-01-01", "2025-02-01"), open_stay("2025-01-01")]
  confirmed = at_midyear(each(copy stays[..], stays.reversed()), [seen("2025-03-01")])
  expect confirmed.unmatched == [seen("2025-03-01")]
  expect confirmed.stretches == [closed("2025-01-01", "2025-02-01")]
}

test "an open stay with a check-in isn't a copy of another program's, or of a cancelled booking" {
  other =
    each(closed_stay("2025-01-01", "2025-02-01", "rooms"), closed_stay("2025-01-01", "2025-01-01"))
  confirmed = at_midyear([open_stay("2025-01-01"), other], [seen("2025-03-01")])
  expect confirmed.stretches.has(open("2025-01-01", "2025-03-01"))
}

test "a check-in that's early, late, elsewhere or in a later stay revives no cancelled booking" {
  stays: List<Stay> = [
    open_stay("2025-01-01"),
    closed_stay("2025-02-01", "2025-02-01"),
    closed_stay("2025-03-01", "2025-03-05"),
  ]
  check_in = each(
    seen("2025-01-31"),
    seen("2025-07-01"),
    seen("2025-02-01", "rooms"),
    seen("2025-03-01"),
    seen("2025-03-06"),
  )
  expect at_midyear(stays + [open_stay("2025-02-01")], [check_in]) == at_midyear(stays, [check_in])
}
