import ./helpers { closed_stretch }

fn closed(from: Day, until: Day, max_gap: Count = 7) -> Stretch {
  closed_stretch(from, until, max_gap)
}

fn spans(stretches: [Stretch]) -> List<(Day, Day)> {
  join(nights.in_order(stretches)).map(spell => (spell.from, spell.until))
}

expect spans([]).is_empty()

test "the longest allowed gap is bridged, and one more night breaks the spell" {
  expect spans([closed(0, 10), closed(17, 30)]) == [(0, 30)]
  expect spans([closed(0, 10), closed(18, 30)]) == [(0, 10), (18, 30)]
}

test "a move on the same day leaves no gap to bridge" {
  expect spans([closed(0, 10, 0), closed(10, 30)]) == [(0, 30)]
  expect spans([closed(0, 10, 0), closed(11, 30)]) == [(0, 10), (11, 30)]
}

test "the stay that ended last sets the gap" {
  expect spans([closed(0, 10, 60), closed(5, 12, 0), closed(13, 30)]) == [(0, 12), (13, 30)]
  expect spans([closed(0, 12, 60), closed(5, 10, 0), closed(50, 60)]) == [(0, 60)]
}

test "of stays that ended together, the strictest sets the gap" {
  (first, second) = each((60, 0), (0, 60))
  expect spans([closed(0, 10, first), closed(5, 10, second), closed(11, 30)]) == [(0, 10), (11, 30)]
}

test "a gap rule may be of any size" {
  expect spans([closed(0, 10, Int.max_value()), closed(2_000_000, 2_000_001)]) == [(0, 2_000_001)]
}
