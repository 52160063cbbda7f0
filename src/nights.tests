import ./helpers { closed_stretch }

fn count_in(first: Day, last: Day, ranges: [(Day, Day)]) -> Int {
  stretches = ranges.map(((from, until)) => closed_stretch(from, until))
  count(in_order(stretches), Period { year: "A", first, last })
}

test "a night in several stays counts once" {
  expect count_in(0, 99, [(15, 30), (10, 20), (10, 20), (12, 13)]) == 20
}

test "the night of a move-out isn't counted, and nor is a gap" {
  expect count_in(0, 99, [(10, 11), (13, 15), (20, 20)]) == 3
}

test "a stay is cut at both ends of the period" {
  expect count_in(10, 19, [(0, 50)]) == 10
  expect count_in(10, 19, [(0, 10), (20, 30)]) == 0
  expect count_in(10, 19, [(0, 11), (19, 30)]) == 2
}
