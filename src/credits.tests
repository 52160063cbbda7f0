import ./calendar { Day }
import ./helpers { closed_stretch }

fn split_in(first: Day, last: Day, stays: [(Str, Day, Day)]) -> List<(Text, Int)> {
  stretches = stays.map(((program, from, until)) => closed_stretch(from, until, program: program))
  period = Period { year: "A", first, last }
  credited = split(stretches, period)
  expect split(stretches.reversed(), period) == credited
  credited.map((program, count) => (program, count)).sorted()
}

expect split_in(0, 99, []).is_empty()

test "each program has its own stays' nights, and a gap is nobody's" {
  expect split_in(0, 99, [("hostel", 10, 20), ("flats", 20, 25), ("hostel", 30, 31)])
    == [("flats", 5), ("hostel", 11)]
}

test "a night in several stays of one program counts once" {
  expect split_in(0, 99, [("flats", 15, 30), ("flats", 10, 20), ("flats", 10, 20)])
    == [("flats", 20)]
}

test "a night in two programs goes to the later move-in" {
  expect split_in(0, 99, [("hostel", 10, 20), ("rooms", 17, 30)]) == [("hostel", 7), ("rooms", 13)]
}

test "an earlier stay takes over again when the later ones end" {
  expect split_in(0, 99, [("flats", 0, 50), ("hostel", 10, 15), ("respite", 12, 20)])
    == [("flats", 40), ("hostel", 2), ("respite", 8)]
}

test "it's the stay's move-in that counts, and not the program's first or last" {
  expect split_in(0, 99, [("flats", 0, 50), ("hostel", 10, 40), ("flats", 20, 25)])
    == [("flats", 25), ("hostel", 25)]
}

test "of move-ins on one day, the program whose name's bytes are first has the night" {
  expect split_in(0, 99, [("flats", 10, 20), ("Rooms", 10, 13)]) == [("Rooms", 3), ("flats", 7)]
  expect split_in(0, 99, [("flats", 10, 20), ("rooms", 10, 13)]) == [("flats", 10)]
}

test "a stay with no confirmed night takes none from another" {
  expect split_in(0, 99, [("hostel", 10, 20), ("flats", 15, 15)]) == [("hostel", 10)]
}

test "a stay is cut at both ends of the period, and keeps its own move-in" {
  expect split_in(10, 19, [("flats", 0, 50), ("rooms", 5, 11), ("hostel", 19, 30)])
    == [("flats", 8), ("hostel", 1), ("rooms", 1)]
  expect split_in(10, 19, [("flats", 0, 10), ("rooms", 20, 30)]).is_empty()
}
