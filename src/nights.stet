// Counts one person's nights, so that stays which overlap don't count a night twice.
import ./calendar { Day, Period }
import ./stays { Stretch }

pub spec fn is_housed(stretches: [Stretch], night: Int) -> Bool {
  any stretch in stretches { stretch.from <= night < stretch.until }
}

// Goes through the nights one at a time, and counts each that some stay covers.
pub spec fn housed_between(stretches: [Stretch], from: Int, until: Int) -> Int {
  decreases max(until - from, 0)

  if until <= from { return 0 }
  housed_between(stretches, from, until - 1) + Int(is_housed(stretches, until - 1))
}

pub spec fn are_in_order(stretches: [Stretch]) -> Bool {
  every j in 0..stretches.size {
    every i in 0..j { stretches[i].from <= stretches[j].from }
  }
}

pub fn in_order(stretches: [Stretch]) -> List<Stretch> {
  claim are_in_order(result), is_permutation(result, stretches)

  stretches.sorted_by(stretch => stretch.from)
}

// Returns how many of the period's nights are in at least one of the stretches.
pub fn count(stretches: [Stretch], period: Period) -> Int {
  proved require are_in_order(stretches)
  claim result == housed_between(stretches, period.first, period.last + 1)

  // However many stays there are, nobody has more nights than the calendar does.
  claim 0 <= result <= max(period.last + 1 - period.first, 0)

  end = period.last + 1
  var total = 0, counted_to: Int = period.first
  for at, stretch in stretches {
    invariant 0 <= total <= counted_to - period.first
    invariant total == housed_between(stretches, period.first, counted_to)
    invariant every done in stretches[..at] { min(done.until, end) <= max(done.from, counted_to) }

    from = max(stretch.from, counted_to)
    until = min(stretch.until, end)
    if from >= until { continue }

    proof unhoused_nights_add_nothing(stretches, period.first, counted_to, from)

    // After any gap, this stay covers each night up to `until`.
    proof housed_nights_add_one_each(stretches, period.first, from, until)
    total += until - from
    counted_to = until
  }

  total
}

// A gap between stays adds no nights, whether or not it's bridged.
proof fn unhoused_nights_add_nothing(stretches: [Stretch], first: Int, from: Int, until: Int) {
  require first <= from <= until, every night in from..until { not is_housed(stretches, night) }
  claim housed_between(stretches, first, until) == housed_between(stretches, first, from)
  decreases until - from

  if from < until {
    unhoused_nights_add_nothing(stretches, first, from, until - 1)
  }
}

proof fn housed_nights_add_one_each(stretches: [Stretch], first: Int, from: Int, until: Int) {
  require first <= from <= until, every night in from..until { is_housed(stretches, night) }
  claim housed_between(stretches, first, until)
    == housed_between(stretches, first, from) + until - from
  decreases until - from

  if from < until {
    housed_nights_add_one_each(stretches, first, from, until - 1)
  }
}

// Cutting at a year's boundary neither loses a night nor counts one twice.
pub proof fn cutting_keeps_the_total(stretches: [Stretch], from: Int, boundary: Int, until: Int) {
  require from <= boundary <= until
  claim housed_between(stretches, from, boundary) + housed_between(stretches, boundary, until)
    == housed_between(stretches, from, until)
  decreases until - boundary

  if boundary < until {
    cutting_keeps_the_total(stretches, from, boundary, until - 1)
  }
}
