// Splits one person's nights between their programs, so that no night is credited twice.
part lemmas/credits

import ./calendar { Period }
import ./nights { housed_between, is_housed }
import ./stays { Stretch }

// One of the program's stays confirms the night, and no other stay that does outranks it.
pub spec fn is_credited(stretches: [Stretch], program: Str, night: Int) -> Bool {
  any stretch in stretches {
    stretch.program.value == program
      and stretch.from <= night < stretch.until
      and every other in stretches {
        not (other.from <= night < other.until and outranks(other, stretch))
      }
  }
}

spec fn outranks(a: Stretch, b: Stretch) -> Bool {
  a.from > b.from or (a.from == b.from and a.program.value < b.program.value)
}

// Goes through the nights one at a time, and counts each that's credited to the program.
pub spec fn credited_between(stretches: [Stretch], program: Str, from: Int, until: Int) -> Int {
  claim result >= 0
  decreases max(until - from, 0)

  if until <= from { return 0 }
  credited_between(stretches, program, from, until - 1)
    + Int(is_credited(stretches, program, until - 1))
}

// Each program has just the nights that are credited to it, and they add up to the nights housed.
pub spec fn is_split_of(
  credited: Map<Text, Int>,
  stretches: [Stretch],
  from: Int,
  until: Int,
) -> Bool {
  (every program: Text {
    (credited.get(program) else 0) == credited_between(stretches, program, from, until)
  })
    and (every _, count in credited { count > 0 })
    and credited.values().sum() == housed_between(stretches, from, until)
}

// Returns how many of the period's nights each program provided, if it has any. A night that's in
// several stays goes to the one that began last, and then to the program whose name is first.
pub fn split(stretches: [Stretch], period: Period) -> Map<Text, Int> {
  claim is_split_of(result, stretches, period.first, period.last + 1)

  ranked = by_rank(stretches)
  end = period.last + 1

  // The first `waiting` stays haven't begun. Each that begins outranks all of those in `begun`.
  var waiting = ranked.size, begun = List<Size>()
  var credited = Map<Text, Int>(), night: Int = period.first
  while night < end {
    invariant period.first <= night <= max(end, period.first)
    invariant is_sweep_of(ranked, waiting, begun, night)
    invariant is_split_of(credited, stretches, period.first, night)
    decreases end - night + 2 * waiting + begun.size

    next_move_in = if waiting > 0 { min(ranked[waiting - 1].from, end) } else { end }
    if next_move_in <= night {
      waiting -= 1
      begun.push(waiting)
    } else if begun.last() is some(latest) {
      until = min(ranked[latest].until, next_move_in)
      if until <= night {
        _ = begun.pop()
      } else {
        proof winner_has_the_nights(stretches, ranked[latest], period.first, night, until)
        credited.get_or_insert(ranked[latest].program.value, 0) += until - night
        night = until
      }
    } else {
      proof nobody_has_the_nights(stretches, period.first, night, next_move_in)
      night = next_move_in
    }
  }

  credited
}

fn by_rank(stretches: [Stretch]) -> List<Stretch> {
  claim are_ranked(result), is_permutation(result, stretches)

  stretches.sorted_by(stretch => (-stretch.from, stretch.program.value[..]))
}
