// Splits one person's nights between their programs, so that no night is credited twice.
import ./calendar { Period }
import ./stays { Stretch }

// Returns how many of the period's nights each program provided, if it has any. A night that's in
// several stays goes to the one that began last, and then to the program whose name is first.
pub fn split(stretches: [Stretch], period: Period) -> Map<Text, Int> {
  ranked = stretches.sorted_by(stretch => (-stretch.from, stretch.program.value[..]))
  end = period.last + 1

  // The first `waiting` stays haven't begun. Each that begins outranks all of those in `begun`.
  var waiting = ranked.size, begun = List<Size>()
  var credited = Map<Text, Int>(), night: Int = period.first
  while night < end {
    next_move_in = if waiting > 0 { min(ranked[waiting - 1].from, end) } else { end }
    if next_move_in <= night {
      waiting -= 1
      begun.push(waiting)
    } else if begun.last() is some(latest) {
      until = min(ranked[latest].until, next_move_in)
      if until <= night {
        _ = begun.pop()
      } else {
        credited.get_or_insert(ranked[latest].program.value, 0) += until - night
        night = until
      }
    } else {
      night = next_move_in
    }
  }

  credited
}
