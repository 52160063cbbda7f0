// Why `confirm` gives each check-in to the right stay.
part of stays

// `sorted` has just the stays that count, in the order that `latest_stay` needs.
spec fn is_sequence_of(sorted: [Stay], stays: [Stay], as_of: Day) -> Bool {
  (every stay in sorted { is_counted(stay, as_of) and stays.has(stay) })
    and (every stay in stays {
      if is_counted(stay, as_of) { sorted.has(stay) }
    })
    and are_in_sequence(sorted)
}

// So rows with the same key are all open or all closed, and `latest_stay` may find any of them.
spec fn has_no_copy_of_closed_stay(stays: [Stay], as_of: Day) -> Bool {
  every stay in stays {
    is_closed(stay, as_of) or not is_copy_of_closed_stay(stay, stays, as_of)
  }
}

spec fn are_in_sequence(sorted: [Stay]) -> Bool {
  every j in 0..sorted.size {
    every i in 0..j { may_precede(sorted[i], sorted[j]) }
  }
}

spec fn may_precede(a: Stay, b: Stay) -> Bool {
  if a.program != b.program { return a.program < b.program }
  a.move_in.day_number() <= b.move_in.day_number()
}

// `move_outs` has the last move-out so far in the program, for as many stays as it goes.
spec fn are_last_move_outs(move_outs: [Int], sorted: [Stay], as_of: Day) -> Bool {
  move_outs.size <= sorted.size and every j, last in move_outs {
    (every i in 0..j + 1 {
      if sorted[i].program == sorted[j].program { ends_by(sorted[i], last, as_of) }
    })
      and (last < earliest_day or any i in 0..j + 1 {
        sorted[i].program == sorted[j].program and ends_on(sorted[i], last, as_of)
      })
  }
}

spec fn ends_by(stay: Stay, day: Int, as_of: Day) -> Bool {
  if left_on(stay, as_of) is some(left) { left <= day } else { true }
}

spec fn ends_on(stay: Stay, day: Int, as_of: Day) -> Bool {
  left_on(stay, as_of) is some(left) and left == day
}

// The binary search finds an open stay that the check-in falls in, if there is one.
proof fn finds_its_stay(sorted: [Stay], stays: [Stay], check_in: CheckIn, as_of: Day) {
  require is_sequence_of(sorted, stays, as_of), check_in.date.day_number() <= as_of
  require has_no_copy_of_closed_stay(stays, as_of)
  claim if latest_stay(sorted, check_in) is some(at) { at < sorted.size }
  claim if latest_stay(sorted, check_in) is some(at) and not is_closed(sorted[at], as_of) {
    falls_in(check_in, sorted[at], stays, as_of)
  } else {
    every stay in stays {
      is_closed(stay, as_of) or not falls_in(check_in, stay, stays, as_of)
    }
  }
}

// The open stays that it falls in are those with the key of the stay that the search finds.
proof fn finds_every_copy(sorted: [Stay], stays: [Stay], check_in: CheckIn, as_of: Day) {
  require is_sequence_of(sorted, stays, as_of)
  claim every stay in stays {
    is_closed(stay, as_of)
      or falls_in(check_in, stay, stays, as_of)
        == (check_in.date.day_number() <= as_of
          and latest_stay(sorted, check_in) is some(at)
          and sorted[at].key() == stay.key())
  }
}

// One move-out tells whether it falls in any closed stay.
proof fn finds_closed_stays(
  sorted: [Stay],
  move_outs: [Int],
  stays: [Stay],
  check_in: CheckIn,
  as_of: Day,
) {
  require is_sequence_of(sorted, stays, as_of), check_in.date.day_number() <= as_of
  require move_outs.size == sorted.size, are_last_move_outs(move_outs, sorted, as_of)
  claim (latest_stay(sorted, check_in) is some(at) and check_in.date.day_number() <= move_outs[at])
    == any stay in stays {
      is_closed(stay, as_of) and falls_in(check_in, stay, stays, as_of)
    }
}

// An open stay is only extended by check-ins that fall in it.
proof fn found_check_ins_fall_in(sorted: [Stay], stays: [Stay], check_ins: [CheckIn], as_of: Day) {
  require is_sequence_of(sorted, stays, as_of)
  claim every at, stay in sorted {
    every check_in in check_ins {
      if not is_closed(stay, as_of) and is_found_at(check_in, at, sorted, as_of) {
        falls_in(check_in, stay, stays, as_of)
      }
    }
  }
}

proof fn no_stay_is_cut_short(
  stretches: [Stretch],
  sorted: [Stay],
  stays: [Stay],
  check_ins: [CheckIn],
  gaps: GapRules,
  as_of: Day,
) {
  require is_sequence_of(sorted, stays, as_of), stretches.size == sorted.size
  require has_no_copy_of_closed_stay(stays, as_of)
  require every i, stretch in stretches {
    is_backed(stretch, sorted[i], stays, check_ins, gaps, as_of)
  }

  require every earlier in check_ins {
    if earlier.date.day_number() <= as_of and latest_stay(sorted, earlier) is some(i) {
      i < stretches.size
        and (not stretches[i].is_open or earlier.date.day_number() <= stretches[i].until)
    }
  }

  claim are_confirmed(stretches, stays, check_ins, gaps, as_of)

  prove every stay in stays {
    if is_counted(stay, as_of) {
      any stretch in stretches { is_all_of(stretch, stay, stays, check_ins, gaps, as_of) }
    }
  } by {
    if not is_closed(stay, as_of)
        and check_ins.first_where(check_in => falls_in(check_in, stay, stays, as_of))
          is some(first) {
      copies_share_check_ins(sorted, stays, stay, first, first, as_of)
      if latest_stay(sorted, first) is some(at) {
        prove every other in check_ins {
          if falls_in(other, stay, stays, as_of) { other.date.day_number() <= stretches[at].until }
        } by {
          copies_share_check_ins(sorted, stays, stay, first, other, as_of)
        }

        prove is_all_of(stretches[at], stay, stays, check_ins, gaps, as_of)
      }
    } else if sorted.find(stay) is some(at) {
      // A closed stay, or one with no check-ins, is all in its own stretch.
      prove is_all_of(stretches[at], stay, stays, check_ins, gaps, as_of)
    }
  }
}

// If an open stay was recorded twice, all of its check-ins go to the same copy.
proof fn copies_share_check_ins(
  sorted: [Stay],
  stays: [Stay],
  stay: Stay,
  one: CheckIn,
  other: CheckIn,
  as_of: Day,
) {
  require is_sequence_of(sorted, stays, as_of), stays.has(stay), not is_closed(stay, as_of)
  require has_no_copy_of_closed_stay(stays, as_of)
  require falls_in(one, stay, stays, as_of), falls_in(other, stay, stays, as_of)
  claim latest_stay(sorted, one) is some(at)
    and at < sorted.size
    and not is_closed(sorted[at], as_of)
    and sorted[at].move_in.day_number() == stay.move_in.day_number()
  claim latest_stay(sorted, one) == latest_stay(sorted, other)

  finds_its_stay(sorted, stays, one, as_of)
  finds_its_stay(sorted, stays, other, as_of)
}

proof fn same_stays_match(sorted: [Stay], stays: [Stay], check_ins: [CheckIn], as_of: Day) {
  require is_sequence_of(sorted, stays, as_of)
  claim check_ins.filter(check_in => is_unmatched(check_in, sorted, as_of))
    == check_ins.filter(check_in => is_unmatched(check_in, stays, as_of))

  prove every check_in in check_ins {
    is_unmatched(check_in, sorted, as_of) == is_unmatched(check_in, stays, as_of)
  }
}

// `last` is the day of the last of these check-ins in the program, or none if it has none.
spec fn is_last_of(last: Day?, program: Str, check_ins: [CheckIn]) -> Bool {
  (every check_in in check_ins {
    if check_in.program == program { last is some(day) and check_in.date.day_number() <= day }
  })
    and (last is none or any check_in in check_ins {
      check_in.program == program and last == check_in.date.day_number()
    })
}

// All that has changed is that an open stretch has its program's last check-in since it began.
spec fn has_gained_contact(now: Stretch, was: Stretch, unmatched: [CheckIn]) -> Bool {
  now == Stretch { ..was, last_unmatched: now.last_unmatched }
    and (every check_in in unmatched {
      if is_contact_for(check_in, was) {
        now.last_unmatched is some(day) and check_in.date.day_number() <= day
      }
    })
    and (now.last_unmatched == was.last_unmatched or any check_in in unmatched {
      is_contact_for(check_in, was) and now.last_unmatched == check_in.date.day_number()
    })
}

spec fn is_contact_for(check_in: CheckIn, stretch: Stretch) -> Bool {
  stretch.is_open
    and check_in.program == stretch.program.value
    and check_in.date.day_number() >= stretch.from
}

// All that has changed is that each open stretch runs to the last check-in that's found for it.
spec fn are_extended(
  now: [Stretch],
  was: [Stretch],
  sorted: [Stay],
  check_ins: [CheckIn],
  as_of: Day,
) -> Bool {
  now.size == was.size and every i, stretch in now {
    was[i].until <= stretch.until
      and stretch == Stretch { ..was[i], until: stretch.until }
      and (every check_in in check_ins {
        if stretch.is_open and is_found_at(check_in, i, sorted, as_of) {
          check_in.date.day_number() <= stretch.until
        }
      })
      and (stretch.until == was[i].until
        or (stretch.is_open and any check_in in check_ins {
          is_found_at(check_in, i, sorted, as_of) and check_in.date.day_number() == stretch.until
        }))
  }
}

spec fn is_found_at(check_in: CheckIn, at: Int, sorted: [Stay], as_of: Day) -> Bool {
  check_in.date.day_number() <= as_of
    and latest_stay(sorted, check_in) is some(found)
    and found == at
}
