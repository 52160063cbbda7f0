// What the records mean, for claims to use. None of it is run. It mustn't call the code in
// stays.stet that it judges, or one slip would change both.
import ../calendar { Day }
import ../stays { CheckIn, GapRules, Stay, Stretch }

pub spec fn stays_of(person: Str, stays: [Stay]) -> [Stay] {
  stays.filter(stay => stay.person == person)
}

pub spec fn check_ins_of(person: Str, check_ins: [CheckIn]) -> [CheckIn] {
  check_ins.filter(check_in => check_in.person == person)
}

// One person's stays, without the rows that a move-out or a cancellation has made out of date.
pub spec fn current_stays(stays: [Stay], check_ins: [CheckIn], as_of: Day) -> [Stay] {
  claim every stay in result { stays.has(stay) }

  stays.filter(stay => not is_open_copy(stay, stays, check_ins, as_of))
}

spec fn is_open_copy(stay: Stay, stays: [Stay], check_ins: [CheckIn], as_of: Day) -> Bool {
  not is_closed(stay, as_of)
    and (is_copy_of_closed_stay(stay, stays, as_of)
      or is_copy_of_cancelled_booking(stay, stays, check_ins, as_of))
}

pub spec fn is_copy_of_closed_stay(stay: Stay, stays: [Stay], as_of: Day) -> Bool {
  any other in stays {
    is_counted(other, as_of)
      and is_closed(other, as_of)
      and has_key(other, stay.program, stay.move_in.day_number())
  }
}

// If a check-in falls in the stay, it's a new booking on the same day, and not a copy.
pub spec fn is_copy_of_cancelled_booking(
  stay: Stay,
  stays: [Stay],
  check_ins: [CheckIn],
  as_of: Day,
) -> Bool {
  has_cancelled_booking(stays, stay.program, stay.move_in.day_number())
    and every check_in in check_ins { not falls_in(check_in, stay, stays, as_of) }
}

pub spec fn has_cancelled_booking(stays: [Stay], program: Str, day: Day) -> Bool {
  any stay in stays {
    has_key(stay, program, day) and stay.move_out == stay.move_in
  }
}

spec fn has_key(stay: Stay, program: Str, move_in: Day) -> Bool {
  stay.program == program and stay.move_in.day_number() == move_in
}

// Some stay has two different move-outs by the cut-off, and neither is a cancelled booking.
pub spec fn has_clash(stays: [Stay], as_of: Day) -> Bool {
  any stay in stays {
    any other in stays {
      is_counted(stay, as_of)
        and is_counted(other, as_of)
        and is_closed(stay, as_of)
        and is_closed(other, as_of)
        and is_same_stay(stay, other)
        and other.move_out != stay.move_out
    }
  }
}

pub spec fn is_same_stay(stay: Stay, other: Stay) -> Bool {
  other.person == stay.person and other.program == stay.program and other.move_in == stay.move_in
}

// The stretches are what one person's records confirm: none is made up, and no stay is left out or
// cut short. Where an open stay was recorded twice, one stretch is enough for both.
pub spec fn are_confirmed(
  stretches: [Stretch],
  stays: [Stay],
  check_ins: [CheckIn],
  gaps: GapRules,
  as_of: Day,
) -> Bool {
  (every stretch in stretches {
    any stay in stays { is_backed(stretch, stay, stays, check_ins, gaps, as_of) }
  })
    and every stay in stays {
      if is_counted(stay, as_of) {
        any stretch in stretches { is_all_of(stretch, stay, stays, check_ins, gaps, as_of) }
      }
    }
}

// The stretch is this stay's, and ends on a day when the stay has evidence.
pub spec fn is_backed(
  stretch: Stretch,
  stay: Stay,
  stays: [Stay],
  check_ins: [CheckIn],
  gaps: GapRules,
  as_of: Day,
) -> Bool {
  is_stretch_of(stretch, stay, gaps, as_of)
    and has_last_unmatched(stretch, stay, stays, check_ins, as_of)
    and (not stretch.is_open or stretch.until == stretch.from or any check_in in check_ins {
      falls_in(check_in, stay, stays, as_of) and check_in.date.day_number() == stretch.until
    })
}

// The stretch is this stay's, and goes on to the last of its check-ins.
pub spec fn is_all_of(
  stretch: Stretch,
  stay: Stay,
  stays: [Stay],
  check_ins: [CheckIn],
  gaps: GapRules,
  as_of: Day,
) -> Bool {
  is_stretch_of(stretch, stay, gaps, as_of)
    and has_last_unmatched(stretch, stay, stays, check_ins, as_of)
    and every check_in in check_ins {
      if falls_in(check_in, stay, stays, as_of) { check_in.date.day_number() <= stretch.until }
    }
}

// All that a stay settles about its stretch, without its check-ins.
pub spec fn is_stretch_of(stretch: Stretch, stay: Stay, gaps: GapRules, as_of: Day) -> Bool {
  is_counted(stay, as_of)
    and stretch.program.value == stay.program
    and stretch.from == stay.move_in.day_number()
    and stretch.until <= as_of
    and stretch.is_open == not is_closed(stay, as_of)
    and (stretch.is_open or stay.move_out?.day_number() == stretch.until)
    and gap_after(stay, gaps, as_of) == stretch.max_gap
}

// The stay had begun by the cut-off, and didn't end on the day that it began.
pub spec fn is_counted(stay: Stay, as_of: Day) -> Bool {
  stay.move_in.day_number() <= as_of and stay.move_out != stay.move_in
}

pub spec fn is_closed(stay: Stay, as_of: Day) -> Bool {
  stay.move_out is some(left) and left.day_number() <= as_of
}

// It's none if the stay ended for a reason that has no rule.
pub spec fn gap_after(stay: Stay, gaps: GapRules, as_of: Day) -> Int? {
  if is_closed(stay, as_of) and stay.reason is some(reason) {
    if gaps.by_reason.get(reason) is some(limit) { limit } else { none }
  } else {
    gaps.max_nights
  }
}

pub spec fn has_unknown_reason(stays: [Stay], gaps: GapRules, as_of: Day) -> Bool {
  any stay in stays {
    is_counted(stay, as_of) and gap_after(stay, gaps, as_of) is none
  }
}

// On the check-in's day, the stay had begun in that program and wasn't over, nor open and replaced.
pub spec fn falls_in(check_in: CheckIn, stay: Stay, stays: [Stay], as_of: Day) -> Bool {
  day = check_in.date.day_number()
  is_counted(stay, as_of)
    and stay.program == check_in.program
    and stay.move_in.day_number() <= day <= as_of
    and not (stay.move_out is some(left) and left.day_number() < day)
    and (is_closed(stay, as_of) or every other in stays { not replaces(other, stay, day, as_of) })
}

// An open stay gives way to a later one in its program.
pub spec fn replaces(other: Stay, stay: Stay, day: Int, as_of: Day) -> Bool {
  is_counted(other, as_of)
    and other.program == stay.program
    and stay.move_in.day_number() < other.move_in.day_number() <= day
}

pub spec fn is_unmatched(check_in: CheckIn, stays: [Stay], as_of: Day) -> Bool {
  check_in.date.day_number() <= as_of
    and every stay in stays { not falls_in(check_in, stay, stays, as_of) }
}

// Only an open stretch has one: the last unmatched check-in in its program since it began.
spec fn has_last_unmatched(
  stretch: Stretch,
  stay: Stay,
  stays: [Stay],
  check_ins: [CheckIn],
  as_of: Day,
) -> Bool {
  (every check_in in check_ins {
    if stretch.is_open and is_unmatched_after(check_in, stay, stays, as_of) {
      stretch.last_unmatched is some(day) and check_in.date.day_number() <= day
    }
  })
    and (stretch.last_unmatched is none
      or (stretch.is_open and any check_in in check_ins {
        is_unmatched_after(check_in, stay, stays, as_of)
          and stretch.last_unmatched == check_in.date.day_number()
      }))
}

spec fn is_unmatched_after(check_in: CheckIn, stay: Stay, stays: [Stay], as_of: Day) -> Bool {
  check_in.program == stay.program
    and check_in.date.day_number() >= stay.move_in.day_number()
    and is_unmatched(check_in, stays, as_of)
}
