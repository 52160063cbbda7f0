// What an auditor must never find, in terms of the records and not of the rules that judge them.
// `Ledger.new` proves `rests_on` for each person, with the records that bear their id.
part of history

pub proof fn nights_match_the_records(
  history: History,
  stays: [Stay],
  check_ins: [CheckIn],
  gaps: GapRules,
  as_of: Day,
  night: Day,
) {
  require history.rests_on(stays, check_ins, gaps, as_of)

  // No night is counted outside every stay, or without later evidence, whatever the gap rules are.
  claim if is_housed(history.stretches, night) {
    (any stay in stays { includes(stay, night) })
      and has_evidence(stays, check_ins, night + 1, as_of)
  }

  // No night of a closed stay is lost.
  claim every stay in stays {
    if includes(stay, night) and is_between(stay.move_out, night, as_of) {
      is_housed(history.stretches, night)
    }
  }
}

// No program is credited with a night that its own records don't confirm, or that another one has.
pub proof fn credits_match_the_records(
  history: History,
  stays: [Stay],
  check_ins: [CheckIn],
  gaps: GapRules,
  as_of: Day,
  program: Text,
  night: Day,
) {
  require history.rests_on(stays, check_ins, gaps, as_of)
  require is_credited(history.stretches, program, night)
  claim any stay in stays {
    stay.program == program
      and includes(stay, night)
      and (is_between(stay.move_out, night + 1, as_of) or any check_in in check_ins {
        check_in.program == program and is_between(check_in.date, night + 1, as_of)
      })
  }

  claim every other: Text {
    other == program or not is_credited(history.stretches, other, night)
  }
}

// Once a row says that someone has left, only a different stay can house them on a later night.
pub proof fn no_night_follows_a_move_out(
  history: History,
  stays: [Stay],
  check_ins: [CheckIn],
  gaps: GapRules,
  as_of: Day,
  ended: Stay,
  night: Day,
) {
  require history.rests_on(stays, check_ins, gaps, as_of)
  require stays.has(ended), is_between(ended.move_out, ended.move_in.day_number() + 1, night)
  require every stay in stays { stay.person == ended.person }
  claim if is_housed(history.stretches, night) {
    any stay in stays {
      includes(stay, night) and (stay.program != ended.program or stay.move_in != ended.move_in)
    }
  }

  if night >= as_of { return }
  spec current = current_stays(stays, check_ins, as_of)
  prove is_counted(ended, as_of) and is_closed(ended, as_of)
  prove every stay in current {
    if is_same_stay(stay, ended) and is_counted(stay, as_of) { not includes(stay, night) }
  }

  prove if is_housed(history.stretches, night) {
    any stay in current { is_counted(stay, as_of) and includes(stay, night) }
  }
}

// No spell, night or outcome rests on a move-in that was cancelled, unless a later move-out or a
// check-in shows that the person came after all.
pub proof fn nothing_rests_on_a_cancelled_booking(
  history: History,
  stays: [Stay],
  check_ins: [CheckIn],
  gaps: GapRules,
  as_of: Day,
  stretch: Stretch,
) {
  require history.rests_on(stays, check_ins, gaps, as_of), history.stretches.has(stretch)
  require has_cancelled_booking(stays, stretch.program.value, stretch.from)
  claim any stay in stays {
    stay.program == stretch.program.value
      and stay.move_in.day_number() == stretch.from
      and (is_between(stay.move_out, stretch.from + 1, as_of)
        or any check_in in check_ins { falls_in(check_in, stay, stays, as_of) })
  }

  spec current = current_stays(stays, check_ins, as_of)
  if current.first_where(stay => is_backed(stretch, stay, current, check_ins, gaps, as_of))
      is some(own) {
    prove stays.has(own)
    prove is_closed(own, as_of)
      or any check_in in check_ins { falls_in(check_in, own, stays, as_of) }
    prove if is_closed(own, as_of) { is_between(own.move_out, stretch.from + 1, as_of) }
  }
}

// No check-in is said to fall in no stay if it was made during a closed one in its program.
pub proof fn unmatched_check_ins_match_the_records(
  history: History,
  stays: [Stay],
  check_ins: [CheckIn],
  gaps: GapRules,
  as_of: Day,
) {
  require history.rests_on(stays, check_ins, gaps, as_of)
  claim every check_in in history.unmatched {
    every stay in stays {
      not (stay.program == check_in.program
        and includes(stay, check_in.date.day_number())
        and is_between(stay.move_out, check_in.date.day_number(), as_of))
    }
  }
}

// No milestone is claimed soon after a move-in, or without a record on or after its date.
pub proof fn milestones_match_the_records(
  history: History,
  stays: [Stay],
  check_ins: [CheckIn],
  gaps: GapRules,
  cutoff: Cutoff,
  period: Period,
  months: Months,
) {
  require history.rests_on(stays, check_ins, gaps, cutoff.as_of)
  claim if reported_in(period, history.spells, months, cutoff) is some(attempt)
      and attempt.outcome is :reached {
    period.first <= attempt.day <= period.last
      and (any stay in stays { stay.move_in.day_number() + 28 * months <= attempt.day })
      and has_evidence(stays, check_ins, attempt.day, cutoff.as_of)
  }

  if reported_in(period, history.spells, months, cutoff) is some(attempt)
      and attempt.outcome is :reached {
    spell_matches_the_records(history, stays, check_ins, gaps, cutoff.as_of, attempt.spell)
  }
}

proof fn spell_matches_the_records(
  history: History,
  stays: [Stay],
  check_ins: [CheckIn],
  gaps: GapRules,
  as_of: Day,
  at: Size,
) {
  require history.rests_on(stays, check_ins, gaps, as_of), at < history.spells.size

  spec spell = history.spells[at]
  claim any stay in stays { stay.move_in.day_number() == spell.from }
  claim spell.until <= as_of, has_evidence(stays, check_ins, spell.until, spell.until)

  prove every stretch in spell.stretches { history.stretches.has(stretch) }
  prove every stretch in history.stretches {
    (any stay in stays { stay.move_in.day_number() == stretch.from })
      and has_evidence(stays, check_ins, stretch.until, stretch.until)
  }
}

spec fn includes(stay: Stay, night: Day) -> Bool {
  stay.move_in.day_number() <= night
    and not (stay.move_out is some(left) and left.day_number() <= night)
}

spec fn has_evidence(stays: [Stay], check_ins: [CheckIn], first: Int, last: Int) -> Bool {
  (any check_in in check_ins { is_between(check_in.date, first, last) }) or any stay in stays {
    is_between(stay.move_in, first, last) or is_between(stay.move_out, first, last)
  }
}

spec fn is_between(date: Date?, first: Int, last: Int) -> Bool {
  date is some(known) and first <= known.day_number() <= last
}
