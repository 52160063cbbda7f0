// Stays and check-ins as the charity records them, and how much of each stay they confirm.
part lemmas/stays

import csv { Csv }
import json { Json }
import time { Date }
import ./calendar { Day, earliest_day }
import ./specs/evidence {
  are_confirmed, current_stays, falls_in, has_cancelled_booking, has_unknown_reason, is_all_of,
  is_backed, is_closed, is_copy_of_cancelled_booking, is_copy_of_closed_stay, is_counted,
  is_stretch_of, is_unmatched,
}

pub type Id = Text where not it.is_blank(), "can't be blank"

// One person's stay in one program. They were housed on the night of `move_in`, and not on the
// night of `move_out`. `reason` says why they left.
pub data Stay {
  person: Id,
  program: Id,
  move_in: Date,
  move_out: Date? = none,
  reason: Text? = none,
}
  where (move_out else move_in).day_number() >= move_in.day_number(), "move_out is before move_in",
    reason is none or move_out is not none, "a stay with a reason needs a move_out"

pub Stay is Csv

// A program and a move-in. One person's rows with the same key are copies of one stay.
type StayKey = (Str, Day)

fn Stay.key(self) -> StayKey { (@program[..], @move_in.day_number()) }

// A day on which a program saw that a person was still housed there.
pub data CheckIn { person: Id, program: Id, date: Date }

pub CheckIn is Csv

pub type Count = Int where it >= 0

// The most nights that may pass after a stay without breaking the tenancy. It's `max_nights` unless
// the stay has a reason.
pub data GapRules { max_nights: Count, by_reason: Map<Text, Count> = Map() }

pub GapRules is Json

pub data UnknownReason { person: Text, reason: Text }

pub UnknownReason is Shown {
  fn text(self) -> Text {
    "person {@person} left for the reason {@reason}, which has no gap rule"
  }
}

// An unknown reason doesn't get the usual gap, or a misspelled "eviction" would be bridged.
fn GapRules.max_gap_after(self, stay: Stay) -> Count fails UnknownReason {
  reason = stay.reason else return @max_nights
  @by_reason.get(reason) else fail UnknownReason { person: stay.person, reason }
}

// The part of a stay that the records confirm: the nights from `from` up to, but not including,
// `until`, which is the day of its last evidence. It's open if no move-out is known.
pub data Stretch {
  program: Frozen<Text>,  // A history has several copies of a stretch, which share this.
  from: Day,
  until: Day,
  max_gap: Count,
  is_open: Bool,
  // If it's open, this is its program's last unmatched check-in since it began.
  last_unmatched: Day? = none,
} where from <= until

pub data Confirmed {
  stretches: List<Stretch>,
  unmatched: List<CheckIn>,  // These fell in no stay, so they confirm no night.
}

// Leaves out each open stay that's also listed with its move-out, or as a cancelled booking, as
// happens when exports of different dates are joined.
fn without_open_copies(stays: [Stay], check_ins: [CheckIn], as_of: Day) -> List<Stay> {
  claim result == current_stays(stays, check_ins, as_of)

  closed = closed_keys(stays, as_of)
  cancelled = cancelled_keys(stays, check_ins, as_of)
  stays.filter(stay => {
    left_on(stay, as_of) is not none or not (closed.has(stay.key()) or cancelled.has(stay.key()))
  })
}

fn closed_keys(stays: [Stay], as_of: Day) -> Set<StayKey> {
  claim every stay in stays {
    is_closed(stay, as_of) or result.has(stay.key()) == is_copy_of_closed_stay(stay, stays, as_of)
  }

  keys_where(stays, stay => counts_as_stay(stay, as_of) and left_on(stay, as_of) is not none)
}

// The keys of the bookings that stayed cancelled. If a check-in falls in an open stay with that
// key, the stay was booked again for the same day.
fn cancelled_keys(stays: [Stay], check_ins: [CheckIn], as_of: Day) -> Set<StayKey> {
  claim every stay in stays {
    is_closed(stay, as_of)
      or result.has(stay.key()) == is_copy_of_cancelled_booking(stay, stays, check_ins, as_of)
  }

  var cancelled = keys_where(stays, is_cancelled)
  if cancelled.is_empty() { return cancelled }

  sorted = in_sequence(stays, as_of)
  for done, check_in in check_ins {
    invariant every stay in stays {
      is_closed(stay, as_of)
        or cancelled.has(stay.key())
          == is_copy_of_cancelled_booking(stay, stays, check_ins[..done], as_of)
    }

    proof finds_every_copy(sorted, stays, check_in, as_of)
    if check_in.date.day_number() <= as_of and latest_stay(sorted, check_in) is some(at) {
      _ = cancelled.swap_remove(sorted[at].key())
    }
  }

  cancelled
}

fn keys_where(stays: [Stay], is_wanted: pure fn(Stay) -> Bool) -> Set<StayKey> {
  claim every key: StayKey {
    result.has(key) == any stay in stays { is_wanted(stay) and stay.key() == key }
  }

  var keys = Set<StayKey>()
  for stay in stays {
    if is_wanted(stay) { keys.add(stay.key()) }
  }

  keys
}

// Works out what one person's records confirm, from those that are dated `as_of` or earlier.
pub fn confirm(listed: [Stay], check_ins: [CheckIn], gaps: GapRules, as_of: Day) -> Confirmed {
  spec current = current_stays(listed, check_ins, as_of)
  claim fails == has_unknown_reason(listed, gaps, as_of)
  claim if succeeds {
    are_confirmed(result.stretches, current, check_ins, gaps, as_of)
  }

  claim if succeeds {
    result.unmatched == check_ins.filter(check_in => is_unmatched(check_in, current, as_of))
  }

  stays = without_open_copies(listed, check_ins, as_of)
  sorted = in_sequence(stays, as_of)
  unmatched = find_unmatched(sorted, check_ins, as_of)
  proof same_stays_match(sorted, stays, check_ins, as_of)

  var stretches = sorted.map(stay => without_check_ins(stay, gaps, as_of))
  record_contact(edit stretches, unmatched)
  extend_open_stays(edit stretches, sorted, check_ins, as_of)
  proof found_check_ins_fall_in(sorted, stays, check_ins, as_of)
  proof no_stay_is_cut_short(stretches, sorted, stays, check_ins, gaps, as_of)
  Confirmed { stretches, unmatched }
}

// An unmatched check-in is still contact for each open stay that had begun in its program.
fn record_contact(edit stretches: [Stretch], unmatched: [CheckIn]) {
  claim every i, stretch in stretches { has_gained_contact(stretch, (old stretches)[i], unmatched) }

  last_days = last_in_each_program(unmatched)
  for edit stretch in stretches {
    if not stretch.is_open { continue }

    day = last_days.get(stretch.program.value) else continue
    if day >= stretch.from { stretch.last_unmatched = day }
  }
}

// Extends each open stay to the last check-in that falls in it. `stretches[i]` is the stretch of
// `sorted[i]`.
fn extend_open_stays(edit stretches: [Stretch], sorted: [Stay], check_ins: [CheckIn], as_of: Day) {
  proved require stretches.size == sorted.size
  claim are_extended(stretches, old stretches, sorted, check_ins, as_of)

  for check_in in check_ins {
    day = check_in.date.day_number()
    if day <= as_of and latest_stay(sorted, check_in) is some(at) and stretches[at].is_open {
      stretches[at].until = max(stretches[at].until, day)
    }
  }
}

// The stays that count, in order of program and move-in.
fn in_sequence(stays: [Stay], as_of: Day) -> List<Stay> {
  claim is_sequence_of(result, stays, as_of)

  stays.filter(stay => counts_as_stay(stay, as_of)).sorted_by(stay => stay.key())
}

// A move-out after `as_of` is only a plan, so the stay is still open.
pub fn left_on(stay: Stay, as_of: Day) -> Day? {
  day = (try stay.move_out).day_number()
  if day <= as_of { day } else { none }
}

// A cancelled booking is recorded as a stay that ends on the day it began.
fn is_cancelled(stay: Stay) -> Bool { stay.move_out == stay.move_in }

// A cancelled booking housed nobody, so it mustn't bridge a gap.
pub fn counts_as_stay(stay: Stay, as_of: Day) -> Bool {
  stay.move_in.day_number() <= as_of and not is_cancelled(stay)
}

fn without_check_ins(stay: Stay, gaps: GapRules, as_of: Day) -> Stretch {
  program = Frozen<Text>.of(stay.program)
  from = stay.move_in.day_number()
  if left_on(stay, as_of) is some(until) {
    Stretch { program, from, until, max_gap: gaps.max_gap_after(stay), is_open: false }
  } else {
    Stretch { program, from, until: from, max_gap: gaps.max_nights, is_open: true }
  }
}

fn find_unmatched(sorted: [Stay], check_ins: [CheckIn], as_of: Day) -> List<CheckIn> {
  proved require is_sequence_of(sorted, sorted, as_of), has_no_copy_of_closed_stay(sorted, as_of)
  claim result == check_ins.filter(check_in => is_unmatched(check_in, sorted, as_of))

  move_outs = last_move_outs(sorted, as_of)
  var unmatched = List<CheckIn>()
  for done, check_in in check_ins {
    invariant unmatched == check_ins[..done].filter(earlier => is_unmatched(earlier, sorted, as_of))

    day = check_in.date.day_number()
    if day > as_of { continue }

    proof finds_its_stay(sorted, sorted, check_in, as_of)
    proof finds_closed_stays(sorted, move_outs, sorted, check_in, as_of)
    is_matched = latest_stay(sorted, check_in) is some(at)
      and (left_on(sorted[at], as_of) is none or day <= move_outs[at])
    if not is_matched { unmatched.push(check_in) }
  }

  unmatched
}

fn last_in_each_program(check_ins: [CheckIn]) -> Map<Text, Day> {
  claim every program: Text { is_last_of(result.get(program), program, check_ins) }

  var last_days = Map<Text, Day>()
  for check_in in check_ins {
    day = check_in.date.day_number()
    last_days[check_in.program] = max(day, last_days.get(check_in.program) else day)
  }

  last_days
}

// For each stay, the last move-out from it or from an earlier stay in its program.
fn last_move_outs(sorted: [Stay], as_of: Day) -> List<Int> {
  proved require are_in_sequence(sorted)
  claim result.size == sorted.size, are_last_move_outs(result, sorted, as_of)

  var move_outs = List<Int>()
  for at, stay in sorted {
    invariant move_outs.size == at, are_last_move_outs(move_outs, sorted, as_of)

    own = left_on(stay, as_of) else Int.min_value()
    is_first = at == 0 or sorted[at - 1].program != stay.program
    move_outs.push(if is_first { own } else { max(own, move_outs[at - 1]) })
  }

  move_outs
}

// The latest stay that had begun in the check-in's program. It's the only one that the check-in may
// extend, so an older stay that nobody closed isn't revived. `sorted` is from `in_sequence`.
fn latest_stay(sorted: [Stay], check_in: CheckIn) -> Size? {
  day = check_in.date.day_number()
  after = sorted.partition_point(stay => stay.key() <= (check_in.program[..], day))
  if after == 0 or sorted[after - 1].program != check_in.program { return none }
  after - 1
}
