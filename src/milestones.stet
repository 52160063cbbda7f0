// Judges one person's spells against a milestone.
import time { Date }
import ./calendar { Day, Period }
import ./spells { Spell }
import ./stays { Count }

pub type Months = Int where it >= 1

// Only `fell_short` is a failure. The last two are unfinished, and newer records may settle them.
pub type Outcome = reached | fell_short | lost_contact | too_recent

// When the judging is done, and how long a spell with an open stay may go without contact before
// it's lost. Contact is evidence, or an unmatched check-in in an open stay's program.
pub data Cutoff { as_of: Day, lost_after_days: Count }

// How the spell at index `spell` fared. `day` chooses the year that reports it: it's the
// milestone's date if that was reached, and otherwise the day of the spell's last evidence.
pub data Attempt { spell: Size, outcome: Outcome, day: Day }

// The same day of the month, or the last day of a month that's too short to have it. It's none if
// that's after the year 9999.
pub fn due_day(start: Day, months: Months) -> Day? {
  spec began = Date.from_day_number(start)
  claim (result is none) == (began.year * 12 + began.month + months > 9999 * 12 + 12)
  claim if result is some(due) { is_months_after(Date.from_day_number(due), began, months) }

  // However the months fall, nobody reaches a milestone in less than four weeks for each.
  claim if result is some(due) { due - start >= 28 * months }

  Date.from_day_number(start).plus_months(months)?.day_number()
}

spec fn is_months_after(due: Date, began: Date, months: Int) -> Bool {
  (due.year - began.year) * 12 + due.month - began.month == months
    and due.day == min(began.day, time.month_length(due.year, due.month))
}

// Returns the one attempt that a period reports for this person, which is their latest in it.
pub fn reported_in(period: Period, spells: [Spell], months: Months, cutoff: Cutoff) -> Attempt? {
  claim if result is some(attempt) { period.has(attempt.day) and attempt.spell < spells.size }

  // A milestone is claimed only for the first spell with evidence on or after its date.
  claim if result is some(attempt) and attempt.outcome is :reached {
    due_day(spells[attempt.spell].from, months) == attempt.day
      and (any stretch in spells[attempt.spell].stretches { stretch.until >= attempt.day })
      and is_first_to_reach(spells, attempt.spell, months)
  }

  // And that spell is always claimed, in the period of the milestone's date.
  claim every at, spell in spells {
    if is_first_to_reach(spells, at, months)
        and due_day(spell.from, months) is some(due)
        and period.has(due) {
      result is some(attempt) and attempt.outcome is :reached
    }
  }

  // Nobody fell short who has an open stay in the spell, or could still come back to it tomorrow.
  claim if result is some(attempt) and attempt.outcome is :fell_short {
    (every stretch in spells[attempt.spell].stretches { not stretch.is_open })
      and cutoff.as_of + 1 > spells[attempt.spell].until + spells[attempt.spell].max_gap
      and not reaches(spells[attempt.spell], months)
  }

  // Nobody has lost contact unless they have an open stay, and have been silent for too long.
  claim if result is some(attempt) and attempt.outcome is :lost_contact {
    (any stretch in spells[attempt.spell].stretches { stretch.is_open })
      and every stretch in spells[attempt.spell].stretches {
        cutoff.as_of - stretch.until > cutoff.lost_after_days
      }
  }

  // Nobody is left out, and the outcome is that of their latest spell in the period.
  claim if result is some(attempt) {
    is_reported(period, spells, attempt.spell, months)
      and attempt.outcome == outcome_of(spells, attempt.spell, months, cutoff)
  }

  claim every at in 0..spells.size {
    if is_reported(period, spells, at, months) { result is some(attempt) and attempt.spell >= at }
  }

  attempts(spells, months, cutoff).last_where(attempt => period.has(attempt.day))
}

pub proof fn is_claimed_just_once(
  earlier: Period,
  later: Period,
  spells: [Spell],
  months: Months,
  cutoff: Cutoff,
) {
  require earlier.last < later.first
  claim not (reported_in(earlier, spells, months, cutoff)?.outcome == Outcome.reached
    and reported_in(later, spells, months, cutoff)?.outcome == Outcome.reached)
}

pub spec fn reaches(spell: Spell, months: Months) -> Bool {
  due_day(spell.from, months) is some(due) and due <= spell.until
}

pub spec fn is_first_to_reach(spells: [Spell], at: Int, months: Months) -> Bool {
  0 <= at < spells.size
    and reaches(spells[at], months)
    and every i in 0..at { not reaches(spells[i], months) }
}

// The spell's outcome falls in this period, and no earlier spell had reached the milestone.
spec fn is_reported(period: Period, spells: [Spell], at: Int, months: Months) -> Bool {
  0 <= at < spells.size
    and period.has(day_reported(spells[at], months))
    and every i in 0..at { not reaches(spells[i], months) }
}

spec fn day_reported(spell: Spell, months: Months) -> Day {
  min(due_day(spell.from, months) else spell.until, spell.until)
}

spec fn outcome_of(spells: [Spell], at: Int, months: Months, cutoff: Cutoff) -> Outcome {
  if reaches(spells[at], months) { return :reached }
  if any i in 0..at + 1 { is_unfinished(spells[i], cutoff) } { return :too_recent }
  if spells[at].has_open_stay { :lost_contact } else { :fell_short }
}

spec fn is_unfinished(spell: Spell, cutoff: Cutoff) -> Bool {
  silence = cutoff.as_of - spell.until
  if not spell.has_open_stay { return silence < spell.max_gap }

  silence <= cutoff.lost_after_days or any stretch in spell.stretches {
    stretch.last_unmatched is some(seen) and cutoff.as_of - seen <= cutoff.lost_after_days
  }
}

// Judges each spell in turn, up to the first that reaches the milestone.
fn attempts(spells: [Spell], months: Months, cutoff: Cutoff) -> List<Attempt> {
  claim result.size <= spells.size
  claim result.size == spells.size or (result.size > 0 and reaches(spells[result.size - 1], months))
  claim every at, attempt in result {
    attempt.spell == at
      and attempt.day == day_reported(spells[at], months)
      and attempt.outcome == outcome_of(spells, at, months, cutoff)
  }

  claim every at in 0..result.size - 1 { not reaches(spells[at], months) }

  // An open stay that's still in contact may yet turn out to cover the spells after it, so once one
  // spell may go on, the later ones have to wait too.
  var judged = List<Attempt>(), is_waiting = false
  for at, spell in spells {
    invariant judged.size == at, every i in 0..at { not reaches(spells[i], months) }
    invariant is_waiting == any i in 0..at { is_unfinished(spells[i], cutoff) }

    if due_day(spell.from, months) is some(due) and due <= spell.until {
      judged.push(Attempt { spell: at, outcome: :reached, day: due })
      break
    }

    if may_go_on(spell, cutoff) { is_waiting = true }
    judged.push(Attempt {
      spell: at,
      outcome: unreached(is_waiting, spell.has_open_stay),
      day: spell.until,
    })
  }

  judged
}

fn may_go_on(spell: Spell, cutoff: Cutoff) -> Bool {
  if not spell.has_open_stay { return spell.bridges_to(cutoff.as_of + 1) }

  // An unmatched check-in confirms no night, but it may be for an open stay in its program.
  cutoff.is_recent(spell.until)
    or spell.stretches.any(
      stretch => stretch.last_unmatched is some(seen) and cutoff.is_recent(seen)
    )
}

fn Cutoff.is_recent(self, day: Day) -> Bool { @as_of - day <= @lost_after_days }

table unreached(is_waiting: Bool, has_open_stay: Bool) -> Outcome {
  true  | _     => :too_recent
  false | true  => :lost_contact
  false | false => :fell_short
}
