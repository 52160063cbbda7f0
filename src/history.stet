// All that the records say about one person.
part specs/audit

import time { Date }
import ./calendar { Day, Period }
import ./credits { is_credited }
import ./milestones { Cutoff, Months, reported_in }
import ./nights { are_in_order, housed_between, is_housed }
import ./specs/evidence {
  are_confirmed, current_stays, falls_in, has_cancelled_booking, has_clash, has_unknown_reason,
  is_backed, is_closed, is_counted, is_same_stay, is_unmatched,
}
import ./spells { Spell, are_parted }
import ./stays { CheckIn, GapRules, Stay, Stretch }

pub type History {
  pub readonly person: Text,
  pub readonly stretches: List<Stretch>,
  pub readonly spells: List<Spell>,
  pub readonly unmatched: List<CheckIn>,
  presumed: List<Stretch>,  // The stretches, if every open stay had lasted until the cut-off.
}
  claim are_in_order(@stretches), are_in_order(@presumed)
  claim @spells.flat_map(spell => spell.stretches) == @stretches
  claim are_parted(@spells)

// `own_stays` and `check_ins` are this person's.
pub fn History.new(
  person: Str,
  own_stays: [Stay],
  check_ins: [CheckIn],
  gaps: GapRules,
  as_of: Day,
) -> History {
  proved require not has_clash(own_stays, as_of)

  // The spells that are judged, and the nights that are counted, rest on these records alone.
  claim if succeeds {
    result.person == person and result.rests_on(own_stays, check_ins, gaps, as_of)
  }

  claim fails == has_unknown_reason(own_stays, gaps, as_of)

  confirmed = stays.confirm(own_stays, check_ins, gaps, as_of)
  stretches = nights.in_order(confirmed.stretches)
  presumed = stretches.map(stretch => if stretch.is_open {
    Stretch { ..stretch, until: as_of }
  } else {
    stretch
  })

  History {
    person,
    spells: spells.join(stretches),
    stretches,
    unmatched: confirmed.unmatched,
    presumed,
  }
}

pub spec fn History.rests_on(
  self,
  own_stays: [Stay],
  check_ins: [CheckIn],
  gaps: GapRules,
  as_of: Day,
) -> Bool {
  opaque

  current = current_stays(own_stays, check_ins, as_of)
  not has_clash(own_stays, as_of)
    and are_confirmed(@stretches, current, check_ins, gaps, as_of)
    and @unmatched == check_ins.filter(check_in => is_unmatched(check_in, current, as_of))
}

pub fn History.nights_housed(self, period: Period) -> Int {
  claim result == housed_between(@stretches, period.first, period.last + 1)

  nights.count(@stretches, period)
}

// The nights that are inside a spell, but in none of its stays.
pub fn History.nights_bridged(self, period: Period) -> Int {
  @spells.sum(spell => period.nights_between(spell.from, spell.until)) - @nights_housed(period)
}

// The nights that would be added if every open stay were confirmed up to the cut-off.
pub fn History.nights_unconfirmed(self, period: Period) -> Int {
  nights.count(@presumed, period) - @nights_housed(period)
}
