// Joins one person's stays into continuous spells.
import ./calendar { Day }
import ./nights { are_in_order }
import ./stays { Count, Stretch }

// Stays that overlap, touch or are parted only by bridged gaps. `until` is the day of the last
// evidence, and `max_gap` is the longest gap after it that would be bridged.
pub type Spell {
  pub readonly stretches: List<Stretch>,
  pub readonly from: Day,
  pub readonly until: Day,
  pub readonly max_gap: Count,
  pub readonly has_open_stay: Bool,
}
  claim are_in_order(@stretches), @from <= @until
  claim any stretch in @stretches { stretch.from == @from }
  claim every stretch in @stretches { @from <= stretch.from and stretch.until <= @until }
  claim @has_open_stay == any stretch in @stretches { stretch.is_open }

  // The stay that ended last sets the gap. If several ended together, the strictest does.
  claim any stretch in @stretches { stretch.until == @until and stretch.max_gap == @max_gap }
  claim every stretch in @stretches {
    if stretch.until == @until { @max_gap <= stretch.max_gap }
  }

  // A spell never hides a long gap: each night is in a stay, or in the gap that's allowed after
  // one.
  claim every night in @from..@until { is_housed_or_bridged(@stretches, night) }

  // Nor does a generous limit outlive a later stay: a gap is within the limit of each stay that
  // ended as it began.
  claim every earlier in @stretches {
    every later in @stretches {
      if is_gap(@stretches, earlier.until, later.from) {
        later.from - earlier.until <= earlier.max_gap
      }
    }
  }

// There's at least one night from `from` to `until`, and no stay has evidence in between.
spec fn is_gap(stretches: [Stretch], from: Int, until: Int) -> Bool {
  from < until and every stretch in stretches { stretch.until <= from or stretch.from >= until }
}

// A spell is broken only by a gap that's longer than its rule allows.
pub spec fn are_parted(spells: [Spell]) -> Bool {
  every i in 1..spells.size { spells[i].from - spells[i - 1].until > spells[i - 1].max_gap }
}

pub spec fn is_housed_or_bridged(stretches: [Stretch], night: Int) -> Bool {
  any stretch in stretches { stretch.from <= night < stretch.until + stretch.max_gap }
}

// Whether a stay that began on `day` would be part of this spell.
pub fn Spell.bridges_to(self, day: Int) -> Bool { day - @until <= @max_gap }

pub fn join(stretches: [Stretch]) -> List<Spell> {
  proved require are_in_order(stretches)

  // Each stay is in exactly one spell.
  claim result.flat_map(spell => spell.stretches) == stretches
  claim are_parted(result)

  var spells = List<Spell>()
  for at, stretch in stretches {
    invariant spells.flat_map(spell => spell.stretches) == stretches[..at]
    invariant are_parted(spells)
    invariant if at < stretches.size and spells.size > 0 {
      every earlier in spells[spells.size - 1].stretches { earlier.from <= stretches[at].from }
    }

    if spells.size > 0 and spells[spells.size - 1].bridges_to(stretch.from) {
      spells[spells.size - 1].add(stretch)
    } else {
      spells.push(Spell.of(stretch))
    }
  }

  spells
}

fn Spell.of(stretch: Stretch) -> Spell {
  Spell {
    stretches: [stretch],
    from: stretch.from,
    until: stretch.until,
    max_gap: stretch.max_gap,
    has_open_stay: stretch.is_open,
  }
}

fn Spell.add(edit self, stretch: Stretch) {
  proved require @bridges_to(stretch.from),
    every earlier in @stretches { earlier.from <= stretch.from }
  claim @stretches == old @stretches + [stretch], @from == old @from

  if stretch.until > @until or (stretch.until == @until and stretch.max_gap < @max_gap) {
    @until = stretch.until
    @max_gap = stretch.max_gap
  }

  if stretch.is_open { @has_open_stay = true }
  @stretches.push(stretch)
}
