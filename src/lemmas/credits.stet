// Why `split` credits each night to the right program.
part of credits

spec fn are_ranked(ranked: [Stretch]) -> Bool {
  every j in 0..ranked.size {
    every i in 0..j { not outranks(ranked[j], ranked[i]) }
  }
}

// `begun` has each stay that began before the night and isn't over, with the highest ranked last.
spec fn is_sweep_of(ranked: [Stretch], waiting: Int, begun: [Size], night: Int) -> Bool {
  0 <= waiting <= ranked.size
    and (every at in begun { waiting <= at < ranked.size })
    and (every j in 0..begun.size {
      every i in 0..j { begun[j] < begun[i] }
    })
    and every at in waiting..ranked.size {
      ranked[at].from <= night and (ranked[at].until <= night or begun.has(at))
    }
}

proof fn winner_has_the_nights(
  stretches: [Stretch],
  winner: Stretch,
  first: Int,
  from: Int,
  until: Int,
) {
  require stretches.has(winner), first <= from, winner.from <= from <= until <= winner.until
  require every other in stretches {
    if outranks(other, winner) { other.until <= from or until <= other.from }
  }

  claim housed_between(stretches, first, until)
    == housed_between(stretches, first, from) + until - from
  claim every program: Text {
    credited_between(stretches, program, first, until)
      == credited_between(stretches, program, first, from)
        + if program == winner.program.value { until - from } else { 0 }
  }

  decreases until - from

  if from < until {
    winner_has_the_nights(stretches, winner, first, from, until - 1)
  }
}

proof fn nobody_has_the_nights(stretches: [Stretch], first: Int, from: Int, until: Int) {
  require first <= from <= until,
    every stretch in stretches { stretch.until <= from or until <= stretch.from }
  claim housed_between(stretches, first, until) == housed_between(stretches, first, from)
  claim every program: Text {
    credited_between(stretches, program, first, until)
      == credited_between(stretches, program, first, from)
  }

  decreases until - from

  if from < until { nobody_has_the_nights(stretches, first, from, until - 1) }
}
