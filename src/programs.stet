// The nights housed, split between the programs that provided them.
part of housed

// The nights that one program provided in one period, and how many people had any of them.
pub data ProgramFigures { period: Period, program: Text, people_housed: Int, nights_housed: Int }

// Has a row for each period and program with a night, in order of date and then of name. Each night
// housed is in one row. These are as the records give them now, whatever has been published.
pub fn Ledger.program_figures(self) -> List<ProgramFigures> {
  // Each row is right, and none is missing or repeated.
  claim every row in result { @periods.has(row.period) and is_program_row_of(row, @people) }
  claim every period in @periods { has_every_program(result, @people, period) }
  claim every j in 0..result.size {
    every i in 0..j { comes_before(result[i], result[j]) }
  }

  // No night is lost between the programs, or counted by two of them.
  claim every period in @periods {
    result.filter(row => row.period == period).sum(row => row.nights_housed)
      == nights_of(@people, period.first, period.last + 1)
  }

  var rows = List<ProgramFigures>()
  for at, next in @periods {
    invariant every row in rows {
      @periods[..at].has(row.period) and is_program_row_of(row, @people)
    }

    // No program is missing from the periods so far.
    invariant every period in @periods[..at] { has_every_program(rows, @people, period) }

    invariant every i, period in @periods {
      rows.filter(row => row.period == period).sum(row => row.nights_housed)
        == if i < at { nights_of(@people, period.first, period.last + 1) } else { 0 }
    }

    rows.append(@programs_in(next))
  }

  rows
}

fn Ledger.programs_in(self, period: Period) -> List<ProgramFigures> {
  claim every row in result { row.period == period and is_program_row_of(row, @people) }
  claim has_every_program(result, @people, period)
  claim every j in 0..result.size {
    every i in 0..j { result[i].program < result[j].program }
  }

  claim result.sum(row => row.nights_housed) == nights_of(@people, period.first, period.last + 1)

  var rows = Map<Text, ProgramFigures>()
  for at, person in @people {
    invariant every program, row in rows {
      row.period == period and row.program == program and is_program_row_of(row, @people[..at])
    }

    invariant every program: Text {
      rows.has(program)
        or (program_nights(@people[..at], program, period) == 0
          and program_people(@people[..at], program, period) == 0)
    }

    invariant rows.values().sum(row => row.nights_housed)
      == nights_of(@people[..at], period.first, period.last + 1)

    add_person(edit rows, credits.split(person.stretches, period), period)
  }

  rows.values().sorted_by(row => row.program[..])
}

// `credited` has one person's nights in each of their programs.
fn add_person(edit rows: Map<Text, ProgramFigures>, credited: Map<Text, Int>, period: Period) {
  claim every program: Text {
    has_gained(rows.get(program), (old rows).get(program), credited.get(program), period, program)
  }

  claim rows.values().sum(row => row.nights_housed)
    == (old rows).values().sum(row => row.nights_housed) + credited.values().sum()

  for program, count in credited {
    invariant every other: Text {
      has_gained(
        rows.get(other),
        (old rows).get(other),
        if _rest.has(other) { none } else { credited.get(other) },
        period,
        other,
      )
    }

    edit row = rows.get_or_insert_by(program, () => ProgramFigures {
      period,
      program,
      people_housed: 0,
      nights_housed: 0,
    })

    row.people_housed += 1
    row.nights_housed += count
  }
}

spec fn has_gained(
  now: ProgramFigures?,
  was: ProgramFigures?,
  gain: Int?,
  period: Period,
  program: Text,
) -> Bool {
  count = gain else return now == was
  now is some(row)
    and row.period == (was?.period else period)
    and row.program == (was?.program else program)
    and row.people_housed == (was?.people_housed else 0) + 1
    and row.nights_housed == (was?.nights_housed else 0) + count
}
