// The nights housed, split between the programs that provided them.
part of housed

// The nights that one program provided in one period, and how many people had any of them.
pub data ProgramFigures { period: Period, program: Text, people_housed: Int, nights_housed: Int }

// Has a row for each period and program with a night, in order of date and then of name. Each night
// housed is in one row. These are as the records give them now, whatever has been published.
pub fn Ledger.program_figures(self) -> List<ProgramFigures> {
  @periods.flat_map(period => @programs_in(period))
}

fn Ledger.programs_in(self, period: Period) -> List<ProgramFigures> {
  var rows = Map<Text, ProgramFigures>()
  for person in @people {
    for program, count in credits.split(person.stretches, period) {
      edit row = rows.get_or_insert_by(program, () => ProgramFigures {
        period,
        program,
        people_housed: 0,
        nights_housed: 0,
      })

      row.people_housed += 1
      row.nights_housed += count
    }
  }

  rows.values().sorted_by(row => row.program[..])
}
