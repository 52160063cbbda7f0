// What the report's figures mean, for claims to use. None of it is run.
part of housed

// Bridged and unconfirmed nights aren't covered here, and are only tested.
spec fn Ledger.is_right(self, row: Figures) -> Bool {
  row.nights_housed == nights_of(@people, row.period.first, row.period.last + 1)
    and row.people_housed == @people.count(
      person => housed_between(person.stretches, row.period.first, row.period.last + 1) > 0
    )
    and row.milestones.size == @milestone_months.size
    and every at, tally in row.milestones {
      tally.months == @milestone_months[at] and is_tally_of(tally, @people, row.period, @cutoff)
    }
}

spec fn is_tally_of(tally: Tally, people: [History], period: Period, cutoff: Cutoff) -> Bool {
  tally.reached == people_with(:reached, people, period, tally.months, cutoff)
    and tally.fell_short == people_with(:fell_short, people, period, tally.months, cutoff)
    and tally.lost_contact == people_with(:lost_contact, people, period, tally.months, cutoff)
    and tally.too_recent == people_with(:too_recent, people, period, tally.months, cutoff)
}

// Nobody has a night housed or an outcome in the period.
spec fn Ledger.is_quiet(self, period: Period) -> Bool {
  nights_of(@people, period.first, period.last + 1) == 0 and every months in @milestone_months {
    every outcome: Outcome { people_with(outcome, @people, period, months, @cutoff) == 0 }
  }
}

spec fn nights_of(people: [History], from: Int, until: Int) -> Int {
  people.sum(person => housed_between(person.stretches, from, until))
}

spec fn people_with(
  outcome: Outcome,
  people: [History],
  period: Period,
  months: Months,
  cutoff: Cutoff,
) -> Int {
  people.count(person => reported_in(period, person.spells, months, cutoff)?.outcome == outcome)
}

// How many the row says reached the milestone at this index.
spec fn reached_in(row: Figures, at: Int) -> Int { row.milestones.get(at)?.reached else 0 }

spec fn people_reaching(people: [History], months: Months) -> Int {
  people.count(person => any spell in person.spells { reaches(spell, months) })
}

// The row has a night, and has just the nights and the people that its program is credited with.
spec fn is_program_row_of(row: ProgramFigures, people: [History]) -> Bool {
  row.nights_housed > 0
    and row.nights_housed == program_nights(people, row.program, row.period)
    and row.people_housed == program_people(people, row.program, row.period)
}

spec fn has_every_program(rows: [ProgramFigures], people: [History], period: Period) -> Bool {
  every program: Text {
    program_nights(people, program, period) == 0
      or any row in rows { row.period == period and row.program == program }
  }
}

spec fn comes_before(a: ProgramFigures, b: ProgramFigures) -> Bool {
  a.period.last < b.period.first or (a.period == b.period and a.program < b.program)
}

spec fn program_nights(people: [History], program: Str, period: Period) -> Int {
  people.sum(person => credited_between(person.stretches, program, period.first, period.last + 1))
}

spec fn program_people(people: [History], program: Str, period: Period) -> Int {
  people.count(
    person => credited_between(person.stretches, program, period.first, period.last + 1) > 0
  )
}
