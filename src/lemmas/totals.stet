// Why the report's rows add up.
part of housed

spec fn Ledger.has_all_rows(self, rows: [Figures]) -> Bool {
  rows.size == @periods.size
    and every at, row in rows { row.period == @periods[at] and @is_right(row) }
}

proof fn Ledger.rows_add_up(self, rows: [Figures]) {
  require @has_all_rows(rows)
  claim every row in rows { needs_row(row) or @is_quiet(row.period) }

  claim rows.filter(needs_row).sum(row => row.nights_housed)
    == nights_of(@people, earliest_day, latest_day + 1)
  claim every at, months in @milestone_months {
    rows.filter(needs_row).sum(row => reached_in(row, at)) == people_reaching(@people, months)
  } by {
    @milestones_add_up(rows, at, rows.size)
    all_reach_in_time(@people, months)
    prove every row in rows { needs_row(row) or reached_in(row, at) == 0 } by {
      if not needs_row(row) { @hidden_rows_are_quiet(row) }
    }
  }

  @nights_add_up(rows, rows.size)
}

proof fn all_reach_in_time(people: [History], months: Months) {
  claim reached_before(people, months, latest_day + 1) == people_reaching(people, months)
}

spec fn needs_row(row: Figures) -> Bool {
  row.period.year is not none
    or row.nights_housed != 0
    or row.nights_bridged != 0
    or row.nights_unconfirmed != 0
    or any tally in row.milestones {
      tally.reached + tally.fell_short + tally.lost_contact + tally.too_recent != 0
    }
}

proof fn Ledger.hidden_rows_are_quiet(self, row: Figures) {
  require @is_right(row), not needs_row(row)
  claim @is_quiet(row.period), every tally in row.milestones { tally.reached == 0 }
}

// The first `count` rows have all the nights up to the end of their periods.
proof fn Ledger.nights_add_up(self, rows: [Figures], count: Int) {
  require @has_all_rows(rows), 0 <= count <= rows.size
  claim rows[..count].sum(row => row.nights_housed)
    == nights_of(@people, earliest_day, start_of(@periods, count))
  decreases count

  if count > 0 {
    @nights_add_up(rows, count - 1)
    cutting_keeps_all_nights(
      @people,
      earliest_day,
      @periods[count - 1].first,
      @periods[count - 1].last + 1,
    )
  }
}

proof fn cutting_keeps_all_nights(people: [History], from: Int, boundary: Int, until: Int) {
  require from <= boundary <= until
  claim nights_of(people, from, boundary) + nights_of(people, boundary, until)
    == nights_of(people, from, until)

  prove every person in people {
    housed_between(person.stretches, from, boundary)
        + housed_between(person.stretches, boundary, until)
      == housed_between(person.stretches, from, until)
  } by {
    // It holds for each person, and so for their sum.
    nights.cutting_keeps_the_total(person.stretches, from, boundary, until)
  }
}

// They also have everyone who first reached the milestone by then.
proof fn Ledger.milestones_add_up(self, rows: [Figures], at: Int, count: Int) {
  require @has_all_rows(rows), 0 <= count <= rows.size, 0 <= at < @milestone_months.size
  claim rows[..count].sum(row => reached_in(row, at))
    == reached_before(@people, @milestone_months[at], start_of(@periods, count))
  decreases count

  if count > 0 {
    @milestones_add_up(rows, at, count - 1)
    period_adds_its_own(@people, @periods[count - 1], @milestone_months[at], @cutoff)
  }
}

proof fn period_adds_its_own(people: [History], period: Period, months: Months, cutoff: Cutoff) {
  require period.first <= period.last
  claim reached_before(people, months, period.first)
      + people_with(:reached, people, period, months, cutoff)
    == reached_before(people, months, period.last + 1)
}

spec fn reached_before(people: [History], months: Months, day: Int) -> Int {
  people.count(person => is_reached_before(person, months, day))
}

spec fn is_reached_before(person: History, months: Months, day: Int) -> Bool {
  person.spells.first_where(spell => reaches(spell, months)) is some(spell)
    and milestones.due_day(spell.from, months) is some(due)
    and due < day
}
