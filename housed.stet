// The library: make a Ledger from the charity's definitions and records, and ask it for a report.
pub module

part src/corrections, src/mismatches, src/net_changes, src/publishing, src/standings
part src/programs, src/trail
part src/lemmas/totals, src/specs/publications, src/specs/report

import json { Json }
import time { Date }
import ./src/calendar { Day, are_valid, earliest_day, has_just, is_calendar, latest_day, start_of }
import ./src/clashes
import ./src/credits { credited_between }
import ./src/history { History }
import ./src/milestones { Cutoff, reaches, reported_in }
import ./src/nights { housed_between }
import ./src/specs/evidence { check_ins_of, has_clash, has_unknown_reason, stays_of }
import ./src/spells { Spell }
import ./src/stays

pub type BadYears = calendar.BadYears
pub type Period = calendar.Period
pub type Year = calendar.Year
pub type Clash = clashes.Clash
pub type ClashingStays = clashes.ClashingStays
pub type Months = milestones.Months
pub type Outcome = milestones.Outcome
pub type CheckIn = stays.CheckIn
pub type Count = stays.Count
pub type GapRules = stays.GapRules
pub type Id = stays.Id
pub type Stay = stays.Stay
pub type UnknownReason = stays.UnknownReason

pub data Definitions {
  years: List<Year>,
  gaps: GapRules,
  lost_after_days: Count,  // The most days that a spell with an open stay may go without contact.
  milestone_months: List<Months> = [6],
}

pub Definitions is Json

pub type Ledger {
  periods: List<Period>,
  milestone_months: List<Months>,
  gaps: GapRules,
  cutoff: Cutoff,
  people: List<History>,
  publications: List<Publication> = [],
}
  // Each day is in one period, and no person or milestone is listed twice.
  claim is_calendar(@periods)
  claim every j in 0..@people.size {
    every i in 0..j { @people[i].person < @people[j].person }
  }
  claim every i in 1..@milestone_months.size { @milestone_months[i - 1] < @milestone_months[i] }

  // Each publication is of a different one of the years.
  claim every publication in @publications { @periods.has(publication.figures.period) }
  claim every j in 0..@publications.size {
    every i in 0..j { @publications[i].year != @publications[j].year }
  }

// One period's line of the report.
pub data Figures {
  period: Period,
  people_housed: Int,
  nights_housed: Int,
  nights_bridged: Int,
  nights_unconfirmed: Int,
  milestones: List<Tally>,
}

// How many people had each outcome for one milestone.
pub data Tally { months: Months, reached: Int, fell_short: Int, lost_contact: Int, too_recent: Int }

data Records { stays: List<Stay> = [], check_ins: List<CheckIn> = [] }

// Uses only what's dated `as_of` or earlier. The records may come in any order.
pub fn Ledger.new(
  definitions: Definitions,
  all_stays: [Stay],
  check_ins: [CheckIn],
  as_of: Date,
) -> Ledger fails BadYears | ClashingStays | UnknownReason {
  // Each person's history rests on all of their own records, and on nobody else's.
  claim if succeeds {
    every history in result.people {
      history.rests_on(
        stays_of(history.person, all_stays),
        check_ins_of(history.person, check_ins),
        definitions.gaps,
        as_of.day_number(),
      )
    }
  }

  // Nobody is left out.
  claim if succeeds {
    (every stay in all_stays { result.lists(stay.person) })
      and every check_in in check_ins { result.lists(check_in.person) }
  }

  // It's judged by the definitions that were given.
  claim if succeeds {
    has_just(result.periods, definitions.years)
      and result.publications.is_empty()
      and identical(result.gaps, definitions.gaps)
      and result.cutoff.as_of == as_of.day_number()
      and result.cutoff.lost_after_days == definitions.lost_after_days
      and every months: Months {
        result.milestone_months.has(months) == definitions.milestone_months.has(months)
      }
  }

  claim succeeds
    == (are_valid(definitions.years)
      and not has_clash(all_stays, as_of.day_number())
      and not has_unknown_reason(all_stays, definitions.gaps, as_of.day_number()))

  periods = calendar.periods(definitions.years)
  cutoff = Cutoff { as_of: as_of.day_number(), lost_after_days: definitions.lost_after_days }
  var milestone_months = definitions.milestone_months.sorted()
  milestone_months.dedup()

  by_person = group(all_stays, check_ins)
  refuse_clashes(by_person, cutoff.as_of)

  var people = List<History>()
  for person, own in by_person {
    people.push(History.new(person, own.stays, own.check_ins, definitions.gaps, cutoff.as_of))
  }

  people.sort_by(each_person => each_person.person[..])
  Ledger { periods, milestone_months, gaps: definitions.gaps, cutoff, people }
}

spec fn Ledger.lists(self, person: Str) -> Bool {
  any history in @people { history.person == person }
}

fn group(all_stays: [Stay], check_ins: [CheckIn]) -> Map<Text, Records> {
  claim every person, own in result {
    own.stays == stays_of(person, all_stays) and own.check_ins == check_ins_of(person, check_ins)
  }

  claim every stay in all_stays { result.has(stay.person) }
  claim every check_in in check_ins { result.has(check_in.person) }

  var by_person = Map<Text, Records>()
  for at, stay in all_stays {
    invariant every person, own in by_person {
      own.stays == stays_of(person, all_stays[..at]) and own.check_ins.is_empty()
    }

    invariant every done in all_stays[..at] { by_person.has(done.person) }

    by_person.get_or_insert(stay.person, Records {}).stays.push(stay)
  }

  for at, check_in in check_ins {
    invariant every person, own in by_person {
      own.stays == stays_of(person, all_stays)
        and own.check_ins == check_ins_of(person, check_ins[..at])
    }

    invariant every stay in all_stays { by_person.has(stay.person) }
    invariant every done in check_ins[..at] { by_person.has(done.person) }

    by_person.get_or_insert(check_in.person, Records {}).check_ins.push(check_in)
  }

  by_person
}

// Names everyone's clashes at once, so that staff can mend them all in one pass.
fn refuse_clashes(by_person: Map<Text, Records>, as_of: Day) fails ClashingStays {
  claim succeeds == every _, own in by_person { not has_clash(own.stays, as_of) }

  var found = List<Clash>()
  for _, own in by_person { found.append(clashes.find(own.stays, as_of)) }
  if found.is_empty() { return }

  found.sort_by(clash => (clash.person[..], clash.program[..], clash.move_in))
  fail ClashingStays { clashes: found }
}

pub fn Ledger.as_of(self) -> Date { Date.from_day_number(@cutoff.as_of) }

// Has figures for every reporting year in order, and for any time outside them that has some. A
// published year's are as they were published.
pub fn Ledger.report(self) -> List<Figures> {
  claim if @publications.is_empty() { result == @restated_report() }

  // Whatever the records now say, each published year has its own row, and no other row changes.
  claim every publication in @publications { result.has(publication.figures) }
  claim result.size == @restated_report().size
  claim every at, row in @restated_report() {
    result[at].period == row.period
      and (result[at] == row or is_published_in(@publications, row.period))
  }

  @restated_report().map(row => @publication_of(row.period)?.figures else row)
}

// The report as the records give it now, whatever has been published.
fn Ledger.restated_report(self) -> List<Figures> {
  // Each row has the figures of one of the periods, and no day is in two rows.
  claim every row in result { @periods.has(row.period) and @is_right(row) }
  claim every j in 0..result.size {
    every i in 0..j { result[i].period.last < result[j].period.first }
  }

  // Only time outside the years is left out, and only if nobody has a night or an outcome in it.
  claim every period in @periods {
    (any row in result { row.period == period }) or (period.year is none and @is_quiet(period))
  }

  // Added up, the rows have each night once, and each person once for a milestone that they
  // reached.
  claim result.sum(row => row.nights_housed) == nights_of(@people, earliest_day, latest_day + 1)
  claim every at, months in @milestone_months {
    result.sum(row => reached_in(row, at)) == people_reaching(@people, months)
  }

  rows = @periods.map(period => @report_row(period))
  proof @rows_add_up(rows)
  worth_showing(rows)
}

// The check-ins that fell in no stay. They confirm no night, and usually point to a wrong record.
pub fn Ledger.unmatched_check_ins(self) -> List<CheckIn> {
  @people.flat_map(
    person => person.unmatched.sorted_by(check_in => (check_in.date, check_in.program[..]))
  )
}

fn Ledger.report_row(self, period: Period) -> Figures {
  claim result.period == period and @is_right(result)

  Figures {
    period,
    people_housed: @people.count(person => person.nights_housed(period) > 0),
    nights_housed: @people.sum(person => person.nights_housed(period)),
    nights_bridged: @people.sum(person => person.nights_bridged(period)),
    nights_unconfirmed: @people.sum(person => person.nights_unconfirmed(period)),
    milestones: @milestone_months.map(months => @tally(period, months)),
  }
}

fn Ledger.tally(self, period: Period, months: Months) -> Tally {
  // Each person is counted under the one outcome that the period reports for them, if any.
  claim result.months == months and is_tally_of(result, @people, period, @cutoff)

  var tally = Tally { months, reached: 0, fell_short: 0, lost_contact: 0, too_recent: 0 }
  for at, person in @people {
    invariant is_tally_of(tally, @people[..at], period, @cutoff)

    attempt = reported_in(period, person.spells, months, @cutoff) else continue
    match attempt.outcome {
      :reached => tally.reached += 1
      :fell_short => tally.fell_short += 1
      :lost_contact => tally.lost_contact += 1
      :too_recent => tally.too_recent += 1
    }
  }

  tally
}

pub fn Tally.total(self) -> Int { @reached + @fell_short + @lost_contact + @too_recent }

fn worth_showing(rows: [Figures]) -> List<Figures> {
  claim result == rows.filter(needs_row)

  rows.filter(figures => figures.period.year is not none or not figures.is_empty())
}

fn Figures.is_empty(self) -> Bool {
  @nights_housed == 0
    and @nights_bridged == 0
    and @nights_unconfirmed == 0
    and @milestones.all(tally => tally.total() == 0)
}
