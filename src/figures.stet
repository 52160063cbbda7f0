// What the report's figures mean, for claims to use. None of it is run.
part of housed

// Bridged and unconfirmed nights aren't covered here, and are only tested.
spec fn Ledger.is_right(self, row: Figures) -> Bool {
  row.nights_housed == nights_of(@people, row.period.first, row.period.last + 1)
    and row.people_housed == @people.count(
      person => housed_between(person.stretches, row.period.first, row.period.last + 1) > 0
    )
    and row.milestones.size == @milestone_months.size
    and every at, tally in row.milestones {
      tally.months == @milestone_months[at] and is_tally_of(tally, @people, row.period, @cutoff)
    }
}

spec fn is_tally_of(tally: Tally, people: [History], period: Period, cutoff: Cutoff) -> Bool {
  tally.reached == people_with(:reached, people, period, tally.months, cutoff)
    and tally.fell_short == people_with(:fell_short, people, period, tally.months, cutoff)
    and tally.lost_contact == people_with(:lost_contact, people, period, tally.months, cutoff)
    and tally.too_recent == people_with(:too_recent, people, period, tally.months, cutoff)
}

// Nobody has a night housed or an outcome in the period.
spec fn Ledger.is_quiet(self, period: Period) -> Bool {
  nights_of(@people, period.first, period.last + 1) == 0 and every months in @milestone_months {
    every outcome: Outcome { people_with(outcome, @people, period, months, @cutoff) == 0 }
  }
}

spec fn nights_of(people: [History], from: Int, until: Int) -> Int {
  people.sum(person => housed_between(person.stretches, from, until))
}

spec fn people_with(
  outcome: Outcome,
  people: [History],
  period: Period,
  months: Months,
  cutoff: Cutoff,
) -> Int {
  people.count(person => reported_in(period, person.spells, months, cutoff)?.outcome == outcome)
}

// How many the row says reached the milestone at this index.
spec fn reached_in(row: Figures, at: Int) -> Int { row.milestones.get(at)?.reached else 0 }

spec fn people_reaching(people: [History], months: Months) -> Int {
  people.count(person => any spell in person.spells { reaches(spell, months) })
}

spec fn is_published_in(publications: [Publication], period: Period) -> Bool {
  any publication in publications { publication.figures.period == period }
}

// It's the earliest year that hasn't been published, and it's over.
spec fn Ledger.is_next_to_publish(self, year: Str) -> Bool {
  any period in @periods {
    period.year == year and period.last < @cutoff.as_of and every other in @periods {
      if other.year is some(name) and other.first <= period.first {
        (any publication in @publications { publication.year == name }) == (other != period)
      }
    }
  }
}

// The published years are still the earliest, and the latest publication's cut-off and rules hold.
spec fn Ledger.follows_on_from(self, publications: [Publication]) -> Bool {
  latest = publications.last() else return true
  latest.as_of.day_number() <= @cutoff.as_of
    and latest.rules.milestone_months == @milestone_months
    and latest.rules.lost_after_days == @cutoff.lost_after_days
    and latest.rules.gaps.max_nights == @gaps.max_nights
    and (every reason, limit in latest.rules.gaps.by_reason {
      @gaps.by_reason.get(reason) == limit
    })
    and every publication in publications {
      @periods.has(publication.figures.period) and every period in @periods {
        if period.year is not none and period.first < publication.figures.period.first {
          is_published_in(publications, period)
        }
      }
    }
}
