// What publishing and correcting mean, for claims to use. None of it is run.
part of housed

// However the records have changed, no two periods claim one person's milestone, net of
// corrections.
pub proof fn is_claimed_once_net_of_corrections(
  ledger: Ledger,
  earlier: Period,
  later: Period,
  person: Str,
  months: Months,
) {
  require earlier.last < later.first, ledger.milestone_months.has(months)
  claim not (ledger.claims(ledger.corrections(), earlier, person, months)
      and ledger.claims(ledger.corrections(), later, person, months)) by {
    // Each claim is then one that today's records make, and they only make one.
    ledger.net_claims_are_restated(ledger.corrections(), earlier, person, months)

    // The same goes for the later period.
    ledger.net_claims_are_restated(ledger.corrections(), later, person, months)
  }
}

proof fn Ledger.net_claims_are_restated(
  self,
  corrections: [Correction],
  period: Period,
  person: Str,
  months: Months,
) {
  require @milestone_months.has(months),
    every publication in @publications { @is_up_to_date(publication, corrections) }
  claim if @claims(corrections, period, person, months) {
    @is_restated(:outcome(:reached), period, person, :milestone(months))
  }
}

spec fn Ledger.claims(
  self,
  corrections: [Correction],
  period: Period,
  person: Str,
  months: Months,
) -> Bool {
  if @publication_of(period) is some(publication) {
    net_value(publication, corrections, person, :milestone(months)) == :outcome(:reached)
  } else {
    @is_restated(:outcome(:reached), period, person, :milestone(months))
  }
}

spec fn is_published_in(publications: [Publication], period: Period) -> Bool {
  any publication in publications { publication.figures.period == period }
}

// It's the earliest year that hasn't been published, and it's over.
spec fn Ledger.is_next_to_publish(self, year: Str) -> Bool {
  any period in @periods {
    period.year == year and period.last < @cutoff.as_of and every other in @periods {
      if other.year is some(name) and other.first <= period.first {
        (any publication in @publications { publication.year == name }) == (other != period)
      }
    }
  }
}

// The published years are still the earliest, and the latest publication's cut-off and rules hold.
spec fn Ledger.follows_on_from(self, publications: [Publication]) -> Bool {
  latest = publications.last() else return true
  latest.as_of.day_number() <= @cutoff.as_of
    and latest.rules.milestone_months == @milestone_months
    and latest.rules.lost_after_days == @cutoff.lost_after_days
    and latest.rules.gaps.max_nights == @gaps.max_nights
    and (every reason, limit in latest.rules.gaps.by_reason {
      @gaps.by_reason.get(reason) == limit
    })
    and every publication in publications {
      @periods.has(publication.figures.period) and every period in @periods {
        if period.year is not none and period.first < publication.figures.period.first {
          is_published_in(publications, period)
        }
      }
    }
}

spec fn Ledger.has_figure(self, figure: Figure) -> Bool {
  if figure is :milestone(months) { @milestone_months.has(months) } else { true }
}

// It's this person's part of the period's row, in a run with no publication file.
spec fn Ledger.is_restated(
  self,
  value: Value,
  period: Period,
  person: Str,
  figure: Figure,
) -> Bool {
  (@lists(person) or is_nothing(value, figure)) and every history in @people {
    if history.person == person { is_share_of(value, history, period, figure, @cutoff) }
  }
}

spec fn is_nothing(value: Value, figure: Figure) -> Bool {
  if figure is :milestone(_) { value == :outcome(none) } else { value == :nights(0) }
}

spec fn is_share_of(
  value: Value,
  history: History,
  period: Period,
  figure: Figure,
  cutoff: Cutoff,
) -> Bool {
  match figure {
    :nights_housed => value is :nights(count)
      and count == housed_between(history.stretches, period.first, period.last + 1)
    :nights_bridged => value == :nights(history.nights_bridged(period))
    :nights_unconfirmed => value == :nights(history.nights_unconfirmed(period))
    :milestone(months) =>
      value == :outcome(reported_in(period, history.spells, months, cutoff)?.outcome)
  }
}

// A person's figure in a published year, once these corrections have been made in turn.
spec fn net_value(
  publication: Publication,
  corrections: [Correction],
  person: Str,
  figure: Figure,
) -> Value {
  corrections.last_where(correction => is_about(correction, publication.year, person, figure))?.now
    else value_in(publication.people, person, figure)
}

spec fn is_about(correction: Correction, year: Str, person: Str, figure: Figure) -> Bool {
  correction.year == year and correction.person == person and correction.figure == figure
}

// Net of these corrections, the year says about everyone what a run with no publication file would.
spec fn Ledger.is_up_to_date(self, publication: Publication, corrections: [Correction]) -> Bool {
  every person: Text {
    every figure: Figure {
      if @has_figure(figure) {
        @is_restated(
          net_value(publication, corrections, person, figure),
          publication.figures.period,
          person,
          figure,
        )
      }
    }
  }
}

// It's a real change, from what was last published to what the records now say.
spec fn Ledger.is_due(
  self,
  correction: Correction,
  publication: Publication,
  earlier: [Correction],
) -> Bool {
  correction.year == publication.year
    and correction.reported_in is none
    and @has_figure(correction.figure)
    and correction.was != correction.now
    and correction.was == net_value(publication, earlier, correction.person, correction.figure)
    and @is_restated(
      correction.now, publication.figures.period, correction.person, correction.figure,
    )
}

spec fn Ledger.misses_none(
  self,
  found: [Correction],
  publication: Publication,
  earlier: [Correction],
) -> Bool {
  every person: Text { @misses_none_of(person, found, publication, earlier) }
}

// Each of the person's figures is still right, or else has a correction among those found.
spec fn Ledger.misses_none_of(
  self,
  person: Str,
  found: [Correction],
  publication: Publication,
  earlier: [Correction],
) -> Bool {
  every figure: Figure {
    not @has_figure(figure)
      or @is_restated(
        net_value(publication, earlier, person, figure),
        publication.figures.period,
        person,
        figure,
      )
      or any correction in found { is_about(correction, publication.year, person, figure) }
  }
}

spec fn has_no_repeats(corrections: [Correction]) -> Bool {
  every j, later in corrections {
    every i in 0..j {
      not is_about(corrections[i], later.year, later.person, later.figure)
    }
  }
}
