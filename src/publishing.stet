// Publishes a year, so that later runs report it as it was.
part of housed

// Every year that has been published, earliest first. It's what a publication file holds.
pub type Publications { years: List<Publication> } where years.size > 0
  // allow(slow-guard): there's just one for each year.
  claim every j in 0..@years.size {
    every i in 0..j { @years[i].year != @years[j].year }
  }

// Save it through output.stet and input.stet, which add a checksum and verify it.
pub Publications is Json { is_saved = true }

// One year, as the run that published it reported it.
data Publication {
  year: Text,
  as_of: Date,
  rules: Rules,
  figures: Figures,
  people: Map<Text, Standing>,
  corrections: List<Correction>,  // Those that were new in that run, which are to earlier years.
} where figures.period.year == year

// A published year's name, and the cut-off of the run that published it.
pub data PublishedYear { name: Text, as_of: Date }

pub type CannotPublish =
  | no_such_year(Text)
  | already_published(Text)
  | out_of_turn(year: Text, earliest: Text)
  | not_over(year: Text, last_day: Date)

pub CannotPublish is Shown {
  fn text(self) -> Text {
    match self {
      :no_such_year(year) => "the definitions have no year named {year}"
      :already_published(year) => "the year {year} has already been published"
      :out_of_turn(year, earliest) => "the year {year} can't be published before {earliest}"
      :not_over(year, last_day) => "the year {year} needs a cut-off after its last day, {last_day}"
    }
  }
}

// Returns the earlier publications and this one. Years are published one at a time, in order.
pub fn Ledger.publish(self, year: Str) -> Publications fails CannotPublish {
  claim succeeds == @is_next_to_publish(year)

  // Nothing that was published before changes.
  claim if succeeds {
    result.years.size == @publications.size + 1
      and identical(result.years[..@publications.size], @publications)
  }

  // The year is published as this run reports it.
  claim if succeeds and result.years.last() is some(latest) {
    latest.year == year
      and latest.as_of.day_number() == @cutoff.as_of
      and @periods.has(latest.figures.period)
      and @is_right(latest.figures)
      and latest.rules.milestone_months == @milestone_months
      and latest.rules.lost_after_days == @cutoff.lost_after_days
      and latest.rules.gaps == @gaps
  }

  // It needs no correction yet, and it reports every correction that was new.
  claim if succeeds and result.years.last() is some(latest) {
    @is_up_to_date(latest, [])
      and latest.corrections
        == @new_corrections().map(new => Correction { ..new, reported_in: year })
  }

  period = @period_to_publish(year)
  publication = Publication {
    year,
    as_of: @as_of(),
    rules: @rules(),
    figures: @report_row(period),
    people: @standings(period),
    corrections: @new_corrections().map(new => Correction { ..new, reported_in: year }),
  }

  Publications { years: @publications + [publication] }
}

fn Ledger.period_to_publish(self, year: Str) -> Period fails CannotPublish {
  claim succeeds == @is_next_to_publish(year)
  claim if succeeds {
    @periods.has(result) and result.year == year and not @is_published(year)
  }

  if @is_published(year) { fail :already_published(year) }

  at = @periods.find_where(period => period.year == year) else fail :no_such_year(year)
  for earlier in @periods[..at] {
    if earlier.year is some(name) and not @is_published(name) { fail :out_of_turn(year, name) }
  }

  period = @periods[at]
  if @cutoff.as_of <= period.last { fail :not_over(year, Date.from_day_number(period.last)) }
  period
}

// Returns a ledger that reports the published years as they were published. Its cut-off can't be
// before the latest publication's, and its definitions have to judge those years in the same way.
pub fn Ledger.with_published(take self, take published: Publications) -> Ledger fails Mismatch {
  claim succeeds == (old self).follows_on_from(old published.years)
  claim if succeeds {
    identical(result, Ledger { ..old self, publications: old published.years })
  }

  latest = published.years[published.years.size - 1]
  if @as_of() < latest.as_of { fail :earlier_cutoff(latest.as_of) }
  @refuse_changed_years(published.years)
  @refuse_changed_rules(latest.rules)

  @publications = published.years
  self
}

pub fn Ledger.published_years(self) -> List<PublishedYear> {
  @publications.map(publication => PublishedYear {
    name: publication.year,
    as_of: publication.as_of,
  })
}

fn Ledger.is_published(self, year: Str) -> Bool {
  @publications.any(publication => publication.year == year)
}

fn Ledger.publication_of(self, period: Period) -> read Publication? {
  @publications.first_where(publication => publication.figures.period == period)
}
