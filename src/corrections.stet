// Finds where the records now differ from what has been published, person by person.
part of housed

// One of the things that a year says about a person.
pub type Figure = nights_housed | nights_bridged | nights_unconfirmed | milestone(Months)

pub Figure is Json

pub Figure is Shown {
  fn text(self) -> Text {
    match self {
      :nights_housed => "nights_housed"
      :nights_bridged => "nights_bridged"
      :nights_unconfirmed => "nights_unconfirmed"
      :milestone(months) => "{months}_months"
    }
  }
}

// A milestone's value is an outcome, or none if the year doesn't count the person for it.
pub type Value = nights(Int) | outcome(Outcome?)

pub Value is Json

pub Value is Shown {
  fn text(self) -> Text {
    match self {
      :nights(count) => "{count}"
      :outcome(outcome) => outcome?.name else ""
    }
  }
}

// A change to a published year. `was` is what was last published, earlier corrections included.
pub data Correction {
  person: Text,
  year: Text,
  // This is none for a new one, which the next year to be published will report.
  reported_in: Text?,
  figure: Figure,
  was: Value,
  now: Value,
}

// Every correction, in order of `reported_in` with the new ones last, and then of year, person and
// figure.
pub fn Ledger.corrections(self) -> List<Correction> {
  // The published ones come first. That `published_corrections` finds them all is only tested.
  spec earlier = @published_corrections()
  claim earlier.size <= result.size and result[..earlier.size] == earlier

  // Each of the rest is a real change, and is listed once.
  claim every correction in result[earlier.size..] {
    any publication in @publications { @is_due(correction, publication, earlier) }
  }

  claim has_no_repeats(result[earlier.size..])

  // Once they've all been made, each person's figures are what they'd be with no publication file.
  claim every publication in @publications { @is_up_to_date(publication, result) }

  @published_corrections() + @new_corrections()
}

fn Ledger.published_corrections(self) -> List<Correction> {
  @publications.flat_map(publication => publication.corrections)
}

fn Ledger.new_corrections(self) -> List<Correction> {
  // None is made up, missed or reported twice.
  claim every correction in result {
    any publication in @publications { @is_due(correction, publication, @published_corrections()) }
  }

  claim every publication in @publications {
    @misses_none(result, publication, @published_corrections())
  }

  claim has_no_repeats(result)

  earlier = @published_corrections()
  var found = List<Correction>()
  for at, publication in @publications {
    invariant every correction in found {
      any done in @publications[..at] { @is_due(correction, done, earlier) }
    }

    invariant every done in @publications[..at] { @misses_none(found, done, earlier) }

    found.append(@new_corrections_to(publication, earlier))
  }

  found
}

fn Ledger.new_corrections_to(
  self,
  publication: Publication,
  earlier: [Correction],
) -> List<Correction> {
  claim every correction in result { @is_due(correction, publication, earlier) }
  claim @misses_none(result, publication, earlier), has_no_repeats(result)

  year = publication.year
  corrected = latest_values(earlier, year)
  restated = @standings(publication.figures.period)

  // Someone may be in just one of the three.
  everyone = sorted_without_repeats(
    publication.people.keys() + corrected.keys().map(key => key.0) + restated.keys()
  )
  kinds = @figure_kinds()
  var found = List<Correction>()
  for at, person in everyone {
    invariant every correction in found {
      @is_due(correction, publication, earlier) and everyone[..at].has(correction.person)
    }

    invariant every done in everyone[..at] { @misses_none_of(done, found, publication, earlier) }
    invariant has_no_repeats(found)

    found.append(kinds.filter_map(figure => {
      was = corrected.get((person, figure)) else value_in(publication.people, person, figure)
      now = value_in(restated, person, figure)
      if was == now { return none }
      Correction { person, year, reported_in: none, figure, was, now }
    }))
  }

  found
}

fn sorted_without_repeats(take people: List<Text>) -> List<Text> {
  claim every person: Text { result.has(person) == (old people).has(person) }
  claim every j in 0..result.size {
    every i in 0..j { result[i] < result[j] }
  }

  people.sort()
  people.dedup()
  people
}

// What each of the year's corrected figures was last corrected to, by person and figure.
fn latest_values(corrections: [Correction], year: Str) -> Map<(Text, Figure), Value> {
  claim every person: Text {
    every figure: Figure {
      result.get((person, figure))
        == corrections.last_where(correction => is_about(correction, year, person, figure))?.now
    }
  }

  var values = Map<(Text, Figure), Value>()
  for correction in corrections {
    if correction.year == year {
      values[(correction.person, correction.figure)] = correction.now
    }
  }

  values
}

// Each kind of figure that can be corrected, in the order that corrections are listed.
fn Ledger.figure_kinds(self) -> List<Figure> {
  claim every figure: Figure { result.has(figure) == @has_figure(figure) }
  claim every j in 0..result.size {
    every i in 0..j { result[i] != result[j] }
  }

  [Figure.nights_housed, :nights_bridged, :nights_unconfirmed]
    + @milestone_months.map(months => Figure.milestone(months))
}
