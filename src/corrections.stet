// Finds where the records now differ from what has been published, person by person.
part of housed

// One of the things that a year says about a person.
pub type Figure = nights_housed | nights_bridged | nights_unconfirmed | milestone(Months)

pub Figure is Json

pub Figure is Shown {
  fn text(self) -> Text {
    match self {
      :nights_housed => "nights_housed"
      :nights_bridged => "nights_bridged"
      :nights_unconfirmed => "nights_unconfirmed"
      :milestone(months) => "{months}_months"
    }
  }
}

// A milestone's value is an outcome, or none if the year doesn't count the person for it.
pub type Value = nights(Int) | outcome(Outcome?)

pub Value is Json

pub Value is Shown {
  fn text(self) -> Text {
    match self {
      :nights(count) => "{count}"
      :outcome(outcome) => outcome?.name else ""
    }
  }
}

// A change to a published year. `was` is what was last published, earlier corrections included.
pub data Correction {
  person: Text,
  year: Text,
  // This is none for a new one, which the next year to be published will report.
  reported_in: Text?,
  figure: Figure,
  was: Value,
  now: Value,
}

// Every correction, in order of `reported_in` with the new ones last, and then of year, person and
// figure.
pub fn Ledger.corrections(self) -> List<Correction> {
  @published_corrections() + @new_corrections()
}

fn Ledger.published_corrections(self) -> List<Correction> {
  @publications.flat_map(publication => publication.corrections)
}

fn Ledger.new_corrections(self) -> List<Correction> {
  @publications.flat_map(publication => @new_corrections_to(publication))
}

fn Ledger.new_corrections_to(self, publication: Publication) -> List<Correction> {
  year = publication.year
  corrected = latest_values(@published_corrections(), year)
  restated = @standings(publication.figures.period)

  // Someone may be in just one of the three.
  var everyone = publication.people.keys() + corrected.keys().map(key => key.0) + restated.keys()
  everyone.sort()
  everyone.dedup()

  figures = @all_figures()
  var found = List<Correction>()
  for person in everyone {
    for figure in figures {
      was = corrected.get((person, figure)) else value_in(publication.people, person, figure)
      now = value_in(restated, person, figure)
      if was != now {
        found.push(Correction { person, year, reported_in: none, figure, was, now })
      }
    }
  }

  found
}

// What each of the year's corrected figures was last corrected to, by person and figure.
fn latest_values(corrections: [Correction], year: Str) -> Map<(Text, Figure), Value> {
  var values = Map<(Text, Figure), Value>()
  for correction in corrections {
    if correction.year == year {
      values[(correction.person, correction.figure)] = correction.now
    }
  }

  values
}

fn Ledger.all_figures(self) -> List<Figure> {
  [Figure.nights_housed, :nights_bridged, :nights_unconfirmed]
    + @milestone_months.map(months => Figure.milestone(months))
}
