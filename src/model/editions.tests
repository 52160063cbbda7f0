// A slow model of publishing. It keeps no figures and no corrections. It keeps the records of each
// run that published a year, and works everything out from those again. It calls none of the
// library's code, and imports only the types of its answers.
import housed {
  Correction, Figure, Figures, Finding, NetChange, NetNights, PublishedYear, SpellPart, Tally,
  Value,
}
import ./rules { Person, Span, everyone_in, figures, findings, milestones, spans, spell_part }
import ./worlds { World, people, to_date }

// One run's records, and what the model makes of them.
pub data Edition { world: World, everyone: List<Person> }

pub fn edition_of(world: World) -> Edition { Edition { world, everyone: everyone_in(world) } }

pub fn years_of(world: World) -> List<Span> {
  spans(world).filter(span => span.period.year is not none)
}

// `published` has the run that published each of the first years, and `now` is a later run.
pub data Timeline { years: List<Span>, published: List<Edition>, now: Edition }

// The run whose answers are reported for a span.
fn Timeline.source_of(self, span: Span) -> read Edition {
  at = @years.find_where(year => year.period == span.period) else return @now
  @published.get(at) else @now
}

pub fn Timeline.report(self) -> List<Figures> {
  spans(@now.world).filter_map(span => {
    source = @source_of(span)
    figures(source.world, source.everyone, span)
  })
}

pub fn Timeline.findings(self) -> List<Finding> {
  spans(@now.world).flat_map(span => {
    source = @source_of(span)
    milestones(@now.world).flat_map(months => findings(source.world, source.everyone, span, months))
  })
}

pub fn Timeline.spell_parts(self) -> List<SpellPart> {
  var parts = people.map(_ => List<SpellPart>())
  for span in spans(@now.world) {
    for at, person in @source_of(span).everyone {
      parts[at].append(person.runs.filter_map(run => spell_part(person, run, span)))
    }
  }

  parts.flat_map(own => own)
}

pub fn Timeline.published_years(self) -> List<PublishedYear> {
  List.filled_by(@published.size, at => PublishedYear {
    name: @years[at].name(),
    as_of: to_date(@published[at].world.as_of),
  })
}

// Every correction, and what they net to.
pub fn Timeline.changes(self) -> (List<Correction>, List<NetChange>) {
  var all_found = List<Correction>(), net_changes = List<NetChange>()
  for at, before in @published {
    next = at + 1
    after = @published.get(next) else @now
    reported_in: Text? = if next < @published.size { @years[next].name() } else { none }
    for year in @years[..next] {
      found = corrections(before, after, year, reported_in)
      change = net_change(before.row(before.everyone, year), after.row(after.everyone, year), found)
      if change is some(net) { net_changes.push(net) }
      all_found.extend(found)
    }
  }

  (all_found, net_changes)
}

fn Edition.row(self, who: [Person], year: Span) -> Figures {
  figures(@world, who, year) else panic("a year always has a row")
}

fn Edition.values(self, at: Size, year: Span) -> List<(Figure, Value)> {
  alone = @everyone[at..at + 1]
  row = @row(alone, year)
  var values: List<(Figure, Value)> = [
    (:nights_housed, :nights(row.nights_housed)),
    (:nights_bridged, :nights(row.nights_bridged)),
    (:nights_unconfirmed, :nights(row.nights_unconfirmed)),
  ]
  for months in milestones(@world) {
    values.push(
      (:milestone(months), :outcome(findings(@world, alone, year, months).first()?.outcome))
    )
  }

  values
}

// Each publication brings all the earlier years up to date, so a run's corrections are where it
// differs from the run that published last.
fn corrections(
  before: Edition,
  after: Edition,
  year: Span,
  reported_in: Text?,
) -> List<Correction> {
  var found = List<Correction>()
  for at, person in people {
    restated = after.values(at, year)
    for place, (figure, was) in before.values(at, year) {
      now = restated[place].1
      if was != now {
        found.push(Correction { person, year: year.name(), reported_in, figure, was, now })
      }
    }
  }

  found
}

// Subtracts one run's row from the other's. `found` only decides which rows there are.
fn net_change(was: Figures, now: Figures, found: [Correction]) -> NetChange? {
  first = try found.first()
  var tallies = List<Tally>()
  for at, tally in now.milestones {
    if not found.any(row => row.figure == :milestone(tally.months)) { continue }
    tallies.push(Tally {
      months: tally.months,
      reached: tally.reached - was.milestones[at].reached,
      fell_short: tally.fell_short - was.milestones[at].fell_short,
      lost_contact: tally.lost_contact - was.milestones[at].lost_contact,
      too_recent: tally.too_recent - was.milestones[at].too_recent,
    })
  }

  nights = NetNights {
    people_housed: now.people_housed - was.people_housed,
    nights_housed: now.nights_housed - was.nights_housed,
    nights_bridged: now.nights_bridged - was.nights_bridged,
    nights_unconfirmed: now.nights_unconfirmed - was.nights_unconfirmed,
  }

  NetChange {
    year: first.year,
    reported_in: first.reported_in,
    nights: if found.any(row => row.now is :nights(_)) { nights } else { none },
    milestones: tallies,
  }
}
