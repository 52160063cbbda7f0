// A slow model of publishing. It keeps no figures and no corrections. It keeps the records of each
// run that published a year, and works everything out from those again. It calls none of the
// library's code, and imports only the types of its answers.
import housed { Correction, Figure, Figures, NetChange, NetNights, Tally, Value }
import ./rules { Person, Span, everyone_in, figures, findings, milestones, spans }
import ./worlds { World, people }

// One run's records, and what the model makes of them.
pub data Edition { world: World, everyone: List<Person> }

pub fn edition_of(world: World) -> Edition { Edition { world, everyone: everyone_in(world) } }

pub fn years_of(world: World) -> List<Span> {
  spans(world).filter(span => span.period.year is not none)
}

pub fn Edition.row(self, who: [Person], year: Span) -> Figures {
  figures(@world, who, year) else panic("a year always has a row")
}

fn Edition.values(self, at: Size, year: Span) -> List<(Figure, Value)> {
  alone = @everyone[at..at + 1]
  row = @row(alone, year)
  var values: List<(Figure, Value)> = [
    (:nights_housed, :nights(row.nights_housed)),
    (:nights_bridged, :nights(row.nights_bridged)),
    (:nights_unconfirmed, :nights(row.nights_unconfirmed)),
  ]
  for months in milestones(@world) {
    values.push(
      (:milestone(months), :outcome(findings(@world, alone, year, months).first()?.outcome))
    )
  }

  values
}

// Each publication brings all the earlier years up to date, so a run's corrections are where it
// differs from the run that published last.
pub fn corrections(
  before: Edition,
  after: Edition,
  year: Span,
  reported_in: Text?,
) -> List<Correction> {
  var found = List<Correction>()
  for at, person in people {
    restated = after.values(at, year)
    for place, (figure, was) in before.values(at, year) {
      now = restated[place].1
      if was != now {
        found.push(Correction { person, year: year.name(), reported_in, figure, was, now })
      }
    }
  }

  found
}

// Subtracts one run's row from the other's. `found` only decides which rows there are.
pub fn net_change(was: Figures, now: Figures, found: [Correction]) -> NetChange? {
  first = try found.first()
  var tallies = List<Tally>()
  for at, tally in now.milestones {
    if not found.any(row => row.figure == :milestone(tally.months)) { continue }
    tallies.push(Tally {
      months: tally.months,
      reached: tally.reached - was.milestones[at].reached,
      fell_short: tally.fell_short - was.milestones[at].fell_short,
      lost_contact: tally.lost_contact - was.milestones[at].lost_contact,
      too_recent: tally.too_recent - was.milestones[at].too_recent,
    })
  }

  nights = NetNights {
    people_housed: now.people_housed - was.people_housed,
    nights_housed: now.nights_housed - was.nights_housed,
    nights_bridged: now.nights_bridged - was.nights_bridged,
    nights_unconfirmed: now.nights_unconfirmed - was.nights_unconfirmed,
  }

  NetChange {
    year: first.year,
    reported_in: first.reported_in,
    nights: if found.any(row => row.now is :nights(_)) { nights } else { none },
    milestones: tallies,
  }
}
