// What a publication keeps about each person: their nights, and their rows of the audit trail.
part of housed

// One person's share of one year.
data Standing {
  nights_housed: Int,
  nights_bridged: Int,
  nights_unconfirmed: Int,
  spells: List<SpellCells>,
  outcomes: List<FindingCells>,
}

// The fields of a SpellPart and of a Finding, after the person and the period. Leaving out those
// two, and the fields' names, makes a publication less than half as large.
type SpellCells = (Date, Date, Date, Int, Int)
type FindingCells = (Months, Outcome, Date, Date?, Date)

// Everyone who has anything in the period by today's records, in order of person.
fn Ledger.standings(self, period: Period) -> Map<Text, Standing> {
  var standings = Map<Text, Standing>()
  for person in @people {
    standing = @standing(person, period)
    if not standing.is_empty() { standings[person.person] = standing }
  }

  standings
}

fn Ledger.standing(self, person: History, period: Period) -> Standing {
  Standing {
    nights_housed: person.nights_housed(period),
    nights_bridged: person.nights_bridged(period),
    nights_unconfirmed: person.nights_unconfirmed(period),
    spells: person.spells.filter_map(spell => spell_part(person.person, spell, period)?.cells()),
    outcomes: @milestone_months.filter_map(months => @finding(person, period, months)?.cells()),
  }
}

fn Standing.is_empty(self) -> Bool {
  @nights_housed == 0
    and @nights_bridged == 0
    and @nights_unconfirmed == 0
    and @spells.is_empty()
    and @outcomes.is_empty()
}

// Someone who isn't listed has no nights and no outcomes.
fn value_in(standings: Map<Text, Standing>, person: Str, figure: Figure) -> Value {
  standing = standings.get(person)
  match figure {
    :nights_housed => :nights(standing?.nights_housed else 0)
    :nights_bridged => :nights(standing?.nights_bridged else 0)
    :nights_unconfirmed => :nights(standing?.nights_unconfirmed else 0)
    :milestone(months) => :outcome(standing?.finding(months)?.1)
  }
}

fn SpellPart.cells(self) -> SpellCells {
  (@spell_start, @from, @until, @nights_housed, @nights_bridged)
}

fn Publication.spell_parts(self) -> List<SpellPart> {
  period = @figures.period
  var parts = List<SpellPart>()
  for person, standing in @people {
    for (spell_start, from, until, nights_housed, nights_bridged) in standing.spells {
      parts.push(SpellPart {
        person,
        period,
        spell_start,
        from,
        until,
        nights_housed,
        nights_bridged,
      })
    }
  }

  parts
}

fn Finding.cells(self) -> FindingCells {
  (@months, @outcome, @spell_start, @milestone_date, @last_evidence)
}

fn Publication.findings(self, months: Months) -> List<Finding> {
  period = @figures.period
  @people.filter_map((person, standing) => {
    (_, outcome, spell_start, milestone_date, last_evidence) = try standing.finding(months)
    Finding { person, period, months, outcome, spell_start, milestone_date, last_evidence }
  })
}

fn Standing.finding(self, months: Months) -> FindingCells? {
  @outcomes.first_where(cells => cells.0 == months)
}
