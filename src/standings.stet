// What a publication keeps about each person: their nights, and their rows of the audit trail.
part of housed

// One person's share of one year.
data Standing {
  nights_housed: Int,
  nights_bridged: Int,
  nights_unconfirmed: Int,
  spells: List<SpellCells>,
  outcomes: List<FindingCells>,
}

// The fields of a SpellPart and of a Finding, after the person and the period. Leaving out those
// two, and the fields' names, makes a publication less than half as large.
type SpellCells = (Date, Date, Date, Int, Int)
type FindingCells = (Months, Outcome, Date, Date?, Date)

// Everyone who has anything in the period by today's records, in order of person.
fn Ledger.standings(self, period: Period) -> Map<Text, Standing> {
  claim every person: Text {
    every figure: Figure {
      if @has_figure(figure) {
        @is_restated(value_in(result, person, figure), period, person, figure)
      }
    }
  }

  var standings = Map<Text, Standing>()
  for at, person in @people {
    invariant every listed, _ in standings {
      any done in @people[..at] { done.person == listed }
    }

    invariant every done in @people[..at] {
      every figure: Figure {
        if @has_figure(figure) {
          is_share_of(value_in(standings, done.person, figure), done, period, figure, @cutoff)
        }
      }
    }

    standing = @standing(person, period)
    if not standing.is_empty() { standings[person.person] = standing }
  }

  standings
}

fn Ledger.standing(self, person: History, period: Period) -> Standing {
  claim every figure: Figure {
    if @has_figure(figure) {
      is_share_of(result.value(figure), person, period, figure, @cutoff)
    }
  }

  Standing {
    nights_housed: person.nights_housed(period),
    nights_bridged: person.nights_bridged(period),
    nights_unconfirmed: person.nights_unconfirmed(period),
    spells: person.spells.filter_map(spell => spell_part(person.person, spell, period)?.cells()),
    outcomes: @milestone_months.filter_map(months => @finding(person, period, months)?.cells()),
  }
}

fn Standing.is_empty(self) -> Bool {
  @nights_housed == 0
    and @nights_bridged == 0
    and @nights_unconfirmed == 0
    and @spells.is_empty()
    and @outcomes.is_empty()
}

fn Standing.value(self, figure: Figure) -> Value {
  match figure {
    :nights_housed => :nights(@nights_housed)
    :nights_bridged => :nights(@nights_bridged)
    :nights_unconfirmed => :nights(@nights_unconfirmed)
    :milestone(months) => :outcome(@outcome(months))
  }
}

// Someone who isn't listed has no nights and no outcomes.
fn value_in(standings: Map<Text, Standing>, person: Str, figure: Figure) -> Value {
  if standings.get(person) is some(standing) { return standing.value(figure) }
  if figure is :milestone(_) { :outcome(none) } else { :nights(0) }
}

fn SpellPart.cells(self) -> SpellCells {
  (@spell_start, @from, @until, @nights_housed, @nights_bridged)
}

fn Publication.spell_parts(self) -> List<SpellPart> {
  period = @figures.period
  var parts = List<SpellPart>()
  for person, standing in @people {
    for (spell_start, from, until, nights_housed, nights_bridged) in standing.spells {
      parts.push(SpellPart {
        person,
        period,
        spell_start,
        from,
        until,
        nights_housed,
        nights_bridged,
      })
    }
  }

  parts
}

fn Finding.cells(self) -> FindingCells {
  (@months, @outcome, @spell_start, @milestone_date, @last_evidence)
}

fn Publication.findings(self, months: Months) -> List<Finding> {
  period = @figures.period
  @people.filter_map((person, standing) => {
    (_, outcome, spell_start, milestone_date, last_evidence) = try standing.finding_cells(months)
    Finding { person, period, months, outcome, spell_start, milestone_date, last_evidence }
  })
}

fn Standing.outcome(self, months: Months) -> Outcome? {
  (_, outcome, _, _, _) = try @finding_cells(months)
  outcome
}

fn Standing.finding_cells(self, months: Months) -> FindingCells? {
  @outcomes.first_where(((milestone, _, _, _, _)) => milestone == months)
}
