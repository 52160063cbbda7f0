// The audit trail: the rows, person by person, that add up to the report's figures.
part of housed

// As much of one spell as is in one period: the nights from `from` up to, but not including,
// `until`.
pub data SpellPart {
  person: Text,
  period: Period,
  spell_start: Date,
  from: Date,
  until: Date,
  nights_housed: Int,
  nights_bridged: Int,
}

// One person who is counted in one Tally, and the dates that decided their outcome.
pub data Finding {
  person: Text,
  period: Period,
  months: Months,
  outcome: Outcome,
  spell_start: Date,
  milestone_date: Date?,  // This is none only if it's after the year 9999.
  last_evidence: Date,
}

// Every spell, cut at the years' boundaries, in order of person and date. A published year's parts
// are as they were published.
pub fn Ledger.spell_parts(self) -> List<SpellPart> {
  unpublished = @periods.filter(period => @publication_of(period) is none)
  var parts = List<SpellPart>()
  for person in @people {
    for spell in person.spells {
      for period in unpublished {
        if spell_part(person.person, spell, period) is some(piece) { parts.push(piece) }
      }
    }
  }

  if @publications.is_empty() { return parts }

  for publication in @publications { parts.append(publication.spell_parts()) }
  parts.sort_by(piece => (piece.person[..], piece.from))
  parts
}

fn spell_part(person: Str, spell: Spell, period: Period) -> SpellPart? {
  // A spell with no confirmed night yet is listed where it began.
  length = period.nights_between(spell.from, spell.until)
  if length == 0 and not period.has(spell.from) { return none }

  from = max(spell.from, period.first)
  nights_housed = nights.count(spell.stretches, period)
  SpellPart {
    person,
    period,
    spell_start: Date.from_day_number(spell.from),
    from: Date.from_day_number(from),
    until: Date.from_day_number(from + length),
    nights_housed,
    nights_bridged: length - nights_housed,
  }
}

// Every outcome that the report counts, in order of period, milestone and person. A published
// year's are as they were published.
pub fn Ledger.findings(self) -> List<Finding> {
  var findings = List<Finding>()
  for period in @periods {
    for months in @milestone_months {
      if @publication_of(period) is some(publication) {
        findings.append(publication.findings(months))
        continue
      }

      for person in @people {
        if @finding(person, period, months) is some(finding) { findings.push(finding) }
      }
    }
  }

  findings
}

fn Ledger.finding(self, person: History, period: Period, months: Months) -> Finding? {
  attempt = try reported_in(period, person.spells, months, @cutoff)
  spell = person.spells[attempt.spell]
  Finding {
    person: person.person,
    period,
    months,
    outcome: attempt.outcome,
    spell_start: Date.from_day_number(spell.from),
    milestone_date: milestones.due_day(spell.from, months).map(due => Date.from_day_number(due)),
    last_evidence: Date.from_day_number(spell.until),
  }
}
