// The audit trail: the rows, person by person, that add up to the report's figures.
part of housed

// As much of one spell as is in one period: the nights from `from` up to, but not including,
// `until`.
pub data SpellPart {
  person: Text,
  period: Period,
  spell_start: Date,
  from: Date,
  until: Date,
  nights_housed: Int,
  nights_bridged: Int,
}

// One person who is counted in one Tally, and the dates that decided their outcome.
pub data Finding {
  person: Text,
  period: Period,
  months: Months,
  outcome: Outcome,
  spell_start: Date,
  milestone_date: Date?,  // This is none only if it's after the year 9999.
  last_evidence: Date,
}

// Every spell, cut at the years' boundaries, in order of person and date.
pub fn Ledger.spell_parts(self) -> List<SpellPart> {
  var parts = List<SpellPart>()
  for person in @people {
    for spell in person.spells {
      for period in @periods {
        // A spell with no confirmed night yet is listed where it began.
        length = period.nights_between(spell.from, spell.until)
        if length == 0 and not period.has(spell.from) { continue }

        from = max(spell.from, period.first)
        nights_housed = nights.count(spell.stretches, period)
        parts.push(SpellPart {
          person: person.person,
          period,
          spell_start: Date.from_day_number(spell.from),
          from: Date.from_day_number(from),
          until: Date.from_day_number(from + length),
          nights_housed,
          nights_bridged: length - nights_housed,
        })
      }
    }
  }

  parts
}

// Every outcome that the report counts, in order of period, milestone and person.
pub fn Ledger.findings(self) -> List<Finding> {
  var findings = List<Finding>()
  for period in @periods {
    for months in @milestone_months {
      for person in @people {
        attempt = reported_in(period, person.spells, months, @cutoff) else continue
        spell = person.spells[attempt.spell]
        findings.push(Finding {
          person: person.person,
          period,
          months,
          outcome: attempt.outcome,
          spell_start: Date.from_day_number(spell.from),
          milestone_date: milestones.due_day(spell.from, months)
            .map(due => Date.from_day_number(due)),
          last_evidence: Date.from_day_number(spell.until),
        })
      }
    }
  }

  findings
}
