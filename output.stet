// Writes a ledger's answers as text.
pub module

import csv
import time { Date }
import unicode
import ./src/calendar
import ./housed { Figures, Ledger, Period }

// The report, as two tables for people to read.
pub fn report(ledger: Ledger) -> Text {
  all_figures = ledger.report()
  var text =
    "As of {ledger.as_of()}\n\n{nights_table(all_figures)}\n{milestones_table(all_figures)}"

  unused = ledger.unmatched_check_ins().size
  if unused > 0 {
    text.add("\nCheck-ins that fell in no stay, and weren't used as evidence: {unused}\n")
  }

  text
}

// Every spell, cut at the years' boundaries, as CSV.
pub fn spells(ledger: Ledger) -> Text {
  var sheet =
    new_sheet(["person", "year", "spell_start", "from", "until", "nights_housed", "nights_bridged"])
  for row in ledger.spell_parts() {
    sheet.write_row([
      row.person,
      title(row.period),
      "{row.spell_start}",
      "{row.from}",
      "{row.until}",
      "{row.nights_housed}",
      "{row.nights_bridged}",
    ])
  }

  sheet.take_text()
}

// Every outcome that the report counts, as CSV.
pub fn outcomes(ledger: Ledger) -> Text {
  var sheet = new_sheet([
    "person", "year", "months", "outcome", "spell_start", "milestone_date", "last_evidence",
  ])
  for row in ledger.findings() {
    milestone_date = row.milestone_date?.text() else ""
    sheet.write_row([
      row.person,
      title(row.period),
      "{row.months}",
      row.outcome.name,
      "{row.spell_start}",
      milestone_date,
      "{row.last_evidence}",
    ])
  }

  sheet.take_text()
}

// The check-ins that fell in no stay, as CSV.
pub fn unmatched(ledger: Ledger) -> Text {
  var sheet = new_sheet(["person", "program", "date"])
  for row in ledger.unmatched_check_ins() {
    sheet.write_row([row.person, row.program, "{row.date}"])
  }

  sheet.take_text()
}

// An auditor will open these in a spreadsheet, which mustn't run an id as a formula.
fn new_sheet(header: [Text]) -> csv.Writer {
  var sheet = csv.Writer.for_people(',', line_ending: :lf)
  sheet.write_row(header)
  sheet
}

fn nights_table(all_figures: [Figures]) -> Text {
  var rows: List<List<Text>> = [
    ["Year", "People housed", "Nights housed", "Nights bridged", "Nights unconfirmed"],
  ]
  for figures in all_figures {
    counts = [
      figures.people_housed,
      figures.nights_housed,
      figures.nights_bridged,
      figures.nights_unconfirmed,
    ]
    rows.push([title(figures.period)] + counts.map(count => count.with_commas()))
  }

  unicode.format_table(rows, [:left, :right, :right, :right, :right])
}

fn milestones_table(all_figures: [Figures]) -> Text {
  var rows: List<List<Text>> = [
    ["Year", "Months", "Reached", "Fell short", "Lost contact", "Too recent"],
  ]
  for figures in all_figures {
    for tally in figures.milestones {
      counts = [tally.months, tally.reached, tally.fell_short, tally.lost_contact, tally.too_recent]
      rows.push([title(figures.period)] + counts.map(count => count.with_commas()))
    }
  }

  unicode.format_table(rows, [:left, :right, :right, :right, :right, :right])
}

// A year's name, or else the dates of a time that's outside the years.
fn title(period: Period) -> Text {
  if period.year is some(name) { return name }

  first = Date.from_day_number(period.first)
  last = Date.from_day_number(period.last)
  if period.first == calendar.earliest_day { return "(up to {last})" }
  if period.last == calendar.latest_day { return "(from {first})" }
  "({first} to {last})"
}
