// Writes a ledger's answers as text.
pub module

import json
import time { Date }
import unicode
import ./src/calendar
import ./src/checksum
import ./src/sheets { Sheet }
import ./housed {
  Correction, Figures, Ledger, NetChange, Period, Publications, PublishedYear, Tally,
}

const nights_headings: List<Text> = [
  "People housed", "Nights housed", "Nights bridged", "Nights unconfirmed",
]

const milestone_headings: List<Text> = [
  "Months", "Reached", "Fell short", "Lost contact", "Too recent",
]

// The report, as two tables for people to read, and two more if a published year has corrections.
pub fn report(ledger: Ledger) -> Text {
  report_rows = ledger.report()
  published = ledger.published_years()
  var text = "As of {ledger.as_of()}\n{published_lines(published)}\n"
  text.add("{nights_table(report_rows)}\n{milestones_table(report_rows)}")
  if not published.is_empty() { text.add("\n{corrections_section(ledger.net_changes())}") }

  unused = ledger.unmatched_check_ins().size
  if unused > 0 {
    text.add("\nCheck-ins that fell in no stay, and weren't used as evidence: {unused}\n")
  }

  text
}

// Every spell, cut at the years' boundaries, as CSV.
pub fn spells(ledger: Ledger) -> Text {
  var sheet =
    Sheet(["person", "year", "spell_start", "from", "until", "nights_housed", "nights_bridged"])
  for row in ledger.spell_parts() {
    sheet.write_row([
      row.person,
      title(row.period),
      "{row.spell_start}",
      "{row.from}",
      "{row.until}",
      "{row.nights_housed}",
      "{row.nights_bridged}",
    ])
  }

  sheet.into_text()
}

// Every outcome that the report counts, as CSV.
pub fn outcomes(ledger: Ledger) -> Text {
  var sheet =
    Sheet(["person", "year", "months", "outcome", "spell_start", "milestone_date", "last_evidence"])
  for row in ledger.findings() {
    milestone_date = row.milestone_date?.text() else ""
    sheet.write_row([
      row.person,
      title(row.period),
      "{row.months}",
      row.outcome.name,
      "{row.spell_start}",
      milestone_date,
      "{row.last_evidence}",
    ])
  }

  sheet.into_text()
}

// The check-ins that fell in no stay, as CSV.
pub fn unmatched(ledger: Ledger) -> Text {
  var sheet = Sheet(["person", "program", "date"])
  for row in ledger.unmatched_check_ins() {
    sheet.write_row([row.person, row.program, "{row.date}"])
  }

  sheet.into_text()
}

// Every correction to a published year, as CSV.
pub fn corrections(ledger: Ledger) -> Text {
  var sheet = Sheet(["person", "year", "reported_in", "figure", "was", "now"])
  for row in ledger.corrections() { write_correction(edit sheet, row) }
  sheet.into_text()
}

// The nights housed, split between the programs, as CSV.
pub fn programs(ledger: Ledger) -> Text {
  var sheet = Sheet(["year", "program", "people_housed", "nights_housed"])
  for row in ledger.program_figures() {
    sheet.write_row([title(row.period), row.program, "{row.people_housed}", "{row.nights_housed}"])
  }

  sheet.into_text()
}

// A publication file: a line of JSON, and then a line with its checksum.
pub fn publications(published: Publications) -> Text { checksum.added_to(json.encode(published)) }

fn write_correction(edit sheet: Sheet, row: Correction) {
  cells = [
    row.person,
    row.year,
    report_name(row.reported_in),
    "{row.figure}",
    "{row.was}",
    "{row.now}",
  ]

  // `write_row` would quote the whole row for the sake of "(new)", which is harmless. Of a new
  // correction's cells, only the person and the year can hold anything that isn't.
  if row.reported_in is none and sheets.are_plain(cells[..2]) {
    sheet.write_plain_row(cells)
  } else {
    sheet.write_row(cells)
  }
}

// These are laid out as a table so that a control character in a name is replaced, as it is below.
fn published_lines(published: [PublishedYear]) -> Text {
  lines: List<List<Text>> = published.map(year => ["{year.name} was published as of {year.as_of}"])
  unicode.format_table(lines, [:left])
}

fn nights_table(report_rows: [Figures]) -> Text {
  rows = report_rows.map(figures => {
    counts = [
      figures.people_housed,
      figures.nights_housed,
      figures.nights_bridged,
      figures.nights_unconfirmed,
    ]
    [title(figures.period)] + counts.map(count => count.with_commas())
  })

  lay_out(["Year"], nights_headings, rows)
}

fn milestones_table(report_rows: [Figures]) -> Text {
  rows = report_rows.flat_map(figures => figures.milestones.map(tally => {
    [title(figures.period), tally.months.with_commas()]
      + outcome_counts(tally).map(count => count.with_commas())
  }))

  lay_out(["Year"], milestone_headings, rows)
}

fn corrections_section(changes: [NetChange]) -> Text {
  if changes.is_empty() { return "Corrections: none\n" }
  "Corrections\n\n{net_nights_table(changes)}\n{net_milestones_table(changes)}"
}

fn net_nights_table(changes: [NetChange]) -> Text {
  rows = changes.filter_map(change => {
    net = try change.nights
    counts = [net.people_housed, net.nights_housed, net.nights_bridged, net.nights_unconfirmed]
    [change.year, report_name(change.reported_in)] + counts.map(signed)
  })

  lay_out(["Year", "Reported in"], nights_headings, rows)
}

fn net_milestones_table(changes: [NetChange]) -> Text {
  rows = changes.flat_map(change => change.milestones.map(tally => {
    [change.year, report_name(change.reported_in), tally.months.with_commas()]
      + outcome_counts(tally).map(signed)
  }))

  lay_out(["Year", "Reported in"], milestone_headings, rows)
}

fn outcome_counts(tally: Tally) -> [Int; 4] {
  [tally.reached, tally.fell_short, tally.lost_contact, tally.too_recent]
}

// The columns of names come first and are aligned left, and those of numbers are aligned right.
fn lay_out(names: [Text], numbers: [Text], rows: [List<Text>]) -> Text {
  alignments = names.map(_ => unicode.Align.left) + numbers.map(_ => unicode.Align.right)
  unicode.format_table([names + numbers] + rows, alignments)
}

fn signed(change: Int) -> Text {
  if change > 0 { "+{change.with_commas()}" } else { change.with_commas() }
}

fn report_name(reported_in: Text?) -> Text { reported_in else "(new)" }

// A year's name, or else the dates of a time that's outside the years.
fn title(period: Period) -> Text {
  if period.year is some(name) { return name }

  first = Date.from_day_number(period.first)
  last = Date.from_day_number(period.last)
  if period.first == calendar.earliest_day { return "(up to {last})" }
  if period.last == calendar.latest_day { return "(from {first})" }
  "({first} to {last})"
}
