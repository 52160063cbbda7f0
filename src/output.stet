// Writes a ledger's answers as text.
pub module

import time { Date }
import unicode
import ./calendar
import ./housed { Figures, Ledger, Period }

// The report, as two tables for people to read.
pub fn report(ledger: Ledger) -> Text {
  all_figures = ledger.report()
  var text =
    "As of {ledger.as_of()}\n\n{nights_table(all_figures)}\n{milestones_table(all_figures)}"

  unmatched = ledger.unmatched_check_ins().size
  if unmatched > 0 {
    text.add("\nCheck-ins that fell in no stay, and weren't used: {unmatched}\n")
  }

  text
}

fn nights_table(all_figures: [Figures]) -> Text {
  var rows: List<List<Text>> = [
    ["Year", "People housed", "Nights housed", "Nights bridged", "Nights unconfirmed"],
  ]
  for figures in all_figures {
    counts = [
      figures.people_housed,
      figures.nights_housed,
      figures.nights_bridged,
      figures.nights_unconfirmed,
    ]
    rows.push([title(figures.period)] + counts.map(count => count.with_commas()))
  }

  unicode.format_table(rows, [:left, :right, :right, :right, :right])
}

fn milestones_table(all_figures: [Figures]) -> Text {
  var rows: List<List<Text>> = [
    ["Year", "Months", "Reached", "Fell short", "Lost contact", "Too recent"],
  ]
  for figures in all_figures {
    for tally in figures.milestones {
      counts = [tally.months, tally.reached, tally.fell_short, tally.lost_contact, tally.too_recent]
      rows.push([title(figures.period)] + counts.map(count => count.with_commas()))
    }
  }

  unicode.format_table(rows, [:left, :right, :right, :right, :right, :right])
}

// A year's name, or else the dates of a time that's outside the years.
fn title(period: Period) -> Text {
  if period.year is some(name) { return name }

  first = Date.from_day_number(period.first)
  last = Date.from_day_number(period.last)
  if period.first == calendar.earliest_day { return "(up to {last})" }
  if period.last == calendar.latest_day { return "(from {first})" }
  "({first} to {last})"
}
