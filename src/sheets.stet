// Writes CSV for an auditor to open in a spreadsheet, which mustn't run an id as a formula.
import csv

// The rows are those in `earlier`, and then those in `writer`.
pub type Sheet { earlier: Text, writer: csv.Writer }

pub fn Sheet.new(first_row: [Text]) -> Sheet {
  var sheet = Sheet { earlier: "", writer: csv.Writer.for_people(',', line_ending: :lf) }
  sheet.write_row(first_row)
  sheet
}

// Escapes any cell that could run as a formula. One unusual cell can put the whole row in quotes.
pub fn Sheet.write_row(edit self, cells: [Text]) { @writer.write_row(cells) }

// Escapes nothing, so the caller has to know that every cell is harmless.
pub fn Sheet.write_plain_row(edit self, cells: [Text]) {
  @earlier.add(@writer.take_text())
  csv.add_exact_row(edit @earlier, cells, ',', line_ending: :lf)
}

pub fn Sheet.into_text(take self) -> Text {
  // Most sheets have no plain rows, and needn't be copied.
  if @earlier.is_empty() { return @writer.take_text() }

  @earlier.add(@writer.take_text())
  @earlier
}

// Whether `write_row` would write these cells as they are, with nothing escaped or quoted.
pub fn are_plain(cells: [Text]) -> Bool {
  Sheet(cells).into_text().strip_suffix("\n") == cells.join(",")
}
