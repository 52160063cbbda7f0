// Reads definitions from JSON, and records from CSV.
pub module

import csv
import json
import ./housed { CheckIn, Definitions, Stay }

// An unknown name is refused, so that a misspelled rule isn't quietly left out.
pub fn definitions(text: Str) -> Definitions fails json.Error {
  json.decode_strict<Definitions>(text)
}

// Every column has to be there, even if it's empty. Otherwise a misspelled header would leave every
// stay open, or every eviction bridged.
pub fn stays(text: Str) -> List<Stay> fails csv.ParseError | csv.RecordError { records<Stay>(text) }

pub fn check_ins(text: Str) -> List<CheckIn> fails csv.ParseError | csv.RecordError {
  records<CheckIn>(text)
}

// Cells are trimmed, so that a stray space doesn't make one person into two.
fn records<T: csv.Csv + Owned>(text: Str) -> List<T> {
  csv.decode<T>(text, ',', csv.RecordOptions { trim_cells: true })
}
