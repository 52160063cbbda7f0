// Reads definitions from JSON, records from CSV, and publication files.
pub module

import csv
import json
import unicode
import ./src/checksum
import ./housed { CheckIn, Definitions, Id, Publications, Stay }

pub type DamagedFile = checksum.DamagedFile

// An unknown name is refused, so that a misspelled rule isn't quietly left out.
pub fn definitions(text: Str) -> Definitions fails json.Error {
  json.decode_strict<Definitions>(text)
}

// Every column has to be there, even if it's empty. Otherwise a misspelled header would leave every
// stay open, or every eviction bridged.
pub fn stays(text: Str) -> List<Stay> fails csv.ParseError | csv.RecordError {
  var rows = records<Stay>(text)
  for edit row in rows {
    row.person = trimmed(row.person)
    row.program = trimmed(row.program)
  }

  rows
}

pub fn check_ins(text: Str) -> List<CheckIn> fails csv.ParseError | csv.RecordError {
  var rows = records<CheckIn>(text)
  for edit row in rows {
    row.person = trimmed(row.person)
    row.program = trimmed(row.program)
  }

  rows
}

// Reads what `output.publications` wrote. It takes bytes, since a damaged file may not be text.
pub fn publications(file: [u8]) -> Publications fails DamagedFile | json.Error {
  json.decode_saved<Publications>(checksum.verified(file))
}

fn records<T: csv.Csv + Owned>(text: Str) -> List<T> {
  csv.decode<T>(text, ',', csv.RecordOptions { trim_cells: true })
}

// A stray space mustn't make one person into two, and `trim_cells` only knows the ASCII ones.
fn trimmed(id: Id) -> Id { unicode.trim_where(id, char => "{char}".is_blank()) }
