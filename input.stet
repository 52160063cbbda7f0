// Reads definitions from JSON, records from CSV, and publication files.
pub module

import csv
import json
import system
import unicode
import ./src/checksum
import ./housed { CheckIn, Definitions, Id, Publications, Stay }

pub type DamagedFile = checksum.DamagedFile

const padding = ascii_set(" \t")  // What `trim_cells` removes.

// An unknown name is refused, so that a misspelled rule isn't quietly left out.
pub fn definitions(text: Str) -> Definitions fails json.Error {
  json.decode_strict<Definitions>(text)
}

// Every column has to be there, even if it's empty. Otherwise a misspelled header would leave every
// stay open, or every eviction bridged.
pub fn stays(text: Str) -> List<Stay> fails csv.ParseError | csv.RecordError {
  records<Stay>(text, (edit stay) => trim_ids(edit stay.person, edit stay.program))
}

pub fn check_ins(text: Str) -> List<CheckIn> fails csv.ParseError | csv.RecordError {
  records<CheckIn>(text, (edit check_in) => trim_ids(edit check_in.person, edit check_in.program))
}

// Reads what `output.publications` wrote. It takes bytes, since a damaged file may not be text.
pub fn publications(file: [u8]) -> Publications fails DamagedFile | json.Error {
  json.decode_saved<Publications>(checksum.verified(file))
}

// Extra columns may repeat a name, hold a note of any length, or fill a row that's otherwise blank.
// `csv.decode_with` would refuse the last, so this reads the rows one at a time.
fn records<T: csv.Csv + Owned>(text: Str, tidy: fn(edit T)) -> List<T> {
  trimming = csv.RecordOptions { trim_cells: true }
  options = csv.Options {
    header_rules: csv.HeaderRules { duplicate_names: :first },
    max_row_bytes: system.no_limit,
  }

  var reader = csv.named_line_reader_with(options), at = 0
  while reader.names.is_empty() and at < text.size { _ = read_line(edit reader, text, edit at) }
  columns = needed_columns<T>(reader)

  // This refuses a header that lacks a column, even if no row follows it.
  _ = csv.decode_with<T>(text[..at], options, records: trimming)

  var rows = List<T>()
  while at < text.size {
    if read_line(edit reader, text, edit at) and columns.any(column => reader.row[column] != "") {
      var row = reader.decode<T>(trimming)
      tidy(edit row)
      rows.push(row)
    }
  }

  rows
}

// Gives the reader the line that starts at `at`, and moves past it. Returns whether a row is ready.
fn read_line(edit reader: csv.LineReader, text: [u8], edit at: Int) -> Bool {
  line = text[at..].first_items(text[at..].find_or_end('\n') + 1)
  at += line.size
  var outcome = reader.add_line(line)
  if outcome is :need_input and at == text.size { outcome = reader.end() }
  if outcome is :invalid(kind) { fail csv.ParseError { line: reader.error_line(), kind } }
  outcome is :row
}

// Finds the columns that a T is read from. If one is there twice, nothing says which is true.
fn needed_columns<T: csv.Csv>(reader: csv.LineReader) -> List<Size> {
  names = reader.names.map(name => name.trim_chars(padding))
  csv.column_names<T>().filter_map(needed => {
    if names.count(name => name == needed) > 1 {
      fail csv.ParseError { line: reader.line, kind: :duplicate_column }
    }

    names.find(needed)
  })
}

// A stray space mustn't make one person into two, and `trim_cells` only knows the ASCII ones.
fn trim_ids(edit person: Id, edit program: Id) {
  person = trimmed(person)
  program = trimmed(program)
}

fn trimmed(id: Id) -> Id { unicode.trim_where(id, char => "{char}".is_blank()) }
