import random
import ./src/helpers { closed_stay, open_stay, seen, usual_gaps, year }

const header = "person,program,move_in,move_out,reason\n"

const definitions_json =
  `{"years": [{"name": "2025", "first_day": "2025-01-01", "last_day": "2025-12-31"}],`
    + `"gaps": {"max_nights": 7, "by_reason": {"hospital": 60, "eviction": 0}}, "lost_after_days": 90}`

fn refusal_of_stays(text: Str) -> Text {
  _ = stays(text) catch e { return "{e}" }
  "accepted"
}

test "stays are read by column name, without stray spaces" {
  text = "reason,move_out,move_in,note,program,person\r\n"
    + "hospital,2025-02-01,2025-01-01,x,flats, p1 \r\n,,2025-03-01,,flats,p1\r\n"
  expect stays(text)
    == [closed_stay("2025-01-01", "2025-02-01", reason: "hospital"), open_stay("2025-03-01")]
}

expect check_ins("person,program,date\np1,flats,2025-03-01\n") == [seen("2025-03-01")]
expect check_ins("person,program,date\n").is_empty()

test "a stay that makes no sense is refused" {
  (row, message) = each(
    ("p1,flats,2025-02-01,2025-01-31,", "move_out is before move_in"),
    ("p1,flats,2025-02-01,,eviction", "a stay with a reason needs a move_out"),
    ("p1,flats,2025-02-29,,", "move_in: must be a date, such as 2026-01-02"),
    (" ,flats,2025-02-01,,", "person: can't be blank"),
  )
  expect refusal_of_stays(header + row) == "{message}, on line 2"
}

test "a missing or misspelled column is refused" {
  expect refusal_of_stays("") == "person: there's no column with this name, on line 1"
  expect refusal_of_stays(
    "person,program,move_in,move_out,why\np1,flats,2025-02-01,2025-03-01,eviction"
  ).starts_with("reason: there's no column with this name")
}

test "definitions are read, and the milestone is six months unless they say" {
  expect definitions(definitions_json) == Definitions {
    years: [year("2025", "2025-01-01", "2025-12-31")],
    gaps: usual_gaps(),
    lost_after_days: 90,
    milestone_months: [6],
  }
}

test "a misspelled or impossible definition is refused" {
  (right, wrong) = each(
    ("by_reason", "by_reasons"),
    (": 60", ": -1"),
    (`"2025"`, `" "`),
    (`"hospital"`, `"eviction"`),
    ("90", `90, "milestone_months": [0]`),
  )
  expect definitions(definitions_json.replace(right, wrong)) fails json.Error { .. }
}

// A spreadsheet keeps these when an id is pasted from a web page or an email, and doesn't show
// them.
test "no kind of space around an id makes one person or program into two" {
  space = each(" ", "\t", "\u{a0}", "\u{2009}", "\u{202f}", "\u{3000}", "\u{200b}", "\u{feff}")
  ids = each("p1{space},flats", "{space}p1,flats", "p1,{space}flats{space}")
  expect stays("{header}{ids},2025-03-01,,\n") == [open_stay("2025-03-01")]
  expect check_ins("person,program,date\n{ids},2025-03-01\n") == [seen("2025-03-01")]
}

// What a caller gets from the lines of a file: its records, or the reason that it's refused.
fn reading_of(lines: [List<Text>], is_stays: Bool) -> Text {
  text = lines.map(cells => cells.join(",")).join("\n")
  (if is_stays { "{stays(text)}" } else { "{check_ins(text)}" }) catch e { "{e}" }
}

const extra_cells: List<Text> = [
  "id",
  " id ",
  "notes",
  "",
  " ",
  "Person",
  `"a, ""b"""`,
  "2025-13-01",
]

// Each starts with its header. Some of the rows are blank, and some are bad.
const stay_lines: List<Text> = [
  "person,program, move_in ,move_out,reason",
  "p1,flats,2025-01-01,2025-02-01,hospital",
  "p2,rooms,2025-03-01,,",
  ",,,,",
  ",,,,moved",
  "p1,flats,2025-02-29,,",
]

const check_in_lines: List<Text> = [
  "person,program,date", "p1,flats,2025-03-01", "p2,rooms,2025-04-01", ",,", "p1,flats,",
]

test "extra columns change no record and no refusal" (seed: u64) {
  var rng = random.new(seed)
  is_stays = rng.below(2) == 0
  samples = if is_stays { stay_lines } else { check_in_lines }
  var lines = List.filled_by(1 + rng.below(5), at => {
    samples[if at == 0 { 0 } else { 1 + rng.below(samples.size - 1) }].split(',')
      .map(cell => Text(cell))
  })

  plain = reading_of(lines, is_stays)
  for _ in 0..6 {
    column = rng.below(lines[0].size + 1)
    for edit cells in lines {
      cells.insert(column, extra_cells[rng.below(extra_cells.size)])
    }

    expect reading_of(lines, is_stays) == plain
  }
}

test "an extra cell may be of any length" {
  text = "notes,person,program,date,notes\n{"x".repeat(2 << 20)},p1,flats,2025-03-01,\n"
  expect check_ins(text) == [seen("2025-03-01")]
}

test "a bad row's line number counts the line breaks in extra columns" {
  lines = [
    "\u{feff}",
    `"case`,
    `notes",person,program,move_in,move_out,reason,"case`,
    `notes"`,
    `"two`,
    `lines",,,,,,`,
    "x,p1,flats,2025-02-01,2025-01-31,,y",
  ]
  expect refusal_of_stays(lines.join(each("\n", "\r\n"))) == "move_out is before move_in, on line 7"
}

test "a needed column is refused if it's there twice, even with spaces around its name" {
  name = each("person", "program", "move_in", "move_out", "reason")
  again = each("{name}", " {name}", "{name}\t", "\" {name} \"")
  rows = each("", "p1,p1,flats,2025-03-01,,\n")
  expect refusal_of_stays("\n{again},{header}{rows}") == "two columns have the same name, on line 2"
}

expect check_ins("person,program,date, date\n") fails csv.ParseError {
  line: 1,
  kind: :duplicate_column,
}

test "a row that's cut short or badly quoted is refused" {
  (row, kind) = each(
    ("p1,flats,2025-03-01", csv.ErrorKind.wrong_cell_count),
    ("p1,flats,2025-03-01,\"cut", csv.ErrorKind.unclosed_quote),
    ("p1,flats,2025-03-01,\"a\"b", csv.ErrorKind.text_after_quote),
  )
  text = "person,program,date,notes\n{row}{each("", "\n")}"
  expect check_ins(text) fails csv.ParseError(error) and error == csv.ParseError { line: 2, kind }
}
