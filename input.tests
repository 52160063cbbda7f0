import ./src/helpers { closed_stay, open_stay, seen, usual_gaps, year }

const header = "person,program,move_in,move_out,reason\n"

const definitions_json =
  `{"years": [{"name": "2025", "first_day": "2025-01-01", "last_day": "2025-12-31"}],`
    + `"gaps": {"max_nights": 7, "by_reason": {"hospital": 60, "eviction": 0}}, "lost_after_days": 90}`

fn refusal_of_stays(text: Str) -> Text {
  _ = stays(text) catch e { return "{e}" }
  "accepted"
}

test "stays are read by column name, without stray spaces" {
  text = "reason,move_out,move_in,note,program,person\r\n"
    + "hospital,2025-02-01,2025-01-01,x,flats, p1 \r\n,,2025-03-01,,flats,p1\r\n"
  expect stays(text)
    == [closed_stay("2025-01-01", "2025-02-01", reason: "hospital"), open_stay("2025-03-01")]
}

expect check_ins("person,program,date\np1,flats,2025-03-01\n") == [seen("2025-03-01")]
expect check_ins("person,program,date\n").is_empty()

test "a stay that makes no sense is refused" {
  (row, message) = each(
    ("p1,flats,2025-02-01,2025-01-31,", "move_out is before move_in"),
    ("p1,flats,2025-02-01,,eviction", "a stay with a reason needs a move_out"),
    ("p1,flats,2025-02-29,,", "move_in: must be a date, such as 2026-01-02"),
    (" ,flats,2025-02-01,,", "person: can't be blank"),
  )
  expect refusal_of_stays(header + row) == "{message}, on line 2"
}

test "a missing or misspelled column is refused" {
  expect refusal_of_stays("") == "person: there's no column with this name, on line 1"
  expect refusal_of_stays(
    "person,program,move_in,move_out,why\np1,flats,2025-02-01,2025-03-01,eviction"
  ).starts_with("reason: there's no column with this name")
}

test "definitions are read, and the milestone is six months unless they say" {
  expect definitions(definitions_json) == Definitions {
    years: [year("2025", "2025-01-01", "2025-12-31")],
    gaps: usual_gaps(),
    lost_after_days: 90,
    milestone_months: [6],
  }
}

test "a misspelled or impossible definition is refused" {
  (right, wrong) = each(
    ("by_reason", "by_reasons"),
    (": 60", ": -1"),
    (`"2025"`, `" "`),
    (`"hospital"`, `"eviction"`),
    ("90", `90, "milestone_months": [0]`),
  )
  expect definitions(definitions_json.replace(right, wrong)) fails json.Error { .. }
}

// A spreadsheet keeps these when an id is pasted from a web page or an email, and doesn't show
// them.
test "no kind of space around an id makes one person or program into two" {
  space = each(" ", "\t", "\u{a0}", "\u{2009}", "\u{202f}", "\u{3000}", "\u{200b}", "\u{feff}")
  ids = each("p1{space},flats", "{space}p1,flats", "p1,{space}flats{space}")
  expect stays("{header}{ids},2025-03-01,,\n") == [open_stay("2025-03-01")]
  expect check_ins("person,program,date\n{ids},2025-03-01\n") == [seen("2025-03-01")]
}
