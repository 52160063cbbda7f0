import ./src/helpers { closed_stay, date, ledger_of, open_stay, seen, two_years }
import ./housed { CheckIn, Definitions, Stay }

// With a single year, the tables are short.
fn ledger_for_2025(stays: [Stay], check_ins: [CheckIn] = [], as_of: Str = "2026-01-01") -> Ledger {
  ledger_of(stays, check_ins, as_of, Definitions { ..two_years(), years: two_years().years[1..] })
}

fn for_people(count: Size, prefix: Str, stay: Stay) -> List<Stay> {
  List.filled_by(count, number => Stay { ..stay, person: "{prefix}{number}" })
}

// No two figures are equal, so one that's printed under the wrong heading is noticed.
test "each figure is under its own heading" {
  stays = for_people(1, "reached", closed_stay("2025-01-01", "2025-03-01"))
    + for_people(1, "reached", closed_stay("2025-03-08", "2025-12-01"))
    + for_people(2, "short", closed_stay("2025-01-01", "2025-01-11"))
    + for_people(4, "lost", open_stay("2025-01-01"))
    + for_people(5, "recent", open_stay("2025-12-22"))
  expect report(ledger_for_2025(stays)).lines() == [
    "As of 2026-01-01",
    "",
    "Year  People housed  Nights housed  Nights bridged  Nights unconfirmed",
    "2025              3            347               7               1,510",
    "",
    "Year  Months  Reached  Fell short  Lost contact  Too recent",
    "2025       6        1           2             4           5",
  ]
}

test "every unmatched check-in is counted and listed, in order of date" {
  ledger =
    ledger_for_2025([], [seen("2025-03-01"), seen("2025-02-01", "rooms"), seen("2025-03-01")])
  expect report(ledger)
    .ends_with("\nCheck-ins that fell in no stay, and weren't used as evidence: 3\n")
  expect unmatched(ledger).lines()[1..]
    == ["p1,rooms,2025-02-01", "p1,flats,2025-03-01", "p1,flats,2025-03-01"]
}

// The writer for spreadsheets quotes this whole row, which changes nothing for a reader.
test "a milestone's date is left empty if it's past the end of the calendar" {
  expect outcomes(ledger_for_2025([open_stay("9999-12-01")], as_of: "9999-12-31")).lines()[1..]
    == [`"p1","(from 2026-01-01)","6","too_recent","9999-12-01","","9999-12-01"`]
}

fn corrected(before: [Stay], after: [Stay], check_ins: [CheckIn] = []) -> Ledger {
  ledger_for_2025(after, check_ins).with_published(ledger_for_2025(before).publish("2025"))
}

test "each net change is under its own heading, before the unmatched check-ins" {
  before = for_people(4, "lost", open_stay("2025-01-01"))
  after = for_people(1, "reached", closed_stay("2025-01-01", "2025-03-01"))
    + for_people(1, "reached", closed_stay("2025-03-08", "2025-12-01"))
    + for_people(2, "short", closed_stay("2025-01-01", "2025-01-11"))
    + for_people(5, "recent", open_stay("2025-12-22"))
  expect report(corrected(before, after, [seen("2025-03-01")])).lines() == [
    "As of 2026-01-01",
    "2025 was published as of 2026-01-01",
    "",
    "Year  People housed  Nights housed  Nights bridged  Nights unconfirmed",
    "2025              0              0               0               1,460",
    "",
    "Year  Months  Reached  Fell short  Lost contact  Too recent",
    "2025       6        0           0             4           0",
    "",
    "Corrections",
    "",
    "Year  Reported in  People housed  Nights housed  Nights bridged  Nights unconfirmed",
    "2025  (new)                   +3           +347              +7              -1,410",
    "",
    "Year  Reported in  Months  Reached  Fell short  Lost contact  Too recent",
    "2025  (new)             6       +1          +2            -4          +5",
    "",
    "Check-ins that fell in no stay, and weren't used as evidence: 1",
  ]
}

test "a table of corrections has only its header if nobody has a correction in it" {
  stay = closed_stay("2025-01-01", "2025-01-11")
  expect report(corrected([stay], [closed_stay("2025-01-01", "2025-01-10")])).lines()[11..] == [
    "Year  Reported in  People housed  Nights housed  Nights bridged  Nights unconfirmed",
    "2025  (new)                    0             -1               0                   0",
    "",
    "Year  Reported in  Months  Reached  Fell short  Lost contact  Too recent",
  ]

  late = closed_stay("2025-12-21", "2025-12-31")
  expect report(corrected([stay], [late])).lines()[11..] == [
    "Year  Reported in  People housed  Nights housed  Nights bridged  Nights unconfirmed",
    "",
    "Year  Reported in  Months  Reached  Fell short  Lost contact  Too recent",
    "2025  (new)             6        0          -1             0          +1",
  ]
}

test "corrections are listed by person and figure, and an id can't run as a formula" {
  stay = closed_stay("2025-01-01", "2025-01-11")
  ledger = corrected([stay], [Stay { ..stay, person: "=1+1" }, Stay { ..stay, person: "a;=1" }])
  expect corrections(ledger).lines() == [
    "person,year,reported_in,figure,was,now",
    `"'=1+1","2025","(new)","nights_housed","0","10"`,
    `"'=1+1","2025","(new)","6_months","","fell_short"`,
    `"a;'=1","2025","(new)","nights_housed","0","10"`,
    `"a;'=1","2025","(new)","6_months","","fell_short"`,
    "p1,2025,(new),nights_housed,10,0",
    "p1,2025,(new),6_months,fell_short,",
  ]
}

test "a line break in a published year's name starts no line" {
  expect published_lines([PublishedYear { name: "a\nb", as_of: date("2026-01-01") }])
    == "a\u{fffd}b was published as of 2026-01-01\n"
}

test "a program's name can't run as a formula, and its nights have no commas" {
  stays = for_people(3, "housed", closed_stay("2025-01-01", "2026-01-01"))
    + [closed_stay("2025-01-01", "2025-01-03", "=1+1")]
  expect programs(ledger_for_2025(stays)).lines()[1..]
    == [`"2025","'=1+1","1","2"`, "2025,flats,3,1095"]
}
