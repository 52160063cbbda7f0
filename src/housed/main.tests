// These tests run the real main on a simulated machine.
import server/scenarios { CommandResult, read_file, run_command, write_file }

const definitions_file: [u8] = embed "../../example/definitions.json"
const stays_file: [u8] = embed "../../example/stays.csv"
const check_ins_file: [u8] = embed "../../example/check-ins.csv"

const usual_cutoff = "2026-04-01"

// Runs the scene on a machine that has the files in example/.
fn with_example(scene: fn()) {
  scenarios.run(main, autostart: false, () => {
    write_file("definitions.json", definitions_file)
    write_file("stays.csv", stays_file)
    write_file("check-ins.csv", check_ins_file)
    scene()
  })
}

// Runs the scene with the example's definitions, but with no stays and no check-ins.
fn with_no_records(scene: fn()) {
  with_example(() => {
    write_stays([])
    write_check_ins([])
    scene()
  })
}

fn write_stays(rows: [Text]) {
  write_file("stays.csv", "person,program,move_in,move_out,reason\n" + rows.join("\n"))
}

fn write_check_ins(rows: [Text]) {
  write_file("check-ins.csv", "person,program,date\n" + rows.join("\n"))
}

fn run_housed(options: Str = "", as_of: Str = usual_cutoff) -> CommandResult {
  run_command("definitions.json stays.csv check-ins.csv --as-of {as_of} {options}")
}

// What a run gives if it's refused for these problems.
fn refusals(problems: [Text]) -> CommandResult {
  CommandResult { exit_code: 1, stderr: problems.map(problem => "housed: {problem}\n").join("") }
}

fn refusal(problem: Str) -> CommandResult { refusals([problem]) }

// The output of a run that has to succeed.
fn printed(options: Str = "", as_of: Str = usual_cutoff) -> Text {
  run = run_housed(options, as_of)
  expect run == CommandResult { stdout: run.stdout }
  run.stdout
}

table header_of(listing: Listing) -> Str? {
  :report      => none
  :spells      => "person,year,spell_start,from,until,nights_housed,nights_bridged"
  :outcomes    => "person,year,months,outcome,spell_start,milestone_date,last_evidence"
  :unmatched   => "person,program,date"
  :corrections => "person,year,reported_in,figure,was,now"
  :programs    => "year,program,people_housed,nights_housed"
}

// The rows of a CSV listing, which has to begin with its header and end with a line break.
fn listed_rows(listing: Listing, options: Str = "", as_of: Str = usual_cutoff) -> List<Text> {
  lines = printed("--show {listing.name} {options}", as_of).split('\n').map(line => Text(line))
  expect header_of(listing) == lines[0] and lines.last() == ""
  lines[1..lines.size - 1]
}

// A report's lines, with one space between cells.
data Report { lines: List<Text> }

fn read_report(options: Str = "", as_of: Str = usual_cutoff) -> Report {
  Report { lines: printed(options, as_of).lines().map(line => line.words().list().join(" ")) }
}

// A year's rows, without its name: its people and nights, its outcomes at each milestone, and then
// any net changes.
fn Report.year(self, name: Str) -> List<Text> {
  tables = @lines.find("") else panic("a blank line comes before the tables")
  @lines[tables..].filter_map(line => Text(try line.strip_prefix("{name} ")))
}

// The rows of both tables of corrections.
fn Report.net_changes(self) -> List<Text> {
  heading = @lines.find("Corrections") else panic("the report has corrections")
  @lines[heading..].filter(line => line.starts_with("202"))
}

// Publishes the first year, to the file ONE.
fn publish_one(as_of: Str = "2025-04-30") { write_file("ONE", printed("--publish 2024/25", as_of)) }

// Publishes the second year, from ONE to the file TWO.
fn publish_two() {
  write_file("TWO", printed("--published ONE --publish 2025/26"))
}

// Publishes ONE as of 2025-06-30, from a single stay that reached six months in the first year.
fn publish_a_single_stay() {
  write_stays(["a,flats,2024-09-01,2025-06-01,"])
  publish_one("2025-06-30")
}

const report_file: [u8] = embed "../../example/report.txt"

test "the example's report" with scenarios {
  with_example(() => { expect printed() == report_file.utf8_lossy() })
}

test "time outside the years is named by its dates" with scenarios {
  with_example(() => {
    write_file(
      "definitions.json",
      definitions_file.replace("2024-04-01", "2024-07-01").replace("2025-03-31", "2024-12-31"),
    )
    report = printed(as_of: "2026-05-01")
    expect report.contains(
      each("\n(up to 2024-06-30) ", "\n(2025-01-01 to 2025-03-31) ", "\n(from 2026-04-01) ")
    )
  })
}

test "bad input names its file, and gives no figures" with scenarios {
  (file, text, problem) = each(
    (
      "check-ins.csv",
      "person,program,date\na17,flats,1/2/25",
      "date: must be a date, such as 2026-01-02, on line 2",
    ),
    (
      "stays.csv",
      stays_file.utf8_lossy().replace("eviction", "evicted"),
      "person c08 left for the reason evicted, which has no gap rule",
    ),
    (
      "definitions.json",
      definitions_file.utf8_lossy().replace("2025-03-31", "2025-04-01"),
      "the year 2025/26 overlaps another",
    ),
  )
  with_example(() => {
    write_file(file, text)
    expect run_housed() == refusal("{file}: {problem}")
  })
}

test "a stay with two move-outs is refused, in either order and whatever is asked for"
    with scenarios {
  rows: List<Text> = ["a,flats,2025-04-01,2025-11-01,", "a,flats,2025-04-01,2025-06-01,eviction"]
  listed = each(copy rows, rows.reversed())
  listing = each(Listing.all)
  with_no_records(() => {
    write_stays(listed)
    expect run_housed("--show {listing.name}") == refusal(
      "stays.csv: person a has more than one move-out"
        + " for the stay in flats from 2025-04-01: 2025-06-01, 2025-11-01"
    )
  })
}

test "a move-out only clashes once the cut-off has reached it" with scenarios {
  with_no_records(() => {
    write_stays(["a,flats,2025-04-01,2025-11-01,", "a,flats,2025-04-01,2025-06-01,eviction"])
    expect read_report(as_of: "2025-10-31").year("2025/26")
      == ["1 61 0 0", "6 0 1 0 0", "12 0 1 0 0"]
    expect run_housed(as_of: "2025-11-01").exit_code == 1
  })
}

test "stays in different programs don't clash" with scenarios {
  with_no_records(() => {
    write_stays(["a,flats,2025-04-01,2025-11-01,", "a,hostel,2025-04-01,2025-06-01,eviction"])
    expect read_report().year("2025/26") == ["1 214 0 0", "6 1 0 0 0", "12 0 1 0 0"]
  })
}

test "different people's stays don't clash" with scenarios {
  with_no_records(() => {
    write_stays(["a,flats,2025-04-01,2025-11-01,", "b,flats,2025-04-01,2025-06-01,eviction"])
    expect read_report().year("2025/26") == ["2 275 0 0", "6 1 1 0 0", "12 0 2 0 0"]
  })
}

test "rows that differ only in their reason don't clash" with scenarios {
  with_no_records(() => {
    write_stays([
      "a,flats,2025-04-01,2025-06-01,eviction", "a,flats,2025-04-01,2025-06-01,hospital",
      "a,flats,2025-06-20,2025-11-01,",
    ])
    expect read_report().year("2025/26") == ["1 195 0 0", "6 0 1 0 0", "12 0 1 0 0"]
  })
}

test "a cancelled booking and an open copy don't clash with a move-out" with scenarios {
  with_no_records(() => {
    write_stays([
      "a,flats,2025-04-01,2025-04-01,", "a,flats,2025-04-01,,", "a,flats,2025-04-01,2025-11-01,",
    ])
    expect read_report().year("2025/26") == ["1 214 0 0", "6 1 0 0 0", "12 0 1 0 0"]
  })
}

test "every clashing stay has one line, in order, with each of its move-outs once" with scenarios {
  with_no_records(() => {
    write_stays([
      "b,rooms,2025-05-01,2025-05-10,",
      "a,flats,2025-04-01,2025-11-01,",
      "c,flats,2025-04-01,2025-08-01,",
      "a,flats,2025-04-01,2025-06-01,eviction",
      "a,flats,2025-04-01,2025-07-01,",
      "a,flats,2025-04-01,2025-11-01,",
      "b,rooms,2025-05-01,2025-05-09,moved",
    ])
    expect run_housed() == refusals([
      "stays.csv: person a has more than one move-out"
        + " for the stay in flats from 2025-04-01: 2025-06-01, 2025-07-01, 2025-11-01",
      "stays.csv: person b has more than one move-out"
        + " for the stay in rooms from 2025-05-01: 2025-05-09, 2025-05-10",
    ])
  })
}

test "a space around an id hides no clash, and a line break in one starts no line" with scenarios {
  with_no_records(() => {
    write_stays([
      "\"a\nb\",flats,2025-04-01,2025-06-01,",
      "\"a\nb\",flats\u{a0},2025-04-01,2025-07-01,",
    ])
    expect run_housed() == refusal(
      `stays.csv: person a\x0ab has more than one move-out`
        + " for the stay in flats from 2025-04-01: 2025-06-01, 2025-07-01"
    )
  })
}

test "a missing file or date exits with 2" with scenarios {
  with_example(() => {
    expect run_command("definitions.json x check-ins.csv --as-of 2026-04-01")
      == CommandResult { exit_code: 2, stderr: "housed: \"x\": no such file or folder\n" }
    expect run_command("definitions.json stays.csv check-ins.csv").exit_code == 2
  })
}

test "the example's audit trail" with scenarios {
  with_example(() => {
    expect listed_rows(:spells)[..3] == [
      "a17,2024/25,2024-05-01,2024-05-01,2025-04-01,335,0",
      "a17,2025/26,2024-05-01,2025-04-01,2026-04-01,365,0",
      "b42,2024/25,2025-01-10,2025-01-10,2025-04-01,69,12",
    ]
    expect listed_rows(:outcomes)[..2] == [
      "a17,2024/25,6,reached,2024-05-01,2024-11-01,2026-04-01",
      "c08,2024/25,6,fell_short,2024-11-18,2025-05-18,2025-01-05",
    ]
    expect listed_rows(:unmatched) == ["c08,rooms,2025-02-01"]
  })
}

test "an id can't run as a formula" with scenarios {
  with_example(() => {
    write_check_ins(["=1+1,flats,2025-01-01"])
    expect printed("--show unmatched").contains("'=1+1")
  })
}

test "a year that has just been published has no corrections" with scenarios {
  with_example(() => {
    publish_one()
    expect printed("--published ONE", as_of: "2025-04-30")
      == printed(as_of: "2025-04-30")
        .replace("As of 2025-04-30\n", "As of 2025-04-30\n2024/25 was published as of 2025-04-30\n")
        .replace("\nCheck-ins that", "\nCorrections: none\n\nCheck-ins that")
    expect listed_rows(:corrections, "--published ONE", as_of: "2025-04-30").is_empty()
  })
}

test "without a publication file, the corrections have only their header" with scenarios {
  with_example(() => { expect listed_rows(:corrections).is_empty() })
}

test "a year that's out of turn or isn't over can't be published" with scenarios {
  with_example(() => {
    expect run_housed("--publish 2025/26")
      == refusal("the year 2025/26 can't be published before 2024/25")
    expect run_housed("--publish 2030/31") == refusal("the definitions have no year named 2030/31")
    expect run_housed("--publish 2024/25", as_of: "2025-03-31")
      == refusal("the year 2024/25 needs a cut-off after its last day, 2025-03-31")
    expect run_housed("--publish 2024/25", as_of: "2025-04-01").exit_code == 0

    publish_one()
    expect run_housed("--published ONE --publish 2024/25")
      == refusal("the year 2024/25 has already been published")
    expect run_housed("--published ONE", as_of: "2025-04-29")
      == refusal("ONE: the cut-off is before 2025-04-30, which is the latest publication's")
  })
}

test "a publication file that's empty, cut short or altered is refused" with scenarios {
  with_example(() => {
    publish_one()
    one = read_file("ONE") else panic("it was just published")
    write_file("ONE", "")
    expect run_housed("--published ONE") == refusal("ONE: the file is empty")

    damaged: List<List<u8>> = [
      one.bytes[..one.size / 2],
      one.bytes.replace("406", "407"),
      one.bytes.replace("\n", "\r\n"),
      one.bytes.replace("a17", [0xff, '1', '7']),
    ]
    for contents in damaged {
      write_file("ONE", contents)
      expect run_housed("--published ONE")
        == refusal("ONE: the file has been cut short or altered, or isn't a publication file")
    }
  })
}

test "publishing with a listing, or a missing publication file, exits with 2" with scenarios {
  with_example(() => {
    for listing in Listing.all {
      run = run_housed("--publish 2024/25 --show {listing.name}", as_of: "2025-04-30")
      expect run.exit_code == 2 and run.stdout == ""
      expect run.stderr.contains("--publish can't be used with --show")
    }

    expect run_housed("--published x")
      == CommandResult { exit_code: 2, stderr: "housed: \"x\": no such file or folder\n" }
  })
}

fn first_corrections(reported_in: Str) -> List<Text> {
  [
    "a17,2024/25,{reported_in},nights_housed,214,335",
    "a17,2024/25,{reported_in},nights_unconfirmed,121,0",
    "a17,2024/25,{reported_in},12_months,lost_contact,",
  ]
}

test "a year later, the published year is as it was, and late evidence is a correction"
    with scenarios {
  with_example(() => {
    publish_one()
    expect read_report("--published ONE").lines == [
      "As of 2026-04-01",
      "2024/25 was published as of 2025-04-30",
      "",
      "Year People housed Nights housed Nights bridged Nights unconfirmed",
      "2024/25 3 406 12 121",
      "2025/26 4 685 14 260",
      "",
      "Year Months Reached Fell short Lost contact Too recent",
      "2024/25 6 1 1 0 0",
      "2024/25 12 0 1 1 0",
      "2025/26 6 1 0 1 1",
      "2025/26 12 1 1 1 1",
      "",
      "Corrections",
      "",
      "Year Reported in People housed Nights housed Nights bridged Nights unconfirmed",
      "2024/25 (new) 0 +121 0 -121",
      "",
      "Year Reported in Months Reached Fell short Lost contact Too recent",
      "2024/25 (new) 12 0 0 -1 0",
      "",
      "Check-ins that fell in no stay, and weren't used as evidence: 1",
    ]
    expect listed_rows(:corrections, "--published ONE") == first_corrections("(new)")
    expect listed_rows(:spells, "--published ONE")
      .has("a17,2024/25,2024-05-01,2024-05-01,2024-12-01,214,0")
    expect listed_rows(:outcomes, "--published ONE")
      .has("a17,2024/25,12,lost_contact,2024-05-01,2025-05-01,2024-12-01")
    expect printed("--published ONE --show unmatched") == printed("--show unmatched")
  })
}

test "published corrections stay as they were, and new ones follow them" with scenarios {
  with_example(() => {
    publish_one()
    publish_two()
    expect listed_rows(:corrections, "--published TWO") == first_corrections("2025/26")
    before = read_report("--published TWO")

    write_file("check-ins.csv", check_ins_file.replace("2026-04-01", "2025-03-01"))
    after = read_report("--published TWO")
    expect after.lines[..15] == before.lines[..15] and after.lines[14] == "Corrections"
    expect after.lines[2] == "2025/26 was published as of 2026-04-01"
    expect listed_rows(:corrections, "--published TWO")
      == first_corrections("2025/26") + [
        "a17,2024/25,(new),nights_housed,335,304",
        "a17,2024/25,(new),nights_unconfirmed,0,31",
        "a17,2024/25,(new),12_months,,lost_contact",
        "a17,2025/26,(new),nights_housed,365,0",
        "a17,2025/26,(new),nights_unconfirmed,0,365",
        "a17,2025/26,(new),12_months,reached,",
      ]
    expect after.net_changes() == [
      "2024/25 2025/26 0 +121 0 -121",
      "2024/25 (new) 0 -31 0 +31",
      "2025/26 (new) -1 -365 0 +365",
      "2024/25 2025/26 12 0 0 -1 0",
      "2024/25 (new) 12 0 0 +1 0",
      "2025/26 (new) 12 -1 0 0 0",
    ]
  })
}

test "late evidence moves a claim back" with scenarios {
  with_no_records(() => {
    write_stays(["a,flats,2024-08-01,,", "a,respite,2025-03-01,2025-10-01,"])
    write_check_ins(["a,flats,2024-12-01", "a,flats,2026-05-01"])
    publish_one()
    publish_two()
    corrections = listed_rows(:corrections, "--published TWO", as_of: "2026-06-01")
    expect corrections.filter(row => row.contains(",6_months,")) == [
      "a,2024/25,2025/26,6_months,too_recent,lost_contact",
      "a,2024/25,(new),6_months,lost_contact,reached",
      "a,2025/26,(new),6_months,reached,",
    ]

    report = read_report("--published TWO", as_of: "2026-06-01")
    expect report.lines.has("2025/26 6 1 0 0 0") and report.lines.has("(from 2026-04-01) 1 30 0 31")
    expect not corrections.any(row => row.contains("(from"))
  })
}

test "a corrected record moves a claim on" with scenarios {
  with_no_records(() => {
    publish_a_single_stay()
    write_stays(["a,flats,2024-11-01,2025-06-01,"])
    report = read_report("--published ONE", as_of: "2025-06-30")
    expect report.lines[4..6] == ["2024/25 1 212 0 0", "2025/26 1 61 0 0"]
    expect report.lines.has("2024/25 6 1 0 0 0") and report.lines.has("2025/26 6 1 0 0 0")
    expect listed_rows(:corrections, "--published ONE", as_of: "2025-06-30")
      == ["a,2024/25,(new),nights_housed,212,151", "a,2024/25,(new),6_months,reached,"]
  })
}

test "an old copy with another move-in still counts, and so hides its correction" with scenarios {
  with_no_records(() => {
    publish_a_single_stay()
    write_stays(["a,flats,2024-09-01,2025-06-01,", "a,flats,2024-11-01,2025-06-01,"])
    expect listed_rows(:corrections, "--published ONE", as_of: "2025-06-30").is_empty()
  })
}

test "corrections that net to zero still have their rows" with scenarios {
  with_no_records(() => {
    publish_a_single_stay()
    write_stays(["b,flats,2024-09-01,2025-06-01,"])
    expect read_report("--published ONE", as_of: "2025-06-30").net_changes()
      == ["2024/25 (new) 0 0 0 0", "2024/25 (new) 6 0 0 0 0"]
    expect listed_rows(:corrections, "--published ONE", as_of: "2025-06-30") == [
      "a,2024/25,(new),nights_housed,212,0",
      "a,2024/25,(new),6_months,reached,",
      "b,2024/25,(new),nights_housed,0,212",
      "b,2024/25,(new),6_months,,reached",
    ]
  })
}

const years_start = `"years": [`

fn with_year(name: Str, first_day: Str, last_day: Str) -> Text {
  years_start
    + "\{ \"name\": \"{name}\", \"first_day\": \"{first_day}\", \"last_day\": \"{last_day}\" },"
}

test "definitions that would judge a published year differently are refused" with scenarios {
  differs = "differs from the latest publication's"
  changes: List<(Text, Text, Text)> = [
    (`"max_nights": 7`, `"max_nights": 8`, "max_nights {differs}"),
    (`"hospital": 60`, `"hospital": 30`, "the gap limit for hospital is missing, or {differs}"),
    (`days": 90`, `days": 91`, "lost_after_days {differs}"),
    ("[6, 12]", "[6]", "milestone_months {differs}"),
    (
      "2024/25",
      "2024",
      "the published year 2024/25 is missing, or has another name or other dates",
    ),
    (
      years_start,
      with_year("2023/24", "2023-04-01", "2024-03-31"),
      "the year 2023/24 is new, and is before the published year 2024/25",
    ),
  ]
  with_example(() => {
    publish_one()
    for (from, to, problem) in changes {
      write_file("definitions.json", definitions_file.replace(from, to))
      expect run_housed("--published ONE") == refusal("definitions.json: {problem}")
    }
  })
}

test "a later year, another reason or another order is accepted" with scenarios {
  changes: List<(Text, Text)> = [
    (years_start, with_year("2026/27", "2026-04-01", "2027-03-31")),
    (`"moved": 7`, `"prison": 30, "moved": 7`),
    ("[6, 12]", "[12, 6]"),
  ]
  with_example(() => {
    publish_one()
    for (from, to) in changes {
      expect definitions_file.contains(from)
      write_file("definitions.json", definitions_file.replace(from, to))
      expect listed_rows(:corrections, "--published ONE") == first_corrections("(new)")
    }
  })
}

test "the order of the records doesn't change a publication file" with scenarios {
  with_example(() => {
    publish_one()
    one = read_file("ONE") else panic("it was just published")
    for (name, contents) in [("stays.csv", stays_file), ("check-ins.csv", check_ins_file)] {
      lines = contents.utf8_lossy().lines().map(line => Text(line))
      write_file(name, (lines[..1] + lines[1..].reversed()).join("\n"))
    }

    publish_one()
    expect read_file("ONE") == one
  })
}

test "records with a clash can't be published, or be reported beside a publication" with scenarios {
  with_example(() => {
    publish_one()
    write_stays(["a,flats,2024-05-01,2024-11-01,", "a,flats,2024-05-01,2024-06-01,"])
    write_check_ins([])
    run = run_housed(each("--publish 2024/25", "--published ONE"))
    expect run.exit_code == 1 and run.stdout == "" and run.stderr.contains("more than one move-out")
  })
}

test "someone who moves is in both programs' rows, which can't be published" with scenarios {
  with_no_records(() => {
    write_stays([
      "a,hostel,2024-05-01,2024-06-10,moved",
      "a,flats,2024-06-10,2025-06-01,",
      "b,hostel,2025-03-30,2025-04-02,",
    ])
    expect listed_rows(:programs)
      == ["2024/25,flats,1,295", "2024/25,hostel,2,42", "2025/26,flats,1,61", "2025/26,hostel,1,1"]

    run = run_housed("--show programs --publish 2024/25")
    expect run.exit_code == 2 and run.stdout == ""
  })
}

test "bridged nights belong to no program" with scenarios {
  with_no_records(() => {
    write_stays([
      "a,hostel,2024-09-01,2024-11-15,hospital",
      "a,rooms,2024-12-01,2025-01-05,",
      "a,hostel,2025-02-01,2025-02-11,",
    ])
    expect listed_rows(:programs) == ["2024/25,hostel,1,85", "2024/25,rooms,1,35"]
  })
}

test "a program with no confirmed night has no row" with scenarios {
  with_no_records(() => {
    write_stays([
      "a,flats,2025-06-01,,", "b,hostel,2025-06-01,,", "c,respite,2025-07-01,2025-07-01,",
    ])
    write_check_ins(["a,flats,2025-08-01", "a,rooms,2025-09-01"])
    expect listed_rows(:programs) == ["2025/26,flats,1,61"]
    expect listed_rows(:programs, as_of: "2025-07-31").is_empty()
  })
}

test "programs are in order of date and then of bytes, even outside the years" with scenarios {
  with_no_records(() => {
    write_stays(["a,rooms,2024-03-30,2024-04-03,", "b,Shelter,2024-04-01,2024-04-02,"])
    expect listed_rows(:programs)
      == [`"(up to 2024-03-31)","rooms","1","2"`, "2024/25,Shelter,1,1", "2024/25,rooms,1,2"]
  })
}

test "a published year's programs include its corrections" with scenarios {
  with_no_records(() => {
    publish_a_single_stay()
    write_stays(["a,flats,2024-11-01,2025-06-01,"])
    expect listed_rows(:programs, "--published ONE", as_of: "2025-06-30")
      == ["2024/25,flats,1,151", "2025/26,flats,1,61"]

    report = read_report("--published ONE", as_of: "2025-06-30")
    expect report.lines.has("2024/25 1 212 0 0") and report.lines.has("2024/25 (new) 0 -61 0 0")
    expect run_housed("--show programs --published ONE", as_of: "2025-06-29")
      == refusal("ONE: the cut-off is before 2025-06-30, which is the latest publication's")
  })
}

// a17's nine nights in both the hostel and the flat go to the flat.
test "the example's programs add up to its 527 and 685 nights" with scenarios {
  with_example(() => {
    expect listed_rows(:programs) == [
      "2024/25,flats,2,373",
      "2024/25,hostel,2,106",
      "2024/25,rooms,1,48",
      "2025/26,flats,3,624",
      "2025/26,rooms,1,61",
    ]
  })
}

test "a program takes a night from another only once a check-in confirms it" with scenarios {
  with_no_records(() => {
    write_stays(["a,hostel,2025-06-01,2025-07-01,", "a,flats,2025-06-11,,"])
    expect listed_rows(:programs) == ["2025/26,hostel,1,30"]

    write_check_ins(["a,flats,2025-06-16"])
    expect listed_rows(:programs) == ["2025/26,flats,1,5", "2025/26,hostel,1,25"]
  })
}

// The third row was exported before the booking was cancelled.
const cancelled_rows: List<Text> = [
  "a,hostel,2024-05-01,2024-08-01,",
  "a,flats,2024-08-08,2024-08-08,",
  "a,flats,2024-08-08,,",
  "a,hostel,2024-08-15,2024-12-01,",
]

const empty_year: List<Text> = ["0 0 0 0", "6 0 0 0 0", "12 0 0 0 0"]

test "an open copy of a cancelled booking bridges no gap, and earns no milestone" with scenarios {
  planned = each("", "2026-08-08")
  rows = cancelled_rows.map(row => row.replace(",,", ",{planned},"))
  listed = each(copy rows, rows.reversed())
  with_no_records(() => {
    write_stays(listed)
    expect read_report().year("2024/25") == ["1 200 0 0", "6 0 1 0 0", "12 0 1 0 0"]
    expect read_report().year("2025/26") == empty_year
  })
}

test "an open stay counts if it has a check-in, or the cancelled booking was elsewhere"
    with scenarios {
  (program, check_in) = each(("flats", "a,flats,2024-08-08"), ("rooms", ""))
  var rows = copy cancelled_rows
  rows[1] = "a,{program},2024-08-08,2024-08-08,"
  with_no_records(() => {
    write_stays(rows)
    write_check_ins([check_in])
    expect read_report().year("2024/25") == ["1 200 14 128", "6 1 0 0 0", "12 0 0 1 0"]
    expect read_report().year("2025/26") == ["0 0 0 365", "6 0 0 0 0", "12 0 0 0 0"]
  })
}

test "a rebooked stay counts once the cut-off has reached its check-in" with scenarios {
  with_no_records(() => {
    write_stays(cancelled_rows[1..3])
    write_check_ins(["a,flats,2025-03-01"])
    expect read_report(as_of: "2025-02-28").year("2024/25") == empty_year
    expect read_report(as_of: "2025-02-28").year("2025/26") == empty_year
    expect read_report(as_of: "2025-03-01").year("2024/25")
      == ["1 205 0 0", "6 1 0 0 0", "12 0 0 0 1"]
  })
}

// An earlier version, which counted the open copy, wrote this from `cancelled_rows`.
const open_copy_counted: [u8] = embed "open-copy-counted.published"

test "a year that was published with a cancelled booking's open copy is corrected" with scenarios {
  with_no_records(() => {
    write_stays(cancelled_rows)
    write_file("ONE", open_copy_counted)
    expect read_report("--published ONE").year("2024/25") == [
      "1 200 14 128", "6 1 0 0 0", "12 0 0 1 0", "(new) 0 0 -14 -128", "(new) 6 -1 +1 0 0",
      "(new) 12 0 +1 -1 0",
    ]
    expect listed_rows(:corrections, "--published ONE") == [
      "a,2024/25,(new),nights_bridged,14,0",
      "a,2024/25,(new),nights_unconfirmed,128,0",
      "a,2024/25,(new),6_months,reached,fell_short",
      "a,2024/25,(new),12_months,lost_contact,fell_short",
    ]
  })
}

test "an option that's given twice is refused by name, even with the same value" with scenarios {
  (name, options) = each(
    ("--published", "--published TWO --published ONE"),
    ("--published", "--published ONE --published TWO"),
    ("--published", "--published TWO --publish 2025/26 --published=ONE"),
    ("--as-of", "--as-of 2026-04-01"),
    ("--show", "--show spells --show programs"),
    ("--publish", "--publish 2025/26 --publish 2024/25"),
  )
  with_example(() => {
    publish_one()
    publish_two()
    run = run_housed(options)
    expect run.exit_code == 2 and run.stdout == ""
    expect run.stderr.lines()[0].words().has(name)
  })
}

const noted_stays =
  "person,program,move_in,move_out,reason,notes,notes\na,flats,2024-05-01,2024-06-01,,x,y\n"

test "extra columns may have the same name" with scenarios {
  with_no_records(() => {
    write_stays(["a,flats,2024-05-01,,"])
    write_file("check-ins.csv", "id,person,program,date,id\n1,a,flats,2024-06-01,2\n")
    expect listed_rows(:programs) == ["2024/25,flats,1,31"]

    write_file("stays.csv", noted_stays)
    write_check_ins([])
    expect listed_rows(:programs) == ["2024/25,flats,1,31"]
  })
}

test "a bad row under repeated columns, or a needed column that's repeated, is refused"
    with scenarios {
  with_example(() => {
    write_file("stays.csv", noted_stays + "b,flats,2024-13-01,,,x,y\n")
    expect run_housed()
      == refusal("stays.csv: move_in: must be a date, such as 2026-01-02, on line 3")

    write_file(
      "stays.csv",
      "person,program,move_in,move_out,reason,move_out\na,flats,2024-05-01,2024-06-01,,2024-07-01\n",
    )
    expect run_housed() == refusal("stays.csv: two columns have the same name, on line 1")
  })
}

test "a planned move-out becomes evidence on its day" with scenarios {
  with_no_records(() => {
    write_stays(["a,flats,2025-01-01,2026-01-01,"])
    expect read_report(as_of: "2025-12-31").year("2024/25")
      == ["0 0 0 90", "6 0 0 1 0", "12 0 0 1 0"]
    expect read_report(as_of: "2026-01-01").year("2024/25")
      == ["1 90 0 0", "6 0 0 0 0", "12 0 0 0 0"]
    expect read_report(as_of: "2026-01-01").year("2025/26")
      == ["1 275 0 0", "6 1 0 0 0", "12 1 0 0 0"]
  })
}

test "a respite night cuts a hospital gap short, unless it has that reason too" with scenarios {
  (reason, nights, outcomes) =
    each(("", "1 215 0 0", "6 0 1 0 0"), ("hospital", "1 215 30 0", "6 1 0 0 0"))
  with_no_records(() => {
    write_stays([
      "a,flats,2024-05-01,2024-08-01,hospital",
      "a,respite,2024-08-01,2024-08-02,{reason}",
      "a,flats,2024-09-01,2025-01-01,",
    ])
    expect read_report().year("2024/25")[..2] == [nights, outcomes]
  })
}
