// Helpers for the tests in this folder, which run the real main on a simulated machine.
import server/scenarios { CommandResult, run_command, write_file }

pub const definitions_file: [u8] = embed "../../example/definitions.json"
pub const stays_file: [u8] = embed "../../example/stays.csv"
pub const check_ins_file: [u8] = embed "../../example/check-ins.csv"

const usual_cutoff = "2026-04-01"

// Runs the scene on a machine that has the files in example/.
pub fn with_example(scene: fn()) {
  scenarios.run(main, autostart: false, () => {
    write_file("definitions.json", definitions_file)
    write_file("stays.csv", stays_file)
    write_file("check-ins.csv", check_ins_file)
    scene()
  })
}

// Runs the scene with the example's definitions, but with no stays and no check-ins.
pub fn with_no_records(scene: fn()) {
  with_example(() => {
    write_stays([])
    write_check_ins([])
    scene()
  })
}

pub fn write_stays(rows: [Text]) {
  write_file("stays.csv", "person,program,move_in,move_out,reason\n" + rows.join("\n"))
}

pub fn write_check_ins(rows: [Text]) {
  write_file("check-ins.csv", "person,program,date\n" + rows.join("\n"))
}

// Writes the example's definitions, with one piece of their text replaced.
pub fn change_definitions(from: Str, to: Str) {
  expect definitions_file.contains(from)
  write_file("definitions.json", definitions_file.replace(from, to))
}

pub fn run_housed(options: Str = "", as_of: Str = usual_cutoff) -> CommandResult {
  run_command("definitions.json stays.csv check-ins.csv --as-of {as_of} {options}")
}

// What a run gives if it's refused for these problems.
pub fn refusals(problems: [Text]) -> CommandResult {
  CommandResult { exit_code: 1, stderr: problems.map(problem => "housed: {problem}\n").join("") }
}

pub fn refusal(problem: Str) -> CommandResult { refusals([problem]) }

// The output of a run that has to succeed.
pub fn printed(options: Str = "", as_of: Str = usual_cutoff) -> Text {
  run = run_housed(options, as_of)
  expect run == CommandResult { stdout: run.stdout }
  run.stdout
}

table header_of(listing: Listing) -> Str? {
  :report      => none
  :spells      => "person,year,spell_start,from,until,nights_housed,nights_bridged"
  :outcomes    => "person,year,months,outcome,spell_start,milestone_date,last_evidence"
  :unmatched   => "person,program,date"
  :corrections => "person,year,reported_in,figure,was,now"
  :programs    => "year,program,people_housed,nights_housed"
}

// The rows of a CSV listing, which has to begin with its header and end with a line break.
pub fn listed_rows(listing: Listing, options: Str = "", as_of: Str = usual_cutoff) -> List<Text> {
  lines = printed("--show {listing.name} {options}", as_of).split('\n').map(line => Text(line))
  expect header_of(listing) == lines[0] and lines.last() == ""
  lines[1..lines.size - 1]
}

// A report's lines, with one space between cells.
pub data Report { lines: List<Text> }

pub fn read_report(options: Str = "", as_of: Str = usual_cutoff) -> Report {
  Report { lines: printed(options, as_of).lines().map(line => line.words().list().join(" ")) }
}

// A year's rows, without its name: its people and nights, its outcomes at each milestone, and then
// any net changes.
pub fn Report.year(self, name: Str) -> List<Text> {
  tables = @lines.find("") else panic("a blank line comes before the tables")
  @lines[tables..].filter_map(line => Text(try line.strip_prefix("{name} ")))
}

// The rows of both tables of corrections.
pub fn Report.net_changes(self) -> List<Text> {
  heading = @lines.find("Corrections") else panic("the report has corrections")
  @lines[heading..].filter(line => line.starts_with("202"))
}

// Publishes the first year, to the file ONE.
pub fn publish_one(as_of: Str = "2025-04-30") {
  write_file("ONE", printed("--publish 2024/25", as_of))
}

// Publishes the second year, from ONE to the file TWO.
pub fn publish_two() {
  write_file("TWO", printed("--published ONE --publish 2025/26"))
}

// Publishes ONE as of 2025-06-30, from a single stay that reached six months in the first year.
pub fn publish_a_single_stay() {
  write_stays(["a,flats,2024-09-01,2025-06-01,"])
  publish_one("2025-06-30")
}
