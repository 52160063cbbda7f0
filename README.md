# Nights Safely Housed

Counts nights housed and tenancies sustained for a housing charity's annual report. It joins each
person's stays into spells, bridges short gaps and cuts the spells at year boundaries. For each
milestone, it says how many people reached it, fell short, lost contact or are too recent to judge.
Once a year is published, it stays as it was, and later changes to it are reported as corrections.
It's a Stet library, with a small command that drives it.

## Running it

    stet build src/housed/main.stet -o tmp/housed
    tmp/housed example/definitions.json example/stays.csv example/check-ins.csv --as-of 2026-04-01

prints

    As of 2026-04-01

    Year     People housed  Nights housed  Nights bridged  Nights unconfirmed
    2024/25              3            527              12                   0
    2025/26              4            685              14                 260

    Year     Months  Reached  Fell short  Lost contact  Too recent
    2024/25       6        1           1             0           0
    2024/25      12        0           1             0           0
    2025/26       6        1           0             1           1
    2025/26      12        1           1             1           1

    Check-ins that fell in no stay, and weren't used as evidence: 1

`--as-of` is the last day that the records are complete for, and nothing dated later is used. A night
is confirmed on a later day, so choose a date after the year's last day.

For an auditor, `--show spells` and `--show outcomes` print the rows behind the figures as CSV, and
`--show unmatched` lists the check-ins that fell in no stay. The exit code is 1 for wrong input, 2 for a
wrong or repeated option or a file that can't be read, and 3 if the output was lost.

## Nights by program
For funders, `--show programs` splits the nights housed between the programs. The example gives:

    year,program,people_housed,nights_housed
    2024/25,flats,2,373
    2024/25,hostel,2,106
    2024/25,rooms,1,48
    2025/26,flats,3,624
    2025/26,rooms,1,61

A row is there just when it has a night, and bridged and unconfirmed nights belong to no program. Someone
who moves is in both programs' rows, so a year's people can add up to more than the report's.

- **A night counts once, even if two programs' stays confirm it.** It goes to the stay with the later
  move-in, or if they began on the same day, to the program whose name is first by its bytes. So a respite
  stay takes its nights from the flat that's kept meanwhile, and a program can have fewer nights and people
  than its own records show. This rule is settled.
- **This listing always comes from today's records,** like the unmatched check-ins. So a published year's
  rows include its corrections, and add up to its nights housed with those corrections made. Nights can
  also move between programs with no correction, so keep a copy of what you send to a funder.

## Publishing a year
An audited report can't be reprinted, but evidence comes late and records get corrected. So at each year's
end, save a *publication file*, and give the latest one to every later run. With the example's files:

    records="example/definitions.json example/stays.csv example/check-ins.csv"

**At the first year's end,** publish 2024/25, and print its report.

    tmp/housed $records --as-of 2025-04-30 --publish 2024/25 > tmp/2024-25.published
    tmp/housed $records --as-of 2025-04-30 --published tmp/2024-25.published

From then on, that year's rows are as published, in the report and in the spells and outcomes listings.

**At the second year's end,** see what has changed since.

    tmp/housed $records --as-of 2026-04-01 --published tmp/2024-25.published --show corrections

A late check-in has shown that a17 was housed all along:

    person,year,reported_in,figure,was,now
    a17,2024/25,(new),nights_housed,214,335
    a17,2024/25,(new),nights_unconfirmed,121,0
    a17,2024/25,(new),12_months,lost_contact,

A *correction* is a change in one person's nights or outcome in a published year, measured from what was
last published. An empty cell is no outcome. It's `(new)` until a year is published, and is reported in
that year ever after. So publish 2025/26 to a new file, and print its report from that.

    tmp/housed $records --as-of 2026-04-01 --published tmp/2024-25.published --publish 2025/26 > tmp/2025-26.published
    tmp/housed $records --as-of 2026-04-01 --published tmp/2025-26.published

The report says when each year was published, and gives the net changes after the milestones. Add them to
a year's own row to get what today's records say.

    Corrections

    Year     Reported in  People housed  Nights housed  Nights bridged  Nights unconfirmed
    2024/25  2025/26                  0           +121               0                -121

    Year     Reported in  Months  Reached  Fell short  Lost contact  Too recent
    2024/25  2025/26          12        0           0            -1           0

- **Use a new file each year, and keep the old ones.** Each holds all the earlier publications, so
  `--published` takes just the newest, and is refused if it's given twice. Don't send the output to the
  file that `--published` names, since the shell empties it before it's read. A file that's empty, cut
  short or altered is refused, though its checksum wouldn't stop a forger. It lists each person's id and
  dates, so keep it as safely as the records.
- **Years are published in order,** each with a cut-off after its last day. No later run can have an
  earlier cut-off than the latest publication's.
- **Changing the definitions means starting again without a publication file,** and publishing each year
  afresh. A run is refused if it changes a published year's name or dates, the milestones,
  `lost_after_days` or a gap limit, or has a new year before a published one. You can add reasons, and add
  or change later years.

## What it takes
[example/](example) has one of each file. Dates are written as 2025-03-31.

- **Stays** have `person`, `program`, `move_in`, `move_out` and `reason`. A person has the same id in
  every program. The night of the move-in counts, and the night of the move-out doesn't. Leave
  `move_out` empty if they're still there, or if nobody knows when they left: that stay is *open*.
- **Check-ins** have `person`, `program` and `date`: a day on which that program saw them still housed.
- **Definitions** have the reporting `years`, the `milestone_months` (six, if left out),
  `lost_after_days` and `gaps`. A gap of up to `max_nights` is bridged. After a stay with a reason,
  the limit in `by_reason` applies instead, and a reason that isn't listed there is refused.

Each of those columns has to be there just once, with or without spaces around its name. Extra columns are
ignored, whatever they're called.

Rows *clash* if they have the same person, program and move-in, and different move-outs that are both on
or before the cut-off. That can happen when exports of different dates are joined. The records can't say
which row is true, so the run is refused, with a line for each such stay. Remove the wrong rows.

    housed: stays.csv: person a has more than one move-out for the stay in flats from 2025-04-01: 2025-06-01, 2025-11-01

A repeated row isn't a clash, and nor is one that differs only in its reason, an open copy, or a stay that
ends on the day it began, which is how a cancelled booking is recorded.

An open stay with the same person, program and move-in as a cancelled booking is left out, as if its row
weren't there. But if a check-in falls in it by the cut-off, it's taken as a new booking on the same day,
and counts. A closed stay beside a cancelled booking always counts.

## How it judges
*Evidence* is a move-in, a check-in or a recorded move-out. An open stay provides nights up to its last
evidence, and the nights since then are *unconfirmed*. A milestone's date is that many calendar months
after the spell's first day. *Contact* is evidence, or an unmatched check-in where they have an open stay.

| Outcome | When | Reported in the year of |
|-|-|-|
| Reached | The spell has evidence on or after the milestone's date | the milestone's date |
| Fell short | Every stay in the spell ended before then, and it's too late to bridge the gap | its last evidence |
| Lost contact | The spell has an open stay, and no contact for more than `lost_after_days` | its last evidence |
| Too recent | The spell has an open stay and recent contact, or every stay has ended but the gap could still be bridged | its last evidence |

Each year counts a person once for each milestone, by their latest spell that it reports. Once they've
reached a milestone, they aren't judged against it again. [NOTES.md](NOTES.md) has the finer rules.

## What the records can't settle
- **Without a publication file, each run restates every year.** Newer records can then change a year that
  was already reported, or move a milestone into another year, with no warning. Nor can a run tell that its
  file isn't the latest, so always give `--published` the newest one.
- **An old copy of a corrected row still counts, unless the two clash.** One with another move-in is a
  second stay, and one that was corrected to a cancelled booking keeps its nights. One with an earlier
  move-out or a stricter reason can end a spell too soon. So the figures can be too high or too low, and
  the correction can be missed. When you correct a row, remove the old one.
- **A stay that's rebooked for the same day looks like an old copy of the cancelled booking.** Until it has
  a check-in or a move-out, it counts only if staff remove the cancelled row.
- **A planned move-out becomes evidence on its day.** So a twelve-month lease that nobody looked at again
  gives 365 nights and both milestones. Leave `move_out` empty until the person has really left.
- **The stay that ended last sets the gap, even during another's longer gap.** With the example's
  definitions, one respite night at the start of a hospital gap cuts the limit from 60 nights to 7, and can
  lose a milestone. So can a check-in on another program's open stay. Record the reason on the stay that
  the person left last.
- **A check-in says that the person is still in that stay.** So it confirms the nights before it, however
  long the silence. Don't enter a follow-up after they've left as a check-in.
- **A later stay in the same program stops an open stay's check-ins.** Once the later stay has ended, they
  are listed as unmatched, and the figures for nights and milestones err low. Give respite rooms a program
  name of their own.
- **A spell with a stay that nobody closed never falls short.** So an eviction in it shows as lost contact,
  once it's no longer too recent, until that stay's move-out is recorded. Look through the lost contacts in
  `--show outcomes`, and record the move-outs that are missing.

## Using the library
Add it to your project with `stet add DIR charity/housed`, where DIR is this folder. It uses no files and
no clock. `charity/housed/input` and `charity/housed/output` read and write the command's formats.

```stet
import time { Date }
import charity/housed { Definitions, GapRules, Ledger, Stay, Year }
import charity/housed/input
import charity/housed/output

fn date(text: Str) -> Date { Date.parse(text) else panic("that's a date") }

fn main() {
  definitions = Definitions {
    years: [Year { name: "2025", first_day: date("2025-01-01"), last_day: date("2025-12-31") }],
    gaps: GapRules { max_nights: 7 },
    lost_after_days: 90,
  }
  stay = Stay { person: "a17", program: "flats", move_in: date("2025-01-01"), move_out: date("2025-08-01") }

  ledger = Ledger(definitions, [stay], check_ins: [], as_of: date("2026-01-01"))
  for figures in ledger.report() {
    // 212 nights, 1 reached
    Console.print("{figures.nights_housed} nights, {figures.milestones[0].reached} reached")
  }

  // Save this text, and read it back in later runs.
  file = output.publications(ledger.publish("2025"))

  corrected = Stay { ..stay, move_in: date("2025-01-11") }
  later = Ledger(definitions, [corrected], check_ins: [], as_of: date("2026-06-01"))
    .with_published(input.publications(file))
  for correction in later.corrections() {
    // nights_housed was 212, and is now 202
    Console.print("{correction.figure} was {correction.was}, and is now {correction.now}")
  }
}
```

A Ledger also has `spell_parts()`, `findings()`, `unmatched_check_ins()` and `program_figures()`, whose
rows each have a `period`, `program`, `people_housed` and `nights_housed`. If rows clash, `Ledger(…)`
fails with `ClashingStays`, whose `clashes` each have a `person`, `program`, `move_in` and `move_outs`.
After `with_published`, `published_years()` has each one's cut-off, and `net_changes()` adds up the
corrections. `publish` fails with `CannotPublish`, `with_published` with `Mismatch`, and
`input.publications` with `DamagedFile`, or with a `json.Error` if the file is whole but in another format.

## What's proved, and what's tested
Proved, from the records that `Ledger.new` is given to the figures that `report()` returns when there's
no publication file:
- **People.** Everyone with a record is in the ledger once, with all of their own records and nobody
  else's. It uses the definitions and the cut-off that it was given, and refuses only bad years, a
  reason that has no gap rule, or a clash.
- **Clashes.** Records with a clash are always refused. Once a stay has a move-out, it provides no night
  from that day on, whatever other copies of its row say. A cancelled booking doesn't count as a move-out.
- **Stays.** Every stay that had begun is used, apart from three kinds that never are: a cancelled booking,
  an open copy of a closed stay, and an open copy of a cancelled booking with no check-in in it. A closed
  stay runs to its move-out, and an open one to its last check-in before any later move-in in its program.
  Each has the gap limit for its reason. A check-in up to the cut-off is unmatched just when it falls in
  none of that person's stays in its program.
- **Years.** Each has its own dates and one row in the report. No day is in two rows. Time outside
  the years has a row if anyone has a night housed or an outcome in it.
- **Nights.** A row's nights housed are, for each person, those that at least one confirmed stay covers,
  and its people housed are those who have any. So overlaps count once, and gaps add nothing. The rows
  add up to all such nights. No night is counted without evidence on a later day, and no night of a
  closed stay is lost.
- **Spells.** Each confirmed stay is in one spell. A spell breaks at a gap if, and only if, the gap is
  longer than the limit of the stay that ended last, or of the strictest if several ended together.
- **Milestones.** The date is in calendar months, and at least four weeks for each. A milestone is
  claimed for a person's first spell with evidence on or after that date, in the row of that date. The
  rows' "reached" add up to the number of people who ever reached it, so nobody is claimed twice.
- **Other outcomes.** Each row counts a person at most once for a milestone, by their latest spell in
  it, as "How it judges" and NOTES.md say. A spell never falls short if it has an open stay or could still
  be bridged. It's never lost while it has recent contact, but can be while its gap could still be bridged.

Proved about `program_figures()`, with or without a publication file:
- **Credit.** Each night housed goes to just one program, by the rule in "Nights by program". That program
  has a stay that includes the night, and a later move-out from it or a later check-in of its own.
- **Rows.** A program has a row for a year, or a time outside the years, just when it has a night in it. The
  row has those nights, and the people who had any. The rows are in order, none is repeated, and each
  year's add up to the nights housed that today's records give it.

Proved about publishing, apart from writing and reading the file:
- **Publishing.** A year can be published just when it's the earliest that hasn't been, and the cut-off is
  after its last day. Earlier publications are kept unchanged. The new one saves this run's cut-off, rules
  and new corrections, each person's nights and outcomes, and the year's row, which meets the rules above.
- **Later runs.** Publications are accepted just when the cut-off and the definitions follow on from them,
  as "Publishing a year" says. Whatever the records are, the report then has each published year's row as
  it was saved, and its other rows as they'd be with no file.
- **Corrections.** Each new one is a real change, from what was last published to what the records now
  say, and no two are for the same person, year and figure. Once they've all been made, each person's
  nights and outcomes in each published year are those of a run with no publication file. So, net of
  corrections, their nights housed count once, and no two years claim their milestone.

**Gathering the corrections that earlier publications hold is only tested.** The proofs about corrections
take that list as complete. So it isn't proved that a published correction is always listed unchanged, or
that it's never reported a second time.

The proofs are about one run, and take the records and their ids as true. They don't show that a
call never panics, and a claim needn't stay in its year when newer records arrive. They judge the code by
the definitions in src/specs/evidence.stet, src/specs/report.stet, src/specs/publications.stet and the other `spec fn`s.
src/specs/audit.stet checks the nights housed, their programs, the milestones reached, the cancelled bookings and
the unmatched check-ins against the bare records.

Only tested, by examples and against a model that walks the calendar a day at a time, with drawn
records, years, gap limits, contact limits and milestones of up to 13 months:
- That a clash is refused as `ClashingStays`, which lists just the clashing stays and their move-outs, in
  order.
- Bridged and unconfirmed nights, and the rows outside the years that have nothing else.
- Every row and date of `spell_parts()` and `findings()`, and that they add up to the report.
- That `unmatched_check_ins()` lists each person's, in order.
- That shuffling or repeating the records changes no figure, spell or finding. Nor does adding an older
  export of the stays, if it differs only in lacking the later stays, move-outs and cancellations,
  unless a check-in falls in its open copy of a booking that has since been cancelled.
- That cancelled bookings change no night housed, no night's program and no unmatched check-in.
- That a later cut-off never takes back a night or a claim, or moves a claim to a later year.
- That a published year's rows in `spell_parts()` and `findings()` are as published, and that its row's
  bridged and unconfirmed nights are those of the run that published it.
- That `corrections()` has every published correction, and is in order, and that `net_changes()` adds
  them up for the report.
- That a publication file reads back as it was written, and that the records' order doesn't change it.

Checked at run time, whenever a record is read or made: an id or a year's name isn't blank, a move-out
isn't before its move-in, a reason has a move-out, no limit is negative and a milestone is at least a
month.

Reading, printing, the refusals' messages and the exit codes are tested by examples. Drawn extra columns are
tested to change no record or bad row's message. One publication file is cut at every byte, and has each of
its bits changed. A script adds the library to a new project and runs the example above.

A report on 200,000 people, with 1.8 million records, took under two seconds and about 800 MB, as did
`--show programs`. Publishing a year for them, or reading two back with a million corrections, took under
three seconds. At that size, each published year adds 30 to 60 MB to the file, and up to 1.5 seconds to a
run.
