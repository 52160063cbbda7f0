# Nights Safely Housed

This program works out the figures for a housing charity's annual report, in a way that an auditor can
check. From records of who stayed where, it counts the nights that people were housed in each year. It also
says how many people stayed housed long enough to reach a milestone, such as six months, and how many fell
short, lost contact or are too recent to judge. It's a Stet library, with a small command that drives it.

## Your first report
Build the command, and run it on the files in [example/](example):

    stet build src/housed/main.stet -o tmp/housed
    tmp/housed example/definitions.json example/stays.csv example/check-ins.csv --as-of 2026-04-01

It prints this report:

    As of 2026-04-01

    Year     People housed  Nights housed  Nights bridged  Nights unconfirmed
    2024/25              3            527              12                   0
    2025/26              4            685              14                 260

    Year     Months  Reached  Fell short  Lost contact  Too recent
    2024/25       6        1           1             0           0
    2024/25      12        0           1             0           0
    2025/26       6        1           0             1           1
    2025/26      12        1           1             1           1

    Check-ins that fell in no stay, and weren't used as evidence: 1

The date after `--as-of` is the *cut-off*. It's the last day that the records are complete for, and nothing
dated later is used. A night is confirmed on a later day, so choose a cut-off after the year's last day.

The exit code is 1 for wrong input, 2 for a wrong or repeated option or a file that can't be read, and 3 if
the output was lost. One bad row refuses the whole run.

## What goes in the files
Write dates as 2025-03-31. Each CSV column below has to be there just once. Extra columns are ignored.

**The stays** have the columns `person`, `program`, `move_in`, `move_out` and `reason`, which is why the
person left, and may be empty. A person has the same id in every program. The night of the move-in counts,
and the night of the move-out doesn't. A stay is *closed* if it has a move-out by the cut-off, and otherwise
it's *open*. Leave `move_out` empty if the person is still there, or if nobody knows when they left. Record a
*cancelled booking* as a stay that ends on the day it began.

**The check-ins** have the columns `person`, `program` and `date`. Each is a day on which that program saw
the person still housed. One that falls in none of their stays in that program is *unmatched*.

**The definitions** are a JSON file like [the example's](example/definitions.json).
- `years` gives each reporting year's name, first day and last day.
- `milestone_months` lists the milestones. If it's left out, there's one at six months.
- `gaps` says how many nights may pass between stays without breaking the tenancy. The limit is
  `max_nights`, or the one in `by_reason` after a stay that has a reason. An unlisted reason is refused.
- `lost_after_days` says how long someone with an open stay may go without contact.

### If a stay is listed more than once
Rows with the same person, program and move-in are copies of one stay. They often come from joining exports
of different dates.
- Copies *clash* if they have different move-outs by the cut-off, not counting a cancelled booking. The run
  is then refused, with a line for each such stay. Remove the wrong rows. Different reasons aren't a clash.
- An *open copy* is an open row for a stay that's also listed as closed, or as a cancelled booking. It's left
  out. But if a check-in falls in the open copy of a cancelled booking, that copy counts as a new booking.

## Reading the report
*Evidence* is a move-in, a check-in that falls in a stay, or a move-out. A stay *confirms* its nights up to
its last evidence, and those are the nights housed. An open stay's nights since then are *unconfirmed*. A
person's night counts once, however many programs housed them.

A *spell* is a run of one person's stays, in any programs, with no gap longer than its limit. The gaps inside
it are *bridged*, which means that they keep the spell alive but add no nights housed. A milestone's date is
that many calendar months after the spell's first day. *Contact* is evidence, or an unmatched check-in in a
program where the person has an open stay.

| Outcome | When | Reported in the year of |
|-|-|-|
| Reached | The spell has evidence on or after the milestone's date | the milestone's date |
| Fell short | Every stay in the spell ended before then, and it's too late to bridge the gap | its last evidence |
| Lost contact | The spell has an open stay, and no contact for more than `lost_after_days` | its last evidence |
| Too recent | The spell has an open stay and recent contact, or every stay has ended but the gap could still be bridged | its last evidence |

Each year counts a person once for each milestone, by their latest spell that it reports. Once they've
reached a milestone, they aren't judged against it again. [NOTES.md](NOTES.md) has the finer rules.

## Listings for auditors and funders
Add one of these options to print CSV in place of the report.
- `--show spells` and `--show outcomes` list the rows behind the report, person by person.
- `--show unmatched` lists the unmatched check-ins.
- `--show corrections` lists the changes to published years, as the next section explains.
- `--show programs` splits each year's nights housed between the programs that have any. Someone who moves
  is in both programs' rows, so the people can add up to more than the report's.

If two programs' stays confirm the same night, it goes to the later move-in, or if those tie, to the program
whose name is first by its bytes. So a respite stay takes its nights from the flat that's kept meanwhile, and
a program can have fewer nights and people than its own records show. This rule is settled.

## Publishing a year
An audited report can't be reprinted, but evidence comes late and records get corrected. So at each year's
end, save a *publication file*, and give the newest one to every later run. The published years then stay as
they were, in the report and in the spells and outcomes listings.

- **Look at the report before you publish,** and at `--show corrections`. `--publish` prints only the file,
  and doesn't say what it's about to fix for good.
- **Check the cut-off.** Years are published in order, each with a cut-off after its last day, and no later
  run can have an earlier one. So a file that's published as of 2062 by mistake refuses every cut-off before
  then. If that happens, publish the year again from the previous file, or from none if it was the first.

These commands publish the example's first year, and show what has changed a year later:

    records="example/definitions.json example/stays.csv example/check-ins.csv"
    tmp/housed $records --as-of 2025-04-30 --publish 2024/25 > tmp/2024-25.published
    tmp/housed $records --as-of 2026-04-01 --published tmp/2024-25.published --show corrections

A late check-in has shown that a17 was housed all along:

    person,year,reported_in,figure,was,now
    a17,2024/25,(new),nights_housed,214,335
    a17,2024/25,(new),nights_unconfirmed,121,0
    a17,2024/25,(new),12_months,lost_contact,

A *correction* is a change in one person's nights or outcome in a published year, measured from what was
last published. An empty cell is no outcome. It's `(new)` until another year is published, and is reported in
that year ever after. These commands publish the second year, and print its report:

    tmp/housed $records --as-of 2026-04-01 --published tmp/2024-25.published --publish 2025/26 > tmp/2025-26.published
    tmp/housed $records --as-of 2026-04-01 --published tmp/2025-26.published

That report has two more tables, of net corrections. Add them to a year's own rows to get what today's
records say.

- **Use a new file each year, and keep the old ones.** Each holds all the earlier years too. Don't send the
  output to the file that `--published` names, since the shell empties it before it's read.
- **Keep the files as safely as the records.** They list each person's id and dates. A file that's empty, cut
  short or altered is refused, but its checksum wouldn't stop a forger.
- **To change the definitions, start again without a publication file,** and publish each year afresh. A run
  is refused if it changes a published year's name or dates, the milestones, `lost_after_days` or a gap limit,
  or has a new year before a published one. You can add reasons, and add or change later years.

## What the records can't settle
- **Without a publication file, each run restates every year.** Newer records can then change a year that
  was already reported, or move a milestone into another year, with no warning. Nor can a run tell that its
  file isn't the latest, so always give `--published` the newest one.
- **The programs and unmatched listings always come from today's records.** So a published year's programs
  include its corrections, and nights can move between programs with no correction. Keep a copy of what you
  send to a funder.
- **An old copy of a corrected row still counts, unless the two clash.** One with another move-in is a
  second stay, and one that was corrected to a cancelled booking keeps its nights. One with an earlier
  move-out or a stricter reason can end a spell too soon. So the figures can be too high or too low, and
  the correction can be missed. When you correct a row, remove the old one.
- **A stay that's rebooked for the same day looks like an old copy of the cancelled booking.** Until it has
  a check-in or a move-out, it counts only if staff remove the cancelled row.
- **A planned move-out becomes evidence on its day.** So a twelve-month lease that nobody looked at again
  gives 365 nights and both milestones. Leave `move_out` empty until the person has really left.
- **The stay that ended last sets the gap, even during another's longer gap.** With the example's
  definitions, one respite night at the start of a hospital gap cuts the limit from 60 nights to 7, and can
  lose a milestone. So can a check-in on another program's open stay. Record the reason on the stay that
  the person left last.
- **A check-in says that the person is still in that stay.** So it confirms the nights before it, however
  long the silence. Don't enter a follow-up after they've left as a check-in.
- **A later stay in the same program stops an open stay's check-ins.** Once the later stay has ended, they
  are listed as unmatched, and the figures for nights and milestones err low. Give respite rooms a program
  name of their own.
- **A spell with a stay that nobody closed never falls short.** So an eviction in it shows as lost contact,
  once it's no longer too recent, until that stay's move-out is recorded. Look through the lost contacts in
  `--show outcomes`, and record the move-outs that are missing.

## Using the library
Add it to your project with `stet add DIR charity/housed`, where DIR is this folder. It uses no files and
no clock. `charity/housed/input` and `charity/housed/output` read and write the command's formats.

```stet
import time { Date }
import charity/housed { Definitions, GapRules, Ledger, Stay, Year }
import charity/housed/input
import charity/housed/output

fn date(text: Str) -> Date { Date.parse(text) else panic("that's a date") }

fn main() {
  definitions = Definitions {
    years: [Year { name: "2025", first_day: date("2025-01-01"), last_day: date("2025-12-31") }],
    gaps: GapRules { max_nights: 7 },
    lost_after_days: 90,
  }
  stay = Stay { person: "a17", program: "flats", move_in: date("2025-01-01"), move_out: date("2025-08-01") }

  ledger = Ledger(definitions, [stay], check_ins: [], as_of: date("2026-01-01"))
  for figures in ledger.report() {
    // 212 nights, 1 reached
    Console.print("{figures.nights_housed} nights, {figures.milestones[0].reached} reached")
  }

  // Save this text, and read it back in later runs.
  file = output.publications(ledger.publish("2025"))

  corrected = Stay { ..stay, move_in: date("2025-01-11") }
  later = Ledger(definitions, [corrected], check_ins: [], as_of: date("2026-06-01"))
    .with_published(input.publications(file))
  for correction in later.corrections() {
    // nights_housed was 212, and is now 202
    Console.print("{correction.figure} was {correction.was}, and is now {correction.now}")
  }
}
```

A Ledger also has `spell_parts()`, `findings()`, `unmatched_check_ins()` and `program_figures()` for the
listings, and `published_years()` and `net_changes()` for what has been published. To see their types,
and how each call can fail, run `stet doc housed.stet input.stet output.stet` in this folder.

## What's proved, and what's only tested
These things are proved, from the records once they've been read to the figures before they're printed. The
first four are about a run with no publication file.
- **Records.** Everyone is judged by all of their own records up to the cut-off, apart from cancelled bookings
  and the open copies that are left out, and by nobody else's. A clash is always refused. The only other
  refusals are for an unlisted reason or for bad years. A check-in up to the cut-off is unmatched just when it
  falls in none of that person's stays in its program.
- **Nights.** A year's nights housed are those that at least one stay confirms, once for each person,
  and its people housed are those who have any. No night is in two years, or counts without later evidence.
  No night of a closed stay is lost, and the stay provides none from its move-out on.
- **Spells.** A spell breaks just when a gap is longer than its limit.
- **Milestones.** A milestone is claimed for a person's first spell with evidence on or after its date, in the
  year of that date, and never again. A year gives a person at most one outcome for it, by the rules here and
  in NOTES.md. A spell never falls short while it has an open stay or could still be bridged. It's never lost
  while it has recent contact, but can be while its gap could still be bridged.
- **Programs.** Each night housed goes to just one program, whose own stay confirms it, by the rule above. A
  year's programs add up to the nights housed that today's records give it.
- **Publishing.** Years are published only in turn, and a later run is accepted just when its cut-off and
  definitions keep to the rules above. Its report has each published year's rows as they were saved, and its
  other rows as they'd be with no file.
- **Corrections.** Each new one is a real change, and is listed once. With them all made, each person's nights
  and outcomes are those of a run with no publication file. So, net of corrections, their nights count once,
  and no two years claim their milestone.

The proofs are about one run, and take the records and their ids as true. They don't show that the program
never crashes. They judge the code by the definitions in src/specs/ and the other `spec fn`s.

The rest is only tested. Some tests are examples. Others use random records, with milestones of up to 13
months, and a slow model that walks through the calendar a day at a time.
- **Gathering the corrections that earlier publications hold is only tested.** The proofs take that list as
  complete. So it isn't proved that a published correction is always listed unchanged, or is never reported
  a second time. The corrections' order and their net totals are only tested too.
- Bridged and unconfirmed nights are only tested. So are the spells, outcomes and unmatched listings, for
  published years too, and the list of clashes in a refusal.
- Tests show that shuffling or repeating the records changes no night, spell or outcome. Nor does adding an
  older export that only lacks later stays, move-outs and cancellations, unless a check-in falls in its open
  copy of a cancelled booking.
- Tests show that cancelled bookings change no night housed, no night's program and no unmatched check-in,
  and that a later cut-off never takes back a night or a milestone, or moves a milestone to a later year.
- Reading and writing files, including publication files, is only tested, as are the messages and exit codes.

Each record is checked as it's read or made. An id or a year's name can't be blank, a move-out can't be before
its move-in, a reason needs a move-out, no limit can be negative, and a milestone is at least a month.

## Speed
A report on 200,000 people, with 1.8 million records, takes under two seconds and about 800 MB. Publishing a
year for them, or reading two back with a million corrections, takes under three seconds. At that size, each
published year adds 30 to 60 MB to the file, and up to 1.5 seconds to a run.
