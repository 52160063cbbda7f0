# Notes

## Open questions
None. For the questions in REVIEWS.md, today's answers stand.

## Rules that must always hold
1. A person's night counts once, however many programs housed them, and in only one year.
2. A bridged gap keeps a spell alive, but adds no nights housed. A longer gap breaks the spell.
3. A milestone is claimed only with evidence on or after its date.
4. A person's milestone is claimed in just one reporting year.
5. Nobody is said to have fallen short while their spell has an open stay, or could still be bridged.
6. In each year, a person has at most one outcome for each milestone.
7. The same records give the same figures, in whatever order they come.
8. No figure comes from records that give one stay two different move-outs by the cut-off, a cancelled
   booking aside. Such records are refused, and no others are refused as a clash.
9. Once published, a figure or a correction never changes, whatever records arrive.
10. Each published figure plus all its corrections equals what the same run gives without a publication
    file, person by person. So no correction is missed, or reported twice.
11. The same records give the same publication file, byte for byte, in whatever order they come.
12. A program is credited only with nights that its own stays confirm.
13. Each night housed is credited to just one program. So a year's programs add up to its nights housed
    in a run without a publication file.
14. An open copy of a cancelled booking, with no check-in in it, changes no figure, spell or outcome.
15. A cancelled booking changes no night housed, no night's program and no unmatched check-in.
16. Extra columns never change an answer.

A published year's rows met rules 1 to 6 on the day that they were published as of. In any later run,
those rules hold net of corrections: a person's night counts once, and their milestone is claimed in just
one year.

## Other rules
- Evidence is a check-in, a move-in or a recorded move-out.
- A milestone is claimed in the year that holds its date, even if the evidence came in a later year. So
  newer records can change an earlier year, or move a claim into one. If that year is published, the change
  is a correction. A later cut-off can only move a claim earlier, but a corrected record can move it later.
- A person reaches a milestone only once. Their later spells aren't judged against it.
- A bridged gap doesn't put a milestone's date back. That's in calendar months from the spell's first
  day, so a spell with few nights can reach it. With gaps of 60, four nights can.
- A stay with no move-out has provided the nights before its last check-in, however long the silence
  before that. The nights since then are shown apart, as unconfirmed.
- A later stay in the same program stops an open stay's check-ins, unless it had no nights. The open stay
  gains no more nights until its move-out is recorded.
- A spell with a stay that nobody closed never falls short, so an eviction in it ends as "lost contact".
  That stay keeps a later spell from falling short only while it's in contact, so its move-out can
  overturn a "fell short" there.
- A check-in falls in any closed stay of its program that covers its date. It falls in an open stay only
  if that's the latest to have begun in the program, so it doesn't revive an older one that nobody
  closed. Otherwise it's unmatched.
- An unmatched check-in isn't evidence. But it counts as contact for an open stay that had begun in its
  program, so that stay's spell is too recent for another `lost_after_days`.
- If an open and a closed stay begin on one day in one program, the open one is an older copy of it, and
  is left out.
- A stay whose move-out is after the cut-off is open, and its reason isn't looked at.
- A stay that ends on the day it began is a cancelled booking. It bridges nothing, and isn't evidence.
  An unmatched check-in doesn't make its open copy count, and so isn't contact for that copy.
- A refusal for a clash leaves out the stay's cancelled bookings, and its move-outs after the cut-off.
  Its lines are in order of the ids' bytes, so p10 comes before p9, and then of the move-in.
- The stay that ended last sets the gap that may follow. If several ended together, the strictest does.
  After an open stay, the gap is `max_nights` from its last evidence.
- A spell is also too recent while an earlier spell has an open stay that's still in contact, since its
  next check-in or its move-out could join the two.
- If a month is too short for a milestone's day, its last day is used: August 31 gives February 28 or 29.
- Unconfirmed nights run to the cut-off even if contact is lost, and a bridged night may be one too.
- Years may be of any length and in any order, but can't overlap or share a name. Time before, between
  or after them has rows of its own, in parentheses, if anything falls there.
- Ids and reasons are compared exactly, apart from spaces around a CSV cell. Around an id, that includes
  no-break and zero-width spaces. One bad row refuses the whole run.
- A row whose needed cells are all empty is skipped, whatever its extra columns hold. But every row has to
  be valid CSV, with a cell for each column.
- In the CSV listings, `until` is the day after the last night, and a cell that a spreadsheet could run
  as a formula gets a `'` before it.
- It's settled that a night which two programs' stays confirm goes to the later move-in, and then to the
  name that's first by its bytes.
- Programs share out each night by the stays that confirm that night. So an open stay takes no night from
  another program after its last check-in, and a later check-in can move nights from one program to another.
- Only nights and outcomes are corrected. If a spell's dates change and those don't, there's no correction,
  and the published year's listings keep the old dates.
- A correction to "People housed" is someone whose nights housed in the year went from none to some, or back.
- A figure that changes and changes back between two publications leaves no correction.
- Time outside the years is never published, so each run restates its rows.
- Several years may be published as of the same day, one at a time.
- Taking a reason out of the definitions changes a gap limit, and is refused. A reason that was added is
  fixed from the next publication on. Repeating a milestone changes nothing.
- Net changes have commas, as in `+1,510`. Their rows are in the corrections' order, and a table with no
  rows still has its header. Years are ordered by their dates, and people by their ids' bytes.
- Any change to a publication file's bytes is refused with 1, even to its line endings, or one that leaves
  it no longer text. `--publish` exits with 2 for any `--show`, even `--show report`.
