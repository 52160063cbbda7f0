# Notes

## Rules that must always hold
1. A person's night counts once, however many programs housed them, and in only one year.
2. A bridged gap keeps a spell alive, but adds no nights housed. A longer gap breaks the spell.
3. A person's milestone is claimed only with evidence on or after its date, and in just one reporting year.
4. Nobody is said to have fallen short while their spell has an open stay, or could still be bridged.
5. In each year, a person has at most one outcome for each milestone.
6. Each night housed is credited to just one program, whose own stay confirms it. So a year's programs add
   up to its nights housed in a run without a publication file.
7. No figure comes from records that give one stay two different move-outs by the cut-off, a cancelled
   booking aside. Such records are refused, and no others are refused as a clash.
8. A cancelled booking changes no night housed, no night's program and no unmatched check-in. Its open copy
   changes no figure, spell or outcome, unless a check-in falls in it.
9. The same records give the same figures and the same publication file, byte for byte, in whatever order
   they come.
10. Extra columns never change an answer.
11. Once published, a figure or a correction never changes, whatever records arrive.
12. Each published figure plus all its corrections equals what the same run gives without a publication
    file, person by person. So no correction is missed, or reported twice.

A published year's rows met rules 1 to 5 on the day that they were published as of. In any later run,
those rules hold net of corrections.

## Other rules
### Records
- Ids and reasons are compared exactly, apart from spaces around a CSV cell or a column's name. Around an id,
  that includes no-break and zero-width spaces.
- A row whose needed cells are all empty is skipped, whatever its extra columns hold. But every row has to
  be valid CSV, with a cell for each column.
- Years may be of any length and in any order, but can't overlap or share a name.
- A stay's reason isn't looked at while its move-out is after the cut-off.
- A cancelled booking bridges nothing, isn't evidence and stops no open stay's check-ins.
- A check-in falls in any closed stay of its program that covers its date. It falls in an open stay only
  if that's the latest to have begun in the program, so it doesn't revive an older one that nobody closed.
- An unmatched check-in is contact only for an open stay that had begun by then. It isn't contact for an
  open copy that's left out, and doesn't make that copy count.

### Spells and outcomes
- If several stays ended last together, the strictest sets the gap. After an open stay, the gap is
  `max_nights` from its last evidence.
- If a month is too short for a milestone's day, its last day is used: August 31 gives February 28 or 29.
- A bridged gap doesn't put a milestone's date back, so a spell with few nights can reach it. With gaps of
  60, four nights can reach six months.
- A spell is also too recent while an earlier spell has an open stay that's still in contact, since its
  next check-in or its move-out could join the two. Once that contact is lost, the later spell can fall
  short, and the open stay's move-out can still overturn that.
- A later cut-off can only move a claim earlier, but a corrected record can move it later.
- Unconfirmed nights run to the cut-off even if contact is lost, and a bridged night may be one too.
- An open stay takes no night from another program after its last check-in, so a later check-in can move
  nights from one program to another.

### Publishing
- Several years may be published as of the same day, one at a time.
- Only nights and outcomes are corrected. If a spell's dates change and those don't, there's no correction,
  and the published year's listings keep the old dates.
- A correction to "People housed" is someone whose nights housed in the year went from none to some, or back.
- A figure that changes and changes back between two publications leaves no correction.
- Taking a reason out of the definitions changes a gap limit, and is refused. A reason that was added is
  fixed from the next publication on. Repeating a milestone changes nothing.
- Any change to a publication file's bytes is refused with 1, even to its line endings, or one that leaves
  it no longer text.
- `--publish` exits with 2 for any `--show`, even `--show report`.

### What's printed
- Time before, between or after the years has rows of its own, in parentheses, if anything falls there. It's
  never published, so each run restates those rows.
- Years are in order of their dates, and people and programs of their ids' bytes, so p10 comes before p9.
- A refusal for clashes is in order of person, program and move-in. It leaves out a stay's cancelled bookings,
  and its move-outs after the cut-off.
- In the CSV listings, `until` is the day after the last night, and a cell that a spreadsheet could run
  as a formula gets a `'` before it.
- Net changes have commas, as in `+1,510`. Their rows are in the corrections' order, and a table with no
  rows still has its header.
