# Notes

## Open questions
The spec leaves these open. Each has the answer that the program gives today.

1. **What is evidence?** A check-in, a move-in or a recorded move-out. If the auditor accepts only
   check-ins, or move-out dates are sometimes guessed, the figure for "reached" is too high.
2. **Which year claims a milestone?** The one that holds the milestone's date, even if the evidence
   came in a later year. Each run works out every year afresh and knows nothing of what was
   published, so newer records can change an earlier year, or move a claim into one. A later cut-off
   can only move a claim earlier. A correction can move it later, and then two reports would have it.
3. **Can a person reach the same milestone twice?** No. Only the first time is claimed, and their
   later spells aren't judged against that milestone.
4. **Does a bridged gap put the milestone's date back?** No. The date is in calendar months from the
   spell's first day, so generous gaps let a spell with few nights reach it. With gaps of 60, four can.
5. **How many nights has a stay with no move-out provided?** Those before its last check-in. The
   nights since then are shown apart, as unconfirmed. One check-in confirms all the nights before it,
   even after two years of silence. The alternative is to end the stay once contact is lost.
6. **Does a new move-in end an open stay in the same program?** It stops that stay's check-ins, unless
   the new stay had no nights. So a tenant who has four nights in a respite room gets no more nights and
   no milestone until their move-out is recorded. The alternative is to give later check-ins back to the
   open stay, but then one stray check-in could claim years for a stay that nobody closed.
7. **Should a stay that nobody closed keep a later exit from being a failure?** In its own spell it does,
   so an eviction there is "lost contact". In a later spell it does only while it's in contact, so that
   "fell short" can be overturned by its move-out. Either could follow the other's rule.

## Rules that must always hold
1. A person's night counts once, however many programs housed them, and in only one year.
2. A bridged gap keeps a spell alive, but adds no nights housed. A longer gap breaks the spell.
3. A milestone is claimed only with evidence on or after its date.
4. A person's milestone is claimed in just one reporting year.
5. Nobody is said to have fallen short while their spell has an open stay, or could still be bridged.
6. In each year, a person has at most one outcome for each milestone.
7. The same records give the same figures, in whatever order they come.
8. No figure comes from records that give one stay two different move-outs by the cut-off, a cancelled
   booking aside. Such records are refused, and no others are refused as a clash.

## Other rules
- A check-in falls in any closed stay of its program that covers its date. It falls in an open stay only
  if that's the latest to have begun in the program, so it doesn't revive an older one that nobody
  closed. Otherwise it's unmatched.
- An unmatched check-in isn't evidence. But it counts as contact for an open stay that had begun in its
  program, so that stay's spell is too recent for another `lost_after_days`.
- If an open and a closed stay begin on one day in one program, the open one is an older copy of it, and
  is left out.
- A stay whose move-out is after the cut-off is open, and its reason isn't looked at.
- A stay that ends on the day it began is ignored. It bridges nothing, and isn't evidence.
- The stay that ended last sets the gap that may follow. If several ended together, the strictest does.
  After an open stay, the gap is `max_nights` from its last evidence.
- A spell is also too recent while an earlier spell has an open stay that's still in contact, since its
  next check-in or its move-out could join the two.
- If a month is too short for a milestone's day, its last day is used: August 31 gives February 28 or 29.
- Unconfirmed nights run to the cut-off even if contact is lost, and a bridged night may be one too.
- Years may be of any length and in any order, but can't overlap or share a name. Time before, between
  or after them has rows of its own, in parentheses, if anything falls there.
- Ids and reasons are compared exactly, apart from spaces around a CSV cell. Around an id, that includes
  no-break and zero-width spaces. Every column has to be there, and extra ones are ignored. One bad row
  refuses the whole run.
- In the CSV listings, `until` is the day after the last night, and a cell that a spreadsheet could run
  as a formula gets a `'` before it.
