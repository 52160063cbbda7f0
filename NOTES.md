# Notes

## Open questions
The spec leaves these open. Each has the answer that the program gives today.

1. **What is evidence?** A check-in, a move-in or a recorded move-out. If the auditor accepts only
   check-ins, or move-out dates are sometimes guessed, the figure for "reached" is too high.
2. **Which year claims a milestone?** The one that holds the milestone's date, even if the evidence
   came in a later year. Each run works out every year afresh and knows nothing of what was
   published, so newer records can change an earlier year, or move a claim into one.
3. **Can a person reach the same milestone twice?** No. Only the first time is claimed, and their
   later spells aren't judged against that milestone.
4. **Does a bridged gap put the milestone's date back?** No. The date is in calendar months from the
   spell's first day, so generous gaps let a spell with few nights reach it.
5. **How many nights has a stay with no move-out provided?** Those before its last check-in. The
   nights since then are shown apart, as unconfirmed.

## Rules that must always hold
1. A person's night counts once, however many programs housed them, and in only one year.
2. A bridged gap keeps a spell alive, but adds no nights housed. A longer gap breaks the spell.
3. A milestone is claimed only with evidence on or after its date.
4. A person's milestone is claimed in just one reporting year.
5. Nobody is said to have fallen short while their spell has an open stay, or could still be bridged.
6. In each year, a person has at most one outcome for each milestone.
7. The same records give the same figures, in whatever order they come.
