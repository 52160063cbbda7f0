# Reviews

## 2027-01-07, at 9d2c2da
One small bug, which refuses a good file. No figure was found that breaks the rules in NOTES.md.

The inputs below use the example's definitions and `--as-of 2026-04-01`, unless they say otherwise.

### Bug
**Two extra columns with the same name refuse the whole run.** With these stays, no check-ins and
`--show programs`:

    person,program,move_in,move_out,reason,notes,notes
    a,flats,2024-05-01,2024-06-01,,x,y

- **The right answer** is the row `2024/25,flats,1,31`, which prints if one `notes` is renamed. NOTES.md
  says that extra columns are ignored, and an export that joins two tables often repeats `id` or `notes`.
- **The program** exits with 1, and says "two columns have the same name, on line 1". So it does for
  check-ins with the header `id,person,program,date,id`.

### For the owner to decide
Each follows the written rules, but could hurt a user. All were seen, and exit with 0.

1. **Should an old copy of a corrected row be refused, even if it isn't a clash?** It can turn a success
   into a failure, or the reverse.
   - `a,flats,2024-05-01,2024-08-01,hospital` and `a,flats,2024-09-01,2025-01-01,` reach six months. Add a
     copy of the first from before its reason was entered, and a falls short, with no warning.
   - `a,flats,2024-05-01,2026-09-01,` with a check-in on 2026-03-01 reaches six months. Add a copy from
     before it was extended, ending 2024-08-01, and a falls short. The only sign is an unmatched check-in.
   - `a,flats,2024-05-01,2025-01-01,` keeps its 245 nights and its milestone beside the row that cancels it.
2. **Should one check-in confirm any length of silence?** Take `a,hostel,2024-05-01,,`, which nobody closed,
   and `a,flats,2024-05-03,2024-07-01,eviction`. The outcome is lost contact, though an eviction is on
   record. One hostel check-in on 2026-03-01 then gives 669 nights and the milestone.
3. **Should an open stay take nights from another program's closed one?** This adds to the open question in
   NOTES.md. With `a,flats,2024-05-01,2025-03-01,`, `a,hostel,2024-05-02,,` and a hostel check-in on
   2025-03-01, flats gets 1 night and the hostel 303. If two closed stays have the same dates, the program
   whose name is second gets no row.
4. **Should a short stay stop an open one in its program for good?** `a,flats,2024-05-01,,` with a check-in
   on 2026-03-01 has 669 nights. Add `a,flats,2024-06-01,2024-06-03,` and it has 2, and no milestone.
5. **Should four nights reach six months?** One-night stays from 2024-05-01, 07-01, 08-31 and 10-31, with
   `hospital` after the first three, do.
6. **Is someone lost while they could still come back in time?** Set `lost_after_days` to 30, and run as of
   2025-04-10. `a,flats,2025-01-01,2025-03-01,hospital` is too recent, with 60 nights allowed. Add
   `a,hostel,2025-01-01,,` and it's lost contact. Both rows of README.md's table fitted this case. It takes
   a gap limit above `lost_after_days`, which the example doesn't have.
7. **Should `--publish` say what it's about to fix for good?** It prints only the file. Given the first three
   rows of the example's stays, it published 2025/26, with corrections that take c08 out of 2024/25. Staff
   have to look at the report and `--show corrections` first, and keep last year's file.

### What was tried
- **A separate model,** written in Python and not committed, that counts a night at a time. It drew 600 sets
  of 30 people, with many ties, and published four years for each while records came and went. The report's
  figures, the net changes and all five listings agreed. Shuffled records gave the same publication file.
- **Odd files:** byte-order marks, line endings, stray quotes, missing and repeated columns, joined exports,
  other encodings, invisible characters and formulas in ids, bad dates, the years 0000 and 9999, repeated
  JSON names and the largest limits. Odd ids and years' names survive a publication file.
- **Publication files** that were cut short, doubled, linked, piped from one run to the next or overwritten
  by the run's own output, and output to a full disk.
- **The library,** from a new project: tied programs, no records, and `with_published` twice.
- **Size:** 200,000 people over ten years. Each listing took under 3 s, and under 5 s with all ten years
  published and every record changed. The slowest run was 12 s, for a report with 120 monthly periods.
  One id with 300,000 stays in 100,000 programs took under 2 s.

### What's called proved
One slip gets past the claims. In a scratch copy, `Ledger.published_corrections` was changed to skip any
publication with two or more corrections, and all 125 claims were still proved. The claims use that same
function to say what has been published, so they don't rule out a published correction being dropped from
the listing, and then reported again. The committed function is right, and src/model.tests checks the listing.
