# Reviews

## 2027-01-07, at 9d2c2da
One small bug, which refuses a good file. No figure was found that breaks the rules in NOTES.md.

The inputs below use the example's definitions and `--as-of 2026-04-01`, unless they say otherwise.

### Bug
**Two extra columns with the same name refuse the whole run.** With these stays, no check-ins and
`--show programs`:

    person,program,move_in,move_out,reason,notes,notes
    a,flats,2024-05-01,2024-06-01,,x,y

- **The right answer** is the row `2024/25,flats,1,31`, which prints if one `notes` is renamed. NOTES.md
  says that extra columns are ignored, and an export that joins two tables often repeats `id` or `notes`.
- **The program** exits with 1, and says "two columns have the same name, on line 1". So it does for
  check-ins with the header `id,person,program,date,id`.

### For the owner to decide
Each follows the written rules, but could hurt a user. All were seen, and exit with 0.

1. **Should an old copy of a corrected row be refused, even if it isn't a clash?** It can turn a success
   into a failure, or the reverse.
   - `a,flats,2024-05-01,2024-08-01,hospital` and `a,flats,2024-09-01,2025-01-01,` reach six months. Add a
     copy of the first from before its reason was entered, and a falls short, with no warning.
   - `a,flats,2024-05-01,2026-09-01,` with a check-in on 2026-03-01 reaches six months. Add a copy from
     before it was extended, ending 2024-08-01, and a falls short. The only sign is an unmatched check-in.
   - `a,flats,2024-05-01,2025-01-01,` keeps its 245 nights and its milestone beside the row that cancels it.
2. **Should one check-in confirm any length of silence?** Take `a,hostel,2024-05-01,,`, which nobody closed,
   and `a,flats,2024-05-03,2024-07-01,eviction`. The outcome is lost contact, though an eviction is on
   record. One hostel check-in on 2026-03-01 then gives 669 nights and the milestone.
3. **Should an open stay take nights from another program's closed one?** This adds to the open question in
   NOTES.md. With `a,flats,2024-05-01,2025-03-01,`, `a,hostel,2024-05-02,,` and a hostel check-in on
   2025-03-01, flats gets 1 night and the hostel 303. If two closed stays have the same dates, the program
   whose name is second gets no row.
4. **Should a short stay stop an open one in its program for good?** `a,flats,2024-05-01,,` with a check-in
   on 2026-03-01 has 669 nights. Add `a,flats,2024-06-01,2024-06-03,` and it has 2, and no milestone.
5. **Should four nights reach six months?** One-night stays from 2024-05-01, 07-01, 08-31 and 10-31, with
   `hospital` after the first three, do.
6. **Is someone lost while they could still come back in time?** Set `lost_after_days` to 30, and run as of
   2025-04-10. `a,flats,2025-01-01,2025-03-01,hospital` is too recent, with 60 nights allowed. Add
   `a,hostel,2025-01-01,,` and it's lost contact. Both rows of README.md's table fitted this case. It takes
   a gap limit above `lost_after_days`, which the example doesn't have.
7. **Should `--publish` say what it's about to fix for good?** It prints only the file. Given the first three
   rows of the example's stays, it published 2025/26, with corrections that take c08 out of 2024/25. Staff
   have to look at the report and `--show corrections` first, and keep last year's file.

### What was tried
- **A separate model,** written in Python and not committed, that counts a night at a time. It drew 600 sets
  of 30 people, with many ties, and published four years for each while records came and went. The report's
  figures, the net changes and all five listings agreed. Shuffled records gave the same publication file.
- **Odd files:** byte-order marks, line endings, stray quotes, missing and repeated columns, joined exports,
  other encodings, invisible characters and formulas in ids, bad dates, the years 0000 and 9999, repeated
  JSON names and the largest limits. Odd ids and years' names survive a publication file.
- **Publication files** that were cut short, doubled, linked, piped from one run to the next or overwritten
  by the run's own output, and output to a full disk.
- **The library,** from a new project: tied programs, no records, and `with_published` twice.
- **Size:** 200,000 people over ten years. Each listing took under 3 s, and under 5 s with all ten years
  published and every record changed. The slowest run was 12 s, for a report with 120 monthly periods.
  One id with 300,000 stays in 100,000 programs took under 2 s.

### What's called proved
One slip gets past the claims. In a scratch copy, `Ledger.published_corrections` was changed to skip any
publication with two or more corrections, and all 125 claims were still proved. The claims use that same
function to say what has been published, so they don't rule out a published correction being dropped from
the listing, and then reported again. The committed function is right, and src/model.tests checks the listing.

## 2027-01-07, at 028c538
A second review of the same code, which looked where the first didn't. It found no new bug. The one above
is still there.

The inputs below use the example's definitions, no check-ins and `--as-of 2026-04-01`, unless they say otherwise.

### For the owner to decide
These go on from the seven above. Each could hurt a user. All were seen, and give no warning.

8. **Should an open copy of a cancelled booking count as a stay?** It can claim a milestone through a
   booking that never happened. `a,hostel,2024-05-01,2024-08-01,`, `a,flats,2024-08-08,2024-08-08,` and
   `a,hostel,2024-08-15,2024-12-01,` fall short of six months. Add `a,flats,2024-08-08,,`, from an export made
   before the cancellation, and a reaches six months, with 14 nights bridged and 493 unconfirmed.
   It isn't listed as a bug, since a test asks for it, and the open row could be a new booking on the same
   day. But README.md says that an older export changes no figure "if it differs only in lacking the later
   stays and move-outs", and this one does change them. So either the rule or that sentence should change.
9. **Should being housed during a gap break the spell?** `a,flats,2024-05-01,2024-08-01,hospital` and
   `a,flats,2024-09-01,2025-01-01,` reach six months. Add one night, `a,respite,2024-08-01,2024-08-02,`, and a
   falls short, since 7 nights are now allowed and not 60. The same happens with `a,support,2024-06-01,,`
   and a support check-in on 2024-08-05.
10. **Should a planned move-out become evidence just because its day has come?** `a,flats,2025-01-01,2026-01-01,`
    may be a twelve-month lease that nobody looked at again. As of 2025-12-31 it has no nights, and is lost
    contact. A day later it has 365 nights and both milestones. README.md doesn't warn staff of this.
11. **Should a date that can't be right be pointed out?**
    - `a,flats,2024-05-01,2204-08-01,eviction`, a slip for 2024, gives no nights and lost contact.
    - `a,flats,2204-05-01,,` is left out, and nothing says how many rows were after the cut-off.
    - `--as-of 2062-04-30 --publish 2024/25` is accepted, and takes planned move-outs as evidence. That file
      then refuses every run with a cut-off before 2062.
12. **Should a stay from before the first year keep someone out of the outcomes?**
    `a,flats,2024-05-01,2024-06-01,eviction` falls short of six months in 2024/25. Add
    `a,flats,2023-01-01,2023-08-01,`, and 2024/25 has no six-month outcome for a. So a year's failures depend on
    how far back the export goes, and nothing counts the people who weren't judged again.
13. **Should ids that differ only in case be pointed out?** `a,flats,2024-05-01,2025-01-01,` and the same row
    for `A` give two people, 490 nights and two milestones. The placeholder `NULL` is one person, so
    `NULL,flats,2024-05-01,2024-08-01,` and `NULL,flats,2024-08-03,2024-12-01,` reach six months together.
14. **Is README.md's warning enough for these two gaps?** Publish 2024/25 as of 2025-06-30, with just
    `a,flats,2024-09-01,2025-06-01,`.
    - An older publication file lets a year be published twice. Change the move-in to 2024-11-01, and publish
      2025/26: a reached six months. Change it to 2024-12-15, and publish 2025/26 from the first file again: a
      fell short. Both files are accepted afterwards. If `--published` is given twice, only the last is used.
    - Change the program to `hostel` instead. All 212 of 2024/25's nights move to the hostel, with no
      correction, so two funders can each be told that the same nights were theirs.

### What was tried
- **The build from before `--show programs`** (c35a400) beside today's, on 400 drawn sets of records with five
  publications each. The report, the four older listings and the publication files were the same, byte for byte.
- **Definitions that changed between those publications:** new reasons, later years redrawn, years of one day,
  time between the years and no milestones. Ids and programs had line breaks, quotes, NULs, formulas and a
  false checksum line. Published rows and corrections never changed. Published nights housed, nights bridged
  and outcomes, with their corrections, matched a run with no file, and the programs added up to that run's.
- **40,000 damaged copies of the example's files,** many with extreme dates and limits. None panicked or printed
  part of an answer, and each publication file that was made read back with no corrections.
- **Exports and the command line:** dates with times and zones, quoted empty cells, blank rows and columns,
  headers that differ only in a space, line numbers after a cell of several lines, empty and repeated options,
  a slow pipe and a closed standard output.
- **The library,** from a new project: following on from a publication that was never saved, and its failures.
  It doesn't trim ids as the CSV reader does, so `"a"` and `"a "` are two people there.
- **Size,** with 200,000 people over ten years. Publishing 40 quarters in turn, with five milestones, grew
  steadily to 10 s a run, a file of 800 MB and 3.4 GB of memory. A report with 24 milestones took 7 s by year,
  and 64 s by month, which was the slowest run.
