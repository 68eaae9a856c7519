# Reviews

## 2027-01-06, after clamped points
**No bug found.**

What I tried, on the built program:
- 10,000 made-up layouts, with crossovers, scissors, crossings, traps, groups and clamps, against a
  model that I wrote for this review. The routes matched on all of them. On the 4,147 complete ones,
  half of which had clamps, the overlaps matched, the flank guards kept every vehicle out, and a full
  table was clean. Each of 20,678 items that I took out of those tables was reported.
- Those with under 60 routes again, with their lines shuffled and normal swapped for reverse. The
  gaps and the missing sections, locks and holds were the same.
- Both examples' layouts and tables cut short at every byte. Only the last newline can go unnoticed.
- Files that were empty, doubled, swapped, linked, piped, not UTF-8 or in CR LF. Names that are
  keywords or aren't ASCII, the largest lengths, ten bad `clamped` lines and a full output disk.
- Six lines joined by 20 crossovers, with an empty table: 249 routes in 0.2 s.

### For the owner to decide
I saw each of these. All follow the rules in README.md and NOTES.md, but could hurt a user.

1. **The track between a route and its flank guard needn't be clear.** In the station, row 3E is
   clean without TG, which lies between P3 and the route. A vehicle that stands there could foul P2.
2. **A train that's coming up to its first signal is in no route.** README.md said so of a boundary,
   and it's also true of a buffer, even with 900 m between it and the signal. That signal has no
   overlap audited. Nor is the train a conflict: with `overlap 300` in the station, the overlap of
   S1 to S3 takes in TJ, where trains from east run up to S2. The report mentions neither.
3. **Clamps can take away all of a signal's routes without a word.** With one signal before trap
   points that are clamped toward the trap, an empty table gets `Audited 0 routes.`, the list of
   clamps and `CLEAN`. So a wrong `clamped` line can hide a missing row.
4. **A siding that isn't open yet still needs its own signal,** although the ticket says that such a
   siding "leaves the layout complete". This is `INCOMPLETE`, as a train from z meets no signal:

       overlap 100
       boundary w
       exit e
       buffer z
       track A from w to a 300
       points P in X toe a normal b 40 reverse c 40
       track B from b to e 300
       track C from c to z 100
       signal S1 at a into X
       clamped P normal

   It's still so if the siding has trap points that are clamped too. A signal at c into X makes it
   complete. So does writing `trap z`, but then nothing is asked to protect that flank.
5. **An overlap that ends at a buffer or in a trap may be any length.** With `overlap 180`, a signal
   5 m from a buffer is clean, and the report doesn't say that its overlap is short.
6. **A signal that's left out of the layout may go unnoticed.** Without any one of S3 to S6, `routes`
   finds the station complete.
7. **Ways that a clamp stops still cost time and memory.** Two lines with 24 clamped crossovers and
   no signal between them have 2 routes, and take 2 s and 1.2 GB. With 20, it's 0.3 s and 140 MB.
