# Reviews

## 2027-01-06, after clamped points
**No bug found.**

What I tried, on the built program:
- 10,000 made-up layouts, with crossovers, scissors, crossings, traps, groups and clamps, against a
  model that I wrote for this review. The routes matched on all of them. On the 4,147 complete ones,
  half of which had clamps, the overlaps matched, the flank guards kept every vehicle out, and a full
  table was clean. Each of 20,678 items that I took out of those tables was reported.
- Those with under 60 routes again, with their lines shuffled and normal swapped for reverse. The
  gaps and the missing sections, locks and holds were the same.
- Both examples' layouts and tables cut short at every byte. Only the last newline can go unnoticed.
- Files that were empty, doubled, swapped, linked, piped, not UTF-8 or in CR LF. Names that are
  keywords or aren't ASCII, the largest lengths, ten bad `clamped` lines and a full output disk.
- Six lines joined by 20 crossovers, with an empty table: 249 routes in 0.2 s.

### For the owner to decide
I saw each of these. All follow the rules in README.md and NOTES.md, but could hurt a user.

1. **The track between a route and its flank guard needn't be clear.** In the station, row 3E is
   clean without TG, which lies between P3 and the route. A vehicle that stands there could foul P2.
2. **A train that's coming up to its first signal is in no route.** README.md said so of a boundary,
   and it's also true of a buffer, even with 900 m between it and the signal. That signal has no
   overlap audited. Nor is the train a conflict: with `overlap 300` in the station, the overlap of
   S1 to S3 takes in TJ, where trains from east run up to S2. The report mentions neither.
3. **Clamps can take away all of a signal's routes without a word.** With one signal before trap
   points that are clamped toward the trap, an empty table gets `Audited 0 routes.`, the list of
   clamps and `CLEAN`. So a wrong `clamped` line can hide a missing row.
4. **A siding that isn't open yet still needs its own signal,** although the ticket says that such a
   siding "leaves the layout complete". This is `INCOMPLETE`, as a train from z meets no signal:

       overlap 100
       boundary w
       exit e
       buffer z
       track A from w to a 300
       points P in X toe a normal b 40 reverse c 40
       track B from b to e 300
       track C from c to z 100
       signal S1 at a into X
       clamped P normal

   It's still so if the siding has trap points that are clamped too. A signal at c into X makes it
   complete. So does writing `trap z`, but then nothing is asked to protect that flank.
5. **An overlap that ends at a buffer or in a trap may be any length.** With `overlap 180`, a signal
   5 m from a buffer is clean, and the report doesn't say that its overlap is short.
6. **A signal that's left out of the layout may go unnoticed.** Without any one of S3 to S6, `routes`
   finds the station complete.
7. **Ways that a clamp stops still cost time and memory.** Two lines with 24 clamped crossovers and
   no signal between them have 2 routes, and take 2 s and 1.2 GB. With 20, it's 0.3 s and 140 MB.

## 2027-01-06, a second look
**Three bugs found.** None lets two conflicting routes go unbarred.

I looked where the review above didn't, on the built program:
- The rules in NOTES.md on where a flank leads, on layouts made by hand with points on the flank.
- Stations of 8 to 16 platforms with ladders of crossovers and overlaps of 0 to 500 m. I gave them
  empty tables, and gave some a complete table, or one with a single row for each pair of ends.
- Odd numbers, a no-break space, a capital in a position, `-` and a folder as files, too few and too
  many arguments, and a closed standard output. All were read rightly, or refused or reported.

### Bug 1: points that lead a vehicle head-on into a route pass as its flank protection
    overlap 100
    boundary w
    boundary e
    track A from w to a 300
    points P1 in X toe a normal b 40 reverse c 40
    track M from b to d 400
    track N from d to f 150
    track L from c to g 550
    points P2 in Y toe h normal f 40 reverse g 40
    track E from h to e 300
    signal S1 at a into X
    signal S3 at d into N
    signal S2 at h into Y

Both legs of P2 lead to the route from S1 to S3: reverse to its side at X, and normal straight into
its overlap, N, and on into M.

**Right answer:** `hold S2`, and no lock on P2. NOTES.md says that points whose two legs both lead to
the route protect nothing, and that what lies beyond their toe is demanded. README.md asks for points
"that can lead a vehicle away".

**What it did:** `routes` gives `flank: P2=normal`, which aims a vehicle at the train. In a table
that's otherwise complete, a row with that lock and no `hold S2` is `CLEAN`. One with `hold S2` and no
such lock fails, with `missing lock P2=normal  protects the flank of the route at X`. The routes from
S2 do still have to be barred, which limits the harm.

### Bug 2: a flank that nothing can come from is asked for locks, and so for bars
    overlap 100
    boundary w
    exit e1
    exit e2
    track A from w to a 300
    points P1 in X toe a normal b 40 reverse m 45
    track B from b to c 300
    track C from c to d 200
    points P4 in Z toe d normal e1 40 reverse n 45
    points P2 in Y toe e2 normal n 40 reverse m 45
    signal S1 at a into X
    signal S3 at c into C

The table:

    route 1 from S1 to S3
      clear X B C
      lock P1=normal
      bar 2 4
    route 2 from S1 to e2
      clear X Y
      lock P1=reverse P2=reverse P4=normal
      bar 1 4
    route 3 from S3 to e1
      clear C Z
      lock P4=normal
      bar 4
    route 4 from S3 to e2
      clear C Z Y
      lock P4=reverse P2=normal P1=normal
      bar 1 2 3

**Right answer:** `CLEAN`. The flanks of rows 1 and 3 go to P2, whose toe is at the exit e2, where
trains only leave. NOTES.md says that a flank that leads only to a trap, to an exit or back to the
route needs no protection, and that every omission that's reported is real.

**What it did:** `FAILED: 4 omissions`. It asks row 1 for `lock P2=normal`, and row 3 for
`lock P2=reverse`. As those disagree, it also asks each to bar the other, though 3 is the onward route
of 1. An engineer who obeys can no longer signal a train straight through S1 and S3.

It's the same with a flank that leads back to the route. Where a loop with no signal has points to a
siding, the main line's route is asked to lock them, though only that route lies beyond their toe.

### Bug 3: a long overlap makes a failing check take minutes
This prints a station with 12 platforms and 6 lines. Save it as s.py:

    import sys
    overlap, ladders = map(int, sys.argv[1:])
    print("overlap", overlap)
    for s in "WE":
        at, last = [f"{s}j{i}" for i in range(6)], {}
        def points(i, name, facing, leg):
            toe, heel = (at[i], name) if facing else (name, at[i])
            print(f"points {name} in {name} toe {toe} normal {heel} 30 reverse {leg} 32")
            at[i] = last[i] = name
        for i in range(6):
            points(i, f"{s}F{i}", False, f"{s}k{i}")
            for j in "jk":
                print(f"signal {s}S{j}{i} at {s}{j}{i} into {s}F{i}")
                if s == "W": print(f"track PL{j}{i} from W{j}{i} to E{j}{i} 300")
        for d in range(ladders):
            for i in range(5):
                a, b = (5 - i, 4 - i) if d % 2 else (i, i + 1)
                points(a, f"{s}A{d}{i}", True, f"{s}m{d}{i}")
                points(b, f"{s}B{d}{i}", False, f"{s}m{d}{i}")
        for i in range(6):
            print(f"signal {s}H{i} at {at[i]} into {last[i]}\nboundary {s}{i}")
            print(f"track {s}T{i} from {at[i]} to {s}{i} 800")

`python3 s.py 500 2` gives 52 sets of points and 728 routes. Check it against an empty table.

**Right answer:** the same report in seconds. README.md says that time grows with what there is to
report, and here that hardly changes:

| Overlap | Omissions | Time |
|-|-|-|
| 0 | 270,948 | 1.6 s |
| 180 | 463,420 | 8 s |
| 400 | 502,820 | 69 s |
| 500 | 502,504 | 105 s |

**What it did:** it took 105 s, where `routes` takes 0.2 s and a complete table 0.4 s. A table with
just one row for each pair of ends, 288 in all, took 43 s.

### For the owner to decide
These follow the written rules, and I saw each of them.

8. **A large station with many rows missing may get no report at all.** README.md warns of 6 GB for
   1,024 routes, and an ordinary plan can have more. `python3 s.py 180 3` has 72 sets of points and
   2,968 routes. With an empty table, I stopped it at 12 GB and 90 s, with nothing printed. A complete
   table takes 4 s. A station like it did the same with one row for each pair of ends.
9. **A row may hold its own entry signal at danger, or bar itself.** The station's table is still
   `CLEAN` with `hold S1` and `bar 1M` added to row 1M, though S1 could then never clear for it.
10. **Trailing catch points can't have a run-off track.** With a `track` line between their leg and
    the `trap`, the layout is incomplete, since no train runs over that track.
