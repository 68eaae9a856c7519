# interlock

This command is for railway signal engineers. It reads a track layout and a control table, which is
the handwritten list of what must hold before each signal lets a train go. It works out from the
layout what the table has to demand, and reports everything that the table leaves out.

## The words that it uses
- A **section** is a stretch of track that's shown to be clear or occupied as a whole.
- **Points** are a movable switch. They lead from their **toe** to one of two **legs**, normal or
  reverse. They're **facing** to a train that comes in at the toe, and **trailing** to one that comes
  in by a leg.
- A **route** is a train's way from its entry signal to its exit. That's the next signal that faces
  the same way, or else a buffer stop or the edge of the layout. The table has a **row** for each.
- An **overlap** is a length of track that's kept clear beyond the exit signal, in case the train
  overruns. A route that doesn't end at a signal has none.
- **Flank protection** stops anything from running into the side of a route or its overlap. Each
  **guard** is a signal that's held at danger, or points that are locked to lead a vehicle away.
- Two routes **conflict** if they or their overlaps need the same section, and then each row has to
  **bar** the other. The exception is an **onward route**, which starts at the other's exit signal.
  It may share the overlap if the two agree about their points.
- A **group** is two or more sets of points, its **ends**, that always move together.
- **Clamped** points are fixed in one position.

## Checking a table
The folder examples/ has a layout for this station, a complete table, and a table with some faults.

                               <S6        S5>    P3
                                ____TE___________ ___ spur
                               /               TG\
      west --TA-- S1> --TB-- P1 ----TD----------- P2 --TH-- <S2 --TJ-- east
                             TC <S4       S3>     TF

From the top of the project, build the program and check the faulty table:

    stet build
    tmp/main check examples/station.layout examples/faulty.table

The check names each omission, with its route and the track that causes it:

    The table has mistakes
      row 6W (line 52): the layout has no signal named S44

    Route 1M, S1 to S3 (line 3)
      missing clear TH        the overlap runs over TH
      missing lock P3=normal  protects the flank of the overlap at TF
      missing bar 5E          both need TF TH (in this route's overlap)

    Route 6W, S6 to west (line 52)
      missing lock P1=reverse  the route runs over these points in TC (the row has P1=normal)
      missing hold S4          protects the flank of the route at TC

    Audited 8 routes.
    Routes that leave the layout (4) were audited only as far as its edge.
    FAILED: 5 omissions and 1 mistake in the table.

The first command below reports the complete table as `CLEAN`. The second lists the station's routes,
with their overlaps and their flank protection.

    tmp/main check examples/station.layout examples/station.table
    tmp/main routes examples/station.layout

The exit code is 0 if the table is clean, and 1 if it has omissions or mistakes. It's 2 if the layout
is incomplete, or a file or the command line can't be used, and 3 if the output couldn't be written.

## What a clean report doesn't tell you
- **It doesn't tell you that the layout is the real one.** If a signal in the middle is left out of
  both files, they just describe another railway. Compare what `routes` lists with the signaling plan.
- **It doesn't tell you that the clamps are right.** They can take away all of a signal's routes
  without a word, so a wrong `clamped` line can hide a missing row.
- **It says nothing of a train that's coming up to its first signal** from a boundary or a buffer.
  That train is in no route, so it conflicts with nothing, even where an overlap takes in its track.
  Nor does that signal have an overlap audited. To get one inside a boundary, extend the layout back
  to the signal before it, and write a row for the route between the two.
- **It says nothing of the track outside the layout.** A route that leaves is audited only as far as
  the edge, and the report counts such routes.
- **It doesn't tell you that every overlap has its full length.** One that ends at a buffer or in a
  trap may be any length, and the report doesn't mention it.
- **It doesn't tell you that the track between a route and its flank guard is clear.** No row has to
  demand that track, although a vehicle that stands there could foul the route.
- **It doesn't tell you that a train can be signaled straight through.** Points that protect a flank
  are locked even if only an exit, a trap or the route itself lies beyond their toe. If a route needs
  such a lock one way and its onward route needs it the other, they can't share the overlap, and have
  to bar each other.

## Writing the layout
Both files are lines of words, and `#` starts a comment. A name is any word without `=`. Pieces of
track meet at named joints, and lengths are whole meters. A layout's lines may come in any order.

| Line | Meaning |
|-|-|
| `overlap 180` | This length is kept clear beyond each exit signal. It may be 0, but there's no default. |
| `track TA from j1 to j2 600` | This is plain track in section TA. |
| `points P1 in TC toe j2 normal j3 50 reverse j4 55` | These are points, with the length by each leg. |
| `crossing TX from a to b 30 and c to d 30` | This is a diamond crossing. |
| `coupled 101 P2 P3` | P2 and P3 are the ends of the group 101, so they're both normal or both reverse. |
| `clamped P3 normal` | These points, or this group, stay `normal` or `reverse`. |
| `signal S1 at j1 into TB` | S1 is for trains that enter TB at j1. Add `overlap 50` to give it its own length. |
| `buffer j9` | The track ends at a buffer stop. Trains are sent here, and set off again. |
| `trap j9` | The track ends beyond trap points. No train is sent here, and none comes out. |
| `boundary j9` | The line goes on outside the layout, and trains come and go. |
| `exit j9` | The line goes on outside the layout, and trains only leave. |

Pieces that touch may share a section. Build a slip from points and a crossing in one section, and
couple each half, as in examples/slip.layout, which has a crossover too.

A layout is refused if a joint doesn't join exactly two things, a name is repeated or unknown, a
group has fewer than two ends or shares one, a clamp names an end of a group, or it has no signals or
no overlap length.

A way over the track **can be set** if it needs no group both ways, and no clamped points in the other
position. Any other way is no route, and is dropped from an overlap. `check` lists the clamps just
before its verdict, in the order of their lines.

A layout is still audited, but is reported as incomplete, if it has any of these **gaps**:
- An overlap runs past a boundary or an exit, or back onto its own route.
- No way for an overlap can be set along with its route.
- A train from a buffer or a boundary gets to points, a crossing or another end of the track before
  it meets a signal.
- Nothing can protect a flank.
- A route loops without meeting a signal, or a signal has no route.
- There's track that no train from a signal, a buffer or a boundary runs over, even if it's worked by
  hand. Each leg of points and each line of a crossing counts, and no train takes a way that needs a
  group both ways. A **run-off** doesn't count. That's a leg that leads to a trap over nothing but
  plain track, together with that track.

Loops, signals with no route and track that no train runs over are judged as if nothing were clamped.
So a siding that isn't open yet leaves the layout complete, but it still needs a signal for trains
that leave it, even behind clamped trap points. Overlaps and flanks are judged with the clamps on, for
the routes that remain.

## Writing the control table
This is the first row of examples/station.table:

    route 1M from S1 to S3
      clear TB TC TD TF TH
      lock  P1=normal P2=normal P3=normal
      hold  S6
      bar   1L 1T 2M 2L 4W 5E 6W

- `route` names the row. If there are several routes between the same entry and exit, pick one by
  adding `via P1=reverse`.
- `clear` needs the sections of the route and of its overlap. An overlap runs on to the end of the
  section in which its length is reached.
- `lock` needs the points in those, and the points that protect a flank. Here and in `via`, name a
  group in place of its ends, as in `lock 101=normal`. Clamped points need no lock.
- `hold` needs the signals that protect a flank.
- `bar` needs every row that conflicts with this one, including another row for the same route. An
  onward route shares the overlap only if the two agree about all their points and groups, including
  those that protect a flank. If an overlap reaches the route after that one, it has to be barred.

A row may demand more than it needs. It may hold its exit signal, and lock clamped points as they lie.
But it's a **mistake** to use a name that's unknown, to lock clamped points the other way, or to write
a row that fits no route or several. It's also a mistake for a row to hold its own entry signal or to
bar itself, since it could then never be set. A table with a mistake is never clean.

**If an overlap forks,** a row chooses one way by locking the facing points. To allow both, write a
row for each, as 1L and 1T do in examples/station.table. A row that doesn't choose is reported, and
is audited for every way that it leaves open. An overlap forks only where two ways part that can each
be set along with the route, and it just runs over any other facing points.

**A flank is protected by the nearest guard,** and one that's further back doesn't stand in for it.
Points protect nothing in these four cases, and what lies beyond their toe is demanded instead:
- A clamp, the route or its overlap sets them, or their group, to lead toward the flank.
- They're an end of a group that the flank protection would need both ways.
- Both of their legs lead to the side of the route or its overlap, as in a scissors crossover.
- Their other leg can take a vehicle head-on into the route or its overlap before it meets a signal
  that faces it. This doesn't count if a clamp, the route or its overlap already sets them for that leg.

## What's proved
The proofs start from the layout and the table as they were read, and stop at the findings and the
exit code that's chosen for them. They cover every run that finishes, and only trains that a row
sends. **Finding the flank protection is only tested,** so here it means the protection that was found.

These things are proved of the layout:
- The routes are just the ways that can be set from a signal to the next, or to a buffer, boundary
  or exit.
- A route to a signal has an overlap for just those ways of overrunning it that can be set along with
  the route. If there are none, it has each way up to the points that stop it, and these fall short.
  An overlap forks just where two of its ways part.
- Any other overlap has its full length and runs on to the end of a section, or it ends at a buffer
  or in a trap, or else it's marked as falling short.
- A route can be set together with any one fork of its overlap and their flank protection.
- If a gap is reported, the verdict is "incomplete". If none is, all of this is true:
  - No overlap falls short, and no flank was found to be open.
  - A train from a buffer or a boundary gets to a signal over nothing but plain track.
  - If nothing were clamped, every signal would have a route and no way that loops, and trains could
    run over all the track, apart from any run-off.

These things are proved of the table:
- Every row that fits just one route is audited against it, including a route's second row. Any
  other row is listed as a mistake. A route with no row is audited as if it had a blank one.
- A row is audited for each fork of the overlap, unless it locks the points the other way where the
  overlap forks.
- What's demanded is just the sections, points and flank protection of the route and those forks.
  Each demand for a section, or for points that the train runs over, names the section that causes it.
- Two routes conflict at just the sections that both need, apart from an overlap that's shared with
  an onward route whose points agree. A conflict always goes both ways.
- The omissions found for a row are exactly the demands that neither it nor a clamp meets, and the
  conflicts that it doesn't bar. None is a lock on clamped points. The verdict is clean just when
  there's no omission, missing row, mistake or gap.
- `check` chooses exit code 0 only if every route has a row, and all that's said above of a layout
  with no gap holds. Any train that a row can send then finds its sections clear, its points locked
  or clamped its way, and its flank guards set. It shares no section with the train of another row
  that isn't barred, except for an overlap that it shares with an onward route whose points agree.
  No row holds its own entry signal or bars itself. This is stated in src/safety.stet.

It's checked on every run that a row leaves at least one fork to audit.

## What's only tested
- The right flank guards are found, along with any flank that's open, and nothing can then run into
  a route's side. This includes passing over points that protect nothing. Of the section that's given
  for a guard, it's only proved that it's in the route or the overlap, whichever the report names.
- Each gap or mistake that's reported is real, a gap names the right track, and no route or row is
  audited twice. So it's only tested that every complete layout has a table that's reported clean.
- The files are read rightly, which includes joining the track, placing the signals, putting each end
  in its group and noting the clamps.
- A table's mistakes are found where a name is unknown or is an end's, or a lock goes against a clamp.
- The report has the right text and order, the other exit codes are right, and so is all that the
  `routes` command does.
- A failing check's time goes by the size of its report, however often the overlaps fork.

Most of that is compared with a separate model, in src/model/, which drives vehicles over some 8,000
made-up layouts in every setting of the points. Nearly half of them have groups, and a quarter have
clamps. It works out the routes, gaps and flank guards by itself, and shows that together the guards
are enough, and on layouts without groups or clamps, that each is needed. The command is also run on
each layout with a damaged table, and every omission in its report has to match the model's, down to
the last section. Refused files, mistakes in a table, the list of clamps and what `routes` prints are
tested by examples.

To run the proofs and the tests, use `stet prove` and `stet test --scripts`.

## Time and memory
A layout of 16,000 routes with its table takes under a second. But time and memory grow with what
there is to report, and nothing is printed until the whole report is ready.

| With an empty table | It takes about |
|-|-|
| A station of 728 routes, with an overlap of 180 m | 3 seconds and 1 GB |
| The same, with an overlap of 500 m | 5 seconds and 1.7 GB |
| 1,024 routes that all conflict | 20 seconds and 6 GB |

**A large station with many rows missing may get no report at all.** One with 72 sets of points and
2,968 routes, checked against an empty table, runs out of 12 GB and prints nothing. With a complete
table, it takes about 4 seconds.

The ways from a signal that a clamp stops are still followed, to judge the layout. Two lines with 24
clamped crossovers and no signal between them have just 2 routes, but take 2 seconds and 1.2 GB.
