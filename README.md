# interlock

Derives every train route from a railway track layout, and audits a signaling control table for
missing sections, point locks, flank protection and conflicts, in the routes and in their overlaps.

    stet build    # writes tmp/main
    tmp/main routes examples/station.layout
    tmp/main check examples/station.layout examples/station.table
    tmp/main check examples/slip.layout examples/slip.table
    tmp/main check examples/station.layout examples/faulty.table

`routes` lists what was derived. `check` reports each omission with its route and the track that
causes it. The last command above prints:

    The table has mistakes
      row 6W (line 52): the layout has no signal named S44

    Route 1M, S1 to S3 (line 3)
      missing clear TH        the overlap runs over TH
      missing lock P3=normal  protects the flank of the overlap at TF
      missing bar 5E          both need TF TH (in this route's overlap)

    Route 6W, S6 to west (line 52)
      missing lock P1=reverse  the route runs over these points in TC (the row has P1=normal)
      missing hold S4          protects the flank of the route at TC

    Audited 8 routes.
    Routes that leave the layout (4) were audited only as far as its edge.
    FAILED: 5 omissions and 1 mistake in the table.

The exit code is 0 if the table is clean, 1 if it has omissions or mistakes, 2 if the layout is
incomplete or a file or the command line can't be used, and 3 if the output couldn't be written.

## The layout
Both files are lines of words, and `#` starts a comment. A name is any word without `=`. Pieces of
track meet at named joints, and lengths are whole meters. The lines may come in any order.

| Line | Meaning |
|-|-|
| `overlap 180` | The length that's kept clear beyond each exit signal. There's no default. |
| `track TA from j1 to j2 600` | Plain track in section TA. |
| `points P1 in TC toe j2 normal j3 50 reverse j4 55` | Points, with the length by each leg. |
| `crossing TX from a to b 30 and c to d 30` | A diamond crossing. |
| `coupled 101 P2 P3` | A group, 101, of two or more sets of points, its ends, that are all normal or all reverse. |
| `clamped P3 normal` | Points or a group that stay `normal` or `reverse`. See below. |
| `signal S1 at j1 into TB` | A signal for trains that enter TB at j1. Add `overlap 50` to give it its own length. |
| `buffer j9` | A buffer stop. Trains are sent here, and set off again. |
| `trap j9` | The run-off of trap points. No train is sent here, and none comes out. |
| `boundary j9` | The line goes on outside the layout, and trains come and go. |
| `exit j9` | The line goes on outside the layout, and trains only leave. |

Pieces that touch may share a section. Build a slip from points and a crossing in one section, and
couple each half, as in examples/slip.layout, which has a crossover too.

A layout is refused if a joint doesn't join exactly two things, a name is repeated or unknown, a
group has fewer than two ends or shares one, a clamp names an end of a group, or it has no signals or
no overlap length. It's audited, but reported as incomplete, if:
- an overlap runs past a boundary or an exit, or back onto its own route
- every way for an overlap needs a group both ways, by itself or with its route, or is stopped by a
  clamp
- a train from a buffer or a boundary gets to points, a crossing or another end before a signal
- nothing can protect a flank
- a route loops without meeting a signal, or a signal has no route
- there's track that no train from a signal, a buffer or a boundary runs over. Each leg of points
  and each line of a crossing counts, apart from a run-off, which is a leg that leads to a trap over
  nothing but plain track, together with that track. A way that needs a group both ways can't be
  set, so no train runs over it

**Clamped points** are taken to stay as their line says, and `check` lists them before its verdict.
A way that needs the other position is no route, and is dropped from an overlap. Loops, signals with
no route and track that no train runs over are judged as if nothing were clamped, so a siding that
isn't open yet leaves the layout complete, as long as it has a signal for trains that leave it. Points
that are clamped toward a route don't protect its flank, so a row may need a guard beyond them that it
didn't need before.

**The first signal inside a boundary has no overlap audited.** The route to it starts outside the
layout, so a clean report says nothing about a train that overruns it. To get one, extend the layout
back to the signal before it, and write a row for the route between the two. The first signal that a
train meets from a buffer has no overlap audited either.

A layout that hangs together is believed. If a signal in the middle of it is left out of both files,
they describe another railway, so compare the output of `routes` with the signaling plan.

## The control table
    route 1M from S1 to S3
      clear TB TC TD TF TH
      lock  P1=normal P2=normal P3=normal
      hold  S6
      bar   1L 1T 2M 2L 4W 5E 6W

- `route` names the row. Every way from a signal to the next one that faces the same way, or to a
  buffer, boundary or exit, needs a row, unless it needs a group both ways or a clamp stops it. If
  there are several between the same two, pick one by adding `via P1=reverse`.
- `clear` needs the sections of the route and of its overlap. An overlap runs on to the end of the
  section in which its length is reached.
- `lock` needs the points in those, and the points that protect a flank. Here and in `via`, name a
  group in place of its ends, as in `lock 101=normal`. Clamped points need no lock. A row may lock
  them as they lie, but the other position is a mistake.
- `hold` needs the signals that protect a flank by staying at danger. A flank is protected by the
  nearest signal, or the nearest points that can lead a vehicle away. An end doesn't count if the
  route or its overlap sets its group the other way, or if the flanks would need the group both ways.
  Nor do points whose other leg can take a vehicle head-on into the route or its overlap before it
  meets a signal that faces it, unless a clamp, the route or its overlap already sets them for that
  leg. What lies beyond the toe of such points is demanded instead.
- `bar` needs every row that uses one of the same sections, and each of the two has to name the
  other. A route from the exit signal may share the overlap, if their points and groups agree.

A row may demand more than it needs, and may hold its exit signal. But to hold its own entry signal
or to bar itself is a mistake, since it could then never be set.

**Two flank locks can disagree, and then a route has to bar its onward route.** Points that protect a
flank are locked even if only an exit, a trap or the route itself lies beyond their toe. If a route
needs such a lock one way and its onward route needs it the other, they can't share the overlap, so a
train can't be signaled straight through both.

**If an overlap forks,** a row chooses one way by locking the facing points. To allow both, write a
row for each, as 1L and 1T do in examples/station.table. A row that doesn't choose is reported, and
is audited for every way that it leaves open. A way that can't be set along with the route and the
clamps is dropped, and the overlap only forks where two of the others part.

## What's proved, and what's tested
The proofs start from the layout and the table as they were read, and stop at the findings and the
exit code that's chosen for them. They cover every run that finishes. Two things limit them:
- **Finding the flank protection is only tested.** Below, it means the protection that was found.
- **A train isn't covered until it gets to its first signal** from a boundary or a buffer, since no
  row sends it. Nothing is proved of what it meets on the way, or if it overruns that signal.

A way "can be set" if it needs no group both ways, and no clamped points in the other position.

Proved of the layout:
- The routes are just the ways that can be set from a signal to the next, or to a buffer, boundary
  or exit.
- A route to a signal has an overlap for just those ways of overrunning it that can be set along with
  the route. If there are none, it has each way up to the points that stop it, and these fall short.
  An overlap forks just where two of its ways part.
- Any other overlap has its full length and runs on to the end of a section, or it ends at a buffer
  or in a trap, or else it's marked as falling short.
- A route can be set together with any one fork of its overlap and their flank protection.
- If a gap is reported, the verdict is "incomplete". If none is:
  - No overlap falls short, and no flank was found to be open.
  - A train from a buffer or a boundary gets to a signal over nothing but plain track.
  - If nothing were clamped, every signal would have a route and no way that loops, and trains could
    run over all the track, apart from any run-off. With the clamps on, a signal may have no route,
    and that isn't reported.

Proved of the table:
- Every row that fits just one route is audited against it, including a route's second row. Any
  other row is listed as a mistake. A route with no row is audited as if it had a blank one.
- A row is audited for each fork of the overlap, unless it locks the points the other way where the
  overlap forks.
- What's demanded is just the sections, points and flank protection of the route and those forks.
  Each demand for a section, or for points that the train runs over, names the section that causes it.
- Two routes conflict at just the sections that both need, apart from an overlap that's shared with
  an onward route whose points agree. A conflict always goes both ways.
- The omissions found for a row are exactly the demands that neither it nor a clamp meets, and the
  conflicts that it doesn't bar. None is a lock on clamped points. The verdict is clean just when
  there's no omission, missing row, mistake or gap.
- `check` chooses exit code 0 only if every route has a row, and all that's said above of a layout
  with no gap holds. Any train that a row can send then finds its sections clear, its points locked
  or clamped its way, and its flank guards set. It shares no section with the train of another row
  that isn't barred, except for an overlap that it shares with an onward route whose points agree.
  No row holds its own entry signal or bars itself. This is stated in src/safety.stet.

Only tested:
- Finding the flank guards and any flank that's open, which includes passing over points that lead
  head-on, and that nothing can then run into a route's side. Of the section that's given for a
  guard, it's only proved that it's in the route or the overlap, whichever the report names.
- That each gap or mistake that's reported is real, that a gap names the right track, and that no
  route or row is audited twice. So it's only tested that every complete layout has a table that's
  reported clean.
- Reading the files, which includes joining the track, placing the signals, putting each end in its
  group and noting the clamps.
- Finding the names in a table that are unknown or are an end's, and the locks that go against a clamp.
- The text of the report and its order, the other exit codes, and all of the `routes` command.
- That a failing check's time goes by the size of its report, however often the overlaps fork.

Most of that is compared with a separate model, which drives vehicles over some 8,000 made-up layouts
in every setting of the points. Nearly half of them have groups, and a quarter have clamps. It works
out the routes, gaps and flank guards by itself, and shows that together the guards are enough, and
on layouts without groups or clamps, that each is needed. The command is also run on each layout with
a damaged table, and every omission in its report has to match the model's, down to the last section.
Refused files, mistakes in a table, the list of clamps and what `routes` prints are tested by examples.

It's checked on every run that a row leaves at least one fork to audit.

A layout of 16,000 routes with its table takes under a second. Time and memory grow with what there
is to report: 1,024 routes that all conflict, with an empty table, take about 20 seconds and 6 GB.
A station of 728 routes with an empty table takes about 3 seconds with an overlap of 180 m, and 5 with
one of 500 m, whose report names more sections. The ways from a signal that a clamp stops are still
followed, to judge the layout, so they take time and memory too.
