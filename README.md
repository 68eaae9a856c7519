# interlock

Derives every train route from a railway track layout, and audits a signaling control table for
missing sections, point locks, flank protection and conflicts, in the routes and in their overlaps.

    stet build    # writes tmp/main
    tmp/main routes examples/station.layout
    tmp/main check examples/station.layout examples/station.table
    tmp/main check examples/station.layout examples/faulty.table

`routes` lists what was derived. `check` reports each omission with its route and the track that
causes it. The last command above prints:

    The table has mistakes
      row 6W (line 52): the layout has no signal named S44

    Route 1M, S1 to S3 (line 3)
      missing clear TH        the overlap runs over TH
      missing lock P3=normal  protects the flank of the overlap at TF
      missing bar 5E          both need TF TH (in this route's overlap)

    Route 6W, S6 to west (line 52)
      missing lock P1=reverse  the route runs over these points in TC (the row has P1=normal)
      missing hold S4          protects the flank of the route at TC

    Audited 8 routes.
    Routes that leave the layout (4) were audited only as far as its edge.
    FAILED: 5 omissions and 1 mistake in the table.

The exit code is 0 if the table is clean, 1 if it has omissions or mistakes, 2 if the layout is
incomplete or a file or the command line can't be used, and 3 if the output couldn't be written.

## The layout
Both files are lines of words, and `#` starts a comment. A name is any word without `=`. Pieces of
track meet at named joints, and lengths are whole meters. The lines may come in any order.

| Line | Meaning |
|-|-|
| `overlap 180` | The length that's kept clear beyond each exit signal. There's no default. |
| `track TA from j1 to j2 600` | Plain track in section TA. |
| `points P1 in TC toe j2 normal j3 50 reverse j4 55` | Points, with the length by each leg. |
| `crossing TX from a to b 30 and c to d 30` | A diamond crossing. |
| `signal S1 at j1 into TB` | A signal for trains that enter TB at j1. Add `overlap 50` to give it its own length. |
| `buffer j9` | A buffer stop. Trains are sent here, and set off again. |
| `trap j9` | The run-off of trap points. No train is sent here, and none comes out. |
| `boundary j9` | The line goes on outside the layout, and trains come and go. |
| `exit j9` | The line goes on outside the layout, and trains only leave. |

Pieces that touch may share a section. Build a slip from points and a crossing in one section.

A layout is refused if a joint doesn't join exactly two things, a name is repeated or unknown, or it
has no signals or no overlap length. It's audited, but reported as incomplete, if:
- an overlap runs past a boundary or an exit, or back onto its own route
- a train from a buffer or a boundary gets to points, a crossing or another end before a signal
- nothing can protect a flank
- a route loops without meeting a signal, or a signal has no route
- there's track that no train can reach

A layout that hangs together is believed. If a signal in the middle of it is left out of both files,
they describe another railway, so compare the output of `routes` with the signaling plan.

## The control table
    route 1M from S1 to S3
      clear TB TC TD TF TH
      lock  P1=normal P2=normal P3=normal
      hold  S6
      bar   1L 1T 2M 2L 4W 5E 6W

- `route` names the row. Every way from a signal to the next one that faces the same way, or to a
  buffer, boundary or exit, needs a row. If there are several between the same two, pick one by
  adding `via P1=reverse`.
- `clear` needs the sections of the route and of its overlap. An overlap runs on to the end of the
  section in which its length is reached.
- `lock` needs the points in those, and the points that protect a flank.
- `hold` needs the signals that protect a flank by staying at danger. A flank is protected by the
  nearest signal, or the nearest points that can lead a vehicle away.
- `bar` needs every row that uses one of the same sections, and each of the two has to name the
  other. A route from the exit signal may share the overlap, if their points agree.

**If an overlap forks,** a row chooses one way by locking the facing points. To allow both, write a
row for each, as 1L and 1T do in examples/station.table. A row that doesn't choose is reported, and
is audited for every way that it leaves open.

## What's proved, and what's tested
Proved, for any routes, overlaps and flank protection that were derived:
- Every route is audited, for each fork of its overlap that the row doesn't lock out. Each of its
  sections, points and flank protections is demanded.
- Two routes conflict at just the sections that both need, apart from an overlap that's shared with
  an onward route whose points agree. A conflict always goes both ways.
- The omissions found for a row are exactly the demands that it doesn't meet and the conflicts that
  it doesn't bar.
- The verdict is clean only if no gap was found in the layout, and every route has a row that lacks
  nothing.

Only tested:
- Deriving the routes, overlaps and flank protection, and that nothing more is demanded. These are
  compared with a separate model, which drives vehicles over some 3,000 made-up layouts in every
  setting of the points. It also shows that each protection is needed, and that they're enough.
- Finding the gaps in a layout, reading the files, matching a row to its route, and turning the
  findings into the report and the exit code.

It's checked on every run that a row leaves at least one fork to audit.

A layout of 16,000 routes with its table takes under a second. Time and memory grow with what there
is to report: 1,024 routes that all conflict, with an empty table, take about 20 seconds and 6 GB.
