# Notes

## Open questions about the spec
None.

## Rules that must always hold
1. Every route that can be set is found, with every way that its overlap can run, and none that can't.
2. If a row lacks a section, a lock or a flank protection that its route or overlap needs, I'm told,
   with the route and the track that causes it. Clamped points need no lock.
3. Two routes that need the same track must each bar the other. The only exception is an onward
   route that shares the overlap, with points that agree.
4. With the flank protection that the checker asks for, each group's ends moving together and
   clamped points lying as they're clamped, nothing can run into the side of a route or its overlap.
5. An incomplete layout never earns a clean report.
6. Every omission that's reported is real, so a complete table is reported clean.
7. No route, with any one fork of its overlap and their flank protection, ever needs a group both
   ways. So every complete layout has a table that's reported clean.
8. No route or overlap ever runs over clamped points in the other position.
9. No row is ever asked to lock clamped points.
10. A row that holds its own entry signal, or bars itself, never earns a clean report.

## Other rules that a user would notice
- Only a route that starts at the exit signal is onward. If an overlap reaches the route after that
  one, it has to be barred.
- Routes that share no track need no bar, even if they need points or a group set opposite ways.
- The track between a route and its flank protection needn't be clear.
- A route may run off the layout at a boundary or an exit. It's audited as far as the edge, and the
  report says so. An overlap that doesn't fit inside the edge makes the layout incomplete.
- The first signal inside a boundary has no overlap audited, since the route to it isn't derived.
- A route or an overlap over both lines of one crossing counts as a loop, so the layout is incomplete
  until there's a signal between the two lines.
- A crossover or a branch that no route uses makes a layout incomplete, even if it's worked by hand.
- A run-off may pass a signal, but no crossing or other points. Track between a trap and a toe, a
  crossing or another end is a gap if no train runs over it.
- An overlap may be shorter than its length if it ends at a buffer or in a trap. A length may be 0.
- A route that ends at a buffer, a boundary or an exit has no overlap.
- An overlap needs flank protection just as its route does, and so do both sides of a crossing.
- Only the nearest flank protection is accepted. A signal or points further back don't stand in for it.
- Points whose two legs both lead to the route, as in a scissors crossover, protect nothing. What
  lies beyond their toe is demanded instead.
- Nor do points whose other leg can take a vehicle head-on into the route or its overlap before it
  meets a signal that faces it, unless a clamp, the route or its overlap already sets them for that
  leg. What lies beyond their toe is demanded instead, and is put down to the side that it would hit.
- Facing points on that way may lie either way, unless a clamp, the route or its overlap sets them. A
  flank lock doesn't set them, even one on their group. Trailing points never stop the vehicle.
- A guard is put down to the place where a vehicle from it would first hit the route or its overlap.
  If points in between could lead it to several, that's the furthest along.
- A flank needs no protection if it leads to a trap, to an exit or back to the route before it comes
  to a guard. Points that can protect it are locked even if only those lie beyond their toe.
- Whether two routes' points agree takes in their flank locks too.
- Two rows for the same route have to bar each other.
- A route with no row is reported with all that it would need, for every fork of its overlap, and so
  is each row that would have to bar it.
- A row may demand more than is needed, but a name that's unknown, or a row that fits no route or
  several, is a mistake that keeps the table from being clean.
- So is a row that holds its own entry signal, even if that's its exit too, and one that bars itself.
  These come in that order, after the row's other mistakes, even if the row fits no route.
- A table is refused if it locks points both ways in one row, or gives two rows the same name.
- A file that's refused has its mistakes printed on standard error, with their lines, and no verdict.
  Lines that can't be read come first, and a clash between lines may only show once they're mended.
- Lines end in LF or CR LF. Any other line break within a line is refused, even in a comment.
- Names are case-sensitive. A signal can't have the name of an end, and has to stand where two
  sections meet, or at an end.
- The report follows the order of the layout's signals, and not that of the table's rows.

### Groups of points
- A `coupled` line is refused if it has fewer than two ends, an end that's unknown, repeated or in
  another group, or a name that points or another group have. Each fault is given, with its name.
- `lock`, `via` and all output use a group's name in place of an end's. An end's name in `lock` locks
  nothing, and is a mistake. In `via`, it fits no route.
- Each printed list of locks or guards gives a group once, where it first comes. A missing lock gets
  a line for each cause, and two ends with the same cause in the same section share one.
- A way that needs a group both ways is no route, and doesn't count as running over any track.
- A way that comes back to the same end of a group is a loop, as it is at points in no group, so the
  layout is incomplete.
- A way for an overlap is dropped if it and its route together run over a group both ways. An overlap
  forks only where two remaining ways part. Other facing points are just run over.
- If no way remains, the layout is incomplete. Each way is listed and audited up to the points that
  stop it, even if those are facing points. Ways that are the same up to there are listed once.
- A row may still choose among ways that are cut short, where two of them part.
- An end protects no flank if the route or its overlap sets its group the other way. What lies beyond
  its toe is demanded instead, and is put down to where the end then leads.
- If flank protection alone would need groups both ways, none of their ends protects that route with
  that fork, and what lies beyond them is demanded. This repeats until none is needed both ways.
- An end that leads head-on doesn't count as needing its group. Another end may still have the group
  locked that way.
- An onward route shares an overlap only if the two agree about every group, whichever ends they use.

### Clamped points
- A `clamped` line is refused if its name is unknown or an end's, its position isn't `normal` or
  `reverse`, or an earlier one has the same name. The line and the word at fault are given.
- A way that needs the other position is no route. Like one that needs a group both ways, it's dropped
  from an overlap, or cut short if no way remains. So an overlap never forks at clamped points.
- Where a way for an overlap goes against both its route and a clamp, the gap names the clamp.
- Routes that loop, signals with no route, and track that no train runs over are judged as if nothing
  were clamped. Overlaps and flanks are judged only for the routes that remain, with the clamps on.
- Points that are clamped to lead away from a route protect its flank. If they're clamped to lead
  toward it, they protect nothing, and what lies beyond their toe is demanded instead.
- A clamp doesn't stop a vehicle from trailing through the points, so the leg that's out of use needs
  flank protection like any other.
- A row may lock clamped points as they lie. To lock them the other way is a mistake.
- `routes` and `via` name clamped points like any others. A `via` with the other position fits no
  route, and a title has no `via` if the clamps leave just one route between its two ends.
- `check` lists the clamps just before its verdict, in the order of their lines.
