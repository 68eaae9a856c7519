# Notes

## Rules that must always hold
1. Every route that can be set is found, with every way that its overlap can run, and none that
   can't. So no route or overlap ever runs over clamped points in the other position.
2. If a row lacks a section, a lock or a flank protection that its route or overlap needs, I'm told,
   with the route and the track that causes it. But no row is ever asked to lock clamped points.
3. Two routes that need the same track must each bar the other. The only exception is an onward
   route that shares the overlap, with points that agree.
4. With the flank protection that the checker asks for, each group's ends moving together and
   clamped points lying as they're clamped, nothing can run into the side of a route or its overlap.
5. An incomplete layout never earns a clean report.
6. Every omission that's reported is real, and no route, with any one fork of its overlap and their
   flank protection, ever needs a group both ways. So every complete layout has a complete table,
   and that's reported clean.
7. A row that holds its own entry signal, or bars itself, never earns a clean report.

## Other rules that a user would notice

### Routes and overlaps
- A route or an overlap over both lines of one crossing counts as a loop, so the layout is incomplete
  until there's a signal between the two lines.
- A way that comes back to the same end of a group is a loop, and isn't dropped for needing the group
  both ways.
- A run-off may pass a signal.
- If no way for an overlap can be set, each is listed and audited up to the points that stop it, even
  if those are facing points. Ways that are the same up to there are listed once, and a row may still
  choose among the others where two of them part.
- Where a way for an overlap goes against both its route and a clamp, the gap names the clamp.

### Flanks
- Both sides of a crossing need protection. So does the leg of clamped points that's out of use,
  since a vehicle can trail through them.
- A flank needs no protection if it leads to a trap, to an exit or back to the route before it comes
  to a guard.
- On a way that leads head-on, facing points may lie either way, unless a clamp, the route or its
  overlap sets them. A flank lock doesn't set them, even one on their group. Trailing points never
  stop the vehicle.
- Groups that flank protection alone would need both ways are given up for that route with that fork.
  This repeats until none is needed both ways.
- An end that leads head-on doesn't count as needing its group. Another end may still have the group
  locked that way.
- A guard is put down to the place where a vehicle from it would first hit the side of the route or
  its overlap. If points in between could lead it to several, that's the furthest along. Points that
  a clamp, the route or its overlap sets only lead it that way.

### Conflicts
- Routes that share no track need no bar, even if they need points or a group set opposite ways.
- An onward route has to agree about a group even if the two use different ends of it.

### The report
- It follows the order of the layout's signals, and not that of the table's rows.
- A route with no row is reported with all that it would need, for every fork of its overlap, and so
  is each row that would have to bar it.
- A row may not hold its entry signal even if that's its exit too. That mistake and barring itself
  come in that order, after the row's other mistakes, even if the row fits no route.
- All output uses a group's name in place of an end's. An end's name in `lock` locks nothing, and is
  a mistake. In `via` it fits no route, and nor does a position that a clamp forbids.
- Each printed list of locks or guards gives a group once, where it first comes. A `via` that fits no
  route is otherwise given back as it was written.
- A missing lock gets a line for each cause, and two ends with the same cause in the same section
  share one.
- A route's title has no `via` if the clamps leave just one route between its entry and its exit.

### The files
- A file that's refused has its errors printed on standard error, with their lines, and no verdict.
  Lines that can't be read come first, and a clash between lines may only show once they're mended.
- Lines end in LF or CR LF. Any other line break within a line is refused, even in a comment.
- Names are case-sensitive. A signal can't have the name of an end of the track, and a group can't
  have that of points.
- A signal has to stand where two sections meet, or at an end of the track.
- Each fault in a `coupled` or a `clamped` line is given with the word at fault. To clamp the same
  points or group twice is refused, even in the same position.
- A table is refused if it locks points both ways in one row, or gives two rows the same name.
