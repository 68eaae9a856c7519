# Notes

## Open questions about the spec
- **Is the route after the onward route also "onward"?** An overlap can be longer than the next
  route, and so reach the one after it. Only a route that starts at the exit signal counts as
  onward, so that third route has to be barred. This is the reading that reports more.
- **Do routes conflict if they share no track, but need points set opposite ways for flank
  protection?** The spec ties conflicts to track, so no bar is demanded. The locks, which are
  demanded, already keep such routes apart.
- **Must the track between a route and its flank protection be clear?** Some railways ask for that.
  The spec doesn't, so it isn't demanded.
- **Is a layout incomplete if a route runs off its edge?** Every through line has a last signal, so
  not if the edge is declared as a boundary or an exit. That route is audited as far as the edge,
  and the report says so. An overlap that doesn't fit inside the edge does make it incomplete.
- **Does the first signal inside a boundary need an overlap?** The route that ends there starts
  outside the layout, so it isn't derived, and no row has to bar it. A clean report says nothing
  about a train that overruns that signal. To audit that, extend the layout to the signal before.
- **May a route or an overlap run over both lines of one crossing?** It counts as a loop, so that
  route isn't derived and the layout is incomplete until there's a signal between the two lines.
  Allowing it would need a new rule: nothing can protect that crossing's flank from the route's own
  train, or from one that's ahead on the onward route, and the layout has no train lengths.
- **Is a layout incomplete if it has a crossover or a branch that no route uses?** It's taken to be,
  since that's just how a missing signal looks. So one that's only worked by hand can't be clean.

## Rules that must always hold
1. Every route that a signal can send a train along is found, with every way that its overlap can run.
2. If a row lacks a section, a lock or a flank protection that its route or overlap needs, I'm told,
   with the route and the track that causes it.
3. Two routes that need the same track must each bar the other. The only exception is an onward
   route that shares the overlap, with points that agree.
4. With the flank protection that the checker asks for, nothing can run into the side of a route or
   its overlap.
5. An incomplete layout never earns a clean report.
6. Every omission that's reported is real, so a complete table is reported clean.

## Other rules that a user would notice
- An overlap may be shorter than its length if it ends at a buffer or in a trap. A length may be 0.
- A route that ends at a buffer, a boundary or an exit has no overlap.
- An overlap needs flank protection just as its route does, and so do both sides of a crossing.
- Only the nearest flank protection is accepted. A signal or points further back don't stand in for it.
- Points whose two legs both lead to the route, as in a scissors crossover, protect nothing. What
  lies beyond their toe is demanded instead.
- A guard is put down to the place where a vehicle from it would first hit the route or its overlap.
  If points in between could lead it to several, that's the furthest along.
- A flank that leads only to a trap, to an exit or back to the route needs no protection.
- Whether two routes' points agree takes in their flank locks too.
- Each set of points is locked by its own name, even if two ends of a crossover work together.
- Two rows for the same route have to bar each other.
- A route with no row is reported with all that it would need, for every fork of its overlap, and so
  is each row that would have to bar it.
- A row may demand more than is needed, but a name that's unknown, or a row that fits no route or
  several, is a mistake that keeps the table from being clean.
- A table is refused if it locks points both ways in one row, or gives two rows the same name.
- A file that's refused has its mistakes printed on standard error, with their lines, and no verdict.
  Lines that can't be read come first, and a clash between lines may only show once they're mended.
- Lines end in LF or CR LF. Any other line break within a line is refused, even in a comment.
- Names are case-sensitive. A signal can't have the name of an end, and has to stand where two
  sections meet, or at an end.
- The report follows the order of the layout's signals, and not that of the table's rows.
