# Notes

## Open questions about the spec
- **Is the route after the onward route also "onward"?** An overlap can be longer than the next
  route, and so reach the one after it. Only a route that starts at the exit signal counts as
  onward, so that third route has to be barred. This is the reading that reports more.
- **Do routes conflict if they share no track, but need points set opposite ways for flank
  protection?** The spec ties conflicts to track, so no bar is demanded. The locks, which are
  demanded, already keep such routes apart.
- **Must the track between a route and its flank protection be clear?** Some railways ask for that.
  The spec doesn't, so it isn't demanded.

## Rules that must always hold
1. Every route that a signal can send a train along is found, with every way that its overlap can run.
2. If a row lacks a section, a lock or a flank protection that its route or overlap needs, I'm told,
   with the route and the track that causes it.
3. Two routes that need the same track must each bar the other. The only exception is an onward
   route that shares the overlap, with points that agree.
4. With the flank protection that the checker asks for, nothing can run into the side of a route or
   its overlap.
5. An incomplete layout never earns a clean report.
6. Every omission that's reported is real, so a complete table is reported clean.
