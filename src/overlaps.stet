// Finds the track that's kept clear beyond a route's exit signal, in case a train overruns.
import ./layout { Layout, Lock, Meters, Piece, PieceId, Signal }
import ./partings { Parting }
import ./walks { Start, Step, Walk }

// Why the layout can't provide an overlap.
pub type Shortfall =
  | leaves_layout(end: Text, missing: Meters)  // The rest is on track that the layout doesn't show.
  | turns_back(section: Text)  // It runs onto its own route, or onto itself.
  | both_ways(group: Text)  // It comes to an end of a group that's set against it.
  | clamped(Lock)  // It comes to points that are clamped against it, in this position.

// One way that an overlap can run. If it falls short, it has the steps as far as they're known.
pub data Overlap {
  steps: List<Step>,
  shortfall: Shortfall? = none,
  forks_at: Set<PieceId> = Set(),  // The points where another way parts from this one.
}

// Returns an overlap for each way through the facing points that lie within its length, apart from
// those that can't be set along with the route and the clamps. If none can be, each is cut short.
pub fn beyond(layout: Layout, route: [Step], exit: Signal) -> List<Overlap> {
  claim are_overlaps(result, layout, route, exit)
  claim are_forks_marked(result)
  claim every overlap in result { can_be_set(layout, route, overlap.steps) }

  on_route = walks.pieces(route)
  var ways = walks.explore(
    layout,
    Start { entrance: exit.entrance, behind: route, heeds_clamps: true },
    (steps, next, piece) => has_full_length(steps, piece, exit.overlap) or on_route.has(next.piece),
  )

  prove every way: Walk { ways.has(way) == is_overrun(layout, route, exit, way) }
  if ways.any(way => way.stop is not :blocked(_)) {
    ways.retain(way => way.stop is not :blocked(_))
  }

  prove every way: Walk { ways.has(way) == is_kept(layout, route, exit, way) }
  var all = ways.map(way => overlap_along(layout, way, exit.overlap))
  spec unmarked = all
  mark_forks(edit all)
  prove every at in 0..all.size { covers(unmarked[at], layout, ways[at], exit.overlap) }
  prove every at in 0..all.size { covers(all[at], layout, ways[at], exit.overlap) }
  all
}

// Facing points are no fork if all the ways over their other leg were dropped.
fn mark_forks(edit all: List<Overlap>) {
  proved require every overlap in all { overlap.forks_at.is_empty() }
  claim are_forks_marked(all)
  claim differ_only_in_forks(all, old all)

  found = partings.find(all.map(overlap => overlap.steps[..])).keys()
  prove every way: Int, at: Int {
    found.has(Parting { way, at })
      == (0 <= way < all.size
        and any other in all { partings.part(all[way].steps, other.steps, at) })
  }

  for done, parting in found {
    invariant differ_only_in_forks(all, old all)
    invariant every way in 0..all.size {
      every piece: PieceId {
        all[way].forks_at.has(piece) == any each in found[..done] {
          each.way == way and (old all)[way].steps.get(each.at)?.piece == piece
        }
      }
    }

    edit overlap = all[parting.way]
    overlap.forks_at.add(overlap.steps[parting.at].piece)
  }
}

spec fn differ_only_in_forks(after: [Overlap], before: [Overlap]) -> Bool {
  after.size == before.size and every at in 0..after.size {
    after[at].steps == before[at].steps and after[at].shortfall == before[at].shortfall
  }
}

// An overlap forks just where it parts from another.
pub spec fn are_forks_marked(all: [Overlap]) -> Bool {
  opaque
  every overlap in all {
    every piece: PieceId {
      overlap.forks_at.has(piece) == any at in 0..overlap.steps.size {
        overlap.steps[at].piece == piece
          and any other in all { partings.part(overlap.steps, other.steps, at) }
      }
    }
  }
}

// There's an overlap for each way that's kept, and no others.
pub spec fn are_overlaps(all: [Overlap], layout: Layout, route: [Step], exit: Signal) -> Bool {
  opaque
  every way: Walk {
    if is_kept(layout, route, exit, way) {
      any overlap in all { covers(overlap, layout, way, exit.overlap) }
    }
  }
    and every overlap in all {
      any way: Walk {
        is_kept(layout, route, exit, way) and covers(overlap, layout, way, exit.overlap)
      }
    }
}

// A train could overrun the signal this way, and either it can be set or no other way can.
spec fn is_kept(layout: Layout, route: [Step], exit: Signal, way: Walk) -> Bool {
  opaque
  is_overrun(layout, route, exit, way)
    and (can_be_set(layout, route, way.steps) or every other: Walk {
      not (is_overrun(layout, route, exit, other) and can_be_set(layout, route, other.steps))
    })
}

pub spec fn can_be_set(layout: Layout, route: [Step], overlap: [Step]) -> Bool {
  walks.can_be_set(overlap, route) and walks.obeys_clamps(layout, overlap)
}

spec fn is_overrun(layout: Layout, route: [Step], exit: Signal, way: Walk) -> Bool {
  opaque
  walks.is_walk(
    layout,
    Start { entrance: exit.entrance, behind: route, heeds_clamps: true },
    way,
    (steps, next, piece) => is_long_enough(steps, piece, exit.overlap)
      or walks.runs_over_piece(route, next.piece),
  )
}

// The overlap has the way's steps, up to any points that stop it. Unless it's marked as falling
// short, it has its full length or ends where no train can go on.
spec fn covers(overlap: Overlap, layout: Layout, way: Walk, length: Meters) -> Bool {
  opaque
  overlap.steps
      == (if way.stop is :blocked(_) { way.steps[..max(way.steps.size - 1, 0)] } else { way.steps })
    and (overlap.shortfall is none) == match way.stop {
      :arrived(next) =>
        layout.piece(next.piece) is some(piece) and is_long_enough(way.steps, piece, length)
      :ended(_, end) => end is :buffer | :trap or meters(way.steps) >= length
      :looped(_) | :blocked(_) => false
    }
}

spec fn is_long_enough(steps: [Step], next: Piece, length: Meters) -> Bool {
  meters(steps) >= length
    and if steps.last() is some(last) { next.section != last.section } else { true }
}

spec fn meters(steps: [Step]) -> Int { steps.sum(step => step.move.length) }

// Only a whole section can be shown to be clear, so an overlap runs on to the end of its last one.
fn has_full_length(steps: [Step], next: Piece, length: Meters) -> Bool {
  claim result == is_long_enough(steps, next, length)

  if meters_left(steps, length) > 0 { return false }
  last = steps.last() else return true
  last.section != next.section
}

fn meters_left(steps: [Step], length: Meters) -> Meters {
  claim result == max(length - meters(steps), 0)

  var left = length
  for step in steps {
    if step.move.length >= left { return 0 }
    left -= step.move.length
  }

  left
}

fn overlap_along(layout: Layout, way: Walk, length: Meters) -> Overlap {
  claim covers(result, layout, way, length) and result.forks_at.is_empty()

  var steps = copy way.steps
  if way.stop is :blocked(_) { _ = steps.pop() }
  Overlap { steps, shortfall: shortfall_of(layout, way, length) }
}

fn shortfall_of(layout: Layout, way: Walk, length: Meters) -> Shortfall? {
  missing = meters_left(way.steps, length)
  match way.stop {
    :arrived(next) if has_full_length(way.steps, layout.pieces[next.piece], length) => none
    :arrived(next) => :turns_back(layout.pieces[next.piece].section)
    :looped(section) => :turns_back(section)
    :blocked(points) if layout.clamps.get(points) is some(position) =>
      :clamped(Lock { points, position })
    :blocked(group) => :both_ways(group)
    :ended(joint, :boundary | :exit) if missing > 0 => :leaves_layout(joint, missing)
    :ended(_, :boundary | :exit) => none
    :ended(_, :buffer | :trap) => none  // No train can overrun further than this.
  }
}
