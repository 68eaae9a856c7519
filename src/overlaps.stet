// Finds the track that's kept clear beyond a route's exit signal, in case a train overruns.
import ./layout { Entrance, Layout, Meters, Signal }
import ./walks { Step, Walk }

// Why the layout can't provide an overlap.
pub type Shortfall =
  | leaves_layout(end: Text, missing: Meters)  // The rest is on track that the layout doesn't show.
  | turns_back(section: Text)                  // It runs onto its own route, or onto itself.

// One way that an overlap can run. If it falls short, it has the steps as far as they're known.
pub data Overlap { steps: List<Step>, shortfall: Shortfall? = none }

// Returns an overlap for each way through the facing points that lie within its length.
pub fn beyond(layout: Layout, route: [Step], exit: Signal) -> List<Overlap> {
  on_route = walks.pieces(route)
  ways = walks.explore(
    layout,
    exit.entrance,
    (steps, next) => is_complete(layout, steps, next, exit.overlap) or on_route.has(next.piece),
  )

  ways.map(way => Overlap { steps: way.steps, shortfall: shortfall_of(layout, way, exit.overlap) })
}

// Only a whole section can be shown to be clear, so an overlap runs on to the end of its last one.
fn is_complete(layout: Layout, steps: [Step], next: Entrance, length: Meters) -> Bool {
  if meters_left(steps, length) > 0 { return false }
  last = steps.last() else return true
  last.section != layout.pieces[next.piece].section
}

fn meters_left(steps: [Step], length: Meters) -> Meters {
  var left = length
  for step in steps {
    if step.move.length >= left { return 0 }
    left -= step.move.length
  }

  left
}

fn shortfall_of(layout: Layout, way: Walk, length: Meters) -> Shortfall? {
  missing = meters_left(way.steps, length)
  match way.stop {
    :arrived(next) if is_complete(layout, way.steps, next, length) => none
    :arrived(next) => :turns_back(layout.pieces[next.piece].section)
    :looped(section) => :turns_back(section)
    :ended(joint, :boundary | :exit) if missing > 0 => :leaves_layout(joint, missing)
    :ended(_, :boundary | :exit) => none
    :ended(_, :buffer | :trap) => none  // No train can overrun further than this.
  }
}
