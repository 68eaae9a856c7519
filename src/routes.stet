// Derives the routes that start at a signal, with their overlaps and flank protection.
part route_rules

import ./flank { Protection }
import ./layout { Layout, Lock, Signal, lock_words }
import ./overlaps { Overlap }
import ./walks { Start, Step, Stop, Walk }

// A route goes to the next signal that faces the same way, or else to where the track stops.
pub data Route {
  entry: Text,
  exit: Text,
  title: Text,  // Such as "S1 to S3", with a `via` if there are several ways between the two.
  steps: List<Step>,
  forks: List<Fork>,  // If there's no exit signal, there's one fork, whose overlap is empty.
  leaves_layout: Bool,
}

// One way that a route's overlap can run, and the flank protection for the two together.
pub data Fork { overlap: Overlap, flank: List<Protection> }

// These take no notice of clamps, since loops, signals with no route and track that no train runs
// over are judged as if there were none.
pub fn ways_from(layout: Layout, signal: Signal) -> List<Walk> {
  claim are_ways_from(result, layout, signal)

  walks.explore(
    layout,
    Start { entrance: signal.entrance },
    (steps, next, _) => not steps.is_empty() and layout.signals.has(next),
  )
}

// A way that's a route, and the name of the signal or the end that it goes to.
data Passage { way: read Walk, exit: Text }

// Returns a route for each of the signal's ways that has an exit, unless a clamp stops it.
pub fn along(layout: Layout, signal: Signal, ways: [Walk]) -> List<Route> {
  proved require are_ways_from(ways, layout, signal)
  claim has_its_routes(result, layout, signal)
  claim every route in result { starts_at(route, layout, signal) }

  passages = ways.filter_map(way => {
    exit = try exit_name(layout, way.stop)
    if walks.is_stopped_by_a_clamp(layout, way.steps) { none } else { Passage { way, exit } }
  })

  var routes_to = Map<Text, Int>()
  for passage in passages { routes_to.increment(passage.exit) }
  passages.map(each => route_along(layout, signal, each, needs_via: routes_to[each.exit] > 1))
}

fn route_along(layout: Layout, signal: Signal, passage: Passage, needs_via: Bool) -> Route {
  claim result.entry == signal.name and result.exit == passage.exit
  claim result.steps == passage.way.steps and are_forks_of(result.forks, layout, passage.way)

  Passage { way, exit } = passage
  var title = "{signal.name} to {exit}"
  if needs_via { title.add(" via {lock_words(walks.choices(way.steps))}") }

  Route {
    entry: signal.name,
    exit,
    title,
    steps: way.steps,
    forks: forks_of(layout, way),
    leaves_layout: way.stop is :ended(_, :boundary | :exit),
  }
}

fn forks_of(layout: Layout, way: Walk) -> List<Fork> {
  claim are_forks_of(result, layout, way)

  found: List<Overlap> = match way.stop {
    :arrived(entrance) => overlaps.beyond(layout, way.steps, layout.signals[entrance])
    :ended(_, _) | :looped(_) | :blocked(_) => [Overlap { steps: [] }]
  }

  found.map(overlap => Fork { overlap, flank: flank.protections(layout, way.steps, overlap.steps) })
}

// Returns none if a walk that stops like this isn't a route.
pub fn exit_name(layout: Layout, stop: Stop) -> Text? {
  match stop {
    :arrived(entrance) => layout.signals[entrance].name
    :ended(joint, :buffer | :boundary | :exit) => joint
    :ended(_, :trap) | :looped(_) | :blocked(_) => none
  }
}
