// Derives every route of a layout, and notes where the layout says too little for that.
part route_rules

import ./flank { Protection }
import ./layout { Layout, PieceId, Signal, lock_words }
import ./overlaps { Overlap, Shortfall }
import ./walks { Step, Stop, Walk }

// A route goes to the next signal that faces the same way, or else to where the track stops.
pub data Route {
  entry: Text,
  exit: Text,
  title: Text,  // Such as "S1 to S3", with a `via` if there are several ways between the two.
  steps: List<Step>,
  forks: List<Fork>,  // If there's no exit signal, there's one fork, whose overlap is empty.
  leaves_layout: Bool,
}

// One way that a route's overlap can run, and the flank protection for the two together.
pub data Fork { overlap: Overlap, flank: List<Protection> }

// A way in which a layout is incomplete, although its pieces fit together.
pub type Gap =
  | endless_route(signal: Text, section: Text)
  | no_route(signal: Text)
  | unsignaled(end: Text, section: Text)
  | unreached(section: Text)
  | short_overlap(route: Text, Shortfall)
  | open_flank(route: Text, section: Text, end: Text)

pub data Survey { routes: List<Route> = [], gaps: Set<Gap> = Set() }

pub fn survey(layout: Layout) -> Survey {
  claim every _, signal in layout.signals { has_its_routes(result.routes, layout, signal) }
  claim every route in result.routes { is_real(route, layout) }

  var found = Survey {}, reached = Set<PieceId>()
  for _, signal in layout.signals {
    ways = ways_from(layout, signal)
    found.add_routes(layout, signal, ways)
    for way in ways { reached.add_all(walks.pieces(way.steps)) }
  }

  for joint, end in layout.ends {
    if end is :trap | :exit { continue }
    way = approach_from(layout, joint)
    reached.add_all(walks.pieces(way.steps))
    if unsignaled_section(layout, way) is some(section) {
      found.gaps.add(:unsignaled(joint, section))
    }
  }

  for id: PieceId, piece in layout.pieces {
    if not reached.has(id) { found.gaps.add(:unreached(piece.section)) }
  }

  found
}

fn ways_from(layout: Layout, signal: Signal) -> List<Walk> {
  claim every way: Walk { result.has(way) == leads_from(layout, signal, way) }

  walks.explore(
    layout,
    signal.entrance,
    (steps, next, _) => not steps.is_empty() and layout.signals.has(next),
  )
}

// The plain track from an end up to the first signal, points or crossing.
fn approach_from(layout: Layout, end: Str) -> Walk {
  ways = walks.explore(
    layout,
    layout.entrance_at(end),
    (_, next, piece) => layout.signals.has(next) or not piece.is_plain(),
  )

  ways[0]
}

// A train that comes in has to meet a signal first, or else its movement would be in no route.
// Returns the section that it gets to without one.
fn unsignaled_section(layout: Layout, approach: Walk) -> Text? {
  match approach.stop {
    :arrived(next) if layout.signals.has(next) => none
    :arrived(next) => layout.pieces[next.piece].section
    :ended(_, _) | :looped(_) => approach.steps[approach.steps.size - 1].section
  }
}

fn Survey.add_routes(edit self, layout: Layout, signal: Signal, ways: [Walk]) {
  proved require every way: Walk { ways.has(way) == leads_from(layout, signal, way) }
  claim has_its_routes(@routes, layout, signal)
  claim every route in old @routes { @routes.has(route) }
  claim every route in @routes {
    (old @routes).has(route) or any way in ways { goes_along(route, layout, signal, way) }
  }

  var exits = Map<Text, Int>()
  for way in ways {
    if exit_name(layout, way.stop) is some(exit) { exits.increment(exit) }
    if way.stop is :looped(section) { @gaps.add(:endless_route(signal.name, section)) }
  }

  if exits.is_empty() { @gaps.add(:no_route(signal.name)) }

  for way in ways {
    exit = exit_name(layout, way.stop) else continue
    var title = "{signal.name} to {exit}"
    if exits[exit] > 1 { title.add(" via {lock_words(walks.choices(way.steps))}") }

    @add_route(Route {
      entry: signal.name,
      exit,
      title,
      steps: way.steps,
      forks: forks_of(layout, way),
      leaves_layout: way.stop is :ended(_, :boundary | :exit),
    })
  }
}

fn Survey.add_route(edit self, take route: Route) {
  claim @routes == (old @routes) + [old route]

  for fork in route.forks {
    if fork.overlap.shortfall is some(shortfall) {
      @gaps.add(:short_overlap(route.title, shortfall))
    }

    for protection in fork.flank {
      if protection.guard is :nothing(end) {
        @gaps.add(:open_flank(route.title, protection.place.section, end))
      }
    }
  }

  @routes.push(route)
}

fn forks_of(layout: Layout, way: Walk) -> List<Fork> {
  claim are_forks_of(result, layout, way)

  found: List<Overlap> = match way.stop {
    :arrived(entrance) => overlaps.beyond(layout, way.steps, layout.signals[entrance])
    :ended(_, _) | :looped(_) => [Overlap { steps: [] }]
  }

  found.map(overlap => Fork { overlap, flank: flank.protections(layout, way.steps, overlap.steps) })
}

// Returns none if a walk that stops like this isn't a route.
fn exit_name(layout: Layout, stop: Stop) -> Text? {
  match stop {
    :arrived(entrance) => layout.signals[entrance].name
    :ended(joint, :buffer | :boundary | :exit) => joint
    :ended(_, :trap) | :looped(_) => none
  }
}
