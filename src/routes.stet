// Derives every route of a layout, and notes where the layout says too little for that.
part route_rules

import ./flank { Protection }
import ./layout { Entrance, Layout, Lock, Piece, PieceId, Signal, lock_words }
import ./overlaps { Overlap, Shortfall }
import ./walks { Start, Step, Stop, Walk }

// A route goes to the next signal that faces the same way, or else to where the track stops.
pub data Route {
  entry: Text,
  exit: Text,
  title: Text,  // Such as "S1 to S3", with a `via` if there are several ways between the two.
  steps: List<Step>,
  forks: List<Fork>,  // If there's no exit signal, there's one fork, whose overlap is empty.
  leaves_layout: Bool,
}

// One way that a route's overlap can run, and the flank protection for the two together.
pub data Fork { overlap: Overlap, flank: List<Protection> }

// A way in which a layout is incomplete, although its pieces fit together.
pub type Gap =
  | endless_route(signal: Text, section: Text)
  | no_route(signal: Text)
  | unsignaled(end: Text, section: Text)
  | unreached(section: Text)
  | short_overlap(route: Text, Shortfall)
  | open_flank(route: Text, section: Text, end: Text)

pub data Survey { routes: List<Route> = [], gaps: Set<Gap> = Set() }

pub fn survey(layout: Layout) -> Survey {
  claim every _, signal in layout.signals { has_its_routes(result.routes, layout, signal) }
  claim every route in result.routes { is_real(route, layout) }
  claim if result.gaps.is_empty() { is_complete(layout, result.routes) }
  claim every route in result.routes { never_needs_both_ways(route) }
  claim every route in result.routes { never_moves_a_clamp(route, layout) }

  var reached = Set<Entrance>()
  var found = follow_signals(layout, edit reached)
  found.gaps.extend(follow_ends(layout, edit reached))
  found.gaps.extend(unreached_track(layout, reached))
  prove every route in found.routes {
    never_needs_both_ways(route) and never_moves_a_clamp(route, layout)
  } by {
    real_can_be_set(route, layout)
  }

  found
}

fn follow_signals(layout: Layout, edit reached: Set<Entrance>) -> Survey {
  proved require are_reached(layout, reached)
  claim are_reached(layout, reached)
  claim every _, signal in layout.signals { has_its_routes(result.routes, layout, signal) }
  claim every route in result.routes { is_real(route, layout) }
  claim if result.gaps.is_empty() {
    every _, signal in layout.signals {
      never_loops(layout, signal) and has_a_route(result.routes, layout, signal)
    } and every route in result.routes { is_provided_for(route) }
  }

  var found = Survey {}
  for _, signal in layout.signals {
    ways = ways_from(layout, signal)
    found.add_routes(layout, signal, ways)
    for way in ways {
      if way.stop is not :blocked(_) { reached.add_all(walks.entrances(way.steps)) }
    }
  }

  found
}

// Returns a gap for each end from which a train could come in without meeting a signal.
fn follow_ends(layout: Layout, edit reached: Set<Entrance>) -> List<Gap> {
  proved require are_reached(layout, reached)
  claim are_reached(layout, reached)
  claim if result.is_empty() {
    every joint, end in layout.ends { end is :trap | :exit or is_signaled(layout, joint) }
  }

  var gaps = List<Gap>()
  for joint, end in layout.ends {
    if end is :trap | :exit { continue }
    way = approach_from(layout, joint)
    reached.add_all(walks.entrances(way.steps))
    if unsignaled_section(layout, way) is some(section) { gaps.push(:unsignaled(joint, section)) }
  }

  gaps
}

fn unreached_track(layout: Layout, reached: Set<Entrance>) -> List<Gap> {
  claim if result.is_empty() {
    every entrance: Entrance { not needs_a_train(layout, entrance) or reached.has(entrance) }
  }

  claim every gap in result {
    any entrance: Entrance {
      needs_a_train(layout, entrance)
        and not reached.has(entrance)
        and layout.piece(entrance.piece) is some(piece)
        and gap == :unreached(piece.section)
    }
  }

  spared = run_offs(layout)
  var gaps = List<Gap>()
  for id: PieceId, piece in layout.pieces {
    invariant if gaps.is_empty() {
      every entrance: Entrance {
        if Int(entrance.piece) < Int(id) and needs_a_train(layout, entrance) {
          reached.has(entrance)
        }
      }
    }

    is_covered = piece.moves.all(move => {
      entrance = Entrance { joint: move.from, piece: id }
      reached.has(entrance) or spared.has(entrance)
    })

    if not is_covered { gaps.push(:unreached(piece.section)) }
  }

  gaps
}

// Catch points have a leg and often some track beyond it, which only a runaway ever takes.
fn run_offs(layout: Layout) -> Set<Entrance> {
  claim every entrance: Entrance { result.has(entrance) == is_in_a_run_off(layout, entrance) }

  traps = layout.ends.keys().filter(joint => layout.ends[joint] is :trap)
  ways = traps.flat_map(trap => ways_back(layout, trap))
  prove every way: Walk {
    ways.has(way)
      == any joint, end in layout.ends { end is :trap and leads_back(layout, joint, way) }
  }

  var all = Set<Entrance>()
  for done, way in ways {
    invariant every entrance: Entrance {
      all.has(entrance) == any each in ways[..done] { joins_a_leg(layout, each, entrance) }
    }

    all.add_all(run_off_along(layout, way))
  }

  all
}

// The plain track from a trap up to the first points or crossing, whatever signals it passes.
fn ways_back(layout: Layout, trap: Text) -> List<Walk> {
  claim every way: Walk { result.has(way) == leads_back(layout, trap, way) }

  start = Start { entrance: layout.entrance_at(trap) }
  walks.explore(layout, start, (_, _, piece) => not piece.is_plain())
}

// This is empty unless the way comes to a leg of points.
fn run_off_along(layout: Layout, way: Walk) -> Set<Entrance> {
  claim every entrance: Entrance { result.has(entrance) == joins_a_leg(layout, way, entrance) }

  :arrived(leg) = way.stop else return Set()
  is_leg = layout.moves(leg) is [only] and only.lock is not none
  if is_leg { walks.entrances(way.steps).union(Set.of([leg])) } else { Set() }
}

// These take no notice of clamps, since loops, signals with no route and track that no train runs
// over are judged as if there were none.
fn ways_from(layout: Layout, signal: Signal) -> List<Walk> {
  claim every way: Walk { result.has(way) == leads_from(layout, signal, way) }
  claim every way in result {
    (way.stop is not :blocked(_)) == walks.can_be_set(way.steps, [])
  }

  walks.explore(
    layout,
    Start { entrance: signal.entrance },
    (steps, next, _) => not steps.is_empty() and layout.signals.has(next),
  )
}

// The plain track from an end up to the first signal, points or crossing.
fn approach_from(layout: Layout, end: Str) -> Walk {
  claim comes_in(layout, end, result)
  claim every step in result.steps {
    layout.piece(step.piece) is some(piece) and is_plain_track(piece)
  }

  ways = walks.explore(
    layout,
    Start { entrance: layout.entrance_at(end) },
    (_, next, piece) => layout.signals.has(next) or not piece.is_plain(),
  )

  ways[0]
}

// A train that comes in has to meet a signal first, or else its movement would be in no route.
// Returns the section that it gets to without one.
fn unsignaled_section(layout: Layout, approach: Walk) -> Text? {
  claim (result is none) == (approach.stop is :arrived(at) and layout.signals.has(at))

  match approach.stop {
    :arrived(next) if layout.signals.has(next) => none
    :arrived(next) => layout.pieces[next.piece].section
    :ended(_, _) | :looped(_) | :blocked(_) => approach.steps[approach.steps.size - 1].section
  }
}

fn Survey.add_routes(edit self, layout: Layout, signal: Signal, ways: [Walk]) {
  proved require every way: Walk { ways.has(way) == leads_from(layout, signal, way) }
  proved require every way in ways {
    (way.stop is not :blocked(_)) == walks.can_be_set(way.steps, [])
  }

  claim has_its_routes(@routes, layout, signal)
  claim if @gaps.is_empty() {
    (old @gaps).is_empty()
      and never_loops(layout, signal)
      and has_a_route(@routes, layout, signal)
      and every route in @routes { (old @routes).has(route) or is_provided_for(route) }
  }

  claim every route in old @routes { @routes.has(route) }
  claim every route in @routes {
    any earlier in old @routes { identical(earlier, route) }
      or (walks.can_be_set(route.steps, [])
        and walks.obeys_clamps(layout, route.steps)
        and any way in ways { goes_along(route, layout, signal, way) })
  }

  // For each exit, the number of routes to it, which is 0 if clamps stop every way there.
  var exits = Map<Text, Int>()
  for done, way in ways {
    invariant if @gaps.is_empty() {
      (old @gaps).is_empty() and every each in ways[..done] { each.stop is not :looped(_) }
    }

    invariant exits.is_empty()
      or any each in ways { each.stop is not :looped(_) | :blocked(_) | :ended(_, :trap) }

    if exit_name(layout, way.stop) is some(exit) {
      edit count = exits.get_or_insert(exit, 0)
      if not walks.is_stopped_by_a_clamp(layout, way.steps) { count += 1 }
    }

    if way.stop is :looped(section) { @gaps.add(:endless_route(signal.name, section)) }
  }

  if exits.is_empty() { @gaps.add(:no_route(signal.name)) }

  spec had_gaps = not @gaps.is_empty()
  for done, way in ways {
    invariant every each in ways[..done] {
      each.stop is :looped(_) | :blocked(_) | :ended(_, :trap)
        or not walks.obeys_clamps(layout, each.steps)
        or any route in @routes { goes_along(route, layout, signal, each) }
    }

    invariant if @gaps.is_empty() {
      not had_gaps and every route in @routes { (old @routes).has(route) or is_provided_for(route) }
    }

    exit = exit_name(layout, way.stop) else continue
    if walks.is_stopped_by_a_clamp(layout, way.steps) { continue }

    var title = "{signal.name} to {exit}"
    if exits[exit] > 1 { title.add(" via {lock_words(walks.choices(way.steps))}") }

    @add_route(Route {
      entry: signal.name,
      exit,
      title,
      steps: way.steps,
      forks: forks_of(layout, way),
      leaves_layout: way.stop is :ended(_, :boundary | :exit),
    })
  }
}

fn Survey.add_route(edit self, take route: Route) {
  claim identical(@routes, (old @routes) + [old route])
  claim if @gaps.is_empty() { (old @gaps).is_empty() and is_provided_for(old route) }

  for fork in route.forks {
    if fork.overlap.shortfall is some(shortfall) {
      @gaps.add(:short_overlap(route.title, shortfall))
    }

    spec had_gaps = not @gaps.is_empty()
    for at, protection in fork.flank {
      invariant if @gaps.is_empty() {
        not had_gaps and every each in fork.flank[..at] { each.guard is not :nothing(_) }
      }

      if protection.guard is :nothing(end) {
        @gaps.add(:open_flank(route.title, protection.place.section, end))
      }
    }
  }

  @routes.push(route)
}

fn forks_of(layout: Layout, way: Walk) -> List<Fork> {
  claim are_forks_of(result, layout, way)

  found: List<Overlap> = match way.stop {
    :arrived(entrance) => overlaps.beyond(layout, way.steps, layout.signals[entrance])
    :ended(_, _) | :looped(_) | :blocked(_) => [Overlap { steps: [] }]
  }

  found.map(overlap => Fork { overlap, flank: flank.protections(layout, way.steps, overlap.steps) })
}

// Returns none if a walk that stops like this isn't a route.
fn exit_name(layout: Layout, stop: Stop) -> Text? {
  match stop {
    :arrived(entrance) => layout.signals[entrance].name
    :ended(joint, :buffer | :boundary | :exit) => joint
    :ended(_, :trap) | :looped(_) | :blocked(_) => none
  }
}
