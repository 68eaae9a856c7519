// Judges where a layout says too little for all of its trains to be audited.
part gap_rules

import ./layout { Entrance, Layout, Piece, PieceId, Signal }
import ./overlaps { Shortfall }
import ./routes { Fork, Route, is_route_if_unclamped, leads_from }
import ./walks { Start, Walk }

// A way in which a layout is incomplete, although its pieces fit together.
pub type Gap =
  | endless_route(signal: Text, section: Text)
  | no_route(signal: Text)
  | unsignaled(end: Text, section: Text)
  | unreached(section: Text)
  | short_overlap(route: Text, Shortfall)
  | open_flank(route: Text, section: Text, end: Text)

// Judges the ways from a signal as if nothing were clamped, and then the routes along them.
pub fn of_signal(layout: Layout, signal: Signal, ways: [Walk], derived: [Route]) -> List<Gap> {
  proved require routes.are_ways_from(ways, layout, signal)
  proved require routes.has_its_routes(derived, layout, signal)
  claim if result.is_empty() {
    never_loops(layout, signal)
      and has_a_route(derived, layout, signal)
      and every route in derived { is_provided_for(route) }
  }

  var gaps = List<Gap>()
  for done, way in ways {
    invariant if gaps.is_empty() {
      every each in ways[..done] { each.stop is not :looped(_) }
    }

    if way.stop is :looped(section) { gaps.push(:endless_route(signal.name, section)) }
  }

  has_exit = ways.any(way => routes.exit_name(layout, way.stop) is not none)
  if not has_exit { gaps.push(:no_route(signal.name)) }
  gaps + derived.flat_map(of_route)
}

fn of_route(route: Route) -> List<Gap> {
  claim if result.is_empty() { is_provided_for(route) }

  route.forks.flat_map(fork => of_fork(route.title, fork))
}

// The overlap may fall short, and the flank may be open.
fn of_fork(title: Text, fork: Fork) -> List<Gap> {
  claim if result.is_empty() { is_whole(fork) }

  var gaps = List<Gap>()
  if fork.overlap.shortfall is some(shortfall) { gaps.push(:short_overlap(title, shortfall)) }
  for each in fork.flank {
    if each.guard is :nothing(end) { gaps.push(:open_flank(title, each.place.section, end)) }
  }

  gaps
}

// Returns a gap for each end from which a train could come in without meeting a signal. Whether
// it meets one or not, the track of its approach is added to `reached`.
pub fn of_approaches(layout: Layout, edit reached: Set<Entrance>) -> List<Gap> {
  proved require are_reached(layout, reached)
  claim are_reached(layout, reached)
  claim if result.is_empty() {
    every joint, end in layout.ends { end is :trap | :exit or is_signaled(layout, joint) }
  }

  var gaps = List<Gap>()
  for joint, end in layout.ends {
    if end is :trap | :exit { continue }
    way = approach_from(layout, joint)
    reached.add_all(walks.entrances(way.steps))
    if unsignaled_section(layout, way) is some(section) { gaps.push(:unsignaled(joint, section)) }
  }

  gaps
}

// The plain track from an end up to the first signal, points or crossing.
fn approach_from(layout: Layout, end: Str) -> Walk {
  claim comes_in(layout, end, result)
  claim every step in result.steps {
    layout.piece(step.piece) is some(piece) and is_plain_track(piece)
  }

  ways = walks.explore(
    layout,
    Start { entrance: layout.entrance_at(end) },
    (_, next, piece) => layout.signals.has(next) or not piece.is_plain(),
  )

  ways[0]
}

// A train that comes in has to meet a signal first, or else its movement would be in no route.
// Returns the section that it gets to without one.
fn unsignaled_section(layout: Layout, approach: Walk) -> Text? {
  claim (result is none) == (approach.stop is :arrived(at) and layout.signals.has(at))

  match approach.stop {
    :arrived(next) if layout.signals.has(next) => none
    :arrived(next) => layout.pieces[next.piece].section
    :ended(_, _) | :looped(_) | :blocked(_) => approach.steps[approach.steps.size - 1].section
  }
}

pub fn of_unreached_track(layout: Layout, reached: Set<Entrance>) -> List<Gap> {
  claim if result.is_empty() {
    every entrance: Entrance { not needs_a_train(layout, entrance) or reached.has(entrance) }
  }

  claim every gap in result {
    any entrance: Entrance {
      needs_a_train(layout, entrance)
        and not reached.has(entrance)
        and layout.piece(entrance.piece) is some(piece)
        and gap == :unreached(piece.section)
    }
  }

  spared = run_offs(layout)
  var gaps = List<Gap>()
  for id: PieceId, piece in layout.pieces {
    invariant if gaps.is_empty() {
      every entrance: Entrance {
        if Int(entrance.piece) < Int(id) and needs_a_train(layout, entrance) {
          reached.has(entrance)
        }
      }
    }

    is_covered = piece.moves.all(move => {
      entrance = Entrance { joint: move.from, piece: id }
      reached.has(entrance) or spared.has(entrance)
    })

    if not is_covered { gaps.push(:unreached(piece.section)) }
  }

  gaps
}

// Catch points have a leg and often some track beyond it, which only a runaway ever takes.
fn run_offs(layout: Layout) -> Set<Entrance> {
  claim every entrance: Entrance { result.has(entrance) == is_in_a_run_off(layout, entrance) }

  traps = layout.ends.keys().filter(joint => layout.ends[joint] is :trap)
  ways = traps.flat_map(trap => ways_back(layout, trap))
  prove every way: Walk {
    ways.has(way)
      == any joint, end in layout.ends { end is :trap and leads_back(layout, joint, way) }
  }

  var all = Set<Entrance>()
  for done, way in ways {
    invariant every entrance: Entrance {
      all.has(entrance) == any each in ways[..done] { joins_a_leg(layout, each, entrance) }
    }

    all.add_all(run_off_along(layout, way))
  }

  all
}

// The plain track from a trap up to the first points or crossing, whatever signals it passes.
fn ways_back(layout: Layout, trap: Text) -> List<Walk> {
  claim every way: Walk { result.has(way) == leads_back(layout, trap, way) }

  start = Start { entrance: layout.entrance_at(trap) }
  walks.explore(layout, start, (_, _, piece) => not piece.is_plain())
}

// This is empty unless the way comes to a leg of points.
fn run_off_along(layout: Layout, way: Walk) -> Set<Entrance> {
  claim every entrance: Entrance { result.has(entrance) == joins_a_leg(layout, way, entrance) }

  :arrived(leg) = way.stop else return Set()
  if layout.pieces[leg.piece].leg_at(leg.joint) is none { return Set() }
  walks.entrances(way.steps).union(Set.of([leg]))
}
