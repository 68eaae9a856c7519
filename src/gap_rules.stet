// What it means for a layout to have no gap. None of this is ever run.
part of gaps

// Nothing that README.md calls incomplete is true of the layout.
pub spec fn is_complete_layout(layout: Layout, all: [Route]) -> Bool {
  every _, signal in layout.signals {
    never_loops(layout, signal) and has_a_route(all, layout, signal)
  }
    and every route in all { is_provided_for(route) }
    and every joint, end in layout.ends { end is :trap | :exit or is_signaled(layout, joint) }
    and every entrance: Entrance {
      not needs_a_train(layout, entrance) or is_reached(layout, entrance)
    }
}

pub spec fn never_loops(layout: Layout, signal: Signal) -> Bool {
  every way: Walk {
    if leads_from(layout, signal, way) { way.stop is not :looped(_) }
  }
}

// It's enough that the signal would have one if nothing were clamped.
pub spec fn has_a_route(all: [Route], layout: Layout, signal: Signal) -> Bool {
  any route in all { route.entry == signal.name } or any way: Walk {
    is_route_if_unclamped(layout, signal, way) and not walks.obeys_clamps(layout, way.steps)
  }
}

pub spec fn is_provided_for(route: Route) -> Bool {
  every fork in route.forks { is_whole(fork) }
}

// Its overlap doesn't fall short, and none of its flank was found to be open.
spec fn is_whole(fork: Fork) -> Bool {
  fork.overlap.shortfall is none and every each in fork.flank { each.guard is not :nothing(_) }
}

// A train from the end gets to a signal over nothing but plain track.
spec fn is_signaled(layout: Layout, end: Text) -> Bool {
  any way: Walk {
    comes_in(layout, end, way)
      and way.stop is :arrived(at)
      and layout.signals.has(at)
      and every step in way.steps {
        layout.piece(step.piece) is some(piece) and is_plain_track(piece)
      }
  }
}

// A train from the end could go this way, up to the first signal, points or crossing.
spec fn comes_in(layout: Layout, end: Text, way: Walk) -> Bool {
  opaque
  layout.way_in(end) is some(entrance)
    and walks.is_walk(
      layout,
      Start { entrance },
      way,
      (_, next, piece) => layout.signals.has(next) or not is_plain_track(piece),
    )
}

// There's one way over it in each direction, where points and crossings have two.
spec fn is_plain_track(piece: Piece) -> Bool { piece.moves.size == 2 }

// Every end of every piece does, unless it's in a run-off.
spec fn needs_a_train(layout: Layout, entrance: Entrance) -> Bool {
  layout.piece(entrance.piece) is some(piece)
    and any move in piece.moves { move.from == entrance.joint }
    and not is_in_a_run_off(layout, entrance)
}

// It's a leg of points that leads to a trap over nothing but plain track, or it's on that track.
spec fn is_in_a_run_off(layout: Layout, entrance: Entrance) -> Bool {
  opaque
  any joint, end in layout.ends {
    end is :trap and any way: Walk {
      leads_back(layout, joint, way) and joins_a_leg(layout, way, entrance)
    }
  }
}

// The way goes from the trap up to the first points or crossing.
spec fn leads_back(layout: Layout, trap: Text, way: Walk) -> Bool {
  opaque
  layout.way_in(trap) is some(entrance)
    and walks.is_walk(layout, Start { entrance }, way, (_, _, piece) => not is_plain_track(piece))
}

// The way comes to a leg of points, and the entrance is that leg or is on the way.
spec fn joins_a_leg(layout: Layout, way: Walk, entrance: Entrance) -> Bool {
  way.stop is :arrived(leg)
    and layout.piece(leg.piece) is some(piece)
    and piece.moves.filter(move => move.from == leg.joint) is [only]
    and only.lock is not none
    and (entrance == leg or walks.passes(way.steps, entrance))
}

// A train from a signal or an end runs over this end of the piece, in one direction or the other.
pub spec fn is_reached(layout: Layout, entrance: Entrance) -> Bool {
  opaque
  any way: Walk {
    walks.passes(way.steps, entrance)
      and (any _, signal in layout.signals {
        leads_from(layout, signal, way) and walks.can_be_set(way.steps, [])
      }
        or any joint, end in layout.ends {
          end is :buffer | :boundary and comes_in(layout, joint, way)
        })
  }
}

pub spec fn are_reached(layout: Layout, entrances: Set<Entrance>) -> Bool {
  every entrance in entrances { is_reached(layout, entrance) }
}
