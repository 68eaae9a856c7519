// What's proved of the routes that are derived. None of this is ever run.
part of routes

// A train from the signal could go this way, up to the next signal that faces it.
pub spec fn leads_from(layout: Layout, signal: Signal, way: Walk) -> Bool {
  opaque
  walks.is_walk(
    layout,
    Start { entrance: signal.entrance },
    way,
    (steps, next, _) => steps.size > 0 and layout.signals.has(next),
  )
}

// These are just the ways from the signal, and those that are blocked need a group both ways.
pub spec fn are_ways_from(ways: [Walk], layout: Layout, signal: Signal) -> Bool {
  every way: Walk { ways.has(way) == leads_from(layout, signal, way) } and every way in ways {
    (way.stop is not :blocked(_)) == walks.can_be_set(way.steps, [])
  }
}

// Each way from the signal has a route, unless a clamp stops it or it could be none anyway.
pub spec fn has_its_routes(all: [Route], layout: Layout, signal: Signal) -> Bool {
  every way: Walk {
    if is_route_if_unclamped(layout, signal, way) and walks.obeys_clamps(layout, way.steps) {
      any route in all { goes_along(route, layout, signal, way) }
    }
  }
}

// The way leads from the signal, needs no group both ways, and neither loops nor ends in a trap.
pub spec fn is_route_if_unclamped(layout: Layout, signal: Signal, way: Walk) -> Bool {
  leads_from(layout, signal, way)
    and walks.can_be_set(way.steps, [])
    and way.stop is not :looped(_) | :ended(_, :trap)
}

pub spec fn is_real(route: Route, layout: Layout) -> Bool {
  any _, signal in layout.signals { starts_at(route, layout, signal) }
}

// The route goes along a way from the signal that can be set.
pub spec fn starts_at(route: Route, layout: Layout, signal: Signal) -> Bool {
  walks.can_be_set(route.steps, []) and walks.obeys_clamps(layout, route.steps) and any way: Walk {
    leads_from(layout, signal, way) and goes_along(route, layout, signal, way)
  }
}

spec fn goes_along(route: Route, layout: Layout, signal: Signal, way: Walk) -> Bool {
  opaque
  route.entry == signal.name
    and route.steps == way.steps
    and are_forks_of(route.forks, layout, way)
    and match way.stop {
      :arrived(at) => layout.signals.get(at)?.name == route.exit
      :ended(joint, end) => route.exit == joint and end is not :trap
      :looped(_) | :blocked(_) => false
    }
}

spec fn are_forks_of(forks: [Fork], layout: Layout, way: Walk) -> Bool {
  opaque
  every fork in forks { suits(fork, layout, way.steps) }
    and if way.stop is :arrived(at) {
      layout.signals.get(at) is some(exit)
        and overlaps.are_overlaps(forks.map(fork => fork.overlap), layout, way.steps, exit)
        and overlaps.are_forks_marked(forks.map(fork => fork.overlap))
    } else {
      forks is [only] and only.overlap.steps.is_empty()
    }
}

// The fork's overlap and flank protection can be set along with these steps and the clamps.
spec fn suits(fork: Fork, layout: Layout, route: [Step]) -> Bool {
  overlaps.can_be_set(layout, route, fork.overlap.steps)
    and flank.can_be_set(fork.flank, route, fork.overlap.steps)
    and flank.obey_clamps(fork.flank, layout)
}

// With any one of its forks, the route could be given a row that has all of its locks.
pub spec fn never_needs_both_ways(route: Route) -> Bool {
  opaque
  every fork in route.forks {
    every one: Lock, other: Lock {
      if needs_lock(route, fork, one)
          and needs_lock(route, fork, other)
          and one.points == other.points {
        one.position == other.position
      }
    }
  }
}

// The route, its overlaps and their flank protection only need clamped points as they lie.
pub spec fn never_moves_a_clamp(route: Route, layout: Layout) -> Bool {
  opaque
  every fork in route.forks {
    every lock: Lock {
      if needs_lock(route, fork, lock) and layout.clamps.get(lock.points) is some(position) {
        lock.position == position
      }
    }
  }
}

spec fn needs_lock(route: Route, fork: Fork, lock: Lock) -> Bool {
  walks.sets(route.steps, lock)
    or walks.sets(fork.overlap.steps, lock)
    or any each in fork.flank { each.guard == :points(lock) }
}

pub proof fn real_can_be_set(route: Route, layout: Layout) {
  require is_real(route, layout)
  claim never_needs_both_ways(route) and never_moves_a_clamp(route, layout)

  prove every fork in route.forks { suits(fork, layout, route.steps) }
}
