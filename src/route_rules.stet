// What `survey` is proved to find. None of this is ever run.
part of routes

// A train from the signal could go this way, up to the next signal that faces it.
spec fn leads_from(layout: Layout, signal: Signal, way: Walk) -> Bool {
  opaque
  walks.is_walk(
    layout,
    signal.entrance,
    way,
    (steps, next, _) => steps.size > 0 and layout.signals.has(next),
  )
}

// Each way from the signal has a route, unless it loops or leads into a trap.
spec fn has_its_routes(all: [Route], layout: Layout, signal: Signal) -> Bool {
  every way: Walk {
    if leads_from(layout, signal, way) and way.stop is not :looped(_) | :ended(_, :trap) {
      any route in all { goes_along(route, layout, signal, way) }
    }
  }
}

spec fn is_real(route: Route, layout: Layout) -> Bool {
  any _, signal in layout.signals {
    any way: Walk {
      leads_from(layout, signal, way) and goes_along(route, layout, signal, way)
    }
  }
}

spec fn goes_along(route: Route, layout: Layout, signal: Signal, way: Walk) -> Bool {
  opaque
  route.entry == signal.name
    and route.steps == way.steps
    and are_forks_of(route.forks, layout, way)
    and match way.stop {
      :arrived(at) => layout.signals.get(at)?.name == route.exit
      :ended(joint, end) => route.exit == joint and end is not :trap
      :looped(_) => false
    }
}

spec fn are_forks_of(forks: [Fork], layout: Layout, way: Walk) -> Bool {
  opaque
  if way.stop is :arrived(at) {
    layout.signals.get(at) is some(exit)
      and overlaps.are_overlaps(forks.map(fork => fork.overlap), layout, way.steps, exit)
  } else {
    forks is [only] and only.overlap.steps.is_empty()
  }
}
