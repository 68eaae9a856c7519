// Goes over a whole layout, and gathers its routes and its gaps.
import ./gaps { Gap, are_reached, has_a_route, is_provided_for, never_loops }
import ./layout { Entrance, Layout }
import ./routes { Route, has_its_routes, is_real, never_moves_a_clamp, never_needs_both_ways }
import ./walks

pub data Survey { routes: List<Route> = [], gaps: Set<Gap> = Set() }

pub fn survey(layout: Layout) -> Survey {
  claim every _, signal in layout.signals { has_its_routes(result.routes, layout, signal) }
  claim every route in result.routes { is_real(route, layout) }
  claim if result.gaps.is_empty() { gaps.is_complete_layout(layout, result.routes) }
  claim every route in result.routes { never_needs_both_ways(route) }
  claim every route in result.routes { never_moves_a_clamp(route, layout) }

  var reached = Set<Entrance>()
  var found = follow_signals(layout, edit reached)
  found.gaps.extend(gaps.of_approaches(layout, edit reached))
  found.gaps.extend(gaps.of_unreached_track(layout, reached))
  prove every route in found.routes {
    never_needs_both_ways(route) and never_moves_a_clamp(route, layout)
  } by {
    routes.real_can_be_set(route, layout)
  }

  found
}

fn follow_signals(layout: Layout, edit reached: Set<Entrance>) -> Survey {
  proved require are_reached(layout, reached)
  claim are_reached(layout, reached)
  claim every _, signal in layout.signals { has_its_routes(result.routes, layout, signal) }
  claim every route in result.routes { is_real(route, layout) }
  claim if result.gaps.is_empty() {
    every _, signal in layout.signals {
      never_loops(layout, signal) and has_a_route(result.routes, layout, signal)
    } and every route in result.routes { is_provided_for(route) }
  }

  var found = Survey {}
  for _, signal in layout.signals {
    invariant if found.gaps.is_empty() {
      every entrance, each in layout.signals {
        _rest.has(entrance)
          or (never_loops(layout, each) and has_a_route(found.routes, layout, each))
      } and every route in found.routes { is_provided_for(route) }
    }

    ways = routes.ways_from(layout, signal)
    derived = routes.along(layout, signal, ways)
    found.gaps.extend(gaps.of_signal(layout, signal, ways, derived))
    found.routes.append(derived)
    for way in ways {
      if way.stop is not :blocked(_) { reached.add_all(walks.entrances(way.steps)) }
    }
  }

  found
}
