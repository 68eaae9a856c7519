// Derives every route of a layout, and notes where the layout says too little for that.
import ./layout { Layout, Signal, lock_words }
import ./walks { Step }

// A route goes to the next signal that faces the same way, or else to where the track stops.
pub data Route {
  entry: Text,
  exit: Text,
  title: Text,  // Such as "S1 to S3", with a `via` if there are several ways between the two.
  steps: List<Step>,
  leaves_layout: Bool,
}

// A way in which a layout is incomplete, although its pieces fit together.
pub type Gap = endless_route(signal: Text, section: Text) | no_route(signal: Text)

pub data Survey { routes: List<Route> = [], gaps: List<Gap> = [] }

pub fn survey(layout: Layout) -> Survey {
  var found = Survey {}
  for _, signal in layout.signals { found.add_routes_from(layout, signal) }
  found
}

fn Survey.add_routes_from(edit self, layout: Layout, signal: Signal) {
  ways = walks.explore(
    layout,
    signal.entrance,
    (steps, next) => not steps.is_empty() and layout.signals.has(next),
  )

  var exits = Map<Text, Int>()
  for way in ways {
    if exit_name(layout, way.stop) is some(exit) { exits.increment(exit) }
    if way.stop is :looped(section) { @gaps.push_unique(:endless_route(signal.name, section)) }
  }

  if exits.is_empty() { @gaps.push(:no_route(signal.name)) }

  for way in ways {
    exit = exit_name(layout, way.stop) else continue
    var title = "{signal.name} to {exit}"
    if exits[exit] > 1 { title.add(" via {lock_words(walks.choices(way.steps))}") }

    leaves_layout = way.stop is :ended(_, :boundary | :exit)
    @routes.push(Route { entry: signal.name, exit, title, steps: way.steps, leaves_layout })
  }
}

// Returns none if a walk that stops like this isn't a route.
fn exit_name(layout: Layout, stop: walks.Stop) -> Text? {
  match stop {
    :arrived(entrance) => layout.signals[entrance].name
    :ended(joint, :buffer | :boundary | :exit) => joint
    :ended(_, :trap) | :looped(_) => none
  }
}
