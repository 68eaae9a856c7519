// Drives trains over a model railway, to find its routes, its overlaps and its gaps.
import ./flanks
import ./railway { Pass, Port, Railway, Run, position, settings_of, signal_name }

// What happens when a train is sent from each signal and each end, in every setting of the points.
pub data Traffic {
  runs: List<Run> = [],
  shortfalls: Map<Run, Text> = Map(),  // What's wrong with a run's overlap.
  strays: Set<Text> = Set(),  // A sentence about each train whose way is in no route.
  visited: Set<Port> = Set(),  // The ports that any train ran through.
  routed: Set<Text> = Set(),  // The signals that would have a route if nothing were clamped.
  cut_short: Set<Run> = Set(),  // Runs whose overlap comes to points that can't be set for it.
}

pub fn traffic_on(railway: Railway) -> Traffic {
  var traffic = Traffic {}

  // Each end is tried both ways by itself, so that ways that can't be set are met too.
  for setting in settings_of(railway.points()) {
    for signal, _ in railway.signals { traffic.drive(railway, setting, signal) }
  }

  whole = traffic.runs.filter(run => not traffic.cut_short.has(run))
  dropped = traffic.cut_short.filter(run => whole.any(other => other.route == run.route))
  traffic.runs.retain(run => not dropped.has(run))
  traffic.shortfalls.retain((run, _) => not dropped.has(run))

  for end in railway.ways_in() { traffic.come_in(railway, end) }
  traffic
}

fn Traffic.drive(edit self, railway: Railway, setting: [Int], signal: Port) {
  var run = Run { entry: signal_name(signal), exit: "", route: [] }, at = signal
  while run.route.is_empty() or not railway.signals.has(at) {
    if run.route.any(pass => pass.part == at.part) {
      section = railway.section(at.part)
      @strays.add("a train from {run.entry} comes back to {section} without meeting a signal")
      @visit(run.route)
      return
    }

    pass = railway.pass(setting, at)
    run.route.push(pass)
    if not railway.can_set(run.route) { return }
    if railway.ends.get(pass.way_out()) is some(end) {
      @visit(run.route)
      if end != "trap" and @admit(railway, run) {
        @runs.push_unique(Run { ..run, exit: railway.joint(pass.way_out()) })
      }

      return
    }

    at = railway.links[pass.way_out()]
  }

  @visit(run.route)
  if not @admit(railway, run) { return }

  run.exit = signal_name(at)
  if run.overrun(railway, setting, at) is some(shortfall) {
    @shortfalls[run] = shortfall
    if shortfall.ends_with("both ways") or shortfall.contains("is clamped") { @cut_short.add(run) }
  }

  @runs.push_unique(run)
}

// Notes that the run's signal leads somewhere, and returns whether the clamps allow its route.
fn Traffic.admit(edit self, railway: Railway, run: Run) -> Bool {
  @routed.add(run.entry)
  not run.route.any(pass => railway.is_against_clamp(pass))
}

fn Traffic.visit(edit self, passes: [Pass]) {
  for pass in passes {
    @visited.extend([Port { part: pass.part, number: pass.from }, pass.way_out()])
  }
}

// Returns what's wrong, if the layout can't provide the overlap.
fn Run.overrun(edit self, railway: Railway, setting: [Int], signal: Port) -> Text? {
  var at = signal, left = railway.signals[signal]
  while left > 0
      or (@overlap.last() is some(last)
        and railway.section(last.part) == railway.section(at.part)) {
    if @passes().any(pass => pass.part == at.part) {
      return "comes back to {railway.section(at.part)}, which the train has already run over"
    }

    pass = railway.pass(setting, at)
    if railway.is_against_clamp(pass) {
      needed = railway.lock_words(at.part, pass.is_second_way())
      clamp = "{railway.lever(at.part)} is clamped {position(not pass.is_second_way())}"
      return "needs {needed}, but {clamp}"
    }

    if not railway.can_set(@passes() + [pass]) { return "needs {railway.lever(at.part)} both ways" }
    @overlap.push(pass)
    left -= railway.length(pass)
    if railway.ends.get(pass.way_out()) is some(end) {
      if left <= 0 or end is "buffer" | "trap" { return none }
      return "needs {left} m of track beyond {railway.joint(pass.way_out())}"
    }

    at = railway.links[pass.way_out()]
  }

  none
}

// Until it meets a signal, a train from an end may only run over plain track.
fn Traffic.come_in(edit self, railway: Railway, end: Port) {
  var at = end
  while not railway.signals.has(at) {
    if railway.parts[at.part].ports == 2 {
      way_out = railway.pass([], at).way_out()
      @visited.extend([at, way_out])
      if railway.links.get(way_out) is some(next) {
        at = next
        continue
      }
    }

    section = railway.section(at.part)
    @strays.add("a train from {railway.joint(end)} gets to {section} without meeting a signal")
    return
  }
}

// The passes of a run's overlap at which another run over the same route goes the other way.
pub fn Traffic.forks(self, run: Run) -> List<Pass> {
  others = @runs.filter(other => other.route == run.route)
  others.filter_map(other => {
    for at in 0..min(run.overlap.size, other.overlap.size) {
      if run.overlap[at] != other.overlap[at] { return run.overlap[at] }
    }

    none
  })
}

// How a report names a run's route.
pub fn Traffic.title(self, railway: Railway, run: Run) -> Text {
  has_twin = @runs.any(
    other => other.entry == run.entry and other.exit == run.exit and other.route != run.route
  )
  via = Set.of(run.route.filter(pass => pass.from == 0).filter_map(pass => railway.lock(pass)))
    .keys()
  "{run.entry} to {run.exit}" + if has_twin { " via {via.join(" ")}" } else { "" }
}

// What a report has to say about the layout.
pub fn Traffic.gaps(self, railway: Railway) -> Set<Text> {
  var gaps = copy @strays
  for run, shortfall in @shortfalls {
    gaps.add("the overlap of {@title(railway, run)} {shortfall}")
  }

  for run in @runs {
    for end, spot in flanks.of_run(railway, run).open_ends {
      side = "the side of {@title(railway, run)} at {spot.section}"
      gaps.add("nothing can stop a vehicle from {end} running into {side}")
    }
  }

  for signal in railway.signals.keys().map(signal_name) {
    if not @routed.has(signal) { gaps.add("no route starts at {signal}") }
  }

  run_offs = railway.points().flat_map(part => {
    [1, 2].flat_map(number => railway.run_off(Port { part, number }))
  })

  for port in railway.links.keys() + railway.ends.keys() {
    if not @visited.has(port) and not run_offs.has(port) {
      gaps.add("no route or approach runs over all of {railway.section(port.part)}")
    }
  }

  gaps
}

// The ports that a runaway goes through from a leg of points, if plain track takes it to a trap.
fn Railway.run_off(self, leg: Port) -> List<Port> {
  var ports: List<Port> = [leg], way_out = leg
  while @links.get(way_out) is some(next) and @parts[next.part].ports == 2 {
    way_out = @pass([], next).way_out()
    ports.extend([next, way_out])
  }

  if @ends.get(way_out) == "trap" { ports } else { [] }
}
