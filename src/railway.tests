// A model of a railway for tests, which shares nothing with the checker. It makes up a layout, and
// moves a vehicle over it one piece at a time, with the points in a given setting.
import random

// Ports are numbered 0 and 1 on plain track. On points, 0 is the toe, 1 normal and 2 reverse. A
// crossing joins 0 to 1, and 2 to 3.
pub data Port { part: Int, number: Int }

pub data Part { ports: Int, section: Int, lengths: [Int; 2] }

pub data Railway {
  parts: List<Part> = [],
  links: Map<Port, Port> = Map(),
  ends: Map<Port, Text> = Map(),
  signals: Map<Port, Int> = Map(),  // At the port that a signal lets trains into, its overlap.
}

// A vehicle's way over one part.
pub data Pass { part: Int, from: Int, to: Int }

pub fn made_up(seed: Int) -> Railway {
  var rng = random.new(seed), railway = Railway {}, free = List<Port>()
  for part in 0..2 + rng.below(9) {
    ports = [2, 2, 2, 3, 3, 3, 4][rng.below(7)]
    lengths = [10 + 10 * rng.below(3), 10 + 10 * rng.below(3)]
    railway.parts.push(Part { ports, section: part, lengths })
    for number in 0..ports { free.push(Port { part, number }) }
  }

  rng.shuffle(edit free)
  while free.pop() is some(port) {
    if free.last() is some(other) and other.part != port.part and rng.chance(0.75) {
      railway.links[port] = other
      railway.links[other] = port
      _ = free.pop()
    } else {
      railway.ends[port] = ["buffer", "boundary", "trap", "exit"][rng.below(4)]
    }
  }

  railway.merge_some_sections(edit rng)
  railway.add_signals(edit rng)
  railway
}

fn Railway.merge_some_sections(edit self, edit rng: random.Rng) {
  for part in 0..@parts.size {
    other = @links.get(Port { part, number: 0 }) else continue
    if other.part < part and rng.chance(0.3) { @parts[part].section = @parts[other.part].section }
  }
}

fn Railway.add_signals(edit self, edit rng: random.Rng) {
  for port, end in @ends {
    if end is "buffer" | "boundary" and rng.chance(0.9) { @signals[port] = 10 * rng.below(5) }
  }

  for port, other in @links {
    is_edge = @parts[port.part].section != @parts[other.part].section
    if is_edge and rng.chance(0.4) { @signals[port] = 10 * rng.below(5) }
  }
}

pub fn signal_name(port: Port) -> Text { "S{port.part}.{port.number}" }
pub fn Railway.section(self, part: Int) -> Text { "T{@parts[part].section}" }

pub fn Railway.joint(self, port: Port) -> Text {
  first = if @links.get(port) is some(other) and other.part < port.part { other } else { port }
  "j{first.part}.{first.number}"
}

pub fn Railway.text(self) -> Text {
  var text = ""
  for id, part in @parts {
    at = List.filled_by(part.ports, number => @joint(Port { part: id, number }))
    section = @section(id)
    [one, two] = part.lengths
    text.add(match part.ports {
      2 => "track {section} from {at[0]} to {at[1]} {one}\n"
      3 => "points P{id} in {section} toe {at[0]} normal {at[1]} {one} reverse {at[2]} {two}\n"
      else => "crossing {section} from {at[0]} to {at[1]} {one} and {at[2]} to {at[3]} {two}\n"
    })
  }

  for port, end in @ends { text.add("{end} {@joint(port)}\n") }
  for port, overlap in @signals {
    text.add("signal {signal_name(port)} at {@joint(port)} into {@section(port.part)}")
    text.add(" overlap {overlap}\n")
  }

  text
}

// Every way to set all of the points. A setting is the parts whose points are reversed.
pub fn Railway.settings(self) -> List<List<Int>> {
  var all: List<List<Int>> = [[]]
  for id, part in @parts {
    if part.ports == 3 { all.append(all.map(setting => copy setting + [id])) }
  }

  all
}

// A vehicle runs through trailing points, whichever way they're set.
pub fn Railway.pass(self, setting: [Int], entered: Port) -> Pass {
  to = match (@parts[entered.part].ports, entered.number) {
    (3, 0) => if setting.has(entered.part) { 2 } else { 1 }
    (3, _) => 0
    (_, number) => number ^ 1
  }

  Pass { part: entered.part, from: entered.number, to }
}

pub fn Pass.way_out(self) -> Port { Port { part: @part, number: @to } }
fn Pass.is_second_way(self) -> Bool { max(@from, @to) >= 2 }

pub fn Railway.length(self, pass: Pass) -> Int {
  @parts[pass.part].lengths[if pass.is_second_way() { 1 } else { 0 }]
}

// The word in a control table that locks the points for this pass.
pub fn Railway.lock(self, pass: Pass) -> Text? {
  if @parts[pass.part].ports != 3 { return none }
  "P{pass.part}={if pass.is_second_way() { "reverse" } else { "normal" }}"
}

// A train's run from a signal to the end of its overlap.
pub data Run { entry: Text, exit: Text, route: List<Pass>, overlap: List<Pass> = [] }

pub fn Run.passes(self) -> List<Pass> { @route + @overlap }

// What happens when a train is sent from each signal and each end, in every setting of the points.
pub data Traffic {
  runs: List<Run> = [],
  shortfalls: Map<Run, Text> = Map(),  // What's wrong with a run's overlap.
  strays: Set<Text> = Set(),           // A sentence about each train whose way is in no route.
  visited: Set<Port> = Set(),          // The ports that any train ran through.
}

pub fn Railway.traffic(self) -> Traffic {
  var traffic = Traffic {}
  for setting in @settings() {
    for signal, _ in @signals { traffic.drive(self, setting, signal) }
  }

  for end in @ways_in() { traffic.come_in(self, end) }
  traffic
}

// The ends that a vehicle can come from.
pub fn Railway.ways_in(self) -> List<Port> {
  @ends.keys().filter(port => @ends[port] is "buffer" | "boundary")
}

fn Traffic.drive(edit self, railway: Railway, setting: [Int], signal: Port) {
  var run = Run { entry: signal_name(signal), exit: "", route: [] }, at = signal
  while run.route.is_empty() or not railway.signals.has(at) {
    if run.route.any(pass => pass.part == at.part) {
      section = railway.section(at.part)
      @strays.add("a train from {run.entry} comes back to {section} without meeting a signal")
      return
    }

    pass = railway.pass(setting, at)
    run.route.push(pass)
    @visited.extend([at, pass.way_out()])
    if railway.ends.get(pass.way_out()) is some(end) {
      if end != "trap" {
        @runs.push_unique(Run { ..run, exit: railway.joint(pass.way_out()) })
      }

      return
    }

    at = railway.links[pass.way_out()]
  }

  run.exit = signal_name(at)
  if run.overrun(railway, setting, at) is some(shortfall) { @shortfalls[run] = shortfall }
  @runs.push_unique(run)
}

// Returns what's wrong, if the layout can't provide the overlap.
fn Run.overrun(edit self, railway: Railway, setting: [Int], signal: Port) -> Text? {
  var at = signal, left = railway.signals[signal]
  while left > 0
      or (@overlap.last() is some(last)
        and railway.section(last.part) == railway.section(at.part)) {
    if @passes().any(pass => pass.part == at.part) {
      return "comes back to {railway.section(at.part)}, which the train has already run over"
    }

    pass = railway.pass(setting, at)
    @overlap.push(pass)
    left -= railway.length(pass)
    if railway.ends.get(pass.way_out()) is some(end) {
      if left <= 0 or end is "buffer" | "trap" { return none }
      return "needs {left} m of track beyond {railway.joint(pass.way_out())}"
    }

    at = railway.links[pass.way_out()]
  }

  none
}

// Until it meets a signal, a train from an end may only run over plain track.
fn Traffic.come_in(edit self, railway: Railway, end: Port) {
  var at = end
  while not railway.signals.has(at) {
    if railway.parts[at.part].ports == 2 {
      way_out = railway.pass([], at).way_out()
      @visited.extend([at, way_out])
      if railway.links.get(way_out) is some(next) {
        at = next
        continue
      }
    }

    section = railway.section(at.part)
    @strays.add("a train from {railway.joint(end)} gets to {section} without meeting a signal")
    return
  }
}

// How a report names a run's route.
pub fn Traffic.title(self, railway: Railway, run: Run) -> Text {
  has_twin = @runs.any(
    other => other.entry == run.entry and other.exit == run.exit and other.route != run.route
  )
  via = run.route.filter(pass => pass.from == 0).filter_map(pass => railway.lock(pass))
  "{run.entry} to {run.exit}" + if has_twin { " via {via.join(" ")}" } else { "" }
}

// What a report has to say about the layout.
pub fn Traffic.gaps(self, railway: Railway) -> Set<Text> {
  var gaps = copy @strays
  for run, shortfall in @shortfalls {
    gaps.add("the overlap of {@title(railway, run)} {shortfall}")
  }

  for run in @runs {
    for end, spot in railway.flank(run).open_ends {
      side = "the side of {@title(railway, run)} at {spot.section}"
      gaps.add("nothing can stop a vehicle from {end} running into {side}")
    }
  }

  for signal in railway.signals.keys().map(signal_name) {
    if not @runs.any(run => run.entry == signal) { gaps.add("no route starts at {signal}") }
  }

  for port in railway.links.keys() + railway.ends.keys() {
    is_leg = railway.parts[port.part].ports == 3 and port.number > 0
    if not @visited.has(port) and not (is_leg and railway.ends.get(port) == "trap") {
      gaps.add("no route or approach runs over all of {railway.section(port.part)}")
    }
  }

  gaps
}

// Whether a vehicle that starts at one of `starts` can run into the side of a run, when the points
// obey `locks`, and it stops at nothing but the signals in `held`.
pub fn Railway.can_hit_side(self, run: Run, starts: [Port], locks: [Text], held: [Text]) -> Bool {
  @settings().any(setting => {
    obeys_locks = every part in 0..@parts.size {
      not locks.has("P{part}={if setting.has(part) { "normal" } else { "reverse" }}")
    }

    obeys_locks and starts.any(start => @side_hit(run.passes(), setting, start, held) is not none)
  })
}

// Returns the position in the path at which a vehicle runs into its side, if it does.
fn Railway.side_hit(self, path: [Pass], setting: [Int], start: Port, held: [Text]) -> Int? {
  var at = start
  for _ in 0..4 * @parts.size {
    if held.has(signal_name(at)) { return none }
    if path.find_where(pass => pass.part == at.part) is some(hit) {
      return if at.number == path[hit].from or at.number == path[hit].to { none } else { hit }
    }

    at = try @links.get(@pass(setting, at).way_out())
  }

  none  // It's going round in circles.
}

// The part of a run, "route" or "overlap", and the section there.
pub data Spot { part: Text, section: Text }

pub fn Railway.spot(self, run: Run, at: Int) -> Spot {
  part = if at < run.route.size { "route" } else { "overlap" }
  Spot { part, section: @section(run.passes()[at].part) }
}

// If no setting of the points saves a run's side from this vehicle, returns the furthest spot along
// the run that it can hit.
fn Railway.certain_hit(self, run: Run, start: Port, held: [Text]) -> Spot? {
  path = run.passes()
  var furthest = 0
  for setting in @settings() {
    furthest = max(furthest, try @side_hit(path, setting, start, held))
  }

  @spot(run, furthest)
}

// The last chances to stop a vehicle from hitting a run's side, each with the spot that it would
// hit.
pub data Flank {
  holds: Map<Text, Spot> = Map(),
  locks: Map<Text, Spot> = Map(),
  open_ends: Map<Text, Spot> = Map(),  // From these, there's no chance at all.
}

// This drives vehicles toward the run, where the checker searches outward from it.
pub fn Railway.flank(self, run: Run) -> Flank {
  var flank = Flank {}
  signals = @signals.keys().map(signal_name)
  for port, _ in @signals {
    name = signal_name(port)
    if @certain_hit(run, port, signals.filter(other => other != name)) is some(spot) {
      flank.holds[name] = spot
    }
  }

  for part in 0..@parts.size {
    if @parts[part].ports != 3 or run.passes().any(pass => pass.part == part) { continue }
    by_leg = [1, 2].map(number => @certain_hit(run, try @links.get(Port { part, number }), signals))
    if by_leg is [some(spot), none] { flank.locks["P{part}=reverse"] = spot }
    if by_leg is [none, some(spot)] { flank.locks["P{part}=normal"] = spot }
  }

  for end in @ways_in() {
    if @certain_hit(run, end, signals) is some(spot) { flank.open_ends[@joint(end)] = spot }
  }

  flank
}
