// A model of a railway for tests, which shares nothing with the checker. It makes up a layout, and
// moves a vehicle over it one piece at a time, with the points in a given setting.
import random

// Ports are numbered 0 and 1 on plain track. On points, 0 is the toe, 1 normal and 2 reverse. A
// crossing joins 0 to 1, and 2 to 3.
pub data Port { part: Int, number: Int }

pub data Part { ports: Int, section: Int, lengths: [Int; 2] }

pub data Railway {
  parts: List<Part> = [],
  links: Map<Port, Port> = Map(),
  ends: Map<Port, Text> = Map(),
  signals: Map<Port, Int> = Map(),  // At the port that a signal lets trains into, its overlap.
  groups: Map<Int, Text> = Map(),   // For each part that's an end of a group, the group's name.
  clamps: Map<Text, Bool> = Map(),  // For each lever that's clamped, whether it lies reversed.
}

// A vehicle's way over one part.
pub data Pass { part: Int, from: Int, to: Int }

// Tests take 250 seeds to a batch. The layouts of the later batches have groups, and more points.
// Those of the last have clamps, and half of them have groups.
pub const plain_batches = 12
const unclamped_batches = 24
pub const all_batches = 32

pub fn made_up(seed: Int) -> Railway {
  var rng = random.new(seed)
  if seed < 250 * plain_batches { return tangle(edit rng, [2, 2, 2, 3, 3, 3, 4]) }

  var railway = if seed % 2 == 0 { yard(edit rng) } else { tangle(edit rng, [2, 3, 3, 3, 3, 3, 4]) }
  has_clamps = seed >= 250 * unclamped_batches
  if not has_clamps or rng.chance(0.5) { railway.add_groups(edit rng) }
  if has_clamps { railway.add_clamps(edit rng) }
  railway
}

// Joins up parts at random. Each has one of the given numbers of ports.
fn tangle(edit rng: random.Rng, kinds: [Int]) -> Railway {
  var railway = Railway {}, free = List<Port>()
  for _ in 0..2 + rng.below(9) {
    ports = kinds[rng.below(kinds.size)]
    part = railway.add_part(ports, edit rng)
    for number in 0..ports { free.push(Port { part, number }) }
  }

  rng.shuffle(edit free)
  while free.pop() is some(port) {
    if free.last() is some(other) and other.part != port.part and rng.chance(0.75) {
      railway.link(port, other)
      _ = free.pop()
    } else {
      railway.ends[port] = ["buffer", "boundary", "trap", "exit"][rng.below(4)]
    }
  }

  railway.merge_some_sections(edit rng)
  railway.add_signals(edit rng)
  railway
}

// Lays points from west to east, with a signal at each end and few between. It has no loops, so
// it's more often complete than a tangle, and its flanks reach further.
fn yard(edit rng: random.Rng) -> Railway {
  var railway = Railway {}, open = List<Port>(), ends = List<Port>()
  for _ in 0..2 + rng.below(7) {
    part = railway.add_part(3, edit rng)
    is_facing = rng.chance(0.5)
    rng.shuffle(edit open)
    var east = List<Port>()
    for number in 0..3 {
      port = Port { part, number }
      if (number == 0) != is_facing {
        east.push(port)
      } else if rng.chance(0.8) and open.pop() is some(other) {
        railway.link(port, other)
        if rng.chance(0.1) { railway.signals[port] = 10 * rng.below(4) }
      } else {
        ends.push(port)
      }
    }

    open.append(east)
  }

  for port in ends + open {
    railway.ends[port] = "buffer"
    railway.signals[port] = 0
  }

  railway
}

fn Railway.add_part(edit self, ports: Int, edit rng: random.Rng) -> Int {
  part = @parts.size
  lengths = [10 + 10 * rng.below(3), 10 + 10 * rng.below(3)]
  @parts.push(Part { ports, section: part, lengths })
  part
}

fn Railway.link(edit self, one: Port, other: Port) {
  @links[one] = other
  @links[other] = one
}

fn Railway.add_groups(edit self, edit rng: random.Rng) {
  var points = @points()
  rng.shuffle(edit points)
  for number, ends in points.chunks(2 + rng.below(3)).list() {
    if ends.size < 2 or (number > 0 and rng.chance(0.2)) { continue }
    for part in ends { @groups[part] = "G{number}" }
  }
}

fn Railway.add_clamps(edit self, edit rng: random.Rng) {
  var points = @points()
  rng.shuffle(edit points)
  for part in points.first_items(1 + rng.below(3)) { @clamps[@lever(part)] = rng.chance(0.5) }
}

fn Railway.points(self) -> List<Int> {
  List.filled_by(@parts.size, part => part).filter(part => @parts[part].ports == 3)
}

// The name that a set of points is worked by.
fn Railway.lever(self, part: Int) -> Text { @groups.get(part) else "P{part}" }

fn Railway.merge_some_sections(edit self, edit rng: random.Rng) {
  for part in 0..@parts.size {
    other = @links.get(Port { part, number: 0 }) else continue
    if other.part < part and rng.chance(0.3) { @parts[part].section = @parts[other.part].section }
  }
}

fn Railway.add_signals(edit self, edit rng: random.Rng) {
  for port, end in @ends {
    if end is "buffer" | "boundary" and rng.chance(0.9) { @signals[port] = 10 * rng.below(5) }
  }

  for port, other in @links {
    is_edge = @parts[port.part].section != @parts[other.part].section
    if is_edge and rng.chance(0.4) { @signals[port] = 10 * rng.below(5) }
  }
}

pub fn signal_name(port: Port) -> Text { "S{port.part}.{port.number}" }
pub fn Railway.section(self, part: Int) -> Text { "T{@parts[part].section}" }

pub fn Railway.joint(self, port: Port) -> Text {
  first = if @links.get(port) is some(other) and other.part < port.part { other } else { port }
  "j{first.part}.{first.number}"
}

pub fn Railway.text(self) -> Text {
  var text = ""
  for id, part in @parts {
    at = List.filled_by(part.ports, number => @joint(Port { part: id, number }))
    section = @section(id)
    [one, two] = part.lengths
    text.add(match part.ports {
      2 => "track {section} from {at[0]} to {at[1]} {one}\n"
      3 => "points P{id} in {section} toe {at[0]} normal {at[1]} {one} reverse {at[2]} {two}\n"
      else => "crossing {section} from {at[0]} to {at[1]} {one} and {at[2]} to {at[3]} {two}\n"
    })
  }

  for port, end in @ends { text.add("{end} {@joint(port)}\n") }
  for port, overlap in @signals {
    text.add("signal {signal_name(port)} at {@joint(port)} into {@section(port.part)}")
    text.add(" overlap {overlap}\n")
  }

  for name, ends in @groups.keys().group_by(part => @lever(part)) {
    text.add("coupled {name} {ends.map(part => "P{part}").join(" ")}\n")
  }

  for lever, is_reversed in @clamps { text.add("clamped {lever} {position(is_reversed)}\n") }
  text
}

fn position(is_reversed: Bool) -> Str {
  if is_reversed { "reverse" } else { "normal" }
}

// The locks that the clamps stand in for.
pub fn Railway.clamp_locks(self) -> List<Text> {
  @clamps.map((lever, is_reversed) => "{lever}={position(is_reversed)}")
}

fn Railway.is_against_clamp(self, pass: Pass) -> Bool {
  @clamps.get(@lever(pass.part)) is some(is_reversed) and is_reversed != pass.is_second_way()
}

// Every way to set these points, each by itself. A setting is the parts whose points are reversed.
fn settings_of(parts: [Int]) -> List<List<Int>> {
  var all: List<List<Int>> = [[]]
  for part in parts { all.append(all.map(setting => copy setting + [part])) }
  all
}

// Every way to set all of the points, with each group's ends moving together and the clamps off.
fn Railway.settings(self) -> List<List<Int>> {
  var all: List<List<Int>> = [[]]
  for _, ends in @points().group_by(part => @lever(part)) {
    all.append(all.map(setting => copy setting + ends))
  }

  all
}

// Whether there's a setting in which all of these passes have their points lying for them.
fn Railway.can_set(self, passes: [Pass]) -> Bool {
  @groups.is_empty() or @settings().any(setting => passes.all(pass => {
    @parts[pass.part].ports != 3 or setting.has(pass.part) == pass.is_second_way()
  }))
}

// A vehicle runs through trailing points, whichever way they're set.
pub fn Railway.pass(self, setting: [Int], entered: Port) -> Pass {
  to = match (@parts[entered.part].ports, entered.number) {
    (3, 0) => if setting.has(entered.part) { 2 } else { 1 }
    (3, _) => 0
    (_, number) => number ^ 1
  }

  Pass { part: entered.part, from: entered.number, to }
}

pub fn Pass.way_out(self) -> Port { Port { part: @part, number: @to } }
fn Pass.is_second_way(self) -> Bool { max(@from, @to) >= 2 }

pub fn Railway.length(self, pass: Pass) -> Int {
  @parts[pass.part].lengths[if pass.is_second_way() { 1 } else { 0 }]
}

// The word in a control table that locks the points for this pass.
pub fn Railway.lock(self, pass: Pass) -> Text? {
  if @parts[pass.part].ports != 3 { return none }
  @lock_words(pass.part, pass.is_second_way())
}

fn Railway.lock_words(self, part: Int, is_reversed: Bool) -> Text {
  "{@lever(part)}={position(is_reversed)}"
}

// A train's run from a signal to the end of its overlap.
pub data Run { entry: Text, exit: Text, route: List<Pass>, overlap: List<Pass> = [] }

pub fn Run.passes(self) -> List<Pass> { @route + @overlap }

// What happens when a train is sent from each signal and each end, in every setting of the points.
pub data Traffic {
  runs: List<Run> = [],
  shortfalls: Map<Run, Text> = Map(),  // What's wrong with a run's overlap.
  strays: Set<Text> = Set(),  // A sentence about each train whose way is in no route.
  visited: Set<Port> = Set(),  // The ports that any train ran through.
  routed: Set<Text> = Set(),  // The signals that would have a route if nothing were clamped.
  cut_short: Set<Run> = Set(),  // Runs whose overlap comes to points that can't be set for it.
}

pub fn Railway.traffic(self) -> Traffic {
  var traffic = Traffic {}

  // Each end is tried both ways by itself, so that ways that can't be set are met too.
  for setting in settings_of(@points()) {
    for signal, _ in @signals { traffic.drive(self, setting, signal) }
  }

  whole = traffic.runs.filter(run => not traffic.cut_short.has(run))
  dropped = traffic.cut_short.filter(run => whole.any(other => other.route == run.route))
  traffic.runs.retain(run => not dropped.has(run))
  traffic.shortfalls.retain((run, _) => not dropped.has(run))

  for end in @ways_in() { traffic.come_in(self, end) }
  traffic
}

// The ends that a vehicle can come from.
pub fn Railway.ways_in(self) -> List<Port> {
  @ends.keys().filter(port => @ends[port] is "buffer" | "boundary")
}

fn Traffic.drive(edit self, railway: Railway, setting: [Int], signal: Port) {
  var run = Run { entry: signal_name(signal), exit: "", route: [] }, at = signal
  while run.route.is_empty() or not railway.signals.has(at) {
    if run.route.any(pass => pass.part == at.part) {
      section = railway.section(at.part)
      @strays.add("a train from {run.entry} comes back to {section} without meeting a signal")
      @visit(run.route)
      return
    }

    pass = railway.pass(setting, at)
    run.route.push(pass)
    if not railway.can_set(run.route) { return }
    if railway.ends.get(pass.way_out()) is some(end) {
      @visit(run.route)
      if end != "trap" and @admit(railway, run) {
        @runs.push_unique(Run { ..run, exit: railway.joint(pass.way_out()) })
      }

      return
    }

    at = railway.links[pass.way_out()]
  }

  @visit(run.route)
  if not @admit(railway, run) { return }

  run.exit = signal_name(at)
  if run.overrun(railway, setting, at) is some(shortfall) {
    @shortfalls[run] = shortfall
    if shortfall.ends_with("both ways") or shortfall.contains("is clamped") { @cut_short.add(run) }
  }

  @runs.push_unique(run)
}

// Notes that the run's signal leads somewhere, and returns whether the clamps allow its route.
fn Traffic.admit(edit self, railway: Railway, run: Run) -> Bool {
  @routed.add(run.entry)
  not run.route.any(pass => railway.is_against_clamp(pass))
}

fn Traffic.visit(edit self, passes: [Pass]) {
  for pass in passes {
    @visited.extend([Port { part: pass.part, number: pass.from }, pass.way_out()])
  }
}

// Returns what's wrong, if the layout can't provide the overlap.
fn Run.overrun(edit self, railway: Railway, setting: [Int], signal: Port) -> Text? {
  var at = signal, left = railway.signals[signal]
  while left > 0
      or (@overlap.last() is some(last)
        and railway.section(last.part) == railway.section(at.part)) {
    if @passes().any(pass => pass.part == at.part) {
      return "comes back to {railway.section(at.part)}, which the train has already run over"
    }

    pass = railway.pass(setting, at)
    if railway.is_against_clamp(pass) {
      needed = railway.lock_words(at.part, pass.is_second_way())
      clamp = "{railway.lever(at.part)} is clamped {position(not pass.is_second_way())}"
      return "needs {needed}, but {clamp}"
    }

    if not railway.can_set(@passes() + [pass]) { return "needs {railway.lever(at.part)} both ways" }
    @overlap.push(pass)
    left -= railway.length(pass)
    if railway.ends.get(pass.way_out()) is some(end) {
      if left <= 0 or end is "buffer" | "trap" { return none }
      return "needs {left} m of track beyond {railway.joint(pass.way_out())}"
    }

    at = railway.links[pass.way_out()]
  }

  none
}

// Until it meets a signal, a train from an end may only run over plain track.
fn Traffic.come_in(edit self, railway: Railway, end: Port) {
  var at = end
  while not railway.signals.has(at) {
    if railway.parts[at.part].ports == 2 {
      way_out = railway.pass([], at).way_out()
      @visited.extend([at, way_out])
      if railway.links.get(way_out) is some(next) {
        at = next
        continue
      }
    }

    section = railway.section(at.part)
    @strays.add("a train from {railway.joint(end)} gets to {section} without meeting a signal")
    return
  }
}

// The passes of a run's overlap at which another run over the same route goes the other way.
pub fn Traffic.forks(self, run: Run) -> List<Pass> {
  others = @runs.filter(other => other.route == run.route)
  others.filter_map(other => {
    for at in 0..min(run.overlap.size, other.overlap.size) {
      if run.overlap[at] != other.overlap[at] { return run.overlap[at] }
    }

    none
  })
}

// How a report names a run's route.
pub fn Traffic.title(self, railway: Railway, run: Run) -> Text {
  has_twin = @runs.any(
    other => other.entry == run.entry and other.exit == run.exit and other.route != run.route
  )
  via = Set.of(run.route.filter(pass => pass.from == 0).filter_map(pass => railway.lock(pass)))
    .keys()
  "{run.entry} to {run.exit}" + if has_twin { " via {via.join(" ")}" } else { "" }
}

// What a report has to say about the layout.
pub fn Traffic.gaps(self, railway: Railway) -> Set<Text> {
  var gaps = copy @strays
  for run, shortfall in @shortfalls {
    gaps.add("the overlap of {@title(railway, run)} {shortfall}")
  }

  for run in @runs {
    for end, spot in railway.flank(run).open_ends {
      side = "the side of {@title(railway, run)} at {spot.section}"
      gaps.add("nothing can stop a vehicle from {end} running into {side}")
    }
  }

  for signal in railway.signals.keys().map(signal_name) {
    if not @routed.has(signal) { gaps.add("no route starts at {signal}") }
  }

  run_offs = railway.points().flat_map(part => {
    [1, 2].flat_map(number => railway.run_off(Port { part, number }))
  })

  for port in railway.links.keys() + railway.ends.keys() {
    if not @visited.has(port) and not run_offs.has(port) {
      gaps.add("no route or approach runs over all of {railway.section(port.part)}")
    }
  }

  gaps
}

// The ports that a runaway goes through from a leg of points, if plain track takes it to a trap.
fn Railway.run_off(self, leg: Port) -> List<Port> {
  var ports: List<Port> = [leg], way_out = leg
  while @links.get(way_out) is some(next) and @parts[next.part].ports == 2 {
    way_out = @pass([], next).way_out()
    ports.extend([next, way_out])
  }

  if @ends.get(way_out) == "trap" { ports } else { [] }
}

// Whether a vehicle that starts at one of `starts` can run into the side of a run, when the points
// obey the run, the clamps and `locks`, and it stops at nothing but the signals in `held`.
pub fn Railway.can_hit_side(self, run: Run, starts: [Port], locks: [Text], held: [Text]) -> Bool {
  all_locks = @locks_of(run) + locks
  possible = @settings().filter(setting => {
    @points().all(part => not all_locks.has(@lock_words(part, not setting.has(part))))
  })

  expect not possible.is_empty()  // Nothing is needed both ways, or against a clamp.
  possible.any(
    setting => starts.any(start => @side_hit(run.passes(), setting, start, held) is not none)
  )
}

// All that's fixed while a train makes the run.
fn Railway.locks_of(self, run: Run) -> List<Text> {
  run.passes().filter_map(pass => @lock(pass)) + @clamp_locks()
}

// The port by which a vehicle first gets onto the path, if it does.
fn Railway.way_onto(self, path: [Pass], setting: [Int], start: Port, held: [Text]) -> Port? {
  var at = start
  for _ in 0..4 * @parts.size {
    if held.has(signal_name(at)) { return none }
    if path.any(pass => pass.part == at.part) { return at }
    at = try @links.get(@pass(setting, at).way_out())
  }

  none  // It's going round in circles.
}

// Returns the position in the path at which a vehicle runs into its side, if it does.
fn Railway.side_hit(self, path: [Pass], setting: [Int], start: Port, held: [Text]) -> Int? {
  at = try @way_onto(path, setting, start, held)
  path.find_where(pass => pass.part == at.part and at.number != pass.from and at.number != pass.to)
}

// Whether a row that set these points for this leg would aim a vehicle head-on at the run. The
// vehicle stops at any signal that faces it. If the run or a clamp sets them, no row does the
// aiming.
pub fn Railway.aims_head_on(self, run: Run, leg: Port) -> Bool {
  start = @links.get(leg) else return false
  grip = @grip(run, Set())
  path = run.passes()
  signals = @signals.keys().map(signal_name)
  grip.free.has(leg.part) and settings_of(grip.free).any(setting => {
    @way_onto(path, grip.reversed + setting, start, signals) == path[path.size - 1].way_out()
  })
}

// The part of a run, "route" or "overlap", and the section there.
pub data Spot { part: Text, section: Text }

pub fn Railway.spot(self, run: Run, at: Int) -> Spot {
  part = if at < run.route.size { "route" } else { "overlap" }
  Spot { part, section: @section(run.passes()[at].part) }
}

// The points that are off a run, by who decides which way they lie.
data Grip {
  // The run or a clamp keeps them reverse. Those that are kept normal aren't listed.
  reversed: List<Int> = [],
  free: List<Int> = [],      // Each can be set to save the run.
  given_up: List<Int> = [],  // They may lie either way.
}

fn Railway.grip(self, run: Run, given_up: Set<Text>) -> Grip {
  var grip = Grip {}
  locks = @locks_of(run)
  for part in @points() {
    if locks.has(@lock_words(part, true)) {
      grip.reversed.push(part)
    } else if given_up.has(@lever(part)) {
      grip.given_up.push(part)
    } else if not locks.has(@lock_words(part, false)) {
      grip.free.push(part)
    }
  }

  grip
}

// Whether no setting of the free points saves a run's side from this vehicle.
fn Railway.is_certain_hit(self, run: Run, grip: Grip, start: Port, held: [Text]) -> Bool {
  path = run.passes()
  settings_of(grip.free).all(ours => settings_of(grip.given_up).any(others => {
    @side_hit(path, grip.reversed + ours + others, start, held) is not none
  }))
}

// The furthest spot along a run that a vehicle can hit, with the points that guard it set.
fn Railway.furthest_hit(
  self,
  run: Run,
  grip: Grip,
  guards: Map<Int, Bool>,
  start: Port,
  held: [Text],
) -> Spot {
  path = run.passes()
  reversed = grip.reversed + guards.keys().filter(part => guards[part])
  loose = grip.given_up + grip.free.filter(part => not guards.has(part))
  hits = settings_of(loose).filter_map(setting => @side_hit(path, reversed + setting, start, held))
  @spot(run, hits.max() else panic("the vehicle can hit the run"))
}

// The points with just one leg from which a hit is certain, and that can be set for the other. Each
// has whether it's then reversed.
fn Railway.diverting_points(self, run: Run, grip: Grip) -> Map<Int, Bool> {
  var guards = Map<Int, Bool>()
  signals = @signals.keys().map(signal_name)
  for part in @points() {
    if grip.given_up.has(part) or run.passes().any(pass => pass.part == part) { continue }
    by_leg = [1, 2].map(number => {
      @links.get(Port { part, number }) is some(start)
        and @is_certain_hit(run, grip, start, signals)
    })

    can_be_set = grip.free.has(part) or grip.reversed.has(part) == by_leg[0]
    if by_leg[0] != by_leg[1] and can_be_set { guards[part] = by_leg[0] }
  }

  guards
}

// The same, but points that would aim a vehicle head-on are given up, until there are no more.
fn Railway.guarding_points(self, run: Run, edit grip: Grip) -> Map<Int, Bool> {
  loop {
    guards = @diverting_points(run, grip)
    aiming = guards.keys().filter(part => {
      @aims_head_on(run, Port { part, number: if guards[part] { 2 } else { 1 } })
    })

    if aiming.is_empty() { return guards }
    grip.free.retain(part => not aiming.has(part))
    grip.given_up.extend(aiming)
  }
}

// The groups that flank protection alone would need both ways, each with the round that finds it.
pub fn Railway.given_up(self, run: Run) -> Map<Text, Int> {
  var rounds = Map<Text, Int>(), round = 1
  while not @groups.is_empty() {
    var grip = @grip(run, Set.of(rounds.keys()))
    guards = @guarding_points(run, edit grip)
    opposed = guards.keys().filter(one => guards.any((other, is_reversed) => {
      @lever(other) == @lever(one) and is_reversed != guards[one]
    }))

    if opposed.is_empty() { break }
    for part in opposed { rounds[@lever(part)] = round }
    round += 1
  }

  rounds
}

// The last chances to stop a vehicle from hitting a run's side, each with the spot that it would
// hit.
pub data Flank {
  holds: Map<Text, Spot> = Map(),
  locks: Map<(Text, Spot), Int> = Map(),  // With the number of ends that guard that spot.
  open_ends: Map<Text, Spot> = Map(),     // From these, there's no chance at all.
}

// This drives vehicles toward the run, where the checker searches outward from it.
pub fn Railway.flank(self, run: Run) -> Flank {
  var flank = Flank {}
  var grip = @grip(run, Set.of(@given_up(run).keys()))
  guards = @guarding_points(run, edit grip)
  signals = @signals.keys().map(signal_name)
  for port, _ in @signals {
    name = signal_name(port)
    others = signals.filter(other => other != name)
    if @is_certain_hit(run, grip, port, others) {
      flank.holds[name] = @furthest_hit(run, grip, guards, port, others)
    }
  }

  for part, is_reversed in guards {
    start = @links[Port { part, number: if is_reversed { 1 } else { 2 } }]
    spot = @furthest_hit(run, grip, guards, start, signals)
    flank.locks.increment((@lock_words(part, is_reversed), spot))
  }

  for end in @ways_in() {
    if @is_certain_hit(run, grip, end, signals) {
      flank.open_ends[@joint(end)] = @furthest_hit(run, grip, guards, end, signals)
    }
  }

  flank
}
