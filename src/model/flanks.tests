// Drives vehicles toward a train's run on a model railway, to find what protects its flanks.
import ./railway { Pass, Port, Railway, Run, Spot, settings_of, signal_name }

// Whether a vehicle that starts at one of `starts` can run into the side of a run, when the points
// obey the run, the clamps and `locks`, and it stops at nothing but the signals in `held`.
pub fn can_hit_side(
  railway: Railway,
  run: Run,
  starts: [Port],
  locks: [Text],
  held: [Text],
) -> Bool {
  all_locks = railway.locks_of(run) + locks
  possible = railway.settings().filter(setting => {
    railway.points().all(part => not all_locks.has(railway.lock_words(part, not setting.has(part))))
  })

  expect not possible.is_empty()  // Nothing is needed both ways, or against a clamp.
  possible.any(
    setting => starts.any(start => railway.side_hit(run.passes(), setting, start, held) is not none)
  )
}

// All that's fixed while a train makes the run.
fn Railway.locks_of(self, run: Run) -> List<Text> {
  run.passes().filter_map(pass => @lock(pass)) + @clamp_locks()
}

// The port by which a vehicle first gets onto the path, if it does.
fn Railway.way_onto(self, path: [Pass], setting: [Int], start: Port, held: [Text]) -> Port? {
  var at = start
  for _ in 0..4 * @parts.size {
    if held.has(signal_name(at)) { return none }
    if path.any(pass => pass.part == at.part) { return at }
    at = try @links.get(@pass(setting, at).way_out())
  }

  none  // It's going round in circles.
}

// Returns the position in the path at which a vehicle runs into its side, if it does.
fn Railway.side_hit(self, path: [Pass], setting: [Int], start: Port, held: [Text]) -> Int? {
  at = try @way_onto(path, setting, start, held)
  path.find_where(pass => pass.part == at.part and at.number != pass.from and at.number != pass.to)
}

// Whether a row that set these points for this leg would aim a vehicle head-on at the run. The
// vehicle stops at any signal that faces it. If the run or a clamp sets them, no row does the
// aiming.
pub fn aims_head_on(railway: Railway, run: Run, leg: Port) -> Bool {
  start = railway.links.get(leg) else return false
  grip = railway.grip(run, Set())
  path = run.passes()
  signals = railway.signals.keys().map(signal_name)
  grip.free.has(leg.part) and settings_of(grip.free).any(setting => {
    railway.way_onto(path, grip.reversed + setting, start, signals) == path[path.size - 1].way_out()
  })
}

// The points that are off a run, by who decides which way they lie.
data Grip {
  // The run or a clamp keeps them reverse. Those that are kept normal aren't listed.
  reversed: List<Int> = [],
  free: List<Int> = [],      // Each can be set to save the run.
  given_up: List<Int> = [],  // They may lie either way.
}

fn Railway.grip(self, run: Run, given_up: Set<Text>) -> Grip {
  var grip = Grip {}
  locks = @locks_of(run)
  for part in @points() {
    if locks.has(@lock_words(part, true)) {
      grip.reversed.push(part)
    } else if given_up.has(@lever(part)) {
      grip.given_up.push(part)
    } else if not locks.has(@lock_words(part, false)) {
      grip.free.push(part)
    }
  }

  grip
}

// Whether no setting of the free points saves a run's side from this vehicle.
fn Railway.is_certain_hit(self, run: Run, grip: Grip, start: Port, held: [Text]) -> Bool {
  path = run.passes()
  settings_of(grip.free).all(ours => settings_of(grip.given_up).any(others => {
    @side_hit(path, grip.reversed + ours + others, start, held) is not none
  }))
}

// The furthest spot along a run that a vehicle can hit, with the points that guard it set.
fn Railway.furthest_hit(
  self,
  run: Run,
  grip: Grip,
  guards: Map<Int, Bool>,
  start: Port,
  held: [Text],
) -> Spot {
  path = run.passes()
  reversed = grip.reversed + guards.keys().filter(part => guards[part])
  loose = grip.given_up + grip.free.filter(part => not guards.has(part))
  hits = settings_of(loose).filter_map(setting => @side_hit(path, reversed + setting, start, held))
  @spot(run, hits.max() else panic("the vehicle can hit the run"))
}

// The points with just one leg from which a hit is certain, and that can be set for the other. Each
// has whether it's then reversed.
fn Railway.diverting_points(self, run: Run, grip: Grip) -> Map<Int, Bool> {
  var guards = Map<Int, Bool>()
  signals = @signals.keys().map(signal_name)
  for part in @points() {
    if grip.given_up.has(part) or run.passes().any(pass => pass.part == part) { continue }
    by_leg = [1, 2].map(number => {
      @links.get(Port { part, number }) is some(start)
        and @is_certain_hit(run, grip, start, signals)
    })

    can_be_set = grip.free.has(part) or grip.reversed.has(part) == by_leg[0]
    if by_leg[0] != by_leg[1] and can_be_set { guards[part] = by_leg[0] }
  }

  guards
}

// The same, but points that would aim a vehicle head-on are given up, until there are no more.
fn Railway.guarding_points(self, run: Run, edit grip: Grip) -> Map<Int, Bool> {
  loop {
    guards = @diverting_points(run, grip)
    aiming = guards.keys().filter(part => {
      aims_head_on(self, run, Port { part, number: if guards[part] { 2 } else { 1 } })
    })

    if aiming.is_empty() { return guards }
    grip.free.retain(part => not aiming.has(part))
    grip.given_up.extend(aiming)
  }
}

// The groups that flank protection alone would need both ways, each with the round that finds it.
pub fn groups_given_up(railway: Railway, run: Run) -> Map<Text, Int> {
  var rounds = Map<Text, Int>(), round = 1
  while not railway.groups.is_empty() {
    var grip = railway.grip(run, Set.of(rounds.keys()))
    guards = railway.guarding_points(run, edit grip)
    opposed = guards.keys().filter(one => guards.any((other, is_reversed) => {
      railway.lever(other) == railway.lever(one) and is_reversed != guards[one]
    }))

    if opposed.is_empty() { break }
    for part in opposed { rounds[railway.lever(part)] = round }
    round += 1
  }

  rounds
}

// The last chances to stop a vehicle from hitting a run's side, each with the spot that it would
// hit.
pub data Flank {
  holds: Map<Text, Spot> = Map(),
  locks: Map<(Text, Spot), Int> = Map(),  // With the number of ends that guard that spot.
  open_ends: Map<Text, Spot> = Map(),     // From these, there's no chance at all.
}

// This drives vehicles toward the run, where the checker searches outward from it.
pub fn of_run(railway: Railway, run: Run) -> Flank {
  var flank = Flank {}
  var grip = railway.grip(run, Set.of(groups_given_up(railway, run).keys()))
  guards = railway.guarding_points(run, edit grip)
  signals = railway.signals.keys().map(signal_name)
  for port, _ in railway.signals {
    name = signal_name(port)
    others = signals.filter(other => other != name)
    if railway.is_certain_hit(run, grip, port, others) {
      flank.holds[name] = railway.furthest_hit(run, grip, guards, port, others)
    }
  }

  for part, is_reversed in guards {
    start = railway.links[Port { part, number: if is_reversed { 1 } else { 2 } }]
    spot = railway.furthest_hit(run, grip, guards, start, signals)
    flank.locks.increment((railway.lock_words(part, is_reversed), spot))
  }

  for end in railway.ways_in() {
    if railway.is_certain_hit(run, grip, end, signals) {
      flank.open_ends[railway.joint(end)] = railway.furthest_hit(run, grip, guards, end, signals)
    }
  }

  flank
}
