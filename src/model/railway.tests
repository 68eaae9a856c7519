// A model of a railway for tests, which shares nothing with the checker. A vehicle moves over it
// one part at a time, with the points in a given setting.

// Ports are numbered 0 and 1 on plain track. On points, 0 is the toe, 1 normal and 2 reverse. A
// crossing joins 0 to 1, and 2 to 3.
pub data Port { part: Int, number: Int }

pub data Part { ports: Int, section: Int, lengths: [Int; 2] }

pub data Railway {
  parts: List<Part> = [],
  links: Map<Port, Port> = Map(),
  ends: Map<Port, Text> = Map(),
  signals: Map<Port, Int> = Map(),  // At the port that a signal lets trains into, its overlap.
  groups: Map<Int, Text> = Map(),   // For each part that's an end of a group, the group's name.
  clamps: Map<Text, Bool> = Map(),  // For each lever that's clamped, whether it lies reversed.
}

// A vehicle's way over one part.
pub data Pass { part: Int, from: Int, to: Int }

pub fn Railway.points(self) -> List<Int> {
  List.filled_by(@parts.size, part => part).filter(part => @parts[part].ports == 3)
}

// The name that a set of points is worked by.
pub fn Railway.lever(self, part: Int) -> Text { @groups.get(part) else "P{part}" }

// The ends that a vehicle can come from.
pub fn Railway.ways_in(self) -> List<Port> {
  @ends.keys().filter(port => @ends[port] is "buffer" | "boundary")
}

pub fn signal_name(port: Port) -> Text { "S{port.part}.{port.number}" }
pub fn Railway.section(self, part: Int) -> Text { "T{@parts[part].section}" }

pub fn Railway.joint(self, port: Port) -> Text {
  first = if @links.get(port) is some(other) and other.part < port.part { other } else { port }
  "j{first.part}.{first.number}"
}

pub fn Railway.text(self) -> Text {
  var text = ""
  for id, part in @parts {
    at = List.filled_by(part.ports, number => @joint(Port { part: id, number }))
    section = @section(id)
    [one, two] = part.lengths
    text.add(match part.ports {
      2 => "track {section} from {at[0]} to {at[1]} {one}\n"
      3 => "points P{id} in {section} toe {at[0]} normal {at[1]} {one} reverse {at[2]} {two}\n"
      else => "crossing {section} from {at[0]} to {at[1]} {one} and {at[2]} to {at[3]} {two}\n"
    })
  }

  for port, end in @ends { text.add("{end} {@joint(port)}\n") }
  for port, overlap in @signals {
    text.add("signal {signal_name(port)} at {@joint(port)} into {@section(port.part)}")
    text.add(" overlap {overlap}\n")
  }

  for name, ends in @groups.keys().group_by(part => @lever(part)) {
    text.add("coupled {name} {ends.map(part => "P{part}").join(" ")}\n")
  }

  for lever, is_reversed in @clamps { text.add("clamped {lever} {position(is_reversed)}\n") }
  text
}

pub fn position(is_reversed: Bool) -> Str {
  if is_reversed { "reverse" } else { "normal" }
}

// The locks that the clamps stand in for.
pub fn Railway.clamp_locks(self) -> List<Text> {
  @clamps.map((lever, is_reversed) => "{lever}={position(is_reversed)}")
}

pub fn Railway.is_against_clamp(self, pass: Pass) -> Bool {
  @clamps.get(@lever(pass.part)) is some(is_reversed) and is_reversed != pass.is_second_way()
}

// Every way to set these points, each by itself. A setting is the parts whose points are reversed.
pub fn settings_of(parts: [Int]) -> List<List<Int>> {
  var all: List<List<Int>> = [[]]
  for part in parts { all.append(all.map(setting => copy setting + [part])) }
  all
}

// Every way to set all of the points, with each group's ends moving together and the clamps off.
pub fn Railway.settings(self) -> List<List<Int>> {
  var all: List<List<Int>> = [[]]
  for _, ends in @points().group_by(part => @lever(part)) {
    all.append(all.map(setting => copy setting + ends))
  }

  all
}

// Whether there's a setting in which all of these passes have their points lying for them.
pub fn Railway.can_set(self, passes: [Pass]) -> Bool {
  @groups.is_empty() or @settings().any(setting => passes.all(pass => {
    @parts[pass.part].ports != 3 or setting.has(pass.part) == pass.is_second_way()
  }))
}

// A vehicle runs through trailing points, whichever way they're set.
pub fn Railway.pass(self, setting: [Int], entered: Port) -> Pass {
  to = match (@parts[entered.part].ports, entered.number) {
    (3, 0) => if setting.has(entered.part) { 2 } else { 1 }
    (3, _) => 0
    (_, number) => number ^ 1
  }

  Pass { part: entered.part, from: entered.number, to }
}

pub fn Pass.way_out(self) -> Port { Port { part: @part, number: @to } }
pub fn Pass.is_second_way(self) -> Bool { max(@from, @to) >= 2 }

pub fn Railway.length(self, pass: Pass) -> Int {
  @parts[pass.part].lengths[if pass.is_second_way() { 1 } else { 0 }]
}

// The word in a control table that locks the points for this pass.
pub fn Railway.lock(self, pass: Pass) -> Text? {
  if @parts[pass.part].ports != 3 { return none }
  @lock_words(pass.part, pass.is_second_way())
}

pub fn Railway.lock_words(self, part: Int, is_reversed: Bool) -> Text {
  "{@lever(part)}={position(is_reversed)}"
}

// A train's run from a signal to the end of its overlap.
pub data Run { entry: Text, exit: Text, route: List<Pass>, overlap: List<Pass> = [] }

pub fn Run.passes(self) -> List<Pass> { @route + @overlap }

// The part of a run, "route" or "overlap", and the section there.
pub data Spot { part: Text, section: Text }

pub fn Railway.spot(self, run: Run, at: Int) -> Spot {
  part = if at < run.route.size { "route" } else { "overlap" }
  Spot { part, section: @section(run.passes()[at].part) }
}
