// Makes up model railways from seeds.
import random
import ./railway { Part, Port, Railway }

// Tests take the layouts a batch at a time. Those of the later batches have groups, and more
// points. Those of the last have clamps, and half of them have groups.
const batch_size = 250
pub const plain_batches = 12
const unclamped_batches = 24
pub const all_batches = 32

// This leaves out the few layouts that have no signal, which are refused.
pub fn railways(batch: Int) -> List<Railway> {
  all = List.filled_by(batch_size, at => from_seed(batch_size * batch + at))
  all.filter(railway => not railway.signals.is_empty())
}

fn from_seed(seed: Int) -> Railway {
  var rng = random.new(seed)
  if seed < batch_size * plain_batches { return tangle(edit rng, [2, 2, 2, 3, 3, 3, 4]) }

  var railway = if seed % 2 == 0 { yard(edit rng) } else { tangle(edit rng, [2, 3, 3, 3, 3, 3, 4]) }
  has_clamps = seed >= batch_size * unclamped_batches
  if not has_clamps or rng.chance(0.5) { railway.add_groups(edit rng) }
  if has_clamps { railway.add_clamps(edit rng) }
  railway
}

// Joins up parts at random. Each has one of the given numbers of ports.
fn tangle(edit rng: random.Rng, kinds: [Int]) -> Railway {
  var railway = Railway {}, free = List<Port>()
  for _ in 0..2 + rng.below(9) {
    ports = kinds[rng.below(kinds.size)]
    part = railway.add_part(ports, edit rng)
    for number in 0..ports { free.push(Port { part, number }) }
  }

  rng.shuffle(edit free)
  while free.pop() is some(port) {
    if free.last() is some(other) and other.part != port.part and rng.chance(0.75) {
      railway.link(port, other)
      _ = free.pop()
    } else {
      railway.ends[port] = ["buffer", "boundary", "trap", "exit"][rng.below(4)]
    }
  }

  railway.merge_some_sections(edit rng)
  railway.add_signals(edit rng)
  railway
}

// Lays points from west to east, with a signal at each end and few between. It has no loops, so
// it's more often complete than a tangle, and its flanks reach further.
fn yard(edit rng: random.Rng) -> Railway {
  var railway = Railway {}, open = List<Port>(), ends = List<Port>()
  for _ in 0..2 + rng.below(7) {
    part = railway.add_part(3, edit rng)
    is_facing = rng.chance(0.5)
    rng.shuffle(edit open)
    var east = List<Port>()
    for number in 0..3 {
      port = Port { part, number }
      if (number == 0) != is_facing {
        east.push(port)
      } else if rng.chance(0.8) and open.pop() is some(other) {
        railway.link(port, other)
        if rng.chance(0.1) { railway.signals[port] = 10 * rng.below(4) }
      } else {
        ends.push(port)
      }
    }

    open.append(east)
  }

  for port in ends + open {
    railway.ends[port] = "buffer"
    railway.signals[port] = 0
  }

  railway
}

fn Railway.add_part(edit self, ports: Int, edit rng: random.Rng) -> Int {
  part = @parts.size
  lengths = [10 + 10 * rng.below(3), 10 + 10 * rng.below(3)]
  @parts.push(Part { ports, section: part, lengths })
  part
}

fn Railway.link(edit self, one: Port, other: Port) {
  @links[one] = other
  @links[other] = one
}

fn Railway.add_groups(edit self, edit rng: random.Rng) {
  var points = @points()
  rng.shuffle(edit points)
  for number, ends in points.chunks(2 + rng.below(3)).list() {
    if ends.size < 2 or (number > 0 and rng.chance(0.2)) { continue }
    for part in ends { @groups[part] = "G{number}" }
  }
}

fn Railway.add_clamps(edit self, edit rng: random.Rng) {
  var points = @points()
  rng.shuffle(edit points)
  for part in points.first_items(1 + rng.below(3)) { @clamps[@lever(part)] = rng.chance(0.5) }
}

fn Railway.merge_some_sections(edit self, edit rng: random.Rng) {
  for part in 0..@parts.size {
    other = @links.get(Port { part, number: 0 }) else continue
    if other.part < part and rng.chance(0.3) { @parts[part].section = @parts[other.part].section }
  }
}

fn Railway.add_signals(edit self, edit rng: random.Rng) {
  for port, end in @ends {
    if end is "buffer" | "boundary" and rng.chance(0.9) { @signals[port] = 10 * rng.below(5) }
  }

  for port, other in @links {
    is_edge = @parts[port.part].section != @parts[other.part].section
    if is_edge and rng.chance(0.4) { @signals[port] = 10 * rng.below(5) }
  }
}
