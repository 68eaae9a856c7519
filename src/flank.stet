// Finds the nearest signals and points that stop anything from running into the side of a path,
// which is a route together with its overlap.
import ./layout { Beyond, Entrance, Layout, Lock, PieceId, Position }
import ./walks { Part, Place, Step }

pub type Guard =
  | signal(Text)        // Held at danger.
  | points(Lock)        // Set to lead away from the path.
  | nothing(end: Text)  // From this end, a vehicle meets no signal, and no points that protect.

// A guard, and the place whose side it protects.
pub data Protection { guard: Guard, place: Place }

// A guard is put down to the place where a vehicle from it would first hit the path. If points in
// between could lead it to several, that's the furthest along.
pub fn protections(layout: Layout, route: [Step], overlap: [Step]) -> List<Protection> {
  claim are_on_path(result, route, overlap)
  claim can_be_set(result, route, overlap)
  claim obey_clamps(result, layout)

  var facts = Facts {
    layout,
    path_pieces: walks.pieces(route).union(walks.pieces(overlap)),
    path_locks: walks.locks(route).union(walks.locks(overlap)),
    head: head_of(layout, if overlap.is_empty() { route } else { overlap }),
  }

  // A group that the guards would need both ways is given up, and the search starts again. What
  // lies beyond its ends may need another both ways, so this can take many rounds.
  var dead_ends = DeadEnds()
  loop {
    found = nearest_guards(facts, route, overlap, edit dead_ends)
    opposed = needed_both_ways(found)
    if opposed.is_empty() { return found }
    facts.given_up.extend(opposed)
  }
}

// Each is put down to a section of the part that it names.
spec fn are_on_path(all: [Protection], route: [Step], overlap: [Step]) -> Bool {
  every each in all { is_on_path(each.place, route, overlap) }
}

spec fn is_on_path(place: Place, route: [Step], overlap: [Step]) -> Bool {
  any step in (if place.part is :route { route } else { overlap }) { step.section == place.section }
}

// No guard needs points or a group set the other way from the path, or from another guard.
pub spec fn can_be_set(all: [Protection], route: [Step], overlap: [Step]) -> Bool {
  agree_with_path(all, route, overlap) and agree(all)
}

spec fn agree_with_path(all: [Protection], route: [Step], overlap: [Step]) -> Bool {
  every each in all {
    not (each.guard is :points(lock)
      and (walks.runs_against(route, lock) or walks.runs_against(overlap, lock)))
  }
}

// No guard needs clamped points in the other position.
pub spec fn obey_clamps(all: [Protection], layout: Layout) -> Bool {
  every each in all {
    not (each.guard is :points(lock) and walks.is_clamped_against(layout, lock))
  }
}

spec fn agree(all: [Protection]) -> Bool {
  every one in all {
    every other in all {
      if one.guard is :points(x) and other.guard is :points(y) and x.points == y.points {
        x.position == y.position
      }
    }
  }
}

fn needed_both_ways(all: [Protection]) -> List<Text> {
  claim result.is_empty() == agree(all)

  locks = Set.of(all.filter_map(each => if each.guard is :points(lock) { copy lock } else { none }))
  locks.filter_map(lock => if locks.has(lock.opposite()) { copy lock.points } else { none })
}

// What's settled before a round of the search begins.
type Facts {
  layout: read Layout,
  path_pieces: Set<PieceId>,
  path_locks: Set<Lock>,
  head: Entrance?,
  given_up: Set<Text> = Set(),  // Groups that an earlier round's guards needed both ways.
}

// Where a vehicle would run head-on into the steps, or none if the track ends or a signal faces it.
fn head_of(layout: Layout, steps: [Step]) -> Entrance? {
  last = try steps.last()
  head = Entrance { joint: last.move.to, piece: last.piece }
  if layout.signals.has(head) or layout.ends.has(head.joint) { none } else { head }
}

// The path or a clamp keeps the points in this position.
fn Facts.is_fixed(self, lock: Lock) -> Bool { @path_locks.has(lock) or @layout.is_clamped(lock) }

// What a round of the search has found so far.
type Findings {
  guards: Map<Post, Place> = Map(),
  legs_met: Set<Leg> = Set(),     // These lead to the path's side.
  useless: Set<PieceId> = Set(),  // Points that have a weakness.
}

// A guard and the piece where it stands, which tells two ends of a group apart.
data Post { guard: Guard, piece: PieceId }

data Leg { points: PieceId, position: Position }

// One round. It follows the path in order, so that each guard ends up with its furthest place.
fn nearest_guards(
  facts: Facts,
  route: [Step],
  overlap: [Step],
  edit dead_ends: DeadEnds,
) -> List<Protection> {
  proved require every lock: Lock {
    facts.path_locks.has(lock) == (walks.sets(route, lock) or walks.sets(overlap, lock))
  }

  claim are_on_path(result, route, overlap)
  claim agree_with_path(result, route, overlap)
  claim obey_clamps(result, facts.layout)

  prove every lock: Lock {
    facts.path_locks.has(lock.opposite())
      == (walks.runs_against(route, lock) or walks.runs_against(overlap, lock))
  }

  var found = Findings {}
  for step in route { found.protect(facts, step, :route, edit dead_ends) }

  for step in overlap {
    invariant found.can_set_guards(facts)
    invariant every _, place in found.guards { is_on_path(place, route, overlap) }

    found.protect(facts, step, :overlap, edit dead_ends)
  }

  // Points are judged one leg at a time, so they can pass for a guard until the search comes to
  // them by their other leg. It has then gone on past their toe, and what it found replaces them.
  found.guards.filter_map((post, place) => {
    if post.guard is :points(_) and found.useless.has(post.piece) { return none }
    Protection { guard: post.guard, place }
  })
}

fn Findings.protect(edit self, facts: Facts, step: Step, part: Part, edit dead_ends: DeadEnds) {
  claim adds_only(@guards, old @guards, Place { section: step.section, part })
  claim if (old self).can_set_guards(facts) { @can_set_guards(facts) }

  place = Place { section: step.section, part }
  for side in side_entrances(facts.layout, step) { @trace_back(facts, side, place, edit dead_ends) }
}

spec fn Findings.can_set_guards(self, facts: Facts) -> Bool {
  every post, _ in @guards {
    not (post.guard is :points(lock)
      and (facts.path_locks.has(lock.opposite()) or walks.is_clamped_against(facts.layout, lock)))
  }
}

spec fn adds_only(after: Map<Post, Place>, before: Map<Post, Place>, place: Place) -> Bool {
  every post, each in after { before.get(post) == each or each == place }
}

// The unused leg of points, or the two ends of a crossing's other line.
fn side_entrances(layout: Layout, step: Step) -> List<Entrance> {
  layout.pieces[step.piece].moves
    .filter(move => move.from != step.move.from and move.from != step.move.to)
    .map(move => Entrance { joint: move.from, piece: step.piece })
}

// Goes back along every way that a vehicle could take to `side`, as far as something that stops it.
// Ways only merge at points, which one call passes at most once, so it can't go round in circles.
// A later call may pass points that protect nothing again, which moves what's beyond them to the
// later place.
fn Findings.trace_back(
  edit self,
  facts: Facts,
  side: Entrance,
  place: Place,
  edit dead_ends: DeadEnds,
) {
  claim adds_only(@guards, old @guards, place)
  claim if (old self).can_set_guards(facts) { @can_set_guards(facts) }

  layout = facts.layout
  var threats: List<Entrance> = [side], passed = Set<PieceId>()
  while threats.pop() is some(threat) {
    if layout.signals.get(threat) is some(signal) {
      @add_guard(:signal(signal.name), threat.piece, place)
      continue
    }

    match layout.beyond(threat.piece, threat.joint) {
      :end(:trap | :exit) => {}
      :end(:buffer | :boundary) => @add_guard(:nothing(threat.joint), threat.piece, place)
      :track(back) if facts.path_pieces.has(back.piece) => {}  // It has its own protection.
      :track(back) => {
        if layout.pieces[back.piece].leg_at(back.joint) is some(toward) {
          @legs_met.add(Leg { points: back.piece, position: toward.position })
          if find_weakness(facts, back.piece, toward, @legs_met, edit dead_ends) is none {
            @add_guard(:points(toward.opposite()), back.piece, place)
            continue
          }

          // The protection has to come from beyond their toe.
          @useless.add(back.piece)
          if not passed.add(back.piece) { continue }
        }

        for move in reverse layout.moves(back) {
          threats.push(Entrance { joint: move.to, piece: back.piece })
        }
      }
    }
  }
}

fn Findings.add_guard(edit self, take guard: Guard, piece: PieceId, place: Place) {
  @guards[Post { guard, piece }] = place
}

// Every reason why points protect nothing, when one of their legs leads to the path's side.
type Weakness =
  | fixed_toward  // The path or a clamp sets them for that leg.
  | given_up      // Flank protection would need their group both ways.
  | both_legs     // The other leg leads to the path's side too, as in a scissors crossover.
  | head_on       // The other leg can take a vehicle head-on into the path.

// Returns none if the points protect the path when they're set away from the leg `toward`.
fn find_weakness(
  facts: Facts,
  points: PieceId,
  toward: Lock,
  legs_met: Set<Leg>,
  edit dead_ends: DeadEnds,
) -> Weakness? {
  if facts.is_fixed(toward) { return :fixed_toward }
  if facts.given_up.has(toward.points) { return :given_up }

  // No vehicle takes this leg, and no row has a say in where it goes instead. If the other leg
  // leads to the path's side, the search comes to them by that one too, as `fixed_toward`.
  away = toward.opposite()
  if facts.is_fixed(away) { return none }

  if legs_met.has(Leg { points, position: away.position }) { return :both_legs }
  if leads_head_on(facts, points, away, edit dead_ends) { return :head_on }
  none
}

// Entrances from which no vehicle gets to the path's head. This is only a cache, which saves
// following the same track again. Guards have no bearing on it, so it holds for every round.
type DeadEnds = Set<Entrance>

// Whether a vehicle that takes this leg of the points can run head-on into the path before it meets
// a signal. Only the path and the clamps steer it.
fn leads_head_on(facts: Facts, points: PieceId, leg: Lock, edit dead_ends: DeadEnds) -> Bool {
  if facts.head is none { return false }

  layout = facts.layout
  joint = layout.pieces[points].joint_of_leg(leg)
  var ahead: List<Beyond> = [layout.beyond(points, joint)], seen = Set<Entrance>()
  while ahead.pop() is some(beyond) {
    :track(next) = beyond else continue
    if next == facts.head { return true }
    if layout.signals.has(next) or facts.path_pieces.has(next.piece) { continue }
    if dead_ends.has(next) or not seen.add(next) { continue }

    is_facing = layout.pieces[next.piece].is_toe(next.joint)
    for move in layout.moves(next) {
      is_shut = is_facing and move.lock is some(lock) and facts.is_fixed(lock.opposite())
      if not is_shut { ahead.push(layout.beyond(next.piece, move.to)) }
    }
  }

  dead_ends.add_all(seen)
  false
}
