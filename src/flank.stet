// Finds the nearest signals and points that stop anything from running into the side of a path,
// which is a route together with its overlap.
import ./layout { Beyond, Entrance, Layout, Lock, PieceId, Position }
import ./walks { Part, Place, Step }

pub type Guard =
  | signal(Text)        // Held at danger.
  | points(Lock)        // Set to lead away from the path.
  | nothing(end: Text)  // A vehicle can get from this end to the path, however things are set.

// A guard, and the place whose side it protects.
pub data Protection { guard: Guard, place: Place }

// A guard and the piece where it stands, which tells two ends of a group apart.
data Post { guard: Guard, piece: PieceId }

type Search {
  on_path: Set<PieceId>,
  head: Entrance?,
  path_locks: Set<Lock>,
  given_up: Set<Text>,  // Groups that flank protection would need both ways.
  found: Map<Post, Place> = Map(),
  legs_met: Set<(PieceId, Position)> = Set(),  // The legs of points that lead to the path.
  useless: Set<PieceId> = Set(),               // Points that protect nothing.
  dead_ends: Set<Entrance> = Set(),            // From these, no vehicle gets to the head.
}

// A guard is put down to the place where a vehicle from it would first hit the path. If points in
// between could lead it to several, that's the furthest along.
pub fn protections(layout: Layout, route: [Step], overlap: [Step]) -> List<Protection> {
  claim are_on_path(result, route, overlap)
  claim can_be_set(result, route, overlap)
  claim obey_clamps(result, layout)

  // What lies beyond the ends of one group may need another both ways, so this can take many
  // rounds.
  var given_up = Set<Text>()
  loop {
    found = nearest_guards(layout, route, overlap, given_up)
    opposed = needed_both_ways(found)
    if opposed.is_empty() { return found }
    given_up.extend(opposed)
  }
}

// Each is put down to a section of the part that it names.
spec fn are_on_path(all: [Protection], route: [Step], overlap: [Step]) -> Bool {
  every each in all { is_on_path(each.place, route, overlap) }
}

spec fn is_on_path(place: Place, route: [Step], overlap: [Step]) -> Bool {
  any step in (if place.part is :route { route } else { overlap }) { step.section == place.section }
}

// No guard needs points or a group set the other way from the path, or from another guard.
pub spec fn can_be_set(all: [Protection], route: [Step], overlap: [Step]) -> Bool {
  agree_with_path(all, route, overlap) and agree(all)
}

spec fn agree_with_path(all: [Protection], route: [Step], overlap: [Step]) -> Bool {
  every each in all {
    not (each.guard is :points(lock)
      and (walks.runs_against(route, lock) or walks.runs_against(overlap, lock)))
  }
}

// No guard needs clamped points in the other position.
pub spec fn obey_clamps(all: [Protection], layout: Layout) -> Bool {
  every each in all {
    not (each.guard is :points(lock) and walks.is_clamped_against(layout, lock))
  }
}

spec fn agree(all: [Protection]) -> Bool {
  every one in all {
    every other in all {
      if one.guard is :points(x) and other.guard is :points(y) and x.points == y.points {
        x.position == y.position
      }
    }
  }
}

fn needed_both_ways(all: [Protection]) -> List<Text> {
  claim result.is_empty() == agree(all)

  locks = Set.of(all.filter_map(each => if each.guard is :points(lock) { copy lock } else { none }))
  locks.filter_map(lock => if locks.has(lock.opposite()) { copy lock.points } else { none })
}

fn nearest_guards(
  layout: Layout,
  route: [Step],
  overlap: [Step],
  given_up: Set<Text>,
) -> List<Protection> {
  claim are_on_path(result, route, overlap)
  claim agree_with_path(result, route, overlap)
  claim obey_clamps(result, layout)

  var search = Search {
    on_path: walks.pieces(route).union(walks.pieces(overlap)),
    head: head_of(layout, if overlap.is_empty() { route } else { overlap }),
    path_locks: walks.locks(route).union(walks.locks(overlap)),
    given_up,
  }

  spec path_locks = search.path_locks
  prove every lock: Lock {
    path_locks.has(lock.opposite())
      == (walks.runs_against(route, lock) or walks.runs_against(overlap, lock))
  }

  for step in route { search.protect(layout, step, :route) }

  for step in overlap {
    invariant identical(search.path_locks, path_locks) and search.can_set_guards(layout)
    invariant every _, place in search.found { is_on_path(place, route, overlap) }

    search.protect(layout, step, :overlap)
  }

  search.found.filter_map((post, place) => {
    if post.guard is :points(_) and search.useless.has(post.piece) { return none }
    Protection { guard: post.guard, place }
  })
}

// Where a vehicle would run head-on into the steps, or none if the track ends or a signal faces it.
fn head_of(layout: Layout, steps: [Step]) -> Entrance? {
  last = try steps.last()
  head = Entrance { joint: last.move.to, piece: last.piece }
  if layout.signals.has(head) or layout.ends.has(head.joint) { none } else { head }
}

fn Search.protect(edit self, layout: Layout, step: Step, part: Part) {
  claim adds_only(@found, old @found, Place { section: step.section, part })
  claim if (old self).can_set_guards(layout) { @can_set_guards(layout) }
  claim identical(@path_locks, old @path_locks)

  place = Place { section: step.section, part }
  for side in side_entrances(layout, step) { @trace_back(layout, side, place) }
}

spec fn Search.can_set_guards(self, layout: Layout) -> Bool {
  every post, _ in @found {
    not (post.guard is :points(lock)
      and (@path_locks.has(lock.opposite()) or walks.is_clamped_against(layout, lock)))
  }
}

spec fn adds_only(after: Map<Post, Place>, before: Map<Post, Place>, place: Place) -> Bool {
  every post, each in after { before.get(post) == each or each == place }
}

// The unused leg of points, or the two ends of a crossing's other line.
fn side_entrances(layout: Layout, step: Step) -> List<Entrance> {
  layout.pieces[step.piece].moves
    .filter(move => move.from != step.move.from and move.from != step.move.to)
    .map(move => Entrance { joint: move.from, piece: step.piece })
}

// Goes back along every way that a vehicle could take to `side`, as far as something that stops it.
// Ways only merge at points, which one call passes at most once, so it can't go round in circles.
// A later call may pass points that protect nothing again, which moves what's beyond them to the
// later place.
fn Search.trace_back(edit self, layout: Layout, side: Entrance, place: Place) {
  claim adds_only(@found, old @found, place)
  claim if (old self).can_set_guards(layout) { @can_set_guards(layout) }
  claim identical(@path_locks, old @path_locks)

  var threats: List<Entrance> = [side], passed = Set<PieceId>()
  while threats.pop() is some(threat) {
    if layout.signals.get(threat) is some(signal) {
      @add(:signal(signal.name), threat.piece, place)
      continue
    }

    match layout.beyond(threat.piece, threat.joint) {
      :end(:trap | :exit) => {}
      :end(:buffer | :boundary) => @add(:nothing(threat.joint), threat.piece, place)
      :track(back) if @on_path.has(back.piece) => {}  // That piece has its own protection.
      :track(back) => {
        moves = layout.moves(back)
        if moves is [only] and only.lock is some(toward) {
          if @try_to_divert(layout, back.piece, toward, place) or not passed.add(back.piece) {
            continue
          }
        }

        for move in reverse moves { threats.push(Entrance { joint: move.to, piece: back.piece }) }
      }
    }
  }
}

// Sets points away from the leg that leads to the path, or returns false if they protect nothing.
// The protection then has to come from beyond their toe.
fn Search.try_to_divert(
  edit self,
  layout: Layout,
  piece: PieceId,
  toward: Lock,
  place: Place,
) -> Bool {
  @legs_met.add((piece, toward.position))
  if not @can_divert(layout, piece, toward) {
    @useless.add(piece)
    return false
  }

  @add(:points(toward.opposite()), piece, place)
  true
}

fn Search.can_divert(edit self, layout: Layout, piece: PieceId, toward: Lock) -> Bool {
  if @is_fixed(layout, toward) or @given_up.has(toward.points) { return false }

  // It's no use if the other leg leads to the path too, either to its side, as in a scissors
  // crossover, or head-on. But if they're fixed for that leg, no vehicle takes this one, so the
  // search only goes on from there.
  away = toward.opposite()
  @is_fixed(layout, away)
    or not (@legs_met.has((piece, away.position)) or @leads_head_on(layout, piece, away))
}

// Whether a vehicle that takes this leg of the points can run head-on into the path before it meets
// a signal. Only the path and the clamps steer it, so the answer doesn't depend on other guards.
fn Search.leads_head_on(edit self, layout: Layout, points: PieceId, leg: Lock) -> Bool {
  if @head is none { return false }

  piece = layout.pieces[points]
  first = piece.moves.first_where(move => move.lock == leg and piece.is_toe(move.from))
    else panic("points have a leg for each position")

  var ahead: List<Beyond> = [layout.beyond(points, first.to)], seen = Set<Entrance>()
  while ahead.pop() is some(beyond) {
    :track(next) = beyond else continue
    if next == @head { return true }
    if layout.signals.has(next) or @on_path.has(next.piece) { continue }
    if @dead_ends.has(next) or not seen.add(next) { continue }

    moves = layout.moves(next)
    for move in moves {
      is_shut = moves.size > 1 and move.lock is some(lock) and @is_fixed(layout, lock.opposite())
      if not is_shut { ahead.push(layout.beyond(next.piece, move.to)) }
    }
  }

  @dead_ends.add_all(seen)
  false
}

// The path or a clamp keeps the points in this position.
fn Search.is_fixed(self, layout: Layout, lock: Lock) -> Bool {
  @path_locks.has(lock) or layout.is_clamped(lock)
}

fn Search.add(edit self, take guard: Guard, piece: PieceId, place: Place) {
  @found[Post { guard, piece }] = place
}
