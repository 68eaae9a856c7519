// Finds the nearest signals and points that stop anything from running into the side of a path,
// which is a route together with its overlap.
import ./layout { Entrance, Layout, Lock, PieceId }
import ./walks { Part, Place, Step }

pub type Guard =
  | signal(Text)        // Held at danger.
  | points(Lock)        // Set to lead away from the path.
  | nothing(end: Text)  // A vehicle can get from this end to the path, however things are set.

// A guard, and the place whose side it protects.
pub data Protection { guard: Guard, place: Place }

// A guard and the piece where it stands, which tells two ends of a group apart.
data Post { guard: Guard, piece: PieceId }

type Search {
  on_path: Set<PieceId>,
  found: Map<Post, Place> = Map(),
  met_once: Set<PieceId> = Set(),   // Points with a leg that leads to the path.
  met_twice: Set<PieceId> = Set(),  // Points whose two legs both do, so that they protect nothing.
}

// A guard is put down to the place where a vehicle from it would first hit the path. If points in
// between could lead it to several, that's the furthest along.
pub fn protections(layout: Layout, route: [Step], overlap: [Step]) -> List<Protection> {
  // Each is put down to a section of the part that it names.
  claim every each in result {
    any step in (if each.place.part is :route { route } else { overlap }) {
      step.section == each.place.section
    }
  }

  var search = Search { on_path: walks.pieces(route).union(walks.pieces(overlap)) }
  for step in route { search.protect(layout, step, :route) }
  for step in overlap { search.protect(layout, step, :overlap) }

  search.found.filter_map((post, place) => {
    if post.guard is :points(_) and search.met_twice.has(post.piece) { return none }
    Protection { guard: post.guard, place }
  })
}

fn Search.protect(edit self, layout: Layout, step: Step, part: Part) {
  claim adds_only(@found, old @found, Place { section: step.section, part })

  place = Place { section: step.section, part }
  for side in side_entrances(layout, step) { @trace_back(layout, side, place) }
}

spec fn adds_only(after: Map<Post, Place>, before: Map<Post, Place>, place: Place) -> Bool {
  every post, each in after { before.get(post) == each or each == place }
}

// The unused leg of points, or the two ends of a crossing's other line.
fn side_entrances(layout: Layout, step: Step) -> List<Entrance> {
  layout.pieces[step.piece].moves
    .filter(move => move.from != step.move.from and move.from != step.move.to)
    .map(move => Entrance { joint: move.from, piece: step.piece })
}

// Goes back along every way that a vehicle could take to `side`, as far as something that stops it.
// Ways only merge at points, which are passed at most once, so no track is traced twice.
fn Search.trace_back(edit self, layout: Layout, side: Entrance, place: Place) {
  claim adds_only(@found, old @found, place)

  var threats: List<Entrance> = [side]
  while threats.pop() is some(threat) {
    if layout.signals.get(threat) is some(signal) {
      @add(:signal(signal.name), threat.piece, place)
      continue
    }

    match layout.beyond(threat.piece, threat.joint) {
      :end(:trap | :exit) => {}
      :end(:buffer | :boundary) => @add(:nothing(threat.joint), threat.piece, place)
      :track(back) if @on_path.has(back.piece) => {}  // That piece has its own protection.
      :track(back) => {
        moves = layout.moves(back)
        if moves is [only]
            and only.lock is some(toward)
            and @try_to_divert(back.piece, toward, place) {
          continue
        }

        for move in reverse moves { threats.push(Entrance { joint: move.to, piece: back.piece }) }
      }
    }
  }
}

// Sets points away from the leg that leads to the path. Returns false if the other leg leads there
// too, as in a scissors crossover. The protection then has to come from beyond their toe.
fn Search.try_to_divert(edit self, piece: PieceId, toward: Lock, place: Place) -> Bool {
  if not @met_once.add(piece) {
    @met_twice.add(piece)
    return false
  }

  @add(:points(toward.opposite()), piece, place)
  true
}

fn Search.add(edit self, take guard: Guard, piece: PieceId, place: Place) {
  @found[Post { guard, piece }] = place
}
