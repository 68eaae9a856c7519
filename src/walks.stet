// Follows the track as a train would, taking both ways at facing points.
part proofs/walks

import ./layout { Beyond, End, Entrance, Layout, Lock, Move, Piece, PieceId }

// One piece that a train runs over. It's facing if the train could have gone another way there.
pub data Step { piece: PieceId, section: Text, move: Move, is_facing: Bool }

// Where a walk begins, and the steps that brought the train there, whose points stay as they are.
pub data Start { entrance: Entrance, behind: [Step] = [], heeds_clamps: Bool = false }

pub type Stop =
  | arrived(Entrance)  // It went as far as it was asked to, and would go on here.
  | ended(joint: Text, end: End)
  | looped(section: Text)  // It came back to a piece that it had already run over.
  | blocked(points: Text)  // Its last step needs them set against an earlier step, or a clamp.

pub data Walk { steps: List<Step>, stop: Stop }

// Where on a train's way something is needed.
pub data Place { section: Text, part: Part }
pub type Part = route | overlap

// A walk that's still under way.
type Trail {
  steps: List<Step> = [],
  seen: Set<PieceId> = Set(),
  locks: Set<Lock>,
  blocked_by: Text? = none,
  joint: Text,
  ahead: Beyond,
}

// Returns every way from `start`, with normal before reverse. Each goes on until the track ends, it
// is blocked or `is_far_enough`, which is given the steps so far, and where and on what the next
// would begin.
pub fn explore(
  layout: Layout,
  start: Start,
  is_far_enough: fn([Step], Entrance, Piece) -> Bool,
) -> List<Walk> {
  claim every walk: Walk {
    result.has(walk) == is_walk(layout, start, walk, is_far_enough)
  }

  claim every walk in result {
    (walk.stop is not :blocked(_)) == is_open(layout, start, walk.steps)
  }

  var walks = List<Walk>()
  var trails: List<Trail> = [
    Trail {
      locks: locks(start.behind),
      joint: start.entrance.joint,
      ahead: :track(start.entrance),
    },
  ]

  while trails.pop() is some(trail) {
    invariant every walk in walks { is_walk(layout, start, walk, is_far_enough) }
    invariant every each in trails {
      is_way(layout, start, each.steps, is_far_enough) and is_tracked(layout, start, each)
    }

    // No walk is lost: each has been found, or begins with a trail that's waiting.
    invariant every walk: Walk {
      if is_walk(layout, start, walk, is_far_enough) {
        walks.has(walk) or is_under_way(walk, trails)
      }
    }

    spec so_far = trail.steps
    prove every walk: Walk {
      if is_walk(layout, start, walk, is_far_enough) {
        walks.has(walk) or is_under_way(walk, trails) or begins_with(walk, so_far)
      }
    }

    stop: Stop = match trail.ahead {
      _ if trail.blocked_by is some(points) => :blocked(points)
      :end(end) => :ended(trail.joint, end)
      :track(next) if is_far_enough(trail.steps, next, layout.pieces[next.piece]) => :arrived(next)
      :track(next) if trail.seen.has(next.piece) => :looped(layout.pieces[next.piece].section)
      :track(next) => {
        steps = steps_from(layout, next)
        prove every step in steps { goes_on(layout, start, so_far, step, is_far_enough) }
        prove every step in steps { is_way(layout, start, so_far + [step], is_far_enough) } by {
          way_grows(layout, start, so_far, step, is_far_enough)
        }

        prove every walk: Walk {
          if is_walk(layout, start, walk, is_far_enough) and begins_with(walk, so_far) {
            any step in steps { begins_with(walk, so_far + [step]) }
          }
        } by {
          walk_goes_on(layout, start, so_far, walk, is_far_enough)
        }

        prove every step in steps {
          every longer: Trail {
            if extends(longer, trail, layout, start, step) { is_tracked(layout, start, longer) }
          }
        } by {
          trail_grows(layout, start, trail, step, longer)
        }

        trail.branch(layout, start, steps, edit trails)
        continue
      }
    }

    prove stops(layout, start, so_far, stop, is_far_enough)
    prove every walk: Walk {
      if is_walk(layout, start, walk, is_far_enough) and begins_with(walk, so_far) {
        walk.steps == so_far and walk.stop == stop
      }
    } by {
      walk_goes_on(layout, start, so_far, walk, is_far_enough)
    }

    walks.push(Walk { steps: trail.steps, stop })
  }

  walks
}

// A train from `start` could run over these steps, and would then stop as the walk says.
pub spec fn is_walk(
  layout: Layout,
  start: Start,
  walk: Walk,
  is_far_enough: fn([Step], Entrance, Piece) -> Bool,
) -> Bool {
  is_way(layout, start, walk.steps, is_far_enough)
    and stops(layout, start, walk.steps, walk.stop, is_far_enough)
}

spec fn is_way(
  layout: Layout,
  start: Start,
  steps: [Step],
  is_far_enough: fn([Step], Entrance, Piece) -> Bool,
) -> Bool {
  every at in 0..steps.size {
    goes_on(layout, start, steps[..at], steps[at], is_far_enough)
  }
}

spec fn goes_on(
  layout: Layout,
  start: Start,
  before: [Step],
  step: Step,
  is_far_enough: fn([Step], Entrance, Piece) -> Bool,
) -> Bool {
  is_open(layout, start, before)
    and ahead_of(layout, start, before) is some(:track(next))
    and layout.piece(next.piece) is some(piece)
    and not is_far_enough(before, next, piece)
    and not runs_over_piece(before, next.piece)
    and is_step_from(layout, next, step)
}

spec fn stops(
  layout: Layout,
  start: Start,
  steps: [Step],
  stop: Stop,
  is_far_enough: fn([Step], Entrance, Piece) -> Bool,
) -> Bool {
  ahead = ahead_of(layout, start, steps)
  (stop is not :blocked(_)) == is_open(layout, start, steps) and match stop {
    :blocked(points) => steps.last() is some(last) and last.move.lock?.points == points
    :arrived(next) => ahead == :track(next)
      and layout.piece(next.piece) is some(piece)
      and is_far_enough(steps, next, piece)
    :ended(joint, end) =>
      ahead == :end(end) and steps.last() is some(last) and last.move.to == joint
    :looped(section) => ahead is some(:track(next))
      and layout.piece(next.piece) is some(piece)
      and not is_far_enough(steps, next, piece)
      and runs_over_piece(steps, next.piece)
      and piece.section == section
  }
}

spec fn ahead_of(layout: Layout, start: Start, steps: [Step]) -> Beyond? {
  last = steps.last() else return :track(start.entrance)
  layout.across(last.piece, last.move.to)
}

// Nothing blocks a train from `start` on these steps.
pub spec fn is_open(layout: Layout, start: Start, steps: [Step]) -> Bool {
  can_be_set(steps, start.behind) and (not start.heeds_clamps or obeys_clamps(layout, steps))
}

// No step needs points or a group set the other way from another step, or from one that's behind.
pub spec fn can_be_set(steps: [Step], behind: [Step]) -> Bool {
  opaque
  every step in steps {
    not (step.move.lock is some(lock) and (runs_against(steps, lock) or runs_against(behind, lock)))
  }
}

pub spec fn runs_against(steps: [Step], lock: Lock) -> Bool {
  any step in steps {
    step.move.lock is some(other)
      and other.points == lock.points
      and other.position != lock.position
  }
}

// No step runs over clamped points in the other position.
pub spec fn obeys_clamps(layout: Layout, steps: [Step]) -> Bool {
  opaque
  every step in steps {
    not (step.move.lock is some(lock) and is_clamped_against(layout, lock))
  }
}

pub spec fn is_clamped_against(layout: Layout, lock: Lock) -> Bool {
  layout.clamps.get(lock.points) is some(position) and position != lock.position
}

pub spec fn runs_over_piece(steps: [Step], piece: PieceId) -> Bool {
  any step in steps { step.piece == piece }
}

// One of the steps enters or leaves the piece there.
pub spec fn passes(steps: [Step], at: Entrance) -> Bool {
  any step in steps {
    step.piece == at.piece and (step.move.from == at.joint or step.move.to == at.joint)
  }
}

spec fn is_step_from(layout: Layout, entrance: Entrance, step: Step) -> Bool {
  step.piece == entrance.piece
    and layout.has_move(entrance, step.move)
    and layout.piece(entrance.piece) is some(piece)
    and step.section == piece.section
    and step.is_facing == (piece.moves.count(move => move.from == entrance.joint) > 1)
}

// Adds a trail for each of the steps, so that the first is the next to be followed. Only the others
// copy this trail, which keeps a long stretch of plain track cheap.
fn Trail.branch(take self, layout: Layout, start: Start, steps: [Step], edit trails: List<Trail>) {
  claim trails.size == (old trails).size + steps.size
  claim every at in 0..(old trails).size { identical(trails[at], (old trails)[at]) }
  claim every step in steps {
    any trail in trails { trail.steps == (old self).steps + [step] }
  }

  claim every at in (old trails).size..trails.size {
    any step in steps { extends(trails[at], old self, layout, start, step) }
  }

  for step in reverse steps[1..] { trails.push(@extended(layout, start, step)) }
  trails.push(@extended(layout, start, steps[0]))
}

fn Trail.extended(take self, layout: Layout, start: Start, step: Step) -> Trail {
  claim extends(result, old self, layout, start, step)

  if step.move.lock is some(lock) {
    if @locks.has(lock.opposite()) or (start.heeds_clamps and layout.clamp_forbids(lock)) {
      @blocked_by = lock.points
    }

    @locks.add(lock)
  }

  @steps.push(step)
  @seen.add(step.piece)
  @joint = step.move.to
  @ahead = layout.beyond(step.piece, step.move.to)
  self
}

pub fn steps_from(layout: Layout, entrance: Entrance) -> List<Step> {
  claim every step: Step { result.has(step) == is_step_from(layout, entrance, step) }

  piece = layout.pieces[entrance.piece]
  is_facing = piece.is_toe(entrance.joint)
  layout.moves(entrance)
    .map(move => Step { piece: entrance.piece, section: piece.section, move, is_facing })
}

pub fn is_stopped_by_a_clamp(layout: Layout, steps: [Step]) -> Bool {
  claim result == not obeys_clamps(layout, steps)

  steps.any(step => step.move.lock is some(lock) and layout.clamp_forbids(lock))
}

// The positions of facing points, which tell a walk from the others with the same start.
pub fn choices(steps: [Step]) -> List<Lock> {
  Set.of(steps.filter_map(step => if step.is_facing { step.move.lock } else { none })).keys()
}

pub fn locks(steps: [Step]) -> Set<Lock> {
  claim every lock: Lock { result.has(lock) == sets(steps, lock) }

  Set.of(steps.filter_map(step => copy step.move.lock))
}

pub spec fn sets(steps: [Step], lock: Lock) -> Bool {
  any step in steps { step.move.lock == lock }
}

pub fn sections(steps: [Step]) -> Set<Text> { Set.of(steps.map(step => copy step.section)) }
pub fn pieces(steps: [Step]) -> Set<PieceId> { Set.of(steps.map(step => step.piece)) }

// Both ends of each step. Unlike `pieces`, this tells the legs of points apart.
pub fn entrances(steps: [Step]) -> Set<Entrance> {
  claim every at: Entrance { result.has(at) == passes(steps, at) }

  var all = Set<Entrance>()
  for step in steps {
    all.add(Entrance { joint: step.move.from, piece: step.piece })
    all.add(Entrance { joint: step.move.to, piece: step.piece })
  }

  all
}
