// Why `explore` finds every walk: each is already found, or begins with a trail that's waiting.
part of walks

// What the trail keeps beside its steps agrees with them.
spec fn is_tracked(layout: Layout, start: Start, trail: Trail) -> Bool {
  ahead_of(layout, start, trail.steps) == trail.ahead
    and every piece: PieceId { trail.seen.has(piece) == runs_over_piece(trail.steps, piece) }
    and if trail.steps.last() is some(last) { last.move.to == trail.joint } else { true }
    and has_locks(trail.locks, start, trail.steps)
    and (trail.blocked_by is none) == is_open(layout, start, trail.steps)
    and (trail.blocked_by is none
      or (trail.steps.last() is some(last) and last.move.lock?.points == trail.blocked_by))
}

spec fn has_locks(all: Set<Lock>, start: Start, steps: [Step]) -> Bool {
  opaque
  every lock: Lock {
    all.has(lock) == (sets(steps, lock) or sets(start.behind, lock))
  }
}

proof fn trail_grows(layout: Layout, start: Start, before: Trail, step: Step, trail: Trail) {
  require is_tracked(layout, start, before) and before.blocked_by is none
  require extends(trail, before, layout, start, step)
  claim is_tracked(layout, start, trail)
}

spec fn begins_with(walk: Walk, steps: [Step]) -> Bool {
  opaque
  steps.is_prefix_of(walk.steps)
}

spec fn is_under_way(walk: Walk, trails: [Trail]) -> Bool {
  any trail in trails { begins_with(walk, trail.steps) }
}

proof fn way_grows(
  layout: Layout,
  start: Start,
  steps: [Step],
  step: Step,
  is_far_enough: fn([Step], Entrance, Piece) -> Bool,
) {
  require is_way(layout, start, steps, is_far_enough)
    and goes_on(layout, start, steps, step, is_far_enough)
  claim is_way(layout, start, steps + [step], is_far_enough)
}

proof fn walk_goes_on(
  layout: Layout,
  start: Start,
  steps: [Step],
  walk: Walk,
  is_far_enough: fn([Step], Entrance, Piece) -> Bool,
) {
  require is_walk(layout, start, walk, is_far_enough) and begins_with(walk, steps)
  claim steps.size <= walk.steps.size
  claim if steps.size == walk.steps.size {
    steps == walk.steps
  } else {
    goes_on(layout, start, steps, walk.steps[steps.size], is_far_enough)
      and begins_with(walk, steps + [walk.steps[steps.size]])
  }
}

spec fn extends(trail: Trail, before: Trail, layout: Layout, start: Start, step: Step) -> Bool {
  trail.steps == before.steps + [step]
    and every piece: PieceId {
      trail.seen.has(piece) == (before.seen.has(piece) or piece == step.piece)
    }
    and every lock: Lock {
      trail.locks.has(lock) == (before.locks.has(lock) or step.move.lock == lock)
    }
    and trail.blocked_by
      == (if step.move.lock is some(lock)
          and (before.locks.has(lock.opposite())
            or (start.heeds_clamps and is_clamped_against(layout, lock))) {
              lock.points
            } else {
              before.blocked_by
            })
    and trail.joint == step.move.to
    and layout.across(step.piece, step.move.to) == trail.ahead
}
