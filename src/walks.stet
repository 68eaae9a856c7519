// Follows the track as a train would, taking both ways at facing points.
import ./layout { Beyond, End, Entrance, Layout, Lock, Move, PieceId }

// One piece that a train runs over. It's facing if the train could have gone another way there.
pub data Step { piece: PieceId, section: Text, move: Move, is_facing: Bool }

pub type Stop =
  | arrived(Entrance)  // It went as far as it was asked to, and would go on here.
  | ended(joint: Text, end: End)
  | looped(section: Text)  // It came back to a piece that it had already run over.

pub data Walk { steps: List<Step>, stop: Stop }

// Where on a train's way something is needed.
pub data Place { section: Text, part: Part }
pub type Part = route | overlap

// A walk that's still under way.
type Trail { steps: List<Step>, seen: Set<PieceId>, joint: Text, ahead: Beyond }

// Returns every way from `start`, with normal before reverse. Each goes on until the track ends or
// `is_far_enough`, which is given the steps so far and the place where the next one would begin.
pub fn explore(
  layout: Layout,
  start: Entrance,
  is_far_enough: fn([Step], Entrance) -> Bool,
) -> List<Walk> {
  var walks = List<Walk>()
  var trails: List<Trail> = [
    Trail { steps: [], seen: Set(), joint: start.joint, ahead: :track(start) },
  ]

  while trails.pop() is some(trail) {
    stop: Stop = match trail.ahead {
      :end(end) => :ended(trail.joint, end)
      :track(next) if is_far_enough(trail.steps, next) => :arrived(next)
      :track(next) if trail.seen.has(next.piece) => :looped(layout.pieces[next.piece].section)
      :track(next) => {
        steps = steps_from(layout, next)
        for step in reverse steps[1..] { trails.push(trail.extended(layout, step)) }
        trails.push(trail.extended(layout, steps[0]))
        continue
      }
    }

    walks.push(Walk { steps: trail.steps, stop })
  }

  walks
}

fn Trail.extended(take self, layout: Layout, step: Step) -> Trail {
  @steps.push(step)
  @seen.add(step.piece)
  @joint = step.move.to
  @ahead = layout.beyond(step.piece, step.move.to)
  self
}

pub fn steps_from(layout: Layout, entrance: Entrance) -> List<Step> {
  moves = layout.moves(entrance)
  section = layout.pieces[entrance.piece].section
  moves.map(move => Step { piece: entrance.piece, section, move, is_facing: moves.size > 1 })
}

// The positions of facing points, which tell a walk from the others with the same start.
pub fn choices(steps: [Step]) -> List<Lock> {
  steps.filter_map(step => if step.is_facing { step.move.lock } else { none })
}

pub fn sections(steps: [Step]) -> Set<Text> { Set.of(steps.map(step => copy step.section)) }
pub fn pieces(steps: [Step]) -> Set<PieceId> { Set.of(steps.map(step => step.piece)) }
