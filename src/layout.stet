// The railway as a graph: pieces of track that meet at named joints.
part layout_reader

import ./source { BadLine, Line, FileError, Rejected }

pub type Meters = Int where it >= 0
pub type Position = normal | reverse

// `points` is the name that they're worked by, which for an end of a group is the group's.
pub data Lock { points: Text, position: Position }

pub fn Lock.opposite(self) -> Lock {
  claim result.points == @points and result.position != @position

  Lock { ..self, position: if @position is :normal { :reverse } else { :normal } }
}

// Writes locks as a control table does, as in "P1=normal P2=reverse".
pub fn lock_words(locks: [Lock]) -> Text {
  locks.map(lock => "{lock.points}={lock.position.name}").join(" ")
}

// The ways that the track can stop.
pub type End =
  | buffer    // Trains are sent here, and may stand and set off again.
  | trap      // A run-off beyond trap points. No train is sent here, and none comes out.
  | boundary  // The line goes on outside the layout, and trains come and go.
  | exit      // The line goes on outside the layout, and trains only leave.

pub type PieceId = index of Layout.pieces

// A stretch of plain track, a set of points or a diamond crossing. Several may share a section.
pub data Piece { section: Text, moves: List<Move> }

pub fn Piece.is_plain(self) -> Bool { @moves.size == 2 }

// The toe of points is the only joint from which a train can go more than one way.
pub fn Piece.is_toe(self, joint: Str) -> Bool { @moves.count(move => move.from == joint) > 1 }

// If the joint is a leg of points, returns the lock that sets them for it.
pub fn Piece.leg_at(self, joint: Str) -> read Lock? {
  move = try @moves.first_where(move => move.from == joint)
  if move.lock is some(lock) and not @is_toe(joint) { lock } else { none }
}

// The joint at the end of the leg that the lock sets these points for.
pub fn Piece.joint_of_leg(self, lock: Lock) -> Str {
  move = @moves.first_where(move => move.lock == lock and @is_toe(move.from))
    else panic("points have a leg for each position")
  move.to
}

// The name that the piece is worked by, or none if it isn't points.
pub fn Piece.points_name(self) -> Text? {
  move = try @moves.first_where(move => move.lock is not none)
  copy move.lock?.points
}

// One way over a piece, in one direction. Over points, it has the position that leads that way.
pub data Move { from: Text, to: Text, length: Meters, lock: Lock? = none }

// A joint, as seen by a train that's about to run over it into the piece.
pub data Entrance { joint: Text, piece: PieceId }

pub data Signal { name: Text, entrance: Entrance, overlap: Meters }

// What a train meets when it leaves a piece.
pub type Beyond = track(Entrance) | end(End)

// Only `parse` makes a Layout, so each joint has either two pieces, or one piece and an end.
pub type Layout {
  pub readonly pieces: List<Piece>,
  pub readonly ends: Map<Text, End>,
  pub readonly signals: Map<Entrance, Signal>,
  pub readonly groups: Map<Text, Text>,      // For each set of points that's coupled, its group.
  pub readonly clamps: Map<Text, Position>,  // By points or group, in the order of their lines.
  joints: Map<Text, List<PieceId>>,
}

// Whether the points are clamped in the lock's position.
pub fn Layout.is_clamped(self, lock: Lock) -> Bool {
  claim result == (@clamps.get(lock.points) == lock.position)

  @clamps.get(lock.points) is some(position) and position == lock.position
}

// Whether the points are clamped in the other position, so that the lock can't be set.
pub fn Layout.clamp_forbids(self, lock: Lock) -> Bool {
  claim result == @is_clamped(lock.opposite())

  @clamps.get(lock.points) is some(position) and position != lock.position
}

// There are two moves at the toe of points, and one anywhere else.
pub fn Layout.moves(self, entrance: Entrance) -> List<read Move> {
  claim every move: Move { result.has(move) == @has_move(entrance, move) }

  var moves = List<read Move>()
  for move in @pieces[entrance.piece].moves {
    if move.from == entrance.joint { moves.push(move) }
  }

  moves
}

pub spec fn Layout.has_move(self, entrance: Entrance, move: Move) -> Bool {
  @piece(entrance.piece) is some(piece) and piece.moves.has(move) and move.from == entrance.joint
}

pub spec fn Layout.piece(self, id: PieceId) -> Piece? { @pieces.get(Int(id)) }

// The other piece at a joint, or else the end that's there.
pub spec fn Layout.across(self, piece: PieceId, joint: Text) -> Beyond? {
  pieces = try @joints.get(joint)
  if pieces.first_where(other => other != piece) is some(next) {
    return :track(Entrance { joint, piece: next })
  }

  :end(try @ends.get(joint))
}

pub fn Layout.beyond(self, piece: PieceId, joint: Str) -> Beyond {
  claim @across(piece, joint) == result

  match @joints[joint].first_where(other => other != piece) {
    some(next) => :track(Entrance { joint, piece: next })
    none => :end(@ends[joint])
  }
}

// The way in from one of the layout's ends.
pub fn Layout.entrance_at(self, end: Str) -> Entrance {
  require @ends.has(end)
  claim @way_in(end) == result

  Entrance { joint: end, piece: @joints[end][0] }
}

pub spec fn Layout.way_in(self, end: Text) -> Entrance? {
  Entrance { joint: end, piece: try (try @joints.get(end)).first() }
}
