// Reads a layout file, and refuses one whose pieces don't fit together.
part of layout

// The word that begins a line, and the form that the line has to take.
table Keyword | form: Str {
  overlap     | "overlap METERS"
  track       | "track SECTION from JOINT to JOINT METERS"
  points      | "points NAME in SECTION toe JOINT normal JOINT METERS reverse JOINT METERS"
  crossing    | "crossing SECTION from JOINT to JOINT METERS and JOINT to JOINT METERS"
  signal      | "signal NAME at JOINT into SECTION [overlap METERS]"
  buffer      | "buffer JOINT"
  trap        | "trap JOINT"
  boundary    | "boundary JOINT"
  exit        | "exit JOINT"
  coupled     | "coupled NAME POINTS POINTS ..."
  clamped     | "clamped POINTS-OR-GROUP POSITION"
}

data SignalLine { line: Int, joint: Text, section: Text, overlap: Meters? }
data GroupLine { line: Int, name: Text, ends: List<Text> }
data ClampLine { line: Int, name: Text, position: Position }

// The file as far as it has been read. Lines may come in any order, so signals are placed and
// points are coupled and clamped last.
type Draft {
  layout: Layout = Layout {
    pieces: [],
    ends: Map(),
    signals: Map(),
    groups: Map(),
    clamps: Map(),
    joints: Map(),
  },
  overlap: Meters? = none,
  points: Set<Text> = Set(),
  signals: Map<Text, SignalLine> = Map(),
  groups: List<GroupLine> = [],
  clamps: List<ClampLine> = [],
  piece_lines: List<Int> = [],
  joint_lines: Map<Text, Int> = Map(),  // The last line that names each joint.
}

pub fn parse(text: Str) -> Layout fails Rejected {
  var draft = Draft {}
  source.read_lines(text, line => draft.add_line(line))

  var errors = draft.joint_errors() + draft.section_errors()
  errors.append(draft.form_groups())
  errors.append(draft.fit_clamps())
  for name, signal in copy draft.signals {
    draft.place_signal(name, signal) catch bad {
      errors.push(FileError { line: signal.line, message: bad.message })
    }
  }

  if draft.signals.is_empty() {
    errors.push(FileError { line: none, message: "the layout has no signals" })
  }

  errors.sort_by(error => error.line else 0)
  if not errors.is_empty() { fail Rejected { errors } }

  draft.layout.lock_by_group()
  draft.layout
}

fn Draft.add_line(edit self, line: Line) fails BadLine {
  match line.words {
    ["overlap", length] => {
      if @overlap is not none { fail BadLine { message: "the overlap is given twice" } }
      @overlap = meters(length, least: 0)
    }
    ["track", section, "from", a, "to", b, length] =>
      @add_piece(line.number, section, [a, b], both_ways(a, b, length))
    ["crossing", section, "from", a, "to", b, first, "and", c, "to", d, second] => {
      moves = both_ways(a, b, first) + both_ways(c, d, second)
      @add_piece(line.number, section, [a, b, c, d], moves)
    }
    ["points", name, "in", section, "toe", toe, "normal", a, first, "reverse", b, second] => {
      points = source.name(name)
      if not @points.add(points) { fail BadLine { message: "points {name} are given twice" } }
      moves = both_ways(toe, a, first, Lock { points, position: :normal })
        + both_ways(toe, b, second, Lock { points, position: :reverse })
      @add_piece(line.number, section, [toe, a, b], moves)
    }
    ["signal", name, "at", joint, "into", section] =>
      @add_signal(name, SignalLine { line: line.number, joint, section, overlap: none })
    ["signal", name, "at", joint, "into", section, "overlap", length] => {
      overlap = meters(length, least: 0)
      @add_signal(name, SignalLine { line: line.number, joint, section, overlap })
    }
    ["coupled", name, ..] => {
      ends = line.words[2..].map(source.name)
      @groups.push(GroupLine { line: line.number, name: source.name(name), ends })
    }
    ["clamped", name, word] => {
      position = Position.from_name(word)
        else fail BadLine { message: "expected normal or reverse, but found {word}" }
      @clamps.push(ClampLine { line: line.number, name: source.name(name), position })
    }
    [word, joint] if End.from_name(word) is some(end) => {
      if @layout.ends.has(joint) { fail BadLine { message: "the end {joint} is given twice" } }
      @layout.ends[source.name(joint)] = end
      @joint_lines[joint] = line.number
    }
    else => fail BadLine { message: expected_form(line.words[0]) }
  }
}

fn expected_form(word: Str) -> Text {
  if Keyword.from_name(word) is some(keyword) { return "expected: {keyword.form}" }
  "{word} isn't one of: {Keyword.all.map(keyword => keyword.name).join(", ")}"
}

fn meters(word: Str, least: Meters) -> Meters fails BadLine {
  if word.to_int() is some(length) and length >= least { return length }
  fail BadLine { message: "expected a whole number of meters, at least {least}, but found {word}" }
}

fn both_ways(a: Str, b: Str, length: Str, lock: Lock? = none) -> List<Move> fails BadLine {
  move = Move { from: source.name(a), to: source.name(b), length: meters(length, least: 1), lock }
  [move, Move { ..move, from: b, to: a }]
}

fn Draft.add_piece(edit self, line: Int, section: Str, joints: [Str], take moves: List<Move>) {
  if Set.of(joints).size < joints.size { fail BadLine { message: "the line names a joint twice" } }

  @layout.pieces.push(Piece { section: source.name(section), moves })
  @piece_lines.push(line)
  piece = PieceId.at(@layout.pieces, @layout.pieces.size - 1)
  for joint in joints {
    @layout.joints.get_or_insert(joint, []).push(piece)
    @joint_lines[joint] = line
  }
}

fn Draft.add_signal(edit self, name: Str, take signal: SignalLine) fails BadLine {
  if @signals.has(name) { fail BadLine { message: "signal {name} is given twice" } }
  @signals[source.name(name)] = signal
}

fn Draft.joint_errors(self) -> List<FileError> {
  @joint_lines.filter_map((joint, line) => {
    pieces = @layout.joints.get(joint)?.size else 0
    FileError { line, message: "{joint} {try joint_fault(pieces, @layout.ends.has(joint))}" }
  })
}

table joint_fault(pieces: Int, is_end: Bool) -> Str? {
  1 | true  => none
  2 | false => none
  0 | _     => "isn't on any track"
  1 | false => "is a loose end: join it, or make it a buffer, trap, boundary or exit"
  _ | true  => "is given as an end, but the track goes on there"
  _ | false => "joins more than two pieces of track"
}

// A section's pieces have to touch each other, or else its name was used twice by accident.
fn Draft.section_errors(self) -> List<FileError> {
  var errors = List<FileError>(), sections = Set<Text>(), seen = Set<PieceId>()
  for id: PieceId, piece in @layout.pieces {
    if not seen.add(id) { continue }
    if not sections.add(piece.section) {
      message = "this part of section {piece.section} doesn't touch the rest of it"
      errors.push(FileError { line: @piece_lines[Int(id)], message })
    }

    var waiting: List<PieceId> = [id]
    while waiting.pop() is some(next) {
      for other in @layout.pieces[next].moves.flat_map(move => copy @layout.joints[move.to]) {
        if @layout.pieces[other].section == piece.section and seen.add(other) {
          waiting.push(other)
        }
      }
    }
  }

  errors
}

// Notes the group of each end, and returns all that's wrong with the `coupled` lines.
fn Draft.form_groups(edit self) -> List<FileError> {
  var errors = List<FileError>(), names = Set<Text>()
  for GroupLine { line, name, ends } in @groups {
    var faults = Set<Text>(), seen = Set<Text>()
    if @points.has(name) { faults.add("{name} names both points and a group") }
    if not names.add(name) { faults.add("group {name} is given twice") }
    if ends.size < 2 { faults.add("group {name} needs at least two ends") }

    for end in ends {
      if not seen.add(end) {
        faults.add("the line names {end} twice")
      } else if not @points.has(end) {
        faults.add("the layout has no points named {end}")
      } else if @layout.groups.get(end) is some(other) {
        faults.add("{end} is already an end of {other}")
      } else {
        @layout.groups[end] = name
      }
    }

    errors.append(faults.map(message => FileError { line, message }))
  }

  errors
}

// Notes each clamp, once the groups are formed, and returns what's wrong with the `clamped` lines.
fn Draft.fit_clamps(edit self) -> List<FileError> {
  var errors = List<FileError>()
  groups = Set.of(@groups.map(group => copy group.name))
  for ClampLine { line, name, position } in @clamps {
    if @layout.groups.get(name) is some(group) {
      errors.push(FileError { line, message: "{name} is an end of {group}, so name that instead" })
    } else if not @points.has(name) and not groups.has(name) {
      errors.push(FileError { line, message: "the layout has no points or group named {name}" })
    } else if @layout.clamps.has(name) {
      errors.push(FileError { line, message: "{name} is clamped twice" })
    } else {
      @layout.clamps[name] = position
    }
  }

  errors
}

// After this, two ends of a group have the same locks, and only their pieces tell them apart.
fn Layout.lock_by_group(edit self) {
  for edit piece in @pieces {
    for edit move in piece.moves {
      if edit move.lock is some(lock) and @groups.get(lock.points) is some(group) {
        lock.points = group
      }
    }
  }
}

fn Draft.place_signal(edit self, name: Str, signal: SignalLine) fails BadLine {
  // A route's exit is a signal or an end, so a name has to say which.
  if @layout.ends.has(name) {
    fail BadLine { message: "{name} names both a signal and an end" }
  }

  entrance = @layout.entrance_into(signal.section, signal.joint)
  if @layout.signals.get(entrance) is some(other) {
    fail BadLine { message: "{other.name} already stands there, facing the same way" }
  }

  overlap = signal.overlap else @overlap else fail BadLine {
    message: "signal {name} has no overlap length, and there's no line `overlap METERS`",
  }

  @layout.signals[entrance] = Signal { name, entrance, overlap }
}

fn Layout.entrance_into(self, section: Str, joint: Str) -> Entrance fails BadLine {
  pieces = @joints.get(joint) else fail BadLine { message: "no track has a joint {joint}" }
  match pieces.filter(piece => @pieces[piece].section == section) {
    [piece] => Entrance { joint, piece }
    [] => fail BadLine { message: "section {section} doesn't reach {joint}" }
    else => fail BadLine { message: "{joint} is inside section {section}, and not at its edge" }
  }
}
