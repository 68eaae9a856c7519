import ./samples { crossover, errors_of, scissors, station }

// A valid layout of five lines, which the cases below add to.
const siding = "overlap 100\nboundary w\nbuffer e\ntrack A from w to e 50\nsignal S at w into A\n"

fn errors_in(text: Str) -> Text { errors_of(() => parse(text).pieces.size) }

// The errors in some lines that come before a layout with the points A1, A2, B1 and B2.
fn errors_in_lines(lines: Str) -> Text { errors_in("{lines}\n{scissors}") }

test "the pieces of the station are joined up" {
  layout = parse(station)
  s5 = layout.signals.values()[4]
  expect s5.name == "S5" and s5.overlap == 180
  expect layout.moves(s5.entrance).map(move => "{move.to} {move.length}") == ["spur 40", "j8 30"]
  expect layout.beyond(s5.entrance.piece, "spur") == :end(:trap)
  expect layout.beyond(s5.entrance.piece, "j8") is :track(next)
    and layout.moves(next)[0].lock == Lock { points: "P2", position: :reverse }
}

test "only points have a name, a toe and legs" {
  layout = parse(scissors)
  [points, track, ..] = layout.pieces else panic("the scissors begin with points and track")
  reversed = Lock { points: "A1", position: :reverse }
  expect points.points_name() == "A1" and points.joint_of_leg(reversed) == "x1"
  expect points.is_toe("aw") and points.leg_at("aw") is none
  expect not points.is_toe("x1") and points.leg_at("x1") == reversed

  other = each(track, layout.pieces[6])  // The last piece is the crossing.
  expect other.points_name() is none
  expect other.moves.all(move => not other.is_toe(move.from) and other.leg_at(move.from) is none)
}

test "a signal's own overlap replaces the layout's" {
  layout = parse(siding + "signal T at e into A overlap 0")
  expect layout.signals.values().map(signal => signal.overlap) == [100, 0]
}

test "a line that can't be read is refused" {
  expect errors_in(siding) == ""
  expect errors_in(siding + "track B a b")
    == "6: expected: track SECTION from JOINT to JOINT METERS"
  expect errors_in(siding + "bridge B").starts_with("6: bridge isn't one of: overlap, track, ")
  expect errors_in(siding + "track B from a to a 5") == "6: the line names a joint twice"

  length = each("0", "-5", "1.5", "5m", "99999999999999999999")
  expect errors_in(siding + "track B from a to b {length}")
    == "6: expected a whole number of meters, at least 1, but found {length}"
}

test "nothing may be given twice" {
  expect errors_in(siding + "overlap 5") == "6: the overlap is given twice"
  expect errors_in(siding + "trap e") == "6: the end e is given twice"
  expect errors_in(siding + "signal S at e into A") == "6: signal S is given twice"
  expect errors_in(siding + "signal e at e into A") == "6: e names both a signal and an end"
  expect errors_in(siding + "signal T at w into A")
    == "6: S already stands there, facing the same way"
  expect errors_in(siding + "points P in B toe a normal b 5 reverse c 5\n".repeat(2))
    == "7: points P are given twice"
  expect errors_in(siding + "track A from a to b 5\ntrap a\ntrap b")
    == "6: this part of section A doesn't touch the rest of it"
}

test "each joint has to join two things" {
  expect errors_in(siding.replace("buffer e", ""))
    == "4: e is a loose end: join it, or make it a buffer, trap, boundary or exit"
  expect errors_in(siding + "exit x") == "6: x isn't on any track"
  expect errors_in(siding + "track B from e to x 5\nexit x")
    == "6: e is given as an end, but the track goes on there"
  expect errors_in(station + "track X from j1 to x 5\nexit x")
    .ends_with(": j1 joins more than two pieces of track")
}

test "a signal has to stand at the edge of a section, and have an overlap length" {
  expect errors_in("") == "0: the layout has no signals"
  expect errors_in(siding + "signal T at x into A") == "6: no track has a joint x"
  expect errors_in(siding + "signal T at e into B") == "6: section B doesn't reach e"
  expect errors_in(
    siding.replace("buffer e", "track A from e to x 5") + "exit x\nsignal T at e into A"
  ) == "7: e is inside section A, and not at its edge"
  expect errors_in(siding.replace("overlap 100", ""))
    == "5: signal S has no overlap length, and there's no line `overlap METERS`"
}

test "no name may have = in it" {
  line = each(
    "track x=y from a to b 5",
    "track B from x=y to b 5",
    "track B from a to x=y 5",
    "points x=y in B toe a normal b 5 reverse c 5",
    "signal x=y at e into A",
    "exit x=y",
    "coupled x=y P Q",
    "coupled 1 P x=y",
    "clamped x=y normal",
  )

  expect errors_in(siding + line) == "6: the name x=y can't contain ="
}

test "a section in two parts is found after one that has several pieces" {
  long_siding = siding.replace("buffer e", "track A from e to x 5") + "buffer x\n"
  expect errors_in(long_siding) == ""
  expect errors_in(long_siding + "track A from a to b 5\ntrap a\ntrap b")
    == "7: this part of section A doesn't touch the rest of it"
}

test "the ends of a group are locked by its name, wherever its line comes" {
  layout = parse(each("coupled 101 P2 P3\n" + station, station + "coupled 101 P3 P2"))
  names = layout.pieces.flat_map(piece => piece.moves.filter_map(move => copy move.lock?.points))
  expect names.join(" ") == "P1 P1 P1 P1 101 101 101 101 101 101 101 101"
  expect layout.groups == Map.of_pairs([("P2", "101"), ("P3", "101")])
}

test "a group needs two or more ends, which are points that are in no other group" {
  expect errors_in_lines(each("coupled 1 A1 B2\ncoupled 2 B1 A2", "coupled 1 A1 A2 B1 B2")) == ""
  expect errors_in_lines("coupled") == "1: expected: coupled NAME POINTS POINTS ..."
  expect errors_in_lines(each("coupled 1", "coupled 1 A1")) == "1: group 1 needs at least two ends"
  expect errors_in_lines("coupled 1 A1 A1") == "1: the line names A1 twice"
  expect errors_in_lines("coupled 1 A1 B2\ncoupled 2 B1 A1") == "2: A1 is already an end of 1"
  expect errors_in_lines("coupled 1 A1 B2\ncoupled 2 B1 1") == "2: the layout has no points named 1"
  expect errors_in(crossover.replace("101 P1 P2", "101 P1 P9"))
    == "14: the layout has no points named P9"
}

test "a group can't have the name of points or of another group" {
  name = each("A1", "B1")
  expect errors_in_lines("coupled {name} A1 B2") == "1: {name} names both points and a group"
  expect errors_in_lines("coupled 1 A1 B2\ncoupled 1 B1 A2") == "2: group 1 is given twice"
}

test "every name that's at fault in a group is given" {
  expect errors_in_lines("coupled 1 P8 A1 P9")
    == "1: the layout has no points named P8\n1: the layout has no points named P9"
}

test "clamps are kept in the order of their lines, wherever those come" {
  clamps = "clamped P1 reverse\nclamped 101 normal\n"
  coupled = station + "coupled 101 P2 P3\n"
  layout = parse(each(clamps + coupled, coupled + clamps))
  expect layout.clamps.map((name, position) => "{name} {position.name}")
    == ["P1 reverse", "101 normal"]
}

test "a clamp needs points or a group, and a position" {
  expect errors_in_lines(each("clamped", "clamped A1", "clamped A1=normal", "clamped A1 normal A2"))
    == "1: expected: clamped POINTS-OR-GROUP POSITION"

  word = each("left", "Normal")
  expect errors_in_lines("clamped A1 {word}") == "1: expected normal or reverse, but found {word}"

  name = each("a1", "TA1", "SA", "aw")
  expect errors_in_lines("clamped {name} normal")
    == "1: the layout has no points or group named {name}"
  expect errors_in_lines("clamped B2 normal\ncoupled 1 A1 B2")
    == "1: B2 is an end of 1, so name that instead"
}

test "nothing is clamped twice, even the same way" {
  name = each("A2", "1")
  lines = "coupled 1 A1 B2\nclamped {name} normal\nclamped {name} {each("normal", "reverse")}"
  expect errors_in_lines(lines) == "3: {name} is clamped twice"
}

test "a clamp isn't blamed for a fault in its group's line" {
  expect errors_in_lines("coupled 1 P8 P9\nclamped 1 normal")
    == "1: the layout has no points named P8\n1: the layout has no points named P9"
}
