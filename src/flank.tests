import ./samples { double_slip, passing_loop, route_of, scissors, station, two_sidings, two_ways }

// For each fork of a route, its guards and the sections that they protect.
fn guards(text: Str, title: Str) -> List<Text> {
  route = route_of(text, title)
  route.forks.map(fork => {
    fork.flank.map(each => "{guard_name(each.guard)}@{each.place.section}").join(" ")
  })
}

fn guard_name(guard: Guard) -> Text {
  match guard {
    :signal(name) | :nothing(name) => name
    :points(lock) => layout.lock_words([lock])
  }
}

test "the nearest signal or points protect a route, and its overlap too" {
  expect guards(station, "S1 to S3") == ["S6@TC P3=normal@TF"]
  expect guards(station, "S1 to S5") == ["S4@TC P2=normal@TG", "S4@TC S3@TF"]
}

test "a signal that faces away protects nothing" {
  turned = station.replace("signal S6 at j4 into TC", "signal S6 at j4 into TE")
  expect guards(turned, "S4 to west") == ["P2=normal@TC"]
}

test "the search passes over a crossing" {
  expect guards(scissors, "SA to ae") == ["B2=normal@TA1 B1=normal@TA2"]
}

test "points with both legs toward the route give way to what's beyond them" {
  expect guards(scissors, "SA to be") == ["SC@X SB@TB2"]
}

test "track that only leads back to the route needs no protection" {
  expect guards(two_ways, "S1 to S2 via P1=normal") == [""]
}

test "a crossing needs protection on both sides, unless trains only leave that way" {
  diamond = """
    overlap 0
    boundary w
    boundary n
    exit e
    exit s
    crossing X from w to e 20 and n to s 20
    signal SW at w into X
    signal SN at n into X

    """

  expect guards(diamond, "SW to e") == ["SN@X"]
  expect guards(diamond.replace("exit s", "boundary s") + "signal SS at s into X", "SW to e")
    == ["SN@X SS@X"]
}

test "the flank of a crossing in an overlap is put down to the overlap" {
  text = """
    overlap 10
    boundary w
    boundary n
    exit e
    exit s
    track A from w to a 100
    crossing X from a to e 20 and n to s 20
    signal S1 at w into A
    signal S2 at a into X
    signal SN at n into X
    """

  expect route_of(text, "S1 to S2").forks[0].flank
    == [Protection { guard: :signal("SN"), place: Place { section: "X", part: :overlap } }]
  expect route_of(text, "S2 to e").forks[0].flank
    == [Protection { guard: :signal("SN"), place: Place { section: "X", part: :route } }]
}

test "beyond a fork, the guards on the normal leg are listed first" {
  text = """
    overlap 0
    boundary w
    boundary n
    boundary r
    exit e
    points P in A toe e normal w 50 reverse x 50
    points F in B toe x normal n 50 reverse r 50
    signal SW at w into A
    signal SR at r into B
    signal SN at n into B
    """

  expect guards(text, "SW to e") == ["SN@A SR@A"]
}

test "a guard is put down to the track that a vehicle from it would hit first" {
  // A vehicle from n crosses the overlap at X, and goes on to the route's points.
  text = """
    boundary w
    boundary n
    exit e
    points P in A toe a normal w 50 reverse x 50
    crossing X from a to e 20 and n to x 20
    signal S1 at w into A
    signal S2 at a into X
    signal SN at n into X

    """

  expect guards(text + "overlap 0", "S1 to S2") == ["SN@A"]
  expect guards(text + "overlap 10", "S1 to S2") == ["SN@X"]
}

test "an end protects nothing if the route sets its group the other way" {
  expect guards(double_slip, each("S1 to e1", "S1 to e2")) == ["S2@X"]
  expect guards(double_slip, each("S2 to e1", "S2 to e2")) == ["S1@X"]
}

test "nor does it if the overlap sets the group the other way, though another fork may not" {
  text = two_sidings
    .replace("coupled 101 P1 P2", "coupled 101 P1 F")
    .replace(
      "track B from c to e 300",
      """
        points F in B toe c normal e 300 reverse t 9
        trap t
        signal S4 at c into B
        """,
    )

  expect guards(text, "S1 to S4") == ["101=normal@X1 P2=reverse@X2", "S2@X1 P2=reverse@X2"]
}

test "what's beyond an end is put down to where the route's own setting leads it" {
  expect guards(scissors + "coupled 1 A1 A2 B1 B2", "SA to be") == ["SB@X SC@X"]
}

// A line from the signal S, with trailing points whose reverse legs come from these joints.
fn line_with_junctions(joints: [Str]) -> Text {
  var text = "overlap 0\nboundary j0\nexit j{joints.size}\nsignal S at j0 into X0\n"
  for at, joint in joints {
    text.add("points Q{at} in X{at} toe j{at + 1} normal j{at} 9 reverse {joint} 9\n")
  }

  text
}

test "groups that flank protection needs both ways are given up, until there are no more" {
  text = line_with_junctions(["a", "b", "c"]) + """
    points A in TA toe d normal a 9 reverse t1 9
    points B in TB toe y2 normal t2 9 reverse b 9
    points C in TC toe y3 normal t3 9 reverse c 9
    points D in TD toe y1 normal d 9 reverse t4 9
    trap t1
    trap t2
    trap t3
    trap t4
    buffer y1
    buffer y2
    buffer y3
    signal S1 at y1 into TD
    signal S2 at y2 into TB
    signal S3 at y3 into TC

    """

  expect guards(text + "coupled 2 C D", "S to j3") == ["A=reverse@X0 B=normal@X1 2=normal@X2"]
  expect guards(text + "coupled 1 A B", "S to j3") == ["D=reverse@X0 S2@X1 C=normal@X2"]
  expect guards(text + "coupled 1 A B\ncoupled 2 C D", "S to j3") == ["S1@X0 S2@X1 S3@X2"]
}

test "an end with both legs toward the route doesn't count as needing its group" {
  text = line_with_junctions(["a", "b", "c", "d"]) + """
    points A in TA toe y1 normal a 9 reverse b 9
    points C in TC toe y2 normal t1 9 reverse c 9
    points D in TD toe y3 normal d 9 reverse t2 9
    trap t1
    trap t2
    buffer y1
    buffer y2
    buffer y3
    signal S1 at y1 into TA
    signal S2 at y2 into TC
    signal S3 at y3 into TD

    """

  expect guards(text + "coupled 1 A C", "S to j4") == ["S1@X1 1=normal@X2 D=reverse@X3"]

  // With its group given up, what's beyond it is still given once, for the furthest place.
  expect guards(text + "coupled 1 A C D", "S to j4") == ["S1@X1 S2@X2 S3@X3"]
}

test "the search ends on a ring that leads back to an end that protects nothing" {
  text = line_with_junctions(["a"]) + """
    points A in TA toe r1 normal a 9 reverse r2 9
    track R from r1 to r2 99
    coupled 1 Q0 A
    """

  expect guards(text, "S to j1") == [""]
}

test "points that are clamped toward a route protect nothing, and those clamped away do" {
  expect guards(station + "clamped P3 normal", "S3 to east") == ["P3=normal@TF"]
  expect guards(station + "clamped P3 reverse", "S3 to east") == ["S5@TF"]
  expect guards(station + "clamped P3 reverse", "S1 to S3") == ["S6@TC S5@TF"]
}

test "a clamp settles a group that flank protection would need both ways" {
  expect guards(two_sidings + "clamped 101 normal", "S1 to e") == ["101=normal@X1 S3@X2"]
  expect guards(two_sidings + "clamped 101 reverse", "S1 to e") == ["S2@X1 101=reverse@X2"]
}

test "if both legs of clamped points lead to the route, what's beyond is put down to the open one" {
  text = line_with_junctions(["a", "b"])
    + "points A in TA toe y normal a 9 reverse b 9\nbuffer y\nsignal S1 at y into TA\n"
  expect guards(text + "clamped A normal", "S to j2") == ["S1@X0"]
  expect guards(text + "clamped A reverse", "S to j2") == ["S1@X1"]
}

test "a vehicle could trail through clamped points, so the leg that's out of use needs a guard" {
  expect guards(station + "clamped P1 normal", "S4 to west") == ["S6@TC"]
}

test "points that lead head-on into a route or its overlap give way to what's beyond them" {
  text = passing_loop.replace("overlap 100", "overlap {each(0, 100)}")
  expect guards(text, "S1 to S3") == ["S2@X"]
  expect guards(text + "signal S4 at f into N", "S1 to S3") == ["P2=normal@X"]
}

test "a signal inside the overlap is too late to stop a vehicle that runs head-on into it" {
  text = passing_loop + "signal S4 at d into M\n"
  expect guards(text, "S1 to S3") == ["S2@X"]
  expect guards(text.replace("overlap 100", "overlap 0"), "S1 to S3") == ["P2=normal@X"]
}

// The passing loop, with the points F between P2 and the overlap.
fn loop_with_points(toe: Str, normal: Str) -> Text {
  passing_loop.replace("from d to f", "from d to k")
    + "points F in Z toe {toe} normal {normal} 9 reverse t 9\ntrap t\n"
}

test "facing points on the way head-on may lie either way, unless the path or a clamp sets them" {
  text = loop_with_points(toe: "f", normal: "k")
  expect guards(text + each("", "clamped F normal", "coupled 1 P1 F"), "S1 to S3") == ["S2@X"]
  expect guards(text + "clamped F reverse", "S1 to S3") == ["P2=normal@X"]

  // F now leads into the trap when it's normal.
  swapped = text.replace("normal k 9 reverse t 9", "normal t 9 reverse k 9")
  expect guards(swapped + "coupled 1 P1 F", "S1 to S3") == ["P2=normal@X"]
  expect guards(swapped + "coupled 1 P2 F", "S1 to S3") == ["S2@X"]
}

test "trailing points don't stop a vehicle on its way head-on, however they lie" {
  text = loop_with_points(toe: "k", normal: "f") + each("", "clamped F normal", "clamped F reverse")
  expect guards(text, "S1 to S3") == ["S2@X"]
}

test "points that the path or a clamp sets for the way head-on still protect the flank" {
  expect guards(passing_loop + "clamped P2 normal", "S1 to S3") == ["P2=normal@X"]
  expect guards(passing_loop + "coupled 1 P1 P2", "S1 to S3") == ["1=normal@X"]

  in_overlap = passing_loop.replace(
    "track N from d to f 150",
    "points C in N toe f normal d 150 reverse t 9\ntrap t",
  )
  expect guards(in_overlap + "coupled 1 C P2", "S1 to S3") == ["1=normal@X"]
}

test "points are locked even if only an exit, a trap or the route lies beyond their toe" {
  points = "points A in TA toe b normal a 9 reverse t 9\ntrap t\n"
  expect guards(line_with_junctions(["a"]) + points + each("exit b", "trap b"), "S to j1")
    == ["A=reverse@X0"]
  expect guards(line_with_junctions(["a", "b"]) + points, "S to j2") == ["A=reverse@X0"]
}
