import ./samples { crossover, ring, station, survey_of, titles, two_ways }

test "a route passes signals that face the other way, and never leads into a trap" {
  expect titles(station) == [
    "S1 to S3", "S1 to S5", "S2 to S4", "S2 to S6",
    "S3 to east", "S4 to west", "S5 to east", "S6 to west",
  ]

  expect survey_of(station).gaps.keys() == []
}

test "a trap that's made a buffer is the end of a route" {
  expect titles(station.replace("trap spur", "buffer spur")).has("S5 to spur")
}

test "two ways between the same signals are two routes" {
  expect titles(two_ways) == ["S1 to S2 via P1=normal", "S1 to S2 via P1=reverse", "S2 to e"]
}

test "a route may end at the signal where it began" { expect titles(ring) == ["S to S"] }

test "a way that needs a group both ways is no route, and runs over no track" {
  expect titles(crossover) == ["S1 to e1", "S1 to e2", "S2 to e2"]
  expect survey_of(crossover).gaps.is_empty()

  // From S1, the way to e2 now takes one end reverse and the other normal.
  crossed = crossover.replace("normal a2 40 reverse m 45", "normal m 45 reverse a2 40")
  expect titles(crossed) == ["S1 to e1", "S2 to e2"]
  expect survey_of(crossed).gaps.keys() == [:unreached("X1"), :unreached("X2")]
}

test "a title gives a group once, and has no via if the other ways can't be set" {
  // The track forks at P1 and joins at P2, and then does so again at P3 and P4.
  twice = two_ways
    .replace(
      "track E from f to e 100",
      """
        points P3 in E toe f normal g 40 reverse h 40
        points P4 in F toe e normal g 40 reverse h 40
        """,
    )
    .replace("signal S2 at f into E", "")

  expect titles(twice + "coupled 1 P1 P2 P3 P4")
    == ["S1 to e via 1=normal", "S1 to e via 1=reverse"]

  crossed = twice.replace("toe e normal g 40 reverse h 40", "toe e normal h 40 reverse g 40")
  expect titles(crossed + "coupled 1 P1 P4")
    == ["S1 to e via 1=normal P3=reverse", "S1 to e via 1=reverse P3=normal"]

  one_way = """
    overlap 0
    boundary w
    exit e
    trap t
    points P in A toe w normal a 9 reverse b 9
    points Q in B toe c normal a 9 reverse b 9
    points R in C toe e normal c 9 reverse t 9
    signal S at w into A
    coupled 1 P R
    """

  expect titles(one_way) == ["S to e"]
}

test "a way that a clamp stops is no route, at facing or trailing points" {
  expect titles(station + "clamped P3 normal")
    == ["S1 to S3", "S1 to S5", "S2 to S4", "S3 to east", "S4 to west", "S6 to west"]
  expect titles(crossover + "clamped 101 normal") == ["S1 to e1", "S2 to e2"]
  expect titles(crossover + "clamped 101 reverse") == ["S1 to e2"]
}

test "a title names clamped points, but has no via if the clamps leave one route" {
  expect titles(two_ways + "clamped " + each("P1 normal", "P2 reverse")) == ["S1 to S2", "S2 to e"]

  text = two_ways
    .replace("track E from f to e 100", "points P3 in E toe f normal e 99 reverse t 9")
    .replace("signal S2 at f into E", "trap t\nclamped P3 normal")
  expect titles(text) == ["S1 to e via P1=normal P3=normal", "S1 to e via P1=reverse P3=normal"]
}
