import ./samples { route_of, scissors, station, two_ways }

// For each fork of a route, its guards and the sections that they protect.
fn guards(text: Str, title: Str) -> List<Text> {
  route = route_of(text, title)
  route.forks.map(fork => {
    fork.flank.map(each => "{guard_name(each.guard)}@{each.place.section}").join(" ")
  })
}

fn guard_name(guard: Guard) -> Text {
  match guard {
    :signal(name) | :nothing(name) => name
    :points(lock) => layout.lock_words([lock])
  }
}

test "the nearest signal or points protect a route, and its overlap too" {
  expect guards(station, "S1 to S3") == ["S6@TC P3=normal@TF"]
  expect guards(station, "S1 to S5") == ["S4@TC P2=normal@TG", "S4@TC S3@TF"]
}

test "a signal that faces away protects nothing" {
  turned = station.replace("signal S6 at j4 into TC", "signal S6 at j4 into TE")
  expect guards(turned, "S4 to west") == ["P2=normal@TC"]
}

test "the search passes over a crossing" {
  expect guards(scissors, "SA to ae") == ["B2=normal@TA1 B1=normal@TA2"]
}

test "points with both legs toward the route give way to what's beyond them" {
  expect guards(scissors, "SA to be") == ["SC@X SB@TB2"]
}

test "track that only leads back to the route needs no protection" {
  expect guards(two_ways, "S1 to S2 via P1=normal") == [""]
}

test "a crossing needs protection on both sides, unless trains only leave that way" {
  diamond = """
    overlap 0
    boundary w
    boundary n
    exit e
    exit s
    crossing X from w to e 20 and n to s 20
    signal SW at w into X
    signal SN at n into X

    """

  expect guards(diamond, "SW to e") == ["SN@X"]
  expect guards(diamond.replace("exit s", "boundary s") + "signal SS at s into X", "SW to e")
    == ["SN@X SS@X"]
}

test "the flank of a crossing in an overlap is put down to the overlap" {
  text = """
    overlap 10
    boundary w
    boundary n
    exit e
    exit s
    track A from w to a 100
    crossing X from a to e 20 and n to s 20
    signal S1 at w into A
    signal S2 at a into X
    signal SN at n into X
    """

  expect route_of(text, "S1 to S2").forks[0].flank
    == [Protection { guard: :signal("SN"), place: Place { section: "X", part: :overlap } }]
  expect route_of(text, "S2 to e").forks[0].flank
    == [Protection { guard: :signal("SN"), place: Place { section: "X", part: :route } }]
}

test "beyond a fork, the guards on the normal leg are listed first" {
  text = """
    overlap 0
    boundary w
    boundary n
    boundary r
    exit e
    points P in A toe e normal w 50 reverse x 50
    points F in B toe x normal n 50 reverse r 50
    signal SW at w into A
    signal SR at r into B
    signal SN at n into B
    """

  expect guards(text, "SW to e") == ["SN@A SR@A"]
}

test "a guard is put down to the track that a vehicle from it would hit first" {
  // A vehicle from n crosses the overlap at X, and goes on to the route's points.
  text = """
    boundary w
    boundary n
    exit e
    points P in A toe a normal w 50 reverse x 50
    crossing X from a to e 20 and n to x 20
    signal S1 at w into A
    signal S2 at a into X
    signal SN at n into X

    """

  expect guards(text + "overlap 0", "S1 to S2") == ["SN@A"]
  expect guards(text + "overlap 10", "S1 to S2") == ["SN@X"]
}
