import ./samples { plans_of, scissors, station }

// The sections that two routes contest, for each fork of the first.
fn between(text: Str, first: Str, second: Str) -> List<Text> {
  other = plans_of(text, second)[0]
  plans_of(text, first).map(plan => {
    plan.track.intersection(other.track)
      .keys()
      .filter(section => is_contested(plan, other, section))
      .join(" ")
  })
}

test "routes conflict where they run over the same sections" {
  expect between(station, "S1 to S3", "S4 to west") == ["TB TC"]
  expect between(station, "S3 to east", "S4 to west") == [""]
  expect between(scissors, "SA to be", "SB to ae") == ["X"]
  expect between(scissors, "SA to ae", "SB to be") == [""]
}

test "a conflict may arise only in an overlap" {
  expect between(station, "S1 to S3", "S5 to east") == ["TF TH"]
  expect between(station, "S5 to east", "S1 to S3") == ["TF TH"]
  expect between(station, "S1 to S5", "S3 to east") == ["", "TF TH"]
}

test "the onward route shares the overlap only if their points agree" {
  expect between(station, "S1 to S3", "S3 to east") == [""]
  expect between(station, "S3 to east", "S1 to S3") == [""]
  expect between(station, "S1 to S5", "S5 to east") == ["TG", ""]
}

test "two overlaps that meet head on conflict" {
  facing = """
    overlap 50
    boundary w
    boundary e
    track A from w to a 100
    track B from a to b 100
    track C from b to e 100
    signal S1 at w into A
    signal S2 at a into B
    signal S3 at e into C
    signal S4 at b into B

    """

  expect between(facing, "S1 to S2", "S3 to S4") == ["B"]
}

test "only the next route is onward, however long the overlap" {
  short_blocks = """
    overlap 150
    boundary w
    exit e
    track A from w to a 100
    track B from a to b 100
    track C from b to e 200
    signal S1 at w into A
    signal S2 at a into B
    signal S3 at b into C

    """

  expect between(short_blocks, "S1 to S2", "S2 to S3") == [""]
  expect between(short_blocks, "S1 to S2", "S3 to e") == ["C"]
}

test "an onward route can't share the overlap if the two need flank points set opposite ways" {
  // F protects P1 when it's reversed, and P2 when it's normal.
  text = """
    overlap 50
    boundary w
    boundary n
    exit e
    points P1 in A toe a normal w 100 reverse x 100
    track B from a to b 100
    points P2 in C toe e normal b 100 reverse y 100
    points F in D toe n normal x 100 reverse y 100
    signal S1 at w into A
    signal S2 at a into B
    signal SN at n into D
    """

  expect between(text, "S1 to S2", "S2 to e") == ["B"]
  expect between(text + "\nsignal SY at y into C", "S1 to S2", "S2 to e") == [""]

  // It's still so if nothing can come from beyond F's toe.
  one_way =
    text.replace("boundary n", each("exit n", "trap n")).replace("signal SN at n into D", "")
  expect between(one_way, "S1 to S2", "S2 to e") == ["B"]
}
