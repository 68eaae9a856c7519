import ./samples { balloon, crossover, plain_line, run_off, station, survey_of, titles, two_ways }

test "a loop with no signal in it is a gap" {
  expect survey_of(balloon).gaps.keys() == [:endless_route("S1", "B"), :no_route("S1")]
}

test "a way over both lines of one crossing is a gap, unless there's a signal between them" {
  figure_of_eight = """
    overlap 50
    boundary w
    exit e
    crossing X from w to a 9 and b to e 9
    track L from a to m 450
    track M from m to b 450
    signal S at w into X

    """

  expect survey_of(figure_of_eight).gaps.keys()
    == [:endless_route("S", "X"), :no_route("S"), :unreached("X")]

  signaled = figure_of_eight + "signal U at m into M"
  expect titles(signaled) == ["S to U", "U to e"] and survey_of(signaled).gaps.is_empty()
}

test "a train that comes in has to meet a signal before any points" {
  expect survey_of(station.replace("signal S1 at j1 into TB", "")).gaps
    .has(:unsignaled("west", "TC"))
  expect survey_of(station.replace("trap spur", "buffer spur")).gaps.keys() == [
    :open_flank("S1 to S5", "TG", "spur"),
    :open_flank("S2 to S6", "TG", "spur"),
    :open_flank("S5 to east", "TG", "spur"),
    :unsignaled("spur", "TG"),
  ]
}

test "a train that comes in has to meet a signal before a crossing, even if there's one after it" {
  text = """
    overlap 0
    boundary w
    {each("boundary", "buffer")} n
    exit e
    exit s
    track A from n to a 50
    crossing X from w to e 20 and a to b 20
    track B from b to s 50
    signal SW at w into X
    signal SB at b into B

    """

  expect survey_of(text).gaps.keys()
    == [:open_flank("SW to e", "X", "n"), :unsignaled("n", "X"), :unreached("X")]
  expect survey_of(text + "signal SN at a into X").gaps.is_empty()
}

test "a signal whose only way leads into a trap has no route" {
  text = """
    overlap 0
    boundary w
    trap t
    track A from w to a 50
    track B from a to t 50
    signal S1 at w into A
    signal S2 at a into B
    """

  expect survey_of(text).gaps.keys() == [:no_route("S2")]
}

test "a line with signals for one direction has to end in an exit" {
  expect survey_of(plain_line).gaps.keys() == []
  expect survey_of(plain_line.replace("exit", "boundary")).gaps.keys() == [:unsignaled("e", "A")]
}

test "track that no train can reach is a gap" {
  ring = "track X from x to y 9\ntrack Y from y to x 9"
  expect survey_of(station + ring).gaps.keys() == [:unreached("X"), :unreached("Y")]
}

test "no train has to run over a leg that stops in a trap, but one has to run over the toe" {
  catch_points = """
    overlap 0
    boundary w
    exit e
    trap t
    points P in A toe e normal w 9 reverse t 9
    signal S at w into A

    """

  expect survey_of(catch_points).gaps.keys() == []

  apart = "trap x\ntrap y\ntrap z\npoints Q in B toe x normal y 9 reverse z 9"
  expect survey_of(catch_points + apart).gaps.keys() == [:unreached("B")]
}

fn unreached(text: Str) -> List<Text> {
  gaps = survey_of(text).gaps
  gaps.filter_map(gap => if gap is :unreached(section) { copy section } else { none })
}

test "a run-off needs no train only if it goes from a leg to a trap over plain track" {
  expect survey_of(run_off + each("", "clamped P normal")).gaps.is_empty()
  expect unreached(run_off.replace("trap z", "exit z")) == ["X", "R1", "R2"]

  // Beyond a crossing or a toe, plain track leads to the trap from no leg.
  first = "track R1 from c to d 20"
  crossing = "crossing R1 from c to d 20 and m to n 20\ntrap m\ntrap n"
  trailing = "points Q in R1 toe d normal c 20 reverse n 20\ntrap n"
  expect unreached(run_off.replace(first, each(crossing, trailing))) == ["X", "R1", "R2"]

  facing = "points Q in R1 toe c normal d 20 reverse n 20\ntrap n"
  expect unreached(run_off.replace(first, facing)) == ["X", "R1"]
  expect unreached(run_off + "track T from m to n 9\ntrap m\ntrap n") == ["T"]
}

test "a signal doesn't end a run-off, but it still has to have a route" {
  expect survey_of(run_off + "signal S2 at d into R1").gaps.is_empty()
  expect survey_of(run_off + "signal S2 at d into R2").gaps.keys() == [:no_route("S2")]
}

test "a signal whose ways all need a group both ways has no route" {
  crossed = two_ways.replace("normal c 40 reverse d 40", "normal d 40 reverse c 40")
  expect survey_of(crossed + "coupled 1 P1 P2").gaps.keys()
    == [:no_route("S1"), :unreached("A"), :unreached("B"), :unreached("C"), :unreached("D")]
}

test "a way that comes back to an end is a loop, unless it couldn't be set as far as that" {
  text = """
    overlap 0
    boundary w
    exit e
    trap t
    points Q in A toe w normal e 9 reverse a 9
    points R in B toe b normal a 9 reverse t 9
    points P in C toe b normal c 9 reverse d 9
    track D from c to d 300
    signal S1 at w into A

    """

  expect survey_of(text + each("", "coupled 1 P Q")).gaps.has(:endless_route("S1", "C"))
  expect not survey_of(text + "coupled 1 Q R").gaps.has(:endless_route("S1", "C"))
}

test "track and signals that only a clamp keeps out of use are no gap" {
  expect survey_of(station + "clamped P3 normal").gaps.is_empty()
  expect survey_of(crossover + "clamped 101 " + each("normal", "reverse")).gaps.is_empty()
}

test "a clamp hides no loop, signal with no route, or track that no train runs over" {
  expect survey_of(balloon + "clamped P " + each("normal", "reverse")).gaps.keys()
    == [:endless_route("S1", "B"), :no_route("S1")]

  crossed = crossover.replace("normal a2 40 reverse m 45", "normal m 45 reverse a2 40")
  expect survey_of(crossed + "clamped 101 normal").gaps.keys()
    == [:unreached("X1"), :unreached("X2")]
}
