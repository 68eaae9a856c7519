import ./layout
import ./report
import ./samples { balloon, crossover, junction, route_of, run_off, station, two_ways }
import ./surveys { Survey, survey }

fn survey_of(text: Str) -> Survey { survey(layout.parse(text)) }
fn titles(text: Str) -> List<Text> { survey_of(text).routes.map(route => copy route.title) }

test "a route passes signals that face the other way, and never leads into a trap" {
  expect titles(station) == [
    "S1 to S3", "S1 to S5", "S2 to S4", "S2 to S6",
    "S3 to east", "S4 to west", "S5 to east", "S6 to west",
  ]

  expect survey_of(station).gaps.keys() == []
}

test "a trap that's made a buffer is the end of a route" {
  expect titles(station.replace("trap spur", "buffer spur")).has("S5 to spur")
}

test "two ways between the same signals are two routes" {
  expect titles(two_ways) == ["S1 to S2 via P1=normal", "S1 to S2 via P1=reverse", "S2 to e"]
}

test "a route may end at the signal where it began" {
  ring = "overlap 0\ntrack A from a to b 9\ntrack B from b to a 9\nsignal S at a into A"
  expect titles(ring) == ["S to S"]
}

test "a loop with no signal in it is a gap" {
  expect survey_of(balloon).gaps.keys() == [:endless_route("S1", "B"), :no_route("S1")]
}

test "a way over both lines of one crossing is a gap, unless there's a signal between them" {
  figure_of_eight = """
    overlap 50
    boundary w
    exit e
    crossing X from w to a 9 and b to e 9
    track L from a to m 450
    track M from m to b 450
    signal S at w into X

    """

  expect survey_of(figure_of_eight).gaps.keys()
    == [:endless_route("S", "X"), :no_route("S"), :unreached("X")]

  signaled = figure_of_eight + "signal U at m into M"
  expect titles(signaled) == ["S to U", "U to e"] and survey_of(signaled).gaps.is_empty()
}

test "a train that comes in has to meet a signal before any points" {
  expect survey_of(station.replace("signal S1 at j1 into TB", "")).gaps
    .has(:unsignaled("west", "TC"))
  expect survey_of(station.replace("trap spur", "buffer spur")).gaps.keys() == [
    :open_flank("S1 to S5", "TG", "spur"),
    :open_flank("S2 to S6", "TG", "spur"),
    :open_flank("S5 to east", "TG", "spur"),
    :unsignaled("spur", "TG"),
  ]
}

test "a train that comes in has to meet a signal before a crossing, even if there's one after it" {
  text = """
    overlap 0
    boundary w
    {each("boundary", "buffer")} n
    exit e
    exit s
    track A from n to a 50
    crossing X from w to e 20 and a to b 20
    track B from b to s 50
    signal SW at w into X
    signal SB at b into B

    """

  expect survey_of(text).gaps.keys()
    == [:open_flank("SW to e", "X", "n"), :unsignaled("n", "X"), :unreached("X")]
  expect survey_of(text + "signal SN at a into X").gaps.is_empty()
}

test "a signal whose only way leads into a trap has no route" {
  text = """
    overlap 0
    boundary w
    trap t
    track A from w to a 50
    track B from a to t 50
    signal S1 at w into A
    signal S2 at a into B
    """

  expect survey_of(text).gaps.keys() == [:no_route("S2")]
}

test "a line with signals for one direction has to end in an exit" {
  line = "overlap 0\nboundary w\nexit e\ntrack A from w to e 9\nsignal S at w into A"
  expect survey_of(line).gaps.keys() == []
  expect survey_of(line.replace("exit", "boundary")).gaps.keys() == [:unsignaled("e", "A")]
}

test "track that no train can reach is a gap" {
  ring = "track X from x to y 9\ntrack Y from y to x 9"
  expect survey_of(station + ring).gaps.keys() == [:unreached("X"), :unreached("Y")]
}

test "no train has to run over a leg that stops in a trap, but one has to run over the toe" {
  catch_points = """
    overlap 0
    boundary w
    exit e
    trap t
    points P in A toe e normal w 9 reverse t 9
    signal S at w into A

    """

  expect survey_of(catch_points).gaps.keys() == []

  apart = "trap x\ntrap y\ntrap z\npoints Q in B toe x normal y 9 reverse z 9"
  expect survey_of(catch_points + apart).gaps.keys() == [:unreached("B")]
}

fn unreached(text: Str) -> List<Text> {
  gaps = survey_of(text).gaps
  gaps.filter_map(gap => if gap is :unreached(section) { copy section } else { none })
}

test "a run-off needs no train only if it goes from a leg to a trap over plain track" {
  expect survey_of(run_off + each("", "clamped P normal")).gaps.is_empty()
  expect unreached(run_off.replace("trap z", "exit z")) == ["X", "R1", "R2"]

  // Beyond a crossing or a toe, plain track leads to the trap from no leg.
  first = "track R1 from c to d 20"
  crossing = "crossing R1 from c to d 20 and m to n 20\ntrap m\ntrap n"
  trailing = "points Q in R1 toe d normal c 20 reverse n 20\ntrap n"
  expect unreached(run_off.replace(first, each(crossing, trailing))) == ["X", "R1", "R2"]

  facing = "points Q in R1 toe c normal d 20 reverse n 20\ntrap n"
  expect unreached(run_off.replace(first, facing)) == ["X", "R1"]
  expect unreached(run_off + "track T from m to n 9\ntrap m\ntrap n") == ["T"]
}

test "a signal doesn't end a run-off, but it still has to have a route" {
  expect survey_of(run_off + "signal S2 at d into R1").gaps.is_empty()
  expect survey_of(run_off + "signal S2 at d into R2").gaps.keys() == [:no_route("S2")]
}

test "a way that needs a group both ways is no route, and runs over no track" {
  expect titles(crossover) == ["S1 to e1", "S1 to e2", "S2 to e2"]
  expect survey_of(crossover).gaps.is_empty()

  // From S1, the way to e2 now takes one end reverse and the other normal.
  crossed = crossover.replace("normal a2 40 reverse m 45", "normal m 45 reverse a2 40")
  expect titles(crossed) == ["S1 to e1", "S2 to e2"]
  expect survey_of(crossed).gaps.keys() == [:unreached("X1"), :unreached("X2")]
}

test "a signal whose ways all need a group both ways has no route" {
  crossed = two_ways.replace("normal c 40 reverse d 40", "normal d 40 reverse c 40")
  expect survey_of(crossed + "coupled 1 P1 P2").gaps.keys()
    == [:no_route("S1"), :unreached("A"), :unreached("B"), :unreached("C"), :unreached("D")]
}

test "a way that comes back to an end is a loop, unless it couldn't be set as far as that" {
  text = """
    overlap 0
    boundary w
    exit e
    trap t
    points Q in A toe w normal e 9 reverse a 9
    points R in B toe b normal a 9 reverse t 9
    points P in C toe b normal c 9 reverse d 9
    track D from c to d 300
    signal S1 at w into A

    """

  expect survey_of(text + each("", "coupled 1 P Q")).gaps.has(:endless_route("S1", "C"))
  expect not survey_of(text + "coupled 1 Q R").gaps.has(:endless_route("S1", "C"))
}

test "a title gives a group once, and has no via if the other ways can't be set" {
  // The track forks at P1 and joins at P2, and then does so again at P3 and P4.
  twice = two_ways
    .replace(
      "track E from f to e 100",
      """
        points P3 in E toe f normal g 40 reverse h 40
        points P4 in F toe e normal g 40 reverse h 40
        """,
    )
    .replace("signal S2 at f into E", "")

  expect titles(twice + "coupled 1 P1 P2 P3 P4")
    == ["S1 to e via 1=normal", "S1 to e via 1=reverse"]

  crossed = twice.replace("toe e normal g 40 reverse h 40", "toe e normal h 40 reverse g 40")
  expect titles(crossed + "coupled 1 P1 P4")
    == ["S1 to e via 1=normal P3=reverse", "S1 to e via 1=reverse P3=normal"]

  one_way = """
    overlap 0
    boundary w
    exit e
    trap t
    points P in A toe w normal a 9 reverse b 9
    points Q in B toe c normal a 9 reverse b 9
    points R in C toe e normal c 9 reverse t 9
    signal S at w into A
    coupled 1 P R
    """

  expect titles(one_way) == ["S to e"]
}

test "a way that a clamp stops is no route, at facing or trailing points" {
  expect titles(station + "clamped P3 normal")
    == ["S1 to S3", "S1 to S5", "S2 to S4", "S3 to east", "S4 to west", "S6 to west"]
  expect titles(crossover + "clamped 101 normal") == ["S1 to e1", "S2 to e2"]
  expect titles(crossover + "clamped 101 reverse") == ["S1 to e2"]
}

test "track and signals that only a clamp keeps out of use are no gap" {
  expect survey_of(station + "clamped P3 normal").gaps.is_empty()
  expect survey_of(crossover + "clamped 101 " + each("normal", "reverse")).gaps.is_empty()
}

test "a clamp hides no loop, signal with no route, or track that no train runs over" {
  expect survey_of(balloon + "clamped P " + each("normal", "reverse")).gaps.keys()
    == [:endless_route("S1", "B"), :no_route("S1")]

  crossed = crossover.replace("normal a2 40 reverse m 45", "normal m 45 reverse a2 40")
  expect survey_of(crossed + "clamped 101 normal").gaps.keys()
    == [:unreached("X1"), :unreached("X2")]
}

test "a title names clamped points, but has no via if the clamps leave one route" {
  expect titles(two_ways + "clamped " + each("P1 normal", "P2 reverse")) == ["S1 to S2", "S2 to e"]

  text = two_ways
    .replace("track E from f to e 100", "points P3 in E toe f normal e 99 reverse t 9")
    .replace("signal S2 at f into E", "trap t\nclamped P3 normal")
  expect titles(text) == ["S1 to e via P1=normal P3=normal", "S1 to e via P1=reverse P3=normal"]
}

// The sections of each fork of a route's overlap.
fn overlap_sections(text: Str, title: Str) -> List<Text> {
  route = route_of(text, title)
  route.forks.map(fork => walks.sections(fork.overlap.steps).keys().join(" "))
}

fn station_with_overlap(length: Int) -> Text { station.replace("overlap 180", "overlap {length}") }

test "an overlap takes in each section that begins within its length" {
  expect overlap_sections(station_with_overlap(0), "S1 to S3") == [""]
  expect overlap_sections(station_with_overlap(each(1, 50)), "S1 to S3") == ["TF"]
  expect overlap_sections(station_with_overlap(each(51, 250)), "S1 to S3") == ["TF TH"]
  expect overlap_sections(station_with_overlap(251), "S1 to S3") == ["TF TH TJ"]
}

test "an overlap is measured along the leg that it takes" {
  expect overlap_sections(station_with_overlap(55), "S2 to S4") == ["TC TB"]
  expect overlap_sections(station_with_overlap(55), "S2 to S6") == ["TC"]
}

test "an overlap forks at facing points, and may end in a trap" {
  expect overlap_sections(station, "S1 to S5") == ["TG", "TG TF TH"]
}

test "an overlap takes in points beyond its length, if they're in its last section" {
  text = station_with_overlap(1).replace("P2 in TF", "P2 in TG").replace("into TF", "into TG")
  loop_route = survey_of(text).routes[1]
  expect loop_route.forks[1].overlap.steps.map(step => copy step.move.to) == ["j8", "j7"]
}

test "an overlap that runs off the layout is a gap" {
  expect survey_of(two_ways).gaps.is_empty()
  expect survey_of(two_ways.replace("overlap 100", "overlap 101")).gaps.keys() == [
    :short_overlap("S1 to S2 via P1=normal", :leaves_layout("e", 1)),
    :short_overlap("S1 to S2 via P1=reverse", :leaves_layout("e", 1)),
  ]

  expect not survey_of(station_with_overlap(Int.max_value())).gaps.is_empty()
}

test "an overlap that needs its own route's points the other way is a gap" {
  signaled = balloon + "signal S2 at d into D\nsignal S3 at d into C overlap "
  expect survey_of(signaled + "300").gaps.is_empty()
  expect survey_of(signaled + "301").gaps.keys() == [:short_overlap("S1 to S3", :turns_back("B"))]
}

test "a way for an overlap is dropped if it needs a group against its route, or against itself" {
  expect overlap_sections(junction.replace("coupled 101 P1 P3", ""), "S1 to S3")
    == ["C X2 X3 D", "C X2 E"]

  text = junction.replace("101 P1 P3", each("101 P1 P3", "101 P2 P3"))
  expect overlap_sections(text, "S1 to S3") == ["C X2 E"]
}

test "a way that's dropped can't fall short" {
  short = junction.replace("to e1 300", "to e1 1")
  expect survey_of(short).gaps.is_empty()
  expect survey_of(short.replace("coupled 101 P1 P3", "")).gaps.keys()
    == [:short_overlap("S1 to S3", :leaves_layout("e1", 4))]
}

test "if no way remains for an overlap, each is cut short before the points that stop it" {
  text = junction.replace("101 P1 P3", "101 P1 P2 P3")
  expect overlap_sections(text, "S1 to S3") == ["C X2", "C"]
  expect survey_of(text).gaps.keys().filter(gap => gap is :short_overlap(_, _))
    == [:short_overlap("S1 to S3", :both_ways("101"))]
}

test "a way for an overlap is dropped if a clamp stops it, and the rest don't fork there" {
  expect overlap_sections(station + "clamped P3 normal", "S1 to S5") == ["TG"]
  expect overlap_sections(station + "clamped P3 reverse", "S1 to S5") == ["TG TF TH"]

  // P2 is trailing, and lies beyond the facing points.
  expect route_of(station + "clamped P2 normal", "S1 to S5").forks is [only]
    and only.overlap.steps.size == 1
    and only.overlap.forks_at.is_empty()
}

fn gap_lines(text: Str) -> List<Text> {
  report.gap_list(survey_of(text).gaps).lines().filter_map(line => copy line.strip_prefix("  "))
}

test "if no way remains for an overlap, each has a gap for the clamp or the group that stops it" {
  text = junction + "clamped P2 normal"
  expect overlap_sections(text, "S1 to S3") == ["C X2", "C"]
  expect gap_lines(text) == [
    "the overlap of S1 to S3 needs 101 both ways",
    "the overlap of S1 to S3 needs P2=reverse, but P2 is clamped normal",
  ]
}

test "a way that goes against both its route and a clamp is put down to the clamp" {
  expect gap_lines(junction + "clamped 101 normal\nclamped P2 normal") == [
    "the overlap of S1 to S3 needs 101=reverse, but 101 is clamped normal",
    "the overlap of S1 to S3 needs P2=reverse, but P2 is clamped normal",
  ]
}

test "a way that's no route because of a clamp needs no overlap" {
  expect survey_of(two_ways.replace("overlap 100", "overlap 101") + "clamped P1 normal").gaps.keys()
    == [:short_overlap("S1 to S2", :leaves_layout("e", 1))]
}
