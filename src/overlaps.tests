import ./samples { balloon, gap_lines, junction, route_of, station, survey_of, two_ways }

// The sections of each fork of a route's overlap.
fn overlap_sections(text: Str, title: Str) -> List<Text> {
  route = route_of(text, title)
  route.forks.map(fork => walks.sections(fork.overlap.steps).keys().join(" "))
}

fn station_with_overlap(length: Int) -> Text { station.replace("overlap 180", "overlap {length}") }

test "an overlap takes in each section that begins within its length" {
  expect overlap_sections(station_with_overlap(0), "S1 to S3") == [""]
  expect overlap_sections(station_with_overlap(each(1, 50)), "S1 to S3") == ["TF"]
  expect overlap_sections(station_with_overlap(each(51, 250)), "S1 to S3") == ["TF TH"]
  expect overlap_sections(station_with_overlap(251), "S1 to S3") == ["TF TH TJ"]
}

test "an overlap is measured along the leg that it takes" {
  expect overlap_sections(station_with_overlap(55), "S2 to S4") == ["TC TB"]
  expect overlap_sections(station_with_overlap(55), "S2 to S6") == ["TC"]
}

test "an overlap forks at facing points, and may end in a trap" {
  expect overlap_sections(station, "S1 to S5") == ["TG", "TG TF TH"]
}

test "an overlap takes in points beyond its length, if they're in its last section" {
  text = station_with_overlap(1).replace("P2 in TF", "P2 in TG").replace("into TF", "into TG")
  loop_route = survey_of(text).routes[1]
  expect loop_route.forks[1].overlap.steps.map(step => copy step.move.to) == ["j8", "j7"]
}

test "an overlap that runs off the layout is a gap" {
  expect survey_of(two_ways).gaps.is_empty()
  expect survey_of(two_ways.replace("overlap 100", "overlap 101")).gaps.keys() == [
    :short_overlap("S1 to S2 via P1=normal", :leaves_layout("e", 1)),
    :short_overlap("S1 to S2 via P1=reverse", :leaves_layout("e", 1)),
  ]

  expect not survey_of(station_with_overlap(Int.max_value())).gaps.is_empty()
}

test "an overlap that needs its own route's points the other way is a gap" {
  signaled = balloon + "signal S2 at d into D\nsignal S3 at d into C overlap "
  expect survey_of(signaled + "300").gaps.is_empty()
  expect survey_of(signaled + "301").gaps.keys() == [:short_overlap("S1 to S3", :turns_back("B"))]
}

test "a way for an overlap is dropped if it needs a group against its route, or against itself" {
  expect overlap_sections(junction.replace("coupled 101 P1 P3", ""), "S1 to S3")
    == ["C X2 X3 D", "C X2 E"]

  text = junction.replace("101 P1 P3", each("101 P1 P3", "101 P2 P3"))
  expect overlap_sections(text, "S1 to S3") == ["C X2 E"]
}

test "a way that's dropped can't fall short" {
  short = junction.replace("to e1 300", "to e1 1")
  expect survey_of(short).gaps.is_empty()
  expect survey_of(short.replace("coupled 101 P1 P3", "")).gaps.keys()
    == [:short_overlap("S1 to S3", :leaves_layout("e1", 4))]
}

test "if no way remains for an overlap, each is cut short before the points that stop it" {
  text = junction.replace("101 P1 P3", "101 P1 P2 P3")
  expect overlap_sections(text, "S1 to S3") == ["C X2", "C"]
  expect survey_of(text).gaps.keys().filter(gap => gap is :short_overlap(_, _))
    == [:short_overlap("S1 to S3", :both_ways("101"))]
}

test "a way for an overlap is dropped if a clamp stops it, and the rest don't fork there" {
  expect overlap_sections(station + "clamped P3 normal", "S1 to S5") == ["TG"]
  expect overlap_sections(station + "clamped P3 reverse", "S1 to S5") == ["TG TF TH"]

  // P2 is trailing, and lies beyond the facing points.
  expect route_of(station + "clamped P2 normal", "S1 to S5").forks is [only]
    and only.overlap.steps.size == 1
    and only.overlap.forks_at.is_empty()
}

test "if no way remains for an overlap, each has a gap for the clamp or the group that stops it" {
  text = junction + "clamped P2 normal"
  expect overlap_sections(text, "S1 to S3") == ["C X2", "C"]
  expect gap_lines(survey_of(text)) == [
    "the overlap of S1 to S3 needs 101 both ways",
    "the overlap of S1 to S3 needs P2=reverse, but P2 is clamped normal",
  ]
}

test "a way that goes against both its route and a clamp is put down to the clamp" {
  expect gap_lines(survey_of(junction + "clamped 101 normal\nclamped P2 normal")) == [
    "the overlap of S1 to S3 needs 101=reverse, but 101 is clamped normal",
    "the overlap of S1 to S3 needs P2=reverse, but P2 is clamped normal",
  ]
}

test "a way that's no route because of a clamp needs no overlap" {
  expect survey_of(two_ways.replace("overlap 100", "overlap 101") + "clamped P1 normal").gaps.keys()
    == [:short_overlap("S1 to S2", :leaves_layout("e", 1))]
}
