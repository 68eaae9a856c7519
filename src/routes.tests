import ./layout
import ./samples { balloon, station, two_ways }

fn survey_of(text: Str) -> Survey { survey(layout.parse(text)) }
fn titles(text: Str) -> List<Text> { survey_of(text).routes.map(route => copy route.title) }

test "a route passes signals that face the other way, and never leads into a trap" {
  expect titles(station) == [
    "S1 to S3", "S1 to S5", "S2 to S4", "S2 to S6",
    "S3 to east", "S4 to west", "S5 to east", "S6 to west",
  ]

  expect survey_of(station).gaps == []
}

test "a trap that's made a buffer is the end of a route" {
  expect titles(station.replace("trap spur", "buffer spur")).has("S5 to spur")
}

test "two ways between the same signals are two routes" {
  expect titles(two_ways) == ["S1 to S2 via P1=normal", "S1 to S2 via P1=reverse", "S2 to e"]
}

test "a route may end at the signal where it began" {
  ring = "overlap 0\ntrack A from a to b 9\ntrack B from b to a 9\nsignal S at a into A"
  expect titles(ring) == ["S to S"]
}

test "a loop with no signal in it is a gap" {
  expect survey_of(balloon).gaps == [:endless_route("S1", "B"), :no_route("S1")]
}

test "a train that comes in has to meet a signal before any points" {
  expect survey_of(station.replace("signal S1 at j1 into TB", "")).gaps
    .has(:unsignaled("west", "TC"))
  expect survey_of(station.replace("trap spur", "buffer spur")).gaps == [:unsignaled("spur", "TG")]
}

test "a line with signals for one direction has to end in an exit" {
  line = "overlap 0\nboundary w\nexit e\ntrack A from w to e 9\nsignal S at w into A"
  expect survey_of(line).gaps == []
  expect survey_of(line.replace("exit", "boundary")).gaps == [:unsignaled("e", "A")]
}

test "track that no train can reach is a gap" {
  ring = "track X from x to y 9\ntrack Y from y to x 9"
  expect survey_of(station + ring).gaps == [:unreached("X"), :unreached("Y")]
}
