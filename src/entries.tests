import ./samples { junction, ring, station, two_ways }
import ./surveys

fn pairing_of(layout_text: Str, table_text: Str) -> Pairing {
  track = layout.parse(layout_text)
  pair(track, surveys.survey(track).routes, control_table.parse(table_text))
}

fn row_names(pairing: Pairing) -> List<Text> { pairing.entries.map(entry => copy entry.row.name) }
fn faults(pairing: Pairing) -> List<Fault> { pairing.mistakes.map(mistake => copy mistake.fault) }

test "via picks one of two routes, and a route with no row gets a blank one" {
  pairing = pairing_of(two_ways, "route B from S1 to S2 via " + each("P1=reverse", "P2=reverse"))
  expect row_names(pairing) == ["S1 to S2 via P1=normal", "B", "S2 to e"]
  expect pairing.mistakes == []
}

test "a row that fits two routes counts for neither" {
  pairing = pairing_of(two_ways, "route A from S1 to S2")
  expect not row_names(pairing).has("A")
  expect faults(pairing) == [:ambiguous(["S1 to S2 via P1=normal", "S1 to S2 via P1=reverse"])]
}

test "a row may fit no route" {
  expect faults(pairing_of(station, "route A from S1 to S2")) == [:no_such_route("S1", "S2", [])]
  expect faults(pairing_of(station, "route A from S1 to S3 via P1=reverse"))
    == [:no_such_route("S1", "S3", [Lock { points: "P1", position: :reverse }])]
}

test "a name has to be of the kind that its line asks for" {
  pairing = pairing_of(station, "route A from S1 to S3\nclear P1\nlock TC=normal\nhold A\nbar S2")
  expect faults(pairing) == [
    :unknown(:section, "P1"),
    :unknown(:points, "TC"),
    :unknown(:signal, "A"),
    :unknown(:row, "S2"),
  ]
}

test "a row may not hold its entry signal, even if that's its exit too, or it fits no route" {
  expect faults(pairing_of(ring, "route R from S to S\nhold S")) == [:holds_its_entry("S")]
  expect faults(pairing_of(ring, "route R from S to e\nbar R\nhold S"))
    == [:no_such_route("S", "e", []), :holds_its_entry("S"), :bars_itself]
}

test "via takes a group's name, and not an end's" {
  coupled = two_ways + "coupled 101 P1 P2"
  expect row_names(pairing_of(coupled, "route B from S1 to S2 via 101=reverse"))
    == ["S1 to S2 via 101=normal", "B", "S2 to e"]
  expect faults(pairing_of(coupled, "route B from S1 to S2 via P1=reverse"))
    == [:no_such_route("S1", "S2", [Lock { points: "P1", position: :reverse }])]
}

test "a via that fits no route is given back with each group's lock once" {
  row = "route A from S1 to S3 via 101=reverse P1=normal 101=reverse P1=normal"
  expect faults(pairing_of(station + "coupled 101 P2 P3", row)) is [:no_such_route(_, _, via)]
    and layout.lock_words(via) == "101=reverse P1=normal P1=normal"
}

// The sections of each fork that's audited.
fn open_forks(locks: Str) -> List<Text> {
  entry = pairing_of(station, "route A from S1 to S5\nlock {locks}").entries[1]
  entry.plans.map(plan => plan.track.difference(plan.route).keys().join(" "))
}

test "only a lock on its facing points closes a fork of the overlap" {
  expect open_forks("P3=normal") == ["TG"]
  expect open_forks("P3=reverse") == ["TG TF TH"]
  expect open_forks(each("", "P2=normal", "P1=normal")) == ["TG", "TG TF TH"]
}

test "a row chooses nothing by facing points whose other way was dropped" {
  row = "route A from S1 to S3\nlock P2=" + each("normal", "reverse")
  expect pairing_of(junction, row).entries[0].plans.map(plan => plan.track.keys().join(" "))
    == ["X1 B C X2 E"]
}

test "a lock against a clamp is a mistake, and closes no fork" {
  clamped = station + "coupled 101 P2 P3\nclamped 101 normal"
  expect faults(pairing_of(clamped, "route A from S1 to S5\nlock 101=normal")) == []

  pairing = pairing_of(clamped, "route A from S1 to S5\nlock P9=normal 101=reverse P3=reverse")
  expect faults(pairing) == [
    :unknown(:points, "P9"),
    :locks_against(Lock { points: "101", position: :normal }),
    :locks_an_end("P3", "101"),
  ]

  expect pairing.entries[1].plans.map(plan => plan.track.keys().join(" ")) == ["TB TC TE TG"]
}

test "a via may name clamped points as they lie, and fits no route with the other position" {
  clamped = two_ways + "clamped P1 normal"
  expect faults(pairing_of(clamped, "route A from S1 to S2" + each("", " via P1=normal"))) == []
  expect faults(pairing_of(clamped, "route A from S1 to S2 via P1=reverse"))
    == [:no_such_route("S1", "S2", [Lock { points: "P1", position: :reverse }])]
}
