import ./control_table
import ./layout
import ./surveys
import ./samples { station }

// What the first route of the station lacks, which is the one from S1 to S3.
fn first_route_lacks(table_text: Str) -> Omissions {
  track = layout.parse(station)
  pairing = entries.pair(track, surveys.survey(track).routes, control_table.parse(table_text))
  find(track, pairing.entries)[0]
}

const heading = "route 1M from S1 to S3\n"

test "a row has to cover the overlap and the flanks as well as the route" {
  unmet = first_route_lacks(heading + "clear TB TC TD\nlock P1=normal").unmet
  expect unmet.map(need => "{need.control.words()} at {need.place.section}") == [
    "clear TF at TF",
    "lock P2=normal at TF",
    "clear TH at TH",
    "hold S6 at TC",
    "lock P3=normal at TF",
  ]
}

test "points that are locked the wrong way don't count" {
  row = heading + "clear TB TC TD TF TH\nhold S6\nlock P2=normal P3=normal P1="
  expect first_route_lacks(row + "normal").unmet.is_empty()
  expect first_route_lacks(row + "reverse").unmet.map(need => need.control.words())
    == ["lock P1=normal"]
}

test "a row has to bar another itself, even if that one bars it" {
  other = "route 5E from S5 to east\nbar 1M\n"
  expect first_route_lacks(other + heading).unbarred.filter(clash => clash.other == "5E").keys()
    == [
      Clash { other: "5E", section: "TF", own_part: :overlap, other_part: :route },
      Clash { other: "5E", section: "TH", own_part: :overlap, other_part: :route },
    ]

  expect not first_route_lacks(other + heading + "bar 5E").unbarred
    .any(clash => clash.other == "5E")
}

test "a conflict with a route that has no row is still found" {
  expect first_route_lacks(heading).unbarred.any(clash => clash.other == "S4 to west")
}
