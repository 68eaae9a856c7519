import ./samples { plans_of, station }

test "a plan needs its route's track and points, then its overlap's, and then its flank's" {
  [into_trap, _] = plans_of(station, "S1 to S5") else panic("the overlap has two forks")
  expect into_trap.route.keys() == ["TB", "TC", "TE"]
  expect into_trap.track.keys() == ["TB", "TC", "TE", "TG"]
  expect into_trap.needs.map(need => {
    "{need.control.words()}, {need.reason.name} {need.place.part.name} {need.place.section}"
  })
    == [
      "clear TB, runs_over route TB",
      "clear TC, runs_over route TC",
      "lock P1=reverse, runs_over route TC",
      "clear TE, runs_over route TE",
      "clear TG, runs_over overlap TG",
      "lock P3=normal, forks overlap TG",
      "hold S4, flank route TC",
      "lock P2=normal, flank overlap TG",
    ]
}
