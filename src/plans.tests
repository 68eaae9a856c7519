import ./samples { junction, plans_of, station }

test "a plan needs its route's track and points, then its overlap's, and then its flank's" {
  [into_trap, _] = plans_of(station, "S1 to S5") else panic("the overlap has two forks")
  expect into_trap.route.keys() == ["TB", "TC", "TE"]
  expect into_trap.track.keys() == ["TB", "TC", "TE", "TG"]
  expect into_trap.needs.map(need => {
    "{need.control.words()}, {need.reason.name} {need.place.part.name} {need.place.section}"
  })
    == [
      "clear TB, runs_over route TB",
      "clear TC, runs_over route TC",
      "lock P1=reverse, runs_over route TC",
      "clear TE, runs_over route TE",
      "clear TG, runs_over overlap TG",
      "lock P3=normal, forks overlap TG",
      "hold S4, flank route TC",
      "lock P2=normal, flank overlap TG",
    ]
}

// For each fork from S1 to S3, the locks in its overlap and the reasons for them.
fn overlap_locks(text: Str) -> List<Text> {
  plans_of(text, "S1 to S3").map(plan => {
    plan.needs
      .filter(
        need => need.control is :lock(_)
          and need.place.part is :overlap
          and need.reason is not :flank
      )
      .map(need => "{need.control.words()} {need.reason.name}")
      .join(", ")
  })
}

test "an overlap forks only where two of the ways that remain part" {
  expect overlap_locks(junction) == ["lock P2=reverse runs_over"]

  // Beyond P2's reverse leg, P4 now leads two ways.
  text = junction.replace(
    "track E from h to e2 300",
    "points P4 in E toe h normal e2 300 reverse t 9\ntrap t",
  )
  expect overlap_locks(text) == [
    "lock P2=reverse runs_over, lock P4=normal forks",
    "lock P2=reverse runs_over, lock P4=reverse forks",
  ]

  expect overlap_locks(text.replace("101 P1 P3", "101 P2 P4")) == [
    "lock 101=normal forks, lock P3=reverse runs_over",
    "lock 101=reverse forks, lock 101=reverse runs_over",
  ]
}

test "ways that are cut short still fork where they part" {
  text = junction.replace(
    "track E from h to e2 300",
    "points P4 in E toe e2 normal t 9 reverse h 9\ntrap t",
  )
  expect overlap_locks(text.replace("101 P1 P3", "101 P1 P3 P4"))
    == ["lock P2=normal forks", "lock P2=reverse forks"]
}
