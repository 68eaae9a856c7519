// Which routes are listed, and how a title or a via names them.
import server/scenarios { CommandResult }
import ../samples { station, two_ways }
import ./tool { check_of, routes_of }

const station_routes: Str = embed "../../test/station.routes"

test "routes lists the station's routes" with scenarios {
  expect routes_of(station) == CommandResult { stdout: station_routes }
}

test "routes names a group in place of its ends" with scenarios {
  expect routes_of("coupled 101 P2 P3\n" + station) == CommandResult {
    stdout: """
      Route S1 to S3: TB TC TD with P1=normal
        overlap: TF TH with 101=normal
          flank: S6 101=normal

      Route S1 to S5: TB TC TE with P1=reverse
        overlap: TG with 101=normal
          flank: S4 101=normal
        overlap: TG TF TH with 101=reverse
          flank: S4 S3

      Route S2 to S4: TH TF TD with 101=normal
        overlap: TC TB with P1=normal
          flank: 101=normal S6

      Route S2 to S6: TH TF TG TE with 101=reverse
        overlap: TC TB with P1=reverse
          flank: S3 S4

      Route S3 to east: TF TH TJ with 101=normal
          flank: 101=normal

      Route S4 to west: TC TB TA with P1=normal
          flank: S6

      Route S5 to east: TG TF TH TJ with 101=reverse
          flank: S3

      Route S6 to west: TC TB TA with P1=reverse
          flank: S4

      8 routes.

      """,
  }
}

test "a group tells two routes apart, and is given once in a via that fits none" with scenarios {
  rows = """
    route N from S1 to S2 via 7=normal
      clear A B D E
      lock 7=normal
    route R from S1 to S2 via 7=reverse
      clear A C D E
      lock 7=reverse
      bar N
    route E from S2 to e
      clear E
    route X from S1 to S2
    route Y from S2 to e via 7=normal 7=normal

    """

  expect check_of(two_ways + "coupled 7 P1 P2\n", rows) == CommandResult {
    exit_code: 1,
    stdout: """
      The table has mistakes
        row X (line 10): it needs a via that picks one of S1 to S2 via 7=normal; S1 to S2 via 7=reverse
        row Y (line 11): no route goes from S2 to e via 7=normal

      Route N, S1 to S2 via 7=normal (line 1)
        missing bar R  both need A D, and E (in both overlaps)

      Audited 3 routes.
      Routes that leave the layout (1) were audited only as far as its edge.
      FAILED: 1 omission and 2 mistakes in the table.

      """,
  }
}
