// These tests run the real main on a simulated machine.
import random
import server/scenarios { CommandResult, start_command }
import ./commands/tool { check_of, result_of, routes_of }
import ./model/made_up
import ./model/railway
import ./model/tables
import ./model/trains
import ./samples {
  balloon, crossover, double_slip, junction, passing_loop, run_off, scissors, station,
  station_table, two_sidings, two_ways,
}

const faulty_table: Str = embed "../examples/faulty.table"

const station_routes: Str = embed "../test/station.routes"

test "routes lists the station's routes" with scenarios {
  expect routes_of(station) == CommandResult { stdout: station_routes }
}

test "routes exits with 2 if the layout has a gap" with scenarios {
  expect routes_of(balloon) == CommandResult {
    exit_code: 2,
    stdout: """
      The layout is incomplete
        a train from S1 comes back to B without meeting a signal
        no route starts at S1

      0 routes.

      """,
  }
}

test "a file that can't be used is named, with each of its errors" with scenarios {
  expect result_of("routes x", station, "")
    == CommandResult { exit_code: 2, stderr: "interlock: x: no such file or folder\n" }

  expect routes_of("exit e") == CommandResult {
    exit_code: 2,
    stderr: "interlock: a.layout: the layout has no signals\ninterlock: a.layout:1: e isn't on any track\n",
  }
}

test "output that's lost isn't a success" with scenarios {
  scenarios.run(main, autostart: false, files: [("station", station.bytes)], () => {
    process = start_command("routes station")
    process.close_output()
    expect process.wait_for_exit(1m) == 3
  })
}

test "a complete table is clean" with scenarios {
  expect check_of(station, station_table) == CommandResult {
    stdout: """
      Audited 8 routes.
      Routes that leave the layout (4) were audited only as far as its edge.
      CLEAN: the table has no omissions.

      """,
  }
}

test "each omission is reported with its route and its track" with scenarios {
  expect check_of(station, faulty_table) == CommandResult {
    exit_code: 1,
    stdout: """
      The table has mistakes
        row 6W (line 52): the layout has no signal named S44

      Route 1M, S1 to S3 (line 3)
        missing clear TH        the overlap runs over TH
        missing lock P3=normal  protects the flank of the overlap at TF
        missing bar 5E          both need TF TH (in this route's overlap)

      Route 6W, S6 to west (line 52)
        missing lock P1=reverse  the route runs over these points in TC (the row has P1=normal)
        missing hold S4          protects the flank of the route at TC

      Audited 8 routes.
      Routes that leave the layout (4) were audited only as far as its edge.
      FAILED: 5 omissions and 1 mistake in the table.

      """,
  }
}

test "an incomplete layout is reported first, and the audit still goes on" with scenarios {
  rows = """
    route N from S1 to S2 via P1=normal
      clear A B D E
      lock P1=normal P2=normal
      bar R
    route R from S1 to S2
    route X from S2 to e via P2=normal
    route E from S2 to e
    """

  expect check_of(two_ways.replace("overlap 100", "overlap 130"), rows) == CommandResult {
    exit_code: 2,
    stdout: """
      The layout is incomplete
        the overlap of S1 to S2 via P1=normal needs 30 m of track beyond e
        the overlap of S1 to S2 via P1=reverse needs 30 m of track beyond e

      The table has mistakes
        row R (line 5): it needs a via that picks one of S1 to S2 via P1=normal; S1 to S2 via P1=reverse
        row X (line 6): no route goes from S2 to e via P2=normal

      Route N, S1 to S2 via P1=normal (line 1)
        missing bar S1 to S2 via P1=reverse  both need A D, and E (in both overlaps)

      Route S1 to S2 via P1=reverse
        missing row              so it lacks all that follows
        missing clear A          the route runs over A
        missing lock P1=reverse  the route runs over these points in A
        missing clear C          the route runs over C
        missing clear D          the route runs over D
        missing lock P2=reverse  the route runs over these points in D
        missing clear E          the overlap runs over E
        missing bar N            both need A D, and E (in both overlaps)

      Route E, S2 to e (line 7)
        missing clear E  the route runs over E

      Audited 3 routes.
      Routes that leave the layout (1) were audited only as far as its edge.
      INCOMPLETE: mend the layout and check again. So far, 10 omissions and 2 mistakes in the table.

      """,
  }
}

test "a row that leaves the overlap's fork open is audited for both ways" with scenarios {
  rows = station_table.replace("P1=reverse P3=normal", "P1=reverse")
  expect check_of(station, rows).stdout.starts_with("""
    Route 1L, S1 to S5 (line 10)
      missing lock P3=normal   the overlap forks in TG, and the row has to choose one way
      missing lock P3=reverse  the overlap forks in TG, and the row has to choose one way
      missing clear TF         the overlap runs over TF
      missing lock P2=reverse  the overlap runs over these points in TF (the row has P2=normal)
      missing clear TH         the overlap runs over TH
      missing hold S3          protects the flank of the overlap at TF
      missing bar 3E           both need TF TH (in this route's overlap)

    Route 3E, S3 to east (line 35)
      missing bar 1L  both need TF TH (in that route's overlap)

    """)
}

test "a table that can't be read gets no verdict" with scenarios {
  expect check_of(station, "clear TA") == CommandResult {
    exit_code: 2,
    stderr: "interlock: a.table:1: a route line has to come before this\n",
  }
}

test "a line that's hidden behind a comment and a lone CR isn't lost" with scenarios {
  message = "the line has a line break that isn't LF or CR LF"
  expect check_of("# A new signal.\rsignal S7 at j2 into TC\n" + station, station_table)
    == CommandResult { exit_code: 2, stderr: "interlock: a.layout:1: {message}\n" }
  expect check_of(station, station_table.replace("\n", "\r"))
    == CommandResult { exit_code: 2, stderr: "interlock: a.table:1: {message}\n" }
}

test "a missing bar names every section that both routes need" with scenarios {
  without_1m = station_table.replace("1M 1L 1T 2L 3E 5E 6W", "1L 1T 2L 3E 5E 6W")
  expect check_of(station, without_1m).stdout.starts_with("""
    Route 2M, S2 to S4 (line 23)
      missing bar 1M  both need TH TF (in that route's overlap), and TD, and TC TB (in this route's overlap)

    """)

  without_3e = station_table.replace("1M 1L 2M 2L 3E\n", "1M 1L 2M 2L\n")
  expect check_of(station, without_3e).stdout.starts_with("""
    Route 5E, S5 to east (line 46)
      missing bar 3E  both need TF TH TJ

    """)
}

test "each mistake in a table is named, and names are case-sensitive" with scenarios {
  rows = station_table + "clear ta\nlock p1=normal\nbar 1m\nroute Z from S1 to s3\nhold s6"
  expect check_of(station, rows) == CommandResult {
    exit_code: 1,
    stdout: """
      The table has mistakes
        row 6W (line 52): the layout has no section named ta
        row 6W (line 52): the layout has no points named p1
        row 6W (line 52): it bars 1m, but no row has that name
        row Z (line 60): no route goes from S1 to s3
        row Z (line 60): the layout has no signal named s6

      Audited 8 routes.
      Routes that leave the layout (4) were audited only as far as its edge.
      FAILED: 0 omissions and 5 mistakes in the table.

      """,
  }
}

test "the report follows the layout's signals, and mentions no edge if no route leaves"
    with scenarios {
  shuttle = """
    overlap 0
    buffer w
    buffer e
    track A from w to e 9
    signal Z at e into A
    signal B at w into A
    """

  rows = "route 1 from B to e\nbar 2\nroute 2 from Z to w\nbar 1"
  expect check_of(shuttle, rows) == CommandResult {
    exit_code: 1,
    stdout: """
      Route 2, Z to w (line 3)
        missing clear A  the route runs over A

      Route 1, B to e (line 1)
        missing clear A  the route runs over A

      Audited 2 routes.
      FAILED: 2 omissions and 0 mistakes in the table.

      """,
  }
}

test "routes shows a flank that's open" with scenarios {
  text = """
    overlap 0
    boundary w
    buffer n
    exit e
    exit s
    crossing X from w to e 9 and n to s 9
    signal S at w into X
    """

  expect routes_of(text) == CommandResult {
    exit_code: 2,
    stdout: """
      The layout is incomplete
        nothing can stop a vehicle from n running into the side of S to e at X
        a train from n gets to X without meeting a signal
        no route or approach runs over all of X

      Route S to e: X
          flank: (open to n)

      1 route.

      """,
  }
}

test "a command line that can't be used exits with 2, and gets no verdict" with scenarios {
  result = result_of(each("check a.layout", "audit a.layout a.table"), station, station_table)
  expect result.exit_code == 2 and result.stdout == ""
}

test "a group with an unknown end is refused" with scenarios {
  expect routes_of(crossover.replace("101 P1 P2", "101 P1 P9")) == CommandResult {
    exit_code: 2,
    stderr: "interlock: a.layout:14: the layout has no points named P9\n",
  }
}

test "routes names a group in place of its ends" with scenarios {
  expect routes_of("coupled 101 P2 P3\n" + station) == CommandResult {
    stdout: """
      Route S1 to S3: TB TC TD with P1=normal
        overlap: TF TH with 101=normal
          flank: S6 101=normal

      Route S1 to S5: TB TC TE with P1=reverse
        overlap: TG with 101=normal
          flank: S4 101=normal
        overlap: TG TF TH with 101=reverse
          flank: S4 S3

      Route S2 to S4: TH TF TD with 101=normal
        overlap: TC TB with P1=normal
          flank: 101=normal S6

      Route S2 to S6: TH TF TG TE with 101=reverse
        overlap: TC TB with P1=reverse
          flank: S3 S4

      Route S3 to east: TF TH TJ with 101=normal
          flank: 101=normal

      Route S4 to west: TC TB TA with P1=normal
          flank: S6

      Route S5 to east: TG TF TH TJ with 101=reverse
          flank: S3

      Route S6 to west: TC TB TA with P1=reverse
          flank: S4

      8 routes.

      """,
  }
}

test "a group that guards a flank twice is listed once, and missed for each cause" with scenarios {
  text = scissors + "coupled 101 B1 B2"
  expect routes_of(text).stdout.starts_with("""
    Route SA to ae: TA1 AM TA2 with A1=normal A2=normal
        flank: 101=normal

    """)

  row = "route R from SA to ae\nclear TA1 AM TA2\nlock A1=normal A2=normal"
  expect check_of(text, row).stdout.lines()[1..3].map(line => line.words().list().join(" ")) == [
    "missing lock 101=normal protects the flank of the route at TA1",
    "missing lock 101=normal protects the flank of the route at TA2",
  ]
}

test "an end's name in a lock is a mistake, and locks nothing" with scenarios {
  rows = """
    route 1A from S1 to e1
      clear X1 B1
      lock 101=normal
      bar 1B
    route 1B from S1 to e2
      clear X1 X2 B2
      lock P2=reverse
      hold S2
      bar 1A 2A
    route 2A from S2 to e2 via 101=normal
      clear X2 B2
      lock 101=reverse
      bar 1B

    """

  expect check_of(crossover, rows) == CommandResult {
    exit_code: 1,
    stdout: """
      The table has mistakes
        row 1B (line 5): P2 is an end of 101, so name that instead

      Route 1B, S1 to e2 (line 5)
        missing lock 101=reverse  the route runs over these points in X1
        missing lock 101=reverse  the route runs over these points in X2

      Route 2A, S2 to e2 (line 10)
        missing lock 101=normal  the route runs over these points in X2 (the row has 101=reverse)
        missing lock 101=normal  protects the flank of the route at X2 (the row has 101=reverse)

      Audited 3 routes.
      Routes that leave the layout (3) were audited only as far as its edge.
      FAILED: 4 omissions and 1 mistake in the table.

      """,
  }
}

test "an overlap with no way that can be set makes the layout incomplete" with scenarios {
  text = """
    overlap 100
    boundary w1
    boundary w2
    exit e1
    exit e2
    track A1 from w1 to a1 300
    track A2 from w2 to a2 300
    exit e3
    points P1 in X1 toe a1 normal b 40 reverse m 45
    points P2 in X2 toe m normal e2 40 reverse e3 45
    track B from b to c 300
    track C from c to d 50
    points P3 in X3 toe f normal a2 40 reverse d 45
    track D from f to e1 300
    signal S1 at a1 into X1
    signal S2 at a2 into X3
    signal S3 at c into C
    coupled 101 P1 P2 P3

    """

  expect routes_of(text) == CommandResult {
    exit_code: 2,
    stdout: """
      The layout is incomplete
        the overlap of S1 to S3 needs 101 both ways
        no route or approach runs over all of X2

      Route S1 to S3: X1 B with 101=normal
        overlap: C

      Route S1 to e3: X1 X2 with 101=reverse

      Route S2 to e1: X3 D with 101=normal
          flank: S3

      Route S3 to e1: C X3 D with 101=reverse
          flank: S2

      4 routes.

      """,
  }
}

// The rows for the junction that come after the one from S1 to S3.
const junction_rows = """
  route 1B from S1 to e3
    clear X1
    lock 101=reverse
    bar 1A
  route 2A from S2 to e1
    clear X3 D
    lock 101=normal P2=reverse
    bar 3A
  route 3A from S3 to e1
    clear C X2 X3 D
    lock P2=normal 101=reverse
    hold S2
    bar 1A 2A 3B
  route 3B from S3 to e2
    clear C X2 E
    lock P2=reverse 101=normal
    bar 3A

  """

test "an onward route can't share an overlap if it takes another end the other way" with scenarios {
  row = "route 1A from S1 to S3\n  clear X1 B C\n  lock 101=normal\n  bar 1B\n"
  expect check_of(junction.replace("c to d 10", "c to d 100"), row + junction_rows)
    == CommandResult {
      exit_code: 1,
      stdout: """
        Route 1A, S1 to S3 (line 1)
          missing bar 3A  both need C (in this route's overlap)

        Audited 5 routes.
        Routes that leave the layout (4) were audited only as far as its edge.
        FAILED: 1 omission and 0 mistakes in the table.

        """,
    }
}

test "facing points where the overlap doesn't fork are just run over" with scenarios {
  row = "route 1A from S1 to S3\n  clear X1 B C X2 X3 D\n  lock 101=normal P2=normal\n  bar 1B 3A\n"
  expect check_of(junction, row + junction_rows) == CommandResult {
    exit_code: 1,
    stdout: """
      Route 1A, S1 to S3 (line 1)
        missing lock P2=reverse  the overlap runs over these points in X2 (the row has P2=normal)
        missing clear E          the overlap runs over E

      Audited 5 routes.
      Routes that leave the layout (4) were audited only as far as its edge.
      FAILED: 2 omissions and 0 mistakes in the table.

      """,
  }
}

test "at a double slip, the signal on the other line is demanded" with scenarios {
  rows = """
    route 1A from S1 to e1
      clear X B1
      lock 11=normal 12=normal
      bar 1B 2A 2B
    route 1B from S1 to e2
      clear X B2
      lock 11=reverse 12=normal
      hold S2
      bar 1A 2A 2B
    route 2A from S2 to e1
      clear X B1
      lock 11=normal 12=reverse
      hold S1
      bar 1A 1B 2B
    route 2B from S2 to e2
      clear X B2
      lock 11=reverse 12=reverse
      hold S1
      bar 1A 1B 2A

    """

  expect check_of(double_slip, rows) == CommandResult {
    exit_code: 1,
    stdout: """
      Route 1A, S1 to e1 (line 1)
        missing hold S2  protects the flank of the route at X

      Audited 4 routes.
      Routes that leave the layout (4) were audited only as far as its edge.
      FAILED: 1 omission and 0 mistakes in the table.

      """,
  }
}

test "a group that flank protection would need both ways gives way to signals" with scenarios {
  expect routes_of(two_sidings) == CommandResult {
    stdout: """
      Route S1 to e: X1 X2 B with Q1=normal Q2=normal
          flank: S2 S3

      Route S2 to e: Z1 X1 X2 B with 101=reverse Q1=reverse Q2=normal
          flank: S1 101=reverse

      Route S3 to e: Z2 X2 B with 101=normal Q2=reverse
          flank: S1 101=normal

      3 routes.

      """,
  }
}

test "a clamp on an end is refused, and so is a second clamp" with scenarios {
  expect routes_of(crossover + "clamped P2 normal\n") == CommandResult {
    exit_code: 2,
    stderr: "interlock: a.layout:15: P2 is an end of 101, so name that instead\n",
  }

  expect routes_of(crossover + "clamped 101 normal\nclamped 101 reverse\n")
    == CommandResult { exit_code: 2, stderr: "interlock: a.layout:16: 101 is clamped twice\n" }
}

const clamped_station: Text = station + "clamped P3 normal\n"

test "routes leaves out what a clamp stops, and names clamped points like others" with scenarios {
  expect routes_of(clamped_station) == CommandResult {
    stdout: """
      Route S1 to S3: TB TC TD with P1=normal
        overlap: TF TH with P2=normal
          flank: S6 P3=normal

      Route S1 to S5: TB TC TE with P1=reverse
        overlap: TG with P3=normal
          flank: S4 P2=normal

      Route S2 to S4: TH TF TD with P2=normal
        overlap: TC TB with P1=normal
          flank: P3=normal S6

      Route S3 to east: TF TH TJ with P2=normal
          flank: P3=normal

      Route S4 to west: TC TB TA with P1=normal
          flank: S6

      Route S6 to west: TC TB TA with P1=reverse
          flank: S4

      6 routes.

      """,
  }
}

// The table for the clamped station, in which just one row locks P3.
const clamped_rows = """
  route 1M from S1 to S3
    clear TB TC TD TF TH
    lock P1=normal P2=normal
    hold S6
    bar 1L 2M 4W 6W
  route 1L from S1 to S5
    clear TB TC TE TG
    lock P1=reverse P2=normal
    hold S4
    bar 1M 2M 4W 6W
  route 2M from S2 to S4
    clear TH TF TD TC TB
    lock P2=normal P1=normal P3=normal
    hold S6
    bar 1M 1L 3E 6W
  route 3E from S3 to east
    clear TF TH TJ
    lock P2=normal
    bar 2M
  route 4W from S4 to west
    clear TC TB TA
    lock P1=normal
    hold S6
    bar 1M 1L 6W
  route 6W from S6 to west
    clear TC TB TA
    lock P1=reverse
    hold S4
    bar 1M 1L 2M 4W

  """

test "a table needn't lock clamped points, and the report lists them" with scenarios {
  expect check_of(clamped_station, clamped_rows) == CommandResult {
    stdout: """
      Audited 6 routes.
      Routes that leave the layout (3) were audited only as far as its edge.
      Taken to be clamped: P3=normal.
      CLEAN: the table has no omissions.

      """,
  }
}

test "a lock against a clamp is a mistake, and so is a row for a way that it stops" with scenarios {
  rows = clamped_rows
      .replace("TE TG\n  lock P1=reverse P2=normal", "TE\n  lock P1=reverse")
      .replace("lock P2=normal\n", "lock P2=normal P3=reverse\n")
    + "route 5E from S5 to east\n  clear TG TF TH TJ\n"

  expect check_of(clamped_station, rows) == CommandResult {
    exit_code: 1,
    stdout: """
      The table has mistakes
        row 3E (line 16): P3 is clamped normal
        row 5E (line 30): no route goes from S5 to east

      Route 1L, S1 to S5 (line 6)
        missing clear TG        the overlap runs over TG
        missing lock P2=normal  protects the flank of the overlap at TG

      Audited 6 routes.
      Routes that leave the layout (3) were audited only as far as its edge.
      Taken to be clamped: P3=normal.
      FAILED: 2 omissions and 2 mistakes in the table.

      """,
  }
}

test "a route with no row lacks no lock on clamped points, and clamps keep their order"
    with scenarios {
  text = """
    overlap 100
    boundary w
    exit e1
    exit e2
    clamped P3 reverse
    track A from w to a 300
    points P1 in X1 toe a normal b 40 reverse c 45
    track B from b to d 200
    track C from c to e 200
    points P2 in X2 toe f normal d 40 reverse e 45
    points P3 in X3 toe f normal g 40 reverse h 45
    track D from g to e1 300
    track E from h to e2 300
    coupled 101 P1 P2
    clamped 101 normal
    signal S1 at a into X1
    signal S3 at f into X3

    """

  expect check_of(text, "route 3 from S3 to e2\n  clear X3 E\n") == CommandResult {
    exit_code: 1,
    stdout: """
      Route S1 to S3
        missing row       so it lacks all that follows
        missing clear X1  the route runs over X1
        missing clear B   the route runs over B
        missing clear X2  the route runs over X2
        missing clear X3  the overlap runs over X3
        missing clear E   the overlap runs over E

      Audited 2 routes.
      Routes that leave the layout (1) were audited only as far as its edge.
      Taken to be clamped: P3=reverse 101=normal.
      FAILED: 6 omissions and 0 mistakes in the table.

      """,
  }
}

test "a via may name a clamped group" with scenarios {
  text = crossover.replace("B1", "C").replace("B2", "D") + "clamped 101 normal\n"
  rows = "route 1 from S1 to e1 via 101=normal\n  clear X1 C\nroute 2 from S2 to e2\n  clear X2 D\n"
  expect check_of(text, rows) == CommandResult {
    stdout: """
      Audited 2 routes.
      Routes that leave the layout (2) were audited only as far as its edge.
      Taken to be clamped: 101=normal.
      CLEAN: the table has no omissions.

      """,
  }
}

test "an overlap that a clamp stops makes the layout incomplete" with scenarios {
  text = """
    overlap 100
    boundary w1
    boundary w2
    exit e
    track A from w1 to a 300
    track B from a to b 300
    track C from b to c 30
    points P1 in X toe d normal n 40 reverse c 45
    track D from d to e 300
    track E from w2 to n 300
    signal S1 at a into B
    signal S2 at n into X
    signal S3 at b into C
    clamped P1 normal

    """

  rows = "route 1 from S1 to S3\n  clear B C\nroute 2 from S2 to e\n  clear X D\n  hold S3\n"
  expect check_of(text, rows) == CommandResult {
    exit_code: 2,
    stdout: """
      The layout is incomplete
        the overlap of S1 to S3 needs P1=reverse, but P1 is clamped normal

      Audited 2 routes.
      Routes that leave the layout (1) were audited only as far as its edge.
      Taken to be clamped: P1=normal.
      INCOMPLETE: mend the layout and check again. So far, 0 omissions and 0 mistakes in the table.

      """,
  }
}

test "routes gives the guard beyond points that lead head-on into an overlap" with scenarios {
  expect routes_of(passing_loop) == CommandResult {
    stdout: """
      Route S1 to S3: X M with P1=normal
        overlap: N
          flank: S2

      Route S1 to e: X L Y E with P1=reverse P2=reverse
          flank: S3

      Route S3 to e: N Y E with P2=normal
          flank: P1=normal

      Route S2 to w via P2=normal: Y N M X A with P2=normal P1=normal

      Route S2 to w via P2=reverse: Y L X A with P2=reverse P1=reverse
          flank: S3

      5 routes.

      """,
  }
}

test "a lock that aims a vehicle at the train doesn't pass as flank protection" with scenarios {
  rows = """
    route 1A from S1 to S3
      clear X M N
      lock P1=normal P2=normal
      bar 1B 2A 2B
    route 1B from S1 to e
      clear X L Y E
      lock P1=reverse P2=reverse
      hold S3
      bar 1A 3A 2A 2B
    route 3A from S3 to e
      clear N Y E
      lock P2=normal P1=normal
      bar 1B 2A 2B
    route 2A from S2 to w via P2=normal
      clear Y N M X A
      lock P2=normal P1=normal
      bar 1A 1B 3A 2B
    route 2B from S2 to w via P2=reverse
      clear Y L X A
      lock P2=reverse P1=reverse
      hold S3
      bar 1A 1B 3A 2A

    """

  expect check_of(passing_loop, rows) == CommandResult {
    exit_code: 1,
    stdout: """
      Route 1A, S1 to S3 (line 1)
        missing hold S2  protects the flank of the route at X

      Audited 5 routes.
      Routes that leave the layout (4) were audited only as far as its edge.
      FAILED: 1 omission and 0 mistakes in the table.

      """,
  }
}

test "points protect a flank if a signal stops the way head-on" with scenarios {
  expect routes_of(passing_loop + "signal S4 at f into N\n") == CommandResult {
    stdout: """
      Route S1 to S3: X M with P1=normal
        overlap: N
          flank: P2=normal

      Route S1 to e: X L Y E with P1=reverse P2=reverse
          flank: S4 S3

      Route S3 to e: N Y E with P2=normal
          flank: P1=normal

      Route S2 to S4: Y with P2=normal
        overlap: N
          flank: P1=normal

      Route S2 to w: Y L X A with P2=reverse P1=reverse
          flank: S3 S4

      Route S4 to w: N M X A with P1=normal
          flank: P2=normal

      6 routes.

      """,
  }
}

test "a row isn't asked for a head-on lock, and so to bar its onward route" with scenarios {
  text = """
    overlap 100
    boundary w
    exit e1
    exit e2
    track A from w to a 300
    points P1 in X toe a normal b 40 reverse m 45
    track B from b to c 300
    track C from c to d 200
    points P4 in Z toe d normal e1 40 reverse n 45
    points P2 in Y toe e2 normal n 40 reverse m 45
    signal S1 at a into X
    signal S3 at c into C

    """

  rows = """
    route 1 from S1 to S3
      clear X B C
      lock P1=normal
      bar 2 4
    route 2 from S1 to e2
      clear X Y
      lock P1=reverse P2=reverse P4=normal
      bar 1 4
    route 3 from S3 to e1
      clear C Z
      lock P4=normal P2=reverse
      bar 4
    route 4 from S3 to e2
      clear C Z Y
      lock P4=reverse P2=normal P1=normal
      bar 1 2 3

    """

  expect check_of(text, rows) == CommandResult {
    stdout: """
      Audited 4 routes.
      Routes that leave the layout (3) were audited only as far as its edge.
      CLEAN: the table has no omissions.

      """,
  }
}

test "points that are clamped for the way head-on still protect a flank" with scenarios {
  expect routes_of(passing_loop + "clamped P2 normal\n") == CommandResult {
    stdout: """
      Route S1 to S3: X M with P1=normal
        overlap: N
          flank: P2=normal

      Route S3 to e: N Y E with P2=normal
          flank: P1=normal

      Route S2 to w: Y N M X A with P2=normal P1=normal

      3 routes.

      """,
  }
}

test "the far end of a crossover is locked, though only an exit is beyond it" with scenarios {
  rows = """
    route 1A from S1 to e1
      clear X1 B1
      lock P1=normal
      bar 1B
    route 1B from S1 to e2
      clear X1 X2 B2
      lock P1=reverse P2=reverse
      hold S2
      bar 1A 2A
    route 2A from S2 to e2
      clear X2 B2
      lock P2=normal P1=normal
      bar 1B

    """

  expect check_of(crossover.replace("coupled 101 P1 P2\n", ""), rows) == CommandResult {
    exit_code: 1,
    stdout: """
      Route 1A, S1 to e1 (line 1)
        missing lock P2=normal  protects the flank of the route at X1

      Audited 3 routes.
      Routes that leave the layout (3) were audited only as far as its edge.
      FAILED: 1 omission and 0 mistakes in the table.

      """,
  }
}

test "to hold its own entry signal or bar itself are a row's last mistakes" with scenarios {
  text = """
    overlap 100
    boundary w
    exit e
    track A from w to a 300
    track B from a to b 300
    track C from b to e 300
    signal S1 at a into B
    signal S3 at b into C

    """

  rows = """
    route 1 from S1 to S3
      clear B C
      hold S1 S3
      bar 1 9
    route 3 from S3 to e
      clear C
      hold S1
      bar 3

    """

  expect check_of(text, rows) == CommandResult {
    exit_code: 1,
    stdout: """
      The table has mistakes
        row 1 (line 1): it bars 9, but no row has that name
        row 1 (line 1): it holds S1, its own entry signal
        row 1 (line 1): it bars itself
        row 3 (line 5): it bars itself

      Audited 2 routes.
      Routes that leave the layout (1) were audited only as far as its edge.
      FAILED: 0 omissions and 4 mistakes in the table.

      """,
  }
}

test "catch points with a run-off track leave a layout complete" with scenarios {
  rows = "route 1 from S1 to e\n  clear X B\n  lock P=normal\n"
  expect check_of(run_off, rows) == CommandResult {
    stdout: """
      Audited 1 route.
      Routes that leave the layout (1) were audited only as far as its edge.
      CLEAN: the table has no omissions.

      """,
  }
}

// The overlap of S1 to S2 forks at P, and each way has a route from S2.
const forked_line = """
  overlap 100
  boundary w
  exit e1
  exit e2
  track A from w to a 300
  track B from a to b 300
  points P in X toe b normal c 40 reverse d 40
  track C from c to e1 300
  track D from d to e2 300
  signal S1 at a into B
  signal S2 at b into X

  """

test "a row that doesn't choose a fork has to bar both onward routes" with scenarios {
  rows = """
    route 1 from S1 to S2
      clear B X C
    route 2 from S2 to e1
      clear X C
      lock P=normal
      bar 3
    route 3 from S2 to e2
      clear X D
      lock P=reverse
      bar 2

    """

  expect check_of(forked_line, rows) == CommandResult {
    exit_code: 1,
    stdout: """
      Route 1, S1 to S2 (line 1)
        missing lock P=normal   the overlap forks in X, and the row has to choose one way
        missing lock P=reverse  the overlap forks in X, and the row has to choose one way
        missing clear D         the overlap runs over D
        missing bar 2           both need X (in this route's overlap)
        missing bar 3           both need X (in this route's overlap)

      Route 2, S2 to e1 (line 3)
        missing bar 1  both need X (in that route's overlap)

      Route 3, S2 to e2 (line 7)
        missing bar 1  both need X (in that route's overlap)

      Audited 3 routes.
      Routes that leave the layout (2) were audited only as far as its edge.
      FAILED: 7 omissions and 0 mistakes in the table.

      """,
  }
}

test "a signal's own overlap length is used, and the route after the onward one is barred"
    with scenarios {
  text = """
    overlap 250
    boundary w
    buffer z
    track A from w to a 100
    track B from a to b 100
    track C from b to c 100
    track D from c to z 20
    signal S1 at w into A
    signal S2 at a into B overlap 150
    signal S3 at b into C
    signal S4 at z into D

    """

  rows = """
    route 1 from S1 to S2
      clear A B C
    route 2 from S2 to S3
      clear B C
      bar 4
    route 3 from S3 to z
      clear C D
      bar 1 4
    route 4 from S4 to w
      clear D C B A
      bar 1 2 3

    """

  expect check_of(text, rows) == CommandResult {
    exit_code: 1,
    stdout: """
      Route 1, S1 to S2 (line 1)
        missing bar 3  both need C (in this route's overlap)
        missing bar 4  both need A, and B C (in this route's overlap)

      Route 2, S2 to S3 (line 3)
        missing clear D  the overlap runs over D

      Audited 4 routes.
      Routes that leave the layout (1) were audited only as far as its edge.
      FAILED: 3 omissions and 0 mistakes in the table.

      """,
  }
}

test "a group tells two routes apart, and is given once in a via that fits none" with scenarios {
  rows = """
    route N from S1 to S2 via 7=normal
      clear A B D E
      lock 7=normal
    route R from S1 to S2 via 7=reverse
      clear A C D E
      lock 7=reverse
      bar N
    route E from S2 to e
      clear E
    route X from S1 to S2
    route Y from S2 to e via 7=normal 7=normal

    """

  expect check_of(two_ways + "coupled 7 P1 P2\n", rows) == CommandResult {
    exit_code: 1,
    stdout: """
      The table has mistakes
        row X (line 10): it needs a via that picks one of S1 to S2 via 7=normal; S1 to S2 via 7=reverse
        row Y (line 11): no route goes from S2 to e via 7=normal

      Route N, S1 to S2 via 7=normal (line 1)
        missing bar R  both need A D, and E (in both overlaps)

      Audited 3 routes.
      Routes that leave the layout (1) were audited only as far as its edge.
      FAILED: 1 omission and 2 mistakes in the table.

      """,
  }
}

test "points with both legs toward a route give way to the signal beyond them" with scenarios {
  text = """
    overlap 0
    boundary w
    buffer y
    exit e
    track A from w to a 300
    points P1 in X1 toe b normal a 40 reverse m 45
    points P2 in X2 toe c normal b 40 reverse n 45
    track B from c to e 300
    track Y from y to k 200
    points P3 in Z toe k normal m 20 reverse n 20
    signal S1 at a into X1
    signal S2 at k into Z

    """

  rows = """
    route 1 from S1 to e
      clear X1 X2 B
      lock P1=normal P2=normal P3=reverse
      bar 2 3
    route 2 from S2 to e via P3=normal
      clear Z X1 X2 B
      lock P3=normal P1=reverse P2=normal
      hold S1
      bar 1 3
    route 3 from S2 to e via P3=reverse
      clear Z X2 B
      lock P3=reverse P2=reverse
      bar 1 2

    """

  expect check_of(text, rows) == CommandResult {
    exit_code: 1,
    stdout: """
      Route 1, S1 to e (line 1)
        missing hold S2  protects the flank of the route at X2

      Route 3, S2 to e via P3=reverse (line 10)
        missing lock P1=normal  protects the flank of the route at Z
        missing hold S1         protects the flank of the route at X2

      Audited 3 routes.
      Routes that leave the layout (3) were audited only as far as its edge.
      FAILED: 3 omissions and 0 mistakes in the table.

      """,
  }
}

test "a siding with no signal leaves a flank open, and each gap is listed in its turn"
    with scenarios {
  text = """
    overlap 100
    boundary w
    buffer y
    exit e
    track A from w to a 300
    points P in X toe b normal a 40 reverse c 40
    track Y from y to c 100
    track B from b to d 300
    track C from d to e 60
    signal S1 at a into X
    signal S2 at d into C

    """

  expect routes_of(text) == CommandResult {
    exit_code: 2,
    stdout: """
      The layout is incomplete
        the overlap of S1 to S2 needs 40 m of track beyond e
        nothing can stop a vehicle from y running into the side of S1 to S2 at X
        a train from y gets to X without meeting a signal
        no route or approach runs over all of X

      Route S1 to S2: X B with P=normal
        overlap: C
          flank: (open to y)

      Route S2 to e: C

      2 routes.

      """,
  }
}

test "a clamp doesn't hide a loop with no signal in it" with scenarios {
  text = """
    overlap 100
    boundary w
    track A from w to a 300
    points P in X toe a normal b 40 reverse c 40
    track L from b to d 300
    track M from d to c 300
    signal S1 at a into X
    clamped P normal

    """

  expect routes_of(text) == CommandResult {
    exit_code: 2,
    stdout: """
      The layout is incomplete
        a train from S1 comes back to X without meeting a signal
        no route starts at S1

      0 routes.

      """,
  }
}

test "a leg that leads to traps over more points is no run-off" with scenarios {
  text = """
    overlap 100
    boundary w
    exit e
    trap z1
    trap z2
    track A from w to a 300
    points P in X toe b normal a 40 reverse c 40
    points Q in R toe c normal d 20 reverse z2 20
    track T from d to z1 20
    track B from b to e 300
    signal S1 at a into X

    """

  expect routes_of(text) == CommandResult {
    exit_code: 2,
    stdout: """
      The layout is incomplete
        no route or approach runs over all of X
        no route or approach runs over all of R

      Route S1 to e: X B with P=normal

      1 route.

      """,
  }
}

test "a row that locks points both ways gets no verdict" with scenarios {
  rows = """
    route 2 from S2 to e1
      clear X C
      lock P=normal
      lock P=reverse

    """

  expect check_of(forked_line, rows) == CommandResult {
    exit_code: 2,
    stderr: "interlock: a.table:4: points P are locked both ways\n",
  }
}

// Checks a made-up layout and a damaged table, with their lines and rows in any order, and returns
// the exit code.
fn check_against_model(model: railway.Railway, edit rng: random.Rng) -> Int {
  var lines = model.text().lines().map(line => "{line}")
  var rows = tables.damaged_table(model, edit rng)
  rng.shuffle(edit lines)
  result = check_of(lines.join("\n"), tables.write_table(model, edit rows))

  expected = tables.findings(model, rows)
  expect tables.read_report(result.stdout) == expected

  counts = "{expected.line_count.with_noun("omission", "omissions")} and 0 mistakes in the table"
  gaps = trains.traffic_on(model).gaps(model)
  (exit_code, verdict) = if not gaps.is_empty() {
    (2, "INCOMPLETE: mend the layout and check again. So far, {counts}.")
  } else if expected.line_count > 0 {
    (1, "FAILED: {counts}.")
  } else {
    (0, "CLEAN: the table has no omissions.")
  }

  for gap in gaps { expect result.stdout.contains("\n  {gap}\n") }
  expect result.stdout.lines().last() == verdict
  expect result.exit_code == exit_code and result.stderr == ""
  exit_code
}

test "the report on a damaged table says just what the model says" with scenarios {
  set_time_limit(300s)
  batch = each(0..made_up.all_batches)
  var rng = random.new(batch), exit_codes = Set<Int>()
  for model in made_up.railways(batch) { exit_codes.add(check_against_model(model, edit rng)) }

  expect exit_codes == Set.of([0, 1, 2])
}
