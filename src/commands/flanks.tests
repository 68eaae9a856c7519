// Which signals and points are listed and demanded as flank protection.
import server/scenarios { CommandResult }
import ../samples { crossover, double_slip, passing_loop, scissors, two_sidings }
import ./tool { check_of, routes_of }

test "the far end of a crossover is locked, though only an exit is beyond it" with scenarios {
  rows = """
    route 1A from S1 to e1
      clear X1 B1
      lock P1=normal
      bar 1B
    route 1B from S1 to e2
      clear X1 X2 B2
      lock P1=reverse P2=reverse
      hold S2
      bar 1A 2A
    route 2A from S2 to e2
      clear X2 B2
      lock P2=normal P1=normal
      bar 1B

    """

  expect check_of(crossover.replace("coupled 101 P1 P2\n", ""), rows) == CommandResult {
    exit_code: 1,
    stdout: """
      Route 1A, S1 to e1 (line 1)
        missing lock P2=normal  protects the flank of the route at X1

      Audited 3 routes.
      Routes that leave the layout (3) were audited only as far as its edge.
      FAILED: 1 omission and 0 mistakes in the table.

      """,
  }
}

test "points with both legs toward a route give way to the signal beyond them" with scenarios {
  text = """
    overlap 0
    boundary w
    buffer y
    exit e
    track A from w to a 300
    points P1 in X1 toe b normal a 40 reverse m 45
    points P2 in X2 toe c normal b 40 reverse n 45
    track B from c to e 300
    track Y from y to k 200
    points P3 in Z toe k normal m 20 reverse n 20
    signal S1 at a into X1
    signal S2 at k into Z

    """

  rows = """
    route 1 from S1 to e
      clear X1 X2 B
      lock P1=normal P2=normal P3=reverse
      bar 2 3
    route 2 from S2 to e via P3=normal
      clear Z X1 X2 B
      lock P3=normal P1=reverse P2=normal
      hold S1
      bar 1 3
    route 3 from S2 to e via P3=reverse
      clear Z X2 B
      lock P3=reverse P2=reverse
      bar 1 2

    """

  expect check_of(text, rows) == CommandResult {
    exit_code: 1,
    stdout: """
      Route 1, S1 to e (line 1)
        missing hold S2  protects the flank of the route at X2

      Route 3, S2 to e via P3=reverse (line 10)
        missing lock P1=normal  protects the flank of the route at Z
        missing hold S1         protects the flank of the route at X2

      Audited 3 routes.
      Routes that leave the layout (3) were audited only as far as its edge.
      FAILED: 3 omissions and 0 mistakes in the table.

      """,
  }
}

test "a group that guards a flank twice is listed once, and missed for each cause" with scenarios {
  text = scissors + "coupled 101 B1 B2"
  expect routes_of(text).stdout.starts_with("""
    Route SA to ae: TA1 AM TA2 with A1=normal A2=normal
        flank: 101=normal

    """)

  row = "route R from SA to ae\nclear TA1 AM TA2\nlock A1=normal A2=normal"
  expect check_of(text, row).stdout.lines()[1..3].map(line => line.words().list().join(" ")) == [
    "missing lock 101=normal protects the flank of the route at TA1",
    "missing lock 101=normal protects the flank of the route at TA2",
  ]
}

test "at a double slip, the signal on the other line is demanded" with scenarios {
  rows = """
    route 1A from S1 to e1
      clear X B1
      lock 11=normal 12=normal
      bar 1B 2A 2B
    route 1B from S1 to e2
      clear X B2
      lock 11=reverse 12=normal
      hold S2
      bar 1A 2A 2B
    route 2A from S2 to e1
      clear X B1
      lock 11=normal 12=reverse
      hold S1
      bar 1A 1B 2B
    route 2B from S2 to e2
      clear X B2
      lock 11=reverse 12=reverse
      hold S1
      bar 1A 1B 2A

    """

  expect check_of(double_slip, rows) == CommandResult {
    exit_code: 1,
    stdout: """
      Route 1A, S1 to e1 (line 1)
        missing hold S2  protects the flank of the route at X

      Audited 4 routes.
      Routes that leave the layout (4) were audited only as far as its edge.
      FAILED: 1 omission and 0 mistakes in the table.

      """,
  }
}

test "a group that flank protection would need both ways gives way to signals" with scenarios {
  expect routes_of(two_sidings) == CommandResult {
    stdout: """
      Route S1 to e: X1 X2 B with Q1=normal Q2=normal
          flank: S2 S3

      Route S2 to e: Z1 X1 X2 B with 101=reverse Q1=reverse Q2=normal
          flank: S1 101=reverse

      Route S3 to e: Z2 X2 B with 101=normal Q2=reverse
          flank: S1 101=normal

      3 routes.

      """,
  }
}

test "routes gives the guard beyond points that lead head-on into an overlap" with scenarios {
  expect routes_of(passing_loop) == CommandResult {
    stdout: """
      Route S1 to S3: X M with P1=normal
        overlap: N
          flank: S2

      Route S1 to e: X L Y E with P1=reverse P2=reverse
          flank: S3

      Route S3 to e: N Y E with P2=normal
          flank: P1=normal

      Route S2 to w via P2=normal: Y N M X A with P2=normal P1=normal

      Route S2 to w via P2=reverse: Y L X A with P2=reverse P1=reverse
          flank: S3

      5 routes.

      """,
  }
}

test "a lock that aims a vehicle at the train doesn't pass as flank protection" with scenarios {
  rows = """
    route 1A from S1 to S3
      clear X M N
      lock P1=normal P2=normal
      bar 1B 2A 2B
    route 1B from S1 to e
      clear X L Y E
      lock P1=reverse P2=reverse
      hold S3
      bar 1A 3A 2A 2B
    route 3A from S3 to e
      clear N Y E
      lock P2=normal P1=normal
      bar 1B 2A 2B
    route 2A from S2 to w via P2=normal
      clear Y N M X A
      lock P2=normal P1=normal
      bar 1A 1B 3A 2B
    route 2B from S2 to w via P2=reverse
      clear Y L X A
      lock P2=reverse P1=reverse
      hold S3
      bar 1A 1B 3A 2A

    """

  expect check_of(passing_loop, rows) == CommandResult {
    exit_code: 1,
    stdout: """
      Route 1A, S1 to S3 (line 1)
        missing hold S2  protects the flank of the route at X

      Audited 5 routes.
      Routes that leave the layout (4) were audited only as far as its edge.
      FAILED: 1 omission and 0 mistakes in the table.

      """,
  }
}

test "points protect a flank if a signal stops the way head-on" with scenarios {
  expect routes_of(passing_loop + "signal S4 at f into N\n") == CommandResult {
    stdout: """
      Route S1 to S3: X M with P1=normal
        overlap: N
          flank: P2=normal

      Route S1 to e: X L Y E with P1=reverse P2=reverse
          flank: S4 S3

      Route S3 to e: N Y E with P2=normal
          flank: P1=normal

      Route S2 to S4: Y with P2=normal
        overlap: N
          flank: P1=normal

      Route S2 to w: Y L X A with P2=reverse P1=reverse
          flank: S3 S4

      Route S4 to w: N M X A with P1=normal
          flank: P2=normal

      6 routes.

      """,
  }
}

test "a row isn't asked for a head-on lock, and so to bar its onward route" with scenarios {
  text = """
    overlap 100
    boundary w
    exit e1
    exit e2
    track A from w to a 300
    points P1 in X toe a normal b 40 reverse m 45
    track B from b to c 300
    track C from c to d 200
    points P4 in Z toe d normal e1 40 reverse n 45
    points P2 in Y toe e2 normal n 40 reverse m 45
    signal S1 at a into X
    signal S3 at c into C

    """

  rows = """
    route 1 from S1 to S3
      clear X B C
      lock P1=normal
      bar 2 4
    route 2 from S1 to e2
      clear X Y
      lock P1=reverse P2=reverse P4=normal
      bar 1 4
    route 3 from S3 to e1
      clear C Z
      lock P4=normal P2=reverse
      bar 4
    route 4 from S3 to e2
      clear C Z Y
      lock P4=reverse P2=normal P1=normal
      bar 1 2 3

    """

  expect check_of(text, rows) == CommandResult {
    stdout: """
      Audited 4 routes.
      Routes that leave the layout (3) were audited only as far as its edge.
      CLEAN: the table has no omissions.

      """,
  }
}

test "points that are clamped for the way head-on still protect a flank" with scenarios {
  expect routes_of(passing_loop + "clamped P2 normal\n") == CommandResult {
    stdout: """
      Route S1 to S3: X M with P1=normal
        overlap: N
          flank: P2=normal

      Route S3 to e: N Y E with P2=normal
          flank: P1=normal

      Route S2 to w: Y N M X A with P2=normal P1=normal

      3 routes.

      """,
  }
}
