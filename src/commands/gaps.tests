// What the commands say of a layout that is incomplete.
import server/scenarios { CommandResult }
import ../samples { balloon, run_off, two_ways }
import ./tool { check_of, routes_of }

test "an incomplete layout is reported first, and the audit still goes on" with scenarios {
  rows = """
    route N from S1 to S2 via P1=normal
      clear A B D E
      lock P1=normal P2=normal
      bar R
    route R from S1 to S2
    route X from S2 to e via P2=normal
    route E from S2 to e
    """

  expect check_of(two_ways.replace("overlap 100", "overlap 130"), rows) == CommandResult {
    exit_code: 2,
    stdout: """
      The layout is incomplete
        the overlap of S1 to S2 via P1=normal needs 30 m of track beyond e
        the overlap of S1 to S2 via P1=reverse needs 30 m of track beyond e

      The table has mistakes
        row R (line 5): it needs a via that picks one of S1 to S2 via P1=normal; S1 to S2 via P1=reverse
        row X (line 6): no route goes from S2 to e via P2=normal

      Route N, S1 to S2 via P1=normal (line 1)
        missing bar S1 to S2 via P1=reverse  both need A D, and E (in both overlaps)

      Route S1 to S2 via P1=reverse
        missing row              so it lacks all that follows
        missing clear A          the route runs over A
        missing lock P1=reverse  the route runs over these points in A
        missing clear C          the route runs over C
        missing clear D          the route runs over D
        missing lock P2=reverse  the route runs over these points in D
        missing clear E          the overlap runs over E
        missing bar N            both need A D, and E (in both overlaps)

      Route E, S2 to e (line 7)
        missing clear E  the route runs over E

      Audited 3 routes.
      Routes that leave the layout (1) were audited only as far as its edge.
      INCOMPLETE: mend the layout and check again. So far, 10 omissions and 2 mistakes in the table.

      """,
  }
}

test "routes exits with 2 if the layout has a gap" with scenarios {
  expect routes_of(balloon) == CommandResult {
    exit_code: 2,
    stdout: """
      The layout is incomplete
        a train from S1 comes back to B without meeting a signal
        no route starts at S1

      0 routes.

      """,
  }
}

test "a clamp doesn't hide a loop with no signal in it" with scenarios {
  text = """
    overlap 100
    boundary w
    track A from w to a 300
    points P in X toe a normal b 40 reverse c 40
    track L from b to d 300
    track M from d to c 300
    signal S1 at a into X
    clamped P normal

    """

  expect routes_of(text) == CommandResult {
    exit_code: 2,
    stdout: """
      The layout is incomplete
        a train from S1 comes back to X without meeting a signal
        no route starts at S1

      0 routes.

      """,
  }
}

test "an overlap with no way that can be set makes the layout incomplete" with scenarios {
  text = """
    overlap 100
    boundary w1
    boundary w2
    exit e1
    exit e2
    track A1 from w1 to a1 300
    track A2 from w2 to a2 300
    exit e3
    points P1 in X1 toe a1 normal b 40 reverse m 45
    points P2 in X2 toe m normal e2 40 reverse e3 45
    track B from b to c 300
    track C from c to d 50
    points P3 in X3 toe f normal a2 40 reverse d 45
    track D from f to e1 300
    signal S1 at a1 into X1
    signal S2 at a2 into X3
    signal S3 at c into C
    coupled 101 P1 P2 P3

    """

  expect routes_of(text) == CommandResult {
    exit_code: 2,
    stdout: """
      The layout is incomplete
        the overlap of S1 to S3 needs 101 both ways
        no route or approach runs over all of X2

      Route S1 to S3: X1 B with 101=normal
        overlap: C

      Route S1 to e3: X1 X2 with 101=reverse

      Route S2 to e1: X3 D with 101=normal
          flank: S3

      Route S3 to e1: C X3 D with 101=reverse
          flank: S2

      4 routes.

      """,
  }
}

test "an overlap that a clamp stops makes the layout incomplete" with scenarios {
  text = """
    overlap 100
    boundary w1
    boundary w2
    exit e
    track A from w1 to a 300
    track B from a to b 300
    track C from b to c 30
    points P1 in X toe d normal n 40 reverse c 45
    track D from d to e 300
    track E from w2 to n 300
    signal S1 at a into B
    signal S2 at n into X
    signal S3 at b into C
    clamped P1 normal

    """

  rows = "route 1 from S1 to S3\n  clear B C\nroute 2 from S2 to e\n  clear X D\n  hold S3\n"
  expect check_of(text, rows) == CommandResult {
    exit_code: 2,
    stdout: """
      The layout is incomplete
        the overlap of S1 to S3 needs P1=reverse, but P1 is clamped normal

      Audited 2 routes.
      Routes that leave the layout (1) were audited only as far as its edge.
      Taken to be clamped: P1=normal.
      INCOMPLETE: mend the layout and check again. So far, 0 omissions and 0 mistakes in the table.

      """,
  }
}

test "routes shows a flank that's open" with scenarios {
  text = """
    overlap 0
    boundary w
    buffer n
    exit e
    exit s
    crossing X from w to e 9 and n to s 9
    signal S at w into X
    """

  expect routes_of(text) == CommandResult {
    exit_code: 2,
    stdout: """
      The layout is incomplete
        nothing can stop a vehicle from n running into the side of S to e at X
        a train from n gets to X without meeting a signal
        no route or approach runs over all of X

      Route S to e: X
          flank: (open to n)

      1 route.

      """,
  }
}

test "a siding with no signal leaves a flank open, and each gap is listed in its turn"
    with scenarios {
  text = """
    overlap 100
    boundary w
    buffer y
    exit e
    track A from w to a 300
    points P in X toe b normal a 40 reverse c 40
    track Y from y to c 100
    track B from b to d 300
    track C from d to e 60
    signal S1 at a into X
    signal S2 at d into C

    """

  expect routes_of(text) == CommandResult {
    exit_code: 2,
    stdout: """
      The layout is incomplete
        the overlap of S1 to S2 needs 40 m of track beyond e
        nothing can stop a vehicle from y running into the side of S1 to S2 at X
        a train from y gets to X without meeting a signal
        no route or approach runs over all of X

      Route S1 to S2: X B with P=normal
        overlap: C
          flank: (open to y)

      Route S2 to e: C

      2 routes.

      """,
  }
}

test "catch points with a run-off track leave a layout complete" with scenarios {
  rows = "route 1 from S1 to e\n  clear X B\n  lock P=normal\n"
  expect check_of(run_off, rows) == CommandResult {
    stdout: """
      Audited 1 route.
      Routes that leave the layout (1) were audited only as far as its edge.
      CLEAN: the table has no omissions.

      """,
  }
}

test "a leg that leads to traps over more points is no run-off" with scenarios {
  text = """
    overlap 100
    boundary w
    exit e
    trap z1
    trap z2
    track A from w to a 300
    points P in X toe b normal a 40 reverse c 40
    points Q in R toe c normal d 20 reverse z2 20
    track T from d to z1 20
    track B from b to e 300
    signal S1 at a into X

    """

  expect routes_of(text) == CommandResult {
    exit_code: 2,
    stdout: """
      The layout is incomplete
        no route or approach runs over all of X
        no route or approach runs over all of R

      Route S1 to e: X B with P=normal

      1 route.

      """,
  }
}
