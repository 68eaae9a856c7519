// The report's verdict and order, and the mistakes that it finds in a table.
import server/scenarios { CommandResult }
import ../samples { crossover, station, station_table }
import ./tool { check_of }

test "a complete table is clean" with scenarios {
  expect check_of(station, station_table) == CommandResult {
    stdout: """
      Audited 8 routes.
      Routes that leave the layout (4) were audited only as far as its edge.
      CLEAN: the table has no omissions.

      """,
  }
}

const faulty_table: Str = embed "../../examples/faulty.table"

test "each omission is reported with its route and its track" with scenarios {
  expect check_of(station, faulty_table) == CommandResult {
    exit_code: 1,
    stdout: """
      The table has mistakes
        row 6W (line 52): the layout has no signal named S44

      Route 1M, S1 to S3 (line 3)
        missing clear TH        the overlap runs over TH
        missing lock P3=normal  protects the flank of the overlap at TF
        missing bar 5E          both need TF TH (in this route's overlap)

      Route 6W, S6 to west (line 52)
        missing lock P1=reverse  the route runs over these points in TC (the row has P1=normal)
        missing hold S4          protects the flank of the route at TC

      Audited 8 routes.
      Routes that leave the layout (4) were audited only as far as its edge.
      FAILED: 5 omissions and 1 mistake in the table.

      """,
  }
}

test "the report follows the layout's signals, and mentions no edge if no route leaves"
    with scenarios {
  shuttle = """
    overlap 0
    buffer w
    buffer e
    track A from w to e 9
    signal Z at e into A
    signal B at w into A
    """

  rows = "route 1 from B to e\nbar 2\nroute 2 from Z to w\nbar 1"
  expect check_of(shuttle, rows) == CommandResult {
    exit_code: 1,
    stdout: """
      Route 2, Z to w (line 3)
        missing clear A  the route runs over A

      Route 1, B to e (line 1)
        missing clear A  the route runs over A

      Audited 2 routes.
      FAILED: 2 omissions and 0 mistakes in the table.

      """,
  }
}

test "each mistake in a table is named, and names are case-sensitive" with scenarios {
  rows = station_table + "clear ta\nlock p1=normal\nbar 1m\nroute Z from S1 to s3\nhold s6"
  expect check_of(station, rows) == CommandResult {
    exit_code: 1,
    stdout: """
      The table has mistakes
        row 6W (line 52): the layout has no section named ta
        row 6W (line 52): the layout has no points named p1
        row 6W (line 52): it bars 1m, but no row has that name
        row Z (line 60): no route goes from S1 to s3
        row Z (line 60): the layout has no signal named s6

      Audited 8 routes.
      Routes that leave the layout (4) were audited only as far as its edge.
      FAILED: 0 omissions and 5 mistakes in the table.

      """,
  }
}

test "an end's name in a lock is a mistake, and locks nothing" with scenarios {
  rows = """
    route 1A from S1 to e1
      clear X1 B1
      lock 101=normal
      bar 1B
    route 1B from S1 to e2
      clear X1 X2 B2
      lock P2=reverse
      hold S2
      bar 1A 2A
    route 2A from S2 to e2 via 101=normal
      clear X2 B2
      lock 101=reverse
      bar 1B

    """

  expect check_of(crossover, rows) == CommandResult {
    exit_code: 1,
    stdout: """
      The table has mistakes
        row 1B (line 5): P2 is an end of 101, so name that instead

      Route 1B, S1 to e2 (line 5)
        missing lock 101=reverse  the route runs over these points in X1
        missing lock 101=reverse  the route runs over these points in X2

      Route 2A, S2 to e2 (line 10)
        missing lock 101=normal  the route runs over these points in X2 (the row has 101=reverse)
        missing lock 101=normal  protects the flank of the route at X2 (the row has 101=reverse)

      Audited 3 routes.
      Routes that leave the layout (3) were audited only as far as its edge.
      FAILED: 4 omissions and 1 mistake in the table.

      """,
  }
}

test "to hold its own entry signal or bar itself are a row's last mistakes" with scenarios {
  text = """
    overlap 100
    boundary w
    exit e
    track A from w to a 300
    track B from a to b 300
    track C from b to e 300
    signal S1 at a into B
    signal S3 at b into C

    """

  rows = """
    route 1 from S1 to S3
      clear B C
      hold S1 S3
      bar 1 9
    route 3 from S3 to e
      clear C
      hold S1
      bar 3

    """

  expect check_of(text, rows) == CommandResult {
    exit_code: 1,
    stdout: """
      The table has mistakes
        row 1 (line 1): it bars 9, but no row has that name
        row 1 (line 1): it holds S1, its own entry signal
        row 1 (line 1): it bars itself
        row 3 (line 5): it bars itself

      Audited 2 routes.
      Routes that leave the layout (1) were audited only as far as its edge.
      FAILED: 0 omissions and 4 mistakes in the table.

      """,
  }
}
