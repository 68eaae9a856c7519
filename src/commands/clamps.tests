// What a clamp does to the routes, and to the locks that a row needs or may have.
import server/scenarios { CommandResult }
import ../samples { crossover, station }
import ./tool { check_of, routes_of }

const clamped_station: Text = station + "clamped P3 normal\n"

test "routes leaves out what a clamp stops, and names clamped points like others" with scenarios {
  expect routes_of(clamped_station) == CommandResult {
    stdout: """
      Route S1 to S3: TB TC TD with P1=normal
        overlap: TF TH with P2=normal
          flank: S6 P3=normal

      Route S1 to S5: TB TC TE with P1=reverse
        overlap: TG with P3=normal
          flank: S4 P2=normal

      Route S2 to S4: TH TF TD with P2=normal
        overlap: TC TB with P1=normal
          flank: P3=normal S6

      Route S3 to east: TF TH TJ with P2=normal
          flank: P3=normal

      Route S4 to west: TC TB TA with P1=normal
          flank: S6

      Route S6 to west: TC TB TA with P1=reverse
          flank: S4

      6 routes.

      """,
  }
}

// The table for the clamped station, in which just one row locks P3.
const clamped_rows = """
  route 1M from S1 to S3
    clear TB TC TD TF TH
    lock P1=normal P2=normal
    hold S6
    bar 1L 2M 4W 6W
  route 1L from S1 to S5
    clear TB TC TE TG
    lock P1=reverse P2=normal
    hold S4
    bar 1M 2M 4W 6W
  route 2M from S2 to S4
    clear TH TF TD TC TB
    lock P2=normal P1=normal P3=normal
    hold S6
    bar 1M 1L 3E 6W
  route 3E from S3 to east
    clear TF TH TJ
    lock P2=normal
    bar 2M
  route 4W from S4 to west
    clear TC TB TA
    lock P1=normal
    hold S6
    bar 1M 1L 6W
  route 6W from S6 to west
    clear TC TB TA
    lock P1=reverse
    hold S4
    bar 1M 1L 2M 4W

  """

test "a table needn't lock clamped points, and the report lists them" with scenarios {
  expect check_of(clamped_station, clamped_rows) == CommandResult {
    stdout: """
      Audited 6 routes.
      Routes that leave the layout (3) were audited only as far as its edge.
      Taken to be clamped: P3=normal.
      CLEAN: the table has no omissions.

      """,
  }
}

test "a route with no row lacks no lock on clamped points, and clamps keep their order"
    with scenarios {
  text = """
    overlap 100
    boundary w
    exit e1
    exit e2
    clamped P3 reverse
    track A from w to a 300
    points P1 in X1 toe a normal b 40 reverse c 45
    track B from b to d 200
    track C from c to e 200
    points P2 in X2 toe f normal d 40 reverse e 45
    points P3 in X3 toe f normal g 40 reverse h 45
    track D from g to e1 300
    track E from h to e2 300
    coupled 101 P1 P2
    clamped 101 normal
    signal S1 at a into X1
    signal S3 at f into X3

    """

  expect check_of(text, "route 3 from S3 to e2\n  clear X3 E\n") == CommandResult {
    exit_code: 1,
    stdout: """
      Route S1 to S3
        missing row       so it lacks all that follows
        missing clear X1  the route runs over X1
        missing clear B   the route runs over B
        missing clear X2  the route runs over X2
        missing clear X3  the overlap runs over X3
        missing clear E   the overlap runs over E

      Audited 2 routes.
      Routes that leave the layout (1) were audited only as far as its edge.
      Taken to be clamped: P3=reverse 101=normal.
      FAILED: 6 omissions and 0 mistakes in the table.

      """,
  }
}

test "a lock against a clamp is a mistake, and so is a row for a way that it stops" with scenarios {
  rows = clamped_rows
      .replace("TE TG\n  lock P1=reverse P2=normal", "TE\n  lock P1=reverse")
      .replace("lock P2=normal\n", "lock P2=normal P3=reverse\n")
    + "route 5E from S5 to east\n  clear TG TF TH TJ\n"

  expect check_of(clamped_station, rows) == CommandResult {
    exit_code: 1,
    stdout: """
      The table has mistakes
        row 3E (line 16): P3 is clamped normal
        row 5E (line 30): no route goes from S5 to east

      Route 1L, S1 to S5 (line 6)
        missing clear TG        the overlap runs over TG
        missing lock P2=normal  protects the flank of the overlap at TG

      Audited 6 routes.
      Routes that leave the layout (3) were audited only as far as its edge.
      Taken to be clamped: P3=normal.
      FAILED: 2 omissions and 2 mistakes in the table.

      """,
  }
}

test "a via may name a clamped group" with scenarios {
  text = crossover.replace("B1", "C").replace("B2", "D") + "clamped 101 normal\n"
  rows = "route 1 from S1 to e1 via 101=normal\n  clear X1 C\nroute 2 from S2 to e2\n  clear X2 D\n"
  expect check_of(text, rows) == CommandResult {
    stdout: """
      Audited 2 routes.
      Routes that leave the layout (2) were audited only as far as its edge.
      Taken to be clamped: 101=normal.
      CLEAN: the table has no omissions.

      """,
  }
}
