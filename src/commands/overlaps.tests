// What a row has to demand for its overlap, and which rows it has to bar.
import server/scenarios { CommandResult }
import ../samples { forked_line, junction, station, station_table }
import ./tool { check_of }

test "a row that leaves the overlap's fork open is audited for both ways" with scenarios {
  rows = station_table.replace("P1=reverse P3=normal", "P1=reverse")
  expect check_of(station, rows).stdout.starts_with("""
    Route 1L, S1 to S5 (line 10)
      missing lock P3=normal   the overlap forks in TG, and the row has to choose one way
      missing lock P3=reverse  the overlap forks in TG, and the row has to choose one way
      missing clear TF         the overlap runs over TF
      missing lock P2=reverse  the overlap runs over these points in TF (the row has P2=normal)
      missing clear TH         the overlap runs over TH
      missing hold S3          protects the flank of the overlap at TF
      missing bar 3E           both need TF TH (in this route's overlap)

    Route 3E, S3 to east (line 35)
      missing bar 1L  both need TF TH (in that route's overlap)

    """)
}

test "a row that doesn't choose a fork has to bar both onward routes" with scenarios {
  rows = """
    route 1 from S1 to S2
      clear B X C
    route 2 from S2 to e1
      clear X C
      lock P=normal
      bar 3
    route 3 from S2 to e2
      clear X D
      lock P=reverse
      bar 2

    """

  expect check_of(forked_line, rows) == CommandResult {
    exit_code: 1,
    stdout: """
      Route 1, S1 to S2 (line 1)
        missing lock P=normal   the overlap forks in X, and the row has to choose one way
        missing lock P=reverse  the overlap forks in X, and the row has to choose one way
        missing clear D         the overlap runs over D
        missing bar 2           both need X (in this route's overlap)
        missing bar 3           both need X (in this route's overlap)

      Route 2, S2 to e1 (line 3)
        missing bar 1  both need X (in that route's overlap)

      Route 3, S2 to e2 (line 7)
        missing bar 1  both need X (in that route's overlap)

      Audited 3 routes.
      Routes that leave the layout (2) were audited only as far as its edge.
      FAILED: 7 omissions and 0 mistakes in the table.

      """,
  }
}

// The rows for the junction that come after the one from S1 to S3.
const junction_rows = """
  route 1B from S1 to e3
    clear X1
    lock 101=reverse
    bar 1A
  route 2A from S2 to e1
    clear X3 D
    lock 101=normal P2=reverse
    bar 3A
  route 3A from S3 to e1
    clear C X2 X3 D
    lock P2=normal 101=reverse
    hold S2
    bar 1A 2A 3B
  route 3B from S3 to e2
    clear C X2 E
    lock P2=reverse 101=normal
    bar 3A

  """

test "facing points where the overlap doesn't fork are just run over" with scenarios {
  row = "route 1A from S1 to S3\n  clear X1 B C X2 X3 D\n  lock 101=normal P2=normal\n  bar 1B 3A\n"
  expect check_of(junction, row + junction_rows) == CommandResult {
    exit_code: 1,
    stdout: """
      Route 1A, S1 to S3 (line 1)
        missing lock P2=reverse  the overlap runs over these points in X2 (the row has P2=normal)
        missing clear E          the overlap runs over E

      Audited 5 routes.
      Routes that leave the layout (4) were audited only as far as its edge.
      FAILED: 2 omissions and 0 mistakes in the table.

      """,
  }
}

test "an onward route can't share an overlap if it takes another end the other way" with scenarios {
  row = "route 1A from S1 to S3\n  clear X1 B C\n  lock 101=normal\n  bar 1B\n"
  expect check_of(junction.replace("c to d 10", "c to d 100"), row + junction_rows)
    == CommandResult {
      exit_code: 1,
      stdout: """
        Route 1A, S1 to S3 (line 1)
          missing bar 3A  both need C (in this route's overlap)

        Audited 5 routes.
        Routes that leave the layout (4) were audited only as far as its edge.
        FAILED: 1 omission and 0 mistakes in the table.

        """,
    }
}

test "a signal's own overlap length is used, and the route after the onward one is barred"
    with scenarios {
  text = """
    overlap 250
    boundary w
    buffer z
    track A from w to a 100
    track B from a to b 100
    track C from b to c 100
    track D from c to z 20
    signal S1 at w into A
    signal S2 at a into B overlap 150
    signal S3 at b into C
    signal S4 at z into D

    """

  rows = """
    route 1 from S1 to S2
      clear A B C
    route 2 from S2 to S3
      clear B C
      bar 4
    route 3 from S3 to z
      clear C D
      bar 1 4
    route 4 from S4 to w
      clear D C B A
      bar 1 2 3

    """

  expect check_of(text, rows) == CommandResult {
    exit_code: 1,
    stdout: """
      Route 1, S1 to S2 (line 1)
        missing bar 3  both need C (in this route's overlap)
        missing bar 4  both need A, and B C (in this route's overlap)

      Route 2, S2 to S3 (line 3)
        missing clear D  the overlap runs over D

      Audited 4 routes.
      Routes that leave the layout (1) were audited only as far as its edge.
      FAILED: 3 omissions and 0 mistakes in the table.

      """,
  }
}

test "a missing bar names every section that both routes need" with scenarios {
  without_1m = station_table.replace("1M 1L 1T 2L 3E 5E 6W", "1L 1T 2L 3E 5E 6W")
  expect check_of(station, without_1m).stdout.starts_with("""
    Route 2M, S2 to S4 (line 23)
      missing bar 1M  both need TH TF (in that route's overlap), and TD, and TC TB (in this route's overlap)

    """)

  without_3e = station_table.replace("1M 1L 2M 2L 3E\n", "1M 1L 2M 2L\n")
  expect check_of(station, without_3e).stdout.starts_with("""
    Route 5E, S5 to east (line 46)
      missing bar 3E  both need TF TH TJ

    """)
}
