// The command line, the files and the output. The tests of what's printed are in commands/.
import server/scenarios { CommandResult, start_command }
import ./commands/tool { check_of, result_of, routes_of }
import ./samples { crossover, forked_line, station, station_table }

test "a command line that can't be used exits with 2, and gets no verdict" with scenarios {
  result = result_of(each("check a.layout", "audit a.layout a.table"), station, station_table)
  expect result.exit_code == 2 and result.stdout == ""
}

test "a file that can't be used is named, with each of its errors" with scenarios {
  expect result_of("routes x", station, "")
    == CommandResult { exit_code: 2, stderr: "interlock: x: no such file or folder\n" }

  expect routes_of("exit e") == CommandResult {
    exit_code: 2,
    stderr: "interlock: a.layout: the layout has no signals\ninterlock: a.layout:1: e isn't on any track\n",
  }
}

test "a group with an unknown end is refused" with scenarios {
  expect routes_of(crossover.replace("101 P1 P2", "101 P1 P9")) == CommandResult {
    exit_code: 2,
    stderr: "interlock: a.layout:14: the layout has no points named P9\n",
  }
}

test "a clamp on an end is refused, and so is a second clamp" with scenarios {
  expect routes_of(crossover + "clamped P2 normal\n") == CommandResult {
    exit_code: 2,
    stderr: "interlock: a.layout:15: P2 is an end of 101, so name that instead\n",
  }

  expect routes_of(crossover + "clamped 101 normal\nclamped 101 reverse\n")
    == CommandResult { exit_code: 2, stderr: "interlock: a.layout:16: 101 is clamped twice\n" }
}

test "a table that can't be read gets no verdict" with scenarios {
  expect check_of(station, "clear TA") == CommandResult {
    exit_code: 2,
    stderr: "interlock: a.table:1: a route line has to come before this\n",
  }
}

test "a row that locks points both ways gets no verdict" with scenarios {
  rows = """
    route 2 from S2 to e1
      clear X C
      lock P=normal
      lock P=reverse

    """

  expect check_of(forked_line, rows) == CommandResult {
    exit_code: 2,
    stderr: "interlock: a.table:4: points P are locked both ways\n",
  }
}

test "a line that's hidden behind a comment and a lone CR isn't lost" with scenarios {
  message = "the line has a line break that isn't LF or CR LF"
  expect check_of("# A new signal.\rsignal S7 at j2 into TC\n" + station, station_table)
    == CommandResult { exit_code: 2, stderr: "interlock: a.layout:1: {message}\n" }
  expect check_of(station, station_table.replace("\n", "\r"))
    == CommandResult { exit_code: 2, stderr: "interlock: a.table:1: {message}\n" }
}

test "output that's lost isn't a success" with scenarios {
  scenarios.run(main, autostart: false, files: [("station", station.bytes)], () => {
    process = start_command("routes station")
    process.close_output()
    expect process.wait_for_exit(1m) == 3
  })
}
