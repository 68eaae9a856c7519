// These tests run the real main on a simulated machine.
import server/scenarios { CommandResult, run_command, start_command, write_file }
import ./samples { balloon, station }

fn with_tool(scene: fn()) {
  scenarios.run(main, autostart: false, files: [("station", station)], scene)
}

const station_routes: Str = embed "../test/station.routes"

test "routes lists the station's routes" with scenarios {
  with_tool(() => {
    expect run_command("routes station") == CommandResult { stdout: station_routes }
  })
}

test "routes exits with 2 if the layout has a gap" with scenarios {
  with_tool(() => {
    write_file("balloon", balloon)
    expect run_command("routes balloon") == CommandResult {
      exit_code: 2,
      stdout: """
        The layout is incomplete
          a train from S1 comes back to B without meeting a signal
          no route starts at S1

        0 routes.

        """,
    }
  })
}

test "a file that can't be used is named, with each of its mistakes" with scenarios {
  with_tool(() => {
    expect run_command("routes x")
      == CommandResult { exit_code: 2, stderr: "interlock: x: no such file or folder\n" }

    write_file("x", "exit e")
    expect run_command("routes x") == CommandResult {
      exit_code: 2,
      stderr: "interlock: x: the layout has no signals\ninterlock: x:1: e isn't on any track\n",
    }
  })
}

test "output that's lost isn't a success" with scenarios {
  with_tool(() => {
    process = start_command("routes station")
    process.close_output()
    expect process.wait_for_exit(1m) == 3
  })
}
