// Runs the real main, each time on a new simulated machine.
import server/scenarios { CommandResult, run_command }
import ../main

// The machine has the two files a.layout and a.table.
pub fn result_of(command: Str, layout_text: Str, table_text: Str) -> CommandResult {
  var result = CommandResult {}
  files = [("a.layout", layout_text.bytes), ("a.table", table_text.bytes)]
  scenarios.run(main.main, autostart: false, files: files, () => { result = run_command(command) })
  result
}

pub fn routes_of(layout_text: Str) -> CommandResult {
  result_of("routes a.layout", layout_text, "")
}

pub fn check_of(layout_text: Str, table_text: Str) -> CommandResult {
  result_of("check a.layout a.table", layout_text, table_text)
}
