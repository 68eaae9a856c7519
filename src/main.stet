// The command line. This is the only module that reads files or prints.
import cli
import io
import ./audit { Verdict }
import ./control_table { Row }
import ./gaps
import ./layout { Layout }
import ./listing
import ./report
import ./surveys
import ./safety
import ./source { Rejected }

// Derives the routes of a railway layout, and audits a control table against them.
data Options { command: Command }

type Command =
  | check(layout: cli.File, table: cli.File)  // report what a control table leaves out
  | routes(layout: cli.File)  // list the routes, with their overlaps and flank protection

Options is cli.Cli { command as "COMMAND" }

table Exit       | code: u8 {
  clean          | 0
  table_at_fault | 1
  bad_input      | 2
  output_lost    | 3
}

data Outcome { output: Text, exit: Exit }

// The failure for a file that can't be used, with a line for the user about each error.
data BadFile { messages: List<Text> }

fn load<T: Owned>(file: cli.File, parse: fn(Str) -> T fails Rejected) -> T fails BadFile {
  text = io.read_text(file.path()) catch e { fail BadFile { messages: ["{e.unquoted()}"] } }
  parse(text) catch rejected {
    fail BadFile { messages: rejected.errors.map(error => error.located(file.text())) }
  }
}

fn check_table(layout_file: cli.File, table_file: cli.File) -> Outcome {
  track = load(layout_file, layout.parse)
  rows = load(table_file, control_table.parse)
  check(track, rows)
}

fn check(track: Layout, rows: [Row]) -> Outcome {
  // A script that only reads the exit code can rely on it.
  claim if result.exit.code == 0 and surveys.survey(track) returns found {
    gaps.is_complete_layout(track, found.routes)
      and safety.keeps_trains_safe(track, rows, found.routes)
  }

  claim if result.exit.code == 0 { safety.none_blocks_itself(rows) }

  survey = surveys.survey(track)
  found = audit.run(track, survey, rows)
  Outcome {
    output: report.audit_text(track, found, survey.routes),
    exit: exit_for(found.verdict()),
  }
}

table exit_for(verdict: Verdict) -> Exit {
  :clean             => :clean
  :table_at_fault    => :table_at_fault
  :layout_incomplete => :bad_input
}

fn list_routes(layout_file: cli.File) -> Outcome {
  survey = surveys.survey(load(layout_file, layout.parse))
  exit: Exit = if survey.gaps.is_empty() { :clean } else { :bad_input }
  Outcome { output: listing.route_list(survey), exit }
}

fn run(command: Command) -> Outcome fails BadFile {
  match command {
    :check(layout_file, table_file) => check_table(layout_file, table_file)
    :routes(layout_file) => list_routes(layout_file)
  }
}

fn main() -> u8 {
  options = cli.read<Options>("interlock") catch e { return cli.report(e) }
  outcome = run(options.command) catch bad {
    for message in bad.messages { io.print_error("interlock: {message}") }
    return Exit.bad_input.code
  }

  io.write_stdout(outcome.output) catch e {
    return io.report(Exit.output_lost.code, "interlock: the output is incomplete: {e}")
  }

  outcome.exit.code
}
