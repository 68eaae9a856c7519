// Compares what the check command prints with the model's findings, on made-up layouts.
import random
import server/scenarios
import ../commands/tool { check_of }
import ./made_up
import ./railway { Railway }
import ./tables
import ./trains

// Checks a made-up layout and a damaged table, with their lines and rows in any order, and returns
// the exit code.
fn check_against_model(model: Railway, edit rng: random.Rng) -> Int {
  var lines = model.text().lines().map(line => "{line}")
  var rows = tables.damaged_table(model, edit rng)
  rng.shuffle(edit lines)
  result = check_of(lines.join("\n"), tables.write_table(model, edit rows))

  expected = tables.findings(model, rows)
  expect tables.read_report(result.stdout) == expected

  counts = "{expected.line_count.with_noun("omission", "omissions")} and 0 mistakes in the table"
  gaps = trains.traffic_on(model).gaps(model)
  (exit_code, verdict) = if not gaps.is_empty() {
    (2, "INCOMPLETE: mend the layout and check again. So far, {counts}.")
  } else if expected.line_count > 0 {
    (1, "FAILED: {counts}.")
  } else {
    (0, "CLEAN: the table has no omissions.")
  }

  for gap in gaps { expect result.stdout.contains("\n  {gap}\n") }
  expect result.stdout.lines().last() == verdict
  expect result.exit_code == exit_code and result.stderr == ""
  exit_code
}

test "the report on a damaged table says just what the model says" with scenarios {
  set_time_limit(300s)
  batch = each(0..made_up.all_batches)
  var rng = random.new(batch), exit_codes = Set<Int>()
  for model in made_up.railways(batch) { exit_codes.add(check_against_model(model, edit rng)) }

  expect exit_codes == Set.of([0, 1, 2])
}
