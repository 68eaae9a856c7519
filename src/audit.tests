import ./control_table
import ./samples { crossover, plain_line, station, station_table }
import ./surveys

fn audit_of(layout_text: Str, table_text: Str) -> Audit {
  track = layout.parse(layout_text)
  run(track, surveys.survey(track), control_table.parse(table_text))
}

test "the station's table, which was worked out by hand, is clean" {
  expect audit_of(station, station_table).verdict() == :clean
}

// A table's text, and the one word that it has lost from a row's column.
data Damaged { text: Text, row: Text, column: Text, word: Text }

fn without_each_word(table_text: Str) -> List<Damaged> {
  var all = List<Damaged>(), row = ""
  for at, line in table_text.lines() {
    words = line.words().list()
    if words is ["route", name, ..] { row = name }
    if words is not ["clear" | "lock" | "hold" | "bar", ..] { continue }

    for word in words[1..] {
      var lines = table_text.lines()
      shorter = words.filter(other => other != word).join(" ")
      lines[at] = shorter
      all.push(Damaged { text: lines.join("\n"), row, column: words[0], word })
    }
  }

  expect not all.is_empty()
  all
}

const slip: Str = embed "../examples/slip.layout"
const slip_table: Str = embed "../examples/slip.table"

test "so is the table for the crossover and the double slip, which has no word to spare" {
  expect audit_of(slip, slip_table).verdict() == :clean
  for damaged in without_each_word(slip_table) {
    expect audit_of(slip, damaged.text).verdict() == :table_at_fault
  }
}

// Each omission, as the row's name and the words that would mend it.
fn mends(audit: Audit) -> List<Text> {
  var found = Set<Text>()
  for at, entry in audit.entries {
    for need in audit.omissions[at].unmet { found.add("{entry.row.name}: {need.control.words()}") }
    for clash in audit.omissions[at].unbarred { found.add("{entry.row.name}: bar {clash.other}") }
  }

  found.keys()
}

test "any one word that's dropped from the table is reported" {
  for Damaged { text, row, column, word } in without_each_word(station_table) {
    audit = audit_of(station, text)
    expect audit.verdict() == :table_at_fault
    expect mends(audit).has("{row}: {column} {word}")

    // Without its lock on P3, a row into the loop is audited for the other overlap too.
    expect mends(audit).size == 1 or (row is "1L" | "1T" and word.starts_with("P3="))
  }
}

test "a layout that has lost any one line is never clean" {
  lines = station.lines()
  for at, line in lines {
    if line.is_blank() or line.starts_with("#") { continue }
    var damaged = copy lines
    _ = damaged.remove(at)
    audit = audit_of(damaged.join("\n"), station_table) catch _ { continue }

    // Without one of the inner signals, it's a whole layout of another station. It's the table
    // that gives the loss away, by naming the signal.
    is_inner_signal = line.words().list() is ["signal", "S3" | "S4" | "S5" | "S6", ..]
    expect audit.verdict() == if is_inner_signal { :table_at_fault } else { :layout_incomplete }
  }
}

test "a table that fits an incomplete layout perfectly isn't clean" {
  row = "route R from S to e\nclear A"
  expect audit_of(plain_line, row).verdict() == :clean
  expect audit_of(plain_line.replace("exit", "boundary"), row).verdict() == :layout_incomplete
}

test "a layout isn't clean if no train runs over a leg of points, or a line of a crossing" {
  line = "overlap 0\nboundary w\nexit e\nexit n\nsignal S at w into A\n"
  row = "route R from S to e\nclear A\n"
  junction = line + "points P in A toe e normal w 9 reverse n 9"
  diamond = line + "crossing A from w to e 9 and n to s 9\nexit s"

  audit = each(audit_of(junction, row + "lock P=normal"), audit_of(diamond, row))
  expect audit.verdict() == :layout_incomplete
  expect audit.gaps.keys() == [:unreached("A")]
}

test "an empty table isn't clean, and nor is one with a name that's unknown" {
  expect audit_of(station, each("", station_table + "clear TX")).verdict() == :table_at_fault
}

test "a row may demand more than is needed" {
  row = "clear TF TH TJ\n  lock  P2=normal P3=normal\n"
  expect station_table.contains(row)
  extra = each("clear TA", "lock P1=reverse", "hold S1", "bar 4W")
  expect audit_of(station, station_table.replace(row, "{row}{extra}\n")).verdict() == :clean
}

test "a row may hold its exit signal, but not its entry signal, and may not bar itself" {
  heading = "route 1M from S1 to S3\n"
  (extra, verdict) = each(
    ("hold S3", Verdict.clean),
    ("hold S1", Verdict.table_at_fault),
    ("bar 1M", Verdict.table_at_fault),
  )

  rows = station_table.replace(heading, "{heading}{extra}\n")
  expect rows != station_table and audit_of(station, rows).verdict() == verdict
}

test "two rows for the same route have to bar each other" {
  rows = "route R from S to e\nclear A\nbar Q\nroute Q from S to e\nclear A\n"
  expect mends(audit_of(plain_line, rows)) == ["Q: bar R"]
  expect audit_of(plain_line, rows + "bar R").verdict() == :clean
}

test "no row has to lock clamped points, in its route, its overlap or its flank" {
  name = each("P1", "P2", "P3")
  found = mends(audit_of(station + "clamped {name} {each("normal", "reverse")}", ""))
  expect not found.any(mend => mend.contains("lock {name}="))
  expect found.any(mend => mend.contains("lock P"))  // The others still need their locks.
}

test "a row may lock clamped points as they lie" {
  rows = "route 1 from S1 to e1\nclear X1 B1\n{each("", "lock 101=normal")}\nroute 2 from S2 to e2\nclear X2 B2"
  expect audit_of(crossover + "clamped 101 normal", rows).verdict() == :clean
}
