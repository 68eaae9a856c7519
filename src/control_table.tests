import ./samples { errors_of, station_table }

fn errors_in(text: Str) -> Text { errors_of(() => parse(text).size) }

test "a row collects the lines below its heading" {
  rows = parse("""
    route 1A from S1 to S3 via P1=reverse
      clear TB TC
      lock P1=reverse
      clear TD
      hold S6
      bar 2A
    route 2A from S2 to west
      bar
    """)

  expect rows == [
    Row {
      name: "1A",
      entry: "S1",
      exit: "S3",
      via: [Lock { points: "P1", position: :reverse }],
      line: 1,
      clear: Set.of(["TB", "TC", "TD"]),
      locks: Map.of_pairs([("P1", :reverse)]),
      holds: Set.of(["S6"]),
      bars: Set.of(["2A"]),
    },
    Row { name: "2A", entry: "S2", exit: "west", line: 7 },
  ]
}

test "a heading has to take its form, and have a name of its own" {
  heading = each("route", "route A", "route A from S to T via", "route A from S to T P=normal")
  expect errors_in(heading) == "1: expected: {route_form}"
  expect errors_in("route A from S to T\n".repeat(2)) == "2: there's already a row named A"
  expect errors_in("clear TA") == "1: a route line has to come before this"
  expect errors_in("flank S1") == "1: flank isn't one of: route, clear, lock, hold, bar"
}

test "a lock has to give one position" {
  heading = "route A from S to T\n"
  word = each("P", "P=", "=normal", "P=N", "P=normal=reverse")
  expect errors_in(heading + "lock {word}")
    == "2: expected POINTS=normal or POINTS=reverse, but found {word}"
  expect errors_in(heading + "lock P=normal\nlock P=reverse") == "3: points P are locked both ways"
  expect errors_in(heading + "lock P=normal P=normal") == ""
}

test "no name may have = in it, so a lock can't be put on the wrong line" {
  expect errors_in("route P=normal from S to T") == "1: the name P=normal can't contain ="
  expect errors_in("route A from S to T\n{each("clear", "hold", "bar")} P=normal")
    == "2: the name P=normal can't contain ="
}

test "the lines below a heading that can't be read aren't put down to another row" {
  first = "route A from S to T\nlock P=normal\n"
  second = "route B form S to T\nlock P=reverse\n"
  expect errors_in(first + second) == "3: expected: {route_form}"
  expect errors_in(second + first) == "1: expected: {route_form}"
}

test "if junk is put anywhere in a good table, only its line is blamed" {
  junk = each("=", "\u{1b}", "x\r=")
  lines = station_table.lines()
  for at, line in lines {
    if line.starts_with("#") { continue }
    words = line.words().list()
    for place in 0..words.size {
      damaged_line = (words[..place] + [junk] + words[place..]).join(" ")
      var damaged = copy lines
      damaged[at] = damaged_line
      blamed = errors_in(damaged.join("\n")).lines().map(error => error.cut(':').0.to_int())
      expect blamed == [at + 1]
    }
  }
}
