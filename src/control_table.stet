// The control table: a row for each route, which says what must hold before its signal clears.
import ./layout { Lock, Position }
import ./source { BadLine, Line, Rejected }

pub data Row {
  name: Text,
  entry: Text,
  exit: Text,
  via: List<Lock> = [],  // Picks one of several routes between the same two signals.
  line: Int? = none,  // None for the blank row that stands in for one that nobody wrote.
  clear: Set<Text> = Set(),  // Sections.
  locks: Map<Text, Position> = Map(),  // Points.
  holds: Set<Text> = Set(),  // Signals that are held at danger.
  bars: Set<Text> = Set(),  // The names of rows that can't be set at the same time.
}

pub fn Row.is_written(self) -> Bool { @line is not none }

// One thing that a row can demand of the track.
pub type Control = clear(section: Text) | lock(Lock) | hold(signal: Text)

pub fn Control.words(self) -> Text {
  match self {
    :clear(section) => "clear {section}"
    :lock(lock) => "lock {layout.lock_words([lock])}"
    :hold(signal) => "hold {signal}"
  }
}

pub fn Row.has(self, control: Control) -> Bool {
  // One row can never pass for locking the same points both ways.
  claim if control is :lock(lock) { result == (@locks.get(lock.points) == lock.position) }
  claim if control is :clear(section) { result == @clear.has(section) }
  claim if control is :hold(signal) { result == @holds.has(signal) }

  match control {
    :clear(section) => @clear.has(section)
    :lock(lock) => @locks.get(lock.points) is some(position) and position == lock.position
    :hold(signal) => @holds.has(signal)
  }
}

type Column = clear | lock | hold | bar

const route_form = "route NAME from SIGNAL to SIGNAL-OR-END [via POINTS=POSITION ...]"

// This checks the form of the file. Whether its names are in the layout is part of the audit.
pub fn parse(text: Str) -> List<Row> fails Rejected {
  // Until every line can be read, there's no telling which row a line belongs to.
  source.read_lines(text, check_form)

  var rows = List<Row>(), names = Set<Text>()
  source.read_lines(text, line => {
    if line.words[0] == "route" {
      rows.push(parse_heading(line))
      name = line.words[1]
      if not names.add(name) {
        fail BadLine { message: "there's already a row named {name}" }
      }
    } else {
      column = parse_column(line.words[0])
      if rows.is_empty() {
        fail BadLine { message: "a route line has to come before this" }
      }

      for word in line.words[1..] { rows[rows.size - 1].add(column, word) }
    }
  })

  rows
}

// Fails if the line is wrong in itself, whatever the others say.
fn check_form(line: Line) fails BadLine {
  if line.words[0] == "route" {
    _ = parse_heading(line)
    return
  }

  column = parse_column(line.words[0])
  for word in line.words[1..] {
    if column is :lock { _ = parse_lock(word) } else { _ = source.name(word) }
  }
}

fn parse_column(word: Str) -> Column fails BadLine {
  Column.from_name(word)
    else fail BadLine { message: "{word} isn't one of: route, clear, lock, hold, bar" }
}

fn parse_heading(line: Line) -> Row fails BadLine {
  ["route", name, "from", entry, "to", exit, ..] = line.words
    else fail BadLine { message: "expected: {route_form}" }

  via: List<Lock> = match line.words[6..] {
    [] => []
    ["via", _, ..] => line.words[7..].map(parse_lock)
    else => fail BadLine { message: "expected: {route_form}" }
  }

  Row { name: source.name(name), entry, exit, via, line: line.number }
}

fn Row.add(edit self, column: Column, word: Str) fails BadLine {
  match column {
    :clear => @clear.add(word)
    :hold => @holds.add(word)
    :bar => @bars.add(word)
    :lock => {
      lock = parse_lock(word)
      if @has(:lock(lock.opposite())) {
        fail BadLine { message: "points {lock.points} are locked both ways" }
      }

      @locks[lock.points] = lock.position
    }
  }
}

fn parse_lock(word: Str) -> Lock fails BadLine {
  if word.cut('=') is (points, some(setting)) and not points.is_empty() {
    if Position.from_name(setting) is some(position) { return Lock { points, position } }
  }

  fail BadLine { message: "expected POINTS=normal or POINTS=reverse, but found {word}" }
}
