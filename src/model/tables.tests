// Control tables for the model railway, and what a report has to say about one. Like the model,
// this shares nothing with the checker.
import random
import ./flanks
import ./railway { Pass, Railway, Run, Spot }
import ./trains

// The words that a row has to have, such as "hold S1", and the reason that a report gives.
data Demand { words: Text, cause: Text }

// A run, with the passes where its overlap forks, and all that its row has to demand.
pub data Duty { run: Run, title: Text, forks: List<Pass>, demands: List<Demand> }

pub fn duties(model: Railway) -> List<Duty> {
  traffic = trains.traffic_on(model)
  traffic.runs.map(run => Duty {
    run,
    title: traffic.title(model, run),
    forks: traffic.forks(run),
    demands: demands(model, run, traffic.forks(run)),
  })
}

fn demands(model: Railway, run: Run, forks: [Pass]) -> List<Demand> {
  var all = List<Demand>()
  for at, pass in run.passes() {
    Spot { part, section } = model.spot(run, at)
    all.push(Demand { words: "clear {section}", cause: "the {part} runs over {section}" })
    lock = model.lock(pass) else continue
    cause = if forks.has(pass) {
      "the overlap forks in {section}, and the row has to choose one way"
    } else {
      "the {part} runs over these points in {section}"
    }

    all.push(Demand { words: "lock {lock}", cause })
  }

  flank = flanks.of_run(model, run)
  for signal, spot in flank.holds { all.push(protecting(spot, "hold {signal}")) }
  for (lock, spot), _ in flank.locks { all.push(protecting(spot, "lock {lock}")) }
  all.filter(demand => not model.clamp_locks().any(lock => demand.words == "lock {lock}"))
}

fn protecting(spot: Spot, words: Str) -> Demand {
  Demand { words, cause: "protects the flank of the {spot.part} at {spot.section}" }
}

// The same points locked the other way, or none if the words aren't a lock.
fn flipped(words: Str) -> Text? {
  (points, setting) = words.cut('=')
  "{points}={if (try setting) == "normal" { "reverse" } else { "normal" }}"
}

fn sections_of(model: Railway, way: [Pass]) -> List<Text> {
  way.map(pass => model.section(pass.part))
}

// From the spec: routes that need the same track conflict, except that a train's onward route may
// share its overlap when their points agree. Returns each such section as a report words it.
fn contested(model: Railway, a: Duty, b: Duty) -> List<Text> {
  agree = not a.demands.any(one => b.demands.any(other => flipped(one.words) == other.words))
  sections_of(model, a.run.passes()).filter_map(section => {
    if not sections_of(model, b.run.passes()).has(section) { return none }

    in_a_overlap = not sections_of(model, a.run.route).has(section)
    in_b_overlap = not sections_of(model, b.run.route).has(section)
    lent_by_a = a.run.exit == b.run.entry and in_a_overlap
    lent_by_b = b.run.exit == a.run.entry and in_b_overlap
    if agree and (lent_by_a or lent_by_b) { return none }

    match (in_a_overlap, in_b_overlap) {
      (false, false) => section
      (true, false) => "{section} (in this route's overlap)"
      (false, true) => "{section} (in that route's overlap)"
      (true, true) => "{section} (in both overlaps)"
    }
  })
}

// A row that was written for one duty, though its words may have been damaged since.
pub data Row { name: Text, duty: Duty, words: List<Text>, line: Int? = none }

// A row for each duty, which lacks nothing.
pub fn complete_table(model: Railway, all: [Duty]) -> List<Row> {
  List.filled_by(all.size, at => {
    var words = Set.of(all[at].demands.map(demand => copy demand.words))
    for other, duty in all {
      if other != at and not contested(model, all[at], duty).is_empty() {
        words.add("bar R{other}")
      }
    }

    Row { name: "R{at}", duty: all[at], words: words.keys() }
  })
}

// A table in any order, in which some runs have no row or two, and some words are lost or wrong.
pub fn damaged_table(model: Railway, edit rng: random.Rng) -> List<Row> {
  damage = [0.0, 0.05, 0.5][rng.below(3)]
  var kept = List<Duty>()
  for duty in duties(model) {
    if not rng.chance(damage / 2) { kept.push(duty) }
    if rng.chance(0.1) { kept.push(duty) }
  }

  var rows = complete_table(model, kept)
  for edit row in rows {
    row.words = row.words.filter_map(words => {
      if not rng.chance(damage) { return copy words }
      if rng.chance(0.5) { flipped(words) } else { none }
    })
  }

  rng.shuffle(edit rows)
  rows
}

// Writes the rows out, and notes the line on which each begins.
pub fn write_table(model: Railway, edit rows: [Row]) -> Text {
  var lines = List<Text>()
  for edit row in rows {
    row.line = lines.size + 1
    run = row.duty.run
    locks = run.route.filter_map(pass => model.lock(pass))
    via = if locks.is_empty() { "" } else { " via {locks.join(" ")}" }
    lines.push("route {row.name} from {run.entry} to {run.exit}{via}")
    lines.extend(row.words)
  }

  lines.join("\n")
}

// What a report has to say of the rows. There's a fact for each line, or for a missing bar, one for
// each section.
pub data Findings { facts: Set<Text> = Set(), line_count: Int = 0 }

pub fn findings(model: Railway, written: [Row]) -> Findings {
  all = duties(model)
  var rows: List<Row> = copy written
  for duty in all {
    if not rows.any(row => row.duty.title == duty.title) {
      rows.push(Row { name: duty.title, duty, words: [] })
    }
  }

  open = rows.map(row => all.filter(duty => row.allows(model, duty)))
  var facts = Set<Text>(), lines = Set<Text>()
  for at, row in rows {
    for line in row.unmet(open[at]) {
      lines.add("{row.heading()}: {line}")
      facts.add("{row.heading()}: {line}")
    }

    for other_at, other in rows {
      if other_at == at or row.words.has("bar {other.name}") { continue }
      for section in open[at].flat_map(a => open[other_at].flat_map(b => contested(model, a, b))) {
        lines.add("{row.heading()}: missing bar {other.name}")
        facts.add("{row.heading()}: missing bar {other.name} both need {section}")
      }
    }
  }

  Findings { facts, line_count: lines.size }
}

// Whether a train that's sent by this row could make the duty's run, if it overran.
fn Row.allows(self, model: Railway, duty: Duty) -> Bool {
  turned_away = duty.forks.any(pass => {
    model.lock(pass) is some(lock)
      and flipped("lock {lock}") is some(other_way)
      and @words.has(other_way)
  })

  duty.title == @duty.title and not turned_away
}

fn Row.heading(self) -> Text {
  line = @line else return "Route {@duty.title}"
  "Route {@name}, {@duty.title} (line {line})"
}

fn Row.unmet(self, open: [Duty]) -> List<Text> {
  var lines = List<Text>()
  if @line is none { lines.push("missing row so it lacks all that follows") }
  for demand in open.flat_map(duty => copy duty.demands) {
    if @words.has(demand.words) { continue }
    var line = "missing {demand.words} {demand.cause}"
    if flipped(demand.words) is some(wrong) and @words.has(wrong) {
      line.add(" (the row has {wrong.trim_prefix("lock ")})")
    }

    lines.push(line)
  }

  lines
}

// Reads the findings back from a report.
pub fn read_report(report: Str) -> Findings {
  var found = Findings {}, heading = ""
  for line in report.lines() {
    if line.starts_with("Route ") { heading = line }
    if not line.starts_with("  missing ") { continue }

    found.line_count += 1
    words = line.words().list().join(" ")
    (bar, some(groups)) = words.cut_text(" both need ") else {
      found.facts.add("{heading}: {words}")
      continue
    }

    for group in groups.split_text(", and ") {
      (sections, rest) = group.cut_text(" (")
      note = if rest is some(inside) { " ({inside}" } else { "" }
      for section in sections.words() {
        found.facts.add("{heading}: {bar} both need {section}{note}")
      }
    }
  }

  found
}
