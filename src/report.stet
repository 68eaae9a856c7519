// What the check command prints.
import unicode
import ./audit { Audit }
import ./entries { Entry, Fault, Mistake }
import ./layout { Layout, Lock, lock_words }
import ./omissions { Clash, Omissions }
import ./plans { Need }
import ./gaps { Gap }
import ./routes { Route }
import ./walks { Part }

pub fn audit_text(layout: Layout, audit: Audit, all_routes: [Route]) -> Text {
  var text = gap_list(audit.gaps) + mistake_list(audit.mistakes), omission_count = 0
  for at, entry in audit.entries {
    lines = omission_lines(entry, audit.omissions[at])
    if lines.is_empty() { continue }
    omission_count += lines.size
    text.add("{heading(entry)}\n{unicode.format_table(lines, [])}\n")
  }

  text + scope(all_routes) + clamp_list(layout) + verdict_line(audit, omission_count)
}

fn heading(entry: Entry) -> Text {
  line = entry.row.line else return "Route {entry.title}"
  "Route {entry.row.name}, {entry.title} (line {line})"
}

// A line for each omission, with a column for what's missing and one for the track that causes it.
fn omission_lines(entry: Entry, found: Omissions) -> List<List<Text>> {
  var lines = List<List<Text>>()
  if not entry.row.is_written() {
    lines.push(["  missing row", "so it lacks all that follows"])
  }

  for need in found.unmet {
    lines.push(["  missing {need.control.words()}", cause(entry, need)])
  }

  for other, clashes in found.unbarred.keys().group_by(clash => copy clash.other) {
    lines.push(["  missing bar {other}", "both need {clash_words(clashes)}"])
  }

  lines
}

fn cause(entry: Entry, need: Need) -> Text {
  part = need.place.part.name
  section = need.place.section
  text: Text = match need.reason {
    :runs_over if need.control is :lock(_) => "the {part} runs over these points in {section}"
    :runs_over => "the {part} runs over {section}"
    :forks => "the overlap forks in {section}, and the row has to choose one way"
    :flank => "protects the flank of the {part} at {section}"
  }

  if need.control is :lock(lock) and entry.row.has(:lock(lock.opposite())) {
    return "{text} (the row has {lock_words([lock.opposite()])})"
  }

  text
}

fn clash_words(clashes: [Clash]) -> Text {
  groups = clashes.group_by(clash => (clash.own_part, clash.other_part))
  groups
    .map(((own, other), group) => {
      group.map(clash => copy clash.section).join(" ") + overlap_note(own, other)
    })
    .join(", and ")
}

table overlap_note(own: Part, other: Part) -> Str {
  :route   | :route   => ""
  :overlap | :route   => " (in this route's overlap)"
  :route   | :overlap => " (in that route's overlap)"
  :overlap | :overlap => " (in both overlaps)"
}

fn mistake_list(mistakes: [Mistake]) -> Text {
  lines = mistakes.map(each => "row {each.row} (line {each.line}): {fault_words(each.fault)}")
  headed_list("The table has mistakes", lines)
}

fn fault_words(fault: Fault) -> Text {
  match fault {
    :no_such_route(entry, exit, []) => "no route goes from {entry} to {exit}"
    :no_such_route(entry, exit, via) => "no route goes from {entry} to {exit} via {lock_words(via)}"
    :ambiguous(titles) => "it needs a via that picks one of {titles.join("; ")}"
    :unknown(:row, name) => "it bars {name}, but no row has that name"
    :unknown(kind, name) => "the layout has no {kind.name} named {name}"
    :locks_an_end(end, group) => "{end} is an end of {group}, so name that instead"
    :locks_against(clamp) => clamp_words(clamp)
    :holds_its_entry(signal) => "it holds {signal}, its own entry signal"
    :bars_itself => "it bars itself"
  }
}

pub fn gap_list(gaps: Set<Gap>) -> Text {
  headed_list("The layout is incomplete", gaps.map(gap_words))
}

fn gap_words(gap: Gap) -> Text {
  match gap {
    :endless_route(signal, section) =>
      "a train from {signal} comes back to {section} without meeting a signal"
    :no_route(signal) => "no route starts at {signal}"
    :unsignaled(end, section) => "a train from {end} gets to {section} without meeting a signal"
    :unreached(section) => "no route or approach runs over all of {section}"
    :short_overlap(route, :leaves_layout(end, missing)) =>
      "the overlap of {route} needs {missing} m of track beyond {end}"
    :short_overlap(route, :turns_back(section)) =>
      "the overlap of {route} comes back to {section}, which the train has already run over"
    :short_overlap(route, :both_ways(group)) => "the overlap of {route} needs {group} both ways"
    :short_overlap(route, :clamped(clamp)) =>
      "the overlap of {route} needs {lock_words([clamp.opposite()])}, but {clamp_words(clamp)}"
    :open_flank(route, section, end) =>
      "nothing can stop a vehicle from {end} running into the side of {route} at {section}"
  }
}

fn clamp_words(clamp: Lock) -> Text { "{clamp.points} is clamped {clamp.position.name}" }

fn headed_list(title: Str, lines: [Text]) -> Text {
  if lines.is_empty() { return "" }
  "{title}\n{lines.map(line => "  {line}\n").join("")}\n"
}

// Says what was audited, so that a clean report isn't taken for more than it is.
fn scope(all_routes: [Route]) -> Text {
  var text = "Audited {all_routes.size.with_noun("route", "routes")}.\n"
  leaving = all_routes.count(route => route.leaves_layout)
  if leaving > 0 {
    text.add(
      "Routes that leave the layout ({leaving.with_commas()}) were audited only as far as its edge.\n"
    )
  }

  text
}

// The verdict relies on these, and no row has to mention them.
fn clamp_list(layout: Layout) -> Text {
  if layout.clamps.is_empty() { return "" }
  clamps = layout.clamps.map((points, position) => Lock { points, position })
  "Taken to be clamped: {lock_words(clamps)}.\n"
}

fn verdict_line(audit: Audit, omission_count: Int) -> Text {
  omitted = omission_count.with_noun("omission", "omissions")
  counts = "{omitted} and {audit.mistakes.size.with_noun("mistake", "mistakes")} in the table"
  match audit.verdict() {
    :clean => "CLEAN: the table has no omissions.\n"
    :table_at_fault => "FAILED: {counts}.\n"
    :layout_incomplete => "INCOMPLETE: mend the layout and check again. So far, {counts}.\n"
  }
}
