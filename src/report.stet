// Puts what was found into words.
import ./flank { Guard }
import ./layout { lock_words }
import ./routes { Gap, Route, Survey }
import ./walks { Step }

pub fn route_list(survey: Survey) -> Text {
  var text = gap_list(survey.gaps)
  for route in survey.routes { text.add(route_words(route) + "\n") }
  text + "{survey.routes.size.with_noun("route", "routes")}.\n"
}

fn route_words(route: Route) -> Text {
  var text = "Route {route.title}: {path_words(route.steps)}\n"
  for fork in route.forks {
    if not fork.overlap.steps.is_empty() {
      text.add("  overlap: {path_words(fork.overlap.steps)}\n")
    }

    if not fork.flank.is_empty() {
      text.add("    flank: {fork.flank.map(each => guard_words(each.guard)).join(" ")}\n")
    }
  }

  text
}

fn guard_words(guard: Guard) -> Text {
  match guard {
    :signal(name) => name
    :points(lock) => lock_words([lock])
    :nothing(end) => "(open to {end})"
  }
}

fn path_words(steps: [Step]) -> Text {
  sections = walks.sections(steps).keys().join(" ")
  locks = steps.filter_map(step => copy step.move.lock)
  if locks.is_empty() { sections } else { "{sections} with {lock_words(locks)}" }
}

fn gap_list(gaps: Set<Gap>) -> Text {
  if gaps.is_empty() { return "" }
  "The layout is incomplete\n{gaps.map(gap => "  {gap_words(gap)}\n").join("")}\n"
}

fn gap_words(gap: Gap) -> Text {
  match gap {
    :endless_route(signal, section) =>
      "a train from {signal} comes back to {section} without meeting a signal"
    :no_route(signal) => "no route starts at {signal}"
    :unsignaled(end, section) => "a train from {end} gets to {section} without meeting a signal"
    :unreached(section) => "no route or approach runs over all of {section}"
    :short_overlap(route, :leaves_layout(end, missing)) =>
      "the overlap of {route} needs {missing} m of track beyond {end}"
    :short_overlap(route, :turns_back(section)) =>
      "the overlap of {route} comes back to {section}, which the train has already run over"
    :open_flank(route, section, end) =>
      "nothing can stop a vehicle from {end} running into the side of {route} at {section}"
  }
}
