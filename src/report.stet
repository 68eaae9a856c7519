// Puts what was found into words.
import ./layout { lock_words }
import ./routes { Gap, Survey }
import ./walks { Step }

pub fn route_list(survey: Survey) -> Text {
  var text = gap_list(survey.gaps)
  for route in survey.routes { text.add("Route {route.title}: {path_words(route.steps)}\n") }
  text + "\n{survey.routes.size.with_noun("route", "routes")}.\n"
}

fn path_words(steps: [Step]) -> Text {
  sections = walks.sections(steps).keys().join(" ")
  locks = steps.filter_map(step => copy step.move.lock)
  if locks.is_empty() { sections } else { "{sections} with {lock_words(locks)}" }
}

fn gap_list(gaps: [Gap]) -> Text {
  if gaps.is_empty() { return "" }
  "The layout is incomplete\n{gaps.map(gap => "  {gap_words(gap)}\n").join("")}\n"
}

fn gap_words(gap: Gap) -> Text {
  match gap {
    :endless_route(signal, section) =>
      "a train from {signal} comes back to {section} without meeting a signal"
    :no_route(signal) => "no route starts at {signal}"
    :unsignaled(end, section) => "a train from {end} gets to {section} without meeting a signal"
    :unreached(section) => "no route or approach runs over all of {section}"
  }
}
