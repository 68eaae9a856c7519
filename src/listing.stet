// What the routes command prints.
import ./flank { Guard }
import ./layout { lock_words }
import ./report
import ./routes { Route }
import ./surveys { Survey }
import ./walks { Step }

pub fn route_list(survey: Survey) -> Text {
  var text = report.gap_list(survey.gaps)
  for route in survey.routes { text.add(route_words(route) + "\n") }
  text + "{survey.routes.size.with_noun("route", "routes")}.\n"
}

fn route_words(route: Route) -> Text {
  var text = "Route {route.title}: {path_words(route.steps)}\n"
  for fork in route.forks {
    if not fork.overlap.steps.is_empty() {
      text.add("  overlap: {path_words(fork.overlap.steps)}\n")
    }

    if not fork.flank.is_empty() {
      // Several ends of one group may guard the flank, and the group is only given once.
      guards = Set.of(fork.flank.map(each => guard_words(each.guard)))
      text.add("    flank: {guards.keys().join(" ")}\n")
    }
  }

  text
}

fn guard_words(guard: Guard) -> Text {
  match guard {
    :signal(name) => name
    :points(lock) => lock_words([lock])
    :nothing(end) => "(open to {end})"
  }
}

fn path_words(steps: [Step]) -> Text {
  sections = walks.sections(steps).keys().join(" ")
  locks = walks.locks(steps).keys()
  if locks.is_empty() { sections } else { "{sections} with {lock_words(locks)}" }
}
