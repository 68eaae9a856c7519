// Audits a control table against a layout's routes, and gives the verdict.
import ./control_table { Row }
import ./entries { Entry, Mistake, is_pairing_of }
import ./layout { Layout }
import ./omissions { Omissions }
import ./plans
import ./gaps { Gap }
import ./routes { Route }
import ./surveys { Survey }
import ./safety

pub data Audit {
  gaps: Set<Gap>,
  mistakes: List<Mistake>,
  entries: List<Entry>,
  omissions: List<Omissions>,  // One for each entry.
}

pub type Verdict = clean | table_at_fault | layout_incomplete

pub fn run(layout: Layout, survey: Survey, rows: [Row]) -> Audit {
  proved require every route in survey.routes { routes.never_moves_a_clamp(route, layout) }
  claim (result.verdict() is :layout_incomplete) == not survey.gaps.is_empty()
  claim is_pairing_of(result.entries, survey.routes, rows)
  claim result.gaps == survey.gaps
  claim result.omissions.size == result.entries.size
  claim every at in 0..result.entries.size {
    omissions.is_exact(result.omissions[at], layout, result.entries, at)
  }

  claim every each in result.omissions { asks_for_no_clamp(each, layout) }
  claim (result.verdict() is :clean)
    == (survey.gaps.is_empty()
      and result.mistakes.is_empty()
      and safety.is_complete_table(layout, result.entries))

  claim if result.verdict() is :clean { safety.keeps_trains_safe(layout, rows, survey.routes) }
  claim if result.verdict() is :clean { safety.none_blocks_itself(rows) }

  pairing = entries.pair(layout, survey.routes, rows)
  found = omissions.find(layout, pairing.entries)
  prove every at in 0..found.size {
    found[at].is_empty() == omissions.lacks_nothing(layout, pairing.entries, at)
  } by {
    omissions.empty_means_lacks_nothing(found[at], layout, pairing.entries, at)
  }

  prove every at in 0..found.size { asks_for_no_clamp(found[at], layout) } by {
    clamps_are_met(found[at], layout, pairing.entries, at, survey.routes, rows)
  }

  prove if pairing.mistakes.is_empty() and safety.is_complete_table(layout, pairing.entries) {
    safety.keeps_trains_safe(layout, rows, survey.routes)
  } by {
    safety.complete_table_is_safe(layout, pairing.entries, survey.routes, rows)
  }

  Audit {
    gaps: survey.gaps,
    mistakes: pairing.mistakes,
    entries: pairing.entries,
    omissions: found,
  }
}

// The row isn't asked to lock clamped points, in either position.
spec fn asks_for_no_clamp(found: Omissions, layout: Layout) -> Bool {
  every need in found.unmet {
    not (need.control is :lock(lock) and layout.clamps.has(lock.points))
  }
}

// A route only needs clamped points as they lie, and the clamp meets that need.
proof fn clamps_are_met(
  found: Omissions,
  layout: Layout,
  all: [Entry],
  at: Int,
  all_routes: [Route],
  rows: [Row],
) {
  require omissions.is_exact(found, layout, all, at) and is_pairing_of(all, all_routes, rows)
  require every route in all_routes { routes.never_moves_a_clamp(route, layout) }
  claim asks_for_no_clamp(found, layout)

  prove every plan in all[at].plans {
    any route in all_routes {
      any fork in route.forks { plans.is_plan_for(plan, route, fork) }
    }
  }
}

pub fn Audit.verdict(self) -> Verdict {
  if not @gaps.is_empty() { return :layout_incomplete }

  is_clean = @mistakes.is_empty()
    and @entries.all(entry => entry.row.is_written())
    and @omissions.all(each => each.is_empty())
  if is_clean { :clean } else { :table_at_fault }
}
