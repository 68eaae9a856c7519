import ./model/made_up
import ./samples { survey_of }

// The slow way, which compares each plan with each of the others.
fn pair_by_pair(own: [Plan], other: [Plan]) -> List<Text> {
  var found = Set<Text>()
  for a in own {
    for b in other {
      for section in a.track {
        if b.track.has(section) and conflicts.is_contested(a, b, section) { found.add(section) }
      }
    }
  }

  found.keys()
}

test "the sections come in the order in which comparing every pair of forks would find them" {
  var models = made_up.railways(each(0..made_up.all_batches))
  for edit model in models {
    for _, edit overlap in model.signals { overlap *= 3 }  // Longer overlaps fork more.

    all = survey_of(model.text()).routes
      .map(route => route.forks.map(fork => plans.plan(route, fork)))
    for own in all {
      for other in all {
        found = Footprint.of(own).contests(Footprint.of(other))
        expect found.map(contest => copy contest.section) == pair_by_pair(own, other)
      }
    }
  }
}
