import ./layout
import ./railway
import ./surveys

// The slow way, which compares each plan with each of the others.
fn pair_by_pair(own: [Plan], other: [Plan]) -> List<Text> {
  var found = Set<Text>()
  for a in own {
    for b in other {
      for section in a.track {
        if b.track.has(section) and conflicts.is_contested(a, b, section) { found.add(section) }
      }
    }
  }

  found.keys()
}

test "the sections come in the order in which comparing every pair of forks would find them" {
  batch = each(0..railway.all_batches)
  for seed in 250 * batch..250 * (batch + 1) {
    var model = railway.made_up(seed)
    if model.signals.is_empty() { continue }
    for _, edit overlap in model.signals { overlap *= 3 }  // Longer overlaps fork more.

    all = surveys.survey(layout.parse(model.text())).routes
      .map(route => route.forks.map(fork => plans.plan(route, fork)))
    for own in all {
      for other in all {
        found = Footprint.of(own).contests(Footprint.of(other))
        expect found.map(contest => copy contest.section) == pair_by_pair(own, other)
      }
    }
  }
}
