// Decides when two routes can't be set at the same time.
import ./plans { Plan }

// Routes that need the same track conflict, except that a train's onward route may share its
// overlap when their points agree.
pub spec fn conflict_at(a: Plan, b: Plan, section: Text) -> Bool {
  a.track.has(section)
    and b.track.has(section)
    and not may_share(a, b, section)
    and not may_share(b, a, section)
}

spec fn may_share(first: Plan, onward: Plan, section: Text) -> Bool {
  onward.entry == first.exit and not first.route.has(section) and points_agree(first, onward)
}

// This takes in every set of points that both need, including those that protect a flank.
spec fn points_agree(a: Plan, b: Plan) -> Bool {
  every one in a.needs {
    every other in b.needs {
      if one.control is :lock(x) and other.control is :lock(y) and x.points == y.points {
        x.position == y.position
      }
    }
  }
}

// Whether a section that both need keeps the two from being set together.
pub fn is_contested(a: Plan, b: Plan, section: Text) -> Bool {
  proved require a.track.has(section) and b.track.has(section)
  claim result == conflict_at(a, b, section)

  // Two trains are never sent over the same section.
  claim if a.route.has(section) and b.route.has(section) { result }

  // A train that overruns never meets one that isn't going on from the same signal.
  claim if a.exit != b.entry and b.exit != a.entry { result }

  not lends(a, b, section) and not lends(b, a, section)
}

fn lends(first: Plan, onward: Plan, section: Text) -> Bool {
  first.exit == onward.entry and not first.route.has(section) and not first.opposes(onward)
}

// If one row has to bar another, that one has to bar it too.
pub proof fn conflict_is_mutual(a: Plan, b: Plan, section: Text) {
  claim conflict_at(a, b, section) == conflict_at(b, a, section)
}
