// Decides when two routes can't be set at the same time.
import ./plans { Need, Plan }

// Routes that need the same track conflict, except that a train's onward route may share its
// overlap when their points agree.
pub spec fn conflict_at(a: Plan, b: Plan, section: Text) -> Bool {
  a.track.has(section)
    and b.track.has(section)
    and not may_share(a, b, section)
    and not may_share(b, a, section)
}

spec fn may_share(first: Plan, onward: Plan, section: Text) -> Bool {
  onward.entry == first.exit and not first.route.has(section) and points_agree(first, onward)
}

// This takes in every set of points that both need, including those that protect a flank.
spec fn points_agree(a: Plan, b: Plan) -> Bool {
  every one in a.needs {
    every other in b.needs {
      if one.control is :lock(x) and other.control is :lock(y) and x.points == y.points {
        x.position == y.position
      }
    }
  }
}

// Returns the sections that keep the two from being set together, in a's order.
pub fn contested(a: Plan, b: Plan) -> List<Text> {
  claim every section: Text { result.has(section) == conflict_at(a, b, section) }

  // Two trains are never sent over the same section.
  claim every section in a.track {
    if a.route.has(section) and b.route.has(section) and b.track.has(section) {
      result.has(section)
    }
  }

  // A train that overruns never meets one that isn't going on from the same signal.
  claim if a.exit != b.entry and b.exit != a.entry {
    every section in a.track {
      if b.track.has(section) { result.has(section) }
    }
  }

  a_lends = leads_on(a, b)
  b_lends = leads_on(b, a)
  a.track.keys().filter(section => {
    is_lent = (a_lends and not a.route.has(section)) or (b_lends and not b.route.has(section))
    b.track.has(section) and not is_lent
  })
}

fn leads_on(first: Plan, onward: Plan) -> Bool {
  first.exit == onward.entry
    and not first.needs.any(one => onward.needs.any(other => are_opposed(one, other)))
}

fn are_opposed(one: Need, other: Need) -> Bool {
  one.control is :lock(lock) and other.control == :lock(lock.opposite())
}

// If one row has to bar another, that one has to bar it too.
pub proof fn conflict_is_mutual(a: Plan, b: Plan, section: Text) {
  claim conflict_at(a, b, section) == conflict_at(b, a, section)
}
