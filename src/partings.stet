// Finds where ways that start together go apart.
import ./walks { Step }

// A step at which a way parts from another. Both are given by their positions.
pub data Parting { way: Int, at: Int }

// Some ways that have all taken the same steps before `at`.
data Bundle { ways: List<Int>, at: Int }

// This follows the ways in bundles, since there may be too many to compare each with every other.
pub fn find(ways: [[Step]]) -> Set<Parting> {
  claim every parting: Parting { result.has(parting) == is_parting(ways, parting) }

  var found = Set<Parting>()
  var bundles: List<Bundle> = [Bundle { ways: List.filled_by(ways.size, way => way), at: 0 }]
  while bundles.pop() is some(Bundle { ways: together, at }) {
    invariant every bundle in bundles { is_together(ways, bundle) }
    invariant every parting in found { is_parting(ways, parting) }
    invariant every one: Int, other: Int, there: Int {
      if part_at(ways, one, other, there) {
        found.has(Parting { way: one, at: there }) or any bundle in bundles {
          bundle.at <= there and bundle.ways.has(one) and bundle.ways.has(other)
        }
      }
    }

    going_on = together.filter(way => at < ways[way].size)
    [first, _, ..] = going_on else continue
    along = going_on.filter(way => ways[way][at] == ways[first][at])
    apart = going_on.filter(way => ways[way][at] != ways[first][at])
    if not apart.is_empty() {
      prove every way in going_on {
        part_at(ways, way, first, at) or part_at(ways, way, apart[0], at)
      }

      found.extend(going_on.map(way => Parting { way, at }))
    }

    bundles.push(Bundle { ways: along, at: at + 1 })
    bundles.push(Bundle { ways: apart, at })
  }

  found
}

pub spec fn is_parting(ways: [[Step]], parting: Parting) -> Bool {
  any other in 0..ways.size { part_at(ways, parting.way, other, parting.at) }
}

spec fn is_together(ways: [[Step]], bundle: Bundle) -> Bool {
  bundle.at >= 0
    and every one in bundle.ways { 0 <= one < ways.size and bundle.at <= ways[one].size }
    and every one in bundle.ways {
      every other in bundle.ways {
        every before in 0..bundle.at { ways[one][before] == ways[other][before] }
      }
    }
}

spec fn part_at(ways: [[Step]], one: Int, other: Int, at: Int) -> Bool {
  0 <= one < ways.size and 0 <= other < ways.size and part(ways[one], ways[other], at)
}

// The two take the same steps before this position, and different ones there.
pub spec fn part(one: [Step], other: [Step], at: Int) -> Bool {
  0 <= at < min(one.size, other.size)
    and one[at] != other[at]
    and every before in 0..at { one[before] == other[before] }
}
