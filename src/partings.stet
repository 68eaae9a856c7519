// Finds where ways that start together go apart.
import ./walks { Step }

// A step at which a way parts from another. Both are given by their positions.
pub data Parting { way: Int, at: Int }

// Some ways that have all taken the same steps before `at`.
data Bundle { ways: List<Int>, at: Int }

// This follows the ways in bundles, since there may be too many to compare each with every other.
pub fn find(ways: [[Step]]) -> Set<Parting> {
  claim every parting: Parting {
    result.has(parting)
      == any other in 0..ways.size { part_at(ways, parting.way, other, parting.at) }
  }

  var found = Set<Parting>()
  var bundles: List<Bundle> = [Bundle { ways: List.filled_by(ways.size, way => way), at: 0 }]
  while bundles.pop() is some(Bundle { ways: together, at }) {
    going_on = together.filter(way => at < ways[way].size)
    [first, _, ..] = going_on else continue
    along = going_on.filter(way => ways[way][at] == ways[first][at])
    apart = going_on.filter(way => ways[way][at] != ways[first][at])
    if not apart.is_empty() {
      for way in going_on { found.add(Parting { way, at }) }
    }

    bundles.push(Bundle { ways: along, at: at + 1 })
    bundles.push(Bundle { ways: apart, at })
  }

  found
}

spec fn part_at(ways: [[Step]], one: Int, other: Int, at: Int) -> Bool {
  0 <= one < ways.size and 0 <= other < ways.size and part(ways[one], ways[other], at)
}

// The two take the same steps before this position, and different ones there.
pub spec fn part(one: [Step], other: [Step], at: Int) -> Bool {
  0 <= at < min(one.size, other.size)
    and one[at] != other[at]
    and every before in 0..at { one[before] == other[before] }
}
