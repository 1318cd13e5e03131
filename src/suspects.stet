// Looks for a leg whose bearing was read from the wrong end of the needle. This file isn't in
// share/, so it only runs on the server.
import ../share/traverse { Leg, Meters, Offset, Traverse }
import ./tolerance { Tolerance }

// Returns the suspects' positions, starting with the one that leaves the smallest gap.
pub fn find(traverse: Traverse, tolerance: Tolerance) -> List<Int> {
  // A leg is only named if walking the loop with just that bearing reversed closes it.
  claim every at in result {
    0 <= at < traverse.legs.size and tolerance.allows(traverse.with_reversed(at))
  }

  // Nobody whose loop closes is suspected of a slip.
  claim if tolerance.allows(traverse) { result.is_empty() }

  // No leg takes the blame alone when another explains the gap too.
  claim every at in 0..traverse.legs.size {
    if tolerance.allows(traverse.with_reversed(at)) { result.has(at) or tolerance.allows(traverse) }
  }

  var found = List<Int>()
  if tolerance.allows(traverse) { return found }
  for at in 0..traverse.legs.size {
    if tolerance.allows(traverse.with_reversed(at)) { found.push(at) }
  }

  found.sorted_by(at => traverse.with_reversed(at).gap())
}
