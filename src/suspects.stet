// Looks for a leg whose bearing was read from the wrong end of the needle. This file isn't in
// share/, so it only runs on the server.
import ../share/traverse { Meters, Traverse }
import ./tolerance { Tolerance, is_within }

// What an instructor is told about one version. `allowance` is the largest gap that would pass.
pub data Finding {
  closes: Bool,
  allowance: Meters,
  gaps_if_reversed: List<Meters>,
  suspects: List<Int>,
}

pub fn examine(traverse: Traverse, tolerance: Tolerance) -> Finding {
  claim result.suspects == find(traverse, tolerance) and result.closes == tolerance.allows(traverse)
  claim every gap: Int {
    (gap <= result.allowance.units) == is_within(tolerance, gap, traverse.length())
  }

  claim result.gaps_if_reversed.size == traverse.legs.size
  claim every at in 0..traverse.legs.size {
    result.gaps_if_reversed[at] == traverse.with_reversed(at).gap()
  }

  // The figures that an instructor is shown never contradict the verdict or the suspects.
  claim result.closes == (traverse.gap() <= result.allowance)
  claim every at in 0..traverse.legs.size {
    result.suspects.has(at)
      == (not result.closes and result.gaps_if_reversed[at] <= result.allowance)
  }

  Finding {
    closes: tolerance.allows(traverse),
    allowance: tolerance.allowance(traverse.length()),
    gaps_if_reversed: List.filled_by(traverse.legs.size, at => traverse.with_reversed(at).gap()),
    suspects: find(traverse, tolerance),
  }
}

// Returns the suspects' positions, starting with the one that leaves the smallest gap.
pub fn find(traverse: Traverse, tolerance: Tolerance) -> List<Int> {
  // A leg is only named if walking the loop with just that bearing reversed closes it.
  claim every at in result {
    0 <= at < traverse.legs.size and tolerance.allows(traverse.with_reversed(at))
  }

  // Nobody whose loop closes is suspected of a slip.
  claim if tolerance.allows(traverse) { result.is_empty() }

  // No leg takes the blame alone when another explains the gap too.
  claim every at in 0..traverse.legs.size {
    if tolerance.allows(traverse.with_reversed(at)) { result.has(at) or tolerance.allows(traverse) }
  }

  // A better fit never comes after a worse one.
  claim every i in 1..result.size {
    traverse.with_reversed(result[i - 1]).gap() <= traverse.with_reversed(result[i]).gap()
  }

  var found = List<Int>()
  if tolerance.allows(traverse) { return found }
  for at in 0..traverse.legs.size {
    if tolerance.allows(traverse.with_reversed(at)) { found.push(at) }
  }

  found.sorted_by(at => traverse.with_reversed(at).gap())
}
