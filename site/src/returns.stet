// What the instructors have asked a student to walk again.
import ../../src/history { ShownVersion }

pub data Return { legs: List<Int>, instructor: Text, comment: Text }

// Only the last decision about a version counts.
pub fn of(version: ShownVersion) -> Return? {
  decision = try version.decisions.last()
  :returned(legs) = decision.verdict else return none
  Return { legs, instructor: decision.instructor, comment: decision.comment }
}

pub fn returned_legs(version: ShownVersion) -> List<Int> { of(version)?.legs else [] }
