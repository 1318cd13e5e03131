// What a student's form holds while they copy a loop from their notebook.
import ../../share/bearing { Bearing }
import ../../share/traverse { Leg, Legs, Paces, Stride, Traverse, min_legs }
import ../../src/exercise { Remarks }
import ../../src/history { History }

// The id stays with a row as others are added, moved and removed.
pub data EntryLeg { key id: Int, bearing: Bearing? = none, paces: Paces? = none }

pub data Entry { stride: Stride? = none, legs: List<EntryLeg>, note: Remarks = "" }

// A new version begins as a copy of the newest one, if there is one.
pub fn starting_from(history: History) -> Entry {
  newest = history.versions.last()?.traverse
    else return Entry { legs: List.filled_by(min_legs, id => EntryLeg { id }) }
  legs = List.filled_by(newest.legs.size, id => {
    EntryLeg { id, bearing: newest.legs[id].bearing, paces: newest.legs[id].paces }
  })

  Entry { stride: newest.stride, legs }
}

pub fn EntryLeg.leg(self) -> Leg? { Leg { bearing: try @bearing, paces: try @paces } }

// This is none if any figure is missing.
pub fn Entry.traverse(self) -> Traverse? {
  var legs = List<Leg>()
  for row in @legs { legs.push(try row.leg()) }
  Traverse { stride: try @stride, legs: try Legs.of(legs) }
}
