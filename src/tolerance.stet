// How far an instructor lets a loop miss its start.
import ../share/traverse { Meters, Traverse }

// A percentage is of the loop's length.
pub type Unit = percent | meters

pub type Tenths = Decimal(1)
pub type Amount = Tenths where 0.1 <= it <= 99.9, "Enter a tolerance from 0.1 to 99.9."

pub data Tolerance { amount: Amount, unit: Unit }

pub fn Tolerance.label(self) -> Text {
  if @unit is :percent { "{@amount}%" } else { "{@amount} m" }
}

// The gap and the length are in centimeters, and the amount is in tenths.
pub spec fn is_within(tolerance: Tolerance, gap: Int, length: Meters) -> Bool {
  match tolerance.unit {
    :meters => gap <= tolerance.amount.units * 10
    :percent => gap * 1_000 <= length.units * tolerance.amount.units
  }
}

// The largest gap that a loop of this length may have.
pub fn Tolerance.allowance(self, length: Meters) -> Meters {
  claim is_within(self, result.units, length) and not is_within(self, result.units + 1, length)

  match @unit {
    :percent => Meters.units((length.units * @amount.units).floor_div(1_000))
    :meters => Meters.units(@amount.units * 10)
  }
}

pub fn Tolerance.allows(self, traverse: Traverse) -> Bool {
  claim result == is_within(self, traverse.gap().units, traverse.length())

  traverse.gap() <= @allowance(traverse.length())
}

// The percentage on the screen never contradicts the verdict beside it.
pub proof fn shown_percent_agrees(tolerance: Tolerance, traverse: Traverse) {
  claim if traverse.gap_percent() returns shown {
    if tolerance.unit is :percent {
      tolerance.allows(traverse) == (shown.units <= tolerance.amount.units)
    }
  }
}
