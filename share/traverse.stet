// A paced loop, and how far it misses its start. The sums are in whole numbers, so the page and
// the server always agree on them.
import ./bearing { Azimuth, Bearing, full_turn, half_turn, quarter_turn }

pub const min_legs = 3
pub const max_legs = 60

pub type Meters = Decimal(2)
pub type Percent = Decimal(1)

// The distance that one pace covers.
pub type Stride = Meters where 0.30 <= it <= 3.00, "Enter a stride from 0.30 to 3.00 meters."
pub type Paces = Int where 1 <= it <= 9_999, "Enter from 1 to 9,999 paces."

pub data Leg { bearing: Bearing, paces: Paces }

pub type Legs = List<Leg> where min_legs <= it.size <= max_legs, "A loop has from 3 to 60 legs."

pub data Traverse { stride: Stride, legs: Legs }

// A place or a move, in millionths of a pace.
pub data Offset { east: Int = 0, north: Int = 0 }

// A place on a map, from the loop's start. West and south are negative.
pub data Position { east: Meters, north: Meters }

pub const one_pace = 1_000_000

pub type Sine = Int where -one_pace <= it <= one_pace

const sines: List<Sine> = List.filled_by(half_turn, angle => {
  radians = (F64(angle) / 10.0).to_radians()
  Sine((radians.sin() * F64(one_pace)).round().to_int() else never)
})

// The second half of the circle mirrors the first, so a leg and its reverse cancel exactly.
fn sine(angle: Azimuth) -> Sine {
  if angle < half_turn { sines[angle] } else { -sines[angle - half_turn] }
}

// How far one pace on this bearing goes to the east, and to the north.
pub fn eastward(bearing: Bearing) -> Sine { sine(bearing.azimuth) }
pub fn northward(bearing: Bearing) -> Sine { sine((bearing.azimuth + quarter_turn) % full_turn) }

pub fn Leg.east(self) -> Int { @paces * eastward(@bearing) }
pub fn Leg.north(self) -> Int { @paces * northward(@bearing) }

pub fn Traverse.length(self) -> Meters { @stride * @legs.sum(leg => leg.paces) }

// Where the last leg ends, as seen from the start.
pub fn Traverse.end(self) -> Offset {
  Offset { east: @legs.sum(leg => leg.east()), north: @legs.sum(leg => leg.north()) }
}

// Where each leg ends. Only the totals are rounded, so that errors don't pile up along the loop.
pub fn Traverse.leg_ends(self) -> List<Position> {
  claim result.size == @legs.size
  claim every at in 0..@legs.size {
    is_rounded(result[at].east, @legs[..at + 1].sum(leg => leg.east()), @stride)
      and is_rounded(result[at].north, @legs[..at + 1].sum(leg => leg.north()), @stride)
  }

  // The last of them is the place that the gap is measured from.
  claim result.last() is some(last)
    and is_rounded(last.east, @end().east, @stride)
    and is_rounded(last.north, @end().north, @stride)

  var here = Offset {}, ends = List<Position>()
  for leg in @legs {
    here.east += leg.east()
    here.north += leg.north()
    ends.push(Position {
      east: in_meters(here.east, @stride),
      north: in_meters(here.north, @stride),
    })
  }

  ends
}

// Whether it's so many millionths of a pace to the nearest centimeter, with halves away from zero.
spec fn is_rounded(shown: Meters, millionths: Int, stride: Stride) -> Bool {
  excess = shown.units * 1_000_000 - millionths * stride.units
  if millionths >= 0 { -500_000 < excess <= 500_000 } else { -500_000 <= excess < 500_000 }
}

fn in_meters(millionths: Int, stride: Stride) -> Meters {
  claim is_rounded(result, millionths, stride)

  Meters.units(
    millionths.mul_div(stride.units, one_pace, :half_up) else panic("no loop is that long")
  )
}

pub fn Traverse.gap(self) -> Meters { @end().distance(@stride) }

// This rounds up, so that a gap that's over a tolerance never looks as if it were within it.
pub fn Traverse.gap_percent(self) -> Percent {
  Percent.units((@gap().units * 1_000).ceil_div(@length().units))
}

// The same loop, with one leg walked the opposite way.
pub fn Traverse.with_reversed(self, at: Int) -> Traverse {
  require 0 <= at < @legs.size
  claim result.stride == @stride and result.legs.size == @legs.size
  claim result.legs[at] == Leg { bearing: @legs[at].bearing.reversed(), paces: @legs[at].paces }
  claim every other in 0..@legs.size { other == at or result.legs[other] == @legs[other] }
  claim result.length() == @length()

  var legs: List<Leg> = copy @legs
  legs[at].bearing = legs[at].bearing.reversed()
  Traverse { stride: @stride, legs }
}

// The straight distance, to the nearest centimeter.
pub fn Offset.distance(self, stride: Meters) -> Meters {
  (east, north) = (F64(@east), F64(@north))
  centimeters = (east * east + north * north).sqrt() * F64(stride.units) / F64(one_pace)
  Meters.units(centimeters.round().to_int() else panic("no loop is that long"))
}

// The way from here back to the start, to the nearest degree.
pub fn Offset.bearing_back(self) -> Bearing {
  angle = F64(-@east).atan2(F64(-@north)).to_degrees()
  degrees = angle.round().to_int() else panic("an angle is at most half a turn")
  Bearing { azimuth: (degrees * 10).floor_mod(full_turn) }
}
