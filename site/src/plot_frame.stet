// Fits a loop onto a sheet of graph paper, with north up and one scale in both directions.
import ../../share/course { CourseLeg, centimeter }
import ../../share/traverse { Leg, Meters, Offset, Stride, one_pace }

pub const width = 520.0
pub const height = 440.0

// This leaves room for the legs' numbers, the north arrow and the scale bar.
const margin = 56.0

// A place on the ground, in meters from the start.
pub data Station { east: F64 = 0.0, north: F64 = 0.0 }

// A place on the paper, from its top left corner.
pub data Point { x: F64, y: F64 }

// Returns the start, and then where each leg ends.
pub fn stations(stride: Stride, legs: [Leg]) -> List<Station> {
  follow(stride, legs.map(leg => Offset { east: leg.east(), north: leg.north() }))
}

pub fn course_stations(legs: [CourseLeg]) -> List<Station> {
  follow(centimeter, legs.map(leg => Offset { east: leg.east(), north: leg.north() }))
}

fn follow(stride: Meters, moves: [Offset]) -> List<Station> {
  to_meters = F64(stride.units) / 100.0 / F64(one_pace)
  var here = Station {}, reached: List<Station> = [Station {}]
  for move in moves {
    here.east += F64(move.east) * to_meters
    here.north += F64(move.north) * to_meters
    reached.push(here)
  }

  reached
}

// `scale` is how much of the paper one meter takes.
pub data Frame { start: Point, scale: F64 }

pub fn Frame.around(places: [Station]) -> Frame {
  var west = 0.0, east = 0.0, south = 0.0, north = 0.0
  for place in places {
    (west, east) = (min(west, place.east), max(east, place.east))
    (south, north) = (min(south, place.north), max(north, place.north))
  }

  // A walk along one line has no width, so each direction counts as at least a meter.
  scale = min(
    (width - 2.0 * margin) / max(east - west, 1.0),
    (height - 2.0 * margin) / max(north - south, 1.0),
  )
  start = Point {
    x: (width - (west + east) * scale) / 2.0,
    y: (height + (south + north) * scale) / 2.0,
  }

  Frame { start, scale }
}

pub fn Frame.point(self, station: Station) -> Point {
  Point { x: @start.x + station.east * @scale, y: @start.y - station.north * @scale }
}

const round_meters = [1, 2, 5]

// The side of one square of the grid, which is the smallest round number that's easy to see.
pub fn Frame.square_meters(self) -> Int {
  var power = 1
  loop {
    for meters in round_meters {
      if F64(meters * power) * @scale >= 36.0 { return meters * power }
    }

    power *= 10
  }
}

// Where the grid's lines cross a side of this length. One of them runs through the start.
pub fn Frame.grid_lines(self, start: F64, length: F64) -> List<F64> {
  step = F64(@square_meters()) * @scale
  var lines = List<F64>(), at = start.floor_mod(step)
  while at < length {
    lines.push(at)
    at += step
  }

  lines
}

// Whether a path turns clockwise on the whole, so that its outside is on the walker's left.
pub fn is_clockwise(path: [Point]) -> Bool {
  var area = 0.0
  for at, from in path {
    to = path[(at + 1) % path.size]
    area += from.x * to.y - to.x * from.y
  }

  area >= 0.0
}

// The point this far to the left of a line's middle, for someone who walks along it.
pub fn beside(from: Point, to: Point, distance: F64) -> Point {
  heading = (to.y - from.y).atan2(to.x - from.x)
  Point {
    x: (from.x + to.x) / 2.0 + distance * heading.sin(),
    y: (from.y + to.y) / 2.0 - distance * heading.cos(),
  }
}
