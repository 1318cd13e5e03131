// Makes a traverse from legs such as "090/40 180/30 N53W/50".
pub fn walked(legs: Str, stride: Stride = 1.00) -> Traverse {
  Traverse { stride, legs: legs.words().list().map(text => leg(text)) }
}

pub fn leg(text: Str) -> Leg {
  (written, paces) = text.cut('/')
  Leg { bearing: Bearing.read(written) else never, paces: paces?.to_int() else never }
}

test "a square and an equilateral triangle both close" {
  traverse = walked(each("0/50 90/50 180/50 270/50", "10/70 130/70 250/70"))
  expect traverse.gap() == 0.00 and traverse.gap_percent() == 0.0
}

test "a loop that ends 3 paces west and 4 north misses by 5 strides" {
  traverse = walked("0/54 90/40 180/50 270/43", stride: 0.75)
  expect traverse.end() == Offset { east: -3 * one_pace, north: 4 * one_pace }
  expect traverse.gap() == 3.75 and traverse.length() == 140.25
  expect traverse.gap_percent() == 2.7
}

test "the percentage is rounded up" {
  expect walked("0/52 90/50 180/48 270/50").gap_percent() == 2.0
  expect walked("0/52 90/49 180/48 270/49").gap_percent() == 2.1  // It's 2.02.
}

test "the longest loop that can be handed in doesn't overflow" {
  traverse = walked("90/9999 ".repeat(max_legs), stride: 3.00)
  expect traverse.gap() == 1_799_820.00 and traverse.gap_percent() == 100.0
}

test "the gap agrees with plain trigonometry" (traverse: Traverse) {
  var east = 0.0, north = 0.0, length = 0.0
  for Leg { bearing, paces } in traverse.legs {
    centimeters = F64(paces * traverse.stride.units)
    radians = F64(bearing.azimuth) * 3.141592653589793 / 1_800.0
    east += centimeters * radians.sin()
    north += centimeters * radians.cos()
    length += centimeters
  }

  // Half a centimeter is lost to rounding, and up to a millionth of the way to the table of sines.
  expect (F64(traverse.gap().units) - east.hypot(north)).abs() <= 0.5 + length / 1_000_000.0
}

test "the way back to the start is given to the nearest degree" {
  (legs, expected) = each(
    ("0/80 90/40 S36.9W/50 240/81", "090°"),
    ("270/50 0/100 60/101 323/63", "180°"),
    ("0/54 90/40 180/50 270/43", "143°"),
    ("10.4/1 10.4/1 10.4/1", "190°"),
    ("10.6/1 10.6/1 10.6/1", "191°"),
    ("179.4/1 179.4/1 179.4/1", "359°"),
    ("179.6/1 179.6/1 179.6/1", "000°"),
  )
  expect "{walked(legs).end().bearing_back()}" == expected
}

test "walking that way for the gap's length leads back to the start" (traverse: Traverse) {
  (east, north) = (F64(traverse.end().east), F64(traverse.end().north))
  radians = (F64(traverse.end().bearing_back().azimuth) / 10.0).to_radians()
  gap = east.hypot(north)

  // Half a degree is 0.00873 of the way.
  expect (east + gap * radians.sin()).hypot(north + gap * radians.cos()) <= gap * 0.00873
}

fn ends(legs: Str, stride: Stride) -> List<Text> {
  walked(legs, stride: stride).leg_ends().map(end => "{end.east} {end.north}")
}

test "half a centimeter is rounded away from zero, in every direction" {
  expect ends("30/41 270/41 150/41", 0.75) == ["15.38 26.63", "-15.38 26.63", "0.00 0.00"]
  expect ends("60/3 180/3 300/3", 0.75) == ["1.95 1.13", "1.95 -1.13", "0.00 0.00"]
}

test "legs that each round to nothing still add up, and zero has no sign" {
  expect ends("359.8/1 359.8/1 359.8/1", 0.50) == ["0.00 0.50", "0.00 1.00", "-0.01 1.50"]
}

test "each leg ends where plain trigonometry says" (traverse: Traverse) {
  found = traverse.leg_ends()
  expect found.size == traverse.legs.size
  var east = 0.0, north = 0.0, length = 0.0
  for at, Leg { bearing, paces } in traverse.legs {
    centimeters = F64(paces * traverse.stride.units)
    radians = F64(bearing.azimuth) * 3.141592653589793 / 1_800.0
    east += centimeters * radians.sin()
    north += centimeters * radians.cos()
    length += centimeters

    // Half a centimeter is lost to rounding, and half a millionth of the way to the table of sines.
    slack = 0.5 + length / 2_000_000.0
    expect (F64(found[at].east.units) - east).abs() <= slack
    expect (F64(found[at].north.units) - north).abs() <= slack
  }
}

test "the last leg ends as far from the start as the gap says" (traverse: Traverse) {
  Position { east, north } = traverse.leg_ends().last() else never

  // Rounding moves the position by up to 0.71 cm, and the gap by up to 0.5.
  expect (F64(east.units).hypot(F64(north.units)) - F64(traverse.gap().units)).abs() <= 1.21
}
