import ../share/course { meadow_course, measured }
import ../share/traverse { walked }
import ./helpers/samples {
  at_the_limits, backward_with_a_slip, east_for_west, over_the_limits, stretched, triangle, turned,
}
import ./matching { Direction }

fn matched(legs: Str, stride: Stride = 1.00, on: Course = meadow_course()) -> Match {
  :matched(found) = compare(walked(legs, stride: stride), on) else never
  found
}

fn Match.differences(self) -> List<Text> {
  @legs.map(leg => "{leg.bearing_difference} {leg.distance_difference}")
}

test "east for west puts just that leg off" {
  found = matched(east_for_west)
  expect found.differences() == ["0.0 0.0", "0.0 0.0", "73.8 0.0", "-0.3 0.5"]
  expect found.off_legs == [2] and not found.suggests_declination and found.likely_stride is none
}

test "a difference that equals its limit is within it" {
  (within, over) = (matched(at_the_limits), matched(over_the_limits))
  expect within.differences()[..2] == ["-5.0 10.0", "5.0 -10.0"] and within.off_legs.is_empty()
  expect over.differences()[..3] == ["-5.1 10.0", "5.0 -10.0", "-0.1 12.0"]
  expect over.off_legs == [0, 2]
}

test "a distance that's barely over its limit is shown as over" {
  found = matched("0/1100 120/900 240/100", on: measured("0/999.99 120/1000.01 240/100.01"))
  expect found.differences() == ["0.0 10.1", "0.0 -10.1", "0.0 -0.1"] and found.off_legs == [0, 1]
}

test "a loop is compared from its own start, in its own direction" {
  expect matched("143/63 240/101 0/100 90/50", stride: 0.80).off_legs.is_empty()
  found = matched(backward_with_a_slip, stride: 0.80)
  expect found.legs.map(leg => "{leg.measured.bearing}") == ["270°", "180°", "060.3°", "323.1°"]
  expect found.off_legs == [1] and found.legs[1].bearing_difference == 180.0
}

test "bearings that are all off the same way point to the declination" {
  found = matched(turned)
  expect found.legs.map(leg => leg.bearing_difference) == [12.0, 12.0, 11.9, 11.7]
  expect walked(turned).gap() == 0.44 and found.off_legs == [0, 1, 2, 3]
  expect found.suggests_declination and found.likely_stride is none
  expect matched("348/80 78/40 131/50 228/81").suggests_declination

  // One is off the other way, or only at the limit.
  expect not matched(
    each("12/80 78/40 155/50 252/81", "5/80 102/40 155/50 252/81")
  ).suggests_declination
}

test "distances that are all off the same way point to the stride" {
  found = matched(stretched)
  expect found.legs.map(leg => leg.distance_difference) == [25.0, 25.0, 26.0, 25.3]
  expect found.likely_stride == 0.80 and not found.suggests_declination
  expect matched(stretched, stride: 0.50).likely_stride == 0.80
  expect matched(each("0/100 90/30 143/63 240/101", "0/88 90/50 143/63 240/101")).likely_stride
    is none
}

test "the stride that's given is rounded to the nearest centimeter, halves up" {
  (last, stride) = each(("80.5", 0.81), ("80.49", 0.80))
  course = measured("0/80.5 120/80.5 240/{last}")
  expect matched("0/100 120/100 240/100", on: course).likely_stride == Meters.read("{stride}")
}

test "the furthest that a loop can be from its course doesn't overflow" {
  long = matched("0/9999 ".repeat(60), stride: 3.00, on: measured("0/1 ".repeat(60)))
  short = matched("0/1 ".repeat(60), stride: 0.30, on: measured("0/9999.99 ".repeat(60)))
  expect (long.differences()[59], short.differences()[59]) == ("0.0 2999600.0", "0.0 -100.0")
  expect long.likely_stride == 0.00 and short.likely_stride == 9_999.99
}

expect compare(walked(triangle), meadow_course()) == :other_count(3, 4)
expect compare(walked("{east_for_west} 0/1"), meadow_course()) == :other_count(5, 4)

type Station = Int where 0 <= it < 5

test "wherever a student starts and whichever way they go, just the leg that they slip on is off" (
  start: Station,
  direction: Direction,
  slip_at: Station,
  slip: Leg,
) {
  pentagon = "0/80 70/40 150/50 200/60 295/55"
  forward = walked("{pentagon} {pentagon}").legs[start..start + 5].map(leg => leg)
  backward = forward.reversed().map(leg => Leg { ..leg, bearing: leg.bearing.reversed() })
  var legs = if direction is :forward { forward } else { backward }
  right = replace(edit legs[slip_at], slip)
  apart = (slip.bearing.azimuth - right.bearing.azimuth).abs()
  is_off = 50 < apart < 3_550 or (slip.paces - right.paces).abs() * 10 > right.paces

  :matched(found) = compare(Traverse { stride: 1.00, legs }, measured(pentagon)) else never
  expect found.route == Route { start, direction }
  expect found.off_legs == [Int(slip_at)].filter(_ => is_off)
}
