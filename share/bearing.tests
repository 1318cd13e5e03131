fn azimuth_of(text: Str) -> Int? { Bearing.read(text)?.azimuth }
fn tidied(text: Str) -> Text { "{Bearing.read(text) else never}" }

test "an azimuth is read to a tenth of a degree" {
  expect azimuth_of(each("47.5", "047.5", " 47.5° ")) == 475
  expect azimuth_of(each("0", "000", "360")) == 0
}

test "a quadrant bearing is measured from north or south" {
  expect azimuth_of(each("N30E", "n30e", "N 30° E")) == 300
  expect azimuth_of("S30E") == 1_500
  expect azimuth_of("S30W") == 2_100
  expect azimuth_of("N30.5W") == 3_295
  expect azimuth_of("N0W") == 0
}

test "anything else is refused" {
  expect azimuth_of(each("", "-1", "360.1", "47.55", "N91E", "E30N", "NE", "N-5E", "4 5")) is none
  expect azimuth_of(each("4°5", "1°30", "9999999999999999999999")) is none
}

test "a stray E isn't taken for a power of ten" {
  expect azimuth_of(each("1e2", "27E1", "N4E1E")) is none
}

test "a bearing is shown in the notation that it was written in" {
  expect ["7", "247.5", "s30e", "S30W", "n5.5w"].map(text => tidied(text))
    == ["007°", "247.5°", "S30°E", "S30°W", "N5.5°W"]
}

// Bearings are saved and sent as text, so a version would change if this failed.
test "every bearing reads back from its text" {
  for azimuth in 0..full_turn {
    for notation in Notation.all {
      bearing = Bearing { azimuth, notation }
      expect Bearing.read("{bearing}") == bearing
    }
  }
}

expect "{(Bearing.read("N30E") else never).reversed()}" == "S30°W"
