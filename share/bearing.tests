fn azimuth_of(text: Str) -> Int? { Bearing.read(text)?.azimuth }
fn tidied(text: Str) -> Text { "{Bearing.read(text) else never}" }

test "an azimuth is read to a tenth of a degree" {
  expect azimuth_of(each("47.5", "047.5", " 47.5° ")) == 475
  expect azimuth_of(each("0", "000", "360")) == 0
}

test "a quadrant bearing is measured from north or south" {
  expect azimuth_of(each("N30E", "n30e", "N 30° E")) == 300
  expect azimuth_of("S30E") == 1_500
  expect azimuth_of("S30W") == 2_100
  expect azimuth_of("N30.5W") == 3_295
  expect azimuth_of("N0W") == 0
}

test "anything else is refused" {
  expect azimuth_of(each("", "-1", "360.1", "47.55", "N91E", "E30N", "NE", "N-5E", "4 5")) is none
  expect azimuth_of(each("4°5", "1°30", "9999999999999999999999")) is none
}

test "a stray E isn't taken for a power of ten" {
  expect azimuth_of(each("1e2", "27E1", "N4E1E")) is none
}

test "every short text is read as a geologist would read it, or else refused" {
  var texts: List<Text> = [""]
  for _ in 0..5 {
    texts = texts.flat_map(text => "NSEW019.+-".bytes.map(last => "{text}{Char(last)}"))
    for text in texts {
      expect (text, azimuth_of(text)) == (text, in_a_notebook(text))
    }
  }
}

// A bearing is plain degrees, either alone or between the two letters of its quadrant.
fn in_a_notebook(text: Str) -> Int? {
  if text[0] is not 'N' | 'S' { return (try plain_tenths(text, most: 360.0)) % 3_600 }
  if text.size < 2 { return none }
  angle = try plain_tenths(text[1..text.size - 1], most: 90.0)
  match (text[0], text[text.size - 1]) {
    ('N', 'E') => angle
    ('S', 'E') => 1_800 - angle
    ('S', 'W') => 1_800 + angle
    ('N', 'W') => (3_600 - angle) % 3_600
    else => none
  }
}

fn plain_tenths(text: Str, most: F64) -> Int? {
  (whole, fraction) = text.cut('.')
  decimals = fraction else ""
  digits = try "{whole}{decimals}".parse_digits(10)
  tenths = F64(digits * 10) / F64(10.pow(decimals.size))
  if tenths == tenths.round() and tenths <= most * 10.0 { tenths.to_int() } else { none }
}

test "a bearing is shown in the notation that it was written in" {
  expect ["7", "247.5", "s30e", "S30W", "n5.5w"].map(text => tidied(text))
    == ["007°", "247.5°", "S30°E", "S30°W", "N5.5°W"]
}

// Bearings are saved and sent as text, so a version would change if this failed.
test "every bearing reads back from its text" {
  for azimuth in 0..full_turn {
    for notation in Notation.all {
      bearing = Bearing { azimuth, notation }
      expect Bearing.read("{bearing}") == bearing
    }
  }
}

expect "{(Bearing.read("N30E") else never).reversed()}" == "S30°W"
