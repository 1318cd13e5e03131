// A compass bearing, as a student writes it in a notebook.

// Angles are whole tenths of a degree, so that reversing one is exact.
pub const quarter_turn = 900
pub const half_turn = 1_800
pub const full_turn = 3_600

// The angle clockwise from north.
pub type Azimuth = Int where 0 <= it < full_turn

// A compass is marked in one of two ways, so that 135 and S45E are the same direction.
pub type Notation = azimuth | quadrant

pub data Bearing { azimuth: Azimuth, notation: Notation = :azimuth }

pub Bearing is Shown {
  fn text(self) -> Text {
    match @notation {
      :azimuth => "{degrees(@azimuth, width: 3)}°"
      :quadrant => quadrant_text(@azimuth)
    }
  }
}

pub Bearing is FromText {
  misfit = "must be from 0 to 360, or like N45E"

  fn read(text: Str) -> Bearing? {
    written = text.trim().upper_ascii()
    if read_angle(written, full_turn) is some(angle) {
      return Bearing { azimuth: angle % full_turn }
    }

    Bearing { azimuth: try read_quadrant(written), notation: :quadrant }
  }
}

// The bearing that someone gets by reading the wrong end of the needle.
pub fn Bearing.reversed(self) -> Bearing {
  claim result.azimuth - @azimuth == 1_800 or @azimuth - result.azimuth == 1_800

  Bearing { ..self, azimuth: (@azimuth + half_turn) % full_turn }
}

fn degrees(angle: Int, width: Size = 1) -> Text {
  whole = (angle / 10).zero_pad(width)
  if angle % 10 == 0 { whole } else { "{whole}.{angle % 10}" }
}

fn quadrant_text(azimuth: Azimuth) -> Text {
  if azimuth <= quarter_turn { return "N{degrees(azimuth)}°E" }
  if azimuth <= half_turn { return "S{degrees(half_turn - azimuth)}°E" }
  if azimuth < half_turn + quarter_turn { return "S{degrees(azimuth - half_turn)}°W" }
  "N{degrees(full_turn - azimuth)}°W"
}

pub type Degrees = Decimal(1)

fn read_angle(text: Str, most: Int) -> Int? {
  written = text.trim()
  number = written.strip_suffix("°") else written

  // A Decimal may have a sign or an exponent, but in a bearing an E can only mean east.
  if not number.bytes.all(c => c.is_digit() or c == '.') { return none }
  angle = (try Degrees.read(number)).units
  if 0 <= angle <= most { angle } else { none }
}

fn read_quadrant(text: Str) -> Azimuth? {
  if angle_between(text, "N", "E") is some(angle) { return angle }
  if angle_between(text, "S", "E") is some(angle) { return half_turn - angle }
  if angle_between(text, "S", "W") is some(angle) { return half_turn + angle }
  (full_turn - try angle_between(text, "N", "W")) % full_turn
}

fn angle_between(text: Str, first: Str, last: Str) -> Int? {
  read_angle(try text.strip_prefix(first)?.strip_suffix(last), quarter_turn)
}
