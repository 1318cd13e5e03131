import ./traverse { Traverse }

// Makes a course from legs such as "090/40.5 180/30 N53W/50".
pub fn measured(legs: Str) -> Course {
  Course {
    legs: legs.words().list().map(text => course_leg(text)),
    bearing_limit: 5.0,
    distance_limit: 10.0,
  }
}

fn course_leg(text: Str) -> CourseLeg {
  (written, distance) = text.cut('/')
  CourseLeg {
    bearing: Bearing.read(written) else never,
    distance: Meters.read(distance else never) else never,
  }
}

pub fn meadow_course() -> Course { measured("0/80 90/40 143.1/50 240.3/80.62") }

test "the longest course doesn't overflow" {
  legs = measured("90/9999.99 ".repeat(max_legs)).legs
  expect gap(legs) == 599_999.40 and length(legs) == 599_999.40
}

test "a course has the gap and the length of a walk that followed it exactly" (walk: Traverse) {
  paced = Traverse { ..walk, stride: 1.00 }
  legs =
    paced.legs.map(leg => CourseLeg { bearing: leg.bearing, distance: paced.stride * leg.paces })
  expect gap(legs) == paced.gap() and length(legs) == paced.length()
}
