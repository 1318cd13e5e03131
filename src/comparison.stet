// Compares a version with the measured course, leg by leg. Nothing here is ever saved.
import ../share/bearing { Degrees }
import ../share/course { Course, CourseLeg }
import ../share/traverse { Leg, Meters, Percent, Stride, Traverse }
import ./matching { Route }

pub type Comparison = matched(Match) | other_count(legs: Int, course_legs: Int)

// `off_legs` has positions. `likely_stride` is only there if the stride should be checked.
pub data Match {
  route: Route,
  legs: List<ComparedLeg>,
  off_legs: List<Int>,
  suggests_declination: Bool,
  likely_stride: Meters?,
}

// `measured` is the course's leg, in the direction that the student went.
pub data ComparedLeg {
  measured: CourseLeg,
  bearing_difference: Degrees,
  distance_difference: Percent,
  is_bearing_off: Bool,
  is_distance_off: Bool,
}

fn ComparedLeg.is_off(self) -> Bool { @is_bearing_off or @is_distance_off }

// The rule, on the figures as they were entered, with nothing rounded.
pub spec fn differs_too_much(
  leg: Leg,
  stride: Stride,
  measured: CourseLeg,
  course: Course,
) -> Bool {
  apart = (leg.bearing.azimuth - measured.bearing.azimuth).abs()
  extra = leg.paces * stride.units - measured.distance.units
  min(apart, 3_600 - apart) > course.bearing_limit.units
    or extra.abs() * 1_000 > course.distance_limit.units * measured.distance.units
}

fn compare_leg(leg: Leg, stride: Stride, measured: CourseLeg, course: Course) -> ComparedLeg {
  claim result.measured == measured
  claim result.is_off() == differs_too_much(leg, stride, measured, course)

  // The distance difference has the right sign, and is the first tenth that's no nearer to zero.
  spec extra = (leg.paces * stride.units - measured.distance.units) * 1_000
  spec shown = result.distance_difference.units
  claim (shown < 0) == (extra < 0)
    and (shown.abs() - 1) * measured.distance.units
      < extra.abs()
      <= shown.abs() * measured.distance.units
  claim result.bearing_difference.units
    == matching.bearing_difference(leg.bearing, measured.bearing)

  // The differences on the screen never contradict their marks.
  claim result.is_bearing_off
    == (result.bearing_difference.units.abs() > course.bearing_limit.units)
  claim result.is_distance_off == (shown.abs() > course.distance_limit.units)

  turn = matching.bearing_difference(leg.bearing, measured.bearing)
  surplus = leg.paces * stride.units - measured.distance.units
  tenths = (surplus.abs() * 1_000).ceil_div(measured.distance.units)
  ComparedLeg {
    measured,
    bearing_difference: Degrees.units(turn),
    distance_difference: Percent.units(if surplus < 0 { -tenths } else { tenths }),
    is_bearing_off: turn.abs() > course.bearing_limit.units,
    is_distance_off: tenths > course.distance_limit.units,
  }
}

pub fn compare(traverse: Traverse, course: Course) -> Comparison {
  claim match result {
    :other_count(legs, course_legs) =>
      legs == traverse.legs.size and course_legs == course.legs.size and legs != course_legs
    :matched(found) => traverse.legs.size == course.legs.size
      and found.route.is_best(traverse, course)
      and found.legs.size == traverse.legs.size
      and (every at in found.off_legs { 0 <= at < traverse.legs.size })
      and every at in 0..traverse.legs.size {
        measured = found.route.leg(course, at)
        found.legs[at] == compare_leg(traverse.legs[at], traverse.stride, measured, course)
          and found.off_legs.has(at)
            == differs_too_much(traverse.legs[at], traverse.stride, measured, course)
      }
  }

  claim if result is :matched(found) {
    (turn, stretch) = (course.bearing_limit.units, course.distance_limit.units)
    found.suggests_declination
        == ((every leg in found.legs { leg.bearing_difference.units > turn })
          or every leg in found.legs { leg.bearing_difference.units < -turn })
      and (found.likely_stride is not none)
        == ((every leg in found.legs { leg.distance_difference.units > stretch })
          or every leg in found.legs { leg.distance_difference.units < -stretch })
      and if found.likely_stride is some(stride) { stride == stride_to_fit(traverse, course) }
  }

  if traverse.legs.size != course.legs.size {
    return :other_count(traverse.legs.size, course.legs.size)
  }

  route = matching.best_route(traverse, course)
  legs = List.filled_by(traverse.legs.size, at => {
    compare_leg(traverse.legs[at], traverse.stride, route.leg(course, at), course)
  })

  is_turned = legs.all(leg => leg.is_bearing_off and leg.bearing_difference > 0.0)
    or legs.all(leg => leg.is_bearing_off and leg.bearing_difference < 0.0)
  is_scaled = legs.all(leg => leg.is_distance_off and leg.distance_difference > 0.0)
    or legs.all(leg => leg.is_distance_off and leg.distance_difference < 0.0)
  :matched(Match {
    route,
    legs,
    off_legs: off_positions(legs),
    suggests_declination: is_turned,
    likely_stride: if is_scaled { stride_to_fit(traverse, course) } else { none },
  })
}

// The course's length divided by the student's paces, to the nearest centimeter, halves up.
fn stride_to_fit(traverse: Traverse, measured: Course) -> Meters {
  spec walked = traverse.legs.sum(leg => leg.paces)
  spec excess = result.units * walked - measured.legs.sum(leg => leg.distance.units)
  claim -walked < 2 * excess <= walked

  paces = traverse.legs.sum(leg => leg.paces)
  Meters.units((2 * course.length(measured.legs).units + paces).floor_div(2 * paces))
}

fn off_positions(legs: [ComparedLeg]) -> List<Int> {
  claim every at in result { 0 <= at < legs.size }
  claim every at in 0..legs.size { result.has(at) == legs[at].is_off() }

  var off = List<Int>()
  for at, leg in legs {
    if leg.is_off() { off.push(at) }
  }

  off
}

// A leg that's written just as it was measured is never off, however strict the limits are.
pub proof fn an_exact_leg_is_never_off(
  leg: Leg,
  stride: Stride,
  measured: CourseLeg,
  course: Course,
) {
  claim if leg.bearing.azimuth == measured.bearing.azimuth
      and leg.paces * stride.units == measured.distance.units {
    not compare_leg(leg, stride, measured, course).is_off()
  }
}

// An instructor who loosens the limits never puts a leg off, nor changes how a loop is matched.
pub proof fn looser_limits_put_no_leg_off(traverse: Traverse, strict: Course, loose: Course) {
  require loose.legs == strict.legs
  require loose.bearing_limit >= strict.bearing_limit
    and loose.distance_limit >= strict.distance_limit
  claim if compare(traverse, strict) is :matched(earlier)
      and compare(traverse, loose) is :matched(later) {
    later.route == earlier.route and every at in 0..traverse.legs.size {
      if later.off_legs.has(at) { earlier.off_legs.has(at) }
    }
  }

  if traverse.legs.size != strict.legs.size { return }
  (one, other) = (matching.best_route(traverse, strict), matching.best_route(traverse, loose))
  prove one.misfit(traverse, strict) == one.misfit(traverse, loose)
  prove other.misfit(traverse, strict) == other.misfit(traverse, loose)
  prove one == other
  prove every at in 0..strict.legs.size {
    if differs_too_much(traverse.legs[at], traverse.stride, one.leg(loose, at), loose) {
      differs_too_much(traverse.legs[at], traverse.stride, one.leg(strict, at), strict)
    }
  }
}

// As much of a comparison as the class results need.
pub type Summary = off_legs(List<Int>) | other_count(legs: Int, course_legs: Int)

pub fn Comparison.summary(self) -> Summary {
  match self {
    :matched(found) => :off_legs(found.off_legs)
    :other_count(legs, course_legs) => :other_count(legs, course_legs)
  }
}
