// Guesses where on a course a student started, and which way round they went.
import ../share/bearing { Bearing, full_turn, half_turn }
import ../share/course { Course, CourseLeg }
import ../share/traverse { Traverse }

pub type Direction = forward | backward

// `start` is a station's position, which counts from 0.
pub data Route { start: Int, direction: Direction }

// The course's leg that someone on this route walks at this position, as they'd measure it.
pub fn Route.leg(self, course: Course, at: Int) -> CourseLeg {
  require 0 <= @start < course.legs.size and 0 <= at < course.legs.size

  // Going forward they take the leg that leaves each station, and going backward the one that
  // arrives there.
  spec count = course.legs.size
  claim if @direction is :forward { result == course.legs[(@start + at) % count] }
  claim if @direction is :backward {
    arriving = course.legs[(@start + count - at - 1) % count]
    result.distance == arriving.distance
      and (result.bearing.azimuth - arriving.bearing.azimuth).abs() == 1_800
  }

  if @direction is :forward { return course.legs[(@start + at) % course.legs.size] }
  leg = course.legs[(@start - 1 - at).floor_mod(course.legs.size)]
  CourseLeg { ..leg, bearing: leg.bearing.reversed() }
}

// The student's bearing minus the course's, the short way round, in tenths of a degree.
pub fn bearing_difference(walked: Bearing, measured: Bearing) -> Int {
  claim -1_799 <= result <= 1_800 and (measured.azimuth + result + 3_600) % 3_600 == walked.azimuth

  clockwise = (walked.azimuth - measured.azimuth).floor_mod(full_turn)
  if clockwise > half_turn { clockwise - full_turn } else { clockwise }
}

// How badly the bearings fit this route. The worst is left out, so that one slip doesn't count.
pub fn Route.misfit(self, traverse: Traverse, course: Course) -> Int {
  require 0 <= @start < course.legs.size and traverse.legs.size == course.legs.size

  sizes = List.filled_by(traverse.legs.size, at => {
    bearing_difference(traverse.legs[at].bearing, @leg(course, at).bearing).abs()
  })

  sizes.sum() - (sizes.max() else never)
}

// No route fits better, and one that fits as well isn't forward where this is backward, or else
// from a lower station.
pub spec fn Route.is_best(self, traverse: Traverse, course: Course) -> Bool {
  0 <= @start < course.legs.size and every other: Route {
    if 0 <= other.start < course.legs.size {
      (own, rival) = (@misfit(traverse, course), other.misfit(traverse, course))
      own <= rival
        and if own == rival {
          if @direction == other.direction { @start <= other.start } else { @direction is :forward }
        }
    }
  }
}

pub fn best_route(traverse: Traverse, course: Course) -> Route {
  require traverse.legs.size == course.legs.size
  claim result.is_best(traverse, course)

  forward = best_going(:forward, traverse, course)
  backward = best_going(:backward, traverse, course)
  if backward.misfit(traverse, course) < forward.misfit(traverse, course) {
    backward
  } else {
    forward
  }
}

fn best_going(direction: Direction, traverse: Traverse, course: Course) -> Route {
  proved require traverse.legs.size == course.legs.size
  claim result.direction == direction
    and result.beats_starts_below(course.legs.size, traverse, course)

  var best = Route { start: 0, direction }
  var least = best.misfit(traverse, course)
  for start in 1..course.legs.size {
    // Only a better fit replaces the best so far, so a tie stays with the lowest station.
    invariant best.direction == direction and least == best.misfit(traverse, course)
    invariant best.beats_starts_below(start, traverse, course)

    route = Route { start, direction }
    misfit = route.misfit(traverse, course)
    if misfit < least { (best, least) = (route, misfit) }
  }

  best
}

spec fn Route.beats_starts_below(self, end: Int, traverse: Traverse, course: Course) -> Bool {
  0 <= @start < end and every start in 0..end {
    (own, rival) = (@misfit(traverse, course), Route { ..self, start }.misfit(traverse, course))
    if start < @start { own < rival } else { own <= rival }
  }
}
