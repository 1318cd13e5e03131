// A loop as the instructors measured it. This is in share/ so that the page can draw one, but only
// instructors are ever sent one.
import json { Json }
import ./bearing { Bearing, Degrees }
import ./traverse { Meters, Offset, Percent, eastward, max_legs, min_legs, northward }

pub type Distance = Meters
  where 1.00 <= it <= 9_999.99, "Enter a distance from 1.00 to 9,999.99 meters."

pub data CourseLeg { bearing: Bearing, distance: Distance }

// The first leg leaves station 1, and so on.
pub type CourseLegs = List<CourseLeg>
  where min_legs <= it.size <= max_legs, "A course has from 3 to 60 legs."

// How far a student's leg may differ from the course's.
pub type BearingLimit = Degrees where 0.1 <= it <= 45.0, "Enter a limit from 0.1 to 45.0 degrees."
pub type DistanceLimit = Percent where 0.1 <= it <= 99.9, "Enter a limit from 0.1 to 99.9 percent."

pub data Course { legs: CourseLegs, bearing_limit: BearingLimit, distance_limit: DistanceLimit }

// Instructors see and set every part of it.
pub Course is Json

// An Offset counts paces, so a course is measured as if it were paced with this stride.
pub const centimeter: Meters = 0.01

pub fn CourseLeg.east(self) -> Int { @distance.units * eastward(@bearing) }
pub fn CourseLeg.north(self) -> Int { @distance.units * northward(@bearing) }

pub fn length(legs: [CourseLeg]) -> Meters { Meters.units(legs.sum(leg => leg.distance.units)) }

// Where the last leg ends, as seen from the start.
pub fn end(legs: [CourseLeg]) -> Offset {
  Offset { east: legs.sum(leg => leg.east()), north: legs.sum(leg => leg.north()) }
}

pub fn gap(legs: [CourseLeg]) -> Meters { end(legs).distance(centimeter) }
