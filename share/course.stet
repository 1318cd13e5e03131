// A loop as the instructors measured it. This is in share/ so that the page can draw one, but only
// instructors are ever sent one.
import json { Json }
import ./bearing { Bearing, Degrees }
import ./traverse { Meters, Percent, max_legs, min_legs }

pub type Distance = Meters
  where 1.00 <= it <= 9_999.99, "Enter a distance from 1.00 to 9,999.99 meters."

pub data CourseLeg { bearing: Bearing, distance: Distance }

// The first leg leaves station 1, and so on.
pub type CourseLegs = List<CourseLeg>
  where min_legs <= it.size <= max_legs, "A course has from 3 to 60 legs."

// How far a student's leg may differ from the course's.
pub type BearingLimit = Degrees where 0.1 <= it <= 45.0, "Enter a limit from 0.1 to 45.0 degrees."
pub type DistanceLimit = Percent where 0.1 <= it <= 99.9, "Enter a limit from 0.1 to 99.9 percent."

pub data Course { legs: CourseLegs, bearing_limit: BearingLimit, distance_limit: DistanceLimit }

// Instructors see and set every part of it.
pub Course is Json
