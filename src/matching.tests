import ../share/course { meadow_course, measured }
import ../share/traverse { Leg, walked }

fn forward_from(station: Int) -> Route { Route { start: station - 1, direction: :forward } }
fn backward_from(station: Int) -> Route { Route { start: station - 1, direction: :backward } }

test "a loop is matched from any station, either way round, in spite of one slip" {
  (legs, route) = each(
    ("0/80 90/40 S36.9W/50 240/81", forward_from(1)),
    ("143/63 240/101 0/100 90/50", forward_from(3)),
    ("270/50 0/100 60/101 323/63", backward_from(3)),
    ("60/81 323/50 270/40 180/80", backward_from(1)),
  )
  expect best_route(walked(legs), meadow_course()) == route
}

test "going backward reverses the legs' order, and turns each bearing" {
  expect List.filled_by(4, at => backward_from(3).leg(meadow_course(), at))
    == measured("270/40 180/80 60.3/80.62 323.1/50").legs
}

test "a tie goes to forward, and then to the lowest station" {
  // Out and back twice fits forward from 2 and 4, and backward from 2 and 4.
  expect best_route(walked("180/9 0/9 180/9 0/9"), measured("0/9 180/9 0/9 180/9"))
    == forward_from(2)

  // Forward from 2 leaves out its one slip, and so ties with backward from 1, which has none.
  expect best_route(walked("180/9 0/9 180/9"), measured("0/9 180/9 0/9")) == forward_from(2)
  expect best_route(walked("190/9 280/9 190/9 280/9"), measured("100/9 10/9 100/9 10/9"))
    == backward_from(1)
}

test "a difference is taken the short way round, and half a turn is positive" {
  (student, course, tenths) = each(
    ("355", "0", -50),
    ("0", "355", 50),
    ("0", "180", 1_800),
    ("180", "0", 1_800),
    ("180.1", "0", -1_799),
    ("S45E", "135", 0),
  )
  expect bearing_difference(Bearing.read(student) else never, Bearing.read(course) else never)
    == tenths
}

// With only eight bearings to choose from, ties are common.
type Point = Int where 0 <= it < 8
type Pairs = List<(Point, Point)> where 3 <= it.size <= 7

test "the route is the one that a plain search finds" (pairs: Pairs) {
  (walk, measure) = (pairs.map(pair => pair.0 * 45), pairs.map(pair => pair.1 * 45))
  traverse = walked(walk.map(degrees => "{degrees}/1").join(" "))
  course = measured(measure.map(degrees => "{degrees}/1").join(" "))
  expect best_route(traverse, course) == plain_search(walk, measure)
}

fn plain_search(walk: [Int], measure: [Int]) -> Route {
  var tried = List<(Int, Bool, Int)>()
  for station in 1..=measure.size {
    forward = measure[station - 1..] + measure[..station - 1]
    backward = forward.reversed().map(degrees => (degrees + 180) % 360)
    tried.push((plain_total(walk, forward), false, station))
    tried.push((plain_total(walk, backward), true, station))
  }

  (_, is_backward, station) = tried.sorted()[0]
  if is_backward { backward_from(station) } else { forward_from(station) }
}

fn plain_total(walk: [Int], measure: [Int]) -> Int {
  apart = List.filled_by(walk.size, at => (walk[at] - measure[at]).abs())
  apart.map(degrees => min(degrees, 360 - degrees)).sorted()[..walk.size - 1].sum()
}
