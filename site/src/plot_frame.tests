import ../../share/traverse { Traverse, walked }

test "a loop is centered and fills the paper, with north up" {
  square = walked("0/41 90/41 180/41 270/41", stride: 2.00)
  places = stations(square.stride, square.legs)
  frame = Frame.around(places)
  path = places.map(place => frame.point(place))
  expect path.map(point => "{point.x.to_fixed(0)},{point.y.to_fixed(0)}")
    == ["96,384", "96,56", "424,56", "424,384", "96,384"]
  expect frame.square_meters() == 10
  expect is_clockwise(path) and not is_clockwise(path.reversed())
  expect beside(path[0], path[1], 10.0).x.is_near(86.0, 0.001)
}

test "no station is ever off the paper" (traverse: Traverse) {
  places = stations(traverse.stride, traverse.legs[..each(0, 1, traverse.legs.size)])
  frame = Frame.around(places)
  for Point { x, y } in places.map(place => frame.point(place)) {
    expect 55.9 < x < width - 55.9 and 55.9 < y < height - 55.9
  }
}
