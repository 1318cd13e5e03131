import ../share/traverse { Leg, walked }
import ./helpers/samples { meters, percent }

test "whichever leg of a triangle is reversed, that one is named" {
  at = each(0..3)
  expect find(walked("90/40 0/30 233.1/50").with_reversed(at), percent(2.0)) == [at]
}

test "a loop that closes has no suspects, even if it would also close with a short leg reversed" {
  expect find(walked("0/100 90/1 180/100 270/1"), percent(2.0)).is_empty()
}

test "miscounted paces and two slips have no suspects" {
  expect find(walked("90/40 0/50 233.1/50"), percent(2.0)).is_empty()
  expect find(walked("180/50 252/50 144/50 216/50 288/50"), percent(2.0)).is_empty()
}

test "a gap that equals the tolerance is within it" {
  // With the last leg reversed this misses by 4 m in 200, and with the second, by 4 m as well.
  traverse = walked("0/52 90/50 180/48 90/50")
  expect find(traverse, each(meters(4.0), percent(2.0))) == [1, 3]
  expect find(traverse, each(meters(3.9), percent(1.9))).is_empty()
}

test "of two legs that are nearly parallel, the better fit comes first" {
  expect find(walked("0/50 90/51 180/50 90/50 270/1"), meters(3.0)) == [3, 1]
}

test "a slip is found in any walk that goes out and comes back" (out: Traverse, choice: u8) {
  there = out.legs[..min(out.legs.size, 30)]
  back = there.reversed().map(leg => Leg { ..leg, bearing: leg.bearing.reversed() })
  closed = Traverse { stride: out.stride, legs: there + back }
  expect closed.gap() == 0.00

  at = Int(choice) % closed.legs.size
  expect find(closed.with_reversed(at), meters(0.1)).has(at)
}

test "a finding has the largest gap that would pass, and the gap with each leg reversed" {
  // This is 199 m long, and 1.5% of that is 2.985 m.
  expect examine(walked("0/51 90/50 180/48 90/50"), percent(1.5)) == Finding {
    closes: false,
    allowance: 2.98,
    gaps_if_reversed: [140.72, 3.00, 140.72, 3.00],
    suspects: [],
  }
}
