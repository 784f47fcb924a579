import ./helpers { point }

test "a leg's length is the distance between its ends" {
  expect Leg.between(point(1, 1), point(4, 5)).length().describe() == "exactly 5.000"
  expect Leg.between(point(1, 1), point(0, 0)).length().describe() == "1.414 to 1.415"
  expect Leg.between(point(7, 7), point(7, 7)).length().describe() == "exactly 0.000"
}

test "any two points can be measured, either way round" (a: Point, b: Point) {
  expect Leg.between(a, b).length() == Leg.between(b, a).length()
}

test "a segment includes its ends and nothing beyond them" {
  (a, b) = (point(0, 0), point(4, 2))
  expect is_between(a, b, each(a, point(2, 1), b))
  expect not is_between(a, b, each(point(-2, -1), point(6, 3), point(2, 2)))
}
