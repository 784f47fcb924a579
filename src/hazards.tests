import ./helpers { point }

fn nearest(outline: Outline, from: Point) -> Text {
  found = Target(outline, []).approaches(from).map(leg => leg.length())
  (found.min_by(length => length.low) else panic("no approach")).describe()
}

test "a hazard of one point is measured to that point" {
  expect nearest([point(3, 4)], point(0, 0)) == "exactly 5.000"
  expect nearest([point(3, 4)], point(3, 4)) == "exactly 0.000"
}

test "a gate is measured to its nearest part, even off the grid" {
  gate: Outline = [point(4, 0), point(0, 3)]
  expect nearest(gate, each(point(0, 0), point(4, 3))) == "exactly 2.400"
  expect nearest(gate, point(8, -3)) == "exactly 5.000"
}

test "a pond covers its water, but not the land in its bay" {
  pond: Outline = [point(0, 0), point(8, 0), point(8, 8), point(4, 2), point(0, 8)]
  expect covers(pond, each(point(1, 2), point(4, 1), point(4, 2), point(8, 3)))
  expect not covers(pond, each(point(4, 3), point(-1, 2), point(4, 8), point(-1, 0)))
  expect covers(pond.reversed(), point(1, 2))
}

test "an obstacle's corner on the outline is a stop" {
  target = Target([point(0, 0), point(9, 0)], [point(4, 0), point(4, 1)])
  expect target.stops == [point(0, 0), point(9, 0), point(4, 0)]
}

test "any gate can be measured from anywhere, and is no farther than its ends" (
  from: Point,
  a: Point,
  b: Point,
) {
  if square_on(from, a, b) is some(leg) {
    expect leg.length().low <= Leg.between(from, each(a, b)).length().low
  }
}
