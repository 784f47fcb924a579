import ./helpers { box, point, polygon }

fn is_accepted(outline: [(Int, Int)]) -> Bool {
  Obstacle.of(outline.map(((x, y)) => point(x, y))) is not none
}

test "an outline may go either way, repeat a point or pause along a side" {
  expect polygon([(0, 0), (4, 0), (0, 3)]).corners.size == 3
  expect polygon([(0, 0), (0, 3), (4, 0)]).corners.size == 3
  expect polygon([(0, 0), (2, 0), (4, 0), (4, 0), (0, 3), (0, 0)]).corners.size == 3
}

test "an outline that isn't convex, or has no area, is refused" {
  expect not is_accepted([])
  expect not is_accepted([(1, 1), (1, 1), (1, 1)])
  expect not is_accepted([(0, 0), (1, 1), (3, 3)])
  expect not is_accepted([(0, 0), (4, 0), (4, 2), (2, 2), (2, 4), (0, 4)])  // an L
  expect not is_accepted([(0, 0), (4, 4), (4, 0), (0, 4)])                  // a bow tie
  expect not is_accepted([(0, 0), (5, 3), (-1, 3), (4, 0), (2, 5)])         // a star
  expect not is_accepted([(0, 0), (4, 0), (0, 3), (0, 0), (4, 0), (0, 3)])  // twice around
  expect not is_accepted([(0, 0), (6, 0), (4, 0), (0, 3)])                  // a spike
}

test "an obstacle covers its inside and its outline" {
  shed = box(0, 0, 4, 4)
  expect shed.covers(each(point(2, 2), point(0, 2), point(4, 4)))
  expect not shed.covers(each(point(5, 2), point(0, -1)))
}

fn meets_shed(x: Int, y: Int, to_x: Int, to_y: Int) -> Contact {
  box(0, 0, 4, 4).contact(Leg.between(point(x, y), point(to_x, to_y)))
}

test "a leg is blocked by any part of the inside" {
  expect meets_shed(-1, 2, 5, 2) == :blocks
  expect meets_shed(0, 0, 4, 4) == :blocks
  expect meets_shed(-1, -1, 5, 5) == :blocks
  expect meets_shed(0, 2, 2, 4) == :blocks
  expect meets_shed(1, 1, 2, 2) == :blocks
  expect meets_shed(2, 2, 2, 2) == :blocks
}

test "a leg may run along a side or graze a corner" {
  expect meets_shed(-1, 0, 5, 0) == :touches_left
  expect meets_shed(3, 0, 1, 0) == :touches_right
  expect meets_shed(-1, 1, 1, -1) == :touches_left
}

test "a leg that only starts or ends on an obstacle is apart from it" {
  expect meets_shed(-3, 2, 0, 2) == :apart
  expect meets_shed(-3, 0, 0, 0) == :apart
  expect meets_shed(4, 4, 6, 6) == :apart
  expect meets_shed(0, 2, 0, 2) == :apart
  expect meets_shed(-2, 1, 1, -2) == :apart
}
