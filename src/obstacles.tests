import ./helpers { box, point, polygon }

fn is_accepted(outline: [(Int, Int)]) -> Bool {
  Obstacle.of(outline.map(((x, y)) => point(x, y))) is not none
}

test "an outline may go either way, repeat a point or pause along a side" {
  expect polygon([(0, 0), (4, 0), (0, 3)]).corners.size == 3
  expect polygon([(0, 0), (0, 3), (4, 0)]).corners.size == 3
  expect polygon([(0, 0), (2, 0), (4, 0), (4, 0), (0, 3), (0, 0)]).corners.size == 3
}

test "an outline that isn't convex, or has no area, is refused" {
  expect not is_accepted([])
  expect not is_accepted([(1, 1), (1, 1), (1, 1)])
  expect not is_accepted([(0, 0), (1, 1), (3, 3)])
  expect not is_accepted([(0, 0), (4, 0), (4, 2), (2, 2), (2, 4), (0, 4)])  // an L
  expect not is_accepted([(0, 0), (4, 4), (4, 0), (0, 4)])                  // a bow tie
  expect not is_accepted([(0, 0), (5, 3), (-1, 3), (4, 0), (2, 5)])         // a star
  expect not is_accepted([(0, 0), (4, 0), (0, 3), (0, 0), (4, 0), (0, 3)])  // twice around
  expect not is_accepted([(0, 0), (6, 0), (4, 0), (0, 3)])                  // a spike
}

test "an obstacle covers its inside and its outline" {
  shed = box(0, 0, 4, 4)
  expect shed.covers(each(point(2, 2), point(0, 2), point(4, 4)))
  expect not shed.covers(each(point(5, 2), point(0, -1)))
}

fn meets_shed(x: Int, y: Int, to_x: Int, to_y: Int) -> Contact {
  box(0, 0, 4, 4).contact(Leg.between(point(x, y), point(to_x, to_y)))
}

test "a leg is blocked by any part of the inside" {
  expect meets_shed(-1, 2, 5, 2) == :blocks
  expect meets_shed(0, 0, 4, 4) == :blocks
  expect meets_shed(-1, -1, 5, 5) == :blocks
  expect meets_shed(0, 2, 2, 4) == :blocks
  expect meets_shed(1, 1, 2, 2) == :blocks
  expect meets_shed(2, 2, 2, 2) == :blocks
}

test "a leg may run along a side or graze a corner" {
  expect meets_shed(-1, 0, 5, 0) == :touches_left
  expect meets_shed(3, 0, 1, 0) == :touches_right
  expect meets_shed(-1, 1, 1, -1) == :touches_left
}

test "a leg that only starts or ends on an obstacle is apart from it" {
  expect meets_shed(-3, 2, 0, 2) == :apart
  expect meets_shed(-3, 0, 0, 0) == :apart
  expect meets_shed(4, 4, 6, 6) == :apart
  expect meets_shed(0, 2, 0, 2) == :apart
  expect meets_shed(-2, 1, 1, -2) == :apart
}

// Whether a walk goes once around some area, always turning the same way, by adding up its turns.
fn goes_once_around(outline: [Point]) -> Bool {
  steps = List
    .filled_by(outline.size, i => outline[i].toward(outline[(i + 1) % outline.size]))
    .filter(step => step.x != 0 or step.y != 0)
  turns = List.filled_by(steps.size, i => {
    (a, b) = (steps[i], steps[(i + 1) % steps.size])
    F64(a.x * b.y - a.y * b.x).atan2(F64(a.x * b.x + a.y * b.y)).to_degrees()
  })

  turns.sum().abs().round() == 360.0
    and (turns.all(turn => 0.0 <= turn < 179.0) or turns.all(turn => -179.0 < turn <= 0.0))
}

test "on a 3 by 3 grid, every convex outline of up to six points is accepted, and no other" {
  set_time_limit(120s)
  size = each(3..=6)
  for code in 0..Int(9).pow(size) {
    outline =
      List.filled_by(size, i => point(code / Int(9).pow(i) % 3, code / Int(9).pow(i) / 3 % 3))
    expect (Obstacle.of(outline) is not none, outline) == (goes_once_around(outline), outline)
  }
}
