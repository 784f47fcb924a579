import ./geometry { Leg }
import ./helpers { point }

fn turns_along(stops: [(Int, Int)]) -> List<Point> {
  points = stops.map(((x, y)) => point(x, y))
  turning_points(List.filled_by(points.size - 1, i => {
    leg = Leg.between(points[i], points[i + 1])
    Link { to: 0, leg, length: leg.length() }
  }))
}

test "a path doesn't turn where it goes straight on or stops, but does where it doubles back" {
  expect turns_along([(0, 0), (0, 0)]) == []
  expect turns_along([(0, 0), (1, 2), (3, 6), (3, 6)]) == []
  expect turns_along([(0, 0), (1, 2), (3, 6), (2, 4)]) == [point(3, 6)]
  expect turns_along([(0, 0), (999_999, 1), (1_000_000, 1)]) == [point(999_999, 1)]
}
