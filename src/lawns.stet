// The ground where a stake could go.
import ./geometry { Point }
import ./ground
import ./obstacles { Obstacle }

// A rectangle, with its edges. It may be a strip with no width, or a single point.
pub data Plot { least: Point, most: Point } where least.x <= most.x and least.y <= most.y

pub data Lawn { name: Text, plot: Plot, spots: List<Point> }

// `a` and `b` are any two opposite corners.
pub fn Plot.between(a: Point, b: Point) -> Plot {
  Plot {
    least: Point { x: min(a.x, b.x), y: min(a.y, b.y) },
    most: Point { x: max(a.x, b.x), y: max(a.y, b.y) },
  }
}

pub fn Plot.point_count(self) -> Int { (@most.x - @least.x + 1) * (@most.y - @least.y + 1) }

// The points at which an anchor would be accepted.
pub fn Plot.spots(self, obstacles: [Obstacle]) -> List<Point> {
  var spots = List<Point>()
  for x in @least.x..@most.x + 1 {
    for y in @least.y..@most.y + 1 {
      at = Point { x, y }
      if ground.footing(at, obstacles) is :open { spots.push(at) }
    }
  }

  spots
}
