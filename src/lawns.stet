// The ground where a stake could go.
import ./geometry { Point }
import ./ground
import ./obstacles { Obstacle }

// A rectangle, with its edges. It may be a strip with no width, or a single point.
pub data Plot { least: Point, most: Point } where least.x <= most.x and least.y <= most.y

pub data Lawn { name: Text, plot: Plot, spots: List<Point> }

pub spec fn Plot.includes(self, point: Point) -> Bool {
  @least.x <= point.x <= @most.x and @least.y <= point.y <= @most.y
}

// Whether the list has each point of the plot that's on open ground, just once, and nothing else.
pub spec fn are_spots(spots: [Point], plot: Plot, obstacles: [Obstacle]) -> Bool {
  opaque
  every point: Point {
    spots.has(point) == (plot.includes(point) and ground.footing(point, obstacles) is :open)
  } and has_no_repeats(spots)
}

spec fn has_no_repeats(spots: [Point]) -> Bool {
  every j in 0..spots.size {
    every i in 0..j { spots[i] != spots[j] }
  }
}

// `a` and `b` are any two opposite corners.
pub fn Plot.between(a: Point, b: Point) -> Plot {
  Plot {
    least: Point { x: min(a.x, b.x), y: min(a.y, b.y) },
    most: Point { x: max(a.x, b.x), y: max(a.y, b.y) },
  }
}

pub fn Plot.point_count(self) -> Int { (@most.x - @least.x + 1) * (@most.y - @least.y + 1) }

// The points at which an anchor would be accepted.
pub fn Plot.spots(self, obstacles: [Obstacle]) -> List<Point> {
  claim are_spots(result, self, obstacles)

  var spots = List<Point>()
  for x in @least.x..@most.x + 1 {
    invariant has_no_repeats(spots) and every point: Point {
      spots.has(point)
        == (point.x < x and @includes(point) and ground.footing(point, obstacles) is :open)
    }

    for y in @least.y..@most.y + 1 {
      invariant has_no_repeats(spots) and every point: Point {
        spots.has(point)
          == ((point.x < x or (point.x == x and point.y < y))
            and @includes(point)
            and ground.footing(point, obstacles) is :open)
      }

      at = Point { x, y }
      if ground.footing(at, obstacles) is :open { spots.push(at) }
    }
  }

  spots
}
