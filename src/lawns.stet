// The ground where a stake could go.
import ./geometry { Point, Rectangle }
import ./ground
import ./obstacles { Obstacle }

pub data Lawn { name: Text, plot: Rectangle, spots: List<Point> }

// Whether the list has each point of the plot that's on open ground, just once, and nothing else.
pub spec fn are_spots(spots: [Point], plot: Rectangle, obstacles: [Obstacle]) -> Bool {
  opaque
  every point: Point {
    spots.has(point) == (plot.includes(point) and ground.footing(point, obstacles) is :open)
  } and has_no_repeats(spots)
}

spec fn has_no_repeats(spots: [Point]) -> Bool {
  every j in 0..spots.size {
    every i in 0..j { spots[i] != spots[j] }
  }
}

// The points at which an anchor would be accepted.
pub fn spots_in(plot: Rectangle, obstacles: [Obstacle]) -> List<Point> {
  claim are_spots(result, plot, obstacles)

  var spots = List<Point>()
  for x in plot.least.x..plot.most.x + 1 {
    invariant has_no_repeats(spots) and every point: Point {
      spots.has(point)
        == (point.x < x and plot.includes(point) and ground.footing(point, obstacles) is :open)
    }

    for y in plot.least.y..plot.most.y + 1 {
      invariant has_no_repeats(spots) and every point: Point {
        spots.has(point)
          == ((point.x < x or (point.x == x and point.y < y))
            and plot.includes(point)
            and ground.footing(point, obstacles) is :open)
      }

      at = Point { x, y }
      if ground.footing(at, obstacles) is :open { spots.push(at) }
    }
  }

  spots
}
