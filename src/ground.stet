// Where a tether can lie among all of the obstacles. Obstacles that touch or overlap act as one
// solid, with no way between them.
import ./geometry { Leg, Point, Vector, side }
import ./obstacles { Obstacle }

// A leg may touch obstacles on its left or on its right, but not on both, since that could be a
// seam between two of them. No path is lost by this: one that grazes a corner on its left and later
// one on its right is found as two legs, which meet at the first corner.
pub fn is_clear(leg: Leg, obstacles: [Obstacle]) -> Bool {
  claim if result {
    every obstacle in obstacles { not obstacle.is_entered_by(leg) }
  }

  var touches_left = false, touches_right = false
  for obstacle in obstacles {
    match obstacle.contact(leg) {
      :apart => {}
      :touches_left => touches_left = true
      :touches_right => touches_right = true
      :blocks => return false
    }
  }

  not (touches_left and touches_right)
}

// A corner that a taut tether can turn around. `neighbors` has the far end of every side that meets
// there, from all of the obstacles that share the corner.
pub data Bend { at: Point, neighbors: List<Point> }

// Whether a leg that starts or ends here has all of the corner's solid on one side. A taut tether
// always does, and one that slips between two touching corners doesn't.
pub fn Bend.is_grazed_by(self, leg: Leg) -> Bool {
  @neighbors.all(point => leg.side(point) >= 0) or @neighbors.all(point => leg.side(point) <= 0)
}

// Every corner, apart from those that are inside another obstacle or against its side.
pub fn bends(obstacles: [Obstacle]) -> List<Bend> {
  var neighbors = Map<Point, List<Point>>()
  for obstacle in obstacles {
    for corner in obstacle.corners {
      neighbors.get_or_insert(corner.at, []).extend([corner.before, corner.after])
    }
  }

  neighbors.retain((at, _) => {
    obstacles.all(other => not other.covers(at) or other.corners.any(corner => corner.at == at))
  })

  neighbors.map((at, points) => Bend { at, neighbors: points })
}

// A point is pinched if obstacles meet there with open ground on two or more separate sides.
pub type Footing = open | buried | pinched

// Whether an obstacle that covers `point` also fills the directions just to the left of `ray`.
fn fills_left_of(obstacle: Obstacle, point: Point, ray: Vector) -> Bool {
  obstacle.corners.all(corner => {
    wall = corner.at.toward(corner.after)
    side(corner.at, corner.after, point) > 0 or (wall.cross(ray), wall.dot(ray)) > (0, 0)
  })
}

// Going counterclockwise around the point, each stretch of open ground begins at a wall.
pub fn footing(point: Point, obstacles: [Obstacle]) -> Footing {
  touching = obstacles.filter(obstacle => obstacle.covers(point))
  if touching.is_empty() { return :open }

  var openings = List<Vector>()
  for obstacle in touching {
    for corner in obstacle.corners {
      if corner.at == point or side(corner.at, corner.after, point) != 0 { continue }
      ray = point.toward(corner.at)
      if not touching.any(other => fills_left_of(other, point, ray)) { openings.push(ray) }
    }
  }

  first = openings.first() else return :buried
  if openings.all(ray => first.cross(ray) == 0 and first.dot(ray) > 0) { :open } else { :pinched }
}
