// Where a tether can lie among all of the obstacles. Obstacles that touch or overlap act as one
// solid, with no way between them.
import ./geometry { Leg, Point, Position, Vector, side }
import ./obstacles { Corner, Obstacle, corner_shows_side, has_area, holds_its_corner }

part proofs/ground

// Whether the leg enters no obstacle, and those that it meets between its ends are all on one side.
pub spec fn lies_clear(leg: Leg, obstacles: [Obstacle]) -> Bool {
  (every obstacle in obstacles { not obstacle.is_entered_by(leg) })
    and ((every obstacle in obstacles { obstacle.is_left_of(leg) or not obstacle.is_met_by(leg) })
      or (every obstacle in obstacles { obstacle.is_right_of(leg) or not obstacle.is_met_by(leg) }))
}

// Whether the obstacles that meet at a position reach out to both sides of the leg's line. They do
// in a seam, and between two corners that touch.
pub spec fn is_squeezed(leg: Leg, position: Position, obstacles: [Obstacle]) -> Bool {
  (any obstacle in obstacles { obstacle.holds(position) and not obstacle.is_left_of(leg) })
    and (any obstacle in obstacles { obstacle.holds(position) and not obstacle.is_right_of(leg) })
}

// A leg may touch obstacles on its left or on its right, but not on both, since that could be a
// seam between two of them. No path is lost by this: one that grazes a corner on its left and later
// one on its right is found as two legs, which meet at the first corner.
//
// `suspect` is the obstacle that last blocked a leg. It's tried first, since one wall often blocks
// many legs in a row.
pub fn is_clear(leg: Leg, obstacles: [Obstacle], edit suspect: Size) -> Bool {
  claim result == lies_clear(leg, obstacles)

  if obstacles.get(suspect)?.contact(leg) is some(:blocks) { return false }

  var touches_left = false, touches_right = false
  for index, obstacle in obstacles {
    invariant touches_left
      == any other in obstacles[..index] { other.is_met_by(leg) and not other.is_right_of(leg) }
    invariant touches_right
      == any other in obstacles[..index] { other.is_met_by(leg) and not other.is_left_of(leg) }

    proof has_area(obstacle, leg)
    match obstacle.contact(leg) {
      :apart => {}
      :touches_left => touches_left = true
      :touches_right => touches_right = true
      :blocks => {
        suspect = index
        return false
      }
    }
  }

  not (touches_left and touches_right)
}

// Whether the segment goes inside the solid that the obstacles make together. It may cut into one
// of them. Or it may run along a seam between two, which is inside neither. Or it may be a single
// point in a seam, which has no length to run along it.
pub fn goes_inside(a: Point, b: Point, obstacles: [Obstacle]) -> Bool {
  obstacles.any(obstacle => obstacle.contact(Leg.between(a, b)) is :blocks)
    or runs_along_seam(a, b, obstacles)
    or footing(a, obstacles) is :buried
}

// Whether some stretch of the segment has a wall on each side of it. One point isn't a stretch.
fn runs_along_seam(a: Point, b: Point, obstacles: [Obstacle]) -> Bool {
  if a == b { return false }

  // How far along the line each wall that's on it starts and ends. A wall has its solid on its
  // left, so the two walls of a seam go opposite ways.
  along = a.toward(b)
  var walls = List<(Int, Int)>()
  for obstacle in obstacles {
    for corner in obstacle.corners {
      if side(a, b, corner.at) != 0 or side(a, b, corner.after) != 0 { continue }
      walls.push((along.dot(a.toward(corner.at)), along.dot(a.toward(corner.after))))
    }
  }

  walls.any(((left_start, left_end)) => {
    walls.any(((right_start, right_end)) => {
      max(max(left_start, right_end), 0) < min(min(left_end, right_start), along.dot(along))
    })
  })
}

// A corner that a taut tether can turn around. `neighbors` has the far end of every side that meets
// there, from all of the obstacles that share the corner.
pub data Bend { at: Point, neighbors: List<Point> }

// Whether a leg that starts or ends here has all of the corner's solid on one side. A taut tether
// always does, and one that slips between two touching corners doesn't.
pub fn Bend.is_grazed_by(self, leg: Leg) -> Bool {
  claim result == @is_to_one_side(leg)

  @neighbors.all(point => leg.side(point) >= 0) or @neighbors.all(point => leg.side(point) <= 0)
}

// Whether the point is a corner, and isn't inside another obstacle or against its side.
pub spec fn is_bend(point: Point, obstacles: [Obstacle]) -> Bool {
  (any obstacle in obstacles { obstacle.has_corner(point) }) and every obstacle in obstacles {
    obstacle.has_corner(point) or not obstacle.holds(point.position())
  }
}

// Whether the legs that graze this bend are just those that aren't squeezed there.
pub spec fn Bend.is_true_to(self, obstacles: [Obstacle]) -> Bool {
  is_bend(@at, obstacles) and every leg: Leg {
    if leg.side(@at) == 0 {
      @is_to_one_side(leg) == not is_squeezed(leg, @at.position(), obstacles)
    }
  }
}

fn bend_at(at: Point, obstacles: [Obstacle]) -> Bend? {
  claim (result is not none) == is_bend(at, obstacles)
  claim if result is some(bend) { bend.at == at and bend.is_true_to(obstacles) }

  var neighbors = List<Point>()
  for index, obstacle in obstacles {
    // The two lemmas below keep this true.
    invariant are_neighbors(neighbors, at, obstacles[..index])

    if not obstacle.covers(at) {
      proof skips_obstacle(neighbors, at, obstacles, index)
      continue
    }

    corner = try obstacle.corners.first_where(each => each.at == at)
    proof adds_corner(neighbors, at, obstacles, index, corner)
    neighbors.extend([corner.before, corner.after])
  }

  if neighbors.is_empty() { none } else { Bend { at, neighbors } }
}

pub spec fn all_corners(obstacles: [Obstacle]) -> [Point] {
  opaque

  claim every point: Point {
    result.has(point) == any obstacle in obstacles { obstacle.has_corner(point) }
  }

  obstacles.flat_map(obstacle => obstacle.corners.map(corner => corner.at))
}

// The corners of all the obstacles, without repeats.
pub fn corners_of(obstacles: [Obstacle]) -> List<Point> {
  claim every point: Point { result.has(point) == all_corners(obstacles).has(point) }

  Set.of(obstacles.flat_map(obstacle => obstacle.corners.map(corner => corner.at))).keys()
}

pub fn bends(obstacles: [Obstacle]) -> List<Bend> {
  claim every bend in result { bend.is_true_to(obstacles) }
  claim every point: Point {
    if is_bend(point, obstacles) {
      any bend in result { bend.at == point }
    }
  }

  corners_of(obstacles).filter_map(at => bend_at(at, obstacles))
}

// A point is pinched if obstacles meet there with open ground on two or more separate sides.
pub type Footing = open | buried | pinched

// Whether an obstacle that covers `point` also fills the directions just to the left of `ray`.
fn fills_left_of(obstacle: Obstacle, point: Point, ray: Vector) -> Bool {
  obstacle.corners.all(corner => {
    wall = corner.at.toward(corner.after)
    side(corner.at, corner.after, point) > 0 or (wall.cross(ray), wall.dot(ray)) > (0, 0)
  })
}

// Going counterclockwise around the point, each stretch of open ground begins at a wall.
pub fn footing(point: Point, obstacles: [Obstacle]) -> Footing {
  touching = obstacles.filter(obstacle => obstacle.covers(point))
  if touching.is_empty() { return :open }

  var openings = List<Vector>()
  for obstacle in touching {
    for corner in obstacle.corners {
      if corner.at == point or side(corner.at, corner.after, point) != 0 { continue }
      ray = point.toward(corner.at)
      if not touching.any(other => fills_left_of(other, point, ray)) { openings.push(ray) }
    }
  }

  first = openings.first() else return :buried
  if openings.all(ray => first.cross(ray) == 0 and first.dot(ray) > 0) { :open } else { :pinched }
}
