part of ground

spec fn are_left(points: [Point], leg: Leg) -> Bool {
  every point in points { leg.side(point) >= 0 }
}

spec fn are_right(points: [Point], leg: Leg) -> Bool {
  every point in points { leg.side(point) <= 0 }
}

pub spec fn Bend.is_to_one_side(self, leg: Leg) -> Bool {
  are_left(@neighbors, leg) or are_right(@neighbors, leg)
}

spec fn solid_is_left(at: Point, obstacles: [Obstacle], leg: Leg) -> Bool {
  every obstacle in obstacles {
    obstacle.is_left_of(leg) or not obstacle.holds(at.position())
  }
}

spec fn solid_is_right(at: Point, obstacles: [Obstacle], leg: Leg) -> Bool {
  every obstacle in obstacles {
    obstacle.is_right_of(leg) or not obstacle.holds(at.position())
  }
}

// Whether the points stand in for the obstacles that meet at a corner, for any line through it.
spec fn are_neighbors(points: [Point], at: Point, obstacles: [Obstacle]) -> Bool {
  (points.size > 0) == (any obstacle in obstacles { obstacle.has_corner(at) })
    and (every obstacle in obstacles {
      obstacle.has_corner(at) or not obstacle.holds(at.position())
    })
    and every leg: Leg {
      if leg.side(at) == 0 {
        are_left(points, leg) == solid_is_left(at, obstacles, leg)
          and are_right(points, leg) == solid_is_right(at, obstacles, leg)
      }
    }
}

proof fn skips_obstacle(points: [Point], at: Point, obstacles: [Obstacle], index: Int) {
  require 0 <= index < obstacles.size, are_neighbors(points, at, obstacles[..index])
  require not obstacles[index].holds(at.position())
  claim are_neighbors(points, at, obstacles[..index + 1])

  prove every corner in obstacles[index].corners { corner.at != at } by {
    holds_its_corner(obstacles[index], corner)
  }
}

proof fn adds_corner(
  points: [Point],
  at: Point,
  obstacles: [Obstacle],
  index: Int,
  corner: Corner,
) {
  require 0 <= index < obstacles.size, are_neighbors(points, at, obstacles[..index])
  require obstacles[index].holds(at.position()),
    obstacles[index].corners.has(corner),
    corner.at == at
  claim are_neighbors(points + [corner.before, corner.after], at, obstacles[..index + 1])

  more = points + [corner.before, corner.after]
  prove every leg: Leg {
    if leg.side(at) == 0 {
      are_left(more, leg) == solid_is_left(at, obstacles[..index + 1], leg)
        and are_right(more, leg) == solid_is_right(at, obstacles[..index + 1], leg)
    }
  } by {
    corner_shows_side(obstacles[index], corner, leg)
  }
}
