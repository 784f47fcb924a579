part of obstacles

spec fn cross(ax: Int, ay: Int, bx: Int, by: Int) -> Int { ax * by - ay * bx }

// If q lies strictly between u and w, and neither of those is to the right of h, q is to its left.
proof fn between_is_left(hx: Int, hy: Int, ux: Int, uy: Int, wx: Int, wy: Int, qx: Int, qy: Int) {
  require hx != 0 or hy != 0
  require cross(ux, uy, wx, wy) > 0, cross(ux, uy, qx, qy) > 0, cross(qx, qy, wx, wy) > 0
  require cross(hx, hy, ux, uy) >= 0, cross(hx, hy, wx, wy) >= 0
  claim cross(hx, hy, qx, qy) > 0

  (uw, uq, qw) = (cross(ux, uy, wx, wy), cross(ux, uy, qx, qy), cross(qx, qy, wx, wy))
  (hu, hw) = (cross(hx, hy, ux, uy), cross(hx, hy, wx, wy))

  // h is a mix of u and w, and it isn't zero, so one of them is strictly to its left.
  prove uw * hx == hw * ux - hu * wx and uw * hy == hw * uy - hu * wy
  prove hu > 0 or hw > 0
  prove uw * cross(hx, hy, qx, qy) == qw * hu + uq * hw
}

// The same, where q may also lie along u or w.
proof fn between_is_not_right(
  hx: Int,
  hy: Int,
  ux: Int,
  uy: Int,
  wx: Int,
  wy: Int,
  qx: Int,
  qy: Int,
) {
  require cross(ux, uy, wx, wy) > 0, cross(ux, uy, qx, qy) >= 0, cross(qx, qy, wx, wy) >= 0
  require cross(hx, hy, ux, uy) >= 0, cross(hx, hy, wx, wy) >= 0
  claim cross(hx, hy, qx, qy) >= 0

  (uw, uq, qw) = (cross(ux, uy, wx, wy), cross(ux, uy, qx, qy), cross(qx, qy, wx, wy))
  prove uw * cross(hx, hy, qx, qy) == qw * cross(hx, hy, ux, uy) + uq * cross(hx, hy, wx, wy)
}

// A corner that's on one side of a leg's line, and opens away from it, encloses none of the line.
proof fn line_misses_corner(leg: Leg, corner: Corner, t: Fraction) {
  require t.bottom > 0
  require 0 <= leg.side(corner.at) <= min(leg.side(corner.before), leg.side(corner.after))
    or max(leg.side(corner.before), leg.side(corner.after)) <= leg.side(corner.at) <= 0
  claim not corner.encloses(leg.position(t))

  (hx, hy) = (leg.heading.x, leg.heading.y)
  (ux, uy) = (corner.after.x - corner.at.x, corner.after.y - corner.at.y)
  (wx, wy) = (corner.before.x - corner.at.x, corner.before.y - corner.at.y)
  (qx, qy) =
    (leg.position(t).x - corner.at.x * t.bottom, leg.position(t).y - corner.at.y * t.bottom)
  prove cross(hx, hy, qx, qy) == -t.bottom * leg.side(corner.at)
  if corner.encloses(leg.position(t)) {
    if 0 <= leg.side(corner.at) <= min(leg.side(corner.before), leg.side(corner.after)) {
      between_is_left(hx, hy, ux, uy, wx, wy, qx, qy)
    } else {
      between_is_left(-hx, -hy, ux, uy, wx, wy, qx, qy)
    }
  }
}

// Like `leg.side`, for a position.
spec fn offset(leg: Leg, position: Position) -> Int {
  leg.heading.x * (position.y - leg.from.y * position.scale)
    - leg.heading.y * (position.x - leg.from.x * position.scale)
}

// Whether the corner is to the left of the leg's line or on it, and opens away from it.
spec fn Corner.opens_left(self, leg: Leg) -> Bool {
  0 <= leg.side(@at) <= min(leg.side(@before), leg.side(@after))
}

spec fn Corner.opens_right(self, leg: Leg) -> Bool {
  max(leg.side(@before), leg.side(@after)) <= leg.side(@at) <= 0
}

// No part of the obstacle is nearer to the line than such a corner is.
proof fn corner_is_nearest(obstacle: Obstacle, leg: Leg, corner: Corner, position: Position) {
  require obstacle.corners.has(corner), obstacle.holds(position)
  claim if corner.opens_left(leg) {
    offset(leg, position) >= leg.side(corner.at) * position.scale
  }

  claim if corner.opens_right(leg) {
    offset(leg, position) <= leg.side(corner.at) * position.scale
  }

  prove position.side(corner.before, corner.at) >= 0 and position.side(corner.at, corner.after) >= 0

  (hx, hy) = (leg.heading.x, leg.heading.y)
  (ux, uy) = (corner.after.x - corner.at.x, corner.after.y - corner.at.y)
  (wx, wy) = (corner.before.x - corner.at.x, corner.before.y - corner.at.y)
  (qx, qy) = (position.x - corner.at.x * position.scale, position.y - corner.at.y * position.scale)
  if corner.opens_left(leg) { between_is_not_right(hx, hy, ux, uy, wx, wy, qx, qy) }
  if corner.opens_right(leg) { between_is_not_right(-hx, -hy, ux, uy, wx, wy, qx, qy) }
}

pub proof fn holds_its_corner(obstacle: Obstacle, corner: Corner) {
  require obstacle.corners.has(corner)
  claim obstacle.holds(corner.at.position())
}

proof fn line_misses(obstacle: Obstacle, leg: Leg, corner: Corner) {
  require obstacle.corners.has(corner), corner.opens_left(leg) or corner.opens_right(leg)
  claim not obstacle.is_entered_by(leg)
  claim if leg.side(corner.at) != 0 { not obstacle.is_met_by(leg) }
  claim if corner.opens_left(leg) { obstacle.is_left_of(leg) }
  claim if corner.opens_right(leg) { obstacle.is_right_of(leg) }

  prove every t: Fraction {
    if leg.spans(t) { not corner.encloses(leg.position(t)) }
  } by {
    line_misses_corner(leg, corner, t)
  }

  prove every t: Fraction {
    if leg.passes(t) and obstacle.holds(leg.position(t)) { leg.side(corner.at) == 0 }
  } by {
    corner_is_nearest(obstacle, leg, corner, leg.position(t))
  }

  prove every other in obstacle.corners {
    (not corner.opens_left(leg) or leg.side(other.at) >= 0)
      and (not corner.opens_right(leg) or leg.side(other.at) <= 0)
  } by {
    corner_is_nearest(obstacle, leg, corner, other.at.position())
  }
}

// If all of the corners are strictly to one side of the line, the nearest opens away from it.
proof fn keeps_off_line(obstacle: Obstacle, leg: Leg) {
  require (every corner in obstacle.corners { leg.side(corner.at) > 0 })
    or (every corner in obstacle.corners { leg.side(corner.at) < 0 })
  claim not obstacle.is_entered_by(leg) and not obstacle.is_met_by(leg)

  if obstacle.corners.min_by(corner => leg.side(corner.at).abs()) is some(nearest) {
    has_neighbors(obstacle, nearest)
    line_misses(obstacle, leg, nearest)
  }
}

spec fn Obstacle.has_side_against(self, leg: Leg) -> Bool {
  any corner in @corners { leg.keeps_right_of(corner.at, corner.after) }
}

proof fn sides_keep_out(obstacle: Obstacle, leg: Leg) {
  claim if obstacle.has_side_against(leg) {
    not obstacle.is_entered_by(leg) and not obstacle.is_met_by(leg)
  }

  if obstacle.corners.first_where(each => leg.keeps_right_of(each.at, each.after)) is some(corner) {
    prove every t: Fraction {
      not (leg.spans(t) and obstacle.encloses(leg.position(t)))
        and not (leg.passes(t) and obstacle.holds(leg.position(t)))
    } by {
      geometry.stays_right(leg, corner.at, corner.after, t)
    }
  }
}

pub proof fn has_area(obstacle: Obstacle, leg: Leg) {
  claim not (obstacle.is_left_of(leg) and obstacle.is_right_of(leg))

  corner = obstacle.corners[0]
  has_neighbors(obstacle, corner)
  (a, b, c) = (corner.before, corner.at, corner.after)
  (to_b, to_c) = (leg.side(b) - leg.side(a), leg.side(c) - leg.side(a))
  prove to_b != 0 or to_c != 0
}

// For a line through a corner, that corner's two neighbors tell which side the obstacle is on.
pub proof fn corner_shows_side(obstacle: Obstacle, corner: Corner, leg: Leg) {
  require obstacle.corners.has(corner), leg.side(corner.at) == 0
  claim obstacle.is_left_of(leg) == (leg.side(corner.before) >= 0 and leg.side(corner.after) >= 0)
  claim obstacle.is_right_of(leg) == (leg.side(corner.before) <= 0 and leg.side(corner.after) <= 0)

  has_neighbors(obstacle, corner)
  if corner.opens_left(leg) or corner.opens_right(leg) { line_misses(obstacle, leg, corner) }
}
