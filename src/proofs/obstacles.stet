part of obstacles

spec fn cross(ax: Int, ay: Int, bx: Int, by: Int) -> Int { ax * by - ay * bx }

// If q lies strictly between u and w, and neither of those is to the right of h, q is to its left.
proof fn between_is_left(hx: Int, hy: Int, ux: Int, uy: Int, wx: Int, wy: Int, qx: Int, qy: Int) {
  require hx != 0 or hy != 0
  require cross(ux, uy, wx, wy) > 0, cross(ux, uy, qx, qy) > 0, cross(qx, qy, wx, wy) > 0
  require cross(hx, hy, ux, uy) >= 0, cross(hx, hy, wx, wy) >= 0
  claim cross(hx, hy, qx, qy) > 0

  (uw, uq, qw) = (cross(ux, uy, wx, wy), cross(ux, uy, qx, qy), cross(qx, qy, wx, wy))
  (hu, hw) = (cross(hx, hy, ux, uy), cross(hx, hy, wx, wy))

  // h is a mix of u and w, and it isn't zero, so one of them is strictly to its left.
  prove uw * hx == hw * ux - hu * wx and uw * hy == hw * uy - hu * wy
  prove hu > 0 or hw > 0
  prove uw * cross(hx, hy, qx, qy) == qw * hu + uq * hw
}

// A corner that's on one side of a leg's line, and opens away from it, encloses none of the line.
proof fn line_misses_corner(leg: Leg, corner: Corner, t: Fraction) {
  require t.bottom > 0
  require 0 <= leg.side(corner.at) <= min(leg.side(corner.before), leg.side(corner.after))
    or max(leg.side(corner.before), leg.side(corner.after)) <= leg.side(corner.at) <= 0
  claim not corner.encloses(leg.spot(t))

  (hx, hy) = (leg.heading.x, leg.heading.y)
  (ux, uy) = (corner.after.x - corner.at.x, corner.after.y - corner.at.y)
  (wx, wy) = (corner.before.x - corner.at.x, corner.before.y - corner.at.y)
  (qx, qy) = (leg.spot(t).x - corner.at.x * t.bottom, leg.spot(t).y - corner.at.y * t.bottom)
  prove cross(hx, hy, qx, qy) == -t.bottom * leg.side(corner.at)
  if corner.encloses(leg.spot(t)) {
    if 0 <= leg.side(corner.at) <= min(leg.side(corner.before), leg.side(corner.after)) {
      between_is_left(hx, hy, ux, uy, wx, wy, qx, qy)
    } else {
      between_is_left(-hx, -hy, ux, uy, wx, wy, qx, qy)
    }
  }
}

// The side that arrives at each corner is the one that leaves the corner before it.
proof fn inside_every_side(obstacle: Obstacle, spot: Spot) {
  require every corner in obstacle.corners { spot.is_left_of(corner.at, corner.after) }
  claim obstacle.encloses(spot)

  corners = obstacle.corners
  prove every i, corner in corners { corner.encloses(spot) } by {
    prove corners[if i == 0 { corners.size - 1 } else { i - 1 }].leads_to(corner)
  }
}

// If no corner of a triangle is to the right of a line, all of its inside is to the left.
proof fn triangle_is_left(from: Point, to: Point, a: Point, b: Point, c: Point, spot: Spot) {
  require from != to, side(from, to, a) >= 0, side(from, to, b) >= 0, side(from, to, c) >= 0
  require is_in_triangle(spot, a, b, c)
  claim spot.is_left_of(from, to)

  (for_a, for_b, for_c) = (spot.side(b, c), spot.side(c, a), spot.side(a, b))
  (at_a, at_b, at_c) = (side(from, to, a), side(from, to, b), side(from, to, c))
  prove for_a + for_b + for_c == side(a, b, c) * spot.scale
  prove side(a, b, c) > 0
  not_all_in_line(from, to, a, b, c)
  prove side(a, b, c) * spot.side(from, to) == for_a * at_a + for_b * at_b + for_c * at_c
  positive_mix(side(a, b, c), spot.side(from, to), for_a, at_a, for_b, at_b, for_c, at_c)
}

proof fn positive_mix(weight: Int, mix: Int, u: Int, a: Int, v: Int, b: Int, w: Int, c: Int) {
  require weight > 0, u > 0, v > 0, w > 0, a >= 0, b >= 0, c >= 0, a + b + c > 0
  require weight * mix == u * a + v * b + w * c
  claim mix > 0
}

proof fn not_all_in_line(from: Point, to: Point, a: Point, b: Point, c: Point) {
  require from != to, side(a, b, c) > 0
  claim side(from, to, a) != 0 or side(from, to, b) != 0 or side(from, to, c) != 0

  (at_a, at_b, at_c) = (side(from, to, a), side(from, to, b), side(from, to, c))
  prove side(a, b, c) * (to.x - from.x) == (at_c - at_a) * (b.x - a.x) - (at_b - at_a) * (c.x - a.x)
  prove side(a, b, c) * (to.y - from.y) == (at_c - at_a) * (b.y - a.y) - (at_b - at_a) * (c.y - a.y)
}
