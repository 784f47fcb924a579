part of obstacles

spec fn cross(ax: Int, ay: Int, bx: Int, by: Int) -> Int { ax * by - ay * bx }

// If q lies strictly between u and w, and neither of those is to the right of h, q is to its left.
proof fn between_is_left(hx: Int, hy: Int, ux: Int, uy: Int, wx: Int, wy: Int, qx: Int, qy: Int) {
  require hx != 0 or hy != 0
  require cross(ux, uy, wx, wy) > 0, cross(ux, uy, qx, qy) > 0, cross(qx, qy, wx, wy) > 0
  require cross(hx, hy, ux, uy) >= 0, cross(hx, hy, wx, wy) >= 0
  claim cross(hx, hy, qx, qy) > 0

  (uw, uq, qw) = (cross(ux, uy, wx, wy), cross(ux, uy, qx, qy), cross(qx, qy, wx, wy))
  (hu, hw) = (cross(hx, hy, ux, uy), cross(hx, hy, wx, wy))

  // h is a mix of u and w, and it isn't zero, so one of them is strictly to its left.
  prove uw * hx == hw * ux - hu * wx and uw * hy == hw * uy - hu * wy
  prove hu > 0 or hw > 0
  prove uw * cross(hx, hy, qx, qy) == qw * hu + uq * hw
}

// A corner that's on one side of a leg's line, and opens away from it, encloses none of the line.
proof fn line_misses_corner(leg: Leg, corner: Corner, t: Fraction) {
  require t.bottom > 0
  require 0 <= leg.side(corner.at) <= min(leg.side(corner.before), leg.side(corner.after))
    or max(leg.side(corner.before), leg.side(corner.after)) <= leg.side(corner.at) <= 0
  claim not corner.encloses(leg.spot(t))

  (hx, hy) = (leg.heading.x, leg.heading.y)
  (ux, uy) = (corner.after.x - corner.at.x, corner.after.y - corner.at.y)
  (wx, wy) = (corner.before.x - corner.at.x, corner.before.y - corner.at.y)
  (qx, qy) = (leg.spot(t).x - corner.at.x * t.bottom, leg.spot(t).y - corner.at.y * t.bottom)
  prove cross(hx, hy, qx, qy) == -t.bottom * leg.side(corner.at)
  if corner.encloses(leg.spot(t)) {
    if 0 <= leg.side(corner.at) <= min(leg.side(corner.before), leg.side(corner.after)) {
      between_is_left(hx, hy, ux, uy, wx, wy, qx, qy)
    } else {
      between_is_left(-hx, -hy, ux, uy, wx, wy, qx, qy)
    }
  }
}
