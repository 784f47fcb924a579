part of obstacles

// The side that arrives at each corner is the one that leaves the corner before it.
proof fn inside_every_side(obstacle: Obstacle, spot: Spot) {
  require every corner in obstacle.corners { spot.is_left_of(corner.at, corner.after) }
  claim obstacle.encloses(spot)

  corners = obstacle.corners
  prove every i, corner in corners { corner.encloses(spot) } by {
    prove corners[if i == 0 { corners.size - 1 } else { i - 1 }].leads_to(corner)
  }
}

// If no corner of a triangle is to the right of a line, all of its inside is to the left.
proof fn triangle_is_left(from: Point, to: Point, a: Point, b: Point, c: Point, spot: Spot) {
  require from != to, side(from, to, a) >= 0, side(from, to, b) >= 0, side(from, to, c) >= 0
  require is_in_triangle(spot, a, b, c)
  claim spot.is_left_of(from, to)

  (for_a, for_b, for_c) = (spot.side(b, c), spot.side(c, a), spot.side(a, b))
  (at_a, at_b, at_c) = (side(from, to, a), side(from, to, b), side(from, to, c))
  prove for_a + for_b + for_c == side(a, b, c) * spot.scale
  prove side(a, b, c) > 0
  not_all_in_line(from, to, a, b, c)
  prove side(a, b, c) * spot.side(from, to) == for_a * at_a + for_b * at_b + for_c * at_c
  positive_mix(side(a, b, c), spot.side(from, to), for_a, at_a, for_b, at_b, for_c, at_c)
}

proof fn positive_mix(weight: Int, mix: Int, u: Int, a: Int, v: Int, b: Int, w: Int, c: Int) {
  require weight > 0, u > 0, v > 0, w > 0, a >= 0, b >= 0, c >= 0, a + b + c > 0
  require weight * mix == u * a + v * b + w * c
  claim mix > 0
}

proof fn not_all_in_line(from: Point, to: Point, a: Point, b: Point, c: Point) {
  require from != to, side(a, b, c) > 0
  claim side(from, to, a) != 0 or side(from, to, b) != 0 or side(from, to, c) != 0

  (at_a, at_b, at_c) = (side(from, to, a), side(from, to, b), side(from, to, c))
  prove side(a, b, c) * (to.x - from.x) == (at_c - at_a) * (b.x - a.x) - (at_b - at_a) * (c.x - a.x)
  prove side(a, b, c) * (to.y - from.y) == (at_c - at_a) * (b.y - a.y) - (at_b - at_a) * (c.y - a.y)
}

pub proof fn has_neighbors(obstacle: Obstacle, corner: Corner) {
  require obstacle.corners.has(corner)
  claim any other in obstacle.corners { other.leads_to(corner) }
  claim any other in obstacle.corners { corner.leads_to(other) }

  corners = obstacle.corners
  if corners.find(corner) is some(i) {
    prove corners[if i == 0 { corners.size - 1 } else { i - 1 }].leads_to(corner)
    prove corner.leads_to(corners[if i == corners.size - 1 { 0 } else { i + 1 }])
  }
}
