part of obstacles

// The side that arrives at each corner is the one that leaves the corner before it.
proof fn inside_every_side(obstacle: Obstacle, position: Position) {
  require every corner in obstacle.corners { position.is_left_of(corner.at, corner.after) }
  claim obstacle.encloses(position)
}

// If no corner of a triangle is to the right of a line, all of its inside is to the left.
proof fn triangle_is_left(
  from: Point,
  to: Point,
  a: Point,
  b: Point,
  c: Point,
  position: Position,
) {
  require from != to, side(from, to, a) >= 0, side(from, to, b) >= 0, side(from, to, c) >= 0
  require is_in_triangle(position, a, b, c)
  claim position.is_left_of(from, to)

  (for_a, for_b, for_c) = (position.side(b, c), position.side(c, a), position.side(a, b))
  (at_a, at_b, at_c) = (side(from, to, a), side(from, to, b), side(from, to, c))
  not_all_in_line(from, to, a, b, c)
  prove side(a, b, c) * position.side(from, to) == for_a * at_a + for_b * at_b + for_c * at_c
}

proof fn not_all_in_line(from: Point, to: Point, a: Point, b: Point, c: Point) {
  require from != to, side(a, b, c) > 0
  claim side(from, to, a) != 0 or side(from, to, b) != 0 or side(from, to, c) != 0
}

pub proof fn has_neighbors(obstacle: Obstacle, corner: Corner) {
  require obstacle.corners.has(corner)
  claim any other in obstacle.corners { other.leads_to(corner) }
  claim any other in obstacle.corners { corner.leads_to(other) }
}
