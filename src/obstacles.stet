// One solid, convex obstacle, and how a leg meets it.
import ./geometry { Fraction, Leg, Point, Position, is_between, side }

part proofs/obstacles, proofs/contact, proofs/crossing

// A corner and its two neighbors, counterclockwise, so the solid is to the left of both sides.
pub data Corner { before: Point, at: Point, after: Point } where side(before, at, after) > 0

pub type Obstacle { pub readonly corners: List<Corner> }
  claim is_ring(@corners) and is_convex(@corners)

// Whether each corner leads on to the next, and the last to the first.
spec fn is_ring(corners: [Corner]) -> Bool {
  corners.size >= 3
    and corners[corners.size - 1].leads_to(corners[0])
    and every i in 1..corners.size { corners[i - 1].leads_to(corners[i]) }
}

pub spec fn Corner.leads_to(self, next: Corner) -> Bool { @after == next.at and next.before == @at }

spec fn is_convex(corners: [Corner]) -> Bool {
  every corner in corners {
    every other in corners { side(corner.at, corner.after, other.at) >= 0 }
  }
}

// How an obstacle meets a leg, leaving out the leg's two ends.
pub type Contact = apart | touches_left | touches_right | blocks

// Leaves out repeated points, and points in the middle of a straight side.
fn turning_points(outline: [Point]) -> List<Point> {
  claim every point in result { outline.has(point) }

  var points = copy outline
  points.dedup()
  if points.size > 1 and points.first() == points.last() { _ = points.pop() }

  var turning = List<Point>()
  for i, point in points {
    before = points[(i - 1).floor_mod(points.size)]
    after = points[(i + 1) % points.size]
    if not is_between(before, after, point) { turning.push(point) }
  }

  turning
}

// Whether each side of the outline runs along a side of the obstacle, so that no bay was filled in.
spec fn Obstacle.is_traced_by(self, outline: [Point]) -> Bool {
  every i, point in outline { @has_side_through(point, outline[(i + 1) % outline.size]) }
}

spec fn Obstacle.has_side_through(self, a: Point, b: Point) -> Bool {
  any corner in @corners {
    side(corner.at, corner.after, a) == 0 and side(corner.at, corner.after, b) == 0
  }
}

// Whether each corner is one of the points, and none of them is left outside.
spec fn Obstacle.wraps(self, points: [Point]) -> Bool {
  every corner in @corners {
    points.has(corner.at) and every point in points { side(corner.at, corner.after, point) >= 0 }
  }
}

// Returns none unless the points turn left at every corner, and go around all of the outline.
fn join_up(points: [Point], outline: [Point]) -> Obstacle? {
  proved require points.size >= 3 and every point in points { outline.has(point) }
  claim if result is some(obstacle) { obstacle.wraps(outline) }

  var corners = List<Corner>()
  for i, at in points {
    invariant corners.size == i and every j, corner in corners {
      corner.at == points[j]
        and corner.before == points[if j == 0 { points.size - 1 } else { j - 1 }]
        and corner.after == points[if j == points.size - 1 { 0 } else { j + 1 }]
    }

    before = points[(i - 1).floor_mod(points.size)]
    after = points[(i + 1) % points.size]
    if side(before, at, after) <= 0 { return none }

    // A five-pointed star also turns the same way at every corner.
    if outline.any(point => side(at, after, point) < 0) { return none }
    corners.push(Corner { before, at, after })
  }

  Obstacle { corners }
}

// Returns none unless the outline goes once around a convex area. It may go either way.
pub fn Obstacle.of(outline: [Point]) -> Obstacle? {
  claim if result is some(obstacle) { obstacle.wraps(outline) and obstacle.is_traced_by(outline) }

  var points = turning_points(outline)
  if points.size < 3 or Set.of(points).size < points.size { return none }
  if side(points[0], points[1], points[2]) < 0 { points.reverse() }
  obstacle = try join_up(points, outline)

  // This only fails if `turning_points` left out a point that mattered.
  for i, point in outline {
    next = outline[(i + 1) % outline.size]
    is_kept = obstacle.corners.any(corner => {
      side(corner.at, corner.after, point) == 0 and side(corner.at, corner.after, next) == 0
    })

    if not is_kept { return none }
  }

  obstacle
}

// No ground that lies between three of the given points is left open.
pub proof fn leaves_no_gap(
  obstacle: Obstacle,
  outline: [Point],
  a: Point,
  b: Point,
  c: Point,
  position: Position,
) {
  require obstacle.wraps(outline)
  require outline.has(a), outline.has(b), outline.has(c), is_in_triangle(position, a, b, c)
  claim obstacle.encloses(position)

  prove every corner in obstacle.corners { position.is_left_of(corner.at, corner.after) } by {
    triangle_is_left(corner.at, corner.after, a, b, c, position)
  }

  inside_every_side(obstacle, position)
}

spec fn is_in_triangle(position: Position, a: Point, b: Point, c: Point) -> Bool {
  position.scale > 0
    and position.is_left_of(a, b)
    and position.is_left_of(b, c)
    and position.is_left_of(c, a)
}

pub spec fn Obstacle.has_corner(self, point: Point) -> Bool {
  any corner in @corners { corner.at == point }
}

// Whether the position is inside the obstacle or on its outline.
pub spec fn Obstacle.holds(self, position: Position) -> Bool {
  every corner in @corners { position.side(corner.at, corner.after) >= 0 }
}

pub fn Obstacle.covers(self, point: Point) -> Bool {
  claim result == @holds(point.position())

  @corners.all(corner => side(corner.at, corner.after, point) >= 0)
}

spec fn Corner.encloses(self, position: Position) -> Bool {
  position.is_left_of(@before, @at) and position.is_left_of(@at, @after)
}

// Whether the position is strictly inside the obstacle.
spec fn Obstacle.encloses(self, position: Position) -> Bool {
  every corner in @corners { corner.encloses(position) }
}

// Whether any point of the leg, on the grid or off it, is strictly inside the obstacle.
pub spec fn Obstacle.is_entered_by(self, leg: Leg) -> Bool {
  any t: Fraction { leg.spans(t) and @encloses(leg.position(t)) }
}

// Whether the leg meets the obstacle anywhere other than at the leg's own ends.
pub spec fn Obstacle.is_met_by(self, leg: Leg) -> Bool {
  any t: Fraction { leg.passes(t) and @holds(leg.position(t)) }
}

// Whether all of the obstacle is to the left of the leg's line, or on it.
pub spec fn Obstacle.is_left_of(self, leg: Leg) -> Bool {
  every corner in @corners { leg.side(corner.at) >= 0 }
}

pub spec fn Obstacle.is_right_of(self, leg: Leg) -> Bool {
  every corner in @corners { leg.side(corner.at) <= 0 }
}

// Two convex shapes that don't overlap have a line between them, along a side of one or the other.
// So this tries the leg's own line, and then each side of the obstacle.
pub fn Obstacle.contact(self, leg: Leg) -> Contact {
  claim (result is :blocks) == @is_entered_by(leg)
  claim if result is :apart { not @is_met_by(leg) }
  claim if result is :touches_left { @is_met_by(leg) and @is_left_of(leg) }
  claim if result is :touches_right { @is_met_by(leg) and @is_right_of(leg) }

  // Most obstacles are well to one side, and this is the quickest way to see it.
  if @corners.all(corner => leg.side(corner.at) > 0)
      or @corners.all(corner => leg.side(corner.at) < 0) {
    proof keeps_off_line(self, leg)
    return :apart
  }

  var contact = Contact.blocks
  for index, corner in @corners {
    invariant match contact {
      :blocks => all_straddle(@corners[..index], leg)
      :touches_left => @is_left_of(leg) and @rests_on_line(leg)
      :touches_right => @is_right_of(leg) and @rests_on_line(leg)
      :apart => false
    }

    (before, at, after) = (leg.side(corner.before), leg.side(corner.at), leg.side(corner.after))
    is_all_left = 0 <= at <= min(before, after)
    is_all_right = max(before, after) <= at <= 0
    if is_all_left or is_all_right {
      proof line_misses(self, leg, corner)
      if at != 0 { return :apart }
      contact = if is_all_left { :touches_left } else { :touches_right }
    }
  }

  proof {
    sides_keep_out(self, leg)
    if contact is :blocks { goes_in(self, leg) } else { brushes(self, leg) }
  }

  if @corners.any(corner => leg.is_right_of(corner.at, corner.after)) { :apart } else { contact }
}
