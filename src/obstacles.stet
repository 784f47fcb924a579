// One solid, convex obstacle, and how a leg meets it.
import ./geometry { Fraction, Leg, Point, Spot, is_between, side }

part proofs/obstacles

// A corner and its two neighbors, counterclockwise, so the solid is to the left of both sides.
pub data Corner { before: Point, at: Point, after: Point } where side(before, at, after) > 0

pub type Obstacle { pub readonly corners: List<Corner> }

// How an obstacle meets a leg, leaving out the leg's two ends.
pub type Contact = apart | touches_left | touches_right | blocks

// Leaves out repeated points, and points in the middle of a straight side.
fn turning_points(outline: [Point]) -> List<Point> {
  var points = copy outline
  points.dedup()
  if points.size > 1 and points.first() == points.last() { _ = points.pop() }

  var turning = List<Point>()
  for i, point in points {
    before = points[(i - 1).floor_mod(points.size)]
    after = points[(i + 1) % points.size]
    if not is_between(before, after, point) { turning.push(point) }
  }

  turning
}

// Returns none unless the outline goes once around a convex area. It may go either way.
pub fn Obstacle.of(outline: [Point]) -> Obstacle? {
  var points = turning_points(outline)
  if points.size < 3 or Set.of(points).size < points.size { return none }
  if side(points[0], points[1], points[2]) < 0 { points.reverse() }

  var corners = List<Corner>()
  for i, at in points {
    before = points[(i - 1).floor_mod(points.size)]
    after = points[(i + 1) % points.size]
    if side(before, at, after) <= 0 { return none }

    // A five-pointed star also turns the same way at every corner.
    if points.any(point => side(at, after, point) < 0) { return none }
    corners.push(Corner { before, at, after })
  }

  Obstacle { corners }
}

// Whether the point is inside the obstacle or on its outline.
pub fn Obstacle.covers(self, point: Point) -> Bool {
  @corners.all(corner => side(corner.at, corner.after, point) >= 0)
}

spec fn Corner.encloses(self, spot: Spot) -> Bool {
  spot.is_left_of(@before, @at) and spot.is_left_of(@at, @after)
}

// Whether any point of the leg, on the grid or off it, is strictly inside the obstacle.
pub spec fn Obstacle.is_entered_by(self, leg: Leg) -> Bool {
  any t: Fraction {
    leg.spans(t) and every corner in @corners { corner.encloses(leg.spot(t)) }
  }
}

// Two convex shapes that don't overlap have a line between them, along a side of one or the other.
// So this tries the leg's own line, and then each side of the obstacle.
pub fn Obstacle.contact(self, leg: Leg) -> Contact {
  claim result is :blocks or not @is_entered_by(leg)

  var contact = Contact.blocks
  for corner in @corners {
    (before, at, after) = (leg.side(corner.before), leg.side(corner.at), leg.side(corner.after))
    is_all_left = 0 <= at <= min(before, after)
    is_all_right = max(before, after) <= at <= 0
    if is_all_left or is_all_right {
      prove every t: Fraction {
        if leg.spans(t) { not corner.encloses(leg.spot(t)) }
      } by {
        line_misses_corner(leg, corner, t)
      }

      if at != 0 { return :apart }
      contact = if is_all_left { :touches_left } else { :touches_right }
    }
  }

  if @corners.any(corner => leg.is_right_of(corner.at, corner.after)) { :apart } else { contact }
}
