// The shape of a hazard, and the places where a tether could first meet it.
import ./geometry { Leg, Point, Vector, is_between, side }

// One point is a spot, two are a line such as a gate, and more enclose an area such as a pond.
pub type Outline = List<Point> where it.size > 0

pub fn sides(outline: Outline) -> List<(Point, Point)> {
  List.filled_by(outline.size, i => (outline[i], outline[(i + 1) % outline.size]))
}

pub fn is_on(outline: Outline, point: Point) -> Bool {
  sides(outline).any(((a, b)) => is_between(a, b, point))
}

// Whether the point is on the outline, or the outline winds around it.
pub fn covers(outline: Outline, point: Point) -> Bool {
  var turns = 0
  for (a, b) in sides(outline) {
    if a.y <= point.y < b.y and side(a, b, point) > 0 { turns += 1 }
    if b.y <= point.y < a.y and side(a, b, point) < 0 { turns -= 1 }
  }

  turns != 0 or is_on(outline, point)
}

// The leg that meets the segment from `a` to `b` at a right angle, if there's one between its ends.
fn square_on(from: Point, a: Point, b: Point) -> Leg? {
  along = a.toward(b)
  if along.dot(a.toward(from)) <= 0 or along.dot(b.toward(from)) >= 0 { return none }

  offset = side(a, b, from)
  heading = if offset > 0 {
    Vector { x: along.y, y: -along.x }
  } else {
    Vector { x: -along.y, y: along.x }
  }

  Leg { from, heading, run: offset.abs() }
}

// `stops` are the outline's own points, and any corners of obstacles that lie on it.
pub type Target { outline: Outline, stops: List<Point> }

pub fn Target.new(outline: Outline, obstacle_corners: [Point]) -> Target {
  Target { outline, stops: outline + obstacle_corners.filter(corner => is_on(outline, corner)) }
}

// Every leg from `from` that could end a shortest path to the hazard. A leg that met a side at a
// slant could be shortened by sliding along it, unless it's at a stop. That relies on the sides
// not cutting into obstacles, which a yard checks when it's read.
pub fn Target.approaches(self, from: Point) -> List<Leg> {
  claim every leg in result { leg.from == from }

  if covers(@outline, from) { return [Leg.between(from, from)] }
  @stops.map(stop => Leg.between(from, stop))
    + sides(@outline).filter_map(((a, b)) => square_on(from, a, b))
}
