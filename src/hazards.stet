// The shape of a hazard, and the places where a tether could first meet it.
import ./extents { encloses, ends_in }
import ./geometry { Leg, Point, Rectangle, Position, Vector, is_between, side }

part proofs/hazards

// It's one point such as a drain, two for a line such as a gate, or more around an area such as a
// pond.
pub type Outline = List<Point> where it.size > 0

pub spec fn sides_of(outline: [Point]) -> [(Point, Point)] {
  range_list(0, outline.size)
    .map(i => (outline[i], outline[if i + 1 < outline.size { i + 1 } else { 0 }]))
}

pub fn sides(outline: Outline) -> List<(Point, Point)> {
  claim result == sides_of(outline)

  List.filled_by(outline.size, i => (outline[i], outline[(i + 1) % outline.size]))
}

spec fn lies_on(outline: [Point], position: Position) -> Bool {
  any ends in sides_of(outline) { position.is_on(ends.0, ends.1) }
}

pub fn is_on(outline: Outline, point: Point) -> Bool {
  claim result == lies_on(outline, point.position())

  sides(outline).any(((a, b)) => is_between(a, b, point))
}

fn separates(a: Point, b: Point, one: Point, other: Point) -> Bool {
  side(a, b, one).sign() * side(a, b, other).sign() < 0
}

// Whether two sides cross, or one ends partway along another. A straight line is never tangled,
// since it's the same line whatever order its points are in.
pub fn is_tangled(outline: Outline) -> Bool {
  all_sides = sides(outline)
  if all_sides.all(((a, b)) => outline.all(point => side(a, b, point) == 0)) { return false }
  for (a, b) in all_sides {
    for (c, d) in all_sides {
      if separates(a, b, c, d) and separates(c, d, a, b) { return true }
      if is_between(a, b, c) and c != a and c != b { return true }
    }
  }

  false
}

// Whether a side goes up across the ray that leads east from the point.
spec fn rises_past(a: Point, b: Point, point: Point) -> Bool {
  a.y <= point.y < b.y and point.position().is_left_of(a, b)
}

// A point is part of a hazard if it's on the outline, or the outline winds around it.
spec fn includes(outline: [Point], point: Point) -> Bool {
  lies_on(outline, point.position())
    or sides_of(outline).count(((a, b)) => rises_past(a, b, point))
      != sides_of(outline).count(((a, b)) => rises_past(b, a, point))
}

pub spec fn is_reached_by(outline: [Point], leg: Leg) -> Bool {
  lies_on(outline, leg.end())
    or any point: Point { leg.ends_at(point) and includes(outline, point) }
}

pub fn covers(outline: Outline, point: Point) -> Bool {
  claim result == includes(outline, point)

  var turns = 0
  for i, (a, b) in sides(outline) {
    invariant turns
      == sides_of(outline)[..i].count(((low, high)) => rises_past(low, high, point))
        - sides_of(outline)[..i].count(((high, low)) => rises_past(low, high, point))

    if a.y <= point.y < b.y and side(a, b, point) > 0 { turns += 1 }
    if b.y <= point.y < a.y and side(a, b, point) < 0 { turns -= 1 }
  }

  turns != 0 or is_on(outline, point)
}

// Whether the leg meets the segment at a right angle, between its ends. Its heading is the segment
// itself, turned one way or the other.
spec fn is_square_on(leg: Leg, a: Point, b: Point) -> Bool {
  (along, heading) = (a.toward(b), leg.heading)
  along.dot(a.toward(leg.from)) > 0
    and along.dot(b.toward(leg.from)) < 0
    and ((heading.x == along.y and heading.y == -along.x)
      or (heading.x == -along.y and heading.y == along.x))
    and leg.run > 0
    and leg.end().side(a, b) == 0
}

spec fn is_square_on_any(leg: Leg, outline: [Point]) -> Bool {
  any ends in sides_of(outline) { is_square_on(leg, ends.0, ends.1) }
}

// The leg that meets the segment from `a` to `b` at a right angle, if there's one between its ends.
fn square_on(from: Point, a: Point, b: Point) -> Leg? {
  claim every leg: Leg {
    (result == leg) == (leg.from == from and is_square_on(leg, a, b))
  } by {
    square_on_run(leg, a, b)
  }

  along = a.toward(b)
  if along.dot(a.toward(from)) <= 0 or along.dot(b.toward(from)) >= 0 { return none }

  offset = side(a, b, from)
  if offset == 0 { return none }
  heading = if offset > 0 {
    Vector { x: along.y, y: -along.x }
  } else {
    Vector { x: -along.y, y: along.x }
  }

  Leg { from, heading, run: offset.abs() }
}

// `stops` are the outline's own points, and any corners of obstacles that lie on it.
pub type Target { outline: Outline, stops: List<Point> }

spec fn is_stop(point: Point, outline: [Point], corners: [Point]) -> Bool {
  outline.has(point) or (corners.has(point) and lies_on(outline, point.position()))
}

pub spec fn Target.is_for(self, outline: [Point], corners: [Point]) -> Bool {
  @outline == outline
    and every point: Point { @stops.has(point) == is_stop(point, outline, corners) }
}

pub fn Target.new(outline: Outline, obstacle_corners: [Point]) -> Target {
  claim result.is_for(outline, obstacle_corners)

  Target { outline, stops: outline + obstacle_corners.filter(corner => is_on(outline, corner)) }
}

// Whether the leg could end a shortest path to the hazard. A leg that met a side at a slant could
// be shortened by sliding along it, unless it's at a stop. That relies on the sides not cutting
// into obstacles, which a yard checks when it's read.
pub spec fn is_approach(leg: Leg, outline: [Point], corners: [Point]) -> Bool {
  opaque
  if includes(outline, leg.from) { return leg.runs_to(leg.from) }
  (any stop: Point { is_stop(stop, outline, corners) and leg.runs_to(stop) })
    or is_square_on_any(leg, outline)
}

pub fn Target.approaches(self, from: Point) -> List<Leg> {
  claim every leg: Leg { result.has(leg) == (leg.from == from and @admits(leg)) }

  if covers(@outline, from) { return [Leg.between(from, from)] }
  legs_to_stops(from, @stops) + legs_to_sides(from, @outline)
}

pub fn Target.extent(self) -> Rectangle {
  claim every leg: Leg {
    if @admits(leg) { ends_in(leg, result) }
  } by {
    approach_ends_in(self, leg, result)
  }

  extents.around(@outline + @stops)
}

fn legs_to_stops(from: Point, stops: [Point]) -> List<Leg> {
  claim every leg: Leg {
    result.has(leg) == (leg.from == from and runs_to_any(leg, stops))
  }

  stops.map(stop => Leg.between(from, stop))
}

fn legs_to_sides(from: Point, outline: Outline) -> List<Leg> {
  claim every leg: Leg {
    result.has(leg) == (leg.from == from and is_square_on_any(leg, outline))
  }

  sides(outline).filter_map(((a, b)) => square_on(from, a, b))
}
