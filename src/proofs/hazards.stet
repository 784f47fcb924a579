part of hazards

// A leg at a right angle to a line ends on it just if its run is its start's offset.
proof fn square_on_run(leg: Leg, a: Point, b: Point) {
  claim if leg.heading.x == b.y - a.y and leg.heading.y == a.x - b.x {
    (leg.end().side(a, b) == 0) == (leg.run == side(a, b, leg.from))
  }

  claim if leg.heading.x == a.y - b.y and leg.heading.y == b.x - a.x {
    (leg.end().side(a, b) == 0) == (leg.run == -side(a, b, leg.from))
  }

  geometry.side_at_end(leg, a, b)
}

proof fn mix_is_between(a: Int, b: Int, share: Int, whole: Int, mix: Int) {
  require 0 < share < whole, mix == a * whole + (b - a) * share
  claim min(a, b) * whole <= mix <= max(a, b) * whole
}

proof fn square_on_lands(leg: Leg, a: Point, b: Point) {
  require is_square_on(leg, a, b)
  claim leg.end().is_on(a, b)

  square_on_run(leg, a, b)
  (share, whole) = (a.toward(b).dot(a.toward(leg.from)), leg.heading.square())
  mix_is_between(a.x, b.x, share, whole, leg.end().x)
  mix_is_between(a.y, b.y, share, whole, leg.end().y)
}

pub proof fn approach_reaches(leg: Leg, outline: [Point], corners: [Point]) {
  require is_approach(leg, outline, corners)
  claim is_reached_by(outline, leg)

  prove every ends in sides_of(outline) {
    if is_square_on(leg, ends.0, ends.1) { leg.end().is_on(ends.0, ends.1) }
  } by {
    square_on_lands(leg, ends.0, ends.1)
  }

  prove every i, point in outline { lies_on(outline, point.position()) } by {
    prove point.position().is_on(sides_of(outline)[i].0, sides_of(outline)[i].1)
  }
}

spec fn runs_to_any(leg: Leg, stops: [Point]) -> Bool {
  any stop in stops { leg.runs_to(stop) }
}

// `is_approach`, in terms of the stops that a target keeps.
pub spec fn Target.admits(self, leg: Leg) -> Bool {
  if includes(@outline, leg.from) { return leg.runs_to(leg.from) }
  runs_to_any(leg, @stops) or is_square_on_any(leg, @outline)
}

pub proof fn admits_approaches(target: Target, outline: [Point], corners: [Point], leg: Leg) {
  require target.is_for(outline, corners)
  claim target.admits(leg) == is_approach(leg, outline, corners)
}

// Among the first sides, those that go up past a point to their west outnumber those that come down
// by just what the outline has climbed.
proof fn crossings_add_up(outline: [Point], point: Point, count: Int) {
  spec first = sides_of(outline)[..count]

  require outline.size > 0, 0 <= count <= outline.size
  require every corner in outline { point.x < corner.x }

  claim first.count(((a, b)) => rises_past(a, b, point))
      - first.count(((a, b)) => rises_past(b, a, point))
    == Int(outline[if count < outline.size { count } else { 0 }].y > point.y)
      - Int(outline[0].y > point.y)

  decreases count

  if count > 0 {
    crossings_add_up(outline, point, count - 1)
    (from, to) = sides_of(outline)[count - 1]
    rises_if_east(from, to, point)
  }
}

proof fn rises_if_east(a: Point, b: Point, point: Point) {
  claim if point.x < min(a.x, b.x) { rises_past(a, b, point) == (a.y <= point.y < b.y) }
}

// An outline winds around no point outside its rectangle.
proof fn includes_only_within(outline: [Point], point: Point, extent: Rectangle) {
  require outline.size > 0, encloses(extent, outline), not extent.includes(point)
  claim not includes(outline, point)

  prove every ends in sides_of(outline) { extent.includes(ends.0) and extent.includes(ends.1) }

  if point.x < extent.least.x {
    crossings_add_up(outline, point, outline.size)
  } else {
    prove every ends in sides_of(outline) {
      not rises_past(ends.0, ends.1, point) and not rises_past(ends.1, ends.0, point)
    }
  }
}

proof fn approach_ends_in(target: Target, leg: Leg, extent: Rectangle) {
  require target.admits(leg), encloses(extent, target.outline), encloses(extent, target.stops)
  claim ends_in(leg, extent)

  if not extent.includes(leg.from) { includes_only_within(target.outline, leg.from, extent) }
  prove every point: Point {
    if leg.runs_to(point) and extent.includes(point) { ends_in(leg, extent) }
  }

  prove every ends in sides_of(target.outline) {
    if is_square_on(leg, ends.0, ends.1) { ends_in(leg, extent) }
  } by {
    square_on_lands(leg, ends.0, ends.1)
    extents.ends_on_segment(leg, ends.0, ends.1, extent)
  }
}
