// If no line parts a leg from an obstacle, they really do meet. These lemmas find the point.
part of obstacles

spec fn all_straddle(corners: [Corner], leg: Leg) -> Bool {
  every corner in corners { not corner.opens_left(leg) and not corner.opens_right(leg) }
}

spec fn Obstacle.rests_on_line(self, leg: Leg) -> Bool {
  not @is_entered_by(leg) and any corner in @corners { leg.side(corner.at) == 0 }
}

spec fn Obstacle.has_inside(self, position: Position) -> Bool {
  every corner in @corners { position.side(corner.at, corner.after) > 0 }
}

// If an obstacle is on one side of a line, its nearest corner opens away from it.
proof fn is_on_both_sides(obstacle: Obstacle, leg: Leg) {
  require all_straddle(obstacle.corners, leg)
  claim not obstacle.is_left_of(leg) and not obstacle.is_right_of(leg)

  if obstacle.corners.min_by(each => leg.side(each.at)) is some(corner) {
    has_neighbors(obstacle, corner)
    prove leg.side(corner.at) < 0
  }

  if obstacle.corners.max_by(each => leg.side(each.at)) is some(corner) {
    has_neighbors(obstacle, corner)
  }
}

// The middle of the triangle that a corner makes with its neighbors.
spec fn Corner.middle(self) -> Position {
  Position { x: @before.x + @at.x + @after.x, y: @before.y + @at.y + @after.y, scale: 3 }
}

proof fn middle_is_inside(obstacle: Obstacle, corner: Corner) {
  require obstacle.corners.has(corner)
  claim obstacle.has_inside(corner.middle())

  prove every wall in obstacle.corners { corner.middle().side(wall.at, wall.after) > 0 } by {
    neighbors_are_within(obstacle, corner, wall)
    middle_is_left(corner, wall)
  }
}

proof fn neighbors_are_within(obstacle: Obstacle, corner: Corner, wall: Corner) {
  require obstacle.corners.has(corner), obstacle.corners.has(wall)
  claim side(wall.at, wall.after, corner.before) >= 0, side(wall.at, wall.after, corner.after) >= 0

  has_neighbors(obstacle, corner)
}

proof fn middle_is_left(corner: Corner, wall: Corner) {
  require side(wall.at, wall.after, corner.before) >= 0, side(wall.at, wall.after, corner.at) >= 0
  require side(wall.at, wall.after, corner.after) >= 0
  claim corner.middle().side(wall.at, wall.after) > 0

  not_all_in_line(wall.at, wall.after, corner.before, corner.at, corner.after)
}

// The position between two others, in the proportion of their weights.
spec fn blend(position: Position, weight: Int, point: Point, point_weight: Int) -> Position {
  Position {
    x: position.x * weight + point.x * point_weight,
    y: position.y * weight + point.y * point_weight,
    scale: position.scale * weight + point_weight,
  }
}

proof fn blend_is_left(
  position: Position,
  weight: Int,
  point: Point,
  point_weight: Int,
  a: Point,
  b: Point,
) {
  require weight > 0, point_weight >= 0, position.side(a, b) > 0, side(a, b, point) >= 0
  claim blend(position, weight, point, point_weight).side(a, b) > 0

  prove blend(position, weight, point, point_weight).side(a, b)
    == position.side(a, b) * weight + side(a, b, point) * point_weight
}

// How many headings along the leg's line a position on that line is.
spec fn fraction_at(leg: Leg, position: Position) -> Fraction {
  Fraction {
    top: leg.heading.x * (position.x - leg.from.x * position.scale)
      + leg.heading.y * (position.y - leg.from.y * position.scale),
    bottom: leg.heading.square() * position.scale,
  }
}

proof fn fraction_is_right(leg: Leg, position: Position, a: Point, b: Point) {
  require offset(leg, position) == 0, position.scale > 0
  claim fraction_at(leg, position).bottom > 0
  claim if position.side(a, b) > 0 { leg.position(fraction_at(leg, position)).side(a, b) > 0 }
  claim if position.side(a, b) >= 0 { leg.position(fraction_at(leg, position)).side(a, b) >= 0 }

  along = (b.x - a.x) * leg.heading.x + (b.y - a.y) * leg.heading.y
  prove leg.position(fraction_at(leg, position)).side(a, b) + offset(leg, position) * along
    == position.side(a, b) * leg.heading.square()
}

proof fn keeps_sign(scaled: Int, value: Int, factor: Int, zero: Int, other: Int) {
  require factor > 0, zero == 0, scaled + zero * other == value * factor
  claim scaled.sign() == value.sign()
}

// The leg's line goes inside at `t`. If the leg stops short of that, its nearer end is inside too.
proof fn enters_near(obstacle: Obstacle, leg: Leg, t: Fraction) {
  require t.bottom > 0, obstacle.has_inside(leg.position(t)), not obstacle.has_side_against(leg)
  claim obstacle.is_entered_by(leg)

  prove every wall in obstacle.corners {
    leg.position(nearest(leg, t)).side(wall.at, wall.after) > 0
  } by {
    nearest_is_left(leg, t, wall.at, wall.after)
  }

  inside_every_side(obstacle, leg.position(nearest(leg, t)))
}

spec fn nearest(leg: Leg, t: Fraction) -> Fraction {
  if leg.spans(t) { return t }
  if t.top < 0 {
    Fraction { top: 0, bottom: 1 }
  } else {
    Fraction { top: leg.run, bottom: leg.heading.square() }
  }
}

proof fn nearest_is_left(leg: Leg, t: Fraction, a: Point, b: Point) {
  require t.bottom > 0, leg.position(t).side(a, b) > 0, not leg.keeps_right_of(a, b)
  claim leg.position(nearest(leg, t)).side(a, b) > 0

  geometry.side_at_end(leg, a, b)
  sign_at_nearer_end(side(a, b, leg.from), leg.slope(a, b), leg.run, leg.heading.square(), t)
}

// A linear function is positive at an end of a leg, or zero all along it. Then at the end that's
// nearer to `t`, its sign is at least its sign at `t`.
proof fn sign_at_nearer_end(start: Int, slope: Int, run: Int, square: Int, t: Fraction) {
  spec end = start * square + slope * run
  spec there = start * t.bottom + slope * t.top

  require square > 0, t.bottom > 0, run >= 0
  require start > 0 or end > 0 or (start == 0 and end == 0 and run > 0)

  claim if t.top <= 0 and there >= 0 { start >= 0 and (there == 0 or start > 0) }
  claim if t.top * square >= run * t.bottom and there >= 0 { end >= 0 and (there == 0 or end > 0) }
}

proof fn goes_in(obstacle: Obstacle, leg: Leg) {
  require all_straddle(obstacle.corners, leg)
  claim obstacle.has_side_against(leg) or obstacle.is_entered_by(leg)

  if obstacle.has_side_against(leg) { return }
  is_on_both_sides(obstacle, leg)
  middle_is_inside(obstacle, obstacle.corners[0])
  middle = obstacle.corners[0].middle()
  prove every across in obstacle.corners {
    if is_across(leg, middle, across.at) { obstacle.is_entered_by(leg) }
  } by {
    goes_between(obstacle, leg, middle, across)
  }
}

spec fn is_across(leg: Leg, position: Position, point: Point) -> Bool {
  if offset(leg, position) >= 0 { leg.side(point) < 0 } else { leg.side(point) > 0 }
}

// The line passes between a position that's inside and a corner, so it goes inside there.
proof fn goes_between(obstacle: Obstacle, leg: Leg, position: Position, across: Corner) {
  require obstacle.has_inside(position), position.scale > 0, obstacle.corners.has(across)
  require is_across(leg, position, across.at), not obstacle.has_side_against(leg)
  claim obstacle.is_entered_by(leg)

  (weight, corner_weight) = (leg.side(across.at).abs(), offset(leg, position).abs())
  crossing = blend(position, weight, across.at, corner_weight)
  prove offset(leg, crossing)
    == offset(leg, position) * weight + leg.side(across.at) * corner_weight
  prove offset(leg, crossing) == 0 and crossing.scale > 0
  t = fraction_at(leg, crossing)
  prove every wall in obstacle.corners { leg.position(t).side(wall.at, wall.after) > 0 } by {
    blend_is_left(position, weight, across.at, corner_weight, wall.at, wall.after)
    fraction_is_right(leg, crossing, wall.at, wall.after)
  }

  enters_near(obstacle, leg, t)
}

// One part in this many of a heading is too short a step to cross a side from off its line.
spec fn fine() -> Int { 8 * geometry.max_coordinate * geometry.max_coordinate + 1 }

// `t` itself if the leg passes it, or else a tiny step in from the leg's nearer end.
spec fn just_within(leg: Leg, t: Fraction) -> Fraction {
  if leg.passes(t) { return t }
  if t.top <= 0 { return Fraction { top: 1, bottom: fine() } }
  Fraction { top: leg.run * fine() - 1, bottom: leg.heading.square() * fine() }
}

proof fn just_within_is_held(leg: Leg, t: Fraction, a: Point, b: Point) {
  require t.bottom > 0, leg.position(t).side(a, b) >= 0, not leg.keeps_right_of(a, b)
  claim leg.position(just_within(leg, t)).side(a, b) >= 0

  geometry.side_is_linear(leg, a, b, t)
  geometry.side_is_linear(leg, a, b, just_within(leg, t))
  geometry.side_at_end(leg, a, b)
  prove -fine() < leg.slope(a, b) < fine()
  sign_at_nearer_end(side(a, b, leg.from), leg.slope(a, b), leg.run, leg.heading.square(), t)
  tiny_step(side(a, b, leg.from), leg.slope(a, b), leg.run, leg.heading.square())
}

proof fn tiny_step(start: Int, slope: Int, run: Int, square: Int) {
  spec end = start * square + slope * run

  require square > 0, run >= 0, -fine() < slope < fine()
  require start > 0 or end > 0 or (start == 0 and end == 0 and run > 0)

  claim if start >= 0 { start * fine() + slope >= 0 }
  claim if end >= 0 { end * fine() - slope >= 0 }
}

proof fn point_is_left(leg: Leg, a: Point, b: Point) {
  require leg.run == 0, not leg.keeps_right_of(a, b)
  claim side(a, b, leg.from) > 0

  keeps_sign(
    leg.end().side(a, b),
    side(a, b, leg.from),
    leg.heading.square(),
    leg.run,
    -leg.slope(a, b),
  )
}

proof fn brushes(obstacle: Obstacle, leg: Leg) {
  require obstacle.rests_on_line(leg)
  claim obstacle.has_side_against(leg) or obstacle.is_met_by(leg)

  if obstacle.has_side_against(leg) { return }
  if leg.run == 0 {
    start = Fraction { top: 0, bottom: 1 }
    prove every wall in obstacle.corners { leg.position(start).side(wall.at, wall.after) > 0 } by {
      point_is_left(leg, wall.at, wall.after)
    }

    enters_near(obstacle, leg, start)
    return
  }

  if obstacle.corners.first_where(each => leg.side(each.at) == 0) is some(corner) {
    t = fraction_at(leg, corner.at.position())
    fraction_is_right(leg, corner.at.position(), corner.at, corner.after)
    holds_its_corner(obstacle, corner)
    prove every wall in obstacle.corners {
      leg.position(just_within(leg, t)).side(wall.at, wall.after) >= 0
    } by {
      fraction_is_right(leg, corner.at.position(), wall.at, wall.after)
      just_within_is_held(leg, t, wall.at, wall.after)
    }
  }
}
