part of geometry

// A linear function that isn't positive at 0 or at `run / square` isn't positive between them.
proof fn never_positive(start: Int, slope: Int, run: Int, square: Int, t: Fraction) {
  require square > 0, t.bottom > 0, t.top >= 0, t.top * square <= run * t.bottom
  require start <= 0, start * square + slope * run <= 0
  claim start * t.bottom + slope * t.top <= 0
}

// If it's negative at either of those, it's negative strictly between them.
proof fn negative_between(start: Int, slope: Int, run: Int, square: Int, t: Fraction) {
  require square > 0, t.bottom > 0, t.top > 0, t.top * square < run * t.bottom
  require start <= 0, start * square + slope * run <= 0
  require start < 0 or start * square + slope * run < 0
  claim start * t.bottom + slope * t.top < 0
}

// How much `side(a, b, …)` grows with each heading along the leg.
pub spec fn Leg.slope(self, a: Point, b: Point) -> Int {
  (b.x - a.x) * @heading.y - (b.y - a.y) * @heading.x
}

pub proof fn side_is_linear(leg: Leg, a: Point, b: Point, t: Fraction) {
  claim leg.position(t).side(a, b) == side(a, b, leg.from) * t.bottom + leg.slope(a, b) * t.top
}

pub proof fn side_at_end(leg: Leg, a: Point, b: Point) {
  claim leg.heading.square() > 0
  claim leg.end().side(a, b)
    == side(a, b, leg.from) * leg.heading.square() + leg.slope(a, b) * leg.run
}

pub proof fn stays_right(leg: Leg, a: Point, b: Point, t: Fraction) {
  require leg.keeps_right_of(a, b)
  claim if leg.spans(t) { leg.position(t).side(a, b) <= 0 }
  claim if leg.passes(t) { leg.position(t).side(a, b) < 0 }

  side_at_end(leg, a, b)
  (start, slope) = (side(a, b, leg.from), leg.slope(a, b))
  if leg.spans(t) {
    never_positive(start, slope, leg.run, leg.heading.square(), t)
  }

  if leg.passes(t) {
    negative_between(start, slope, leg.run, leg.heading.square(), t)
  }
}

// Two vectors that are in line point opposite ways just if each of their parts does.
proof fn opposite_in_line(ux: Int, uy: Int, wx: Int, wy: Int) {
  require ux * wy == uy * wx
  claim (ux * wx + uy * wy <= 0)
    == (min(ux, wx) <= 0 <= max(ux, wx) and min(uy, wy) <= 0 <= max(uy, wy))
}

proof fn between_is_on(a: Point, b: Point, point: Point) {
  claim point.position().is_on(a, b)
    == (side(a, b, point) == 0 and point.toward(a).dot(point.toward(b)) <= 0)

  if side(a, b, point) == 0 {
    opposite_in_line(a.x - point.x, a.y - point.y, b.x - point.x, b.y - point.y)
  }
}

proof fn squares_rise(small: Int, large: Int, factor: Int) {
  require small >= 0, factor >= 0
  claim if small <= large { small * small * factor <= large * large * factor }
}

pub proof fn has_one_measure(leg: Leg) {
  claim every a: Bracket, b: Bracket {
    if leg.is_measured_by(a) and leg.is_measured_by(b) { a == b }
  } by {
    squares_rise(a.low + 1, b.low, leg.heading.square())
  }
}
