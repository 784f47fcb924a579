part of geometry

// A linear function that isn't positive at 0 or at `run / square` isn't positive between them.
proof fn never_positive(start: Int, slope: Int, run: Int, square: Int, t: Fraction) {
  require square > 0, t.bottom > 0, t.top >= 0, t.top * square <= run * t.bottom
  require start <= 0, start * square + slope * run <= 0
  claim start * t.bottom + slope * t.top <= 0
}

proof fn stays_right(leg: Leg, a: Point, b: Point, t: Fraction) {
  require leg.spans(t), side(a, b, leg.from) <= 0
  require side(a, b, leg.from) * leg.heading.dot(leg.heading)
      + a.toward(b).cross(leg.heading) * leg.run
    <= 0
  claim not leg.spot(t).is_left_of(a, b)

  (start, slope) = (side(a, b, leg.from), a.toward(b).cross(leg.heading))
  never_positive(start, slope, leg.run, leg.heading.dot(leg.heading), t)
}
