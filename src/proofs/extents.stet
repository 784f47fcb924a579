part of extents

// Along one axis, a leg that ends in a range goes at least as far as the gap to it.
proof fn crosses_gap(from: Coordinate, least: Coordinate, most: Coordinate, step: Int, scale: Int) {
  spec width = gap(from, least, most)

  require scale > 0, least * scale <= from * scale + step <= most * scale

  claim width * scale * width * scale <= step * step

  prove 0 <= width * scale <= max(step, -step)
}

proof fn root_is_above(distance: Int, low: Int, gaps: Int, run: Int, square: Int) {
  require square > 0, low >= 0, gaps * square <= run * run
  require run * run * per_unit * per_unit < (low + 1) * (low + 1) * square
  require distance * distance <= gaps * per_unit * per_unit
  claim distance <= low

  prove gaps * per_unit * per_unit < (low + 1) * (low + 1)
}

proof fn crosses_gaps(leg: Leg, length: Bracket, extent: Rectangle, distance: Int) {
  spec across = gap(leg.from.x, extent.least.x, extent.most.x)
  spec up = gap(leg.from.y, extent.least.y, extent.most.y)

  require ends_in(leg, extent), leg.is_measured_by(length)

  claim if distance * distance <= (across * across + up * up) * per_unit * per_unit {
    distance <= length.low
  }

  (square, gaps) = (leg.heading.square(), across * across + up * up)
  crosses_gap(leg.from.x, extent.least.x, extent.most.x, leg.heading.x * leg.run, square)
  crosses_gap(leg.from.y, extent.least.y, extent.most.y, leg.heading.y * leg.run, square)
  if distance * distance <= gaps * per_unit * per_unit {
    root_is_above(distance, length.low, gaps, leg.run, square)
  }
}

pub proof fn ends_on_segment(leg: Leg, a: Point, b: Point, extent: Rectangle) {
  require leg.end().is_on(a, b), extent.includes(a), extent.includes(b)
  claim ends_in(leg, extent)
}
