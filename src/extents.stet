// The rectangle around a place, which tells at a glance that the place is too far off to matter.
import ./geometry { Coordinate, Leg, Point, Rectangle }
import ./lengths { Bracket, per_unit }

part proofs/extents

pub spec fn encloses(extent: Rectangle, points: [Point]) -> Bool {
  every point in points { extent.includes(point) }
}

pub spec fn ends_in(leg: Leg, extent: Rectangle) -> Bool {
  opaque
  end = leg.end()
  extent.least.x * end.scale <= end.x <= extent.most.x * end.scale
    and extent.least.y * end.scale <= end.y <= extent.most.y * end.scale
}

pub fn around(points: [Point]) -> Rectangle {
  require points.size > 0
  claim encloses(result, points)

  var extent = Rectangle.between(points[0], points[0])
  for point in points {
    extent = Rectangle {
      least: Point { x: min(extent.least.x, point.x), y: min(extent.least.y, point.y) },
      most: Point { x: max(extent.most.x, point.x), y: max(extent.most.y, point.y) },
    }
  }

  extent
}

// How far a number is outside a range.
fn gap(number: Coordinate, least: Coordinate, most: Coordinate) -> Int {
  max(max(least - number, number - most), 0)
}

// Whether all of the rectangle is at least `distance` thousandths from the point.
pub fn is_beyond(extent: Rectangle, from: Point, distance: Int) -> Bool {
  claim every leg: Leg, length: Bracket {
    if result and leg.from == from and ends_in(leg, extent) and leg.is_measured_by(length) {
      distance <= length.low
    }
  } by {
    crosses_gaps(leg, length, extent, distance)
  }

  across = gap(from.x, extent.least.x, extent.most.x)
  up = gap(from.y, extent.least.y, extent.most.y)
  distance <= 0 or i128(distance) * distance <= (across * across + up * up) * per_unit * per_unit
}
