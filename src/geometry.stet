// Points and straight legs. All of the arithmetic is exact.
import ./lengths { Bracket, per_unit }

part proofs/geometry

// This is a kilometer in millimeters. It lets a squared length, in millionths, fit in an Int.
pub const max_coordinate = 1_000_000

pub type Coordinate = Int where -max_coordinate <= it <= max_coordinate
type Span = Int where -2 * max_coordinate <= it <= 2 * max_coordinate

pub data Point { x: Coordinate, y: Coordinate }
pub data Vector { x: Span, y: Span }

pub fn Point.describe(self) -> Text { "{@x},{@y}" }

pub fn Point.toward(self, other: Point) -> Vector { Vector { x: other.x - @x, y: other.y - @y } }

pub fn Vector.dot(self, other: Vector) -> Int { @x * other.x + @y * other.y }

// Positive if `other` points to the left of this vector, and negative if to the right.
pub fn Vector.cross(self, other: Vector) -> Int { @x * other.y - @y * other.x }

// Positive if `point` is to the left of the line from `a` to `b`, and negative if to the right.
pub fn side(a: Point, b: Point, point: Point) -> Int { a.toward(b).cross(a.toward(point)) }

// Whether `point` is on the segment from `a` to `b`, which includes its ends.
pub fn is_between(a: Point, b: Point, point: Point) -> Bool {
  claim result == point.position().is_on(a, b) by { between_is_on(a, b, point) }

  side(a, b, point) == 0 and point.toward(a).dot(point.toward(b)) <= 0
}

// A straight stretch of tether. It starts on the grid, but may end off it, as it does where it
// meets a slanted line. It ends at `from + heading * run / heading.dot(heading)`.
pub data Leg { from: Point, heading: Vector, run: Int }
  where run >= 0 and (heading.x != 0 or heading.y != 0)

// For claims: the point `x / scale, y / scale`, which needn't be on the grid.
pub spec data Position { x: Int, y: Int, scale: Int }
pub spec data Fraction { top: Int, bottom: Int }

// The point that's `t` headings from the leg's start.
pub spec fn Leg.position(self, t: Fraction) -> Position {
  Position {
    x: @from.x * t.bottom + @heading.x * t.top,
    y: @from.y * t.bottom + @heading.y * t.top,
    scale: t.bottom,
  }
}

// Whether that point is on the leg, which includes its ends.
pub spec fn Leg.spans(self, t: Fraction) -> Bool {
  t.bottom > 0
    and t.top >= 0
    and t.top * (@heading.x * @heading.x + @heading.y * @heading.y) <= @run * t.bottom
}

// Whether that point is on the leg, and isn't one of its ends.
pub spec fn Leg.passes(self, t: Fraction) -> Bool {
  t.bottom > 0 and t.top > 0 and t.top * @heading.square() < @run * t.bottom
}

pub spec fn Leg.end(self) -> Position {
  @position(Fraction { top: @run, bottom: @heading.square() })
}

pub spec fn Vector.square(self) -> Int { @x * @x + @y * @y }

pub spec fn Point.position(self) -> Position { Position { x: @x, y: @y, scale: 1 } }

// Like `side`, for a position.
pub spec fn Position.side(self, a: Point, b: Point) -> Int {
  (b.x - a.x) * (@y - a.y * @scale) - (b.y - a.y) * (@x - a.x * @scale)
}

pub spec fn Position.is_left_of(self, a: Point, b: Point) -> Bool { @side(a, b) > 0 }

// Whether the position is on the segment from `a` to `b`, which includes its ends.
pub spec fn Position.is_on(self, a: Point, b: Point) -> Bool {
  @side(a, b) == 0
    and min(a.x, b.x) * @scale <= @x <= max(a.x, b.x) * @scale
    and min(a.y, b.y) * @scale <= @y <= max(a.y, b.y) * @scale
}

// A leg to a point of the grid can be written in many ways. This is the one that's used.
pub spec fn Leg.runs_to(self, point: Point) -> Bool {
  if @from == point { return @heading.x == 1 and @heading.y == 0 and @run == 0 }
  @heading.x == point.x - @from.x and @heading.y == point.y - @from.y and @run == @heading.square()
}

pub spec fn Leg.ends_at(self, point: Point) -> Bool {
  square = @heading.x * @heading.x + @heading.y * @heading.y
  (point.x - @from.x) * square == @heading.x * @run
    and (point.y - @from.y) * square == @heading.y * @run
}

// Whether the leg's true length is within the bracket, by comparing their squares.
pub spec fn Leg.is_within(self, bracket: Bracket) -> Bool {
  square = @heading.x * @heading.x + @heading.y * @heading.y
  bracket.low * bracket.low * square
    <= @run * @run * per_unit * per_unit
    <= bracket.high * bracket.high * square
}

// Whether the bracket is the leg's true length, rounded down and rounded up.
pub spec fn Leg.is_measured_by(self, bracket: Bracket) -> Bool {
  (square, wanted) = (@heading.square(), @run * @run * per_unit * per_unit)
  @is_within(bracket)
    and wanted < (bracket.low + 1) * (bracket.low + 1) * square
    and bracket.high - bracket.low
      == if bracket.low * bracket.low * square == wanted { 0 } else { 1 }
}

pub fn Leg.between(from: Point, to: Point) -> Leg {
  claim result.from == from and result.runs_to(to) and result.ends_at(to)

  if from == to { return Leg { from, heading: Vector { x: 1, y: 0 }, run: 0 } }
  heading = from.toward(to)
  Leg { from, heading, run: heading.dot(heading) }
}

pub fn Leg.length(self) -> Bracket {
  claim @is_measured_by(result)

  lengths.root(i128(@run) * @run, @heading.dot(@heading))
}

// Positive if `point` is to the left of the leg's line, and negative if to the right.
pub fn Leg.side(self, point: Point) -> Int { @heading.cross(@from.toward(point)) }

// Whether neither end is to the left of the line from `a` to `b`, and the leg doesn't run along it.
pub spec fn Leg.keeps_right_of(self, a: Point, b: Point) -> Bool {
  (start, end) = (side(a, b, @from), @end().side(a, b))
  start <= 0 and end <= 0 and (start < 0 or end < 0 or @run == 0)
}

// Whether the leg stays to the right of the line from `a` to `b`. Its ends may be on that line.
pub fn Leg.is_right_of(self, a: Point, b: Point) -> Bool {
  claim result == @keeps_right_of(a, b)
  claim every t: Fraction {
    if result and @spans(t) { not @position(t).is_left_of(a, b) }
  } by {
    stays_right(self, a, b, t)
  }

  start = side(a, b, @from)
  if start > 0 { return false }
  end = i128(start) * @heading.dot(@heading) + i128(a.toward(b).cross(@heading)) * @run
  end <= 0 and (start < 0 or end < 0 or @run == 0)
}

// A rectangle, with its edges. It may be a strip with no width, or a single point.
pub data Rectangle { least: Point, most: Point } where least.x <= most.x and least.y <= most.y

pub spec fn Rectangle.includes(self, point: Point) -> Bool {
  @least.x <= point.x <= @most.x and @least.y <= point.y <= @most.y
}

// `a` and `b` are any two opposite corners.
pub fn Rectangle.between(a: Point, b: Point) -> Rectangle {
  Rectangle {
    least: Point { x: min(a.x, b.x), y: min(a.y, b.y) },
    most: Point { x: max(a.x, b.x), y: max(a.y, b.y) },
  }
}

pub fn Rectangle.point_count(self) -> Int { (@most.x - @least.x + 1) * (@most.y - @least.y + 1) }
