// Random yards. Each is drawn on a small grid, so that things often touch, overlap and line up, and
// may then be stretched over the whole range of coordinates.
import random { Rng }
import ./geometry { Point }
import ./helpers { point }
import ./yard

// A yard that's `stretched` keeps all of its contacts, at odd slants. One that's `shaken` then has
// points moved by a unit, which turns contacts into the narrowest gaps and overlaps.
pub table Style | grid: Int | most_solids: Int {
  crowded       | 7         | 7
  roomy         | 20        | 9
  stretched     | 7         | 7
  shaken        | 7         | 7
}

// Where each point of the small grid lands in the yard.
pub type Canvas { rng: Rng, style: Style, origin: Point, across: Point, up: Point }

pub fn Canvas.new(seed: u64, style: Style) -> Canvas {
  var rng = random.stream(seed, Int(style))
  if style is :crowded | :roomy {
    return Canvas { rng, style, origin: point(-3, -3), across: point(1, 0), up: point(0, 1) }
  }

  loop {
    axes = List.filled_by(3, _ => point(rng.between(-47_000, 47_000), rng.between(-47_000, 47_000)))
    if axes[1].x * axes[2].y != axes[1].y * axes[2].x {
      return Canvas { rng, style, origin: axes[0], across: axes[1], up: axes[2] }
    }
  }
}

pub fn Canvas.place(edit self, x: Int, y: Int) -> Point {
  shake = if @style is :shaken and @rng.chance(0.3) { 1 } else { 0 }
  point(
    @origin.x + x * @across.x + y * @up.x + @rng.between(-shake, shake),
    @origin.y + x * @across.y + y * @up.y + @rng.between(-shake, shake),
  )
}

pub fn Canvas.scatter(edit self, count: Size) -> List<Point> {
  List.filled_by(count, _ => {
    (x, y) = (@rng.below(@style.grid), @rng.below(@style.grid))
    @place(x, y)
  })
}

// Puts a shape somewhere, going either way around.
fn Canvas.stamp(edit self, shape: [(Int, Int)]) -> List<Point> {
  (left, bottom) = (@rng.below(@style.grid), @rng.below(@style.grid))
  points = shape.map(((x, y)) => @place(left + x, bottom + y))
  if @rng.chance(0.5) { points.reversed() } else { points }
}

const octagon = [(0, -1), (1, -1), (2, 0), (2, 1), (1, 2), (0, 2), (-1, 1), (-1, 0)]
const compass = [(1, 0), (1, 1), (0, 1), (-1, 1), (-1, 0), (-1, -1), (0, -1), (1, -1)]

// A triangle, a box, or a polygon with up to eight corners.
fn Canvas.solid(edit self) -> List<Point> {
  if @rng.chance(0.3) { return @scatter(3) }
  if @rng.chance(0.3) {
    corners = octagon.filter(_ => @rng.chance(0.75))
    return @stamp(corners)
  }

  (width, depth) = (@rng.between(1, 3), @rng.between(1, 3))
  @stamp([(0, 0), (width, 0), (width, depth), (0, depth)])
}

// A pond with bays, or else a point, a line or an outline that may even cross itself.
pub fn Canvas.hazard(edit self) -> List<Point> {
  count = @rng.between(1, 10)
  if count <= 5 { return @scatter(count) }
  shore = compass.map(((x, y)) => {
    out = @rng.between(1, 3)
    (x * out, y * out)
  })

  @stamp(shore)
}

// Places are named by their positions: a0, a1 and so on for anchors, l0 for lawns, n0 for needs and
// h0 for hazards.
pub data Sketch {
  reach: Int = 0,
  solids: List<List<Point>> = [],
  anchors: List<Point> = [],
  lawns: List<(Point, Point)> = [],
  needs: List<Point> = [],
  hazards: List<List<Point>> = [],
  sizes: List<Int> = [],
}

fn spell(points: [Point]) -> Text { points.map(at => "{at.x},{at.y}").join(" ") }

pub fn Sketch.file(self) -> Text {
  var text = "reach {@reach}\n"
  for solid in @solids { text.add("polygon solid {spell(solid)}\n") }
  for i, (a, b) in @lawns { text.add("lawn l{i} {spell([a, b])}\n") }
  for i, anchor in @anchors { text.add("anchor a{i} {spell([anchor])}\n") }
  for i, need in @needs { text.add("need n{i} {spell([need])}\n") }
  for i, hazard in @hazards { text.add("hazard h{i} {spell(hazard)}\n") }
  if not @sizes.is_empty() { text.add("sizes {@sizes.map(size => "{size}").join(" ")}\n") }
  text
}

// Whether the program takes what's drawn so far. Nothing is ever drawn at the grid's far corner.
pub fn Sketch.is_accepted(self) -> Bool {
  far = "1000000,1000000"
  _ = yard.parse("{@file()}anchor far {far}\nneed away {far}") catch _ { return false }
  true
}

// A yard with up to three anchors, and up to `places` needs and hazards. What the program refuses
// is left out.
pub fn draw(seed: u64, style: Style, places: Int) -> Sketch {
  var canvas = Canvas(seed, style), solids = List<List<Point>>()
  for _ in 0..canvas.rng.between(1, style.most_solids) {
    solid = canvas.solid()
    if (Sketch { solids: [solid] }).is_accepted() { solids.push(solid) }
  }

  var open = List<Point>()
  anchor_count = canvas.rng.between(1, 3)
  for _ in 0..anchor_count + places {
    at = canvas.scatter(1)[0]
    is_open = (Sketch { solids, needs: [at] }).is_accepted()
    open.push(if is_open { at } else { canvas.place(-2, open.size - 2) })
  }

  hazards = List
    .filled_by(2 * places, _ => canvas.hazard())
    .filter(hazard => (Sketch { solids, hazards: [hazard] }).is_accepted())
  Sketch {
    reach: canvas.rng.below(3),
    solids,
    anchors: open[..anchor_count],
    needs: open[anchor_count..],
    hazards: hazards.first_items(places),
  }
}

// A crowded yard with its hazards moved off to its sides, so that anchors often compete, and tie.
pub fn draw_safer(seed: u64, places: Int) -> Sketch {
  var sketch = draw(seed, :crowded, places)
  for i, edit hazard in sketch.hazards {
    (dx, dy) = compass[2 * i % compass.size]
    hazard = hazard.map(at => point(at.x + 14 * dx, at.y + 14 * dy))
  }

  sketch
}

// One of those, with some of its hazards shut in pens. A pen may hold an anchor too, so that what's
// closed off differs from one anchor to the next.
pub fn draw_penned(seed: u64, places: Int) -> Sketch {
  var sketch = draw_safer(seed, places), rng = random.new(seed)
  for i in 0..sketch.hazards.size {
    if rng.chance(0.4) { continue }
    (x, y) = compass[2 * i % compass.size]
    middle = point(14 * x, 14 * y)
    for (dx, dy) in [(1, 0), (0, 1), (-1, 0), (0, -1)] {
      wall = [(6, -7), (7, -7), (7, 7), (6, 7)].map(
        ((out, aside)) => point(middle.x + out * dx - aside * dy, middle.y + out * dy + aside * dx)
      )
      sketch.solids.push(wall)
    }

    if rng.chance(0.3) {
      sketch.anchors.insert(rng.below(sketch.anchors.size + 1), middle)
    }
  }

  sketch
}

// So many yards of each of those three kinds. The plain ones come in every style.
pub fn draw_many(plain: Size = 0, safer: Size = 0, penned: Size = 0) -> List<Sketch> {
  List.filled_by(plain, seed => draw(u64(seed), Style.all[seed % Style.all.size], 1 + seed % 3))
    + List.filled_by(safer, seed => draw_safer(u64(seed), 1 + seed % 3))
    + List.filled_by(penned, seed => draw_penned(u64(seed), 1 + seed % 3))
}

// Adds up to three small lawns, each with a corner at a place that's known to be open, and may take
// the anchors away.
pub fn Sketch.with_lawns(self, seed: u64) -> Sketch {
  var rng = random.new(seed)
  open = @anchors + @needs
  lawns = List.filled_by(rng.between(1, 3), _ => {
    corner = open[rng.below(open.size)]
    (corner, point(corner.x + rng.between(-6, 6), corner.y + rng.between(-6, 6)))
  })

  Sketch { ..self, lawns, anchors: if rng.chance(0.5) { @anchors } else { [] } }
}

// Adds up to four sizes, near the lengths that a small yard takes.
pub fn Sketch.with_sizes(self, seed: u64) -> Sketch {
  var rng = random.stream(seed, Style.all.size)
  Sketch { ..self, sizes: List.filled_by(rng.between(1, 4), _ => rng.between(1, 16)) }
}

test "the sketches have the variety that other tests rely on" {
  style = each(Style.all)
  drawn = List.filled_by(100, seed => draw(u64(seed), style, 6))
  expect drawn.count(sketch => sketch.anchors.size > 1) >= 50
  expect drawn.count(sketch => sketch.solids.any(solid => solid.size > 4)) >= 25
  expect drawn.count(sketch => sketch.hazards.any(hazard => hazard.size == compass.size)) >= 50
  if style is :stretched | :shaken {
    expect drawn.count(sketch => sketch.needs.any(need => need.x.abs() > 200_000)) >= 25
  }
}
