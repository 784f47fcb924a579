// A slow model of a tether that shares no code with the program. It knows nothing of seams or
// grazing: its rope may not touch an obstacle at all, and turns a hair away from each corner.
import math { tau }
import ./geometry { Point }

// A hair is far thinner than any gap that can be drawn, even on the largest grid. This many make a
// unit.
const hairs = 600_000_000_000

// A point, in hairs.
pub data Speck { x: Int, y: Int }

fn speck_at(point: Point) -> Speck { Speck { x: point.x * hairs, y: point.y * hairs } }

fn area(a: Speck, b: Speck, c: Speck) -> i128 {
  i128(b.x - a.x) * (c.y - a.y) - i128(b.y - a.y) * (c.x - a.x)
}

fn turn(a: Speck, b: Speck, c: Speck) -> Int {
  signed = area(a, b, c)
  if signed > 0 { 1 } else if signed < 0 { -1 } else { 0 }
}

fn lies_on(a: Speck, b: Speck, c: Speck) -> Bool {
  turn(a, b, c) == 0
    and min(a.x, b.x) <= c.x <= max(a.x, b.x)
    and min(a.y, b.y) <= c.y <= max(a.y, b.y)
}

fn edges(shape: [Speck]) -> List<(Speck, Speck)> {
  List.filled_by(shape.size, i => (shape[i], shape[(i + 1) % shape.size]))
}

fn is_inside(solid: [Speck], speck: Speck) -> Bool {
  sides = edges(solid)
  sides.all(((a, b)) => turn(a, b, speck) > 0) or sides.all(((a, b)) => turn(a, b, speck) < 0)
}

// Whether the speck is inside a solid or on its outline.
fn includes(solid: [Speck], speck: Speck) -> Bool {
  is_inside(solid, speck) or edges(solid).any(((a, b)) => lies_on(a, b, speck))
}

// Whether a shape of any kind goes around the speck, by adding up the angles that its sides take
// up.
fn surrounds(shape: [Speck], speck: Speck) -> Bool {
  var angle = 0.0
  for (a, b) in edges(shape) {
    if lies_on(a, b, speck) { return true }
    (ax, ay, bx, by) =
      (F64(a.x - speck.x), F64(a.y - speck.y), F64(b.x - speck.x), F64(b.y - speck.y))
    angle += F64(turn(speck, a, b)) * (ax * by - ay * bx).abs().atan2(ax * bx + ay * by)
  }

  angle.abs() > 1.0
}

// Whether a shape that isn't flat has two sides that meet anywhere but at an end of both.
pub fn runs_into_itself(outline: [Point]) -> Bool {
  shape = outline.map(speck_at)
  sides = edges(shape)
  sides.any(((a, b)) => shape.any(c => turn(a, b, c) != 0)) and sides.any(((a, b)) => {
    Set.of(shape.filter(c => lies_on(a, b, c))).size > 2
      or sides.any(
        ((c, d)) => turn(a, b, c) == turn(b, a, d) == turn(d, c, a) == turn(c, d, b) == 1
      )
  })
}

// The speck that's `step / hairs` of the way from one point of the grid to another.
fn along(a: Speck, b: Speck, step: Int) -> Speck {
  Speck { x: a.x + (b.x - a.x) / hairs * step, y: a.y + (b.y - a.y) / hairs * step }
}

// The few steps along a side that are nearest to a speck.
fn nearest_on(a: Speck, b: Speck, speck: Speck) -> List<Speck> {
  if a == b { return [a] }
  (dx, dy) = (i128((b.x - a.x) / hairs), i128((b.y - a.y) / hairs))
  step = Int((dx * (speck.x - a.x) + dy * (speck.y - a.y)) / (dx * dx + dy * dy))
  [step - 1, step, step + 1].map(near => along(a, b, near.clamp(0, hairs)))
}

pub type Model { solids: List<List<Speck>>, walls: List<(Speck, Speck)> }

pub fn Model.new(outlines: [List<Point>]) -> Model {
  solids = outlines.map(outline => outline.map(speck_at))
  Model { solids, walls: solids.flat_map(solid => edges(solid)) }
}

fn Model.is_solid(self, speck: Speck) -> Bool { @solids.any(solid => includes(solid, speck)) }

// How many separate stretches of open ground meet at a point, by walking a tiny circle around it.
// The steps are only fine enough for a crowded yard.
pub fn Model.openings(self, point: Point) -> Int {
  center = speck_at(point)
  if not @is_solid(center) { return 1 }
  is_solid = List.filled_by(400, step => {
    angle = tau * F64(step) / 400.0
    @is_solid(Speck {
      x: center.x + (1e6 * angle.cos()).to_int_clamped(-hairs, hairs),
      y: center.y + (1e6 * angle.sin()).to_int_clamped(-hairs, hairs),
    })
  })

  List.filled_by(400, step => step).count(step => is_solid[step] and not is_solid[(step + 1) % 400])
}

// Whether an outline's side has a speck inside a solid. If so, there's one beside the side's start,
// or beside where it crosses a wall.
pub fn Model.is_cut_by(self, outline: [Point]) -> Bool {
  edges(outline.map(speck_at)).any(((from, to)) => {
    crossings = @walls.filter_map(((a, b)) => {
      if turn(a, b, from) * turn(a, b, to) >= 0 { return none }
      Int(area(a, b, from) / ((area(a, b, from) - area(a, b, to)) / hairs))
    })

    (crossings + [0]).any(step => {
      speck = along(from, to, step + 1)
      @solids.any(solid => is_inside(solid, speck))
    })
  })
}

// Whether an outline's side has solid ground a hair to each side of it. If so, it does just past
// the side's start, or just past a corner that's on it.
pub fn Model.walls_in(self, outline: [Point]) -> Bool {
  edges(outline.map(speck_at)).any(((from, to)) => {
    (dx, dy) = ((to.x - from.x) / hairs, (to.y - from.y) / hairs)
    starts = (@walls.map(wall => wall.0) + [from]).filter(at => at != to and lies_on(from, to, at))
    starts.any(at => {
      [1, -1].all(hand => {
        @is_solid(Speck { x: at.x + 1000 * dx - hand * dy, y: at.y + 1000 * dy + hand * dx })
      })
    })
  })
}

// Only the rope's ends may touch a wall.
fn Model.is_free(self, from: Speck, to: Speck) -> Bool {
  if from == to { return true }
  for (a, b) in @walls {
    if turn(a, b, from) * turn(a, b, to) < 0 and turn(from, to, a) * turn(from, to, b) <= 0 {
      return false
    }

    if a != from and a != to and lies_on(from, to, a) { return false }
  }

  not @solids.any(solid => includes(solid, from) and includes(solid, to))
}

fn span(a: Speck, b: Speck) -> F64 {
  (F64(a.x - b.x).powi(2) + F64(a.y - b.y).powi(2)).sqrt() / F64(hairs)
}

fn Model.around(self, speck: Speck) -> List<Speck> {
  var near = List<Speck>()
  for dx in -1..=1 {
    for dy in -1..=1 { near.push(Speck { x: speck.x + dx, y: speck.y + dy }) }
  }

  near.filter(other => not @is_solid(other))
}

// The length of rope from an anchor to each speck where it may turn.
pub fn Model.spread(self, anchor: Point) -> Map<Speck, F64> {
  start = speck_at(anchor)
  turns = (@walls.map(wall => wall.0) + [start]).flat_map(speck => @around(speck))
  var reached = Map.of_pairs([(start, 0.0)]), waiting = Set.of(turns)
  var latest = start, best = Map<Speck, F64>()
  loop {
    for speck in waiting {
      length = reached[latest] + span(latest, speck)
      if length < (best.get(speck) else F64.infinity()) and @is_free(latest, speck) {
        best[speck] = length
      }
    }

    next = best.entry_list().min_by(entry => entry.value) else return reached
    latest = next.key
    reached[latest] = next.value
    _ = best.swap_remove(latest)
    _ = waiting.swap_remove(latest)
  }
}

// The shortest rope to a point, a line or an area, given what `spread` returned. It aims at sixty
// specks on each side, at the corners that touch it, and at whatever is nearest to its last turn.
pub fn Model.rope(self, reached: Map<Speck, F64>, outline: [Point]) -> F64? {
  shape = outline.map(speck_at)
  sides = edges(shape)
  marks = Set.of(sides.flat_map(((a, b)) => {
    List.filled_by(60, i => along(a, b, hairs / 60 * i))
      + @walls.map(wall => wall.0).filter(corner => lies_on(a, b, corner))
  })).keys()

  var best: F64? = none
  for speck, so_far in reached {
    if so_far >= (best else F64.infinity()) { continue }
    if surrounds(shape, speck) { best = so_far }
    for goal in sides.flat_map(((a, b)) => nearest_on(a, b, speck)) + marks {
      length = so_far + span(speck, goal)
      if length >= (best else F64.infinity()) { continue }
      if @is_free(speck, goal) or (so_far == 0.0 and @is_free_if_bowed(speck, goal)) {
        best = length
      }
    }
  }

  best
}

// A rope that's tied to a wall, and runs along it, has to bow out from it.
fn Model.is_free_if_bowed(self, from: Speck, to: Speck) -> Bool {
  middle = Speck { x: (from.x + to.x) / 2, y: (from.y + to.y) / 2 }
  @around(middle).any(bow => @is_free(from, bow) and @is_free(bow, to))
}
