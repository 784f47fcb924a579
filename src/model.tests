// A slow model of a tether that shares no code with the program. It knows nothing of seams or
// grazing: its rope may not touch an obstacle at all, and turns a hair away from each corner.

// A hair is 1/60,000 of a unit.
pub const hairs = 60_000

pub data Spot { x: Int, y: Int }

fn turn(a: Spot, b: Spot, c: Spot) -> Int {
  ((b.x - a.x) * (c.y - a.y) - (b.y - a.y) * (c.x - a.x)).sign()
}

fn lies_on(a: Spot, b: Spot, c: Spot) -> Bool {
  turn(a, b, c) == 0
    and min(a.x, b.x) <= c.x <= max(a.x, b.x)
    and min(a.y, b.y) <= c.y <= max(a.y, b.y)
}

fn edges(shape: [Spot]) -> List<(Spot, Spot)> {
  List.filled_by(shape.size, i => (shape[i], shape[(i + 1) % shape.size]))
}

// Whether a convex shape, a line or a point includes the spot.
pub fn includes(shape: [Spot], spot: Spot) -> Bool {
  sides = edges(shape)
  sides.any(((a, b)) => lies_on(a, b, spot))
    or sides.all(((a, b)) => turn(a, b, spot) > 0)
    or sides.all(((a, b)) => turn(a, b, spot) < 0)
}

// Sixty evenly spaced spots on each side of a shape.
pub fn samples(shape: [Spot]) -> List<Spot> {
  Set.of(edges(shape).flat_map(((a, b)) => List.filled_by(60, i => {
    Spot { x: a.x + (b.x - a.x) * i / 60, y: a.y + (b.y - a.y) * i / 60 }
  }))).keys()
}

pub type Model { solids: List<List<Spot>>, walls: List<(Spot, Spot)> }

pub fn Model.new(solids: List<List<Spot>>) -> Model {
  Model { solids, walls: solids.flat_map(solid => edges(solid)) }
}

fn Model.is_solid(self, spot: Spot) -> Bool { @solids.any(solid => includes(solid, spot)) }

// Only the rope's ends may touch a wall.
fn Model.is_free(self, from: Spot, to: Spot) -> Bool {
  if from == to { return true }
  for (a, b) in @walls {
    if turn(a, b, from) * turn(a, b, to) < 0 and turn(from, to, a) * turn(from, to, b) <= 0 {
      return false
    }

    if a != from and a != to and lies_on(from, to, a) { return false }
  }

  not @solids.any(solid => includes(solid, from) and includes(solid, to))
}

fn span(a: Spot, b: Spot) -> F64 {
  F64((a.x - b.x).pow(2) + (a.y - b.y).pow(2)).sqrt() / F64(hairs)
}

fn Model.around(self, spot: Spot) -> List<Spot> {
  var near = List<Spot>()
  for dx in -1..=1 {
    for dy in -1..=1 { near.push(Spot { x: spot.x + dx, y: spot.y + dy }) }
  }

  near.filter(other => not @is_solid(other))
}

// The length of rope from `start` to each spot where it may turn.
pub fn Model.spread(self, start: Spot) -> Map<Spot, F64> {
  turns = (@walls.map(wall => wall.0) + [start]).flat_map(spot => @around(spot))
  var reached = Map.of_pairs([(start, 0.0)]), waiting = Set.of(turns)
  var latest = start, best = Map<Spot, F64>()
  loop {
    for spot in waiting {
      length = reached[latest] + span(latest, spot)
      if length < (best.get(spot) else F64.infinity()) and @is_free(latest, spot) {
        best[spot] = length
      }
    }

    next = best.entry_list().min_by(entry => entry.value) else return reached
    latest = next.key
    reached[latest] = next.value
    _ = best.swap_remove(latest)
    _ = waiting.swap_remove(latest)
  }
}

// The shortest rope to any of the goals, given what `spread` returned.
pub fn Model.rope(self, reached: Map<Spot, F64>, goals: [Spot]) -> F64? {
  var best: F64? = none
  for goal in goals {
    for spot, so_far in reached {
      length = so_far + span(spot, goal)
      if length >= (best else F64.infinity()) { continue }

      // A rope along a wall has to bow out from it.
      middle = Spot { x: (spot.x + goal.x) / 2, y: (spot.y + goal.y) / 2 }
      if @is_free(spot, goal)
          or @around(middle).any(bow => @is_free(spot, bow) and @is_free(bow, goal)) {
        best = length
      }
    }
  }

  best
}
