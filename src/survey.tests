import random
import ./model { Model }
import ./sketches { Canvas, Sketch, Style }

fn first_survey(lines: Str) -> Survey {
  measure(Chart(yard.parse("reach 0\n{lines.replace("; ", "\n")}")))[0]
}

fn summary(reading: Reading) -> Text {
  found = reading.distance else return "no way"
  "{found.length.describe()} from {found.path.map(link => link.leg.from.describe()).join(" ")}"
}

fn to_need(lines: Str) -> Text { summary(first_survey(lines).needs[0]) }

fn to_hazard(lines: Str) -> Text {
  summary(first_survey("need water 99,99; {lines}").hazards[0])
}

test "a path is straight until something is in the way" {
  expect to_need("anchor a 0,0; need b 3,4") == "exactly 5.000 from 0,0"
  expect to_need("anchor a 3,4; need b 3,4") == "exactly 0.000 from 3,4"
  expect to_need("anchor a 0,0; need b 8,0; box shed 3,-9 5,4") == "exactly 12.000 from 0,0 3,4 5,4"
  expect to_need("anchor a 0,0; need b 4,0; polygon bed 2,1 1,-9 3,-9")
    == "4.472 to 4.474 from 0,0 2,1"
}

test "a tether that's tied to a wall goes around it" {
  expect to_need("anchor a 0,1; need b 4,1; box shed 0,0 4,9") == "exactly 6.000 from 0,1 0,0 4,0"
  expect to_need("anchor a 0,0; need b 4,9; box shed 0,0 4,9").starts_with("exactly 13.000")
}

test "a straight path can graze obstacles on both sides" {
  expect to_need("anchor a 0,0; need b 9,0; box shed 1,0 3,2; box bin 5,-2 7,0")
    .starts_with("exactly 9.000")
}

test "a path doesn't slip through a seam, or between touching corners" {
  expect to_need("anchor a 0,0; need b 8,0; box wall 3,-9 5,0; box wall 3,0 5,4")
    == "exactly 12.000 from 0,0 3,4 5,4"
  expect to_need("anchor a -1,1; need b 1,-1; box shed -9,-9 0,0; box bin 0,0 1,1")
    == "exactly 4.000 from -1,1 1,1"
}

test "a pen keeps the puppy from what's outside" {
  pen = "box n 0,4 5,5; box s 0,0 5,1; box w -1,1 0,4; box e 5,1 6,4; anchor a 2,2"
  expect to_need("{pen}; need b 9,9") == "no way"
  expect to_hazard("{pen}; hazard road 8,-9 8,9") == "no way"
}

test "a hazard is measured to the nearest part that the puppy can get to" {
  expect to_hazard("anchor a 0,0; hazard road 9,-20 9,20") == "exactly 9.000 from 0,0"
  expect to_hazard("anchor a 0,0; hazard road 9,-20 9,20; box shed 3,-9 5,4")
    == "exactly 11.000 from 0,0 3,4"
  expect to_hazard("anchor a 0,0; hazard road 4,-20 4,20; polygon bed 4,3 1,0 4,-9")
    == "exactly 5.000 from 0,0"
  expect to_hazard("anchor a 1,1; hazard pond 0,0 5,0 0,5") == "exactly 0.000 from 1,1"
}

test "the largest yard is measured without overflow" {
  far = "anchor a -1000000,-1000000; box house -999999,-999999 999999,999999"
  expect to_need("{far}; need b 1000000,1000000").starts_with("3999998.000 to 3999998.002")
  expect first_survey(
    "{far}; need b 0,1000000; hazard c 1000000,-1000000 999999,1000000"
  ).hazards[0].distance?.length.low == 1_999_999_999
}

// The model's rope is within a few millionths of the true length.
fn expect_agreement(reading: Reading, rope: F64?, text: Str) {
  agrees = match (reading.distance, rope) {
    (some(found), some(length)) => F64(found.length.low) / 1000.0 - 0.000001
      <= length
      <= F64(found.length.high) / 1000.0 + 0.00001
    (found, length) => found is none and length is none
  }

  if not agrees {
    Log.line("{reading.name} is {summary(reading)}, not {rope else -1.0}, in {text}")
  }

  expect agrees
}

fn compare_with_model(sketch: Sketch) {
  text = sketch.file()
  surveys = measure(Chart(yard.parse(text)))
  plain = Model(sketch.solids)
  for index, anchor in sketch.anchors {
    reached = plain.spread(anchor)
    for i, need in sketch.needs {
      expect_agreement(surveys[index].needs[i], plain.rope(reached, [need]), text)
    }

    for i, hazard in sketch.hazards {
      expect_agreement(surveys[index].hazards[i], plain.rope(reached, hazard), text)
    }
  }
}

test "distances in crowded yards agree with a plain model" {
  set_time_limit(300s)
  for seed in 0..2000 {
    sketch = sketches.draw(u64(seed), :crowded, 9)
    compare_with_model(Sketch { ..sketch, needs: sketch.needs + [sketch.anchors[0]] })
  }
}

test "distances in roomy yards, and across the whole grid, agree with a plain model" {
  set_time_limit(300s)
  style = each(Style.roomy, :stretched, :shaken)
  for seed in 0..400 { compare_with_model(sketches.draw(u64(seed), style, 6)) }
}

// `stet test --for 5m` gives this new seeds each time.
test "distances in any yard agree with a plain model" (seed: u64, style: Style) {
  compare_with_model(sketches.draw(seed, style, 6))
}

test "a stake gets the brackets and paths that an anchor there does" (seed: u64, style: Style) {
  sketch = sketches.draw(seed, style, 6)
  elsewhere = Chart(yard.parse(Sketch { ..sketch, anchors: [sketch.needs[0]] }.file()))
  for tied in measure(Chart(yard.parse(sketch.file()))) {
    staked = measure_stake(elsewhere, "grass", tied.at)
    expect staked.needs.map(summary) == tied.needs.map(summary)
    expect staked.hazards.map(summary) == tied.hazards.map(summary)
  }
}

fn extremes_in(survey: Survey) -> Extremes? {
  highs = survey.needs.filter_map(need => need.distance?.length.high)
  if highs.size < survey.needs.size { return none }
  Extremes {
    need: try highs.max(),
    hazard: survey.hazards.filter_map(hazard => hazard.distance?.length.low).min(),
  }
}

test "the gauge finds just what a whole survey does, even at a corner or in a hazard" {
  set_time_limit(120s)
  for sketch in sketches.draw_many(plain: 400, penned: 100) {
    points = (sketch.solids + sketch.hazards).flat_map(outline => outline) + sketch.needs
    open = points.filter(at => (Sketch { solids: sketch.solids, anchors: [at] }).is_accepted())
    chart = Chart(yard.parse(sketch.file()))
    gauge = Gauge(chart)
    var guesses = Guesses(chart.yard)
    for tied in measure(
      Chart(yard.parse(Sketch { ..sketch, anchors: sketch.anchors + open }.file()))
    ) {
      // The first guesses are from some other point, and the second are from this one.
      for _ in 0..2 {
        expect gauge.extremes(tied.at, edit guesses) == extremes_in(tied)
      }
    }
  }
}

test "a guess at or near the true cost doesn't change what the gauge finds" {
  chart = Chart(yard.parse("reach 0\nanchor post 0,0\nneed water 3,4\nhazard gate 9,-2 9,2"))
  error = each(-1, 0, 1)
  var guesses = Guesses { needs: [:below(5000 + error)], hazard: :below(9000 + error) }
  expect Gauge(chart).extremes(Point { x: 0, y: 0 }, edit guesses)
    == Extremes { need: 5000, hazard: 9000 }
}

test "around a triangle of any size, a gate is no farther than its end" (
  corners: [Point; 3],
  post: Point,
  gate: [Point; 2],
) {
  text = "reach 0\npolygon bed {corners.map(corner => corner.describe()).join(" ")}\n"
    + "anchor post {post.describe()}\nneed end {gate[0].describe()}\n"
    + "hazard gate {gate[0].describe()} {gate[1].describe()}"
  found = measure(Chart(yard.parse(text) catch _ { return }))[0]
  to_end = found.needs[0].distance else panic("one triangle can't close anything off")
  expect found.hazards[0].distance is some(to_gate) and to_gate.length.low <= to_end.length.low
}

// A triangle of a mosaic, and a point inside it.
data Tile { corners: List<Point>, middle: Point }

// Sixteen squares, each cut into four along its diagonals.
fn mosaic(edit canvas: Canvas) -> List<Tile> {
  var tiles = List<Tile>()
  for x in -6..=6 by 4 {
    for y in -6..=6 by 4 {
      for (dx, dy) in [(1, 0), (0, 1), (-1, 0), (0, -1)] {
        corners = [(0, 0), (dx - dy, dy + dx), (dx + dy, dy - dx)].map(
          ((right, up)) => canvas.place(x + 2 * right, y + 2 * up)
        )
        tiles.push(Tile { corners, middle: canvas.place(x + dx, y + dy) })
      }
    }
  }

  tiles
}

// The tiles that can be reached from the first, by crossing only whole sides.
fn flood(tiles: [Tile]) -> List<Tile> {
  var wet: List<Tile> = [tiles[0]]
  loop {
    next = tiles.first_where(tile => {
      not wet.has(tile) and wet.any(other => other.corners.count(at => tile.corners.has(at)) == 2)
    }) else return wet

    wet.push(next)
  }
}

test "a fence of pieces that only touch holds the puppy wherever it would hold water" {
  set_time_limit(120s)
  style = each(Style.crowded, :stretched)
  var penned = 0, free = 0
  for seed in 0..150 {
    var canvas = Canvas(u64(seed), style), rng = random.new(seed)
    var tiles = mosaic(edit canvas)
    rng.shuffle(edit tiles)
    (fence, lawn) = (tiles[..10 + seed % 20], tiles[10 + seed % 20..])
    frame = [(1, 0), (0, 1), (-1, 0), (0, -1)].map(((dx, dy)) => {
      [(8, 8), (8, -8), (9, 0)].map(
        ((out, aside)) => canvas.place(out * dx - aside * dy, out * dy + aside * dx)
      )
    })

    sketch = Sketch {
      solids: frame + fence.map(tile => tile.corners),
      anchors: [lawn[0].middle],
      needs: lawn.map(tile => tile.middle),
      hazards: [[canvas.place(9, 9)]],
    }

    found = measure(Chart(yard.parse(sketch.file())))[0]
    wet = flood(lawn)
    expect found.needs.map(need => need.distance is not none) == lawn.map(tile => wet.has(tile))
    expect found.hazards[0].distance is none
    free += wet.size
    penned += lawn.size - wet.size
  }

  expect penned > 1000 and free > 1000
}
