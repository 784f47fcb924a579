import random
import ./model { Model, Spot }

fn first_survey(lines: Str) -> Survey {
  measure(yard.parse("reach 0\n{lines.replace("; ", "\n")}"))[0]
}

fn summary(reading: Reading) -> Text {
  found = reading.distance else return "no way"
  "{found.length.describe()} from {found.path.map(link => link.leg.from.describe()).join(" ")}"
}

fn to_need(lines: Str) -> Text { summary(first_survey(lines).needs[0]) }

fn to_hazard(lines: Str) -> Text {
  summary(first_survey("need water 99,99; {lines}").hazards[0])
}

test "a path is straight until something is in the way" {
  expect to_need("anchor a 0,0; need b 3,4") == "exactly 5.000 from 0,0"
  expect to_need("anchor a 3,4; need b 3,4") == "exactly 0.000 from 3,4"
  expect to_need("anchor a 0,0; need b 8,0; box shed 3,-9 5,4") == "exactly 12.000 from 0,0 3,4 5,4"
  expect to_need("anchor a 0,0; need b 4,0; polygon bed 2,1 1,-9 3,-9")
    == "4.472 to 4.474 from 0,0 2,1"
}

test "a tether that's tied to a wall goes around it" {
  expect to_need("anchor a 0,1; need b 4,1; box shed 0,0 4,9") == "exactly 6.000 from 0,1 0,0 4,0"
  expect to_need("anchor a 0,0; need b 4,9; box shed 0,0 4,9").starts_with("exactly 13.000")
}

test "a straight path can graze obstacles on both sides" {
  expect to_need("anchor a 0,0; need b 9,0; box shed 1,0 3,2; box bin 5,-2 7,0")
    .starts_with("exactly 9.000")
}

test "a path doesn't slip through a seam, or between touching corners" {
  expect to_need("anchor a 0,0; need b 8,0; box wall 3,-9 5,0; box wall 3,0 5,4")
    == "exactly 12.000 from 0,0 3,4 5,4"
  expect to_need("anchor a -1,1; need b 1,-1; box shed -9,-9 0,0; box bin 0,0 1,1")
    == "exactly 4.000 from -1,1 1,1"
}

test "a pen keeps the puppy from what's outside" {
  pen = "box n 0,4 5,5; box s 0,0 5,1; box w -1,1 0,4; box e 5,1 6,4; anchor a 2,2"
  expect to_need("{pen}; need b 9,9") == "no way"
  expect to_hazard("{pen}; hazard road 8,-9 8,9") == "no way"
}

test "a hazard is measured to the nearest part that the puppy can get to" {
  expect to_hazard("anchor a 0,0; hazard road 9,-20 9,20") == "exactly 9.000 from 0,0"
  expect to_hazard("anchor a 0,0; hazard road 9,-20 9,20; box shed 3,-9 5,4")
    == "exactly 11.000 from 0,0 3,4"
  expect to_hazard("anchor a 0,0; hazard road 4,-20 4,20; polygon bed 4,3 1,0 4,-9")
    == "exactly 5.000 from 0,0"
  expect to_hazard("anchor a 1,1; hazard pond 0,0 5,0 0,5") == "exactly 0.000 from 1,1"
}

test "the largest yard is measured without overflow" {
  far = "anchor a -1000000,-1000000; box house -999999,-999999 999999,999999"
  expect to_need("{far}; need b 1000000,1000000").starts_with("3999998.000 to 3999998.002")
  expect first_survey(
    "{far}; need b 0,1000000; hazard c 1000000,-1000000 999999,1000000"
  ).hazards[0].distance?.length.low == 1_999_999_999
}

// The grid is tiny, so that obstacles often touch, overlap and line up.
fn draw_points(edit rng: random.Rng, count: Size) -> List<Spot> {
  List.filled_by(count, _ => Spot { x: rng.below(7) * model.hairs, y: rng.below(7) * model.hairs })
}

fn draw_solid(edit rng: random.Rng) -> List<Spot> {
  points = draw_points(edit rng, 3)
  if rng.chance(0.4) { return points }
  a = points[0]
  b = Spot { x: a.x + rng.between(1, 3) * model.hairs, y: a.y + rng.between(1, 3) * model.hairs }
  [a, Spot { x: b.x, y: a.y }, b, Spot { x: a.x, y: b.y }]
}

// Adds the line unless the yard would be refused for it.
fn try_adding(edit text: Text, start: Str, points: [Spot]) -> Bool {
  words = points.map(spot => "{spot.x / model.hairs},{spot.y / model.hairs}")
  longer = "{text}\n{start} {words.join(" ")}"
  _ = yard.parse("{longer}\nanchor far -1,-1\nneed away -1,-1") catch _ { return false }
  text = longer
  true
}

// The model's rope is within a few millionths of the true length.
fn expect_agreement(reading: Reading, rope: F64?, text: Str) {
  agrees = match (reading.distance, rope) {
    (some(found), some(length)) => F64(found.length.low) / 1000.0 - 0.000001
      <= length
      <= F64(found.length.high) / 1000.0 + 0.00001
    (found, length) => found is none and length is none
  }

  if not agrees {
    Log.line("{reading.name} is {summary(reading)}, not {rope else -1.0}, in {text}")
  }

  expect agrees
}

fn compare_with_model(seed: u64) {
  var rng = random.new(seed), text = "reach 0", solids = List<List<Spot>>()
  for _ in 0..rng.between(1, 7) {
    solid = draw_solid(edit rng)
    if try_adding(edit text, "polygon solid", solid) { solids.push(solid) }
  }

  start = draw_points(edit rng, 1)
  if not try_adding(edit text, "anchor post", start) { return }

  var needs: List<List<Spot>> = [start], dangers = List<List<Spot>>()
  _ = try_adding(edit text, "need here", start)
  for i in 0..9 {
    need = draw_points(edit rng, 1)
    if try_adding(edit text, "need n{i}", need) { needs.push(need) }
    danger = draw_points(edit rng, 1 + i % 3)
    if try_adding(edit text, "hazard h{i}", danger) { dangers.push(danger) }
  }

  found = measure(yard.parse(text))[0]
  plain = Model(solids)
  reached = plain.spread(start[0])
  for i, need in needs {
    expect_agreement(found.needs[i], plain.rope(reached, need), text)
  }

  for i, danger in dangers {
    expect_agreement(found.hazards[i], plain.rope(reached, danger), text)
  }
}

test "distances in crowded yards agree with a plain model" {
  set_time_limit(120s)
  for seed in 0..2000 { compare_with_model(u64(seed)) }
}

test "around a triangle of any size, a gate is no farther than its end" (
  corners: [Point; 3],
  post: Point,
  gate: [Point; 2],
) {
  text = "reach 0\npolygon bed {corners.map(corner => corner.describe()).join(" ")}\n"
    + "anchor post {post.describe()}\nneed end {gate[0].describe()}\n"
    + "hazard gate {gate[0].describe()} {gate[1].describe()}"
  found = measure(yard.parse(text) catch _ { return })[0]
  to_end = found.needs[0].distance else panic("one triangle can't close anything off")
  expect found.hazards[0].distance is some(to_gate) and to_gate.length.low <= to_end.length.low
}
