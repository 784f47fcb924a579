import random
import ./helpers { box, point }
import ./model { Model }
import ./sketches { Canvas, Sketch }

const smallest = "reach 1\nanchor post 0,0\nneed water 1,0\n"

fn problem(text: Str) -> Text {
  _ = parse(text) catch mistake { return mistake.describe() }
  "accepted"
}

// The problem with one more line, which is line 4.
fn problem_with(line: Str) -> Text { problem("{smallest}{line}").trim_prefix("line 4: ") }

test "every kind of line is read, in any order, around comments and blank lines" {
  yard = parse(
    "\u{feff}# Our yard\r\nhazard gate 9,0 9,4\r\n\r\n  need\twater -3,4  # the bowl\r\n"
      + "box shed 2,2 4,5\npolygon shed 5,5 6,5 5,6\nanchor piña 2,3\nreach 2"
  )
  expect yard.reach == 2
  expect yard.obstacles.size == 2 and yard.obstacles[0] == box(2, 2, 4, 5)
  expect yard.anchors == [Place { name: "piña", at: point(2, 3) }]
  expect yard.needs == [Place { name: "water", at: point(-3, 4) }]
  expect yard.hazards == [Hazard { name: "gate", outline: [point(9, 0), point(9, 4)] }]
}

test "a comment doesn't swallow the hazard on the next line, however its own line ends" {
  ending = each("\n", "\r\n", "\r")
  expect parse("{smallest}# the pond{ending}hazard pond 1,0").hazards.size == 1
  expect problem_with("# the pond{ending}hazard pond") == "line 5: expected `hazard NAME X,Y ...`"
}

// All of Unicode's white space ends a line, except for tabs and the spaces that can be printed.
fn is_line_break(char: Char) -> Bool {
  char.is_space() and char.is_unsafe_to_print() and char != '\t'
}

test "a comment ends at just those characters where Unicode says that a line does" {
  set_time_limit(120s)
  var misread = List<Text>()
  for code in 0..=0x10ffff {
    char = Char.of(u32(code)) else continue
    hazard_count = parse("{smallest}# the pond{char}hazard pond 1,0").hazards.size
    if (hazard_count == 1) != is_line_break(char) { misread.push(code.hex(4)) }
  }

  expect misread == []
}

test "a yard needs a reach, an anchor or a lawn, and a required point" {
  expect problem("") == "add a line `reach LENGTH`"
  expect problem("reach 1\nneed water 1,0") == "add a line `anchor NAME X,Y` or `lawn NAME X,Y X,Y`"
  expect problem("reach 1\nneed water 1,0\nlawn grass 0,0 1,1") == "accepted"
  expect problem("reach 1\nanchor post 1,0") == "add a line `need NAME X,Y`"
  expect problem(smallest) == "accepted"
}

test "a line that can't be understood is refused, and never skipped" {
  expect problem_with("hazzard pond 1,1")
    == "`hazzard` isn't one of reach, box, polygon, anchor, need, hazard, lawn, sizes"
  expect problem_with(each("hazard", "hazard pond", "hazard 1,1 2,2"))
    == "expected `hazard NAME X,Y ...`"
  expect problem_with("need shade 1,1 2,2") == "expected `need NAME X,Y`"
  expect problem_with("box shed 1,1") == "expected `box NAME X,Y X,Y`"
  expect problem_with("polygon bed 1,1 2,2") == "expected `polygon NAME X,Y X,Y X,Y ...`"
  expect problem_with("need sh\u{1b}ade 1,1") == "a name can't have control characters"
  expect problem_with("hazard water 5,5") == "the name water is already used"
  expect problem_with("reach 2") == "the reach was already given"
}

test "numbers are whole and in range" {
  word = each("1", "1,", "1.5,2", "1,2,3", "1000001,0", "0,-1000001", "99999999999999999999,0")
  expect problem_with("need shade {word}")
    == "`{word}` isn't a point: write X,Y in whole numbers from -1000000 to 1000000"
  expect problem_with("need shade -1000000,1000000") == "accepted"
  expect problem("reach {each("-1", "1.5", "1000001")}")
    == "line 1: the reach has to be a whole number from 0 to 1000000"
}

test "sizes are optional, and may repeat or come in any order" {
  expect parse(smallest).sizes == []
  expect parse("sizes 15 1000000 1 15  # in feet\n{smallest}").sizes == [15, 1_000_000, 1, 15]

  // A size isn't a name.
  expect problem_with("sizes 10\nanchor 10 5,5\nneed sizes 6,6") == "accepted"
}

test "a sizes line is refused if it's a second one, is empty, or has anything else in it" {
  expect problem_with("sizes 10\nsizes 10") == "line 5: the sizes were already given"
  expect problem_with(each("sizes", "sizes # 10")) == "expected `sizes LENGTH ...`"

  word = each("0", "-5", "1000001", "7.5", "10,15", "1,000", "20ft", "99999999999999999999")
  expect problem_with("sizes 10 {word} 30")
    == "sizes have to be whole numbers from 1 to 1000000, and `{word}` isn't"
}

test "an obstacle is convex and has some area" {
  expect problem_with("box fence 5,0 5,9").starts_with("a box needs both width and depth")
  expect problem_with("polygon bed 5,5 9,5 6,6 5,9").starts_with("a polygon has to be convex")
}

test "a place can be on an obstacle's edge, but not inside it" {
  expect problem_with("anchor hook 5,6\nbox shed 5,5 7,7") == "accepted"
  expect problem_with("need shade 6,6\nbox shed 5,5 7,7") == "shade is inside an obstacle"
  expect problem_with("anchor hook 7,7\nbox shed 5,5 7,7\nbox bin 7,7 8,8")
    .starts_with("hook is just where obstacles touch")
}

fn spots_of(lines: Str) -> Text {
  parse("{smallest}{lines}").lawns[0].spots.map(spot => spot.describe()).join(" ")
}

test "a lawn is given by any two opposite corners, and may be a strip or a point" {
  expect spots_of("lawn grass {each("-1,5 0,6", "0,6 -1,5", "-1,6 0,5", "0,5 -1,6")}")
    == "-1,5 -1,6 0,5 0,6"
  expect spots_of("lawn verge 7,3 5,3") == "5,3 6,3 7,3"
  expect spots_of("lawn patch 1000000,1000000 1000000,1000000") == "1000000,1000000"
  expect problem_with(each("lawn", "lawn grass 1,1", "lawn 1,1 2,2", "lawn grass 1,1 2,2 3,3"))
    == "expected `lawn NAME X,Y X,Y`"
}

test "a lawn may overlap anything, but needs a spot where an anchor could be" {
  sheds = "box shed 5,5 9,9\nbox bin 9,9 11,11"
  expect spots_of("lawn corner 8,8 10,10\nlawn same 8,8 10,10\nhazard drain 8,10\n{sheds}")
    == "8,9 8,10 9,8 9,10 10,8 10,9"
  expect problem("{smallest}lawn grass {each("6,6 8,8", "8,8 8,8", "9,9 9,9")}\n{sheds}")
    == "line 4: grass has no spot for a stake: obstacles take up all of its points"
}

test "a lawn can share its name only with an obstacle" {
  other = each("anchor grass 5,5", "need grass 5,5", "hazard grass 5,5", "lawn grass 5,5 6,6")
  lines = each("{other}\nlawn grass 0,0 1,1", "lawn grass 0,0 1,1\n{other}")
  expect problem_with(lines) == "line 5: the name grass is already used"
  expect problem_with("box grass 5,5 6,6\nlawn grass 0,0 1,1") == "accepted"
}

test "lawns have at most a million points in all, counting those that are buried or shared" {
  too_many = "takes the lawns past 1,000,000 points in all: give less ground, or use a larger unit"
  halves = "lawn front 0,0 999,499\nlawn back 999,499 0,0"
  expect problem_with(halves) == "accepted"
  expect problem_with("{halves}\nlawn tuft 0,0 0,0\nlawn more 0,0 0,0") == "line 6: tuft {too_many}"
  expect problem_with("lawn strip 0,0 1000000,0\nbox wall 5,-1 999999,1") == "strip {too_many}"
  expect problem_with("lawn all -1000000,-1000000 1000000,1000000") == "all {too_many}"

  // The first lawn's points aren't searched, or it would be refused for having no spot.
  expect problem_with("lawn buried 6,6 999,999\nlawn back 0,0 999,999\nbox barn 5,5 1000,1000")
    == "line 5: back {too_many}"
}

test "a lawn's spots are just the points where an anchor is accepted" (seed: u64) {
  solids = sketches.draw(seed, :crowded, 0).solids
  points = List.filled_by(121, i => point(i / 11 - 4, i % 11 - 4))
  text = "{Sketch { solids }.file()}anchor post 99,99\nneed water 99,99\nlawn grass -4,6 6,-4"
  expect parse(text).lawns[0].spots
    == points.filter(at => (Sketch { solids, anchors: [at] }).is_accepted())
}

test "a hazard can touch or surround an obstacle, but not go inside it" {
  shed = "box shed 5,5 7,7\nbox shed 7,5 9,7"
  expect problem_with("hazard pond {each("5,4 5,9", "4,4 10,4 10,8 4,8")}\n{shed}") == "accepted"
  expect problem_with("hazard pond {each("6,6", "7,6", "6,4 6,9")}\n{shed}")
    .starts_with("pond goes inside an obstacle")
}

test "an outline may return to its own points, but not cross itself or double back partway" {
  closed = "5,5 9,5 5,9 5,5"
  straight = "5,5 9,9 7,7"
  there_and_back = "5,5 9,5 9,9 9,5"
  expect problem_with("hazard pond {each(closed, straight, there_and_back)}") == "accepted"
  expect problem_with("hazard pond {each("5,5 9,5 5,9 9,9", "5,5 9,5 7,5 5,9")}")
    .starts_with("pond runs into itself")
}

const round_shore = [(2, 0), (6, 0), (8, 2), (8, 6), (6, 8), (2, 8), (0, 6), (0, 2)]
const square_shore = [(0, 0), (4, 0), (8, 0), (8, 4), (8, 8), (4, 8), (0, 8), (0, 4)]

fn water_in(outline: Outline) -> List<Point> {
  List.filled_by(81, i => point(i % 9, i / 9)).filter(at => hazards.covers(outline, at))
}

test "in whatever order a convex pond's points are listed, it's refused or keeps all its water" {
  shore = each(round_shore, square_shore).map(((x, y)) => point(x, y))
  var rng = random.new(0)
  for _ in 0..3000 {
    pond = shore.filter(_ => rng.chance(0.6))
    if pond.is_empty() { continue }
    expect (Sketch { hazards: [pond, pond.reversed()] }).is_accepted()

    var listed = copy pond
    rng.shuffle(edit listed)
    if (Sketch { hazards: [listed] }).is_accepted() {
      expect (water_in(listed).size, listed) == (water_in(pond).size, listed)
    }
  }
}

test "just those places and hazards are refused that a plain model refuses" {
  set_time_limit(120s)
  for seed in 0..300 {
    solids = sketches.draw(u64(seed), :crowded, 0).solids
    plain = Model(solids)
    var canvas = Canvas(u64(seed + 1000), :crowded)
    for at in canvas.scatter(10) + solids.flat_map(solid => solid) {
      is_open = plain.openings(at) == 1
      expect (Sketch { solids, anchors: [at] }).is_accepted() == is_open
      expect (Sketch { solids, needs: [at] }).is_accepted() == is_open

      hazard = canvas.hazard()
      is_outside = not plain.is_cut_by(hazard)
        and not plain.walls_in(hazard)
        and hazard.all(corner => plain.openings(corner) > 0)
      expect (Sketch { solids, hazards: [hazard] }).is_accepted()
        == (is_outside and not model.runs_into_itself(hazard))
    }
  }
}

// Cuts a square of 4 by 4 into boxes and triangles, some of which overlap.
fn pieces(edit canvas: Canvas, seed: Int) -> List<List<Point>> {
  var shapes = List<List<(Int, Int)>>(), rng = random.new(seed)
  across = [1, rng.between(2, 4), 5]
  for column in 0..2 {
    up = [1, rng.between(2, 4), 5]
    for row in 0..2 {
      (left, bottom, top) = (across[column], up[row], up[row + 1])
      right = if rng.chance(0.2) { 5 } else { across[column + 1] }
      corners = [(left, bottom), (right, bottom), (right, top), (left, top)]
      if rng.chance(0.5) {
        shapes.push(copy corners[..])
      } else {
        shapes.extend([copy corners[..3], corners[2..] + [corners[0]]])
      }
    }
  }

  shapes.map(shape => shape.map(((x, y)) => canvas.place(x, y)))
}

test "a building refuses the same hazards whether it's drawn whole or in pieces" {
  set_time_limit(120s)
  style = each(sketches.Style.crowded, :stretched)
  var refused = 0, accepted = 0
  for seed in 0..60 {
    var canvas = Canvas(u64(seed), style)
    whole = [(1, 1), (5, 1), (5, 5), (1, 5)].map(((x, y)) => canvas.place(x, y))
    solids = pieces(edit canvas, seed)
    for i in 0..300 {
      hazards = [canvas.scatter(1 + i % 3)]
      is_accepted = (Sketch { solids: [whole], hazards }).is_accepted()
      expect ((Sketch { solids, hazards }).is_accepted(), hazards) == (is_accepted, hazards)
      if is_accepted { accepted += 1 } else { refused += 1 }
    }
  }

  expect refused > 5000 and accepted > 5000
}

test "a yard is read just as it was written" (seed: u64, style: sketches.Style) {
  sketch = sketches.draw(seed, style, 3)
  yard = parse(sketch.file())
  expect yard.reach == sketch.reach
  expect yard.obstacles == sketch.solids.filter_map(solid => Obstacle.of(solid))
  expect yard.anchors.map(anchor => anchor.at) == sketch.anchors
  expect yard.needs.map(need => need.at) == sketch.needs
  expect yard.hazards.map(hazard => hazard.outline) == sketch.hazards
}

test "a box is the rectangle between its two corners, whichever they are" (a: Point, b: Point) {
  if a.x == b.x or a.y == b.y { return }
  shed = Line { number: 1, kind: :box, words: ["shed", a.describe(), b.describe()] }.box()
  expect Set.of(shed.corners.map(corner => corner.at))
    == Set.of([a, b, point(a.x, b.y), point(b.x, a.y)])
}
