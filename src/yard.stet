// A yard, and the text file that describes one.
import ./geometry { Coordinate, Leg, Point, Rectangle, max_coordinate }
import ./ground
import ./hazards { Outline }
import ./lawns { Lawn, are_spots }
import ./obstacles { Obstacle }

// How far the puppy can stretch past the end of its tether.
pub type Reach = Int where 0 <= it <= max_coordinate

const max_shop_size = 1_000_000

// A length that tethers are sold in.
pub type ShopSize = Int where 1 <= it <= max_shop_size

// Every point of every lawn counts, whether or not it's a spot.
const max_lawn_points = 1_000_000

pub data Place { name: Text, at: Point }
pub data Hazard { name: Text, outline: Outline }

pub type Yard {
  pub readonly reach: Reach,
  pub readonly obstacles: List<Obstacle>,
  pub readonly anchors: List<Place>,
  pub readonly lawns: List<Lawn>,
  pub readonly needs: List<Place>,
  pub readonly hazards: List<Hazard>,
  pub readonly sizes: List<ShopSize>,  // This is empty if there's no `sizes` line.
}
  claim every hazard in @hazards { keeps_out_of(hazard.outline, @obstacles) }
  claim every lawn in @lawns { are_spots(lawn.spots, lawn.plot, @obstacles) }

// Whether no side of the outline goes inside an obstacle. `hazards.is_approach` relies on this.
spec fn keeps_out_of(outline: [Point], obstacles: [Obstacle]) -> Bool {
  every ends in hazards.sides_of(outline) {
    every obstacle in obstacles { not obstacle.is_entered_by(Leg.between(ends.0, ends.1)) }
  }
}

// `line` is none for something that's missing from the whole file.
pub data Mistake { line: Int?, message: Text }

pub fn Mistake.describe(self) -> Text {
  if @line is some(number) { "line {number}: {@message}" } else { @message }
}

// The names that the report prints have to be unique.
table Kind | has_unique_name: Bool | form: Str {
  reach    | false                 | "reach LENGTH"
  box      | false                 | "box NAME X,Y X,Y"
  polygon  | false                 | "polygon NAME X,Y X,Y X,Y ..."
  anchor   | true                  | "anchor NAME X,Y"
  need     | true                  | "need NAME X,Y"
  hazard   | true                  | "hazard NAME X,Y ..."
  lawn     | true                  | "lawn NAME X,Y X,Y"
  sizes    | false                 | "sizes LENGTH ..."
}

// A line of the file, without its first word and its comment.
type Line { number: Int, kind: Kind, words: List<Text> }

fn Line.mistake(self, message: Str) -> Mistake { Mistake { line: @number, message } }

fn Line.misshapen(self) -> Mistake { @mistake("expected `{@kind.form}`") }

// A name has no comma, so that a hazard's first point can't be taken for a name that was left out.
fn Line.name(self) -> Text {
  name = @words.first() else fail @misshapen()
  if name.contains(",") { fail @misshapen() }
  if name.char_list().any(c => c.is_unsafe_to_print()) {
    fail @mistake("a name can't have control characters")
  }

  name
}

fn parse_point(word: Str) -> Point? {
  (x, y) = word.cut(',')
  Point { x: try Coordinate.of(try x.to_int()), y: try Coordinate.of(try (try y).to_int()) }
}

// The name is read first, so that a line without one is told its form, whatever its points are.
fn Line.name_and_points(self) -> (Text, List<Point>) {
  name = @name()
  points = @words[1..].map(word => {
    parse_point(word) else fail @mistake(
      "`{word}` isn't a point: write X,Y in whole numbers from -{max_coordinate} to {max_coordinate}"
    )
  })

  (name, points)
}

fn Line.reach(self) -> Reach {
  [word] = @words else fail @misshapen()
  if word.to_int() is some(number) and Reach.of(number) is some(reach) { return reach }
  fail @mistake("the reach has to be a whole number from 0 to {max_coordinate}")
}

fn Line.sizes(self) -> List<ShopSize> {
  if @words.is_empty() { fail @misshapen() }
  @words.map(word => {
    if word.to_int() is some(number) and ShopSize.of(number) is some(size) { return size }
    fail @mistake("sizes have to be whole numbers from 1 to {max_shop_size}, and `{word}` isn't")
  })
}

fn Line.box(self) -> Obstacle {
  (_, [a, b]) = @name_and_points() else fail @misshapen()
  Obstacle.of([a, Point { x: b.x, y: a.y }, b, Point { x: a.x, y: b.y }])
    else fail @mistake("a box needs both width and depth, even if it's a thin fence")
}

fn Line.polygon(self) -> Obstacle {
  (_, points) = @name_and_points()
  if points.size < 3 { fail @misshapen() }
  Obstacle.of(points)
    else fail @mistake("a polygon has to be convex and have some area: build others from pieces")
}

fn Line.place(self, obstacles: [Obstacle]) -> Place {
  (name, [at]) = @name_and_points() else fail @misshapen()
  footing = ground.footing(at, obstacles)
  if footing is :buried { fail @mistake("{name} is inside an obstacle") }
  if footing is :pinched {
    fail @mistake("{name} is just where obstacles touch: move it to the side that it's on")
  }

  Place { name, at }
}

fn Line.plot(self) -> Rectangle {
  (_, [a, b]) = @name_and_points() else fail @misshapen()
  Rectangle.between(a, b)
}

fn Line.lawn(self, obstacles: [Obstacle]) -> Lawn {
  claim if succeeds { are_spots(result.spots, result.plot, obstacles) }

  plot = @plot()
  spots = lawns.spots_in(plot, obstacles)
  if spots.is_empty() {
    fail @mistake("{@name()} has no spot for a stake: obstacles take up all of its points")
  }

  Lawn { name: @name(), plot, spots }
}

// This looks only at the lawns' corners, so that too much ground is refused without delay.
fn limit_lawns(lines: [Line]) {
  var total = 0
  for line in lines {
    if line.kind is not :lawn { continue }
    total += line.plot().point_count()
    if total > max_lawn_points {
      fail line.mistake(
        "{line.name()} takes the lawns past {max_lawn_points.with_commas()} points in all: "
          + "give less ground, or use a larger unit"
      )
    }
  }
}

// A hazard that's tangled, or inside an obstacle, is probably a typo, and could look out of reach.
fn Line.hazard(self, obstacles: [Obstacle]) -> Hazard {
  claim if succeeds { keeps_out_of(result.outline, obstacles) }

  (name, points) = @name_and_points()
  outline = Outline.of(points) else fail @misshapen()
  if hazards.is_tangled(outline) {
    fail @mistake("{name} runs into itself: list its points in order around its edge")
  }

  for (a, b) in hazards.sides(outline) {
    if ground.goes_inside(a, b, obstacles) {
      fail @mistake("{name} goes inside an obstacle: draw it only as far as the obstacle's edge")
    }
  }

  Hazard { name, outline }
}

// Unicode's line breaks, other than LF. A comment that ran on past one could hide a hazard.
const line_breaks = ["\r\n", "\r", "\u{b}", "\u{c}", "\u{85}", "\u{2028}", "\u{2029}"]

fn split_lines(text: Str) -> List<Line> {
  var plain: Text = text.trim_prefix("\u{feff}")
  for line_break in line_breaks { plain = plain.replace(line_break, "\n") }

  var lines = List<Line>()
  for index, line in plain.lines() {
    words: List<Text> = line.cut('#').0.words().map(word => copy word)
    first = words.first() else continue
    kind = Kind.from_name(first) else fail Mistake {
      line: index + 1,
      message: "`{first}` isn't one of {Kind.all.map(known => known.name).join(", ")}",
    }

    lines.push(Line { number: index + 1, kind, words: words[1..] })
  }

  lines
}

// Any one of these kinds of line would do.
fn missing(kinds: [Kind]) -> Mistake {
  Mistake { line: none, message: "add a line {kinds.map(kind => "`{kind.form}`").join(" or ")}" }
}

fn read_obstacles(lines: [Line]) -> List<Obstacle> {
  var obstacles = List<Obstacle>()
  for line in lines {
    if line.kind is :box { obstacles.push(line.box()) }
    if line.kind is :polygon { obstacles.push(line.polygon()) }
  }

  obstacles
}

// All of a yard's obstacles, and as much of the rest as has been read.
type Draft {
  obstacles: List<Obstacle>,
  reach: Reach? = none,
  anchors: List<Place> = [],
  lawns: List<Lawn> = [],
  needs: List<Place> = [],
  hazards: List<Hazard> = [],
  sizes: List<ShopSize> = [],
  names: Set<Text> = Set(),
}
  claim every hazard in @hazards { keeps_out_of(hazard.outline, @obstacles) }
  claim every lawn in @lawns { are_spots(lawn.spots, lawn.plot, @obstacles) }

fn Draft.add(edit self, line: Line) {
  match line.kind {
    :box | :polygon => {}  // These have been read already.
    :reach if @reach is not none => fail line.mistake("the reach was already given")
    :reach => @reach = line.reach()
    :sizes if not @sizes.is_empty() => fail line.mistake("the sizes were already given")
    :sizes => @sizes = line.sizes()
    :anchor => @anchors.push(line.place(@obstacles))
    :lawn => @lawns.push(line.lawn(@obstacles))
    :need => @needs.push(line.place(@obstacles))
    :hazard => @hazards.push(line.hazard(@obstacles))
  }

  if line.kind.has_unique_name {
    name = line.name()
    if @names.has(name) { fail line.mistake("the name {name} is already used") }
    @names.add(name)
  }
}

fn Draft.finish(take self) -> Yard {
  Draft { obstacles, reach, anchors, lawns, needs, hazards, sizes, .. } = take self
  given_reach = reach else fail missing([:reach])
  if anchors.is_empty() and lawns.is_empty() { fail missing([:anchor, :lawn]) }
  if needs.is_empty() { fail missing([:need]) }
  Yard { reach: given_reach, obstacles, anchors, lawns, needs, hazards, sizes }
}

pub fn parse(text: Str) -> Yard {
  lines = split_lines(text)
  limit_lawns(lines)

  // Obstacles are read first, since places are checked against them wherever they're listed.
  var draft = Draft { obstacles: read_obstacles(lines) }
  for line in lines { draft.add(line) }
  draft.finish()
}
