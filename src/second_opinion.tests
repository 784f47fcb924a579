// Reads the tables of a printed report, and works out the advice again from their numbers and the
// sketch, by trying lengths. It shares no code with the program.
import ./sketches { Sketch }

// The bounds are in thousandths, and are both `closed_off` for a place that is.
pub data Row { kind: Text, name: Text, low: Int, high: Int, turns: List<Text> }

pub const closed_off = 1 << 60
const longest_tried = 1 << 40

fn thousandths(word: Str) -> Int {
  (whole, some(part)) = word.cut('.') else panic("a distance has a decimal point")
  if part.size != 3 { panic("a distance has three places") }
  "{whole}{part}".to_int() else panic("a distance is a number")
}

pub fn Row.read(line: Str) -> Row {
  words: List<Text> = line.words().map(word => copy word)
  (low, high) = match words[2..] {
    ["closed", "off"] => (closed_off, closed_off)
    ["exactly", both, ..] => (thousandths(both), thousandths(both))
    [least, "to", most, ..] => (thousandths(least), thousandths(most))
    else => panic("a row has a distance")
  }

  Row { kind: words[0], name: words[1], low, high, turns: words.filter(word => word.contains(",")) }
}

// The first length that passes a test which all longer ones pass too, or else `longest_tried`.
fn first_length(passes: fn(Int) -> Bool) -> Int {
  var failing = 0, passing = longest_tried
  while passing - failing > 1 {
    middle = (failing + passing) / 2
    if passes(middle) { passing = middle } else { failing = middle }
  }

  passing
}

// `shortest` gets to every need, and `length` is the same if it's safe too. `too_long` is the first
// length that isn't safe. `room` is none if no hazard can be reached.
pub data Opinion {
  advice: Text,
  verdict: Text,
  shortest: Int?,
  length: Int?,
  too_long: Int,
  room: Int?,
  hazard: Text,
  ending: Text,
}

// The lines that end the report, if this anchor is the one to use.
fn ending_for(anchor: Str, rows: [Row]) -> Text {
  if rows.all(row => row.kind == "need") {
    return "No hazard is listed, so this tether wasn't checked against any.\n"
  }

  var ending = ""
  for row in rows {
    if row.kind == "hazard" and row.low == closed_off {
      ending.add("Check where {row.name} is drawn: ")
      ending.add("it's closed off from {anchor}, so it doesn't limit this tether.\n")
    }
  }

  ending
}

pub fn judge(anchor: Str, rows: [Row], reach: Int) -> Opinion {
  needs = rows.filter(row => row.kind == "need").sorted_by(row => -row.high)
  hazards = rows.filter(row => row.kind == "hazard").sorted_by(row => row.low)
  enough = first_length(length => needs.all(need => need.high <= 1000 * length))
  too_long = first_length(length => hazards.any(hazard => hazard.low <= 1000 * (length + reach)))

  hazard = hazards.first()?.name else ""
  takes = "{needs[0].name} takes {enough}"
  limit = "{hazard} rules out {if too_long == 1 { "every length" } else { "{too_long} and up" }}"
  verdict = if enough == longest_tried {
    "No length works: {needs[0].name} is closed off."
  } else if hazards.is_empty() {
    "Lengths from {enough} up work: {takes}, and no hazard is listed."
  } else if too_long == longest_tried {
    "Lengths from {enough} up work: {takes}, and the puppy can't get to any hazard."
  } else if too_long <= enough {
    "No length works: {takes}, but {limit}."
  } else if too_long == enough + 1 {
    "Only length {enough} works: {takes}, and {limit}."
  } else {
    "Lengths {enough} to {too_long - 1} work: {takes}, and {limit}."
  }

  Opinion {
    advice: "Use anchor {anchor}",
    verdict,
    shortest: if enough < longest_tried { enough } else { none },
    length: if enough < too_long { enough } else { none },
    too_long,
    room: if too_long < longest_tried { hazards[0].low - 1000 * (enough + reach) } else { none },
    hazard,
    ending: ending_for(anchor, rows),
  }
}

// A spot of a lawn, and the opinion of an anchor there.
pub data Spot { x: Int, y: Int, opinion: Opinion }

pub fn judge_spot(lawn: Str, x: Int, y: Int, rows: [Row], reach: Int) -> Spot {
  opinion = judge("the stake", rows, reach)
  Spot { x, y, opinion: Opinion { ..opinion, advice: "Put a stake in {lawn} at {x},{y}," } }
}

fn keep_most(edit spots: List<Spot>, score: fn(Spot) -> F64) {
  most = spots.map(spot => score(spot)).max() else return
  spots.retain(spot => score(spot) == most)
}

fn room_of(spot: Spot) -> F64 { F64(spot.opinion.room else closed_off) / 1000.0 }

// Narrows the spots down by each rule in turn.
pub fn pick(spots: [Spot]) -> Spot? {
  var left = spots.filter(spot => spot.opinion.shortest is not none)
  keep_most(edit left, spot => room_of(spot).ceil())
  keep_most(edit left, spot => -F64(spot.opinion.shortest else 0))
  keep_most(edit left, spot => room_of(spot))
  keep_most(edit left, spot => -F64(spot.x))
  keep_most(edit left, spot => -F64(spot.y))
  left.first()
}

// A line for each hazard whose points, on a `box` line, would have drawn an area.
fn doubts_about(sketch: Sketch) -> Text {
  var doubts = ""
  for i, hazard in sketch.hazards {
    if hazard is [a, b] and (a.x - b.x) * (a.y - b.y) != 0 {
      doubts.add("Check h{i}: it's taken as a line, not an area. For an area, list every corner.\n")
    }
  }

  doubts
}

// The anchors' opinions come before the picks'.
pub fn conclude(opinions: [Opinion], sketch: Sketch) -> Text {
  (sizes, has_lawn) = (sketch.sizes, not sketch.lawns.is_empty())
  ranked = opinions
    .filter(opinion => opinion.length is not none)
    .sorted_by(opinion => (-(opinion.room else closed_off), opinion.length else 0))
  best = ranked.first()
    else return "No tether works at any anchor{if has_lawn { " or on any lawn" } else { "" }}.\n"
  least = best.length else panic("only those with a length are ranked")
  sold = sizes.sorted().first_where(size => least <= size < best.too_long)
  length = sold else least
  var use = "{best.advice} with a tether of length {length}.\n"
  if sizes.size > 0 and not sizes.has(length) {
    use.add("No listed size fits here, so have the tether cut to length.\n")
    if sizes.sorted().first_where(size => size >= best.too_long) is some(size) {
      use.add("Don't round up to {size}: the puppy could get to {best.hazard}.\n")
    }
  }

  ending = best.ending + doubts_about(sketch)
  room = best.room.map(most => most + 1000 * least - 1000 * length) else return use + ending
  "{use}At full stretch, the puppy stops at least {(F64(room) / 1000.0).to_fixed(3)} short of "
    + "{best.hazard}.\n{ending}"
}
