// Puts the surveys and the advice into words.
import unicode
import ./advice { Choice }
import ./geometry { Point }
import ./lengths
import ./search { Link }
import ./stakes { Finding }
import ./survey { Mount, Reading, Survey }
import ./ways { has_no_way_to_hazards, is_closed_off }
import ./yard { Hazard, Reach, ShopSize, Yard }

// Where the path changes direction. A joint between legs needn't, since a straight stretch that
// grazes corners on both sides is found as several legs, and a leg of no length has no direction.
fn turning_points(path: [Link]) -> List<Point> {
  legs = path.map(link => link.leg).filter(leg => leg.run > 0)
  var points = List<Point>()
  for i in 1..legs.size {
    (before, after) = (legs[i - 1].heading, legs[i].heading)
    if before.cross(after) != 0 or before.dot(after) < 0 { points.push(legs[i].from) }
  }

  points
}

fn row(kind: Str, reading: Reading) -> List<Text> {
  far = reading.distance else return ["  {kind}", reading.name, "closed off"]
  turns = turning_points(far.path).map(point => point.describe())
  way = if turns.is_empty() { "straight" } else { "by way of {turns.join(" then ")}" }
  ["  {kind}", reading.name, far.length.describe(), way]
}

// The lengths that work, and what limits them at each end.
fn verdict(survey: Survey, reach: Reach) -> Text {
  minimum = advice.minimum(survey.needs)
  need = survey.needs[minimum.need].name
  shortest = minimum.length else return "No length works: {need} is closed off."

  takes = "{need} takes {shortest}"
  if survey.hazards.is_empty() {
    return "Lengths from {shortest} up work: {takes}, and no hazard is listed."
  }

  maximum = advice.maximum(survey.hazards, reach)
    else return "Lengths from {shortest} up work: {takes}, and the puppy can't get to any hazard."

  hazard = survey.hazards[maximum.hazard].name
  limit = if maximum.length < 1 {
    "{hazard} rules out every length"
  } else {
    "{hazard} rules out {maximum.length + 1} and up"
  }

  if maximum.length < shortest { return "No length works: {takes}, but {limit}." }
  if maximum.length == shortest { return "Only length {shortest} works: {takes}, and {limit}." }
  "Lengths {shortest} to {maximum.length} work: {takes}, and {limit}."
}

fn details(survey: Survey, reach: Reach) -> Text {
  rows = survey.needs.map(need => row("need", need))
    + survey.hazards.map(hazard => row("hazard", hazard))
  "  {verdict(survey, reach)}\n{unicode.format_table(rows, [])}"
}

fn name_of(mount: Mount) -> Str {
  match mount {
    :anchor(name) => name
    :stake(_) => "the stake"
  }
}

fn anchor_section(survey: Survey, reach: Reach) -> Text {
  "Anchor {name_of(survey.mount)} at {survey.at.describe()}\n{details(survey, reach)}\n"
}

fn lawn_section(finding: Finding, reach: Reach) -> Text {
  count = "  Spots that work: {finding.working} of {finding.spots}.\n"
  pick =
    finding.pick else return "Lawn {finding.lawn}, where no spot can get to every need\n{count}\n"

  label = if finding.working > 0 { "best spot" } else { "nearest miss" }
  "Lawn {finding.lawn}, {label} {pick.at.describe()}\n{count}{details(pick, reach)}\n"
}

fn closed_off_line(hazard: Str, survey: Survey) -> Text {
  mount = name_of(survey.mount)
  "Check where {hazard} is drawn: it's closed off from {mount}, so it doesn't limit this tether.\n"
}

fn closed_off_warnings(survey: Survey) -> List<Text> {
  survey.hazards
    .filter(hazard => hazard.distance is none)
    .map(hazard => closed_off_line(hazard.name, survey))
}

// A slanted line is written just as a box is, so an area may have been meant.
fn slant_warnings(hazards: [Hazard]) -> List<Text> {
  hazards.filter(hazard => hazard.outline is [a, b] and a.x != b.x and a.y != b.y).map(hazard => {
    "Check {hazard.name}: it's taken as a line, not an area. For an area, list every corner.\n"
  })
}

// A line for each way that a tether at this place may sound safer than it is.
fn warnings(survey: Survey, yard: Yard) -> List<Text> {
  if yard.hazards.is_empty() {
    return ["No hazard is listed, so this tether wasn't checked against any.\n"]
  }

  closed_off_warnings(survey) + slant_warnings(yard.hazards)
}

const cut_line = "No listed size fits here, so have the tether cut to length.\n"

fn risk_line(size: ShopSize, hazard: Str) -> Text {
  "Don't round up to {size}: the puppy could get to {hazard}.\n"
}

fn sizing_lines(choice: Choice) -> Text {
  match choice.sizing {
    :none_listed | :sold => ""
    :all_too_short => cut_line
    :risky(size, hazard) => cut_line + risk_line(size, choice.survey.hazards[hazard].name)
  }
}

fn recommendation(choice: Choice) -> Text {
  survey = choice.survey
  tie = match survey.mount {
    :anchor(name) => "Use anchor {name}"
    :stake(lawn) => "Put a stake in {lawn} at {survey.at.describe()},"
  }

  use = "{tie} with a tether of length {choice.tether.length}.\n{sizing_lines(choice)}"
  clearance = choice.tether.clearance else return use
  hazard = survey.hazards[clearance.hazard].name
  room = lengths.in_units(clearance.room)
  "{use}At full stretch, the puppy stops at least {room} short of {hazard}.\n"
}

fn conclusion(choice: Choice?, yard: Yard) -> Text {
  places = if yard.lawns.is_empty() { "at any anchor" } else { "at any anchor or on any lawn" }
  chosen = choice else return "No tether works {places}.\n"
  recommendation(chosen) + warnings(chosen.survey, yard).join("")
}

pub fn write(anchors: [Survey], findings: [Finding], yard: Yard, choice: Choice?) -> Text {
  claim if choice is some(chosen) { result.ends_with(warnings(chosen.survey, yard).join("")) }
  claim if choice is some(chosen) and chosen.sizing is :all_too_short { result.contains(cut_line) }
  claim if choice is some(chosen) and chosen.sizing is :risky(size, hazard) {
    result.contains(cut_line + risk_line(size, chosen.survey.hazards[hazard].name))
  }

  sections = anchors.map(survey => anchor_section(survey, yard.reach))
    + findings.map(finding => lawn_section(finding, yard.reach))
  sections.join("") + conclusion(choice, yard)
}

// "The puppy can't get to any hazard" is only said of a yard that has some, all closed off.
pub proof fn reassurance_is_earned(yard: Yard, survey: Survey) {
  require survey.is_true_to(yard)
  claim if verdict(survey, yard.reach).ends_with("any hazard.") {
    not yard.hazards.is_empty() and has_no_way_to_hazards(yard, survey.at)
  }
}

// Where hazards are listed, the warnings name every one that's closed off. Those on slanted lines
// are the only others.
pub proof fn closed_off_hazards_are_named(yard: Yard, survey: Survey) {
  require survey.is_true_to(yard) and not yard.hazards.is_empty()
  claim every hazard in yard.hazards {
    if is_closed_off(yard, survey.at, :hazard(hazard.outline)) {
      warnings(survey, yard).has(closed_off_line(hazard.name, survey))
    }
  }

  claim every line in warnings(survey, yard) {
    slant_warnings(yard.hazards).has(line) or any hazard in yard.hazards {
      is_closed_off(yard, survey.at, :hazard(hazard.outline))
        and line == closed_off_line(hazard.name, survey)
    }
  }
}

pub proof fn slanted_lines_come_last(yard: Yard, survey: Survey) {
  claim warnings(survey, yard).join("").ends_with(slant_warnings(yard.hazards).join(""))
}
