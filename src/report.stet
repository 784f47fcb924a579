// Puts the surveys and the advice into words.
import unicode
import ./advice { Choice, Tether }
import ./lengths
import ./survey { Reading, Survey }
import ./yard { Reach }

fn row(kind: Str, reading: Reading) -> List<Text> {
  far = reading.distance else return ["  {kind}", reading.name, "closed off"]
  turns = far.path[1..].map(link => link.leg.from.describe())
  way = if turns.is_empty() { "straight" } else { "by way of {turns.join(" then ")}" }
  ["  {kind}", reading.name, far.length.describe(), way]
}

// The lengths that work, and what limits them at each end.
fn verdict(survey: Survey, reach: Reach) -> Text {
  minimum = advice.minimum(survey.needs)
  need = survey.needs[minimum.need].name
  shortest = minimum.length else return "No length works: {need} is closed off."

  takes = "{need} takes {shortest}"
  if survey.hazards.is_empty() {
    return "Lengths from {shortest} up work: {takes}, and no hazard is listed."
  }

  maximum = advice.maximum(survey.hazards, reach)
    else return "Lengths from {shortest} up work: {takes}, and the puppy can't get to any hazard."

  hazard = survey.hazards[maximum.hazard].name
  limit = if maximum.length < 1 {
    "{hazard} rules out every length"
  } else {
    "{hazard} rules out {maximum.length + 1} and up"
  }

  if maximum.length < shortest { return "No length works: {takes}, but {limit}." }
  if maximum.length == shortest { return "Only length {shortest} works: {takes}, and {limit}." }
  "Lengths {shortest} to {maximum.length} work: {takes}, and {limit}."
}

fn section(survey: Survey, reach: Reach) -> Text {
  rows = survey.needs.map(need => row("need", need))
    + survey.hazards.map(hazard => row("hazard", hazard))
  "Anchor {survey.anchor.name} at {survey.anchor.at.describe()}\n"
    + "  {verdict(survey, reach)}\n{unicode.format_table(rows, [])}\n"
}

// A line for each way that a tether at this anchor may sound safer than it is.
fn warnings(survey: Survey) -> List<Text> {
  if survey.hazards.is_empty() {
    return ["No hazard is listed, so this tether wasn't checked against any.\n"]
  }

  survey.hazards.filter(hazard => hazard.distance is none).map(hazard => {
    "Check where {hazard.name} is drawn: it's closed off from {survey.anchor.name}, "
      + "so it doesn't limit this tether.\n"
  })
}

fn recommendation(survey: Survey, tether: Tether) -> Text {
  use = "Use anchor {survey.anchor.name} with a tether of length {tether.length}.\n"
  clearance = tether.clearance else return use
  use
    + "At full stretch, the puppy stops at least {lengths.in_units(clearance.distance)} short of "
    + "{survey.hazards[clearance.hazard].name}.\n"
}

fn conclusion(surveys: [Survey], choice: Choice?) -> Text {
  chosen = choice else return "No tether works at any anchor.\n"
  survey = surveys[chosen.anchor]
  recommendation(survey, chosen.tether) + warnings(survey).join("")
}

pub fn write(surveys: [Survey], reach: Reach, choice: Choice?) -> Text {
  surveys.map(survey => section(survey, reach)).join("") + conclusion(surveys, choice)
}
