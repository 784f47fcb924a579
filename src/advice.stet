// Which tether lengths work at each anchor, and which tether to use. A need is judged by the top
// of its bracket and a hazard by the bottom, so whatever isn't settled counts against the tether.
import ./lengths { per_unit }
import ./survey { Reading, Survey }
import ./yard { Reach }

spec fn reaches(needs: [Reading], length: Int) -> Bool {
  length >= 1 and every need in needs {
    need.distance is some(far) and far.length.high <= length * per_unit
  }
}

// Just touching a hazard counts as reaching it.
spec fn avoids(hazards: [Reading], reach: Int, length: Int) -> Bool {
  every hazard in hazards {
    if hazard.distance is some(far) { (length + reach) * per_unit < far.length.low }
  }
}

pub spec fn works(survey: Survey, reach: Int, length: Int) -> Bool {
  reaches(survey.needs, length) and avoids(survey.hazards, reach, length)
}

// The shortest tether that reaches every need, and the need that's farthest. `length` is none if
// that need is closed off.
pub data Minimum { length: Int?, need: Size }

pub fn minimum(needs: [Reading]) -> Minimum {
  claim every length: Int {
    reaches(needs, length) == (result.length is some(least) and length >= least)
  }

  var farthest: Size = 0, most = 0
  for index, need in needs {
    far = need.distance else return Minimum { length: none, need: index }
    if far.length.high > most {
      farthest = index
      most = far.length.high
    }
  }

  Minimum { length: max(most.ceil_div(per_unit), 1), need: farthest }
}

// The longest tether that avoids every hazard, and the hazard that's nearest. `length` is below 1
// if none does. `room` is that hazard's distance less the puppy's reach, in thousandths.
pub data Maximum { length: Int, hazard: Size, room: Int }

// Returns none if no hazard can be reached on any tether.
pub fn maximum(hazards: [Reading], reach: Reach) -> Maximum? {
  claim every length: Int {
    avoids(hazards, reach, length)
      == (if result is some(most) { length <= most.length } else { true })
  }

  var nearest: Maximum? = none
  for index, hazard in hazards {
    invariant if nearest is some(most) { most.length == (most.room - 1).floor_div(per_unit) }

    far = hazard.distance else continue
    room = far.length.low - reach * per_unit
    if nearest is some(known) and known.room <= room { continue }
    nearest = Maximum { length: (room - 1).floor_div(per_unit), hazard: index, room }
  }

  nearest
}

// How far the puppy is sure to stop short of a hazard, in thousandths.
pub data Clearance { hazard: Size, distance: Int }

// `clearance` is none if no hazard can be reached on any tether.
pub data Tether { length: Int, clearance: Clearance? }

// The shortest tether that works at an anchor.
pub fn tether_for(survey: Survey, reach: Reach) -> Tether? {
  claim if result is some(tether) { works(survey, reach, tether.length) }
  claim every length: Int {
    if works(survey, reach, length) { result is some(tether) and tether.length <= length }
  }

  length = try minimum(survey.needs).length
  most = maximum(survey.hazards, reach) else return Tether { length, clearance: none }
  if length > most.length { return none }
  Tether {
    length,
    clearance: Clearance { hazard: most.hazard, distance: most.room - length * per_unit },
  }
}

// More clearance is better, and then a shorter length.
fn Tether.is_better_than(self, other: Tether) -> Bool {
  match (@clearance, other.clearance) {
    (some(mine), some(theirs)) => (mine.distance, other.length) > (theirs.distance, @length)
    (none, some(_)) => true
    (some(_), none) => false
    (none, none) => @length < other.length
  }
}

pub data Choice { anchor: Size, tether: Tether }

// Of anchors that are equally good, it picks the first.
pub fn recommend(surveys: [Survey], reach: Reach) -> Choice? {
  claim if result is some(choice) {
    choice.anchor < surveys.size and works(surveys[choice.anchor], reach, choice.tether.length)
  }

  claim if result is none {
    every survey in surveys {
      every length: Int { not works(survey, reach, length) }
    }
  }

  var best: Choice? = none
  for anchor, survey in surveys {
    tether = tether_for(survey, reach) else continue
    if best is some(known) and not tether.is_better_than(known.tether) { continue }
    best = Choice { anchor, tether }
  }

  best
}
