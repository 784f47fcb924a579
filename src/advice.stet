// Which tether lengths work at each place, and which tether to use. A need is judged by the top
// of its bracket and a hazard by the bottom, so whatever isn't settled counts against the tether.
import ./geometry { Point }
import ./lengths { per_unit }
import ./survey { Reading, Survey }
import ./ways { can_walk_to_needs, has_hazards_beyond }
import ./yard { Reach, ShopSize, Yard }

part proofs/advice

spec fn reaches(needs: [Reading], length: Int) -> Bool {
  length >= 1 and every need in needs {
    need.distance is some(far) and far.length.high <= length * per_unit
  }
}

// Just touching a hazard counts as reaching it.
spec fn avoids(hazards: [Reading], reach: Int, length: Int) -> Bool {
  every hazard in hazards {
    if hazard.distance is some(far) { (length + reach) * per_unit < far.length.low }
  }
}

pub spec fn works(survey: Survey, reach: Int, length: Int) -> Bool {
  reaches(survey.needs, length) and avoids(survey.hazards, reach, length)
}

// The shortest tether that reaches this far, given in thousandths.
pub fn length_for(distance: Int) -> Int { max(distance.ceil_div(per_unit), 1) }

// The shortest tether that reaches every need, and the need that's farthest. `length` is none if
// that need is closed off.
pub data Minimum { length: Int?, need: Size }

spec fn is_farthest(needs: [Reading], index: Int) -> Bool {
  if not (0 <= index < needs.size) { return false }
  farthest = needs[index].distance else return true
  every need in needs {
    need.distance is some(far) and far.length.high <= farthest.length.high
  }
}

pub fn minimum(needs: [Reading]) -> Minimum {
  claim every length: Int {
    reaches(needs, length) == (result.length is some(least) and length >= least)
  }

  claim needs.is_empty() or is_farthest(needs, result.need)

  var farthest: Size = 0, most = 0
  for index, need in needs {
    invariant (index == 0 and farthest == 0 and most == 0)
      or (farthest < index
        and needs[farthest].distance is some(known)
        and known.length.high == most)

    far = need.distance else return Minimum { length: none, need: index }
    if far.length.high > most {
      farthest = index
      most = far.length.high
    }
  }

  Minimum { length: length_for(most), need: farthest }
}

// The longest tether that avoids every hazard, and the hazard that's nearest. `length` is below 1
// if none does. `distance` is the bottom of that hazard's bracket.
pub data Maximum { length: Int, hazard: Size, distance: Int }

spec fn are_closed_off(hazards: [Reading]) -> Bool {
  every hazard in hazards { hazard.distance is none }
}

// Whether no hazard can be nearer than `distance`, in thousandths.
spec fn are_beyond(hazards: [Reading], distance: Int) -> Bool {
  every hazard in hazards {
    if hazard.distance is some(far) { distance <= far.length.low }
  }
}

spec fn is_nearest(hazards: [Reading], index: Int, distance: Int) -> Bool {
  0 <= index < hazards.size
    and hazards[index].distance is some(far)
    and far.length.low == distance
    and are_beyond(hazards, distance)
}

// Returns none if no hazard can be reached on any tether.
pub fn maximum(hazards: [Reading], reach: Reach) -> Maximum? {
  claim every length: Int {
    avoids(hazards, reach, length)
      == (if result is some(most) { length <= most.length } else { true })
  }

  claim match result {
    some(most) => is_nearest(hazards, most.hazard, most.distance)
    none => are_closed_off(hazards)
  }

  var nearest: Maximum? = none
  for index, hazard in hazards {
    far = hazard.distance else continue
    distance = far.length.low
    if nearest is some(known) and known.distance <= distance { continue }
    nearest = Maximum {
      length: (distance - 1).floor_div(per_unit) - reach,
      hazard: index,
      distance,
    }
  }

  nearest
}

// Room is how far the puppy stops short of a hazard at full stretch. It's in thousandths, as the
// hazard's distance is.
pub fn room_before(distance: Int, length: Int, reach: Reach) -> Int {
  distance - (length + reach) * per_unit
}

// The nearest hazard, and the room that a tether is sure to leave before it.
pub data Clearance { hazard: Size, room: Int }

// `clearance` is none if no hazard can be reached on any tether.
pub data Tether { length: Int, clearance: Clearance? }

// Whether the tether works at the survey's place, and its clearance is just what it leaves before
// the nearest hazard.
pub spec fn Tether.fits(self, survey: Survey, reach: Int) -> Bool {
  works(survey, reach, @length) and match @clearance {
    some(clearance) =>
      is_nearest(survey.hazards, clearance.hazard, (@length + reach) * per_unit + clearance.room)
    none => are_closed_off(survey.hazards)
  }
}

// Whether it fits, and is the shortest that works.
pub spec fn Tether.suits(self, survey: Survey, reach: Int) -> Bool {
  @fits(survey, reach) and every length: Int {
    if works(survey, reach, length) { @length <= length }
  }
}

pub fn tether_for(survey: Survey, reach: Reach) -> Tether? {
  claim if result is some(tether) { tether.suits(survey, reach) }
  claim if result is none {
    every length: Int { not works(survey, reach, length) }
  }

  length = try minimum(survey.needs).length
  most = maximum(survey.hazards, reach) else return Tether { length, clearance: none }
  if length > most.length { return none }
  room = room_before(most.distance, length, reach)
  Tether { length, clearance: Clearance { hazard: most.hazard, room } }
}

// More room is better, and then a shorter length.
fn Tether.is_better_than(self, other: Tether) -> Bool {
  match (@clearance, other.clearance) {
    (some(mine), some(theirs)) => (mine.room, other.length) > (theirs.room, @length)
    (none, some(_)) => true
    (some(_), none) => false
    (none, none) => @length < other.length
  }
}

// The shortest tether that works at one of the places that are compared, and that place's position
// among them.
data Contender { index: Size, tether: Tether }

// Whether a tether of `length` at the place `index` would leave more room before every hazard, or
// as much room while being shorter, or else listed earlier.
spec fn Contender.is_beaten_by(self, index: Int, survey: Survey, reach: Int, length: Int) -> Bool {
  wins_tie = length < @tether.length or (length == @tether.length and index < @index)
  clearance = @tether.clearance else return wins_tie and are_closed_off(survey.hazards)
  matched = (length + reach) * per_unit + clearance.room
  are_beyond(survey.hazards, if wins_tie { matched } else { matched + 1 })
}

// Each place is judged by its shortest tether. Of those that are equally good, it picks the first.
fn choose(surveys: [Survey], reach: Reach) -> Contender? {
  claim if result is some(winner) {
    winner.index < surveys.size and winner.tether.suits(surveys[winner.index], reach)
  }

  claim if result is some(winner) {
    every index, survey in surveys {
      every length: Int {
        not (works(survey, reach, length) and winner.is_beaten_by(index, survey, reach, length))
      }
    }
  }

  claim if result is none {
    every survey in surveys {
      every length: Int { not works(survey, reach, length) }
    }
  }

  var best: Contender? = none
  for index, survey in surveys {
    invariant if best is some(known) {
      known.index < index and known.tether.suits(surveys[known.index], reach)
    }

    invariant every earlier in 0..index { holds_off(best, earlier, surveys[earlier], reach) }

    tether = tether_for(survey, reach) else continue
    if best is some(known) and not tether.is_better_than(known.tether) { continue }
    best = Contender { index, tether }
  }

  best
}

// What became of the listed sizes. In the last two cases, the tether has to be cut to length.
pub type Sizing =
  | none_listed
  | sold
  | all_too_short
  | risky(size: ShopSize, hazard: Size)  // the shortest that's long enough, and what it gets to

// Where to tie the tether, and which one to use.
pub data Choice { survey: Survey, tether: Tether, sizing: Sizing }

// Whether the length is the shortest listed size that works. If there's none, it's the shortest
// length that works, and `sizing` gives the reason.
spec fn Choice.is_sized_by(self, sizes: [ShopSize], reach: Int) -> Bool {
  is_unrounded = @tether.suits(@survey, reach)
    and every size in sizes { not works(@survey, reach, size) }
  match @sizing {
    :none_listed => is_unrounded and sizes.size == 0
    :sold => (any size in sizes { size == @tether.length }) and every size in sizes {
      if works(@survey, reach, size) { @tether.length <= size }
    }
    :all_too_short => is_unrounded
      and sizes.size > 0
      and every size in sizes { size < @tether.length }
    :risky(next, hazard) => is_unrounded
      and is_next_size_up(next, @tether.length, sizes)
      and @tether.clearance?.hazard == hazard
  }
}

spec fn is_next_size_up(next: ShopSize, length: Int, sizes: [ShopSize]) -> Bool {
  sizes.has(next) and next >= length and every size in sizes { size < length or size >= next }
}

// Rounds the tether up to the next size, unless the puppy could then touch a hazard.
fn Tether.rounded_up(self, sizes: [ShopSize]) -> (Tether, Sizing) {
  if sizes.is_empty() { return (self, :none_listed) }
  size = sizes.filter(each => each >= @length).min() else return (self, :all_too_short)
  clearance = @clearance else return (Tether { length: size, clearance: none }, :sold)

  room = clearance.room - (size - @length) * per_unit
  if room <= 0 { return (self, :risky(size, clearance.hazard)) }
  (Tether { length: size, clearance: Clearance { ..clearance, room } }, :sold)
}

// The place is chosen first, so the sizes can only change the length.
pub fn recommend(surveys: [Survey], reach: Reach, sizes: [ShopSize]) -> Choice? {
  claim match choose(surveys, reach) {
    some(winner) => result is some(choice) and choice.survey == surveys[winner.index]
    none => result is none
  }

  claim if result is some(choice) {
    surveys.has(choice.survey)
      and choice.tether.fits(choice.survey, reach)
      and choice.is_sized_by(sizes, reach)
  }

  winner = try choose(surveys, reach)
  (tether, sizing) = winner.tether.rounded_up(sizes)
  Choice { survey: surveys[winner.index], tether, sizing }
}

pub proof fn length_is_sold_or_cut(surveys: [Survey], reach: Reach, sizes: [ShopSize]) {
  require not sizes.is_empty()
  claim if recommend(surveys, reach, sizes) is some(choice) {
    choice.sizing is :all_too_short | :risky(_, _)
      or any size in sizes { size == choice.tether.length }
  }
}

// This includes whether there's a tether at all.
pub proof fn sizes_never_move_tether(surveys: [Survey], reach: Reach, sizes: [ShopSize]) {
  claim recommend(surveys, reach, sizes)?.survey == recommend(surveys, reach, [])?.survey
}

// Whether the puppy can walk to every need on the tether alone, and even with its reach added stops
// short of every hazard, by at least the tether's room.
pub spec fn Tether.is_safe_at(self, start: Point, yard: Yard) -> Bool {
  room = @clearance?.room else 1
  can_walk_to_needs(yard, start, @length * per_unit)
    and room > 0
    and has_hazards_beyond(yard, start, (@length + yard.reach) * per_unit + room)
}

pub proof fn fitting_is_safe(tether: Tether, survey: Survey, yard: Yard) {
  require survey.is_true_to(yard), tether.fits(survey, yard.reach)
  claim tether.is_safe_at(survey.at, yard)
}
