// Finds the best spot for a stake on each lawn.
import ./advice { Tether, recommend }
import ./geometry { Point }
import ./lawns { Lawn }
import ./lengths { per_unit }
import ./survey { Chart, Gauge, Guesses, Survey, measure, measure_stake }
import ./ways { has_hazards_beyond, has_need_closed_off, has_needs_within, is_nearest_hazard }
import ./yard { Yard }

part proofs/stakes

spec fn is_long_enough(length: Int, at: Point, yard: Yard) -> Bool {
  length >= 1 and has_needs_within(yard, at, length * per_unit)
}

// Whether a tether that's tied here could get to every need and stop short of every hazard.
spec fn has_tether(at: Point, yard: Yard) -> Bool {
  opaque
  any length: Int {
    is_long_enough(length, at, yard)
      and has_hazards_beyond(yard, at, (length + yard.reach) * per_unit + 1)
  }
}

// A spot that can get to every need, and the shortest tether that does. `room` is what that tether
// leaves before the nearest hazard, in thousandths. It's none if no hazard can be reached.
data Standing { at: Point, length: Int, room: Int? }

spec fn Standing.is_true_to(self, yard: Yard) -> Bool {
  opaque
  is_long_enough(@length, @at, yard)
    and not is_long_enough(@length - 1, @at, yard)
    and match @room {
      some(room) => is_nearest_hazard(room + (@length + yard.reach) * per_unit, yard, @at)
      none => is_nearest_hazard(none, yard, @at)
    }
}

// The order of the spots, one rule at a time.
spec fn Standing.comes_before(self, other: Standing) -> Bool {
  if (@room is none) != (other.room is none) { return @room is none }
  (mine, theirs) = (@room else 0, other.room else 0)
  (my_units, their_units) =
    ((mine + per_unit - 1).floor_div(per_unit), (theirs + per_unit - 1).floor_div(per_unit))
  if my_units != their_units { return my_units > their_units }
  if @length != other.length { return @length < other.length }
  if mine != theirs { return mine > theirs }
  if @at.x != other.at.x { @at.x < other.at.x } else { @at.y < other.at.y }
}

fn standing_at(at: Point, gauge: Gauge, edit guesses: Guesses) -> Standing? {
  claim match result {
    some(standing) => standing.at == at and standing.is_true_to(gauge.chart.yard)
    none => has_need_closed_off(gauge.chart.yard, at)
  }

  extremes = try gauge.extremes(at, edit guesses)
  length = advice.length_for(extremes.need)
  room = extremes.hazard.map(nearest => advice.room_before(nearest, length, gauge.chart.yard.reach))
  Standing { at, length, room }
}

fn Standing.works(self) -> Bool {
  if @room is some(room) { room > 0 } else { true }
}

// The least rank is the best. Room is first compared in whole units, since a hair's more room isn't
// worth a far longer tether. It's rounded up, so a spot that works is ahead of all that don't.
fn Standing.rank(self) -> (Bool, Int, Int, Int, Int, Int) {
  room = @room else return (false, 0, @length, 0, @at.x, @at.y)
  (true, -room.ceil_div(per_unit), @length, -room, @at.x, @at.y)
}

// `working` of the lawn's `spots` work. `pick` is none if no spot can get to every need.
pub data Finding { lawn: Text, spots: Int, working: Int, pick: Survey? }

// Whether it can get to every need, and no spot of the lawn comes before it.
spec fn is_pick(at: Point, lawn: Lawn, yard: Yard) -> Bool {
  lawn.spots.has(at) and any best: Standing {
    best.at == at
      and best.is_true_to(yard)
      and every spot in lawn.spots { holds_off(best, spot, yard) }
  }
}

spec fn holds_off(best: Standing, spot: Point, yard: Yard) -> Bool {
  opaque
  every other: Standing {
    if other.at == spot and other.is_true_to(yard) { not other.comes_before(best) }
  }
}

spec fn Finding.is_true_to(self, lawn: Lawn, yard: Yard) -> Bool {
  opaque
  @lawn == lawn.name
    and @spots == lawn.spots.size
    and @working == lawn.spots.count(at => has_tether(at, yard))
    and match @pick {
      some(pick) => pick.mount == :stake(lawn.name)
        and pick.is_true_to(yard)
        and is_pick(pick.at, lawn, yard)
        and has_tether(pick.at, yard) == (@working > 0)
      none => @working == 0 and every at in lawn.spots { has_need_closed_off(yard, at) }
    }
}

fn search_lawn(lawn: Lawn, gauge: Gauge) -> Finding {
  spec yard = gauge.chart.yard
  claim result.is_true_to(lawn, yard)

  var best: Standing? = none, working = 0, guesses = Guesses(gauge.chart.yard)
  for index, at in lawn.spots {
    invariant is_best_of(best, lawn.spots[..index], yard)
    invariant (working > 0) == (best is some(known) and known.works())

    found = standing_at(at, gauge, edit guesses)
    proof tries_spot(found, best, lawn.spots, index, yard)
    standing = found else continue
    if standing.works() { working += 1 }
    if best is some(known) and known.rank() <= standing.rank() { continue }
    best = standing
  }

  proof if best is some(known) { works_if_tethered(known, yard) }
  Finding {
    lawn: lawn.name,
    spots: lawn.spots.size,
    working,
    pick: best.map(spot => measure_stake(gauge.chart, lawn.name, spot.at)),
  }
}

// Returns a finding for each lawn.
pub fn find(chart: Chart) -> List<Finding> {
  claim result.size == chart.yard.lawns.size
  claim every i, finding in result { finding.is_true_to(chart.yard.lawns[i], chart.yard) }

  // A yard with no lawn shouldn't wait for a gauge.
  if chart.yard.lawns.is_empty() { return [] }
  gauge = Gauge(chart)
  chart.yard.lawns.map(lawn => search_lawn(lawn, gauge))
}

// What the recommendation chooses among. The earlier wins a full tie, so the anchors come first.
pub fn candidates(take anchors: List<Survey>, findings: [Finding]) -> List<Survey> {
  anchors + findings.filter_map(finding => finding.pick)
}

// Whether the survey is from one of the yard's anchors, or from a spot of the lawn that it names.
spec fn is_on_offer(survey: Survey, yard: Yard) -> Bool {
  match survey.mount {
    :anchor(name) => any anchor in yard.anchors { anchor.name == name and anchor.at == survey.at }
    :stake(name) => any lawn in yard.lawns { lawn.name == name and lawn.spots.has(survey.at) }
  }
}

// What the family relies on, stated of the yard itself and not of its brackets.
pub proof fn recommendation_is_safe(chart: Chart, surveys: [Survey]) {
  spec yard = chart.yard

  require surveys == candidates(measure(chart), find(chart))

  claim every survey in surveys { is_on_offer(survey, yard) and survey.is_true_to(yard) }
  claim if recommend(surveys, yard.reach, yard.sizes) returns some(choice) {
    choice.tether.is_safe_at(choice.survey.at, yard)
  }

  prove every survey in surveys, tether: Tether {
    if tether.fits(survey, yard.reach) { tether.is_safe_at(survey.at, yard) }
  } by {
    advice.fitting_is_safe(tether, survey, yard)
  }
}

// If any spot of any lawn works, a tether is recommended.
pub proof fn working_spot_is_not_missed(chart: Chart, findings: [Finding], surveys: [Survey]) {
  spec yard = chart.yard

  require findings == find(chart), surveys == candidates(measure(chart), findings)
  require any lawn in yard.lawns {
    any spot in lawn.spots { has_tether(spot, yard) }
  }

  claim recommend(surveys, yard.reach, yard.sizes) is not none

  prove every i, lawn in yard.lawns {
    every spot in lawn.spots {
      if has_tether(spot, yard) {
        findings[i].pick is some(pick)
          and surveys.has(pick)
          and any length: Int { advice.works(pick, yard.reach, length) }
      }
    }
  } by {
    pick_works(findings[i], lawn, spot, yard)
  }
}
