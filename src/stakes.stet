// Finds the best spot for a stake on each lawn.
import ./advice
import ./geometry { Point }
import ./lawns { Lawn }
import ./lengths { per_unit }
import ./survey { Chart, Gauge, Survey, measure_stake }
import ./yard { Place }

// A spot that can get to every need, and the shortest tether that does. `room` is what that tether
// leaves before the nearest hazard, in thousandths. It's none if no hazard can be reached.
data Standing { at: Point, length: Int, room: Int? }

fn standing_at(at: Point, gauge: Gauge) -> Standing? {
  extremes = try gauge.extremes(at)
  length = advice.length_for(extremes.need)
  stretch = (length + gauge.chart.yard.reach) * per_unit
  Standing { at, length, room: extremes.hazard.map(nearest => nearest - stretch) }
}

fn Standing.works(self) -> Bool {
  if @room is some(room) { room > 0 } else { true }
}

// The least rank is the best. Room is first compared in whole units, since a hair's more room isn't
// worth a far longer tether. It's rounded up, so a spot that works is ahead of all that don't.
fn Standing.rank(self) -> (Bool, Int, Int, Int, Int, Int) {
  room = @room else return (false, 0, @length, 0, @at.x, @at.y)
  (true, -room.ceil_div(per_unit), @length, -room, @at.x, @at.y)
}

// `working` of the lawn's `spots` work. `pick` is none if no spot can get to every need.
pub data Finding { lawn: Text, spots: Int, working: Int, pick: Survey? }

fn search_lawn(lawn: Lawn, gauge: Gauge) -> Finding {
  standings = lawn.spots.filter_map(at => standing_at(at, gauge))
  best = standings.min_by(standing => standing.rank())
  Finding {
    lawn: lawn.name,
    spots: lawn.spots.size,
    working: standings.count(standing => standing.works()),
    pick: best.map(spot => measure_stake(gauge.chart, Place { name: lawn.name, at: spot.at })),
  }
}

// Returns a finding for each lawn.
pub fn find(chart: Chart) -> List<Finding> {
  // A yard with no lawn shouldn't wait for a gauge.
  if chart.yard.lawns.is_empty() { return [] }
  gauge = Gauge(chart)
  chart.yard.lawns.map(lawn => search_lawn(lawn, gauge))
}

// What the recommendation chooses among. The earlier wins a full tie, so the anchors come first.
pub fn candidates(take anchors: List<Survey>, findings: [Finding]) -> List<Survey> {
  anchors + findings.filter_map(finding => finding.pick)
}
