// A whole survey is too slow for each spot of a lawn. But a path goes on the same way after its
// first leg wherever it started, so the rest is worked out once for each node, and a spot only
// needs its best first leg.
part of survey

// The top of the farthest need's bracket, and the bottom of the nearest hazard's. `hazard` is none
// if none can be reached.
pub data Extremes { need: Int, hazard: Int? }

fn Site.extent(self) -> Rectangle {
  claim every leg: Leg {
    if @receives(leg) { ends_in(leg, result) }
  }

  match self {
    :bend(bend) => Rectangle.between(bend.at, bend.at)
    :need(at) | :mount(at) => Rectangle.between(at, at)
    :hazard(target) => target.extent()
  }
}

// The cost from each node to each need by the highs, and to the nearest hazard by the lows.
pub type Gauge {
  pub readonly chart: read Chart,
  to_needs: List<List<Int?>>,
  to_hazards: List<Int?>,
  extents: List<Rectangle>,
}
  claim are_extents(@extents, @chart.sites)
  claim @to_needs.size == @chart.yard.needs.size
  claim every need, costs in @to_needs { are_costs_to(costs, @chart.network, [need], :high) }
  claim are_costs_to(@to_hazards, @chart.network, nodes_of_hazards(@chart.yard), :low)

pub fn Gauge.new(chart: Chart) -> Gauge {
  claim result.chart == chart

  yard = chart.yard
  hazard_nodes = List.filled_by(yard.hazards.size, i => hazard_node(yard, i))
  Gauge {
    chart,
    to_needs: List.filled_by(yard.needs.size, i => {
      search.costs_to(chart.network, [need_node(i)], :high)
    }),
    to_hazards: search.costs_to(chart.network, hazard_nodes, :low),
    extents: chart.sites.map(site => site.extent()),
  }
}

// Which costs a search looks at. The lower its limit, the more legs it rules out at a glance.
type Limit = unlimited | below(Int)

// What a search is after. With `settle_for`, it stops at the first cost that's no more than that,
// and only goes on to the least if there's none.
type Aim = least | settle_for(Int)

// The cost of a first leg and the way on from its end, given the cost from each node. Returns none
// if no way is below the limit. Most of the time would go on whether legs are clear, so that's only
// asked of one that would be the best so far.
fn Gauge.cost_below(self, limit: Limit, aim: Aim, at: Point, costs: [Int?], bound: Bound) -> Int? {
  require costs.size == @extents.size
  claim match result {
    some(cost) => is_cost_from(cost, aim, at, costs, bound, @chart)
    none => every link: Link { is_ruled_out(link, limit, at, costs, bound, @chart) }
  }

  var best: Int? = none, to_beat = limit, suspect: Size = 0
  for to, cost in costs {
    invariant to_beat == if best is some(known) { :below(known) } else { limit }
    invariant every link: Link {
      if link.to < to { is_ruled_out(link, to_beat, at, costs, bound, @chart) }
    }

    rest = cost else continue
    if to_beat is :below(top) and extents.is_beyond(@extents[to], at, top - rest) { continue }

    legs = legs_between(:mount(at), @chart.sites[to])
    for index, leg in legs {
      invariant best is none or is_cost_of_step(best, at, costs, bound, @chart)
      invariant every link: Link {
        if link.to < to or (link.to == to and legs[..index].has(link.leg)) {
          is_ruled_out(link, to_beat, at, costs, bound, @chart)
        }
      }

      proof geometry.has_one_measure(leg)
      total = Link { to, leg, length: leg.length() }.cost(bound) + rest
      if to_beat is :below(top) and total >= top { continue }
      if not ground.is_clear(leg, @chart.yard.obstacles, edit suspect) { continue }
      if aim is :settle_for(enough) and total <= enough { return total }
      best = total
      to_beat = :below(total)
    }
  }

  best
}

// Returns none if there's no way. A good guess rules out nearly every leg from the start. If the
// cost isn't below the guess, even by being equal to it, that search finds nothing and a second one
// is needed.
fn Gauge.cost_from(self, guess: Limit, aim: Aim, at: Point, costs: [Int?], bound: Bound) -> Int? {
  require costs.size == @extents.size
  claim is_cost_from(result, aim, at, costs, bound, @chart)

  // Passing `guess` itself is 4% slower, since the search's loops then keep testing its case.
  if guess is :below(top) and @cost_below(:below(top), aim, at, costs, bound) is some(cost) {
    return cost
  }

  @cost_below(:unlimited, aim, at, costs, bound)
}

// A lawn's next spot is nearly always a neighbor, which is less than this many thousandths away.
const neighbor_distance = 3 * per_unit / 2

fn guess_after(cost: Int?) -> Limit {
  if cost is some(last) { :below(last + neighbor_distance) } else { :unlimited }
}

// The limits to try first at the next spot. They change how long it takes, but never its answer.
pub type Guesses { needs: List<Limit>, hazard: Limit }

pub fn Guesses.new(yard: Yard) -> Guesses {
  Guesses { needs: List.filled(yard.needs.size, Limit.unlimited), hazard: :unlimited }
}

// Returns what a survey from this point would find, or none if a need is closed off from it.
pub fn Gauge.extremes(self, at: Point, edit guesses: Guesses) -> Extremes? {
  spec yard = @chart.yard
  claim match result {
    some(found) =>
      is_farthest_need(found.need, yard, at) and is_nearest_hazard(found.hazard, yard, at)
    none => has_need_closed_off(yard, at)
  }

  var farthest = 0
  for index, costs in @to_needs {
    invariant farthest >= 0
      and every need in yard.needs[..index] { has_path_within(yard, at, need.at, farthest) }

    // No shorter distance would do for every need.
    invariant farthest == 0 or not has_needs_within(yard, at, farthest - 1)

    // Only the farthest need counts, so any way that's no longer than that will do.
    cost = @cost_from(guesses.needs[index], :settle_for(farthest), at, costs, :high)
    guesses.needs[index] = guess_after(cost)
    proof gauges_need(cost, farthest, index, costs, at, @chart)
    farthest = max(farthest, try cost)
  }

  hazard = @cost_from(guesses.hazard, :least, at, @to_hazards, :low)
  guesses.hazard = guess_after(hazard)
  proof gauges_hazards(hazard, @to_hazards, at, @chart)
  Extremes { need: farthest, hazard }
}
