// A whole survey is too slow for each spot of a lawn. But a path goes on the same way after its
// first leg wherever it started, so the rest is worked out once for each node, and a spot only
// needs its best first leg.
part of survey

// The top of the farthest need's bracket, and the bottom of the nearest hazard's. `hazard` is none
// if none can be reached.
pub data Extremes { need: Int, hazard: Int? }

fn Site.extent(self) -> Rectangle {
  claim every leg: Leg {
    if @receives(leg) { ends_in(leg, result) }
  }

  match self {
    :bend(bend) => Rectangle.between(bend.at, bend.at)
    :need(at) | :mount(at) => Rectangle.between(at, at)
    :hazard(target) => target.extent()
  }
}

// The cost from each node to each need by the highs, and to the nearest hazard by the lows.
pub type Gauge {
  pub readonly chart: read Chart,
  to_needs: List<List<Int?>>,
  to_hazards: List<Int?>,
  extents: List<Rectangle>,
}
  claim are_extents(@extents, @chart.sites)
  claim @to_needs.size == @chart.yard.needs.size
  claim every need, costs in @to_needs { are_costs_to(costs, @chart.network, [need], :high) }
  claim are_costs_to(@to_hazards, @chart.network, nodes_of_hazards(@chart.yard), :low)

pub fn Gauge.new(chart: Chart) -> Gauge {
  claim result.chart == chart

  yard = chart.yard
  hazard_nodes = List.filled_by(yard.hazards.size, i => hazard_node(yard, i))
  Gauge {
    chart,
    to_needs: List.filled_by(yard.needs.size, i => {
      search.costs_to(chart.network, [need_node(i)], :high)
    }),
    to_hazards: search.costs_to(chart.network, hazard_nodes, :low),
    extents: chart.sites.map(site => site.extent()),
  }
}

// The least cost of a first leg and the way on from its end, given the cost from each node. Returns
// the limit if nothing costs less, and stops at any cost that's no more than `enough`. Most of the
// time would go on whether legs are clear, so that's only asked of one that would be the best so
// far.
fn Gauge.cost_up_to(
  self,
  limit: Int?,
  enough: Int?,
  at: Point,
  costs: [Int?],
  bound: Bound,
) -> Int? {
  require costs.size == @extents.size
  claim result == limit or is_cost_of_step(result, at, costs, bound, @chart)
  claim is_low_enough(result, enough)
    or every link: Link { is_no_shortcut(link, result, at, costs, bound, @chart) }

  var least = limit, suspect: Size = 0
  for to, cost in costs {
    invariant every link: Link {
      if link.to < to { is_no_shortcut(link, least, at, costs, bound, @chart) }
    }

    rest = cost else continue
    if least is some(known) and extents.is_beyond(@extents[to], at, known - rest) { continue }

    legs = legs_between(:mount(at), @chart.sites[to])
    for index, leg in legs {
      invariant least == limit or is_cost_of_step(least, at, costs, bound, @chart)
      invariant every link: Link {
        if link.to < to or (link.to == to and legs[..index].has(link.leg)) {
          is_no_shortcut(link, least, at, costs, bound, @chart)
        }
      }

      proof geometry.has_one_measure(leg)
      total = Link { to, leg, length: leg.length() }.cost(bound) + rest
      if least is some(known) and known <= total { continue }
      if not ground.is_clear(leg, @chart.yard.obstacles, edit suspect) { continue }
      least = total
      if enough is some(most) and total <= most { return least }
    }
  }

  least
}

// A lawn's next spot is nearly always a neighbor, which is less than this many thousandths away.
const guess_margin = 3 * per_unit / 2

// A good guess rules out nearly every leg from the start, and a bad one costs a second search.
fn Gauge.cost_from(
  self,
  guess: Int?,
  enough: Int?,
  at: Point,
  costs: [Int?],
  bound: Bound,
) -> Int? {
  require costs.size == @extents.size
  claim is_cost_from(result, enough, at, costs, bound, @chart)

  if guess is some(near) {
    limit = near + guess_margin
    cost = @cost_up_to(limit, enough, at, costs, bound)
    if cost != limit { return cost }
  }

  @cost_up_to(none, enough, at, costs, bound)
}

// The costs that were last found. They change how long the next spot takes, but never its answer.
pub type Guesses { needs: List<Int?>, hazard: Int? }

pub fn Guesses.new(yard: Yard) -> Guesses {
  Guesses { needs: List.filled<Int?>(yard.needs.size, none), hazard: none }
}

// Returns what a survey from this point would find, or none if a need is closed off from it.
pub fn Gauge.extremes(self, at: Point, edit guesses: Guesses) -> Extremes? {
  spec yard = @chart.yard
  claim match result {
    some(found) =>
      is_farthest_need(found.need, yard, at) and is_nearest_hazard(found.hazard, yard, at)
    none => has_need_closed_off(yard, at)
  }

  var farthest = 0
  for index, costs in @to_needs {
    invariant farthest >= 0
      and every need in yard.needs[..index] { has_path_within(yard, at, need.at, farthest) }
    invariant farthest == 0 or not has_needs_within(yard, at, farthest - 1)

    // Only the farthest need counts, so any way that's no longer than that will do.
    cost = @cost_from(guesses.needs[index], farthest, at, costs, :high)
    guesses.needs[index] = cost
    proof gauges_need(cost, farthest, index, costs, at, @chart)
    farthest = max(farthest, try cost)
  }

  hazard = @cost_from(guesses.hazard, none, at, @to_hazards, :low)
  guesses.hazard = hazard
  proof gauges_hazards(hazard, @to_hazards, at, @chart)
  Extremes { need: farthest, hazard }
}
