// A whole survey is too slow for each spot of a lawn. But a path goes on the same way after its
// first leg wherever it started, so the rest is worked out once for each node, and a spot only
// needs its own links.
part of survey

// The top of the farthest need's bracket, and the bottom of the nearest hazard's. `hazard` is none
// if none can be reached.
pub data Extremes { need: Int, hazard: Int? }

// Whether a taut path leads to each need, and is no longer than `distance` by its bracket's top.
pub spec fn has_needs_within(yard: Yard, start: Point, distance: Int) -> Bool {
  every need in yard.needs { has_path_within(yard, start, need.at, distance) }
}

spec fn has_path_within(yard: Yard, start: Point, end: Point, distance: Int) -> Bool {
  any path: List<Link> {
    is_taut(path, start, :need(end), yard.obstacles) and total_cost(path, :high) <= distance
  }
}

// Whether no taut path to a hazard is shorter than `distance`, even by its bracket's bottom.
pub spec fn has_hazards_beyond(yard: Yard, start: Point, distance: Int) -> Bool {
  every hazard in yard.hazards {
    every path: List<Link> {
      if is_taut(path, start, :hazard(hazard.outline), yard.obstacles) {
        distance <= total_cost(path, :low)
      }
    }
  }
}

pub spec fn is_cut_off(yard: Yard, start: Point) -> Bool {
  any need in yard.needs {
    every path: List<Link> { not is_taut(path, start, :need(need.at), yard.obstacles) }
  }
}

pub spec fn has_no_way_to_hazards(yard: Yard, start: Point) -> Bool {
  every hazard in yard.hazards {
    every path: List<Link> {
      not is_taut(path, start, :hazard(hazard.outline), yard.obstacles)
    }
  }
}

pub spec fn is_nearest_hazard(distance: Int?, yard: Yard, start: Point) -> Bool {
  nearest = distance else return has_no_way_to_hazards(yard, start)
  has_hazards_beyond(yard, start, nearest) and not has_hazards_beyond(yard, start, nearest + 1)
}

pub spec fn is_farthest_need(distance: Int, yard: Yard, start: Point) -> Bool {
  has_needs_within(yard, start, distance)
    and (distance == 0 or (distance > 0 and not has_needs_within(yard, start, distance - 1)))
}

// The cost from each node to each need by the highs, and to the nearest hazard by the lows.
pub type Gauge {
  pub readonly chart: read Chart,
  to_needs: List<List<Int?>>,
  to_hazards: List<Int?>,
}
  claim @to_needs.size == @chart.yard.needs.size
  claim every need, costs in @to_needs { are_costs_to(costs, @chart.network, [need], :high) }
  claim are_costs_to(@to_hazards, @chart.network, nodes_of_hazards(@chart.yard), :low)

pub fn Gauge.new(chart: Chart) -> Gauge {
  claim result.chart == chart

  first_hazard = chart.yard.needs.size
  hazard_nodes = List.filled_by(chart.yard.hazards.size, i => first_hazard + i)
  Gauge {
    chart,
    to_needs: List.filled_by(first_hazard, need => search.costs_to(chart.network, [need], :high)),
    to_hazards: search.costs_to(chart.network, hazard_nodes, :low),
  }
}

// Returns what a survey from this point would find, or none if a need is closed off from it.
pub fn Gauge.extremes(self, at: Point) -> Extremes? {
  spec yard = @chart.yard
  claim match result {
    some(found) =>
      is_farthest_need(found.need, yard, at) and is_nearest_hazard(found.hazard, yard, at)
    none => is_cut_off(yard, at)
  }

  links = links_from(:anchor(at), @chart.sites, @chart.yard.obstacles)
  var farthest = 0
  for index, costs in @to_needs {
    invariant farthest >= 0
      and every need in yard.needs[..index] { has_path_within(yard, at, need.at, farthest) }
    invariant farthest == 0 or not has_needs_within(yard, at, farthest - 1)

    cost = search.cost_by(links, costs, :high)
    proof gauges_need(cost, index, costs, links, at, @chart)
    farthest = max(farthest, try cost)
  }

  hazard = search.cost_by(links, @to_hazards, :low)
  proof gauges_hazards(hazard, @to_hazards, links, at, @chart)
  Extremes { need: farthest, hazard }
}
