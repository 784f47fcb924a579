// A whole survey is too slow for each spot of a lawn. But a path goes on the same way after its
// first leg wherever it started, so the rest is worked out once for each node, and a spot only
// needs its own links.
part of survey

// The top of the farthest need's bracket, and the bottom of the nearest hazard's. `hazard` is none
// if none can be reached.
pub data Extremes { need: Int, hazard: Int? }

// The cost from each node to each need by the highs, and to the nearest hazard by the lows.
pub type Gauge {
  pub readonly chart: read Chart,
  to_needs: List<List<Int?>>,
  to_hazards: List<Int?>,
}

pub fn Gauge.new(chart: Chart) -> Gauge {
  first_hazard = chart.yard.needs.size
  hazard_nodes = List.filled_by(chart.yard.hazards.size, i => first_hazard + i)
  Gauge {
    chart,
    to_needs: List.filled_by(first_hazard, need => search.costs_to(chart.network, [need], :high)),
    to_hazards: search.costs_to(chart.network, hazard_nodes, :low),
  }
}

// Returns what a survey from this point would find, or none if a need is closed off from it.
pub fn Gauge.extremes(self, at: Point) -> Extremes? {
  links = links_from(:anchor(at), @chart.sites, @chart.yard.obstacles)
  var farthest = 0
  for costs in @to_needs {
    farthest = max(farthest, try search.cost_by(links, costs, :high))
  }

  Extremes { need: farthest, hazard: search.cost_by(links, @to_hazards, :low) }
}
