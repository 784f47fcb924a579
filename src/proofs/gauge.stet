part of survey

spec fn nodes_of_hazards(yard: Yard) -> [Int] {
  claim every node: Int {
    result.has(node) == (yard.needs.size <= node < yard.needs.size + yard.hazards.size)
  }

  nodes = range_list(yard.needs.size, yard.needs.size + yard.hazards.size)
  prove every node in yard.needs.size..yard.needs.size + yard.hazards.size {
    nodes[node - yard.needs.size] == node
  }

  nodes
}

spec fn are_links_from(links: [Link], at: Point, chart: Chart) -> Bool {
  every link: Link {
    links.has(link) == is_step(link, :anchor(at), chart.sites, chart.yard.obstacles)
  }
}

// The trip to a place, from a stake that's added to the network as its last node.
spec fn trip_from(at: Point, links: List<Link>, end: Int, chart: Chart) -> Trip {
  require 0 <= end < chart.yard.needs.size + chart.yard.hazards.size

  Trip {
    network: chart.network + [links],
    sites: chart.sites + [Site.anchor(at)],
    obstacles: chart.yard.obstacles,
    start: chart.network.size,
    end,
    anchor: at,
    goal: goal_at(chart.yard, end),
  }
}

// The least cost of a walk to the ends is a limit on taut paths, and walks to them are taut.
proof fn bounds_taut_paths(cost: Int?, trip: Trip, ends: [Int], bound: Bound) {
  require trip.is_mapped(), ends.has(trip.end)
  require search.is_least_cost(cost, trip.network, trip.start, ends, bound)
  claim every path: List<Link> {
    if is_taut(path, trip.anchor, trip.goal, trip.obstacles) {
      is_within(cost, total_cost(path, bound))
    }
  } by {
    taut_is_walk(trip, path)
  }
}

proof fn gauges_need(
  cost: Int?,
  index: Int,
  costs: [Int?],
  links: List<Link>,
  at: Point,
  chart: Chart,
) {
  spec yard = chart.yard

  require 0 <= index < yard.needs.size, are_links_from(links, at, chart)
  require are_costs_to(costs, chart.network, [index], :high), is_cost_by(cost, links, costs, :high)

  claim every path: List<Link> {
    if is_taut(path, at, :need(yard.needs[index].at), yard.obstacles) {
      is_within(cost, total_cost(path, :high))
    }
  }

  claim if cost is some(least) { has_path_within(yard, at, yard.needs[index].at, least) }

  trip = trip_from(at, links, index, chart)
  search.cost_by_is_least(cost, links, costs, chart.network, [index], :high)
  bounds_taut_paths(cost, trip, [index], :high)
  prove every walk: List<Link> {
    if leads_to_any(trip.network, trip.start, walk, [index]) {
      is_taut(walk, at, trip.goal, trip.obstacles)
    }
  } by {
    walk_is_taut(trip, walk)
  }
}

proof fn gauges_hazards(cost: Int?, costs: [Int?], links: List<Link>, at: Point, chart: Chart) {
  spec yard = chart.yard
  spec ends = nodes_of_hazards(yard)

  require are_links_from(links, at, chart)
  require are_costs_to(costs, chart.network, ends, :low), is_cost_by(cost, links, costs, :low)

  claim is_nearest_hazard(cost, yard, at)

  search.cost_by_is_least(cost, links, costs, chart.network, ends, :low)
  prove every i, hazard in yard.hazards {
    every path: List<Link> {
      if is_taut(path, at, :hazard(hazard.outline), yard.obstacles) {
        is_within(cost, total_cost(path, :low))
      }
    }
  } by {
    bounds_taut_paths(cost, trip_from(at, links, yard.needs.size + i, chart), ends, :low)
  }

  prove every walk: List<Link> {
    if leads_to_any(chart.network + [links], chart.network.size, walk, ends) {
      any hazard in yard.hazards { is_taut(walk, at, :hazard(hazard.outline), yard.obstacles) }
    }
  } by {
    end = node_after(chart.network.size, walk, walk.size)
    walk_is_taut(trip_from(at, links, end, chart), walk)
  }
}
