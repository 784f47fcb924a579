part of survey

spec fn are_extents(rectangles: [Rectangle], sites: [Site]) -> Bool {
  rectangles.size == sites.size and every node, site in sites {
    every leg: Leg {
      if site.receives(leg) { ends_in(leg, rectangles[node]) }
    }
  }
}

// The cost of taking this link from a stake and going on, if that can be done.
spec fn cost_by_step(link: Link, at: Point, costs: [Int?], bound: Bound, chart: Chart) -> Int? {
  if link.to >= costs.size { return none }
  if not is_step(link, :mount(at), chart.sites, chart.yard.obstacles) { return none }
  link.cost(bound) + try costs[link.to]
}

spec fn is_no_shortcut(
  link: Link,
  cost: Int?,
  at: Point,
  costs: [Int?],
  bound: Bound,
  chart: Chart,
) -> Bool {
  if cost_by_step(link, at, costs, bound, chart) is some(total) {
    is_within(cost, total)
  } else {
    true
  }
}

spec fn is_ruled_out(
  link: Link,
  limit: Limit,
  at: Point,
  costs: [Int?],
  bound: Bound,
  chart: Chart,
) -> Bool {
  total = cost_by_step(link, at, costs, bound, chart) else return true
  limit is :below(top) and top <= total
}

spec fn is_cost_of_step(cost: Int?, at: Point, costs: [Int?], bound: Bound, chart: Chart) -> Bool {
  any link: Link { cost_by_step(link, at, costs, bound, chart) == cost }
}

spec fn is_low_enough(cost: Int?, aim: Aim) -> Bool {
  aim is :settle_for(enough) and is_within(cost, enough)
}

// Whether it's the cost by some first step, is the least unless it's low enough, and is only none
// if there's no way.
spec fn is_cost_from(
  cost: Int?,
  aim: Aim,
  at: Point,
  costs: [Int?],
  bound: Bound,
  chart: Chart,
) -> Bool {
  (cost is none or is_cost_of_step(cost, at, costs, bound, chart))
    and (is_low_enough(cost, aim)
      or every link: Link { is_no_shortcut(link, cost, at, costs, bound, chart) })
}

// The trip to a place, from a stake that's added as the last site.
spec fn trip_from(at: Point, end: Int, chart: Chart) -> Trip {
  require is_goal_node(chart.yard, end)

  Trip {
    sites: chart.sites + [Site.mount(at)],
    obstacles: chart.yard.obstacles,
    start: chart.sites.size,
    end,
    origin: at,
    goal: goal_at(chart.yard, end),
  }
}

// No step leads to a stake, so a trip from one is a first step and then a walk in the chart.
proof fn trip_splits(links: [Link], at: Point, end: Int, chart: Chart) {
  require is_goal_node(chart.yard, end)
  claim trip_from(at, end, chart).is_made_by(links)
    == (links.size > 0
      and is_step(links[0], :mount(at), chart.sites, chart.yard.obstacles)
      and is_walk(chart.network, links[0].to, links[1..], end))
}

// The least cost is a limit on the taut paths to each end.
proof fn bounds_taut_paths(
  cost: Int?,
  at: Point,
  costs: [Int?],
  ends: [Int],
  end: Int,
  bound: Bound,
  chart: Chart,
) {
  require is_goal_node(chart.yard, end), ends.has(end)
  require are_costs_to(costs, chart.network, ends, bound),
    is_cost_from(cost, :least, at, costs, bound, chart)
  claim every path: List<Link> {
    if is_taut(path, at, goal_at(chart.yard, end), chart.yard.obstacles) {
      is_within(cost, total_cost(path, bound))
    }
  } by {
    trip = trip_from(at, end, chart)
    taut_is_walk(trip, path)
    walk = trip.walk_for(path)
    trip_splits(walk, at, end, chart)
    search.cost_is_least(costs, chart.network, walk[0].to, ends, bound)
    prove is_no_shortcut(walk[0], cost, at, costs, bound, chart)
    prove total_cost(walk, bound) == walk[0].cost(bound) + total_cost(walk[1..], bound)
  }
}

spec fn has_taut_path(cost: Int, at: Point, ends: [Int], bound: Bound, yard: Yard) -> Bool {
  any end in 0..goal_count(yard) {
    ends.has(end) and any path: List<Link> {
      is_taut(path, at, goal_at(yard, end), yard.obstacles) and total_cost(path, bound) == cost
    }
  }
}

// And it's the cost of one of them.
proof fn finds_taut_path(
  cost: Int,
  at: Point,
  costs: [Int?],
  ends: [Int],
  bound: Bound,
  chart: Chart,
) {
  require every end in ends { is_goal_node(chart.yard, end) }
  require are_costs_to(costs, chart.network, ends, bound),
    is_cost_of_step(cost, at, costs, bound, chart)
  claim has_taut_path(cost, at, ends, bound, chart.yard)

  prove every link: Link {
    if cost_by_step(link, at, costs, bound, chart) == cost {
      has_taut_path(cost, at, ends, bound, chart.yard)
    }
  } by {
    search.cost_is_least(costs, chart.network, link.to, ends, bound)
    prove every rest: List<Link> {
      if rest.size < chart.network.size
          and leads_to_any(chart.network, link.to, rest, ends)
          and link.cost(bound) + total_cost(rest, bound) == cost {
        has_taut_path(cost, at, ends, bound, chart.yard)
      }
    } by {
      (path, end) = ([link] + rest, node_after(link.to, rest, rest.size))
      trip_splits(path, at, end, chart)
      walk_is_taut(trip_from(at, end, chart), path)
    }
  }
}

proof fn gauges_need(cost: Int?, enough: Int, index: Int, costs: [Int?], at: Point, chart: Chart) {
  spec yard = chart.yard

  require 0 <= index < yard.needs.size
  require are_costs_to(costs, chart.network, [need_node(index)], :high),
    is_cost_from(cost, :settle_for(enough), at, costs, :high, chart)

  claim every path: List<Link> {
    if is_taut(path, at, :need(yard.needs[index].at), yard.obstacles) {
      is_within(cost, max(enough, total_cost(path, :high)))
    }
  }

  claim if cost is some(least) { has_path_within(yard, at, yard.needs[index].at, least) }

  if not is_within(cost, enough) {
    bounds_taut_paths(cost, at, costs, [need_node(index)], need_node(index), :high, chart)
  }

  if cost is some(least) {
    finds_taut_path(least, at, costs, [need_node(index)], :high, chart)
  }
}

proof fn gauges_hazards(cost: Int?, costs: [Int?], at: Point, chart: Chart) {
  spec yard = chart.yard
  spec ends = nodes_of_hazards(yard)

  require are_costs_to(costs, chart.network, ends, :low),
    is_cost_from(cost, :least, at, costs, :low, chart)

  claim is_nearest_hazard(cost, yard, at)

  prove every i, hazard in yard.hazards {
    every path: List<Link> {
      if is_taut(path, at, :hazard(hazard.outline), yard.obstacles) {
        is_within(cost, total_cost(path, :low))
      }
    }
  } by {
    bounds_taut_paths(cost, at, costs, ends, hazard_node(yard, i), :low, chart)
  }

  if cost is some(least) { finds_taut_path(least, at, costs, ends, :low, chart) }
}
