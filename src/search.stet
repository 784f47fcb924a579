// Shortest routes through a network of legs.
import ./geometry { Leg }
import ./lengths { Bracket }

part proofs/search

// A one-way step. In a network, `network[node]` lists the links that leave that node.
pub data Link { to: Size, leg: Leg, length: Bracket }

// Which end of each link's bracket a search adds up. Two routes can be too close to tell apart, so
// the least total of the lows and the least total of the highs may belong to different routes.
pub type Bound = low | high

pub fn Link.cost(self, bound: Bound) -> Int {
  match bound {
    :low => @length.low
    :high => @length.high
  }
}

pub data Route { links: List<Link>, total: Int }

// Where a walk from `start` is after some of its links.
pub spec fn node_after(start: Int, links: [Link], count: Int) -> Int {
  if 0 < count <= links.size { links[count - 1].to } else { start }
}

// Whether the links lead from `start` to `end`, each leaving the node that the last one came to.
pub spec fn is_walk(network: [List<Link>], start: Int, links: [Link], end: Int) -> Bool {
  node_after(start, links, links.size) == end and every i in 0..links.size {
    0 <= node_after(start, links, i) < network.size
      and network[node_after(start, links, i)].has(links[i])
  }
}

// This doesn't call `Link.cost`, so that a slip there can't change the claims too.
pub spec fn total_cost(links: [Link], bound: Bound) -> Int {
  links.sum(link => if bound is :low { link.length.low } else { link.length.high })
}

// Whether each route is a walk to its node, with the right total.
pub spec fn are_real(routes: [Route?], network: [List<Link>], start: Int, bound: Bound) -> Bool {
  every node, found in routes {
    if found is some(route) {
      is_walk(network, start, route.links, node) and route.total == total_cost(route.links, bound)
    }
  }
}

pub spec fn arrives_within(routes: [Route?], node: Int, total: Int) -> Bool {
  0 <= node < routes.size and routes[node] is some(route) and route.total <= total
}

// The open node with the shortest route.
fn nearest(routes: [Route?], is_open: [Bool]) -> Size? {
  require is_open.size == routes.size
  claim if result is some(node) { node < routes.size and routes[node] is not none }
  claim if result is none {
    every node in 0..routes.size { not is_open[node] or routes[node] is none }
  }

  var best: Size? = none, least = 0
  for node, found in routes {
    if is_open[node] and found is some(route) and (best is none or route.total < least) {
      best = node
      least = route.total
    }
  }

  best
}

// Returns the shortest route from `start` to each node that has one, by Dijkstra's algorithm.
pub fn shortest_routes(network: [List<Link>], start: Size, bound: Bound) -> List<Route?> {
  require start < network.size
  claim result.size == network.size and are_real(result, network, start, bound)
  claim every links: List<Link>, end: Int {
    if is_walk(network, start, links, end) { arrives_within(result, end, total_cost(links, bound)) }
  } by {
    no_walk_is_shorter(result, network, start, links, end, bound)
  }

  var routes = List.filled<Route?>(network.size, none)
  var is_open = List.filled(network.size, false)
  routes[start] = Route { links: [], total: 0 }
  is_open[start] = true

  while nearest(routes, is_open) is some(node) {
    invariant arrives_within(routes, start, 0) and are_real(routes, network, start, bound)
    invariant every other in 0..network.size {
      is_open[other] or is_settled(routes, other, network[other], bound)
    }

    is_open[node] = false
    so_far = routes[node] else panic("an open node has a route")
    for index, link in network[node] {
      invariant every other in 0..network.size {
        other == node or is_open[other] or is_settled(routes, other, network[other], bound)
      }

      invariant routes[node] is some(same) and same.total == so_far.total
      invariant is_settled(routes, node, network[node][..index], bound)

      total = so_far.total + link.cost(bound)
      if routes[link.to] is some(known) and known.total <= total { continue }
      proof walk_extends(network, start, so_far.links, node, link, bound)
      routes[link.to] = Route { links: so_far.links + [link], total }
      is_open[link.to] = true
    }
  }

  routes
}

pub spec fn leads_to_any(network: [List<Link>], start: Int, links: [Link], ends: [Int]) -> Bool {
  end = node_after(start, links, links.size)
  ends.has(end) and is_walk(network, start, links, end)
}

// Whether no walk to one of the ends costs less, one costs just that, and the cost is only none if
// there's no such walk.
pub spec fn is_least_cost(
  cost: Int?,
  network: [List<Link>],
  start: Int,
  ends: [Int],
  bound: Bound,
) -> Bool {
  is_real_cost(cost, network, start, ends, bound, network.size) and every links: List<Link> {
    if leads_to_any(network, start, links, ends) { is_within(cost, total_cost(links, bound)) }
  }
}

pub spec fn is_within(cost: Int?, total: Int) -> Bool { cost is some(least) and least <= total }

// The least cost of taking one of these links and going on from there, given the cost from each
// node.
fn cost_by(links: [Link], costs: [Int?], bound: Bound) -> Int? {
  claim is_cost_by(result, links, costs, bound)

  var least: Int? = none
  for link in links {
    rest = costs[link.to] else continue
    total = link.cost(bound) + rest
    if least is some(known) and known <= total { continue }
    least = total
  }

  least
}

// Given the costs by routes of some number of links, returns those by routes of up to one more.
fn one_link_farther(costs: [Int?], network: [List<Link>], ends: [Int], bound: Bound) -> List<Int?> {
  claim follow_from(result, costs, network, ends, bound)

  var next = network.map(links => cost_by(links, costs, bound))
  for end in ends { next[end] = 0 }
  next
}

// Returns the cost from each node to the nearest of `ends`, if it has a route to one. This is the
// Bellman-Ford algorithm, which can work back from the ends without reversing the links.
pub fn costs_to(network: [List<Link>], ends: [Int], bound: Bound) -> List<Int?> {
  claim are_costs_to(result, network, ends, bound)

  var costs = List.filled<Int?>(network.size, none)
  for round in 0..=network.size {
    // Each cost so far is that of a walk with fewer links than there have been rounds.
    invariant are_real_costs(costs, network, ends, bound, round)

    next = one_link_farther(costs, network, ends, bound)
    if next == costs { return costs }
    proof next_are_real(next, costs, network, ends, bound, round)
    costs = next
  }

  panic("a shortest route has fewer links than there are nodes")
}
