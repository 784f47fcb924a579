part of search

// Whether none of these links from a node would improve on the route to where it leads.
spec fn is_settled(routes: [Route?], node: Int, links: [Link], bound: Bound) -> Bool {
  if 0 <= node < routes.size and routes[node] is some(route) {
    every link in links {
      arrives_within(routes, link.to, route.total + link.cost(bound))
    }
  } else {
    true
  }
}

proof fn walk_extends(
  network: [List<Link>],
  start: Int,
  links: [Link],
  node: Int,
  link: Link,
  bound: Bound,
) {
  require is_walk(network, start, links, node), 0 <= node < network.size, network[node].has(link)
  claim is_walk(network, start, links + [link], link.to)
  claim total_cost(links + [link], bound) == total_cost(links, bound) + link.cost(bound)
}

proof fn no_walk_is_shorter(
  routes: [Route?],
  network: [List<Link>],
  start: Int,
  links: [Link],
  end: Int,
  bound: Bound,
) {
  require arrives_within(routes, start, 0)
  require every node in 0..network.size { is_settled(routes, node, network[node], bound) }
  claim if is_walk(network, start, links, end) {
    arrives_within(routes, end, total_cost(links, bound))
  }

  decreases links.size

  if links.size > 0 and is_walk(network, start, links, end) {
    last = links.size - 1
    node = node_after(start, links, last)

    no_walk_is_shorter(routes, network, start, links[..last], node, bound)
  }
}

// Whether some walk to an end, of fewer than `limit` links, has just this cost.
spec fn is_real_cost(
  cost: Int?,
  network: [List<Link>],
  start: Int,
  ends: [Int],
  bound: Bound,
  limit: Int,
) -> Bool {
  opaque
  total = cost else return true
  any links: List<Link> {
    links.size < limit
      and leads_to_any(network, start, links, ends)
      and total_cost(links, bound) == total
  }
}

spec fn are_real_costs(
  costs: [Int?],
  network: [List<Link>],
  ends: [Int],
  bound: Bound,
  limit: Int,
) -> Bool {
  every node, cost in costs { is_real_cost(cost, network, node, ends, bound, limit) }
}

// Whether none of these links would improve on the cost.
spec fn has_no_shortcut(cost: Int?, links: [Link], costs: [Int?], bound: Bound) -> Bool {
  every link in links {
    link.to < costs.size
      and if costs[link.to] is some(rest) { is_within(cost, link.cost(bound) + rest) } else { true }
  }
}

spec fn is_cost_by(cost: Int?, links: [Link], costs: [Int?], bound: Bound) -> Bool {
  has_no_shortcut(cost, links, costs, bound)
    and if cost is some(total) {
      any link in links {
        costs[link.to] is some(rest) and total == link.cost(bound) + rest
      }
    } else {
      true
    }
}

spec fn follow_from(
  next: [Int?],
  costs: [Int?],
  network: [List<Link>],
  ends: [Int],
  bound: Bound,
) -> Bool {
  next.size == network.size
    and every end in ends { 0 <= end < network.size }
    and every node, cost in next {
      if ends.has(node) { cost == 0 } else { is_cost_by(cost, network[node], costs, bound) }
    }
}

// Whether every cost is real, and can't be improved. `cost_is_least` shows that that's enough.
pub spec fn are_costs_to(costs: [Int?], network: [List<Link>], ends: [Int], bound: Bound) -> Bool {
  opaque
  follow_from(costs, costs, network, ends, bound)
    and are_real_costs(costs, network, ends, bound, network.size)
}

proof fn cost_by_is_real(
  cost: Int?,
  network: [List<Link>],
  node: Int,
  costs: [Int?],
  ends: [Int],
  bound: Bound,
  limit: Int,
) {
  require 0 <= node < network.size, is_cost_by(cost, network[node], costs, bound)
  require are_real_costs(costs, network, ends, bound, limit), limit <= Size.max_items()
  claim is_real_cost(cost, network, node, ends, bound, limit + 1)

  prove every link in network[node], rest: List<Link> {
    if leads_to_any(network, link.to, rest, ends) {
      leads_to_any(network, node, [link] + rest, ends)
        and total_cost([link] + rest, bound) == link.cost(bound) + total_cost(rest, bound)
    }
  }
}

proof fn next_are_real(
  next: [Int?],
  costs: [Int?],
  network: [List<Link>],
  ends: [Int],
  bound: Bound,
  limit: Int,
) {
  require follow_from(next, costs, network, ends, bound)
  require are_real_costs(costs, network, ends, bound, limit), 0 <= limit <= Size.max_items()
  claim are_real_costs(next, network, ends, bound, limit + 1)

  prove every node, cost in next { is_real_cost(cost, network, node, ends, bound, limit + 1) } by {
    if ends.has(node) {
      prove leads_to_any(network, node, [], ends) and total_cost([], bound) == 0
    } else {
      cost_by_is_real(cost, network, node, costs, ends, bound, limit)
    }
  }
}

proof fn no_walk_costs_less(
  costs: [Int?],
  network: [List<Link>],
  start: Int,
  links: [Link],
  ends: [Int],
  bound: Bound,
) {
  require follow_from(costs, costs, network, ends, bound), leads_to_any(network, start, links, ends)
  claim 0 <= start < costs.size and is_within(costs[start], total_cost(links, bound))

  decreases links.size

  if links.size > 0 {
    no_walk_costs_less(costs, network, links[0].to, links[1..], ends, bound)
  }
}

pub proof fn cost_is_least(
  costs: [Int?],
  network: [List<Link>],
  node: Int,
  ends: [Int],
  bound: Bound,
) {
  require are_costs_to(costs, network, ends, bound), 0 <= node < network.size
  claim costs.size == network.size and is_least_cost(costs[node], network, node, ends, bound)

  prove every walk: List<Link> {
    if leads_to_any(network, node, walk, ends) { is_within(costs[node], total_cost(walk, bound)) }
  } by {
    no_walk_costs_less(costs, network, node, walk, ends, bound)
  }
}
