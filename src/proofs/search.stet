part of search

// Whether none of these links from a node would improve on the route to where it leads.
spec fn is_settled(routes: [Route?], node: Int, links: [Link], bound: Bound) -> Bool {
  if 0 <= node < routes.size and routes[node] is some(route) {
    every link in links {
      arrives_within(routes, link.to, route.total + link.cost(bound))
    }
  } else {
    true
  }
}

proof fn walk_extends(
  network: [List<Link>],
  start: Int,
  links: [Link],
  node: Int,
  link: Link,
  bound: Bound,
) {
  require is_walk(network, start, links, node), 0 <= node < network.size, network[node].has(link)
  claim is_walk(network, start, links + [link], link.to)
  claim total_cost(links + [link], bound) == total_cost(links, bound) + link.cost(bound)
}

proof fn no_walk_is_shorter(
  routes: [Route?],
  network: [List<Link>],
  start: Int,
  links: [Link],
  end: Int,
  bound: Bound,
) {
  require arrives_within(routes, start, 0)
  require every node in 0..network.size { is_settled(routes, node, network[node], bound) }
  claim if is_walk(network, start, links, end) {
    arrives_within(routes, end, total_cost(links, bound))
  }

  decreases links.size

  if links.size > 0 and is_walk(network, start, links, end) {
    last = links.size - 1
    node = node_after(start, links, last)

    no_walk_is_shorter(routes, network, start, links[..last], node, bound)
  }
}
