// Shortest routes through a network of legs.
import ./geometry { Leg }
import ./lengths { Bracket }

// A one-way step. In a network, `network[node]` lists the links that leave that node.
pub data Link { to: Size, leg: Leg, length: Bracket }

// Which end of each link's bracket a search adds up. Two routes can be too close to tell apart, so
// the least total of the lows and the least total of the highs may belong to different routes.
pub type Bound = low | high

fn Link.cost(self, bound: Bound) -> Int {
  match bound {
    :low => @length.low
    :high => @length.high
  }
}

pub data Route { links: List<Link>, total: Int }

// The open node with the shortest route.
fn nearest(routes: [Route?], is_open: [Bool]) -> Size? {
  var best: Size? = none, least = 0
  for node, found in routes {
    if is_open[node] and found is some(route) and (best is none or route.total < least) {
      best = node
      least = route.total
    }
  }

  best
}

// Returns the shortest route from `start` to each node that has one, by Dijkstra's algorithm.
pub fn shortest_routes(network: [List<Link>], start: Size, bound: Bound) -> List<Route?> {
  require start < network.size

  var routes = List.filled<Route?>(network.size, none)
  var is_open = List.filled(network.size, false)
  routes[start] = Route { links: [], total: 0 }
  is_open[start] = true

  while nearest(routes, is_open) is some(node) {
    is_open[node] = false
    so_far = routes[node] else panic("an open node has a route")
    for link in network[node] {
      total = so_far.total + link.cost(bound)
      if routes[link.to] is some(known) and known.total <= total { continue }
      routes[link.to] = Route { links: so_far.links + [link], total }
      is_open[link.to] = true
    }
  }

  routes
}
