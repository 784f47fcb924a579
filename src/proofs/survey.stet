part of survey

spec fn Site.sends(self, leg: Leg) -> Bool {
  match self {
    :bend(bend) => leg.from == bend.at and bend.is_to_one_side(leg)
    :mount(at) => leg.from == at
    :need(_) | :hazard(_) => false
  }
}

spec fn Site.receives(self, leg: Leg) -> Bool {
  match self {
    :bend(bend) => leg.from != bend.at and leg.runs_to(bend.at) and bend.is_to_one_side(leg)
    :need(at) => leg.runs_to(at)
    :hazard(target) => target.admits(leg)
    :mount(_) => false
  }
}

spec fn is_step(link: Link, from: Site, sites: [Site], obstacles: [Obstacle]) -> Bool {
  link.to < sites.size
    and from.sends(link.leg)
    and sites[link.to].receives(link.leg)
    and is_open(link, obstacles)
}

// Whether the network has every step between the sites, and nothing else.
spec fn is_network(network: [List<Link>], sites: [Site], obstacles: [Obstacle]) -> Bool {
  network.size == sites.size and every node, links in network {
    every link: Link {
      links.has(link) == is_step(link, sites[node], sites, obstacles)
    }
  }
}

spec fn Site.stands_for(self, goal: Goal, obstacles: [Obstacle]) -> Bool {
  match goal {
    :need(at) => self == :need(at)
    :hazard(outline) => self is :hazard(target) and target.is_for(outline, all_corners(obstacles))
  }
}

spec fn Site.is_bend_at(self, point: Point) -> Bool { self is :bend(bend) and bend.at == point }

spec fn has_right_bends(sites: [Site], obstacles: [Obstacle]) -> Bool {
  every site in sites {
    if site is :bend(bend) { bend.is_true_to(obstacles) }
  }
    and every point: Point {
      if is_bend(point, obstacles) {
        any site in sites { site.is_bend_at(point) }
      }
    }
}

// A proof's lists have no limit, but a link's `to` has to fit in the program.
const max_list_size = 1 << 56

// An origin and a goal, and the nodes `start` and `end` that stand for them.
spec data Trip {
  sites: List<Site>,
  obstacles: List<Obstacle>,
  start: Int,
  end: Int,
  origin: Point,
  goal: Goal,
}

spec fn Trip.is_mapped(self) -> Bool {
  has_right_bends(@sites, @obstacles)
    and 0 <= @end < @start < @sites.size <= max_list_size
    and @sites[@start] == :mount(@origin)
    and @sites[@end].stands_for(@goal, @obstacles)
}

// Whether the links are steps from site to site that lead from `start` to `end`.
spec fn Trip.is_made_by(self, links: [Link]) -> Bool {
  node_after(@start, links, links.size) == @end and every i, link in links {
    0 <= node_after(@start, links, i) < @sites.size
      and is_step(link, @sites[node_after(@start, links, i)], @sites, @obstacles)
  }
}

proof fn turns_at_bend(bend: Bend, leg: Leg, next: Leg, obstacles: [Obstacle]) {
  require bend.is_true_to(obstacles), next.from == bend.at
  claim turns_at_corner(leg, next, obstacles)
    == (Site.bend(bend).receives(leg) and Site.bend(bend).sends(next))
}

proof fn ends_at_goal(site: Site, goal: Goal, leg: Leg, obstacles: [Obstacle]) {
  require site.stands_for(goal, obstacles)
  claim site.receives(leg) == is_last_leg(leg, goal, obstacles)

  if site is :hazard(target) and goal is :hazard(outline) {
    hazards.admits_approaches(target, outline, all_corners(obstacles), leg)
  }
}

proof fn walk_is_taut(trip: Trip, path: [Link]) {
  require trip.is_mapped(), trip.is_made_by(path)
  claim is_taut(path, trip.origin, trip.goal, trip.obstacles)

  (sites, obstacles) = (trip.sites, trip.obstacles)
  prove every i in 1..path.size { turns_at_corner(path[i - 1].leg, path[i].leg, obstacles) } by {
    if sites[path[i - 1].to] is :bend(bend) {
      turns_at_bend(bend, path[i - 1].leg, path[i].leg, obstacles)
    }
  }

  ends_at_goal(sites[trip.end], trip.goal, path[path.size - 1].leg, obstacles)
}

// The node at which one of a taut path's legs ends.
spec fn Trip.node_for(self, path: [Link], i: Int) -> Int {
  if not (0 <= i < path.size - 1) { return @end }
  @sites.find_where(site => site.is_bend_at(path[i + 1].leg.from)) else @end
}

// The same legs, as steps between the sites.
spec fn Trip.walk_for(self, path: [Link]) -> [Link] {
  opaque

  require 0 <= @end < @sites.size <= max_list_size
  claim result.size == path.size and every i, link in result {
    link.leg == path[i].leg and link.length == path[i].length and link.to == @node_for(path, i)
  }

  range_list(0, path.size).map(i => Link { ..path[i], to: @node_for(path, i) })
}

proof fn turn_has_node(trip: Trip, path: [Link], i: Int) {
  spec node = trip.node_for(path, i)

  require has_right_bends(trip.sites, trip.obstacles), 0 <= i < path.size - 1
  require turns_at_corner(path[i].leg, path[i + 1].leg, trip.obstacles)

  claim 0 <= node < trip.sites.size
    and trip.sites[node].receives(path[i].leg)
    and trip.sites[node].sends(path[i + 1].leg)
}

proof fn taut_is_walk(trip: Trip, path: [Link]) {
  require trip.is_mapped(), is_taut(path, trip.origin, trip.goal, trip.obstacles)
  claim trip.is_made_by(trip.walk_for(path))

  unfold is_taut(path, trip.origin, trip.goal, trip.obstacles)
  (sites, walk) = (trip.sites, trip.walk_for(path))
  ends_at_goal(sites[trip.end], trip.goal, path[path.size - 1].leg, trip.obstacles)
  prove every i, link in walk {
    0 <= node_after(trip.start, walk, i) < sites.size
      and is_step(link, sites[node_after(trip.start, walk, i)], sites, trip.obstacles)
  } by {
    if i > 0 { turn_has_node(trip, path, i - 1) }
    if i < path.size - 1 { turn_has_node(trip, path, i) }
  }
}

// `is_distance`, in terms of the network.
spec fn is_shortest(found: Distance?, network: [List<Link>], start: Int, end: Int) -> Bool {
  opaque
  every walk: List<Link> {
    if is_walk(network, start, walk, end) { is_at_most(found, walk) }
  }
    and if found is some(far) {
      is_walk(network, start, far.path, end)
        and far.length.high == total_cost(far.path, :high)
        and any walk: List<Link> {
          is_walk(network, start, walk, end) and total_cost(walk, :low) == far.length.low
        }
    } else {
      true
    }
}

proof fn reads_distance(trip: Trip, network: [List<Link>], found: Distance?) {
  require trip.is_mapped(), is_network(network, trip.sites, trip.obstacles)
  require is_shortest(found, network, trip.start, trip.end)
  claim is_distance(found, trip.origin, trip.goal, trip.obstacles)

  prove every path: List<Link> {
    if is_taut(path, trip.origin, trip.goal, trip.obstacles) { is_at_most(found, path) }
  } by {
    taut_is_walk(trip, path)

    // The search has tried that walk, whose legs have the same brackets as the path's.
    prove is_walk(network, trip.start, trip.walk_for(path), trip.end)
  }

  prove every walk: List<Link> {
    if is_walk(network, trip.start, walk, trip.end) {
      is_taut(walk, trip.origin, trip.goal, trip.obstacles)
    }
  } by {
    walk_is_taut(trip, walk)
  }

  if found is some(far) {
    taut.taut_is_walkable(far.path, trip.origin, trip.goal, trip.obstacles)
  }
}
