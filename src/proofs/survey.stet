part of survey

spec fn Site.sends(self, leg: Leg) -> Bool {
  match self {
    :bend(bend) => leg.from == bend.at and bend.is_to_one_side(leg)
    :anchor(at) => leg.from == at
    :need(_) | :hazard(_) => false
  }
}

spec fn Site.receives(self, leg: Leg) -> Bool {
  match self {
    :bend(bend) => leg.from != bend.at and leg.runs_to(bend.at) and bend.is_to_one_side(leg)
    :need(at) => leg.runs_to(at)
    :hazard(target) => target.admits(leg)
    :anchor(_) => false
  }
}

spec fn is_step(link: Link, from: Site, sites: [Site], obstacles: [Obstacle]) -> Bool {
  link.to < sites.size
    and from.sends(link.leg)
    and sites[link.to].receives(link.leg)
    and is_open(link, obstacles)
}

// Whether the network has every step between the sites, and nothing else.
spec fn is_network(network: [List<Link>], sites: [Site], obstacles: [Obstacle]) -> Bool {
  network.size == sites.size and every node, links in network {
    every link: Link {
      links.has(link) == is_step(link, sites[node], sites, obstacles)
    }
  }
}

spec fn Site.stands_for(self, goal: Goal, obstacles: [Obstacle]) -> Bool {
  match goal {
    :need(at) => self == :need(at)
    :hazard(outline) => self is :hazard(target) and target.is_for(outline, all_corners(obstacles))
  }
}

spec fn goal_at(yard: Yard, node: Int) -> Goal {
  require 0 <= node < yard.needs.size + yard.hazards.size

  if node < yard.needs.size { return :need(yard.needs[node].at) }
  :hazard(yard.hazards[node - yard.needs.size].outline)
}

spec fn has_right_bends(sites: [Site], obstacles: [Obstacle]) -> Bool {
  every site in sites {
    if site is :bend(bend) { bend.is_true_to(obstacles) }
  }
}

spec fn is_laid_out(sites: [Site], yard: Yard) -> Bool {
  first_anchor = yard.needs.size + yard.hazards.size
  first_anchor + yard.anchors.size <= sites.size
    and every node in 0..first_anchor {
      sites[node].stands_for(goal_at(yard, node), yard.obstacles)
    }
    and every i, anchor in yard.anchors { sites[first_anchor + i] == :anchor(anchor.at) }
    and has_right_bends(sites, yard.obstacles)
}

// An anchor and a goal, and the nodes `start` and `end` that stand for them.
spec data Trip {
  network: List<List<Link>>,
  sites: List<Site>,
  obstacles: List<Obstacle>,
  start: Int,
  end: Int,
  anchor: Point,
  goal: Goal,
}

spec fn Trip.is_mapped(self) -> Bool {
  is_network(@network, @sites, @obstacles)
    and has_right_bends(@sites, @obstacles)
    and 0 <= @end < @start < @sites.size
    and @sites[@start] == :anchor(@anchor)
    and @sites[@end].stands_for(@goal, @obstacles)
}

proof fn turns_at_bend(bend: Bend, leg: Leg, next: Leg, obstacles: [Obstacle]) {
  require bend.is_true_to(obstacles), next.from == bend.at
  claim turns_at_corner(leg, next, obstacles)
    == (Site.bend(bend).receives(leg) and Site.bend(bend).sends(next))

  prove next.side(bend.at) == 0
  prove if leg.runs_to(bend.at) { leg.side(bend.at) == 0 }
}

proof fn ends_at_goal(site: Site, goal: Goal, leg: Leg, obstacles: [Obstacle]) {
  require site.stands_for(goal, obstacles)
  claim site.receives(leg) == is_last_leg(leg, goal, obstacles)

  if site is :hazard(target) and goal is :hazard(outline) {
    hazards.admits_approaches(target, outline, all_corners(obstacles), leg)
  }
}

proof fn walk_is_taut(trip: Trip, path: [Link]) {
  require trip.is_mapped(), is_walk(trip.network, trip.start, path, trip.end)
  claim is_taut(path, trip.anchor, trip.goal, trip.obstacles)

  (sites, obstacles) = (trip.sites, trip.obstacles)
  prove path.size > 0
  prove every i, link in path {
    0 <= node_after(trip.start, path, i) < sites.size
      and is_step(link, sites[node_after(trip.start, path, i)], sites, obstacles)
  }

  prove every i in 1..path.size { turns_at_corner(path[i - 1].leg, path[i].leg, obstacles) } by {
    prove sites[path[i - 1].to].receives(path[i - 1].leg)
      and sites[path[i - 1].to].sends(path[i].leg)
    if sites[path[i - 1].to] is :bend(bend) {
      turns_at_bend(bend, path[i - 1].leg, path[i].leg, obstacles)
    }
  }

  ends_at_goal(sites[trip.end], trip.goal, path[path.size - 1].leg, obstacles)
  unfold is_taut(path, trip.anchor, trip.goal, obstacles)
}

proof fn reads_distance(trip: Trip, found: Distance?) {
  require trip.is_mapped()
  require if found is some(far) {
    is_walk(trip.network, trip.start, far.path, trip.end)
      and far.length.high == total_cost(far.path, :high)
  }

  claim is_distance(found, trip.anchor, trip.goal, trip.obstacles)

  if found is some(far) {
    walk_is_taut(trip, far.path)
    taut.taut_is_walkable(far.path, trip.anchor, trip.goal, trip.obstacles)
  }
}
