part of survey

spec fn Site.point(self) -> Point? {
  match self {
    :bend(bend) => bend.at
    :need(at) | :anchor(at) => at
    :hazard(_) => none
  }
}

spec fn joins(leg: Leg, from: Site, to: Site) -> Bool {
  from.point() == leg.from and if to.point() is some(end) { leg.ends_at(end) } else { true }
}

spec fn are_sound(links: [Link], from: Site, sites: [Site], obstacles: [Obstacle]) -> Bool {
  every link in links {
    link.to < sites.size and joins(link.leg, from, sites[link.to]) and is_sound(link, obstacles)
  }
}

spec fn is_sound_network(network: [List<Link>], sites: [Site], obstacles: [Obstacle]) -> Bool {
  network.size == sites.size
    and every node, links in network { are_sound(links, sites[node], sites, obstacles) }
}

spec fn is_laid_out(sites: [Site], yard: Yard) -> Bool {
  first_anchor = yard.needs.size + yard.hazards.size
  first_anchor + yard.anchors.size <= sites.size
    and every i, need in yard.needs { sites[i] == :need(need.at) }
    and every i, anchor in yard.anchors { sites[first_anchor + i] == :anchor(anchor.at) }
}

proof fn walk_is_path(
  far: Distance,
  network: [List<Link>],
  sites: [Site],
  obstacles: [Obstacle],
  start: Int,
  end: Int,
  anchor: Point,
) {
  require is_sound_network(network, sites, obstacles)
  require 0 <= end < start < sites.size, sites[start] == :anchor(anchor)
  require is_walk(network, start, far.path, end), far.length.high == total_cost(far.path, :high)
  claim far.is_walkable(anchor, obstacles)
  claim if sites[end] is :need(at) { far.ends_at(at) }

  prove every i in 0..far.path.size {
    0 <= search.node_after(start, far.path, i) < sites.size
      and far.path[i].to < sites.size
      and joins(
        far.path[i].leg,
        sites[search.node_after(start, far.path, i)],
        sites[far.path[i].to],
      )
      and is_sound(far.path[i], obstacles)
  }
}
