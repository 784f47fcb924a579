// Measures the shortest taut path from each anchor to each place. Such a path is straight except
// where it turns around a corner, so it's a route through the network of clear legs between
// corners.
import ./geometry { Leg, Point }
import ./ground { Bend }
import ./hazards { Target }
import ./lengths { Bracket }
import ./obstacles { Obstacle }
import ./search { Link, Route, are_real, is_walk, total_cost }
import ./yard { Place, Yard }

part proofs/survey

// No path is shorter than `length.low`, and `path` is no longer than `length.high`.
pub data Distance { length: Bracket, path: List<Link> }

// `distance` is none if obstacles close the place off from the anchor.
pub data Reading { name: Text, distance: Distance? }

pub data Survey { anchor: Place, needs: List<Reading>, hazards: List<Reading> }

// Whether the path is unbroken from `start`, enters no obstacle, and is no longer than
// `length.high`.
spec fn Distance.is_walkable(self, start: Point, obstacles: [Obstacle]) -> Bool {
  @path.size > 0
    and @path[0].leg.from == start
    and every i in 1..@path.size { @path[i - 1].leg.ends_at(@path[i].leg.from) }
    and every link in @path { is_sound(link, obstacles) }
    and @length.high == total_cost(@path, :high)
}

spec fn is_sound(link: Link, obstacles: [Obstacle]) -> Bool {
  link.leg.is_within(link.length)
    and every obstacle in obstacles { not obstacle.is_entered_by(link.leg) }
}

spec fn Distance.ends_at(self, point: Point) -> Bool {
  @path.last() is some(link) and link.leg.ends_at(point)
}

// Whether there's a reading for every place, and each path in them could really be walked.
spec fn Survey.is_true_to(self, yard: Yard) -> Bool {
  @needs.size == yard.needs.size
    and @hazards.size == yard.hazards.size
    and every i, need in @needs {
      need.name == yard.needs[i].name
        and if need.distance is some(far) {
          far.is_walkable(@anchor.at, yard.obstacles) and far.ends_at(yard.needs[i].at)
        } else {
          true
        }
    }
    and every i, hazard in @hazards {
      hazard.name == yard.hazards[i].name
        and if hazard.distance is some(far) {
          far.is_walkable(@anchor.at, yard.obstacles)
        } else {
          true
        }
    }
}

// A node of the network. A tether starts at an anchor, and can only turn at a bend.
type Site = bend(Bend) | need(Point) | hazard(Target) | anchor(Point)

// The legs that a shortest path could take between two sites, if nothing is in the way.
fn legs_between(from: Site, to: Site) -> List<Leg> {
  claim every leg in result { joins(leg, from, to) }

  start = match from {
    :bend(bend) => bend.at
    :anchor(at) => at
    :need(_) | :hazard(_) => return []
  }

  legs: List<Leg> = match to {
    :bend(bend) => {
      leg = Leg.between(start, bend.at)
      if bend.at != start and bend.is_grazed_by(leg) { [leg] } else { [] }
    }
    :need(at) => [Leg.between(start, at)]
    :hazard(target) => target.approaches(start)
    :anchor(_) => []
  }

  if from is :bend(bend) { legs.filter(leg => bend.is_grazed_by(leg)) } else { legs }
}

fn links_from(from: Site, sites: [Site], obstacles: [Obstacle]) -> List<Link> {
  claim are_sound(result, from, sites, obstacles)

  var links = List<Link>()
  for to, site in sites {
    for leg in legs_between(from, site) {
      if ground.is_clear(leg, obstacles) { links.push(Link { to, leg, length: leg.length() }) }
    }
  }

  links
}

fn distance(by_lows: Route?, by_highs: Route?) -> Distance? {
  least = try by_lows
  surest = by_highs else panic("both searches follow the same links")
  Distance { length: Bracket { low: least.total, high: surest.total }, path: surest.links }
}

// Returns the distance from one site to each of them.
fn distances_from(start: Size, network: [List<Link>]) -> List<Distance?> {
  claim result.size == network.size
  claim every node, found in result {
    if found is some(far) {
      is_walk(network, start, far.path, node) and far.length.high == total_cost(far.path, :high)
    }
  }

  // Nothing that the network leads to is called closed off, or is nearer than its bracket says.
  claim every links: List<Link>, end: Int {
    if is_walk(network, start, links, end) {
      0 <= end < result.size
        and result[end] is some(far)
        and far.length.low <= total_cost(links, :low)
    }
  }

  by_lows = search.shortest_routes(network, start, :low)
  by_highs = search.shortest_routes(network, start, :high)
  List.filled_by(network.size, node => distance(by_lows[node], by_highs[node]))
}

// The needs come first, then the hazards, the anchors and the bends.
fn sites_of(yard: Yard) -> List<Site> {
  claim is_laid_out(result, yard)

  corners = yard.obstacles.flat_map(obstacle => obstacle.corners.map(corner => corner.at))
  yard.needs.map(need => Site.need(need.at))
    + yard.hazards.map(hazard => Site.hazard(Target(hazard.outline, corners)))
    + yard.anchors.map(anchor => Site.anchor(anchor.at))
    + ground.bends(yard.obstacles).map(bend => Site.bend(bend))
}

fn survey_from(index: Size, yard: Yard, sites: [Site], network: [List<Link>]) -> Survey {
  proved require index < yard.anchors.size and is_laid_out(sites, yard)
  proved require is_sound_network(network, sites, yard.obstacles)
  claim result.anchor == yard.anchors[index] and result.is_true_to(yard)

  first_hazard = yard.needs.size
  start = first_hazard + yard.hazards.size + index
  distances = distances_from(start, network)
  prove every node in 0..start {
    if distances[node] is some(far) {
      far.is_walkable(yard.anchors[index].at, yard.obstacles)
        and if sites[node] is :need(at) { far.ends_at(at) } else { true }
    }
  } by {
    if distances[node] is some(far) {
      walk_is_path(far, network, sites, yard.obstacles, start, node, yard.anchors[index].at)
    }
  }

  Survey {
    anchor: yard.anchors[index],
    needs: List.filled_by(yard.needs.size, i => Reading {
      name: yard.needs[i].name,
      distance: distances[i],
    }),
    hazards: List.filled_by(yard.hazards.size, i => Reading {
      name: yard.hazards[i].name,
      distance: distances[first_hazard + i],
    }),
  }
}

// Returns a survey for each anchor.
pub fn measure(yard: Yard) -> List<Survey> {
  claim result.size == yard.anchors.size
  claim every i, survey in result { survey.anchor == yard.anchors[i] and survey.is_true_to(yard) }

  sites = sites_of(yard)
  network = sites.map(site => links_from(site, sites, yard.obstacles))
  List.filled_by(yard.anchors.size, index => survey_from(index, yard, sites, network))
}
