// Measures the shortest taut path from each anchor to each place. Such a path is straight except
// where it turns around a corner, so it's a route through the network of clear legs between
// corners.
import ./geometry { Leg, Point }
import ./ground { Bend }
import ./hazards { Target }
import ./lengths { Bracket }
import ./obstacles { Obstacle }
import ./search { Link, Route }
import ./yard { Place, Yard }

// No path is shorter than `length.low`, and `path` is no longer than `length.high`.
pub data Distance { length: Bracket, path: List<Leg> }

// `distance` is none if obstacles close the place off from the anchor.
pub data Reading { name: Text, distance: Distance? }

pub data Survey { anchor: Place, needs: List<Reading>, hazards: List<Reading> }

// A node of the network. A tether starts at an anchor, and can only turn at a bend.
type Site = bend(Bend) | need(Point) | hazard(Target) | anchor(Point)

// The legs that a shortest path could take between two sites, if nothing is in the way.
fn legs_between(from: Site, to: Site) -> List<Leg> {
  start = match from {
    :bend(bend) => bend.at
    :anchor(at) => at
    :need(_) | :hazard(_) => return []
  }

  legs: List<Leg> = match to {
    :bend(bend) => {
      leg = Leg.between(start, bend.at)
      if bend.at != start and bend.is_grazed_by(leg) { [leg] } else { [] }
    }
    :need(at) => [Leg.between(start, at)]
    :hazard(target) => target.approaches(start)
    :anchor(_) => []
  }

  if from is :bend(bend) { legs.filter(leg => bend.is_grazed_by(leg)) } else { legs }
}

fn links_from(from: Site, sites: [Site], obstacles: [Obstacle]) -> List<Link> {
  var links = List<Link>()
  for to, site in sites {
    for leg in legs_between(from, site) {
      if ground.is_clear(leg, obstacles) { links.push(Link { to, leg, length: leg.length() }) }
    }
  }

  links
}

fn distance(by_lows: Route?, by_highs: Route?) -> Distance? {
  least = try by_lows
  surest = by_highs else panic("both searches follow the same links")
  Distance {
    length: Bracket { low: least.total, high: surest.total },
    path: surest.links.map(link => link.leg),
  }
}

// Returns the distance from one site to each of them.
fn distances_from(start: Size, network: [List<Link>]) -> List<Distance?> {
  by_lows = search.shortest_routes(network, start, :low)
  by_highs = search.shortest_routes(network, start, :high)
  List.filled_by(network.size, node => distance(by_lows[node], by_highs[node]))
}

// The needs come first, then the hazards, the anchors and the bends.
fn sites_of(yard: Yard) -> List<Site> {
  corners = yard.obstacles.flat_map(obstacle => obstacle.corners.map(corner => corner.at))
  yard.needs.map(need => Site.need(need.at))
    + yard.hazards.map(hazard => Site.hazard(Target(hazard.outline, corners)))
    + yard.anchors.map(anchor => Site.anchor(anchor.at))
    + ground.bends(yard.obstacles).map(bend => Site.bend(bend))
}

// Returns a survey for each anchor.
pub fn measure(yard: Yard) -> List<Survey> {
  sites = sites_of(yard)
  network = sites.map(site => links_from(site, sites, yard.obstacles))
  first_hazard = yard.needs.size
  first_anchor = first_hazard + yard.hazards.size

  var surveys = List<Survey>()
  for index, anchor in yard.anchors {
    distances = distances_from(first_anchor + index, network)
    needs = List.filled_by(yard.needs.size, i => {
      Reading { name: yard.needs[i].name, distance: distances[i] }
    })

    dangers = List.filled_by(yard.hazards.size, i => {
      Reading { name: yard.hazards[i].name, distance: distances[first_hazard + i] }
    })

    surveys.push(Survey { anchor, needs, hazards: dangers })
  }

  surveys
}
