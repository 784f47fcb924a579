// Measures the shortest taut path from an anchor or a stake to each place. Such a path is straight
// except where it turns around a corner, so it's a route through the network of clear legs between
// corners.
import ./extents { ends_in }
import ./geometry { Leg, Point, Rectangle }
import ./ground { Bend, all_corners, is_bend }
import ./hazards { Target }
import ./lengths { Bracket, per_unit }
import ./obstacles { Obstacle }
import ./search {
  Bound, Link, Route, are_costs_to, is_walk, is_within, leads_to_any, node_after, total_cost,
}
import ./taut { Goal, is_last_leg, is_open, is_taut, is_walkable, turns_at_corner }
import ./ways {
  has_need_closed_off, has_needs_within, has_path_within, is_farthest_need, is_nearest_hazard,
}
import ./yard { Yard }

part nodes, gauge, proofs/survey, proofs/gauge

// No path is shorter than `length.low`, and `path` is no longer than `length.high`.
pub data Distance { length: Bracket, path: List<Link> }

// `distance` is none if obstacles close the place off from the mount.
pub data Reading { name: Text, distance: Distance? }

// What the tether is tied to.
pub type Mount = anchor(name: Text) | stake(lawn: Text)

pub data Survey { mount: Mount, at: Point, needs: List<Reading>, hazards: List<Reading> }

// Whether the path could really be walked to the goal, and is no longer than `length.high`.
pub spec fn Distance.leads_to(self, start: Point, goal: Goal, obstacles: [Obstacle]) -> Bool {
  is_walkable(@path, start, goal, obstacles)
    and is_taut(@path, start, goal, obstacles)
    and @length.high == total_cost(@path, :high)
}

// Whether the bracket is that of the shortest taut paths. None is below it, one comes down to it,
// and the place is only called closed off if there's none.
pub spec fn is_distance(found: Distance?, start: Point, goal: Goal, obstacles: [Obstacle]) -> Bool {
  opaque
  every path: List<Link> {
    if is_taut(path, start, goal, obstacles) { is_at_most(found, path) }
  }
    and if found is some(far) {
      far.leads_to(start, goal, obstacles) and any path: List<Link> {
        is_taut(path, start, goal, obstacles) and total_cost(path, :low) == far.length.low
      }
    } else {
      true
    }
}

pub spec fn is_at_most(found: Distance?, path: [Link]) -> Bool {
  found is some(far)
    and far.length.low <= total_cost(path, :low)
    and far.length.high <= total_cost(path, :high)
}

// Whether there's a reading for every place, with its name and its own distance.
pub spec fn Survey.is_true_to(self, yard: Yard) -> Bool {
  @needs.size == yard.needs.size
    and @hazards.size == yard.hazards.size
    and every i, need in yard.needs {
      @needs[i].name == need.name
        and is_distance(@needs[i].distance, @at, :need(need.at), yard.obstacles)
    }
    and every i, hazard in yard.hazards {
      @hazards[i].name == hazard.name
        and is_distance(@hazards[i].distance, @at, :hazard(hazard.outline), yard.obstacles)
    }
}

// A node of the network. A tether starts at a mount, and can only turn at a bend.
type Site = bend(Bend) | need(Point) | hazard(Target) | mount(Point)

// The legs that a shortest path could take between two sites, if nothing is in the way.
fn legs_between(from: Site, to: Site) -> List<Leg> {
  claim every leg: Leg { result.has(leg) == (from.sends(leg) and to.receives(leg)) }

  start = match from {
    :bend(bend) => bend.at
    :mount(at) => at
    :need(_) | :hazard(_) => return []
  }

  legs: List<Leg> = match to {
    :bend(bend) => {
      leg = Leg.between(start, bend.at)
      if bend.at != start and bend.is_grazed_by(leg) { [leg] } else { [] }
    }
    :need(at) => [Leg.between(start, at)]
    :hazard(target) => target.approaches(start)
    :mount(_) => []
  }

  if from is :bend(bend) { legs.filter(leg => bend.is_grazed_by(leg)) } else { legs }
}

fn links_from(from: Site, sites: [Site], obstacles: [Obstacle]) -> List<Link> {
  claim every link: Link { result.has(link) == is_step(link, from, sites, obstacles) }

  var links = List<Link>(), suspect: Size = 0
  for to, site in sites {
    // The list has just the steps to the sites before this one.
    invariant every link: Link {
      links.has(link) == (link.to < to and is_step(link, from, sites, obstacles))
    }

    spec earlier = links
    legs = legs_between(from, site)
    for index, leg in legs {
      invariant every link: Link {
        links.has(link)
          == (earlier.has(link)
            or (link.to == to and legs[..index].has(link.leg) and is_open(link, obstacles)))
      }

      proof geometry.has_one_measure(leg)
      if ground.is_clear(leg, obstacles, edit suspect) {
        links.push(Link { to, leg, length: leg.length() })
      }
    }
  }

  links
}

fn distance(by_lows: Route?, by_highs: Route?) -> Distance? {
  least = try by_lows
  surest = by_highs else panic("both searches follow the same links")
  Distance { length: Bracket { low: least.total, high: surest.total }, path: surest.links }
}

// Returns the distance from one site to each of them.
fn distances_from(start: Size, network: [List<Link>]) -> List<Distance?> {
  claim result.size == network.size
  claim every node, found in result { is_shortest(found, network, start, node) }

  by_lows = search.shortest_routes(network, start, :low)
  by_highs = search.shortest_routes(network, start, :high)
  List.filled_by(network.size, node => distance(by_lows[node], by_highs[node]))
}

// A yard and its network, which is slow to build, so the anchors and the lawns share it.
pub type Chart { pub readonly yard: Yard, sites: List<Site>, network: List<List<Link>> }
  claim is_laid_out(@sites, @yard) and is_network(@network, @sites, @yard.obstacles)

pub fn Chart.new(take yard: Yard) -> Chart {
  claim result.yard == yard

  sites = sites_of(yard)
  network = sites.map(site => links_from(site, sites, yard.obstacles))
  Chart { yard, sites, network }
}

// `start` is the mount's node.
fn survey_from(
  mount: Mount,
  at: Point,
  start: Size,
  yard: Yard,
  sites: [Site],
  network: [List<Link>],
) -> Survey {
  proved require start < sites.size and sites[start] == :mount(at)
  proved require is_laid_out(sites, yard) and is_network(network, sites, yard.obstacles)
  claim result.mount == mount and result.at == at and result.is_true_to(yard)

  distances = distances_from(start, network)
  prove every end in 0..goal_count(yard) {
    is_distance(distances[end], at, goal_at(yard, end), yard.obstacles)
  } by {
    trip = Trip {
      sites,
      obstacles: yard.obstacles,
      start,
      end,
      origin: at,
      goal: goal_at(yard, end),
    }

    reads_distance(trip, network, distances[end])
  }

  Survey {
    mount,
    at,
    needs: List.filled_by(yard.needs.size, i => Reading {
      name: yard.needs[i].name,
      distance: distances[need_node(i)],
    }),
    hazards: List.filled_by(yard.hazards.size, i => Reading {
      name: yard.hazards[i].name,
      distance: distances[hazard_node(yard, i)],
    }),
  }
}

// Returns a survey for each anchor.
pub fn measure(chart: Chart) -> List<Survey> {
  claim result.size == chart.yard.anchors.size
  claim every i, survey in result {
    survey.mount == :anchor(chart.yard.anchors[i].name)
      and survey.at == chart.yard.anchors[i].at
      and survey.is_true_to(chart.yard)
  }

  yard = chart.yard
  List.filled_by(yard.anchors.size, i => {
    (anchor, start) = (yard.anchors[i], anchor_node(yard, i))
    survey_from(:anchor(anchor.name), anchor.at, start, yard, chart.sites, chart.network)
  })
}

// No link leads to a mount, so a stake can be added without changing any other links.
pub fn measure_stake(chart: Chart, lawn: Str, at: Point) -> Survey {
  claim result.mount == :stake(lawn) and result.at == at and result.is_true_to(chart.yard)

  site = Site.mount(at)
  network = chart.network + [links_from(site, chart.sites, chart.yard.obstacles)]
  survey_from(:stake(lawn), at, chart.sites.size, chart.yard, chart.sites + [site], network)
}
