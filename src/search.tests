import random
import ./helpers { point }

fn link(to: Size, low: Int, high: Int) -> Link {
  Link { to, leg: Leg.between(point(0, 0), point(0, 0)), length: Bracket { low, high } }
}

fn summary(network: [List<Link>], bound: Bound) -> List<Text> {
  shortest_routes(network, 0, bound).map(found => {
    route = found else return "none"
    "{route.total} by {route.links.map(step => step.to)}"
  })
}

test "a longer chain of short links wins, and a link only goes one way" {
  network: List<List<Link>> = [
    [link(2, 9, 9), link(1, 3, 3)],
    [link(2, 4, 4), link(0, 0, 0)],
    [],
    [link(0, 1, 1)],
  ]
  expect summary(network, each(Bound.all)) == ["0 by []", "3 by [1]", "7 by [1, 2]", "none"]
}

test "the two bounds can come from different routes" {
  network: List<List<Link>> = [[link(2, 9, 9), link(1, 4, 5)], [link(2, 4, 5)], []]
  expect summary(network, :low)[2] == "8 by [1, 2]"
  expect summary(network, :high)[2] == "9 by [2]"
}

test "costs are worked back from the nearest end, along links that only go one way" {
  network: List<List<Link>> = [
    [link(3, 9, 9), link(1, 3, 4)],
    [link(2, 1, 2), link(0, 0, 0)],
    [link(3, 4, 4), link(4, 6, 6)],
    [],
    [],
  ]
  expect costs_to(network, [3], :low) == [8, 5, 4, 0, none]
  expect costs_to(network, [3], :high) == [9, 6, 4, 0, none]
  expect costs_to(network, [4, 1], :low) == [3, 0, 6, none, 0]
  expect costs_to(network, [], :low).all(cost => cost is none)
}

test "working back from the ends agrees with searching from each start" (seed: u64, bound: Bound) {
  var rng = random.new(seed)
  network = List.filled_by(9, _ => List.filled_by(rng.below(4), _ => {
    low = rng.below(5)
    link(rng.below(9), low, low + rng.below(2))
  }))

  ends = List.filled_by(rng.below(3), _ => rng.below(9))
  for start, cost in costs_to(network, ends, bound) {
    routes = shortest_routes(network, start, bound)
    expect cost == ends.filter_map(end => routes[end]?.total).min()
  }
}
