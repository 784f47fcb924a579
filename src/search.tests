import ./helpers { point }

fn link(to: Size, low: Int, high: Int) -> Link {
  Link { to, leg: Leg.between(point(0, 0), point(0, 0)), length: Bracket { low, high } }
}

fn summary(network: [List<Link>], bound: Bound) -> List<Text> {
  shortest_routes(network, 0, bound).map(found => {
    route = found else return "none"
    "{route.total} by {route.links.map(step => step.to)}"
  })
}

test "a longer chain of short links wins, and a link only goes one way" {
  network: List<List<Link>> = [
    [link(2, 9, 9), link(1, 3, 3)],
    [link(2, 4, 4), link(0, 0, 0)],
    [],
    [link(0, 1, 1)],
  ]
  expect summary(network, each(Bound.all)) == ["0 by []", "3 by [1]", "7 by [1, 2]", "none"]
}

test "the two bounds can come from different routes" {
  network: List<List<Link>> = [[link(2, 9, 9), link(1, 4, 5)], [link(2, 4, 5)], []]
  expect summary(network, :low)[2] == "8 by [1, 2]"
  expect summary(network, :high)[2] == "9 by [2]"
}
