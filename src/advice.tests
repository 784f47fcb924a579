import ./helpers { point }
import ./lengths { Bracket }
import ./survey { Distance }
import ./yard { Place }

const closed_off = Reading { name: "place", distance: none }

fn at(low: Int, high: Int) -> Reading {
  Reading { name: "place", distance: Distance { length: Bracket { low, high }, path: [] } }
}

fn anchor(need: Int, hazard: Int?) -> Survey {
  Survey {
    mount: :anchor,
    anchor: Place { name: "post", at: point(0, 0) },
    needs: [at(need, need)],
    hazards: [if hazard is some(far) { at(far, far) } else { closed_off }],
  }
}

test "a need at exactly the tether's length is reached, and one that may be farther isn't" {
  expect minimum([at(2000, 2000), at(5000, 5000)]) == Minimum { length: 5, need: 1 }
  expect minimum([at(4999, 5001), at(5000, 5000)]) == Minimum { length: 6, need: 0 }
  expect minimum([at(0, 0)]).length == 1
  expect minimum([at(1, 1), closed_off]) == Minimum { length: none, need: 1 }
}

test "a hazard that the puppy may just touch rules a length out" {
  expect maximum([at(9000, 9000)], 2)?.length == 6
  expect maximum([at(9000, 9001)], 2)?.length == 6
  expect maximum([at(9001, 9002)], 2)?.length == 7
  expect maximum([at(0, 0)], 2)?.length == -3
  expect maximum([closed_off, at(9500, 9500), at(9100, 9900)], 0)?.hazard == 2
  expect maximum([closed_off], 2) is none
}

test "the puppy's reach counts toward hazards, and not toward needs" {
  expect tether_for(anchor(5000, 7500), 2)
    == Tether { length: 5, clearance: Clearance { hazard: 0, distance: 500 } }
  expect tether_for(anchor(5000, 7000), 2) is none
}

test "the most clearance wins, then the shortest tether, then the first anchor" {
  expect recommend([anchor(2000, 5000), anchor(9000, 13_000)], 1)?.anchor == 1
  expect recommend([anchor(9000, 12_000), anchor(2000, 5000)], 1)?.anchor == 1
  expect recommend([anchor(2000, 5000), anchor(2000, 5000)], 1)?.anchor == 0
  expect recommend([anchor(2000, 90_000), anchor(9000, none), anchor(1000, 90_000)], 1)?.anchor == 1
  expect recommend([anchor(9000, none), anchor(2000, none), anchor(2000, none)], 1)?.anchor == 1
  expect recommend([anchor(5000, 5000), anchor(9000, 1000)], 0) is none
}
