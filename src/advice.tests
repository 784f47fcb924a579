import ./helpers { point }
import ./lengths { Bracket }
import ./survey { Distance }

const closed_off = Reading { name: "place", distance: none }

fn at(low: Int, high: Int) -> Reading {
  Reading { name: "place", distance: Distance { length: Bracket { low, high }, path: [] } }
}

fn anchor(need: Int, hazard: Int?) -> Survey {
  Survey {
    mount: :anchor("post"),
    at: point(0, 0),
    needs: [at(need, need)],
    hazards: [if hazard is some(far) { at(far, far) } else { closed_off }],
  }
}

test "a need at exactly the tether's length is reached, and one that may be farther isn't" {
  expect minimum([at(2000, 2000), at(5000, 5000)]) == Minimum { length: 5, need: 1 }
  expect minimum([at(4999, 5001), at(5000, 5000)]) == Minimum { length: 6, need: 0 }
  expect minimum([at(0, 0)]).length == 1
  expect minimum([at(1, 1), closed_off]) == Minimum { length: none, need: 1 }
}

test "a hazard that the puppy may just touch rules a length out" {
  expect maximum([at(9000, 9000)], 2)?.length == 6
  expect maximum([at(9000, 9001)], 2)?.length == 6
  expect maximum([at(9001, 9002)], 2)?.length == 7
  expect maximum([at(0, 0)], 2)?.length == -3
  expect maximum([closed_off, at(9500, 9500), at(9100, 9900)], 0)?.hazard == 2
  expect maximum([closed_off], 2) is none
}

test "the puppy's reach counts toward hazards, and not toward needs" {
  expect tether_for(anchor(5000, 7500), 2)
    == Tether { length: 5, clearance: Clearance { hazard: 0, room: 500 } }
  expect tether_for(anchor(5000, 7000), 2) is none
}

test "the most room wins, then the shortest tether, then the first anchor" {
  expect choose([anchor(2000, 5000), anchor(9000, 13_000)], 1)?.index == 1
  expect choose([anchor(9000, 12_000), anchor(2000, 5000)], 1)?.index == 1
  expect choose([anchor(2000, 5000), anchor(2000, 5000)], 1)?.index == 0
  expect choose([anchor(2000, 90_000), anchor(9000, none), anchor(1000, 90_000)], 1)?.index == 1
  expect choose([anchor(9000, none), anchor(2000, none), anchor(2000, none)], 1)?.index == 1
  expect choose([anchor(5000, 5000), anchor(9000, 1000)], 0) is none
}

// Lengths 5 to 7 work, and at 8 the puppy would just touch the hazard.
fn length_with(sizes: [ShopSize]) -> Text {
  choice = recommend([anchor(5000, 10_000)], 2, sizes) else panic("some lengths work")
  length = choice.tether.length
  match choice.sizing {
    :none_listed => "{length}"
    :sold => "buy {length}"
    :all_too_short => "cut to {length}"
    :risky(size, _) => "cut to {length}, not {size}"
  }
}

test "the length is rounded up to the shortest size that's at least as long" {
  expect length_with([]) == "5"
  expect length_with([7, 4, 6, 30, 6]) == "buy 6"
  expect length_with([6, 5]) == "buy 5"
  expect length_with([4, 1]) == "cut to 5"
}

test "a size doesn't fit if the puppy could touch a hazard on it" {
  expect length_with([8, 7]) == "buy 7"
  too_long: ShopSize = each(8, 9, 1_000_000)
  expect length_with([4, too_long]) == "cut to 5, not {too_long}"
  expect recommend([anchor(5000, 10_001)], 2, [8])?.tether
    == Tether { length: 8, clearance: Clearance { hazard: 0, room: 1 } }
  expect recommend([anchor(5000, none)], 2, [1_000_000])?.tether
    == Tether { length: 1_000_000, clearance: none }
}

test "the anchor stays, though a size would leave more room at another, or only fit there" {
  surveys = [anchor(9000, 13_000), anchor(2000, 11_000)]
  expect recommend(surveys, 1, [each(9, 10)])?.survey == surveys[1]
}
