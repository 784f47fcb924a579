import ./helpers { point }

fn standing(x: Int, y: Int, length: Int, room: Int?) -> Standing {
  Standing { at: point(x, y), length, room }
}

test "spots go by whole room, then length, then exact room, then X, then Y" {
  best_first = [
    standing(9, 9, 8, none),
    standing(0, 9, 9, none),
    standing(1, 0, 9, none),
    standing(9, 9, 50, 2001),
    standing(9, 9, 3, 1001),
    standing(9, 9, 4, 2000),
    standing(-1, 9, 4, 1999),
    standing(0, -1, 4, 1999),
    standing(0, 0, 4, 1999),
    standing(9, 9, 50, 1),
    standing(9, 9, 2, -999),
    standing(9, 9, 3, 0),
    standing(9, 9, 1, -1000),
  ]
  expect best_first.reversed().sorted_by(spot => spot.rank()) == best_first
  expect best_first.count(spot => spot.works()) == 10
}

// Each lawn's pick and count, in a yard with water at 0,0 and no anchor nearby.
fn found(lines: Str) -> List<Text> {
  text = "reach 1\nanchor post 99,99\nneed water 0,0\n{lines.replace("; ", "\n")}"
  find(Chart(yard.parse(text))).map(finding => {
    pick = finding.pick?.at.describe() else "nowhere"
    "{finding.lawn} at {pick}, {finding.working} of {finding.spots}"
  })
}

test "a hair's more room isn't worth a longer tether" {
  // A tether of 5 at -3,-4 leaves 499.000, and one of 1 at 0,-1 leaves 498.800.
  expect found("lawn grass 0,0 -3,-4; hazard drain 300,400") == ["grass at 0,-1, 20 of 20"]
}

test "a spot whose tether just touches a hazard doesn't work" {
  expect found("lawn strip 1,0 6,0; hazard gate 9,-5 9,5") == ["strip at 1,0, 3 of 6"]
  expect found("lawn strip 4,0 6,0; hazard gate 9,-5 9,5") == ["strip at 4,0, 0 of 3"]
}

test "a tether is at least 1 long, so a spot beside a need ties with the one on it" {
  expect found("lawn grass -1,-1 1,1") == ["grass at -1,0, 9 of 9"]
}

test "a spot that's closed off from a need counts as a spot, but is never the pick" {
  pen = "box n -3,2 3,3; box s -3,-3 3,-2; box w -3,-2 -2,2; box e 2,-2 3,2; hazard drain 1,0"
  expect found("{pen}; lawn across 2,0 5,0; lawn outside 3,0 5,1")
    == ["across at 2,0, 0 of 4", "outside at nowhere, 0 of 6"]
}
