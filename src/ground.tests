import ./helpers { box, point, polygon }
import ./sketches

fn leg(x: Int, y: Int, to_x: Int, to_y: Int) -> Leg { Leg.between(point(x, y), point(to_x, to_y)) }

test "a leg runs along a wall of several pieces, but not along the seam between them" {
  wall = [box(0, 0, 2, 4), box(2, 0, 4, 4)]
  var suspect: Size = each(0..3)
  expect is_clear(leg(-1, 0, 5, 0), wall, edit suspect)
  expect not is_clear(leg(2, -1, 2, 5), wall, edit suspect)
  expect not is_clear(leg(2, 0, 2, 4), wall, edit suspect)
  expect not is_clear(leg(1, -1, 1, 5), wall, edit suspect)
}

test "a segment runs along a seam only where both of its walls do" {
  sheds = [box(0, 0, 6, 2), box(4, 2, 9, 4), box(9, 0, 12, 2)]
  (from, to) = each((0, 5), (5, 0), (4, 6), (5, 20), (-9, 20))
  expect runs_along_seam(point(from, 2), point(to, 2), sheds)

  // The last two boxes touch at a corner, with a wall on each side of the line.
  (start, end) = each((0, 4), (4, 0), (6, 20), (4, 4))
  expect not runs_along_seam(point(start, 2), point(end, 2), sheds)
}

test "there's no way between two corners that touch" {
  pair = [box(0, 0, 2, 2), box(2, 2, 4, 4)]
  var suspect: Size = each(0..3)
  expect not is_clear(leg(0, 4, 4, 0), pair, edit suspect)
  expect not is_clear(leg(2, 4, 2, 0), pair, edit suspect)

  shared_corner = bends(pair).first_where(bend => bend.at == point(2, 2)) else panic("no bend")
  expect not shared_corner.is_grazed_by(each(leg(0, 4, 2, 2), leg(2, 4, 2, 2), leg(0, 2, 2, 2)))
}

test "a taut tether grazes a corner, and doesn't run at it head on" {
  corner = bends([box(0, 0, 2, 2)])[0]
  expect corner.at == point(0, 0)
  expect corner.is_grazed_by(each(leg(-1, 1, 0, 0), leg(0, 0, 5, 0)))
  expect not corner.is_grazed_by(leg(-1, -1, 0, 0))
}

test "a corner that's against another obstacle isn't a bend" {
  found = bends([box(0, 0, 6, 2), box(2, 2, 4, 4), box(1, 1, 2, 2)])
  expect found.map(bend => bend.at.describe()).join(" ") == "0,0 6,0 6,2 0,2 4,4 2,4"
}

test "a point on a wall is open, and one in a seam is buried" {
  wall = [box(0, 0, 2, 4), box(2, 0, 4, 4), box(0, 0, 1, 1)]
  expect footing(each(point(9, 9), point(0, 0), point(0, 2), point(2, 0)), wall) == :open
  expect footing(each(point(1, 1), point(2, 2)), wall) == :buried
}

test "a point is pinched where a corner touches a corner or a side" {
  expect footing(point(2, 2), [box(0, 0, 2, 2), box(2, 2, 4, 4)]) == :pinched
  expect footing(point(2, 2), [box(0, 0, 4, 2), polygon([(2, 2), (3, 4), (1, 4)])]) == :pinched
  expect footing(point(2, 2), [box(0, 0, 4, 2), box(2, 2, 4, 4)]) == :open
}

fn footings_at_corners(solids: [List<Point>]) -> List<Footing> {
  shapes = solids.map(solid => Obstacle.of(solid) else panic("the outline isn't convex"))
  solids.flat_map(solid => solid.map(at => footing(at, shapes)))
}

// The model can only judge joints on a small grid. A shear keeps every contact, and squeezes the
// angles between walls to less than a millionth of a degree.
test "a joint is judged the same however narrow its angles are" {
  slant = each(10, 1000, -100_000)
  for seed in 0..300 {
    solids = sketches.draw(u64(seed), :crowded, 0).solids
    sheared = solids.map(solid => solid.map(at => point(at.x + slant * at.y, at.y)))
    expect footings_at_corners(sheared) == footings_at_corners(solids)
  }
}
