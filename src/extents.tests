import ./helpers { point }

test "the rectangle is no larger than its points need" {
  expect around([point(3, 1), point(-2, 4), point(0, 9)])
    == Rectangle.between(point(-2, 1), point(3, 9))
  expect around([point(3, 1)]) == Rectangle.between(point(3, 1), point(3, 1))
}

test "a rectangle is just as far as its nearest point" {
  bed = Rectangle.between(point(0, 0), point(10, 20))
  (from, distance) = each(
    (point(5, 5), 0),
    (point(5, -2), 2000),
    (point(13, 24), 5000),
    (point(-1, -1), 1414),
    (point(-1_000_000, 20), 1_000_000_000),
  )
  expect is_beyond(bed, from, each(distance, -9000))
  expect not is_beyond(bed, from, each(distance + 1, Int.max_value()))
}
