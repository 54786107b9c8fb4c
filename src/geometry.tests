test "a length is rounded up to a tenth" {
  origin = Point { x: 0, y: 0 }
  expect length_between(origin, origin) == 0
  expect length_between(origin, Point { x: 0.001, y: 0 }) == 0.1
  expect length_between(origin, Point { x: 30, y: -40 }) == 50
  expect length_between(origin, Point { x: 50, y: 0.001 }) == 50.1
  corner = Point { x: 1_000_000, y: 1_000_000 }
  expect length_between(corner, Point { x: -1_000_000, y: -1_000_000 }) == 2_828_427.2
}

test "a point along a line is rounded to a thousandth, with halves going upward" {
  (a, b) = (Point { x: -0.002, y: 0.002 }, Point { x: -0.001, y: 0.001 })
  expect along(a, b, 0.5, 1) == Point { x: -0.001, y: 0.002 }
  expect along(b, a, 0.5, 1) == Point { x: -0.001, y: 0.002 }
  expect along(a, b, 0.4, 1) == a and along(a, b, 0.6, 1) == b
}

test "a point along the longest line doesn't overflow" {
  (a, b) = (Point { x: -1_000_000, y: 1_000_000 }, Point { x: 1_000_000, y: -1_000_000 })
  expect along(a, b, 1_414_213.6, 2_828_427.2) == Point { x: 0, y: 0 }
  expect along(a, b, 2_828_427.2, 2_828_427.2) == b
}
