import ./geometry { Coordinate, Distance }

fn along_a_road(xs: [Coordinate]) -> List<Point> { xs.map(x => Point { x, y: 0 }) }

test "the gap goes by the straight line, and is rounded down" {
  origin = Point { x: 0, y: 0 }
  expect allowed_gap(0.1, origin, Point { x: 30, y: -40 }) == 5.0
  expect allowed_gap(0.1, origin, Point { x: 30, y: -39.999 }) == 4.9
}

test "opposite corners of the largest map don't overflow" {
  corner = Point { x: 1_000_000, y: 1_000_000 }
  expect allowed_gap(100, corner, Point { x: -1_000_000, y: -1_000_000 }) == 282_842_712.4
}

test "two neighbours give way equally, and a far region is left alone" {
  expect limited([-10, 30, 5], along_a_road([0, 100, 5000]), 0.1) == [5, 15, 5]
}

test "regions in one place, or under a limit of zero, share a temperature" {
  expect limited([0, 10], along_a_road([7, 7]), 100) == [5, 5]
  expect limited([0, 10, 4], along_a_road([0, 500, 9000]), 0) == [5, 5, 5]
}

test "steps too short for a tenth of a degree add up to none" {
  expect limited([0, 9, 9], along_a_road([0, 0.9, 1.8]), 0.1) == [4.5, 4.5, 4.5]
}

test "an empty map has no temperatures" { expect limited([], [], 1) == [] }

// The map is small, so that the limit often applies.
test "the answer is within the natural range, whatever the order" (regions: List<(u8, u8, i8)>) {
  points = regions.map(((x, y, _)) => Point { x: Distance(x), y: Distance(y) })
  natural = regions.map(((_, _, degrees)) => Celsius(degrees))
  temperatures = limited(natural, points, 0.07)
  expect temperatures.all(t => natural.any(n => n <= t) and natural.any(n => n >= t))
  expect limited(natural.reversed(), points.reversed(), 0.07) == temperatures.reversed()
}

test "an odd tenth comes off the warm side, above or below freezing" {
  expect limited([0, 0.1], along_a_road([0, 0]), 1) == [0, 0]
  expect limited([-0.1, 0], along_a_road([0, 0]), 1) == [-0.1, -0.1]
}

// Once the middle region has given way, 10 would have kept the limit too. See NOTES.md.
test "a region gives way to its neighbour's natural temperature, and not its final one" {
  expect limited([-10, 30, 10], along_a_road([0, 100, 200]), 0.1) == [5, 15, 15]
}

test "one more point moves only as far as it has to" {
  road = along_a_road([0, 100])
  point = Point { x: 30, y: 0 }
  expect fitted(1.7, point, [0, 5], road, 0.1) == 1.7
  expect fitted(20, point, [0, 5], road, 0.1) == 3
  expect fitted(-20, point, [0, 5], road, 0.1) == -2
}

// Rounded down, the allowances would ask for at most 2.5 and at least 2.6.
test "one more point's allowances are rounded up" {
  road = along_a_road([0, 100])
  point = Point { x: 25.5, y: 0 }
  expect fitted(20, point, [0, 10], road, 0.1) == 2.6
  expect fitted(-20, point, [0, 10], road, 0.1) == 2.5
  expect fitted(20, Point { x: 0.001, y: 0 }, [0, 0], road, 0.000001) == 0.1
}

test "one more point takes the temperature of one in its place, or under a limit of zero" {
  road = along_a_road([0, 100])
  expect fitted(each(-20, 20), road[1], [0, 5], road, 0.1) == 5
  expect fitted(each(-20, 20), Point { x: 9, y: 9 }, [4, 4], road, 0) == 4
}

test "one more point's allowance doesn't overflow across the largest map" {
  corner = Point { x: 1_000_000, y: 1_000_000 }
  expect allowed_gap_rounded_up(100, corner, Point { x: -1_000_000, y: -1_000_000 })
    == 282_842_712.5
}
