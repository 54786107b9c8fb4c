// Places on the campaign's flat map, and the straight lines between them, in exact decimals.

pub type Distance = Decimal(3)
pub type Length = Decimal(1)  // a distance along a journey

// This range and `gradient.Limit` are the widest round ones in which an allowed gap can't overflow.
pub type Coordinate = Distance where -1_000_000 <= it <= 1_000_000

pub data Point { x: Coordinate, y: Coordinate }

// This is in millionths of a square unit.
pub spec fn squared_distance(a: Point, b: Point) -> Int {
  (a.x.units - b.x.units) * (a.x.units - b.x.units)
    + (a.y.units - b.y.units) * (a.y.units - b.y.units)
}

// The straight distance between two points, rounded up to a tenth.
pub fn length_between(a: Point, b: Point) -> Length {
  claim result >= 0 and (result == 0) == (a == b)
  claim squared_distance(a, b) <= 10_000 * result.units * result.units
  claim result == 0 or 10_000 * (result.units - 1) * (result.units - 1) < squared_distance(a, b)

  dx = a.x.units - b.x.units
  dy = a.y.units - b.y.units
  Length.units(root_rounded_up((dx * dx + dy * dy).ceil_div(10_000)))
}

// The point that's `covered` out of `length` of the way along the line from `a` to `b`.
pub fn along(a: Point, b: Point, covered: Length, length: Length) -> Point {
  require 0 <= covered <= length and length > 0
  claim if covered == 0 { result == a }
  claim if covered == length { result == b }

  Point { x: between(a.x, b.x, covered, length), y: between(a.y, b.y, covered, length) }
}

// Rounds to the nearest thousandth. A half goes upward even below zero, unlike with `:half_up`.
fn between(from: Coordinate, to: Coordinate, covered: Length, length: Length) -> Coordinate {
  require 0 <= covered <= length and length > 0
  claim -length.units
    < 2 * ((result - from).units * length.units - (to - from).units * covered.units)
    <= length.units

  doubled = 2 * (to - from).units * covered.units
  from + Distance.units((doubled + length.units).floor_div(2 * length.units))
}

pub fn root_rounded_up(square: Int) -> Int {
  require square >= 0
  claim result >= 0 and square <= result * result
  claim result == 0 or (result - 1) * (result - 1) < square

  if square == 0 { 0 } else { (square - 1).isqrt() + 1 }
}
