// Why some temperature always fits at one more point. It's the triangle inequality.
part of gradient

// A gap that's at least the limit times the distance from `a` to `b`.
spec fn reaches(gap_in_tenths: Int, limit: Limit, a: Point, b: Point) -> Bool {
  gap = gap_in_tenths * 100_000_000
  gap >= 0 and limit.units * limit.units * squared_distance(a, b) <= gap * gap
}

// What's allowed between two points is no more than what's allowed by way of a third.
proof fn no_detour_is_shorter(
  direct: Int,
  first: Int,
  second: Int,
  limit: Limit,
  a: Point,
  via: Point,
  b: Point,
) {
  require is_allowed(direct, limit, a, b),
    reaches(first, limit, via, a),
    reaches(second, limit, via, b)
  claim direct.abs() <= first + second

  ux = limit.units * (a.x.units - via.x.units)
  uy = limit.units * (a.y.units - via.y.units)
  vx = limit.units * (via.x.units - b.x.units)
  vy = limit.units * (via.y.units - b.y.units)
  triangle(ux, uy, vx, vy, first * 100_000_000, second * 100_000_000)
}

// If vectors u and v are no longer than r and s, then their sum is no longer than r + s.
proof fn triangle(ux: Int, uy: Int, vx: Int, vy: Int, r: Int, s: Int) {
  require r >= 0, s >= 0, ux * ux + uy * uy <= r * r, vx * vx + vy * vy <= s * s
  claim (ux + vx) * (ux + vx) + (uy + vy) * (uy + vy) <= (r + s) * (r + s)

  dot = ux * vx + uy * vy
  cross = ux * vy - uy * vx
  prove dot * dot + cross * cross == (ux * ux + uy * uy) * (vx * vx + vy * vy)
  prove (ux * ux + uy * uy) * (vx * vx + vy * vy) <= (r * r) * (s * s)
  roots_keep_order(dot, r * s)
}

proof fn roots_keep_order(a: Int, b: Int) {
  require b >= 0, a * a <= b * b
  claim -b <= a <= b
}
