const origin = Point { x: 0, y: 0 }

// How unlike the storms at `later` are to those at the origin some days before, on average.
fn mismatch(sky: Sky, later: Point, days_later: Int) -> F64 {
  var total = 0.0
  for day in 0..500 {
    total += (
      sky.air_at(origin, day).storminess - sky.air_at(later, day + days_later).storminess
    ).abs()
  }

  total / 500.0
}

test "a storm arrives downwind when it's due, and not upwind" {
  (from, x, y) =
    each((Compass.west, 500, 0), (Compass.north, 0, -500), (Compass.southeast, -354, 354))
  sky = Sky(Fronts { width: 1000.0, days_apart: 6.0, from }, each(1, 2))
  expect mismatch(sky, Point { x: geometry.Distance(x), y: geometry.Distance(y) }, 3) < 0.15
  expect mismatch(sky, Point { x: geometry.Distance(-x), y: geometry.Distance(-y) }, 3) > 0.25
}

test "neighbours share their storms, and far places don't" {
  sky = Sky(Fronts {}, 1)
  expect mismatch(sky, Point { x: 10, y: 10 }, 0) < 0.04
  expect mismatch(sky, Point { x: 0, y: 5000 }, 0) > 0.25
}

test "the wind mostly comes from the same side as the fronts" {
  from = each(Compass.all)
  sky = Sky(Fronts { from }, 1)
  winds = List.filled_by(1000, day => sky.air_at(origin, day).wind_from)
  expect winds.count(wind => [from.turned(-1.0), from, from.turned(1.0)].has(wind)) > 550
}

test "under westerlies, most south winds are warm and most north winds are cold" {
  sky = Sky(Fronts {}, each(1, 2, 3))
  days = List.filled_by(2000, day => sky.air_at(origin, day))
  southerly = days.filter(air => air.wind_from is :south)
  northerly = days.filter(air => air.wind_from is :north)
  expect southerly.count(air => air.warmth > 0.0) > southerly.size * 6 / 10
  expect northerly.count(air => air.warmth < 0.0) > northerly.size * 6 / 10
}

test "the air is defined at the far end of every range" {
  fronts = Fronts { width: each(0.001, 1e9), days_apart: each(0.1, 1e9), from: :southwest }
  corner = Point { x: 1_000_000, y: 1_000_000 }
  air = Sky(fronts, u64.max_value()).air_at(corner, each(-calendar.max_day, calendar.max_day))
  expect air.storminess.abs() <= 1.0 and air.warmth.abs() < 3.0 and 0.0 <= air.wind_strength < 12.0
}
