// Why the temperatures halfway between the least cooling and the least warming are a fair answer.
part of gradient

// Adding the same amount to every temperature changes no gap.
spec fn shifted(tenths: [Int], amount: Int) -> Rival {
  Rival { tenths: tenths.map(t => t + amount) }
}

spec fn in_tenths(temperatures: [Celsius]) -> [Int] { temperatures.map(t => t.units) }

// The least cooling and the least warming go equally far, at the points where they go furthest.
proof fn halfway_is_fair(
  halfway: [Celsius],
  low: [Celsius],
  high: [Celsius],
  natural: [Celsius],
  points: [Point],
  limit: Limit,
) {
  require is_least_cooling(low, natural, points, limit),
    is_least_warming(high, natural, points, limit)
  require is_halfway(halfway, low, high)
  claim gives_way_equally(halfway, natural)
  claim moves_least(halfway, natural, points, limit)

  if natural.size == 0 { return }
  coolings = range_list(0, natural.size).map(i => natural[i].units - low[i].units)
  warmings = range_list(0, natural.size).map(i => high[i].units - natural[i].units)
  hot = position_of_max(coolings)
  cold = position_of_max(warmings)
  spread = coolings[hot]
  prove every i in 0..natural.size { natural[i].units - low[i].units == coolings[i] <= spread }

  // Raised by the most that it cools, the cooling becomes a warming, and the other way round.
  raised = shifted(in_tenths(low), spread)
  prove raised.keeps_limit(points, limit) and raised.is_never_below(natural)
  prove raised.is_never_below(high)
  lowered = shifted(in_tenths(high), -warmings[cold])
  prove lowered.keeps_limit(points, limit) and lowered.is_never_above(natural)

  // So the two go equally far, and where one goes furthest, the other changes nothing.
  prove warmings[cold] == spread and high[hot] == natural[hot] and low[cold] == natural[cold]
  prove every i in 0..natural.size {
    (-spread).floor_div(2) <= halfway[i].units - natural[i].units <= spread.floor_div(2)
  }

  prove every rival: Rival {
    if rival.keeps_limit(points, limit) {
      any j in 0..natural.size { 2 * (rival.tenths[j] - natural[j].units).abs() >= spread }
    }
  } by {
    // Lowered by its largest move, a rival becomes a cooling.
    moves = range_list(0, natural.size).map(i => (rival.tenths[i] - natural[i].units).abs())
    furthest = position_of_max(moves)
    prove every i in 0..natural.size {
      (rival.tenths[i] - natural[i].units).abs() == moves[i] <= moves[furthest]
    }

    cooling = shifted(rival.tenths, -moves[furthest])
    prove cooling.keeps_limit(points, limit) and cooling.is_never_above(natural)
    prove cooling.tenths[hot] <= low[hot].units
    prove 2 * (rival.tenths[furthest] - natural[furthest].units).abs() >= spread
  }
}

spec fn position_of_max(values: [Int]) -> Int {
  claim if values.size > 0 {
    0 <= result < values.size and every value in values { value <= values[result] }
  }

  if values.size <= 1 { return 0 }
  last = values.size - 1
  earlier = position_of_max(values[..last])
  if values[earlier] >= values[last] { earlier } else { last }
}
