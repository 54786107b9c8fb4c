// The limit on how fast temperature may change across the map. It's all in exact decimals, so the
// limit holds of the very figures that the almanac prints. `limited` keeps it among the regions,
// and `fitted` keeps it for a party. Their claims use the terms in proofs/gradient_terms.stet.
part proofs/gradient_terms, proofs/gradient, proofs/fitting

import ./geometry { Point, root_rounded_up, squared_distance }

pub type Celsius = Decimal(1)
pub type Rate = Decimal(6)

// This range and `geometry.Coordinate` are the widest round ones in which `allowed_gap` can't
// overflow.
pub type Limit = Rate where 0 <= it <= 100  // degrees for each unit of distance

// A limit is in millionths and a distance in thousandths, so their product is in billionths of a
// degree. Temperatures are in tenths.
const billionths_per_tenth = 100_000_000
const squared_tenth = billionths_per_tenth * billionths_per_tenth

// The square of the limit times the distance, in tenths of a degree. It's divided here, where the
// compiler knows the product's range, since that makes the loop over every pair of regions faster.
fn squared_allowance(limit: Limit, a: Point, b: Point, rounds_up: Bool) -> Int {
  dx = a.x.units - b.x.units
  dy = a.y.units - b.y.units
  squared_billionths = i128(limit.units * limit.units) * (dx * dx + dy * dy)
  Int((squared_billionths + if rounds_up { squared_tenth - 1 } else { 0 }) / squared_tenth)
}

// The most that the temperatures at two points may differ, rounded down to a tenth.
fn allowed_gap(limit: Limit, a: Point, b: Point) -> Celsius {
  claim result >= 0
  claim every gap: Int {
    is_allowed(gap, limit, a, b) == (-result.units <= gap <= result.units)
  }

  Celsius.units(squared_allowance(limit, a, b, rounds_up: false).isqrt())
}

fn allowed_gap_rounded_up(limit: Limit, a: Point, b: Point) -> Celsius {
  claim result >= 0 and reaches(result.units, limit, a, b)
  claim every gap: Int {
    is_allowed_rounded_up(gap, limit, a, b) == (-result.units <= gap <= result.units)
  }

  Celsius.units(root_rounded_up(squared_allowance(limit, a, b, rounds_up: true)))
}

// Keeps the limit by cooling alone, and cools no point more than it has to.
//
// This is Dijkstra's algorithm, which settles the points from the coldest up. One pass over the
// pairs wouldn't do, since gaps are rounded down, and so two short steps can allow less than one
// long one.
fn cooled(natural: [Celsius], points: [Point], limit: Limit) -> List<Celsius> {
  proved require natural.size == points.size
  claim result.size == points.size
  claim are_close(result, points, limit)
  claim is_least_cooling(result, natural, points, limit)
  claim if are_close(natural, points, limit) { result == natural }

  var temperatures = copy natural, is_settled = List.filled(points.size, false)
  while coldest_unsettled(temperatures, is_settled) is some(coldest) {
    decreases is_settled.count(is_done => not is_done)

    // A settled point is no warmer than any unsettled one, so nothing will cool it again.
    invariant every i in 0..points.size {
      every j in 0..points.size {
        if is_settled[i] {
          temperatures[j] <= temperatures[i] + allowed_gap(limit, points[i], points[j])
            and (is_settled[j] or temperatures[i] <= temperatures[j])
        }
      }
    }

    invariant every rival: Rival {
      if rival.keeps_limit(points, limit) and rival.is_never_above(natural) {
        rival.is_never_above(temperatures)
      }
    }

    cool_around(edit temperatures, coldest, points, limit)
    is_settled[coldest] = true
  }

  temperatures
}

// Keeps the limit by warming alone, which is cooling with every sign reversed.
fn warmed(natural: [Celsius], points: [Point], limit: Limit) -> List<Celsius> {
  proved require natural.size == points.size
  claim is_least_warming(result, natural, points, limit)
  claim if are_close(natural, points, limit) { result == natural }

  negated = natural.map(temperature => -temperature)
  negated_high = cooled(negated, points, limit)
  high = negated_high.map(temperature => -temperature)
  prove every rival: Rival {
    if rival.keeps_limit(points, limit) and rival.is_never_below(natural) {
      rival.is_never_below(high)
    }
  } by {
    spec mirrored = Rival { tenths: rival.tenths.map(t => -t) }
    prove mirrored.keeps_limit(points, limit)
  }

  high
}

fn coldest_unsettled(temperatures: [Celsius], is_settled: [Bool]) -> Size? {
  proved require temperatures.size == is_settled.size
  claim if result is some(coldest) { coldest < is_settled.size and not is_settled[coldest] }
  claim every i in 0..is_settled.size {
    is_settled[i] or (result is some(coldest) and temperatures[coldest] <= temperatures[i])
  }

  var found: Size? = none
  for i, temperature in temperatures {
    if is_settled[i] { continue }
    if found is some(coldest) and temperatures[coldest] <= temperature { continue }
    found = i
  }

  found
}

// Cools each point that's too much warmer than the one at `center`.
fn cool_around(edit temperatures: [Celsius], center: Size, points: [Point], limit: Limit) {
  proved require center < temperatures.size == points.size
  claim every i in 0..points.size {
    temperatures[i] == min(
      (old temperatures)[i],
      (old temperatures)[center] + allowed_gap(limit, points[center], points[i]),
    )
  }

  base = temperatures[center]
  for i, point in points {
    if temperatures[i] <= base { continue }
    temperatures[i] = min(temperatures[i], base + allowed_gap(limit, points[center], point))
  }
}

// Draws the temperatures together until they keep the limit. Each ends up halfway between what
// cooling alone and warming alone would make it, so the warm side and the cold side give way
// equally.
pub fn limited(natural: [Celsius], points: [Point], limit: Limit) -> List<Celsius> {
  proved require natural.size == points.size
  claim keeps_limit(result, points, limit)
  claim if keeps_limit(natural, points, limit) { result == natural }
  claim any low: List<Celsius> {
    any high: List<Celsius> {
      is_least_cooling(low, natural, points, limit)
        and is_least_warming(high, natural, points, limit)
        and is_halfway(result, low, high)
    }
  }

  claim gives_way_equally(result, natural)
  claim moves_least(result, natural, points, limit)
  claim terminates

  low = cooled(natural, points, limit)
  high = warmed(natural, points, limit)
  halfway =
    List.filled_by(points.size, i => Celsius.units((low[i].units + high[i].units).floor_div(2)))
  proof halfway_is_fair(halfway, low, high, natural, points, limit)
  halfway
}

// Moves the temperature at one more point as little as will fit it among the others, which stay as
// they are. Its allowances are rounded up, since otherwise there may be no figure that fits.
pub fn fitted(
  natural: Celsius,
  point: Point,
  temperatures: [Celsius],
  points: [Point],
  limit: Limit,
) -> Celsius {
  proved require keeps_limit(temperatures, points, limit)
  claim fits_among(result.units, point, temperatures, points, limit)
  claim every rival: Int {
    if fits_among(rival, point, temperatures, points, limit) {
      (result.units - natural.units).abs() <= (rival - natural.units).abs()
    }
  }

  // Any two of these ranges overlap, so moving into one never leaves an earlier one.
  var temperature = natural
  for i, other in temperatures {
    // The temperature is within the range of every point so far.
    invariant every j in 0..i {
      (temperature.units - temperatures[j].units).abs()
        <= allowed_gap_rounded_up(limit, point, points[j]).units
    }

    gap = allowed_gap_rounded_up(limit, point, points[i])
    prove every j in 0..i {
      (other.units - temperatures[j].units).abs()
        <= gap.units + allowed_gap_rounded_up(limit, point, points[j]).units
    } by {
      no_detour_is_shorter(
        other.units - temperatures[j].units,
        gap.units,
        allowed_gap_rounded_up(limit, point, points[j]).units,
        limit,
        points[i],
        point,
        points[j],
      )
    }

    temperature = temperature.clamp(other - gap, other + gap)
  }

  temperature
}
