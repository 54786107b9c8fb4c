// The terms in which the claims about the limit are stated. None of this runs.
part of gradient

// The rule is |gap| <= limit * distance. Here both sides are squared, to avoid a square root, and
// are in billionths of a degree.
pub spec fn is_allowed(gap_in_tenths: Int, limit: Limit, a: Point, b: Point) -> Bool {
  gap = gap_in_tenths * 100_000_000
  dx = a.x.units - b.x.units
  dy = a.y.units - b.y.units
  gap * gap <= limit.units * limit.units * (dx * dx + dy * dy)
}

// The same, with the allowance rounded up to a tenth: a gap that's a tenth smaller is below it.
pub spec fn is_allowed_rounded_up(gap_in_tenths: Int, limit: Limit, a: Point, b: Point) -> Bool {
  smaller = (gap_in_tenths.abs() - 1) * 100_000_000
  gap_in_tenths == 0 or smaller * smaller < limit.units * limit.units * squared_distance(a, b)
}

// Whether a temperature at `point` is close enough to the one at each of `points`.
pub spec fn fits_among(
  tenths: Int,
  point: Point,
  temperatures: [Celsius],
  points: [Point],
  limit: Limit,
) -> Bool {
  temperatures.size == points.size and every i in 0..points.size {
    is_allowed_rounded_up(tenths - temperatures[i].units, limit, point, points[i])
  }
}

pub spec fn keeps_limit(temperatures: [Celsius], points: [Point], limit: Limit) -> Bool {
  temperatures.size == points.size and every i in 0..points.size {
    every j in 0..points.size {
      is_allowed(temperatures[i].units - temperatures[j].units, limit, points[i], points[j])
    }
  }
}

// The same rule as `keeps_limit`, in the form that `cooled` works with.
spec fn are_close(temperatures: [Celsius], points: [Point], limit: Limit) -> Bool {
  every i in 0..points.size {
    every j in 0..points.size {
      temperatures[j] <= temperatures[i] + allowed_gap(limit, points[i], points[j])
    }
  }
}

// Any other temperatures that the points could have been given, to compare an answer with.
pub spec data Rival { tenths: List<Int> }

pub spec fn Rival.keeps_limit(self, points: [Point], limit: Limit) -> Bool {
  @tenths.size == points.size and every i in 0..points.size {
    every j in 0..points.size {
      is_allowed(@tenths[i] - @tenths[j], limit, points[i], points[j])
    }
  }
}

pub spec fn Rival.is_never_above(self, temperatures: [Celsius]) -> Bool {
  @tenths.size == temperatures.size and every i, t in temperatures { @tenths[i] <= t.units }
}

pub spec fn Rival.is_never_below(self, temperatures: [Celsius]) -> Bool {
  @tenths.size == temperatures.size and every i, t in temperatures { @tenths[i] >= t.units }
}

// `low` keeps the limit by cooling alone, and no other way to do that leaves any point warmer.
pub spec fn is_least_cooling(
  low: [Celsius],
  natural: [Celsius],
  points: [Point],
  limit: Limit,
) -> Bool {
  keeps_limit(low, points, limit)
    and natural.size == low.size
    and every i, t in natural { low[i] <= t }
    and every rival: Rival {
      if rival.keeps_limit(points, limit) and rival.is_never_above(natural) {
        rival.is_never_above(low)
      }
    }
}

// `high` keeps the limit by warming alone, and no other way to do that leaves any point colder.
pub spec fn is_least_warming(
  high: [Celsius],
  natural: [Celsius],
  points: [Point],
  limit: Limit,
) -> Bool {
  keeps_limit(high, points, limit)
    and natural.size == high.size
    and every i, t in natural { high[i] >= t }
    and every rival: Rival {
      if rival.keeps_limit(points, limit) and rival.is_never_below(natural) {
        rival.is_never_below(high)
      }
    }
}

pub spec fn is_halfway(middle: [Celsius], low: [Celsius], high: [Celsius]) -> Bool {
  middle.size == low.size == high.size
    and every i, t in middle { t.units == (low[i].units + high[i].units).floor_div(2) }
}

// The greatest cooling equals the greatest warming, or is a tenth more.
pub spec fn gives_way_equally(answer: [Celsius], natural: [Celsius]) -> Bool {
  answer.size == natural.size and every i in 0..natural.size {
    (any j in 0..natural.size {
      answer[j].units - natural[j].units + 1 >= natural[i].units - answer[i].units
    })
      and (any j in 0..natural.size {
        natural[j].units - answer[j].units >= answer[i].units - natural[i].units
      })
  }
}

// However else the limit is kept, some point has to move as far as any does in `answer`.
pub spec fn moves_least(
  answer: [Celsius],
  natural: [Celsius],
  points: [Point],
  limit: Limit,
) -> Bool {
  answer.size == natural.size == points.size and every rival: Rival {
    if rival.keeps_limit(points, limit) {
      every i in 0..natural.size {
        any j in 0..natural.size {
          (rival.tenths[j] - natural[j].units).abs() >= (answer[i].units - natural[i].units).abs()
        }
      }
    }
  }
}
