// The weather systems that drift over the map, as noise in space and time.
import math { tau }
import random
import extra/perlin
import ./calendar { Day }
import ./geometry { Point }

// The cases go clockwise. On the map, x grows to the east and y to the north.
pub table Compass | label: Str {
  north           | "N"
  northeast       | "NE"
  east            | "E"
  southeast       | "SE"
  south           | "S"
  southwest       | "SW"
  west            | "W"
  northwest       | "NW"
}

// Returns the point of the compass that's nearest to `eighths` of a turn clockwise from this one.
fn Compass.turned(self, eighths: F64) -> Compass {
  steps = eighths.round().to_int() else panic("a turn is a finite angle")
  Compass.all[(Int(self) + steps).floor_mod(8)]
}

// These ranges keep every sample within the coordinates that the noise is defined for.
pub type Width = F64 where 0.001 <= it <= 1e9, "must be 0.001 to 1000000000"
pub type DaysApart = F64 where 0.1 <= it <= 1e9, "must be 0.1 to 1000000000"

pub data Fronts {
  width: Width = 1000.0,        // the distance from one storm to the next
  days_apart: DaysApart = 6.0,  // how long they take to drift that far
  from: Compass = :west,
}

// What the passing systems are doing at one place on one day.
pub data Air {
  storminess: F64,     // from -1 under a high to 1 in the heart of a low
  warmth: F64,         // below -1 in a cold snap, and above 1 in a heat wave
  wind_strength: F64,  // as a multiple of the usual speed
  wind_from: Compass,
}

pub type Sky { fronts: Fronts, lows: perlin.Noise, air_masses: perlin.Noise }

pub fn Sky.new(fronts: Fronts, seed: u64) -> Sky {
  var rng = random.new(seed)
  Sky {
    fronts,
    lows: perlin.Noise { grid_spacing: 1.0, seed: rng.next(), octaves: 2, gain: 0.3 },
    air_masses: perlin.Noise { grid_spacing: 2.5, seed: rng.next() },
  }
}

// A front is this many times longer than it's wide.
const front_length = 1.6

// A system changes past recognition as it drifts this many widths.
const lifetime = 5.0

pub fn Sky.air_at(self, point: Point, day: Day) -> Air {
  // These coordinates are in widths, and move with the fronts. `left` is as seen facing downwind.
  bearing = tau * F64(Int(@fronts.from)) / 8.0
  (x, y) = (F64(point.x) / @fronts.width, F64(point.y) / @fronts.width)
  drift = F64(day) / @fronts.days_apart
  ahead = -x * bearing.sin() - y * bearing.cos() - drift
  left = (x * bearing.cos() - y * bearing.sin()) / front_length
  age = drift / lifetime

  storminess = @lows.sample_3d(ahead, left, age)
  rise_ahead = slope(step => @lows.sample_3d(ahead + step, left, age))
  rise_left = slope(step => @lows.sample_3d(ahead, left + step, age))

  // Wind circles a low anticlockwise, on top of the steady wind that carries the fronts.
  wind_ahead = 0.6 + 0.35 * rise_left
  wind_left = -0.45 * rise_ahead
  Air {
    storminess,
    // It's warm ahead of a low, and cold behind it.
    warmth: 1.2 * @air_masses.sample_3d(ahead, left, age) - 0.28 * rise_ahead,
    wind_strength: wind_ahead.hypot(wind_left) * storminess.exp(),
    wind_from: @fronts.from.turned(-wind_left.atan2(wind_ahead) * 8.0 / tau),
  }
}

// The slope of `f` at 0, taken over a step that's wide enough to pass over small ripples.
fn slope(f: fn(F64) -> F64) -> F64 { (f(0.1) - f(-0.1)) / 0.2 }
