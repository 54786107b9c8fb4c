// Converts the weather's metric figures to Fahrenheit, inches and miles an hour.
import ./gradient { Celsius }
import ./weather { Depth, Speed, Weather }

pub type RainInches = Decimal(2)
pub type SnowInches = Decimal(1)

const freezing_fahrenheit = 32

// The temperature to show for this weather. Snow is reported only below freezing, so beside snow,
// -0.1 and -0.2 °C become 31 °F, though 32 is nearer.
pub fn temperature(weather: Weather) -> Int {
  claim if weather.precipitation is :snow(_) { result < 32 }
  claim if weather.precipitation is :rain(_) { result >= 32 }
  claim if weather.precipitation is :snow(_) and -2 <= weather.temperature.units <= -1 {
    result == 31
  } else {
    is_nearest(result - 32, 9 * weather.temperature.units, 5 * 10)
  }

  degrees = fahrenheit(weather.temperature)
  if weather.precipitation is :snow(_) { min(degrees, freezing_fahrenheit - 1) } else { degrees }
}

// A Celsius degree is 9/5 of a Fahrenheit one, and `units` counts tenths of it.
fn fahrenheit(celsius: Celsius) -> Int { scaled(celsius.units, 9, 5 * 10) + freezing_fahrenheit }

pub fn rain(millimetres: Depth) -> RainInches {
  claim result >= 0.01
  claim if millimetres.units >= 2 {
    is_nearest(result.units, 100 * millimetres.units, 254)
  } else {
    result == 0.01
  }

  RainInches.units(inch_units(millimetres))
}

pub fn snow(centimetres: Depth) -> SnowInches {
  claim result >= 0.1
  claim if centimetres.units >= 2 {
    is_nearest(result.units, 100 * centimetres.units, 254)
  } else {
    result == 0.1
  }

  SnowInches.units(inch_units(centimetres))
}

// An inch is 254 tenths of a millimetre, so 100/254 turns rain's tenths into hundredths of an inch.
// Snow is counted in tenths of a centimetre and of an inch. Both are ten times as deep as rain's
// units, so the same fraction converts it. Whatever falls shows as more than nothing.
fn inch_units(depth: Depth) -> Int { max(scaled(depth.units, 100, 254), 1) }

// A mile is 1.609344 km.
pub fn miles_an_hour(speed: Speed) -> Int {
  claim is_nearest(result, 1_000_000 * speed, 1_609_344)

  scaled(speed, 1_000_000, 1_609_344)
}

// Multiplies by a fraction, and rounds to the nearest. Halves go upward even below zero, where
// `mul_div` would take them away from zero.
fn scaled(figure: Int, numerator: Int, denominator: Int) -> Int {
  Int((2 * i128(figure) * numerator + denominator).floor_div(2 * denominator))
}

// Whether the fraction is from `whole` less a half up to, but not including, `whole` and a half.
spec fn is_nearest(whole: Int, numerator: Int, denominator: Int) -> Bool {
  (2 * whole - 1) * denominator <= 2 * numerator < (2 * whole + 1) * denominator
}
