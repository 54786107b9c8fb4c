// Converts the weather's metric figures to Fahrenheit, inches and miles an hour.
import ./gradient { Celsius }
import ./weather { Depth, Speed, Weather }

pub type RainInches = Decimal(2)
pub type SnowInches = Decimal(1)

const freezing_fahrenheit = 32

// The temperature to show for this weather. Snow is reported only below freezing, so beside snow,
// -0.1 and -0.2 °C become 31 °F, though 32 is nearer.
pub fn temperature(weather: Weather) -> Int {
  degrees = fahrenheit(weather.temperature)
  if weather.precipitation is :snow(_) { min(degrees, freezing_fahrenheit - 1) } else { degrees }
}

fn fahrenheit(celsius: Celsius) -> Int { scaled(celsius.units, 9, 50) + freezing_fahrenheit }

// An inch is 254 tenths of a millimetre. Whatever falls shows as more than nothing.
pub fn rain(millimetres: Depth) -> RainInches {
  RainInches.units(max(scaled(millimetres.units, 100, 254), 1))
}

// A tenth of a centimetre is a millimetre, and ten inches are 254 of those.
pub fn snow(centimetres: Depth) -> SnowInches {
  SnowInches.units(max(scaled(centimetres.units, 100, 254), 1))
}

// A mile is 1.609344 km.
pub fn miles_an_hour(speed: Speed) -> Int { scaled(speed, 1_000_000, 1_609_344) }

// Multiplies by a fraction, and rounds to the nearest. Halves go upward even below zero, where
// `mul_div` would take them away from zero.
fn scaled(figure: Int, numerator: Int, denominator: Int) -> Int {
  Int((2 * i128(figure) * numerator + denominator).floor_div(2 * denominator))
}
