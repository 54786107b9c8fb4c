// The scales that grade cloud, precipitation and wind, and the word for each grade. They go by the
// metric figures, whichever units are shown.
import ./weather { Depth, Percent, Speed }

pub table cloud_word(cloud: Percent) -> Str {
  0..=19  => "clear"
  20..=49 => "fair"
  50..=84 => "cloudy"
  else    => "overcast"
}

pub table Intensity | rain_word: Str | snow_word: Str {
  light             | "drizzle"      | "light snow"
  moderate          | "rain"         | "snow"
  heavy             | "heavy rain"   | "heavy snow"
}

// Rain's millimetres and snow's centimetres share one scale.
pub fn intensity(depth: Depth) -> Intensity {
  if depth < 2 { :light } else if depth < 15 { :moderate } else { :heavy }
}

// Each case's name is the word that's printed.
pub type WindForce = calm | breeze | wind | gale | storm

// A gale and a storm begin where they do on the Beaufort scale.
pub table wind_force(speed: Speed) -> WindForce {
  0..=1   => :calm
  2..=28  => :breeze
  29..=61 => :wind
  62..=88 => :gale
  else    => :storm
}
