// Describes the weather in words and figures, as the columns that follow a row's name.
part proofs/description

import ./fronts { Compass }
import ./imperial
import ./scales
import ./weather { Precipitation, Speed, Weather }

pub type Units = metric | imperial

pub fn describe(weather: Weather, units: Units) -> Text {
  claim result.starts_with(match units {
    :metric => "{weather.temperature.text().pad_start(6)}°C"
    :imperial => "{"{imperial.temperature(weather)}".pad_start(6)}°F"
  })

  claim if result.contains("snow") { weather.temperature < 0 }
  claim if result.contains("snow") { imperial.temperature(weather) < 32 }

  (degrees, scale) = match units {
    :metric => (weather.temperature.text(), 'C')
    :imperial => ("{imperial.temperature(weather)}", 'F')
  }

  cloud = scales.cloud_word(weather.cloud).pad_end(8) + "{weather.cloud}%".pad_start(5)
  precipitation = precipitation_text(weather.precipitation, units).pad_end(19)
  wind = wind_text(weather.wind_speed, weather.wind_from, units)
  "{degrees.pad_start(6)}°{scale}  {cloud}  {precipitation} {wind}"
}

fn precipitation_text(precipitation: Precipitation, units: Units) -> Text {
  claim result.contains("snow") == (precipitation is :snow(_)) by {
    prove if precipitation is :snow(depth) {
      result.starts_with("snow")
        or result.starts_with("light snow")
        or result.starts_with("heavy snow")
    }
  }

  match (precipitation, units) {
    (:dry, _) => "dry"
    (:rain(depth), :metric) => "{scales.intensity(depth).rain_word} {depth} mm"
    (:rain(depth), :imperial) => "{scales.intensity(depth).rain_word} {imperial.rain(depth)} in"
    (:snow(depth), :metric) => "{scales.intensity(depth).snow_word} {depth} cm"
    (:snow(depth), :imperial) => "{scales.intensity(depth).snow_word} {imperial.snow(depth)} in"
  }
}

fn wind_text(speed: Speed, from: Compass, units: Units) -> Text {
  force = scales.wind_force(speed)
  if force is :calm { return force.name }
  match units {
    :metric => "{force.name} {from.label} {speed} km/h"
    :imperial => "{force.name} {from.label} {imperial.miles_an_hour(speed)} mph"
  }
}
