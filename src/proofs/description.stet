// The printed words say when a party is slowed, and are the same in either units. They're spelled
// out again here, so that a slip in scales.stet can't change both.
part of description

pub proof fn harsh_weather_is_what_the_words_say(weather: Weather, units: Units) {
  claim weather.is_harsh()
    == (precipitation_text(weather.precipitation, units).starts_with("heavy")
      or wind_text(weather.wind_speed, weather.wind_from, units).starts_with("gale")
      or wind_text(weather.wind_speed, weather.wind_from, units).starts_with("storm"))
}

pub proof fn units_change_no_word(precipitation: Precipitation, speed: Speed, from: Compass) {
  claim same_precipitation_words(
    precipitation_text(precipitation, :metric),
    precipitation_text(precipitation, :imperial),
  )
  claim same_wind_word(wind_text(speed, from, :metric), wind_text(speed, from, :imperial))
}

spec fn same_precipitation_words(a: Str, b: Str) -> Bool {
  (a == "dry" and b == "dry")
    or both_start(a, b, "drizzle ")
    or both_start(a, b, "rain ")
    or both_start(a, b, "heavy rain ")
    or both_start(a, b, "light snow ")
    or both_start(a, b, "snow ")
    or both_start(a, b, "heavy snow ")
}

spec fn same_wind_word(a: Str, b: Str) -> Bool {
  (a == "calm" and b == "calm")
    or both_start(a, b, "breeze ")
    or both_start(a, b, "wind ")
    or both_start(a, b, "gale ")
    or both_start(a, b, "storm ")
}

spec fn both_start(a: Str, b: Str, words: Str) -> Bool {
  a.starts_with(words) and b.starts_with(words)
}
