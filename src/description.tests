test precipitation_text {
  :dry, :metric          => "dry"
  :rain(0.1), :metric    => "drizzle 0.1 mm"
  :rain(1.9), :metric    => "drizzle 1.9 mm"
  :rain(2), :metric      => "rain 2.0 mm"
  :rain(14.9), :metric   => "rain 14.9 mm"
  :rain(15), :metric     => "heavy rain 15.0 mm"
  :snow(0.1), :metric    => "light snow 0.1 cm"
  :snow(1.9), :metric    => "light snow 1.9 cm"
  :snow(2), :metric      => "snow 2.0 cm"
  :snow(14.9), :metric   => "snow 14.9 cm"
  :snow(15), :metric     => "heavy snow 15.0 cm"
  :dry, :imperial        => "dry"
  :rain(0.1), :imperial  => "drizzle 0.01 in"
  :rain(1.9), :imperial  => "drizzle 0.07 in"
  :rain(2), :imperial    => "rain 0.08 in"
  :rain(14.9), :imperial => "rain 0.59 in"
  :rain(15), :imperial   => "heavy rain 0.59 in"
  :rain(25.4), :imperial => "heavy rain 1.00 in"
  :snow(0.1), :imperial  => "light snow 0.1 in"
  :snow(14.9), :imperial => "snow 5.9 in"
  :snow(15), :imperial   => "heavy snow 5.9 in"
}

test wind_text {
  0, :north, :metric        => "calm"
  1, :north, :metric        => "calm"
  2, :north, :metric        => "breeze N 2 km/h"
  28, :east, :metric        => "breeze E 28 km/h"
  29, :southeast, :metric   => "wind SE 29 km/h"
  61, :southwest, :metric   => "wind SW 61 km/h"
  62, :northeast, :metric   => "gale NE 62 km/h"
  88, :west, :metric        => "gale W 88 km/h"
  89, :south, :metric       => "storm S 89 km/h"
  200, :northwest, :metric  => "storm NW 200 km/h"
  1, :north, :imperial      => "calm"
  2, :north, :imperial      => "breeze N 1 mph"
  29, :southeast, :imperial => "wind SE 18 mph"
  62, :west, :imperial      => "gale W 39 mph"
  88, :west, :imperial      => "gale W 55 mph"
  89, :west, :imperial      => "storm W 55 mph"
}

test "a row shows the weather's own figures, and says snow only below freezing" (weather: Weather) {
  row = describe(weather, :metric)
  words = row.words().list()
  expect words[0] == "{weather.temperature}°C" and words[2] == "{weather.cloud}%"
  expect row.contains("snow") == (weather.precipitation is :snow(_))
  if row.contains("snow") { expect words[0].starts_with("-") }
}

test "an imperial row says snow only below 32°F" (weather: Weather) {
  row = describe(weather, :imperial)
  degrees = row.cut_text("°F").0.trim().to_int() else panic("a row begins with whole degrees")
  expect row.contains("snow") == (weather.precipitation is :snow(_))
  if row.contains("snow") { expect degrees < 32 }
}

test "weather slows a party just when its row says so" (weather: Weather) {
  row = describe(weather, each(Units.all))
  expect weather.is_harsh()
    == ["heavy rain", "heavy snow", "gale", "storm"].any(words => row.contains(words))
}
