// The almanac's text: a title, and then an entry for each day.
import unicode
import ./calendar { Calendar, Day }
import ./campaign { Campaign }
import ./fronts { Compass }
import ./imperial
import ./march { March, Morning }
import ./scales { intensity }
import ./weather { Precipitation, Speed, Weather }

pub type Units = metric | imperial

pub type Almanac {
  campaign: Campaign,
  party: March?,
  shown: List<Int>,  // positions in the campaign's regions
  name_width: Int,
  units: Units,
}
  claim every i in @shown { 0 <= i < @campaign.regions.size }

pub data UnknownRegion { name: Text }

// Shows the named regions once each, in the order given, after any party. With no party and no
// names, it shows them all.
pub fn Almanac.new(
  take campaign: Campaign,
  region_names: [Text],
  take party: March? = none,
  units: Units = :metric,
) -> Almanac {
  // Choosing regions leaves the campaign whole, since hidden ones still affect their neighbours.
  claim if succeeds { identical(result.campaign, old campaign) }
  claim if succeeds { result.party == old party }
  claim if succeeds { result.units == units }

  var shown = List<Int>()
  for name in region_names {
    shown.push_unique(campaign.find_region(name) else fail UnknownRegion { name })
  }

  if shown.is_empty() and party is none { shown = List.filled_by(campaign.regions.size, i => i) }
  var widths = shown.map(i => unicode.display_width(campaign.regions[i].name))
  if party is some(march) { widths.push(unicode.display_width(march.name)) }
  name_width = widths.max() else panic("a campaign has a region")
  Almanac { campaign, party, shown, name_width, units }
}

// Passes the text to `add` a day at a time, so that a long span takes no more memory than a short
// one. With a party, the days have to be within its journey.
pub fn Almanac.write<E>(self, first: Day, last: Day, add: fn([u8]) fails E) uses nothing {
  add("{@campaign.name}, seed {@campaign.seed}\n")
  for day in first..=last { add(@entry(day)) }
}

fn Almanac.entry(self, day: Day) -> Text {
  // The heading has this day's date. Each row has its own region's weather, from the whole campaign
  // and this day alone. So it's the same whichever other days and regions are shown.
  // A party's row likewise has the weather of that morning's place.
  claim result
    == "\n{@campaign.calendar.date_text(day)} (day {day})\n".bytes
      + (if @party is some(march) {
        morning = march.mornings[day - march.start]
        party = weather.of_party(@campaign, morning.place, day, weather.of_day(@campaign, day))
        row(march.name, @name_width, party, @units)
          + "    {progress_text(@campaign, morning)}\n".bytes
      } else {
        "".bytes
      })
      + @shown.flat_map(i => {
        row(@campaign.regions[i].name, @name_width, weather.of_day(@campaign, day)[i], @units)
      })

  everywhere = weather.of_day(@campaign, day)
  var text = heading(@campaign.calendar, day)
  if @party is some(march) {
    morning = march.mornings[day - march.start]
    @add_row(edit text, march.name, weather.of_party(@campaign, morning.place, day, everywhere))
    text.add("    {progress_text(@campaign, morning)}\n")
  }

  for region in @shown {
    @add_row(edit text, @campaign.regions[region].name, everywhere[region])
  }

  text
}

fn Almanac.add_row(self, edit text: Text, name: Str, weather: Weather) {
  claim text.bytes == (old text).bytes + row(name, @name_width, weather, @units)

  text.add("  {unicode.pad_end(name, @name_width)} {describe(weather, @units)}\n")
}

fn progress_text(campaign: Campaign, morning: Morning) -> Text {
  from = campaign.regions[morning.place.leg.from].name
  to = campaign.regions[morning.place.leg.to].name
  match morning.activity {
    :resting => "resting at {from}"
    :full_pace => "{from} to {to}, {morning.place.to_go()} to go"
    :half_pace => "{from} to {to}, {morning.place.to_go()} to go, half pace"
    :arrived => "arrived at {to}"
  }
}

fn heading(dates: Calendar, day: Day) -> Text { "\n{dates.date_text(day)} (day {day})\n" }

spec fn row(name: Str, name_width: Int, weather: Weather, units: Units) -> [u8] {
  "  {unicode.pad_end(name, name_width)} {describe(weather, units)}\n".bytes
}

fn describe(weather: Weather, units: Units) -> Text {
  claim result.starts_with(match units {
    :metric => "{weather.temperature.text().pad_start(6)}°C"
    :imperial => "{"{imperial.temperature(weather)}".pad_start(6)}°F"
  })

  claim if result.contains("snow") { weather.temperature < 0 }
  claim if result.contains("snow") { imperial.temperature(weather) < 32 }

  (degrees, scale) = match units {
    :metric => (weather.temperature.text(), 'C')
    :imperial => ("{imperial.temperature(weather)}", 'F')
  }

  cloud = scales.cloud_word(weather.cloud).pad_end(8) + "{weather.cloud}%".pad_start(5)
  precipitation = precipitation_text(weather.precipitation, units).pad_end(19)
  wind = wind_text(weather.wind_speed, weather.wind_from, units)
  "{degrees.pad_start(6)}°{scale}  {cloud}  {precipitation} {wind}"
}

fn precipitation_text(precipitation: Precipitation, units: Units) -> Text {
  claim result.contains("snow") == (precipitation is :snow(_)) by {
    prove if precipitation is :snow(depth) {
      result.starts_with("snow")
        or result.starts_with("light snow")
        or result.starts_with("heavy snow")
    }
  }

  match (precipitation, units) {
    (:dry, _) => "dry"
    (:rain(depth), :metric) => "{intensity(depth).rain_word} {depth} mm"
    (:rain(depth), :imperial) => "{intensity(depth).rain_word} {imperial.rain(depth)} in"
    (:snow(depth), :metric) => "{intensity(depth).snow_word} {depth} cm"
    (:snow(depth), :imperial) => "{intensity(depth).snow_word} {imperial.snow(depth)} in"
  }
}

fn wind_text(speed: Speed, from: Compass, units: Units) -> Text {
  force = scales.wind_force(speed)
  if force is :calm { return force.name }
  match units {
    :metric => "{force.name} {from.label} {speed} km/h"
    :imperial => "{force.name} {from.label} {imperial.miles_an_hour(speed)} mph"
  }
}

pub proof fn harsh_weather_is_what_the_words_say(weather: Weather, units: Units) {
  claim weather.is_harsh()
    == (precipitation_text(weather.precipitation, units).starts_with("heavy")
      or wind_text(weather.wind_speed, weather.wind_from, units).starts_with("gale")
      or wind_text(weather.wind_speed, weather.wind_from, units).starts_with("storm"))
}

pub proof fn units_change_no_word(precipitation: Precipitation, speed: Speed, from: Compass) {
  claim same_precipitation_words(
    precipitation_text(precipitation, :metric),
    precipitation_text(precipitation, :imperial),
  )
  claim same_wind_word(wind_text(speed, from, :metric), wind_text(speed, from, :imperial))
}

spec fn same_precipitation_words(a: Str, b: Str) -> Bool {
  (a == "dry" and b == "dry")
    or both_start(a, b, "drizzle ")
    or both_start(a, b, "rain ")
    or both_start(a, b, "heavy rain ")
    or both_start(a, b, "light snow ")
    or both_start(a, b, "snow ")
    or both_start(a, b, "heavy snow ")
}

spec fn same_wind_word(a: Str, b: Str) -> Bool {
  (a == "calm" and b == "calm")
    or both_start(a, b, "breeze ")
    or both_start(a, b, "wind ")
    or both_start(a, b, "gale ")
    or both_start(a, b, "storm ")
}

spec fn both_start(a: Str, b: Str, words: Str) -> Bool {
  a.starts_with(words) and b.starts_with(words)
}
