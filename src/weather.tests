import ./sample { sundered_coast }

const year_length = 361

// Ten years of one region's weather, on the days of the year in the given range.
fn history(name: Str, first: Int = 1, last: Int = year_length) -> List<Weather> {
  coast = sundered_coast()
  region = coast.find_region(name) else panic("the example has that region")
  var days = List<Weather>()
  for year in 0..10 {
    for day in first..=last { days.push(of_day(coast, year * year_length + day)[region]) }
  }

  days
}

fn winters(name: Str) -> List<Weather> { history(name, 1, 45) }
fn summers(name: Str) -> List<Weather> { history(name, 182, 226) }

fn mean_degrees(days: [Weather]) -> Int { days.sum(day => day.temperature.units) / days.size / 10 }

fn percent_wet(days: [Weather]) -> Int {
  100 * days.count(day => day.precipitation is not :dry) / days.size
}

test "seasons follow the bands" {
  expect -28 <= mean_degrees(winters("The Rime")) <= -22
  expect -3 <= mean_degrees(winters("Elder Vale")) <= 1
  expect 15 <= mean_degrees(summers("Elder Vale")) <= 20
  expect 23 <= mean_degrees(winters("Fever Isles")) < mean_degrees(summers("Fever Isles")) <= 28
}

test "each band has its own wet season" {
  expect 25 <= percent_wet(history("Elder Vale")) <= 45
  expect percent_wet(history("Glass Waste")) <= 2
  expect percent_wet(winters("Port Amber")) > 4 * percent_wet(summers("Port Amber"))
  expect percent_wet(summers("Fever Isles")) > 2 * percent_wet(winters("Fever Isles"))
}

test "a temperate winter has both rain and snow" {
  days = winters("Elder Vale")
  expect days.count(day => day.precipitation is :snow(_)) > 45
  expect days.count(day => day.precipitation is :rain(_)) > 45
}

test "a storm brings rain at exactly freezing, and snow just below" {
  normals = Normals { temperature: 10.0, swing: 5.0, humidity: 1.0, downpour: 18.0, wind: 10.0 }
  air = Air { storminess: 0.0, warmth: 0.0, wind_strength: 1.0, wind_from: :west }
  expect Weather(normals, air, 0).precipitation == :rain(18)
  expect Weather(normals, air, -0.1).precipitation == :snow(18)
}

test "another seed, or another year, has other weather" {
  coast = sundered_coast()
  expect of_day(coast, 1) != of_day(Campaign { ..coast, seed: coast.seed + 1 }, 1)
  expect of_day(coast, 1) != of_day(coast, 1 + year_length)
}

test "any campaign has sensible weather on any day" (any_campaign: Campaign, day: Day) {
  for weather in of_day(any_campaign, day) {
    expect -200 < weather.temperature < 130 and 0 <= weather.wind_speed < 300
    if weather.precipitation is :rain(depth) | :snow(depth) {
      expect depth > 0 and weather.cloud > 80
    }
  }
}
