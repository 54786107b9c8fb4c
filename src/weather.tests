import ./calendar { Calendar, Month }
import ./climate { Band }
import ./fronts { Fronts }
import ./journey { Leg }
import ./sample { sundered_coast }

const year_length = 361

// Ten years of one region's weather, on the days of the year in the given range.
fn history(name: Str, first: Int = 1, last: Int = year_length) -> List<Weather> {
  world = sundered_coast()
  region = world.find_region(name) else panic("the example has that region")
  var days = List<Weather>()
  for year in 0..10 {
    for day in first..=last { days.push(of_day(world, year * year_length + day)[region]) }
  }

  days
}

fn winters(name: Str) -> List<Weather> { history(name, 1, 45) }
fn summers(name: Str) -> List<Weather> { history(name, 182, 226) }

fn mean_degrees(days: [Weather]) -> Int { days.sum(day => day.temperature.units) / days.size / 10 }

fn percent_wet(days: [Weather]) -> Int {
  100 * days.count(day => day.precipitation is not :dry) / days.size
}

test "seasons follow the bands" {
  expect -28 <= mean_degrees(winters("The Rime")) <= -22
  expect -3 <= mean_degrees(winters("Elder Vale")) <= 1
  expect 15 <= mean_degrees(summers("Elder Vale")) <= 20
  expect 23 <= mean_degrees(winters("Fever Isles")) < mean_degrees(summers("Fever Isles")) <= 28
}

test "each band has its own wet season" {
  expect 25 <= percent_wet(history("Elder Vale")) <= 45
  expect percent_wet(history("Glass Waste")) <= 2
  expect percent_wet(winters("Port Amber")) > 4 * percent_wet(summers("Port Amber"))
  expect percent_wet(summers("Fever Isles")) > 2 * percent_wet(winters("Fever Isles"))
}

test "a temperate winter has both rain and snow" {
  days = winters("Elder Vale")
  expect days.count(day => day.precipitation is :snow(_)) > 45
  expect days.count(day => day.precipitation is :rain(_)) > 45
}

test "a storm brings rain at exactly freezing, and snow just below" {
  normals = Normals { temperature: 10.0, swing: 5.0, humidity: 1.0, downpour: 18.0, wind: 10.0 }
  air = Air { storminess: 0.0, warmth: 0.0, wind_strength: 1.0, wind_from: :west }
  expect Weather(normals, air, 0).precipitation == :rain(18)
  expect Weather(normals, air, -0.1).precipitation == :snow(18)
}

test "another seed, or another year, has other weather" {
  world = sundered_coast()
  expect of_day(world, 1) != of_day(Campaign { ..world, seed: world.seed + 1 }, 1)
  expect of_day(world, 1) != of_day(world, 1 + year_length)
}

test "any campaign has sensible weather on any day" (any_campaign: Campaign, day: Day) {
  for weather in of_day(any_campaign, day) {
    expect -200 < weather.temperature < 130 and 0 <= weather.wind_speed < 300
    if weather.precipitation is :rain(depth) | :snow(depth) {
      expect depth > 0 and weather.cloud > 80
    }
  }
}

// A campaign with one inland plain at sea level, and a year of twelve months of 30 days.
fn lone_plain(band: Band) -> Campaign {
  Campaign {
    name: "Plain",
    seed: 1,
    max_degrees_per_unit: 0.1,
    calendar: Calendar { months: List.filled_by(12, i => Month { name: "M{i}", days: 30 }) },
    regions: [Region { name: "Home", x: 0, y: 0, band }],
  }
}

// Ten years of a lone plain's weather in one month.
fn history_of_month(plain: Campaign, month: Int) -> List<Weather> {
  List.filled_by(300, i => of_day(plain, i / 30 * 360 + month * 30 + i % 30 + 1)[0])
}

test "winter comes in the campaign's coldest month, and summer half a year later" {
  coldest = each(0, 1, 6, 11)
  plain = Campaign { ..lone_plain(:subarctic), coldest_month: "m{coldest}" }
  means = List.filled_by(12, month => mean_degrees(history_of_month(plain, month)))
  expect means.find_min_by(mean => mean) == coldest
  expect means.find_max_by(mean => mean) == (coldest + 6) % 12
}

// How much the cloud over the second region differs from the first one's some days before, summed
// over a year.
fn cloud_mismatch(pair: Campaign, days_later: Int) -> Int {
  gaps = List.filled_by(
    360,
    day => (of_day(pair, day)[0].cloud - of_day(pair, day + days_later)[1].cloud).abs(),
  )
  gaps.sum()
}

test "cloud drifts with the campaign's own fronts" {
  // The second region is 100 units downwind.
  (from, x, y) = each((Compass.east, -100, 0), (Compass.south, 0, 100))
  (width, days_apart, days_to_arrive) = each((200.0, 6.0, 3), (400.0, 20.0, 5))
  home = Region { name: "Home", x: 0, y: 0, band: :subarctic }
  away = Region { ..home, name: "Away", x: geometry.Distance(x), y: geometry.Distance(y) }
  pair = Campaign {
    ..lone_plain(:subarctic),
    fronts: Fronts { width, days_apart, from },
    regions: [home, away],
  }

  mismatches = List.filled_by(21, i => cloud_mismatch(pair, i - 10))
  expect mismatches.find_min_by(mismatch => mismatch) == 10 + days_to_arrive
}

test "every band has the winter and the summer that its name promises" {
  (band, winter, summer) = each(
    (Band.polar, -30, 2),
    (Band.subarctic, -17, 15),
    (Band.temperate, -1, 21),
    (Band.mediterranean, 8, 27),
    (Band.arid, 12, 34),
    (Band.tropical, 24, 28),
  )
  plain = Campaign { ..lone_plain(band), seed: each(1, 2) }
  expect (mean_degrees(history_of_month(plain, 0)) - winter).abs() <= 2
  expect (mean_degrees(history_of_month(plain, 6)) - summer).abs() <= 2
}

test "the first year only relabels the years" (first_year: calendar.FirstYear, day: Day) {
  world = sundered_coast()
  relabeled = Campaign { ..world, calendar: Calendar { ..world.calendar, first_year } }
  expect of_day(relabeled, day) == of_day(world, day)
}

test "there's weather at the far end of every range" {
  end = each(-1, 1)
  corner = geometry.Distance(end * 1_000_000)
  peak = Region { name: "Peak", x: corner, y: corner, elevation: 20_000.0, band: each(Band.all) }
  pit = Region { ..peak, name: "Pit", x: -corner, y: -corner, elevation: -10_000.0, coast: 1.0 }
  extreme = Campaign {
    ..lone_plain(:polar),
    max_degrees_per_unit: each(0, 100),
    fronts: Fronts { width: 0.001, days_apart: 0.1, from: :northwest },
    regions: [peak, pit],
  }

  weathers = of_day(extreme, end * calendar.max_day)
  expect -200 < weathers[0].temperature <= weathers[1].temperature < 130
}

// The place that's `percent` of the way from one of the campaign's regions to another.
fn place_between(world: Campaign, from: Size, to: Size, percent: Percent) -> Place {
  length = geometry.length_between(world.regions[from].point(), world.regions[to].point())
  leg = Leg { from, to, length, rest: 0, pace: 1, ends_in_halt: true }
  Place { leg, covered: geometry.Length.units(length.units * percent / 100) }
}

test "a party at a stop has that region's weather, even where the limit moved it" (day: Day) {
  world = Campaign { ..sundered_coast(), max_degrees_per_unit: each(0, 0.01, 0.15) }
  everywhere = of_day(world, day)
  expect of_party(world, place_between(world, 2, 7, 0), day, everywhere) == everywhere[2]
  expect of_party(world, place_between(world, 2, 7, 100), day, everywhere) == everywhere[7]
}

// Up to three kilometres, a climate is linear in the elevation.
test "a quarter of the way up a slope, a party has the weather that a region there would" {
  foot = Region { name: "Foot", x: -100, y: 0, band: :temperate }
  peak = Region { ..foot, name: "Peak", x: 140, y: -320, elevation: 2000.0 }
  inn = Region { ..foot, name: "Inn", x: -40, y: -80, elevation: 500.0 }
  slope = Campaign { ..lone_plain(:temperate), max_degrees_per_unit: 100, regions: [foot, peak] }
  for day in 1..=360 {
    expect of_party(slope, place_between(slope, 0, 1, 25), day, of_day(slope, day))
      == of_day(Campaign { ..slope, regions: [inn] }, day)[0]
  }
}

test "a region beside the road cools a party, and turns its rain to snow" {
  west = Region { name: "West", x: -5000, y: 0, band: :tropical }
  east = Region { ..west, name: "East", x: 5000 }
  glacier = Region { name: "Glacier", x: 0, y: 1, elevation: 5000.0, band: :polar }
  road = Campaign { ..lone_plain(:tropical), regions: [west, east, glacier] }
  var snowy_days = 0
  for day in 180..240 {
    everywhere = of_day(road, day)
    party = of_party(road, place_between(road, 0, 1, 50), day, everywhere)
    expect party.temperature == everywhere[2].temperature + 0.1
    expect party.precipitation is not :rain(_)
    if party.precipitation is :snow(_) { snowy_days += 1 }
  }

  expect snowy_days > 10
}

test "a party anywhere in any campaign has sensible weather" (
  world: Campaign,
  day: Day,
  percent: Percent,
) {
  last = world.regions.size - 1
  if world.regions[0].point() == world.regions[last].point() { return }
  party = of_party(world, place_between(world, 0, last, percent), day, of_day(world, day))
  expect -200 < party.temperature < 130 and 0 <= party.wind_speed < 300
}

test "weather is harsh from 15 mm of rain, 15 cm of snow or a wind of 62 km/h" {
  (depth, wind, is_harsh) = each((14.9, 61.0, false), (15.0, 0.0, true), (0.0, 62.0, true))
  normals = Normals { temperature: 0.0, swing: 0.0, humidity: 1.0, downpour: depth, wind }
  air = Air { storminess: 0.0, warmth: 0.0, wind_strength: 1.0, wind_from: :west }
  expect Weather(normals, air, each(-5, 5)).is_harsh() == is_harsh
}
