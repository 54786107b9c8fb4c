// A day's weather in every region and on the road, from the climates and the fronts.
import ./calendar { Day }
import ./campaign { Campaign, Region }
import ./climate { Normals, Terrain }
import ./fronts { Air, Compass, Sky }
import ./geometry { Point }
import ./gradient { Celsius }
import ./journey { Journeys, Place }
import ./scales

// Rain is in millimetres. Snow is in centimetres, each of which melts to about a millimetre.
pub type Depth = Decimal(1)
pub type Precipitation = dry | rain(Depth) | snow(Depth)
pub type Percent = Int where 0 <= it <= 100
pub type Speed = Int where it >= 0  // km/h

pub type Weather {
  pub readonly temperature: Celsius,
  pub readonly cloud: Percent,
  pub readonly precipitation: Precipitation,
  pub readonly wind_speed: Speed,
  pub readonly wind_from: Compass,
}
  claim if @precipitation is :snow(_) { @temperature < 0 }
  claim if @precipitation is :rain(_) { @temperature >= 0 }

// Heavy rain, heavy snow, a gale or a storm.
pub fn Weather.is_harsh(self) -> Bool {
  (@precipitation is :rain(depth) | :snow(depth) and scales.intensity(depth) is :heavy)
    or scales.wind_force(@wind_speed) is :gale | :storm
}

// What's the same all over the map on one day: the fronts and the season.
type Backdrop { sky: Sky, day: Day, summer_share: F64 }

fn Backdrop.new(campaign: Campaign, day: Day) -> Backdrop {
  Backdrop {
    sky: Sky(campaign.fronts, campaign.seed),
    day,
    summer_share: climate.summer_share(campaign.calendar, campaign.midwinter_month(), day),
  }
}

fn Backdrop.air_at(self, point: Point) -> Air { @sky.air_at(point, @day) }

fn Backdrop.normals_of(self, region: Region) -> Normals { region.terrain().normals(@summer_share) }

// Returns the weather of each of the campaign's regions, in their order. It always works out the
// whole map, since a region that isn't shown still pulls on its neighbours' temperatures.
pub fn of_day(campaign: Campaign, day: Day) -> List<Weather> uses nothing {
  claim result.size == campaign.regions.size
  claim every i, a in campaign.regions {
    every j, b in campaign.regions {
      gradient.is_allowed(
        result[i].temperature.units - result[j].temperature.units,
        campaign.max_degrees_per_unit,
        Point { x: a.x, y: a.y },
        Point { x: b.x, y: b.y },
      )
    }
  }

  // The temperatures are the regions' natural ones, under the campaign's own limit and no tighter.
  claim result.map(weather => weather.temperature) == gradient.limited(
    campaign.regions.map(
      region => natural_temperature(
        normals_at(campaign, region, day),
        air_at(campaign, region, day),
      )
    ),
    campaign.regions.map(region => Point { x: region.x, y: region.y }),
    campaign.max_degrees_per_unit,
  )

  // Other regions and the limit reach a region's weather only through its temperature.
  claim every i, region in campaign.regions {
    result[i] == Weather(
      normals_at(campaign, region, day),
      air_at(campaign, region, day),
      result[i].temperature,
    )
  }

  backdrop = Backdrop(campaign, day)
  points = campaign.points()
  normals = campaign.regions.map(region => backdrop.normals_of(region))
  airs = points.map(point => backdrop.air_at(point))
  natural = List.filled_by(points.size, i => natural_temperature(normals[i], airs[i]))
  temperatures = gradient.limited(natural, points, campaign.max_degrees_per_unit)
  List.filled_by(points.size, i => Weather(normals[i], airs[i], temperatures[i]))
}

pub proof fn journeys_change_no_regions_weather(campaign: Campaign, journeys: Journeys, day: Day) {
  claim of_day(Campaign { ..campaign, journeys }, day) == of_day(campaign, day)
}

// Returns the weather of a party at `place`. `everywhere` is that day's weather in the regions.
pub fn of_party(campaign: Campaign, place: Place, day: Day, everywhere: [Weather]) -> Weather
    uses nothing {
  proved require of_day(campaign, day) returns _ and everywhere == of_day(campaign, day)
  claim if place.covered == 0 { result == everywhere[place.leg.from] }
  claim if place.covered == place.leg.length { result == everywhere[place.leg.to] }
  claim every i, region in campaign.regions {
    gradient.is_allowed_rounded_up(
      result.temperature.units - everywhere[i].temperature.units,
      campaign.max_degrees_per_unit,
      place.point(campaign),
      Point { x: region.x, y: region.y },
    )
  }

  // No other temperature within the campaign's own limit is nearer to the natural one.
  claim every rival: Int {
    (normals, air) = conditions_at(campaign, place, day)
    natural = natural_temperature(normals, air).units
    if gradient.fits_among(
      rival,
      place.point(campaign),
      everywhere.map(weather => weather.temperature),
      campaign.regions.map(region => Point { x: region.x, y: region.y }),
      campaign.max_degrees_per_unit,
    ) {
      (result.temperature.units - natural).abs() <= (rival - natural).abs()
    }
  }

  claim result.is_harsh() == is_harsh_at(campaign, place, day)

  (normals, air) = conditions_at(campaign, place, day)
  temperature = gradient.fitted(
    natural_temperature(normals, air),
    place.point(campaign),
    everywhere.map(weather => weather.temperature),
    campaign.points(),
    campaign.max_degrees_per_unit,
  )
  Weather(normals, air, temperature)
}

// The limit only decides between rain and snow, which are heavy from the same depth. So a march
// can ask this of every day without the cost of working out the whole map.
pub fn is_harsh_at(campaign: Campaign, place: Place, day: Day) -> Bool uses nothing {
  (normals, air) = conditions_at(campaign, place, day)
  Weather(normals, air, natural_temperature(normals, air)).is_harsh()
}

// The climate and the fronts at a party's place.
fn conditions_at(campaign: Campaign, place: Place, day: Day) -> (Normals, Air) {
  backdrop = Backdrop(campaign, day)
  air = backdrop.air_at(place.point(campaign))

  // A stop's climate isn't mixed, since floats could leave it slightly off the region's own.
  if place.stop() is some(region) { return (backdrop.normals_of(campaign.regions[region]), air) }

  from = backdrop.normals_of(campaign.regions[place.leg.from])
  to = backdrop.normals_of(campaign.regions[place.leg.to])
  (from.toward(to, F64(place.covered.units) / F64(place.leg.length.units)), air)
}

// A region's climate goes by its own terrain, and the campaign's calendar and coldest month.
spec fn normals_at(campaign: Campaign, region: Region, day: Day) -> Normals {
  terrain = Terrain { band: region.band, elevation: region.elevation, coast: region.coast }
  terrain.normals(climate.summer_share(campaign.calendar, campaign.midwinter_month(), day))
}

// Its air goes by its own place, and the campaign's fronts and seed.
spec fn air_at(campaign: Campaign, region: Region, day: Day) -> Air {
  Sky(campaign.fronts, campaign.seed).air_at(Point { x: region.x, y: region.y }, day)
}

// The temperature that a region's or a party's climate and fronts give, before the limit applies.
fn natural_temperature(normals: Normals, air: Air) -> Celsius {
  Celsius.from_float(normals.temperature + normals.swing * air.warmth, :half_even)
    else panic("the climates and the fronts have bounded temperatures")
}

// As the air gets damper, clouds form, then something falls from them, and then they fill the sky.
const first_cloud_dampness = 0.15
const first_drops_dampness = 0.62
const full_cloud_dampness = 0.72
const downpour_dampness = 1.0

fn Weather.new(normals: Normals, air: Air, temperature: Celsius) -> Weather {
  claim result.temperature == temperature

  dampness = normals.humidity + 0.65 * air.storminess
  cover = (dampness - first_cloud_dampness) / (full_cloud_dampness - first_cloud_dampness)
  heaviness = max(dampness - first_drops_dampness, 0.0) / (downpour_dampness - first_drops_dampness)
  depth = Depth.from_float(normals.downpour * heaviness * heaviness.sqrt(), :half_even)
    else panic("the climates and the fronts have bounded dampness")
  Weather {
    temperature,
    cloud: (100.0 * cover).round().to_int_clamped(0, 100),
    precipitation: if depth == 0 {
      :dry
    } else if temperature < 0 {
      :snow(depth)
    } else {
      :rain(depth)
    },
    wind_speed: (normals.wind * air.wind_strength).round().to_int()
      else panic("the wind is finite"),
    wind_from: air.wind_from,
  }
}
