// What a place's weather is usually like at each time of year, before any front arrives.
import math { tau }
import ./calendar { Calendar, Day }

// The columns describe an inland plain at sea level. Temperatures are in °C, and `swing` is how far
// a strong front moves them. Humidity runs from 0 to 1, and `downpour` is a very wet day's mm.
pub table Band | winter: F64 | summer: F64 | swing: F64 | winter_humidity: F64
    | summer_humidity: F64 | downpour: F64 {
  polar         | -30.0 | 2.0  | 9.0 | 0.38 | 0.48 | 5.0
  subarctic     | -17.0 | 15.0 | 9.0 | 0.48 | 0.48 | 11.0
  temperate     | -1.0  | 21.0 | 7.0 | 0.56 | 0.44 | 18.0
  mediterranean | 8.0   | 27.0 | 5.0 | 0.52 | 0.14 | 24.0
  arid          | 12.0  | 34.0 | 5.0 | 0.26 | 0.14 | 10.0
  tropical      | 24.0  | 28.0 | 2.0 | 0.34 | 0.70 | 40.0
}

// Every band has a warmer summer than winter, and winters get milder down the table, from the pole
// to the tropics. Summers do too, except that a desert's is the hottest of all.
claim every band: Band { band.winter < band.summer }

claim every a: Band {
  every b: Band {
    if Int(a) < Int(b) { a.winter < b.winter }
  }
}

claim every a: Band {
  every b: Band {
    if a is not :arid and (Int(a) < Int(b) or b is :arid) { a.summer < b.summer }
  }
}

pub type Elevation = F64 where -10_000.0 <= it <= 20_000.0, "must be -10000 to 20000 metres"
pub type Exposure = F64 where 0.0 <= it <= 1.0, "must be 0 (inland) to 1 (open sea)"

pub data Terrain { band: Band, elevation: Elevation, coast: Exposure }

// `wind` is in km/h, and the rest are as in Band.
pub data Normals { temperature: F64, swing: F64, humidity: F64, downpour: F64, wind: F64 }

const cooling_per_kilometre = 6.5

// Returns 0 in the middle of the coldest month, rising smoothly to 1 half a year later.
pub fn summer_share(calendar: Calendar, coldest_month: Int, day: Day) -> F64 {
  year_length = calendar.year_length()
  days_before = calendar.months[..coldest_month].sum(month => month.days)
  midwinter = F64(days_before) + F64(calendar.months[coldest_month].days - 1) / 2.0
  day_of_year = F64((day - 1).floor_mod(year_length))
  (1.0 - (tau * (day_of_year - midwinter) / F64(year_length)).cos()) / 2.0
}

pub fn Terrain.normals(self, summer_share: F64) -> Normals {
  // The sea evens out both the seasons and the fronts.
  evenness = 1.0 - 0.4 * @coast
  temperature = blend(@band.winter, @band.summer, 0.5 + (summer_share - 0.5) * evenness)

  // Slopes wring out cloud and catch the wind, but little more of either above three kilometres.
  kilometres = @elevation / 1000.0
  relief = kilometres.clamp(0.0, 3.0)
  humidity = blend(@band.winter_humidity, @band.summer_humidity, summer_share)
  Normals {
    temperature: temperature - cooling_per_kilometre * kilometres,
    swing: @band.swing * evenness * blend(1.2, 0.8, summer_share),
    humidity: humidity + 0.1 * @coast + 0.03 * relief,
    downpour: @band.downpour * (1.0 + 0.1 * relief),
    wind: (12.0 + 9.0 * @coast + 4.0 * relief) * blend(1.2, 0.8, summer_share),
  }
}

// The climate that's `share` of the way from this one to `other`.
pub fn Normals.toward(self, other: Normals, share: F64) -> Normals {
  Normals {
    temperature: blend(@temperature, other.temperature, share),
    swing: blend(@swing, other.swing, share),
    humidity: blend(@humidity, other.humidity, share),
    downpour: blend(@downpour, other.downpour, share),
    wind: blend(@wind, other.wind, share),
  }
}

fn blend(from: F64, to: F64, share: F64) -> F64 { from + (to - from) * share }
