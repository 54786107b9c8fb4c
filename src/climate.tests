import ./calendar { Date, Month }

const winter = 0.0
const summer = 1.0

fn plain(band: Band) -> Terrain { Terrain { band, elevation: 0.0, coast: 0.0 } }

test "the year turns on the middle of the coldest month" {
  two_months = Calendar {
    months: [Month { name: "Sun", days: 49 }, Month { name: "Ice", days: 51 }],
  }

  expect summer_share(two_months, 1, each(-25, 75, 175)) == 0.0
  expect summer_share(two_months, 1, each(25, 125)) == 1.0
  expect (summer_share(two_months, 1, each(50, 100)) - 0.5).abs() < 1e-9
}

test "each band's summer is warmer than its winter, even by the sea" {
  terrain = Terrain { ..plain(each(Band.all)), coast: each(0.0, 1.0) }
  expect terrain.normals(summer).temperature > terrain.normals(winter).temperature
}

test "a coast is milder, damper and windier" {
  inland = plain(each(Band.all))
  coast = Terrain { ..inland, coast: 1.0 }
  expect coast.normals(winter).temperature > inland.normals(winter).temperature
  expect coast.normals(summer).temperature < inland.normals(summer).temperature
  expect coast.normals(summer).humidity > inland.normals(summer).humidity
  expect coast.normals(summer).wind > inland.normals(summer).wind
}

test "it's 13 degrees colder two kilometres up" {
  expect plain(:temperate).normals(summer).temperature == 21.0
  expect Terrain { ..plain(:temperate), elevation: 2000.0 }.normals(summer).temperature == 8.0
}

test "high ground is colder, wetter and windier" {
  lowland = Terrain { ..plain(each(Band.all)), coast: each(0.0, 1.0) }
  season = each(winter, summer)
  low = lowland.normals(season)
  high = Terrain { ..lowland, elevation: each(500.0, 20_000.0) }.normals(season)
  expect high.temperature < low.temperature and high.wind > low.wind
  expect high.humidity > low.humidity and high.downpour > low.downpour
}

test "in any calendar, the seasons repeat yearly and are coldest in the coldest month" (
  calendar: Calendar,
  month: u8,
  day: Day,
) {
  coldest = Int(month) % calendar.months.size
  share = summer_share(calendar, coldest, day)
  expect 0.0 <= share <= 1.0
  if Day.of(day + calendar.year_length()) is some(next_year) {
    expect summer_share(calendar, coldest, next_year) == share
  }

  middle = (calendar.months[coldest].days + 1) / 2
  midwinter = calendar.day_of(Date { year: calendar.first_year, month: coldest, day: middle })
    else panic("a generated calendar's first year has day numbers")
  expect summer_share(calendar, coldest, midwinter) <= share + 1e-12
}

test "every part of a climate is mixed by the same share" {
  from = Normals { temperature: -8.0, swing: 2.0, humidity: 0.5, downpour: 40.0, wind: 10.0 }
  to = Normals { temperature: 8.0, swing: 6.0, humidity: 0.0, downpour: 20.0, wind: 30.0 }
  expect from.toward(to, 0.25)
    == Normals { temperature: -4.0, swing: 3.0, humidity: 0.375, downpour: 35.0, wind: 15.0 }
}
