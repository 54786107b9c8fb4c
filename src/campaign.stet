// The file in which a game master describes a campaign.
import json { Json }
import ./calendar { Calendar }
import ./climate { Band, Elevation, Exposure, Terrain }
import ./fronts { Fronts }
import ./geometry { Coordinate, Point }
import ./gradient { Limit }
import ./journey { Journey, Journeys }
import ./names { Name }

pub data Region {
  name: Name,
  x: Coordinate,
  y: Coordinate,
  elevation: Elevation = 0.0,
  coast: Exposure = 0.0,
  band: Band,
}

pub type Regions = List<Region>
  where it.size > 0, "needs at least one region",
    names.are_distinct(it.map(region => region.name)), "can't have two regions with the same name"

pub data Campaign {
  name: Name,
  seed: u64,
  max_degrees_per_unit: Limit,
  fronts: Fronts = Fronts {},
  calendar: Calendar,
  coldest_month: Name? = none,
  regions: Regions,
  journeys: Journeys = [],
}
  where coldest_month is not some(month) or calendar.find_month(month) is not none,
    "coldest_month has to be one of the calendar's months"

Campaign is Json

// A misspelled field is refused, since its default would otherwise change the weather unnoticed.
pub fn parse(source: [u8]) -> Campaign {
  campaign = json.decode_strict<Campaign>(source)

  // This isn't a `where`, since its message has to name the journey and the region at fault.
  for journey in campaign.journeys { _ = journey.route(campaign) }
  campaign
}

pub fn Region.point(self) -> Point { Point { x: @x, y: @y } }

pub fn Region.terrain(self) -> Terrain {
  Terrain { band: @band, elevation: @elevation, coast: @coast }
}

// Returns each region's place, in their order.
pub fn Campaign.points(self) -> List<Point> { @regions.map(region => region.point()) }

pub fn Campaign.find_region(self, name: Str) -> Int? {
  @regions.find_where(region => names.are_same(region.name, name))
}

pub fn Campaign.find_journey(self, name: Str) -> read Journey? {
  @journeys.first_where(journey => names.are_same(journey.name, name))
}

// Returns a position in the calendar's months.
pub fn Campaign.midwinter_month(self) -> Int {
  claim 0 <= result < @calendar.months.size
  claim if @coldest_month is some(name) {
    names.are_same(@calendar.months[result].name, name)
  } else {
    result == 0
  }

  name = @coldest_month else return 0
  @calendar.find_month(name) else panic("a Campaign's coldest month is in its calendar")
}
