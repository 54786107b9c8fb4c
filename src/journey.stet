// A journey as the campaign's file describes it, and the route that it takes over the map.
import ./calendar { BadDay, Day }
import ./campaign { Campaign }
import ./geometry { Length, Point }
import ./names { Name }

pub type Pace = Length where 0.1 <= it <= 1_000_000  // the distance that's covered in a day
pub type RestDays = Int where 1 <= it <= 10_000

pub data Stop { region: Name, pace: Pace? = none, rest: RestDays? = none }

pub type Stops = List<Stop>
  where it.size >= 2, "needs at least two stops",
    it.first()?.pace is not none, "needs a pace at the first stop",
    it.last()?.pace is none and it.last()?.rest is none,
    "can't have a pace or a rest at the last stop"

// `start` is a day number or a date.
pub data Journey { name: Name, start: Text, stops: Stops }

pub type Journeys = List<Journey>
  where names.are_distinct(it.map(journey => journey.name)),
    "can't have two journeys with the same name"

// The straight way from one stop to the next.
pub data Leg {
  from: Size,  // a position in the campaign's regions
  to: Size,
  length: Length,
  rest: Size,  // the days to wait before setting out
  pace: Pace,
  ends_in_halt: Bool,  // whether a day's march goes no further than `to`
} where length > 0

pub data Route { start: Day, legs: List<Leg> } where legs.size > 0

// Where a party is. At either end of the leg, it's at a stop.
pub data Place { leg: Leg, covered: Length } where 0 <= covered <= leg.length

pub fn Place.to_go(self) -> Length { @leg.length - @covered }

// Returns the position in the campaign's regions of the stop that's here, or none on the road.
pub fn Place.stop(self) -> Size? {
  if @covered == 0 { @leg.from } else if @covered == @leg.length { @leg.to } else { none }
}

pub fn Place.point(self, campaign: Campaign) -> Point {
  (from, to) = (campaign.regions[@leg.from], campaign.regions[@leg.to])
  geometry.along(from.point(), to.point(), @covered, @leg.length)
}

pub type Fault = bad_start(BadDay) | unknown_regions(List<Text>) | same_place(Text, Text)
pub data BadJourney { name: Text, fault: Fault }

pub BadJourney is Shown {
  fn text(self) -> Text {
    reason = match @fault {
      :bad_start(bad_day) => "start: {bad_day}"
      :unknown_regions(unknown) => "no region is named {unknown.join(" or ")}"
      :same_place(from, to) => "{from} and the next stop, {to}, are at the same place"
    }

    "journey {@name}: {reason}"
  }
}

pub fn Journey.route(self, campaign: Campaign) -> Route {
  regions = @find_regions(campaign)
  start = campaign.calendar.parse_day(@start) catch e {
    fail BadJourney { name: @name, fault: :bad_start(e) }
  }

  var legs = List<Leg>(), pace = @stops[0].pace else panic("the first stop has a pace")
  for i in 0..@stops.size - 1 {
    (stop, next) = (@stops[i], @stops[i + 1])
    (from, to) = (regions[i], regions[i + 1])
    length = geometry.length_between(campaign.regions[from].point(), campaign.regions[to].point())
    if length == 0 {
      fail BadJourney { name: @name, fault: :same_place(stop.region, next.region) }
    }

    pace = stop.pace else pace
    ends_in_halt = next.rest is not none or next.pace is not none or i + 2 == @stops.size
    legs.push(Leg { from, to, length, rest: stop.rest else 0, pace, ends_in_halt })
  }

  Route { start, legs }
}

// Returns each stop's position in the campaign's regions.
fn Journey.find_regions(self, campaign: Campaign) -> List<Size> {
  wanted = @stops.map(stop => stop.region)
  var found = List<Size>(), unknown = Set<Text>()
  for i, position in names.find_each(wanted, campaign.regions.map(region => region.name)) {
    if position is some(region) { found.push(region) } else { unknown.add(wanted[i]) }
  }

  if unknown.size > 0 {
    fail BadJourney { name: @name, fault: :unknown_regions(unknown.keys()) }
  }

  found
}
