// Follows a party from its start to its arrival, a day at a time.
import ./calendar { Day, max_day }
import ./campaign { Campaign }
import ./geometry { Length }
import ./journey { Journey, Place }
import ./weather

const max_days = 10_000  // A journey has to arrive by this day of its own.

pub type Activity = resting | full_pace | half_pace | arrived

// Where a party is as a day begins, and what it does that day.
pub data Morning { place: Place, activity: Activity }

// A whole journey. It's worked out before any days or regions are chosen, so they can't affect it.
pub type March {
  pub readonly name: Text,
  pub readonly start: Day,
  pub readonly mornings: List<Morning>,
}
  claim 1 <= @mornings.size <= max_days and @start + @mornings.size - 1 <= max_day

  // A party rests and arrives only at a stop, and arrives on its last morning alone.
  claim every i, morning in @mornings {
    (morning.activity is :arrived) == (i == @mornings.size - 1)
      and (morning.activity is :arrived) == (morning.place.covered == morning.place.leg.length)
      and (morning.activity is not :resting or morning.place.covered == 0)
  }

pub type NoArrival = too_long | past_last_day

pub NoArrival is Shown {
  fn text(self) -> Text {
    match self {
      :too_long => "hasn't arrived by its {max_days.with_commas()}th day"
      :past_last_day => "hasn't arrived by the last day number, {max_day.with_commas()}"
    }
  }
}

pub fn March.new(campaign: Campaign, journey: Journey) -> March uses nothing {
  // A marching party is slowed on just the days when its own weather is harsh.
  claim if succeeds {
    every i, morning in result.mornings {
      if morning.activity is :full_pace | :half_pace {
        (morning.activity is :half_pace)
          == weather.is_harsh_at(campaign, morning.place, result.start + i)
      }
    }
  }

  route = journey.route(campaign) catch _ { panic("journeys are checked as a campaign is read") }
  var mornings = List<Morning>(), covered: Length = 0
  for leg in route.legs {
    invariant is_under_way(mornings)

    for _ in 0..leg.rest {
      refuse_if_overdue(route.start, mornings.size)
      mornings.push(Morning { place: Place { leg, covered: 0 }, activity: :resting })
    }

    while covered < leg.length {
      refuse_if_overdue(route.start, mornings.size)
      place = Place { leg, covered }
      is_slowed = weather.is_harsh_at(campaign, place, route.start + mornings.size)
      mornings.push(Morning { place, activity: if is_slowed { :half_pace } else { :full_pace } })
      covered += if is_slowed { leg.pace.div(2, :up) } else { leg.pace }
    }

    // Without a halt, the rest of the day's march counts toward the next leg.
    covered = if leg.ends_in_halt { 0 } else { covered - leg.length }
  }

  refuse_if_overdue(route.start, mornings.size)
  leg = route.legs[route.legs.size - 1]
  mornings.push(Morning { place: Place { leg, covered: leg.length }, activity: :arrived })
  March { name: journey.name, start: route.start, mornings }
}

// The party hasn't arrived on any of these mornings, and has rested only at stops.
spec fn is_under_way(mornings: [Morning]) -> Bool {
  every morning in mornings {
    morning.activity is not :arrived
      and morning.place.covered != morning.place.leg.length
      and (morning.activity is not :resting or morning.place.covered == 0)
  }
}

// Fails if no journey may last to the day that comes `elapsed` days after its start. Every morning
// goes through this before it's added, so even the slowest march is cut short.
fn refuse_if_overdue(start: Day, elapsed: Size) {
  claim fails == (elapsed >= 10_000 or start + elapsed > max_day)

  if elapsed >= max_days { fail NoArrival.too_long }
  if elapsed > max_day - start { fail NoArrival.past_last_day }
}

pub fn March.arrival(self) -> Day { @start + @mornings.size - 1 }
