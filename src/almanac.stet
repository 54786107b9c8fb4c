// The almanac's text: a title, and then an entry for each day.
import unicode
import ./calendar { Calendar, Day }
import ./campaign { Campaign }
import ./description { Units, describe }
import ./march { March, Morning }
import ./selection
import ./weather { Weather }

pub type Almanac {
  campaign: Campaign,
  party: March?,
  shown: List<Int>,  // positions in the campaign's regions
  name_width: Int,
  units: Units,
}
  claim every i in @shown { 0 <= i < @campaign.regions.size }

// Each day shows any party, and then the regions that `selection.regions` chooses.
pub fn Almanac.new(
  take campaign: Campaign,
  region_names: [Text],
  take party: March? = none,
  units: Units = :metric,
) -> Almanac {
  // Choosing regions leaves the campaign whole, since hidden ones still affect their neighbours.
  claim if succeeds { identical(result.campaign, old campaign) }
  claim if succeeds { result.party == old party }
  claim if succeeds { result.units == units }

  shown = selection.regions(campaign, region_names, has_party: party is not none)
  var widths = shown.map(i => unicode.display_width(campaign.regions[i].name))
  if party is some(march) { widths.push(unicode.display_width(march.name)) }
  name_width = widths.max() else panic("a campaign has a region")
  Almanac { campaign, party, shown, name_width, units }
}

// Passes the text to `add` a day at a time, so that a long span takes no more memory than a short
// one. With a party, the days have to be within its journey.
pub fn Almanac.write<E>(self, first: Day, last: Day, add: fn([u8]) fails E) uses nothing {
  add("{@campaign.name}, seed {@campaign.seed}\n")
  for day in first..=last { add(@entry(day)) }
}

fn Almanac.entry(self, day: Day) -> Text {
  // The heading has this day's date. Each row has its own region's weather, from the whole campaign
  // and this day alone. So it's the same whichever other days and regions are shown.
  // A party's row likewise has the weather of that morning's place.
  claim result
    == "\n{@campaign.calendar.date_text(day)} (day {day})\n".bytes
      + (if @party is some(march) {
        morning = march.mornings[day - march.start]
        party = weather.of_party(@campaign, morning.place, day, weather.of_day(@campaign, day))
        row(march.name, @name_width, party, @units)
          + "    {progress_text(@campaign, morning)}\n".bytes
      } else {
        "".bytes
      })
      + @shown.flat_map(i => {
        row(@campaign.regions[i].name, @name_width, weather.of_day(@campaign, day)[i], @units)
      })

  everywhere = weather.of_day(@campaign, day)
  var text = heading(@campaign.calendar, day)
  if @party is some(march) {
    morning = march.mornings[day - march.start]
    @add_row(edit text, march.name, weather.of_party(@campaign, morning.place, day, everywhere))
    text.add("    {progress_text(@campaign, morning)}\n")
  }

  for region in @shown {
    @add_row(edit text, @campaign.regions[region].name, everywhere[region])
  }

  text
}

fn Almanac.add_row(self, edit text: Text, name: Str, weather: Weather) {
  claim text.bytes == (old text).bytes + row(name, @name_width, weather, @units)

  text.add("  {unicode.pad_end(name, @name_width)} {describe(weather, @units)}\n")
}

fn progress_text(campaign: Campaign, morning: Morning) -> Text {
  from = campaign.regions[morning.place.leg.from].name
  to = campaign.regions[morning.place.leg.to].name
  match morning.activity {
    :resting => "resting at {from}"
    :full_pace => "{from} to {to}, {morning.place.to_go()} to go"
    :half_pace => "{from} to {to}, {morning.place.to_go()} to go, half pace"
    :arrived => "arrived at {to}"
  }
}

fn heading(dates: Calendar, day: Day) -> Text { "\n{dates.date_text(day)} (day {day})\n" }

spec fn row(name: Str, name_width: Int, weather: Weather, units: Units) -> [u8] {
  "  {unicode.pad_end(name, name_width)} {describe(weather, units)}\n".bytes
}
