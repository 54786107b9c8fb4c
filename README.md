# Regional Campaign Weather Almanac

This command is for game masters who want believable weather in a long roleplaying campaign. You
describe your map's regions and your calendar once, and it prints each region's temperature, cloud,
precipitation and wind for any span of days. Seasons follow each region's climate band, and fronts
drift across the map, so a storm on the coast today is in the mountains tomorrow. It can also follow
a travelling party. The same seed always gives the same almanac.

## Printing an almanac
From the top of this project, build the program, and then ask for three days of the example campaign:

    stet build -o tmp/almanac
    tmp/almanac examples/sundered-coast.json --from "3 Thaw 1492" -n 3 -r Gullhaven -r "Crow Pass"

```text
The Sundered Coast, seed 20

3 Thaw 1492 (day 48)
  Gullhaven    8.7°C  overcast 100%  heavy rain 21.8 mm  wind SW 52 km/h
  Crow Pass   -6.6°C  cloudy    63%  dry                 breeze S 18 km/h

4 Thaw 1492 (day 49)
  Gullhaven    4.5°C  overcast 100%  heavy rain 25.7 mm  wind W 32 km/h
  Crow Pass   -4.1°C  overcast 100%  snow 6.4 cm         wind S 46 km/h

5 Thaw 1492 (day 50)
  Gullhaven    3.0°C  overcast 100%  rain 12.6 mm        wind NW 38 km/h
  Crow Pass  -10.6°C  overcast 100%  heavy snow 21.7 cm  breeze SW 18 km/h
```

The first argument is the campaign's file. These options choose what's shown:

| Option | Meaning |
|-|-|
| `--from DAY` | The first day, as a day number or a date. It's day 1 by default. |
| `--to DAY` or `-n`, `--days COUNT` | The last day, or how many to show. It's 7 days by default. |
| `-r`, `--region NAME` | Show only this region. Repeat it for several. |
| `-j`, `--journey NAME` | Follow a travelling party. See [Journeys](#journeys). |
| `--seed N` | Try another seed in place of the campaign's. |
| `--imperial` | Show Fahrenheit, inches and miles an hour. See [Imperial units](#imperial-units). |

On a terminal, the almanac opens in `$PAGER`, or else `less`. It's printed in full if there's no
`less`, or if you set `PAGER=`. The exit code is 2 for a mistake in the command or the campaign, and 3
if the output or the pager failed. A pipe that closes early, as with `| head`, ends it quietly with 141.

## Describing a campaign
A campaign is a JSON file. To start one, copy
[examples/sundered-coast.json](examples/sundered-coast.json). Distances are in your map's own unit,
and the defaults suit miles or kilometres.

| Field | Meaning | Default |
|-|-|-|
| `name`, `seed` | The title, and a whole number from 0 up that chooses the weather | |
| `max_degrees_per_unit` | The limit: the most that two regions may differ, in °C for each unit between them | |
| `calendar.months` | Each month's `name` and `days`, in order | |
| `calendar.first_year` | The year that begins on day 1 | 1 |
| `coldest_month` | The month whose middle is midwinter | the first |
| `fronts.width` | Roughly the distance from one storm to the next | 1000 |
| `fronts.days_apart` | The days that a storm takes to drift that far | 6 |
| `fronts.from` | Where they come from: `north`, `northeast`, `east` and so on | `west` |
| `regions` | A list, each with the fields below | |
| `name`, `x`, `y` | Its name and place. x grows to the east, and y to the north | |
| `band` | `polar`, `subarctic`, `temperate`, `mediterranean`, `arid` or `tropical` | |
| `elevation` | In metres. High ground is colder, wetter and windier | 0 |
| `coast` | From 0 (inland) to 1 (open sea). A coast is milder, damper and windier | 0 |
| `journeys` | A list, described [below](#journeys) | none |

The limit overrules the bands and the elevations. Where they ask for a bigger difference than it
allows, the temperatures are drawn together with no warning. What it allows each pair of regions is
rounded down to a tenth of a degree. So on a closely spaced map, such as one of hexes, choose a limit
that allows several tenths between neighbours. If it allows less than one, a whole chain of
neighbours has the same temperature.

## Journeys
A journey gives a party's weather on the road, and the day that it arrives, without changing any
region's weather. The example campaign has this one:

```json
{"name": "Company", "start": "3 Thaw 1492", "stops": [
  {"region": "Gullhaven", "pace": 48},
  {"region": "Elder Vale", "rest": 1, "pace": 30},
  {"region": "Crow Pass"}]}
```

The Company leaves Gullhaven on 3 Thaw at 48 miles a day, rests for a day at Elder Vale, and climbs
to Crow Pass at 30. Heavy rain halves its first two days' march, and it arrives on 13 Thaw.

    tmp/almanac examples/sundered-coast.json -j Company -n 3

```text
The Sundered Coast, seed 20

3 Thaw 1492 (day 48)
  Company    8.7°C  overcast 100%  heavy rain 21.8 mm  wind SW 52 km/h
    Gullhaven to Elder Vale, 171.2 to go, half pace

4 Thaw 1492 (day 49)
  Company    4.3°C  overcast 100%  heavy rain 25.8 mm  breeze W 27 km/h
    Gullhaven to Elder Vale, 147.2 to go, half pace

5 Thaw 1492 (day 50)
  Company    1.8°C  overcast 100%  rain 14.2 mm        wind NW 33 km/h
    Gullhaven to Elder Vale, 123.2 to go
```

Later days say `resting at Elder Vale`, and the last says `arrived at Crow Pass`.

| Field | Meaning |
|-|-|
| `name` | What `-j` calls it |
| `start` | The day on whose morning the party is at the first stop. It's text, as `--from` takes |
| `stops` | At least two, with no two in a row at the same place. Each has the fields below |
| `region` | The name of a region |
| `pace` | A day's distance from this stop onward, from 0.1 to a million, with up to one decimal place. The first stop needs one |
| `rest` | The days to stay, from 1 to 10,000, beginning with the first morning there |

The last stop takes neither a pace nor a rest.

**The march.** The party goes straight from stop to stop. Each day it rests or covers its pace, or
half of that if its row shows heavy rain, heavy snow, a gale or a storm. It carries on past a stop,
unless that has a rest or a pace or is the last. The journey's last day is its first morning at the
last stop.

**Its weather** is for its place that morning, with the fronts that are there, and a climate that
mixes those at the two ends of the leg. Its temperature then moves as little as will keep it within
the limit of every region's, even one that's off the road. For a party, the limit is rounded up to a
tenth of a degree. A party doesn't take on the climate of a region that it only crosses, so make that
region a stop if you want its weather.

**What's shown.** The span runs from the start to the arrival, unless `--from`, `--to` or `-n` say
otherwise, and days outside the journey are left out. Regions follow the party only if `-r` names
them. The exit code is 2 if no days remain, or if the party hasn't arrived by its 10,000th day or the
last day number, whichever days you asked for.

## Imperial units
The weather is shown in degrees Celsius, millimetres of rain, centimetres of snow and kilometres an
hour, unless `--imperial` converts it. Here's one row without that option and with it:

```text
  Gullhaven    8.7°C  overcast 100%  heavy rain 21.8 mm  wind SW 52 km/h
  Gullhaven     48°F  overcast 100%  heavy rain 0.86 in  wind SW 32 mph
```

Each figure is converted from the printed metric one, and rounded to the nearest, with halves going
upward.
- **Temperature** is in whole degrees, so 12.5°C is 55°F, and -22.5°C is -8°F. There's one exception.
  Snow is reported only below freezing, so when it snows, -0.1°C and -0.2°C are 31°F, though a dry
  day as cold is 32°F.
- **Rain and snow** are in inches, with two decimal places for rain and one for snow. If anything
  falls, it shows as at least 0.01 of rain or 0.1 of snow.
- **Wind** is in whole miles an hour.

The words still go by the metric figures, so 0.59 in may be rain or heavy rain. Distances to go stay
in the map's own unit. The campaign stays metric too: elevations are in metres, and its limit applies
to the Celsius figures, before they're converted.

## What's proved, and what's tested
These are proved for every campaign and day, though the proofs don't rule out a crash:
- **The limit holds** between any two regions' Celsius temperatures. It changes none if the whole map
  already keeps it, and otherwise the warm and cold sides give way equally, to a tenth of a degree. A
  party keeps within the limit of every region, rounded up to a tenth.
- **Every printed date is real,** and a day number converts to its date and back.
- **Snow is reported only below freezing,** in either units, and it never rains below freezing.
- **Showing other days or regions changes no weather,** and a journey changes no region's. A party at
  a stop has exactly that region's weather.
- **A day's march counts as half pace** just in heavy rain, heavy snow, a gale or a storm. A journey
  that's accepted arrives by its 10,000th day.
- **Each band's summer is warmer than its winter** in the table of climates. Both get warmer from
  polar to tropical, except that an arid summer is the hottest.
- **Imperial conversions round** as [described above](#imperial-units).

The compiler also checks that the weather can't depend on a clock, a file or fresh random numbers.
The campaign's ranges, names and journeys are checked each time that it's read.

These are only tested:
- The formulas give sensible weather, and a seed gives the almanac that it always gave.
- The campaign and the options are read correctly, and choose the right days and regions.
- A party goes the right distance each day, stops where it should, and has the right climate and
  fronts on the road. A journey that arrives in time isn't refused.
- A row prints the right cloud, precipitation and wind, and a party's progress is printed correctly.
- `--imperial` changes nothing but the figures and their units, and the pager gets the whole almanac.

`stet prove` checks the proofs, and `stet test --scripts` runs the tests.
