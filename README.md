# Regional Campaign Weather Almanac

Prints the daily temperature, cloud, precipitation and wind for the regions of a roleplaying
campaign. Seasons follow each region's climate band, and fronts drift across the map, so a storm on
the coast today is in the mountains tomorrow.

    stet build -o tmp/almanac
    tmp/almanac examples/sundered-coast.json --from "3 Thaw 1492" -n 3 -r Gullhaven -r "Crow Pass"

```text
The Sundered Coast, seed 20

3 Thaw 1492 (day 48)
  Gullhaven    8.7°C  overcast 100%  heavy rain 21.8 mm  wind SW 52 km/h
  Crow Pass   -6.6°C  cloudy    63%  dry                 breeze S 18 km/h

4 Thaw 1492 (day 49)
  Gullhaven    4.5°C  overcast 100%  heavy rain 25.7 mm  wind W 32 km/h
  Crow Pass   -4.1°C  overcast 100%  snow 6.4 cm         wind S 46 km/h

5 Thaw 1492 (day 50)
  Gullhaven    3.0°C  overcast 100%  rain 12.6 mm        wind NW 38 km/h
  Crow Pass  -10.6°C  overcast 100%  heavy snow 21.7 cm  breeze SW 18 km/h
```

| Option | Meaning |
|-|-|
| `--from DAY` | The first day, as a day number or a date. It's day 1 by default. |
| `--to DAY` or `-n`, `--days COUNT` | The last day, or how many to show. It's 7 days by default. |
| `-r`, `--region NAME` | Show only this region. Repeat it for several. |
| `-j`, `--journey NAME` | Follow a travelling party. See [Journeys](#journeys). |
| `--seed N` | Try another seed in place of the campaign's. |
| `--imperial` | Show Fahrenheit, inches and miles an hour. See [Imperial units](#imperial-units). |

On a terminal, the almanac opens in `$PAGER`, or else `less`. It's printed in full if there's no
`less`, or if you set `PAGER=`. The exit code is 2 for a mistake in the command or the campaign, and 3
if the output or the pager failed. A pipe that closes early, as with `| head`, ends it quietly with 141.

## Imperial units
`--imperial` converts the weather of regions and parties. Here's one row without it and with it:

```text
  Gullhaven    8.7°C  overcast 100%  heavy rain 21.8 mm  wind SW 52 km/h
  Gullhaven     48°F  overcast 100%  heavy rain 0.86 in  wind SW 32 mph
```

Each figure is converted from the printed metric one, and rounded to the nearest, with halves going
upward.
- **Temperature** is in whole degrees, so 12.5°C is 55°F, and -22.5°C is -8°F. There's one exception.
  Snow is reported only below freezing, so when it snows, -0.1°C and -0.2°C are 31°F and not 32°F.
- **Rain and snow** are in inches, with two decimal places for rain and one for snow. If anything
  falls, it shows as at least 0.01 of rain or 0.1 of snow.
- **Wind** is in whole miles an hour.

The words still go by the metric figures, so 0.59 in may be rain or heavy rain. Distances to go stay
in the map's own unit. The campaign stays metric too: elevations are in metres, and its limit applies
to the Celsius figures, before they're converted.

## Describing a campaign
Copy [examples/sundered-coast.json](examples/sundered-coast.json). Distances are in your map's own
unit, and the defaults suit miles or kilometres.

| Field | Meaning | Default |
|-|-|-|
| `name`, `seed` | The title, and a whole number from 0 up that chooses the weather | |
| `max_degrees_per_unit` | The most that two regions may differ, in °C for each unit between them | |
| `calendar.months` | Each month's `name` and `days`, in order | |
| `calendar.first_year` | The year that begins on day 1 | 1 |
| `coldest_month` | The month whose middle is midwinter | the first |
| `fronts.width` | Roughly the distance from one storm to the next | 1000 |
| `fronts.days_apart` | The days that a storm takes to drift that far | 6 |
| `fronts.from` | Where they come from: `north`, `northeast`, `east` and so on | `west` |
| `regions` | A list, each with the fields below | |
| `name`, `x`, `y` | Its name and place. x grows to the east, and y to the north | |
| `band` | `polar`, `subarctic`, `temperate`, `mediterranean`, `arid` or `tropical` | |
| `elevation` | In metres. High ground is colder, wetter and windier | 0 |
| `coast` | From 0 (inland) to 1 (open sea). A coast is milder, damper and windier | 0 |
| `journeys` | A list, described [below](#journeys) | none |

The limit overrules the bands and the elevations. Where they ask for a bigger difference than it
allows, the temperatures are drawn together with no warning. What it allows each pair of regions is
rounded down to a tenth of a degree. So on a closely spaced map, such as one of hexes, choose a limit
that allows several tenths between neighbours. If it allows less than one, a whole chain of
neighbours has the same temperature.

## Journeys
A journey gives a party's weather on the road, and the day that it arrives, without changing any
region's weather. The example campaign has this one:

```json
{"name": "Company", "start": "3 Thaw 1492", "stops": [
  {"region": "Gullhaven", "pace": 48},
  {"region": "Elder Vale", "rest": 1, "pace": 30},
  {"region": "Crow Pass"}]}
```

The Company leaves Gullhaven on 3 Thaw at 48 miles a day, rests for a day at Elder Vale, and climbs
to Crow Pass at 30. Heavy rain halves its first two days' march, and it arrives on 13 Thaw.

    tmp/almanac examples/sundered-coast.json -j Company -n 3

```text
The Sundered Coast, seed 20

3 Thaw 1492 (day 48)
  Company    8.7°C  overcast 100%  heavy rain 21.8 mm  wind SW 52 km/h
    Gullhaven to Elder Vale, 171.2 to go, half pace

4 Thaw 1492 (day 49)
  Company    4.3°C  overcast 100%  heavy rain 25.8 mm  breeze W 27 km/h
    Gullhaven to Elder Vale, 147.2 to go, half pace

5 Thaw 1492 (day 50)
  Company    1.8°C  overcast 100%  rain 14.2 mm        wind NW 33 km/h
    Gullhaven to Elder Vale, 123.2 to go
```

Later days say `resting at Elder Vale`, and the last says `arrived at Crow Pass`.

| Field | Meaning |
|-|-|
| `name` | What `-j` calls it |
| `start` | The day on whose morning the party is at the first stop. It's text, as `--from` takes |
| `stops` | At least two, with no two in a row at the same place. Each has the fields below |
| `region` | The name of a region |
| `pace` | A day's distance from this stop onward, from 0.1 to a million, with up to one decimal place. The first stop needs one |
| `rest` | The days to stay, from 1 to 10,000, beginning with the first morning there |

The last stop takes neither a pace nor a rest.

**The march.** The party goes straight from stop to stop. Each day it rests or covers its pace, or
half of that if its row shows heavy rain, heavy snow, a gale or a storm. It carries on past a stop,
unless that has a rest or a pace or is the last. The journey's last day is its first morning at the
last stop.

**Its weather** is for its place that morning, with the fronts that are there, and a climate that
mixes those at the two ends of the leg. Its temperature then moves as little as will keep it within
the limit of every region's, even one that's off the road. For a party, the limit is rounded up to a
tenth of a degree. A party doesn't take on the climate of a region that it only crosses, so make that
region a stop if you want its weather.

**What's shown.** The span runs from the start to the arrival, unless `--from`, `--to` or `-n` say
otherwise, and days outside the journey are left out. Regions follow the party only if `-r` names
them. The exit code is 2 if no days remain, or if the party hasn't arrived by its 10,000th day or the
last day number, whichever days you asked for.

## What's proved, and what's tested
Proved, for every campaign and day:
- **The limit.** No two regions' Celsius temperatures differ by more than the limit times the
  distance between them.
- **How it's kept.** If the whole map already keeps the limit, no temperature changes. Otherwise the
  warm side and the cold side give way equally, to a tenth of a degree. Each region ends up halfway
  between what it would be if regions were only cooled, and if they were only warmed. The biggest
  change is as small as it can be, but another region may move several degrees further than it had to
  (see NOTES.md).
- **Dates.** A day number converts to a date and back to the same number. The date that's printed
  for it is that date, and is a real month and day of the calendar.
- **Snow.** For regions and parties alike, it snows only below 0 °C, and rains only at 0 °C or above.
  A row shows its weather's temperature, and reports snow only if that's below 0°C, or 32°F with
  `--imperial`.
- **What the weather goes by.** A region's weather is worked out from its own place and terrain, and
  the campaign's seed, fronts, calendar and coldest month. Other regions and the limit affect it only
  through its temperature, which decides between rain and snow. They aren't meant to change its cloud,
  its wind or how much falls, but that part isn't proved.
- **What's shown.** Each chosen region has a row for the day. Its weather is the same whichever other
  days and regions are shown, and so are a party's place and weather.
- **The bands.** In the table of climates, every band's summer is warmer than its winter. Both get
  warmer from polar to tropical, in the order listed above, except that an arid summer is the hottest.
- **Journeys and regions.** A campaign's journeys change no region's weather. A party at a stop has
  exactly that region's weather.
- **A party's temperature** differs from each region's by no more than the limit for their distance,
  rounded up to a tenth. It moves as little as that allows from what its climate and fronts give.
- **The march.** A day's march counts as half pace just when the party's weather is heavy rain, heavy
  snow, a gale or a storm. A party rests and arrives only at a stop. A journey that's accepted arrives
  by its 10,000th day and the last day number.
- **Imperial units.** A row describes the same weather in either units, and each conversion rounds as
  [described above](#imperial-units). It never rains below 32 °F. The units don't change the word
  that's chosen for the rain, snow or wind, such as "drizzle" or "gale".

The compiler also checks that the weather can't depend on a clock, a file or fresh random numbers.
The proofs don't rule out a crash.

Only tested:
- **The formulas** for seasons, terrain, fronts, cloud, precipitation and wind. No proof says that
  their answers are sensible. Tests cover each band's winter and summer, the coldest month, the drift
  of the fronts, and the far ends of the ranges.
- **That a seed gives the almanac that it always gave.** Tests pin the whole text of two campaigns,
  each with every band, for 3,610 and 1,000 days.
- **Reading** the campaign, the options and a typed date, matching names, and choosing the days and
  regions to show.
- **Most of the printed text,** in either units. That's a row's cloud, precipitation and wind, the line
  under a party's row (including "half pace"), the columns and the pager. A script checks the limit,
  the dates and the snow again on what the built program prints.
- **Where a party is.** That's its route, how far it goes each day, which stops it rests and arrives
  at, and that a journey which arrives in time isn't refused. A script compares the built program's
  progress with a plain model's, on 82 journeys of up to 10,000 days, and checks the rules for a
  party's weather again.
- **The rest of a party's weather on the road:** the mixing of climates, and that its cloud,
  precipitation and wind are the right ones for its place.
- **That `--imperial` changes nothing else.** A script converts over 40,000 days of metric almanacs
  with exact fractions, and compares the whole text with what the option prints.

Checked at run time: the campaign's ranges, names and journeys, as it's read.
