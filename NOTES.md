# Notes

## Rules that must always hold
1. On any day, two regions' temperatures differ by no more than the declared limit for each unit of
   distance between them. So do a party's and each region's, with the allowance rounded up to a tenth
   of a degree. That's in Celsius, before any conversion.
2. A day number converts to a campaign date and back to the same day number.
3. Every date names a real month and day of the calendar.
4. Snow is reported only when the temperature is below freezing, for a region or a party. So its row
   shows less than 0°C, or less than 32°F.
5. The same seed always gives the same almanac.
6. A region's weather on a day, and a party's place and weather, are the same whichever other days
   and regions are shown.
7. Journeys never change a region's weather, and a party at a stop has exactly that region's weather.
8. `--imperial` changes only the weather's figures and their units. The days, the words and a party's
   march are the same as without it.

## Other rules
### The limit
- Distance is the straight line between two places on the flat map. Elevation doesn't count, so the
  limit also evens out a peak and its valley.
- Only temperature is limited. A desert can be cloudless while it rains in a jungle a mile away.
- A campaign may have any number of regions. Every pair is compared on each day that's shown, even if
  only one region is, so adding or moving a region can change its neighbours' temperatures.
- Each region ends up halfway between what it would be if regions were only cooled, and if they were
  only warmed, with an odd tenth coming off the warm side. The biggest change is as small as it can
  be, but a region may move though its neighbour's giving way would have been enough. With -10, 30 and
  10°C in a row, and 10 degrees allowed between neighbours, the answer is 5, 15 and 15.

### Days and seasons
- Every year is the same length. A festival between two months can be written as a month of one day.
- The whole map has its winter at the same time.
- A day's fronts go by its day number, so changing `first_year` only relabels the years.
- Days before day 1 are 0, -1 and so on. Day numbers run to a billion either way.
- A date is typed as DAY MONTH YEAR, always with its year.

### What's printed
- Regions are listed in the order they're asked for, once each, or else in the campaign's order.
- The sky is clear below 20% cloud, fair below 50%, cloudy below 85%, and then overcast. Rain and snow
  are light below 2 mm or cm, and heavy from 15. The air is calm below 2 km/h, and a breeze becomes a
  wind at 29, a gale at 62 and a storm at 89.
- The wind's direction is the one that it blows from.

### Names and ranges
- Month, region and journey names match in any case, so two of a kind can't differ only by case. The
  Turkish ı and İ don't match I and i. A name can't be empty, begin or end with a space, or hold a
  control character.
- A field that the campaign file shouldn't have is refused, and so is a number out of range.
  Coordinates run to a million either way, with up to 3 decimal places, and the limit from 0 to 100,
  with up to 6. Elevation runs from -10,000 to 20,000 m. A month has 1 to a million days, and the
  first year is within a billion of 0. The fronts' width is from 0.001, and their days apart from 0.1,
  to a billion.

### Journeys
- A bad journey refuses the campaign, even if it isn't the one shown. One that only takes too long is
  refused just when it's shown, since that depends on the seed.
- Two stops are at the same place if their coordinates are equal, even if they're different regions.
- A journey may have a region's name, and may come back to a stop.
- A leg's length is rounded up to a tenth, and the share of it that's covered goes by that length.
  The party's coordinates are rounded to the nearest thousandth, with halves going east and north.
- The morning's weather sets the whole day's pace, even past a stop. Half a pace is rounded up to a
  tenth.
- The start counts as the first of the 10,000 days that a journey may take.
- `-n` counts from `--from`, and the days outside the journey are left out afterwards. So with a
  journey, `-n` may reach past the last day number.
