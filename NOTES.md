# Notes

## Open questions
- **Should a finely divided map lose its climates?** The limit holds of the printed tenths of a degree,
  so regions too close to be allowed a tenth share one temperature, and so does a whole chain of them.
  At 0.015 degrees a mile, a polar and a tropical region 1,200 miles apart may differ by 18 degrees.
  Add a region every 6 miles between them, and they're always equal, so it snows in the tropics. The
  alternatives are to print hundredths, to apply the limit before rounding and let printed figures
  pass it by a tenth, or to warn of such a map.
- **Should a calendar have leap years?** The spec gives only month names and lengths, so every year
  is the same length. A festival between two months can be written as a month of one day.
- **Is "distance" measured on the flat map?** It's taken to be the straight line between two regions'
  coordinates. Elevation doesn't count, so the limit also evens out a peak and its valley. At the
  example's limit, a 4,000 m peak 5 miles from a valley turns a summer day of -5 and 21 °C into 7.5
  and 8.2. The alternative is to limit the temperatures as they'd be at sea level.
- **What should happen when the climates ask for more than the limit allows,** as with a polar region
  beside a tropical one? The limit wins: the campaign is accepted, and the temperatures are drawn
  together with no warning. The alternative is to warn, or to refuse the campaign.
- **Should a region move when its neighbour's giving way would have been enough?** Today it may. With
  -10, 30 and 10 °C in a row, and 10 degrees allowed between neighbours, the answer is 5, 15 and 15,
  though the last could have stayed at 10. In ten years of the example, this never happens at its own
  limit, but moves a region by up to 2.3 degrees at a limit of 0.1, and 4.5 at 0.05. Changing that
  would change the weather of existing seeds.
- **Does "never disagree abruptly" cover more than temperature?** Only temperature is limited.
  Neighbours share their fronts, but a desert can be cloudless while it rains in a jungle a mile away.
  The alternative is to blend the humidity of nearby regions.
- **How many regions may a campaign have?** Every pair is compared on every day, even if one region is
  shown. A year takes about a second for 300 regions, and over half a minute for 2,500.

## Rules that must always hold
1. On any day, two regions' temperatures differ by no more than the declared limit for each unit of
   distance between them.
2. A day number converts to a campaign date and back to the same day number.
3. Every date names a real month and day of the calendar.
4. Snow is reported only when the temperature is below freezing.
5. The same seed always gives the same almanac.
6. A region's weather on a day is the same whichever other days and regions I ask to see.

## Other rules
- Where the limit applies, the warm side and the cold side give way equally, and an odd tenth comes
  off the warm side. Every region in the campaign takes part, so adding or moving one can change its
  neighbours' temperatures.
- The whole map has its winter at the same time.
- A day's fronts go by its day number, so changing `first_year` only relabels the years.
- Days before day 1 are 0, -1 and so on. Day numbers run to a billion either way.
- A date is typed as DAY MONTH YEAR, always with its year.
- Month and region names match in any case, so two can't differ only by case. The Turkish ı and İ
  don't match I and i. A name can't be empty, begin or end with a space, or hold a control character.
- Regions are listed in the order they're asked for, once each, or else in the campaign's order.
- The sky is clear below 20% cloud, fair below 50%, cloudy below 85%, and then overcast. Rain and snow
  are light below 2 mm or cm, and heavy from 15. The air is calm below 2 km/h, and a breeze becomes a
  wind at 29, a gale at 62 and a storm at 89.
- The wind's direction is the one that it blows from. Rain is in millimetres, and snow in centimetres.
- A field that the campaign file shouldn't have is refused, and so is a number out of range.
  Coordinates run to a million either way, with up to 3 decimal places, and the limit from 0 to 100,
  with up to 6. Elevation runs from -10,000 to 20,000 m. A month has 1 to a million days, and the
  first year is within a billion of 0. The fronts' width is from 0.001, and their days apart from 0.1,
  to a billion.
