# Notes

## Open questions
- **Should a calendar have leap years?** The spec gives only month names and lengths, so every year
  is the same length. A festival between two months can be written as a month of one day.
- **Is "distance" measured on the flat map?** It's taken to be the straight line between two regions'
  coordinates. Elevation doesn't count, so a tight limit also evens out a peak and its valley.
- **What should happen when the climates ask for more than the limit allows,** as with a polar region
  beside a tropical one? The limit wins: the campaign is accepted, and the temperatures are drawn
  together.

## Rules that must always hold
1. On any day, two regions' temperatures differ by no more than the declared limit for each unit of
   distance between them.
2. A day number converts to a campaign date and back to the same day number.
3. Every date names a real month and day of the calendar.
4. Snow is reported only when the temperature is below freezing.
5. The same seed always gives the same almanac.
6. A region's weather on a day is the same whichever other days and regions I ask to see.
