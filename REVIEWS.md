# Reviews

## 2027-01-07, at 4081305
**No bug found.**

### What I tried
- **The rules,** on the built program, against a model in exact fractions: 3,760 random campaigns and
  3,510 journeys, often at the ends of every range, in both units. It checked the limit, dates both
  ways, snow, the conversions, the columns, each day's march, and that showing less changes nothing.
  The 16 given cases match too.
- **The formulas:** a century of each band, fronts from all eight directions, the smallest and largest
  fronts, and a party on the road against a region put at the same place.
- **Odd input:** about 120 odd values in the campaign, such as NaN, exponents, repeated fields, months
  named like dates and names in other scripts. Also spans at the ends of a journey and of the day
  numbers, and a file that's cut short at each byte, doubled, linked, piped in or replaced during a run.
- **Output:** `less`, `more` and `cat` on a terminal, with quitting and Ctrl-C; a missing pager; a full
  disk; and a closed output.
- **Size:** 10,000 regions, 10,000 months, 1,000 journeys and 100,000 stops.

### For the owner to decide
1. **Should snow just below freezing read 31°F or 32°F?** This is the open question in NOTES.md. In the
   example, `--from 94 -n 1 -r Gullhaven` shows snow at -0.2°C, and `--imperial` makes it 31°F. The
   ticket's rounding gives 32°F, but SPEC.md allows snow only below freezing. It's 35 rows in the
   example's first ten years.
2. **Should the almanac just be printed where there's no `less`?** On a terminal with no `less` and no
   `PAGER`, even `-n 1` prints only "the almanac is incomplete: the pager didn't start", and exits with
   3. README.md allows that, but the message doesn't mention `less`, or that `PAGER=` gets round it.

I also tried the gaps that NOTES.md names. These could surprise a user, but you settled them in the
journeys ticket, so they need nothing unless you've changed your mind. Each uses the example's seed
and calendar.
- At a limit of 0.015, a polar and a tropical region 1,200 apart are -8.8°C and 9.2°C on day 1. Add a
  temperate region every 6 units between them, and both are 0.2°C, with no warning.
- At the example's limit, a 4,000 m peak 5 units from a temperate valley turns day 200's -10.4°C and
  15.6°C into 2.2°C and 2.9°C, with no warning.
- With 2,500 regions, a year takes 37 s even if only one is shown. A week of 10,000 takes 11 s.
