# Reviews

## 2027-01-07, at 4081305
**No bug found.**

### What I tried
- **The rules,** on the built program, against a model in exact fractions: 3,760 random campaigns and
  3,510 journeys, often at the ends of every range, in both units. It checked the limit, dates both
  ways, snow, the conversions, the columns, each day's march, and that showing less changes nothing.
  The 16 given cases match too.
- **The formulas:** a century of each band, fronts from all eight directions, the smallest and largest
  fronts, and a party on the road against a region put at the same place.
- **Odd input:** about 120 odd values in the campaign, such as NaN, exponents, repeated fields, months
  named like dates and names in other scripts. Also spans at the ends of a journey and of the day
  numbers, and a file that's cut short at each byte, doubled, linked, piped in or replaced during a run.
- **Output:** `less`, `more` and `cat` on a terminal, with quitting and Ctrl-C; a missing pager; a full
  disk; and a closed output.
- **Size:** 10,000 regions, 10,000 months, 1,000 journeys and 100,000 stops.

### For the owner to decide
1. **Should snow just below freezing read 31°F or 32°F?** This is the open question in NOTES.md. In the
   example, `--from 94 -n 1 -r Gullhaven` shows snow at -0.2°C, and `--imperial` makes it 31°F. The
   ticket's rounding gives 32°F, but SPEC.md allows snow only below freezing. It's 35 rows in the
   example's first ten years.
2. **Should the almanac just be printed where there's no `less`?** On a terminal with no `less` and no
   `PAGER`, even `-n 1` prints only "the almanac is incomplete: the pager didn't start", and exits with
   3. README.md allows that, but the message doesn't mention `less`, or that `PAGER=` gets round it.

I also tried the gaps that NOTES.md names. These could surprise a user, but you settled them in the
journeys ticket, so they need nothing unless you've changed your mind. Each uses the example's seed
and calendar.
- At a limit of 0.015, a polar and a tropical region 1,200 apart are -8.8°C and 9.2°C on day 1. Add a
  temperate region every 6 units between them, and both are 0.2°C, with no warning.
- At the example's limit, a 4,000 m peak 5 units from a temperate valley turns day 200's -10.4°C and
  15.6°C into 2.2°C and 2.9°C, with no warning.
- With 2,500 regions, a year takes 37 s even if only one is shown. A week of 10,000 takes 11 s.

## 2027-01-07, a second review, at af27e5c
**No bug found.** I looked where the review above didn't. Its two questions are still open.

### What I tried
- **The same seed, over time and builds.** 400 random campaigns print the same text as the versions
  before journeys and before `--imperial`, and as a development build. Their journeys match too. The
  first version differs only in the spacing beside 100 mm or cm, which c150834 mended.
- **Edits that should change nothing,** on those campaigns: shuffling the regions, and adding a copy
  of one. Changing the limit left every cloud, depth and wind as it was, which README.md says isn't
  proved.
- **The noise:** regions on its grid, fronts from 0.1 to 30 days apart, related seeds, and 200,000
  days without a repeated fortnight of cloud. Coasts and high ground do what README.md says.
- **Files from other tools:** a byte-order mark, CRLF, UTF-16, Latin-1, quoted numbers, nulls, and
  a million nested brackets. Also odd file names, repeated options, and names with ß, a final sigma,
  joiners or separate accents. Each was read correctly, or refused with a message.
- **Waiting and stopping:** a pager, a reader and a piped campaign that each stall for 11 minutes; a
  non-blocking pipe; Ctrl-Z and `fg` in `less`; and closing the terminal, which leaves nothing running.
- **Size:** 3,000,000 days of the example take 40 s and 14 MB. A day of 10,000 regions with Cyrillic
  names takes 8 s with 1,000 `-r` options, and 5 s with 1,000 journeys.

### For the owner to decide
Neither breaks a rule. Both use the example's seed, calendar and limit, and changing either would
change existing almanacs.
1. **Should a party feel a region that it crosses without a stop there?** Put arid West at (0, 0),
   tropical Oasis at (100, 0) and arid East at (200, 0). Send a party from West to East at a pace of
   100, starting on day 187. On day 188 it's exactly at Oasis, and is "fair 41%, dry" at full pace,
   while Oasis has "heavy rain 29.9 mm". The journeys ticket asks for that, since only a leg's ends
   are mixed. Making Oasis a stop gets round it.
2. **Should an inland plain ever have a gale?** A temperate region at (13, 7), with the default
   elevation and coast, has none in 1,000 years, and its strongest wind is 57 km/h. The band doesn't
   affect the wind. With `coast` at 1, the same place has 44 days of gale or storm in 20 years.
