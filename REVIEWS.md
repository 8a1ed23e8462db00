# Reviews

## 8 January 2027, of commit 98e9934
I ran the built server on real sockets and files, and found three bugs. Each can send a diver into
water that's over their limit, with no warning.

Unless a case says otherwise, times are in UTC on 9 January 2040, and an hour has no wind or swell.
Ramp R has one straight route, to site S. A box is west, south, east, north, and a slash in a reply
is a new line.

### Bugs, worst first

**1. An amendment that arrives during startup wipes out the file that the server was started on.**
- Input: as in the ticket's case 1, R and S are at [0, 0] and the land is the box 20, 20, 21, 21. To
  make the start take 3 seconds, add a site at [0, 1], and 30 ramps at [0, 0] with a route to it.
  Start on a file issued at 00:00 that lists the whole day, with 25 knots from 0 at 00:00. One
  second later, rename over it a file issued at 06:00 that lists only 06:00 to 11:00. Once the
  server is listening, send `CALM a1 R 2040-01-09T06:00Z 1h 20kn 0.5m`.
- Right answer: `NONE a1 too rough, as of 9Jan 06:00`, for a sea of 2.06 m. That's the reply if the
  same rename comes a second after `listening`. The server was started as README.md advises, and
  NOTES.md's rule 12 says that an update never makes it forget an hour's chop.
- What it did: `OK a1 1 calm, as of 9Jan 06:00` / `S 0.00m nodata 9Jan 12:00`. The rest of the day
  was gone too (`no forecast for 9Jan 14:00`), and the log was empty. A real chart can take minutes
  to start, so a scheduled amendment can easily fall inside that time.

**2. A slanted line with no land behind it shelters like a sea wall.**
- Input: the coast is one polygon, `[[0,0], [0.01,-0.01], [0.02,0], [0.01,0.01], [0.03,0.03],
  [0.04,0.02], [0.05,0.03], [0.04,0.04], [0,0]]`. That's two headlands, and a line drawn there and
  back across the 3 km between them, as cutting a coast along a slanted border can leave. R and S
  are at [0.02, 0.0201]. At 00:00 there's a wind of 20 knots and a 3 m swell, both from 135. Send
  `CALM a1 R 2040-01-09T00:00Z 1h 20kn 0.5m`.
- Right answer: `NONE a1 too rough`, for a sea of 3.73 m. NOTES.md says that such a line gives no
  shelter, as does its rule 6. This one has no thickness, since each of its corners has the same
  longitude as latitude. The server does give 3.73 m if the headlands are two polygons, or if the
  way back repeats the corners [0.03,0.03] and [0.01,0.01].
- What it did: `OK a1 1 calm, as of 9Jan 00:00` / `S 0.38m nodata 9Jan 01:00`.

**3. A route's chop is put too low opposite a gap that's well over 3 degrees wide.**
- Input: the land is the boxes -1, 0, -0.0004, 0.002 and 0.0004, 0, 1, 0.002. R is at
  [-0.00314, -0.0037] and S at [0.00314, -0.0037], so the route passes 410 m from a gap of 89 m,
  which fills 8 degrees of the view. At 00:00 the wind is 20 knots from 0. Send
  `CALM a1 R 2040-01-09T00:00Z 1h 20kn 1.9m`.
- Right answer: `NONE a1 too rough`, since the server's own height for the middle of the route is
  2.02 m. It gives that reply for the very same line with a waypoint added at [0, -0.0037]. Rule 1
  covers the whole route, and README.md excepts only gaps under about 3 degrees.
- What it did: `OK`, with the route put at 1.86 m. The error is modest. The worst that I saw was
  1.96 m for 2.24 m, at a gap of 6 degrees, and at 23 degrees it was still 3.58 m for 3.84 m.

### For the owner to decide
README.md or NOTES.md names each of these gaps. I tried them, and they could hurt a diver.

Forecasts:
- **Of two files renamed within five seconds, the first can be lost.** I sent a 40 knot warning for
  06:00, and an amendment to 20:00 two seconds later. 06:00 stayed `OK` at 0.00 m, and the log
  showed just one reload.
- **A file that arrives late overrules a newer one.** A calm file issued at 00:00 erased a 40 knot
  hour that was issued at 05:00. After the next amendment, even `as of` no longer showed it.
- **A restart on an amendment forgets the gale,** so 2.06 m goes out as 0.00 m, and nothing is
  logged. The ticket accepts this, but a restart that nobody planned will do it too.
- **A time of issue in the future isn't questioned.** A file dated 2072 loads without a warning, and
  its hours keep that date through later updates. So one mistyped year stops them from expiring.
- **An expired hour can still say `too rough` or `N`, under a fresh `as of`.** A week-old forecast
  of a gale did so after a one-hour amendment, and a diver would give up that day. The calm days
  from the same file became `?`. This belongs with the open question in NOTES.md.

The coast and the model, in a 3 m swell unless a wind is given:
- **A hole whose edge crosses a bay is accepted, and closes the bay:** 0.06 m in place of 2.59 m.
- **Two rocks under 200 m that one outline joins by a line shelter as an island:** 0.56 m behind one
  of them, in place of 3.00 m. A sliver of 210 m by 1 m gives 0.48 m.
- **Swell straight into a cove 220 m wide** is put at 1.09 m, 1 km inside.
- **A route misses much of a tiny gap.** In 30 knots, it got 0.67 m where a spot on it got 1.04 m.

Load:
- **A flood holds up other divers.** With 1,000 routes, one caller sent 50 of the largest `CALM` a
  second for five seconds, and another then waited 20 seconds for a reply.
- **A ramp up a river makes the start take minutes.** With 100 routes that share one leg of 5.5 km,
  down a river 40 m wide, it took 126 seconds, and 319 with finely drawn banks. One such route took
  1 to 4 seconds. README.md's figures suggest about 40 in all. Nobody is answered during that time.

### Tried, and found right
- 28,800 drawn `CALM` and `WHEN` requests in open sea, across 480 drawn updates, matched a separate
  model. They had gaps, refused files, expired hours, leftover chop, odd offsets and short replies.
- Odd numbers, times and bytes in a request, and datagrams that were empty, 512 bytes or too long.
- Forecast files that were cut short, doubled, empty, removed, written in place, reached through a
  swapped link, or had missing or impossible values, and a good file after a refused one.
- Twenty callers at once during updates each got their own tag, and an answer from just one issue.
- With ten years of kept hours and 1,000 routes, the largest requests took under 0.1 seconds, and
  memory stayed level over 150 updates.
- Polygons that were repeated or nested, a tile's border at longitude -0.0, the poles, the 180th
  meridian and a coast with no land.

## 8 January 2027, second review, of commit 95e5f62
The code is the same as in the review above, whose conventions I use. I ran the built server where
that one hadn't: on whole coasts, on routes past more than one shore, and on updates under load. I
found one bug. It's akin to bug 3 above, but far from modest, and it affects swell too.

### Bug

**A route can miss nearly all of a sea that comes through two gaps in line, or down a channel.**
- Input: the land is four boxes. -1, 0, -0.0002, 0.001 and 0.0002, 0, 1, 0.001 leave a pass 44 m
  wide. -1, 0.03, -0.002, 0.032 and 0.002, 0.03, 1, 0.032 leave a strait 445 m wide, 3 km beyond
  it. R is at [-0.00314, -0.0037] and S at [0.00314, -0.0037]. From the middle of the route, the
  open sea fills nearly 5 degrees of the view. At 00:00 the wind is 20 knots from 0. Send
  `CALM a1 R 2040-01-09T00:00Z 1h 20kn 0.8m`.
- Right answer: `NONE a1 too rough, as of 9Jan 00:00`, since the server's own height for the middle
  of the route is 1.52 m. It gives that reply for the very same line with a waypoint added at
  [0, -0.0037]. Rule 1 covers the whole route, and README.md excepts only gaps under about 3
  degrees.
- What it did: `OK a1 1 calm, as of 9Jan 00:00` / `S 0.12m nodata 9Jan 01:00`, with the route put at
  **0.16 m in place of 1.52 m**. README.md's "over 10% too low" gives no idea of that.
- Swell: with no wind and a 4 m swell from 0, the same request gets `OK`, with the route at 0.58 m
  in place of 1.06 m. README.md warns only of chop, and src/chart.tests holds a swell to 5%.
- One channel is enough. With only the boxes -1, 0, -0.00025, 0.0045 and 0.00025, 0, 1, 0.0045, the
  same request gets `OK` in either weather. The route is put at 0.68 m for 1.18 m of chop, and
  0.69 m for 0.90 m of swell. That gap fills 3.5 degrees.
- It also happens by chance. On 196 drawn groups of islands, I compared a straight route with the
  same line given a waypoint every 5 m. It was over 10% low in 35 of 4,704 weathers, and at worst
  0.24 m for 0.59 m. I didn't measure those gaps, so some may be under 3 degrees.

### For the owner to decide
README.md or NOTES.md names each of these gaps, and the review above doesn't list them.

- **An outline that crosses itself is accepted, and can close a bay.** I put a site at
  [0.02, -0.018], in the bay of `[[0,0], [0.01,0], [0.01,-0.02], [0.03,-0.02], [0.03,0], [0.04,0],
  [0.04,-0.04], [0,-0.04], [0,0]]`. With the second and fifth corners swapped, a 3 m swell from 0 is
  put at 0.11 m there, in place of 2.24 m.
- **On the day that the clocks go back, `WHEN`'s times are an hour late.** Asked from
  `2027-04-03T06:00+11:00` for two days, it said `rough 4Apr 14:00`. That's 13:00 on a Tasmanian
  diver's watch that day, so they could stay an hour into a 30 knot wind. The reply shows no offset.
- **A site, too, can miss a narrow gap.** In 25 knots, 2 km behind a gap of 27 m, a site got 0.90 m,
  and one 6 m from it got 0.32 m. README.md's limits speak only of routes.
- **One short request can hold up every diver,** so a limit on each caller's rate would do little.
  I used a year of kept hours, and 1,000 routes to sites on either side of an island by turns. Each
  side had one 6 m swell in the last week. `CALM x R 2039-01-09T00:00Z 8761h 20kn 5m 99m` took 1.9
  seconds, and after one burst of 60, another diver waited 112 seconds. With five years it took
  about 10 seconds, and in one of two runs was stopped with no reply. Only a stranger would send it.
- **Loading an old file stops all advice.** After a fresh file, I loaded one that was issued 50
  hours before and listed only a past hour, as one might to restore hours after a restart. `CALM`
  then said `forecast too old` of hours that were still fresh.
- **A refused file that's left in place stops the next start,** though the running server goes on.
- **Land that's drawn in pieces under 200 m gives no shelter.** A bank 1.1 km long gave 0.58 m in a
  3 m swell, and 3.00 m as ten touching squares. That errs toward rough, so it costs only a day.

### Tried, and found right
- 4,704 heights at sites on those drawn coasts, from 55 degrees south to 70 north, were within about
  1 cm of a separate model of the rays, the means and the wave formulas.
- A good file was read within five seconds of its rename, even after a refused one had been retried
  for 80 seconds. After the file had been removed, or when it was mended in place, it took eight.
- A gale warning took effect in time during a flood of requests, and requests that were already
  waiting were judged by it.
- Heights with three decimals, fractions of a knot, leap seconds and times with no offset are
  refused in a forecast. None is rounded or guessed at.
- The first and last hours that are allowed, offsets of 23:59, the longest names in 90 bytes, and a
  second server on the same port, which is refused.
- A coast of about 2 million corners, with 5,000 lakes and 50,000 rocks, started in 10 seconds and
  450 MB. A waypoint whose latitude had lost its minus sign was accepted, and took the demo's start
  from 0.1 seconds to 21, and 1.1 GB.
