# Reviews

## 8 January 2027, of commit 98e9934
I ran the built server on real sockets and files, and found three bugs. Each can send a diver into
water that's over their limit, with no warning.

Unless a case says otherwise, times are in UTC on 9 January 2040, and an hour has no wind or swell.
Ramp R has one straight route, to site S. A box is west, south, east, north, and a slash in a reply
is a new line.

### Bugs, worst first

**1. An amendment that arrives during startup wipes out the file that the server was started on.**
- Input: as in the ticket's case 1, R and S are at [0, 0] and the land is the box 20, 20, 21, 21. To
  make the start take 3 seconds, add a site at [0, 1], and 30 ramps at [0, 0] with a route to it.
  Start on a file issued at 00:00 that lists the whole day, with 25 knots from 0 at 00:00. One
  second later, rename over it a file issued at 06:00 that lists only 06:00 to 11:00. Once the
  server is listening, send `CALM a1 R 2040-01-09T06:00Z 1h 20kn 0.5m`.
- Right answer: `NONE a1 too rough, as of 9Jan 06:00`, for a sea of 2.06 m. That's the reply if the
  same rename comes a second after `listening`. The server was started as README.md advises, and
  NOTES.md's rule 12 says that an update never makes it forget an hour's chop.
- What it did: `OK a1 1 calm, as of 9Jan 06:00` / `S 0.00m nodata 9Jan 12:00`. The rest of the day
  was gone too (`no forecast for 9Jan 14:00`), and the log was empty. A real chart can take minutes
  to start, so a scheduled amendment can easily fall inside that time.

**2. A slanted line with no land behind it shelters like a sea wall.**
- Input: the coast is one polygon, `[[0,0], [0.01,-0.01], [0.02,0], [0.01,0.01], [0.03,0.03],
  [0.04,0.02], [0.05,0.03], [0.04,0.04], [0,0]]`. That's two headlands, and a line drawn there and
  back across the 3 km between them, as cutting a coast along a slanted border can leave. R and S
  are at [0.02, 0.0201]. At 00:00 there's a wind of 20 knots and a 3 m swell, both from 135. Send
  `CALM a1 R 2040-01-09T00:00Z 1h 20kn 0.5m`.
- Right answer: `NONE a1 too rough`, for a sea of 3.73 m. NOTES.md says that such a line gives no
  shelter, as does its rule 6. This one has no thickness, since each of its corners has the same
  longitude as latitude. The server does give 3.73 m if the headlands are two polygons, or if the
  way back repeats the corners [0.03,0.03] and [0.01,0.01].
- What it did: `OK a1 1 calm, as of 9Jan 00:00` / `S 0.38m nodata 9Jan 01:00`.

**3. A route's chop is put too low opposite a gap that's well over 3 degrees wide.**
- Input: the land is the boxes -1, 0, -0.0004, 0.002 and 0.0004, 0, 1, 0.002. R is at
  [-0.00314, -0.0037] and S at [0.00314, -0.0037], so the route passes 410 m from a gap of 89 m,
  which fills 8 degrees of the view. At 00:00 the wind is 20 knots from 0. Send
  `CALM a1 R 2040-01-09T00:00Z 1h 20kn 1.9m`.
- Right answer: `NONE a1 too rough`, since the server's own height for the middle of the route is
  2.02 m. It gives that reply for the very same line with a waypoint added at [0, -0.0037]. Rule 1
  covers the whole route, and README.md excepts only gaps under about 3 degrees.
- What it did: `OK`, with the route put at 1.86 m. The error is modest. The worst that I saw was
  1.96 m for 2.24 m, at a gap of 6 degrees, and at 23 degrees it was still 3.58 m for 3.84 m.

### For the owner to decide
README.md or NOTES.md names each of these gaps. I tried them, and they could hurt a diver.

Forecasts:
- **Of two files renamed within five seconds, the first can be lost.** I sent a 40 knot warning for
  06:00, and an amendment to 20:00 two seconds later. 06:00 stayed `OK` at 0.00 m, and the log
  showed just one reload.
- **A file that arrives late overrules a newer one.** A calm file issued at 00:00 erased a 40 knot
  hour that was issued at 05:00. After the next amendment, even `as of` no longer showed it.
- **A restart on an amendment forgets the gale,** so 2.06 m goes out as 0.00 m, and nothing is
  logged. The ticket accepts this, but a restart that nobody planned will do it too.
- **A time of issue in the future isn't questioned.** A file dated 2072 loads without a warning, and
  its hours keep that date through later updates. So one mistyped year stops them from expiring.
- **An expired hour can still say `too rough` or `N`, under a fresh `as of`.** A week-old forecast
  of a gale did so after a one-hour amendment, and a diver would give up that day. The calm days
  from the same file became `?`. This belongs with the open question in NOTES.md.

The coast and the model, in a 3 m swell unless a wind is given:
- **A hole whose edge crosses a bay is accepted, and closes the bay:** 0.06 m in place of 2.59 m.
- **Two rocks under 200 m that one outline joins by a line shelter as an island:** 0.56 m behind one
  of them, in place of 3.00 m. A sliver of 210 m by 1 m gives 0.48 m.
- **Swell straight into a cove 220 m wide** is put at 1.09 m, 1 km inside.
- **A route misses much of a tiny gap.** In 30 knots, it got 0.67 m where a spot on it got 1.04 m.

Load:
- **A flood holds up other divers.** With 1,000 routes, one caller sent 50 of the largest `CALM` a
  second for five seconds, and another then waited 20 seconds for a reply.
- **A ramp up a river makes the start take minutes.** With 100 routes that share one leg of 5.5 km,
  down a river 40 m wide, it took 126 seconds, and 319 with finely drawn banks. One such route took
  1 to 4 seconds. README.md's figures suggest about 40 in all. Nobody is answered during that time.

### Tried, and found right
- 28,800 drawn `CALM` and `WHEN` requests in open sea, across 480 drawn updates, matched a separate
  model. They had gaps, refused files, expired hours, leftover chop, odd offsets and short replies.
- Odd numbers, times and bytes in a request, and datagrams that were empty, 512 bytes or too long.
- Forecast files that were cut short, doubled, empty, removed, written in place, reached through a
  swapped link, or had missing or impossible values, and a good file after a refused one.
- Twenty callers at once during updates each got their own tag, and an answer from just one issue.
- With ten years of kept hours and 1,000 routes, the largest requests took under 0.1 seconds, and
  memory stayed level over 150 updates.
- Polygons that were repeated or nested, a tile's border at longitude -0.0, the poles, the 180th
  meridian and a coast with no land.
