# Finding Sheltered Water

This is a UDP server that tells a diver which reefs will be calm, before they tow a boat to the
ramp. You give it a coastline, a list of ramps, sites and boat routes, and a forecast of wind and
swell. It measures the open water around each site and along each route, and estimates the waves
there from the wind's chop and the swell. Its reply fits in one satellite message.

A diver can send two requests. `CALM` asks which sites suit one launch, and `WHEN` asks for the best
launch on each of the days ahead. A site *suits* if the wind, its waves and its route's waves all
stay within the diver's limits from launch to return. An hour with no forecast is never calm.

The heights are only estimates, so read [Limits](#limits) before anyone goes to sea on a reply.

## Try it
The folder demo/ has an invented coast, and a forecast for one day in 2040. From the top of the
project, build the server and start it on those files:

    stet build
    tmp/main --listen 127.0.0.1:9000 --coast demo/coast.geojson \
      --places demo/places.json --forecast demo/forecast.json

Once it says that it's listening, open bash in another terminal. This asks about five hours from
Southport, with at most 20 knots of wind, and waves of 0.7 m at the site and 1.2 m on the way:

    exec 3<>/dev/udp/127.0.0.1/9000
    printf 'CALM a1 Southport 2040-01-09T07:00+11:00 5h 20kn 0.7m 1.2m' >&3
    dd bs=999 count=1 status=none <&3

Two sites suit. Each has its highest waves during the trip, and the time when it turns rough:

    OK a1 2 calm, as of 8Jan 17:00
    Kelp-Corner 0.26m rough 9Jan 14:00
    Island-Lee 0.36m rough 9Jan 13:00

This asks for the best five hours between 06:00 and 18:00 on each of two days:

    printf 'WHEN w1 Southport 2040-01-09T06:00+11:00 18:00 2d 5h 20kn 0.7m 1.2m' >&3
    dd bs=999 count=1 status=none <&3

The first day suits, and the second has no forecast:

    OK w1 Y?, as of 8Jan 17:00
    9Jan 06:00 Southport Kelp-Corner 0.25m rough 9Jan 14:00

## The protocol
A request is one datagram of at most 512 bytes, in upper or lower case. If no reply comes, send it
again.

### CALM: which sites suit one launch

| Word | Meaning |
|-|-|
| `CALM` | Begins the request |
| `a1` | A tag of 1 to 8 letters and digits, which the reply repeats |
| `Southport` | The launch ramp |
| `2040-01-09T07:00+11:00` | The launch time, with your offset from UTC or `Z`. The reply uses the same clock |
| `5h` | The whole hours until you're back |
| `20kn` | The most wind |
| `0.7m` | The highest waves at the site, counting chop and swell together |
| `1.2m` | Optional: the highest waves on the route. The default is the site's limit |
| `160b` | Optional: the longest reply, from `90b` to `999b`. The default is `160b` |

A reply is also never more than three times as long as its request, so pad a request with spaces to
get a long one.

- `OK a1 2 calm, as of 8Jan 17:00` counts the sites that suit, and says when the forecast was
  issued. A line follows for each one that fits, calmest first, with its highest waves during the
  period. A tie goes to the longer calm, even in hours that have [expired](#updating-the-forecast),
  and then to the ramp's order of routes. `rough 9Jan 15:00` is when the site or its route first
  goes over your limits, and `nodata 9Jan 19:00` means that the forecast runs out before then.
- `NONE a1 too rough, as of 8Jan 17:00` or `NONE a1 no forecast for 9Jan 19:00` says why none suits.
- `NONE a1 forecast too old, as of 8Jan 17:00` takes the place of all of those once the time in
  `as of` is more than 48 hours ago, by the server's clock. Exactly 48 hours is still good, and so
  is a time of issue in the future. An old file still loads.
- `ERR a1 no such ramp` says what's wrong with the request, and comes before any `NONE`.

### WHEN: the best launch on each day

| Word | Meaning |
|-|-|
| `WHEN` | Begins the request |
| `w1` | A tag, as in `CALM` |
| `Southport,Dover` | One to five ramps. One that's named twice counts once |
| `2040-01-09T06:00+11:00` | The earliest launch on the first day |
| `18:00` | The time to be back by, on the same clock, from `00:00` to `23:59` |
| `3d` | The days, from `1d` to `10d` |
| `5h 20kn 0.7m 1.2m 160b` | As in `CALM`, with the same options and defaults |

Each day begins 24 hours after the one before, and ends when the clock next shows the time to be
back by. That may be past midnight, or a full 24 hours later. Its launches are its beginning and
every 60 minutes after, so long as you're back by its end, or exactly at it. A launch that's earlier
than the server's clock, by however little, is left out and has no part in its day's mark.

The heading, such as `OK w1 YN?, as of 8Jan 17:00`, has a mark for each day. It begins `OK` if
there's a `Y`, and else `NONE`.

| Mark | Meaning |
|-|-|
| `Y` | A site suits for some launch from one of your ramps, by the rules of `CALM` |
| `?` | None does, and `CALM` would say `no forecast` for some launch |
| `N` | None does, and `CALM` would say `too rough` for every launch |
| `-` | The day has no launch left |

- Each `Y` day has a line, in order of date: a launch, a ramp, and the first site line that `CALM`
  would give for them. It's the one with the lowest waves, then the earliest launch, then the ramp
  that you named first.
- A reply's length is limited as for `CALM`. If the lines don't all fit, the one with the highest
  waves is dropped, the later of two that are equal, until the rest do. The marks don't change, and
  the heading may go alone.
- The whole request gets an `ERR` if the hours don't fit the day, if any ramp is unknown or has no
  routes, or if no day has a launch left. After those comes `forecast too old`, as for `CALM`.

## The files
Copy the shapes in demo/. Positions are `[longitude, latitude]`. A file that can't be read, or
breaks a rule below, stops the server from starting, and it says where.

- **The coast** is a GeoJSON FeatureCollection of Polygons and MultiPolygons around the land. One
  that crosses the 180th meridian has to be cut in two there. A polygon's later rings are holes, so
  they may not stray more than about 1 cm outside its first ring. No ring may cross itself or
  another of that polygon's, and the message gives the position of a crossing. Touching, or running
  along a shore to within about 1 cm, isn't crossing. Separate polygons may overlap.
- **The places** are the sites, and the ramps with one route to each site that they serve. `via`
  lists a route's waypoints. Every position, even a ramp's, has to be in the water, and no route may
  touch land. A name is up to 20 letters, digits and hyphens.
- **The forecast** is for the open water offshore. Each row is the worst expected in the hour that
  begins at its `time`: the wind in whole knots, and up to ten swells in metres, to two decimal
  places. `from` is in whole degrees true.

The coast and the places are measured once, at the start. That took 5 seconds for a coast of 100,000
corners with 1,000 km of routes, and 70 seconds and 340 MB for ten times as much of each. Those
routes were offshore. One that keeps 35 m from the shore takes about twenty times as long to
measure. A coast of two million corners took 7 seconds and 700 MB by itself, and twice that with
very close, long teeth. With 1,000 routes and 16 days of forecast, the largest `CALM` and the
largest `WHEN` each took 50 to 100 ms.

## Updating the forecast
Rename a new file over the old one, and the server reads it within five seconds. Wait for
`reload: done` in the log before you rename another, or the first may never be read. That goes for
the start too, when a new file is an update like any other, and even the first reply takes it in.

- The file need only list the hours that are new or changed. Each replaces that hour whole, both its
  wind and its swells. The log warns of a file that's much shorter than the last, but it's loaded
  all the same.
- The hours that it leaves out are kept, through any number of updates, and chop carries between
  kept hours and new ones. Each year of kept hours takes about 12 MB.
- **An older file doesn't overrule a newer one.** An hour is passed over if the one that's held has
  a later time of issue, and the log says how many were. On a tie the new file wins, so correct a
  mistake under the same time of issue. A held time that's still in the future, by the server's
  clock, protects nothing until the clock reaches it.
- **`as of` is normally the latest time of issue of any file.** After a file that's dated in the
  future, it shows that file's day and time, with no year to give the mistake away. The next file
  then replaces it, however old that file is, so `as of` can go backward.
- A file that's refused is logged, and changes nothing. Only the first one has to be good for the
  server to start.
- **An update doesn't renew the hours that it leaves out.** Each expires 48 hours after the issue of
  the file that it came from, so list the coming days again before then. An expired hour's chop
  still counts, and it can still be too rough, but it's never calm. Where it would have been, divers
  get `no forecast`, `nodata` or `?`.

**A restart loses every hour that isn't in the file it starts with,** since the server saves
nothing. If that file is an amendment, the coming days have no forecast, and the sea that last
night's gale left is called calm. Chop takes 12 hours to die down, so start the server on a file
that has the past 11 hours as well as the days ahead.

## Limits
**The sea can be rougher than a reply says.**
- The heights come from the shape of the coast alone. They know nothing of depth, tide or a breaking
  bar, and haven't been compared with a real sea.
- They're significant wave heights, rounded up to the centimetre. Single waves will be higher.
- Swell that runs straight into a cove may be put too low.
- A route's chop, and each swell, can be up to 15% lower than a site would get at the roughest spot
  on it. That's before rounding up to the centimetre.
- A gap that fills under about 3 degrees of the view can be missed altogether, on a route or at a
  site, and the 15% doesn't cover it.
- Any polygon that's 200 m long shelters in full, even a sliver 1 m wide. So do two small rocks that
  one outline joins by a line.

**A time or a forecast can be wrong.**
- `WHEN` keeps your offset from UTC for all of its days. On the day that the clocks go back, its
  times are an hour late by your watch, so you could stay into rough weather.
- A time of issue in the future isn't questioned. With a mistyped year, that file's hours replace
  good ones and never expire, until another file lists them.
- Of two forecast files that arrive within five seconds, the first can be lost.
- A restart loses the hours that its file leaves out, and the chop that they left.

**A diver may get no answer.**
- Nobody is answered during the start. Many routes down a narrow river can make that take minutes,
  and a refused forecast file that's left in place stops it altogether.
- Anyone who can reach the port may ask, at any pace, and a flood crowds out other divers. With
  years of kept hours, even one contrived request can hold them all up for seconds. Limiting callers
  is a firewall's job.

## What's proved, and what's tested
`stet prove` checks the proofs, and `stet test --scripts` runs the tests. The proofs cover the
decisions between reading a request or a file and wording a reply. They take the wave heights as
given, and they don't rule out a panic, which would leave a request unanswered.

These are proved:
- **`CALM` says `OK` exactly when a site suits,** the period isn't over, and neither the forecast
  nor any hour of the period has expired. It counts those sites, ranks each once in the order above,
  and lists as many from the top as fit. A site's time is its first hour that's rough, expired or
  missing.
- **`WHEN` judges each day as the table of marks says,** and says `OK` exactly when a day suits and
  the request isn't refused. A day's launch is the best by the rules above, isn't in the past, has
  the diver back in time, and has the site that `CALM` ranks first. A shortened reply loses whole
  lines, the roughest first, and only until the rest fit.
- **No hour is called calm while an earlier hour's chop is still over the limit.**
- **An update replaces just the hours that the rules above say,** and forgets no hour or its chop.
  The forecast is read before the coast is measured, and tried again before the server listens.
- **A reply keeps to its size limits,** and goes at most once, only to whoever asked. It's worked
  out from the server's clock and the forecast that's held at the time.
- **A route is put at least as rough as its ramp, its waypoints, its site and the ends of each step
  that it's measured in.** A spot within a step can be rougher. Each site is measured at its own
  position. Every place and route has passed the checks for being in the water, though those checks
  are only tested.

These are only tested:
- The wave heights are tested, with the formula for chop compared with the published ones. How land
  gives shelter, and how fast chop dies down, are this program's own estimates.
- The geometry is compared with exact or plain versions on drawn coasts. That covers telling land
  from water, refusing rings that cross or stray, and measuring shelter. The 15% for a route is
  tested by comparing drawn routes with the spots on them.
- Reading requests and files is tested, as is a reply's wording, including its heights, times, marks
  and reasons, and the order of `WHEN`'s lines. Whole replies are compared with a slow version. That
  a reply's heading fits is checked on every call.
- The running server is tested on a simulated network, and at full size on a real one. That covers
  sending a reply at all, noticing new files, ignoring refused ones and the log. The largest `WHEN`
  has to take under half a second, and a coast of two million corners under a minute to load.
