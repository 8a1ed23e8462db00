# Finding Sheltered Water

A UDP server that tells a diver which reefs will be calm. It measures the open water around each
site and along each boat route on a coastline that you supply, combines that with a forecast of wind
and swell, and replies in the space of one satellite message. It can also say when and where to
launch in the days ahead.

## Limits
- The wave heights are estimates from the shape of the coast alone. They know nothing of depth, tide
  or a breaking bar, and haven't been compared with a real sea.
- Swell that runs straight into a cove may be put too low.
- A route's chop, and each swell, can be up to 15% lower than a site would get at the roughest spot
  on it. That's before rounding up to the centimetre.
- A gap that fills under about 3 degrees of the view can be missed altogether, on a route or at a
  site, and the 15% doesn't cover it.
- Any polygon that's 200 m long shelters in full, even a sliver 1 m wide. So do two small rocks that
  one outline joins by a line.
- `WHEN` keeps your offset from UTC for all of its days. On the day that the clocks go back, its
  times are an hour late by your watch, so you could stay into rough weather.
- A time of issue in the future isn't questioned. With a mistyped year, that file's hours replace
  good ones and never expire, until another file lists them.
- Of two forecast files that arrive within five seconds, the first can be lost. A restart loses the
  hours that its file leaves out. See "Updating the forecast".
- Nobody is answered during the start. Many routes down a narrow river can make that take minutes,
  and a refused forecast file that's left in place stops it altogether.
- Anyone who can reach the port may ask, at any pace, and a flood crowds out other divers. With
  years of kept hours, even one contrived request can hold them all up for seconds. Limiting callers
  is a firewall's job.

## Try it
demo/ has an invented coast, and a forecast for one day in 2040.

    stet build
    tmp/main --listen 127.0.0.1:9000 --coast demo/coast.geojson \
      --places demo/places.json --forecast demo/forecast.json

Then, in bash in another terminal:

    exec 3<>/dev/udp/127.0.0.1/9000
    printf 'CALM a1 Southport 2040-01-09T07:00+11:00 5h 20kn 0.7m 1.2m' >&3
    dd bs=999 count=1 status=none <&3

That prints:

    OK a1 2 calm, as of 8Jan 17:00
    Kelp-Corner 0.26m rough 9Jan 14:00
    Island-Lee 0.36m rough 9Jan 13:00

To find the best five hours between 06:00 and 18:00 on each of two days:

    printf 'WHEN w1 Southport 2040-01-09T06:00+11:00 18:00 2d 5h 20kn 0.7m 1.2m' >&3
    dd bs=999 count=1 status=none <&3

The first day suits, and the second has no forecast:

    OK w1 Y?, as of 8Jan 17:00
    9Jan 06:00 Southport Kelp-Corner 0.25m rough 9Jan 14:00

## The protocol
A request is one datagram of at most 512 bytes, in upper or lower case. If no reply comes, send it
again.

### CALM: which sites suit one launch

| Word | Meaning |
|-|-|
| `CALM` | Begins the request |
| `a1` | A tag of 1 to 8 letters and digits, which the reply repeats |
| `Southport` | The launch ramp |
| `2040-01-09T07:00+11:00` | The launch time, with your offset from UTC or `Z`. The reply uses the same clock |
| `5h` | The whole hours until you're back |
| `20kn` | The most wind |
| `0.7m` | The highest waves at the site, counting chop and swell together |
| `1.2m` | Optional: the highest waves on the route. The default is the site's limit |
| `160b` | Optional: the longest reply, from `90b` to `999b`. The default is `160b` |

A reply is also never more than three times as long as its request, so pad a request with spaces to
get a long one.

- `OK a1 2 calm, as of 8Jan 17:00` counts the sites that suit, and says when the newest file was
  issued. A line follows for each one that fits, calmest first, with its highest waves during the
  period. `rough 9Jan 15:00` is when the site or its route first goes over your limits, and
  `nodata 9Jan 19:00` means that the forecast runs out before that happens.
- `NONE a1 too rough, as of 8Jan 17:00` or `NONE a1 no forecast for 9Jan 19:00` says why none suits.
- `NONE a1 forecast too old, as of 8Jan 17:00` takes the place of all of those once the newest file
  was issued more than 48 hours ago, by the server's clock. Exactly 48 hours is still good, and so
  is a time of issue in the future. An old file still loads.
- `ERR a1 no such ramp` says what's wrong with the request, and comes before any `NONE`.

### WHEN: the best launch on each day

| Word | Meaning |
|-|-|
| `WHEN` | Begins the request |
| `w1` | A tag, as in `CALM` |
| `Southport,Dover` | One to five ramps. One that's named twice counts once |
| `2040-01-09T06:00+11:00` | The earliest launch on the first day |
| `18:00` | The time to be back by, on the same clock, from `00:00` to `23:59` |
| `3d` | The days, from `1d` to `10d` |
| `5h 20kn 0.7m 1.2m 160b` | As in `CALM`, with the same options and defaults |

Each day begins 24 hours after the one before, and ends when the clock next shows the time to be
back by. That may be past midnight, or a full 24 hours later. Its launches are its beginning and
every 60 minutes after, so long as you're back by its end, or exactly at it. A launch that's earlier
than the server's clock is left out.

The heading, such as `OK w1 YN?, as of 8Jan 17:00`, has a mark for each day. It begins `OK` if
there's a `Y`, and else `NONE`.

| Mark | Meaning |
|-|-|
| `Y` | A site suits for some launch from one of your ramps, by the rules of `CALM` |
| `?` | None does, and `CALM` would say `no forecast` for some launch |
| `N` | None does, and `CALM` would say `too rough` for every launch |
| `-` | The day has no launch left |

- Each `Y` day has a line, in order of date: a launch, a ramp, and the first site line that `CALM`
  would give for them. It's the one with the lowest waves, then the earliest launch, then the ramp
  that you named first.
- A reply's length is limited as for `CALM`. If the lines don't all fit, the one with the highest
  waves is dropped, the later of two that are equal, until the rest do. The marks don't change, and
  the heading may go alone.
- The whole request gets an `ERR` if the hours don't fit the day, if any ramp is unknown or has no
  routes, or if no day has a launch left. After those comes `forecast too old`, as for `CALM`.

## The files
Copy the shapes in demo/. Positions are `[longitude, latitude]`. A file that can't be read, or
breaks a rule below, stops the server from starting, and it says where.

- **The coast** is a GeoJSON FeatureCollection of Polygons and MultiPolygons around the land. One
  that crosses the 180th meridian has to be cut in two there. A polygon's later rings are holes, so
  they may not stray more than about 1 cm outside its first ring. No ring may cross itself or
  another of that polygon's, and the message gives the position of a crossing. Touching, or running
  along a shore to within about 1 cm, isn't crossing. Separate polygons may overlap.
- **The places** are the sites, and the ramps with one route to each site that they serve. `via`
  lists a route's waypoints. Every position, even a ramp's, has to be in the water, and no route may
  touch land. A name is up to 20 letters, digits and hyphens.
- **The forecast** is for the open water offshore. Each row is the worst expected in the hour that
  begins at its `time`: the wind in whole knots, and up to ten swells in metres, to two decimal
  places. `from` is in whole degrees true.

The coast and the places are measured once, at the start. That took 5 seconds for a coast of 100,000
corners with 1,000 km of routes, and 70 seconds and 340 MB for ten times as much of each. Those
routes were offshore. One that keeps 35 m from the shore takes about twenty times as long to
measure. A coast of two million corners took 7 seconds and 670 MB by itself, and twice that with
very close, long teeth. With 1,000 routes and 16 days of forecast, the largest `CALM` and the
largest `WHEN` each took 50 to 100 ms.

### Updating the forecast
Rename a new file over the old one, and the server reads it within five seconds. Wait for
`reload: done` in the log before you rename another, or the first may never be read. That goes for
the start too, when a new file is an update like any other, and even the first reply takes it in.

- The file need only list the hours that are new or changed. Each replaces that hour whole, both its
  wind and its swells. The log warns of a file that's much shorter than the last, but it's loaded
  all the same.
- **An older file doesn't overrule a newer one.** An hour is passed over if the one that's held has
  a later time of issue, and the log says how many were. On a tie the new file wins, so correct a
  mistake under the same time of issue. A held time that's still in the future, by the server's
  clock, protects nothing. The time in `as of` is replaced by the same rules.
- The other hours are kept, through any number of updates, and chop carries between kept hours and
  new ones. Each year of kept hours takes about 12 MB.
- A file that's refused is logged, and changes nothing.
- **An update doesn't renew the hours that it leaves out.** Each expires 48 hours after the issue of
  the file that it came from, so list the coming days again before then. An expired hour's chop
  still counts, and it can still be too rough, but it's never calm. Where it would have been, divers
  get `no forecast`, `nodata` or `?`.

**A restart loses every hour that isn't in the file it starts with,** since the server saves
nothing. If that file is an amendment, the coming days have no forecast, and the sea that last
night's gale left is called calm. Chop takes 12 hours to die down, so start the server on a file
that has the past 11 hours as well as the days ahead.

## What's proved, and what's tested
The proofs cover the decisions between reading and writing. They share these gaps:
- **Reading is only tested.** The proofs start from a request or a file as it was read. They say
  nothing of a forecast file that's replaced before the server reads it. A forecast's age is taken
  from the time of issue that its file gives.
- **The wave heights are only tested,** and so is the geometry behind them. The proofs take them as
  given, so a site can be rougher than it's said to be. "Limits" has the known cases.
- **Most of a reply's wording is only tested.** The proofs cover its `OK`, and for `CALM` the count
  and the name that begins each line. Writing the rest is tested: the heights, times, marks and
  reasons, the words `rough` and `nodata`, and `WHEN`'s lines and their order.
- **The proofs don't rule out a panic,** which would leave a request unanswered. That a reply's
  heading fits is checked on every call.

Below, a site *suits* if every minute of the period has a forecast that hasn't expired, and the
wind, the site's waves and the route's waves are within the diver's limits throughout.

Proved of an update:
- Each hour that the file lists gets that file's wind, swells and time of issue, unless it's held
  from a later issue that isn't in the future. Every other hour stays as it was.
- No hour is forgotten. Neither an hour nor the time for `as of` gets older, unless it was dated in
  the future.
- The chop from a kept hour still counts in the hours after it.
- The forecast is read before the coast is measured, and tried again before the server listens.
  Noticing the files that arrive in between is only tested.

Proved of a reply to `CALM`:
- It's `OK` exactly when the period isn't over, the newest file is at most 48 hours old and a site
  from the diver's ramp suits.
- No hour counts as calm while the chop left from an earlier hour's forecast is over the limit, at
  the site or on the route. Counting earlier hours never lowers a height.
- An `OK` counts the sites that suit and ranks each once, by its highest waves in the period, lowest
  first. A tie goes to the longer calm, counting expired hours, and then to the ramp's order of
  routes.
- A site's time is the first hour that's over a limit, has expired or has no forecast. It's `rough`
  exactly when that hour is over a limit.
- An `OK` has as many whole lines from the top of the ranking as there's room for.

Proved of a reply to `WHEN`:
- It's `OK` exactly when every ramp is known and has a route, the newest file is at most 48 hours
  old, and a site suits for one of the launches.
- A day is `Y` exactly when a site suits for one of its launches. Otherwise it's `?` exactly when a
  launch lacks a forecast, or would suit but for an expired hour.
- The launch that's offered for a day is one of that day's, from one of the diver's ramps. It isn't
  in the past, and has the diver back in time. Its site, height and time are those that `CALM` ranks
  first.
- No other launch or ramp that suits on that day has lower waves. A tie goes to the earlier launch,
  and then to the ramp that was named first.
- A shortened reply loses whole lines, the roughest first and the later of two that are equal, and
  stops as soon as the rest fit.

Proved of every reply:
- It's no longer than the size that was asked for, or 90 bytes if the request couldn't be read. Nor
  is it more than three times as long as its request.
- It goes at most once, to whoever asked, and the server sends no other datagram. That it's sent at
  all is only tested.
- It's worked out from the server's clock and the forecast that the server holds at the time.

Proved of any places file that's accepted:
- A site's shelter is measured at its own position. No ramp has a site twice, and a ramp keeps its
  name as the file spells it.
- In any weather, a route's waves are at least those at its ramp, its site, its waypoints and the ends
  of each step along it. A spot within a step can be rougher.
- Every site and ramp has passed the check for being in the water, and every route the check for
  meeting a shore. The checks themselves are only tested.

These are only tested:
- Telling land from water, and accepting places and routes that are in the water. On drawn coasts
  with bays, lagoons, rocks and overlapping islands, they're compared with exact arithmetic.
- Refusing a polygon's ring that crosses, or strays outside its first, which is compared in the same
  way. That a coast of two million corners loads in under a minute.
- That a line which an outline draws there and back gives no shelter, and that land 3 cm thick does.
- Measuring a place's shelter, which is compared with a plain version on such coasts. That includes
  the length of open water that chop grows with.
- That a route is at most 15% below any spot on it, and isn't put rougher than it should be. Routes
  past drawn gaps, channels and islands are compared with the spots on them, for chop and for swell.
- The wave formulas. The one for chop is compared with the published ones. How land shelters a
  place from chop and swell, and how fast chop dies down, are this program's own estimates.
- Reading a request and wording its reply, including the reason in a `NONE` or an `ERR`. Whole
  replies are compared with a slow version, for drawn ramps, limits, clocks, winds, swells and
  updates. For `WHEN`, the slow version sends `CALM` for every launch from every ramp.
- That the largest `WHEN` on 1,000 routes and 16 days of forecast takes under half a second.
- That the smallest reply to `CALM` has room for the best site, reading the files, noticing a new
  forecast file, ignoring one that's refused, the count of hours in the log, and the rest of the
  server, including passing on the chart that it loaded.
