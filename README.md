# Finding Sheltered Water

A UDP server that tells a diver which reefs will be calm. It measures the open water around each
site and along each boat route on a coastline that you supply, combines that with a forecast of wind
and swell, and replies in the space of one satellite message.

The wave heights are estimates from the shape of the coast alone. They know nothing of depth, tide
or a breaking bar, and haven't been compared with a real sea.

## Try it
demo/ has an invented coast, and a forecast for one day in 2040.

    stet build
    tmp/main --listen 127.0.0.1:9000 --coast demo/coast.geojson \
      --places demo/places.json --forecast demo/forecast.json

Then, in bash in another terminal:

    exec 3<>/dev/udp/127.0.0.1/9000
    printf 'CALM a1 Southport 2040-01-09T07:00+11:00 5h 20kn 0.7m 1.2m' >&3
    dd bs=999 count=1 status=none <&3

That prints:

    OK a1 2 calm, as of 8Jan 17:00
    Kelp-Corner 0.25m rough 9Jan 15:00
    Island-Lee 0.32m rough 9Jan 14:00

## The protocol
A request is one datagram of at most 512 bytes, in upper or lower case. If no reply comes, send it
again.

| Word | Meaning |
|-|-|
| `CALM` | Begins every request |
| `a1` | A tag of 1 to 8 letters and digits, which the reply repeats |
| `Southport` | The launch ramp |
| `2040-01-09T07:00+11:00` | The launch time, with your offset from UTC or `Z`. The reply uses the same clock |
| `5h` | The whole hours until you're back |
| `20kn` | The most wind |
| `0.7m` | The highest waves at the site, counting chop and swell together |
| `1.2m` | Optional: the highest waves on the route. The default is the site's limit |
| `160b` | Optional: the longest reply, from `90b` to `999b`. The default is `160b` |

A reply is also never more than three times as long as its request, so pad a request with spaces to
get a long one.

- `OK a1 2 calm, as of 8Jan 17:00` counts the sites that suit, and says when the forecast was
  issued. A line follows for each one that fits, calmest first, with its highest waves during the
  period. `rough 9Jan 15:00` is when the site or its route first goes over your limits, and
  `nodata 9Jan 19:00` means that the forecast runs out before that happens.
- `NONE a1 too rough, as of 8Jan 17:00` or `NONE a1 no forecast for 9Jan 19:00` says why none suits.
- `ERR a1 no such ramp` says what's wrong with the request.

## The files
Copy the shapes in demo/. Positions are `[longitude, latitude]`. A mistake in any file stops the
server from starting, and it says where.

- **The coast** is a GeoJSON FeatureCollection of Polygons and MultiPolygons around the land.
- **The places** are the sites, and the ramps with one route to each site that they serve. `via`
  lists a route's waypoints. Every position, even a ramp's, has to be in the water, and no route may
  cross land. A name is up to 20 letters, digits and hyphens.
- **The forecast** is for the open water offshore. Each row is the worst expected in the hour that
  begins at its `time`: the wind in whole knots, and up to ten swells in metres, to two decimal
  places. `from` is in whole degrees true. To update it, rename a new file over the old one, and the
  server reads that within five seconds.

The coast and the places are measured once, at the start. That took 3 seconds for a coast of 100,000
corners with 1,000 km of routes, and 93 seconds and 200 MB for ten times as much of each. The
largest request then took 8 ms and 50 ms.

## What's proved, and what's tested
These are proved, taking the model's wave heights as given:
- The ranking has a site if, and only if, every minute of the period has a forecast in which the
  wind, the site's waves and the route's waves are within the limits.
- It's in order of each site's highest waves in the period. Each site's time is that of the first
  hour that's over a limit or has no forecast, and it says rightly which.
- A route's waves are never put lower than those at any point that was measured along it.
- Shortening a reply keeps its heading and as many whole lines from the top as fit in the room it's
  given, and those lines are in the ranking's order. No reply is over three times its request.

That the heading itself fits is checked on every call.

These are only tested: reading requests and files, the geometry, choosing the points along a route,
refusing places on land, the wave formulas, the order of ties, the words and times in a line,
passing the diver's ramp, limits and reply size to the proved code, reloading the forecast, and the
server itself.
