# Notes

## Rules that must always hold
1. I'm never sent to a site unless both it and the boat route stay within my limits for my whole
   period, and right up to the time that I'm given for it. That counts the chop that's left from
   earlier hours.
2. An hour never counts as calm if it has no forecast, or if it has expired, which is when its file
   is more than 48 hours old. So I never get `OK` from such a file. An expired hour can still count
   against a trip, by its chop or by being too rough. Where it would have been calm, I'm told that
   it has no forecast.
3. In a reply to `CALM`, the calmest site comes first, none is listed twice, and no site that suits
   me is left out while there's room for it.
4. A reply fits my messenger. A shortened one loses whole lines, the roughest first.
5. Only land that's really in the way gives shelter. A site or a route that was drawn on land is
   never taken for a sheltered one.
6. An hour's chop is the highest of its own and what's left of each earlier hour's, even from before
   the launch, and its swells can only add to that.
   - Its own is fully grown as soon as the wind blows, over the longer of two means of the open
     water. The narrow one is within 30 degrees of the wind. The wide one is within 90, weighted by
     the fourth power of the cosine of the angle to the wind.
   - It dies down evenly: n hours later, (12 - n)/12 of its height is left at that place.
7. Every launch that `WHEN` offers me is one for which `CALM` would send me to that site, with that
   height and time. It isn't in the past, and has me back in time.
8. A day is never `N` if a launch suits me, or if one that was tried lacks a forecast.
9. An older forecast never replaces a newer one, unless that one is dated in the future. Otherwise
   an hour that the latest good file lists is always judged by that file's wind and swells.
10. An update never makes the server forget an hour that it leaves out, or that hour's chop, even
    during the start.
11. A route's chop, and each swell, is never more than 15% below what a site would get at any spot
    on it, but for gaps of under about 3 degrees.

## Other rules
Requests:
- A period takes in every forecast hour that it touches, and a value equal to a limit is within it.
- `CALM` refuses a period that's over. One that's under way is judged whole, past hours included.
- Replies name sites, and never give positions.
- A datagram that doesn't begin with `CALM` or `WHEN` and a tag gets no reply. An `ERR` drops its
  reason if that doesn't fit.
- A `WHEN` with several mistakes is told of a word that can't be read, then of hours that don't fit
  the day, then of the first ramp named that's unknown or has no routes, and then that it's over.
- Times end with the year 9998. A `WHEN` whose last day ends later is refused for its start.

Weather:
- One forecast covers the whole chart, so a long coast needs a server for each forecast district.
- A forecast is refused whole if a value is missing, an hour is listed twice or a time isn't on the
  hour in UTC. A three-hourly forecast has to be written out for every hour.
- Land shortens the chop, but doesn't lower the wind. The wind limit is compared with the forecast
  wind everywhere, since an offshore wind is what blows a broken-down boat out to sea.
- An earlier hour that no file has listed leaves no chop, and doesn't stop older chop from
  counting. Only a period that touches it is refused.
- Swell bends around land, and its shadow fades to nothing 20 km behind it.

The coast:
- Open water is measured at every degree, out to 500 km. Whatever the coast file leaves out, or has
  on the far side of the 180th meridian, counts as open sea. A route can't cross that meridian, and
  nor can a shore that's north of 80 degrees south.
- Rounding decides whether a direction that exactly grazes a corner of land ends there.
- Land under 200 m across blocks a route, but gives no shelter. That's a whole polygon's width or
  its height, whichever is greater, so it goes for a bank that's drawn in small pieces too.
- Nor is there shelter from a stretch where a polygon's rings run along themselves or each other, to
  within about 1 cm, though it blocks a route. Cutting a coast into tiles can leave one across a
  bay, and the thin end of a long spit is another. Thicker land counts in full, however low it is.
- A ring that runs along a shore, and leaves it on the other side, has crossed it. So has a line
  that's drawn there and back through a shore.
- A hole that lies outside its outline is refused, even if its corners only touch the shore.

Places and routes:
- A ramp, a site or a route is refused within about 1 m of a sheltering shore, and within about 1 cm
  of any shore, even a rock's.
- A route is measured every 100 m, and near shelter in steps of at most a quarter of the distance to
  it. Spots within a step count too, unless the route is already within 15% of them all.
- A route gets the worst chop and the worst of each swell from anywhere along it, even if those are
  in different places.
- A route includes its site, so a route limit that's lower than the site's applies there too.
