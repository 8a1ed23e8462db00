# Notes

## Open questions
SPEC.md is a brief, so these were decided without the owner.

- **Is the wave model good enough for this coast?** It sees the shoreline, and not depths, tides,
  currents or the swell's period. Its constants haven't been compared with any real sea.
- **Does land shelter a diver from the wind itself?** Here it doesn't. Land shortens the chop that
  the wind raises, but the wind limit is compared with the forecast wind everywhere, since an
  offshore wind is what blows a broken-down boat out to sea.
- **Does the working period include the boat trip?** Here it does: it runs from launch to return,
  and the whole route has to be calm for all of it.
- **Is one forecast enough?** Here one forecast covers the whole chart, so a long coast needs a
  server for each forecast district.
- **Who may ask?** Anyone who can reach the port. Replies name sites, and never give positions.

## Rules that must always hold
1. I'm never sent to a site unless both it and the boat route stay within my limits for my whole
   period.
2. An hour that has no forecast never counts as calm.
3. The calmest site comes first, and no site that suits me is left out while there's room for it.
4. A site stays within my limits right up to the time that I'm given for it.
5. A reply fits my messenger. A shortened one loses whole sites, starting with the worst.
6. Only land that's really in the way gives shelter. A site or a route that was drawn on land is
   never taken for a sheltered one.
