// Combines a place's exposure with an hour's weather. Energies are squares of significant wave
// heights in centimetres, which add up when two seas meet. Everything is rounded toward rough.
import ./exposure { Exposure, Fetch, Share, whole_share }
import ./forecast { Forecast, Weather }
import ./units { Height, Hour, Knots, Metres }

// JONSWAP's growth law, H = 0.0016 U sqrt(F / g), in knots and centimetres.
const fetch_per_energy = 1448

// Past this many metres for each squared knot, a sea is fully developed, at H = 0.2433 U² / g.
const full_fetch = 624

// Chop that was raised n hours ago has (12 - n)/12 of its height left, and none of it is over the
// limit. Only claims use this.
pub spec fn is_chop_within(limit: Height, place: Exposure, forecast: Forecast, hour: Hour) -> Bool {
  every n in 0..12 {
    if forecast.hours.get(hour - n) is some(earlier) {
      raised = chop_energy(earlier.wind.knots, place.fetch(earlier.wind.from))
      raised * (12 - n) * (12 - n) <= limit.units * limit.units * 12 * 12
    }
  }
}

pub fn height(place: Exposure, weather: Weather) -> Metres {
  chop = chop_energy(weather.wind.knots, place.fetch(weather.wind.from))
  swell = weather.swells.sum(swell => swell_energy(swell.metres, place.swell_share(swell.from)))
  Metres.units(root_rounded_up(chop + swell))
}

fn chop_energy(knots: Knots, fetch: Fetch) -> Int {
  (knots * knots * min(fetch, full_fetch * knots * knots)).ceil_div(fetch_per_energy)
}

fn swell_energy(offshore: Height, share: Share) -> Int {
  (offshore.units * offshore.units * share).ceil_div(whole_share)
}

fn root_rounded_up(n: Int) -> Int {
  require n >= 0
  claim result * result >= n

  root = n.isqrt()
  if root * root < n { root + 1 } else { root }
}

// This is why one exposure can stand for a whole route.
pub proof fn shelter_never_raises_waves(open: Exposure, sheltered: Exposure, weather: Weather) {
  require open.is_as_open_as(sheltered)
  claim height(sheltered, weather) <= height(open, weather)
}
