// Combines a place's exposure with an hour's weather. Energies are squares of significant wave
// heights in centimetres, which add up when two seas meet. Everything is rounded toward rough.
import ./exposure { Exposure, Fetch, Share, whole_share }
import ./forecast { File, Forecast, Weather, Wind, lingering_hours }
import ./units { Height, Hour, Knots, Metres }

// JONSWAP's growth law, H = 0.0016 U sqrt(F / g), in knots and centimetres.
const fetch_per_energy = 1448

// Past this many metres for each squared knot, a sea is fully developed, at H = 0.2433 U² / g.
const full_fetch = 624

// Chop loses its height evenly, and is gone after this many hours.
const fading_hours = lingering_hours + 1

// Chop that was raised n hours ago has (12 - n)/12 of its height left, and none of it is over the
// limit. Only claims use this.
pub spec fn is_chop_within(limit: Height, place: Exposure, forecast: Forecast, hour: Hour) -> Bool {
  every n in 0..12 {
    if forecast.hours.get(hour - n) is some(earlier) {
      raised = chop_energy(earlier.wind.knots, place.fetch(earlier.wind.from))
      raised * (12 - n) * (12 - n) <= limit.units * limit.units * 12 * 12
    }
  }
}

pub fn height(place: Exposure, weather: Weather) -> Metres {
  chop = highest_chop(place, weather)
  swell = weather.swells.sum(swell => swell_energy(swell.metres, place.swell_share(swell.from)))
  Metres.units(root_rounded_up(chop + swell))
}

// Returns the energy of the hour's own chop, or of what's left of an earlier hour's if that's more.
fn highest_chop(place: Exposure, weather: Weather) -> Int {
  claim result >= chop_left(place, weather.wind, 0)
  claim every i, earlier in weather.earlier_winds {
    if earlier is some(wind) { result >= chop_left(place, wind, i + 1) }
  }

  // It's no higher than that, or calm sites would be left out.
  claim result == chop_left(place, weather.wind, 0) or any i, earlier in weather.earlier_winds {
    earlier is some(wind) and result == chop_left(place, wind, i + 1)
  }

  var highest = chop_left(place, weather.wind, 0)
  for i, earlier in weather.earlier_winds {
    if earlier is some(wind) { highest = max(highest, chop_left(place, wind, i + 1)) }
  }

  highest
}

fn chop_left(place: Exposure, wind: Wind, hours_later: Int) -> Int {
  (raised, left) = (chop_energy(wind.knots, place.fetch(wind.from)), fading_hours - hours_later)
  (raised * left * left).ceil_div(fading_hours * fading_hours)
}

fn chop_energy(knots: Knots, fetch: Fetch) -> Int {
  (knots * knots * min(fetch, full_fetch * knots * knots)).ceil_div(fetch_per_energy)
}

fn swell_energy(offshore: Height, share: Share) -> Int {
  (offshore.units * offshore.units * share).ceil_div(whole_share)
}

fn root_rounded_up(n: Int) -> Int {
  require n >= 0
  claim result * result >= n

  root = n.isqrt()
  if root * root < n { root + 1 } else { root }
}

// This is why one exposure can stand for a whole route.
pub proof fn shelter_never_raises_waves(open: Exposure, sheltered: Exposure, weather: Weather) {
  require open.is_as_open_as(sheltered)
  claim height(sheltered, weather) <= height(open, weather)

  prove chop_left(sheltered, weather.wind, 0) <= chop_left(open, weather.wind, 0)
  prove every i, earlier in weather.earlier_winds {
    if earlier is some(wind) {
      chop_left(sheltered, wind, i + 1) <= chop_left(open, wind, i + 1)
    }
  }

  prove highest_chop(sheltered, weather) <= highest_chop(open, weather)
}

pub proof fn height_counts_earlier_chop(
  limit: Height,
  place: Exposure,
  forecast: Forecast,
  hour: Hour,
) {
  require forecast.hours.get(hour) is some(weather) and height(place, weather) <= limit
  claim is_chop_within(limit, place, forecast, hour)

  weather = forecast.hours[hour]
  prove highest_chop(place, weather) <= limit.units * limit.units
  prove every n in 0..12 {
    if forecast.hours.get(hour - n) is some(earlier) {
      chop_left(place, earlier.wind, n) <= highest_chop(place, weather)
    }
  }
}

// The harm: after an update, no hour is put under a limit while the chop from one that it left out,
// or was too old to replace, is still over it.
pub proof fn update_keeps_chop(
  limit: Height,
  place: Exposure,
  before: Forecast,
  file: File,
  now: Moment,
  hour: Hour,
) {
  claim if before.updated_by(file, now).hours.get(hour) is some(weather)
      and height(place, weather) <= limit {
    every n in 0..12 {
      if before.hours.get(hour - n) is some(kept)
          and (not file.rows.has(hour - n) or before.has_newer(hour - n, file, now)) {
        raised = chop_energy(kept.wind.knots, place.fetch(kept.wind.from))
        raised * (12 - n) * (12 - n) <= limit.units * limit.units * 12 * 12
      }
    }
  }

  updated = before.updated_by(file, now)
  if updated.hours.get(hour) is some(weather) and height(place, weather) <= limit {
    height_counts_earlier_chop(limit, place, updated, hour)
  }
}

// The harm: counting earlier hours never makes one seem calmer than it does by itself.
pub proof fn earlier_winds_never_lower_waves(place: Exposure, weather: Weather) {
  claim height(place, Weather { ..weather, earlier_winds: [none; lingering_hours] })
    <= height(place, weather)
}
