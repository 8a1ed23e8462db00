// Places and forecasts whose heights can be worked out by hand. No place has any fetch, so the wind
// raises no waves, and each lets in a percentage of the offshore swell's height.
import ./chart { Chart, Name, Ramp, Trip }
import ./exposure { Exposure, Share, whole_share }
import ./forecast { File, Forecast, Row, Swell, Wind }
import ./units { Height, Hour }

pub fn trip(site: Name, site_percent: Int, route_percent: Int) -> Trip {
  Trip { site, at_site: letting_in(site_percent), on_route: letting_in(route_percent) }
}

fn letting_in(percent: Int) -> Exposure {
  share = Share(whole_share * percent * percent / 10_000)
  Exposure { fetches: [0; 360], swell_shares: [share; 360] }
}

pub fn chart_with(ramps: [Ramp]) -> Chart {
  Chart { ramps: Map.of(ramps, ramp => (ramp.name.lower_ascii(), ramp)) }
}

// A file from the start of 1970, with a swell for each of those hours, and a wind of 5 knots.
pub fn swell_file(swells: [(Hour, Height)]) -> File {
  rows = Map.of(swells, ((hour, metres)) => {
    (hour, Row { wind: Wind { from: 0, knots: 5 }, swells: [Swell { from: 0, metres }] })
  })

  File { issued: Moment.epoch(), rows }
}

// Gives the heights to one hour after another, from hour 0, and leaves out the hour that's missing.
pub fn hourly(heights: [Height], missing: Int = -1) -> List<(Hour, Height)> {
  List
    .filled_by(heights.size, hour => (Hour(hour), heights[hour]))
    .filter(((hour, _)) => hour != missing)
}

pub fn swells(heights: [Height], missing: Int = -1) -> Forecast {
  Forecast(swell_file(hourly(heights, missing)))
}
