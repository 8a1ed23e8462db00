// The coasts, places and forecasts that scenes share. Unless a scene says otherwise, its times are
// in UTC on 9 January 2040.
import ../drawing { box, in_degrees, islands }
import ../units { Metres }

pub const demo_coast: [u8] = embed "../../demo/coast.geojson"
pub const demo_places: [u8] = embed "../../demo/places.json"
pub const demo_forecast: [u8] = embed "../../demo/forecast.json"

// A period and a site that the demo's forecast suits.
pub const morning = "2040-01-09T07:00+11:00 5h"
pub const kelp_corner = "[146.976, -43.542]"

// The next issue of the demo's forecast, in which the wind is up by nine o'clock.
pub fn gale_warning() -> List<u8> {
  demo_forecast.replace("08T17:00", "08T23:00").replace(`"knots": 12`, `"knots": 35`)
}

pub fn open_water() -> Text { islands([in_degrees(box(20.0, 20.0, 21.0, 21.0))]) }
pub fn islet() -> Text { islands([in_degrees(box(-0.001, 0.001, 0.001, 0.003))]) }
pub fn long_shore() -> Text { islands([in_degrees(box(-5.0, 0.001, 5.0, 1.0))]) }

// Returns a places file with a ramp R, and one route from it to a site S. Without `to`, they're in
// one spot, which is quick to measure.
pub fn one_route(from: Str = "[0, 0]", to: Str? = none, via: Str = "") -> Text {
  ramp = "\{\"name\": \"R\", \"at\": {from}, \"routes\": [\{\"to\": \"S\", \"via\": [{via}]}]}"
  "\{\"sites\": [\{\"name\": \"S\", \"at\": {to else from}}], \"ramps\": [{ramp}]}"
}

// The hours go on past 23 into the days after.
pub fn row(
  hour: Int,
  knots: Int,
  from: Int = 0,
  swell_metres: Metres = 0,
  swell_from: Int = 0,
) -> Text {
  wind = "\{\"from\": {from}, \"knots\": {knots}}"
  swell = "\{\"from\": {swell_from}, \"metres\": {swell_metres}}"
  swells = if swell_metres == 0 { "[]" } else { "[{swell}]" }
  begins = "2040-01-{(9 + hour / 24).zero_pad(2)}T{(hour % 24).zero_pad(2)}:00:00Z"
  "\{\"time\": \"{begins}\", \"wind\": {wind}, \"swells\": {swells}}"
}

pub fn still_hours(from: Int, count: Size) -> List<Text> {
  List.filled_by(count, i => row(from + i, 0))
}

pub fn one_windy_hour() -> List<Text> {
  [row(0, knots: 25)] + List.filled_by(13, i => row(i + 1, 0))
}

pub fn forecast_of(rows: [Text], issued: Str = "2040-01-09T00:00:00Z") -> Text {
  "\{\"issued\": \"{issued}\", \"hours\": [{rows.join(", ")}]}"
}
