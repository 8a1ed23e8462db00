import ./forecast { Row, Swell }

fn all_round(fetch: Fetch, share: Share) -> Exposure {
  Exposure { fetches: [fetch; 360], swell_shares: [share; 360] }
}

fn northerly(knots: Knots, swells: [Height] = []) -> Row {
  Row { wind: Wind { from: 0, knots }, swells: swells.map(metres => Swell { from: 0, metres }) }
}

// Returns the height in an hour that has no chop left from earlier ones.
pub fn height_alone(place: Exposure, row: Row) -> Metres {
  height(place, Weather(row, Moment.epoch()))
}

test "chop follows the published formulas in their own units" (knots: Knots, fetch: Fetch) {
  speed = F64(knots) * 1852.0 / 3600.0
  metres = min(0.0016 * speed * (F64(fetch) / 9.81).sqrt(), 0.2433 * speed * speed / 9.81)
  centimetres = F64(height_alone(all_round(fetch, 0), northerly(knots)).units)
  expect 99.9 * metres <= centimetres <= 100.1 * metres + 1.0
}

test "20 knots raises a ripple near the shore, and a rough sea far from it" {
  expect height_alone(all_round(200, 0), northerly(20)) == 0.08
  expect height_alone(all_round(10_000, 0), northerly(20)) == 0.53
  expect height_alone(all_round(500_000, 0), northerly(20)) == 2.63
}

test "open water gets the whole swell" (metres: Height) {
  expect height_alone(all_round(0, whole_share), northerly(0, [metres])) == metres
}

test "seas add by their energy" {
  expect height_alone(all_round(0, whole_share / 4), northerly(0, [3])) == 1.5
  expect height_alone(all_round(0, whole_share), northerly(0, [3, 4])) == 5
  expect height_alone(all_round(10_000, whole_share), northerly(20, [0.53])) == 0.75
}

test "wind and swell each use the exposure on their own side" {
  var place = all_round(0, 0)
  place.fetches[90] = 10_000
  place.swell_shares[0] = whole_share
  expect height_alone(place, northerly(20)) == 0
  expect height_alone(place, Row { wind: Wind { from: 90, knots: 20 }, swells: [] }) == 0.53
  expect height_alone(place, Row { ..northerly(0), swells: [Swell { from: 360, metres: 2 }] }) == 2
  expect height_alone(place, Row { ..northerly(0), swells: [Swell { from: 90, metres: 2 }] }) == 0
}

test "the worst weather that a file can hold doesn't overflow" {
  storm = northerly(200, List.filled(10, Height(99)))
  expect height_alone(all_round(500_000, whole_share), storm) == 315.27
}

test "an hour has the highest chop that's left, which may be neither the newest nor the strongest" {
  winds: [(Hour, Knots); 4] = [(0, 25), (5, 21), (7, 10), (9, 0)]
  rows = Map.of(winds, ((hour, knots)) => (hour, northerly(knots)))
  forecast = Forecast(File { issued: Moment.epoch(), rows })

  // Those winds raise 4.10 m, 2.89 m and 0.66 m, and 3, 8 and 10 twelfths of them are left.
  expect height(all_round(500_000, 0), forecast.hours[9]) == 1.93
}
