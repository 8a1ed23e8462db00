import ./drawing { coast_of, km, rectangle }

fn exposure_at(east: F64, north: F64, rings: [Text]) -> Exposure {
  measure(coast_of(rings), km(east, north)) else panic("the point is clear of the shore")
}

// A straight coast, with the sea to its east.
fn mainland() -> Text { rectangle(-100.0, -600.0, 0.0, 600.0) }

fn swell_percent(exposure: Exposure, from: Bearing) -> Int {
  (exposure.swell_share(from) + 5000) / 10_000
}

test "the open sea has no shelter from any side" {
  exposure = exposure_at(0.0, 0.0, [])
  expect exposure.fetches.all(fetch => fetch == 500_000)
  expect exposure.swell_shares.all(share => share == whole_share)
}

test "a straight coast shelters only from the land's side" {
  exposure = exposure_at(0.5, 0.0, [mainland()])
  expect 500 < exposure.fetch(270) < 520
  expect exposure.fetch(90) == 500_000
  expect swell_percent(exposure, 90) == 99

  // By integration, 1.5% of a swell's spread is more than a right angle from it. That's all that
  // arrives hard under the shore, and further out the shadow has begun to fill.
  expect 15_000 < exposure_at(0.002, 0.0, [mainland()]).swell_share(270) < 16_000
  expect swell_percent(exposure, 270) == 2

  // Half of a swell that runs along the coast comes from over the sea.
  expect 50 <= swell_percent(exposure, each(0, 180, 360)) <= 53
}

test "an island's shadow fades with distance" {
  island = [rectangle(-5.0, -1.0, 5.0, 0.0)]
  percents =
    [0.2, 3.0, 10.0, 25.0].map(north => swell_percent(exposure_at(0.0, north, island), 180))
  expect percents.is_sorted() and percents[0] == 2 and percents[3] == 100
}

test "a narrow gap lets in what comes straight through it" {
  walls = [rectangle(-300.0, 1.0, -0.05, 1.1), rectangle(0.05, 1.0, 300.0, 1.1)]
  exposure = exposure_at(0.0, 0.0, walls)
  expect exposure.fetch(0) > 50_000
  expect exposure.fetch(each(40, 320)) < 1500
}

test "a point on the shoreline can't be measured" {
  land = coast_of([mainland()])
  expect measure(land, each(km(0.0, 0.0), km(0.0005, 0.0), km(0.0, 600.0))) is none
}

test "more land never makes a place more open" (west: u8, south: u8) {
  (x, y) = (2.0 + F64(west) / 10.0, F64(south) / 10.0 - 12.0)
  before = exposure_at(1.0, 0.0, [mainland()])
  after = exposure_at(1.0, 0.0, [mainland(), rectangle(x, y, x + 2.0, y + 3.0)])
  expect worst_of([after, before]) == before
}

test "a route is as open as its most open point in each direction" {
  island = [rectangle(-1.0, -1.0, 1.0, 1.0)]
  (east, west) = (exposure_at(1.1, 0.0, island), exposure_at(-1.1, 0.0, island))
  route = worst_of([east, west])
  expect east.fetch(270) < 200 and west.fetch(90) < 200
  expect route.fetch(270) == 500_000 and route.fetch(90) == 500_000
  expect route.swell_share(270) == west.swell_share(270)
  expect route.swell_share(90) == east.swell_share(90)
}
