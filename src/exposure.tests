import random
import ./drawing { box, coast_of, in_km, km, wall }
import ./survey { Island, Survey }

fn exposure_at(east: F64, north: F64, rings: [Text]) -> Exposure {
  measure(coast_of(rings), km(east, north)) else panic("the point is clear of the shore")
}

// A straight coast, with the sea to its east.
fn mainland() -> Text { in_km(box(-100.0, -600.0, 0.0, 600.0)) }

fn swell_percent(exposure: Exposure, from: Bearing) -> Int {
  (exposure.swell_share(from) + 5000) / 10_000
}

test "the open sea has no shelter from any side" {
  exposure = exposure_at(0.0, 0.0, [])
  expect exposure.fetches.all(fetch => fetch == 500_000)
  expect exposure.swell_shares.all(share => share == whole_share)
}

test "a straight coast shelters only from the land's side" {
  exposure = exposure_at(0.5, 0.0, [mainland()])

  // By integration, the wide spread makes 500 m into 566.
  expect 560 < exposure.fetch(270) < 570
  expect exposure.fetch(90) == 500_000
  expect swell_percent(exposure, 90) == 99

  // By integration, 1.5% of a swell's spread is more than a right angle from it. That's all that
  // arrives hard under the shore, and further out the shadow has begun to fill.
  expect 15_000 < exposure_at(0.002, 0.0, [mainland()]).swell_share(270) < 16_000
  expect swell_percent(exposure, 270) == 2

  // Half of a swell that runs along the coast comes from over the sea.
  expect 50 <= swell_percent(exposure, each(0, 180, 360)) <= 53
}

test "an island's shadow fades with distance" {
  island = [in_km(box(-5.0, -1.0, 5.0, 0.0))]
  percents =
    [0.2, 3.0, 10.0, 25.0].map(north => swell_percent(exposure_at(0.0, north, island), 180))
  expect percents.is_sorted() and percents[0] == 2 and percents[3] == 100
}

// The integral of the fourth power of the cosine, from 0 to that angle.
fn weight_within(degrees: F64) -> F64 {
  x = degrees.to_radians()
  3.0 * x / 8.0 + (2.0 * x).sin() / 4.0 + (4.0 * x).sin() / 32.0
}

test "land of any size keeps out no more chop than its part of the view" (seed: u32) {
  var rng = random.new(seed)
  (west, width) = (-3.0 * rng.float(), 0.21 + 4.0 * rng.float())
  (off, wind) = (0.01 + rng.float(), rng.below(121) - 60)
  exposure = exposure_at(0.0, 0.0, [in_km(box(west, off, west + width, off + 0.001))])

  // These are its ends' angles to the wind, with a degree to spare for where the rays fall.
  left = (west.atan2(off).to_degrees() - F64(wind) - 1.0).clamp(-90.0, 90.0)
  right = ((west + width).atan2(off).to_degrees() - F64(wind) + 1.0).clamp(-90.0, 90.0)
  hidden = (weight_within(right) - weight_within(left)) / (2.0 * weight_within(90.0))
  expect F64(exposure.fetch(wind.floor_mod(360))) + 10.0 >= 500_000.0 * (1.0 - hidden)
}

test "a narrow gap lets in what comes straight through it" {
  walls = wall(1.0, 1.1, gap: (-0.05, 0.05), reach: 300.0).map(in_km)
  exposure = exposure_at(0.0, 0.0, walls)
  expect exposure.fetch(0) > 50_000

  // A slanting wind reaches the gap and the wall's far end only by the wide spread.
  expect 26_500 < exposure.fetch(each(40, 320)) < 26_600
}

test "a point on the shoreline can't be measured" {
  land = coast_of([mainland()])
  expect measure(land, each(km(0.0, 0.0), km(0.0005, 0.0), km(0.0, 600.0))) is none
  expect measure(land, km(0.00099, 0.0)) is none and measure(land, km(0.00101, 0.0)) is not none
}

test "more land never makes a place more open" (west: u8, south: u8) {
  (x, y) = (2.0 + F64(west) / 10.0, F64(south) / 10.0 - 12.0)
  before = exposure_at(1.0, 0.0, [mainland()])
  after = exposure_at(1.0, 0.0, [mainland(), in_km(box(x, y, x + 2.0, y + 3.0))])
  expect worst_of([after, before]) == before
}

test "a route is as open as its most open point in each direction" {
  island = [in_km(box(-1.0, -1.0, 1.0, 1.0))]
  (east, west) = (exposure_at(1.1, 0.0, island), exposure_at(-1.1, 0.0, island))
  route = worst_of([east, west])
  expect east.fetch(270) < 200 and west.fetch(90) < 200
  expect route.fetch(270) == 500_000 and route.fetch(90) == 500_000
  expect route.swell_share(270) == west.swell_share(270)
  expect route.swell_share(90) == east.swell_share(90)
}

// The plain version works on the survey's own grid, in floats, and tries every edge.

fn squares_across(island: Island) -> Int {
  corners = island.rings[0]
  spans = corners.flat_map(a => corners.map(b => max(a.x - b.x, a.y - b.y)))
  spans.max() else panic("a ring has corners")
}

// Returns the metres of open water at each degree.
fn plain_open_water(drawn: Survey, x: F64, y: F64) -> List<F64> {
  edges = drawn.islands
    .filter(island => F64(squares_across(island)) * drawn.square_metres >= 200.0)
    .flat_map(Island.edges)
  List.filled_by(360, degrees => {
    (east, north) = (F64(degrees).to_radians().sin(), F64(degrees).to_radians().cos())
    var nearest = 500_000.0
    for (a, b) in edges {
      (ax, ay, dx, dy) = (F64(a.x) - x, F64(a.y) - y, F64(b.x - a.x), F64(b.y - a.y))
      squares = (ax * dy - ay * dx) / (east * dy - north * dx)
      fraction = (ax * north - ay * east) / (east * dy - north * dx)
      if squares >= 0.0 and 0.0 <= fraction <= 1.0 {
        nearest = min(nearest, squares * drawn.square_metres)
      }
    }

    nearest
  })
}

fn plain_mean(by_degree: [F64], from: Int, half_width: Int, power: Int) -> F64 {
  var total = 0.0, total_weight = 0.0
  for off in -half_width..=half_width {
    curve = (90.0 * F64(off) / F64(half_width)).to_radians().cos().powi(power)
    weight = (10_000.0 * curve).round()
    total += weight * by_degree[(from + off).floor_mod(360)]
    total_weight += weight
  }

  total / total_weight
}

// The real code rounds up twice: each degree's value, and then their mean.
fn is_close(real: Int, plain: F64) -> Bool { plain - 0.5 < F64(real) < plain + 2.5 }

test "on a drawn coast, shelter comes from just the land that's in the way" (
  seed: u32,
  bearings: [Bearing; 8],
) {
  var rng = random.new(seed)
  drawn = survey.draw(edit rng)

  // The grid is square only near row 0. The point is just off its lines, since a ray that exactly
  // grazes a corner may fairly stop there or go on.
  (x, y) = (F64(survey.draw_spot(edit rng).x) + 0.4567, 0.001)
  open_water = plain_open_water(drawn, x, y)
  measured = measure(drawn.coast(), drawn.point(x, y))
  expect (measured is none) == open_water.any(metres => metres < 1.0)

  exposure = measured else return
  fetches = open_water.map(metres => metres.ceil())
  shares = fetches.map(metres => 1_000_000.0 * min(metres / 20_000.0, 1.0).powi(2))
  for from in bearings {
    (upwind, around) = (plain_mean(fetches, from, 30, 2), plain_mean(fetches, from, 90, 4))
    expect is_close(exposure.fetch(from), max(upwind, around))
    expect is_close(exposure.swell_share(from), plain_mean(shares, from, 180, 8))
  }
}

test "a spread is exactly its weighted mean, rounded up" (seed: u32) {
  var rng = random.new(seed)
  least = [0, whole_share - 1][rng.below(2)]
  values = List.filled_by(360, _ => u32(least + rng.below(whole_share + 1 - least)))
  weights = [narrow_wind_spread, wide_wind_spread, swell_spread][rng.below(3)]
  for degrees, mean in spread(values, weights) {
    var total = 0
    for i, weight in weights {
      total += Int(weight) * Int(values[(degrees + i - weights.size / 2).floor_mod(360)])
    }

    expect mean == total.ceil_div(weights.sum(weight => Int(weight)))
  }
}
