// How open a place is to wind and swell from each direction, judged by the shape of the coast.
import ./coast { Coast }
import ./geo { Point }
import ./units { Bearing }

pub const whole_share = 1_000_000

// Swell spreads back into the shadow of land, so land that's further off than this doesn't stop
// any.
const swell_shadow_metres = 20_000

// Nearer than this, rounding could put a point on either side of the shore.
pub const min_clearance_metres = 1.0

// The length of open water that a wind has to raise waves on, in metres.
pub type Fetch = Int where 0 <= it <= coast.horizon_metres

// The part of a swell's energy that arrives, in millionths.
pub type Share = Int where 0 <= it <= whole_share

// Each has an item for every degree that weather can come from.
pub data Exposure { fetches: [Fetch; 360], swell_shares: [Share; 360] }

// How much the open water counts for at each angle to the weather, from -n degrees to n. Chop comes
// straight down a channel, and also around an islet, so it has two spreads and the longer fetch
// counts. Swell is spread wider still, as it bends around headlands.
const narrow_wind_spread: List<u16> = bell(half_width: 30, power: 2)
const wide_wind_spread: List<u16> = bell(half_width: 90, power: 4)
const swell_spread: List<u16> = bell(half_width: 180, power: 8)

const degrees_at_once = 40  // which has to divide 360

// It leaves out the furthest angles, whose weights round to nothing.
fn bell(half_width: Int, power: Int) -> List<u16> {
  weights = List.filled_by(2 * half_width + 1, i => {
    angle = 90.0 * F64(i - half_width) / F64(half_width)
    weight = 10_000.0 * angle.to_radians().cos().powi(power)
    u16(weight.round().to_int() else panic("a cosine is finite"))
  })

  weights.filter(weight => weight > 0)
}

pub fn Exposure.fetch(self, from: Bearing) -> Fetch { @fetches[from % 360] }

pub fn Exposure.swell_share(self, from: Bearing) -> Share { @swell_shares[from % 360] }

// Returns none for a point that's on the shoreline, where every ray would end at once.
pub fn measure(land: Coast, point: Point) -> Exposure? {
  distances = List.filled_by(360, degrees => land.open_water(point, degrees))
  if distances.any(metres => metres < min_clearance_metres) { return none }
  from_open_water(distances)
}

pub fn from_open_water(distances: [F64]) -> Exposure {
  open_water = distances.map(whole_metres)
  narrow_fetches = spread(open_water, narrow_wind_spread)
  wide_fetches = spread(open_water, wide_wind_spread)
  shares = spread(open_water.map(share_past_land), swell_spread)
  var measured = Exposure { fetches: [0; 360], swell_shares: [0; 360] }
  for degrees in 0..360 {
    measured.fetches[degrees] = max(narrow_fetches[degrees], wide_fetches[degrees])
    measured.swell_shares[degrees] = shares[degrees]
  }

  measured
}

fn whole_metres(metres: F64) -> u32 { u32(metres.ceil().to_int() else panic("it's finite")) }

// A swell's height recovers in step with the distance behind land, so its energy does by the
// square.
fn share_past_land(metres: u32) -> u32 {
  behind = min(Int(metres), swell_shadow_metres)
  u32((whole_share * behind * behind).ceil_div(swell_shadow_metres * swell_shadow_metres))
}

// Replaces each degree's value by a weighted mean of those around it, rounded up. Most of the start
// is spent here, so it works on many degrees at once, and on both sides of the bell together. It
// does that in floats, which hold these sums exactly.
simd fn spread(by_degree: [u32], weights: [u16]) -> List<Int> {
  require by_degree.size == 360, 1 <= weights.size <= 361

  var three_turns = [0.0; 1080], means = [0.0; 360]
  for turn in 0..3 {
    for degrees in 0..360 { three_turns[360 * turn + degrees] = F64(by_degree[degrees]) }
  }

  (half, total_weight) = (weights.size / 2, F64(weights.sum(weight => Int(weight))))
  for block in 0..360 / degrees_at_once {
    first = block * degrees_at_once
    var totals = [0.0; degrees_at_once]
    for i in 0..degrees_at_once { totals[i] = F64(weights[half]) * three_turns[first + i] }
    for before in 0..half {
      (weight, left, right) =
        (F64(weights[before]), 360 + first - half + before, 360 + first + half - before)
      for i in 0..degrees_at_once {
        totals[i] = weight.mul_add(three_turns[left + i] + three_turns[right + i], totals[i])
      }
    }

    for i in 0..degrees_at_once { means[first + i] = (totals[i] / total_weight).ceil() }
  }

  means.map(mean => mean.to_int() else panic("it's finite"))
}

pub spec fn Exposure.is_as_open_as(self, other: Exposure) -> Bool {
  every degrees in 0..360 {
    @fetches[degrees] >= other.fetches[degrees]
      and @swell_shares[degrees] >= other.swell_shares[degrees]
  }
}

// Returns the exposure of a route, which in each direction is that of its most open point.
pub fn worst_of(points: [Exposure]) -> Exposure {
  require not points.is_empty()
  claim every point in points { result.is_as_open_as(point) }

  // The harm: if a route seemed more open than any point on it, calm sites would be left out.
  claim every degrees in 0..360 {
    (any point in points { result.fetches[degrees] == point.fetches[degrees] })
      and any point in points { result.swell_shares[degrees] == point.swell_shares[degrees] }
  }

  var worst = points[0]
  for point in points { worst = worse(worst, point) }
  worst
}

pub fn worse(a: Exposure, b: Exposure) -> Exposure {
  claim result.is_as_open_as(a) and result.is_as_open_as(b)
  claim every degrees in 0..360 {
    result.fetches[degrees] <= max(a.fetches[degrees], b.fetches[degrees])
      and result.swell_shares[degrees] <= max(a.swell_shares[degrees], b.swell_shares[degrees])
  }

  var both = a
  for degrees in 0..360 {
    both.fetches[degrees] = max(a.fetches[degrees], b.fetches[degrees])
    both.swell_shares[degrees] = max(a.swell_shares[degrees], b.swell_shares[degrees])
  }

  both
}
