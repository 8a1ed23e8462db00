import random
import ./drawing { Corners, Frame, box, coast_of, draw_frame, in_km, km, ring_of, wall }
import ./forecast { Row, Swell, Wind }
import ./survey { Spot, Survey }

fn check_spacing(from: Point, to: Point) {
  points = points_along(from, to, coast_of([]))
  expect points.first() == from and points.last() == to
  for i in 1..points.size { expect points[i - 1].metres_to(points[i]) < 100.001 }
}

test "a leg is measured at both ends, and every 100 metres" (metres: u16) {
  check_spacing(km(0.0, 0.0), km(0.0, F64(metres) / 1000.0))
}

test "a leg in any direction is measured every 100 metres" (east: i8, north: i8) {
  check_spacing(km(0.0, 0.0), km(F64(east), F64(north)))
}

test "a leg is measured every 100 metres toward the equator, where the meridians are further apart" {
  check_spacing(km(0.0, 0.0), km(7.0, 62.0))
  check_spacing(Point { longitude: 0.0, latitude: -3.0 }, Point { longitude: 9.0, latitude: 3.0 })
}

test "near shelter, a step is between an eighth and a quarter of the distance to it" (off: u8) {
  metres = 2.0 + F64(off)
  (from, to) = (km(0.0, metres / 1000.0), km(0.35, metres / 1000.0))
  points = points_along(from, to, coast_of([in_km(box(-3.0, -1.0, 3.0, 0.0))]))
  expect points.first() == from and points.last() == to
  for i in 1..points.size {
    expect metres / 8.01 < points[i - 1].metres_to(points[i]) < metres / 3.99
  }
}

// Small values are as likely as large ones.
fn draw_km(edit rng: random.Rng, least: F64, most: F64) -> F64 {
  least * (most / least).pow(rng.float())
}

// Open water is measured at whole degrees, and one of those carries up to 1% of a swell. So even
// spots that are side by side can differ by a few percent.
test "no spot on a route gets 5% more of a swell than the route is said to" (seed: u32) {
  var rng = random.new(seed)

  // The route runs north of a wall that has a gap in it, and may slant toward it or away.
  (gap, depth) = (draw_km(edit rng, 0.005, 0.3), draw_km(edit rng, 0.005, 0.3))
  land = coast_of(wall(-depth, 0.0, gap: (-gap / 2.0, gap / 2.0), reach: 9.0).map(in_km))
  (west, east) = (-0.1 - 0.1 * rng.float(), 0.1 + 0.1 * rng.float())
  (from, to) = (km(west, draw_km(edit rng, 0.003, 0.5)), km(east, draw_km(edit rng, 0.003, 0.5)))
  on_route = measure([from, to], land)

  // The first spot is opposite the gap.
  for fraction in [west / (west - east)] + List.filled_by(4, _ => rng.float()) {
    there = exposure.measure(land, from.toward(to, fraction)) else panic("it's clear of the wall")
    for degrees in 0..360 {
      expect there.swell_share(degrees) <= on_route.swell_share(degrees) + exposure.whole_share / 20
    }
  }
}

// Writes a ring in metres, with the frame's line as its north, so that a wall goes across the line.
fn ahead_in(frame: Frame, corners: Corners) -> Text {
  ring_of(corners, (right, along) => frame.point(along, right))
}

fn check_within_15_percent(on_route: Exposure, there: Exposure) {
  for from in 0..360 {
    gale = Row { wind: Wind { from, knots: 200 }, swells: [] }
    swell = Row { wind: Wind { from, knots: 0 }, swells: [Swell { from, metres: 99 }] }
    for weather in [gale, swell] {
      expect 100 * waves.height_alone(on_route, weather).units
        >= 85 * waves.height_alone(there, weather).units
    }
  }
}

test "a route is within 15% of a spot on it that looks through gaps or down a channel" (seed: u32) {
  var rng = random.new(seed)
  frame = draw_frame(edit rng)

  // From the frame's origin, every wall leaves at least 3 degrees of the open sea in view.
  nearest = 1000.0 * draw_km(edit rng, 0.02, 3.0)
  var rings = List<Text>(), near = nearest
  for _ in 0..=rng.below(3) {
    far = near * (1.0 + draw_km(edit rng, 0.001, 3.0))
    half_gaps = List.filled_by(2, _ => 1.5 + draw_km(edit rng, 0.01, 3.0))
    gap = (-far * half_gaps[0].to_radians().tan(), far * half_gaps[1].to_radians().tan())
    rings.append(wall(near, far, gap, reach: 50_000.0).map(half => ahead_in(frame, half)))
    near = far * (1.0 + draw_km(edit rng, 0.1, 3.0))
  }

  // The route passes through the origin, or ends there.
  slant = 0.8 * (rng.float() - 0.5)
  (left, right) = (-nearest * rng.float() * F64(min(rng.below(5), 1)), nearest * rng.float())
  ends = [frame.point(slant * left, left), frame.point(slant * right, right)]
  land = coast_of(rings)
  on_route = measure(ends, land)
  check_within_15_percent(on_route, exposure.measure(land, frame.origin) else panic("it's clear"))
}

test "a route past a narrow gap is no rougher than its roughest spot" (seed: u32) {
  var rng = random.new(seed)
  frame = draw_frame(edit rng)
  halves = wall(400.0, 410.0, gap: (-13.0, 13.0), reach: 50_000.0)
  land = coast_of(halves.map(half => ahead_in(frame, half)))
  ends = [frame.point(0.0, -40.0 - 20.0 * rng.float()), frame.point(0.0, 40.0)]
  on_route = measure(ends, land)
  spots = List.filled_by(101, i => {
    exposure.measure(land, ends[0].toward(ends[1], F64(i) / 100.0)) else panic("it's clear")
  })

  // Between those spots, a ray through the gap may swap for one that counts a little more.
  roughest = exposure.worst_of(spots)
  for from in 0..360 {
    expect 100 * on_route.fetch(from) <= 105 * roughest.fetch(from)
    expect 100 * on_route.swell_share(from) <= 105 * roughest.swell_share(from)
  }
}

// Shortens each ray to the shortest of some four in a row, which closes every gap under 3 degrees.
fn without_narrow_gaps(open_water: [F64]) -> List<F64> {
  List.filled_by(360, degrees => {
    fours = [0, 1, 2, 3].map(back => {
      [0, 1, 2, 3].map(i => open_water[(degrees - back + i).floor_mod(360)]).min()
        else panic("four")
    })

    fours.max() else panic("four")
  })
}

test "a route among drawn islands is within 15% of any spot, but for narrow gaps" (seed: u32) {
  var rng = random.new(seed)
  drawn = Survey { ..survey.draw(edit rng), square_metres: 130.0 }
  from = survey.draw_spot(edit rng)
  to = Spot { x: from.x + rng.below(5) - 2, y: from.y + rng.below(5) - 2 }
  if not drawn.is_water(from) or drawn.meets_shore(from, to) { return }

  (land, ends) = (drawn.coast(), [from, to].map(spot => drawn.point(F64(spot.x), F64(spot.y))))
  on_route = measure(ends, land)
  for _ in 0..10 {
    spot = ends[0].toward(ends[1], rng.float())
    open_water = List.filled_by(360, degrees => land.open_water(spot, degrees))
    check_within_15_percent(on_route, exposure.from_open_water(without_narrow_gaps(open_water)))
  }
}
