import random
import ./drawing { Frame, coast_of, draw_frame, km, position, rectangle }
import ./forecast { Swell, Wind }
import ./survey { Spot, Survey }
import ./units { Bearing }

// A long island, with a ramp and a site on its north side and a site on its south side.
fn island() -> Coast { coast_of([rectangle(-3.0, -1.0, 3.0, 0.0)]) }

fn site(name: Str, east: F64, north: F64) -> Text {
  "\{\"name\": \"{name}\", \"at\": {position(east, north)}}"
}

fn route(to: Str, via: [Text] = []) -> Text { "\{\"to\": \"{to}\", \"via\": [{via.join(", ")}]}" }

fn ramp(name: Str, routes: [Text], north: F64 = 0.1) -> Text {
  "\{\"name\": \"{name}\", \"at\": {position(2.0, north)}, \"routes\": [{routes.join(", ")}]}"
}

fn read(ramps: [Text], more_sites: [Text] = []) -> Chart {
  sites = [site("North", 1.0, 0.1), site("South", 2.0, -1.1)] + more_sites
  parse("\{\"sites\": [{sites.join(", ")}], \"ramps\": [{ramps.join(", ")}]}", island())
}

fn swell_from(from: Bearing) -> Weather {
  Weather { wind: Wind { from, knots: 0 }, swells: [Swell { from, metres: 3 }] }
}

test "a sheltered site can have an exposed route" {
  chart = read([ramp("Town", [route("south", [position(3.2, 0.1), position(3.2, -1.1)])])])
  trip = chart.ramps["town"].trips[0]
  expect trip.site == "South"
  expect trip.at_site.fetch(0) < 120 and trip.on_route.fetch(0) == 500_000
  expect trip.on_route.fetch(90) == 500_000
}

test "a gap between two sheltered waypoints is noticed" {
  land = coast_of([rectangle(-9.0, -1.0, 1.43, 0.0), rectangle(1.57, -1.0, 9.0, 0.0)])
  text = "\{\"sites\": [{site("North", 1.0, 0.1)}], \"ramps\": [{ramp("Town", [route("North")])}]}"
  trip = parse(text, land).ramps["town"].trips[0]
  expect trip.at_site.fetch(180) < 120 and trip.on_route.fetch(180) > 50_000
}

test "so is a gap that's under 100 m wide" {
  land = coast_of([rectangle(-9.0, -0.06, 1.52, 0.0), rectangle(1.58, -0.06, 9.0, 0.0)])
  sites = "[{site("North", 1.001, 0.01)}, {site("Gap", 1.55, 0.01)}]"
  ramps = "[{ramp("Town", [route("North"), route("Gap")], north: 0.01)}]"
  trips = parse("\{\"sites\": {sites}, \"ramps\": {ramps}}", land).ramps["town"].trips

  // The way to North is through Gap.
  expect waves.height(trips[1].at_site, swell_from(180)) == 2.06
  expect waves.height(trips[0].on_route, swell_from(180)) >= 2
}

// Small values are as likely as large ones.
fn draw_km(edit rng: random.Rng, least: F64, most: F64) -> F64 {
  least * (most / least).pow(rng.float())
}

// Open water is measured at whole degrees, and one of those carries up to 1% of a swell. So even
// spots that are side by side can differ by a few percent.
test "no spot on a route gets 5% more of a swell than the route is said to" (seed: u32) {
  var rng = random.new(seed)

  // The route runs north of a wall that has a gap in it, and may slant toward it or away.
  (gap, depth) = (draw_km(edit rng, 0.005, 0.3), draw_km(edit rng, 0.005, 0.3))
  land =
    coast_of([rectangle(-9.0, -depth, -gap / 2.0, 0.0), rectangle(gap / 2.0, -depth, 9.0, 0.0)])
  (west, east) = (-0.1 - 0.1 * rng.float(), 0.1 + 0.1 * rng.float())
  (from, to) = (km(west, draw_km(edit rng, 0.003, 0.5)), km(east, draw_km(edit rng, 0.003, 0.5)))
  on_route = measure_route(json.parse("\{}").root(), [from, to], land)

  // The first spot is opposite the gap.
  for fraction in [west / (west - east)] + List.filled_by(4, _ => rng.float()) {
    there = exposure.measure(land, from.toward(to, fraction)) else panic("it's clear of the wall")
    for degrees in 0..360 {
      expect there.swell_share(degrees) <= on_route.swell_share(degrees) + exposure.whole_share / 20
    }
  }
}

// A wall across the frame's line, with a gap in it. The distances are in metres.
fn wall(frame: Frame, near: F64, far: F64, gap: (F64, F64)) -> List<Text> {
  [(-50_000.0, gap.0), (gap.1, 50_000.0)].map(((left, right)) => {
    frame.ring([(near, left), (far, left), (far, right), (near, right)])
  })
}

fn check_within_15_percent(on_route: Exposure, there: Exposure) {
  for from in 0..360 {
    gale = Weather { wind: Wind { from, knots: 200 }, swells: [] }
    swell = Weather { wind: Wind { from, knots: 0 }, swells: [Swell { from, metres: 99 }] }
    for weather in [gale, swell] {
      expect 100 * waves.height(on_route, weather).units >= 85 * waves.height(there, weather).units
    }
  }
}

test "a route is within 15% of a spot on it that looks through gaps or down a channel" (seed: u32) {
  var rng = random.new(seed)
  frame = draw_frame(edit rng)

  // From the frame's origin, every wall leaves at least 3 degrees of the open sea in view.
  nearest = 1000.0 * draw_km(edit rng, 0.02, 3.0)
  var rings = List<Text>(), near = nearest
  for _ in 0..=rng.below(3) {
    far = near * (1.0 + draw_km(edit rng, 0.001, 3.0))
    half_gaps = List.filled_by(2, _ => 1.5 + draw_km(edit rng, 0.01, 3.0))
    gap = (-far * half_gaps[0].to_radians().tan(), far * half_gaps[1].to_radians().tan())
    rings.append(wall(frame, near, far, gap))
    near = far * (1.0 + draw_km(edit rng, 0.1, 3.0))
  }

  // The route passes through the origin, or ends there.
  slant = 0.8 * (rng.float() - 0.5)
  (left, right) = (-nearest * rng.float() * F64(min(rng.below(5), 1)), nearest * rng.float())
  ends = [frame.point(slant * left, left), frame.point(slant * right, right)]
  land = coast_of(rings)
  on_route = measure_route(json.parse("\{}").root(), ends, land)
  check_within_15_percent(on_route, exposure.measure(land, frame.origin) else panic("it's clear"))
}

test "a route past a narrow gap is no rougher than its roughest spot" (seed: u32) {
  var rng = random.new(seed)
  frame = draw_frame(edit rng)
  land = coast_of(wall(frame, 400.0, 410.0, (-13.0, 13.0)))
  ends = [frame.point(0.0, -40.0 - 20.0 * rng.float()), frame.point(0.0, 40.0)]
  on_route = measure_route(json.parse("\{}").root(), ends, land)
  spots = List.filled_by(101, i => {
    exposure.measure(land, ends[0].toward(ends[1], F64(i) / 100.0)) else panic("it's clear")
  })

  // Between those spots, a ray through the gap may swap for one that counts a little more.
  roughest = exposure.worst_of(spots)
  for from in 0..360 {
    expect 100 * on_route.fetch(from) <= 105 * roughest.fetch(from)
    expect 100 * on_route.swell_share(from) <= 105 * roughest.swell_share(from)
  }
}

// Shortens each ray to the shortest of some four in a row, which closes every gap under 3 degrees.
fn without_narrow_gaps(open_water: [F64]) -> List<F64> {
  List.filled_by(360, degrees => {
    fours = [0, 1, 2, 3].map(back => {
      [0, 1, 2, 3].map(i => open_water[(degrees - back + i).floor_mod(360)]).min()
        else panic("four")
    })

    fours.max() else panic("four")
  })
}

test "so is one among drawn islands, but for gaps that are under 3 degrees" (seed: u32) {
  var rng = random.new(seed)
  drawn = Survey { ..survey.draw(edit rng), square_metres: 130.0 }
  from = survey.draw_spot(edit rng)
  to = Spot { x: from.x + rng.below(5) - 2, y: from.y + rng.below(5) - 2 }
  if not drawn.is_water(from) or drawn.meets_shore(from, to) { return }

  (land, ends) = (drawn.coast(), [from, to].map(spot => drawn.point(F64(spot.x), F64(spot.y))))
  on_route = measure_route(json.parse("\{}").root(), ends, land)
  for _ in 0..10 {
    spot = ends[0].toward(ends[1], rng.float())
    open_water = List.filled_by(360, degrees => land.open_water(spot, degrees))
    check_within_15_percent(on_route, exposure.from_open_water(without_narrow_gaps(open_water)))
  }
}

test "a ramp keeps its name as the file spells it" {
  expect read([ramp("McKay-Slip", [])]).ramps["mckay-slip"].name == "McKay-Slip"
}

test "each ramp's routes start from that ramp" {
  chart = read([ramp("Town", [route("North")]), ramp("Pontoon", [route("North")], north: 4.0)])
  (town, pontoon) = (chart.ramps["town"].trips[0], chart.ramps["pontoon"].trips[0])
  expect town.at_site == pontoon.at_site
  expect town.on_route.fetch(180) < 120 and pontoon.on_route.fetch(180) > 4000
}

test "a leg is measured at both ends, and every 100 metres" (metres: u16) {
  (from, to) = (km(0.0, 0.0), km(0.0, F64(metres) / 1000.0))
  points = points_along(from, to, coast_of([]))
  expect points.first() == from and points.last() == to
  for i in 1..points.size { expect points[i - 1].metres_to(points[i]) < 100.001 }
}

fn check_spacing(from: Point, to: Point) {
  points = points_along(from, to, coast_of([]))
  expect points.first() == from and points.last() == to
  for i in 1..points.size { expect points[i - 1].metres_to(points[i]) < 100.001 }
}

test "so is a leg in any direction" (east: i8, north: i8) {
  check_spacing(km(0.0, 0.0), km(F64(east), F64(north)))
}

test "so is one toward the equator or across it, where the meridians are further apart" {
  check_spacing(km(0.0, 0.0), km(7.0, 62.0))
  check_spacing(Point { longitude: 0.0, latitude: -3.0 }, Point { longitude: 9.0, latitude: 3.0 })
}

test "near shelter, a step is between an eighth and a quarter of the distance to it" (off: u8) {
  metres = 2.0 + F64(off)
  (from, to) = (km(0.0, metres / 1000.0), km(0.35, metres / 1000.0))
  points = points_along(from, to, island())
  expect points.first() == from and points.last() == to
  for i in 1..points.size {
    expect metres / 8.01 < points[i - 1].metres_to(points[i]) < metres / 3.99
  }
}

test "a site or a ramp that isn't in the water is refused" {
  north = each(-0.5, 0.0, 0.0005)
  expect read([], [site("Dry", 0.0, north)]) fails json.Error { path: "sites[2].at", .. }
  expect read([ramp("Town", [], north)]) fails json.Error { path: "ramps[0].at", .. }
}

test "a route over land, or along its very edge, is refused" {
  bad = each(
    route("South"),
    route("North", [position(1.5, -0.5)]),
    route("North", [position(1.5, 0.0005)]),
    route("North", [position(1.5, 0.0)]),
    route("North", ["[-179, -40]"]),
  )
  expect read([ramp("Town", [bad])]) fails json.Error { path: "ramps[0].routes[0]", .. }
}

test "a name is one short word, and means one thing" {
  name = each("NORTH", "Two words", "", "Récif", "a-name-of-21-letters-")
  expect read([], [site(name, 0.0, 5.0)]) fails json.Error { path: "sites[2].name", .. }
  expect read([ramp("Town", []), ramp("town", [])]) fails json.Error { path: "ramps[1].name", .. }
  expect read([ramp("Town", [route("North"), route(each("North", "West"))])]) fails json.Error {
    path: "ramps[0].routes[1].to",
    ..,
  }
}

test "waypoints under a misspelled name aren't taken for a straight route" {
  expect read([ramp("Town", [route("North").replace("via", "vias")])]) fails json.Error { .. }
}

// Returns where the file's mistake is, or none if it's accepted.
fn mistake_in(text: Str, land: Coast) -> Text? {
  _ = parse(text, land) catch e { return Text(e.path) }
  none
}

// The fields that a site and a ramp both have.
fn place(drawn: Survey, spot: Spot) -> Text { "\"name\": \"A\", \"at\": {drawn.position(spot)}" }

// A file with one route, from a ramp at the first spot to a site at the last.
fn voyage(drawn: Survey, spots: [Spot]) -> Text {
  way = route("A", spots[1..spots.size - 1].map(spot => drawn.position(spot)))
  ramps = "[\{{place(drawn, spots[0])}, \"routes\": [{way}]}]"
  "\{\"sites\": [\{{place(drawn, spots[spots.size - 1])}}], \"ramps\": {ramps}}"
}

test "on a drawn coast, a site or a ramp is accepted just if it's in the water" (seed: u32) {
  var rng = random.new(seed)
  drawn = survey.draw(edit rng)
  land = drawn.coast()
  for spot in [drawn.draw_corner(edit rng)] + List.filled_by(6, _ => survey.draw_spot(edit rng)) {
    as_site = "\{\"sites\": [\{{place(drawn, spot)}}], \"ramps\": []}"
    as_ramp = "\{\"sites\": [], \"ramps\": [\{{place(drawn, spot)}, \"routes\": []}]}"
    if drawn.is_water(spot) {
      expect mistake_in(as_site, land) is none and mistake_in(as_ramp, land) is none
    } else {
      expect mistake_in(as_site, land) == "sites[0].at"
      expect mistake_in(as_ramp, land) == "ramps[0].at"
    }
  }
}

test "on a drawn coast, a route is accepted just if it never meets the shore" (seed: u32) {
  var rng = random.new(seed)
  drawn = survey.draw(edit rng)
  afloat = List.filled_by(20, _ => survey.draw_spot(edit rng)).filter(spot => drawn.is_water(spot))
  [from, to, ..] = afloat[..] else return
  via = List.filled_by(rng.below(3), _ => {
    if rng.below(4) == 0 { drawn.draw_corner(edit rng) } else { survey.draw_spot(edit rng) }
  })

  spots = [from] + via + [to]
  mistake = mistake_in(voyage(drawn, spots), drawn.coast())
  if any leg in 1..spots.size { drawn.meets_shore(spots[leg - 1], spots[leg]) } {
    expect mistake == "ramps[0].routes[0]"
  } else {
    expect mistake is none
  }
}

// Each leg ends or starts on the shore, so rounding can hide the crossing from all three.
test "a route can't get over a rock by having a waypoint on each side of it" {
  corners = [(1, 12), (1, 8), (-1, 8), (-1, 12), (1, 12)].map(((x, y)) => Spot { x, y })
  rock = survey.Island { rings: [corners] }
  drawn = Survey { origin: km(0.0, 0.0), square_metres: 30.0, islands: [rock] }
  spots = [(-3, 8), (-1, 9), (1, 11), (3, 14)].map(((x, y)) => Spot { x, y })
  expect mistake_in(voyage(drawn, spots), drawn.coast()) == "ramps[0].routes[0]"
  expect mistake_in(voyage(drawn, spots[..each(2, 3)]), drawn.coast()) == "sites[0].at"
}
