import random
import ./drawing { box, coast_of, in_km, km, position, wall }
import ./forecast { Row, Swell, Wind }
import ./survey { Spot, Survey }
import ./units { Bearing }
import ./waves

// A long island, with a ramp and a site on its north side and a site on its south side.
fn island() -> Coast { coast_of([in_km(box(-3.0, -1.0, 3.0, 0.0))]) }

fn site(name: Str, east: F64, north: F64) -> Text {
  "\{\"name\": \"{name}\", \"at\": {position(east, north)}}"
}

fn route_to(to: Str, via: [Text] = []) -> Text {
  "\{\"to\": \"{to}\", \"via\": [{via.join(", ")}]}"
}

fn ramp(name: Str, routes: [Text], north: F64 = 0.1) -> Text {
  "\{\"name\": \"{name}\", \"at\": {position(2.0, north)}, \"routes\": [{routes.join(", ")}]}"
}

fn read(ramps: [Text], more_sites: [Text] = []) -> Chart {
  sites = [site("North", 1.0, 0.1), site("South", 2.0, -1.1)] + more_sites
  parse("\{\"sites\": [{sites.join(", ")}], \"ramps\": [{ramps.join(", ")}]}", island())
}

fn swell_from(from: Bearing) -> Row {
  Row { wind: Wind { from, knots: 0 }, swells: [Swell { from, metres: 3 }] }
}

test "a sheltered site can have an exposed route" {
  chart = read([ramp("Town", [route_to("south", [position(3.2, 0.1), position(3.2, -1.1)])])])
  trip = chart.ramps["town"].trips[0]
  expect trip.site == "South"
  expect trip.at_site.fetch(0) < 120 and trip.on_route.fetch(0) == 500_000
  expect trip.on_route.fetch(90) == 500_000
}

test "a gap between two sheltered waypoints is noticed" {
  land = coast_of(wall(-1.0, 0.0, gap: (1.43, 1.57), reach: 9.0).map(in_km))
  text =
    "\{\"sites\": [{site("North", 1.0, 0.1)}], \"ramps\": [{ramp("Town", [route_to("North")])}]}"
  trip = parse(text, land).ramps["town"].trips[0]
  expect trip.at_site.fetch(180) < 120 and trip.on_route.fetch(180) > 50_000
}

test "a gap that's under 100 m wide is noticed between two sheltered waypoints" {
  land = coast_of(wall(-0.06, 0.0, gap: (1.52, 1.58), reach: 9.0).map(in_km))
  sites = "[{site("North", 1.001, 0.01)}, {site("Gap", 1.55, 0.01)}]"
  ramps = "[{ramp("Town", [route_to("North"), route_to("Gap")], north: 0.01)}]"
  trips = parse("\{\"sites\": {sites}, \"ramps\": {ramps}}", land).ramps["town"].trips

  // The way to North is through Gap.
  expect waves.height_alone(trips[1].at_site, swell_from(180)) == 2.06
  expect waves.height_alone(trips[0].on_route, swell_from(180)) >= 2
}

test "a ramp keeps its name as the file spells it" {
  expect read([ramp("McKay-Slip", [])]).ramps["mckay-slip"].name == "McKay-Slip"
}

test "each ramp's routes start from that ramp" {
  chart =
    read([ramp("Town", [route_to("North")]), ramp("Pontoon", [route_to("North")], north: 4.0)])
  (town, pontoon) = (chart.ramps["town"].trips[0], chart.ramps["pontoon"].trips[0])
  expect town.at_site == pontoon.at_site
  expect town.on_route.fetch(180) < 120 and pontoon.on_route.fetch(180) > 4000
}

test "a site or a ramp that isn't in the water is refused" {
  north = each(-0.5, 0.0, 0.0005)
  expect read([], [site("Dry", 0.0, north)]) fails json.Error { path: "sites[2].at", .. }
  expect read([ramp("Town", [], north)]) fails json.Error { path: "ramps[0].at", .. }
}

test "a route over land, or along its very edge, is refused" {
  bad = each(
    route_to("South"),
    route_to("North", [position(1.5, -0.5)]),
    route_to("North", [position(1.5, 0.0005)]),
    route_to("North", [position(1.5, 0.0)]),
    route_to("North", ["[-179, -40]"]),
  )
  expect read([ramp("Town", [bad])]) fails json.Error { path: "ramps[0].routes[0]", .. }
}

test "a name is one short word, and means one thing" {
  name = each("NORTH", "Two words", "", "Récif", "a-name-of-21-letters-")
  expect read([], [site(name, 0.0, 5.0)]) fails json.Error { path: "sites[2].name", .. }
  expect read([ramp("Town", []), ramp("town", [])]) fails json.Error { path: "ramps[1].name", .. }
  expect read([
    ramp("Town", [route_to("North"), route_to(each("North", "West"))]),
  ]) fails json.Error { path: "ramps[0].routes[1].to", .. }
}

test "waypoints under a misspelled name aren't taken for a straight route" {
  expect read([ramp("Town", [route_to("North").replace("via", "vias")])]) fails json.Error { .. }
}

// Returns where the file's mistake is, or none if it's accepted.
fn mistake_in(text: Str, land: Coast) -> Text? {
  _ = parse(text, land) catch e { return Text(e.path) }
  none
}

// The fields that a site and a ramp both have.
fn place(drawn: Survey, spot: Spot) -> Text { "\"name\": \"A\", \"at\": {drawn.position(spot)}" }

// A file with one route, from a ramp at the first spot to a site at the last.
fn voyage(drawn: Survey, spots: [Spot]) -> Text {
  way = route_to("A", spots[1..spots.size - 1].map(spot => drawn.position(spot)))
  ramps = "[\{{place(drawn, spots[0])}, \"routes\": [{way}]}]"
  "\{\"sites\": [\{{place(drawn, spots[spots.size - 1])}}], \"ramps\": {ramps}}"
}

test "on a drawn coast, a site or a ramp is accepted just if it's in the water" (seed: u32) {
  var rng = random.new(seed)
  drawn = survey.draw(edit rng)
  land = drawn.coast()
  for spot in [drawn.draw_corner(edit rng)] + List.filled_by(6, _ => survey.draw_spot(edit rng)) {
    as_site = "\{\"sites\": [\{{place(drawn, spot)}}], \"ramps\": []}"
    as_ramp = "\{\"sites\": [], \"ramps\": [\{{place(drawn, spot)}, \"routes\": []}]}"
    if drawn.is_water(spot) {
      expect mistake_in(as_site, land) is none and mistake_in(as_ramp, land) is none
    } else {
      expect mistake_in(as_site, land) == "sites[0].at"
      expect mistake_in(as_ramp, land) == "ramps[0].at"
    }
  }
}

test "on a drawn coast, a route is accepted just if it never meets the shore" (seed: u32) {
  var rng = random.new(seed)
  drawn = survey.draw(edit rng)
  afloat = List.filled_by(20, _ => survey.draw_spot(edit rng)).filter(spot => drawn.is_water(spot))
  [from, to, ..] = afloat[..] else return
  via = List.filled_by(rng.below(3), _ => {
    if rng.below(4) == 0 { drawn.draw_corner(edit rng) } else { survey.draw_spot(edit rng) }
  })

  spots = [from] + via + [to]
  mistake = mistake_in(voyage(drawn, spots), drawn.coast())
  if any leg in 1..spots.size { drawn.meets_shore(spots[leg - 1], spots[leg]) } {
    expect mistake == "ramps[0].routes[0]"
  } else {
    expect mistake is none
  }
}

// Each leg ends or starts on the shore, so rounding can hide the crossing from all three.
test "a route can't get over a rock by having a waypoint on each side of it" {
  corners = [(1, 12), (1, 8), (-1, 8), (-1, 12), (1, 12)].map(((x, y)) => Spot { x, y })
  rock = survey.Island { rings: [corners] }
  drawn = Survey { origin: km(0.0, 0.0), square_metres: 30.0, islands: [rock] }
  spots = [(-3, 8), (-1, 9), (1, 11), (3, 14)].map(((x, y)) => Spot { x, y })
  expect mistake_in(voyage(drawn, spots), drawn.coast()) == "ramps[0].routes[0]"
  expect mistake_in(voyage(drawn, spots[..each(2, 3)]), drawn.coast()) == "sites[0].at"
}
