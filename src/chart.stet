// The ramps, the sites and the boat routes between them, each measured against the coast once.
import json
import ./coast { Coast }
import ./exposure { Exposure }
import ./forecast { Weather }
import ./geo { Point }
import ./shore { Parts }
import ./waves

// A route is measured at least this often.
const route_step_metres = 100.0

// The nearer the land, the sooner a boat passes a gap in it. So a step is halved until the nearest
// shelter is this many steps away, or the route is too near it to be measured at all.
const steps_to_shelter = 4.0
const least_step_metres = exposure.min_clearance_metres / steps_to_shelter

// A view through gaps in line can open and close within one step. So a step is also cut into parts,
// until the nearest shelter is this many parts away. The view then shifts by under a degree in
// each, and a gap of 3 degrees keeps three of any four rays, which is 86% of the height.
const parts_to_shelter = 60.0

// A name is one short word of plain ASCII, which any messenger can send and show.
pub type Name = Text
  where 1 <= it.size <= 20 and it.bytes.all(c => c.is_letter() or c.is_digit() or c == '-')

// A site, as it's reached from one ramp.
pub data Trip { site: Name, at_site: Exposure, on_route: Exposure }

pub data Ramp { name: Name, trips: List<Trip> }

// The keys are the ramps' names in lower case.
pub data Chart { ramps: Map<Text, Ramp> }

type Place { name: Name, point: Point, exposure: Exposure }
type Sites = Map<Text, Place>  // by their names in lower case

// The rules for a route. Only claims use these.

spec fn covers(on_route: Exposure, point: Point, land: Coast) -> Bool {
  exposure.measure(land, point) is some(there) and on_route.is_as_open_as(there)
}

spec fn covers_leg(on_route: Exposure, from: Point, to: Point, land: Coast) -> Bool {
  not land.has_shore_between(from, to)
    and covers(on_route, from, land)
    and covers(on_route, to, land)
    and every point in points_along(from, to, land) { covers(on_route, point, land) }
}

spec fn covers_route(on_route: Exposure, waypoints: [Point], land: Coast) -> Bool {
  opaque

  every leg in 1..waypoints.size {
    covers_leg(on_route, waypoints[leg - 1], waypoints[leg], land)
  }
}

// The place is where the file puts it, which isn't on land, and it has that point's exposure.
spec fn is_place_in(place: Place, node: json.Node, land: Coast) -> Bool {
  node.at("name").text() returns name
    and coast.read_point(node.at("at")) returns point
    and place.name == name
    and identical(place.point, point)
    and not land.is_land(point)
    and not land.is_shoreline(point)
    and exposure.measure(land, point) == place.exposure
}

// The trip is to the site that the route names, and covers the whole way there from the ramp.
spec fn follows(trip: Trip, route: json.Node, ramp: Place, sites: Sites, land: Coast) -> Bool {
  route.at("to").text() returns name
    and sites.get(name.lower_ascii()) is some(site)
    and read_via(route) returns via
    and trip.site == site.name
    and trip.at_site == site.exposure
    and covers_route(trip.on_route, [ramp.point] + via + [site.point], land)
}

// The ramp has this key, its name as the file spells it, and a trip for each of its routes, in the
// file's order.
spec fn is_ramp_in(key: Text, ramp: Ramp, node: json.Node, sites: Sites, land: Coast) -> Bool {
  read_place(node, land) returns place
    and list_at(node, "routes") returns routes
    and key == place.name.lower_ascii()
    and ramp.name == place.name
    and ramp.trips.size == routes.size
    and every i, trip in ramp.trips { follows(trip, routes[i], place, sites, land) }
}

// The harm: in no weather is a point that a route covers rougher than the route is said to be.
pub proof fn route_is_never_calmer(on_route: Exposure, point: Point, land: Coast, hour: Weather) {
  claim if covers(on_route, point, land) {
    exposure.measure(land, point) is some(there)
      and waves.height(there, hour) <= waves.height(on_route, hour)
  }

  if covers(on_route, point, land) and exposure.measure(land, point) is some(there) {
    waves.shelter_never_raises_waves(on_route, there, hour)
  }
}

pub fn parse(bytes: [u8], land: Coast) -> Chart fails json.Error {
  // No ramp has a site twice, so no ranking does.
  claim if succeeds {
    every _, ramp in result.ramps { ramp.trips.all_distinct(trip => trip.site) }
  }

  // So the claim about routes in `read_chart` is about the chart that's returned.
  claim if succeeds {
    json.parse(bytes) returns whole
      and read_chart(whole.root(), land) returns chart
      and identical(result, chart)
  }

  document = json.parse(bytes)
  read_chart(document.root(), land)
}

fn read_chart(root: json.Node, land: Coast) -> Chart fails json.Error {
  // What's stored for a route is as open as its ramp, its site and each point measured on the way.
  claim if succeeds {
    read_sites(list_at(root, "sites"), land) returns sites
      and list_at(root, "ramps") returns nodes
      and result.ramps.size == nodes.size
      and every key, ramp in result.ramps {
        any node in nodes { is_ramp_in(key, ramp, node, sites, land) }
      }
  }

  if root.has_duplicate_names() { fail root.error("has an object that repeats a name") }
  root.deny_unknown_names(["sites", "ramps"])

  sites = read_sites(list_at(root, "sites"), land)
  var ramps = Map<Text, Ramp>()
  for node in list_at(root, "ramps") {
    node.deny_unknown_names(["name", "at", "routes"])
    ramp = read_place(node, land)
    key = ramp.name.lower_ascii()
    if ramps.has(key) { fail node.at("name").error("is listed twice") }
    trips = read_trips(list_at(node, "routes"), ramp, sites, land)
    ramps[key] = Ramp { name: ramp.name, trips }
  }

  Chart { ramps }
}

fn list_at(node: json.Node, name: Str) -> List<json.Node> fails json.Error {
  node.at(name).items().list()
}

fn read_sites(nodes: [json.Node], land: Coast) -> Sites fails json.Error {
  claim if succeeds {
    every key, site in result {
      key == site.name.lower_ascii() and any node in nodes { is_place_in(site, node, land) }
    }
  }

  var sites = Sites()
  for node in nodes {
    node.deny_unknown_names(["name", "at"])
    site = read_place(node, land)
    if sites.has(site.name.lower_ascii()) { fail node.at("name").error("is listed twice") }
    sites[site.name.lower_ascii()] = site
  }

  sites
}

// A place on land would have a shore on every side, and so would seem the calmest of all.
fn read_place(node: json.Node, land: Coast) -> Place fails json.Error {
  claim if succeeds { is_place_in(result, node, land) }

  name = Name.of(node.at("name").text())
    else fail node.at("name").error("must be 1 to 20 letters, digits and hyphens")
  point = coast.read_point(node.at("at"))
  if land.is_land(point) {
    fail node.at("at").error("is on land, and must be in the water")
  }

  if land.is_shoreline(point) { fail node.at("at").error("is on the shoreline") }
  measured = exposure.measure(land, point) else fail node.at("at").error("is on the shoreline")
  Place { name, point, exposure: measured }
}

fn read_trips(routes: [json.Node], ramp: Place, sites: Sites, land: Coast) -> List<Trip>
    fails json.Error {
  claim if succeeds {
    result.size == routes.size and result.all_distinct(trip => trip.site)
  }

  claim if succeeds {
    every i, trip in result { follows(trip, routes[i], ramp, sites, land) }
  }

  var trips = List<Trip>()
  for route in routes {
    route.deny_unknown_names(["to", "via"])
    site = sites.get(route.at("to").text().lower_ascii())
      else fail route.at("to").error("isn't one of the sites")
    if trips.any(trip => trip.site == site.name) {
      fail route.at("to").error("already has a route from this ramp")
    }

    on_route = measure_route(route, [ramp.point] + read_via(route) + [site.point], land)
    trips.push(Trip { site: site.name, at_site: site.exposure, on_route })
  }

  trips
}

fn read_via(route: json.Node) -> List<Point> fails json.Error {
  route.at("via").list(coast.read_point)
}

// The route starts in the water and crosses no shore, so all of it is in the water.
fn measure_route(route: json.Node, waypoints: [Point], land: Coast) -> Exposure fails json.Error {
  claim if succeeds { covers_route(result, waypoints, land) }

  var points = List<Point>()
  for leg in 1..waypoints.size {
    invariant every done in 1..leg {
      not land.has_shore_between(waypoints[done - 1], waypoints[done])
        and points_along(waypoints[done - 1], waypoints[done], land) returns _
        and every point in points_along(waypoints[done - 1], waypoints[done], land) {
          any kept in points { identical(kept, point) }
        }
    }

    (from, to) = (waypoints[leg - 1], waypoints[leg])
    if from.is_across_180th_meridian_from(to) {
      fail route.error("crosses the 180th meridian on leg {leg}")
    }

    if land.has_shore_between(from, to) { fail route.error("crosses land on leg {leg}") }
    points.append(points_along(from, to, land))
  }

  at_points = exposure.worst_of(points.map(point => {
    exposure.measure(land, point) else fail route.error("touches the shoreline")
  }))

  var worst = at_points
  for i in 1..points.size {
    invariant worst.is_as_open_as(at_points)

    (from, to) = (points[i - 1], points[i])
    parts = parts_of_step(from, to, land)
    if parts > 1 {
      worst = exposure.with_spots_between(worst, land, from, to, parts)
    }
  }

  worst
}

// Returns where a leg is measured, in order and including both ends.
fn points_along(from: Point, to: Point, land: Coast) -> List<Point> {
  claim result.size >= 2 and identical(result[0], from) and identical(result[result.size - 1], to)

  even = evenly_spaced(from, to)
  var between = points_within(from, even[1], land)
  for i in 2..even.size {
    between.append([even[i - 1]] + points_within(even[i - 1], even[i], land))
  }

  [from] + between + [to]
}

fn evenly_spaced(from: Point, to: Point) -> List<Point> {
  metres = from.most_metres_to(to)
  steps = (metres / route_step_metres).ceil().to_int() else panic("a leg is finite")
  between = List.filled_by(max(steps - 1, 0), i => from.toward(to, F64(i + 1) / F64(steps)))
  [from] + between + [to]
}

// Returns the points that one step is divided at. There are none if it's far from shelter.
// allow(may-not-terminate): each call halves the step, down to `least_step_metres`.
fn points_within(from: Point, to: Point, land: Coast) -> List<Point> {
  if from.most_metres_to(to) <= least_step_metres
      or not has_shelter_within(steps_to_shelter, from, to, land) {
    return []
  }

  middle = from.toward(to, 0.5)
  points_within(from, middle, land) + [middle] + points_within(middle, to, land)
}

fn parts_of_step(from: Point, to: Point, land: Coast) -> Parts {
  for parts in [1, 2, 4, 8] {
    if not has_shelter_within(parts_to_shelter / F64(parts), from, to, land) { return parts }
  }

  15  // This is enough for any step, given `steps_to_shelter`.
}

// There's shelter within that many steps of this one's middle.
fn has_shelter_within(steps: F64, from: Point, to: Point, land: Coast) -> Bool {
  land.has_shelter_within(steps * from.most_metres_to(to), from.toward(to, 0.5))
}
