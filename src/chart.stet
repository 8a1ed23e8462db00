// The ramps, the sites and the boat routes between them, each measured against the coast once.
import json
import ./coast { Coast }
import ./exposure { Exposure }
import ./geo { Point }

// A route is measured at least this often.
const route_step_metres = 100.0

// A name is one short word of plain ASCII, which any messenger can send and show.
pub type Name = Text
  where 1 <= it.size <= 20 and it.bytes.all(c => c.is_letter() or c.is_digit() or c == '-')

// A site, as it's reached from one ramp.
pub data Trip { site: Name, at_site: Exposure, on_route: Exposure }

// The keys are the ramps' names in lower case.
pub data Chart { trips_by_ramp: Map<Text, List<Trip>> }

type Place { name: Name, point: Point, exposure: Exposure }

pub fn parse(bytes: [u8], land: Coast) -> Chart fails json.Error {
  // No ramp has a site twice, so no ranking does.
  claim if succeeds {
    every _, trips in result.trips_by_ramp { trips.all_distinct(trip => trip.site) }
  }

  document = json.parse(bytes)
  root = document.root()
  if root.has_duplicate_names() { fail root.error("has an object that repeats a name") }
  root.deny_unknown_names(["sites", "ramps"])

  var sites = Map<Text, Place>()
  for node in root.at("sites").items() {
    node.deny_unknown_names(["name", "at"])
    site = read_place(node, land)
    if sites.has(site.name.lower_ascii()) { fail node.at("name").error("is listed twice") }
    sites[site.name.lower_ascii()] = site
  }

  var trips_by_ramp = Map<Text, List<Trip>>()
  for node in root.at("ramps").items() {
    node.deny_unknown_names(["name", "at", "routes"])
    ramp = read_place(node, land)
    if trips_by_ramp.has(ramp.name.lower_ascii()) { fail node.at("name").error("is listed twice") }
    trips_by_ramp[ramp.name.lower_ascii()] = read_trips(node.at("routes"), ramp, sites, land)
  }

  Chart { trips_by_ramp }
}

// A place on land would have a shore on every side, and so would seem the calmest of all.
fn read_place(node: json.Node, land: Coast) -> Place fails json.Error {
  name = Name.of(node.at("name").text())
    else fail node.at("name").error("must be 1 to 20 letters, digits and hyphens")
  point = coast.read_point(node.at("at"))
  if land.is_land(point) {
    fail node.at("at").error("is on land, and must be in the water")
  }

  measured = exposure.measure(land, point) else fail node.at("at").error("is on the shoreline")
  Place { name, point, exposure: measured }
}

fn read_trips(routes: json.Node, ramp: Place, sites: Map<Text, Place>, land: Coast) -> List<Trip>
    fails json.Error {
  claim if succeeds { result.all_distinct(trip => trip.site) }

  var trips = List<Trip>()
  for route in routes.items() {
    route.deny_unknown_names(["to", "via"])
    site = sites.get(route.at("to").text().lower_ascii())
      else fail route.at("to").error("isn't one of the sites")
    if trips.any(trip => trip.site == site.name) {
      fail route.at("to").error("already has a route from this ramp")
    }

    waypoints = [ramp.point] + route.at("via").list(coast.read_point) + [site.point]
    on_route = measure_route(route, waypoints, land)
    trips.push(Trip { site: site.name, at_site: site.exposure, on_route })
  }

  trips
}

// The route starts in the water and crosses no shore, so all of it is in the water.
fn measure_route(route: json.Node, waypoints: [Point], land: Coast) -> Exposure fails json.Error {
  var points = List<Point>()
  for leg in 1..waypoints.size {
    (from, to) = (waypoints[leg - 1], waypoints[leg])
    if (to.longitude - from.longitude).abs() > 180.0 {
      fail route.error("crosses the 180th meridian on leg {leg}")
    }

    if land.has_shore_between(from, to) { fail route.error("crosses land on leg {leg}") }
    points.append(points_along(from, to))
  }

  exposure.worst_of(points.map(point => {
    exposure.measure(land, point) else fail route.error("touches the shoreline")
  }))
}

// Returns evenly spaced points, including both ends.
fn points_along(from: Point, to: Point) -> List<Point> {
  steps = (from.metres_to(to) / route_step_metres).ceil().to_int() else panic("a leg is finite")
  List.filled_by(steps, step => from.toward(to, F64(step) / F64(steps))) + [to]
}
