// Reads the places file: the ramps, the sites and the boat routes between them. Each is measured
// against the coast once, as it's read.
import json
import ./coast { Coast }
import ./exposure { Exposure }
import ./geo { Point }
import ./route { Fault }

// A name is one short word of plain ASCII, which any messenger can send and show.
pub type Name = Text
  where 1 <= it.size <= 20 and it.bytes.all(c => c.is_letter() or c.is_digit() or c == '-')

// A site, as it's reached from one ramp.
pub data Trip { site: Name, at_site: Exposure, on_route: Exposure }

pub data Ramp { name: Name, trips: List<Trip> }

// The keys are the ramps' names in lower case.
pub data Chart { ramps: Map<Text, Ramp> }

type Place { name: Name, point: Point, exposure: Exposure }
type Sites = Map<Text, Place>  // by their names in lower case

// The rules for the places file. Only claims use these.

// The place is where the file puts it, which isn't on land, and it has that point's exposure.
spec fn is_place_in(place: Place, node: json.Node, land: Coast) -> Bool {
  node.at("name").text() returns name
    and coast.read_point(node.at("at")) returns point
    and place.name == name
    and identical(place.point, point)
    and not land.is_land(point)
    and not land.is_shoreline(point)
    and exposure.measure(land, point) == place.exposure
}

// The trip is to the site that the route names, and covers the whole way there from the ramp.
spec fn follows(trip: Trip, node: json.Node, ramp: Place, sites: Sites, land: Coast) -> Bool {
  node.at("to").text() returns name
    and sites.get(name.lower_ascii()) is some(site)
    and read_via(node) returns via
    and trip.site == site.name
    and trip.at_site == site.exposure
    and route.covers_route(trip.on_route, [ramp.point] + via + [site.point], land)
}

// The ramp has this key, its name as the file spells it, and a trip for each of its routes, in the
// file's order.
spec fn is_ramp_in(key: Text, ramp: Ramp, node: json.Node, sites: Sites, land: Coast) -> Bool {
  read_place(node, land) returns place
    and list_at(node, "routes") returns routes
    and key == place.name.lower_ascii()
    and ramp.name == place.name
    and ramp.trips.size == routes.size
    and every i, trip in ramp.trips { follows(trip, routes[i], place, sites, land) }
}

pub fn parse(bytes: [u8], land: Coast) -> Chart fails json.Error {
  // No ramp has a site twice, so no ranking does.
  claim if succeeds {
    every _, ramp in result.ramps { ramp.trips.all_distinct(trip => trip.site) }
  }

  // So the claim about routes in `read_chart` is about the chart that's returned.
  claim if succeeds {
    json.parse(bytes) returns whole
      and read_chart(whole.root(), land) returns chart
      and identical(result, chart)
  }

  document = json.parse(bytes)
  read_chart(document.root(), land)
}

fn read_chart(root: json.Node, land: Coast) -> Chart fails json.Error {
  // What's stored for a route is as open as its ramp, its site and each point measured on the way.
  claim if succeeds {
    read_sites(list_at(root, "sites"), land) returns sites
      and list_at(root, "ramps") returns nodes
      and result.ramps.size == nodes.size
      and every key, ramp in result.ramps {
        any node in nodes { is_ramp_in(key, ramp, node, sites, land) }
      }
  }

  if root.has_duplicate_names() { fail root.error("has an object that repeats a name") }
  root.deny_unknown_names(["sites", "ramps"])

  sites = read_sites(list_at(root, "sites"), land)
  var ramps = Map<Text, Ramp>()
  for node in list_at(root, "ramps") {
    node.deny_unknown_names(["name", "at", "routes"])
    ramp = read_place(node, land)
    key = ramp.name.lower_ascii()
    if ramps.has(key) { fail node.at("name").error("is listed twice") }
    trips = read_trips(list_at(node, "routes"), ramp, sites, land)
    ramps[key] = Ramp { name: ramp.name, trips }
  }

  Chart { ramps }
}

fn list_at(node: json.Node, name: Str) -> List<json.Node> fails json.Error {
  node.at(name).items().list()
}

fn read_sites(nodes: [json.Node], land: Coast) -> Sites fails json.Error {
  claim if succeeds {
    every key, site in result {
      key == site.name.lower_ascii() and any node in nodes { is_place_in(site, node, land) }
    }
  }

  var sites = Sites()
  for node in nodes {
    node.deny_unknown_names(["name", "at"])
    site = read_place(node, land)
    if sites.has(site.name.lower_ascii()) { fail node.at("name").error("is listed twice") }
    sites[site.name.lower_ascii()] = site
  }

  sites
}

// A place on land would have a shore on every side, and so would seem the calmest of all.
fn read_place(node: json.Node, land: Coast) -> Place fails json.Error {
  claim if succeeds { is_place_in(result, node, land) }

  name = Name.of(node.at("name").text())
    else fail node.at("name").error("must be 1 to 20 letters, digits and hyphens")
  point = coast.read_point(node.at("at"))
  if land.is_land(point) {
    fail node.at("at").error("is on land, and must be in the water")
  }

  if land.is_shoreline(point) { fail node.at("at").error("is on the shoreline") }
  measured = exposure.measure(land, point) else fail node.at("at").error("is on the shoreline")
  Place { name, point, exposure: measured }
}

fn read_trips(routes: [json.Node], ramp: Place, sites: Sites, land: Coast) -> List<Trip>
    fails json.Error {
  claim if succeeds {
    result.size == routes.size and result.all_distinct(trip => trip.site)
  }

  claim if succeeds {
    every i, trip in result { follows(trip, routes[i], ramp, sites, land) }
  }

  var trips = List<Trip>()
  for node in routes {
    node.deny_unknown_names(["to", "via"])
    site = sites.get(node.at("to").text().lower_ascii())
      else fail node.at("to").error("isn't one of the sites")
    if trips.any(trip => trip.site == site.name) {
      fail node.at("to").error("already has a route from this ramp")
    }

    waypoints = [ramp.point] + read_via(node) + [site.point]
    on_route = route.measure(waypoints, land) catch fault { fail route_error(node, fault) }
    trips.push(Trip { site: site.name, at_site: site.exposure, on_route })
  }

  trips
}

fn read_via(node: json.Node) -> List<Point> fails json.Error {
  node.at("via").list(coast.read_point)
}

fn route_error(node: json.Node, fault: Fault) -> json.Error {
  match fault {
    :crosses_meridian(leg) => node.error("crosses the 180th meridian on leg {leg}")
    :crosses_land(leg) => node.error("crosses land on leg {leg}")
    :touches_shoreline => node.error("touches the shoreline")
  }
}
