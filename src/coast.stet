// The land, as a GeoJSON file of polygons gives it. Everything else is taken to be open sea.
import json
import ./crossing { Crossing }
import ./geo { Point, Ray }
import ./polygon { Fault, Polygon }
import ./rings { touching_metres }
import ./shore { Distances, Edge, Parts, Shore }

// Even a gale's waves have nearly stopped growing by this distance.
pub const horizon_metres = 500_000

const southernmost_sea_latitude = -80.0

type ShownDegrees = Decimal(7)  // which is to about 1 cm

pub type Coast {
  all_land: Shore,
  polygon_of: List<Int>,  // for each edge of `all_land`
  sheltering_land: Shore,
}

pub fn parse(bytes: [u8]) -> Coast fails json.Error {
  document = json.parse(bytes)
  var polygons = List<Polygon>()
  for feature in document.at("features").items() {
    geometry = feature.at("geometry")
    coordinates = geometry.at("coordinates")
    match geometry.at("type").text() {
      "Polygon" => polygons.push(read_polygon(coordinates))
      "MultiPolygon" => polygons.append(coordinates.list(read_polygon))
      else => fail geometry.at("type").error("must be Polygon or MultiPolygon, drawn around land")
    }
  }

  Coast {
    all_land: Shore(polygons.flat_map(polygon => polygon.edges)),
    polygon_of: List
      .filled_by(polygons.size, i => List.filled(polygons[i].edges.size, i))
      .flatten(),
    sheltering_land: Shore(polygons.flat_map(polygon => polygon.sheltering_edges)),
  }
}

// Reads a GeoJSON position, which has its longitude first, and may end with a height.
pub fn read_point(node: json.Node) -> Point fails json.Error {
  numbers = node.list(min_items: 2, max_items: 3, number => number.float())
  if numbers[0].abs() > 180.0 or numbers[1].abs() > 90.0 {
    fail node.error("must be [longitude, latitude], in degrees")
  }

  Point { longitude: numbers[0], latitude: numbers[1] }
}

fn read_polygon(node: json.Node) -> Polygon fails json.Error {
  drawn = node.list(min_items: 1, read_ring)
  Polygon(drawn) catch fault { fail polygon_error(node.items().list(), fault) }
}

fn polygon_error(rings: [json.Node], fault: Fault) -> json.Error {
  match fault {
    :crossing(found) => crossing_error(rings[found.ring], found)
    :corner_outside(ring, corner) =>
      rings[ring].error("has corner {corner} outside the polygon's first ring, so it isn't a hole")
    :edge_outside(ring) =>
      rings[ring].error("has an edge outside the polygon's first ring, so it isn't a hole")
  }
}

fn crossing_error(ring: json.Node, found: Crossing) -> json.Error {
  (east, north) = (as_shown(found.at.longitude), as_shown(found.at.latitude))
  if found.other_ring == found.ring { return ring.error("crosses itself at [{east}, {north}]") }
  ring.error("crosses ring {found.other_ring} at [{east}, {north}]")
}

fn as_shown(degrees: F64) -> ShownDegrees {
  ShownDegrees.units((degrees * 1e7).round().to_int() else panic("a position is finite"))
}

fn read_ring(ring: json.Node) -> List<Edge> fails json.Error {
  corners = ring.list(min_items: 4, read_point)
  if corners.first() != corners.last() { fail ring.error("must end where it starts") }
  edges = List.filled_by(corners.size - 1, i => Edge { from: corners[i], to: corners[i + 1] })
  if edges.find_where(makes_false_land) is some(corner) {
    fail ring.error("crosses the 180th meridian after corner {corner}, and must be cut there")
  }

  edges
}

// Such an edge would put a shore all around the world. Only Antarctica is meant to have one, where
// its outline is closed inland.
fn makes_false_land(edge: Edge) -> Bool {
  edge.from.is_across_180th_meridian_from(edge.to)
    and max(edge.from.latitude, edge.to.latitude) > southernmost_sea_latitude
}

pub fn Coast.is_land(self, point: Point) -> Bool {
  @all_land.surrounds(point, edge => @polygon_of[edge])
}

// Rounding decides whether a line crosses a shore that it only touches, or starts or ends on. But
// such a shore plainly crosses a thin box around the line, so its sides are tried too.
pub fn Coast.has_shore_between(self, from: Point, to: Point) -> Bool {
  heading = from.degrees_to(to)
  box = [
    from.moved(heading - 135.0, touching_metres),
    to.moved(heading - 45.0, touching_metres),
    to.moved(heading + 45.0, touching_metres),
    from.moved(heading + 135.0, touching_metres),
  ]
  @is_crossed_by(from, to) or any i in 0..4 { @is_crossed_by(box[i], box[(i + 1) % 4]) }
}

pub fn Coast.is_shoreline(self, point: Point) -> Bool { @has_shore_between(point, point) }

fn Coast.is_crossed_by(self, from: Point, to: Point) -> Bool {
  metres = from.metres_to(to)
  @all_land.open_water(Ray(from, from.degrees_to(to)), metres) < metres
}

// Returns the metres to the first land that gives shelter in that direction, or else to the
// horizon.
pub fn Coast.open_water(self, from: Point, degrees: Int) -> F64 {
  @sheltering_land.open_water(Ray.at_whole_degree(from, degrees), F64(horizon_metres))
}

// Returns the same for evenly spaced points from one to the other. Meridians converge, so these
// mustn't be far apart.
pub fn Coast.open_water_along(
  self,
  from: Point,
  to: Point,
  parts: Parts,
  degrees: Int,
) -> Distances {
  @sheltering_land.open_water_along(Edge { from, to }, parts, degrees, F64(horizon_metres))
}

pub fn Coast.has_shelter_within(self, metres: F64, point: Point) -> Bool {
  @sheltering_land.is_within(metres, point)
}
