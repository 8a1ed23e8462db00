// Draws coasts for tests. Positions are in kilometres east and north of a spot in Tasmania.
import random
import ./coast { Coast }
import ./geo { Point }

pub fn km(east: F64, north: F64) -> Point {
  Point {
    longitude: 147.0 + east / (111.195 * F64(43).to_radians().cos()),
    latitude: -43.0 + north / 111.195,
  }
}

pub fn position(east: F64, north: F64) -> Text {
  point = km(east, north)
  "[{point.longitude}, {point.latitude}]"
}

pub fn rectangle(west: F64, south: F64, east: F64, north: F64) -> Text {
  corners = [(west, south), (east, south), (east, north), (west, north), (west, south)]
  "[{corners.map(((x, y)) => position(x, y)).join(", ")}]"
}

pub fn feature(kind: Str, coordinates: Str) -> Text {
  "\{\"type\": \"Feature\", \"geometry\": \{\"type\": \"{kind}\", \"coordinates\": {coordinates}}}"
}

pub fn collection(features: [Text]) -> Text {
  "\{\"type\": \"FeatureCollection\", \"features\": [{features.join(", ")}]}"
}

// Each ring is an island of its own.
pub fn coast_of(rings: [Text]) -> Coast {
  coast.parse(collection(rings.map(ring => feature("Polygon", "[{ring}]"))))
}

// Metres along a line that leaves `origin` at any slant, and metres to its right.
pub data Frame { origin: Point, degrees: F64 }

pub fn draw_frame(edit rng: random.Rng) -> Frame {
  origin = Point { longitude: 340.0 * rng.float() - 170.0, latitude: 140.0 * rng.float() - 70.0 }
  Frame {
    origin,
    degrees: if rng.below(4) == 0 { 90.0 * F64(rng.below(4)) } else { 360.0 * rng.float() },
  }
}

pub fn Frame.point(self, along: F64, right: F64) -> Point {
  @origin.moved(@degrees + right.atan2(along).to_degrees(), along.hypot(right))
}

pub fn Frame.ring(self, corners: List<(F64, F64)>) -> Text {
  points = (corners + [corners[0]]).map(((along, right)) => @point(along, right))
  "[{points.map(point => "[{point.longitude}, {point.latitude}]").join(", ")}]"
}
