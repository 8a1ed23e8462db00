// Draws coasts for tests. A shape is a list of corners, which can be written as a ring in degrees,
// in kilometres or in a frame's metres.
import random
import ./coast { Coast }
import ./geo { Point }

// Returns the point that's this far east and north of a spot in Tasmania.
pub fn km(east: F64, north: F64) -> Point {
  Point {
    longitude: 147.0 + east / (111.195 * F64(43).to_radians().cos()),
    latitude: -43.0 + north / 111.195,
  }
}

pub fn position(east: F64, north: F64) -> Text { written(km(east, north)) }

fn written(point: Point) -> Text { "[{point.longitude}, {point.latitude}]" }

// A ring's corners, without the first one again at the end.
pub type Corners = List<(F64, F64)>

pub fn box(west: F64, south: F64, east: F64, north: F64) -> Corners {
  [(west, south), (east, south), (east, north), (west, north)]
}

// The two halves of a wall, which goes `reach` to the west and the east and has a gap between them.
pub fn wall(south: F64, north: F64, gap: (F64, F64), reach: F64) -> List<Corners> {
  [box(-reach, south, gap.0, north), box(gap.1, south, reach, north)]
}

pub fn ring_of(corners: Corners, point_at: fn(F64, F64) -> Point) -> Text {
  "[{(corners + [corners[0]]).map(((x, y)) => written(point_at(x, y))).join(", ")}]"
}

pub fn in_degrees(corners: Corners) -> Text {
  ring_of(corners, (longitude, latitude) => Point { longitude, latitude })
}

pub fn in_km(corners: Corners) -> Text { ring_of(corners, km) }

pub fn feature(kind: Str, coordinates: Str) -> Text {
  "\{\"type\": \"Feature\", \"geometry\": \{\"type\": \"{kind}\", \"coordinates\": {coordinates}}}"
}

pub fn collection(features: [Text]) -> Text {
  "\{\"type\": \"FeatureCollection\", \"features\": [{features.join(", ")}]}"
}

// The first ring is the outer shore, and the rest are holes.
pub fn polygon(rings: [Text]) -> Text { feature("Polygon", "[{rings.join(", ")}]") }

// Returns a coast file in which each ring is an island of its own.
pub fn islands(rings: [Text]) -> Text { collection(rings.map(ring => polygon([ring]))) }

pub fn coast_of(rings: [Text]) -> Coast { coast.parse(islands(rings)) }

// Metres along a line that leaves `origin` at any slant, and metres to its right.
pub data Frame { origin: Point, degrees: F64 }

pub fn draw_frame(edit rng: random.Rng) -> Frame {
  origin = Point { longitude: 340.0 * rng.float() - 170.0, latitude: 140.0 * rng.float() - 70.0 }
  Frame {
    origin,
    degrees: if rng.below(4) == 0 { 90.0 * F64(rng.below(4)) } else { 360.0 * rng.float() },
  }
}

pub fn Frame.point(self, along: F64, right: F64) -> Point {
  @origin.moved(@degrees + right.atan2(along).to_degrees(), along.hypot(right))
}

pub fn Frame.ring(self, corners: Corners) -> Text {
  ring_of(corners, (along, right) => @point(along, right))
}
