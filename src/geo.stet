// Positions, and straight lines between them. A line is straight in longitude and latitude, as
// GeoJSON's are, and is measured at the scale of the place where it starts.

const metres_per_degree = 111_195.0  // of latitude

// How far east and north a step of one goes, at each whole degree.
const compass: List<(F64, F64)> =
  List.filled_by(360, degrees => (F64(degrees).to_radians().sin(), F64(degrees).to_radians().cos()))

pub data Point { longitude: F64, latitude: F64 }

// A half line, which gives each point two coordinates in metres: how far along the line it is, and
// how far to the right.
pub type Ray { origin: Point, along: Slope, across: Slope }

// How many metres one of those coordinates gains for each degree.
type Slope { eastward: F64, northward: F64 }

pub data Bounds { south_west: Point, north_east: Point }

// It stops shrinking just short of a pole, or an outline's corners there would all seem to touch.
fn Point.metres_per_degree_east(self) -> F64 {
  metres_per_degree * max(@latitude.to_radians().cos(), 0.0001)
}

// Returns how many metres east and north `other` is.
fn Point.offset_to(self, other: Point) -> (F64, F64) {
  east = (other.longitude - @longitude) * @metres_per_degree_east()
  north = (other.latitude - @latitude) * metres_per_degree
  (east, north)
}

pub fn Point.metres_to(self, other: Point) -> F64 {
  (east, north) = @offset_to(other)
  east.hypot(north)
}

// A degree of longitude is longest where the line to `other` is nearest the equator. This is the
// line's length at that scale, so no tenth of the line, say, is longer than a tenth of this.
pub fn Point.most_metres_to(self, other: Point) -> F64 {
  latitude = F64(0).clamp(min(@latitude, other.latitude), max(@latitude, other.latitude))
  scale = Point { ..self, latitude }.metres_per_degree_east()
  ((other.longitude - @longitude) * scale).hypot((other.latitude - @latitude) * metres_per_degree)
}

// Returns the distance to the nearest point of the edge from `a` to `b`.
pub fn Point.metres_to_edge(self, a: Point, b: Point) -> F64 {
  ((a_east, a_north), (b_east, b_north)) = (@offset_to(a), @offset_to(b))
  (east, north) = (b_east - a_east, b_north - a_north)
  squared = east * east + north * north
  if squared == 0.0 { return @metres_to(a) }
  fraction = -(a_east * east + a_north * north) / squared
  @metres_to(a.toward(b, fraction.clamp(0.0, 1.0)))
}

// Returns the distance to the nearest point within the bounds.
pub fn Point.metres_to_bounds(self, bounds: Bounds) -> F64 {
  @metres_to(Point {
    longitude: @longitude.clamp(bounds.south_west.longitude, bounds.north_east.longitude),
    latitude: @latitude.clamp(bounds.south_west.latitude, bounds.north_east.latitude),
  })
}

pub fn Point.degrees_to(self, other: Point) -> F64 {
  (east, north) = @offset_to(other)
  east.atan2(north).to_degrees()
}

// If so, the straight line to `other` goes the long way around the world.
pub fn Point.is_across_180th_meridian_from(self, other: Point) -> Bool {
  (other.longitude - @longitude).abs() > 180.0
}

// Returns the point that's this fraction of the way to `other`.
pub fn Point.toward(self, other: Point, fraction: F64) -> Point {
  Point {
    longitude: @longitude + fraction * (other.longitude - @longitude),
    latitude: @latitude + fraction * (other.latitude - @latitude),
  }
}

// `degrees` is clockwise from north.
pub fn Point.moved(self, degrees: F64, metres: F64) -> Point {
  Point {
    longitude: @longitude + metres * degrees.to_radians().sin() / @metres_per_degree_east(),
    latitude: @latitude + metres * degrees.to_radians().cos() / metres_per_degree,
  }
}

// Returns the box that reaches this far to each side.
pub fn Point.surroundings(self, metres: F64) -> Bounds {
  (east, north) = (metres / @metres_per_degree_east(), metres / metres_per_degree)
  Bounds {
    south_west: Point { longitude: @longitude - east, latitude: @latitude - north },
    north_east: Point { longitude: @longitude + east, latitude: @latitude + north },
  }
}

pub fn Bounds.at(point: Point) -> Bounds { Bounds { south_west: point, north_east: point } }

pub fn Bounds.around(points: [Point]) -> Bounds {
  require not points.is_empty()

  var bounds = Bounds.at(points[0])
  for point in points { bounds = bounds.joined_to(Bounds.at(point)) }
  bounds
}

pub fn Bounds.joined_to(self, other: Bounds) -> Bounds {
  Bounds {
    south_west: Point {
      longitude: min(@south_west.longitude, other.south_west.longitude),
      latitude: min(@south_west.latitude, other.south_west.latitude),
    },
    north_east: Point {
      longitude: max(@north_east.longitude, other.north_east.longitude),
      latitude: max(@north_east.latitude, other.north_east.latitude),
    },
  }
}

pub fn Bounds.overlaps(self, other: Bounds) -> Bool {
  @south_west.longitude <= other.north_east.longitude
    and @north_east.longitude >= other.south_west.longitude
    and @south_west.latitude <= other.north_east.latitude
    and @north_east.latitude >= other.south_west.latitude
}

// Returns the width and the height in metres.
pub fn Bounds.extent(self) -> (F64, F64) { @south_west.offset_to(@north_east) }

// `degrees` is clockwise from north.
pub fn Ray.new(origin: Point, degrees: F64) -> Ray {
  Ray.heading(origin, degrees.to_radians().sin(), degrees.to_radians().cos())
}

// This is the same as `Ray.new`, but faster.
pub fn Ray.at_whole_degree(origin: Point, degrees: Int) -> Ray {
  (east, north) = compass[degrees.floor_mod(360)]
  Ray.heading(origin, east, north)
}

// If the points are the same, it heads north.
pub fn Ray.through(origin: Point, other: Point) -> Ray {
  (east, north) = origin.offset_to(other)
  metres = (east * east + north * north).sqrt()
  if metres == 0.0 { Ray(origin, 0.0) } else { Ray.heading(origin, east / metres, north / metres) }
}

fn Ray.heading(origin: Point, east: F64, north: F64) -> Ray {
  scale = origin.metres_per_degree_east()
  Ray {
    origin,
    along: Slope { eastward: east * scale, northward: north * metres_per_degree },
    across: Slope { eastward: north * scale, northward: -east * metres_per_degree },
  }
}

pub fn Ray.metres_along(self, point: Point) -> F64 { @along.at(@origin, point) }

pub fn Ray.metres_right(self, point: Point) -> F64 { @across.at(@origin, point) }

// Returns the least and the greatest value of `metres_along` within the bounds.
pub fn Ray.range_along(self, bounds: Bounds) -> (F64, F64) { @along.range(@origin, bounds) }

// Returns the least and the greatest value of `metres_right` within the bounds.
pub fn Ray.range_right(self, bounds: Bounds) -> (F64, F64) { @across.range(@origin, bounds) }

fn Slope.at(self, origin: Point, point: Point) -> F64 {
  @eastward * (point.longitude - origin.longitude) + @northward * (point.latitude - origin.latitude)
}

// Returns the least and the greatest value of `at` within the bounds.
fn Slope.range(self, origin: Point, bounds: Bounds) -> (F64, F64) {
  west = @eastward * (bounds.south_west.longitude - origin.longitude)
  east = @eastward * (bounds.north_east.longitude - origin.longitude)
  south = @northward * (bounds.south_west.latitude - origin.latitude)
  north = @northward * (bounds.north_east.latitude - origin.latitude)
  (across, up) = (in_order(west, east), in_order(south, north))
  (across.0 + up.0, across.1 + up.1)
}

// This is quicker than `min` and `max`, which allow for NaN.
fn in_order(a: F64, b: F64) -> (F64, F64) {
  (if a < b { a } else { b }, if a < b { b } else { a })
}

// Returns how far along the ray it crosses the edge from `a` to `b`. A corner that's exactly on the
// line counts as being to its left, so a ray can't slip between two edges that share that corner.
pub fn Ray.crossing(self, a: Point, b: Point) -> F64? {
  a_right = @across.at(@origin, a)
  b_right = @across.at(@origin, b)
  if (a_right > 0.0) == (b_right > 0.0) { return none }
  a_along = @along.at(@origin, a)
  b_along = @along.at(@origin, b)
  metres = a_along + (b_along - a_along) * a_right / (a_right - b_right)
  if metres >= 0.0 { metres } else { none }
}

// Returns a distance that no crossing of an edge within the bounds is less than, or infinity if the
// ray can't cross one.
pub fn Ray.earliest_crossing(self, bounds: Bounds) -> F64 {
  (left, right) = @across.range(@origin, bounds)
  (near, far) = @along.range(@origin, bounds)
  if left > 0.0 or right <= 0.0 or far < 0.0 { F64.infinity() } else { near }
}
