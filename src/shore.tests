import random

const reach = 50_000.0

// The plain version, which tries every edge. It solves for the crossing on a flat map in metres,
// and shares no arithmetic with `Ray`.
fn plain_open_water(edges: [Edge], origin: Point, degrees: F64) -> F64 {
  (east, north) = (degrees.to_radians().sin(), degrees.to_radians().cos())
  east_scale = 111_195.0 * origin.latitude.to_radians().cos()
  var nearest = reach
  for edge in edges {
    x = (edge.from.longitude - origin.longitude) * east_scale
    y = (edge.from.latitude - origin.latitude) * 111_195.0
    dx = (edge.to.longitude - edge.from.longitude) * east_scale
    dy = (edge.to.latitude - edge.from.latitude) * 111_195.0
    determinant = east * dy - north * dx
    metres = (x * dy - y * dx) / determinant
    fraction = (x * north - y * east) / determinant
    if metres >= 0.0 and 0.0 <= fraction <= 1.0 { nearest = min(nearest, metres) }
  }

  nearest
}

fn somewhere(edit rng: random.Rng) -> Point {
  Point { longitude: 147.0 + rng.float(), latitude: -44.0 + rng.float() }
}

test "the tree finds the same land as trying every edge" (seed: u32, edge_count: u8) {
  var rng = random.new(seed), edges = List<Edge>()
  for _ in 0..edge_count {
    from = somewhere(edit rng)
    edges.push(Edge { from, to: from.toward(somewhere(edit rng), 0.2) })
  }

  shore = Shore(edges)
  origin = somewhere(edit rng)
  for degrees in 0..360 by 15 {
    found = shore.open_water(Ray(origin, F64(degrees)), reach)
    expect (found - plain_open_water(edges, origin, F64(degrees))).abs() < 0.001
  }
}

test "each ray of a comb finds the same land as trying every edge" (
  seed: u32,
  edge_count: u8,
  parts: Parts,
) {
  var rng = random.new(seed)
  edges = List.filled_by(Int(edge_count), _ => {
    from = somewhere(edit rng)
    Edge { from, to: from.toward(somewhere(edit rng), 0.2) }
  })

  // The way is along a parallel, so that the rays are exactly parallel too.
  (shore, from) = (Shore(edges), somewhere(edit rng))
  to = Point { ..from, longitude: somewhere(edit rng).longitude }
  for degrees in 0..360 by 15 {
    for i, found in shore.open_water_along(Edge { from, to }, parts, degrees, reach) {
      origin = from.toward(to, F64(min(i, parts)) / F64(parts))
      expect (found - plain_open_water(edges, origin, F64(degrees))).abs() < 0.001
    }
  }
}

// This walks along each edge in a thousand steps.
fn plain_distance(edges: [Edge], origin: Point) -> F64 {
  var nearest = F64.infinity()
  for edge in edges {
    for step in 0..=1000 {
      nearest = min(nearest, origin.metres_to(edge.from.toward(edge.to, F64(step) / 1000.0)))
    }
  }

  nearest
}

test "the tree finds the nearest land that a walk along every edge does" (seed: u32) {
  var rng = random.new(seed)
  edges = List.filled_by(1 + rng.below(40), _ => {
    from = somewhere(edit rng)
    Edge { from, to: from.toward(somewhere(edit rng), 0.1 * F64(rng.below(3))) }
  })

  (shore, origin) = (Shore(edges), somewhere(edit rng))
  metres = plain_distance(edges, origin)
  expect shore.is_within(metres + 0.001, origin) and not shore.is_within(metres - 15.0, origin)
}

test "the tree finds every edge that comes near another" (seed: u32, edge_count: u8) {
  var rng = random.new(seed)
  from = somewhere(edit rng)
  probe = Edge { from, to: from.toward(somewhere(edit rng), F64(rng.below(2))) }

  // Every other edge passes within a metre of it, and may start or end there.
  edges = List.filled_by(Int(edge_count), i => {
    beside = probe.from.toward(probe.to, F64(rng.below(5)) / 4.0).moved(360.0 * rng.float(), 0.99)
    (near, far) = (if i % 2 == 0 { beside } else { somewhere(edit rng) }, somewhere(edit rng))
    Edge {
      from: near.toward(far, -0.1 * F64(rng.below(2))),
      to: near.toward(far, 0.1 * F64(rng.below(2))),
    }
  })

  found = Shore(edges).edges_near(1.0, probe)
  for i in 0..edges.size by 2 { expect found.has(i) }
}

test "no ray escapes from a closed shore, even through a corner" {
  corners = List.filled_by(361, degrees => {
    radians = F64(degrees % 360).to_radians()
    Point { longitude: 0.01 * radians.sin(), latitude: 0.01 * radians.cos() }
  })

  shore = Shore(List.filled_by(360, i => Edge { from: corners[i], to: corners[i + 1] }))
  middle = Point { longitude: 0.0, latitude: 0.0 }
  for degrees in 0..360 {
    ray = Ray(middle, F64(degrees))
    expect shore.open_water(ray, reach).round() == 1112.0
    expect shore.surrounds(middle.moved(F64(degrees), 1111.0), _ => 0)
    expect not shore.surrounds(middle.moved(F64(degrees), 1113.0), _ => 0)
  }
}
