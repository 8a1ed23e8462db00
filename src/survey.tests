// Draws ragged islands on a coarse grid, where whole numbers say exactly what's land. The grid
// makes the hard cases common: a place on a corner, a ray through one, and a route along an edge.
import random
import ./coast { Coast }
import ./drawing { collection, polygon }
import ./geo { Point }

// Grid squares east and north.
pub data Spot { x: Int, y: Int }

// The first ring is the outer shore, and a second is a lagoon's. Each ends where it starts.
pub data Island { rings: List<List<Spot>> }

pub data Survey { origin: Point, square_metres: F64, islands: List<Island> }

const compass = [(0, 1), (1, 1), (1, 0), (1, -1), (0, -1), (-1, -1), (-1, 0), (-1, 1)]
const origins = [(147.0, -43.0), (0.0, 0.0), (-135.3, 57.1), (179.9, -16.8)]

// The smallest squares make only rocks, and the largest only land that gives shelter.
const square_sizes = [12.0, 45.0, 130.0]

pub fn draw(edit rng: random.Rng) -> Survey {
  (longitude, latitude) = origins[rng.below(origins.size)]
  Survey {
    origin: Point { longitude, latitude },
    square_metres: square_sizes[rng.below(square_sizes.size)],
    islands: List.filled_by(1 + rng.below(4), _ => draw_island(edit rng)),
  }
}

pub fn draw_spot(edit rng: random.Rng) -> Spot {
  Spot { x: rng.below(21) - 10, y: rng.below(21) - 10 }
}

// A map editor snaps a waypoint to a corner of the shore that it's near.
pub fn Survey.draw_corner(self, edit rng: random.Rng) -> Spot {
  @islands[rng.below(@islands.size)].rings[0][rng.below(compass.size)]
}

fn draw_island(edit rng: random.Rng) -> Island {
  middle = draw_spot(edit rng)
  match rng.below(4) {
    0 => Island { rings: [draw_ring(edit rng, middle, 4, 6), draw_ring(edit rng, middle, 1, 3)] }
    1 => Island { rings: [draw_ring(edit rng, middle, 1, 2)] }
    else => Island { rings: [draw_ring(edit rng, middle, 1, 6)] }
  }
}

// It has a corner toward each point of the compass, and may be wound either way.
fn draw_ring(edit rng: random.Rng, middle: Spot, least: Int, most: Int) -> List<Spot> {
  var corners = compass.map(((east, north)) => {
    reach = least + rng.below(most - least + 1)
    Spot { x: middle.x + reach * east, y: middle.y + reach * north }
  })

  if rng.below(2) == 0 { corners.reverse() }
  corners + [corners[0]]
}

pub fn Survey.point(self, x: F64, y: F64) -> Point {
  degrees = @square_metres / 111_195.0
  Point {
    longitude: @origin.longitude + x * degrees / @origin.latitude.to_radians().cos(),
    latitude: @origin.latitude + y * degrees,
  }
}

pub fn Survey.position(self, spot: Spot) -> Text {
  point = @point(F64(spot.x), F64(spot.y))
  "[{point.longitude}, {point.latitude}]"
}

pub fn Survey.coast(self) -> Coast {
  features = @islands.map(island => {
    polygon(island.rings.map(ring => "[{ring.map(spot => @position(spot)).join(", ")}]"))
  })

  coast.parse(collection(features))
}

pub fn Island.edges(self) -> List<(Spot, Spot)> {
  @rings.flat_map(ring => List.filled_by(ring.size - 1, i => (ring[i], ring[i + 1])))
}

// Returns 1 if the spot is to the left of the line from `a` to `b`, -1 if it's to the right, or 0.
fn side(a: Spot, b: Spot, spot: Spot) -> Int {
  ((b.x - a.x) * (spot.y - a.y) - (b.y - a.y) * (spot.x - a.x)).sign()
}

fn lies_on(a: Spot, b: Spot, spot: Spot) -> Bool {
  side(a, b, spot) == 0 and (spot.x - a.x) * (spot.x - b.x) + (spot.y - a.y) * (spot.y - b.y) <= 0
}

fn crosses(a: Spot, b: Spot, from: Spot, to: Spot) -> Bool {
  side(a, b, from) * side(a, b, to) < 0 and side(from, to, a) * side(from, to, b) < 0
}

pub fn Survey.meets_shore(self, from: Spot, to: Spot) -> Bool {
  @islands.flat_map(Island.edges).any(((a, b)) => {
    crosses(a, b, from, to) or lies_on(a, b, from) or lies_on(a, b, to) or lies_on(from, to, a)
  })
}

// This counts windings along a row, where the real code counts crossings up a column.
fn windings(ring: [Spot], spot: Spot) -> Int {
  var count = 0
  for i in 1..ring.size {
    (a, b) = (ring[i - 1], ring[i])
    if a.y <= spot.y < b.y and side(a, b, spot) > 0 { count += 1 }
    if b.y <= spot.y < a.y and side(a, b, spot) < 0 { count -= 1 }
  }

  count
}

fn encloses(ring: [Spot], spot: Spot) -> Bool { windings(ring, spot) != 0 }

pub fn Survey.is_water(self, spot: Spot) -> Bool {
  not @meets_shore(spot, spot) and @islands.all(island => {
    not encloses(island.rings[0], spot) or island.rings[1..].any(ring => encloses(ring, spot))
  })
}

// Returns whether rings cross or a hole lies outside, going by the areas that the rings wind
// around. A line that a ring draws twice has no area, so that may not be enough to tell.
pub fn Island.is_tangled(self) -> Bool? {
  edges = @edges()
  if edges.any(((a, b)) => edges.any(((c, d)) => crosses(a, b, c, d))) { return true }
  outer = Survey {
    origin: drawing.km(0.0, 0.0),
    square_metres: 1.0,
    islands: [Island { rings: [@rings[0]] }],
  }

  if edges.any(((corner, _)) => outer.is_water(corner)) { return true }

  // On a grid that's this much finer, there's a probe just to each side of every part of an edge.
  fine = 10_000
  rings = @rings.map(ring => ring.map(spot => Spot { x: fine * spot.x, y: fine * spot.y }))
  probes = edges.flat_map(((a, b)) => steps(a, b)).flat_map(((a, b)) => {
    [1, -1].map(way => Spot {
      x: fine * (a.x + b.x) / 2 + way * (b.y - a.y),
      y: fine * (a.y + b.y) / 2 - way * (b.x - a.x),
    })
  })

  for i, ring in rings {
    counts = Set.of(probes.map(probe => windings(ring, probe)).filter(count => count != 0))
    if counts.size > 1 { return true }
    if probes.any(probe => encloses(ring, probe) and not encloses(rings[0], probe)) { return true }
    for other in rings[..i] {
      areas = probes.map(probe => (encloses(ring, probe), encloses(other, probe)))
      if [(true, true), (true, false), (false, true)].all(area => areas.has(area)) { return true }
    }
  }

  if @rings.any(draws_a_line_twice) { none } else { false }
}

// Cuts an edge at each spot that lies on it.
fn steps(a: Spot, b: Spot) -> List<(Spot, Spot)> {
  count = (b.x - a.x).abs().gcd((b.y - a.y).abs())
  List.filled_by(count, i => {
    (x, y) = ((b.x - a.x) / count, (b.y - a.y) / count)
    (Spot { x: a.x + i * x, y: a.y + i * y }, Spot { x: a.x + (i + 1) * x, y: a.y + (i + 1) * y })
  })
}

fn draws_a_line_twice(ring: [Spot]) -> Bool {
  parts = Island { rings: [copy ring] }.edges().flat_map(((a, b)) => steps(a, b))
  parts.any(((a, b)) => parts.count(part => part == (a, b) or part == (b, a)) > 1)
}
