// Checks that a polygon's rings say plainly which side is land, and finds the edges that shelter.
import ./crossing { Crossing }
import ./geo { Bounds, Point }
import ./outline { Outline }
import ./rings { Pair, Rings, touching_metres }
import ./shore { Edge, Shore }

// Swell closes up behind anything that's shorter than its own wavelength. So a smaller rock is in a
// boat's way, but gives no shelter, however much of the horizon it hides.
const min_sheltering_metres = 200.0

// Its edges include those of its holes, such as a lagoon.
pub data Polygon { edges: List<Edge>, sheltering_edges: List<Edge> }

// Why a polygon is refused. Rings and corners are counted from 0.
pub type Fault =
  | crossing(Crossing)
  | corner_outside(ring: Int, corner: Int)
  | edge_outside(ring: Int)

// The first ring is the outer shore, and the rest are holes.
pub fn Polygon.new(drawn: [List<Edge>]) -> Polygon fails Fault {
  welded = weld_unless_crossed(drawn)
  if drawn.size > 1 { check_holes(drawn, welded) }
  Polygon { edges: drawn.flatten(), sheltering_edges: sheltering_edges(welded) }
}

// Nobody can tell which side of a crossing was meant to be land, and a guess could close a bay.
fn weld_unless_crossed(drawn: [List<Edge>]) -> Outline fails Fault {
  rings = Rings(drawn.map(ring => ring.filter(edge => edge.from != edge.to)))
  pairs = uncrossed_pairs(rings)

  // Welding can knot a shore that never meets itself, if it's ragged at the scale of a centimetre.
  may_cross_at_corners = pairs.any(pair => crossing.meet(rings, pair))
  welded = Outline(outline.cut_at_partings(rings, pairs))
  if may_cross_at_corners and crossing.at_corners(welded) is some(found) { fail :crossing(found) }
  welded
}

// Returns the pairs of edges that may touch. It stops at the first that clearly cross, since a
// scribble has too many pairs to list.
fn uncrossed_pairs(rings: Rings) -> List<Pair> fails Fault {
  var pairs = List<Pair>()
  for edge in 0..rings.shore.edges.size {
    for pair in rings.pairs_for(edge) {
      if crossing.between_corners(rings, pair) is some(found) { fail :crossing(found) }
      pairs.push(pair)
    }
  }

  pairs
}

// A ring outside the first would add to the polygon's size, so two rocks could shelter as an
// island. One with all its corners on the shore could still close a bay.
fn check_holes(drawn: [List<Edge>], welded: Outline) fails Fault {
  if first_stray(drawn, edge => edge.from) is some((ring, corner)) {
    fail :corner_outside(ring, corner)
  }

  if first_stray(welded.edges_by_ring(), Edge.middle) is some((ring, _)) {
    fail :edge_outside(ring)
  }
}

// Returns the first edge of a hole that has that point outside the first ring, as the ring and the
// edge's place in it.
fn first_stray(rings: [List<Edge>], point_on: fn(Edge) -> Point) -> (Int, Int)? {
  outer = Shore(rings[0])
  for ring in 1..rings.size {
    if rings[ring].find_where(edge => is_outside(point_on(edge), outer)) is some(stray) {
      return (ring, stray)
    }
  }

  none
}

fn is_outside(point: Point, ring: Shore) -> Bool {
  not ring.surrounds(point, _ => 0) and not ring.is_within(touching_metres, point)
}

fn sheltering_edges(welded: Outline) -> List<Edge> {
  edges = welded.edges_with_land()
  if edges.is_empty() { return [] }
  (width, height) = Bounds.around(edges.flat_map(edge => [edge.from, edge.to])).extent()
  if max(width, height) >= min_sheltering_metres { edges } else { [] }
}
