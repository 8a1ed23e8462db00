// Finds where a polygon's rings run along each other or themselves. Rounding bends a line at every
// corner, so the two ways are first welded together, and can then be compared exactly.
import ./crossing { Crossing }
import ./geo { Point, Ray }
import ./shore { Edge, Shore }

// This is far more than any rounding error, and far less than a chart can show.
pub const touching_metres = 0.01

// Corners that are nearer than this become one. Two that are further apart, on ways that touch,
// differ more along the ways than across them, so both ways agree on which comes first.
const merging_metres = 1.42 * touching_metres

// Edges that meet at a steeper angle are apart within a metre, so they don't run along each other.
const steepest_along = 0.01

// A polygon in which rings that touch have the very same corners there. Each ring lists indexes of
// corners, and goes on from its last to its first.
pub data Outline { corners: List<Point>, rings: List<List<Int>> }

// Each ring's edges are in order, and it ends where it starts.
pub fn Outline.new(drawn: [List<Edge>]) -> Outline fails Crossing {
  edges = drawn.map(ring => ring.filter(edge => edge.from != edge.to))
  whole = Shore(edges.flatten())
  (rings, do_any_meet) = compare_edges(whole, edges.map(ring => ring.size))
  is_cut = rings.sum(ring => ring.size) > whole.edges.size
  welded = weld(if is_cut { Shore(rings.flatten()) } else { whole }, rings.map(ring => ring.size))

  // Welding can knot a shore that never meets itself, if it's ragged at the scale of a centimetre.
  if do_any_meet and crossing.at_corners(welded) is some(found) { fail found }
  welded
}

// Returns the rings with a corner at each parting, and whether any edges meet that aren't
// neighbours. It stops at the first clear crossing, since a scribble has too many to go through.
// `whole` has the edges of one ring after another.
fn compare_edges(whole: Shore, ring_sizes: [Size]) -> (List<List<Edge>>, Bool) fails Crossing {
  ring_of = List.filled_by(ring_sizes.size, ring => List.filled(ring_sizes[ring], ring)).flatten()
  var rings = List.filled(ring_sizes.size, List<Edge>()), do_any_meet = false
  for i, edge in whole.edges {
    var cuts = List<F64>()
    for j in whole.edges_near(touching_metres, edge) {
      if j >= i { continue }
      (other, ring, other_ring) = (whole.edges[j], ring_of[i], ring_of[j])
      if crossing.between_corners(edge, other) is some(at) {
        fail Crossing { at, ring, other_ring }
      }

      are_neighbours = ring == other_ring and (i - j == 1 or i - j == ring_sizes[ring] - 1)
      do_any_meet = do_any_meet or (not are_neighbours and crossing.meet(edge, other))
      cuts.append(partings(edge, other))
    }

    rings[ring_of[i]].append(cut(edge, cuts))
  }

  (rings, do_any_meet)
}

pub fn Outline.edges_of(self, ring: Int) -> List<Edge> {
  links(@rings[ring]).map(link => @edge(link))
}

// Returns the corners at the ends of each of a ring's edges.
fn links(ring: [Int]) -> List<(Int, Int)> {
  List.filled_by(ring.size, i => (ring[i], ring[(i + 1) % ring.size]))
}

fn Outline.edge(self, link: (Int, Int)) -> Edge {
  Edge { from: @corners[link.0], to: @corners[link.1] }
}

// Returns the fractions of the edge at which it's about to stop running along the other. It needs a
// corner there, since a sliver may be too thin to count for only part of its length.
fn partings(edge: Edge, other: Edge) -> List<F64> {
  line = Ray.through(other.from, other.to)
  (first, last) = (line.metres_right(edge.from), line.metres_right(edge.to))
  if (last - first).abs() > steepest_along * edge.metres() { return [] }
  [-0.9, 0.9]
    .map(side => (side * touching_metres - first) / (last - first))
    .filter(
      fraction => 0.0 < fraction < 1.0 and touches(edge.from.toward(edge.to, fraction), other)
    )
}

fn cut(edge: Edge, take fractions: List<F64>) -> List<Edge> {
  fractions.sort_by(fraction => fraction)
  ends = [edge.from] + fractions.map(fraction => edge.from.toward(edge.to, fraction)) + [edge.to]
  List.filled_by(ends.size - 1, i => Edge { from: ends[i], to: ends[i + 1] })
}

fn touches(point: Point, edge: Edge) -> Bool {
  point.metres_to_edge(edge.from, edge.to) <= touching_metres
}

// Leads each edge through every corner that touches it. The rings stay closed, so no ray can slip
// into the land.
fn weld(whole: Shore, ring_sizes: [Size]) -> Outline {
  corners = whole.edges.map(edge => edge.from)
  var merged_into = List<Int>(), touching = List.filled(corners.size, List<Int>())
  for i, corner in corners {
    near = whole.edges_near(merging_metres, Edge { from: corner, to: corner })
    earlier = near.filter(j => {
      j < i and merged_into[j] == j and corner.metres_to(corners[j]) <= merging_metres
    })

    merged_into.push(earlier.min_by(j => corner.metres_to(corners[j])) else i)
    for j in near {
      edge = whole.edges[j]
      if corner != edge.from and corner != edge.to and touches(corner, edge) {
        touching[j].push(merged_into[i])
      }
    }
  }

  var rings = List<List<Int>>(), first = 0
  for size in ring_sizes {
    var ring = List<Int>()
    for i in 0..size {
      (from, to) = (merged_into[first + i], merged_into[first + (i + 1) % size])
      if from == to { continue }
      ring.push(from)
      ring.append(between(from, to, touching[first + i], corners))
    }

    rings.push(ring)
    first += size
  }

  Outline { corners, rings }
}

// Returns the stops that lie between two corners, once each and in order.
fn between(from: Int, to: Int, stops: [Int], corners: [Point]) -> List<Int> {
  way = Ray.through(corners[from], corners[to])
  var kept =
    stops.filter(stop => 0.0 < way.metres_along(corners[stop]) < way.metres_along(corners[to]))
  kept.sort_by(stop => (way.metres_along(corners[stop]), stop))
  kept.dedup()
  kept
}

// Returns the edges in order, less any stretch that's drawn there and back, which has no land
// behind it. Cutting a polygon into tiles leaves one wherever a tile's border passes through a bay.
pub fn Outline.edges_with_land(self) -> List<Edge> {
  all = @rings.flat_map(ring => links(ring))
  var order = List.filled_by(all.size, i => i), kept = List<Int>()
  order.sort_by(i => either_way(all[i]))
  for copies in order.chunks_by(i => either_way(all[i])) {
    if copies.size % 2 == 1 { kept.push(copies[0]) }
  }

  kept.sorted().map(i => @edge(all[i]))
}

fn either_way(link: (Int, Int)) -> (Int, Int) { (min(link.0, link.1), max(link.0, link.1)) }
