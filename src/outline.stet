// Finds where a polygon's rings run along each other or themselves. Rounding bends a line at every
// corner, so the two ways are first welded together, and can then be compared exactly.
import ./geo { Point, Ray }
import ./shore { Edge, Shore }

// This is far more than any rounding error, and far less than a chart can show.
pub const touching_metres = 0.01

// Corners that are nearer than this become one. Two that are further apart, on ways that touch,
// differ more along the ways than across them, so both ways agree on which comes first.
const merging_metres = 1.42 * touching_metres

// Edges that meet at a steeper angle are apart within a metre, so they don't run along each other.
const steepest_along = 0.01

// A polygon in which rings that touch have the very same corners there. Each ring lists indexes of
// corners, and goes on from its last to its first.
pub type Outline { corners: List<Point>, rings: List<List<Int>> }

// Each ring's edges are in order, and it ends where it starts.
pub fn Outline.new(drawn: [List<Edge>]) -> Outline {
  whole = Shore(drawn.flatten())
  rings = drawn.map(ring => ring.flat_map(edge => cut_where_it_parts(edge, whole)))
  is_cut = rings.sum(ring => ring.size) > whole.edges.size
  weld(if is_cut { Shore(rings.flatten()) } else { whole }, rings.map(ring => ring.size))
}

// A sliver may be too thin to count for only part of its length. This gives the edge a corner
// wherever it's about to stop touching another.
fn cut_where_it_parts(edge: Edge, whole: Shore) -> List<Edge> {
  var fractions = List<F64>()
  for i in whole.edges_near(touching_metres, edge) {
    other = whole.edges[i]
    line = Ray.through(other.from, other.to)
    (first, last) = (line.metres_right(edge.from), line.metres_right(edge.to))
    if (last - first).abs() > steepest_along * edge.metres() { continue }
    for right in [-0.9 * touching_metres, 0.9 * touching_metres] {
      fraction = (right - first) / (last - first)
      if 0.0 < fraction < 1.0 and touches(edge.from.toward(edge.to, fraction), other) {
        fractions.push(fraction)
      }
    }
  }

  cuts =
    fractions.sorted_by(fraction => fraction).map(fraction => edge.from.toward(edge.to, fraction))
  ends = [edge.from] + cuts + [edge.to]
  List.filled_by(ends.size - 1, i => Edge { from: ends[i], to: ends[i + 1] })
}

fn touches(point: Point, edge: Edge) -> Bool {
  point.metres_to_edge(edge.from, edge.to) <= touching_metres
}

// Leads each edge through every corner that touches it. The rings stay closed, so no ray can slip
// into the land. `whole` has the edges of one ring after another.
fn weld(whole: Shore, ring_sizes: [Size]) -> Outline {
  corners = whole.edges.map(edge => edge.from)
  var merged_into = List<Int>(), touching = List.filled(corners.size, List<Int>())
  for i, corner in corners {
    near = whole.edges_near(merging_metres, Edge { from: corner, to: corner })
    earlier = near.filter(j => {
      j < i and merged_into[j] == j and corner.metres_to(corners[j]) <= merging_metres
    })

    merged_into.push(earlier.min_by(j => corner.metres_to(corners[j])) else i)
    for j in near {
      edge = whole.edges[j]
      if corner != edge.from and corner != edge.to and touches(corner, edge) {
        touching[j].push(merged_into[i])
      }
    }
  }

  var rings = List<List<Int>>(), first = 0
  for size in ring_sizes {
    var ring = List<Int>()
    for i in 0..size {
      (from, to) = (merged_into[first + i], merged_into[first + (i + 1) % size])
      if from == to { continue }
      ring.push(from)
      ring.append(between(from, to, touching[first + i], corners))
    }

    rings.push(ring)
    first += size
  }

  Outline { corners, rings }
}

// Returns the stops that lie between two corners, once each and in order.
fn between(from: Int, to: Int, stops: [Int], corners: [Point]) -> List<Int> {
  way = Ray.through(corners[from], corners[to])
  var kept =
    stops.filter(stop => 0.0 < way.metres_along(corners[stop]) < way.metres_along(corners[to]))
  kept.sort_by(stop => (way.metres_along(corners[stop]), stop))
  kept.dedup()
  kept
}

// Returns the edges in order, less any stretch that's drawn there and back, which has no land
// behind it. Cutting a polygon into tiles leaves one wherever a tile's border passes through a bay.
pub fn Outline.edges_with_land(self) -> List<Edge> {
  links =
    @rings.flat_map(ring => List.filled_by(ring.size, i => (ring[i], ring[(i + 1) % ring.size])))
  var order = List.filled_by(links.size, i => i), kept = List<Int>()
  order.sort_by(i => either_way(links[i]))
  for copies in order.chunks_by(i => either_way(links[i])) {
    if copies.size % 2 == 1 { kept.push(copies[0]) }
  }

  kept.sorted().map(i => Edge { from: @corners[links[i].0], to: @corners[links[i].1] })
}

fn either_way(link: (Int, Int)) -> (Int, Int) { (min(link.0, link.1), max(link.0, link.1)) }
