// Finds where a polygon's rings run along each other or themselves. Rounding bends a line at every
// corner, so the two ways are first welded together, and can then be compared exactly.
import ./geo { Point, Ray }
import ./rings { Pair, Rings, touching_metres }
import ./shore { Edge }

// Corners that are nearer than this become one. Two that are further apart, on ways that touch,
// differ more along the ways than across them, so both ways agree on which comes first.
const merging_metres = 1.42 * touching_metres

// An edge is cut where it's this far from one that it's parting from. At the full touching
// distance, rounding could leave the new corner unwelded. At much less, a sliver that's too thin to
// count would give shelter.
const parting_metres = 0.9 * touching_metres

// Edges that meet at a steeper angle are apart within a metre, so they don't run along each other.
const steepest_along = 0.01

// A polygon in which rings that touch have the very same corners there. Each ring lists indexes of
// corners, and goes on from its last to its first.
pub data Outline { corners: List<Point>, rings: List<List<Int>> }

// Welds the rings, by leading each edge through every corner that touches it. They stay closed, so
// no ray can slip into the land.
pub fn Outline.new(drawn: Rings) -> Outline {
  whole = drawn.shore
  corners = whole.edges.map(edge => edge.from)
  var merged_into = List<Int>(), touching = List.filled(corners.size, List<Int>())
  for i, corner in corners {
    near = whole.edges_near(merging_metres, Edge { from: corner, to: corner })
    earlier = near.filter(j => {
      j < i and merged_into[j] == j and corner.metres_to(corners[j]) <= merging_metres
    })

    merged_into.push(earlier.min_by(j => corner.metres_to(corners[j])) else i)
    for j in near {
      edge = whole.edges[j]
      if corner != edge.from and corner != edge.to and touches(corner, edge) {
        touching[j].push(merged_into[i])
      }
    }
  }

  var rings = List<List<Int>>(), first = 0
  for size in drawn.sizes {
    var ring = List<Int>()
    for i in 0..size {
      (from, to) = (merged_into[first + i], merged_into[first + (i + 1) % size])
      if from == to { continue }
      ring.push(from)
      ring.append(between(from, to, touching[first + i], corners))
    }

    rings.push(ring)
    first += size
  }

  Outline { corners, rings }
}

pub fn Outline.edges_by_ring(self) -> List<List<Edge>> {
  @rings.map(ring => links(ring).map(link => @edge(link)))
}

// Returns the corners at the ends of each of a ring's edges.
fn links(ring: [Int]) -> List<(Int, Int)> {
  List.filled_by(ring.size, i => (ring[i], ring[(i + 1) % ring.size]))
}

fn Outline.edge(self, link: (Int, Int)) -> Edge {
  Edge { from: @corners[link.0], to: @corners[link.1] }
}

// Returns the rings with a corner wherever an edge is about to stop running along an earlier one,
// since a sliver may be too thin to count for only part of its length.
pub fn cut_at_partings(take rings: Rings, take pairs: List<Pair>) -> Rings {
  var cuts = Map<Int, List<F64>>()
  for pair in pairs {
    (edge, other) = rings.edges_in(pair)
    for fraction in partings(edge, other) { cuts.get_or_insert(pair.later, []).push(fraction) }
  }

  if cuts.is_empty() { return rings }
  var edges = List.filled(rings.sizes.size, List<Edge>())
  for i, edge in rings.shore.edges {
    edges[rings.ring_of[i]].append(cut(edge, cuts.get(i) else []))
  }

  Rings(edges)
}

// Returns the fractions of the edge at which it parts from the other.
fn partings(edge: Edge, other: Edge) -> List<F64> {
  line = Ray.through(other.from, other.to)
  (first, last) = (line.metres_right(edge.from), line.metres_right(edge.to))
  if (last - first).abs() > steepest_along * edge.metres() { return [] }
  [-parting_metres, parting_metres]
    .map(right => (right - first) / (last - first))
    .filter(
      fraction => 0.0 < fraction < 1.0 and touches(edge.from.toward(edge.to, fraction), other)
    )
}

fn cut(edge: Edge, take fractions: List<F64>) -> List<Edge> {
  fractions.sort_by(fraction => fraction)
  ends = [edge.from] + fractions.map(fraction => edge.from.toward(edge.to, fraction)) + [edge.to]
  List.filled_by(ends.size - 1, i => Edge { from: ends[i], to: ends[i + 1] })
}

fn touches(point: Point, edge: Edge) -> Bool {
  point.metres_to_edge(edge.from, edge.to) <= touching_metres
}

// Returns the stops that lie between two corners, once each and in order.
fn between(from: Int, to: Int, stops: [Int], corners: [Point]) -> List<Int> {
  way = Ray.through(corners[from], corners[to])
  var kept =
    stops.filter(stop => 0.0 < way.metres_along(corners[stop]) < way.metres_along(corners[to]))
  kept.sort_by(stop => (way.metres_along(corners[stop]), stop))
  kept.dedup()
  kept
}

// Returns the edges in order, less any stretch that's drawn there and back, which has no land
// behind it. Cutting a polygon into tiles leaves one wherever a tile's border passes through a bay.
pub fn Outline.edges_with_land(self) -> List<Edge> {
  all = @rings.flat_map(ring => links(ring))
  var order = List.filled_by(all.size, i => i), kept = List<Int>()
  order.sort_by(i => either_way(all[i]))
  for copies in order.chunks_by(i => either_way(all[i])) {
    if copies.size % 2 == 1 { kept.push(copies[0]) }
  }

  kept.sorted().map(i => @edge(all[i]))
}

fn either_way(link: (Int, Int)) -> (Int, Int) { (min(link.0, link.1), max(link.0, link.1)) }
