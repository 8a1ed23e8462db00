// A shoreline's edges, in a tree of nested boxes, so that a ray visits only the few along its way.
import ./geo { Bounds, Point, Ray }

const edges_per_leaf = 8

// These two say when a node's edges are too long and close for boxes to part them. They're rough,
// and change only the speed. A shore that goes right around a box is two spans long, so one of
// over four must double back. But a ragged coast does that in short edges, which boxes part well.
// So there also have to be fewer than 40 edges to each span of the shore's length.
const least_packed_spans = 4.0
const most_packed_edges_per_span = 40.0

// Parallel rays are much quicker to follow together than one at a time. route.stet's `most_parts`
// needs this many.
const rays_per_comb = 16

// A distance for each of a comb's rays.
pub type Distances = [F64; rays_per_comb]

// How many parts a comb can cut a line into.
pub type Parts = Int where 1 <= it < rays_per_comb

pub data Edge { from: Point, to: Point }

pub type Shore { pub readonly edges: List<Edge>, root: Node? }

// Long edges that slant have large boxes, however close together they are. So a node also has a
// strip around its edges, which follows the longest.
type Node { bounds: Bounds, strip: Strip, contents: Contents }
type Contents = edges(List<Int>) | halves(Node, Node)  // An edge is given by its index.

// What lies between two lines that are parallel to the ray, each this many metres to its right.
type Strip { ray: Ray, least: F64, most: F64 }

// Parallel rays. Each starts some way along the first and to its right, and has some open water.
type Comb { first: Ray, along: Distances, right: Distances, open: Distances }

// An edge, with a margin around it.
type Probe { ends: [Bounds; 2], bounds: Bounds, strip: Strip }

pub fn Shore.new(take edges: List<Edge>) -> Shore {
  root = if edges.is_empty() { none } else { Node(edges, List.filled_by(edges.size, i => i)) }
  Shore { edges, root }
}

// Returns how many metres of open water lie along the ray, up to `reach`.
pub fn Shore.open_water(self, ray: Ray, reach: F64) -> F64 {
  if @root is some(root) { root.open_water(@edges, ray, reach) } else { reach }
}

// Cuts `way` into equal parts, and returns the open water in one direction from each of their ends.
// The last is repeated for any rays that are left over.
pub fn Shore.open_water_along(
  self,
  way: Edge,
  parts: Parts,
  degrees: Int,
  reach: F64,
) -> Distances {
  first = Ray.at_whole_degree(way.from, degrees)
  var comb = Comb {
    first,
    along: evenly_up_to(first.metres_along(way.to), parts),
    right: evenly_up_to(first.metres_right(way.to), parts),
    open: [reach; rays_per_comb],
  }

  if @root is some(root) { root.shorten(@edges, edit comb) }
  comb.open
}

fn evenly_up_to(last: F64, parts: Parts) -> Distances {
  var steps = [last; rays_per_comb]
  for i in 0..parts { steps[i] = last * F64(i) / F64(parts) }
  steps
}

pub fn Shore.is_within(self, metres: F64, point: Point) -> Bool {
  @root is some(root) and root.is_within(@edges, metres, point)
}

// A ray that starts inside a polygon crosses its edges an odd number of times. The shore may be
// that of several, and `polygon_of` says which one an edge belongs to. Each is counted by itself,
// since those that were cut into tiles often overlap.
pub fn Shore.surrounds(self, point: Point, polygon_of: fn(Int) -> Int) -> Bool {
  var crossed = List<Int>()
  if @root is some(root) { root.add_crossed(@edges, Ray(point, 0.0), edit crossed) }
  crossed.map(polygon_of).sorted().chunks_by(polygon => polygon).any(run => run.size % 2 == 1)
}

// Returns the index of each edge that comes within that distance of `edge`, and perhaps of others.
pub fn Shore.edges_near(self, metres: F64, edge: Edge) -> List<Int> {
  ends = [edge.from.surroundings(metres), edge.to.surroundings(metres)]
  strip = Strip.along(edge).widened_to(ends[0]).widened_to(ends[1])
  probe = Probe { ends, bounds: ends[0].joined_to(ends[1]), strip }
  var found = List<Int>()
  if @root is some(root) { root.add_near(@edges, probe, edit found) }
  found
}

pub fn Edge.metres(self) -> F64 { @from.metres_to(@to) }

pub fn Edge.middle(self) -> Point { @from.toward(@to, 0.5) }

// A rough length, which is quick to work out.
fn Edge.degrees(self) -> F64 {
  (@to.longitude - @from.longitude).abs() + (@to.latitude - @from.latitude).abs()
}

fn Edge.ends(self) -> [Bounds; 2] { [Bounds.at(@from), Bounds.at(@to)] }

fn Edge.bounds(self) -> Bounds { Bounds.at(@from).joined_to(Bounds.at(@to)) }

fn Strip.along(edge: Edge) -> Strip {
  Strip { ray: Ray.through(edge.from, edge.to), least: 0.0, most: 0.0 }
}

fn Strip.widened_to(self, bounds: Bounds) -> Strip {
  (least, most) = @ray.range_right(bounds)
  Strip { ..self, least: min(@least, least), most: max(@most, most) }
}

// The strip misses both boxes, and doesn't pass between them.
fn Strip.is_clear_of(self, ends: [Bounds; 2]) -> Bool {
  (a, b) = (@ray.range_right(ends[0]), @ray.range_right(ends[1]))
  max(a.1, b.1) < @least or min(a.0, b.0) > @most
}

// allow(may-not-terminate): each half has fewer edges than the whole.
fn Node.new(edges: [Edge], take indexes: List<Int>) -> Node {
  var longest = edges[indexes[0]], bounds = longest.bounds(), total_degrees = 0.0
  for i in indexes {
    bounds = bounds.joined_to(edges[i].bounds())
    total_degrees += edges[i].degrees()
    if edges[i].degrees() > longest.degrees() { longest = edges[i] }
  }

  var strip = Strip.along(longest)
  for i in indexes {
    for end in edges[i].ends() { strip = strip.widened_to(end) }
  }

  if indexes.size > edges_per_leaf {
    // Packed edges are parted lengthwise, and others across the box's longer side.
    (width, height) = bounds.extent()
    divider = if are_packed(indexes.size, total_degrees, bounds) {
      strip.ray
    } else {
      Ray(bounds.south_west, if width > height { 0.0 } else { 90.0 })
    }

    (first, second) = halves(edges, indexes, divider)
    if not first.is_empty() and not second.is_empty() {
      return Node { bounds, strip, contents: :halves(Node(edges, first), Node(edges, second)) }
    }
  }

  Node { bounds, strip, contents: :edges(indexes) }
}

// A box's span is its width and its height together.
fn are_packed(edge_count: Size, total_degrees: F64, bounds: Bounds) -> Bool {
  span = Edge { from: bounds.south_west, to: bounds.north_east }.degrees()
  total_degrees > span * max(least_packed_spans, F64(edge_count) / most_packed_edges_per_span)
}

// Divides the edges by a line that's parallel to the ray, and halfway across their middles.
fn halves(edges: [Edge], indexes: [Int], ray: Ray) -> (List<Int>, List<Int>) {
  offsets = indexes.map(i => ray.metres_right(edges[i].middle()))
  var least = offsets[0], most = offsets[0]
  for offset in offsets { (least, most) = (min(least, offset), max(most, offset)) }

  var first = List<Int>(), second = List<Int>()
  for n, i in indexes {
    if offsets[n] < (least + most) / 2.0 { first.push(i) } else { second.push(i) }
  }

  (first, second)
}

fn Node.open_water(self, edges: [Edge], ray: Ray, reach: F64) -> F64 {
  var nearest = reach
  match @contents {
    :edges(indexes) => for i in indexes {
      if ray.crossing(edges[i].from, edges[i].to) is some(metres) { nearest = min(nearest, metres) }
    }
    :halves(a, b) => {
      // The nearer half goes first, since land there usually hides all of the other.
      to_a = ray.earliest_crossing(a.bounds)
      to_b = ray.earliest_crossing(b.bounds)
      near = if to_a <= to_b { a } else { b }
      far = if to_a <= to_b { b } else { a }
      if min(to_a, to_b) < nearest { nearest = near.open_water(edges, ray, nearest) }
      if max(to_a, to_b) < nearest { nearest = far.open_water(edges, ray, nearest) }
    }
  }

  nearest
}

// Ends each of the comb's rays at the first of the node's edges that it crosses.
simd fn Node.shorten(self, edges: [Edge], edit comb: Comb) {
  if not comb.reaches(@bounds) { return }
  match @contents {
    :edges(indexes) => for i in indexes { comb.stop_at(edges[i]) }
    :halves(a, b) => {
      is_a_nearer = comb.first.range_along(a.bounds).0 <= comb.first.range_along(b.bounds).0
      (if is_a_nearer { a } else { b }).shorten(edges, edit comb)
      (if is_a_nearer { b } else { a }).shorten(edges, edit comb)
    }
  }
}

// These two do the work of `Ray.earliest_crossing` and `Ray.crossing` for all of the rays at once.
// They use `&` for `and`, since a branch would stop that.

inline fn Comb.reaches(self, bounds: Bounds) -> Bool {
  ((left, right), (near, far)) = (@first.range_right(bounds), @first.range_along(bounds))
  var count = 0
  for i in 0..rays_per_comb {
    is_in_line = (left <= @right[i]) & (@right[i] < right)
    count += Int(is_in_line & (@along[i] <= far) & (near < @along[i] + @open[i]))
  }

  count > 0
}

inline fn Comb.stop_at(edit self, edge: Edge) {
  (a_right, b_right) = (@first.metres_right(edge.from), @first.metres_right(edge.to))
  var count = 0
  for right in @right { count += Int((a_right > right) != (b_right > right)) }
  if count == 0 { return }

  a_along = @first.metres_along(edge.from)
  slope = (@first.metres_along(edge.to) - a_along) / (b_right - a_right)
  for i in 0..rays_per_comb {
    metres = a_along + slope * (@right[i] - a_right) - @along[i]
    crosses = ((a_right > @right[i]) != (b_right > @right[i])) & (metres >= 0.0)
    @open[i] = if crosses & (metres < @open[i]) { metres } else { @open[i] }
  }
}

fn Node.add_crossed(self, edges: [Edge], ray: Ray, edit found: List<Int>) {
  if ray.earliest_crossing(@bounds) == F64.infinity() { return }
  match @contents {
    :edges(indexes) => for i in indexes {
      if ray.crossing(edges[i].from, edges[i].to) is not none { found.push(i) }
    }
    :halves(a, b) => {
      a.add_crossed(edges, ray, edit found)
      b.add_crossed(edges, ray, edit found)
    }
  }
}

fn Node.is_within(self, edges: [Edge], metres: F64, point: Point) -> Bool {
  if point.metres_to_bounds(@bounds) > metres { return false }
  match @contents {
    :edges(indexes) => indexes.any(i => point.metres_to_edge(edges[i].from, edges[i].to) <= metres)
    :halves(a, b) => a.is_within(edges, metres, point) or b.is_within(edges, metres, point)
  }
}

fn Node.add_near(self, edges: [Edge], probe: Probe, edit found: List<Int>) {
  if not @bounds.overlaps(probe.bounds)
      or @strip.is_clear_of(probe.ends)
      or probe.strip.is_clear_of([@bounds, @bounds]) {
    return
  }

  match @contents {
    :edges(indexes) => for i in indexes {
      if edges[i].bounds().overlaps(probe.bounds) and not probe.strip.is_clear_of(edges[i].ends()) {
        found.push(i)
      }
    }
    :halves(a, b) => {
      a.add_near(edges, probe, edit found)
      b.add_near(edges, probe, edit found)
    }
  }
}
