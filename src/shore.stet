// A shoreline's edges, in a tree of nested boxes, so that a ray visits only the few along its way.
import ./geo { Bounds, Point, Ray }

const edges_per_leaf = 8

pub data Edge { from: Point, to: Point }

pub type Shore { root: Node? }

type Node { bounds: Bounds, contents: Contents }
type Contents = edges(List<Edge>) | halves(Node, Node)

pub fn Shore.new(take edges: List<Edge>) -> Shore {
  Shore { root: if edges.is_empty() { none } else { Node(edit edges) } }
}

// Returns how many metres of open water lie along the ray, up to `reach`.
pub fn Shore.open_water(self, ray: Ray, reach: F64) -> F64 {
  if @root is some(root) { root.open_water(ray, reach) } else { reach }
}

pub fn Shore.is_within(self, metres: F64, point: Point) -> Bool {
  @root is some(root) and root.is_within(metres, point)
}

// A ray that starts inside a closed shore crosses it an odd number of times.
pub fn Shore.surrounds(self, point: Point) -> Bool {
  @root is some(root) and root.crossings(Ray(point, 0.0)) % 2 == 1
}

// Returns the edges less any stretch that's drawn there and back, which has no land behind it.
// Cutting a polygon into tiles leaves one wherever a tile's border passes through a bay.
pub fn without_doubled(take edges: List<Edge>) -> List<Edge> {
  edges.sort_by(Edge.line)
  var kept = List<Edge>()
  for on_one_line in edges.chunks_by(Edge.line) {
    // Going along the line, each end either starts or finishes a stretch that's drawn just once.
    ends = on_one_line.flat_map(edge => [edge.from, edge.to]).sorted_by(Point.coordinates)
    for i in 0..ends.size by 2 {
      if ends[i] != ends[i + 1] { kept.push(Edge { from: ends[i], to: ends[i + 1] }) }
    }
  }

  kept
}

// Returns two positions that name the edge's line. Rounding bends a slanted line at each corner, so
// slanted edges share one only if they have the same ends.
fn Edge.line(self) -> ((F64, F64), (F64, F64)) {
  if @from.latitude == @to.latitude { return ((0.0, @to.latitude), (1.0, @to.latitude)) }
  if @from.longitude == @to.longitude { return ((@to.longitude, 0.0), (@to.longitude, 1.0)) }
  (a, b) = (@from.coordinates(), @to.coordinates())
  if a < b { (a, b) } else { (b, a) }
}

fn Node.new(edit edges: [Edge]) -> Node {
  decreases edges.size

  bounds = Bounds.around(edges.flat_map(edge => [edge.from, edge.to]))
  if edges.size <= edges_per_leaf { return Node { bounds, contents: :edges(copy edges) } }

  (width, height) = bounds.extent()
  edges.sort_by(edge => if width > height { edge.from.longitude } else { edge.from.latitude })
  middle = edges.size / 2
  Node { bounds, contents: :halves(Node(edit edges[..middle]), Node(edit edges[middle..])) }
}

fn Node.open_water(self, ray: Ray, reach: F64) -> F64 {
  var nearest = reach
  match @contents {
    :edges(edges) => for edge in edges {
      if ray.crossing(edge.from, edge.to) is some(metres) { nearest = min(nearest, metres) }
    }
    :halves(a, b) => {
      // The nearer half goes first, since land there usually hides all of the other.
      to_a = ray.earliest_crossing(a.bounds)
      to_b = ray.earliest_crossing(b.bounds)
      near = if to_a <= to_b { a } else { b }
      far = if to_a <= to_b { b } else { a }
      if min(to_a, to_b) < nearest { nearest = near.open_water(ray, nearest) }
      if max(to_a, to_b) < nearest { nearest = far.open_water(ray, nearest) }
    }
  }

  nearest
}

fn Node.crossings(self, ray: Ray) -> Int {
  if ray.earliest_crossing(@bounds) == F64.infinity() { return 0 }
  match @contents {
    :edges(edges) => edges.count(edge => ray.crossing(edge.from, edge.to) is not none)
    :halves(a, b) => a.crossings(ray) + b.crossings(ray)
  }
}

fn Node.is_within(self, metres: F64, point: Point) -> Bool {
  if point.metres_to_bounds(@bounds) > metres { return false }
  match @contents {
    :edges(edges) => edges.any(edge => point.metres_to_edge(edge.from, edge.to) <= metres)
    :halves(a, b) => a.is_within(metres, point) or b.is_within(metres, point)
  }
}
