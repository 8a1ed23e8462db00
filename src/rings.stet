// A polygon's rings as they're drawn, in one tree, so that edges that come close can be compared.
import ./shore { Edge, Shore }

// This is far more than any rounding error, and far less than a chart can show.
pub const touching_metres = 0.01

// `shore` has the edges of one ring after another, and `ring_of` has each edge's ring.
pub data Rings { shore: Shore, sizes: List<Size>, ring_of: List<Int> }

// The indexes of two edges that may touch.
pub data Pair { later: Int, earlier: Int }

// Each ring's edges are in order, and it ends where it starts.
pub fn Rings.new(edges: [List<Edge>]) -> Rings {
  Rings {
    shore: Shore(edges.flatten()),
    sizes: edges.map(ring => ring.size),
    ring_of: List.filled_by(edges.size, ring => List.filled(edges[ring].size, ring)).flatten(),
  }
}

// Pairs the edge with each earlier one that touches it, and perhaps with others.
pub fn Rings.pairs_for(self, later: Int) -> List<Pair> {
  @shore.edges_near(touching_metres, @shore.edges[later])
    .filter_map(earlier => if earlier < later { Pair { later, earlier } } else { none })
}

// Returns the later edge first.
pub fn Rings.edges_in(self, pair: Pair) -> (Edge, Edge) {
  (@shore.edges[pair.later], @shore.edges[pair.earlier])
}

// The edges follow one another around a ring.
pub fn Rings.are_neighbours(self, pair: Pair) -> Bool {
  (ring, apart) = (@ring_of[pair.later], pair.later - pair.earlier)
  ring == @ring_of[pair.earlier] and (apart == 1 or apart == @sizes[ring] - 1)
}
