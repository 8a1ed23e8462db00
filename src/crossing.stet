// Finds where a polygon's rings cross. A ring that comes up to another and leaves on the side that
// it came from has only touched it, however far they ran together.
import ./geo { Point, Ray }
import ./outline { Outline }
import ./rings { Pair, Rings, touching_metres }
import ./shore { Edge }

// The rings are counted from 0, and `other_ring` is the same as `ring` or an earlier one.
pub data Crossing { at: Point, ring: Int, other_ring: Int }

// A ring's visit to a corner. Adding `step`, which is 1 or -1, to `position` goes on along it.
type Pass { ring: Int, position: Int, step: Int = 1 }

// Returns the place where two edges cross, if that's clear of their ends.
pub fn between_corners(rings: Rings, pair: Pair) -> Crossing? {
  if rings.are_neighbours(pair) { return none }  // Most pairs are, and they share an end.
  (a, b) = rings.edges_in(pair)
  fraction = try fraction_to_line(a, b)
  if fraction_to_line(b, a) is none or has_end_within(touching_metres, a, b) { return none }
  Crossing {
    at: a.from.toward(a.to, fraction),
    ring: rings.ring_of[pair.later],
    other_ring: rings.ring_of[pair.earlier],
  }
}

// The edges aren't neighbours, and yet have a point in common, allowing only for rounding.
pub fn meet(rings: Rings, pair: Pair) -> Bool {
  if rings.are_neighbours(pair) { return false }
  (a, b) = rings.edges_in(pair)
  (fraction_to_line(a, b) is not none and fraction_to_line(b, a) is not none)
    or has_end_within(0.000_001, a, b)
}

fn has_end_within(metres: F64, a: Edge, b: Edge) -> Bool {
  [a.from, a.to].any(end => end.metres_to_edge(b.from, b.to) <= metres)
    or [b.from, b.to].any(end => end.metres_to_edge(a.from, a.to) <= metres)
}

// Returns how far along the edge it passes from one side of the other's line to the other.
fn fraction_to_line(edge: Edge, other: Edge) -> F64? {
  line = Ray.through(other.from, other.to)
  (first, last) = (line.metres_right(edge.from), line.metres_right(edge.to))
  if first * last < 0.0 { first / (first - last) } else { none }
}

// Returns a corner at which rings cross, or begin a shared stretch that they leave on opposite
// sides. Welding has put a corner at every crossing that isn't a clear one.
pub fn at_corners(welded: Outline) -> Crossing? {
  // Nothing can be told from a stretch in which a ring turns back, so that could hide a crossing.
  first_crossing(welded)
    else first_crossing(Outline { ..welded, rings: welded.rings.map(without_spurs) })
}

// Returns the ring less each part that goes out and comes straight back.
fn without_spurs(ring: List<Int>) -> List<Int> {
  var kept = Deque<Int>()
  for corner in ring + ring.first_items(1) {
    if kept.get(kept.size - 2) == corner { _ = kept.pop_back() } else { kept.push_back(corner) }
  }

  // Both ends are now the ring's first corner, which may itself be on a spur.
  while kept.size > 3 and kept[1] == kept[kept.size - 2] {
    _ = kept.pop_front()
    _ = kept.pop_back()
  }

  _ = kept.pop_back()
  kept.map(corner => corner)
}

fn first_crossing(welded: Outline) -> Crossing? {
  var visits = List.filled(welded.corners.size, 0)
  for ring in welded.rings {
    for corner in ring { visits[corner] += 1 }
  }

  var passes = Map<Int, List<Pass>>()
  for ring, corners in welded.rings {
    for position, corner in corners {
      if visits[corner] == 1 { continue }
      pass = Pass { ring, position }
      edit earlier = passes.get_or_insert(corner, [])
      for other in earlier {
        if [1, -1].any(step => crosses(welded, pass, Pass { ..other, step })) {
          return Crossing { at: welded.corners[corner], ring, other_ring: other.ring }
        }
      }

      earlier.push(pass)
    }
  }

  none
}

// Returns the corner that's this many steps on from the pass's own.
fn Pass.corner(self, welded: Outline, steps: Int) -> Int {
  ring = welded.rings[@ring]
  ring[(@position + @step * steps).floor_mod(ring.size)]
}

// Both passes are at one corner. They cross if they arrive apart, and have changed sides by the
// time that they part again.
fn crosses(welded: Outline, a: Pass, b: Pass) -> Bool {
  (here, a_before, b_before) = (a.corner(welded, 0), a.corner(welded, -1), b.corner(welded, -1))
  if a_before == b_before { return false }

  var shared = 0
  loop {
    if [a, b].any(pass => pass.corner(welded, shared - 1) == pass.corner(welded, shared + 1)) {
      return false
    }

    if a.corner(welded, shared + 1) != b.corner(welded, shared + 1) { break }
    shared += 1
  }

  (a_after, b_after) = (a.corner(welded, shared + 1), b.corner(welded, shared + 1))

  // They share a stretch that's behind one of them, so it's judged from its end, or in reverse.
  if shared == 0 and (a_before == b_after or b_before == a_after) { return false }

  arrives_on_right = is_on_right(welded, a_before, here, a.corner(welded, 1), b_before)
  leaves_on_right =
    is_on_right(welded, a.corner(welded, shared - 1), a.corner(welded, shared), a_after, b_after)
  arrives_on_right != leaves_on_right
}

// The line from `here` to `other` is on the right of the way from `before` through `here` to
// `after`.
fn is_on_right(welded: Outline, before: Int, here: Int, after: Int, other: Int) -> Bool {
  point = welded.corners[here]
  back = point.degrees_to(welded.corners[before])
  ahead = point.degrees_to(welded.corners[after])
  aside = point.degrees_to(welded.corners[other])
  (ahead < aside < back) or (aside < back < ahead) or (back < ahead < aside)
}
