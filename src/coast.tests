import random
import ./drawing {
  Corners, Frame, box, coast_of, collection, draw_frame, feature, in_km, km, polygon, position,
  ring_of,
}
import ./survey { Spot, Survey }

test "open water ends at the first land in each direction" {
  land = coast_of([in_km(box(5.0, -1.0, 6.0, 1.0)), in_km(box(2.0, -1.0, 3.0, 1.0))])
  expect land.open_water(km(0.0, 0.0), 90).round() == 2000.0
  expect land.open_water(km(0.0, 0.0), 70).round() == 2128.0
  expect land.open_water(km(4.5, 0.0), 270).round() == 1500.0
  expect land.open_water(km(0.0, 0.0), each(0, 60, 180, 270)) == 500_000.0
}

test "a small rock is in a boat's way, but gives no shelter" {
  land = coast_of([in_km(box(0.01, -0.09, 0.1, 0.09))])
  expect land.open_water(km(0.0, 0.0), 90) == 500_000.0
  expect land.has_shore_between(km(0.0, 0.0), km(1.0, 0.0))
  expect land.is_land(km(0.05, 0.0))
}

test "land gives shelter once it's 200 m across, either way" {
  long = each(0.199, 0.201)
  (width, height) = each((long, 0.05), (0.05, long))
  land = coast_of([in_km(box(1.0, -0.01, 1.0 + width, height - 0.01))])
  expect land.open_water(km(0.0, 0.0), 90).round() == if long > 0.2 { 1000.0 } else { 500_000.0 }
}

test "a line that stops short of the shore, or passes it, doesn't cross it" {
  land = coast_of([in_km(box(2.0, -1.0, 3.0, 1.0))])
  expect not land.has_shore_between(km(0.0, 0.0), each(km(1.99, 0.0), km(4.0, 2.1), km(0.0, 0.0)))
  expect land.has_shore_between(km(0.0, 0.0), each(km(2.01, 0.0), km(4.0, 1.9)))
}

test "a line that touches the shore meets it, and one that's 5 cm clear doesn't" {
  land = coast_of([in_km(box(2.0, -1.0, 3.0, 1.0))])
  gap = each(0.0, 0.00005)
  (a, b) = each(
    (km(0.0, 0.3), km(2.0 - gap, 0.0)),
    (km(0.0, 1.0 + gap), km(5.0, 1.0 + gap)),
    (km(1.0, gap), km(3.0, 2.0 + gap)),
    (km(3.0 + gap, 0.0), km(3.0 + gap, 0.0)),
  )
  expect land.has_shore_between(a, b) == (gap == 0.0)
  expect land.has_shore_between(b, a) == (gap == 0.0)
}

test "a lagoon is water, and where two polygons overlap is land" {
  atoll = "[{in_km(box(0.0, 0.0, 9.0, 9.0))}, {in_km(box(1.0, 1.0, 3.0, 3.0))}]"
  tile = "[{in_km(box(8.0, 0.0, 12.0, 9.0))}]"
  land = parse(collection([feature("MultiPolygon", "[{atoll}, {tile}]")]))
  expect land.is_land(each(km(0.5, 2.0), km(2.0, 0.5), km(8.5, 4.0), km(11.0, 4.0)))
  expect not land.is_land(each(km(2.0, 2.0), km(4.0, -1.0), km(4.0, 10.0), km(13.0, 4.0)))
}

test "a drawn polygon is refused just if a later ring strays outside its first, or crosses one" (
  seed: u32,
) {
  var rng = random.new(seed)
  drawn = survey.draw(edit rng)
  outer = drawn.islands[0].rings[0]
  alone = Survey { ..drawn, islands: [survey.Island { rings: [outer] }] }

  // Most corners are on the land or its shore, so that one stray corner often decides.
  spots = List.filled_by(100, _ => survey.draw_spot(edit rng))
  ashore = outer + spots.filter(spot => not alone.is_water(spot))
  rings = [outer] + List.filled_by(1 + rng.below(3), _ => {
    corners = List.filled_by(3, _ => {
      if rng.below(8) == 0 { survey.draw_spot(edit rng) } else { ashore[rng.below(ashore.size)] }
    })

    corners + [corners[0]]
  })

  island = survey.Island { rings }
  whole = Survey { ..drawn, islands: [island] }
  if rings.find_where(ring => ring.any(corner => alone.is_water(corner))) is some(stray) {
    expect whole.coast() fails json.Error(e)
      and (e.path == "features[0].geometry.coordinates[{stray}]" or "{e}".contains("crosses"))
  } else if island.is_tangled() == true {
    expect whole.coast() fails json.Error { .. }
  } else if island.is_tangled() == false {
    expect whole.coast() succeeds
  }
}

test "a hole may be 9 mm outside its polygon on any side, but not 11 mm" {
  (side, over) = (each(0..4), each(0.0, 0.000009, 0.000011))
  edges = List.filled_by(4, i => if i == side { 1.0 + over } else { 0.5 })
  hole = in_km(box(-edges[0], -edges[1], edges[2], edges[3]))
  polygons = "[[{in_km(box(5.0, 5.0, 6.0, 6.0))}], [{in_km(box(-1.0, -1.0, 1.0, 1.0))}, {hole}]]"
  file = collection([feature("MultiPolygon", polygons)])
  if over < 0.00001 {
    expect parse(file) succeeds
  } else {
    expect parse(file) fails json.Error { path: "features[0].geometry.coordinates[1][1]", .. }
  }
}

test "a file that doesn't say which side is land is refused" {
  corners = "{position(0.0, 0.0)}, {position(1.0, 0.0)}, {position(1.0, 1.0)}, {position(0.0, 1.0)}"
  broken = each(
    feature("LineString", "[{corners}]"),
    feature("Polygon", "[[{corners}]]"),
    feature("Polygon", "[]"),
    feature("Polygon", "[[[-43, 147], [-43, 148], [-44, 148], [-43, 147]]]"),
  )
  expect parse(collection([broken])) fails json.Error { .. }
}

test "an island across the 180th meridian isn't taken for a belt around the world" {
  uncut = "[[[179.9, -16.8], [-179.9, -16.8], [-179.9, -16.7], [179.9, -16.7], [179.9, -16.8]]]"
  expect parse(collection([feature("Polygon", uncut)])) fails json.Error {
    path: "features[0].geometry.coordinates[0]",
    ..,
  }
}

test "an island that's cut in two at the 180th meridian is accepted, and so is Antarctica" {
  west = "[[179.9, -16.8], [180, -16.8], [180, -16.7], [179.9, -16.7], [179.9, -16.8]]"
  east = "[[-180, -16.8], [-179.9, -16.8], [-179.9, -16.7], [-180, -16.7], [-180, -16.8]]"
  inland = each(-90, -85)
  antarctica = "[[-180, -78], [0, -70], [180, -78], [180, {inland}], [-180, {inland}], [-180, -78]]"
  land = coast_of([west, east, antarctica])
  expect land.is_land(Point { longitude: each(179.95, -179.95), latitude: -16.75 })
  expect land.is_land(Point { longitude: 0.0, latitude: -75.0 })
  expect not land.is_land(Point { longitude: 179.0, latitude: -16.75 })
}

// A file's longitudes start again at -180 degrees once they pass 180.
fn wrapped_position(drawn: Survey, spot: Spot) -> Text {
  Point { longitude, latitude } = drawn.point(F64(spot.x), F64(spot.y))
  "[{if longitude > 180.0 { longitude - 360.0 } else { longitude }}, {latitude}]"
}

test "a coast by the 180th meridian has no land but what's drawn, or else is refused" (seed: u32) {
  var rng = random.new(seed)
  origin = Point { longitude: 179.98 + 0.04 * rng.float(), latitude: 140.0 * rng.float() - 70.0 }
  drawn = Survey { ..survey.draw(edit rng), origin }
  rings = drawn.islands[0].rings.map(ring => ring.map(spot => wrapped_position(drawn, spot)))
  file = collection([polygon(rings.map(ring => "[{ring.join(", ")}]"))])
  land = parse(file) catch _ {
    expect file.contains("[179.") and file.contains("[-179.")
    return
  }

  far_off = Point { longitude: 340.0 * rng.float() - 170.0, latitude: origin.latitude - 0.1 }
  expect land.open_water(far_off, 0) == 500_000.0
  expect not land.is_land(Point { ..far_off, latitude: origin.latitude })
}

// Cutting off both headlands of a bay leaves them in one ring, joined by a line there and back.
test "a line that has no land behind it gives no shelter" {
  corners = [(-9, 0), (9, 0), (9, 1), (2, 1), (2, 0), (-2, 0), (-2, 1), (-9, 1), (-9, 0)]
  land = coast_of(["[{corners.map(((x, y)) => position(F64(x), F64(y))).join(", ")}]"])
  expect land.open_water(km(0.0, -0.3), 0) == 500_000.0
  expect land.open_water(km(5.0, -0.3), 0).round() == 300.0
}

// Returns the part of a ring where `inside` isn't negative, by Sutherland and Hodgman's method.
// Its corners are in the survey's squares, and may be between the grid's lines.
fn clipped(ring: [Spot], inside: fn(Spot) -> F64) -> Corners {
  var kept = Corners()
  for i in 1..ring.size {
    (a, b) = (ring[i - 1], ring[i])
    if inside(a) >= 0.0 { kept.push((F64(a.x), F64(a.y))) }
    if inside(a) * inside(b) < 0.0 {
      (near, whole) = (inside(a), inside(a) - inside(b))
      x = (F64(a.x) * whole + F64(b.x - a.x) * near) / whole
      y = (F64(a.y) * whole + F64(b.y - a.y) * near) / whole
      kept.push((x, y))
    }
  }

  kept
}

fn tile(drawn: Survey, inside: fn(Spot) -> F64) -> List<Text> {
  drawn.islands.filter_map(island => {
    pieces = island.rings.map(ring => clipped(ring, inside)).filter(piece => piece.size >= 3)
    rings = pieces.map(piece => ring_of(piece, (x, y) => drawn.point(x, y)))
    if rings.is_empty() { none } else { polygon(rings) }
  })
}

test "cutting a drawn coast into tiles changes nobody's open water" (seed: u32, is_slanted: Bool) {
  var rng = random.new(seed)

  // The squares are large, so that no piece is too small to give shelter. A slanted border can
  // cut off as little as a twentieth of one.
  square_metres = if is_slanted { 5000.0 } else { 1000.0 }
  drawn = Survey { ..survey.draw(edit rng), origin: km(0.0, 0.0), square_metres }
  corner = drawn.draw_corner(edit rng)
  (east, north) = if is_slanted {
    (1 + rng.below(5), rng.below(11) - 5)
  } else {
    [(1, 0), (0, 1)][rng.below(2)]
  }

  shift = 0.5 * F64(rng.below(5) - 2)
  tiles = [1.0, -1.0].flat_map(side => {
    tile(
      drawn,
      spot => side * (F64(east * (spot.x - corner.x) + north * (spot.y - corner.y)) - shift),
    )
  })

  (whole, cut) = (drawn.coast(), parse(collection(tiles)))
  for spot in List.filled_by(4, _ => survey.draw_spot(edit rng)) {
    point = drawn.point(F64(spot.x) + 0.4567, F64(spot.y) + 0.1234)
    expect cut.is_land(point) == whole.is_land(point)
    if whole.is_land(point) { continue }
    for degrees in 0..360 {
      expect (cut.open_water(point, degrees) - whole.open_water(point, degrees)).abs() < 0.01
    }
  }
}

// Returns corners between two distances along the line, each up to `wobble` to either side of
// `right`. There may be none, or one every few millimetres.
fn draw_way(edit rng: random.Rng, from: F64, to: F64, right: F64, wobble: F64) -> Corners {
  stretch = [1.0, 1.0, 0.001, 0.0001][rng.below(4)]
  fractions = List.filled_by([0, 1, 5, 60][rng.below(4)], _ => 0.5 + stretch * (rng.float() - 0.5))
  fractions.sorted().map(fraction => {
    (from + fraction * (to - from), right + wobble * (2.0 * rng.float() - 1.0))
  })
}

const first_headland: Corners = [(-1000.0, 0.0), (-500.0, 700.0), (0.0, 0.0)]
const second_headland: Corners = [(3000.0, 0.0), (3500.0, 700.0), (4000.0, 0.0)]

test "a line between two headlands blocks a route, and changes nobody's open water" (seed: u32) {
  var rng = random.new(seed)
  frame = draw_frame(edit rng)
  wobble = [0.0, 0.001, 0.0045][rng.below(3)]
  out = draw_way(edit rng, 0.0, 3000.0, 0.0, wobble)
  back = draw_way(edit rng, 3000.0, 0.0, 0.0, wobble)
  joined = coast_of([frame.ring(first_headland + out + second_headland + back)])
  apart = coast_of([frame.ring(first_headland), frame.ring(second_headland)])

  along = 1500.0 + [0.0, 2900.0][rng.below(2)] * (rng.float() - 0.5)
  point = frame.point(along, [-30.0, -0.1, 0.1, 30.0][rng.below(4)])
  expect joined.has_shore_between(frame.point(along, -5.0), frame.point(along, 5.0))
  for degrees in 0..360 {
    (found, right) = (joined.open_water(point, degrees), apart.open_water(point, degrees))
    expect (found - right).abs() < 0.01 * right
  }
}

test "a spit shelters where it's 3 cm thick, and not where it's under 8 mm" (seed: u32) {
  var rng = random.new(seed)
  frame = draw_frame(edit rng)

  // It tapers to a point, 3 km from its root.
  root = 0.035 * F64(30).pow(rng.float())
  spit = draw_way(edit rng, 0.0, 3000.0, 0.0, 0.0) + [(3000.0, 0.0), (0.0, -root)]
  land = coast_of([frame.ring(first_headland + spit)])

  across = (frame.degrees + 90.0).round().to_int() else panic("it's finite")
  (thin, thick) = (0.008 * rng.float(), 0.03 + (root - 0.031) * rng.float())
  expect land.open_water(frame.point(3000.0 * (1.0 - thin / root), -5.0), across) == 500_000.0
  expect land.open_water(frame.point(3000.0 * (1.0 - thick / root), -5.0), across) < 5.1
}

test "a strip 3 cm thick between two headlands shelters, with corners of any spacing" (seed: u32) {
  var rng = random.new(seed)
  frame = draw_frame(edit rng)
  out = draw_way(edit rng, 0.0, 3000.0, 0.0, 0.0)
  back = [(3000.0, -0.03)] + draw_way(edit rng, 3000.0, 0.0, -0.03, 0.0) + [(0.0, -0.03)]
  land = coast_of([frame.ring(first_headland + out + second_headland + back)])
  across = (frame.degrees + 90.0).round().to_int() else panic("it's finite")
  for along in [1500.0, 10.0 + 2980.0 * rng.float()] {
    expect land.open_water(frame.point(along, -5.0), across) < 5.1
  }
}

// The grid is so small that rings often share corners and stretches, and cross at them.
fn draw_scrawl(edit rng: random.Rng) -> survey.Island {
  var rings = List.filled_by(1 + rng.below(2), _ => {
    corners = List.filled_by(3 + rng.below(5), _ => Spot { x: rng.below(3), y: rng.below(4) })
    corners + [corners[0]]
  })

  // Half are holes in a box, which they may touch.
  outer = [(0, 0), (3, 0), (3, 3), (0, 3), (0, 0)].map(((x, y)) => Spot { x, y })
  if rng.below(2) == 0 { rings.insert(0, outer) }
  survey.Island { rings }
}

// The squares are 100 m across. Edges may get more corners, and every corner may be 3 mm out.
fn drawn_roughly(edit rng: random.Rng, frame: Frame, ring: [Spot]) -> Text {
  (most_extra, error) = ([0, 3, 40][rng.below(3)], [0.0, 0.003][rng.below(2)])
  var corners = Corners()
  for i in 1..ring.size {
    (a, b) = (ring[i - 1], ring[i])
    extra = List.filled_by(rng.below(most_extra + 1), _ => rng.float())
    for fraction in [0.0] + extra.sorted() {
      (off, angle) = (error * rng.float(), 7.0 * rng.float())
      corners.push(
        (
          100.0 * (F64(a.x) + fraction * F64(b.x - a.x)) + off * angle.sin(),
          100.0 * (F64(a.y) + fraction * F64(b.y - a.y)) + off * angle.cos(),
        )
      )
    }
  }

  frame.ring(corners)
}

test "rings are refused just if they cross, however they touch and whatever their slant" (
  seed: u32,
) {
  var rng = random.new(seed)
  for _ in 0..20 {
    (scrawl, frame) = (draw_scrawl(edit rng), draw_frame(edit rng))
    is_tangled = scrawl.is_tangled() else continue
    rings = scrawl.rings.map(ring => drawn_roughly(edit rng, frame, ring))
    file = collection([polygon(rings)])
    if is_tangled {
      expect parse(file) fails json.Error { .. }
    } else {
      expect parse(file) succeeds
    }
  }
}

test "a shore that never meets itself loads, however finely ragged it is" (seed: u32) {
  var rng = random.new(seed)
  (spacing, depth) = (0.002 + 0.02 * rng.float(), 0.01 * F64(100).pow(rng.float()))
  teeth = List.filled_by(200, i => (spacing * F64(i), depth * rng.float()))
  inland: Corners = [(300.0, -300.0), (300.0, -300.0), (-300.0, -300.0)]
  expect coast_of([draw_frame(edit rng).ring(teeth + inland)]) succeeds
}

test "a crossing is found among corners of any spacing, and at any angle" (seed: u32) {
  var rng = random.new(seed)
  frame = draw_frame(edit rng)

  // The two sides of a bow tie each have 100 corners around its knot.
  (spacing, slope) = (0.002 * F64(500).pow(rng.float()), 0.0001 * F64(10_000).pow(rng.float()))
  sides = [1.0, -1.0].map(side => {
    alongs = [-500.0] + List.filled_by(100, i => spacing * (F64(i - 50) + rng.float())) + [500.0]
    alongs.map(along => (along, side * slope * along))
  })

  expect coast_of([frame.ring(sides[0] + sides[1].reversed())]) fails json.Error(e)
    and frame.origin.metres_to(position_in("{e}")) < 0.05 + 0.02 / slope
}

fn position_in(message: Str) -> Point {
  position = message.cut_text("crosses itself at ").1 else panic("{message}")
  read_point(json.parse(position).root())
}
