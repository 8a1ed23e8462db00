// Measures a boat route. In each direction, it's as open as the most open spot along it.
//
// Each leg is cut into steps, and the ends of every step are measured as a site is. A view through
// gaps in line can open and close within one step, so a step near shelter is cut again into parts.
// The spots between its parts are measured together, which is much quicker.
import ./coast { Coast }
import ./exposure { Exposure }
import ./forecast { Weather }
import ./geo { Point }
import ./shore { Parts }
import ./waves

const longest_step_metres = 100.0

// README.md promises that a route is at most 15% below any spot on it, but for gaps of under 3
// degrees. Heights go by the root of energy, so it needs 73% of the spot's energy. It can lose some
// in two ways, and the next two constants limit them. A step loses in one way or the other, not
// both, so each can change alone, so long as it leaves that 73%.

// A spot may fall within a part. But the nearest shelter is at least this many parts away, so the
// view shifts by under a degree in each, and a gap of 3 degrees keeps three of any four rays.
const parts_to_shelter = 60

// A step's spots are skipped if the route already has this percentage of the most energy that they
// could have.
const enough_energy_percent = 75

// A step is halved until the nearest shelter is this many steps away, or the route is too near it
// to be measured at all. That's how short it has to be for `most_parts` to be enough.
const steps_to_shelter = 4
const least_step_metres = exposure.min_clearance_metres / F64(steps_to_shelter)

// This doesn't compile if it's more than a comb has rays for. So to raise `parts_to_shelter`, also
// raise `steps_to_shelter`, or else `rays_per_comb` in shore.stet.
const most_parts: Parts = parts_to_shelter.ceil_div(steps_to_shelter)

// Why a boat can't take a route. Legs are counted from 1.
pub type Fault = crosses_meridian(Int) | crosses_land(Int) | touches_shoreline

// The rules for a route. Only claims use these.

spec fn covers(on_route: Exposure, point: Point, land: Coast) -> Bool {
  exposure.measure(land, point) is some(there) and on_route.is_as_open_as(there)
}

spec fn covers_leg(on_route: Exposure, from: Point, to: Point, land: Coast) -> Bool {
  not land.has_shore_between(from, to)
    and covers(on_route, from, land)
    and covers(on_route, to, land)
    and every point in points_along(from, to, land) { covers(on_route, point, land) }
}

pub spec fn covers_route(on_route: Exposure, waypoints: [Point], land: Coast) -> Bool {
  opaque

  every leg in 1..waypoints.size {
    covers_leg(on_route, waypoints[leg - 1], waypoints[leg], land)
  }
}

// The harm: in no weather is a point that a route covers rougher than the route is said to be.
pub proof fn route_is_never_calmer(on_route: Exposure, point: Point, land: Coast, hour: Weather) {
  claim if covers(on_route, point, land) {
    exposure.measure(land, point) is some(there)
      and waves.height(there, hour) <= waves.height(on_route, hour)
  }

  if covers(on_route, point, land) and exposure.measure(land, point) is some(there) {
    waves.shelter_never_raises_waves(on_route, there, hour)
  }
}

// The waypoints include the ramp and the site.
pub fn measure(waypoints: [Point], land: Coast) -> Exposure fails Fault {
  claim if succeeds { covers_route(result, waypoints, land) }

  ends = ends_of_steps(waypoints, land)
  at_ends = exposure.worst_of(ends.map(point => {
    exposure.measure(land, point) else fail Fault.touches_shoreline
  }))

  // The ends come first, since the more open the route already is, the more steps can be skipped.
  with_spots_in_steps(at_ends, ends, land)
}

// Returns the ends of each leg's steps, in order. A route that starts in the water and crosses no
// shore is in the water all the way.
fn ends_of_steps(waypoints: [Point], land: Coast) -> List<Point> fails Fault {
  claim if succeeds {
    every leg in 1..waypoints.size {
      not land.has_shore_between(waypoints[leg - 1], waypoints[leg])
        and points_along(waypoints[leg - 1], waypoints[leg], land) returns _
        and every point in points_along(waypoints[leg - 1], waypoints[leg], land) {
          any kept in result { identical(kept, point) }
        }
    }
  }

  var ends = List<Point>()
  for leg in 1..waypoints.size {
    (from, to) = (waypoints[leg - 1], waypoints[leg])
    if from.is_across_180th_meridian_from(to) { fail Fault.crosses_meridian(leg) }
    if land.has_shore_between(from, to) { fail Fault.crosses_land(leg) }
    ends.append(points_along(from, to, land))
  }

  ends
}

// Returns the ends of one leg's steps, in order and including its own.
fn points_along(from: Point, to: Point, land: Coast) -> List<Point> {
  claim result.size >= 2 and identical(result[0], from) and identical(result[result.size - 1], to)

  even = evenly_spaced(from, to)
  var between = points_within(from, even[1], land)
  for i in 2..even.size {
    between.append([even[i - 1]] + points_within(even[i - 1], even[i], land))
  }

  [from] + between + [to]
}

fn evenly_spaced(from: Point, to: Point) -> List<Point> {
  metres = from.most_metres_to(to)
  steps = (metres / longest_step_metres).ceil().to_int() else panic("a leg is finite")
  between = List.filled_by(max(steps - 1, 0), i => from.toward(to, F64(i + 1) / F64(steps)))
  [from] + between + [to]
}

// Returns the points that one step is divided at. There are none if it's far from shelter.
// allow(may-not-terminate): each call halves the step, down to `least_step_metres`.
fn points_within(from: Point, to: Point, land: Coast) -> List<Point> {
  if from.most_metres_to(to) <= least_step_metres
      or not has_shelter_within(F64(steps_to_shelter), from, to, land) {
    return []
  }

  middle = from.toward(to, 0.5)
  points_within(from, middle, land) + [middle] + points_within(middle, to, land)
}

// There's shelter within that many steps of this one's middle.
fn has_shelter_within(steps: F64, from: Point, to: Point, land: Coast) -> Bool {
  land.has_shelter_within(steps * from.most_metres_to(to), from.toward(to, 0.5))
}

fn with_spots_in_steps(route: Exposure, ends: [Point], land: Coast) -> Exposure {
  claim result.is_as_open_as(route)

  var worst = route
  for i in 1..ends.size {
    parts = parts_of_step(ends[i - 1], ends[i], land)
    if parts > 1 {
      worst = with_spots_between(worst, land, ends[i - 1], ends[i], parts)
    }
  }

  worst
}

fn parts_of_step(from: Point, to: Point, land: Coast) -> Parts {
  var parts: Parts = 1
  while parts < most_parts
      and has_shelter_within(F64(parts_to_shelter) / F64(parts), from, to, land) {
    parts = min(2 * parts, most_parts)
  }

  parts
}

// Returns a route's exposure once it has taken in the spots between one step's parts.
fn with_spots_between(
  route: Exposure,
  land: Coast,
  from: Point,
  to: Point,
  parts: Parts,
) -> Exposure {
  claim result.is_as_open_as(route)

  // Usually the route is open enough already, even for the longest ray from any spot at every
  // degree.
  by_degree = List.filled_by(360, degrees => land.open_water_along(from, to, parts, degrees))
  longest = by_degree.map(spots => spots.max() else panic("a comb has rays"))
  if has_enough_energy(route, exposure.from_open_water(longest)) { return route }

  var worst = route
  for spot in 1..parts {
    worst = exposure.worse(worst, exposure.from_open_water(by_degree.map(spots => spots[spot])))
  }

  worst
}

// Chop's energy grows no faster than its fetch, so this holds in any weather.
fn has_enough_energy(route: Exposure, spots: Exposure) -> Bool {
  every degrees in 0..360 {
    100 * route.fetches[degrees] >= enough_energy_percent * spots.fetches[degrees]
      and 100 * route.swell_shares[degrees] >= enough_energy_percent * spots.swell_shares[degrees]
  }
}
