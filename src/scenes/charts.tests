// The shapes of land that give shelter or are refused, and the routes that go past them.
import server/scenarios
import ../drawing { box, collection, in_degrees, islands, polygon, wall }
import ../main { with_server }
import ./files { forecast_of, one_route, row }
import ./steps { ask_calm, height_at, load, refusal_with, set_clock }

with scenarios

const joined_headlands = """
  [[0,0], [0.01,-0.01], [0.02,0], [0.01,0.01], [0.03,0.03], [0.04,0.02], [0.05,0.03], [0.04,0.04],
   [0,0]]
  """

const bay = """
  [[0,0], [0.01,0], [0.01,-0.02], [0.03,-0.02], [0.03,0], [0.04,0], [0.04,-0.04], [0,-0.04], [0,0]]
  """

// The route runs from west to east, 410 m south of a wall that's on the equator.
const west_end = "[-0.00314, -0.0037]"
const east_end = "[0.00314, -0.0037]"

const too_rough = "NONE a1 too rough, as of 9Jan 00:00"

// The forecast has just that row, and is issued at 05:00, which is also the server's time.
fn with_one_hour(land: Str, places: Str, only_row: Text, scenario: fn()) {
  with_server(land, places, forecast_of([only_row], "2040-01-09T05:00:00Z"), () => {
    set_clock("2040-01-09T05:00:00Z")
    scenario()
  })
}

// Starts the server in the bay, and returns what it logs as it refuses these rings in its place.
fn refusal_in_place_of_bay(rings: [Text]) -> Text {
  var log = ""
  weather = forecast_of([row(0, knots: 0, swell_metres: 3)])
  with_server(islands([bay]), one_route("[0.02, -0.018]"), weather, () => {
    expect height_at(0) == "2.24m"
    far_off = polygon([in_degrees(box(1.0, 1.0, 2.0, 2.0))])
    log = refusal_with("coast", collection([far_off, polygon(rings)]))
  })

  log
}

test "land that shelters as one polygon gives no shelter as ten small ones" {
  squares = List.filled_by(10, i => box(F64(i) / 1000.0, 0.0, F64(i + 1) / 1000.0, 0.001))
  bank = List.filled(1, box(0.0, 0.0, 0.01, 0.001))
  (land, height) = each((bank, "0.46m"), (squares, "3.00m"))
  swell = row(6, knots: 0, swell_metres: 3)
  with_one_hour(islands(land.map(in_degrees)), one_route("[0.005, -0.0005]"), swell, () => {
    expect height_at(6) == height
  })
}

test "two rocks don't shelter as one island" {
  rocks = [
    in_degrees(box(-0.001, 0.0001, 0.0, 0.0011)),
    in_degrees(box(0.01, 0.01, 0.0101, 0.0101)),
  ]
  apart = islands(rocks)
  weather = forecast_of([row(0, knots: 0, swell_metres: 4)])
  with_server(apart, one_route("[-0.0005, 0]"), weather, () => {
    expect height_at(0) == "4.00m"
    log = refusal_with("coast", collection([polygon(rocks)]))
    expect log.contains("features[0].geometry.coordinates[1]")
  })
}

test "a slanted line between two headlands isn't a sea wall" {
  weather = forecast_of([row(0, knots: 20, from: 135, swell_metres: 3, swell_from: 135)])
  with_server(islands([joined_headlands]), one_route("[0.02, 0.0201]"), weather, () => {
    expect ask_calm("R 2040-01-09T00:00Z 1h 20kn 4m")
      == "OK a1 1 calm, as of 9Jan 00:00\nS 3.73m nodata 9Jan 01:00"
  })
}

test "an outline that crosses itself stops the server from starting, and it says where" {
  swapped = bay.replace("[0.01,0]", "X").replace("[0.03,0]", "[0.01,0]").replace("X", "[0.03,0]")
  log = refusal_in_place_of_bay([swapped])
  expect log.contains("features[1].geometry.coordinates[0]")
  expect log.contains("crosses itself at [0.0200000, -0.0100000]")
}

test "an outline may touch itself at a corner, but not cross itself there" {
  touching = "[[0,0], [0.01,0.01], [0.02,0], [0.02,0.02], [0.01,0.01], [0,0.02], [0,0]]"
  crossing = "[[0,0], [0.01,0.01], [0.02,0.02], [0.02,0], [0.01,0.01], [0,0.02], [0,0]]"
  swell = row(6, knots: 0, swell_metres: 3)
  with_one_hour(islands([touching]), one_route("[-0.01, -0.01]"), swell, () => {
    expect height_at(6) == "2.54m"
    log = refusal_with("coast", islands([crossing]))
    expect log.contains("crosses itself at [0.0100000, 0.0100000]")
  })
}

test "a hole that crosses its outline stops the server from starting, and it says where" {
  log = refusal_in_place_of_bay([bay, in_degrees(box(0.005, -0.003, 0.035, -0.002))])
  expect log.contains("features[1].geometry.coordinates[1]")
  expect log.contains("crosses ring 0 at [0.0100000, -0.00")
    or log.contains("crosses ring 0 at [0.0300000, -0.00")
}

test "a hole that spans a bay from shore to shore stops the server from starting" {
  expect refusal_in_place_of_bay([bay, in_degrees(box(0.01, -0.003, 0.03, -0.002))])
    .contains("isn't a hole")
}

test "two holes may touch at a corner, but not cross" {
  rings = [in_degrees(box(0.0, 0.0, 0.02, 0.02)), in_degrees(box(0.002, 0.002, 0.01, 0.01))]
  touching = collection([polygon(rings + [in_degrees(box(0.01, 0.01, 0.015, 0.015))])])
  crossing = collection([polygon(rings + [in_degrees(box(0.005, 0.005, 0.015, 0.015))])])
  with_one_hour(touching, one_route("[-0.01, -0.01]"), row(6, knots: 0, swell_metres: 3), () => {
    expect height_at(6) == "2.54m"
    log = refusal_with("coast", crossing)
    expect log.contains("features[0].geometry.coordinates[2]")
    expect log.contains("crosses ring 1 at [0.0100000, 0.0050000]")
  })
}

test "a route that can't be taken stops the server from starting, and it says why" {
  (via, reason) = each(
    ("[0.005, -0.001], [0.005, 0.001]", "crosses land on leg 2"),
    ("[0.005, -0.000005]", "touches the shoreline"),
    ("[179, -1], [-179, -1]", "crosses the 180th meridian on leg 2"),
  )
  land = islands([in_degrees(box(0.0, 0.0, 0.01, 0.01))])
  with_one_hour(land, one_route("[0, -0.001]"), row(6, knots: 0), () => {
    log = refusal_with("places", one_route("[0, -0.001]", "[0.01, -0.001]", via))
    expect log.contains("ramps[0].routes[0]") and log.contains(reason)
  })
}

test "a route past one gap is put a little lower than it is with a waypoint opposite the gap" {
  (via, too_low, enough) = each(("", "1.9m", "1.91m"), ("[0, -0.0037]", "2.01m", "2.02m"))
  places = one_route(west_end, east_end, via)
  land = islands(wall(0.0, 0.002, gap: (-0.0004, 0.0004), reach: 1.0).map(in_degrees))
  with_one_hour(land, places, row(6, knots: 20), () => {
    expect ask_calm("R 2040-01-09T06:00Z 1h 20kn 1m {too_low}")
      == "NONE a1 too rough, as of 9Jan 05:00"
    expect ask_calm("R 2040-01-09T06:00Z 1h 20kn 1m {enough}")
      == "OK a1 1 calm, as of 9Jan 05:00\nS 0.12m nodata 9Jan 07:00"
  })
}

test "a route is judged by the sea that comes through two gaps in line" {
  near = wall(0.0, 0.001, gap: (-0.0002, 0.0002), reach: 1.0)
  far = wall(0.03, 0.032, gap: (-0.002, 0.002), reach: 1.0)
  land = islands((near + far).map(in_degrees))
  with_server(land, one_route(west_end, east_end), forecast_of([row(0, knots: 20)]), () => {
    expect ask_calm("R 2040-01-09T00:00Z 1h 20kn 1.25m") == too_rough
    expect ask_calm("R 2040-01-09T00:00Z 1h 20kn 1.7m")
      == "OK a1 1 calm, as of 9Jan 00:00\nS 0.12m nodata 9Jan 01:00"

    load([row(0, knots: 0, swell_metres: 4)], issued: "2040-01-09T00:00:00Z")
    expect ask_calm("R 2040-01-09T00:00Z 1h 20kn 0.85m") == too_rough
  })
}

test "a route is judged by the sea that comes down a channel" {
  land = islands(wall(0.0, 0.0045, gap: (-0.00025, 0.00025), reach: 1.0).map(in_degrees))
  with_server(land, one_route(west_end, east_end), forecast_of([row(0, knots: 20)]), () => {
    expect ask_calm("R 2040-01-09T00:00Z 1h 20kn 1.1m") == too_rough

    load([row(0, knots: 0, swell_metres: 4)], issued: "2040-01-09T00:00:00Z")
    expect ask_calm("R 2040-01-09T00:00Z 1h 20kn 0.8m") == too_rough
  })
}
