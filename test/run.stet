// Runs the built server on real sockets and files, at a realistic size: a ragged island of 100,000
// corners, 100 sites with 1,000 km of routes, 1,000 short routes from five more ramps, and 16 days
// of forecast, with a year of older hours kept before them.
import io
import tasks
import time
import ./server { Server }

const corner_count = 100_000
const site_count = 100
const slip_count = 5
const routes_per_slip = 200
const hour_count = 16 * 24
const kept_hour_count = 365 * 24
const client_count = 50
const longest_request = 512

// Returns the position that's `km` from the island's middle, at a bearing in radians.
fn position(km: F64, bearing: F64) -> Text {
  "[{147.0 + km * bearing.sin() / 81.3}, {-43.0 + km * bearing.cos() / 111.2}]"
}

// The shore is between 26 and 34 km from the middle.
fn coast() -> Text {
  corners = List.filled_by(corner_count + 1, i => {
    bearing = (360.0 * F64(i % corner_count) / F64(corner_count)).to_radians()
    bays = 3.0 * (23.0 * bearing).sin() + 0.9 * (211.0 * bearing).sin()
    position(30.0 + bays + 0.1 * (4001.0 * bearing).sin(), bearing)
  })

  geometry = "\{\"type\": \"Polygon\", \"coordinates\": [[{corners.join(",")}]]}"
  "\{\"features\": [\{\"geometry\": {geometry}}]}"
}

// A ramp off the north coast, with a route to each of the sites that have that name and a number.
fn ramp(name: Str, sites: Str, count: Size) -> Text {
  routes = List.filled_by(count, i => "\{\"to\": \"{sites}-{i}\", \"via\": []}")
  "\{\"name\": \"{name}\", \"at\": {position(36.0, 0.0)}, \"routes\": [{routes.join(",")}]}"
}

// The reefs are all where the ramps are, so they're quick to measure and every one of them ties.
fn places() -> Text {
  sites = List.filled_by(site_count, i => {
    "\{\"name\": \"Site-{i}\", \"at\": {position(36.0, 0.0115 * F64(i - site_count / 2))}}"
  })

  reefs = List.filled_by(routes_per_slip, i => {
    "\{\"name\": \"Reef-{i}\", \"at\": {position(36.0, 0.0)}}"
  })

  slips = List.filled_by(slip_count, i => ramp("Slip-{i}", "Reef", routes_per_slip))
  ramps = [ramp("North", "Site", site_count)] + slips
  "\{\"sites\": [{(sites + reefs).join(",")}], \"ramps\": [{ramps.join(",")}]}"
}

// The hours are counted from the start of 2099.
fn forecast(issued: Str, from: Int, count: Size, knots: Int) -> Text {
  first = time.parse("2099-01-01T00:00:00Z") else panic("that's a time")
  swells = List.filled_by(10, i => "\{\"from\": {160 + 4 * i}, \"metres\": 1}").join(",")
  hours = List.filled_by(count, i => {
    wind = "\{\"from\": 180, \"knots\": {knots}}"
    "\{\"time\": \"{first + 1h * (from + i)}\", \"wind\": {wind}, \"swells\": [{swells}]}"
  })

  "\{\"issued\": \"{issued}:00Z\", \"hours\": [{hours.join(",")}]}"
}

// Sends the largest CALM, which is for every hour and the longest reply.
fn ask_calm(server: Server, tag: Int) -> Text {
  request = "CALM {tag} North 2099-01-01T00:00Z {hour_count}h 20kn 3m 999b"
  server.ask(request.pad_end(longest_request))
}

fn check_ranking(reply: Str, tag: Int) {
  lines = reply.lines()
  heights = lines[1..].map(line => line.words().get(1) else panic("no height in {line}"))
  is_right = lines[0] == "OK {tag} {site_count} calm, as of 1Jan 00:00"
    and 960 < reply.size <= 999
    and heights.is_sorted()
    and lines[1..].all(line => line.ends_with("m nodata 17Jan 00:00"))
  if not is_right { panic("a wrong reply: {reply}") }
}

// Sends the largest WHEN, and returns how long it took. Every launch suits, and every calm lasts
// until the forecast ends.
fn time_search(server: Server, hours: Int) -> Duration {
  slips = List.filled_by(slip_count, i => "Slip-{i}").join(",")
  request = "WHEN w {slips} 2099-01-01T00:30Z 00:30 10d {hours}h 20kn 3m 999b"
  began = Clock.monotonic()
  reply = server.ask(request.pad_end(longest_request))
  took = Clock.monotonic() - began

  lines = reply.lines()
  is_right = lines[0] == "OK w YYYYYYYYYY, as of 1Jan 00:00"
    and lines.size == 11
    and List.filled_by(10, i => i + 1).all(day => {
      lines[day].starts_with("{day}Jan 00:30 Slip-0 Reef-0 ")
        and lines[day].ends_with("m nodata 17Jan 00:00")
    })

  if not is_right { panic("a wrong reply: {reply}") }
  took
}

// The shortest trip has the most launches, and one of half a day has the most hours among them.
fn check_searches(server: Server) {
  for hours in [1, 12] {
    // Other work on the machine can hold up any one try.
    took = min(time_search(server, hours), time_search(server, hours))
    Log.line("searched for {hours}h trips in {took}")
    if took >= 500ms { panic("the largest WHEN took {took}") }
  }
}

// The year is all kept, or there'd be a gap. It has expired, so it can still be too rough, but
// can't be calm.
fn check_kept_year(server: Server, expected: Str) {
  began = Clock.monotonic()
  reply = server.ask("CALM y Slip-0 2098-01-01T00:00Z {kept_hour_count + hour_count}h 20kn 3m")
  Log.line("judged a year in {Clock.monotonic() - began}")
  if reply != expected { panic("a wrong reply: {reply}") }
}

fn wait_for_reply(server: Server, heading: Str) {
  deadline = Clock.monotonic() + 60s
  while not ask_calm(server, 0).starts_with(heading) {
    if Clock.monotonic() > deadline { panic("the new forecast wasn't picked up") }
    _ = tasks.sleep(200ms)
  }
}

fn main() {
  io.save("coast", coast())
  io.save("places", places())
  io.save("forecast", forecast("2000-01-01T00:00", -kept_hour_count, kept_hour_count, knots: 10))

  began = Clock.monotonic()
  server = Server.start()
  server.wait_until_listening()
  Log.line("started in {Clock.monotonic() - began}")

  io.save("forecast", forecast("2099-01-01T00:00", 0, hour_count, knots: 10))
  wait_for_reply(server, "OK 0 {site_count} calm, as of 1Jan 00:00")
  ready = Clock.monotonic()
  for tag, reply in tasks.map_index(client_count, tag => ask_calm(server, tag)) {
    check_ranking(reply, tag)
  }

  Log.line("answered {client_count} in {Clock.monotonic() - ready}")
  check_searches(server)
  check_kept_year(server, "NONE y no forecast for 1Jan 00:00")

  // This amends only the last hour.
  io.save("forecast", forecast("2099-01-01T06:00", hour_count - 1, 1, knots: 30))
  wait_for_reply(server, "NONE 0 too rough, as of 1Jan 06:00")
  check_kept_year(server, "NONE y too rough, as of 1Jan 06:00")

  server.stop()
}
