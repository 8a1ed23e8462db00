// Runs the built server on real sockets and files, at a realistic size: a ragged island of 100,000
// corners, 100 sites with 1,000 km of routes, and 16 days of forecast.
import exec
import io
import net
import settings
import tasks
import time

const corner_count = 100_000
const site_count = 100
const hour_count = 16 * 24
const client_count = 50

// Returns the position that's `km` from the island's middle, at a bearing in radians.
fn position(km: F64, bearing: F64) -> Text {
  "[{147.0 + km * bearing.sin() / 81.3}, {-43.0 + km * bearing.cos() / 111.2}]"
}

// The shore is between 26 and 34 km from the middle.
fn coast() -> Text {
  corners = List.filled_by(corner_count + 1, i => {
    bearing = (360.0 * F64(i % corner_count) / F64(corner_count)).to_radians()
    bays = 3.0 * (23.0 * bearing).sin() + 0.9 * (211.0 * bearing).sin()
    position(30.0 + bays + 0.1 * (4001.0 * bearing).sin(), bearing)
  })

  geometry = "\{\"type\": \"Polygon\", \"coordinates\": [[{corners.join(",")}]]}"
  "\{\"features\": [\{\"geometry\": {geometry}}]}"
}

// The ramp and the sites are off the north coast.
fn places() -> Text {
  sites = List.filled_by(site_count, i => {
    "\{\"name\": \"Site-{i}\", \"at\": {position(36.0, 0.0115 * F64(i - site_count / 2))}}"
  })

  routes = List.filled_by(site_count, i => "\{\"to\": \"Site-{i}\", \"via\": []}")
  ramp = "\{\"name\": \"North\", \"at\": {position(36.0, 0.0)}, \"routes\": [{routes.join(",")}]}"
  "\{\"sites\": [{sites.join(",")}], \"ramps\": [{ramp}]}"
}

fn forecast(knots: Int) -> Text {
  first = time.parse("2099-01-01T00:00:00Z") else panic("that's a time")
  swells = List.filled_by(10, i => "\{\"from\": {160 + 4 * i}, \"metres\": 1}").join(",")
  hours = List.filled_by(hour_count, i => {
    wind = "\{\"from\": 180, \"knots\": {knots}}"
    "\{\"time\": \"{first + 1h * i}\", \"wind\": {wind}, \"swells\": [{swells}]}"
  })

  "\{\"issued\": \"{first}\", \"hours\": [{hours.join(",")}]}"
}

// Sends the largest request, which is for every hour and the longest reply.
fn ask(port: net.Port, tag: Int) -> Text {
  :ok(socket) = Udp.connect("127.0.0.1", port) else panic("no socket")
  request = "CALM {tag} North 2099-01-01T00:00Z {hour_count}h 20kn 3m 999b".pad_end(512)
  if Udp.write(socket, request) is not :sent { panic("the request wasn't sent") }
  var reply = List<u8>()
  if tasks.limit_waits(30s, () => Udp.receive(socket, edit reply, 2000)) is not :ok(_, _) {
    panic("no reply")
  }

  reply.utf8_lossy()
}

fn check_ranking(reply: Str, tag: Int) {
  lines = reply.lines()
  heights = lines[1..].map(line => line.words().get(1) else panic("no height in {line}"))
  is_right = lines[0] == "OK {tag} {site_count} calm, as of 1Jan 00:00"
    and 960 < reply.size <= 999
    and heights.is_sorted()
    and lines[1..].all(line => line.ends_with("m nodata 17Jan 00:00"))
  if not is_right { panic("a wrong reply: {reply}") }
}

fn main() {
  program = Env.get("PROGRAM") else panic("PROGRAM isn't set")
  port = settings.port("PORT") else panic("PORT isn't set")
  io.save("coast", coast())
  io.save("places", places())
  io.save("forecast", forecast(knots: 10))

  began = Clock.monotonic()
  command = exec.any_program(program, [
    "--listen=127.0.0.1:{port}",
    "--coast=coast",
    "--places=places",
    "--forecast=forecast",
  ])
  :started(server) = exec.start(command, exec.Start { output: :pipe, error: :inherit })
    else panic("the server didn't start")
  if Exec.stream(server, :output)?.next() is none { panic("the server didn't start") }
  ready = Clock.monotonic()

  for tag, reply in tasks.map_index(client_count, tag => ask(port, tag)) {
    check_ranking(reply, tag)
  }

  Log.line("started in {ready - began}, and answered {client_count} in {Clock.monotonic() - ready}")

  io.save("forecast", forecast(knots: 30))
  deadline = Clock.monotonic() + 60s
  while ask(port, 0) != "NONE 0 too rough, as of 1Jan 00:00" {
    if Clock.monotonic() > deadline { panic("the new forecast wasn't picked up") }
    _ = tasks.sleep(200ms)
  }

  if exec.stop(server, :term, 10s) is not :exited(0) { panic("the server didn't stop cleanly") }
}
