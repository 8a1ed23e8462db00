// Starts the built server on charts that take a long time to measure, which no scene does.
import exec
import io
import math { tau }
import net
import random
import settings
import system
import tasks

const corner_count = 2_000_000

// An island with a line there and back from its first corner. A tenth of its shore has long, close
// teeth, whose boxes all overlap.
fn large_coast() -> Text {
  var rng = random.new(1)
  corners = List.filled_by(corner_count, i => {
    bearing = tau * F64(i) / F64(corner_count)
    reach = 0.3
      + if i % 500_000 < 50_000 { 0.02 * rng.float() } else { 0.01 * (211.0 * bearing).sin() }
    "[{5.0 + reach * bearing.sin()}, {reach * bearing.cos()}]"
  })

  ring = "[{corners.join(",")}, {corners[0]}, [5, 0.4], {corners[0]}]"
  "\{\"features\": [\{\"geometry\": \{\"type\": \"Polygon\", \"coordinates\": [{ring}]}}]}"
}

// Each ramp has a route of 111 km.
fn places(ramp_count: Size) -> Text {
  rest = `"at": [0, 0], "routes": [{"to": "S", "via": []}]`
  ramps = List.filled_by(ramp_count, i => "\{\"name\": \"R{i}\", {rest}}")
  "\{\"sites\": [\{\"name\": \"S\", \"at\": [0, 1]}], \"ramps\": [{ramps.join(",")}]}"
}

fn time_of(hour: Int) -> Text { "2099-01-01T{hour.zero_pad(2)}:00:00Z" }

// The file is issued at the only hour that it lists.
fn save_forecast(hour: Int) {
  row = "\"time\": \"{time_of(hour)}\", \"wind\": \{\"from\": 0, \"knots\": 0}, \"swells\": []"
  io.save("forecast", "\{\"issued\": \"{time_of(hour)}\", \"hours\": [\{{row}}]}")
}

fn ask(port: net.Port, request: Str) -> Text {
  :ok(socket) = Udp.connect("127.0.0.1", port) else panic("no socket")
  if Udp.write(socket, request) is not :sent { panic("the request wasn't sent") }
  var reply = List<u8>()
  if tasks.limit_waits(30s, () => Udp.receive(socket, edit reply, 2000)) is not :ok(_, _) {
    panic("no reply")
  }

  reply.utf8_lossy()
}

type Server { program: system.Setting, port: net.Port }

// Returns how long it took to listen, and its first reply.
fn Server.run(self, ramp_count: Size, meanwhile: concurrent fn()) -> (Duration, Text) {
  io.save("places", places(ramp_count))
  save_forecast(0)
  command = exec.any_program(@program, [
    "--listen=127.0.0.1:{@port}",
    "--coast=coast",
    "--places=places",
    "--forecast=forecast",
  ])

  began = Clock.monotonic()
  :started(child) = exec.start(command, exec.Start { output: :pipe, error: :inherit })
    else panic("the server didn't start")
  (took, _) = tasks.all(() => {
    if Exec.stream(child, :output)?.next() is none { panic("the server didn't start") }
    Clock.monotonic() - began
  }, meanwhile)

  reply = ask(@port, "CALM a R0 2099-01-01T00:00Z 3h 20kn 1m")
  if exec.stop(child, :term, 10s) is not :exited(0) { panic("the server didn't stop cleanly") }
  (took, reply)
}

fn amend_twice() {
  _ = tasks.sleep(1s)
  save_forecast(1) catch e { panic("{e}") }
  _ = tasks.sleep(10s)
  save_forecast(2) catch e { panic("{e}") }
}

// The server has to go on reading files while it measures.
fn check_amendments(server: Server) {
  io.save("coast", `{"features": []}`)

  // The start has to outlast the amendments, so each run says how many ramps the next one needs.
  var ramp_count = 20
  var took = server.run(ramp_count, () => {}).0
  for _ in 0..3 {
    ramp_count = ramp_count * 16_000 / took.ms()
    (this_time, reply) = server.run(ramp_count, amend_twice)
    took = this_time
    if took < 12s { continue }
    if reply == "OK a 1 calm, as of 1Jan 02:00\nS 0.00m nodata 1Jan 03:00" { return }
    panic("a wrong reply: {reply}")
  }

  panic("the server always started too soon")
}

fn check_large_coast(server: Server) {
  io.save("coast", large_coast())
  (took, _) = server.run(1, () => {})
  Log.line("loaded {corner_count} corners in {took}")
  if took >= 60s { panic("the large coast took {took}") }
}

fn main() {
  server = Server {
    program: Env.get("PROGRAM") else panic("PROGRAM isn't set"),
    port: settings.port("PORT") else panic("PORT isn't set"),
  }

  check_amendments(server)
  check_large_coast(server)
}
