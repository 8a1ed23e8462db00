// Starts the built server on charts that take a long time to measure, which no scene does.
import io
import math { tau }
import random
import tasks
import ./server { Server }

const corner_count = 2_000_000

// An island with a line there and back from its first corner. A tenth of its shore has long, close
// teeth, whose boxes all overlap.
fn large_coast() -> Text {
  var rng = random.new(1)
  corners = List.filled_by(corner_count, i => {
    bearing = tau * F64(i) / F64(corner_count)
    reach = 0.3
      + if i % 500_000 < 50_000 { 0.02 * rng.float() } else { 0.01 * (211.0 * bearing).sin() }
    "[{5.0 + reach * bearing.sin()}, {reach * bearing.cos()}]"
  })

  ring = "[{corners.join(",")}, {corners[0]}, [5, 0.4], {corners[0]}]"
  "\{\"features\": [\{\"geometry\": \{\"type\": \"Polygon\", \"coordinates\": [{ring}]}}]}"
}

// Each ramp has a route of 111 km.
fn places(ramp_count: Size) -> Text {
  rest = `"at": [0, 0], "routes": [{"to": "S", "via": []}]`
  ramps = List.filled_by(ramp_count, i => "\{\"name\": \"R{i}\", {rest}}")
  "\{\"sites\": [\{\"name\": \"S\", \"at\": [0, 1]}], \"ramps\": [{ramps.join(",")}]}"
}

fn time_of(hour: Int) -> Text { "2099-01-01T{hour.zero_pad(2)}:00:00Z" }

// The file is issued at the only hour that it lists.
fn save_forecast(hour: Int) {
  row = "\"time\": \"{time_of(hour)}\", \"wind\": \{\"from\": 0, \"knots\": 0}, \"swells\": []"
  io.save("forecast", "\{\"issued\": \"{time_of(hour)}\", \"hours\": [\{{row}}]}")
}

// Returns how long it took to listen, and its first reply.
fn time_start(ramp_count: Size, meanwhile: concurrent fn()) -> (Duration, Text) {
  io.save("places", places(ramp_count))
  save_forecast(0)

  began = Clock.monotonic()
  server = Server.start()
  (took, _) = tasks.all(() => {
    server.wait_until_listening()
    Clock.monotonic() - began
  }, meanwhile)

  reply = server.ask("CALM a R0 2099-01-01T00:00Z 3h 20kn 1m")
  server.stop()
  (took, reply)
}

fn amend_twice() {
  _ = tasks.sleep(1s)
  save_forecast(1) catch e { panic("{e}") }
  _ = tasks.sleep(10s)
  save_forecast(2) catch e { panic("{e}") }
}

// The server has to go on reading files while it measures.
fn check_amendments() {
  io.save("coast", `{"features": []}`)

  // The start has to outlast the amendments, so each run says how many ramps the next one needs.
  var ramp_count = 20
  var took = time_start(ramp_count, () => {}).0
  for _ in 0..3 {
    ramp_count = ramp_count * 16_000 / took.ms()
    (this_time, reply) = time_start(ramp_count, amend_twice)
    took = this_time
    if took < 12s { continue }
    if reply == "OK a 1 calm, as of 1Jan 02:00\nS 0.00m nodata 1Jan 03:00" { return }
    panic("a wrong reply: {reply}")
  }

  panic("the server always started too soon")
}

fn check_large_coast() {
  io.save("coast", large_coast())
  (took, _) = time_start(1, () => {})
  Log.line("loaded {corner_count} corners in {took}")
  if took >= 60s { panic("the large coast took {took}") }
}

fn main() {
  check_amendments()
  check_large_coast()
}
