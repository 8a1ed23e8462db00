// Runs the real main on a simulated network and clock. Each such test is a scene. Those of the
// server as a whole are here, and the rest are in scenes/, by subject.
import tasks
import server/scenarios { checkpoint, send_sigterm, wait, write_file }
import ./scenes/files {
  demo_coast, demo_forecast, demo_places, gale_warning, kelp_corner, morning, one_route,
}
import ./scenes/steps { ask }

with scenarios

pub const options: [Str] = [
  "--listen=127.0.0.1:8090", "--coast=coast", "--places=places", "--forecast=forecast",
]

pub fn with_server(
  land: [u8] = demo_coast,
  places: [u8] = demo_places,
  weather: [u8] = demo_forecast,
  scenario: fn(),
) {
  scenarios.run(
    main,
    settings: options,
    files: [("coast", land), ("places", places), ("forecast", weather)],
    scenario,
  )
}

test "a datagram that isn't a request gets no reply" {
  with_server(() => {
    expect ask("ERR a2 wind is like 20kn") == ""
    expect ask("CALM a1 {"x".repeat(max_datagram_size)}") == ""
  })
}

test "the server's own clock says when a period is over" {
  with_server(places: one_route(kelp_corner), () => {
    launch = "{Clock.now() - 58m}".first_bytes("2040-01-09T07:00".size)
    text = "CALM a1 R {launch}Z 1h 20kn 1m"
    expect ask(text).starts_with("NONE a1 no forecast")
    wait(3m)
    expect ask(text) == "ERR a1 that period is over"
  })
}

test "divers who ask together as the forecast changes each get an answer from just one issue" {
  with_server(places: one_route(kelp_corner), () => {
    write_file("forecast", gale_warning())
    replies = simulate(only: [], () => tasks.map_index(12, i => {
      wait(5s * (i / 3))
      ask("CALM d{i} R {morning} 20kn 0.7m", "diver-{i}")
    }))

    for i, text in replies {
      expect text == "OK d{i} 1 calm, as of 8Jan 17:00\nS 0.26m rough 9Jan 15:00"
        or text == "NONE d{i} too rough, as of 8Jan 23:00"
    }

    expect replies[0].starts_with("OK") and replies[11].starts_with("NONE")
  })
}

test "the server stops at once when it's told to" {
  with_server(() => {
    since = checkpoint()
    send_sigterm()
    expect since.exit_codes() == [0] and checkpoint().at - since.at < 1000
  })
}
