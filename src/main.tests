// These tests run the real main on a simulated network and clock.
import server/scenarios { checkpoint, send_sigterm, udp_connect_to, write_bytes }

with scenarios

fn with_server(scenario: fn()) {
  scenarios.run(main, settings: ["--listen", "127.0.0.1:8090"], scenario)
}

// Sends a datagram, and returns the reply, which is empty if none comes.
fn ask(text: Str, client: Str = "diver") -> Text {
  udp_connect_to(client, 8090)
  write_bytes(client, text, 1s).bytes().utf8_lossy()
}

test "a request is answered under its tag" {
  with_server(() => {
    expect ask("CALM a1 Southport 2040-01-09T07:00+11:00 6h 20kn 0.5m") == "NONE a1 no forecast"
    expect ask("CALM a2 Southport 2040-01-09T07:00+11:00 6h 20 0.5m") == "ERR a2 wind is like 20kn"
  })
}

test "a datagram that isn't a request gets no reply" {
  with_server(() => {
    expect ask("ERR a2 wind is like 20kn") == ""
    expect ask("CALM a1 {"x".repeat(max_datagram_size)}") == ""
  })
}

test "the server stops at once when it's told to" {
  with_server(() => {
    since = checkpoint()
    send_sigterm()
    expect since.exit_codes() == [0] and checkpoint().at - since.at < 1000
  })
}
