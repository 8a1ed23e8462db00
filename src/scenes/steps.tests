// The steps that scenes share. They all go inside `with_server`.
import time
import server/scenarios {
  becomes_true, checkpoint, kill, move_clock, set_disk_fault, start, start_command, udp_connect_to,
  wait, write_bytes, write_file,
}
import ../main { options }
import ./files { forecast_of }

// Sends a datagram, and returns the reply, which is empty if none comes.
pub fn ask(text: Str, client: Str = "diver") -> Text {
  udp_connect_to(client, 8090)
  write_bytes(client, text, 1s).bytes().utf8_lossy()
}

// These two take the words after the tag, and pad the request so that it earns a long reply.
pub fn ask_calm(words: Str) -> Text { ask("CALM a1 {words}".pad_end(100)) }
pub fn ask_when(words: Str) -> Text { ask("WHEN w1 {words}".pad_end(100)) }

// Returns the height at S in that hour of 9 January 2040, or else the reply that gives none.
pub fn height_at(hour: Int) -> Text {
  reply = ask_calm("R 2040-01-09T{hour.zero_pad(2)}:00Z 1h 30kn 9m")
  reply.lines().get(1)?.words().get(1) else reply
}

pub fn set_clock(to: Str) {
  move_clock((time.parse(to) else panic("that's a time")) - Clock.now())
}

pub fn load(rows: [Text], issued: Str) {
  write_file("forecast", forecast_of(rows, issued))
  wait(15s)
}

// Restarts the server with that file replaced, and returns what it logs as it refuses to start.
pub fn refusal_with(file: Str, contents: Str) -> Text {
  kill()
  write_file(file, contents)
  since = checkpoint()
  start([])
  expect since.exit_codes() == [2]
  since.log_lines().join("\n")
}

// Restarts the server on that file, and holds up its start until `meanwhile` ends. Work takes no
// time here, so a slow disk stands in for a long coast.
pub fn start_slowly(first: [u8], meanwhile: fn()) {
  kill()
  write_file("forecast", first)
  set_disk_fault(:stalled("places"))
  since = checkpoint()
  _ = start_command(options.join(" "))
  meanwhile()
  set_disk_fault(:ok)
  expect becomes_true(1s, () => since.output().contains("listening"))
}
