// These tests run the real main on a simulated network and clock.
import tasks
import time
import server/scenarios {
  becomes_true, checkpoint, kill, move_clock, send_sigterm, set_disk_fault, start, start_command,
  udp_connect_to, wait, write_bytes, write_file,
}
import ./drawing { box, collection, in_degrees, islands, polygon, wall }
import ./units { Metres }

with scenarios

const demo_coast: [u8] = embed "../demo/coast.geojson"
const demo_places: [u8] = embed "../demo/places.json"
const demo_forecast: [u8] = embed "../demo/forecast.json"

const morning = "2040-01-09T07:00+11:00 5h"
const kelp_corner = "[146.976, -43.542]"

const options: [Str] = [
  "--listen=127.0.0.1:8090", "--coast=coast", "--places=places", "--forecast=forecast",
]

fn with_server(
  land: [u8] = demo_coast,
  places: [u8] = demo_places,
  weather: [u8] = demo_forecast,
  scenario: fn(),
) {
  scenarios.run(
    main,
    settings: options,
    files: [("coast", land), ("places", places), ("forecast", weather)],
    scenario,
  )
}

// Sends a datagram, and returns the reply, which is empty if none comes.
fn ask(text: Str, client: Str = "diver") -> Text {
  udp_connect_to(client, 8090)
  write_bytes(client, text, 1s).bytes().utf8_lossy()
}

test "a diver is told the calmest sites, and when each turns rough" {
  with_server(() => {
    expect ask("CALM a1 Southport {morning} 20kn 0.7m 1.2m") == """
      OK a1 2 calm, as of 8Jan 17:00
      Kelp-Corner 0.26m rough 9Jan 14:00
      Island-Lee 0.36m rough 9Jan 13:00
      """
  })
}

test "a site in an island's lee is left out if the crossing is too rough" {
  with_server(() => {
    reply = ask("CALM a1 Southport {morning} 20kn 0.7m")
    expect reply.contains("Kelp-Corner") and not reply.contains("Island-Lee")
  })
}

test "a diver who gets no site is told why" {
  with_server(() => {
    expect ask("CALM a1 Southport {morning} 10kn 2m") == "NONE a1 too rough, as of 8Jan 17:00"
    expect ask("CALM a2 Southport 2040-01-09T07:00+11:00 13h 99kn 9m")
      == "NONE a2 no forecast for 9Jan 19:00"
    expect ask("CALM a3 Southport {morning} 20 0.5m") == "ERR a3 wind is like 20kn"
    expect ask("CALM a4 Dover 2040-01-09T07:00+11:00 5h 20kn 1m") == "ERR a4 no such ramp"
    expect ask("CALM a5") == "ERR a5"
  })
}

test "the server's own clock says when a period is over" {
  with_server(places: one_route(kelp_corner), () => {
    launch = "{Clock.now() - 58m}".first_bytes("2040-01-09T07:00".size)
    text = "CALM a1 R {launch}Z 1h 20kn 1m"
    expect ask(text).starts_with("NONE a1 no forecast")
    wait(3m)
    expect ask(text) == "ERR a1 that period is over"
  })
}

test "a site on land stops the server from starting" {
  with_server(places: one_route(kelp_corner), () => {
    expect refusal_with("places", one_route("[146.8, -43.542]")).contains("is on land")
  })
}

test "a file with a mistake in it stops the server from starting" {
  with_server(() => {
    file = each("coast", "places", "forecast")
    expect refusal_with(file, "\{}").contains("--{file}")
  })
}

// The next issue of the demo's forecast, in which the wind is up by nine o'clock.
fn gale_warning() -> List<u8> {
  demo_forecast.replace("08T17:00", "08T23:00").replace(`"knots": 12`, `"knots": 35`)
}

test "a new forecast takes over without a restart" {
  with_server(() => {
    expect ask("CALM a1 Southport {morning} 20kn 0.7m")
      .starts_with("OK a1 1 calm, as of 8Jan 17:00")
    write_file("forecast", gale_warning())
    wait(15s)
    expect ask("CALM a2 Southport {morning} 20kn 0.7m") == "NONE a2 too rough, as of 8Jan 23:00"
  })
}

test "a forecast that arrives while the server is starting is used from the first reply" {
  with_server(places: one_route(kelp_corner), () => {
    start_slowly(demo_forecast, () => {
      wait(8s)
      write_file("forecast", gale_warning())
    })

    expect ask_calm("R {morning} 20kn 0.7m") == "NONE a1 too rough, as of 8Jan 23:00"
  })
}

test "a new forecast that lists no hours changes only the time of issue" {
  with_server(() => {
    write_file("forecast", `{"issued": "2040-01-08T12:00:00Z", "hours": []}`)
    wait(15s)
    expect ask("CALM a1 Southport {morning} 20kn 0.7m")
      == "OK a1 1 calm, as of 8Jan 23:00\nKelp-Corner 0.26m rough 9Jan 14:00"
  })
}

test "a damaged forecast is logged, and the last good one is used under its own date" {
  with_server(() => {
    since = checkpoint()
    write_file("forecast", gale_warning()[..500])
    wait(15s)
    expect since.was_logged("--forecast")
    expect ask("CALM a1 Southport {morning} 20kn 0.7m")
      .starts_with("OK a1 1 calm, as of 8Jan 17:00")

    write_file("forecast", gale_warning())
    wait(2m)
    expect ask("CALM a2 Southport {morning} 20kn 0.7m") == "NONE a2 too rough, as of 8Jan 23:00"
  })
}

test "divers who ask together as the forecast changes each get an answer from just one issue" {
  with_server(places: one_route(kelp_corner), () => {
    write_file("forecast", gale_warning())
    replies = simulate(only: [], () => tasks.map_index(12, i => {
      wait(5s * (i / 3))
      ask("CALM d{i} R {morning} 20kn 0.7m", "diver-{i}")
    }))

    for i, text in replies {
      expect text == "OK d{i} 1 calm, as of 8Jan 17:00\nS 0.26m rough 9Jan 15:00"
        or text == "NONE d{i} too rough, as of 8Jan 23:00"
    }

    expect replies[0].starts_with("OK") and replies[11].starts_with("NONE")
  })
}

test "a datagram that isn't a request gets no reply" {
  with_server(() => {
    expect ask("ERR a2 wind is like 20kn") == ""
    expect ask("CALM a1 {"x".repeat(max_datagram_size)}") == ""
  })
}

test "the server stops at once when it's told to" {
  with_server(() => {
    since = checkpoint()
    send_sigterm()
    expect since.exit_codes() == [0] and checkpoint().at - since.at < 1000
  })
}

// Returns a places file with a ramp R, and one route from it to a site S. Without `to`, they're in
// one spot, which is quick to measure.
fn one_route(from: Str = "[0, 0]", to: Str? = none, via: Str = "") -> Text {
  ramp = "\{\"name\": \"R\", \"at\": {from}, \"routes\": [\{\"to\": \"S\", \"via\": [{via}]}]}"
  "\{\"sites\": [\{\"name\": \"S\", \"at\": {to else from}}], \"ramps\": [{ramp}]}"
}

fn open_water() -> Text { islands([in_degrees(box(20.0, 20.0, 21.0, 21.0))]) }
fn islet() -> Text { islands([in_degrees(box(-0.001, 0.001, 0.001, 0.003))]) }
fn long_shore() -> Text { islands([in_degrees(box(-5.0, 0.001, 5.0, 1.0))]) }

// The hours go on past 23 into the days after.
fn row(
  hour: Int,
  knots: Int,
  from: Int = 0,
  swell_metres: Metres = 0,
  swell_from: Int = 0,
) -> Text {
  wind = "\{\"from\": {from}, \"knots\": {knots}}"
  swell = "\{\"from\": {swell_from}, \"metres\": {swell_metres}}"
  swells = if swell_metres == 0 { "[]" } else { "[{swell}]" }
  begins = "2040-01-{(9 + hour / 24).zero_pad(2)}T{(hour % 24).zero_pad(2)}:00:00Z"
  "\{\"time\": \"{begins}\", \"wind\": {wind}, \"swells\": {swells}}"
}

fn forecast_of(rows: [Text], issued: Str = "2040-01-09T00:00:00Z") -> Text {
  "\{\"issued\": \"{issued}\", \"hours\": [{rows.join(", ")}]}"
}

// These two take the words after the tag, and pad the request so that it earns a long reply.
fn ask_calm(words: Str) -> Text { ask("CALM a1 {words}".pad_end(100)) }
fn ask_when(words: Str) -> Text { ask("WHEN w1 {words}".pad_end(100)) }

// Returns the height at S in that hour of 9 January 2040, or else the reply that gives none.
fn height_at(hour: Int) -> Text {
  reply = ask_calm("R 2040-01-09T{hour.zero_pad(2)}:00Z 1h 30kn 9m")
  reply.lines().get(1)?.words().get(1) else reply
}

test "chop gets around an islet" {
  with_server(islet(), one_route(), forecast_of([row(0, knots: 25)]), () => {
    expect height_at(0) == "1.28m"
    expect ask_calm("R 2040-01-09T00:00Z 1h 30kn 0.5m") == "NONE a1 too rough, as of 9Jan 00:00"
    expect ask_calm("R 2040-01-09T00:00Z 1h 30kn 9m 0.5m") == "NONE a1 too rough, as of 9Jan 00:00"
  })
}

test "a long shore is a real lee" {
  with_server(long_shore(), one_route(), forecast_of([row(0, knots: 25)]), () => {
    expect height_at(0) == "0.08m"
  })
}

fn one_windy_hour() -> List<Text> { [row(0, knots: 25)] + List.filled_by(13, i => row(i + 1, 0)) }

test "chop dies down evenly over 12 hours" {
  with_server(open_water(), one_route(), forecast_of(one_windy_hour()), () => {
    expect [0, 1, 6, 11, 12].map(height_at) == ["4.11m", "3.77m", "2.06m", "0.35m", "0.00m"]
    expect ask_calm("R 2040-01-09T06:00Z 1h 30kn {each("2m 9m", "9m 2m")}")
      == "NONE a1 too rough, as of 9Jan 00:00"
  })
}

test "chop is left across hours that aren't listed, and combines with swell" {
  weather = forecast_of([row(0, knots: 25), row(6, knots: 5, swell_metres: 1)])
  with_server(open_water(), one_route(), weather, () => {
    expect ask_calm("R 2040-01-09T06:00Z 1h 30kn 9m")
      == "OK a1 1 calm, as of 9Jan 00:00\nS 2.29m nodata 9Jan 07:00"
  })
}

test "chop stays at a site after the wind turns offshore" {
  weather = forecast_of([row(0, knots: 25, from: 180), row(1, knots: 25, from: 0)])
  with_server(long_shore(), one_route(), weather, () => { expect height_at(1) == "3.77m" })
}

fn set_clock(to: Str) {
  move_clock((time.parse(to) else panic("that's a time")) - Clock.now())
}

test "a forecast expires after 48 hours by the server's clock, until a new one comes" {
  weather = forecast_of(one_windy_hour(), issued: "2040-01-07T00:00:00Z")
  with_server(open_water(), one_route(), weather, () => {
    set_clock("2040-01-09T00:00:00Z")
    expect ask_calm("R 2040-01-09T12:00Z 1h 30kn 9m").starts_with("OK a1 1 calm, as of 7Jan 00:00")

    set_clock("2040-01-09T00:01:00Z")
    for words in ["12:00Z 1h 30kn 9m", "00:00Z 1h 30kn 0.5m", "20:00Z 1h 30kn 9m"] {
      expect ask_calm("R 2040-01-09T{words}") == "NONE a1 forecast too old, as of 7Jan 00:00"
    }

    expect ask_calm("Dover 2040-01-09T12:00Z 1h 30kn 9m") == "ERR a1 no such ramp"
    expect ask_calm("R 2040-01-08T12:00Z 1h 30kn 9m") == "ERR a1 that period is over"

    // The old file still loads.
    kill()
    start([])
    expect ask_calm("R 2040-01-09T23:00+11:00 1h 30kn 9m")
      == "NONE a1 forecast too old, as of 7Jan 11:00"

    load(one_windy_hour(), issued: "2040-01-09T00:00:00Z")
    expect ask_calm("R 2040-01-09T12:00Z 1h 30kn 9m").starts_with("OK a1 1 calm, as of 9Jan 00:00")
  })
}

test "two rocks don't shelter as one island" {
  rocks = [
    in_degrees(box(-0.001, 0.0001, 0.0, 0.0011)),
    in_degrees(box(0.01, 0.01, 0.0101, 0.0101)),
  ]
  apart = islands(rocks)
  weather = forecast_of([row(0, knots: 0, swell_metres: 4)])
  with_server(apart, one_route("[-0.0005, 0]"), weather, () => {
    expect height_at(0) == "4.00m"
    log = refusal_with("coast", collection([polygon(rocks)]))
    expect log.contains("features[0].geometry.coordinates[1]")
  })
}

test "a diver is told when and where to launch" {
  (days, limits) = ("2040-01-09T06:00+11:00 18:00 2d", "20kn 0.7m 1.2m")
  with_server(() => {
    expect ask_when("Southport {days} 5h {limits}") == """
      OK w1 Y?, as of 8Jan 17:00
      9Jan 06:00 Southport Kelp-Corner 0.25m rough 9Jan 14:00
      """
    expect ask_when("Southport {days} 8h {limits}") == """
      OK w1 Y?, as of 8Jan 17:00
      9Jan 06:00 Southport Kelp-Corner 0.26m rough 9Jan 14:00
      """
    expect ask_when("Southport {days} 9h {limits}") == "NONE w1 N?, as of 8Jan 17:00"
    expect ask_when("Southport {days} 13h {limits}") == "ERR w1 hours don't fit the day"
    expect ask_when("Southport,Dover {days} 5h {limits}") == "ERR w1 no such ramp"
  })
}

fn four_days() -> Text {
  swells: List<Metres> = [0.9, 1.5, 0.4, 0.9]
  forecast_of(List.filled_by(96, hour => row(hour, knots: 0, swell_metres: swells[hour / 24])))
}

const five_days = "R 2040-01-09T06:00Z 18:00 5d 5h 20kn 1m"
const ninth = "\n9Jan 06:00 R S 0.90m rough 10Jan 00:00"
const eleventh = "\n11Jan 06:00 R S 0.40m nodata 13Jan 00:00"
const twelfth = "\n12Jan 06:00 R S 0.90m nodata 13Jan 00:00"

test "each day that suits has a line, and a short reply loses the roughest" {
  with_server(open_water(), one_route(), four_days(), () => {
    heading = "OK w1 YNYY?, as of 9Jan 00:00"
    expect ask_when(five_days) == "{heading}{ninth}{eleventh}{twelfth}"
    expect ask_when("{five_days} 120b") == "{heading}{ninth}{eleventh}"
    expect ask_when("{five_days} 90b") == "{heading}{eleventh}"

    // Without its padding, the request only earns 141 bytes.
    expect ask("WHEN w1 {five_days}") == "{heading}{ninth}{eleventh}"
  })
}

test "launches that are past by the server's clock are left out, and the forecast expires" {
  with_server(open_water(), one_route(), four_days(), () => {
    set_clock("2040-01-09T13:00:00Z")
    expect ask_when(five_days)
      == "OK w1 YNYY?, as of 9Jan 00:00{ninth.replace("06:00", "13:00")}{eleventh}{twelfth}"

    set_clock("2040-01-09T13:01:00Z")
    expect ask_when(five_days) == "OK w1 -NYY?, as of 9Jan 00:00{eleventh}{twelfth}"
    expect ask_when(five_days.replace("5d", "1d")) == "ERR w1 that period is over"

    set_clock("2040-01-11T00:01:00Z")
    expect ask_when(five_days) == "NONE w1 forecast too old, as of 9Jan 00:00"
    expect ask_when(five_days.replace("5d", "1d")) == "ERR w1 that period is over"
  })
}

test "a day can run past midnight" {
  with_server(open_water(), one_route(), four_days(), () => {
    expect ask_when("R 2040-01-10T22:30Z 03:30 1d 3h 20kn 1m")
      == "OK w1 Y, as of 9Jan 00:00\n11Jan 00:30 R S 0.40m nodata 13Jan 00:00"
    expect ask_when("R 2040-01-10T22:30Z 03:29 1d 3h 20kn 1m") == "NONE w1 N, as of 9Jan 00:00"
  })
}

test "a launch waits for the night's chop to die down, as long as the day allows" {
  weather = forecast_of(List.filled_by(24, hour => row(hour, if hour == 0 { 25 } else { 0 })))
  with_server(open_water(), one_route(), weather, () => {
    expect ask_when("R 2040-01-09T06:00Z 18:00 1d 3h 20kn 1.5m")
      == "OK w1 Y, as of 9Jan 00:00\n9Jan 12:00 R S 0.00m nodata 10Jan 00:00"
    expect ask_when("R 2040-01-09T06:00Z 12:00 1d 3h 20kn 1.5m")
      == "OK w1 Y, as of 9Jan 00:00\n9Jan 09:00 R S 1.03m nodata 10Jan 00:00"
    expect ask_when("R 2040-01-09T06:00Z 10:00 1d 3h 20kn 1.5m") == "NONE w1 N, as of 9Jan 00:00"
  })
}

const both_shores = """
  \{"sites": [\{"name": "Lee", "at": [0, 0]}, \{"name": "Top", "at": [0, 1.001]}],
   "ramps": [\{"name": "South", "at": [0, 0], "routes": [\{"to": "Lee", "via": []}]},
             \{"name": "North", "at": [0, 1.001], "routes": [\{"to": "Top", "via": []}]},
             \{"name": "Closed", "at": [0, 0], "routes": []}]}
  """

test "each day's ramp is the one in the lee" {
  weather = forecast_of(List.filled_by(72, hour => {
    row(hour, knots: if hour < 48 { 15 } else { 0 }, from: if hour < 24 { 0 } else { 180 })
  }))

  with_server(long_shore(), both_shores, weather, () => {
    days = "2040-01-09T12:00Z 18:00 3d 5h 20kn 0.5m 200b"
    expect ask_when("north,south {days}") == """
      OK w1 YYY, as of 9Jan 00:00
      9Jan 12:00 South Lee 0.05m rough 10Jan 00:00
      10Jan 12:00 North Top 0.05m nodata 12Jan 00:00
      11Jan 12:00 North Top 0.00m nodata 12Jan 00:00
      """
    expect ask_when("south {days}") == """
      OK w1 YNY, as of 9Jan 00:00
      9Jan 12:00 South Lee 0.05m rough 10Jan 00:00
      11Jan 12:00 South Lee 0.00m nodata 12Jan 00:00
      """
    expect ask_when("south,closed,dover {days}") == "ERR w1 no routes from that ramp"
  })
}

fn rough_day_with_a_gap() -> Text {
  hours = List.filled_by(24, hour => hour).filter(hour => hour != 17)
  forecast_of(hours.map(hour => row(hour, knots: 0, swell_metres: 1.5)))
}

test "a day isn't called rough if a launch touches an hour that has no forecast" {
  with_server(open_water(), one_route(), rough_day_with_a_gap(), () => {
    expect ask_when("R 2040-01-09T06:00Z 18:00 1d 5h 20kn 1m") == "NONE w1 ?, as of 9Jan 00:00"
    expect ask_when("R 2040-01-09T06:00Z 17:00 1d 5h 20kn 1m") == "NONE w1 N, as of 9Jan 00:00"
  })
}

test "a diver is told what's wrong with a search" {
  with_server(open_water(), one_route(), rough_day_with_a_gap(), () => {
    for days in ["11d", "0d"] {
      expect ask_when("R 2040-01-09T06:00Z 18:00 {days} 5h 20kn 1m") == "ERR w1 days are 1d to 10d"
    }

    expect ask_when("R 2040-01-09T06:00Z 24:00 1d 5h 20kn 1m") == "ERR w1 back by is like 18:00"
    for ramps in ["R,A,B,C,D,E", "R,"] {
      expect ask_when("{ramps} 2040-01-09T06:00Z 18:00 1d 5h 20kn 1m") == "ERR w1 ramps are 1 to 5"
    }

    expect ask_when("") == "ERR w1 want RAMPS START 18:00 3d 6h 20kn 0.5m"
    expect ask("WHEN".pad_end(100)) == ""
  })
}

fn load(rows: [Text], issued: Str) {
  write_file("forecast", forecast_of(rows, issued))
  wait(15s)
}

fn still_hours(from: Int, count: Size) -> List<Text> {
  List.filled_by(count, i => row(from + i, 0))
}

test "hours that updates leave out are kept, with their chop, until a restart" {
  (dawn, midday) = ("R 2040-01-09T06:00Z 1h 20kn", "R 2040-01-09T10:00Z 5h 20kn 1m")
  weather = forecast_of([row(0, knots: 25)] + still_hours(1, 23))
  with_server(open_water(), one_route(), weather, () => {
    load(still_hours(6, 6), issued: "2040-01-09T06:00:00Z")
    expect ask_calm("{dawn} 0.5m") == "NONE a1 too rough, as of 9Jan 06:00"
    expect ask_calm("{dawn} 3m") == "OK a1 1 calm, as of 9Jan 06:00\nS 2.06m nodata 10Jan 00:00"
    expect ask_calm(midday) == "OK a1 1 calm, as of 9Jan 06:00\nS 0.69m nodata 10Jan 00:00"
    expect ask_when("R 2040-01-09T06:00Z 18:00 2d 5h 20kn 1m")
      == "OK w1 Y?, as of 9Jan 06:00\n9Jan 12:00 R S 0.00m nodata 10Jan 00:00"

    amended = [row(15, knots: 0, swell_metres: 1.5), row(26, knots: 0)]
    load(amended, issued: "2040-01-09T07:00:00Z")
    with_swell = "OK a1 1 calm, as of 9Jan 07:00\nS 0.69m rough 9Jan 15:00"
    expect ask_calm(midday) == with_swell
    expect ask_calm("R 2040-01-09T23:00Z 4h 20kn 1m") == "NONE a1 no forecast for 10Jan 00:00"

    since = checkpoint()
    doubled = [row(12, knots: 40), row(13, knots: 0), row(13, knots: 0)]
    load(doubled, issued: "2040-01-09T08:00:00Z")
    expect since.was_logged("is listed twice") and ask_calm(midday) == with_swell

    load([row(0, knots: 0), row(15, knots: 0)], issued: "2040-01-09T09:00:00Z")
    expect ask_calm(midday) == "OK a1 1 calm, as of 9Jan 09:00\nS 0.00m nodata 10Jan 00:00"

    kill()
    write_file("forecast", forecast_of(still_hours(6, 6), issued: "2040-01-09T06:00:00Z"))
    start([])
    expect ask_calm("{dawn} 0.5m") == "OK a1 1 calm, as of 9Jan 06:00\nS 0.00m nodata 9Jan 12:00"
  })
}

test "chop carries from a new hour into kept ones" {
  with_server(open_water(), one_route(), forecast_of(still_hours(0, 14)), () => {
    load([row(0, knots: 25)], issued: "2040-01-09T01:00:00Z")
    expect [0, 1, 6, 11, 12].map(height_at) == ["4.11m", "3.77m", "2.06m", "0.35m", "0.00m"]
  })
}

test "an amendment doesn't renew the hours that it leaves out, and their chop outlasts them" {
  weather = forecast_of(one_windy_hour(), issued: "2040-01-07T00:00:00Z")
  with_server(open_water(), one_route(), weather, () => {
    set_clock("2040-01-09T00:01:00Z")
    load([row(6, knots: 0)], issued: "2040-01-09T00:00:00Z")
    expect ask_calm("R 2040-01-09T12:00Z 1h 30kn 9m") == "NONE a1 no forecast for 9Jan 12:00"
    expect ask_calm("R 2040-01-09T06:00Z 1h 30kn 9m")
      == "OK a1 1 calm, as of 9Jan 00:00\nS 2.06m nodata 9Jan 07:00"
    expect ask_when("R 2040-01-09T06:00Z 14:00 1d 2h 20kn 3m") == "NONE w1 ?, as of 9Jan 00:00"

    load(still_hours(7, 7), issued: "2040-01-09T00:01:00Z")
    expect ask_calm("R 2040-01-09T06:00Z 1h 30kn 9m")
      == "OK a1 1 calm, as of 9Jan 00:01\nS 2.06m nodata 9Jan 14:00"
  })
}

// The clock is at 05:00 on the day that the rows are for.
fn with_open_sea(rows: [Text], issued: Str, scenario: fn()) {
  with_server(open_water(), one_route(), forecast_of(rows, issued), () => {
    set_clock("2040-01-09T05:00:00Z")
    scenario()
  })
}

fn midday_gale() -> List<Text> { [row(10, knots: 40), row(11, knots: 40), row(12, knots: 40)] }

test "a late file doesn't erase a warning, but one with the same time of issue corrects it" {
  with_open_sea(still_hours(0, 24), "2040-01-08T22:00:00Z", () => {
    load(midday_gale(), issued: "2040-01-09T04:00:00Z")
    load(still_hours(0, 24), issued: "2040-01-08T22:00:00Z")
    expect ask_calm("R 2040-01-09T10:00Z 3h 20kn 1m") == "NONE a1 too rough, as of 9Jan 04:00"

    load(still_hours(10, 3), issued: "2040-01-09T04:00:00Z")
    expect ask_calm("R 2040-01-09T10:00Z 3h 20kn 1m")
      == "OK a1 1 calm, as of 9Jan 04:00\nS 0.00m nodata 10Jan 00:00"
  })
}

test "the log says how many of a file's hours were passed over, if any were" {
  with_open_sea(still_hours(0, 24), "2040-01-08T22:00:00Z", () => {
    since = checkpoint()
    load(midday_gale(), issued: "2040-01-09T04:00:00Z")
    expect not since.was_logged("passed over")

    load(still_hours(0, 24), issued: "2040-01-08T22:00:00Z")
    expect since.was_logged("3 hours were passed over")

    load(still_hours(12, 2), issued: "2040-01-08T22:00:00Z")
    expect since.was_logged("1 hour was passed over")
  })
}

test "an old file adds the hours that aren't held, and leaves the fresh ones fresh" {
  with_open_sea(still_hours(6, 6), "2040-01-09T04:00:00Z", () => {
    load([row(0, knots: 25), row(7, knots: 40)], issued: "2040-01-07T02:00:00Z")
    expect ask_calm("R 2040-01-09T06:00Z 2h 20kn 3m")
      == "OK a1 1 calm, as of 9Jan 04:00\nS 2.06m nodata 9Jan 12:00"
  })
}

test "a mistyped year doesn't lock out real forecasts" {
  with_open_sea(still_hours(0, 24), "2072-01-09T00:00:00Z", () => {
    load(midday_gale(), issued: "2040-01-09T04:00:00Z")
    expect ask_calm("R 2040-01-09T10:00Z 3h 20kn 1m") == "NONE a1 too rough, as of 9Jan 04:00"
  })
}

// Restarts the server on that file, and holds up its start until `meanwhile` ends. Work takes no
// time here, so a slow disk stands in for a long coast.
fn start_slowly(first: [u8], meanwhile: fn()) {
  kill()
  write_file("forecast", first)
  set_disk_fault(:stalled("places"))
  since = checkpoint()
  _ = start_command(options.join(" "))
  meanwhile()
  set_disk_fault(:ok)
  expect becomes_true(1s, () => since.output().contains("listening"))
}

test "an amendment that arrives during the start leaves the other hours as they were" {
  with_server(open_water(), one_route(), forecast_of([]), () => {
    start_slowly(forecast_of([row(0, knots: 25)] + still_hours(1, 23)), () => {
      wait(1s)
      write_file("forecast", forecast_of(still_hours(6, 6), issued: "2040-01-09T06:00:00Z"))
    })

    expect ask_calm("R 2040-01-09T06:00Z 1h 20kn 0.5m") == "NONE a1 too rough, as of 9Jan 06:00"
    expect ask_calm("R 2040-01-09T14:00Z 1h 20kn 1m")
      == "OK a1 1 calm, as of 9Jan 06:00\nS 0.00m nodata 10Jan 00:00"
  })
}

// A file that lists some of the first six hours, and is then left in place for a while. The disk
// can't stall for much longer in all, since a read gives up after 30 seconds.
data Arrival { is_listed: [Bool; 6], is_damaged: Bool, tenths_of_a_second: Pause }
type Pause = Int where 0 <= it < 30

// A file's number is both its hour of issue and its swell, so a reply shows where each came from.
fn numbered_file(number: Int, is_listed: [Bool]) -> Text {
  hours = List.filled_by(6, hour => hour).filter(hour => is_listed[hour])
  rows = hours.map(hour => row(hour, knots: 0, swell_metres: Metres.units(100 * number)))
  forecast_of(rows, issued: "2040-01-09T0{number}:00:00Z")
}

test "the first reply takes in every file from before and during the start" (
  at_first: [Bool; 6],
  arrivals: [Arrival; 3],
) {
  with_server(open_water(), one_route(), forecast_of([]), () => {
    start_slowly(numbered_file(1, at_first), () => {
      for i, arrival in arrivals {
        wait(if i == 0 { 100ms } else { 10s })
        file = numbered_file(i + 2, arrival.is_listed)
        write_file("forecast", if arrival.is_damaged { file[..20] } else { file[..] })
        wait(100ms * arrival.tenths_of_a_second)
      }
    })

    for hour in 0..6 {
      sender = arrivals.find_last_where(file => file.is_listed[hour] and not file.is_damaged)
      expect height_at(hour)
        == if sender is some(i) {
          "{i + 2}.00m"
        } else if at_first[hour] {
          "1.00m"
        } else {
          "NONE a1 no forecast for 9Jan 0{hour}:00"
        }
    }
  })
}

const joined_headlands = """
  [[0,0], [0.01,-0.01], [0.02,0], [0.01,0.01], [0.03,0.03], [0.04,0.02], [0.05,0.03], [0.04,0.04],
   [0,0]]
  """

test "a slanted line between two headlands isn't a sea wall" {
  weather = forecast_of([row(0, knots: 20, from: 135, swell_metres: 3, swell_from: 135)])
  with_server(islands([joined_headlands]), one_route("[0.02, 0.0201]"), weather, () => {
    expect ask_calm("R 2040-01-09T00:00Z 1h 20kn 4m")
      == "OK a1 1 calm, as of 9Jan 00:00\nS 3.73m nodata 9Jan 01:00"
  })
}

const bay = """
  [[0,0], [0.01,0], [0.01,-0.02], [0.03,-0.02], [0.03,0], [0.04,0], [0.04,-0.04], [0,-0.04], [0,0]]
  """

// Starts the server in the bay, and returns what it logs as it refuses these rings in its place.
fn refusal_in_place_of_bay(rings: [Text]) -> Text {
  var log = ""
  weather = forecast_of([row(0, knots: 0, swell_metres: 3)])
  with_server(islands([bay]), one_route("[0.02, -0.018]"), weather, () => {
    expect height_at(0) == "2.24m"
    far_off = polygon([in_degrees(box(1.0, 1.0, 2.0, 2.0))])
    log = refusal_with("coast", collection([far_off, polygon(rings)]))
  })

  log
}

test "an outline that crosses itself stops the server from starting, and it says where" {
  swapped = bay.replace("[0.01,0]", "X").replace("[0.03,0]", "[0.01,0]").replace("X", "[0.03,0]")
  log = refusal_in_place_of_bay([swapped])
  expect log.contains("features[1].geometry.coordinates[0]")
  expect log.contains("crosses itself at [0.0200000, -0.0100000]")
}

test "a hole that crosses its outline stops the server from starting, and it says where" {
  log = refusal_in_place_of_bay([bay, in_degrees(box(0.005, -0.003, 0.035, -0.002))])
  expect log.contains("features[1].geometry.coordinates[1]")
  expect log.contains("crosses ring 0 at [0.0100000, -0.00")
    or log.contains("crosses ring 0 at [0.0300000, -0.00")
}

test "a hole that spans a bay from shore to shore stops the server from starting" {
  expect refusal_in_place_of_bay([bay, in_degrees(box(0.01, -0.003, 0.03, -0.002))])
    .contains("isn't a hole")
}

// The route runs from west to east, 410 m south of a wall that's on the equator.
const west_end = "[-0.00314, -0.0037]"
const east_end = "[0.00314, -0.0037]"

const too_rough = "NONE a1 too rough, as of 9Jan 00:00"

test "a route is judged by the sea that comes through two gaps in line" {
  near = wall(0.0, 0.001, gap: (-0.0002, 0.0002), reach: 1.0)
  far = wall(0.03, 0.032, gap: (-0.002, 0.002), reach: 1.0)
  land = islands((near + far).map(in_degrees))
  with_server(land, one_route(west_end, east_end), forecast_of([row(0, knots: 20)]), () => {
    expect ask_calm("R 2040-01-09T00:00Z 1h 20kn 1.25m") == too_rough
    expect ask_calm("R 2040-01-09T00:00Z 1h 20kn 1.7m")
      == "OK a1 1 calm, as of 9Jan 00:00\nS 0.12m nodata 9Jan 01:00"

    load([row(0, knots: 0, swell_metres: 4)], issued: "2040-01-09T00:00:00Z")
    expect ask_calm("R 2040-01-09T00:00Z 1h 20kn 0.85m") == too_rough
  })
}

test "a route is judged by the sea that comes down a channel" {
  land = islands(wall(0.0, 0.0045, gap: (-0.00025, 0.00025), reach: 1.0).map(in_degrees))
  with_server(land, one_route(west_end, east_end), forecast_of([row(0, knots: 20)]), () => {
    expect ask_calm("R 2040-01-09T00:00Z 1h 20kn 1.1m") == too_rough

    load([row(0, knots: 0, swell_metres: 4)], issued: "2040-01-09T00:00:00Z")
    expect ask_calm("R 2040-01-09T00:00Z 1h 20kn 0.8m") == too_rough
  })
}

// A file for these tests is issued at 05:00, which is the server's time, and lists only 06:00.
fn with_one_hour(land: Str, places: Str, hour: Text, scenario: fn()) {
  with_server(land, places, forecast_of([hour], "2040-01-09T05:00:00Z"), () => {
    set_clock("2040-01-09T05:00:00Z")
    scenario()
  })
}

// Restarts the server with that file replaced, and returns what it logs as it refuses to start.
fn refusal_with(file: Str, contents: Str) -> Text {
  kill()
  write_file(file, contents)
  since = checkpoint()
  start([])
  expect since.exit_codes() == [2]
  since.log_lines().join("\n")
}

test "a route past one gap is put a little lower than it is with a waypoint opposite the gap" {
  (via, too_low, enough) = each(("", "1.9m", "1.91m"), ("[0, -0.0037]", "2.01m", "2.02m"))
  places = one_route(west_end, east_end, via)
  land = islands(wall(0.0, 0.002, gap: (-0.0004, 0.0004), reach: 1.0).map(in_degrees))
  with_one_hour(land, places, row(6, knots: 20), () => {
    expect ask_calm("R 2040-01-09T06:00Z 1h 20kn 1m {too_low}")
      == "NONE a1 too rough, as of 9Jan 05:00"
    expect ask_calm("R 2040-01-09T06:00Z 1h 20kn 1m {enough}")
      == "OK a1 1 calm, as of 9Jan 05:00\nS 0.12m nodata 9Jan 07:00"
  })
}

test "a route that can't be taken stops the server from starting, and it says why" {
  (via, reason) = each(
    ("[0.005, -0.001], [0.005, 0.001]", "crosses land on leg 2"),
    ("[0.005, -0.000005]", "touches the shoreline"),
    ("[179, -1], [-179, -1]", "crosses the 180th meridian on leg 2"),
  )
  land = islands([in_degrees(box(0.0, 0.0, 0.01, 0.01))])
  with_one_hour(land, one_route("[0, -0.001]"), row(6, knots: 0), () => {
    log = refusal_with("places", one_route("[0, -0.001]", "[0.01, -0.001]", via))
    expect log.contains("ramps[0].routes[0]") and log.contains(reason)
  })
}

test "an outline may touch itself at a corner, but not cross itself there" {
  touching = "[[0,0], [0.01,0.01], [0.02,0], [0.02,0.02], [0.01,0.01], [0,0.02], [0,0]]"
  crossing = "[[0,0], [0.01,0.01], [0.02,0.02], [0.02,0], [0.01,0.01], [0,0.02], [0,0]]"
  swell = row(6, knots: 0, swell_metres: 3)
  with_one_hour(islands([touching]), one_route("[-0.01, -0.01]"), swell, () => {
    expect height_at(6) == "2.54m"
    log = refusal_with("coast", islands([crossing]))
    expect log.contains("crosses itself at [0.0100000, 0.0100000]")
  })
}

test "two holes may touch at a corner, but not cross" {
  rings = [in_degrees(box(0.0, 0.0, 0.02, 0.02)), in_degrees(box(0.002, 0.002, 0.01, 0.01))]
  touching = collection([polygon(rings + [in_degrees(box(0.01, 0.01, 0.015, 0.015))])])
  crossing = collection([polygon(rings + [in_degrees(box(0.005, 0.005, 0.015, 0.015))])])
  with_one_hour(touching, one_route("[-0.01, -0.01]"), row(6, knots: 0, swell_metres: 3), () => {
    expect height_at(6) == "2.54m"
    log = refusal_with("coast", crossing)
    expect log.contains("features[0].geometry.coordinates[2]")
    expect log.contains("crosses ring 1 at [0.0100000, 0.0050000]")
  })
}

test "land that shelters as one polygon gives no shelter as ten small ones" {
  squares = List.filled_by(10, i => polygon([
    in_degrees(box(F64(i) / 1000.0, 0.0, F64(i + 1) / 1000.0, 0.001)),
  ]))
  bank: List<Text> = [polygon([in_degrees(box(0.0, 0.0, 0.01, 0.001))])]
  (land, height) = each((bank, "0.46m"), (squares, "3.00m"))
  swell = row(6, knots: 0, swell_metres: 3)
  with_one_hour(collection(land), one_route("[0.005, -0.0005]"), swell, () => {
    expect height_at(6) == height
  })
}

test "a file from the future replaces a good hour, and then even an older file replaces that" {
  with_open_sea(still_hours(0, 24), "2040-01-09T03:00:00Z", () => {
    load([row(10, knots: 0, swell_metres: 2)], issued: "2072-01-09T00:00:00Z")
    expect ask_calm("R 2040-01-09T08:00Z 1h 20kn 1m")
      == "OK a1 1 calm, as of 9Jan 00:00\nS 0.00m rough 9Jan 10:00"

    load(still_hours(20, 1), issued: "2040-01-09T04:00:00Z")
    expect ask_calm("R 2040-01-09T08:00Z 1h 20kn 1m")
      == "OK a1 1 calm, as of 9Jan 04:00\nS 0.00m rough 9Jan 10:00"

    since = checkpoint()
    load([row(10, knots: 0, swell_metres: 0.5), row(11, knots: 40)], issued: "2040-01-09T02:00:00Z")
    expect since.was_logged("1 hour was passed over")
    expect ask_calm("R 2040-01-09T10:00Z 2h 20kn 1m")
      == "OK a1 1 calm, as of 9Jan 04:00\nS 0.50m nodata 10Jan 00:00"
  })
}

test "one reply to WHEN can have expired, fresh and missing days" {
  rough_day = List.filled_by(24, i => row(24 + i, knots: 0, swell_metres: 1.5))
  with_open_sea(still_hours(0, 24) + rough_day, "2040-01-07T04:00:00Z", () => {
    words = "R 2040-01-09T06:00Z 18:00 4d 5h 20kn 1m"
    expect ask_when(words) == "NONE w1 forecast too old, as of 7Jan 04:00"

    five_hours = List.filled_by(5, i => row(58 + i, knots: 0, swell_metres: 0.4))
    load(five_hours, issued: "2040-01-09T04:00:00Z")
    expect ask_when(words)
      == "OK w1 ?NY?, as of 9Jan 04:00\n11Jan 10:00 R S 0.40m nodata 11Jan 15:00"
  })
}
