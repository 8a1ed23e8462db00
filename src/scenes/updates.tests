// How new forecast files are taken in, and how old hours expire.
import server/scenarios { checkpoint, kill, start, wait, write_file }
import ../main { with_server }
import ./files {
  forecast_of, gale_warning, morning, one_route, one_windy_hour, open_water, row, still_hours,
}
import ./steps { ask, ask_calm, ask_when, height_at, load, set_clock }

with scenarios

// The clock is at 05:00 on the day that the rows are for.
fn with_open_sea(rows: [Text], issued: Str, scenario: fn()) {
  with_server(open_water(), one_route(), forecast_of(rows, issued), () => {
    set_clock("2040-01-09T05:00:00Z")
    scenario()
  })
}

fn midday_gale() -> List<Text> { [row(10, knots: 40), row(11, knots: 40), row(12, knots: 40)] }

test "a new forecast takes over without a restart" {
  with_server(() => {
    expect ask("CALM a1 Southport {morning} 20kn 0.7m")
      .starts_with("OK a1 1 calm, as of 8Jan 17:00")
    write_file("forecast", gale_warning())
    wait(15s)
    expect ask("CALM a2 Southport {morning} 20kn 0.7m") == "NONE a2 too rough, as of 8Jan 23:00"
  })
}

test "a new forecast that lists no hours changes only the time of issue" {
  with_server(() => {
    write_file("forecast", `{"issued": "2040-01-08T12:00:00Z", "hours": []}`)
    wait(15s)
    expect ask("CALM a1 Southport {morning} 20kn 0.7m")
      == "OK a1 1 calm, as of 8Jan 23:00\nKelp-Corner 0.26m rough 9Jan 14:00"
  })
}

test "a damaged forecast is logged, and the last good one is used under its own date" {
  with_server(() => {
    since = checkpoint()
    write_file("forecast", gale_warning()[..500])
    wait(15s)
    expect since.was_logged("--forecast")
    expect ask("CALM a1 Southport {morning} 20kn 0.7m")
      .starts_with("OK a1 1 calm, as of 8Jan 17:00")

    write_file("forecast", gale_warning())
    wait(2m)
    expect ask("CALM a2 Southport {morning} 20kn 0.7m") == "NONE a2 too rough, as of 8Jan 23:00"
  })
}

test "hours that updates leave out are kept, with their chop, until a restart" {
  (dawn, midday) = ("R 2040-01-09T06:00Z 1h 20kn", "R 2040-01-09T10:00Z 5h 20kn 1m")
  weather = forecast_of([row(0, knots: 25)] + still_hours(1, 23))
  with_server(open_water(), one_route(), weather, () => {
    load(still_hours(6, 6), issued: "2040-01-09T06:00:00Z")
    expect ask_calm("{dawn} 0.5m") == "NONE a1 too rough, as of 9Jan 06:00"
    expect ask_calm("{dawn} 3m") == "OK a1 1 calm, as of 9Jan 06:00\nS 2.06m nodata 10Jan 00:00"
    expect ask_calm(midday) == "OK a1 1 calm, as of 9Jan 06:00\nS 0.69m nodata 10Jan 00:00"
    expect ask_when("R 2040-01-09T06:00Z 18:00 2d 5h 20kn 1m")
      == "OK w1 Y?, as of 9Jan 06:00\n9Jan 12:00 R S 0.00m nodata 10Jan 00:00"

    amended = [row(15, knots: 0, swell_metres: 1.5), row(26, knots: 0)]
    load(amended, issued: "2040-01-09T07:00:00Z")
    with_swell = "OK a1 1 calm, as of 9Jan 07:00\nS 0.69m rough 9Jan 15:00"
    expect ask_calm(midday) == with_swell
    expect ask_calm("R 2040-01-09T23:00Z 4h 20kn 1m") == "NONE a1 no forecast for 10Jan 00:00"

    since = checkpoint()
    doubled = [row(12, knots: 40), row(13, knots: 0), row(13, knots: 0)]
    load(doubled, issued: "2040-01-09T08:00:00Z")
    expect since.was_logged("is listed twice") and ask_calm(midday) == with_swell

    load([row(0, knots: 0), row(15, knots: 0)], issued: "2040-01-09T09:00:00Z")
    expect ask_calm(midday) == "OK a1 1 calm, as of 9Jan 09:00\nS 0.00m nodata 10Jan 00:00"

    kill()
    write_file("forecast", forecast_of(still_hours(6, 6), issued: "2040-01-09T06:00:00Z"))
    start([])
    expect ask_calm("{dawn} 0.5m") == "OK a1 1 calm, as of 9Jan 06:00\nS 0.00m nodata 9Jan 12:00"
  })
}

test "chop carries from a new hour into kept ones" {
  with_server(open_water(), one_route(), forecast_of(still_hours(0, 14)), () => {
    load([row(0, knots: 25)], issued: "2040-01-09T01:00:00Z")
    expect [0, 1, 6, 11, 12].map(height_at) == ["4.11m", "3.77m", "2.06m", "0.35m", "0.00m"]
  })
}

test "a late file doesn't erase a warning, but one with the same time of issue corrects it" {
  with_open_sea(still_hours(0, 24), "2040-01-08T22:00:00Z", () => {
    load(midday_gale(), issued: "2040-01-09T04:00:00Z")
    load(still_hours(0, 24), issued: "2040-01-08T22:00:00Z")
    expect ask_calm("R 2040-01-09T10:00Z 3h 20kn 1m") == "NONE a1 too rough, as of 9Jan 04:00"

    load(still_hours(10, 3), issued: "2040-01-09T04:00:00Z")
    expect ask_calm("R 2040-01-09T10:00Z 3h 20kn 1m")
      == "OK a1 1 calm, as of 9Jan 04:00\nS 0.00m nodata 10Jan 00:00"
  })
}

test "the log says how many of a file's hours were passed over, if any were" {
  with_open_sea(still_hours(0, 24), "2040-01-08T22:00:00Z", () => {
    since = checkpoint()
    load(midday_gale(), issued: "2040-01-09T04:00:00Z")
    expect not since.was_logged("passed over")

    load(still_hours(0, 24), issued: "2040-01-08T22:00:00Z")
    expect since.was_logged("3 hours were passed over")

    load(still_hours(12, 2), issued: "2040-01-08T22:00:00Z")
    expect since.was_logged("1 hour was passed over")
  })
}

test "an old file adds the hours that aren't held, and leaves the fresh ones fresh" {
  with_open_sea(still_hours(6, 6), "2040-01-09T04:00:00Z", () => {
    load([row(0, knots: 25), row(7, knots: 40)], issued: "2040-01-07T02:00:00Z")
    expect ask_calm("R 2040-01-09T06:00Z 2h 20kn 3m")
      == "OK a1 1 calm, as of 9Jan 04:00\nS 2.06m nodata 9Jan 12:00"
  })
}

test "a mistyped year doesn't lock out real forecasts" {
  with_open_sea(still_hours(0, 24), "2072-01-09T00:00:00Z", () => {
    load(midday_gale(), issued: "2040-01-09T04:00:00Z")
    expect ask_calm("R 2040-01-09T10:00Z 3h 20kn 1m") == "NONE a1 too rough, as of 9Jan 04:00"
  })
}

test "a file from the future replaces a good hour, and then even an older file replaces that" {
  with_open_sea(still_hours(0, 24), "2040-01-09T03:00:00Z", () => {
    load([row(10, knots: 0, swell_metres: 2)], issued: "2072-01-09T00:00:00Z")
    expect ask_calm("R 2040-01-09T08:00Z 1h 20kn 1m")
      == "OK a1 1 calm, as of 9Jan 00:00\nS 0.00m rough 9Jan 10:00"

    load(still_hours(20, 1), issued: "2040-01-09T04:00:00Z")
    expect ask_calm("R 2040-01-09T08:00Z 1h 20kn 1m")
      == "OK a1 1 calm, as of 9Jan 04:00\nS 0.00m rough 9Jan 10:00"

    since = checkpoint()
    load([row(10, knots: 0, swell_metres: 0.5), row(11, knots: 40)], issued: "2040-01-09T02:00:00Z")
    expect since.was_logged("1 hour was passed over")
    expect ask_calm("R 2040-01-09T10:00Z 2h 20kn 1m")
      == "OK a1 1 calm, as of 9Jan 04:00\nS 0.50m nodata 10Jan 00:00"
  })
}

test "a forecast expires after 48 hours by the server's clock, until a new one comes" {
  weather = forecast_of(one_windy_hour(), issued: "2040-01-07T00:00:00Z")
  with_server(open_water(), one_route(), weather, () => {
    set_clock("2040-01-09T00:00:00Z")
    expect ask_calm("R 2040-01-09T12:00Z 1h 30kn 9m").starts_with("OK a1 1 calm, as of 7Jan 00:00")

    set_clock("2040-01-09T00:01:00Z")
    for words in ["12:00Z 1h 30kn 9m", "00:00Z 1h 30kn 0.5m", "20:00Z 1h 30kn 9m"] {
      expect ask_calm("R 2040-01-09T{words}") == "NONE a1 forecast too old, as of 7Jan 00:00"
    }

    expect ask_calm("Dover 2040-01-09T12:00Z 1h 30kn 9m") == "ERR a1 no such ramp"
    expect ask_calm("R 2040-01-08T12:00Z 1h 30kn 9m") == "ERR a1 that period is over"

    // The old file still loads.
    kill()
    start([])
    expect ask_calm("R 2040-01-09T23:00+11:00 1h 30kn 9m")
      == "NONE a1 forecast too old, as of 7Jan 11:00"

    load(one_windy_hour(), issued: "2040-01-09T00:00:00Z")
    expect ask_calm("R 2040-01-09T12:00Z 1h 30kn 9m").starts_with("OK a1 1 calm, as of 9Jan 00:00")
  })
}

test "an amendment doesn't renew the hours that it leaves out, and their chop outlasts them" {
  weather = forecast_of(one_windy_hour(), issued: "2040-01-07T00:00:00Z")
  with_server(open_water(), one_route(), weather, () => {
    set_clock("2040-01-09T00:01:00Z")
    load([row(6, knots: 0)], issued: "2040-01-09T00:00:00Z")
    expect ask_calm("R 2040-01-09T12:00Z 1h 30kn 9m") == "NONE a1 no forecast for 9Jan 12:00"
    expect ask_calm("R 2040-01-09T06:00Z 1h 30kn 9m")
      == "OK a1 1 calm, as of 9Jan 00:00\nS 2.06m nodata 9Jan 07:00"
    expect ask_when("R 2040-01-09T06:00Z 14:00 1d 2h 20kn 3m") == "NONE w1 ?, as of 9Jan 00:00"

    load(still_hours(7, 7), issued: "2040-01-09T00:01:00Z")
    expect ask_calm("R 2040-01-09T06:00Z 1h 30kn 9m")
      == "OK a1 1 calm, as of 9Jan 00:01\nS 2.06m nodata 9Jan 14:00"
  })
}

test "one reply to WHEN can have expired, fresh and missing days" {
  rough_day = List.filled_by(24, i => row(24 + i, knots: 0, swell_metres: 1.5))
  with_open_sea(still_hours(0, 24) + rough_day, "2040-01-07T04:00:00Z", () => {
    words = "R 2040-01-09T06:00Z 18:00 4d 5h 20kn 1m"
    expect ask_when(words) == "NONE w1 forecast too old, as of 7Jan 04:00"

    five_hours = List.filled_by(5, i => row(58 + i, knots: 0, swell_metres: 0.4))
    load(five_hours, issued: "2040-01-09T04:00:00Z")
    expect ask_when(words)
      == "OK w1 ?NY?, as of 9Jan 04:00\n11Jan 10:00 R S 0.40m nodata 11Jan 15:00"
  })
}
