// What WHEN tells a diver.
import server/scenarios
import ../main { with_server }
import ../units { Metres }
import ./files { forecast_of, long_shore, one_route, open_water, row }
import ./steps { ask, ask_when, set_clock }

with scenarios

fn four_days() -> Text {
  swells: List<Metres> = [0.9, 1.5, 0.4, 0.9]
  forecast_of(List.filled_by(96, hour => row(hour, knots: 0, swell_metres: swells[hour / 24])))
}

const five_days = "R 2040-01-09T06:00Z 18:00 5d 5h 20kn 1m"
const ninth = "\n9Jan 06:00 R S 0.90m rough 10Jan 00:00"
const eleventh = "\n11Jan 06:00 R S 0.40m nodata 13Jan 00:00"
const twelfth = "\n12Jan 06:00 R S 0.90m nodata 13Jan 00:00"

fn rough_day_with_a_gap() -> Text {
  hours = List.filled_by(24, hour => hour).filter(hour => hour != 17)
  forecast_of(hours.map(hour => row(hour, knots: 0, swell_metres: 1.5)))
}

const both_shores = """
  \{"sites": [\{"name": "Lee", "at": [0, 0]}, \{"name": "Top", "at": [0, 1.001]}],
   "ramps": [\{"name": "South", "at": [0, 0], "routes": [\{"to": "Lee", "via": []}]},
             \{"name": "North", "at": [0, 1.001], "routes": [\{"to": "Top", "via": []}]},
             \{"name": "Closed", "at": [0, 0], "routes": []}]}
  """

test "a diver is told when and where to launch" {
  (days, limits) = ("2040-01-09T06:00+11:00 18:00 2d", "20kn 0.7m 1.2m")
  with_server(() => {
    expect ask_when("Southport {days} 5h {limits}") == """
      OK w1 Y?, as of 8Jan 17:00
      9Jan 06:00 Southport Kelp-Corner 0.25m rough 9Jan 14:00
      """
    expect ask_when("Southport {days} 8h {limits}") == """
      OK w1 Y?, as of 8Jan 17:00
      9Jan 06:00 Southport Kelp-Corner 0.26m rough 9Jan 14:00
      """
    expect ask_when("Southport {days} 9h {limits}") == "NONE w1 N?, as of 8Jan 17:00"
    expect ask_when("Southport {days} 13h {limits}") == "ERR w1 hours don't fit the day"
    expect ask_when("Southport,Dover {days} 5h {limits}") == "ERR w1 no such ramp"
  })
}

test "each day that suits has a line, and a short reply loses the roughest" {
  with_server(open_water(), one_route(), four_days(), () => {
    heading = "OK w1 YNYY?, as of 9Jan 00:00"
    expect ask_when(five_days) == "{heading}{ninth}{eleventh}{twelfth}"
    expect ask_when("{five_days} 120b") == "{heading}{ninth}{eleventh}"
    expect ask_when("{five_days} 90b") == "{heading}{eleventh}"

    // Without its padding, the request only earns 141 bytes.
    expect ask("WHEN w1 {five_days}") == "{heading}{ninth}{eleventh}"
  })
}

test "launches that are past by the server's clock are left out, and the forecast expires" {
  with_server(open_water(), one_route(), four_days(), () => {
    set_clock("2040-01-09T13:00:00Z")
    expect ask_when(five_days)
      == "OK w1 YNYY?, as of 9Jan 00:00{ninth.replace("06:00", "13:00")}{eleventh}{twelfth}"

    set_clock("2040-01-09T13:01:00Z")
    expect ask_when(five_days) == "OK w1 -NYY?, as of 9Jan 00:00{eleventh}{twelfth}"
    expect ask_when(five_days.replace("5d", "1d")) == "ERR w1 that period is over"

    set_clock("2040-01-11T00:01:00Z")
    expect ask_when(five_days) == "NONE w1 forecast too old, as of 9Jan 00:00"
    expect ask_when(five_days.replace("5d", "1d")) == "ERR w1 that period is over"
  })
}

test "a day can run past midnight" {
  with_server(open_water(), one_route(), four_days(), () => {
    expect ask_when("R 2040-01-10T22:30Z 03:30 1d 3h 20kn 1m")
      == "OK w1 Y, as of 9Jan 00:00\n11Jan 00:30 R S 0.40m nodata 13Jan 00:00"
    expect ask_when("R 2040-01-10T22:30Z 03:29 1d 3h 20kn 1m") == "NONE w1 N, as of 9Jan 00:00"
  })
}

test "a launch waits for the night's chop to die down, as long as the day allows" {
  weather = forecast_of(List.filled_by(24, hour => row(hour, if hour == 0 { 25 } else { 0 })))
  with_server(open_water(), one_route(), weather, () => {
    expect ask_when("R 2040-01-09T06:00Z 18:00 1d 3h 20kn 1.5m")
      == "OK w1 Y, as of 9Jan 00:00\n9Jan 12:00 R S 0.00m nodata 10Jan 00:00"
    expect ask_when("R 2040-01-09T06:00Z 12:00 1d 3h 20kn 1.5m")
      == "OK w1 Y, as of 9Jan 00:00\n9Jan 09:00 R S 1.03m nodata 10Jan 00:00"
    expect ask_when("R 2040-01-09T06:00Z 10:00 1d 3h 20kn 1.5m") == "NONE w1 N, as of 9Jan 00:00"
  })
}

test "each day's ramp is the one in the lee" {
  weather = forecast_of(List.filled_by(72, hour => {
    row(hour, knots: if hour < 48 { 15 } else { 0 }, from: if hour < 24 { 0 } else { 180 })
  }))

  with_server(long_shore(), both_shores, weather, () => {
    days = "2040-01-09T12:00Z 18:00 3d 5h 20kn 0.5m 200b"
    expect ask_when("north,south {days}") == """
      OK w1 YYY, as of 9Jan 00:00
      9Jan 12:00 South Lee 0.05m rough 10Jan 00:00
      10Jan 12:00 North Top 0.05m nodata 12Jan 00:00
      11Jan 12:00 North Top 0.00m nodata 12Jan 00:00
      """
    expect ask_when("south {days}") == """
      OK w1 YNY, as of 9Jan 00:00
      9Jan 12:00 South Lee 0.05m rough 10Jan 00:00
      11Jan 12:00 South Lee 0.00m nodata 12Jan 00:00
      """
    expect ask_when("south,closed,dover {days}") == "ERR w1 no routes from that ramp"
  })
}

test "a day isn't called rough if a launch touches an hour that has no forecast" {
  with_server(open_water(), one_route(), rough_day_with_a_gap(), () => {
    expect ask_when("R 2040-01-09T06:00Z 18:00 1d 5h 20kn 1m") == "NONE w1 ?, as of 9Jan 00:00"
    expect ask_when("R 2040-01-09T06:00Z 17:00 1d 5h 20kn 1m") == "NONE w1 N, as of 9Jan 00:00"
  })
}

test "a diver is told what's wrong with a search" {
  with_server(open_water(), one_route(), rough_day_with_a_gap(), () => {
    for days in ["11d", "0d"] {
      expect ask_when("R 2040-01-09T06:00Z 18:00 {days} 5h 20kn 1m") == "ERR w1 days are 1d to 10d"
    }

    expect ask_when("R 2040-01-09T06:00Z 24:00 1d 5h 20kn 1m") == "ERR w1 back by is like 18:00"
    for ramps in ["R,A,B,C,D,E", "R,"] {
      expect ask_when("{ramps} 2040-01-09T06:00Z 18:00 1d 5h 20kn 1m") == "ERR w1 ramps are 1 to 5"
    }

    expect ask_when("") == "ERR w1 want RAMPS START 18:00 3d 6h 20kn 0.5m"
    expect ask("WHEN".pad_end(100)) == ""
  })
}
