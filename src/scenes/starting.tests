// What stops the server from starting, and the forecasts that arrive while it does.
import server/scenarios { wait, write_file }
import ../main { with_server }
import ../units { Metres }
import ./files {
  demo_forecast, forecast_of, gale_warning, kelp_corner, morning, one_route, open_water, row,
  still_hours,
}
import ./steps { ask_calm, height_at, refusal_with, start_slowly }

with scenarios

// A file that lists some of the first six hours, and is then left in place for a while. The disk
// can't stall for much longer in all, since a read gives up after 30 seconds.
data Arrival { is_listed: [Bool; 6], is_damaged: Bool, tenths_of_a_second: Pause }
type Pause = Int where 0 <= it < 30

// A file's number is both its hour of issue and its swell, so a reply shows where each came from.
fn numbered_file(number: Int, is_listed: [Bool]) -> Text {
  hours = List.filled_by(6, hour => hour).filter(hour => is_listed[hour])
  rows = hours.map(hour => row(hour, knots: 0, swell_metres: Metres.units(100 * number)))
  forecast_of(rows, issued: "2040-01-09T0{number}:00:00Z")
}

test "a file with a mistake in it stops the server from starting" {
  with_server(() => {
    file = each("coast", "places", "forecast")
    expect refusal_with(file, "\{}").contains("--{file}")
  })
}

test "a site on land stops the server from starting" {
  with_server(places: one_route(kelp_corner), () => {
    expect refusal_with("places", one_route("[146.8, -43.542]")).contains("is on land")
  })
}

test "a forecast that arrives while the server is starting is used from the first reply" {
  with_server(places: one_route(kelp_corner), () => {
    start_slowly(demo_forecast, () => {
      wait(8s)
      write_file("forecast", gale_warning())
    })

    expect ask_calm("R {morning} 20kn 0.7m") == "NONE a1 too rough, as of 8Jan 23:00"
  })
}

test "an amendment that arrives during the start leaves the other hours as they were" {
  with_server(open_water(), one_route(), forecast_of([]), () => {
    start_slowly(forecast_of([row(0, knots: 25)] + still_hours(1, 23)), () => {
      wait(1s)
      write_file("forecast", forecast_of(still_hours(6, 6), issued: "2040-01-09T06:00:00Z"))
    })

    expect ask_calm("R 2040-01-09T06:00Z 1h 20kn 0.5m") == "NONE a1 too rough, as of 9Jan 06:00"
    expect ask_calm("R 2040-01-09T14:00Z 1h 20kn 1m")
      == "OK a1 1 calm, as of 9Jan 06:00\nS 0.00m nodata 10Jan 00:00"
  })
}

test "the first reply takes in every file from before and during the start" (
  at_first: [Bool; 6],
  arrivals: [Arrival; 3],
) {
  with_server(open_water(), one_route(), forecast_of([]), () => {
    start_slowly(numbered_file(1, at_first), () => {
      for i, arrival in arrivals {
        wait(if i == 0 { 100ms } else { 10s })
        file = numbered_file(i + 2, arrival.is_listed)
        write_file("forecast", if arrival.is_damaged { file[..20] } else { file[..] })
        wait(100ms * arrival.tenths_of_a_second)
      }
    })

    for hour in 0..6 {
      sender = arrivals.find_last_where(file => file.is_listed[hour] and not file.is_damaged)
      expect height_at(hour)
        == if sender is some(i) {
          "{i + 2}.00m"
        } else if at_first[hour] {
          "1.00m"
        } else {
          "NONE a1 no forecast for 9Jan 0{hour}:00"
        }
    }
  })
}
