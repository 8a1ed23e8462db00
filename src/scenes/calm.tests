// What CALM tells a diver, and the heights that it goes by.
import server/scenarios
import ../main { with_server }
import ./files {
  forecast_of, islet, long_shore, morning, one_route, one_windy_hour, open_water, row,
}
import ./steps { ask, ask_calm, height_at }

with scenarios

test "a diver is told the calmest sites, and when each turns rough" {
  with_server(() => {
    expect ask("CALM a1 Southport {morning} 20kn 0.7m 1.2m") == """
      OK a1 2 calm, as of 8Jan 17:00
      Kelp-Corner 0.26m rough 9Jan 14:00
      Island-Lee 0.36m rough 9Jan 13:00
      """
  })
}

test "a site in an island's lee is left out if the crossing is too rough" {
  with_server(() => {
    reply = ask("CALM a1 Southport {morning} 20kn 0.7m")
    expect reply.contains("Kelp-Corner") and not reply.contains("Island-Lee")
  })
}

test "a diver who gets no site is told why" {
  with_server(() => {
    expect ask("CALM a1 Southport {morning} 10kn 2m") == "NONE a1 too rough, as of 8Jan 17:00"
    expect ask("CALM a2 Southport 2040-01-09T07:00+11:00 13h 99kn 9m")
      == "NONE a2 no forecast for 9Jan 19:00"
    expect ask("CALM a3 Southport {morning} 20 0.5m") == "ERR a3 wind is like 20kn"
    expect ask("CALM a4 Dover 2040-01-09T07:00+11:00 5h 20kn 1m") == "ERR a4 no such ramp"
    expect ask("CALM a5") == "ERR a5"
  })
}

test "chop gets around an islet" {
  with_server(islet(), one_route(), forecast_of([row(0, knots: 25)]), () => {
    expect height_at(0) == "1.28m"
    expect ask_calm("R 2040-01-09T00:00Z 1h 30kn 0.5m") == "NONE a1 too rough, as of 9Jan 00:00"
    expect ask_calm("R 2040-01-09T00:00Z 1h 30kn 9m 0.5m") == "NONE a1 too rough, as of 9Jan 00:00"
  })
}

test "a long shore is a real lee" {
  with_server(long_shore(), one_route(), forecast_of([row(0, knots: 25)]), () => {
    expect height_at(0) == "0.08m"
  })
}

test "chop dies down evenly over 12 hours" {
  with_server(open_water(), one_route(), forecast_of(one_windy_hour()), () => {
    expect [0, 1, 6, 11, 12].map(height_at) == ["4.11m", "3.77m", "2.06m", "0.35m", "0.00m"]
    expect ask_calm("R 2040-01-09T06:00Z 1h 30kn {each("2m 9m", "9m 2m")}")
      == "NONE a1 too rough, as of 9Jan 00:00"
  })
}

test "chop is left across hours that aren't listed, and combines with swell" {
  weather = forecast_of([row(0, knots: 25), row(6, knots: 5, swell_metres: 1)])
  with_server(open_water(), one_route(), weather, () => {
    expect ask_calm("R 2040-01-09T06:00Z 1h 30kn 9m")
      == "OK a1 1 calm, as of 9Jan 00:00\nS 2.29m nodata 9Jan 07:00"
  })
}

test "chop stays at a site after the wind turns offshore" {
  weather = forecast_of([row(0, knots: 25, from: 180), row(1, knots: 25, from: 0)])
  with_server(long_shore(), one_route(), weather, () => { expect height_at(1) == "3.77m" })
}
