import ./chart { Ramp }
import ./samples { chart_with, swell_file, trip }
import ./units { Height, Hour }

// Times count from the start of 1970, and the diver's clock is on UTC.
fn search_of(ramps: Str, start: Str, days: Str) -> Search {
  request.parse_search("{ramps} 1970-01-01T{start}Z {days} 20kn 1m".bytes.words().list())
}

fn starts(start: Str, days: Str, now: Moment = Moment.epoch()) -> List<Int> {
  periods_left(search_of("a", start, days).schedule, now).map(period => Int(period.start))
}

test "launches are every 60 minutes, so long as the diver is back by the day's end" {
  expect starts("00:30", "04:30 2d 2h") == [30, 90, 150, 1470, 1530, 1590]
  expect starts("00:30", "04:29 2d 2h") == [30, 90, 1470, 1530]
  expect starts("23:00", "01:00 1d 1h") == [1380, 1440]
}

test "days of 24 hours follow on from each other, and no trip spans two" {
  expect starts("00:00", "00:00 10d 1h") == List.filled_by(240, hour => 60 * hour)
  expect starts("00:00", "00:00 2d 23h") == [0, 60, 1440, 1500]
}

test "a launch is left out as soon as the clock is past it" {
  expect starts("00:00", "03:00 1d 1h", Moment.epoch() + 1h) == [60, 120]
  expect starts("00:00", "03:00 1d 1h", Moment.epoch() + 1h + 1us) == [120]
}

// Each site and its route let in that percentage of the swell's height.
fn ramp_of(name: Name, percents: [Int]) -> Ramp {
  trips = List.filled_by(percents.size, i => trip("{name}{i}", percents[i], percents[i]))
  Ramp { name, trips }
}

fn days_for(search: Search, swells: [(Hour, Height)], now: Moment = Moment.epoch()) -> List<Day> {
  chart = chart_with([ramp_of("A", [100, 50]), ramp_of("B", [50]), ramp_of("C", [40])])
  plan(search, chart, Forecast(swell_file(swells)), now)
}

fn best_of(ramps: Str, swells: [(Hour, Height)]) -> Text {
  :suits(offer) = days_for(search_of(ramps, "00:00", "03:00 1d 1h"), swells)[0] else return "none"
  "{offer.period.start} {offer.ramp} {offer.pick.site} {offer.pick.waves}"
}

test "a day's offer has the lowest waves, then the earliest launch, then the first ramp named" {
  swells: List<(Hour, Height)> = [(0, 1.5), (1, 1), (2, 1)]
  expect best_of("a,b,c", swells) == "60 C C0 0.40"
  expect best_of("a,b", swells) == "60 A A1 0.50"
  expect best_of("b,a", swells) == "60 B B0 0.50"

  // Rounded up, both hours come to 2 cm from C, but only the later one does from A.
  expect best_of("a,c", [(0, 0.05), (1, 0.04)]) == "0 C C0 0.02"
}

test "a day that doesn't suit is over, rough, or short of a forecast" {
  rough: List<(Hour, Height)> = [(0, 0), (1, 0), (24, 9), (25, 9), (48, 9), (72, 0)]
  days = days_for(search_of("a", "00:00", "02:00 4d 1h"), rough, Moment.epoch() + 61m)
  expect days[..3] == [:over, :rough, :no_forecast] and days[3] is :suits(_)
}

test "only the launches that are left can be short of a forecast" {
  search = search_of("a", "00:00", "02:00 1d 1h")
  expect days_for(search, [(1, 9)]) == [:no_forecast]
  expect days_for(search, [(1, 9)], Moment.epoch() + 1m) == [:rough]
}
