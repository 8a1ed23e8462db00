const breeze = `"wind": {"from": 360, "knots": 12}`
const flat = `"swells": []`

fn row(time: Str, fields: Str = "{breeze}, {flat}") -> Text { "\{\"time\": \"{time}\", {fields}}" }

fn read(rows: [Text]) -> Forecast {
  Forecast(parse("\{\"issued\": \"1970-01-01T00:10:59Z\", \"hours\": [{rows.join(",")}]}"))
}

test "each row is kept under its hour, in any order, and gaps stay gaps" {
  swells = `"swells": [{"from": 225, "metres": 2.5}, {"from": 90, "metres": 1}]`
  forecast =
    read([row("1970-01-01T16:00:00+11:00"), row("1970-01-01T02:00:00Z", "{breeze}, {swells}")])
  expect forecast.issued == Moment.epoch() + 10m + 59s
  expect forecast.hours.keys() == [5, 2]
  expect forecast.hours.get(2) == Weather {
    wind: Wind { from: 360, knots: 12 },
    swells: [Swell { from: 225, metres: 2.5 }, Swell { from: 90, metres: 1 }],
    issued: forecast.issued,
    earlier_winds: [none; lingering_hours],
  }
}

test "a missing or impossible value is never read as a calm" {
  fields = each(
    breeze,
    flat,
    `"wind": {"from": 0}, "swells": []`,
    `"wind": {"from": 0, "knots": null}, "swells": []`,
    `"wind": {"from": 0, "knots": -999}, "swells": []`,
    `"wind": {"from": 361, "knots": 5}, "swells": []`,
    `"wind": {"from": 0, "knots": 5, "gusts": 40}, "swells": []`,
    `"wind": {"from": 0, "knots": 5}, "swells": null`,
    `"wind": {"from": 0, "knots": 5}, "swells": [{"from": 0}]`,
    `"wind": {"from": 0, "knots": 5}, "swells": [{"from": 0, "metres": -1}]`,
    `"wind": {"from": 0, "knots": 5}, "swells": [], "swells": [{"from": 0, "metres": 3}]`,
    `"wind": {"from": 0, "knots": 5}, "swells": [], "swell2": [{"from": 0, "metres": 3}]`,
  )
  expect read([row("1970-01-01T02:00:00Z", fields)]) fails json.Error { .. }
}

test "an hour is listed once, and begins on the hour" {
  second = each("1970-01-01T13:00:00+11:00", "1970-01-01T03:30:00Z", "1970-01-01T03:00:01Z", "3am")
  expect read([row("1970-01-01T02:00:00Z"), row(second)]) fails json.Error {
    path: "hours[1].time",
    ..,
  }
}

const noon = Moment.epoch() + 12h

fn issue(at: Duration, listed: [(Hour, Knots, Swells)]) -> File {
  rows = Map.of(listed, ((hour, knots, swells)) => {
    (hour, Row { wind: Wind { from: 0, knots }, swells })
  })

  File { issued: Moment.epoch() + at, rows }
}

test "an update replaces the hours that it lists whole, and the others keep their own issue" {
  swell = Swell { from: 90, metres: 2 }
  first = Forecast(issue(1h, [(1, 11, [swell]), (2, 12, [swell]), (3, 13, []), (5, 15, [])]))
  updated = first.updated_by(issue(2h, [(2, 2, []), (4, 4, [swell]), (7, 7, [])]), noon)
  expect updated.issued == Moment.epoch() + 2h

  held = updated.hours.map((hour, weather) => {
    (Int(hour), Int(weather.wind.knots), weather.swells.size, weather.issued - Moment.epoch())
  })

  expect held.sorted()
    == [(1, 11, 1, 1h), (2, 2, 0, 2h), (3, 13, 0, 1h), (4, 4, 1, 2h), (5, 15, 0, 1h), (7, 7, 0, 2h)]
}

test "winds carry between kept and new hours as if the files had been spliced into one" {
  updated = Forecast(issue(0h, [(1, 30, []), (2, 40, []), (9, 9, [])]))
    .updated_by(issue(0h, [(2, 2, []), (6, 50, [])]), noon)
    .updated_by(issue(0h, []), noon)
    .updated_by(issue(0h, [(0, 20, [])]), noon)
  expect updated
    == Forecast(issue(0h, [(0, 20, []), (1, 30, []), (2, 2, []), (6, 50, []), (9, 9, [])]))
}

test "just the hours that are held from a later issue, and not a future one, are passed over" {
  held = Forecast(issue(1h, [(1, 11, [])]))
    .updated_by(issue(2h, [(2, 12, [])]), noon)
    .updated_by(issue(3h, [(3, 13, []), (9, 19, [])]), noon)
    .updated_by(issue(12h, [(4, 14, [])]), noon)
    .updated_by(issue(12h + 1us, [(5, 15, [])]), noon)
  file = issue(2h, List.filled_by(6, i => (Hour(i + 1), Knots(0), Swells([]))))
  updated = held.updated_by(file, noon)
  expect [1, 2, 3, 4, 5, 6].map(hour => updated.hours[hour].wind.knots) == [0, 0, 13, 14, 0, 0]
  expect held.count_passed_over(file, noon) == 2
}
