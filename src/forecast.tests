const breeze = `"wind": {"from": 360, "knots": 12}`
const flat = `"swells": []`

fn row(time: Str, fields: Str = "{breeze}, {flat}") -> Text { "\{\"time\": \"{time}\", {fields}}" }

fn read(rows: [Text]) -> Forecast {
  parse("\{\"issued\": \"1970-01-01T00:10:59Z\", \"hours\": [{rows.join(",")}]}")
}

test "each row is kept under its hour, in any order, and gaps stay gaps" {
  swells = `"swells": [{"from": 225, "metres": 2.5}, {"from": 90, "metres": 1}]`
  forecast =
    read([row("1970-01-01T16:00:00+11:00"), row("1970-01-01T02:00:00Z", "{breeze}, {swells}")])
  expect forecast.issued == Moment.epoch() + 10m + 59s
  expect forecast.hours.keys() == [5, 2]
  expect forecast.hours.get(2) == Weather {
    wind: Wind { from: 360, knots: 12 },
    swells: [Swell { from: 225, metres: 2.5 }, Swell { from: 90, metres: 1 }],
  }
}

test "a missing or impossible value is never read as a calm" {
  fields = each(
    breeze,
    flat,
    `"wind": {"from": 0}, "swells": []`,
    `"wind": {"from": 0, "knots": null}, "swells": []`,
    `"wind": {"from": 0, "knots": -999}, "swells": []`,
    `"wind": {"from": 361, "knots": 5}, "swells": []`,
    `"wind": {"from": 0, "knots": 5, "gusts": 40}, "swells": []`,
    `"wind": {"from": 0, "knots": 5}, "swells": null`,
    `"wind": {"from": 0, "knots": 5}, "swells": [{"from": 0}]`,
    `"wind": {"from": 0, "knots": 5}, "swells": [{"from": 0, "metres": -1}]`,
    `"wind": {"from": 0, "knots": 5}, "swells": [], "swells": [{"from": 0, "metres": 3}]`,
    `"wind": {"from": 0, "knots": 5}, "swells": [], "swell2": [{"from": 0, "metres": 3}]`,
  )
  expect read([row("1970-01-01T02:00:00Z", fields)]) fails json.Error { .. }
}

test "an hour is listed once, and begins on the hour" {
  second = each("1970-01-01T13:00:00+11:00", "1970-01-01T03:30:00Z", "1970-01-01T03:00:01Z", "3am")
  expect read([row("1970-01-01T02:00:00Z"), row(second)]) fails json.Error {
    path: "hours[1].time",
    ..,
  }
}
