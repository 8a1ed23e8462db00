// The forecast for the open water off the chart's coast, an hour at a time.
import json { Json }
import time
import ./units { Bearing, Height, Hour, Knots }

// An hour's chop lasts into this many later ones.
pub const lingering_hours = 11

// Divers mustn't go on being sent out on an old file, whether updates stop or leave its hours out.
const max_age = 48h

// Wind and swell are both named for where they come from.
pub data Wind { from: Bearing, knots: Knots }
pub data Swell { from: Bearing, metres: Height }

// The worst that's expected during one hour, as a file lists it. A second swell often reaches a bay
// that's safe from the first, so there may be several.
pub data Row { wind: Wind, swells: Swells }

// A forecast file, as it's read.
pub data File { issued: Moment, rows: Map<Hour, Row> }

// An hour as the server holds it.
pub data Weather {
  wind: Wind,
  swells: Swells,
  issued: Moment,  // of the file that it came from
  earlier_winds: EarlierWinds,
}

pub type Swells = List<Swell> where it.size <= 10

// The winds of the hours before, latest first, with none for an hour that isn't listed. A Forecast
// fills these in once, since looking them up for every site makes a request much slower.
pub type EarlierWinds = [Wind?; lingering_hours]

// What the server holds from all of its files. An hour that isn't in the map has no forecast, and
// gaps are never filled from the hours around them.
//
// `issued` is the time for "as of". Each file replaces it, unless it's later than that file's and
// isn't in the future. So after a file from the future, it can be earlier than some hours' own.
pub type Forecast { pub readonly issued: Moment, pub readonly hours: Map<Hour, Weather> }
  claim every hour, weather in @hours {
    every n in 1..=lingering_hours { weather.earlier_winds[n - 1] == @hours.get(hour - n)?.wind }
  }

pub Wind is Json
pub Swell is Json

// Both have the same wind and swells from the same issue, or neither has a forecast.
spec fn is_same(a: Weather?, b: Weather?) -> Bool {
  a?.wind == b?.wind and a?.swells == b?.swells and a?.issued == b?.issued
}

// The hour has the wind and swells that the file lists for it, and the file's time of issue.
spec fn is_from(weather: Weather?, file: File, hour: Hour) -> Bool {
  weather is some(held)
    and file.rows.get(hour) is some(row)
    and held.wind == row.wind
    and held.swells == row.swells
    and held.issued == file.issued
}

// The hour has a forecast, from a file that was issued at most 48 hours ago.
pub spec fn Forecast.is_fresh(self, hour: Int, now: Moment) -> Bool {
  @hours.get(hour) is some(weather) and now - weather.issued <= 48h
}

// The hour is held from an issue that's later than the file's, and isn't dated in the future.
pub spec fn Forecast.has_newer(self, hour: Int, file: File, now: Moment) -> Bool {
  @hours.get(hour) is some(held) and file.rows.has(hour) and file.issued < held.issued <= now
}

// Returns the hour by itself, as if no earlier ones were listed.
pub fn Weather.new(row: Row, issued: Moment) -> Weather {
  Weather { wind: row.wind, swells: row.swells, issued, earlier_winds: [none; lingering_hours] }
}

pub fn Forecast.new(file: File) -> Forecast {
  claim result.issued == file.issued
  claim every hour: Hour {
    if file.rows.has(hour) {
      is_from(result.hours.get(hour), file, hour)
    } else {
      not result.hours.has(hour)
    }
  }

  var listed = Map<Hour, Weather>()
  for hour, row in file.rows { listed[hour] = Weather(row, file.issued) }
  with_earlier_winds(file.issued, listed)
}

// Each hour that the file lists replaces that hour whole, unless a newer one is held. The others
// are kept.
pub fn Forecast.updated_by(self, file: File, now: Moment) -> Forecast {
  claim result.issued == if @issued > now { file.issued } else { max(@issued, file.issued) }
  claim every hour: Hour {
    if file.rows.has(hour) and not @has_newer(hour, file, now) {
      is_from(result.hours.get(hour), file, hour)
    } else {
      is_same(result.hours.get(hour), @hours.get(hour))
    }
  }

  // The harm: no hour is forgotten, and none gets older unless it was dated in the future.
  claim every hour, held in @hours {
    result.hours.get(hour) is some(after) and (after.issued >= held.issued or held.issued > now)
  }

  var listed = copy @hours
  for hour, row in file.rows {
    if not @passes_over(hour, file.issued, now) { listed[hour] = Weather(row, file.issued) }
  }

  with_earlier_winds(if stands(@issued, file.issued, now) { @issued } else { file.issued }, listed)
}

// Returns how many of the file's hours `updated_by` leaves unused.
pub fn Forecast.count_passed_over(self, file: File, now: Moment) -> Int {
  file.rows.count((hour, _) => @passes_over(hour, file.issued, now))
}

fn Forecast.passes_over(self, hour: Hour, offered: Moment, now: Moment) -> Bool {
  @hours.get(hour) is some(held) and stands(held.issued, offered, now)
}

// A tie goes to the new file, so that a mistake can be corrected. A time of issue in the future is
// probably mistyped, and mustn't lock out real forecasts.
fn stands(held: Moment, offered: Moment, now: Moment) -> Bool { held > offered and held <= now }

fn with_earlier_winds(issued: Moment, listed: Map<Hour, Weather>) -> Forecast {
  claim result.issued == issued
  claim every hour: Hour { is_same(result.hours.get(hour), listed.get(hour)) }

  var hours = Map<Hour, Weather>()
  for hour, weather in listed {
    invariant every done, filled in hours {
      every n in 1..=lingering_hours { filled.earlier_winds[n - 1] == listed.get(done - n)?.wind }
    }

    hours[hour] = Weather { ..weather, earlier_winds: winds_before(hour, listed) }
  }

  Forecast { issued, hours }
}

fn winds_before(hour: Hour, listed: Map<Hour, Weather>) -> EarlierWinds {
  claim every i in 0..lingering_hours { result[i] == listed.get(hour - 1 - i)?.wind }

  var winds: EarlierWinds = [none; lingering_hours]
  for i in 0..lingering_hours { winds[i] = listed.get(hour - 1 - i)?.wind }
  winds
}

pub fn Forecast.has_expired(self, now: Moment) -> Bool { now - @issued > max_age }

// Returns the first hour, from `from` on, that has expired or has no forecast.
pub fn Forecast.fresh_until(self, from: Int, now: Moment) -> Int {
  claim result >= from and not @is_fresh(result, now)
  claim every hour in from..result { @is_fresh(hour, now) }

  var end = from
  while @hours.get(end) is some(weather) and now - weather.issued <= max_age { end += 1 }
  end
}

// Reads a forecast file. Every value is required, since a missing one would pass for a calm.
pub fn parse(bytes: [u8]) -> File fails json.Error {
  document = json.parse(bytes)
  root = document.root()
  if root.has_duplicate_names() { fail root.error("has an object that repeats a name") }
  root.deny_unknown_names(["issued", "hours"])

  var rows = Map<Hour, Row>()
  for row in root.at("hours").items() {
    row.deny_unknown_names(["time", "wind", "swells"])
    hour = read_hour(row.at("time"))
    if rows.has(hour) { fail row.at("time").error("is listed twice") }
    rows[hour] = Row {
      wind: row.at("wind").decode_strict<Wind>(),
      swells: row.at("swells").decode_strict<Swells>(),
    }
  }

  File { issued: read_moment(root.at("issued")), rows }
}

fn read_moment(node: json.Node) -> Moment fails json.Error {
  moment = time.parse(node.text()) else fail node.error("must be like 2040-01-09T07:00:00+11:00")
  if units.minute_of(moment) is none { fail node.error("must be in the years 1970 to 9998") }
  moment
}

fn read_hour(node: json.Node) -> Hour fails json.Error {
  hour = read_moment(node).seconds() / 3600
  if read_moment(node) != Moment.from_seconds(hour * 3600) {
    fail node.error("must be on the hour in UTC")
  }

  hour
}
