const seven_in_hobart = 36_827_760  // 2040-01-08T20:00Z

fn read(text: Str) -> CalmRequest { parse_calm(text.bytes.words().list()) }

test "a CALM request is read with all of its parts" {
  expect read("Southport 2040-01-09T07:00+11:00 6h 20kn 0.5m 1.25m 99b") == CalmRequest {
    ramp: "southport",
    period: Period { start: seven_in_hobart, end: seven_in_hobart + 360 },
    offset: 660,
    limits: Limits { wind: 20, site_waves: 0.5, route_waves: 1.25 },
    reply_size: 99,
  }
}

test "the route has the site's limit, and the reply 160 bytes, unless the diver says otherwise" {
  request = read("x 2040-01-08T20:00Z 6h 20kn 1m")
  expect request.limits.route_waves == 1 and request.reply_size == 160
  expect read("x 2040-01-08T20:00Z 6h 20kn 1m 90b").limits.route_waves == 1
}

test "a start means the same minute on any clock" {
  start = each("2040-01-08t20:00z", "2040-01-09T05:30+09:30", "2040-01-08T12:00-08:00")
  expect read("x {start} 6H 20KN 1M").period.start == seven_in_hobart
}

test "a start that isn't exact is refused" {
  start = each(
    "2040-01-09T07:00",
    "2040-02-30T07:00Z",
    "2040-01-09T24:00Z",
    "2040-01-09T07:00:30Z",
    "2040-01-09T07:00.5Z",
    "1969-12-31T23:59Z",
    "9999-12-31T23:59Z",
    "2040-01-09T07:0é",
    "0700",
  )
  expect read("x {start} 6h 20kn 1m") fails :bad_start
}

test "a number with the wrong unit or range is refused" {
  start = "x 2040-01-08T20:00Z"
  expect read("{start} {each("0h", "6", "-1h", "4000000000h")} 20kn 1m") fails :bad_hours
  expect read("{start} 6h {each("20", "201kn", "1m")} 1m") fails :bad_wind
  expect read("{start} 6h 20kn {each("1", "-1m", "100m", "0.505m", "1m 2")}") fails :bad_waves
  expect read("{start} 6h 20kn 1m {each("89b", "1000b")}") fails :bad_size
}

test "too few words or too many are refused" {
  expect read(
    each("", "x 2040-01-08T20:00Z 6h 20kn", "x 2040-01-08T20:00Z 6h 20kn 1m 1m 1m")
  ) fails :bad_calm_form
}

test "only CALM or WHEN and a tag begin a request" {
  expect split_tag("calm A1 x\r\n") is some((:calm, tag, rest)) and tag == "A1" and rest.size == 1
  expect split_tag("When w1") is some((:when, _, _))
  expect split_tag(each("WHEN", "WHEN 123456789", "WHENEVER w1")) is none
  expect split_tag(each("", "CALM", "CALM 123456789", "CALM a\0", "ERR CALM a1")) is none
}

test "no bytes make the reader panic" (words: [List<u8>; 5], at: u8) {
  var mixed = "x 2040-01-08T20:00Z 6h 20kn 1m".bytes.words().list()
  mixed[at % 5] = words[at % 5]
  _ = parse_calm(mixed) catch _ { return }
}

fn search(text: Str) -> Search { parse_search(text.bytes.words().list()) }

const dawn = "2040-01-09T07:00+11:00"

test "a search is read with all of its parts" {
  expect search("Southport,Dover {dawn} 18:30 3D 5h 20kn 0.7m 1.2m 99b") == Search {
    ramps: ["southport", "dover"],
    schedule: Schedule {
      start: seven_in_hobart,
      offset: 660,
      back_by: 18 * 60 + 30,
      day_count: 3,
      trip_minutes: 300,
    },
    limits: Limits { wind: 20, site_waves: 0.7, route_waves: 1.2 },
    reply_size: 99,
  }
}

test "a search has CALM's defaults for the route's limit and the reply's size" {
  plain = search("x {dawn} 18:00 10d 5h 20kn 1m")
  expect plain.limits.route_waves == 1 and plain.reply_size == 160
  expect search("x {dawn} 18:00 1d 5h 20kn 1m 90b").limits.route_waves == 1
}

test "a ramp that's named twice counts once, where it was first named" {
  expect search("b,A,B,c,d,e,a {dawn} 18:00 1d 5h 20kn 1m").ramps == ["b", "a", "c", "d", "e"]
}

test "a day ends when the diver's clock next shows the time to be back by" {
  start = "2040-01-09T07:00{each("Z", "+11:00", "-09:30")}"
  (back_by, minutes) = each(("18:00", 660), ("00:00", 1020), ("06:59", 1439), ("07:00", 1440))
  expect search("x {start} {back_by} 2d 1h 20kn 1m").schedule.day_minutes() == minutes
}

test "the hours have to fit the day, if only just" {
  expect search("x {dawn} {each("12:00 1d 5h", "07:00 1d 24h")} 20kn 1m").ramps == ["x"]
  day = each("11:59 1d 5h", "07:01 1d 1h", "07:00 2d 25h")
  expect search("x {dawn} {day} 20kn 1m") fails :day_too_short
}

test "each word of a search has its own refusal" {
  ramps = each("a,b,c,d,e,f", "a,", ",a", "a,,b", ",")
  expect search("{ramps} {dawn} 18:00 1d 5h 20kn 1m") fails :bad_ramps
  expect search("x 07:00 18:00 1d 5h 20kn 1m") fails :bad_start
  expect search("x {dawn} 18:00 1d 0h 20kn 1m") fails :bad_hours
  expect search("x {dawn} 18:00 1d 5h 20 1m") fails :bad_wind
  expect search("x {dawn} 18:00 1d 5h 20kn 1m 2") fails :bad_waves
  expect search("x {dawn} 18:00 1d 5h 20kn 1m 89b") fails :bad_size
}

test "the time to be back by is from 00:00 to 23:59" {
  expect search("x {dawn} 23:59 1d 5h 20kn 1m").schedule.back_by == 1439
  back_by = each("24:00", "18:60", "8:00", "1800", "18:00:00", "18:00Z", "+8:00", "18.00")
  expect search("x {dawn} {back_by} 1d 5h 20kn 1m") fails :bad_back_by
}

test "a search is for 1 to 10 days" {
  expect search("x {dawn} 18:00 {each("0d", "11d", "3", "-1d", "3h")} 5h 20kn 1m") fails :bad_days
}

test "a search with too few words or too many is refused" {
  expect search(
    each("", "x {dawn} 18:00 5h 20kn 1m", "x {dawn} 18:00 1d 5h 20kn 1m 1m 1m")
  ) fails :bad_search_form
}

test "a search can't run past the year 9998" {
  expect search("x 9998-12-30T06:00Z 23:59 2d 5h 20kn 1m").ramps == ["x"]
  expect search("x 9998-12-30T06:00Z 23:59 3d 5h 20kn 1m") fails :bad_start
}

test "no bytes make the reader of a search panic" (word: List<u8>, at: u8) {
  var mixed = "x 2040-01-08T20:00Z 18:00 3d 6h 20kn 1m".bytes.words().list()
  mixed[at % 7] = word
  _ = parse_search(mixed) catch _ { return }
}
