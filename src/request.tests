const seven_in_hobart = 36_827_760  // 2040-01-08T20:00Z

fn read(text: Str) -> Request { parse(text.bytes.words().list()) }

test "a request is read with all of its parts" {
  expect read("Southport 2040-01-09T07:00+11:00 6h 20kn 0.5m 1.25m 99b") == Request {
    ramp: "southport",
    period: Period { start: seven_in_hobart, end: seven_in_hobart + 360 },
    offset: 660,
    limits: Limits { wind: 20, site_waves: 0.5, route_waves: 1.25 },
    reply_size: 99,
  }
}

test "the route has the site's limit, and the reply 160 bytes, unless the diver says otherwise" {
  request = read("x 2040-01-08T20:00Z 6h 20kn 1m")
  expect request.limits.route_waves == 1 and request.reply_size == 160
  expect read("x 2040-01-08T20:00Z 6h 20kn 1m 90b").limits.route_waves == 1
}

test "a start means the same minute on any clock" {
  start = each("2040-01-08t20:00z", "2040-01-09T05:30+09:30", "2040-01-08T12:00-08:00")
  expect read("x {start} 6H 20KN 1M").period.start == seven_in_hobart
}

test "a start that isn't exact is refused" {
  start = each(
    "2040-01-09T07:00",
    "2040-02-30T07:00Z",
    "2040-01-09T24:00Z",
    "2040-01-09T07:00:30Z",
    "2040-01-09T07:00.5Z",
    "1969-12-31T23:59Z",
    "9999-12-31T23:59Z",
    "2040-01-09T07:0é",
    "0700",
  )
  expect read("x {start} 6h 20kn 1m") fails :bad_start
}

test "a number with the wrong unit or range is refused" {
  start = "x 2040-01-08T20:00Z"
  expect read("{start} {each("0h", "6", "-1h", "4000000000h")} 20kn 1m") fails :bad_hours
  expect read("{start} 6h {each("20", "201kn", "1m")} 1m") fails :bad_wind
  expect read("{start} 6h 20kn {each("1", "-1m", "100m", "0.505m", "1m 2")}") fails :bad_waves
  expect read("{start} 6h 20kn 1m {each("89b", "1000b")}") fails :bad_size
}

test "too few words or too many are refused" {
  expect read(
    each("", "x 2040-01-08T20:00Z 6h 20kn", "x 2040-01-08T20:00Z 6h 20kn 1m 1m 1m")
  ) fails :bad_form
}

test "only CALM and a tag begin a request" {
  expect split_tag("calm A1 x\r\n") is some((tag, rest)) and tag == "A1" and rest.size == 1
  expect split_tag(each("", "CALM", "CALM 123456789", "CALM a\0", "ERR CALM a1")) is none
}

test "no bytes make the reader panic" (words: [List<u8>; 5], at: u8) {
  var mixed = "x 2040-01-08T20:00Z 6h 20kn 1m".bytes.words().list()
  mixed[at % 5] = words[at % 5]
  _ = parse(mixed) catch _ { return }
}
