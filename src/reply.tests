import ./chart { Name }
import ./forecast { File }
import ./guessing
import ./outing { Load, Outing }
import ./samples { chart_with, hourly, swell_file, swells, trip }
import ./units { Height, Metres }

type Tenths = Int where 0 <= it <= 10
type HourOfDay = Int where 0 <= it < 12

fn one_ramp(name: Name, trips: [Trip]) -> Chart { chart_with([Ramp { name, trips }]) }

// Each site and its route let in some tenths of the swell's height.
fn chart_of(shelters: [(Tenths, Tenths)]) -> Chart {
  trips = List.filled_by(shelters.size, i => trip("S{i}", 10 * shelters[i].0, 10 * shelters[i].1))
  one_ramp("Town", trips)
}

fn ask(text: Str, chart: Chart, forecast: Forecast, now: Moment = Moment.epoch()) -> Text {
  (reply_to(text.bytes, chart, forecast, now) else panic("it's a request")).utf8_lossy()
}

test "the reply is what a diver would work out by hand" (
  shelters: [(Tenths, Tenths); 7],
  tenths: [Tenths; 10],
  gap: HourOfDay,
  start: HourOfDay,
  size: request.ReplySize,
) {
  // Two hours from half past touch three of the forecast's.
  text = "CALM t town 1970-01-01T{(start + 2).zero_pad(2)}:30+02:00 2h 5kn 0.3m 0.6m {size}b"
  forecast = swells(tenths.map(height => Height(Metres.units(10 * height))), missing: gap)
  lines = ask(text, chart_of(shelters), forecast).lines().map(line => Text(line))

  var suitable = List<(Int, Int, Text)>()
  for i, (site, route) in shelters {
    var end: Int = start
    while end < 10 and end != gap and tenths[end] * site <= 30 and tenths[end] * route <= 60 {
      end += 1
    }

    if end < start + 3 { continue }
    centimetres = site * max(tenths[start], max(tenths[start + 1], tenths[start + 2]))
    why = if end == 10 or end == gap { "nodata" } else { "rough" }
    line = "S{i} 0.{centimetres.zero_pad(2)}m {why} 1Jan {(end + 2).zero_pad(2)}:00"
    suitable.push((centimetres, -end, line))
  }

  if suitable.is_empty() {
    expect lines.size == 1 and lines[0].starts_with("NONE t ")
    return
  }

  var expected: List<Text> = ["OK t {suitable.size} calm, as of 1Jan 02:00"]
  for (_, _, line) in suitable.sorted() { expected.push(line) }
  while expected.join("\n").size > min(size, 3 * text.size) { _ = expected.pop() }
  expect lines == expected
}

fn after_loading(loads: [Load]) -> Forecast {
  var held = Forecast(loads[0].file)
  for load in loads[1..] { held = held.updated_by(load.file, load.at) }
  held
}

// Returns the reply to a drawn outing, once it's known to be the slow version's.
fn checked_reply(drawn: Outing) -> Text {
  now = Moment.from_seconds(60 * drawn.now_minute)
  reply = ask(drawn.plan.message(), drawn.chart, after_loading(drawn.loads), now)
  expect reply == drawn.expected_reply()
  reply
}

test "any ramp, limits, weather and updates get the reply that the slow version gives" (seed: u32) {
  _ = checked_reply(outing.draw(seed))
}

test "as the first file expires, drawn outings are refused, cut short or left as they were" {
  var refused = 0, cut_short = 0, unchanged = 0
  for seed in 0..400 {
    drawn = outing.draw(u32(seed))
    last_good = drawn.loads[0].file.issued.seconds() / 60 + 48 * 60
    before = checked_reply(Outing { ..drawn, now_minute: last_good })
    after = checked_reply(Outing { ..drawn, now_minute: last_good + 1 })
    if not before.starts_with("OK") { continue }
    if after.contains("no forecast") { refused += 1 }
    if after.starts_with("OK") and after != before { cut_short += 1 }
    if after == before { unchanged += 1 }
  }

  expect refused >= 5 and cut_short >= 5 and unchanged >= 5
}

test "the drawn outings meet every kind of reply, and ties and shortened lists" {
  replies = List.filled_by(400, seed => checked_reply(outing.draw(u32(seed))))
  for words in [
    "no such", "no routes", "is over", "too old", "no forecast", "too rough", "m rough", "nodata",
  ] {
    expect replies.count(reply => reply.contains(words)) >= 10
  }

  lists = replies.filter(reply => reply.starts_with("OK"))
  expect lists.count(reply => reply.words().get(2) != "{reply.lines().size - 1}") >= 40
  heights = lists.map(reply => reply.lines()[1..].filter_map(line => line.words().get(1)))
  expect heights.count(listed => listed.size > 1 and listed[0] == listed[1]) >= 40
}

// Returns the reply to a drawn search, once it's known to be what CALM's replies add up to.
fn checked_days(seed: u32) -> Text {
  drawn = guessing.draw(seed)
  now = Moment.from_seconds(drawn.now_second)
  reply = ask(drawn.message(), drawn.chart, drawn.forecast, now)
  expect reply == drawn.expected_reply(calm => ask(calm, drawn.chart, drawn.forecast, now))
  reply
}

test "WHEN tells a diver what sending CALM for every launch and ramp would" (seed: u32) {
  _ = checked_days(seed)
}

test "the drawn searches meet every mark and kind of reply, and shortened lists" {
  replies = List.filled_by(400, seed => checked_days(u32(seed)))
  for words in ["fit the day", "no such", "no routes", "is over", "too old", "rough", "nodata"] {
    expect replies.count(reply => reply.contains(words)) >= 5
  }

  marked = replies.filter(reply => not reply.starts_with("ERR") and not reply.contains("too old"))
  marks = marked.map(reply => reply.words().list()[2])
  for mark in ["Y", "?", "N", "-"] { expect marks.count(days => days.contains(mark)) >= 20 }
  expect marked.count(reply => reply.starts_with("NONE")) >= 10
  expect marked.count(reply => reply.words().list()[2].count("Y") >= reply.lines().size) >= 40
}

test "the longest heading fits the smallest reply, alone if the longest line doesn't" {
  name = "x".repeat(20)
  chart = one_ramp(name, [trip(name, 0, 0)])
  text = "WHEN 12345678 {name} 1969-12-31T12:00-12:00 13:00 10d 1h 5kn 1m 90b"
  expect ask(text, chart, swells([0])) == "OK 12345678 Y?????????, as of 31Dec 12:00"
  expect ask(text, chart, swells([])) == "NONE 12345678 ??????????, as of 31Dec 12:00"
}

test "a short request can be padded to get a long reply" {
  (chart, forecast) = (chart_of(List.filled(20, (0, 0))), swells([0, 0]))
  text = "CALM t town 1970-01-01T00:00Z 1h 5kn 1m 999b"
  expect ask(text, chart, forecast).lines().size == 1 + 3
  expect ask(text.pad_end(333), chart, forecast).lines().size == 1 + 20
}

test "a period is refused once it's over, but not while it's under way" {
  (chart, forecast) = (chart_of([(0, 0)]), swells([0, 0]))
  text = "CALM t town 1970-01-01T00:00Z 1h 5kn 1m"
  expect ask(text, chart, forecast, Moment.from_seconds(3599)).starts_with("OK t 1 calm")
  expect ask(text, chart, forecast, Moment.from_seconds(3600)) == "ERR t that period is over"
}

test "a forecast is good for exactly 48 hours, and before it's issued" (seconds: u8) {
  issued = Moment.from_seconds(Int(seconds))
  file = File { ..swell_file(hourly(List.filled(60, 0))), issued }
  (chart, forecast) = (chart_of([(0, 0)]), Forecast(file))
  text = "CALM t town 1970-01-03T06:00Z 1h 5kn 1m"
  expect ask(text, chart, forecast, issued + each(-100h, 0s, 48h)).starts_with("OK t 1 calm")
  expect ask(text, chart, forecast, issued + 48h + 1us)
    == "NONE t forecast too old, as of 1Jan 00:0{seconds / 60}"
}

// A file from the start of 1970 has 60 flat hours, but for a swell at 10:00 on the 3rd. One that's
// issued a day later amends only 06:00 and 07:00 on the 3rd.
fn amended() -> Forecast {
  first = swells(List.filled_by(60, hour => Height(if hour == 58 { 1 } else { 0 })))
  amendment = File { ..swell_file([(54, 0), (55, 0)]), issued: Moment.epoch() + 24h }
  first.updated_by(amendment, amendment.issued)
}

test "a kept hour is good for exactly 48 hours from the issue of its own file" {
  (chart, forecast, last_good) = (chart_of([(10, 10)]), amended(), Moment.epoch() + 48h)
  text = "CALM t town 1970-01-03T06:01Z 2h 5kn 0.5m"
  expect ask(text, chart, forecast, last_good)
    == "OK t 1 calm, as of 2Jan 00:00\nS0 0.00m rough 3Jan 10:00"
  expect ask(text, chart, forecast, last_good + 1us) == "NONE t no forecast for 3Jan 08:00"
}

test "an expired hour ends the calm that's promised, and can still be too rough" {
  (chart, forecast, now) = (chart_of([(10, 10)]), amended(), Moment.epoch() + 49h)
  expect ask("CALM t town 1970-01-03T06:00Z 2h 5kn 0.5m", chart, forecast, now)
    == "OK t 1 calm, as of 2Jan 00:00\nS0 0.00m nodata 3Jan 08:00"
  expect ask("CALM t town 1970-01-03T06:00Z 5h 5kn 0.5m", chart, forecast, now)
    == "NONE t too rough, as of 2Jan 00:00"
}

test "WHEN offers no launch that needs an expired hour, and calls its day rough only if it is" {
  (chart, forecast, last_good) = (chart_of([(10, 10)]), amended(), Moment.epoch() + 48h)
  (early, late) =
    ("WHEN t town 1970-01-03T04:00Z 09:00 1d", "WHEN t town 1970-01-03T08:00Z 12:00 1d")
  expect ask("{early} 2h 5kn 0.5m", chart, forecast, last_good)
    == "OK t Y, as of 2Jan 00:00\n3Jan 04:00 Town S0 0.00m rough 3Jan 10:00"

  now = last_good + 1us
  expect ask("{early} 2h 5kn 0.5m", chart, forecast, now)
    == "OK t Y, as of 2Jan 00:00\n3Jan 06:00 Town S0 0.00m nodata 3Jan 08:00"
  expect ask("{early} 3h 5kn 0.5m", chart, forecast, now) == "NONE t ?, as of 2Jan 00:00"
  expect ask("{late} 2h 5kn 0.5m", chart, forecast, now) == "NONE t ?, as of 2Jan 00:00"
  expect ask("{late} 3h 5kn 0.5m", chart, forecast, now) == "NONE t N, as of 2Jan 00:00"
}

test "a ramp that has no routes isn't said to be too rough" {
  expect ask("CALM t town 1970-01-01T00:00Z 1h 5kn 1m", chart_of([]), swells([0]))
    == "ERR t no routes from that ramp"
}

test "the longest names and numbers leave room for the best site in the smallest reply" {
  chart = one_ramp("a", List.filled(9, trip("x".repeat(20), 100, 100)))
  reply = ask("CALM 12345678 a 1969-12-31T23:00-01:00 1h 5kn 1m 90b", chart, swells([0.9]))
  expect reply.lines().size == 2
}

test "the highest waves and a long count leave room for the best site in the smallest reply" {
  chart = one_ramp("a", List.filled_by(1000, i => trip(i.zero_pad(20), 100, 100)))
  expect ask("CALM 12345678 a 1969-12-31T12:00-12:00 1h 5kn 99m 90b", chart, swells([99])) == """
    OK 12345678 1000 calm, as of 31Dec 12:00
    00000000000000000000 99.00m nodata 31Dec 13:00
    """
}

test "no datagram gets a reply that's itself a request" (rest: List<u8>) {
  datagram = concat([each("", "CALM ", "CALM CALM ", "WHEN ", "WHEN WHEN "), rest])
  bytes = reply_to(datagram, chart_of([]), swells([]), Moment.epoch()) else return
  expect request.split_tag(bytes) is none
}
