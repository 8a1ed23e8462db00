// Draws a search, and works out its reply as a diver had to before there was WHEN: by sending CALM
// for each launch from each ramp. It goes by README.md, and reads only the text of CALM's replies.
import random
import ./chart { Chart }
import ./forecast { File, Forecast, Row, Swell, Wind }
import ./outing { Plan, clock, first_hour, one_of, ramp_names }
import ./units { Hour, Metres }

pub data Guessing {
  chart: Chart,
  forecast: Forecast,
  plan: Plan,  // for the first launch
  ramps: List<Text>,
  back_by: Text,
  days: Int,
  now_second: Int,
}

pub fn draw(seed: u32) -> Guessing {
  var rng = random.new(seed)
  (chart, forecast) = (outing.draw_chart(edit rng), draw_updated(edit rng))
  plan = Plan { ..outing.draw_plan(edit rng), hours: one_of(edit rng, [1, 2, 3, 5, 8]) }
  others = List.filled_by(rng.below(4), _ => one_of(edit rng, ramp_names).upper_ascii())
  spare_minutes = 60 * rng.below(12) + one_of(edit rng, [0, 0, -1, 1, 30])
  day_minutes = one_of(edit rng, [0, 0, 1, 1, 1, 1]) * (60 * plan.hours + spare_minutes)
  launch = 60 * (plan.start + 60 * rng.below(40))
  issued = forecast.issued.seconds()
  Guessing {
    chart,
    forecast,
    plan,
    ramps: [plan.ramp] + others,
    back_by: clock(plan.start + plan.offset + day_minutes),
    days: one_of(edit rng, [1, 1, 2, 3, 4, 6, 10]),
    now_second: one_of(edit rng, [
      0,
      0,
      launch,
      launch + 1,
      issued,
      issued + 1,
      issued + 48 * 3600 + 1,
    ]),
  }
}

// Half have an update from two days later, which leaves out a stretch of the hours.
fn draw_updated(edit rng: random.Rng) -> Forecast {
  first = Forecast(draw_file(edit rng))
  if rng.below(2) == 0 { return first }
  var rows = draw_file(edit rng).rows
  (from, count) = (first_hour + rng.below(72), rng.below(72))
  rows.retain((hour, _) => not (from <= hour < from + count))
  first.updated_by(File { issued: first.issued + 48h, rows }, first.issued + 48h)
}

// The weather holds for a while and then changes, so that calms last and launches and days tie.
fn draw_file(edit rng: random.Rng) -> File {
  kinds = List.filled_by(4, i => {
    swell = Swell { from: rng.below(361), metres: Metres.units(rng.below(1 + 150 * i)) }
    Row { wind: Wind { from: rng.below(361), knots: rng.below(8 + 10 * i) }, swells: [swell] }
  })

  var rows = Map<Hour, Row>(), kind = 0
  pace = one_of(edit rng, [2, 10, 40])
  for hour in first_hour..first_hour + 24 * (1 + rng.below(11)) {
    if rng.below(pace) == 0 { kind = rng.below(4) }
    if rng.below(60) != 0 { rows[hour] = kinds[kind] }
  }

  File { issued: Moment.from_seconds(3600 * (first_hour - rng.below(12))), rows }
}

pub fn Guessing.message(self) -> Text {
  days = "{@plan.start_word()} {@back_by} {@days}d"
  "WHEN {@plan.tag} {@ramps.join(",")} {days} {@plan.last_words()}"
}

// The launches of a day, with those that are in the past.
fn Guessing.launches(self, day: Int) -> List<Int> {
  var launch = @plan.start + 24 * 60 * day, end = launch + 1, launches = List<Int>()
  while clock(end + @plan.offset) != @back_by { end += 1 }
  while launch + 60 * @plan.hours <= end {
    launches.push(launch)
    launch += 60
  }

  launches
}

// Returns the day's mark, and its height and line if it has one.
fn Guessing.try_day(self, launches: [Int], ask: fn(Str) -> Text) -> (Text, (Metres, Text)?) {
  var mark: Text = if launches.is_empty() { "-" } else { "N" }, best: (Metres, Text)? = none
  for launch in launches {
    for named in @ramps {
      reply = ask(Plan { ..@plan, ramp: named, start: launch }.message())
      if reply.contains("no forecast") { mark = "?" }
      site_line = reply.lines().get(1) else continue
      height = Metres.read(site_line.words().list()[1].trim_suffix("m")) else panic("no height")
      if best is some((lowest, _)) and lowest <= height { continue }
      ramp = ramp_names.first_where(name => name.equals_no_case_ascii(named)) else panic("no ramp")
      best = (height, "\n{@plan.time(launch)} {ramp} {site_line}")
    }
  }

  (if best is none { mark } else { "Y" }, best)
}

pub fn Guessing.expected_reply(self, ask: fn(Str) -> Text) -> Text {
  tag = @plan.tag
  if @launches(0).is_empty() { return "ERR {tag} hours don't fit the day" }
  for ramp in @ramps {
    reply = ask(Plan { ..@plan, ramp }.message())
    if reply.ends_with("ramp") { return reply }
  }

  left = List.filled_by(@days, day => @launches(day).filter(launch => 60 * launch >= @now_second))
  if left.all(launches => launches.is_empty()) { return "ERR {tag} that period is over" }
  as_of = "as of {@plan.time(@forecast.issued.seconds() / 60)}"
  if @now_second - @forecast.issued.seconds() > 48 * 3600 {
    return "NONE {tag} forecast too old, {as_of}"
  }

  tried = left.map(launches => @try_day(launches, ask))
  marks = tried.map(day => day.0).join("")
  heading = "{if marks.contains("Y") { "OK" } else { "NONE" }} {tag} {marks}, {as_of}"
  var lines = tried.filter_map(day => day.1)
  loop {
    reply = heading + lines.map(line => line.1).join("")
    if reply.size <= min(@plan.size else 160, 3 * @message().size) { return reply }
    _ = lines.remove(
      lines.find_last_where(line => lines.all(other => other.0 <= line.0))
        else panic("the heading fits")
    )
  }
}
