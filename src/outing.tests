// Draws a chart, forecasts and a diver's plan, and works out the reply slowly, a minute at a time.
// It follows SPEC.md, README.md and NOTES.md, and calls none of the code that it checks.
import random
import ./chart { Chart, Name, Ramp, Trip }
import ./exposure { Exposure }
import ./forecast { File, Row, Swell, Wind }
import ./units { Hour, Metres }

// Everything happens in January 1970, so a minute's date is easy to work out.
pub const first_hour = 9 * 24
pub const ramp_names: List<Name> = ["Town", "Dover", "North-Slip"]

pub data Plan {
  tag: Text,
  ramp: Text,
  start: Int,  // in minutes
  hours: Int,
  offset: Int,
  knots: Int,
  site_centimetres: Int,
  route_centimetres: Int?,
  size: Int?,
  padding: Int,
}

// A file, and what the server's clock said when it was loaded.
pub data Load { file: File, at: Moment }

pub data Outing { chart: Chart, loads: List<Load>, plan: Plan, now_minute: Int }

pub fn draw(seed: u32) -> Outing {
  var rng = random.new(seed)
  (chart, files, plan) = (draw_chart(edit rng), draw_files(edit rng), draw_plan(edit rng))
  end = plan.start + 60 * plan.hours
  last_good = one_of(edit rng, files).issued.seconds() / 60 + 48 * 60
  now_minute = one_of(edit rng, [0, 0, 0, 0, 0, 0, end - 1, end, last_good, last_good + 1])
  loads = files.map(file => {
    Load { file, at: one_of(edit rng, files).issued + one_of(edit rng, [-1us, 0s, 100h]) }
  })

  Outing { chart, loads, plan, now_minute }
}

pub fn one_of<T: Copy>(edit rng: random.Rng, choices: [T]) -> T { choices[rng.below(choices.size)] }

pub fn sometimes(edit rng: random.Rng, low: Int, high: Int) -> Int? {
  if rng.below(3) == 0 { none } else { low + rng.below(high - low + 1) }
}

// No two degrees are alike, so a wrong bearing gives a wrong height.
fn draw_exposure(edit rng: random.Rng) -> Exposure {
  var drawn = Exposure { fetches: [0; 360], swell_shares: [0; 360] }
  (most_fetch, most_share) = (one_of(edit rng, [500, 20_000, 500_000]), rng.below(1_000_001))
  for degrees in 0..360 {
    drawn.fetches[degrees] = rng.below(most_fetch + 1)
    drawn.swell_shares[degrees] = rng.below(most_share + 1)
  }

  drawn
}

// The ramps share sites, in different orders. There are few exposures, so that sites often tie.
pub fn draw_chart(edit rng: random.Rng) -> Chart {
  exposures = List.filled_by(4, _ => draw_exposure(edit rng))
  var ramps = Map<Text, Ramp>(), sites = List.filled_by(14, i => i)
  for name in ramp_names {
    rng.shuffle(edit sites)
    trips = sites[..rng.below(15)].map(i => Trip {
      site: "S{i}{"x".repeat(7 * i % 18)}",
      at_site: exposures[i % 4],
      on_route: one_of(edit rng, exposures),
    })

    ramps[name.lower_ascii()] = Ramp { name, trips }
  }

  Chart { ramps }
}

// A file for nearly the whole day, and then up to three updates, which may have been issued
// earlier or at the same time.
fn draw_files(edit rng: random.Rng) -> List<File> {
  issues = List.filled_by(6, _ => Moment.from_seconds(60 * (60 * first_hour - rng.below(4000))))
  List.filled_by(1 + rng.below(4), i => {
    left_out = rng.below(if i == 0 { 3 } else { 25 })
    issued = one_of(edit rng, issues)
    draw_file(edit rng, issued, left_out)
  })
}

fn draw_file(edit rng: random.Rng, issued: Moment, left_out: Int) -> File {
  var rows = Map<Hour, Row>(), order = List.filled_by(24, i => first_hour + i)
  rng.shuffle(edit order)
  for hour in order[left_out..] {
    swells = List.filled_by(one_of(edit rng, [0, 1, 2, 2, 3, 10]), _ => {
      Swell { from: rng.below(361), metres: Metres.units(rng.below(150)) }
    })

    rows[hour] = Row { wind: Wind { from: rng.below(361), knots: rng.below(25) }, swells }
  }

  File { issued, rows }
}

pub fn draw_plan(edit rng: random.Rng) -> Plan {
  Plan {
    tag: "Tag45678"[..1 + rng.below(8)],
    ramp: if rng.below(20) == 0 { "Nowhere" } else { one_of(edit rng, ramp_names) },
    start: 60 * (first_hour - 1 + rng.below(22)) + one_of(edit rng, [0, 0, 1, 30, 59]),
    hours: 1 + rng.below(4),
    offset: one_of(edit rng, [0, 345, 660, 840, -210, -720]),
    knots: 18 + rng.below(12),
    site_centimetres: 30 + rng.below(200),
    route_centimetres: sometimes(edit rng, 30, 300),
    size: sometimes(edit rng, 90, 400),
    padding: one_of(edit rng, [0, 0, 10, 400]),
  }
}

pub fn clock(minutes: Int) -> Text {
  "{(minutes / 60 % 24).zero_pad(2)}:{(minutes % 60).zero_pad(2)}"
}

fn metres(centimetres: Int) -> Text { "{centimetres / 100}.{(centimetres % 100).zero_pad(2)}m" }

fn Plan.day(self, minute: Int) -> Int { 1 + (minute + @offset) / (24 * 60) }

pub fn Plan.time(self, minute: Int) -> Text { "{@day(minute)}Jan {clock(minute + @offset)}" }

pub fn Plan.start_word(self) -> Text {
  zone = "{if @offset < 0 { "-" } else { "+" }}{clock(@offset.abs())}"
  "1970-01-{@day(@start).zero_pad(2)}T{clock(@start + @offset)}{zone}"
}

pub fn Plan.last_words(self) -> Text {
  var text = "{@hours}h {@knots}kn {metres(@site_centimetres)}"
  if @route_centimetres is some(limit) { text.add(" {metres(limit)}") }
  if @size is some(size) { text.add(" {size}b") }
  text + " ".repeat(@padding)
}

pub fn Plan.message(self) -> Text { "CALM {@tag} {@ramp} {@start_word()} {@last_words()}" }

// Of the files that have a say, returns the one that stands once they've all been loaded.
fn Outing.deciding_file(self, has_a_say: fn(File) -> Bool) -> read File? {
  var held = try @loads.find_where(load => has_a_say(load.file))
  for i, load in @loads {
    issued = @loads[held].file.issued
    if i > held and has_a_say(load.file) and (load.file.issued >= issued or issued > load.at) {
      held = i
    }
  }

  @loads[held].file
}

fn Outing.file_for(self, hour: Int) -> read File? { @deciding_file(file => file.rows.has(hour)) }

fn Outing.weather_in(self, hour: Int) -> read Row? { (try @file_for(hour)).rows.get(hour) }

fn Outing.is_too_old(self, file: File) -> Bool {
  60 * @now_minute - file.issued.seconds() > 48 * 3600
}

fn Outing.has_expired(self, minute: Int) -> Bool {
  @file_for(minute / 60) is some(file) and @is_too_old(file)
}

// waves.tests compares these constants with the published formulas.
fn Outing.centimetres_at(self, place: Exposure, hour: Hour) -> Int {
  var energy = 0
  for twelfths in 1..=12 {
    weather = @weather_in(hour - (12 - twelfths)) else continue
    squared = weather.wind.knots * weather.wind.knots
    raised = (squared * min(place.fetches[weather.wind.from % 360], 624 * squared) + 1447) / 1448
    energy = max(energy, (raised * twelfths * twelfths + 143) / 144)
  }

  for swell in (@weather_in(hour) else panic("it's listed")).swells {
    share = place.swell_shares[swell.from % 360]
    energy += (swell.metres.units * swell.metres.units * share + 999_999) / 1_000_000
  }

  var height = 0
  while height * height < energy { height += 1 }
  height
}

// Returns the site's waves, if that minute is calm.
fn Outing.calm_waves(self, trip: Trip, minute: Int) -> Int? {
  weather = try @weather_in(minute / 60)
  site = @centimetres_at(trip.at_site, minute / 60)
  route = @centimetres_at(trip.on_route, minute / 60)
  is_rough = weather.wind.knots > @plan.knots
    or site > @plan.site_centimetres
    or route > (@plan.route_centimetres else @plan.site_centimetres)
  if is_rough { none } else { site }
}

// Returns a line for each site that suits, best first.
fn Outing.site_lines(self, trips: [Trip], end: Int) -> List<Text> {
  var suitable = List<(Int, Int, Int, Text)>()
  for position, trip in trips {
    var minute = @plan.start, highest = 0
    while @calm_waves(trip, minute) is some(waves) {
      if minute < end { highest = max(highest, waves) }
      minute += 1
    }

    var told = @plan.start
    while told < minute and not @has_expired(told) { told += 1 }
    why = if told == minute and @file_for(minute / 60) is not none { "rough" } else { "nodata" }
    line = "{trip.site} {metres(highest)} {why} {@plan.time(told)}"
    if minute >= end { suitable.push((highest, -minute, position, line)) }
  }

  suitable.sorted().map(site => site.3)
}

pub fn Outing.expected_reply(self) -> Text {
  (tag, end) = (@plan.tag, @plan.start + 60 * @plan.hours)
  ramp = @chart.ramps.get(@plan.ramp.lower_ascii()) else return "ERR {tag} no such ramp"
  if ramp.trips.is_empty() { return "ERR {tag} no routes from that ramp" }
  if @now_minute >= end { return "ERR {tag} that period is over" }
  latest = @deciding_file(_ => true) else panic("there's a file")
  issued = @plan.time(latest.issued.seconds() / 60)
  if @is_too_old(latest) { return "NONE {tag} forecast too old, as of {issued}" }

  for minute in @plan.start..end {
    if @file_for(minute / 60) is none {
      return "NONE {tag} no forecast for {@plan.time(minute - minute % 60)}"
    }
  }

  sites = @site_lines(ramp.trips, end)
  if sites.is_empty() { return "NONE {tag} too rough, as of {issued}" }
  for minute in @plan.start..end {
    if @has_expired(minute) {
      return "NONE {tag} no forecast for {@plan.time(minute - minute % 60)}"
    }
  }

  var lines = ["OK {tag} {sites.size} calm, as of {issued}"] + sites
  while lines.join("\n").size > min(@plan.size else 160, 3 * @plan.message().size) {
    _ = lines.pop()
  }

  lines.join("\n")
}
