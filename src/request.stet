// Reads what a diver sends:
//
//     CALM TAG RAMP START HOURS WIND SITE-WAVES [ROUTE-WAVES] [SIZE]
//     CALM a1 Southport 2040-01-09T07:00+11:00 6h 20kn 0.5m 1.2m 160b
//
//     WHEN TAG RAMPS START BACK-BY DAYS HOURS WIND SITE-WAVES [ROUTE-WAVES] [SIZE]
//     WHEN w1 Southport,Dover 2040-01-09T06:00+11:00 18:00 3d 5h 20kn 0.7m 1.2m 160b
//
// Every number carries its unit, so one that's left out or misplaced can't pass for another.
import time
import ./units { Height, Knots, Metres, Minute }

const default_reply_size = 160  // one text message
const max_ramps = 5
const minutes_per_day = 24 * 60

pub type Keyword = calm | when

// The reply repeats this, since datagrams can be duplicated and reordered.
pub type Tag = Text where 1 <= it.size <= 8 and it.bytes.all(c => c.is_letter() or c.is_digit())

// The smallest holds a heading and one site, with the longest tag and name.
pub type ReplySize = Int where 90 <= it <= 999

// From launch to return. The minute `end` isn't part of it.
pub data Period { start: Minute, end: Minute } where start < end

// A period takes in every hour that it touches, from `first_hour` up to but not including
// `end_hour`.
pub fn Period.first_hour(self) -> Int { @start / 60 }
pub fn Period.end_hour(self) -> Int { @end.ceil_div(60) }

pub data Limits { wind: Knots, site_waves: Height, route_waves: Height }

// What CALM asks.
pub data CalmRequest {
  ramp: Text,  // in lower case
  period: Period,
  offset: time.Offset,  // of the diver's clock, which the reply uses too
  limits: Limits,
  reply_size: ReplySize,
}

pub type DayCount = Int where 1 <= it <= 10
pub type MinuteOfDay = Int where 0 <= it < minutes_per_day

// The days that a diver could go out on, which are numbered from 0.
pub data Schedule {
  start: Minute,         // of the first day
  offset: time.Offset,   // of the diver's clock, which the reply uses too
  back_by: MinuteOfDay,  // on that clock
  day_count: DayCount,
  trip_minutes: Int,  // from launch to return
} where trip_minutes > 0

// A day ends when the diver's clock next shows the time to be back by, up to 24 hours on.
pub fn Schedule.day_minutes(self) -> Int {
  1 + (@back_by - (@start + @offset) - 1).floor_mod(minutes_per_day)
}

pub fn Schedule.start_of(self, day: Int) -> Int { @start + minutes_per_day * day }
pub fn Schedule.end_of(self, day: Int) -> Int { @start_of(day) + @day_minutes() }
pub fn Schedule.day_of(self, launch: Minute) -> Int { (launch - @start) / minutes_per_day }

// What WHEN asks.
pub data Search {
  ramps: List<Text>,  // in lower case, each once, in the diver's order
  schedule: Schedule,
  limits: Limits,
  reply_size: ReplySize,
}

pub table Refusal | message: Str {
  bad_calm_form   | "want RAMP START 6h 20kn 0.5m"
  bad_search_form | "want RAMPS START 18:00 3d 6h 20kn 0.5m"
  bad_ramps       | "ramps are 1 to 5"
  bad_start       | "start is like 2040-01-09T07:00+11:00"
  bad_back_by     | "back by is like 18:00"
  bad_days        | "days are 1d to 10d"
  bad_hours       | "hours are like 6h"
  bad_wind        | "wind is like 20kn"
  bad_waves       | "waves are like 0.5m"
  bad_size        | "size is 90b to 999b"
  day_too_short   | "hours don't fit the day"
  unknown_ramp    | "no such ramp"
  no_routes       | "no routes from that ramp"
  period_over     | "that period is over"
}

// Returns a request's keyword, its tag and the words after those, or none if the datagram isn't a
// request at all.
pub fn split_tag(datagram: [u8]) -> (Keyword, Tag, List<[u8]>)? {
  words = datagram.words().list()
  [first, tag, ..] = words[..] else return none
  keyword = try Keyword.from_name(first.utf8_lossy().lower_ascii())
  (keyword, try Tag.of(try tag.utf8()), copy words[2..])
}

// Reads the words after CALM's tag.
pub fn parse_calm(words: [[u8]]) -> CalmRequest fails Refusal {
  (rest, reply_size) = split_reply_size(words, required: 5)
  if rest.size is not 5 | 6 { fail :bad_calm_form }
  (start, offset) = parse_start(rest[1]) else fail :bad_start
  period = parse_period(start, rest[2]) else fail :bad_hours
  CalmRequest { ramp: rest[0], period, offset, limits: parse_limits(rest[3..]), reply_size }
}

// Reads the words after WHEN's tag.
pub fn parse_search(words: [[u8]]) -> Search fails Refusal {
  (rest, reply_size) = split_reply_size(words, required: 7)
  if rest.size is not 7 | 8 { fail :bad_search_form }
  ramps = parse_ramps(rest[0]) else fail :bad_ramps
  (start, offset) = parse_start(rest[1]) else fail :bad_start
  back_by = parse_clock(rest[2]) else fail :bad_back_by
  day_count = parse_days(rest[3]) else fail :bad_days
  first_trip = parse_period(start, rest[4]) else fail :bad_hours
  limits = parse_limits(rest[5..])

  schedule = Schedule { start, offset, back_by, day_count, trip_minutes: first_trip.end - start }
  if schedule.trip_minutes > schedule.day_minutes() { fail :day_too_short }
  if Minute.of(schedule.end_of(day_count - 1)) is none { fail :bad_start }
  Search { ramps, schedule, limits, reply_size }
}

// Returns the other words in lower case, since messengers capitalize as they please.
fn split_reply_size(words: [[u8]], required: Size) -> (List<Text>, ReplySize) fails Refusal {
  var rest = words.map(word => word.utf8_lossy().lower_ascii())
  var reply_size: ReplySize = default_reply_size
  if rest.size > required and rest[rest.size - 1].ends_with("b") {
    reply_size = parse_reply_size(rest.remove(rest.size - 1)) else fail :bad_size
  }

  (rest, reply_size)
}

fn parse_limits(words: [Text]) -> Limits fails Refusal {
  require words.size is 2 | 3

  Limits {
    wind: parse_wind(words[0]) else fail :bad_wind,
    site_waves: parse_height(words[1]) else fail :bad_waves,
    route_waves: parse_height(words[words.size - 1]) else fail :bad_waves,
  }
}

fn parse_ramps(word: Str) -> List<Text>? {
  var names = List<Text>()
  for name in word.split(',') {
    if name.is_empty() { return none }
    _ = names.push_unique(name)
  }

  if names.size <= max_ramps { names } else { none }
}

// This is RFC 3339 without the seconds. The offset is required, since a guess at it would give
// advice about the wrong hours.
fn parse_start(word: Str) -> (Minute, time.Offset)? {
  clock = word.first_bytes("2040-01-09T07:00".size)
  zone = word[clock.size..]
  if zone.starts_with(".") { return none }  // It would be read as a fraction of a second.
  with_seconds = "{clock}:00{zone}".upper_ascii()
  (start, offset) = time.Timestamp.parse_zoned(with_seconds) catch _ { return none }
  (try units.minute_of(start.moment()), offset)
}

fn parse_clock(word: Str) -> MinuteOfDay? {
  if word.size != "18:00".size { return none }  // It would be read with seconds too.
  clock = try time.TimeOfDay.parse(word)
  60 * clock.hour + clock.minute
}

fn parse_days(word: Str) -> DayCount? { DayCount.of(try parse_count(word, "d")) }

fn parse_period(start: Minute, word: Str) -> Period? {
  hours = try parse_count(word, "h")
  if hours == 0 { return none }
  Period { start, end: try Minute.of(start + 60 * Int(hours)) }
}

fn parse_wind(word: Str) -> Knots? { Knots.of(try parse_count(word, "kn")) }

fn parse_height(word: Str) -> Height? { Height.of(try Metres.read(try word.strip_suffix("m"))) }

fn parse_reply_size(word: Str) -> ReplySize? { ReplySize.of(try parse_count(word, "b")) }

fn parse_count(word: Str, unit: Str) -> u32? {
  u32.of(try (try word.strip_suffix(unit)).parse_digits(10))
}
