// Reads what a diver sends:
//
//     CALM TAG RAMP START HOURS WIND SITE-WAVES [ROUTE-WAVES] [SIZE]
//     CALM a1 Southport 2040-01-09T07:00+11:00 6h 20kn 0.5m 1.2m 160b
//
// Every number carries its unit, so one that's left out or misplaced can't pass for another.
import time
import ./units { Height, Knots, Metres, Minute }

const default_reply_size = 160  // one text message

// The reply repeats this, since datagrams can be duplicated and reordered.
pub type Tag = Text where 1 <= it.size <= 8 and it.bytes.all(c => c.is_letter() or c.is_digit())

// The smallest holds a heading and one site, with the longest tag and name.
pub type ReplySize = Int where 90 <= it <= 999

// From launch to return. The minute `end` isn't part of it.
pub data Period { start: Minute, end: Minute } where start < end

// A period takes in every hour that it touches, from `first_hour` up to but not including
// `end_hour`.
pub fn Period.first_hour(self) -> Int { @start / 60 }
pub fn Period.end_hour(self) -> Int { @end.ceil_div(60) }

pub data Limits { wind: Knots, site_waves: Height, route_waves: Height }

pub data Request {
  ramp: Text,  // in lower case
  period: Period,
  offset: time.Offset,  // of the diver's clock, which the reply uses too
  limits: Limits,
  reply_size: ReplySize,
}

pub table Refusal | message: Str {
  bad_form        | "want RAMP START 6h 20kn 0.5m"
  bad_start       | "start is like 2040-01-09T07:00+11:00"
  bad_hours       | "hours are like 6h"
  bad_wind        | "wind is like 20kn"
  bad_waves       | "waves are like 0.5m"
  bad_size        | "size is 90b to 999b"
  unknown_ramp    | "no such ramp"
  no_routes       | "no routes from that ramp"
  period_over     | "that period is over"
}

// Returns a request's tag and the words after it, or none if the datagram isn't a request at all.
pub fn split_tag(datagram: [u8]) -> (Tag, List<[u8]>)? {
  words = datagram.words().list()
  [keyword, tag, ..] = words[..] else return none
  if not keyword.equals_no_case_ascii("CALM") { return none }
  (try Tag.of(try tag.utf8()), copy words[2..])
}

// Reads the words after the tag. Case is ignored, since messengers capitalize as they please.
pub fn parse(words: [[u8]]) -> Request fails Refusal {
  var rest = words.map(word => word.utf8_lossy().lower_ascii())
  var reply_size: ReplySize = default_reply_size
  if rest.size > 5 and rest[rest.size - 1].ends_with("b") {
    reply_size = parse_reply_size(rest.remove(rest.size - 1)) else fail :bad_size
  }

  if rest.size is not 5 | 6 { fail :bad_form }
  (start, offset) = parse_start(rest[1]) else fail :bad_start
  period = parse_period(start, rest[2]) else fail :bad_hours
  limits = Limits {
    wind: parse_wind(rest[3]) else fail :bad_wind,
    site_waves: parse_height(rest[4]) else fail :bad_waves,
    route_waves: parse_height(rest[rest.size - 1]) else fail :bad_waves,
  }

  Request { ramp: rest[0], period, offset, limits, reply_size }
}

// This is RFC 3339 without the seconds. The offset is required, since a guess at it would give
// advice about the wrong hours.
fn parse_start(word: Str) -> (Minute, time.Offset)? {
  clock = word.first_bytes("2040-01-09T07:00".size)
  zone = word[clock.size..]
  if zone.starts_with(".") { return none }  // It would be read as a fraction of a second.
  with_seconds = "{clock}:00{zone}".upper_ascii()
  (start, offset) = time.Timestamp.parse_zoned(with_seconds) catch _ { return none }
  (try units.minute_of(start.moment()), offset)
}

fn parse_period(start: Minute, word: Str) -> Period? {
  hours = try parse_count(word, "h")
  if hours == 0 { return none }
  Period { start, end: try Minute.of(start + 60 * Int(hours)) }
}

fn parse_wind(word: Str) -> Knots? { Knots.of(try parse_count(word, "kn")) }

fn parse_height(word: Str) -> Height? { Height.of(try Metres.read(try word.strip_suffix("m"))) }

fn parse_reply_size(word: Str) -> ReplySize? { ReplySize.of(try parse_count(word, "b")) }

fn parse_count(word: Str, unit: Str) -> u32? {
  u32.of(try (try word.strip_suffix(unit)).parse_digits(10))
}
