// The text of each reply, and how it's shortened to fit.
//
//     OK a1 3 calm, as of 8Jan 17:00
//     Lee-Bank 0.21m nodata 10Jan 06:00
//     Black-Reef 0.34m rough 9Jan 15:00
//
//     OK w1 YN?, as of 8Jan 17:00
//     9Jan 06:00 Southport Lee-Bank 0.21m nodata 10Jan 06:00
import time
import ./advice { Pick }
import ./launches { Day, Offer }
import ./request { Refusal, Tag }
import ./units { Metres, Minute }

// A reply before it's fitted to the messenger, unless it's a Calendar. Extras can be dropped, the
// last one first.
pub data Draft { heading: Text, extras: List<Text> = [] }

// WHEN's days before they're fitted. The lines are in order of date, and the roughest is dropped
// first. The heading still marks every day.
pub data Calendar { heading: Text, lines: List<Line> }

// A day's line, and what decides how soon it's dropped.
pub data Line { waves: Metres, launch: Minute, text: Text }

// The heading counts every site that suits, so the diver can tell when some were dropped.
pub fn sites(tag: Tag, picks: [Pick], issued: Moment, offset: time.Offset) -> Draft {
  claim result.heading.starts_with("OK {tag} {picks.size} calm")
  claim result.extras.size == picks.size
  claim every i in 0..picks.size { result.extras[i] == site_line(picks[i], offset) }

  Draft {
    heading: "OK {tag} {picks.size} calm, {as_of(issued, offset)}",
    extras: picks.map(pick => site_line(pick, offset)),
  }
}

fn site_line(pick: Pick, offset: time.Offset) -> Text {
  claim result.starts_with("\n{pick.site} ")

  "\n{site_words(pick, offset)}"
}

fn site_words(pick: Pick, offset: time.Offset) -> Text {
  ending = match pick.ending {
    :rough => "rough"
    :no_forecast => "nodata"
  }

  "{pick.site} {pick.waves}m {ending} {local_time(60 * pick.calm_until, offset)}"
}

pub fn days(tag: Tag, planned: [Day], issued: Moment, offset: time.Offset) -> Calendar {
  claim result.heading.starts_with(if planned.any(day => day is :suits(_)) { "OK" } else { "NONE" })
  claim result.lines == lines_for(planned, offset)

  lines = lines_for(planned, offset)
  verdict = if lines.is_empty() { "NONE" } else { "OK" }
  heading = "{verdict} {tag} {planned.map(mark).join("")}, {as_of(issued, offset)}"
  Calendar { heading, lines }
}

table mark(day: Day) -> Str {
  :suits(_)    => "Y"
  :no_forecast => "?"
  :rough       => "N"
  :over        => "-"
}

fn lines_for(planned: [Day], offset: time.Offset) -> List<Line> {
  claim result.size == planned.count(day => day is :suits(_))
  claim every line in result {
    any day in planned {
      day is :suits(offer)
        and line.waves == offer.pick.waves
        and line.launch == offer.period.start
        and line == line_for(offer, offset)
    }
  }

  claim every day in planned {
    if day is :suits(offer) { result.has(line_for(offer, offset)) }
  }

  planned.filter_map(day => if day is :suits(offer) { line_for(offer, offset) } else { none })
}

fn line_for(offer: Offer, offset: time.Offset) -> Line {
  Offer { period, ramp, pick, .. } = offer
  text = "\n{local_time(period.start, offset)} {ramp} {site_words(pick, offset)}"
  Line { waves: pick.waves, launch: period.start, text }
}

pub fn Calendar.fit(self, room: Int) -> List<u8> {
  require @heading.size <= room
  claim result.size <= room and result.starts_with(@heading)
  claim result
    == @heading.bytes
      + calmest_that_fit(@lines, room - @heading.size).flat_map(line => line.text.bytes)

  var bytes = copy @heading.bytes
  for line in calmest_that_fit(@lines, room - @heading.size) { bytes.extend(line.text) }
  bytes
}

spec fn goes_before(a: Line, b: Line) -> Bool {
  a.waves > b.waves or (a.waves == b.waves and a.launch > b.launch)
}

fn calmest_that_fit(lines: [Line], room: Int) -> List<Line> {
  claim result.is_empty() or result.sum(line => line.text.size) <= room
  claim every line in result { lines.has(line) }

  // The harm: no line is kept while a calmer one is lost.
  claim every line in lines {
    result.has(line) or every kept in result { not goes_before(kept, line) }
  }

  // The last to be dropped didn't fit beside those that are left.
  claim result == lines or any last in lines {
    result.count_of(last) < lines.count_of(last)
      and result.sum(line => line.text.size) + last.text.size > room
      and (every kept in result { not goes_before(kept, last) })
      and every line in lines { result.has(line) or not goes_before(last, line) }
  }

  var shown = copy lines
  while shown.sum(line => line.text.size) > room
      and shown.find_max_by(line => (line.waves, line.launch)) is some(roughest) {
    invariant every line: Line { shown.count_of(line) <= lines.count_of(line) }

    _ = shown.remove(roughest)
  }

  shown
}

pub fn too_rough(tag: Tag, issued: Moment, offset: time.Offset) -> Draft {
  Draft { heading: "NONE {tag} too rough, {as_of(issued, offset)}" }
}

pub fn too_old(tag: Tag, issued: Moment, offset: time.Offset) -> Draft {
  Draft { heading: "NONE {tag} forecast too old, {as_of(issued, offset)}" }
}

pub fn no_forecast(tag: Tag, hour: Int, offset: time.Offset) -> Draft {
  Draft { heading: "NONE {tag} no forecast for {local_time(60 * hour, offset)}" }
}

pub fn refusal(tag: Tag, reason: Refusal) -> Draft {
  Draft { heading: "ERR {tag}", extras: [" {reason.message}"] }
}

fn as_of(issued: Moment, offset: time.Offset) -> Text {
  "as of {local_time(issued.seconds() / 60, offset)}"
}

fn local_time(minute: Int, offset: time.Offset) -> Text {
  moment = Moment.from_seconds(60 * (minute + offset))
  (date, clock) = (time.date(moment), time.time_of_day(moment))
  month = time.month_names[date.month - 1][..3]
  "{date.day}{month} {clock.hour.zero_pad(2)}:{clock.minute.zero_pad(2)}"
}

spec fn Draft.size(self) -> Int { @heading.size + @extras.sum(extra => extra.size) }

// The heading, and the first `count` extras in full.
spec fn Draft.cut_to(self, count: Int) -> [u8] {
  require 0 <= count <= @extras.size

  @heading.bytes + @extras[..count].flat_map(extra => extra.bytes)
}

// The bytes are the heading, and as many whole extras from the top as there's room for.
pub spec fn Draft.shortens_to(self, bytes: [u8], room: Int) -> Bool {
  opaque

  bytes.size <= room and any count in 0..=@extras.size {
    bytes == @cut_to(count) and (count == @extras.size or bytes.size + @extras[count].size > room)
  }
}

// It stops at the first extra that doesn't fit, since a shorter one after that is a worse site.
pub fn Draft.fit(self, room: Int) -> List<u8> {
  require @heading.size <= room
  claim result.size <= room and result.starts_with(@heading)
  claim @shortens_to(result, room)
  claim if @extras.is_empty() or @size() <= room { result == @cut_to(@extras.size) }

  var bytes = copy @heading.bytes
  for count, extra in @extras {
    invariant bytes == @cut_to(count) and bytes.size <= room
    invariant bytes.size == @heading.size + @extras[..count].sum(added => added.size)

    if bytes.size + extra.size > room { return bytes }
    bytes.extend(extra)
  }

  bytes
}
