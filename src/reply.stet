// Decides what a datagram is answered with.
import ./advice
import ./chart { Chart, Ramp, Trip }
import ./expiry { Outlook }
import ./forecast { Forecast }
import ./launches
import ./request { Period, CalmRequest, Search, Tag }
import ./wording { Draft }

// A sender's address can be forged, so a long reply to a short request could flood someone else.
// This is QUIC's limit for an address that hasn't been checked.
const max_amplification = 3

// The terms of the claims below.

spec fn calm_request_in(datagram: [u8]) -> (Tag, CalmRequest)? {
  (keyword, tag, words) = try request.split_tag(datagram)
  if keyword is :calm and request.parse_calm(words) returns asked { (tag, asked) } else { none }
}

spec fn search_in(datagram: [u8]) -> (Tag, Search)? {
  (keyword, tag, words) = try request.split_tag(datagram)
  if keyword is :when and request.parse_search(words) returns search { (tag, search) } else { none }
}

spec fn size_asked_in(datagram: [u8]) -> Int? {
  if calm_request_in(datagram) is some((_, asked)) { return asked.reply_size }
  if search_in(datagram) is some((_, search)) { search.reply_size } else { none }
}

// The trips from the diver's ramp. There are none to consider once the period is over.
spec fn trips_for(asked: CalmRequest, chart: Chart, now: Moment) -> [Trip] {
  if chart.ramps.get(asked.ramp) is some(ramp) and now.micros() < 60_000_000 * asked.period.end {
    ramp.trips
  } else {
    []
  }
}

spec fn has_a_site_for(asked: CalmRequest, chart: Chart, forecast: Forecast, now: Moment) -> Bool {
  now - forecast.issued <= 48h
    and advice.is_fresh(asked.period, forecast, now)
    and any trip in trips_for(asked, chart, now) {
      advice.suits(trip, forecast, asked.limits, asked.period)
    }
}

// Every ramp has a route, a launch is left and the forecast hasn't expired.
spec fn can_plan(search: Search, chart: Chart, forecast: Forecast, now: Moment) -> Bool {
  now - forecast.issued <= 48h
    and (every key in search.ramps { chart.ramps.get(key) is some(ramp) and ramp.trips.size > 0 })
    and any period: Period, day: Int { launches.is_launch(period, search.schedule, day, now) }
}

spec fn has_a_day_for(search: Search, chart: Chart, forecast: Forecast, now: Moment) -> Bool {
  can_plan(search, chart, forecast, now) and any day in 0..search.schedule.day_count {
    launches.day_suits(day, search, chart, forecast, now)
  }
}

// Returns none for a datagram that isn't a request. No reply begins as a request does, so two
// servers can't be set talking to each other.
pub fn reply_to(datagram: [u8], chart: Chart, forecast: Forecast, now: Moment) -> List<u8>? {
  claim if result is some(bytes) { bytes.size <= 3 * datagram.size }
  claim (result is none) == (request.split_tag(datagram) is none)

  // A reply fits the size that was asked for, or the smallest messenger if that can't be read.
  claim if result is some(bytes) { bytes.size <= (size_asked_in(datagram) else 90) }

  // A diver is told OK exactly when a site suits them, by a forecast that hasn't expired.
  claim if result is some(bytes) and search_in(datagram) is none {
    bytes.starts_with("OK")
      == (calm_request_in(datagram) is some((_, asked))
        and has_a_site_for(asked, chart, forecast, now))
  }

  claim if result is some(bytes) and search_in(datagram) is some((_, search)) {
    bytes.starts_with("OK") == has_a_day_for(search, chart, forecast, now)
  }

  // The harm: nobody is sent out on a forecast that's more than 48 hours old.
  claim if result is some(bytes) and bytes.starts_with("OK") { now - forecast.issued <= 48h }
  claim if result is some(bytes)
      and bytes.starts_with("OK")
      and calm_request_in(datagram) is some((_, asked)) {
    every minute in asked.period.start..asked.period.end { forecast.is_fresh(minute / 60, now) }
  }

  // An OK to CALM is the ranking for this diver, less only the worst sites that there's no room
  // for.
  claim if calm_request_in(datagram) is some((tag, asked))
      and has_a_site_for(asked, chart, forecast, now) {
    picks = advice.rank(trips_for(asked, chart, now), forecast, asked.limits, asked.period)
      .map(pick => advice.as_told(pick, forecast, asked.period, now))
    whole = wording.sites(tag, picks, forecast.issued, asked.offset)
    result is some(bytes) and whole.shortens_to(bytes, min(asked.reply_size, 3 * datagram.size))
  }

  // The reply to WHEN is this diver's days, with all of the lines that were kept for its room.
  claim if search_in(datagram) is some((tag, search)) and can_plan(search, chart, forecast, now) {
    planned = launches.plan(search, chart, forecast, now)
    room = min(search.reply_size, 3 * datagram.size)
    whole = wording.days(tag, planned, forecast.issued, search.schedule.offset)
    result is some(bytes) and bytes == whole.fit(room)
  }

  (keyword, tag, words) = try request.split_tag(datagram)
  most = max_amplification * datagram.size
  match keyword {
    :calm => {
      asked = request.parse_calm(words) catch reason {
        return wording.refusal(tag, reason).fit(most)
      }

      bytes = draft_sites(tag, asked, chart, forecast, now).fit(min(most, asked.reply_size))
      prove bytes.starts_with("OK") == has_a_site_for(asked, chart, forecast, now)
      prove calm_request_in(datagram) == (tag, asked)
      bytes
    }
    :when => {
      search = request.parse_search(words) catch reason {
        return wording.refusal(tag, reason).fit(most)
      }

      room = min(most, search.reply_size)
      if draft_obstacle(tag, search, chart, forecast, now) is some(draft) { return draft.fit(room) }
      planned = launches.plan(search, chart, forecast, now)
      wording.days(tag, planned, forecast.issued, search.schedule.offset).fit(room)
    }
  }
}

fn draft_sites(
  tag: Tag,
  asked: CalmRequest,
  chart: Chart,
  forecast: Forecast,
  now: Moment,
) -> Draft {
  claim if has_a_site_for(asked, chart, forecast, now) {
    picks = advice.rank(trips_for(asked, chart, now), forecast, asked.limits, asked.period)
      .map(pick => advice.as_told(pick, forecast, asked.period, now))
    result == wording.sites(tag, picks, forecast.issued, asked.offset)
      and result.heading.starts_with("OK")
  } else {
    result.heading.starts_with("ERR") or result.heading.starts_with("NONE")
  }

  CalmRequest { ramp, period, offset, limits, .. } = asked
  Ramp { trips, .. } = chart.ramps.get(ramp) else return wording.refusal(tag, :unknown_ramp)
  if trips.is_empty() { return wording.refusal(tag, :no_routes) }

  // A mistyped date could otherwise be answered with yesterday's calm.
  if Moment.from_seconds(60 * period.end) <= now { return wording.refusal(tag, :period_over) }

  if forecast.has_expired(now) { return wording.too_old(tag, forecast.issued, offset) }

  outlook = Outlook(period, forecast, now)
  if outlook.is_fresh() {
    picks = advice.rank(trips, forecast, limits, period).map(pick => outlook.promise(pick))
    if not picks.is_empty() { return wording.sites(tag, picks, forecast.issued, offset) }
  }

  lacking = outlook.hour_lacking(forecast, () => advice.any_suits(trips, forecast, limits, period))
  if lacking is some(hour) { return wording.no_forecast(tag, hour, offset) }
  wording.too_rough(tag, forecast.issued, offset)
}

// Returns the reply to a search whose days can't be planned at all.
fn draft_obstacle(
  tag: Tag,
  search: Search,
  chart: Chart,
  forecast: Forecast,
  now: Moment,
) -> Draft? {
  claim (result is none) == can_plan(search, chart, forecast, now)
  claim if result is some(draft) {
    draft.heading.starts_with("ERR") or draft.heading.starts_with("NONE")
  }

  for key in search.ramps {
    ramp = chart.ramps.get(key) else return wording.refusal(tag, :unknown_ramp)
    if ramp.trips.is_empty() { return wording.refusal(tag, :no_routes) }
  }

  if launches.periods_left(search.schedule, now).is_empty() {
    return wording.refusal(tag, :period_over)
  }

  if not forecast.has_expired(now) { return none }
  wording.too_old(tag, forecast.issued, search.schedule.offset)
}
