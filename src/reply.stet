// Decides what a datagram is answered with.
import ./advice
import ./chart { Chart }
import ./forecast { Forecast }
import ./request { Request, Tag }
import ./wording { Draft }

// A sender's address can be forged, so a long reply to a short request could flood someone else.
// This is QUIC's limit for an address that hasn't been checked.
const max_amplification = 3

// Returns none for a datagram that isn't a request. No reply begins as a request does, so two
// servers can't be set talking to each other.
pub fn reply_to(datagram: [u8], chart: Chart, forecast: Forecast, now: Moment) -> List<u8>? {
  claim if result is some(bytes) { bytes.size <= 3 * datagram.size }

  (tag, words) = try request.split_tag(datagram)
  room = max_amplification * datagram.size
  asked = request.parse(words) catch reason { return wording.refusal(tag, reason).fit(room) }
  draft(tag, asked, chart, forecast, now).fit(min(room, asked.reply_size))
}

fn draft(tag: Tag, asked: Request, chart: Chart, forecast: Forecast, now: Moment) -> Draft {
  Request { ramp, period, offset, limits, .. } = asked
  trips = chart.trips_by_ramp.get(ramp) else return wording.refusal(tag, :unknown_ramp)
  if trips.is_empty() { return wording.refusal(tag, :no_routes) }

  // A mistyped date could otherwise be answered with yesterday's calm.
  if Moment.from_seconds(60 * period.end) <= now { return wording.refusal(tag, :period_over) }

  if advice.first_gap(forecast, period) is some(hour) {
    return wording.no_forecast(tag, hour, offset)
  }

  picks = advice.rank(trips, forecast, limits, period)
  if picks.is_empty() { return wording.too_rough(tag, forecast.issued, offset) }
  wording.sites(tag, picks, forecast.issued, offset)
}
