// The rule for hours that have expired, which CALM and WHEN both follow.
//
// An expired hour can count against a trip, but never for it. So sites are first judged by every
// hour that's held, and a period that's too rough by those stays too rough. But no calm is promised
// in an expired hour. Where one would have been, the diver is told that there's no forecast.
import ./advice { Pick }
import ./forecast { Forecast }
import ./request { Period }

// How far a forecast can be relied on, from the start of a period.
pub data Outlook {
  period: Period,
  fresh_end: Int,  // the first hour that has expired or has no forecast
}

pub fn Outlook.new(period: Period, forecast: Forecast, now: Moment) -> Outlook {
  claim result.period == period
  claim result.is_fresh() == advice.is_fresh(period, forecast, now)
  claim every pick: Pick {
    result.promise(pick) == advice.as_told(pick, forecast, period, now)
  }

  Outlook { period, fresh_end: forecast.fresh_until(period.first_hour(), now) }
}

// A site can be recommended for the period only if this holds.
pub fn Outlook.is_fresh(self) -> Bool { @fresh_end >= @period.end_hour() }

// Returns the pick as the diver is told it, with its calm ending where the fresh hours do.
pub fn Outlook.promise(self, pick: Pick) -> Pick { pick.cut_at(@fresh_end) }

// Says why a period has no site to recommend. It returns the hour that the diver is told has no
// forecast, or none if the period is too rough. `would_suit` says whether a site suits if expired
// hours are counted, and it's only asked if that decides.
pub fn Outlook.hour_lacking(self, forecast: Forecast, would_suit: fn() -> Bool) -> Int? {
  if @is_fresh() { return none }
  if advice.first_gap(forecast, @period) is some(gap) { return gap }
  if would_suit() { @fresh_end } else { none }
}
