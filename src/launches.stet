// Tries every launch of a search from each of its ramps, and sums up each day.
import ./advice { Pick }
import ./chart { Chart, Name, Ramp }
import ./forecast { Forecast }
import ./request { Limits, Period, Schedule, Search }
import ./units { Minute }

// A launch from a ramp, and the site that CALM would put first for it.
pub data Offer { launch: Minute, ramp: Name, pick: Pick }

pub type Day = suits(Offer) | no_forecast | rough | over

// Returns the period of each launch that isn't in the past, in order.
pub fn periods_left(schedule: Schedule, now: Moment) -> List<Period> {
  var periods = List<Period>()
  for hour in 0..24 * schedule.day_count {
    start = schedule.start + 60 * hour
    end = start + schedule.trip_minutes
    if end <= schedule.end_of(hour / 24) and Moment.from_seconds(60 * start) >= now {
      periods.push(Period { start, end })
    }
  }

  periods
}

pub fn plan(search: Search, chart: Chart, forecast: Forecast, now: Moment) -> List<Day> {
  require search.ramps.all(key => chart.ramps.has(key))

  // All of the days are tried together, since one calm spell can last through them all.
  Search { ramps, schedule, limits, .. } = search
  periods = periods_left(schedule, now)
  offers = ramps.flat_map(key => offers_from(chart.ramps[key], forecast, limits, periods))
  List.filled_by(schedule.day_count, day => {
    sum_up(
      periods.filter(period => schedule.day_of(period.start) == day),
      offers.filter(offer => schedule.day_of(offer.launch) == day),
      forecast,
    )
  })
}

fn offers_from(ramp: Ramp, forecast: Forecast, limits: Limits, periods: [Period]) -> List<Offer> {
  var offers = List<Offer>()
  for i, best in advice.best_for_each(ramp.trips, forecast, limits, periods) {
    if best is some(pick) {
      offers.push(Offer { launch: periods[i].start, ramp: ramp.name, pick })
    }
  }

  offers
}

// The offers are in the diver's order of ramps, which settles a tie.
fn sum_up(periods: [Period], offers: [Offer], forecast: Forecast) -> Day {
  if offers.min_by(offer => (offer.pick.waves, offer.launch)) is some(best) { return :suits(best) }
  if periods.any(period => advice.first_gap(forecast, period) is not none) { return :no_forecast }
  if periods.is_empty() { :over } else { :rough }
}
