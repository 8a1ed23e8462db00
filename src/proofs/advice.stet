// Lemmas about the best site for a period.
part of advice

proof fn one_pick_for(trip: Trip, forecast: Forecast, limits: Limits, period: Period) {
  claim every a: Pick, b: Pick {
    if is_pick_for(a, trip, forecast, limits, period)
        and is_pick_for(b, trip, forecast, limits, period) {
      a == b
    }
  }
}

pub proof fn best_has_one_height(
  a: Pick,
  b: Pick,
  trips: [Trip],
  forecast: Forecast,
  limits: Limits,
  period: Period,
) {
  require is_best(a, trips, forecast, limits, period), is_best(b, trips, forecast, limits, period)
  claim a.waves == b.waves and any trip in trips { suits(trip, forecast, limits, period) }
}

proof fn none_is_better(
  best: Pick,
  other: Pick,
  trips: [Trip],
  forecast: Forecast,
  limits: Limits,
  period: Period,
) {
  require is_best(best, trips, forecast, limits, period), trips.all_distinct(trip => trip.site)
  require any trip in trips { is_pick_for(other, trip, forecast, limits, period) }
  claim not is_better(other, best, trips)
}

proof fn best_of_one_more(
  best: Pick?,
  last: Pick?,
  trips: [Trip],
  forecast: Forecast,
  limits: Limits,
  period: Period,
) {
  require trips.size > 0, is_best(best, trips[..trips.size - 1], forecast, limits, period)
  require is_assessment(last, trips[trips.size - 1], forecast, limits, period)
  claim is_best(calmer_of(best, last), trips, forecast, limits, period)

  one_pick_for(trips[trips.size - 1], forecast, limits, period)
}
