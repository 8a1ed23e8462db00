// Lemmas about the best site for a period.
part of advice

proof fn none_is_better(
  best: Pick,
  other: Pick,
  trips: [Trip],
  forecast: Forecast,
  limits: Limits,
  period: Period,
) {
  require is_best(best, trips, forecast, limits, period), trips.all_distinct(trip => trip.site)
  require any trip in trips { is_pick_for(other, trip, forecast, limits, period) }
  claim not is_better(other, best, trips)
}

proof fn best_of_one_more(
  best: Pick?,
  last: Pick?,
  trips: [Trip],
  forecast: Forecast,
  limits: Limits,
  period: Period,
) {
  require trips.size > 0, is_best(best, trips[..trips.size - 1], forecast, limits, period)
  require is_assessment(last, trips[trips.size - 1], forecast, limits, period)
  claim is_best(calmer_of(best, last), trips, forecast, limits, period)
}
