// The steps from a day's launches and offers to what's said of it.
part of launches

proof fn launch_is_in_its_day(period: Period, schedule: Schedule, day: Int, now: Moment) {
  require is_launch(period, schedule, day, now)
  claim period.end <= schedule.end_of(day) and schedule.day_of(period.start) == day

  prove shows_back_by(schedule, schedule.end_of(day))
}

// These are all of the offers for the periods.
spec fn are_offers(
  offers: [Offer],
  periods: [Period],
  search: Search,
  chart: Chart,
  forecast: Forecast,
) -> Bool {
  (every offer in offers {
    periods.has(offer.period) and is_offer(offer, search, chart, forecast)
  })
    and every choice in 0..search.ramps.size {
      every period in periods {
        if has_site(choice, period, search, chart, forecast) {
          any offer in offers { offer.choice == choice and offer.period == period }
        }
      }
    }
}

proof fn sum_describes(
  said: Day,
  periods: [Period],
  offers: [Offer],
  day: Int,
  search: Search,
  chart: Chart,
  forecast: Forecast,
  now: Moment,
) {
  require every period: Period {
    periods.has(period) == is_launch(period, search.schedule, day, now)
  }

  require are_offers(offers, periods, search, chart, forecast)
  require is_sum(said, periods, offers, forecast, now)
  claim describes(said, day, search, chart, forecast, now)

  if said is :suits(offer) {
    prove every other: Offer {
      if is_launch(other.period, search.schedule, day, now)
          and advice.is_fresh(other.period, forecast, now)
          and is_offer(other, search, chart, forecast) {
        is_as_good_as(offer, other)
      }
    }
  }
}

spec fn is_sum(
  said: Day,
  periods: [Period],
  offers: [Offer],
  forecast: Forecast,
  now: Moment,
) -> Bool {
  match said {
    :suits(best) => advice.is_fresh(best.period, forecast, now)
      and (any whole in offers { is_told_as(whole, best, forecast, now) })
      and every offer in offers {
        if advice.is_fresh(offer.period, forecast, now) { is_as_good_as(best, offer) }
      }
    :no_forecast => (every offer in offers { not advice.is_fresh(offer.period, forecast, now) })
      and (not offers.is_empty() or any period in periods { not has_forecast(period, forecast) })
    :rough => offers.is_empty()
      and not periods.is_empty()
      and every period in periods { has_forecast(period, forecast) }
    :over => offers.is_empty() and periods.is_empty()
  }
}
