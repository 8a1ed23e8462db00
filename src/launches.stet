// Tries every launch of a search from each of its ramps, and sums up each day.
part proofs/launches

import ./advice { Pick }
import ./chart { Chart, Name }
import ./expiry { Outlook }
import ./forecast { Forecast }
import ./request { Period, Schedule, Search }

// A launch from a ramp, and the site that CALM would put first for it.
pub data Offer {
  period: Period,
  ramp: Name,
  choice: Int,  // the ramp's place in the diver's list
  pick: Pick,
}

pub type Day = suits(Offer) | no_forecast | rough | over

// The rules, in the diver's words. Only claims use these, and they're kept apart from the code.

spec fn shows_back_by(schedule: Schedule, minute: Int) -> Bool {
  (minute + schedule.offset).floor_mod(1440) == schedule.back_by
}

// The trip leaves whole hours into the day and not in the past. From the day's beginning until the
// diver is back, the clock doesn't show the time to be back by.
pub spec fn is_launch(period: Period, schedule: Schedule, day: Int, now: Moment) -> Bool {
  opaque

  begins = schedule.start + 1440 * day
  0 <= day < schedule.day_count
    and period.start >= begins
    and (period.start - begins) % 60 == 0
    and period.end == period.start + schedule.trip_minutes
    and now.micros() <= 60_000_000 * period.start
    and every minute in begins + 1..period.end { not shows_back_by(schedule, minute) }
}

spec fn has_forecast(period: Period, forecast: Forecast) -> Bool {
  opaque

  every minute in period.start..period.end { forecast.hours.has(minute / 60) }
}

// The offer has the best site from the ramp that it names, which is one of the diver's.
spec fn is_offer(offer: Offer, search: Search, chart: Chart, forecast: Forecast) -> Bool {
  search.ramps.get(offer.choice) is some(key)
    and chart.ramps.get(key) is some(ramp)
    and offer.ramp == ramp.name
    and advice.is_best(offer.pick, ramp.trips, forecast, search.limits, offer.period)
}

spec fn has_site(
  choice: Int,
  period: Period,
  search: Search,
  chart: Chart,
  forecast: Forecast,
) -> Bool {
  search.ramps.get(choice) is some(key)
    and chart.ramps.get(key) is some(ramp)
    and any trip in ramp.trips { advice.suits(trip, forecast, search.limits, period) }
}

pub spec fn day_suits(
  day: Int,
  search: Search,
  chart: Chart,
  forecast: Forecast,
  now: Moment,
) -> Bool {
  any period: Period, choice: Int {
    is_launch(period, search.schedule, day, now)
      and advice.is_fresh(period, forecast, now)
      and has_site(choice, period, search, chart, forecast)
  }
}

spec fn is_as_good_as(a: Offer, b: Offer) -> Bool {
  if a.pick.waves != b.pick.waves { return a.pick.waves < b.pick.waves }
  if a.period.start != b.period.start { return a.period.start < b.period.start }
  a.choice <= b.choice
}

// The same offer, with its calm ending at the first hour that has expired.
spec fn is_told_as(offer: Offer, told: Offer, forecast: Forecast, now: Moment) -> Bool {
  told == Offer { ..offer, pick: advice.as_told(offer.pick, forecast, offer.period, now) }
}

// What's said of the day is so.
spec fn describes(
  said: Day,
  day: Int,
  search: Search,
  chart: Chart,
  forecast: Forecast,
  now: Moment,
) -> Bool {
  opaque

  schedule = search.schedule
  (said is :suits(_)) == day_suits(day, search, chart, forecast, now) and match said {
    :suits(offer) => is_launch(offer.period, schedule, day, now)
      and advice.is_fresh(offer.period, forecast, now)
      and (any whole: Offer {
        is_offer(whole, search, chart, forecast) and is_told_as(whole, offer, forecast, now)
      })
      and every other: Offer {
        if is_launch(other.period, schedule, day, now)
            and advice.is_fresh(other.period, forecast, now)
            and is_offer(other, search, chart, forecast) {
          is_as_good_as(offer, other)
        }
      }

    // A launch that has a site, on a day that doesn't suit, needs an hour that has expired.
    :no_forecast => any period: Period {
      is_launch(period, schedule, day, now)
        and (not has_forecast(period, forecast)
          or any choice: Int { has_site(choice, period, search, chart, forecast) })
    }
    :rough => (any period: Period { is_launch(period, schedule, day, now) })
      and every period: Period {
        if is_launch(period, schedule, day, now) {
          has_forecast(period, forecast)
            and every choice: Int { not has_site(choice, period, search, chart, forecast) }
        }
      }
    :over => every period: Period { not is_launch(period, schedule, day, now) }
  }
}

// The harm: a diver is never offered a launch that CALM wouldn't send them on, or that's in the
// past, or that keeps them out after the time to be back by.
pub proof fn offer_is_safe(
  offer: Offer,
  day: Int,
  search: Search,
  chart: Chart,
  forecast: Forecast,
  now: Moment,
) {
  require describes(:suits(offer), day, search, chart, forecast, now)
  require every _, ramp in chart.ramps { ramp.trips.all_distinct(trip => trip.site) }
  claim search.ramps.get(offer.choice) is some(key)
    and chart.ramps.get(key) is some(ramp)
    and ramp.name == offer.ramp
    and advice.rank(ramp.trips, forecast, search.limits, offer.period).get(0) is some(first)
    and advice.as_told(first, forecast, offer.period, now) == offer.pick
  claim every minute in offer.period.start..offer.period.end { forecast.is_fresh(minute / 60, now) }
  claim offer.period.end - offer.period.start == search.schedule.trip_minutes
  claim 60_000_000 * offer.period.start >= now.micros()
  claim every minute in offer.period.start + 1..offer.period.end {
    not shows_back_by(search.schedule, minute)
  }

  trips = chart.ramps[search.ramps[offer.choice]].trips
  prove every whole: Offer {
    if is_offer(whole, search, chart, forecast) and is_told_as(whole, offer, forecast, now) {
      advice.rank(trips, forecast, search.limits, offer.period).get(0) == whole.pick
    }
  } by {
    advice.best_is_ranked_first(whole.pick, trips, forecast, search.limits, offer.period)
  }
}

// Returns the period of each launch that isn't in the past, in order.
pub fn periods_left(schedule: Schedule, now: Moment) -> List<Period> {
  claim every period in result {
    is_launch(period, schedule, schedule.day_of(period.start), now)
  }

  claim every period: Period, day: Int {
    if is_launch(period, schedule, day, now) {
      result.has(period) and schedule.day_of(period.start) == day
    }
  }

  prove every period: Period, day: Int {
    if is_launch(period, schedule, day, now) {
      period.end <= schedule.end_of(day) and schedule.day_of(period.start) == day
    }
  } by {
    launch_is_in_its_day(period, schedule, day, now)
  }

  var periods = List<Period>()
  for hour in 0..24 * schedule.day_count {
    invariant every period in periods {
      is_launch(period, schedule, schedule.day_of(period.start), now)
    }

    invariant every period: Period, day: Int {
      if is_launch(period, schedule, day, now) and period.start < schedule.start + 60 * hour {
        periods.has(period)
      }
    }

    start = schedule.start + 60 * hour
    end = start + schedule.trip_minutes
    if end <= schedule.end_of(hour / 24) and Moment.from_seconds(60 * start) >= now {
      periods.push(Period { start, end })
    }
  }

  periods
}

pub fn plan(search: Search, chart: Chart, forecast: Forecast, now: Moment) -> List<Day> {
  require search.ramps.all(key => chart.ramps.has(key))
  claim result.size == search.schedule.day_count
  claim every day, said in result { describes(said, day, search, chart, forecast, now) }

  // The harm: a diver never gives up on a day that suits, or that the forecast doesn't settle.
  claim every day, said in result {
    every period: Period {
      if said is :rough and is_launch(period, search.schedule, day, now) {
        has_forecast(period, forecast)
          and every choice: Int { not has_site(choice, period, search, chart, forecast) }
      }
    }
  }

  // All of the days are tried together, since one calm spell can last through them all.
  schedule = search.schedule
  periods = periods_left(schedule, now)
  offers = offers_for(search, chart, forecast, periods)
  List.filled_by(schedule.day_count, day => {
    its_periods = periods.filter(period => schedule.day_of(period.start) == day)
    its_offers = offers.filter(offer => schedule.day_of(offer.period.start) == day)
    said = sum_up(its_periods, its_offers, forecast, now)
    proof sum_describes(said, its_periods, its_offers, day, search, chart, forecast, now)
    said
  })
}

fn offers_for(search: Search, chart: Chart, forecast: Forecast, periods: [Period]) -> List<Offer> {
  claim are_offers(result, periods, search, chart, forecast)

  var offers = List<Offer>()
  for choice, key in search.ramps {
    ramp = chart.ramps[key]
    for i, best in advice.best_for_each(ramp.trips, forecast, search.limits, periods) {
      pick = best else continue
      offers.push(Offer { period: periods[i], ramp: ramp.name, choice, pick })
    }
  }

  offers
}

fn sum_up(periods: [Period], offers: [Offer], forecast: Forecast, now: Moment) -> Day {
  proved require every offer in offers { periods.has(offer.period) }
  claim is_sum(result, periods, offers, forecast, now)

  outlooks = periods.map(period => Outlook(period, forecast, now))
  fresh = outlooks.filter(Outlook.is_fresh).map(outlook => outlook.period)
  best = offers
    .filter(offer => fresh.has(offer.period))
    .min_by(offer => (offer.pick.waves, offer.period.start, offer.choice))
  if best is some(offer) {
    return :suits(Offer { ..offer, pick: Outlook(offer.period, forecast, now).promise(offer.pick) })
  }

  for outlook in outlooks {
    lacking =
      outlook.hour_lacking(forecast, () => offers.any(offer => offer.period == outlook.period))
    if lacking is not none { return :no_forecast }
  }

  if periods.is_empty() { :over } else { :rough }
}
