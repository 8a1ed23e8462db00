// Decides which sites suit a diver, and puts them in order.
part proofs/advice

import ./chart { Name, Trip }
import ./forecast { Forecast }
import ./request { Limits, Period }
import ./units { Hour, Metres }
import ./waves

// Why a calm spell ends.
pub type Ending = rough | no_forecast

pub data Pick {
  site: Name,
  waves: Metres,    // the highest at the site during the period
  calm_until: Int,  // the first hour, from the period's start, that isn't known to be calm
  ending: Ending,
}

// Returns the pick with no calm promised from that hour on.
pub fn Pick.cut_at(self, hour: Int) -> Pick {
  claim result.site == @site and result.waves == @waves
  claim result.calm_until == min(hour, @calm_until)
  claim result.ending == if result.calm_until == @calm_until { @ending } else { :no_forecast }

  if hour < @calm_until { Pick { ..self, calm_until: hour, ending: :no_forecast } } else { self }
}

// A trip's calm hours, up to the first that isn't known to be calm.
type Spell {
  from: Int,
  waves: List<Metres>,  // at the site, in each hour
}

fn Spell.end(self) -> Int { @from + @waves.size }

// The rules, in SPEC.md's words. Only claims use these, and they're kept apart from the code.

pub spec fn is_calm(trip: Trip, forecast: Forecast, limits: Limits, hour: Int) -> Bool {
  forecast.hours.get(hour) is some(weather)
    and weather.wind.knots <= limits.wind
    and waves.height(trip.at_site, weather) <= limits.site_waves
    and waves.height(trip.on_route, weather) <= limits.route_waves
}

// The harm: an hour is never called calm while chop that's over a limit is still dying down.
pub proof fn calm_counts_earlier_chop(trip: Trip, forecast: Forecast, limits: Limits, hour: Hour) {
  require is_calm(trip, forecast, limits, hour)
  claim waves.is_chop_within(limits.site_waves, trip.at_site, forecast, hour)
  claim waves.is_chop_within(limits.route_waves, trip.on_route, forecast, hour)

  waves.height_counts_earlier_chop(limits.site_waves, trip.at_site, forecast, hour)

  // A route's exposure stands for all of it, so the same reasoning applies.
  waves.height_counts_earlier_chop(limits.route_waves, trip.on_route, forecast, hour)
}

pub spec fn suits(trip: Trip, forecast: Forecast, limits: Limits, period: Period) -> Bool {
  every minute in period.start..period.end { is_calm(trip, forecast, limits, minute / 60) }
}

pub spec fn is_fresh(period: Period, forecast: Forecast, now: Moment) -> Bool {
  every hour in period.start / 60..(period.end + 59) / 60 { forecast.is_fresh(hour, now) }
}

// A pick as the diver is told it, with its calm ending at the first hour that has expired.
pub spec fn as_told(pick: Pick, forecast: Forecast, period: Period, now: Moment) -> Pick {
  pick.cut_at(forecast.fresh_until(period.start / 60, now))
}

// The harm: up to the time that a diver is given, every hour is calm by a file that's at most 48
// hours old, and that time isn't before they're back.
pub proof fn told_calm_is_fresh(
  pick: Pick,
  trip: Trip,
  forecast: Forecast,
  limits: Limits,
  period: Period,
  now: Moment,
) {
  require describes(pick, trip, forecast, limits, period), is_fresh(period, forecast, now)
  claim as_told(pick, forecast, period, now).calm_until * 60 >= period.end
  claim every hour in period.start / 60..as_told(pick, forecast, period, now).calm_until {
    is_calm(trip, forecast, limits, hour) and forecast.is_fresh(hour, now)
  }
}

pub spec fn describes(
  pick: Pick,
  trip: Trip,
  forecast: Forecast,
  limits: Limits,
  period: Period,
) -> Bool {
  pick.site == trip.site
    and pick.calm_until * 60 >= period.end
    and (every hour in period.start / 60..pick.calm_until { is_calm(trip, forecast, limits, hour) })
    and not is_calm(trip, forecast, limits, pick.calm_until)
    and (pick.ending is :rough) == forecast.hours.has(pick.calm_until)
    and is_highest(pick.waves, trip, forecast, period)
}

spec fn is_highest(height: Metres, trip: Trip, forecast: Forecast, period: Period) -> Bool {
  (every hour in period.start / 60..(period.end + 59) / 60 {
    forecast.hours.get(hour) is some(weather) and waves.height(trip.at_site, weather) <= height
  })
    and (any hour in period.start / 60..(period.end + 59) / 60 {
      forecast.hours.get(hour) is some(weather) and waves.height(trip.at_site, weather) == height
    })
}

// Of two sites that are equally calm, the one that stays calm for longer is better, and then the
// one that the chart lists first.
spec fn is_better(a: Pick, b: Pick, trips: [Trip]) -> Bool {
  if a.waves != b.waves { return a.waves < b.waves }
  if a.calm_until != b.calm_until { return a.calm_until > b.calm_until }
  is_listed_before(a.site, b.site, trips)
}

spec fn is_listed_before(a: Name, b: Name, trips: [Trip]) -> Bool {
  opaque
  any j in 0..trips.size {
    trips[j].site == b and any i in 0..j { trips[i].site == a }
  }
}

pub spec fn is_pick_for(
  pick: Pick,
  trip: Trip,
  forecast: Forecast,
  limits: Limits,
  period: Period,
) -> Bool {
  opaque

  suits(trip, forecast, limits, period) and describes(pick, trip, forecast, limits, period)
}

spec fn is_assessment(
  assessed: Pick?,
  trip: Trip,
  forecast: Forecast,
  limits: Limits,
  period: Period,
) -> Bool {
  if assessed is some(pick) {
    is_pick_for(pick, trip, forecast, limits, period)
  } else {
    not suits(trip, forecast, limits, period)
  }
}

spec fn is_calmer(a: Pick, b: Pick) -> Bool {
  a.waves < b.waves or (a.waves == b.waves and a.calm_until > b.calm_until)
}

// No site that suits is calmer than the best, and none that's listed before it is as calm. There's
// none if no site suits.
pub spec fn is_best(
  best: Pick?,
  trips: [Trip],
  forecast: Forecast,
  limits: Limits,
  period: Period,
) -> Bool {
  opaque

  pick = best else return every trip in trips { not suits(trip, forecast, limits, period) }
  any j in 0..trips.size {
    is_pick_for(pick, trips[j], forecast, limits, period) and every i in 0..trips.size {
      every other: Pick {
        if is_pick_for(other, trips[i], forecast, limits, period) {
          if i < j { is_calmer(pick, other) } else { not is_calmer(other, pick) }
        }
      }
    }
  }
}

// The best site is the one that CALM puts first, with the same height and time.
pub proof fn best_is_ranked_first(
  best: Pick?,
  trips: [Trip],
  forecast: Forecast,
  limits: Limits,
  period: Period,
) {
  require is_best(best, trips, forecast, limits, period), trips.all_distinct(trip => trip.site)
  claim best == rank(trips, forecast, limits, period).get(0)

  ranked = rank(trips, forecast, limits, period)
  if best is some(pick) {
    prove every trip in trips {
      if is_pick_for(pick, trip, forecast, limits, period) { ranked.has(pick) }
    }

    none_is_better(pick, ranked[0], trips, forecast, limits, period)
  }
}

// The spell is all of the trip's calm from its first hour on, with each hour's waves.
spec fn Spell.is_for(self, trip: Trip, forecast: Forecast, limits: Limits) -> Bool {
  not is_calm(trip, forecast, limits, @from + @waves.size)
    and every hour in @from..@from + @waves.size {
      is_calm(trip, forecast, limits, hour)
        and forecast.hours.get(hour) is some(weather)
        and @waves[hour - @from] == waves.height(trip.at_site, weather)
    }
}

// Returns the sites that suit, best first.
pub fn rank(trips: [Trip], forecast: Forecast, limits: Limits, period: Period) -> List<Pick> {
  claim every pick in result {
    any trip in trips {
      suits(trip, forecast, limits, period) and describes(pick, trip, forecast, limits, period)
    }
  }

  claim every trip in trips {
    if suits(trip, forecast, limits, period) {
      any pick in result { pick.site == trip.site }
    }
  }

  claim every j in 0..result.size {
    every i in 0..j { is_better(result[i], result[j], trips) }
  }

  // The harm: a site that was listed twice would swell the count, and take another's place.
  claim result.size == trips.count(trip => suits(trip, forecast, limits, period))
  claim if trips.all_distinct(trip => trip.site) { result.all_distinct(pick => pick.site) }

  // The harm: nobody is at sea at a time that the forecast says nothing about.
  claim every minute in period.start..period.end {
    result.is_empty() or forecast.hours.has(minute / 60)
  }

  picks = trips.filter_map(trip => assess(trip, forecast, limits, period))
  prove every j in 0..picks.size {
    every i in 0..j { is_listed_before(picks[i].site, picks[j].site, trips) }
  }

  prove if trips.all_distinct(trip => trip.site) { picks.all_distinct(pick => pick.site) }
  picks.sorted_by(standing)
}

fn standing(pick: Pick) -> (Metres, Int) { (pick.waves, -pick.calm_until) }

// A period can reach back through all of the kept hours, which is too many to work out for every
// trip. So this stops at the first that suits, and begins each with the hour that ruled out the
// last.
pub fn any_suits(trips: [Trip], forecast: Forecast, limits: Limits, period: Period) -> Bool {
  claim result == any trip in trips { suits(trip, forecast, limits, period) }

  var bad_hour = period.first_hour()
  for trip in trips {
    invariant period.first_hour() <= bad_hour < period.end_hour()

    if calm_waves(trip, forecast, limits, bad_hour) is not none {
      bad_hour = calm_spell(trip, forecast, limits, period.first_hour()).end()
      if bad_hour >= period.end_hour() { return true }
    }

    prove not is_calm(trip, forecast, limits, max(period.start, 60 * bad_hour) / 60)
  }

  false
}

// Returns the site that `rank` would put first for each period. If the periods are in order, no
// hour of a trip is worked out twice, so all of them together take about as long as one ranking.
pub fn best_for_each(
  trips: [Trip],
  forecast: Forecast,
  limits: Limits,
  periods: [Period],
) -> List<Pick?> {
  claim result.size == periods.size
  claim every i, period in periods { is_best(result[i], trips, forecast, limits, period) }

  var best: List<Pick?> = List.filled(periods.size, none)
  for done, trip in trips {
    invariant every i, period in periods {
      is_best(best[i], trips[..done], forecast, limits, period)
    }

    picks = assess_each(trip, forecast, limits, periods)
    prove every i, period in periods {
      is_best(calmer_of(best[i], picks[i]), trips[..done + 1], forecast, limits, period)
    } by {
      best_of_one_more(best[i], picks[i], trips[..done + 1], forecast, limits, period)
    }

    best = List.filled_by(periods.size, i => calmer_of(best[i], picks[i]))
  }

  best
}

// A tie goes to the first.
fn calmer_of(first: Pick?, second: Pick?) -> Pick? {
  a = first else return second
  b = second else return first
  if standing(b) < standing(a) { b } else { a }
}

fn assess_each(trip: Trip, forecast: Forecast, limits: Limits, periods: [Period]) -> List<Pick?> {
  claim result.size == periods.size
  claim every i, period in periods { is_assessment(result[i], trip, forecast, limits, period) }

  first = periods.first() else return []
  var picks = List<Pick?>(), spell = calm_spell(trip, forecast, limits, first.first_hour())
  for done, period in periods {
    invariant spell.is_for(trip, forecast, limits) and picks.size == done

    if not (spell.from <= period.first_hour() <= spell.end()) {
      spell = calm_spell(trip, forecast, limits, period.first_hour())
    }

    picks.push(spell.pick(trip, forecast, limits, period))
  }

  picks
}

fn assess(trip: Trip, forecast: Forecast, limits: Limits, period: Period) -> Pick? {
  claim (result is not none) == suits(trip, forecast, limits, period)
  claim if result is some(pick) { describes(pick, trip, forecast, limits, period) }

  calm_spell(trip, forecast, limits, period.first_hour()).pick(trip, forecast, limits, period)
}

fn calm_spell(trip: Trip, forecast: Forecast, limits: Limits, from: Int) -> Spell {
  claim result.from == from and result.is_for(trip, forecast, limits)

  var spell = Spell { from, waves: [] }
  while calm_waves(trip, forecast, limits, spell.end()) is some(height) { spell.waves.push(height) }
  spell
}

// Returns the waves at the site, if the hour is calm.
fn calm_waves(trip: Trip, forecast: Forecast, limits: Limits, hour: Int) -> Metres? {
  weather = try forecast.hours.get(hour)
  if weather.wind.knots > limits.wind { return none }
  at_site = waves.height(trip.at_site, weather)
  if at_site > limits.site_waves { return none }
  if waves.height(trip.on_route, weather) > limits.route_waves { return none }
  at_site
}

// Returns none if the period outlasts the spell.
fn Spell.pick(self, trip: Trip, forecast: Forecast, limits: Limits, period: Period) -> Pick? {
  require @from <= period.first_hour() <= @end()
  proved require @is_for(trip, forecast, limits)
  claim is_assessment(result, trip, forecast, limits, period)

  if @end() < period.end_hour() {
    spec first_bad_minute = max(period.start, 60 * @end())
    prove not is_calm(trip, forecast, limits, first_bad_minute / 60)
    return none
  }

  during = @waves[period.first_hour() - @from..period.end_hour() - @from]
  Pick {
    site: trip.site,
    waves: during.max() else panic("a period touches an hour"),
    calm_until: @end(),
    ending: if forecast.hours.has(@end()) { :rough } else { :no_forecast },
  }
}

// Returns the period's first hour that has no forecast.
pub fn first_gap(forecast: Forecast, period: Period) -> Int? {
  claim if result is some(gap) {
    period.start < 60 * (gap + 1) and 60 * gap < period.end and not forecast.hours.has(gap)
  }

  claim if result is some(gap) { not forecast.hours.has(max(period.start, 60 * gap) / 60) }
  claim every minute in period.start..period.end {
    forecast.hours.has(minute / 60) or (result is some(gap) and gap <= minute / 60)
  }

  for hour in period.first_hour()..period.end_hour() {
    if not forecast.hours.has(hour) { return hour }
  }

  none
}
