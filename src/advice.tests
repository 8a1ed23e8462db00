import ./samples { hourly, swell_file, swells, trip }
import ./units { Height, Knots }

const usual = Limits { wind: 20, site_waves: 0.5, route_waves: 1 }

fn sites(picks: [Pick]) -> List<Text> { picks.map(pick => pick.site) }

const two_hours = Period { start: 60, end: 180 }

test "sites are ranked by their worst hour in the period, and each has its own end" {
  trips = [trip("open", 100, 100), trip("fair", 25, 25), trip("snug", 10, 10)]
  expect rank(trips, swells([9, 2, 1, 1.5, 3, 1]), usual, two_hours) == [
    Pick { site: "snug", waves: 0.2, calm_until: 6, ending: :no_forecast },
    Pick { site: "fair", waves: 0.5, calm_until: 4, ending: :rough },
  ]
}

test "a calm site is left out if the way there is rough" {
  trips = [trip("cut-off", 1, 51), trip("handy", 20, 50)]
  expect sites(rank(trips, swells([2, 2, 2]), usual, two_hours)) == ["handy"]
}

test "a site's time ends when its route turns rough" {
  expect rank([trip("far", 1, 50)], swells([1, 1, 1, 1, 3]), usual, two_hours)[0].calm_until == 4
}

test "the wind limit holds however sheltered the water is" {
  (knots, site_count) = each((20, 1), (21, 0))
  var file = swell_file(hourly([0, 0, 0]))
  file.rows[2].wind.knots = Knots(knots)
  expect rank([trip("pond", 0, 0)], Forecast(file), usual, two_hours).size == site_count
}

test "one minute in a rough hour is enough to rule a site out" {
  (trips, forecast) = ([trip("reef", 100, 100)], swells([3, 0, 0, 3]))
  expect rank(trips, forecast, usual, two_hours).size == 1
  period = each(Period { start: 59, end: 180 }, Period { start: 60, end: 181 })
  expect rank(trips, forecast, usual, period).is_empty()
}

test "an hour with no forecast isn't calm, even between two flat ones" {
  missing = each(1, 2, 3)
  forecast = swells([0, 0, 0, 0, 0], missing)
  period = Period { start: 90, end: 210 }
  expect rank([trip("pond", 0, 0)], forecast, usual, period).is_empty()
  expect first_gap(forecast, period) == missing
  expect first_gap(swells([0, 0, 0, 0]), period) is none
}

test "a calm spell isn't carried across a gap" {
  forecast = swells([0, 0, 0, 0, 0, 0, 9], missing: 4)
  expect rank([trip("reef", 100, 100)], forecast, usual, two_hours)
    == [Pick { site: "reef", waves: 0, calm_until: 4, ending: :no_forecast }]
}

test "a tie goes to the longer calm, and then to the chart's order" {
  trips = [trip("brief", 10, 50), trip("z", 10, 10), trip("a", 10, 10)]
  expect sites(rank(trips, swells([1, 1, 1, 3]), usual, two_hours)) == ["z", "a", "brief"]
}

test "a long list of ties keeps the chart's order, and has each site once" {
  trips = List.filled_by(100, i => trip("S{37 * i % 100}", 10, 10))
  expect sites(rank(trips, swells([1, 1, 1]), usual, two_hours)) == trips.map(trip => trip.site)
}

type Tenths = Int where 0 <= it <= 10
type Small = Int where 0 <= it < 16

test "the best site for each period is the first in its ranking, in any order of periods" (
  shelters: [(Tenths, Tenths); 5],
  heights: [Tenths; 14],
  missing: Small,
  times: [(Small, Small); 8],
) {
  trips = List.filled_by(5, i => trip("S{i}", 10 * shelters[i].0, 10 * shelters[i].1))
  forecast = swells(heights.map(tenths => Height(Metres.units(15 * tenths))), missing)
  periods =
    times.map(((start, length)) => Period { start: 50 * start, end: 50 * start + 1 + 15 * length })
  expect best_for_each(trips, forecast, usual, periods)
    == periods.map(period => rank(trips, forecast, usual, period).get(0))
}

test "a site's height for a later period leaves out the spell's earlier hours" {
  periods = List.filled_by(5, hour => Period { start: 60 * hour, end: 60 * hour + 60 })
  expect best_for_each([trip("reef", 100, 100)], swells([0.4, 0.1, 3, 0.2]), usual, periods) == [
    Pick { site: "reef", waves: 0.4, calm_until: 2, ending: :rough },
    Pick { site: "reef", waves: 0.1, calm_until: 2, ending: :rough },
    none,
    Pick { site: "reef", waves: 0.2, calm_until: 4, ending: :no_forecast },
    none,
  ]
}
