import ./chart { Name }
import ./request { Period }
import ./units { Metres, Minute }

const noon = 613_801  // the hour that begins at 2040-01-09T12:00+11:00

fn three_sites() -> Draft {
  picks = [
    Pick { site: "Lee-Bank", waves: 0.2, calm_until: noon + 18, ending: :no_forecast },
    Pick { site: "Black-Reef-Outer", waves: 0.34, calm_until: noon + 3, ending: :rough },
    Pick { site: "Ox", waves: 1, calm_until: noon, ending: :rough },
  ]
  sites("a1", picks, Moment.from_seconds(3600 * (noon - 19)) + 5m + 59s, 660)
}

const whole = """
  OK a1 3 calm, as of 8Jan 17:05
  Lee-Bank 0.20m nodata 10Jan 06:00
  Black-Reef-Outer 0.34m rough 9Jan 15:00
  Ox 1.00m rough 9Jan 12:00
  """

test "a reply that just fits is whole" { expect three_sites().fit(whole.size) == whole.bytes }

test "a short reply drops whole sites from the worst end" {
  expect three_sites().fit(whole.size - 1) == whole.lines()[..3].join("\n").bytes

  // The third site would fit here, but it mustn't take the place of the second.
  expect three_sites().fit(100) == whole.lines()[..2].join("\n").bytes
  expect three_sites().fit(40) == whole.lines()[0].bytes
}

test "times are on the diver's clock" {
  expect local_time(60 * noon, 570) == "9Jan 10:30"
  expect local_time(60 * noon, -480) == "8Jan 17:00"
  expect local_time(0, -1) == "31Dec 23:59"
}

test "every time that a forecast can hold has a text" (minute: Minute, offset: time.Offset) {
  expect local_time(minute + 60, offset).size is 10 | 11
}

fn day_at(day: Int, site: Name, waves: Metres) -> Day {
  launch = noon + 24 * day
  pick = Pick { site, waves, calm_until: launch + 3, ending: :rough }
  period = Period { start: 60 * launch, end: 60 * launch + 60 }
  :suits(Offer { period, ramp: "Dover", choice: 0, pick })
}

fn days_within(room: Int, planned: [Day]) -> Text {
  days("w1", planned, Moment.from_seconds(3600 * (noon - 19)), 660).fit(room).utf8_lossy()
}

fn week() -> List<Day> {
  [
    :over,
    day_at(1, "Lee-Bank", 0.5),
    :rough,
    day_at(3, "Ox", 0.5),
    day_at(4, "Black-Reef-Outer", 0.2),
    day_at(5, "Ox", 0.3),
    :no_forecast,
  ]
}

const whole_week = """
  OK w1 -YNYYY?, as of 8Jan 17:00
  10Jan 12:00 Dover Lee-Bank 0.50m rough 10Jan 15:00
  12Jan 12:00 Dover Ox 0.50m rough 12Jan 15:00
  13Jan 12:00 Dover Black-Reef-Outer 0.20m rough 13Jan 15:00
  14Jan 12:00 Dover Ox 0.30m rough 14Jan 15:00
  """

test "every day has a mark, and each that suits has a line" {
  expect days_within(whole_week.size, week()) == whole_week
  expect days_within(90, [:over, :rough, :no_forecast]) == "NONE w1 -N?, as of 8Jan 17:00"
}

test "a short reply drops the roughest day first, and the later of two that are equal" {
  var lines = whole_week.lines()

  // Twice, a shorter line that was dropped would fit in place of a calmer one.
  for dropped in ["12Jan", "10Jan", "14Jan", "13Jan"] {
    too_short = lines.join("\n").size - 1
    lines.retain(line => not line.starts_with(dropped))
    expected = lines.join("\n")
    expect [too_short, expected.size].all(room => days_within(room, week()) == expected)
  }
}
