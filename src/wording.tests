import ./units { Minute }

const noon = 613_801  // the hour that begins at 2040-01-09T12:00+11:00

fn three_sites() -> Draft {
  picks = [
    Pick { site: "Lee-Bank", waves: 0.2, calm_until: noon + 18, ending: :no_forecast },
    Pick { site: "Black-Reef-Outer", waves: 0.34, calm_until: noon + 3, ending: :rough },
    Pick { site: "Ox", waves: 1, calm_until: noon, ending: :rough },
  ]
  sites("a1", picks, Moment.from_seconds(3600 * (noon - 19)) + 5m + 59s, 660)
}

const whole = """
  OK a1 3 calm, as of 8Jan 17:05
  Lee-Bank 0.20m nodata 10Jan 06:00
  Black-Reef-Outer 0.34m rough 9Jan 15:00
  Ox 1.00m rough 9Jan 12:00
  """

test "a reply that just fits is whole" { expect three_sites().fit(whole.size) == whole.bytes }

test "a short reply drops whole sites from the worst end" {
  expect three_sites().fit(whole.size - 1) == whole.lines()[..3].join("\n").bytes

  // The third site would fit here, but it mustn't take the place of the second.
  expect three_sites().fit(100) == whole.lines()[..2].join("\n").bytes
  expect three_sites().fit(40) == whole.lines()[0].bytes
}

test "times are on the diver's clock" {
  expect local_time(60 * noon, 570) == "9Jan 10:30"
  expect local_time(60 * noon, -480) == "8Jan 17:00"
  expect local_time(0, -1) == "31Dec 23:59"
}

test "every time that a forecast can hold has a text" (minute: Minute, offset: time.Offset) {
  expect local_time(minute + 60, offset).size is 10 | 11
}
