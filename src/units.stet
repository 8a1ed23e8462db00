// The quantities that requests, forecasts and charts share. Their ranges are beyond anything that
// the weather does, so a value outside them is a mistake.

pub type Bearing = Int where 0 <= it <= 360  // degrees from true north, which is both 0 and 360
pub type Knots = Int where 0 <= it <= 200
pub type Metres = Decimal(2)
pub type Height = Metres where 0 <= it <= 99  // of waves

// Times count from the start of 1970 in UTC, so hour n is the minutes from 60n to 60n + 59.
const hours_before_year_9999 = 70_380_768
pub type Hour = Int where 0 <= it < hours_before_year_9999
pub type Minute = Int where 0 <= it < 60 * hours_before_year_9999

// Returns the minute that a moment falls in.
pub fn minute_of(moment: Moment) -> Minute? { Minute.of(moment.ms().floor_div(60_000)) }

expect minute_of(Moment.from_seconds(119)) == 1
expect minute_of(Moment.from_seconds(-1)) is none
