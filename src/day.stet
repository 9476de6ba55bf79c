// Whole days, which lapses are counted in, and how days and times are written.
import time

// Days since the start of 1970, as `time.Date.day_number` counts them. It isn't a Date, because a
// limit can run past the last one.
pub type Day = Int

const micros_per_day = 86_400_000_000
const days_per_400_years = 146_097

pub fn day_of(moment: Moment) -> Day {
  claim result * 24 * 3600 * 1_000_000 <= moment.micros() < (result + 1) * 24 * 3600 * 1_000_000

  moment.micros().floor_div(micros_per_day)
}

// `other` may be none, for no day yet.
pub fn sooner(day: Day, other: Day?) -> Day { min(day, other else day) }

// Writes a day as the log does. The calendar repeats every 400 years, which gives the dates that
// come after the year 9999.
pub fn day_text(day: Day) -> Text {
  if time.DayNumber.of(day) is some(number) { return "{time.Date.from_day_number(number)}" }
  date = time.Date.from_day_number(day.floor_mod(days_per_400_years))
  year = date.year + 400 * day.floor_div(days_per_400_years)
  "{year}-{date.month.zero_pad(2)}-{date.day.zero_pad(2)}"
}

// Writes a time as the log does, with seconds only if it has any.
pub fn moment_text(moment: Moment) -> Text {
  clock = "{time.time_of_day(moment)}"
  "{time.date(moment)} {clock.trim_suffix(":00")}"
}
