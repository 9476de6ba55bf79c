// Whole days, which lapses are counted in.
import time

// Days since the start of 1970, as `time.Date.day_number` counts them. It isn't a Date, because a
// limit can run past the last one.
pub type Day = Int

const micros_per_day = 86_400_000_000

pub fn day_of(moment: Moment) -> Day { moment.micros().floor_div(micros_per_day) }

// Writes a day as the log does.
pub fn day_text(day: Day) -> Text { "{time.Date.from_day_number(day)}" }
