test "a day runs from one midnight to the next, before 1970 too" (date: time.Date) {
  midnight = date.start_of_day()
  expect day_of(midnight) == date.day_number()
  expect day_of(midnight + 24h - 1us) == date.day_number()
  expect day_of(midnight - 1us) == date.day_number() - 1
  expect day_text(day_of(midnight)) == "{date}"
}

test "the calendar goes on after the year 9999" {
  last = (time.Date.of(9999, 12, 31) else panic("that's a date")).day_number()
  expect [0, 1, 60, 9999].map(days => day_text(last + days))
    == ["9999-12-31", "10000-01-01", "10000-02-29", "10027-05-17"]
}
