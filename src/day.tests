test "a day runs from one midnight to the next, before 1970 too" (date: time.Date) {
  midnight = date.start_of_day()
  expect day_of(midnight) == date.day_number()
  expect day_of(midnight + 24h - 1us) == date.day_number()
  expect day_of(midnight - 1us) == date.day_number() - 1
  expect day_text(day_of(midnight)) == "{date}"
}
