pub fn date(text: Str) -> Date { Date.parse(text) else panic("that isn't a date") }

expect written(date("2027-04-01")) == "1 April 2027"

test "the day changes at midnight in Tokyo" {
  midnight = date("2027-03-31").start_of_day() + 15h
  expect day_in_tokyo(midnight - 1ms) == date("2027-03-31")
  expect day_in_tokyo(midnight) == date("2027-04-01")
  expect time_in_tokyo(midnight - 1ms) == "23:59" and time_in_tokyo(midnight + 5m) == "00:05"
}
