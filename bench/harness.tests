import tasks

test "a run is timed, and fails if it takes all that it's allowed" {
  taken = time_taken(() => { _ = tasks.sleep(2s) })
  expect report("a nap", taken, allowed: 3s) succeeds
  expect report("a nap", taken, allowed: 2s) fails TooSlow { what: "a nap" }
}

test "a year has 365 days from the midnight that it's given" {
  year = year_from(january(4))
  expect "{year.start} to {year.end}" == "2027-01-04T00:00:00.000Z to 2028-01-04T00:00:00.000Z"
}
