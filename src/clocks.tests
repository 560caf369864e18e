import ./samples { day, hour, london, utc }

test "a reading lasts until midnight, or until the clocks change" {
  limit = utc("2027-01-01T00:00")
  expect london().read(utc("2026-03-29T00:30"), limit)
    == Reading { day: day("2026-03-29"), time: 1800, until: utc("2026-03-29T01:00") }
  expect london().read(utc("2026-03-29T01:00"), limit)
    == Reading { day: day("2026-03-29"), time: 2 * hour, until: utc("2026-03-29T23:00") }
}

test "the clocks can be read before 1970" {
  expect london().read(-1, 10) == Reading { day: -1, time: 86_399, until: 0 }
}

test "a time is shown once, never if it's skipped, and twice if it's repeated" {
  expect london().seconds_showing(day("2026-07-01"), 0) == [utc("2026-06-30T23:00")]
  expect london().seconds_showing(day("2026-03-29"), hour) == []
  expect london().seconds_showing(day("2026-03-29"), 2 * hour) == [utc("2026-03-29T01:00")]
  expect london().seconds_showing(day("2026-10-25"), hour)
    == [utc("2026-10-25T00:00"), utc("2026-10-25T01:00")]
  expect london().seconds_showing(day("2026-10-25"), 2 * hour) == [utc("2026-10-25T02:00")]
}
