test "a sweep may have exactly a million crash times" {
  expect count_crash_times(0s, 1us) == 1
  expect count_crash_times(999_999us, 1us) == 1_000_000
  expect count_crash_times(1s, 1us) fails :many_crashes(1_000_001, 2us)
  expect count_crash_times(1_999_999us, 1us) fails :many_crashes(2_000_000, 2us)
  expect count_crash_times(1_999_999us, 2us) == 1_000_000
  expect count_crash_times(2s, 2us) fails :many_crashes(1_000_001, 3us)
}

test "only the times after the given crashes count" {
  expect count_crash_times(1980us, 200us, start: 481us) == 7
  expect count_crash_times(599us, 200us, start: 481us) == 0
  expect count_crash_times(1h + 1s, 1us, start: 1h + 1us) == 1_000_000
  expect count_crash_times(1h + 1s, 1us, start: 1h) fails :many_crashes(1_000_001, 2us)

  // The same span may hold a million multiples of 2us, or one more.
  expect count_crash_times(2_000_001us, 1us, start: 1us) fails :many_crashes(2_000_001, 2us)
  expect count_crash_times(2_000_002us, 1us, start: 2us) fails :many_crashes(2_000_001, 3us)
}
