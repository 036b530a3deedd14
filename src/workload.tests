test "a sweep may have exactly a million crash times" {
  expect count_crash_times(0s, 1us) == 1
  expect count_crash_times(999_999us, 1us) == 1_000_000
  expect count_crash_times(1s, 1us) fails :many_crashes(1_000_001, 2us)
  expect count_crash_times(1_999_999us, 1us) fails :many_crashes(2_000_000, 2us)
  expect count_crash_times(1_999_999us, 2us) == 1_000_000
  expect count_crash_times(2s, 2us) fails :many_crashes(1_000_001, 3us)
}
