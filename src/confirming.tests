import ./mastery { hour, practiced }

test "a confirmation lasts until its answer is as old as the days allowed" {
  (days, last_hour) = each((3, 84), (14, 348), (90, 2_172))
  record = practiced([(0, true), (12, true), (13, true)])
  expect is_confirmed(record, 1, days, hour(last_hour) - 1us)
  expect not is_confirmed(record, 1, days, hour(last_hour))
}

test "a question is only confirmed while it's mastered" {
  expect not is_confirmed(practiced([(0, false), (12, true)]), 1, 14, hour(12))
  record = practiced([(0, false), (12, true), (13, true)])
  expect is_confirmed(record, 1, 14, hour(13)) and not is_confirmed(record, 2, 14, hour(13))
}

// A query reads the clock just before the rows, so it can find an answer that's a moment ahead.
expect is_confirmed(practiced([(0, true), (12, true)]), 1, 14, hour(12) - 1ms)
