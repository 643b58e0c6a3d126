import ./helpers { hour, practiced }

test "a confirmation lasts until its answer is as old as the days allowed" {
  (days, last_hour) = each((3, 84), (14, 348), (90, 2_172))
  record = practiced([(0, true), (12, true), (13, true)])
  expect is_confirmed(record, 1, days, hour(last_hour) - 1us)
  expect not is_confirmed(record, 1, days, hour(last_hour))
}

test "a question is only confirmed while it's mastered" {
  expect not is_confirmed(practiced([(0, false), (12, true)]), 1, 14, hour(12))
  record = practiced([(0, false), (12, true), (13, true)])
  expect is_confirmed(record, 1, 14, hour(13)) and not is_confirmed(record, 2, 14, hour(13))
}

// A query reads the clock just before the rows, so it can find an answer that's a moment ahead.
expect is_confirmed(practiced([(0, true), (12, true)]), 1, 14, hour(12) - 1ms)

expect due_at(none, 1, 14) is none and due_at(practiced([(0, true)]), 1, 14) is none
expect due_at(practiced([(0, true), (1, true)]), 1, 14) == hour(13)
expect due_at(practiced([(0, true), (1, true)]), 2, 14) is none
expect due_at(practiced([(0, true), (12, true)]), 1, 14) == hour(300)
expect due_at(practiced([(0, true), (12, true)]), 1, 3) == hour(36)

// Answers that each come too soon put it off, even while its confirmation is running out.
expect due_at(practiced([(0, true), (12, true), (23, true), (34, true)]), 1, 3) == hour(46)
