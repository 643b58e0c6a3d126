import ./helpers { hour, practiced }

// Replays answers to revision 1.
fn after(answers: [Bool]) -> Record? {
  var record: Record? = none
  for is_right in answers {
    record = after_answer(record, 1, is_right, :practice, Moment.epoch())
  }

  record
}

expect standing(after([]), 1) == :unseen
expect standing(after([true]), 1) == :halfway
expect standing(after([false, true, true]), 1) == :mastered
expect standing(after([true, true, false]), 1) == :missed
expect standing(after([true, true, false, true]), 1) == :halfway

test "a right answer to the old wording doesn't pair with one to the new" {
  expect standing(after([true, true]), 2) == :changed
  record = after_answer(after([true, true]), 2, true, :practice, Moment.epoch())
  expect standing(record, 2) == :halfway and record.answer_count == 1
}

test "a record agrees with the whole list of answers" (answers: List<Bool>) {
  last_two = answers[max(0, answers.size - 2)..]
  expect (standing(after(answers), 1) == :mastered) == (last_two == [true, true])
  expect (after(answers)?.answer_count else 0) == answers.size
}

// ## Confirming answers

expect practiced([(99, true)])?.confirmed_at is none
expect practiced([(0, false), (12, true)])?.confirmed_at == hour(12)
expect practiced([(0, true), (12, true), (24, true)])?.confirmed_at == hour(24)
expect practiced([(0, true), (12, true), (24, false), (25, true)])?.confirmed_at is none

test "a right answer that comes too soon ends nothing, but starts the 12 hours again" {
  early = after_answer(practiced([(0, true)]), 1, true, :practice, hour(12) - 1us)
  expect early.confirmed_at is none
  expect practiced([(0, true), (11, true), (22, true)])?.confirmed_at is none
  expect practiced([(0, true), (12, true), (13, true)])?.confirmed_at == hour(12)
}

test "an answer doesn't confirm if the clock has gone back since the one before" {
  expect practiced([(24, true), (0, true)])?.confirmed_at is none
}

test "a right pick on a mock exam confirms nothing, and a wrong one wipes a confirmation out" {
  confirmed = practiced([(0, true), (12, true)])
  picked = after_answer(confirmed, 1, true, :mock_exam, hour(30))
  expect picked.confirmed_at == hour(12) and picked.answered_at == hour(30)
  expect after_answer(confirmed, 1, false, :mock_exam, hour(30)).confirmed_at is none
}

test "a first answer to a new wording neither confirms it nor inherits a confirmation" {
  confirmed = practiced([(0, true), (12, true)])
  expect after_answer(confirmed, 2, true, :practice, hour(30)).confirmed_at is none
}
