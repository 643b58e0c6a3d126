// Replays answers to revision 1.
fn after(answers: [Bool]) -> Record? {
  var record: Record? = none
  for is_right in answers { record = after_answer(record, 1, is_right, Moment.epoch()) }
  record
}

expect standing(after([]), 1) == :unseen
expect standing(after([true]), 1) == :halfway
expect standing(after([false, true, true]), 1) == :mastered
expect standing(after([true, true, false]), 1) == :missed
expect standing(after([true, true, false, true]), 1) == :halfway

test "a right answer to the old wording doesn't pair with one to the new" {
  expect standing(after([true, true]), 2) == :changed
  record = after_answer(after([true, true]), 2, true, Moment.epoch())
  expect standing(record, 2) == :halfway and record.answer_count == 1
}

test "a record agrees with the whole list of answers" (answers: List<Bool>) {
  last_two = answers[max(0, answers.size - 2)..]
  expect (standing(after(answers), 1) == :mastered) == (last_two == [true, true])
  expect (after(answers)?.answer_count else 0) == answers.size
}
