// Who may see what. Answer keys are private, and only these functions can look inside one.
import server/backend { Staff }
import server/private_rows
import ./pool { AnswerKey, key_owner, Question }

pub fn key_for_instructor(_: Staff, question: Question) -> AnswerKey {
  question.answer_key.read(private_rows.read_as(key_owner)) else panic("it has no other owner")
}
