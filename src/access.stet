// Who may see what. Answer keys and each student's own rows are private, and main.stet claims that
// no query or mutation can look inside one except through these functions.
import server/backend { Staff, Tx, User }
import server/private_rows { Reader }
import ./mastery { Record }
import ./pool { AnswerKey, key_owner, Question }
import ./state { State }

pub fn own_rows(user: User) -> Reader {
  claim result.owner == user.id

  private_rows.read_as(user.id)
}

// An instructor may read any student's rows. `State.rules` stops them from changing one.
pub fn student_rows(_: Staff, student_id: Str) -> Reader { private_rows.read_as(student_id) }

// The record that the reader's student has for a question.
pub fn record(db: State, reader: Reader, question_id: Str) -> Record? {
  stored = try db.records.get((question_id, reader.owner))
  stored.read(reader) else panic("a record is saved under its owner's id")
}

pub fn key_for_instructor(_: Staff, question: Question) -> AnswerKey { key_of(question) }

// Only a mutation has a Tx, so a student's queries can't get at a key.
pub fn key_for_marking(_: Tx, question: Question) -> AnswerKey { key_of(question) }

fn key_of(question: Question) -> AnswerKey {
  question.answer_key.read(private_rows.read_as(key_owner)) else panic("it has no other owner")
}
