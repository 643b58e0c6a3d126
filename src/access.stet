// Who may see what. Answer keys and each student's own rows are private, and main.stet claims that
// no query or mutation can look inside one except through these functions.
import server/backend { Staff, Tx, User }
import server/private_rows { Private, Reader }
import ./mastery { Record }
import ./paper { MarkedPaper, Paper }
import ./pool { AnswerKey, key_owner, Question }
import ./state { State }

pub fn own_rows(user: User) -> Reader {
  claim result.owner == user.id

  private_rows.read_as(user.id)
}

// An instructor may read any student's rows. `State.rules` stops them from changing one.
pub fn student_rows(_: Staff, student_id: Str) -> Reader { private_rows.read_as(student_id) }

// ## One student's rows

pub fn record(db: State, reader: Reader, question_id: Str) -> Record? {
  opened(try db.records.get((question_id, reader.owner)), reader)
}

pub fn open_paper(db: State, reader: Reader) -> Paper? {
  opened(try db.papers.get(reader.owner), reader)
}

pub fn marked_paper(db: State, reader: Reader, id: Str) -> MarkedPaper? {
  opened(try db.results.get((reader.owner, id)), reader)
}

// Each comes with its id, and the newest is first.
pub fn marked_papers(db: State, reader: Reader) -> List<(Text, MarkedPaper)> {
  db.results.all()
    .under(reader.owner)
    .reversed()
    .map(row => (row.key().1, opened(row.value(), reader)))
}

fn opened<T: Copy + Owned>(stored: Private<T>, reader: Reader) -> T {
  stored.read(reader) else panic("a row is saved under its owner's id")
}

// ## Answer keys

pub fn key_for_instructor(_: Staff, question: Question) -> AnswerKey { key_of(question) }

// Only a mutation has a Tx, so a student's queries can't get at a key.
pub fn key_for_marking(_: Tx, question: Question) -> AnswerKey { key_of(question) }

fn key_of(question: Question) -> AnswerKey {
  question.answer_key.read(private_rows.read_as(key_owner)) else panic("it has no other owner")
}
