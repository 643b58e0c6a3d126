// Mock exams. A student's picks are saved as they go, and become answers when they hand in.
import calls
import server/backend { Tx, User }
import server/private_rows { Private, Reader }
import ../share/choices { Letter }
import ./access
import ./cards { Card }
import ./paper { Draw, Line, MarkedLine, MarkedPaper, Paper, Pick }
import ./pool { Question }
import ./progress
import ./scoring
import ./state { State }

// `was_changed` says that the student's pick was for an earlier wording, so they have to pick
// again.
pub data ExamQuestion { card: Card, chosen: Letter?, was_changed: Bool }

pub data Exam { id: Text, draw: Draw, questions: List<ExamQuestion> }

// Each result holds a copy of its questions, so only a student's latest few are kept.
const results_kept = 20

export query under_way(user: User, db: State) -> Exam? {
  open = try access.open_paper(db, access.own_rows(user))
  questions = still_in_pool(db, open).map(((line, question)) => {
    was_changed = is_stale(line, question)
    chosen = if was_changed { none } else { line.pick?.letter }
    ExamQuestion { card: Card(db, line.question_id, question, open.id), chosen, was_changed }
  })

  Exam { id: open.id, draw: open.draw, questions }
}

// A question that has been deleted since the draw is no longer part of the exam.
fn still_in_pool(db: State, open: Paper) -> List<(Line, Question)> {
  open.lines.filter_map(line => (copy line, try db.questions.get(line.question_id)))
}

fn is_stale(line: Line, question: Question) -> Bool {
  line.pick is some(picked) and picked.revision != question.revision
}

export mutation start(user: User, edit db: State, edit tx: Tx, draw: Draw) {
  if db.papers.has(user.id) { fail calls.invalid("You already have an exam under way.") }
  groups = progress.of(db, access.own_rows(user)).groups
  if groups.is_empty() { fail calls.invalid("The pool has no questions yet.") }

  id = tx.new_id()
  var rng = cards.rng_for(id)  // Nobody can guess an id, so nobody can foresee the draw.
  lines = groups.map(group => {
    position = rng.choice(paper.candidates(group.standings(), draw)) else panic("it has questions")
    Line { question_id: group.questions[position].id }
  })

  db.papers.put(user.id, Private(user.id, Paper { id, draw, lines }))
}

fn paper_named(db: State, reader: Reader, exam_id: Str) -> Paper {
  if access.open_paper(db, reader) is some(open) and open.id == exam_id { return open }
  fail calls.not_found("That exam is over. It may have been ended in another window.")
}

export mutation pick(
  user: User,
  edit db: State,
  question_id: Text,
  revision: Int,
  letter: Letter,
  exam_id: Text,
) {
  var open = paper_named(db, access.own_rows(user), exam_id)
  position = open.lines.find_where(line => line.question_id == question_id)
    else fail calls.not_found("That question isn't on your exam.")
  _ = cards.as_shown(db, question_id, revision)
  open.lines[position].pick = Pick { revision, letter }
  db.papers.put(user.id, Private(user.id, open))
}

export mutation discard(user: User, edit db: State, exam_id: Text) {
  _ = paper_named(db, access.own_rows(user), exam_id)
  db.papers.remove(user.id)
}

export mutation hand_in(user: User, edit db: State, edit tx: Tx, exam_id: Text) {
  reader = access.own_rows(user)
  open = paper_named(db, reader, exam_id)
  asked = still_in_pool(db, open)
  if asked.is_empty() {
    fail calls.invalid("All of this exam's questions have left the pool.")
  }

  if asked.find_where(((line, question)) => is_stale(line, question)) is some(position) {
    fail calls.invalid(
      "An instructor has changed question {position + 1} since you answered it. Answer it again, and then hand in."
    )
  }

  var lines = List<MarkedLine>()
  for (line, question) in asked {
    if line.pick is some(picked) {
      _ = cards.mark(edit db, tx, reader, line.question_id, picked.revision, picked.letter)
    }

    lines.push(marked_line(db, tx, line, question))
  }

  needed = scoring.needed_to_pass(lines.size, db.pass_mark)
  marked = MarkedPaper { draw: open.draw, handed_in_at: tx.now, needed, lines }
  db.results.put((user.id, exam_id), Private(user.id, marked))
  db.papers.remove(user.id)
  forget_old_results(edit db, user.id)
}

fn marked_line(db: State, tx: Tx, line: Line, question: Question) -> MarkedLine {
  answer_key = access.key_for_marking(tx, question)
  MarkedLine {
    label: cards.label_of(db, question),
    prompt: question.prompt,
    given: line.pick.map(it => Text(question.choices.text(it.letter))),
    right: question.choices.text(answer_key.right),
    explanation: answer_key.explanation,
    is_right: line.pick?.letter == answer_key.right,
  }
}

fn forget_old_results(edit db: State, student_id: Str) {
  keys = db.results.all().under(student_id).keys()
  if keys.size > results_kept { db.results.remove((student_id, keys[0].1)) }
}
