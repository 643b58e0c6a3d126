// What a hand-in does: it checks the exam, saves its picks as answers, and marks it.
import calls
import server/backend { Tx }
import server/private_rows { Reader }
import ../share/choices { Letter }
import ./access
import ./cards
import ./facts
import ./mastery
import ./paper { MarkedLine, Pick }
import ./sheet { Line }
import ./state { State }

// These are all the reasons to refuse an exam that's under way. The student is told the first.
pub fn check_can_hand_in(db: State, lines: [Line], shown: [Letter?]) {
  proved require every line in lines {
    identical(db.questions.row(line.question_id), some(line.question))
  }

  claim succeeds
    == (facts.is_draw(db, lines.map(it => it.question_id))
      and not lines.is_empty()
      and (every line in lines { not line.is_stale() })
      and shown == lines.map(line => line.pick?.letter))

  match sheet.coverage(db, lines) {
    :whole => {}
    :short => fail calls.invalid(
      "The pool has changed, so your exam is short. Draw the missing questions, and then hand in."
    )
    :doubled => fail calls.invalid(
      "A question has moved, so your exam has more than one from a group. Update the exam, and then hand in."
    )
  }

  if lines.is_empty() {
    fail calls.invalid("All of this exam's questions have left the pool.")
  }

  if lines.find_where(line => line.is_stale()) is some(position) {
    fail calls.invalid(
      "An instructor has changed question {position + 1} since you answered it. Answer it again, and then hand in."
    )
  }

  if shown != lines.map(line => line.pick?.letter) {
    fail calls.invalid(
      "Your screen didn't match your saved answers, so nothing was handed in. Check them, and hand in again."
    )
  }
}

pub fn record_answers(edit db: State, tx: Tx, reader: Reader, picks: Map<Text, Pick?>) {
  claim succeeds == every id, picked in picks {
    if picked is some(choice) and (old db).questions.row(id) is not none {
      facts.is_current(old db, id, choice.revision)
    }
  }

  for question_id, picked in picks {
    // A record is as it was, unless its question has had its turn and gained one answer.
    invariant every key: (Text, Text) {
      identical(db.records.row(key), (old db).records.row(key))
        or (not _rest.has(key.0) and has_one_more_answer(old db, db, reader, key, tx.now))
    }

    invariant every id: Text {
      if picks.get(id) is some(some(choice))
          and not _rest.has(id)
          and db.questions.row(id) is not none {
        facts.has_gained_answer(old db, db, reader.owner, id, choice.letter, :mock_exam, tx.now)
      } else {
        identical(db.records.row((id, reader.owner)), (old db).records.row((id, reader.owner)))
      }
    }

    if picked is some(answer) and db.questions.has(question_id) {
      _ = cards.mark(edit db, tx, reader, question_id, answer.revision, answer.letter, :mock_exam)
    }
  }
}

spec fn has_one_more_answer(
  before: State,
  after: State,
  reader: Reader,
  key: (Text, Text),
  now: Moment,
) -> Bool {
  row = after.records.row(key) else return false
  record = row.read(reader) else return false
  old_row = before.records.row(key)
  earlier = if old_row is some(stored) { stored.read(reader) } else { none }
  key.1 == reader.owner
    and (old_row is none or old_row?.owner == reader.owner)
    and before.questions.row(key.0)?.revision == record.revision
    and record
      == mastery.after_answer(earlier, record.revision, record.is_last_right, :mock_exam, now)
}

pub fn marked_line(db: State, tx: Tx, line: Line) -> MarkedLine {
  question = line.question
  answer_key = access.key_for_marking(tx, question)
  MarkedLine {
    label: cards.label_of(db, question),
    prompt: question.prompt,
    given: line.pick.map(it => Text(question.choices.text(it.letter))),
    right: question.choices.text(answer_key.right),
    explanation: answer_key.explanation,
    is_right: line.pick?.letter == answer_key.right,
  }
}
