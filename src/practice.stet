// Practice serves one question at a time, and marks each answer at once.
import calls
import server/backend { Now, Tx, User }
import server/private_rows { Reader }
import ../share/choices { Letter }
import ../share/standing { Standing }
import ./access
import ./cards { Card }
import ./confirming
import ./facts
import ./groups
import ./mastery
import ./progress { GroupProgress, QuestionProgress }
import ./state { State }

// Says what an answer is to. With `answer_count`, a question that's open in two tabs can only be
// answered in one of them.
pub data Ticket { question_id: Text, revision: Int, answer_count: Int }

pub data Turn { ticket: Ticket, card: Card, standing: Standing, group_id: Text }

// `standing` and `is_confirmed` are where the answer has left the student.
pub data Marking { right: Letter, explanation: Text, standing: Standing, is_confirmed: Bool }

// Serves the group that the student has chosen, or else the one that's nearest completion. Where
// all is mastered it serves a review, so this is none only if there are no questions.
export query next(user: User, db: State, now: Now, chosen_group: Text?) -> Turn? {
  claim succeeds == (chosen_group is not some(id) or db.groups.row(id) is not none)
  claim if succeeds and result is none {
    if chosen_group is some(id) {
      not facts.has_questions(db, id)
    } else {
      facts.exam_groups(db).is_empty()
    }
  }

  claim if succeeds and result is some(served) { is_next(db, user.id, chosen_group, served) }
  claim if succeeds and result is some(served) { served.is_true(db, user.id) }

  reader = access.own_rows(user)
  candidates = if chosen_group is some(id) {
    to_practice(progress.of_group(db, reader, id, groups.find(db, id), now))
  } else {
    from_whole_pool(db, reader, now)
  }

  // Asking the one that has waited longest puts as much as possible between its two answers.
  oldest = try candidates.min_by(it => it.answered_at else Moment.epoch())
  turn(db, reader, oldest)
}

// The ticket names the wording that's shown, and `answer` accepts it until something changes.
pub spec fn Turn.is_true(self, db: State, student_id: Text) -> Bool {
  Card { question_id, revision, .. } = @card
  (@standing is :mastered) == facts.has_mastered(db, student_id, question_id)
    and @card.is_true(db)
    and @ticket.question_id == question_id
    and @ticket.revision == revision
    and @ticket.answer_count == facts.answer_count(db, student_id, question_id)
}

// The question is from the right group, and is unmastered unless all of that group is mastered.
spec fn is_next(db: State, student_id: Text, chosen_group: Text?, served: Turn) -> Bool {
  (question_id, group_id) = (served.card.question_id, served.group_id)
  is_right_group = if chosen_group is some(id) {
    group_id == id
  } else {
    facts.is_nearest(db, student_id, group_id) or facts.has_mastered_pool(db, student_id)
  }

  is_right_group
    and facts.is_in_group(db, question_id, group_id)
    and facts.has_mastered(db, student_id, question_id)
      == facts.has_mastered_all(db, student_id, group_id)
}

fn from_whole_pool(db: State, reader: Reader, now: Now) -> List<QuestionProgress> {
  claim if result.is_empty() { facts.exam_groups(db).is_empty() }
  claim every it in result {
    (it.standing is :mastered) == facts.has_mastered(db, reader.owner, it.id)
      and db.questions.row(it.id) is some(question)
      and (facts.is_nearest(db, reader.owner, question.group_id)
        or facts.has_mastered_pool(db, reader.owner))
      and (it.standing is :mastered) == facts.has_mastered_all(db, reader.owner, question.group_id)
  }

  overall = progress.of(db, reader, now)
  if overall.nearest is some(group) { return to_practice(group) }
  prove every group in overall.groups { facts.has_mastered_all(db, reader.owner, group.id) }
  overall.questions()
}

fn to_practice(group: GroupProgress) -> List<QuestionProgress> {
  group.questions.filter(it => it.standing is not :mastered or group.questions_left == 0)
}

pub fn turn(db: State, reader: Reader, served: QuestionProgress) -> Turn {
  proved require (served.standing is :mastered) == facts.has_mastered(db, reader.owner, served.id)
  claim result.card.question_id == served.id and facts.is_in_group(db, served.id, result.group_id)
  claim result.is_true(db, reader.owner)

  question = db.questions.get(served.id) else panic("it has just been listed")
  count = answer_count(db, reader, served.id, question.revision)
  Turn {
    ticket: Ticket { question_id: served.id, revision: question.revision, answer_count: count },
    card: Card(db, served.id, question, "{count}"),
    standing: served.standing,
    group_id: question.group_id,
  }
}

export mutation answer(
  user: User,
  edit db: State,
  edit tx: Tx,
  ticket: Ticket,
  letter: Letter,
) -> Marking {
  spec id = ticket.question_id

  // It's accepted exactly when it's to the current wording, and hasn't been counted already.
  claim succeeds
    == (facts.is_current(old db, id, ticket.revision)
      and ticket.answer_count == facts.answer_count(old db, user.id, id))
  claim if succeeds {
    facts.has_gained_answer(old db, db, user.id, id, letter, :practice, tx.now)
      and db.records.differs_only_at((old db).records, (id, user.id))
      and facts.is_right(db, id, result.right)
      and (result.standing is :mastered) == facts.has_mastered(db, user.id, id)
      and result.is_confirmed == facts.has_confirmed(db, user.id, id, tx.now)
  }

  // A wrong answer never leaves a question mastered, and a first answer never masters it.
  claim if succeeds and facts.has_mastered(db, user.id, id) {
    facts.is_right(old db, id, letter) and facts.record(old db, user.id, id) is not none
  }

  reader = access.own_rows(user)
  Ticket { question_id, revision, .. } = ticket
  _ = cards.as_shown(db, question_id, revision)
  if ticket.answer_count != answer_count(db, reader, question_id, revision) {
    fail calls.invalid(
      "You've already answered that question in another window, so this answer wasn't counted."
    )
  }

  answer_key = cards.mark(edit db, tx, reader, question_id, revision, letter, :practice)
  record = access.record(db, reader, question_id)
  Marking {
    right: answer_key.right,
    explanation: answer_key.explanation,
    standing: mastery.standing(record, revision),
    is_confirmed: confirming.is_confirmed(record, revision, db.confirmation_days, tx.now),
  }
}

fn answer_count(db: State, reader: Reader, question_id: Str, revision: Int) -> Int {
  mastery.current(access.record(db, reader, question_id), revision)?.answer_count else 0
}
