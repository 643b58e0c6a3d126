// The calls for mock exams, and what each promises. A student's picks are saved as they go, and
// become answers when they hand in. sheet.stet, drawing.stet and marking.stet do the work.
import calls
import server/backend { Tx, User }
import server/private_rows { Reader }
import ../share/choices { Letter }
import ./access
import ./cards { Card }
import ./drawing
import ./facts
import ./marking
import ./paper { Draw, MarkedPaper, Paper, Pick }
import ./scoring
import ./sheet { Exam, ExamQuestion }
import ./state { State }

export query under_way(user: User, db: State) -> Exam? {
  claim succeeds and (result is none) == (facts.open_paper(db, user.id) is none)
  claim if succeeds and result is some(exam) {
    exam.questions.map(it => it.card.question_id) == facts.questions_asked(db, user.id)
      and (exam.coverage is :whole) == facts.is_draw(db, facts.questions_asked(db, user.id))
      and (exam.coverage is :doubled)
        == facts.repeats_a_group(db, facts.questions_asked(db, user.id))
      and every it in exam.questions { it.is_true(db, user.id) }
  }

  open = try access.open_paper(db, access.own_rows(user))
  asked = sheet.lines_of(db, open)
  questions = asked.map(line => ExamQuestion {
    card: Card(db, line.question_id, line.question, open.id),
    chosen: if line.is_stale() { none } else { line.pick?.letter },
    was_changed: line.is_stale(),
  })

  Exam { id: open.id, draw: open.draw, questions, coverage: sheet.coverage(db, asked) }
}

export mutation start(user: User, edit db: State, edit tx: Tx, draw: Draw) {
  claim succeeds
    == (facts.open_paper(old db, user.id) is none and not facts.exam_groups(old db).is_empty())
  claim if succeeds {
    facts.open_paper(db, user.id) is some(exam)
      and exam.draw == draw
      and drawing.is_drawn(old db, user.id, draw, Map(), exam.picks)
  }

  if db.papers.has(user.id) { fail calls.invalid("You already have an exam under way.") }
  id = tx.new_id()
  picks = drawing.draw_questions(db, access.own_rows(user), draw, id, Map(), tx.now)
  if picks.is_empty() { fail calls.invalid("The pool has no questions yet.") }
  db.put_paper(user.id, Paper { id, draw, picks })
}

// Draws a question for each group that an exam is short of, and keeps just one where a group has
// several. It leaves the rest alone.
export mutation top_up(user: User, edit db: State, edit tx: Tx, exam_id: Text) {
  spec was = facts.open_paper(old db, user.id)
  claim succeeds == (was?.id == exam_id)
  claim if succeeds {
    was is some(earlier)
      and facts.open_paper(db, user.id) is some(exam)
      and exam.id == exam_id
      and exam.draw == earlier.draw
      and drawing.is_drawn(old db, user.id, exam.draw, earlier.picks, exam.picks)
  }

  // If the student had answered any question in a group, the one that stays is answered.
  claim if succeeds and facts.open_paper(db, user.id) is some(exam) {
    every stays, _ in exam.picks {
      facts.is_answered(db, user.id, stays) or every other: Text {
        not facts.is_answered(old db, user.id, other)
          or facts.group_of(db, other) != facts.group_of(db, stays)
      }
    }
  }

  reader = access.own_rows(user)
  open = paper_named(db, reader, exam_id)
  picks = drawing.draw_questions(db, reader, open.draw, tx.new_id(), open.picks, tx.now)
  db.put_paper(user.id, Paper { ..open, picks })
}

fn paper_named(db: State, reader: Reader, exam_id: Str) -> Paper {
  if access.open_paper(db, reader) is some(open) and open.id == exam_id { return open }
  fail calls.not_found("That exam is over. It may have been ended in another window.")
}

export mutation pick(
  user: User,
  edit db: State,
  question_id: Text,
  revision: Int,
  letter: Letter,
  exam_id: Text,
) {
  spec was = facts.open_paper(old db, user.id)

  // It's accepted exactly when it's to the current wording of a question on this exam.
  claim succeeds
    == (was is some(exam)
      and exam.id == exam_id
      and exam.picks.has(question_id)
      and facts.is_current(old db, question_id, revision))

  // It saves that choice and that revision, and leaves the rest of the exam alone.
  claim if succeeds {
    facts.picked(db, user.id, question_id) == Pick { revision, letter }
      and facts.open_paper(db, user.id)?.id == exam_id
      and every other: Text {
        other == question_id
          or facts.open_paper(db, user.id)?.picks.get(other) == was?.picks.get(other)
      }
  }

  var open = paper_named(db, access.own_rows(user), exam_id)
  if not open.picks.has(question_id) { fail calls.not_found("That question isn't on your exam.") }
  _ = cards.as_shown(db, question_id, revision)
  open.picks[question_id] = Pick { revision, letter }
  db.put_paper(user.id, open)
}

export mutation discard(user: User, edit db: State, exam_id: Text) {
  _ = paper_named(db, access.own_rows(user), exam_id)
  db.remove_paper(user.id)
}

// `shown` is what the student's screen has chosen for each question. A pick shows before it's
// saved, so one that then fails can leave the two apart.
export mutation hand_in(
  user: User,
  edit db: State,
  edit tx: Tx,
  exam_id: Text,
  shown: List<Letter?>,
) {
  // It's accepted exactly when it's one of the draws that the student's scores are now about, no
  // pick is to an old wording, and the choices to be marked are those that they were looking at.
  claim succeeds
    == (facts.open_paper(old db, user.id) is some(exam)
      and exam.id == exam_id
      and not facts.exam_groups(old db).is_empty()
      and facts.is_draw(old db, facts.questions_asked(old db, user.id))
      and (every id: Text {
        if facts.picked(old db, user.id, id) is some(choice) {
          facts.is_current(old db, id, choice.revision)
        }
      })
      and shown == facts.choices_saved(old db, user.id))

  // Each pick becomes one answer, a blank becomes none, and the exam can't be handed in again.
  claim if succeeds {
    facts.open_paper(db, user.id) is none and every id: Text {
      if facts.picked(old db, user.id, id) is some(choice) {
        facts.has_gained_answer(old db, db, user.id, id, choice.letter, :mock_exam, tx.now)
      } else {
        identical(db.records.row((id, user.id)), (old db).records.row((id, user.id)))
      }
    }
  }

  claim if succeeds {
    facts.marked_paper(db, user.id, exam_id) is some(saved)
      and facts.is_truly_marked(old db, user.id, saved)
  }

  reader = access.own_rows(user)
  open = paper_named(db, reader, exam_id)
  asked = sheet.lines_of(db, open)
  marking.check_can_hand_in(db, asked, shown)
  marking.record_answers(edit db, tx, reader, open.picks)
  lines = asked.map(line => marking.marked_line(db, tx, line))
  needed = scoring.needed_to_pass(lines.size, db.pass_mark)
  marked = MarkedPaper { draw: open.draw, handed_in_at: tx.now, needed, lines }
  prove facts.is_truly_marked(old db, user.id, marked)
  db.put_result(user.id, exam_id, marked)
  db.remove_paper(user.id)
}
