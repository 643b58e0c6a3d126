// Mock exams. A student's picks are saved as they go, and become answers when they hand in.
import calls
import server/backend { Now, Tx, User }
import server/private_rows { Reader }
import ../share/choices { Letter }
import ./access
import ./cards { Card }
import ./facts
import ./mastery
import ./paper { Draw, MarkedLine, MarkedPaper, Paper, Pick }
import ./pool { Question }
import ./progress { GroupProgress }
import ./scoring
import ./state { State }

// `was_changed` says that the student's pick was for an earlier wording, so they have to pick
// again.
pub data ExamQuestion { card: Card, chosen: Letter?, was_changed: Bool }

// Whether an exam still has one question from each group. A move can leave it `doubled`, with more
// than one from some group, and it may then be short of another too.
pub type Coverage = whole | short | doubled

pub data Exam { id: Text, draw: Draw, questions: List<ExamQuestion>, coverage: Coverage }

export query under_way(user: User, db: State) -> Exam? {
  claim succeeds and (result is none) == (facts.open_paper(db, user.id) is none)
  claim if succeeds and result is some(exam) {
    exam.questions.map(it => it.card.question_id) == facts.questions_asked(db, user.id)
      and (exam.coverage is :whole) == facts.is_draw(db, facts.questions_asked(db, user.id))
      and (exam.coverage is :doubled)
        == facts.repeats_a_group(db, facts.questions_asked(db, user.id))
      and every it in exam.questions { it.is_true(db, user.id) }
  }

  open = try access.open_paper(db, access.own_rows(user))
  asked = lines_of(db, open)
  questions = asked.map(line => ExamQuestion {
    card: Card(db, line.question_id, line.question, open.id),
    chosen: if line.is_stale() { none } else { line.pick?.letter },
    was_changed: line.is_stale(),
  })

  Exam { id: open.id, draw: open.draw, questions, coverage: coverage(db, asked) }
}

// A pick is only shown as chosen beside the wording that it was made for.
spec fn ExamQuestion.is_true(self, db: State, student_id: Text) -> Bool {
  choice = facts.picked(db, student_id, @card.question_id)
  @card.is_true(db)
    and if choice?.revision == @card.revision {
      @chosen == choice?.letter and not @was_changed
    } else {
      @chosen is none and @was_changed == (choice is not none)
    }
}

// One of an exam's questions, as it reads now, and what the student has picked for it.
data Line { question_id: Text, question: Question, pick: Pick? }

// A question that has been deleted since the draw is no longer part of the exam.
fn lines_of(db: State, open: Paper) -> List<Line> {
  claim every line in result {
    identical(db.questions.row(line.question_id), some(line.question))
      and open.picks.get(line.question_id) == some(line.pick)
  }

  claim result.map(it => it.question_id)
    == open.picks.keys().filter(id => db.questions.row(id) is not none)
  claim every id, _ in open.picks {
    db.questions.row(id) is none or any line in result { line.question_id == id }
  }

  var lines = List<Line>()
  for question_id, picked in open.picks {
    question = db.questions.get(question_id) else continue
    lines.push(Line { question_id, question, pick: picked })
  }

  lines
}

fn Line.is_stale(self) -> Bool {
  @pick is some(picked) and picked.revision != @question.revision
}

fn coverage(db: State, lines: [Line]) -> Coverage {
  proved require every line in lines {
    identical(db.questions.row(line.question_id), some(line.question))
  }

  claim (result is :whole) == facts.is_draw(db, lines.map(it => it.question_id))
  claim (result is :doubled) == facts.repeats_a_group(db, lines.map(it => it.question_id))

  group_ids = lines.map(it => it.question.group_id)
  prove group_ids == lines.map(it => it.question_id).map(id => facts.group_of(db, id))
  Coverage.of_groups(group_ids, db.exam_groups())
}

// A move can leave the questions out of their groups' order, and a sheet isn't rearranged.
fn Coverage.of_groups(asked: [Text], wanted: [Text]) -> Coverage {
  proved require wanted.all_distinct(id => id)
  claim (result is :whole) == is_permutation(asked, wanted)
  claim (result is :doubled) != asked.all_distinct(id => id)

  (one, other) = (asked.sorted(), wanted.sorted())
  prove is_permutation(one, other) == is_permutation(asked, wanted)
  prove if is_permutation(one, other) { one == other }
  if one == other { return :whole }
  if Set.of(asked).size < asked.size { :doubled } else { :short }
}

export mutation start(user: User, edit db: State, edit tx: Tx, draw: Draw) {
  claim succeeds
    == (facts.open_paper(old db, user.id) is none and not facts.exam_groups(old db).is_empty())
  claim if succeeds {
    facts.open_paper(db, user.id) is some(exam)
      and exam.draw == draw
      and is_drawn(old db, user.id, draw, Map(), exam.picks)
  }

  if db.papers.has(user.id) { fail calls.invalid("You already have an exam under way.") }
  id = tx.new_id()
  picks = draw_questions(db, access.own_rows(user), draw, id, Map(), tx.now)
  if picks.is_empty() { fail calls.invalid("The pool has no questions yet.") }
  db.put_paper(user.id, Paper { id, draw, picks })
}

// Draws a question for each group that an exam is short of, and keeps just one where a group has
// several. It leaves the rest alone.
export mutation top_up(user: User, edit db: State, edit tx: Tx, exam_id: Text) {
  spec was = facts.open_paper(old db, user.id)
  claim succeeds == (was?.id == exam_id)
  claim if succeeds {
    was is some(earlier)
      and facts.open_paper(db, user.id) is some(exam)
      and exam.id == exam_id
      and exam.draw == earlier.draw
      and is_drawn(old db, user.id, exam.draw, earlier.picks, exam.picks)
  }

  // If the student had answered any question in a group, the one that stays is answered.
  claim if succeeds and facts.open_paper(db, user.id) is some(exam) {
    every stays, _ in exam.picks {
      facts.is_answered(db, user.id, stays) or every other: Text {
        not facts.is_answered(old db, user.id, other)
          or facts.group_of(db, other) != facts.group_of(db, stays)
      }
    }
  }

  reader = access.own_rows(user)
  open = paper_named(db, reader, exam_id)
  picks = draw_questions(db, reader, open.draw, tx.new_id(), open.picks, tx.now)
  db.put_paper(user.id, Paper { ..open, picks })
}

// There's one question from each group that has any. Where `kept` had any, it's one of those, with
// its pick. The others are unanswered.
spec fn is_drawn(
  db: State,
  student_id: Text,
  draw: Draw,
  kept: Map<Text, Pick?>,
  picks: Map<Text, Pick?>,
) -> Bool {
  facts.is_draw(db, picks.keys()) and every id, picked in picks {
    (kept.get(id) == some(picked) and is_worth_keeping(db, kept, id))
      or (picked is none and suits(db, student_id, draw, id) and fills_a_gap(db, kept, id))
  }
}

// If another in its group has a pick, so has this. If that's for the current wording, so is this.
spec fn is_worth_keeping(db: State, kept: Map<Text, Pick?>, question_id: Text) -> Bool {
  question = db.questions.row(question_id) else return false
  every id, picked in kept {
    if picked is some(other) and facts.is_in_group(db, id, question.group_id) {
      kept.get(question_id) is some(some(own))
        and (own.revision == question.revision or not facts.is_current(db, id, other.revision))
    }
  }
}

spec fn fills_a_gap(db: State, kept: Map<Text, Pick?>, question_id: Text) -> Bool {
  question = db.questions.row(question_id) else return false
  every id, _ in kept { not facts.is_in_group(db, id, question.group_id) }
}

// The unluckiest draw has a mastered question only where the whole group is mastered.
spec fn suits(db: State, student_id: Text, draw: Draw, question_id: Text) -> Bool {
  question = db.questions.row(question_id) else return false
  draw is :random
    or facts.has_mastered(db, student_id, question_id)
      == facts.has_mastered_all(db, student_id, question.group_id)
}

fn draw_questions(
  db: State,
  reader: Reader,
  draw: Draw,
  new_id: Str,
  kept: Map<Text, Pick?>,
  now: Now,
) -> Map<Text, Pick?> {
  claim is_drawn(db, reader.owner, draw, kept, result)

  var rng = cards.rng_for(new_id)  // Nobody can guess an id, so nobody can foresee the draw.
  var picks = Map<Text, Pick?>()
  groups = progress.of(db, reader, now).groups
  prove facts.exam_groups(db).all_distinct(id => id)
  prove groups.all_distinct(it => it.id)
  for done, group in groups {
    invariant picks.size == done
    invariant every i in 0..done { facts.is_in_group(db, picks.keys()[i], groups[i].id) }
    invariant every id, picked in picks {
      (kept.get(id) == some(picked) and is_worth_keeping(db, kept, id))
        or (picked is none and suits(db, reader.owner, draw, id) and fills_a_gap(db, kept, id))
    }

    if one_to_keep(db, reader, group, kept) is some(id) {
      picks[id] = kept[id]
      continue
    }

    position = rng.choice(paper.candidates(group.standings(), draw)) else panic("it has questions")
    prove paper.candidates(group.standings(), draw).has(position)
    prove (every it in group.standings() { it is :mastered })
      == facts.has_mastered_all(db, reader.owner, group.id)
    prove suits(db, reader.owner, draw, group.questions[position].id)
    picks[group.questions[position].id] = none
  }

  prove picks.keys().map(id => facts.group_of(db, id)) == facts.exam_groups(db)
  picks
}

// Of a group's questions that are on the exam, this is the first that's answered, or else the first
// that has a pick for an old wording, or else the first.
fn one_to_keep(db: State, reader: Reader, group: GroupProgress, kept: Map<Text, Pick?>) -> Text? {
  proved require group.is_true(db, reader.owner)
  claim if result is some(id) {
    facts.is_in_group(db, id, group.id) and kept.has(id) and is_worth_keeping(db, kept, id)
  } else {
    every id, _ in kept { not facts.is_in_group(db, id, group.id) }
  }

  answered = group.questions.first_where(it => {
    kept.get(it.id) is some(some(choice)) and db.questions.get(it.id)?.revision == choice.revision
  })

  picked = group.questions.first_where(it => kept.get(it.id) is some(some(_)))
  (answered else picked else group.questions.first_where(it => kept.has(it.id)))?.id
}

fn paper_named(db: State, reader: Reader, exam_id: Str) -> Paper {
  if access.open_paper(db, reader) is some(open) and open.id == exam_id { return open }
  fail calls.not_found("That exam is over. It may have been ended in another window.")
}

export mutation pick(
  user: User,
  edit db: State,
  question_id: Text,
  revision: Int,
  letter: Letter,
  exam_id: Text,
) {
  spec was = facts.open_paper(old db, user.id)

  // It's accepted exactly when it's to the current wording of a question on this exam.
  claim succeeds
    == (was is some(exam)
      and exam.id == exam_id
      and exam.picks.has(question_id)
      and facts.is_current(old db, question_id, revision))

  // It saves that choice and that revision, and leaves the rest of the exam alone.
  claim if succeeds {
    facts.picked(db, user.id, question_id) == Pick { revision, letter }
      and facts.open_paper(db, user.id)?.id == exam_id
      and every other: Text {
        other == question_id
          or facts.open_paper(db, user.id)?.picks.get(other) == was?.picks.get(other)
      }
  }

  var open = paper_named(db, access.own_rows(user), exam_id)
  if not open.picks.has(question_id) { fail calls.not_found("That question isn't on your exam.") }
  _ = cards.as_shown(db, question_id, revision)
  open.picks[question_id] = Pick { revision, letter }
  db.put_paper(user.id, open)
}

export mutation discard(user: User, edit db: State, exam_id: Text) {
  _ = paper_named(db, access.own_rows(user), exam_id)
  db.remove_paper(user.id)
}

// `shown` is what the student's screen has chosen for each question. A pick shows before it's
// saved, so one that then fails can leave the two apart.
export mutation hand_in(
  user: User,
  edit db: State,
  edit tx: Tx,
  exam_id: Text,
  shown: List<Letter?>,
) {
  // It's accepted exactly when it's one of the draws that the student's scores are now about, no
  // pick is to an old wording, and the choices to be marked are those that they were looking at.
  claim succeeds
    == (facts.open_paper(old db, user.id) is some(exam)
      and exam.id == exam_id
      and not facts.exam_groups(old db).is_empty()
      and facts.is_draw(old db, facts.questions_asked(old db, user.id))
      and (every id: Text {
        if facts.picked(old db, user.id, id) is some(choice) {
          facts.is_current(old db, id, choice.revision)
        }
      })
      and shown == facts.choices_saved(old db, user.id))

  // Each pick becomes one answer, a blank becomes none, and the exam can't be handed in again.
  claim if succeeds {
    facts.open_paper(db, user.id) is none and every id: Text {
      if facts.picked(old db, user.id, id) is some(choice) {
        facts.has_gained_answer(old db, db, user.id, id, choice.letter, :mock_exam, tx.now)
      } else {
        identical(db.records.row((id, user.id)), (old db).records.row((id, user.id)))
      }
    }
  }

  claim if succeeds {
    facts.marked_paper(db, user.id, exam_id) is some(saved)
      and facts.is_truly_marked(old db, user.id, saved)
  }

  reader = access.own_rows(user)
  open = paper_named(db, reader, exam_id)
  asked = lines_of(db, open)
  match coverage(db, asked) {
    :whole => {}
    :short => fail calls.invalid(
      "The pool has changed, so your exam is short. Draw the missing questions, and then hand in."
    )
    :doubled => fail calls.invalid(
      "A question has moved, so your exam has more than one from a group. Update the exam, and then hand in."
    )
  }

  check_can_hand_in(asked)
  if shown != asked.map(line => line.pick?.letter) {
    fail calls.invalid(
      "Your screen didn't match your saved answers, so nothing was handed in. Check them, and hand in again."
    )
  }

  record_answers(edit db, tx, reader, open.picks)
  lines = asked.map(line => marked_line(db, tx, line))
  needed = scoring.needed_to_pass(lines.size, db.pass_mark)
  marked = MarkedPaper { draw: open.draw, handed_in_at: tx.now, needed, lines }
  prove facts.is_truly_marked(old db, user.id, marked)
  db.put_result(user.id, exam_id, marked)
  db.remove_paper(user.id)
}

fn check_can_hand_in(lines: [Line]) {
  claim succeeds == (not lines.is_empty() and every line in lines { not line.is_stale() })

  if lines.is_empty() {
    fail calls.invalid("All of this exam's questions have left the pool.")
  }

  position = lines.find_where(line => line.is_stale()) else return
  fail calls.invalid(
    "An instructor has changed question {position + 1} since you answered it. Answer it again, and then hand in."
  )
}

fn record_answers(edit db: State, tx: Tx, reader: Reader, picks: Map<Text, Pick?>) {
  claim succeeds == every id, picked in picks {
    if picked is some(choice) and (old db).questions.row(id) is not none {
      facts.is_current(old db, id, choice.revision)
    }
  }

  for question_id, picked in picks {
    // A record is as it was, unless its question has had its turn and gained one answer.
    invariant every key: (Text, Text) {
      identical(db.records.row(key), (old db).records.row(key))
        or (not _rest.has(key.0) and has_one_more_answer(old db, db, reader, key, tx.now))
    }

    invariant every id: Text {
      if picks.get(id) is some(some(choice))
          and not _rest.has(id)
          and db.questions.row(id) is not none {
        facts.has_gained_answer(old db, db, reader.owner, id, choice.letter, :mock_exam, tx.now)
      } else {
        identical(db.records.row((id, reader.owner)), (old db).records.row((id, reader.owner)))
      }
    }

    if picked is some(answer) and db.questions.has(question_id) {
      _ = cards.mark(edit db, tx, reader, question_id, answer.revision, answer.letter, :mock_exam)
    }
  }
}

spec fn has_one_more_answer(
  before: State,
  after: State,
  reader: Reader,
  key: (Text, Text),
  now: Moment,
) -> Bool {
  row = after.records.row(key) else return false
  record = row.read(reader) else return false
  old_row = before.records.row(key)
  earlier = if old_row is some(stored) { stored.read(reader) } else { none }
  key.1 == reader.owner
    and (old_row is none or old_row?.owner == reader.owner)
    and before.questions.row(key.0)?.revision == record.revision
    and record
      == mastery.after_answer(earlier, record.revision, record.is_last_right, :mock_exam, now)
}

fn marked_line(db: State, tx: Tx, line: Line) -> MarkedLine {
  question = line.question
  answer_key = access.key_for_marking(tx, question)
  MarkedLine {
    label: cards.label_of(db, question),
    prompt: question.prompt,
    given: line.pick.map(it => Text(question.choices.text(it.letter))),
    right: question.choices.text(answer_key.right),
    explanation: answer_key.explanation,
    is_right: line.pick?.letter == answer_key.right,
  }
}
