// What the saved rows mean, in the brief's words. Claims judge the queries and mutations by these.
// Nothing here is built, and none of it calls the code that it judges, so one slip can't change
// both.
import server/private_rows { Private }
import ../share/choices { Letter }
import ./confirming { ConfirmedScore }
import ./mastery { Record, Source }
import ./paper { MarkedPaper, Paper, Pick }
import ./pool { AnswerKey, Question }
import ./scoring { Score }
import ./state { State }

pub spec fn inside<T: Copy + Owned>(stored: Private<T>?) -> T? {
  row = try stored
  row.read(private_rows.read_as(row.owner))
}

// ## The pool

pub spec fn is_in_group(db: State, question_id: Text, group_id: Text) -> Bool {
  db.questions.row(question_id)?.group_id == group_id
}

// This only means something for a question that's in the pool.
pub spec fn group_of(db: State, question_id: Text) -> Text {
  db.questions.row(question_id)?.group_id else ""
}

pub spec fn has_questions(db: State, group_id: Text) -> Bool {
  any id: Text { is_in_group(db, id, group_id) }
}

// The ids of the groups that have questions, in the order that they were entered.
pub spec fn exam_groups(db: State) -> List<Text> {
  db.groups.entries().map(entry => entry.0).filter(id => has_questions(db, id))
}

pub proof fn exam_groups_differ(db: State) { claim exam_groups(db).all_distinct(id => id) }

// The question is in the pool, and hasn't changed since that revision.
pub spec fn is_current(db: State, question_id: Text, revision: Int) -> Bool {
  db.questions.row(question_id)?.revision == revision
}

// The question is as it was, apart from its group and its number.
pub spec fn is_unchanged(before: State, after: State, question_id: Text) -> Bool {
  match (before.questions.row(question_id), after.questions.row(question_id)) {
    (some(was), some(now)) =>
      identical(now, Question { ..was, group_id: now.group_id, number: now.number })
    (was, now) => was is none and now is none
  }
}

// It's the number after the group's highest, or 1 if the group is empty.
pub spec fn is_next_number(db: State, group_id: Text, number: Int) -> Bool {
  if not has_questions(db, group_id) { return number == 1 }
  (every id: Text {
    if db.questions.row(id) is some(it) and it.group_id == group_id { it.number < number }
  })
    and any id: Text {
      is_in_group(db, id, group_id) and db.questions.row(id)?.number == number - 1
    }
}

pub spec fn answer_key(db: State, question_id: Text) -> AnswerKey? {
  inside(db.questions.row(question_id)?.answer_key)
}

pub spec fn is_right(db: State, question_id: Text, letter: Letter) -> Bool {
  answer_key(db, question_id)?.right == letter
}

// ## Answers

// The student's record for the question as it reads now.
pub spec fn record(db: State, student_id: Text, question_id: Text) -> Record? {
  saved = try inside(db.records.row((question_id, student_id)))
  if is_current(db, question_id, saved.revision) { saved } else { none }
}

pub spec fn answer_count(db: State, student_id: Text, question_id: Text) -> Int {
  record(db, student_id, question_id)?.answer_count else 0
}

// The student has one more answer to the question, given `now`. It's saved as right only if
// `letter` is.
pub spec fn has_gained_answer(
  before: State,
  after: State,
  student_id: Text,
  question_id: Text,
  letter: Letter,
  source: Source,
  now: Moment,
) -> Bool {
  saved = record(after, student_id, question_id) else return false
  saved.is_last_right == is_right(before, question_id, letter)
    and saved.is_previous_right == (record(before, student_id, question_id)?.is_last_right == true)
    and saved.answer_count == answer_count(before, student_id, question_id) + 1
    and saved.answered_at == now
    and if not saved.is_last_right {
      saved.confirmed_at is none
    } else if source is :practice and has_rested(before, student_id, question_id, now) {
      saved.confirmed_at == now
    } else {
      saved.confirmed_at == record(before, student_id, question_id)?.confirmed_at
    }
}

// The student has answered the question as it reads now, but not in the last 12 hours.
pub spec fn has_rested(db: State, student_id: Text, question_id: Text, now: Moment) -> Bool {
  record(db, student_id, question_id) is some(saved) and now - saved.answered_at >= 12h
}

// ## Mastery

// The student's last two answers were right, and were to the question as it reads now.
pub spec fn has_mastered(db: State, student_id: Text, question_id: Text) -> Bool {
  record(db, student_id, question_id) is some(saved)
    and saved.is_last_right
    and saved.is_previous_right
}

pub spec fn has_mastered_all(db: State, student_id: Text, group_id: Text) -> Bool {
  every id: Text {
    not is_in_group(db, id, group_id) or has_mastered(db, student_id, id)
  }
}

pub spec fn has_mastered_any(db: State, student_id: Text, group_id: Text) -> Bool {
  any id: Text {
    is_in_group(db, id, group_id) and has_mastered(db, student_id, id)
  }
}

// No answer is to a revision that its question hasn't reached. `State.invariants` keeps this true.
pub spec fn is_valid(db: State) -> Bool {
  every key: (Text, Text) {
    if inside(db.records.row(key)) is some(saved) {
      db.questions.row(key.0) is some(question) and saved.revision <= question.revision
    }
  }
}

// Nobody has mastered a question that has just been added or changed.
pub spec fn resets_what_changed(before: State, after: State) -> Bool {
  every id: Text {
    is_unchanged(before, after, id)
      or every student_id: Text { not has_mastered(after, student_id, id) }
  }
}

// ## Scores

// The lowest score counts only fully mastered groups, and the highest counts groups with any
// mastered question. A pass is certain if the lowest reaches the pass mark, and out of reach if the
// highest doesn't.
pub spec fn is_true_score(db: State, student_id: Text, score: Score) -> Bool {
  groups = exam_groups(db)
  score.size == groups.size
    and score.lowest == groups.count(id => has_mastered_all(db, student_id, id))
    and score.highest == groups.count(id => has_mastered_any(db, student_id, id))
    and is_pass_mark(db, score.needed, score.size)
    and (score.outlook is :certain) == passes(db, score.lowest, score.size)
    and (score.outlook is :out_of_reach) == not passes(db, score.highest, score.size)
}

pub spec fn passes(db: State, points: Int, size: Int) -> Bool {
  points > 0 and points * 100 >= size * db.pass_mark
}

pub spec fn is_pass_mark(db: State, needed: Int, size: Int) -> Bool {
  passes(db, needed, size) and not passes(db, needed - 1, size)
}

// A draw has the id of one question from each group that has any, in any order.
pub spec fn is_draw(db: State, draw: [Text]) -> Bool {
  (every id in draw { db.questions.row(id) is not none })
    and is_permutation(draw.map(id => group_of(db, id)), exam_groups(db))
}

pub spec fn repeats_a_group(db: State, draw: [Text]) -> Bool {
  not draw.map(id => group_of(db, id)).all_distinct(id => id)
}

// What a student scores who gets just their mastered questions right.
pub spec fn points(db: State, student_id: Text, draw: [Text]) -> Int {
  draw.count(id => has_mastered(db, student_id, id))
}

// Nobody is shown as passing if some draw could fail them, and no draw is outside their range.
pub proof fn true_score_covers_every_draw(db: State, student_id: Text, score: Score, draw: [Text]) {
  require is_true_score(db, student_id, score) and is_draw(db, draw)

  claim score.lowest <= points(db, student_id, draw) <= score.highest and score.size == draw.size
  claim if score.outlook is :certain {
    points(db, student_id, draw) * 100 >= draw.size * db.pass_mark
  }

  spec drawn = draw.map(id => group_of(db, id))
  prove every id in draw { is_in_group(db, id, group_of(db, id)) }
  prove score.lowest == drawn.count(id => has_mastered_all(db, student_id, id))
  prove score.highest == drawn.count(id => has_mastered_any(db, student_id, id))
  prove score.lowest == draw.count(id => has_mastered_all(db, student_id, group_of(db, id)))
  prove score.highest == draw.count(id => has_mastered_any(db, student_id, group_of(db, id)))
}

// ## Confirming

// The question is mastered, and its latest confirming answer is less than the days allowed old.
pub spec fn has_confirmed(db: State, student_id: Text, question_id: Text, now: Moment) -> Bool {
  has_mastered(db, student_id, question_id)
    and record(db, student_id, question_id)?.confirmed_at is some(confirmed_at)
    and now - confirmed_at < 24h * db.confirmation_days
}

pub spec fn has_confirmed_all(db: State, student_id: Text, group_id: Text, now: Moment) -> Bool {
  every id: Text {
    not is_in_group(db, id, group_id) or has_confirmed(db, student_id, id, now)
  }
}

// It counts the groups on the exam in which every question is confirmed, and it's a pass if that
// reaches the pass mark.
pub spec fn is_true_confirmed_score(
  db: State,
  student_id: Text,
  score: ConfirmedScore,
  now: Moment,
) -> Bool {
  groups = exam_groups(db)
  score.points == groups.count(id => has_confirmed_all(db, student_id, id, now))
    and score.is_pass == passes(db, score.points, groups.size)
}

// The question is mastered, its last answer is at least 12 hours old, and it's either unconfirmed
// or has two days or less of its confirmation left.
pub spec fn is_due(db: State, student_id: Text, question_id: Text, now: Moment) -> Bool {
  is_running_out = record(db, student_id, question_id)?.confirmed_at is some(confirmed_at)
    and 24h * db.confirmation_days - (now - confirmed_at) <= 48h
  has_mastered(db, student_id, question_id)
    and has_rested(db, student_id, question_id, now)
    and (not has_confirmed(db, student_id, question_id, now) or is_running_out)
}

// The ids of the group's questions that are due.
pub spec fn due_in(db: State, student_id: Text, group_id: Text, now: Moment) -> List<Text> {
  ids = db.questions.entries().map(entry => entry.0)
  ids.filter(id => is_in_group(db, id, group_id) and is_due(db, student_id, id, now))
}

pub spec fn has_any_due(db: State, student_id: Text, now: Moment) -> Bool {
  any group_id in exam_groups(db) {
    any id: Text {
      is_in_group(db, id, group_id) and is_due(db, student_id, id, now)
    }
  }
}

// ## Practice

// The ids of the group's questions that the student has yet to master.
pub spec fn left_to_master(db: State, student_id: Text, group_id: Text) -> List<Text> {
  ids = db.questions.entries().map(entry => entry.0)
  ids.filter(id => is_in_group(db, id, group_id) and not has_mastered(db, student_id, id))
}

pub spec fn has_mastered_pool(db: State, student_id: Text) -> Bool {
  every group_id in exam_groups(db) { has_mastered_all(db, student_id, group_id) }
}

// The group is unfinished, and no other unfinished group has fewer questions left.
pub spec fn is_nearest(db: State, student_id: Text, group_id: Text) -> Bool {
  not has_mastered_all(db, student_id, group_id) and every other in exam_groups(db) {
    has_mastered_all(db, student_id, other)
      or left_to_master(db, student_id, group_id).size <= left_to_master(db, student_id, other).size
  }
}

// ## Mock exams

// The exam that the student has under way.
pub spec fn open_paper(db: State, student_id: Text) -> Paper? { inside(db.papers.row(student_id)) }

// The ids of its questions that are still in the pool.
pub spec fn questions_asked(db: State, student_id: Text) -> List<Text> {
  exam = open_paper(db, student_id) else return []
  exam.picks.keys().filter(id => db.questions.row(id) is not none)
}

// The choice that the student has picked for a question, if it's still in the pool.
pub spec fn picked(db: State, student_id: Text, question_id: Text) -> Pick? {
  _ = try db.questions.row(question_id)
  try (try open_paper(db, student_id)).picks.get(question_id)
}

// The sheet counts a question as answered if its pick is for the wording that it has now.
pub spec fn is_answered(db: State, student_id: Text, question_id: Text) -> Bool {
  picked(db, student_id, question_id) is some(choice)
    and is_current(db, question_id, choice.revision)
}

// What's saved as chosen for each question of the exam under way.
pub spec fn choices_saved(db: State, student_id: Text) -> List<Letter?> {
  questions_asked(db, student_id).map(id => picked(db, student_id, id)?.letter)
}

pub spec fn marked_paper(db: State, student_id: Text, exam_id: Text) -> MarkedPaper? {
  inside(db.results.row((student_id, exam_id)))
}

// There's a line for each question of the exam under way, and it's right only if the pick is.
pub spec fn is_truly_marked(db: State, student_id: Text, marked: MarkedPaper) -> Bool {
  asked = questions_asked(db, student_id)
  marked.lines.size == asked.size
    and is_pass_mark(db, marked.needed, asked.size)
    and every i, id in asked {
      marked.lines[i].is_right
        == (picked(db, student_id, id) is some(choice) and is_right(db, id, choice.letter))
    }
}
