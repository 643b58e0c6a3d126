// An exam that's under way, as it reads against the pool now.
import ../share/choices { Letter }
import ./cards { Card }
import ./facts
import ./paper { Draw, Paper, Pick }
import ./pool { Question }
import ./state { State }

// `was_changed` says that the student's pick was for an earlier wording, so they have to pick
// again.
pub data ExamQuestion { card: Card, chosen: Letter?, was_changed: Bool }

// Whether an exam still has one question from each group. A move can leave it `doubled`, with more
// than one from some group, and it may then be short of another too.
pub type Coverage = whole | short | doubled

pub data Exam { id: Text, draw: Draw, questions: List<ExamQuestion>, coverage: Coverage }

// A pick is only shown as chosen beside the wording that it was made for.
pub spec fn ExamQuestion.is_true(self, db: State, student_id: Text) -> Bool {
  choice = facts.picked(db, student_id, @card.question_id)
  @card.is_true(db)
    and if choice?.revision == @card.revision {
      @chosen == choice?.letter and not @was_changed
    } else {
      @chosen is none and @was_changed == (choice is not none)
    }
}

// One of an exam's questions, as it reads now, and what the student has picked for it.
pub data Line { question_id: Text, question: Question, pick: Pick? }

// A question that has been deleted since the draw is no longer part of the exam.
pub fn lines_of(db: State, open: Paper) -> List<Line> {
  claim every line in result {
    identical(db.questions.row(line.question_id), some(line.question))
      and open.picks.get(line.question_id) == some(line.pick)
  }

  claim result.map(it => it.question_id)
    == open.picks.keys().filter(id => db.questions.row(id) is not none)
  claim every id, _ in open.picks {
    db.questions.row(id) is none or any line in result { line.question_id == id }
  }

  var lines = List<Line>()
  for question_id, picked in open.picks {
    question = db.questions.get(question_id) else continue
    lines.push(Line { question_id, question, pick: picked })
  }

  lines
}

pub fn Line.is_stale(self) -> Bool { @pick is some(picked) and not picked.is_current(@question) }

pub fn coverage(db: State, lines: [Line]) -> Coverage {
  proved require every line in lines {
    identical(db.questions.row(line.question_id), some(line.question))
  }

  claim (result is :whole) == facts.is_draw(db, lines.map(it => it.question_id))
  claim (result is :doubled) == facts.repeats_a_group(db, lines.map(it => it.question_id))

  group_ids = lines.map(it => it.question.group_id)
  Coverage.of_groups(group_ids, db.exam_groups())
}

// A move can leave the questions out of their groups' order, and a sheet isn't rearranged.
fn Coverage.of_groups(asked: [Text], wanted: [Text]) -> Coverage {
  proved require wanted.all_distinct(id => id)
  claim (result is :whole) == is_permutation(asked, wanted)
  claim (result is :doubled) != asked.all_distinct(id => id)

  (one, other) = (asked.sorted(), wanted.sorted())
  prove if is_permutation(one, other) { one == other }
  if one == other { return :whole }
  if Set.of(asked).size < asked.size { :doubled } else { :short }
}
