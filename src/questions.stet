// The questions of the pool, as instructors see and change them.
import calls { Edit, Seen }
import unicode
import server/backend { Staff, Tx }
import server/private_rows { Private }
import ../share/choices { Choices, Letter }
import ./access
import ./facts
import ./groups { Heading }
import ./pool { AnswerKey, Explanation, key_owner, Prompt, Question }
import ./state { State }

// All that an instructor types for a question.
pub data Wording { prompt: Prompt, choices: Choices, right: Letter, explanation: Explanation }

pub data ShownQuestion { key id: Text, wording: Wording }
pub data ListedQuestion { question: ShownQuestion, label: Text }
pub data GroupPage { heading: Heading, questions: List<ListedQuestion> }

fn wording_of(staff: Staff, question: Question) -> Wording {
  AnswerKey { right, explanation } = access.key_for_instructor(staff, question)
  Wording { prompt: question.prompt, choices: question.choices, right, explanation }
}

fn Wording.answer_key(self) -> Private<AnswerKey> {
  Private(key_owner, AnswerKey { right: @right, explanation: @explanation })
}

pub fn Wording.as_question(self, group_id: Str, number: Int) -> Question {
  Question { group_id, number, prompt: @prompt, choices: @choices, answer_key: @answer_key() }
}

// If two choices read the same, a student could pick the right words and be marked wrong. Case
// counts, since mW isn't MW.
pub fn Wording.repeats_a_choice(self) -> Bool {
  texts = Set.of(Letter.all.map(letter => Text(unicode.trim(@choices.text(letter)))))
  texts.size < Letter.all.size
}

fn Wording.check_choices_differ(self) {
  if @repeats_a_choice() { fail calls.invalid("Two of the choices are the same.") }
}

export query in_group(staff: Staff, db: State, group_id: Text) -> GroupPage {
  group = groups.find(db, group_id)
  questions = db.questions_in(group_id).map(((id, question)) => ListedQuestion {
    question: ShownQuestion { id, wording: wording_of(staff, question) },
    label: pool.label(group.code, question.number),
  })

  GroupPage { heading: Heading(group), questions }
}

export mutation add(_: Staff, edit db: State, edit tx: Tx, group_id: Text, wording: Wording) {
  _ = groups.find(db, group_id)
  wording.check_choices_differ()
  db.questions.insert(tx.new_id(), wording.as_question(group_id, next_number(db, group_id)))
}

fn next_number(db: State, group_id: Str) -> Int {
  claim facts.is_next_number(db, group_id, result)

  (db.questions_in(group_id).last()?.1.number else 0) + 1
}

fn find(db: State, id: Str) -> Question {
  db.questions.get(id) else fail calls.not_found("That question has been deleted.")
}

// Saving a question as it was makes no new revision, so it resets nobody's mastery.
export mutation change(staff: Staff, edit db: State, id: Text, typed: Edit<Wording>) -> Wording {
  saved = find(db, id)
  previous = wording_of(staff, saved)
  wording = typed.over(previous)
  wording.check_choices_differ()
  if wording != previous {
    db.questions.put(id, Question {
      ..saved,
      revision: saved.revision + 1,
      prompt: wording.prompt,
      choices: wording.choices,
      answer_key: wording.answer_key(),
    })
  }

  wording
}

// Returns the question's label. It keeps its id and its revision, which are all that an answer or
// a pick knows it by.
export mutation move(_: Staff, edit db: State, id: Text, group_id: Text) -> Text {
  claim succeeds
    == ((old db).questions.row(id) is not none and (old db).groups.row(group_id) is not none)
  claim if succeeds {
    facts.is_in_group(db, id, group_id)
      and facts.is_unchanged(old db, db, id)
      and db.questions.differs_only_at((old db).questions, id)
      and identical(
        (db.groups, db.records, db.papers, db.results),
        old (db.groups, db.records, db.papers, db.results),
      )
  }

  claim if facts.is_in_group(old db, id, group_id) { identical(db, old db) }
  claim if succeeds {
    db.questions.row(id) is some(moved)
      and db.groups.row(group_id) is some(joined)
      and result == pool.label(joined.code, moved.number)
      and (facts.is_in_group(old db, id, group_id)
        or facts.is_next_number(old db, group_id, moved.number))
  }

  // Nobody gains or loses anything by it, now or later.
  claim every student_id: Text, question_id: Text, at: Moment {
    facts.has_mastered(db, student_id, question_id)
        == facts.has_mastered(old db, student_id, question_id)
      and facts.has_confirmed(db, student_id, question_id, at)
        == facts.has_confirmed(old db, student_id, question_id, at)
      and facts.is_due(db, student_id, question_id, at)
        == facts.is_due(old db, student_id, question_id, at)
  }

  saved = find(db, id)
  group = groups.find(db, group_id)
  if saved.group_id == group_id { return pool.label(group.code, saved.number) }
  number = next_number(db, group_id)
  db.questions.put(id, Question { ..saved, group_id, number })
  pool.label(group.code, number)
}

export mutation delete(staff: Staff, edit db: State, seen: Seen<ShownQuestion>) {
  id = seen.value.id
  saved = db.questions.get(id) else return
  seen.check_unchanged(ShownQuestion { id, wording: wording_of(staff, saved) })
  db.remove_question(id)
}
