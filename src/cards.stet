// A question as a student is shown it, and the marking of their answer.
import calls
import random
import server/backend { Tx }
import server/private_rows { Private, Reader }
import ../share/choices { Letter }
import ./access
import ./facts
import ./mastery { Source }
import ./pool { AnswerKey, Question }
import ./state { State }

pub data Choice { key letter: Letter, text: Text }

// A card has no answer key.
pub data Card { question_id: Text, revision: Int, label: Text, prompt: Text, choices: List<Choice> }

// The choices are in an order that `occasion` decides, so that students learn the answer and not
// its place.
pub fn Card.new(db: State, question_id: Str, question: Question, occasion: Str) -> Card {
  proved require identical(db.questions.row(question_id), some(question))
  claim result.question_id == question_id and result.is_true(db)

  var choices = Letter.all.map(letter => Choice { letter, text: question.choices.text(letter) })
  if not choices.any(choice => refers_to_others(choice.text)) {
    var rng = rng_for("{question_id} {occasion}")
    rng.shuffle(edit choices)
  }

  label = label_of(db, question)
  Card { question_id, revision: question.revision, label, prompt: question.prompt, choices }
}

// The card has the wording of the revision that it names, with each choice under its own letter.
pub spec fn Card.is_true(self, db: State) -> Bool {
  question = db.questions.row(@question_id) else return false
  @revision == question.revision
    and @prompt == question.prompt
    and is_permutation(@choices, Letter.all.map(letter => Choice {
      letter,
      text: question.choices.text(letter),
    }))
}

pub fn label_of(db: State, question: Question) -> Text {
  group = db.groups.get(question.group_id) else panic("every question is in a group")
  pool.label(group.code, question.number)
}

// A choice such as "None of the above" or "A and B" only makes sense where it was put. To take
// another for one of those is harmless.
fn refers_to_others(choice: Str) -> Bool {
  lowered = choice.lower_ascii()
  spaced = lowered.bytes.map(c => if c is 'a'..='z' | '0'..='9' { c } else { ' ' })
  words = spaced.utf8_lossy().words().list()
  words.first() is some("all" | "none" | "both" | "neither")
    or lowered.contains("the above")
    or Letter.all.count(letter => words.has(letter.name)) >= 2
}

// The same text always gives the same numbers.
pub fn rng_for(text: Str) -> random.Rng {
  var mixed: u64 = 0
  for byte in text.bytes { mixed = mixed *% 31 +% u64(byte) }
  random.new(mixed)
}

// Returns the question, if it still reads as it did at the revision that the student was shown.
pub fn as_shown(db: State, question_id: Str, revision: Int) -> Question {
  claim succeeds == (db.questions.row(question_id)?.revision == revision)

  question = db.questions.get(question_id) else fail calls.not_found(
    "That question has been taken out of the pool, so your answer wasn't counted."
  )
  if question.revision != revision {
    fail calls.invalid(
      "An instructor has changed that question, so your answer wasn't counted. Read it again."
    )
  }

  question
}

// Marks an answer, adds it to the student's record, and returns the key to show them.
pub fn mark(
  edit db: State,
  tx: Tx,
  reader: Reader,
  question_id: Str,
  revision: Int,
  letter: Letter,
  source: Source,
) -> AnswerKey {
  claim succeeds == facts.is_current(old db, question_id, revision)
  claim if succeeds {
    facts.has_gained_answer(old db, db, reader.owner, question_id, letter, source, tx.now)
      and db.records.differs_only_at((old db).records, (question_id, reader.owner))
      and facts.answer_key(db, question_id) == result
  }

  answer_key = access.key_for_marking(tx, as_shown(db, question_id, revision))
  earlier = access.record(db, reader, question_id)
  record = mastery.after_answer(earlier, revision, letter == answer_key.right, source, tx.now)
  db.put_record(question_id, reader.owner, record)
  answer_key
}
