// These tests break each rule in `State.rules` on purpose. The mutations never do, so nothing else
// would notice if a rule were weakened or removed.

import ../share/choices { Choices }
import ./pool { AnswerKey, key_owner }

// The pool has one group, with one question, which is at its second revision. Ann has got that
// right once.
pub fn sample_state() -> State {
  var sample = State {}
  sample.groups.insert("orbits", Group { code: "ORB", title: "Orbits" })
  sample.questions.insert("leo", question("What is a LEO?", revision: 2))
  put_record(edit sample, "ann", answered(none))
  sample
}

fn answered(earlier: Record?, revision: Int = 2) -> Record {
  mastery.after_answer(earlier, revision, true, :practice, Moment.epoch())
}

fn put_record(edit db: State, student: Str, record: Record, owner: Str? = none) {
  db.records.put(("leo", student), Private(owner else student, record))
}

fn question(prompt: Str, revision: Int = 1, group_id: Str = "orbits") -> Question {
  choices = Choices { a: "Low", b: "Long", c: "Lunar", d: "Lost" }
  answer_key = Private(key_owner, AnswerKey { right: :a, explanation: "" })
  Question { group_id, number: 1, revision, prompt, choices, answer_key }
}

// Returns the name of the rule that stops this edit, if one does. Ida is the only instructor.
fn broken_rule(user_id: Str, make_edit: fn(edit State), now: Moment = Moment.epoch()) -> Text? {
  role = if user_id == "ida" { Role.instructor } else { Role.student }
  before = sample_state()
  var after = copy before, tx = saved_state.fake_tx(user_id, now, role.rank())
  make_edit(edit after)
  saved_state.run_rules(before, after, edit tx)
  tx.broken_rule.map(rule => "{rule.text()}")
}

test "only an instructor can set someone else's name" {
  expect broken_rule(each("ann", "ida"), db => db.names.put("ann", "Ann")) is none
  expect broken_rule("bo", db => db.names.put("ann", "Ann"))
    == "only an instructor can set someone else's name"
}

test "only an instructor changes the pool" {
  (rule, renamed) = ("only an instructor changes the pool", Group { code: "SKY", title: "Sky" })
  expect broken_rule("ida", db => db.groups.put("orbits", renamed)) is none
  expect broken_rule("ann", db => db.groups.put(each("orbits", "new"), renamed)) == rule
  expect broken_rule("ann", db => db.questions.put("new", question("Why?"))) == rule
  expect broken_rule("ann", db => db.remove_question("leo")) == rule
  renumbered = Question { ..question("What is a LEO?", revision: 2), number: 2 }
  expect broken_rule("ann", db => db.questions.put("leo", renumbered)) == rule
  expect broken_rule("ann", db => { db.pass_mark = 1 }) == rule
}

test "only an instructor changes how long a confirmation lasts" {
  expect broken_rule("ida", db => { db.confirmation_days = 90 }) is none
  expect broken_rule("ann", db => { db.confirmation_days = 90 })
    == "only an instructor changes how long a confirmation lasts"
}

test "every change to a question makes a new revision" {
  expect broken_rule("ida", db => db.questions.put("leo", question("Why?", revision: 3))) is none
  expect broken_rule("ida", db => db.questions.put("leo", question("Why?", revision: each(1, 2))))
    == "every change to a question makes a new revision"
}

test "a move needs no new revision, and can't carry a change with it" {
  moved = Question { ..question("What is a LEO?", revision: 2, group_id: "sky"), number: 7 }
  expect broken_rule("ida", db => put_in_new_group(edit db, moved)) is none
  expect broken_rule("ida", db => put_in_new_group(edit db, Question { ..moved, revision: 3 }))
    == "a move changes nothing but the label"

  changed = each(
    Question { ..moved, prompt: "Why?" },
    Question { ..moved, choices: Choices { ..moved.choices, d: "Late" } },
    Question { ..moved, answer_key: Private(key_owner, AnswerKey { right: :b, explanation: "" }) },
    Question { ..moved, revision: 1 },
  )
  expect broken_rule("ida", db => put_in_new_group(edit db, changed))
    == "every change to a question makes a new revision"
}

fn put_in_new_group(edit db: State, moved: Question) {
  db.groups.insert("sky", Group { code: "SKY", title: "Sky" })
  db.questions.put("leo", moved)
}

test "every question is in a group" {
  rule = "every question is in a group"
  expect broken_rule("ida", db => db.questions.put("new", question("Why?", group_id: "x"))) == rule
  expect broken_rule("ida", db => db.groups.remove("orbits")) == rule
}

test "nobody answers for someone else, or erases an answer" {
  rule = "nobody answers for someone else, or erases an answer"
  expect broken_rule("bo", db => put_record(edit db, "bo", answered(none))) is none
  expect broken_rule(each("ann", "ida"), db => put_record(edit db, "bo", answered(none))) == rule
  expect broken_rule("bo", db => put_record(edit db, "bo", answered(none), owner: "ann")) == rule
  expect broken_rule(each("ann", "ida"), db => db.records.remove(("leo", "ann"))) == rule
}

test "an answer is to the current wording" {
  expect broken_rule("bo", db => put_record(edit db, "bo", answered(none, revision: each(1, 3))))
    == "an answer is to the current wording"
}

test "mastery is earned one answer at a time" {
  twice = answered(answered(none))
  expect broken_rule("ann", db => put_record(edit db, "ann", twice)) is none
  expect broken_rule("bo", db => put_record(edit db, "bo", twice))
    == "mastery is earned one answer at a time"
}

test "only a right answer after 12 hours' rest confirms" {
  (rule, rested) = ("only a right answer after 12 hours' rest confirms", Moment.epoch() + 12h)
  earned = mastery.after_answer(answered(none), 2, true, :practice, rested)
  expect earned.confirmed_at == rested
  expect broken_rule("ann", db => put_record(edit db, "ann", earned), now: rested) is none
  expect broken_rule("bo", db => put_record(edit db, "bo", earned), now: rested) == rule

  soon = rested - 1us
  (now, forged) = each(
    (soon, Record { ..earned, answered_at: soon, confirmed_at: soon }),
    (rested, Record { ..earned, is_last_right: false }),
    (rested, Record { ..earned, confirmed_at: rested + 1h }),
  )
  expect broken_rule("ann", db => put_record(edit db, "ann", forged), now: now) == rule
}

test "a deleted question leaves no answers behind" {
  expect broken_rule("ida", db => db.remove_question("leo")) is none
  expect broken_rule("ida", db => db.questions.remove("leo"))
    == "a deleted question leaves no answers behind"
}

test "nobody changes someone else's exam" {
  rule = "nobody changes someone else's exam"
  open = Private("ann", Paper { id: "1", draw: :random, picks: Map() })
  marked = Private("ann", MarkedPaper {
    draw: :random,
    handed_in_at: Moment.epoch(),
    needed: 1,
    lines: [],
  })

  expect broken_rule("ann", db => db.papers.put("ann", open)) is none
  expect broken_rule("ann", db => db.results.put(("ann", "1"), marked)) is none
  expect broken_rule("ida", db => db.papers.put(each("ann", "ida"), open)) == rule
  expect broken_rule("ida", db => db.results.put((each("ann", "ida"), "1"), marked)) == rule
}
