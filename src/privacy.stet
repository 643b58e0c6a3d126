// Proves that some replies don't depend on what a student mustn't see, by making each call on two
// states that differ only in that. Refusals are compared too. Nothing calls this code.
import server/backend { Now, Tx, User }
import server/private_rows { Reader }
import ../share/choices { Letter }
import ./access
import ./exams
import ./facts
import ./pool { Question }
import ./practice { Ticket }
import ./progress
import ./recheck
import ./state { State }

type Outcome<T, E> = replied(T) | refused(E)

fn outcome<T, E>(call: fn() -> T fails E) -> Outcome<T, E> {
  :replied(call() catch failure { return :refused(failure) })
}

spec fn agree<T>(pair: (T, T)) -> Bool { identical(pair.0, pair.1) }

// ## Other students

// The pool, the class's settings and this student's own rows are the same. Anyone else's may differ
// in any way.
spec fn differ_only_in_others(first: State, second: State, student_id: Text) -> Bool {
  identical((first.groups, first.questions), (second.groups, second.questions))
    and first.pass_mark == second.pass_mark
    and first.confirmation_days == second.confirmation_days
    and identical(first.papers.row(student_id), second.papers.row(student_id))
    and every id: Text {
      identical(first.records.row((id, student_id)), second.records.row((id, student_id)))
    }
}

pub fn progress_hides_others(user: User, first: State, second: State, now: Now) -> ProofOnly<Bool>
    fails nothing {
  proved require differ_only_in_others(first, second, user.id)
  claim result

  compare_progress(first, second, access.own_rows(user), now)
  reports = (
    outcome(() => progress.mine(user, first, now)),
    outcome(() => progress.mine(user, second, now)),
  )
  proof_only(agree(reports))
}

pub fn practice_hides_others(
  user: User,
  first: State,
  second: State,
  now: Now,
  chosen_group: Text?,
) -> ProofOnly<Bool> fails nothing {
  proved require differ_only_in_others(first, second, user.id)
  claim result

  compare_progress(first, second, access.own_rows(user), now)
  turns = (
    outcome(() => practice.next(user, first, now, chosen_group)),
    outcome(() => practice.next(user, second, now, chosen_group)),
  )
  prove if chosen_group is some(id) and first.groups.row(id) is some(group) {
    first.groups.entries().has((id, group))
  }

  prove if chosen_group is none { agree(turns) }
  prove if chosen_group is not none { agree(turns) }
  proof_only(agree(turns))
}

pub fn recheck_hides_others(user: User, first: State, second: State, now: Now) -> ProofOnly<Bool>
    fails nothing {
  proved require differ_only_in_others(first, second, user.id)
  claim result

  compare_progress(first, second, access.own_rows(user), now)
  offers =
    (outcome(() => recheck.next(user, first, now)), outcome(() => recheck.next(user, second, now)))
  proof_only(agree(offers))
}

pub fn exam_sheet_hides_others(user: User, first: State, second: State) -> ProofOnly<Bool>
    fails nothing {
  proved require differ_only_in_others(first, second, user.id)
  claim result

  sheets =
    (outcome(() => exams.under_way(user, first)), outcome(() => exams.under_way(user, second)))
  prove facts.questions_asked(first, user.id) == facts.questions_asked(second, user.id)
  proof same_draws(first, second, facts.questions_asked(first, user.id))
  prove if sheets is (:replied(some(one)), :replied(some(other))) { one.coverage == other.coverage }
  proof_only(agree(sheets))
}

// This is a step of those proofs. It makes the calls, since a proof only follows one that returns.
fn compare_progress(first: State, second: State, reader: Reader, now: Now) {
  proved require differ_only_in_others(first, second, reader.owner)
  claim every id: Text {
    identical(access.record(first, reader, id), access.record(second, reader, id))
  }

  claim every (id, group) in first.groups.entries() {
    identical(
      progress.of_group(first, reader, id, group, now),
      progress.of_group(second, reader, id, group, now),
    )
  }

  claim identical(progress.of(first, reader, now), progress.of(second, reader, now))

  _ = (progress.of(first, reader, now), progress.of(second, reader, now))

  prove every id: Text { identical(first.questions_in(id), second.questions_in(id)) }
}

// ## Answer keys

// All is the same but the right answers and their explanations.
spec fn differ_only_in_keys(first: State, second: State) -> Bool {
  identical(
    (first.names, first.groups, first.pass_mark),
    (second.names, second.groups, second.pass_mark),
  )
    and identical(
      (first.records, first.papers, first.results),
      (second.records, second.papers, second.results),
    )
    and every id: Text {
      match (first.questions.row(id), second.questions.row(id)) {
        (some(one), some(other)) => identical(one, Question { ..other, answer_key: one.answer_key })
        (one, other) => one is none and other is none
      }
    }
}

proof fn same_draws(first: State, second: State, draw: [Text]) {
  require identical(first.groups, second.groups)
  require every id: Text {
    first.questions.row(id)?.group_id == second.questions.row(id)?.group_id
  }

  claim facts.exam_groups(first) == facts.exam_groups(second)
  claim facts.is_draw(first, draw) == facts.is_draw(second, draw)
  claim facts.repeats_a_group(first, draw) == facts.repeats_a_group(second, draw)

  prove draw.map(id => facts.group_of(first, id)) == draw.map(id => facts.group_of(second, id))
  prove every id: Text, group_id: Text {
    facts.is_in_group(first, id, group_id) == facts.is_in_group(second, id, group_id)
  }

  prove first.groups.entries().map(it => it.0) == second.groups.entries().map(it => it.0)
  prove every id: Text {
    facts.has_questions(first, id) == facts.has_questions(second, id)
  }
}

pub fn exam_sheet_hides_keys(user: User, first: State, second: State) -> ProofOnly<Bool>
    fails nothing {
  proved require differ_only_in_keys(first, second)
  claim result

  sheets =
    (outcome(() => exams.under_way(user, first)), outcome(() => exams.under_way(user, second)))
  prove facts.questions_asked(first, user.id) == facts.questions_asked(second, user.id)
  proof same_draws(first, second, facts.questions_asked(first, user.id))
  prove if sheets is (:replied(some(one)), :replied(some(other))) {
    one.questions.size == other.questions.size and every i in 0..one.questions.size {
      one.questions[i].card.question_id == other.questions[i].card.question_id
    }
  }

  prove if sheets is (:replied(some(one)), :replied(some(other))) {
    every i in 0..one.questions.size { identical(one.questions[i], other.questions[i]) }
  }

  proof_only(agree(sheets))
}

// Nor does a pick save anything that depends on a key, for a later reply to show.
pub fn pick_hides_keys(
  user: User,
  edit first: State,
  edit second: State,
  question_id: Text,
  revision: Int,
  letter: Letter,
  exam_id: Text,
) -> ProofOnly<Bool> fails nothing {
  proved require differ_only_in_keys(first, second)
  claim result

  replies = (
    outcome(() => exams.pick(user, edit first, question_id, revision, letter, exam_id)),
    outcome(() => exams.pick(user, edit second, question_id, revision, letter, exam_id)),
  )
  proof_only(agree(replies) and differ_only_in_keys(first, second))
}

// An answer that's counted is meant to tell. One that's refused would be a free guess.
pub fn refused_answer_hides_keys(
  user: User,
  edit first: State,
  edit second: State,
  edit tx: Tx,
  ticket: Ticket,
  letter: Letter,
) -> ProofOnly<Bool> fails nothing {
  proved require differ_only_in_keys(first, second)
  claim result

  replies = (
    outcome(() => practice.answer(user, edit first, edit tx, ticket, letter)),
    outcome(() => practice.answer(user, edit second, edit tx, ticket, letter)),
  )
  proof_only(replies is (:replied(_), :replied(_)) or agree(replies))
}
