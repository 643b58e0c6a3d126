// What each rule in `State.rules` asks of a change, which takes the State from `before` to `after`.
part of state

// ## Who may change what

fn is_instructor(tx: saved_state.Tx) -> Bool { tx.role >= Role.instructor.rank() }

fn sets_only_own_name(before: State, after: State, tx: saved_state.Tx) -> Bool {
  after.names.all_changes(before.names, (member_id, _, _) => member_id == tx.user_id)
}

fn leaves_pool_alone(before: State, after: State) -> Bool {
  after.groups.all_changes(before.groups, (_, _, _) => false)
    and after.questions.all_changes(before.questions, (_, _, _) => false)
    and after.pass_mark == before.pass_mark
}

// A record may only be removed along with its question.
fn saves_only_own_answers(before: State, after: State, tx: saved_state.Tx) -> Bool {
  after.records.all_changes(before.records, (key, _, new_row) => {
    row = new_row else return not after.questions.has(key.0)
    key.1 == tx.user_id and row.owner == tx.user_id
  })
}

fn changes_only_own_exams(before: State, after: State, tx: saved_state.Tx) -> Bool {
  after.papers.all_changes(before.papers, (student_id, _, row) => {
    student_id == tx.user_id and (row is none or row?.owner == tx.user_id)
  })
    and after.results.all_changes(before.results, (key, _, row) => {
      key.0 == tx.user_id and (row is none or row?.owner == tx.user_id)
    })
}

// ## Questions

fn revises_what_it_changes(before: State, after: State) -> Bool {
  all_edited_questions(before, after, (was, now) => {
    now.revision > was.revision or is_same_but_for_label(was, now)
  })
}

// A move can't make a new revision, since that would take everyone's mastery away.
fn moves_questions_whole(before: State, after: State) -> Bool {
  all_edited_questions(before, after, (was, now) => {
    now.group_id == was.group_id or is_same_but_for_label(was, now)
  })
}

// Tests each question that has changed, as it was and as it is. One that's added or deleted passes.
fn all_edited_questions(
  before: State,
  after: State,
  is_allowed: fn(Question, Question) -> Bool,
) -> Bool {
  after.questions.all_changes(before.questions, (_, old_question, new_question) => {
    was = old_question else return true
    now = new_question else return true
    is_allowed(was, now)
  })
}

fn is_same_but_for_label(one: Question, other: Question) -> Bool {
  other == Question { ..one, group_id: other.group_id, number: other.number }
}

// ## Answers

fn answers_current_wording(before: State, after: State) -> Bool {
  after.records.all_changes(before.records, (key, _, new_row) => {
    record = opened(new_row) else return true
    after.questions.get(key.0)?.revision == record.revision
  })
}

// This doesn't ask `mastery.after_answer`, so that a slip there can't give a confirmation away.
fn earns_each_confirmation(before: State, after: State, tx: saved_state.Tx) -> Bool {
  after.records.all_changes(before.records, (_, old_row, new_row) => {
    record = opened(new_row) else return true
    confirmed_at = record.confirmed_at else return true
    earlier = opened(old_row) else return false
    record.is_last_right
      and record.revision == earlier.revision
      and (earlier.confirmed_at == confirmed_at
        or (confirmed_at == tx.now and tx.now - earlier.answered_at >= 12h))
  })
}

// A rule can't see which choice was sent. That it's marked by the key is a claim of `cards.mark`,
// which is the only way to save a record.
fn adds_one_answer(before: State, after: State, tx: saved_state.Tx) -> Bool {
  after.records.all_changes(before.records, (_, old_row, new_row) => {
    record = opened(new_row) else return true
    (earlier, revision, is_right) = (opened(old_row), record.revision, record.is_last_right)
    record == mastery.after_answer(earlier, revision, is_right, :practice, tx.now)
      or record == mastery.after_answer(earlier, revision, is_right, :mock_exam, tx.now)
  })
}

// The rules may look inside anyone's row.
fn opened(stored: Private<Record>?) -> Record? {
  row = try stored
  row.read(private_rows.read_as(row.owner))
}
