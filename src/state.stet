// What the server saves, and the rules that it follows. Rows are held in memory, and each change is
// synced to a log on disk before the reply is sent.
import server/members
import server/private_rows { Private }
import server/saved_state
import server/store
import ./confirming { Days }
import ./facts
import ./mastery { Record }
import ./paper { MarkedPaper, Paper }
import ./pool { Group, GroupIndexes, Question, QuestionIndexes }
import ./roles { Role }
import ./scoring { Percent }

part rules

// A form shows the message that follows each `where`.
pub type UserName = Text
  where not it.is_blank() and it.char_count() <= 100, "Enter a name of up to 100 characters."

pub type State {
  pub names: store.Table<Text, UserName> = store.Table(),  // by user id

  // By id, which is the order in which they were entered.
  pub groups: store.Table<Text, Group, store.InMemory, GroupIndexes> = store.Table(),
  pub questions: store.Table<Text, Question, store.InMemory, QuestionIndexes> = store.Table(),
  pub pass_mark: Percent = 74,
  pub confirmation_days: Days = 14,

  // By question id and student id. Each belongs to its student, and only `put_record` saves one.
  pub readonly records: store.Table<(Text, Text), Private<Record>> = store.Table(),

  // Each student's mock exam that's under way, by their id, and their results, by theirs and the
  // exam's.
  pub readonly papers: store.Table<Text, Private<Paper>> = store.Table(),
  pub readonly results: store.Table<(Text, Text), Private<MarkedPaper>> = store.Table(),
}

pub State is store.Tables

pub const database = saved_state.Database<State>.new()

// Users sign in with an email address that they've shown is theirs. Their session is in a cookie.
pub const store_options: saved_state.Options = saved_state.Options {
  members: members.Options {
    token_transport: :cookie,
    names: :confirmed_emails,
    top_role: Role.admin.rank(),  // so that an admin who leaves can be removed by another
  },
}

pub State is saved_state.Stored {
  keeps_members = true
  keeps_jobs = true
  staff_role = Role.instructor.rank()  // The lowest rank for an export that takes `Staff`.

  // This runs after every change, and nothing is saved if a rule is broken. `stet prove` shows that
  // no mutation can break one that has a `proved require`.
  fn rules(before: State, after: State, edit tx: saved_state.Tx) {
    // A new field won't compile until it's listed here, so give it a rule.
    State {
      names: _,
      groups: _,
      questions: _,
      pass_mark: _,
      confirmation_days: _,
      records: _,
      papers: _,
      results: _,
    } = after

    tx.guard_rule(
      "only an instructor can set someone else's name",
      is_instructor(tx) or sets_only_own_name(before, after, tx),
    )

    kept_pool = tx.keeps_rule(
      "only an instructor changes the pool",
      is_instructor(tx) or leaves_pool_alone(before, after),
    )
    proved require kept_pool

    kept_days = tx.keeps_rule(
      "only an instructor changes how long a confirmation lasts",
      is_instructor(tx) or after.confirmation_days == before.confirmation_days,
    )
    proved require kept_days

    kept_revised = tx.keeps_rule(
      "every change to a question makes a new revision",
      revises_what_it_changes(before, after),
    )
    proved require kept_revised

    kept_moved_whole =
      tx.keeps_rule("a move changes nothing but the label", moves_questions_whole(before, after))
    proved require kept_moved_whole

    kept_records = tx.keeps_rule(
      "nobody answers for someone else, or erases an answer",
      saves_only_own_answers(before, after, tx),
    )
    proved require kept_records

    kept_wording =
      tx.keeps_rule("an answer is to the current wording", answers_current_wording(before, after))
    proved require kept_wording

    kept_earned = tx.keeps_rule(
      "only a right answer after 12 hours' rest confirms",
      earns_each_confirmation(before, after, tx),
    )
    proved require kept_earned

    kept_one_answer =
      tx.keeps_rule("mastery is earned one answer at a time", adds_one_answer(before, after, tx))
    proved require kept_one_answer

    kept_exams =
      tx.keeps_rule("nobody changes someone else's exam", changes_only_own_exams(before, after, tx))
    proved require kept_exams

    // The rules above add up to this: changing a question resets its mastery for everyone.
    if not tx.skips_proof {
      proved require if facts.is_valid(before) { facts.resets_what_changed(before, after) }
    }
  }

  // A release also tests these on the rows that it starts with.
  fn invariants(before: State, after: State, edit checks: saved_state.Checks) {
    State { groups, questions, records, .. } = after

    has_group = questions.all_new_values(before.questions, it => it.group_id, id => groups.has(id))
      and groups.all_changes(before.groups, (id, _, _) => {
        groups.has(id) or questions.count_by(it => it.group, id) == 0
      })

    kept_has_group = checks.keeps_rule("every question is in a group", has_group)
    proved require kept_has_group

    has_question = records.all_changes(
      before.records,
      (key, _, row) => row is none or questions.has(key.0),
    )
      and questions.all_changes(before.questions, (id, _, _) => {
        questions.has(id) or records.count_under(id) == 0
      })

    kept_has_question =
      checks.keeps_rule("a deleted question leaves no answers behind", has_question)
    proved require kept_has_question

    // An answer that was ahead of its question would come to count once the question had changed.
    is_never_ahead = records.all_changes(before.records, (key, _, row) => {
      stored = row else return true
      record = stored.read(private_rows.read_as(stored.owner)) else return false
      questions.get(key.0) is some(question) and record.revision <= question.revision
    }) and all_edited_questions(before, after, (was, now) => now.revision >= was.revision)

    kept_never_ahead =
      checks.keeps_rule("no answer is to a later revision than its question's", is_never_ahead)
    proved require kept_never_ahead
    proved require if facts.is_valid(before) and checks.have_passed() { facts.is_valid(after) }
  }
}

pub proof fn new_state_is_valid() { claim facts.is_valid(State {}) }

// A group's questions, each with its id, in the order of their numbers.
pub fn State.questions_in(self, group_id: Str) -> List<(Text, Question)> {
  claim every (id, question) in result {
    identical(@questions.row(id), some(question)) and question.group_id == group_id
  }

  claim every id: Text {
    if @questions.row(id)?.group_id == group_id {
      any row in result { row.0 == id }
    }
  }

  claim result.all_distinct(row => row.0)
  claim every row in result { row.1.number <= result[result.size - 1].1.number }

  rows = @questions.all_with_key(it => it.group, group_id).to_list()
  rows.sorted_by(((_, question)) => question.number)
}

// The ids of the groups that an exam takes a question from.
pub fn State.exam_groups(self) -> List<Text> {
  claim result == facts.exam_groups(self)

  ids = @groups.all().keys()
  prove ids == @groups.entries().map(entry => entry.0)
  ids.filter(id => @has_questions(id))
}

fn State.has_questions(self, group_id: Str) -> Bool {
  claim result == facts.has_questions(self, group_id)

  @questions.count_by(it => it.group, group_id) > 0
}

// main.stet claims that only `cards.mark` calls this.
pub fn State.put_record(edit self, question_id: Str, student_id: Str, record: Record) {
  @records.put((question_id, student_id), Private(student_id, record))
}

// main.stet claims that only `exams.start`, `exams.top_up` and `exams.pick` call this.
pub fn State.put_paper(edit self, student_id: Str, take open: Paper) {
  @papers.put(student_id, Private(student_id, open))
}

pub fn State.remove_paper(edit self, student_id: Str) { @papers.remove(student_id) }

// Each result holds a copy of its questions, so only a student's latest few are kept.
const results_kept = 20

// main.stet claims that only `exams.hand_in` calls this.
pub fn State.put_result(edit self, student_id: Str, exam_id: Str, take marked: MarkedPaper) {
  keys = @results.all().under(student_id).keys()
  if keys.size >= results_kept { @results.remove((student_id, keys[0].1)) }
  @results.put((student_id, exam_id), Private(student_id, marked))
}

pub fn State.remove_question(edit self, id: Str) {
  _ = @records.remove_range(:under(id))
  @questions.remove(id)
}
