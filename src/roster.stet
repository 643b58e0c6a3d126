// What instructors see of the class.
import calls { Edit }
import fields
import server/backend { Now, Staff }
import server/members { Member }
import server/saved_state
import ./access
import ./account
import ./confirming { ConfirmedScore, Days }
import ./facts
import ./progress { Progress }
import ./results { Summary }
import ./roles
import ./scoring { Percent, Score }
import ./state { database, State }

pub data Student {
  key id: Text,
  name: Text,
  score: Score,
  confirmed: ConfirmedScore,
  mastered_count: Int,
  last_answer: Moment?,
}

pub Student is fields.Fields  // for the class screen's table

// How many students have mastered all of a group.
pub data GroupTally { key id: Text, code: Text, title: Text, student_count: Int }

// How many students got a question wrong when they last answered it.
pub data MissedQuestion {
  key id: Text,
  group_id: Text,
  label: Text,
  prompt: Text,
  student_count: Int,
}

pub data Roster {
  students: List<Student>,
  groups: List<GroupTally>,
  most_missed: List<MissedQuestion>,
  question_count: Int,
  pass_mark: Percent,
  needed: Int,
  confirmation_days: Days,
}

pub data StudentPage { name: Text, progress: Progress, exams: List<Summary> }

const most_missed_limit = 5

// This needs the list of accounts too, so it reads the store itself in place of taking `db`.
export query everyone(staff: Staff, now: Now) -> Roster {
  claim if succeeds {
    any saved_state.Database<State>.state(_) returned db {
      every it in result.students { it.is_true(db, now) }
    }
  }

  roster_of(staff, database.state(), database.members().list().items, now)
}

fn roster_of(staff: Staff, db: State, accounts: [Member], now: Now) -> Roster {
  claim every it in result.students { it.is_true(db, now) }
  claim result.students.map(it => it.id) == accounts.filter(is_in_class).map(it => it.id)
  claim facts.is_pass_mark(db, result.needed, facts.exam_groups(db).size)

  var students = List<Student>(), reports = List<Progress>()
  for member in accounts {
    if not is_in_class(member) { continue }
    report = progress.of(db, access.student_rows(staff, member.id), now)
    students.push(summary(db, member.id, report))
    reports.push(report)
  }

  // Everyone's progress lists the same groups and questions, so the instructor's gives the outline.
  outline = progress.of(db, access.student_rows(staff, staff.id), now)
  Roster {
    students,
    groups: group_tallies(outline, reports),
    most_missed: most_missed(db, outline, reports),
    question_count: db.questions.size(),
    pass_mark: db.pass_mark,
    needed: outline.score.needed,
    confirmation_days: db.confirmation_days,
  }
}

spec fn Student.is_true(self, db: State, now: Moment) -> Bool {
  facts.is_true_score(db, @id, @score)
    and facts.is_true_confirmed_score(db, @id, @confirmed, now)
    and @confirmed.points <= @score.lowest
}

fn is_in_class(member: Member) -> Bool {
  roles.with_rank(member.role) is :student and not member.disabled and not member.invited
}

fn summary(db: State, id: Str, report: Progress) -> Student {
  questions = report.questions()
  Student {
    id,
    name: account.name_of(db, id),
    score: report.score,
    confirmed: report.confirmed,
    mastered_count: questions.count(it => it.standing is :mastered),
    last_answer: questions.filter_map(it => it.answered_at).max(),
  }
}

fn group_tallies(outline: Progress, reports: [Progress]) -> List<GroupTally> {
  var tallies = List<GroupTally>()
  for position, group in outline.groups {
    student_count = reports.count(report => report.groups[position].questions_left == 0)
    tallies.push(GroupTally { id: group.id, code: group.code, title: group.title, student_count })
  }

  tallies
}

fn most_missed(db: State, outline: Progress, reports: [Progress]) -> List<MissedQuestion> {
  var missed = List<MissedQuestion>()
  for g, group in outline.groups {
    for q, question in group.questions {
      student_count = reports.count(report => report.groups[g].questions[q].standing is :missed)
      if student_count == 0 { continue }
      prompt = db.questions.get(question.id)?.prompt else panic("it has just been listed")
      missed.push(MissedQuestion {
        id: question.id,
        group_id: group.id,
        label: question.label,
        prompt,
        student_count,
      })
    }
  }

  missed.sort_by(it => -it.student_count)
  missed.truncate(most_missed_limit)
  missed
}

export query student(staff: Staff, db: State, now: Now, id: Text) -> StudentPage {
  claim succeeds == (db.names.row(id) is not none)
  claim if succeeds { result.progress.is_true(db, id, now) }

  name = db.names.get(id) else fail calls.not_found("There's no such student.")
  reader = access.student_rows(staff, id)
  StudentPage { name, progress: progress.of(db, reader, now), exams: results.summaries(db, reader) }
}

export mutation set_pass_mark(_: Staff, edit db: State, typed: Edit<Percent>) -> Percent {
  db.pass_mark = typed.over(db.pass_mark)
  db.pass_mark
}

export mutation set_confirmation_days(_: Staff, edit db: State, typed: Edit<Days>) -> Days {
  db.confirmation_days = typed.over(db.confirmation_days)
  db.confirmation_days
}
