// How far a student has got with the pool. It's worked out afresh from their records each time, so
// no saved score can fall behind a change to the pool.
import server/backend { User }
import server/private_rows { Reader }
import ../share/standing { Standing }
import ./access
import ./mastery
import ./pool
import ./scoring { Score }
import ./state { State }

pub data QuestionProgress { key id: Text, label: Text, standing: Standing, answered_at: Moment? }

pub data GroupProgress {
  key id: Text,
  code: Text,
  title: Text,
  questions: List<QuestionProgress>,
  questions_left: Int,
}

// `groups` has those that are on the exam, and `nearest` is the one that's nearest completion.
pub data Progress { score: Score, groups: List<GroupProgress>, nearest: GroupProgress? }

export query mine(user: User, db: State) -> Progress { of(db, access.own_rows(user)) }

pub fn of(db: State, reader: Reader) -> Progress {
  var groups = db.groups.all().map(row => of_group(db, reader, row.key(), row.value()))
  groups.retain(group => not group.questions.is_empty())
  standings = groups.map(group => group.standings())
  nearest = scoring.nearest_completion(standings).map(position => copy groups[position])
  Progress { score: scoring.score(standings, db.pass_mark), groups, nearest }
}

pub fn of_group(db: State, reader: Reader, id: Str, group: pool.Group) -> GroupProgress {
  questions = db.questions_in(id).map(((question_id, question)) => {
    record = access.record(db, reader, question_id)
    QuestionProgress {
      id: question_id,
      label: pool.label(group.code, question.number),
      standing: mastery.standing(record, question.revision),
      answered_at: record?.answered_at,
    }
  })

  questions_left = scoring.questions_left(questions.map(it => it.standing))
  GroupProgress { id, code: group.code, title: group.title, questions, questions_left }
}

pub fn GroupProgress.standings(self) -> List<Standing> { @questions.map(it => it.standing) }
