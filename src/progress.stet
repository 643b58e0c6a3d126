// How far a student has got with the pool. It's worked out afresh from their records each time, so
// no saved score can fall behind a change to the pool.
import server/backend { Now, User }
import server/private_rows { Reader }
import ../share/standing { Standing }
import ./access
import ./confirming { ConfirmedScore, Days }
import ./facts
import ./mastery
import ./pool
import ./scoring { Score }
import ./state { State }

pub data QuestionProgress {
  key id: Text,
  label: Text,
  standing: Standing,
  answered_at: Moment?,
  is_confirmed: Bool,
  due_at: Moment?,  // when it's due for a recheck, if it's mastered
}

pub data GroupProgress {
  key id: Text,
  code: Text,
  title: Text,
  questions: List<QuestionProgress>,
  questions_left: Int,
}

// `groups` has those that are on the exam, and `nearest` is the one that's nearest completion.
pub data Progress {
  score: Score,
  confirmed: ConfirmedScore,
  confirmation_days: Days,
  due_count: Int,
  groups: List<GroupProgress>,
  nearest: GroupProgress?,
}

export query mine(user: User, db: State, now: Now) -> Progress {
  claim succeeds and result.is_true(db, user.id, now)

  of(db, access.own_rows(user), now)
}

pub fn of(db: State, reader: Reader, now: Now) -> Progress {
  claim result.is_true(db, reader.owner, now)

  groups = groups_on_exam(db, reader, now)
  standings = groups.map(group => group.standings())
  proof score_is_true(db, reader.owner, groups, now)
  proof nearest_is_true(db, reader.owner, groups, now)
  proof rechecks_are_true(db, reader.owner, groups, now)
  nearest = scoring.nearest_completion(standings).map(position => copy groups[position])
  score = scoring.score(standings, db.pass_mark)
  points = groups.count(group => group.unconfirmed_count() == 0)
  confirmed = ConfirmedScore { points, is_pass: points >= score.needed }
  due_count = groups.sum(group => group.due_count(now))
  Progress { score, confirmed, confirmation_days: db.confirmation_days, due_count, groups, nearest }
}

fn groups_on_exam(db: State, reader: Reader, now: Moment) -> List<GroupProgress> {
  claim are_true(result, db, reader.owner, now)

  var groups = db.groups.all().to_list().map(((id, group)) => of_group(db, reader, id, group, now))
  prove groups.map(it => it.id) == db.groups.entries().map(entry => entry.0)
  prove every group in groups {
    group.questions.is_empty() != facts.has_questions(db, group.id)
  }

  groups.retain(group => not group.questions.is_empty())
  groups
}

pub fn of_group(
  db: State,
  reader: Reader,
  id: Str,
  group: pool.Group,
  now: Moment,
) -> GroupProgress {
  claim result.id == id and result.is_true(db, reader.owner, now)

  questions = db.questions_in(id).map(((question_id, question)) => {
    record = access.record(db, reader, question_id)
    QuestionProgress {
      id: question_id,
      label: pool.label(group.code, question.number),
      standing: mastery.standing(record, question.revision),
      answered_at: record?.answered_at,
      is_confirmed: confirming.is_confirmed(record, question.revision, db.confirmation_days, now),
      due_at: confirming.due_at(record, question.revision, db.confirmation_days),
    }
  })

  questions_left = scoring.questions_left(questions.map(it => it.standing))
  GroupProgress { id, code: group.code, title: group.title, questions, questions_left }
}

// Every question in the pool, group by group.
pub fn Progress.questions(self) -> List<QuestionProgress> {
  @groups.flat_map(it => copy it.questions)
}

pub fn GroupProgress.standings(self) -> List<Standing> { @questions.map(it => it.standing) }

pub fn GroupProgress.unconfirmed_count(self) -> Int { @questions.count(it => not it.is_confirmed) }

pub fn GroupProgress.due_count(self, now: Moment) -> Int { @questions.count(it => it.is_due(now)) }

pub fn QuestionProgress.is_due(self, now: Moment) -> Bool { @due_at is some(at) and at <= now }

// ## What's proved of a report

pub spec fn Progress.is_true(self, db: State, student_id: Text, now: Moment) -> Bool {
  are_true(@groups, db, student_id, now)
    and facts.is_true_score(db, student_id, @score)
    and facts.is_true_confirmed_score(db, student_id, @confirmed, now)
    and @confirmed.points <= @score.lowest
    and @confirmation_days == db.confirmation_days
    and @due_count == facts.exam_groups(db).sum(id => facts.due_in(db, student_id, id, now).size)
    and if @nearest is some(group) {
      group.is_true(db, student_id, now) and facts.is_nearest(db, student_id, group.id)
    } else {
      facts.has_mastered_pool(db, student_id)
    }
}

// They're the groups on the exam, and each is shown truly.
pub spec fn are_true(groups: [GroupProgress], db: State, student_id: Text, now: Moment) -> Bool {
  groups.map(it => it.id) == facts.exam_groups(db)
    and every group in groups { group.is_true(db, student_id, now) }
}

pub spec fn GroupProgress.is_true(self, db: State, student_id: Text, now: Moment) -> Bool {
  @lists_its_questions(db)
    and (every it in @questions { it.is_true(db, student_id, now) })
    and @questions_left == @questions.count(it => it.standing is not :mastered)
}

// It has each of the group's questions once, and no others.
pub spec fn GroupProgress.lists_its_questions(self, db: State) -> Bool {
  @questions.all_distinct(it => it.id)
    and (every it in @questions { facts.is_in_group(db, it.id, @id) })
    and every id: Text {
      if facts.is_in_group(db, id, @id) {
        any it in @questions { it.id == id }
      }
    }
}

// It's shown as mastered or confirmed just if it is, and with the moment that it falls due.
spec fn QuestionProgress.is_true(self, db: State, student_id: Text, now: Moment) -> Bool {
  (@standing is :mastered) == facts.has_mastered(db, student_id, @id)
    and @is_confirmed == facts.has_confirmed(db, student_id, @id, now)
    and (@due_at is not none) == facts.has_mastered(db, student_id, @id)
    and every at: Now { @is_due(at) == facts.is_due(db, student_id, @id, at) }
}

// ## Lemmas
// Each says that working from a report's groups comes to the same as working from the saved rows.

proof fn score_is_true(db: State, student_id: Text, groups: [GroupProgress], now: Now) {
  require are_true(groups, db, student_id, now)

  spec standings = groups.map(group => group.standings())
  claim facts.is_true_score(db, student_id, scoring.score(standings, db.pass_mark))

  spec ids = facts.exam_groups(db)
  prove every i in 0..ids.size { groups[i].id == ids[i] and facts.has_questions(db, ids[i]) }
  prove every i in 0..ids.size { not standings[i].is_empty() }
  prove every i in 0..ids.size {
    scoring.is_complete(standings[i]) == facts.has_mastered_all(db, student_id, ids[i])
  }

  prove every i in 0..ids.size {
    standings[i].has(:mastered) == facts.has_mastered_any(db, student_id, ids[i])
  }

  prove standings.count(it => scoring.is_complete(it))
    == ids.count(id => facts.has_mastered_all(db, student_id, id))
  prove standings.count(it => it.has(:mastered))
    == ids.count(id => facts.has_mastered_any(db, student_id, id))
}

proof fn nearest_is_true(db: State, student_id: Text, groups: [GroupProgress], now: Now) {
  require are_true(groups, db, student_id, now)

  spec standings = groups.map(group => group.standings())
  claim if scoring.nearest_completion(standings) is some(position) {
    facts.is_nearest(db, student_id, groups[position].id)
  } else {
    facts.has_mastered_pool(db, student_id)
  }

  spec ids = facts.exam_groups(db)
  prove every i in 0..ids.size {
    standings[i].count(it => it is not :mastered)
        == facts.left_to_master(db, student_id, ids[i]).size
      and (standings[i].count(it => it is not :mastered) == 0)
        == facts.has_mastered_all(db, student_id, ids[i])
  } by {
    counts_are_true(db, student_id, groups[i], now)
  }
}

proof fn rechecks_are_true(db: State, student_id: Text, groups: [GroupProgress], now: Now) {
  require are_true(groups, db, student_id, now)

  spec ids = facts.exam_groups(db)
  spec points = ids.count(id => facts.has_confirmed_all(db, student_id, id, now))
  claim groups.count(group => group.unconfirmed_count() == 0) == points
  claim points <= ids.count(id => facts.has_mastered_all(db, student_id, id))
  claim groups.sum(group => group.due_count(now))
    == ids.sum(id => facts.due_in(db, student_id, id, now).size)

  prove every i in 0..ids.size { groups[i].id == ids[i] }
  prove every i in 0..ids.size {
    (groups[i].unconfirmed_count() == 0) == facts.has_confirmed_all(db, student_id, ids[i], now)
  }

  prove every i in 0..ids.size {
    groups[i].due_count(now) == facts.due_in(db, student_id, ids[i], now).size
  } by {
    counts_are_true(db, student_id, groups[i], now)
  }
}

proof fn counts_are_true(db: State, student_id: Text, group: GroupProgress, now: Now) {
  require group.is_true(db, student_id, now)

  spec left = facts.left_to_master(db, student_id, group.id)
  spec due = facts.due_in(db, student_id, group.id, now)
  claim group.questions_left == left.size
  claim group.standings().count(it => it is not :mastered) == left.size
  claim (left.size == 0) == facts.has_mastered_all(db, student_id, group.id)
  claim group.due_count(now) == due.size

  same_ids_are_as_many(group.questions.filter(it => it.standing is not :mastered), left)
  same_ids_are_as_many(group.questions.filter(it => it.is_due(now)), due)
}

proof fn same_ids_are_as_many(listed: [QuestionProgress], ids: [Text]) {
  require listed.all_distinct(it => it.id) and ids.all_distinct(id => id)
  require every it in listed { ids.has(it.id) }
  require every id in ids { listed.map(it => it.id).has(id) }

  claim listed.size == ids.size

  pigeonhole(listed, it => it.id, ids)
  pigeonhole(ids, id => id, listed.map(it => it.id))
}
