// A recheck serves the questions that are due, one at a time. Their answers are ordinary ones, so
// they go to `practice.answer`.
import server/backend { Now, User }
import ./access
import ./facts
import ./practice { Turn }
import ./progress { GroupProgress, Progress, QuestionProgress }
import ./state { State }

pub type Offer = due(Turn) | next_due(at: Moment) | nothing_mastered

export query next(user: User, db: State, now: Now) -> Offer {
  claim succeeds
  claim if succeeds and result is :due(served) {
    facts.is_due(db, user.id, served.card.question_id, now) and served.is_true(db, user.id)
  }

  // Left alone, some question is due from just that moment on.
  claim if succeeds and result is :next_due(at) {
    at > now and every later: Now { facts.has_any_due(db, user.id, later) == (later >= at) }
  }

  claim if succeeds and result is :nothing_mastered {
    every group_id in facts.exam_groups(db) { not facts.has_mastered_any(db, user.id, group_id) }
  }

  reader = access.own_rows(user)
  report = progress.of(db, reader, now)
  if first_due(report.groups, now) is some(question) {
    return :due(practice.turn(db, reader, question))
  }

  proof lists_what_is_due(db, user.id, report.groups, now)
  :next_due(soonest_due(report) else return :nothing_mastered)
}

fn soonest_due(report: Progress) -> Moment? {
  claim (result is none) == every group in report.groups {
    every it in group.questions { it.due_at is none }
  }

  claim if result is some(soonest) {
    every at: Now {
      (at >= soonest) == any group in report.groups {
        any it in group.questions { it.is_due(at) }
      }
    }
  }

  report.questions().filter_map(it => it.due_at).min()
}

// `min_by` gives a tie to the first, which is the group entered first, or the lower number.
fn first_due(groups: [GroupProgress], now: Moment) -> QuestionProgress? {
  claim (result is none) == every group in groups {
    every it in group.questions { not it.is_due(now) }
  }

  claim if result is some(question) {
    question.is_due(now) and any group in groups { group.questions.has(question) }
  }

  waiting = groups.filter(group => group.due_count(now) > 0)
  group = try waiting.min_by(it => (it.questions_left > 0, it.unconfirmed_count()))
  group.questions.filter(it => it.is_due(now)).min_by(it => it.answered_at else Moment.epoch())
}

// Looking through a student's progress comes to the same as looking through the saved rows.
proof fn lists_what_is_due(db: State, student_id: Text, groups: [GroupProgress], now: Now) {
  require progress.are_true(groups, db, student_id, now)

  claim every at: Now {
    facts.has_any_due(db, student_id, at) == any group in groups {
      any it in group.questions { it.is_due(at) }
    }
  }

  claim if every group in groups {
    every it in group.questions { it.due_at is none }
  } {
    every group_id in facts.exam_groups(db) { not facts.has_mastered_any(db, student_id, group_id) }
  }
}
