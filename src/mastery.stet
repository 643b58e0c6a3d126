// When a question counts as mastered.
import ../share/standing { Standing }

// What's kept of one student's answers to one revision of a question. Changing the question leaves
// every record behind, which is how its mastery resets for everyone at once.
pub data Record {
  revision: Int,
  answer_count: Int,
  is_last_right: Bool,
  is_previous_right: Bool,
  answered_at: Moment,
}

// The record, unless it's about another revision.
pub fn current(record: Record?, revision: Int) -> Record? {
  if record is some(found) and found.revision == revision { found } else { none }
}

pub fn after_answer(record: Record?, revision: Int, is_right: Bool, now: Moment) -> Record {
  earlier = current(record, revision)
  Record {
    revision,
    answer_count: (earlier?.answer_count else 0) + 1,
    is_last_right: is_right,
    is_previous_right: earlier?.is_last_right else false,
    answered_at: now,
  }
}

pub fn standing(record: Record?, revision: Int) -> Standing {
  claim if result is :mastered | :halfway { record?.revision == revision }

  found = record else return :unseen
  if found.revision != revision { return :changed }
  if not found.is_last_right { return :missed }
  if found.is_previous_right { :mastered } else { :halfway }
}

data Answer { revision: Int, is_right: Bool, at: Moment }

// Whatever came before them, a student's last two answers decide whether a question is mastered.
// Both have to be right, and to the question as it is now. One answer alone never masters it.
pub proof fn last_two_decide(earlier: Record?, first: Answer, second: Answer, revision: Int) {
  spec once = after_answer(earlier, first.revision, first.is_right, first.at)
  spec twice = after_answer(once, second.revision, second.is_right, second.at)
  claim (standing(twice, revision) is :mastered)
    == (first.is_right and second.is_right and first.revision == second.revision == revision)
  claim standing(after_answer(none, first.revision, first.is_right, first.at), revision)
    != :mastered
  claim standing(none, revision) != :mastered
}
