// When a question counts as mastered, and which answers confirm it.
import ../share/standing { Standing }

// How long a question has to be left alone before a right answer confirms it.
pub const rest = 12h

// Where an answer was given. One in a recheck is a practice answer like any other.
pub type Source = practice | mock_exam

// What's kept of one student's answers to one revision of a question. Changing the question leaves
// every record behind, which is how its mastery resets for everyone at once.
pub data Record {
  revision: Int,
  answer_count: Int,
  is_last_right: Bool,
  is_previous_right: Bool,
  answered_at: Moment,
  confirmed_at: Moment? = none,  // the latest confirming answer, unless a wrong one has followed it
}

// The record, unless it's about another revision.
pub fn current(record: Record?, revision: Int) -> Record? {
  if record is some(found) and found.revision == revision { found } else { none }
}

pub fn after_answer(
  record: Record?,
  revision: Int,
  is_right: Bool,
  source: Source,
  now: Moment,
) -> Record {
  earlier = current(record, revision)
  is_rested = earlier is some(previous) and now - previous.answered_at >= rest
  confirmed_at: Moment? = if not is_right {
    none
  } else if is_rested and source is :practice {  // A mock exam is open-book.
    now
  } else {
    earlier?.confirmed_at
  }

  Record {
    revision,
    answer_count: (earlier?.answer_count else 0) + 1,
    is_last_right: is_right,
    is_previous_right: earlier?.is_last_right else false,
    answered_at: now,
    confirmed_at,
  }
}

pub fn standing(record: Record?, revision: Int) -> Standing {
  claim if result is :mastered | :halfway { record?.revision == revision }

  found = record else return :unseen
  if found.revision != revision { return :changed }
  if not found.is_last_right { return :missed }
  if found.is_previous_right { :mastered } else { :halfway }
}

data Answer { revision: Int, is_right: Bool, source: Source, at: Moment }

// Whatever came before them, a student's last two answers decide whether a question is mastered.
// Both have to be right, and to the question as it is now. One answer alone never masters it.
pub proof fn last_two_decide(earlier: Record?, first: Answer, second: Answer, revision: Int) {
  spec once = after_answer(earlier, first.revision, first.is_right, first.source, first.at)
  spec twice = after_answer(once, second.revision, second.is_right, second.source, second.at)
  claim (standing(twice, revision) is :mastered)
    == (first.is_right and second.is_right and first.revision == second.revision == revision)
  claim standing(
    after_answer(none, first.revision, first.is_right, first.source, first.at),
    revision,
  ) != :mastered
  claim standing(none, revision) != :mastered
}
