// How long a confirmation lasts, and when a question is due for a recheck. Both are worked out from
// a record each time, so a change to the days applies at once to past answers too.
import ./mastery { Record }

pub type Days = Int where 3 <= it <= 90, "Enter a whole number from 3 to 90."

// A confirmed question falls due this long before it would run out.
const renewal = 48h

// `points` counts the groups in which every question is confirmed.
pub data ConfirmedScore { points: Int, is_pass: Bool }

pub fn is_confirmed(record: Record?, revision: Int, days: Days, now: Moment) -> Bool {
  confirmed_at = record?.confirmed_at else return false
  mastery.standing(record, revision) is :mastered and now - confirmed_at < 24h * days
}

// The moment from which the question is due, if it's left alone. Only a mastered one ever is.
pub fn due_at(record: Record?, revision: Int, days: Days) -> Moment? {
  found = try record
  if mastery.standing(found, revision) is not :mastered { return none }
  rested_at = found.answered_at + mastery.rest
  confirmed_at = found.confirmed_at else return rested_at
  max(rested_at, confirmed_at + (24h * days - renewal))
}
