// How long a confirmation lasts. It's worked out from a record each time that it's asked for, so a
// change to the days applies at once to past answers too.
import ./mastery { Record }

pub type Days = Int where 3 <= it <= 90, "Enter a whole number from 3 to 90."

// `points` counts the groups in which every question is confirmed.
pub data ConfirmedScore { points: Int, is_pass: Bool }

pub fn is_confirmed(record: Record?, revision: Int, days: Days, now: Moment) -> Bool {
  confirmed_at = record?.confirmed_at else return false
  mastery.standing(record, revision) is :mastered and now - confirmed_at < 24h * days
}
