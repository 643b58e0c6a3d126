// Where a student stands on one question. `changed` means that their only answers were to an
// earlier wording, and `halfway` that the last one was right, but not the last two.
pub table Standing | answers_needed: Int | label: Str {
  mastered         | 0                   | "Mastered"
  halfway          | 1                   | "Right once"
  missed           | 2                   | "Missed last time"
  changed          | 2                   | "Changed, so reset"
  unseen           | 2                   | "Not tried yet"
}
