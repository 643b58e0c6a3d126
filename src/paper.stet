// What's saved of a mock exam.
import ../share/choices { Letter }
import ./pool { Question }

pub type Draw = random | unluckiest

// A choice that isn't an answer until the exam is handed in.
pub data Pick { revision: Int, letter: Letter }

// Whether it was made for the wording that the question has now.
pub fn Pick.is_current(self, question: Question) -> Bool { @revision == question.revision }

// An exam that's under way. `picks` is by question id, so no question can be on it twice.
pub data Paper { id: Text, draw: Draw, picks: Map<Text, Pick?> }

// This has its own copy of the words, so that it still makes sense after the pool has changed.
pub data MarkedLine {
  label: Text,
  prompt: Text,
  given: Text?,
  right: Text,
  explanation: Text,
  is_right: Bool,
}

pub data MarkedPaper { draw: Draw, handed_in_at: Moment, needed: Int, lines: List<MarkedLine> }
