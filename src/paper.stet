// What's saved of a mock exam, and how its questions are drawn.
import ../share/choices { Letter }
import ../share/standing { Standing }

pub type Draw = random | unluckiest

// A choice that isn't an answer until the exam is handed in.
pub data Pick { revision: Int, letter: Letter }

// An exam that's under way. `picks` is by question id, so no question can be on it twice.
pub data Paper { id: Text, draw: Draw, picks: Map<Text, Pick?> }

// This has its own copy of the words, so that it still makes sense after the pool has changed.
pub data MarkedLine {
  label: Text,
  prompt: Text,
  given: Text?,
  right: Text,
  explanation: Text,
  is_right: Bool,
}

pub data MarkedPaper { draw: Draw, handed_in_at: Moment, needed: Int, lines: List<MarkedLine> }

// The positions in a group that this kind of draw chooses among.
pub fn candidates(group: [Standing], draw: Draw) -> List<Int> {
  claim every position in result { 0 <= position < group.size }
  claim every position in 0..group.size {
    result.has(position)
      == (draw is :random
        or group[position] is not :mastered
        or every it in group { it is :mastered })
  }

  takes_any = draw is :random or group.all(it => it is :mastered)
  var positions = List<Int>()
  for position, question in group {
    if takes_any or question is not :mastered { positions.push(position) }
  }

  positions
}
