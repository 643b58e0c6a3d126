// Mock exams that have been handed in.
import calls
import server/backend { User }
import server/private_rows { Reader }
import ./access
import ./facts
import ./paper { Draw, MarkedLine, MarkedPaper }
import ./state { State }

pub data Summary {
  key id: Text,
  draw: Draw,
  handed_in_at: Moment,
  points: Int,
  size: Int,
  needed: Int,
  is_pass: Bool,
}

pub data Review { summary: Summary, lines: List<MarkedLine> }

fn Summary.new(id: Str, marked: MarkedPaper) -> Summary {
  claim result.points == marked.lines.count(line => line.is_right)
    and result.size == marked.lines.size
  claim result.needed == marked.needed and result.is_pass == (result.points >= marked.needed)

  MarkedPaper { draw, handed_in_at, needed, lines } = marked
  points = lines.count(line => line.is_right)
  Summary { id, draw, handed_in_at, points, size: lines.size, needed, is_pass: points >= needed }
}

pub fn summaries(db: State, reader: Reader) -> List<Summary> {
  access.marked_papers(db, reader).map(((id, marked)) => Summary(id, marked))
}

export query mine(user: User, db: State) -> List<Summary> { summaries(db, access.own_rows(user)) }

export query review(user: User, db: State, id: Text) -> Review {
  claim if facts.marked_paper(db, user.id, id) is some(saved) {
    succeeds and result.lines == saved.lines and result.summary == Summary(id, saved)
  } else {
    fails
  }

  marked = access.marked_paper(db, access.own_rows(user), id)
    else fail calls.not_found("You have no such exam result.")
  Review { summary: Summary(id, marked), lines: marked.lines }
}
