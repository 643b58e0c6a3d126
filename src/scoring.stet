// The lowest and highest scores, and which group is nearest completion. A group is given here as
// the student's standing on each of its questions.
import ../share/standing { Standing }

pub type Percent = Int where 1 <= it <= 100, "Enter a whole number from 1 to 100."

// Whether every draw passes, some do, or none does.
pub type Outlook = certain | possible | out_of_reach

// `size` is how many questions an exam has, and `needed` is how many of them make a pass.
pub data Score { lowest: Int, highest: Int, size: Int, needed: Int, outlook: Outlook }

pub fn is_complete(group: [Standing]) -> Bool {
  not group.is_empty() and group.all(it => it is :mastered)
}

pub fn questions_left(group: [Standing]) -> Int { group.count(it => it is not :mastered) }

pub fn answers_left(group: [Standing]) -> Int { group.sum(it => it.answers_needed) }

// The fewest right answers that reach the pass mark. Even an exam with no questions needs one.
pub fn needed_to_pass(size: Size, pass_mark: Percent) -> Int {
  claim result >= 1 and result * 100 >= size * pass_mark
  claim result == 1 or (result - 1) * 100 < size * pass_mark

  max(1, (size * pass_mark).ceil_div(100))
}

pub fn score(groups: [List<Standing>], pass_mark: Percent) -> Score {
  lowest = groups.count(group => is_complete(group))
  highest = groups.count(group => group.has(:mastered))
  size = groups.count(group => not group.is_empty())
  needed = needed_to_pass(size, pass_mark)
  outlook: Outlook = if lowest >= needed {
    :certain
  } else if highest >= needed {
    :possible
  } else {
    :out_of_reach
  }

  Score { lowest, highest, size, needed, outlook }
}

// The position of the unfinished group with the fewest questions left. A tie goes to the one that
// needs the fewest right answers, and then to the first.
pub fn nearest_completion(groups: [List<Standing>]) -> Int? {
  claim (result is none) == (every group in groups {
    every it in group { it is :mastered }
  })

  claim if result is some(nearest) {
    0 <= nearest < groups.size
      and (any it in groups[nearest] { it is not :mastered })
      and every group in groups {
        spec left = group.count(it => it is not :mastered)
        left == 0 or groups[nearest].count(it => it is not :mastered) <= left
      }
  }

  var nearest: Int? = none
  for position, group in groups {
    if questions_left(group) == 0 { continue }
    if nearest is some(best) and distance(groups[best]) <= distance(group) { continue }
    nearest = position
  }

  nearest
}

fn distance(group: [Standing]) -> (Int, Int) { (questions_left(group), answers_left(group)) }

// ## Some draw gets each score
// That none falls outside them is `facts.true_score_covers_every_draw`.

// A draw has one question from each group.
spec fn is_draw(groups: [List<Standing>], draw: [Standing]) -> Bool {
  draw.size == groups.size and every i in 0..draw.size { groups[i].has(draw[i]) }
}

// What a student scores who gets just their mastered questions right.
spec fn points(draw: [Standing]) -> Int { draw.count(it => it is :mastered) }

// A draw that takes an unmastered question wherever there is one scores exactly the lowest.
pub proof fn unluckiest_draw_is_lowest(
  groups: [List<Standing>],
  draw: [Standing],
  pass_mark: Percent,
) {
  require is_draw(groups, draw)
  require every i in 0..draw.size {
    draw[i] is not :mastered or every it in groups[i] { it is :mastered }
  }

  spec shown = score(groups, pass_mark)
  claim points(draw) == shown.lowest
  claim (shown.outlook is :certain)
    == (draw.size > 0 and points(draw) * 100 >= draw.size * pass_mark)

  if not draw.is_empty() { unluckiest_draw_is_lowest(groups[1..], draw[1..], pass_mark) }
}

// A draw that takes a mastered question wherever there is one scores exactly the highest.
pub proof fn luckiest_draw_is_highest(
  groups: [List<Standing>],
  draw: [Standing],
  pass_mark: Percent,
) {
  require is_draw(groups, draw)
  require every i in 0..draw.size {
    draw[i] is :mastered or every it in groups[i] { it is not :mastered }
  }

  claim points(draw) == score(groups, pass_mark).highest

  if not draw.is_empty() { luckiest_draw_is_highest(groups[1..], draw[1..], pass_mark) }
}
