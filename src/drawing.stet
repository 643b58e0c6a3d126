// Draws an exam's questions, either afresh or around those that it already has.
import server/backend { Now }
import server/private_rows { Reader }
import ../share/standing { Standing }
import ./cards
import ./facts
import ./paper { Draw, Pick }
import ./progress { GroupProgress }
import ./state { State }

pub fn draw_questions(
  db: State,
  reader: Reader,
  draw: Draw,
  new_id: Str,
  kept: Map<Text, Pick?>,
  now: Now,
) -> Map<Text, Pick?> {
  claim is_drawn(db, reader.owner, draw, kept, result)

  var rng = cards.rng_for(new_id)  // Nobody can guess an id, so nobody can foresee the draw.
  var picks = Map<Text, Pick?>()
  groups = progress.of(db, reader, now).groups
  proof facts.exam_groups_differ(db)
  prove groups.all_distinct(it => it.id)
  for done, group in groups {
    invariant picks.size == done
    invariant every i in 0..done { facts.is_in_group(db, picks.keys()[i], groups[i].id) }
    invariant is_each_kept_or_new(db, reader.owner, draw, kept, picks)

    if one_to_keep(db, group, kept) is some(id) {
      picks[id] = kept[id]
      continue
    }

    position = rng.choice(candidates(group.standings(), draw)) else panic("it has questions")
    prove candidates(group.standings(), draw).has(position)
    prove (every it in group.standings() { it is :mastered })
      == facts.has_mastered_all(db, reader.owner, group.id)
    prove suits(db, reader.owner, draw, group.questions[position].id)
    picks[group.questions[position].id] = none
  }

  prove picks.keys().map(id => facts.group_of(db, id)) == facts.exam_groups(db)
  picks
}

// Of a group's questions that are on the exam, this is the first that's answered, or else the first
// that has a pick for an old wording, or else the first.
fn one_to_keep(db: State, group: GroupProgress, kept: Map<Text, Pick?>) -> Text? {
  proved require group.lists_its_questions(db)
  claim if result is some(id) {
    facts.is_in_group(db, id, group.id) and kept.has(id) and is_worth_keeping(db, kept, id)
  } else {
    every id, _ in kept { not facts.is_in_group(db, id, group.id) }
  }

  answered = group.questions.first_where(it => {
    kept.get(it.id) is some(some(choice))
      and db.questions.get(it.id) is some(question)
      and choice.is_current(question)
  })

  picked = group.questions.first_where(it => kept.get(it.id) is some(some(_)))
  (answered else picked else group.questions.first_where(it => kept.has(it.id)))?.id
}

// The positions in a group that this kind of draw chooses among.
fn candidates(group: [Standing], draw: Draw) -> List<Int> {
  claim every position in result { 0 <= position < group.size }
  claim every position in 0..group.size {
    result.has(position)
      == (draw is :random
        or group[position] is not :mastered
        or every it in group { it is :mastered })
  }

  takes_any = draw is :random or group.all(it => it is :mastered)
  var positions = List<Int>()
  for position, question in group {
    if takes_any or question is not :mastered { positions.push(position) }
  }

  positions
}

// ## What's proved of a draw

// There's one question from each group that has any, and each is rightly chosen.
pub spec fn is_drawn(
  db: State,
  student_id: Text,
  draw: Draw,
  kept: Map<Text, Pick?>,
  picks: Map<Text, Pick?>,
) -> Bool {
  facts.is_draw(db, picks.keys()) and is_each_kept_or_new(db, student_id, draw, kept, picks)
}

// Where `kept` had any from a group, the question is one of those, with its pick. The others are
// unanswered.
spec fn is_each_kept_or_new(
  db: State,
  student_id: Text,
  draw: Draw,
  kept: Map<Text, Pick?>,
  picks: Map<Text, Pick?>,
) -> Bool {
  every id, picked in picks {
    (kept.get(id) == some(picked) and is_worth_keeping(db, kept, id))
      or (picked is none and suits(db, student_id, draw, id) and fills_a_gap(db, kept, id))
  }
}

// If another in its group has a pick, so has this. If that's for the current wording, so is this.
spec fn is_worth_keeping(db: State, kept: Map<Text, Pick?>, question_id: Text) -> Bool {
  question = db.questions.row(question_id) else return false
  every id, picked in kept {
    if picked is some(other) and facts.is_in_group(db, id, question.group_id) {
      kept.get(question_id) is some(some(own))
        and (own.revision == question.revision or not facts.is_current(db, id, other.revision))
    }
  }
}

spec fn fills_a_gap(db: State, kept: Map<Text, Pick?>, question_id: Text) -> Bool {
  question = db.questions.row(question_id) else return false
  every id, _ in kept { not facts.is_in_group(db, id, question.group_id) }
}

// The unluckiest draw has a mastered question only where the whole group is mastered.
spec fn suits(db: State, student_id: Text, draw: Draw, question_id: Text) -> Bool {
  question = db.questions.row(question_id) else return false
  draw is :random
    or facts.has_mastered(db, student_id, question_id)
      == facts.has_mastered_all(db, student_id, question.group_id)
}
