// Adding many questions at once, from pasted text. An import never changes a question that's
// already in the pool, so it can't reset one. It knows a question only by its label, so repeating
// it brings back any that has been deleted, or whose group has been given another code.
import calls
import server/backend { Staff, Tx }
import ./groups { Heading }
import ./pool { Group }
import ./pool_text { ReadQuestion, SkippedLine }
import ./state { State }

// What an import would do to one group. `added` has the labels of the questions that it would gain.
pub data PlannedGroup {
  key code: Text,
  title: Text,
  is_new: Bool,
  added: List<Text> = [],
  skipped_count: Int = 0,
}

pub data Preview {
  groups: List<PlannedGroup>,
  skipped: List<SkippedLine>,
  exam_size_before: Int,
  exam_size_after: Int,
}

const sample_text: Str = embed "sample_pool.txt"

export query sample(_: Staff) -> Text { sample_text }

export query preview(_: Staff, db: State, text: Text) -> Preview {
  saved_titles = Map.of(db.groups.all().values(), it => (Text(it.code), Text(it.title)))
  reading = pool_text.read(text, saved_titles: saved_titles)
  var planned = Map<Text, PlannedGroup>()
  for question in reading.questions {
    Heading { code, title } = question.heading
    is_new = not saved_titles.has(code)
    edit group = planned.get_or_insert(code, PlannedGroup { code, title, is_new })
    if is_in_pool(db, question) {
      group.skipped_count += 1
    } else {
      group.added.push(pool.label(code, question.number))
    }
  }

  // An empty group isn't on the exam, so filling one grows the exam as a new group does.
  on_exam = Set.of(db.exam_groups())
  joining_count = planned.count((code, _) => {
    db.groups.find(it => it.code, code) is not some((id, _)) or not on_exam.has(id)
  })

  Preview {
    groups: planned.values(),
    skipped: reading.skipped,
    exam_size_before: on_exam.size,
    exam_size_after: on_exam.size + joining_count,
  }
}

// Returns how many questions were added.
export mutation add(_: Staff, edit db: State, edit tx: Tx, text: Text) -> Int {
  questions = pool_text.read(text).questions
  if questions.is_empty() { fail calls.invalid("There are no questions in that text.") }
  new_questions = questions.filter(question => not is_in_pool(db, question))
  for question in new_questions {
    // Whatever was in the pool is still there, and its questions are as they were.
    invariant every id: Text {
      ((old db).groups.row(id) is none or db.groups.row(id) is not none)
        and ((old db).questions.row(id) is none
          or identical(db.questions.row(id), (old db).questions.row(id)))
    }

    group_id = find_or_add_group(edit db, edit tx, question.heading)
    db.questions.insert(tx.new_id(), question.wording.as_question(group_id, question.number))
  }

  new_questions.size
}

fn is_in_pool(db: State, question: ReadQuestion) -> Bool {
  (group_id, _) = db.groups.find(it => it.code, question.heading.code) else return false
  db.questions
    .all_with_key(it => it.group, group_id)
    .values()
    .any(it => it.number == question.number)
}

fn find_or_add_group(edit db: State, edit tx: Tx, heading: Heading) -> Text {
  if db.groups.find(it => it.code, heading.code) is some((id, _)) { return id }
  id = tx.new_id()
  db.groups.insert(id, Group { code: heading.code, title: heading.title })
  id
}
