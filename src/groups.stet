// The groups of the question pool, as instructors see and change them.
import calls { Edit, Seen }
import server/backend { Staff, Tx }
import ./facts
import ./pool { Group, GroupCode, GroupTitle }
import ./state { State }

// What an instructor types for a group.
pub data Heading { code: GroupCode, title: GroupTitle }

pub data ListedGroup { key id: Text, heading: Heading, question_ids: List<Text> }

pub fn Heading.new(group: Group) -> Heading { Heading { code: group.code, title: group.title } }

fn listed(db: State, id: Str, group: Group) -> ListedGroup {
  question_ids = db.questions.all_with_key(it => it.group, id).keys()
  ListedGroup { id, heading: Heading(group), question_ids }
}

pub fn find(db: State, id: Str) -> Group {
  db.groups.get(id) else fail calls.not_found("That group is no longer in the pool.")
}

export query list(_: Staff, db: State) -> List<ListedGroup> {
  db.groups.all().map(row => listed(db, row.key(), row.value()))
}

export mutation add(_: Staff, edit db: State, edit tx: Tx, heading: Heading) -> Text {
  id = tx.new_id()
  _ = save(edit db, id, heading)
  id
}

export mutation rename(_: Staff, edit db: State, id: Text, typed: Edit<Heading>) -> Heading {
  save(edit db, id, typed.over(Heading(find(db, id))))
}

// The group's questions go with it, so this is refused if any has joined or left it meanwhile.
export mutation delete(_: Staff, edit db: State, seen: Seen<ListedGroup>) {
  claim if succeeds { db.groups.row(seen.value.id) is none }

  // It takes no question that the instructor didn't see in the group, and no answer to one.
  claim every question_id: Text, student_id: Text {
    (seen.value.question_ids.has(question_id)
        and facts.is_in_group(old db, question_id, seen.value.id))
      or (identical(db.questions.row(question_id), (old db).questions.row(question_id))
        and identical(
          db.records.row((question_id, student_id)),
          (old db).records.row((question_id, student_id)),
        ))
  }

  id = seen.value.id
  group = db.groups.get(id) else return
  seen.check_unchanged(listed(db, id, group))
  for question_id in seen.value.question_ids { db.remove_question(question_id) }

  if db.questions.count_by(it => it.group, id) > 0 { panic("they've all been removed") }
  db.groups.remove(id)

  // It saves no answer, so it keeps the rules about those.
  prove every key: (Text, Text) {
    db.records.row(key) is none or identical(db.records.row(key), (old db).records.row(key))
  }
}

// Returns the heading as it was saved, with its code in capitals.
fn save(edit db: State, id: Str, heading: Heading) -> Heading {
  group = Group { code: heading.code.upper_ascii(), title: heading.title }
  if db.groups.find(it => it.code, group.code) is some((other_id, other)) and other_id != id {
    fail calls.invalid("{other.code} is already the code of “{other.title}”.", field: "code")
  }

  db.groups.put(id, group)
  Heading(group)
}
