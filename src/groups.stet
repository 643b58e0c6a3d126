// The groups of the question pool, as instructors see and change them.
import calls
import server/backend { Staff, Tx }
import ./pool { Group, GroupCode, GroupTitle }
import ./state { State }

// What an instructor types for a group.
pub data Heading { code: GroupCode, title: GroupTitle }

pub data ListedGroup { key id: Text, heading: Heading }

fn Heading.new(group: Group) -> Heading { Heading { code: group.code, title: group.title } }

export query list(_: Staff, db: State) -> List<ListedGroup> {
  db.groups.all().map(row => ListedGroup { id: row.key(), heading: Heading(row.value()) })
}

export mutation add(_: Staff, edit db: State, edit tx: Tx, heading: Heading) -> Text {
  id = tx.new_id()
  save(edit db, id, heading)
  id
}

fn save(edit db: State, id: Str, heading: Heading) {
  Heading { code, title } = heading
  if db.groups.find(it => it.code, code.upper_ascii()) is some((other_id, other))
      and other_id != id {
    fail calls.invalid("{other.code} is already the code of “{other.title}”.", field: "code")
  }

  db.groups.put(id, Group { code, title })
}
