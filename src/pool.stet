// What the question pool is made of. A form shows the message that follows each `where`.
import server/store

// A short name for a group, such as T8B.
pub type GroupCode = Text
  where 1 <= it.size <= 6 and it.bytes.all(c => c is 'A'..='Z' | 'a'..='z' | '0'..='9'),
    "Use up to 6 letters and digits, such as T8B."

pub type GroupTitle = Text
  where not it.is_blank() and it.char_count() <= 120, "Enter a topic of up to 120 characters."

pub data Group { code: GroupCode, title: GroupTitle }

pub data GroupIndexes { code: store.Index<Text> }

pub GroupIndexes is store.Indexes<Text, Group> {
  fn add_keys(edit self, _id: Text, group: Group) { @code.add_unique(group.code.upper_ascii()) }
}
