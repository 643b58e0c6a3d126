// What the question pool is made of. A form shows the message that follows each `where`.
import server/private_rows { Private }
import server/store
import ../share/choices { Choices, Letter }

// A short name for a group, such as T8B. It's saved in capitals.
pub type GroupCode = Text
  where 1 <= it.size <= 6 and it.bytes.all(c => c is 'A'..='Z' | 'a'..='z' | '0'..='9'),
    "Use up to 6 letters and digits, such as T8B."

pub type GroupTitle = Text
  where not it.is_blank() and it.char_count() <= 120, "Enter a topic of up to 120 characters."

pub data Group { code: GroupCode, title: GroupTitle }

pub data GroupIndexes { code: store.Index<Text> }

pub GroupIndexes is store.Indexes<Text, Group> {
  fn add_keys(edit self, _id: Text, group: Group) { @code.add_unique(group.code) }
}

pub type Prompt = Text
  where not it.is_blank() and it.char_count() <= 600, "Enter a question of up to 600 characters."

pub type Explanation = Text
  where it.char_count() <= 1_000, "Keep the explanation to 1,000 characters."

pub data AnswerKey { right: Letter, explanation: Explanation }

// No account has this id, so an answer key can only be read through access.stet.
pub const key_owner = "instructors"

pub data Question {
  group_id: Text,
  number: Int,        // within its group, as the 3 in T8B03
  revision: Int = 1,  // This goes up with each change.
  prompt: Prompt,
  choices: Choices,
  answer_key: Private<AnswerKey>,
}

pub data QuestionIndexes { group: store.Index<Text> }

pub QuestionIndexes is store.Indexes<Text, Question> {
  fn add_keys(edit self, _id: Text, question: Question) { @group.add(question.group_id) }
}

// What people call a question, such as T8B03.
pub fn label(group_code: Str, number: Int) -> Text { "{group_code}{number.zero_pad(2)}" }
