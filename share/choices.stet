// A question's four choices.

pub type ChoiceText = Text
  where not it.is_blank() and it.char_count() <= 300, "Enter a choice of up to 300 characters."

// One of a question's four choices, in the order that the instructor entered them.
pub type Letter = a | b | c | d

pub data Choices { a: ChoiceText, b: ChoiceText, c: ChoiceText, d: ChoiceText }

pub fn Choices.text(self, letter: Letter) -> Str {
  match letter {
    :a => @a
    :b => @b
    :c => @c
    :d => @d
  }
}
