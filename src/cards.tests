import ./questions { wording }
import ./state { sample_state }

// The orders that a question with this last choice is shown in, over 20 tries.
fn orders_with(last_choice: Str) -> Set<Text> {
  var db = sample_state(), typed = wording("Which?")
  typed.choices.d = last_choice
  question = typed.as_question("orbits", 1)
  db.questions.put("leo", question)
  Set.of(List.filled_by(20, i => {
    Card(db, "leo", question, "{i}").choices.map(it => it.letter.name).join("")
  }))
}

test "a choice that refers to the others is shown with them as they were entered" {
  others = each("A and B", "B or C", "A & C", "(A), (B) and (C)", "A/B", "the above", "the Above")
  text = each("", "Only ", "Either ", "Choices ") + others + each("", ".", " are correct")
  expect orders_with(text).size == 1 and orders_with(text).has("abcd")
}

test "so is one that sums the others up" {
  text = each("All", "None", "both", "NEITHER") + each("", ".", ", ever", " of these")
  expect orders_with(text).size == 1 and orders_with(text).has("abcd")
}

test "a choice that only looks like one of those is shuffled" {
  text = each("Allocated bands", "A class AB amplifier", "Above 30 MHz", "DC and AC", "2 A")
  expect orders_with(text).size > 1
}
