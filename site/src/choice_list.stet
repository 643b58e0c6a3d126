// A question and its choices, as a student meets them in practice and on an exam.
import icons { Icon }
import ../../share/choices { Letter }
import ../../src/cards { Card }

// The choices may have been shuffled, so each is lettered by its place on the screen.
pub fn key_at(position: Int) -> Str { Letter.all[position].name }

// Once the answer has been marked, `right` is the right choice, and nothing more can be chosen.
pub view ChoiceList(card: Card, chosen: Letter?, right: Letter? = none, on.choose: Letter) {
  <fieldset class="question" disabled={right is not none}>
    <legend>{card.prompt}</legend>
    for position, choice in card.choices {
      is_chosen = chosen == choice.letter
      is_right = right == choice.letter
      is_wrong = is_chosen and right is not none and not is_right
      <label class="choice" class.chosen={is_chosen} class.right={is_right} class.wrong={is_wrong}>
        <input
          type="radio"
          id="choice-{card.question_id}-{position}"
          name="question-{card.question_id}"
          data-never-store=""
          checked={is_chosen}
          on.change={on.choose(choice.letter)}
        />
        <span class="letter" aria-hidden="true">{key_at(position).upper_ascii()}</span>
        <span class="words">{choice.text}</span>
        if is_right { <Icon name={icons.check} aria-label="Right answer"/> }
        if is_wrong { <Icon name={icons.x} aria-label="Your answer"/> }
      </label>
    }
  </fieldset>
}
