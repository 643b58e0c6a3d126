// The dialogs in which an instructor writes a question, changes one or moves one.
import editing { Draft }
import widgets/dialog
import widgets/toasts
import ../../share/choices { Letter }
import ../../src/groups { ListedGroup }
import ../../src/questions { ListedQuestion, Wording }
import ./layout { Field }

// This stays open after each save, since questions tend to be entered several at a time.
pub view NewQuestionDialog(group_id: Text, on.close) {
  var draft = Draft<Wording>.blank()

  <dialog.AlertDialog class="roomy" aria-label="New question" on.close={on.close()}>
    <form
      edits={edit @draft}
      key={group_id}
      on.submit={
        await Server.questions.add(group_id, form)
        form.reset()
        toasts.show("The question was added.", kind: :success)
        Window.focus("prompt")
      }
    >
      <h2>"New question"</h2>
      <WordingFields wording={edit @draft}/>
      <footer>
        <button type="button" on.click={on.close()}>"Close"</button>
        <button class="primary">"Add the question"</button>
      </footer>
    </form>
  </dialog.AlertDialog>
}

pub view EditQuestionDialog(listed: ListedQuestion, on.close) {
  var draft = Draft.of(listed.question.wording)

  <dialog.AlertDialog class="roomy" aria-label="Edit the question" on.close={on.close()}>
    <form
      edits={edit @draft}
      key={listed.question.id}
      on.submit={
        await Server.questions.change(listed.question.id, form)
        await on.close()
      }
    >
      <h2>"Edit {listed.label}"</h2>
      <p class="alert warning">"Any change resets this question's mastery for everyone."</p>
      <WordingFields wording={edit @draft}/>
      <footer>
        <button type="button" on.click={on.close()}>"Cancel"</button>
        <button class="primary">"Save"</button>
      </footer>
    </form>
  </dialog.AlertDialog>
}

pub view MoveQuestionDialog(listed: ListedQuestion, others: List<ListedGroup>, on.close) {
  <dialog.Dialog aria-label="Move the question" on.close={on.close()}>
    <form
      on.submit={
        label = await Server.questions.move(listed.question.id, form)
        toasts.show("{listed.label} is now {label}.", kind: :success)
        await on.close()
      }
    >
      <h2>"Move {listed.label}"</h2>
      if others.is_empty() {
        <p>"There's no other group to move it to. Add one to the pool first."</p>
      } else {
        <p class="muted">"It gets a new label, and everyone keeps their answers to it."</p>
        <div>
          <label>
            "Move to"
            <select name="group_id" required>
              <option value="">"Choose a group"</option>
              for other in others {
                <option value={other.id}>"{other.heading.code}: {other.heading.title}"</option>
              }
            </select>
          </label>
        </div>
      }
      <footer>
        <button type="button" on.click={on.close()}>"Cancel"</button>
        <button class="primary" disabled={others.is_empty()}>"Move"</button>
      </footer>
    </form>
  </dialog.Dialog>
}

view WordingFields(edit wording: Draft<Wording>) {
  <div>
    <label>
      "Question" <textarea id="prompt" value={edit @wording.prompt} required></textarea>
    </label>
  </div>
  <div class="choice-fields">
    <Field label="Choice A" value={edit @wording.choices.a} required autocomplete="off"/>
    <Field label="Choice B" value={edit @wording.choices.b} required autocomplete="off"/>
    <Field label="Choice C" value={edit @wording.choices.c} required autocomplete="off"/>
    <Field label="Choice D" value={edit @wording.choices.d} required autocomplete="off"/>
    <small>"Students see these shuffled, so don't refer to one by its letter."</small>
  </div>
  <div>
    <label>
      "Right answer"
      <select value={edit @wording.right} required>
        <option value="">"Choose one"</option>
        for letter in Letter.all key letter {
          <option value={letter}>"Choice {letter.name.upper_ascii()}"</option>
        }
      </select>
    </label>
  </div>
  <div>
    <label>
      "Explanation"
      <textarea
        value={edit @wording.explanation}
        placeholder="Optional. Students read it once they've answered."
      ></textarea>
    </label>
  </div>
}
