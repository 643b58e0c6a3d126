// One group's questions, with their answers, for an instructor to change.
import calls
import icons { Icon }
import widgets/dialog
import ../../share/choices { Letter }
import ../../src/groups { ListedGroup }
import ../../src/questions { ListedQuestion }
import ./layout { BackLink, Empty, Shell }
import ./question_forms { EditQuestionDialog, MoveQuestionDialog, NewQuestionDialog }

view GroupScreen(id: Text) at "/pool/{id}" in Shell {
  live group = await Server.questions.in_group(id)
  var is_adding = false

  // This isn't kept in the question's card, which goes if someone else moves the question.
  var editing: ListedQuestion? = none

  // The dialog keeps the question and the groups that it opened with. So if one is deleted
  // meanwhile, the move is refused with a reason, and doesn't vanish or go elsewhere.
  var moving: (ListedQuestion, List<ListedGroup>)? = none

  fn offer_move(listed: ListedQuestion) {
    all_groups = await Server.groups.list()
    @moving = (listed, all_groups.filter(it => it.id != id))
  }

  <title>{@group.heading.title}</title>
  <BackLink to="/pool" label="Question pool"/>
  <header>
    <hgroup>
      <h1>{@group.heading.title}</h1>
      <p>
        <span class="code">{@group.heading.code}</span>
        " {@group.questions.size.with_noun("question", "questions")}"
      </p>
    </hgroup>
    <button class="primary" on.click={@is_adding = true}>
      <Icon name={icons.plus}/>
      "Add a question"
    </button>
  </header>
  if @group.questions.is_empty() {
    <Empty icon={icons.message_circle_question_mark} title="No questions yet">
      <p>"This group joins the exam as soon as it has one."</p>
    </Empty>
  }
  <div class="questions">
    for listed in @group.questions key listed.question.id {
      <QuestionCard listed={listed} on.edit={@editing = listed} on.move={await offer_move(listed)}/>
    }
  </div>
  if @is_adding {
    <NewQuestionDialog group_id={id} on.close={@is_adding = false}/>
  }
  if @editing is some(opened) {
    latest = @group.questions.first_where(it => it.question.id == opened.question.id)
    <EditQuestionDialog listed={latest else opened} on.close={@editing = none}/>
  }
  if @moving is some((listed, others)) {
    <MoveQuestionDialog listed={listed} others={others} on.close={@moving = none}/>
  }
}

view QuestionCard(listed: ListedQuestion, on.edit, on.move) {
  live wording = listed.question.wording
  live decision = calls.deciding_on(listed.question)

  fn delete() {
    seen = copy @decision.seen  // The question may change while the dialog is open.
    (title, detail) = ("Delete {listed.label}?", "Everyone's answers to it will be deleted too.")
    if await dialog.confirm(title, detail: detail, accept: "Delete", is_destructive: true) {
      await Server.questions.delete(seen)
    }
  }

  <article class="card stack">
    <div class="row tools">
      <span class="code">{listed.label}</span>
      <button class="ghost icon end" aria-label="Edit {listed.label}" on.click={on.edit()}>
        <Icon name={icons.pencil}/>
      </button>
      <button class="ghost icon" aria-label="Move {listed.label}" on.click={await on.move()}>
        <Icon name={icons.folder_input}/>
      </button>
      <button class="ghost icon" aria-label="Delete {listed.label}" on.click={await delete()}>
        <Icon name={icons.trash_2}/>
      </button>
    </div>
    <h2 class="prompt">{@wording.prompt}</h2>
    <ul class="options">
      for letter in Letter.all key letter {
        <li class.right={letter == @wording.right}>
          if letter == @wording.right {
            <Icon name={icons.check} aria-label="Right answer"/>
          }
          {@wording.choices.text(letter)}
        </li>
      }
    </ul>
    if not @wording.explanation.is_blank() { <p class="muted">{@wording.explanation}</p> }
  </article>
}
