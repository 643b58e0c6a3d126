// An exam that's under way. Each pick shows at once, and is saved behind the scenes.
import router
import widgets/dialog
import ../../share/choices { Letter }
import ../../src/sheet { Exam, ExamQuestion }
import ./choice_list { ChoiceList }
import ../../src/exams

pub view ExamSheet(exam: Exam) {
  live picks = exam.questions.map(question => {
    Server.exams.pick.pending_for(question.card.question_id).map(it => it.letter)
      else question.chosen
  })

  live blank_count = @picks.count(it => it is none)

  fn hand_in() {
    (id, shown) = (copy exam.id, copy @picks)
    if @blank_count > 0 {
      title = "Hand in with {@blank_count.with_noun("question", "questions")} unanswered?"
      detail = "A blank loses the point, but doesn't change what you've mastered."
      if not await dialog.confirm(title, detail: detail, accept: "Hand in anyway") { return }
    }

    await Server.exams.hand_in(id, shown)
    router.push("/exam/{id}")
  }

  fn discard() {
    (title, detail) = ("Discard this exam?", "None of your answers to it will count.")
    if await dialog.confirm(title, detail: detail, accept: "Discard it", is_destructive: true) {
      await Server.exams.discard(exam.id)
    }
  }

  <div class="sheet">
    <h1>
      if exam.draw is :unluckiest { "Your worst possible exam" } else { "Mock exam" }
    </h1>
    for position, question in exam.questions key question.card.question_id {
      card = question.card
      <QuestionBox
        number={position + 1}
        question={question}
        chosen={@picks[position]}
        on.choose={Server.exams.pick(card.question_id, card.revision, value, exam.id)}
      />
    }
    <div class="card row bar">
      if exam.coverage is :doubled {
        <p class="alert warning" role="alert">
          "A question has moved, so this exam has more than one from the same group. Updating keeps just one of those, answered if possible, and draws any that are missing."
        </p>
      } else if exam.coverage is :short {
        <p class="alert warning" role="alert">
          "The pool has changed, so this exam no longer has a question from each group."
        </p>
      }
      <p class="answered" role="status">"{@picks.size - @blank_count} of {@picks.size} answered"</p>
      <button class="ghost end" on.click={await discard()}>"Discard"</button>
      if exam.coverage is not :whole {
        <button class="primary" on.click={await Server.exams.top_up(exam.id)}>
          if exam.coverage is :short { "Draw the missing questions" } else { "Update the exam" }
        </button>
      } else {
        <button class="primary" on.click={await hand_in()}>"Hand in"</button>
      }
    </div>
  </div>
}

view QuestionBox(number: Int, question: ExamQuestion, chosen: Letter?, on.choose: Letter) {
  var first_revision = question.card.revision

  // The notice counts the changes, so that a second one can't hide behind the first's.
  live change_count = question.card.revision - @first_revision
  live has_lost_pick = question.was_changed and chosen is none

  <article class="card stack">
    <div class="row">
      <h2 class="eyebrow">"Question {number}"</h2>
      <span class="code end">{question.card.label}</span>
    </div>
    if @change_count > 0 {
      <p class="alert warning" role="alert">
        "An instructor changed this question"
        if @change_count > 1 { " {@change_count} times" }
        ". Read it again."
        if @has_lost_pick { " Then pick your answer again." }
      </p>
    } else if @has_lost_pick {
      <p class="alert warning" role="alert">
        "An instructor changed this after you answered it. Read it, and answer again."
      </p>
    }
    <ChoiceList card={question.card} chosen={chosen} on.choose={on.choose(value)}/>
  </article>
}
