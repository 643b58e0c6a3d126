// A question that's asked by itself and marked at once, in practice or in a recheck.
import widgets/shortcuts
import ../../share/choices { Letter }
import ../../src/practice { Marking, Turn }
import ../../src/progress { GroupProgress, Progress }
import ./choice_list { ChoiceList, key_at }
import ./progress_parts { Pips }

// A question stays on the screen as it was served until the student moves on, whatever the server
// is offering by then. So their answer names the wording that they read.
data Attempt { turn: Turn, letter: Letter? = none, marking: Marking? = none }

// Holds the question that's on the screen, and starts over if the student chooses another group.
pub helper held_question(offered: Turn?, chosen_group: Text? = none) {
  var attempt: Attempt? = none
  var listener = shortcuts.Listener()
  pub live turn = if @attempt is some(attempt) { some(attempt.turn) } else { offered }
  pub live chosen = @attempt?.letter
  pub live marking = @attempt?.marking

  live commands = [0, 1, 2, 3].map(position => {
    shortcuts.Command { id: position, label: "Choose {key_at(position)}", keys: key_at(position) }
  })

  task start_over {
    restart on chosen_group

    check.stop()
    @attempt = none
  }

  task hold_what_is_offered {
    run while @attempt is none and offered is some(turn)

    @attempt = Attempt { turn }
  }

  pub fn choose(letter: Letter) {
    shown = @attempt else return
    if shown.marking is none and not check.running { @attempt = Attempt { ..shown, letter } }
  }

  // Only a screen's outermost element hears keys while nothing has the focus, so that calls this.
  pub fn choose_by_key(event: KeyEvent) {
    position = @listener.press(event, @commands) else return
    card = @turn?.card else return
    choose(card.choices[position].letter)
    Window.focus("choice-{card.question_id}-{position}")
  }

  pub action check() {
    skip if running

    sent = @attempt else return
    letter = sent.letter else return
    reply = await Server.practice.answer(sent.turn.ticket, letter) catch error {
      // After a refusal the question is out of date. After an outage it can be sent again.
      if error.kind is :invalid | :not_found { @attempt = none }
      fail error
    }

    @attempt = Attempt { ..sent, marking: reply }
  }

  pub fn move_on() { @attempt = none }
}

// `verdict` says in a line what the answer has done, and `children` go beside the question.
pub view Question(turn: Turn, held: held_question, verdict: view(Marking), children: view()) {
  <div class="asking">
    <AnswerForm turn={turn} held={held} verdict={verdict}/>
    <aside>children()</aside>
  </div>
}

view AnswerForm(turn: Turn, held: held_question, verdict: view(Marking)) {
  <form class="card" on.submit={held.check()}>
    <div class="row">
      <h1 class="code">{turn.card.label}</h1>
      <small class="standing muted end">{(held.marking?.standing else turn.standing).label}</small>
    </div>
    <ChoiceList
      card={turn.card}
      chosen={held.chosen}
      right={held.marking?.right}
      on.choose={held.choose(value)}
    />
    if held.marking is some(marking) {
      <div class="verdict" class.missed={marking.standing is :missed} role="status">
        <strong>verdict(marking)</strong>
        if not marking.explanation.is_blank() { <p>{marking.explanation}</p> }
      </div>
      <button type="button" class="primary" autofocus on.click={held.move_on()}>
        "Next question"
      </button>
    } else {
      <div class="row">
        <button class="primary" disabled={held.chosen is none}>"Check answer"</button>
        <small class="muted end wide-only">"Or press A to D, and then Enter"</small>
      </div>
    }
  </form>
}

// The group that the question is in now, or the one that it was served from if it has been deleted.
pub fn group_of(progress: Progress, turn: Turn) -> GroupProgress? {
  progress.groups.first_where(group => group.questions.any(it => it.id == turn.card.question_id))
    else progress.groups.first_where(group => group.id == turn.group_id)
}

pub view GroupCard(group: GroupProgress, turn: Turn, eyebrow: Str, children: view()) {
  <div class="card stack">
    <p class="eyebrow">{eyebrow}</p>
    <h2 class="group-title">{group.title}</h2>
    <Pips group={group} current_id={turn.card.question_id}/>
    children()
  </div>
}
