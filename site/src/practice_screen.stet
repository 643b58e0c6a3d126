// One question at a time, with the scores beside it.
import icons
import widgets/shortcuts
import ../../share/choices { Letter }
import ../../src/practice { Marking, Turn }
import ../../src/progress { GroupProgress, Progress }
import ./choice_list { ChoiceList, key_at }
import ./layout { Empty, Loading, NoQuestions, Shell }
import ./progress_parts { Pips }
import ./score_arc { ScoreArc }

// A question stays on the screen as it was served until the student moves on, whatever the server
// is offering by then. So their answer names the wording that they read.
data Attempt { turn: Turn, letter: Letter? = none, marking: Marking? = none }

view PracticeScreen(group: Text? = none) at "/practice" in Shell {
  // Awaiting these would let a question be taken away unannounced: by the error page if the chosen
  // group is deleted, and after Back, which shows the last results and then starts the screen over.
  live offered = Server.practice.next(group)
  live progress = Server.progress.mine()
  var attempt: Attempt? = none
  var listener = shortcuts.Listener()
  live turn = if @attempt is some(attempt) { some(attempt.turn) } else { @offered else none }
  live commands = [0, 1, 2, 3].map(position => {
    shortcuts.Command { id: position, label: "Choose {key_at(position)}", keys: key_at(position) }
  })

  task start_over {
    restart on group

    check.stop()
    @attempt = none
  }

  task hold_what_is_offered {
    run while @attempt is none and @offered is some(some(turn))

    @attempt = Attempt { turn }
  }

  fn choose(letter: Letter) {
    shown = @attempt else return
    if shown.marking is none and not check.running { @attempt = Attempt { ..shown, letter } }
  }

  fn choose_by_key(position: Int) {
    card = @turn?.card else return
    choose(card.choices[position].letter)
    Window.focus("choice-{card.question_id}-{position}")
  }

  action check() {
    skip if running

    sent = @attempt else return
    letter = sent.letter else return
    marking = await Server.practice.answer(sent.turn.ticket, letter) catch error {
      // After a refusal the question is out of date. After an outage it can be sent again.
      if error.kind is :invalid | :not_found { @attempt = none }
      fail error
    }

    @attempt = Attempt { ..sent, marking }
  }

  <div
    on.keydown={if @listener.press(event, @commands) is some(position) { choose_by_key(position) }}
  >
    <title>"Practice"</title>
    if @turn is some(turn) {
      <div class="practice">
        <form class="card" on.submit={check()}>
          <div class="row">
            <h1 class="code">{turn.card.label}</h1>
            <small class="standing muted end">
              {(@attempt?.marking?.standing else turn.standing).label}
            </small>
          </div>
          <ChoiceList
            card={turn.card}
            chosen={@attempt?.letter}
            right={@attempt?.marking?.right}
            on.choose={choose(value)}
          />
          if @attempt is some(attempt) and attempt.marking is some(marking) {
            <Verdict marking={marking} was_mastered={turn.standing is :mastered}/>
            <button type="button" class="primary" autofocus on.click={@attempt = none}>
              "Next question"
            </button>
          } else {
            <div class="row">
              <button class="primary" disabled={@attempt?.letter is none}>"Check answer"</button>
              <small class="muted end wide-only">"Or press A to D, and then Enter"</small>
            </div>
          }
        </form>
        if @progress is some(progress) {
          <Sidebar progress={progress} turn={turn} is_chosen={group is not none}/>
        }
      </div>
    } else if @offered is none or @progress is none {
      <Loading failure={@offered.failure else @progress.failure}/>
    } else if @progress?.groups.is_empty() == true {
      <NoQuestions/>
    } else {
      <Empty icon={icons.satellite_dish} title="This group has no questions">
        <a class="button primary" href="/practice">"Practice the rest of the pool"</a>
      </Empty>
    }
  </div>
}

view Verdict(marking: Marking, was_mastered: Bool) {
  <div class="verdict" class.missed={marking.standing is :missed} role="status">
    <strong>
      match (marking.standing, was_mastered) {
        (:mastered, true) => "Right, and still mastered."
        (:mastered, false) => "Right twice running. That's mastered."
        (:halfway, _) => "Right. Once more, and it's mastered."
        (_, true) => "Not this time, so it's no longer mastered."
        (_, false) => "Not this time. It takes two right in a row."
      }
    </strong>
    if not marking.explanation.is_blank() { <p>{marking.explanation}</p> }
  </div>
}

view Sidebar(progress: Progress, turn: Turn, is_chosen: Bool) {
  live score = progress.score

  <aside>
    if progress.groups.first_where(it => it.id == turn.group_id) is some(group) {
      <div class="card stack">
        <p class="eyebrow">{why_served(progress, group, is_chosen)}</p>
        <h2 class="group-title">{group.title}</h2>
        <Pips group={group} current_id={turn.card.question_id}/>
        if is_chosen and progress.nearest is some(nearest) and nearest.id != group.id {
          <a href="/practice">"Switch to {nearest.code}, which is nearest completion"</a>
        }
      </div>
    }
    <div class="sky dark scores">
      <ScoreArc score={@score}/>
      <p>"{@score.highest} on the luckiest draw, and {@score.needed} to pass"</p>
    </div>
  </aside>
}

fn why_served(progress: Progress, group: GroupProgress, is_chosen: Bool) -> Str {
  if progress.nearest is none { return "Whole pool mastered" }
  if group.questions_left == 0 { return "Group mastered" }
  if progress.nearest?.id == group.id { return "Nearest completion" }
  if is_chosen { "Your choice of group" } else { "This group" }
}
