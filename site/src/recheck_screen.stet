// The questions that are due, one at a time, with the confirmed score beside them.
import icons
import locale
import ../../src/practice { Marking, Turn }
import ../../src/progress { Progress }
import ../../src/recheck
import ./asking { group_of, GroupCard, held_question, Question }
import ./layout { Empty, Loading, Shell }
import ./progress_parts { ConfirmedCard }

view RecheckScreen() at "/recheck" in Shell {
  // As in practice, these aren't awaited, so that Back can't show a question and then replace it.
  live offer = Server.recheck.next()
  live progress = Server.progress.mine()
  live held = held_question(if @offer is some(:due(turn)) { some(turn) } else { none })

  <div class="stack" on.keydown={@held.choose_by_key(event)}>
    <title>"Recheck"</title>
    if @held.turn is some(turn) {
      <Question turn={turn} held={@held}>
        view verdict(marking) { {verdict_for(marking)} }
        if @progress is some(progress) { <Sidebar progress={progress} turn={turn}/> }
      </Question>
    } else if @offer is some(:next_due(at)) {
      <Empty icon={icons.moon_star} title="Nothing is due">
        <p class="next-due">"The next question will be due on {locale.date_time(at)}."</p>
      </Empty>
      if @progress is some(progress) { <ConfirmedCard progress={progress}/> }
    } else if @offer is some(:nothing_mastered) {
      <Empty icon={icons.moon_star} title="Nothing is mastered yet">
        <p>
          "Once you've mastered a question, it's due here 12 hours after your last answer to it."
          if @progress is some(progress) {
            " A right answer then confirms it for {progress.confirmation_days} days."
          }
        </p>
        <a class="button primary" href="/practice">"Start practicing"</a>
      </Empty>
    } else {
      <Loading failure={@offer.failure}/>
    }
  </div>
}

fn verdict_for(marking: Marking) -> Str {
  if marking.is_confirmed { return "Right. That's confirmed." }
  if marking.standing is :missed {
    return "Not this time, so it isn't confirmed, and it's no longer mastered."
  }

  "Right, but it isn't confirmed."
}

view Sidebar(progress: Progress, turn: Turn) {
  if group_of(progress, turn) is some(group) {
    <GroupCard group={group} turn={turn} eyebrow="Recheck"/>
  }
  <ConfirmedCard progress={progress}/>
}
